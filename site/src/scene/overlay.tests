import shading { vec2 }
import ../life/calendar

test "over a puddle, every tool outlines it, clear of its water" {
  forest = Forest(1)
  tool: Tool? =
    each(none, some(Tool.dig), some(Tool.fill), some(Tool.shade), some(Tool.larvae), some(Tool.net))
  for puddle in forest.puddles {
    outline = try aim(forest, tool, puddle.at + vec2(puddle.radius * 0.9, 0.0), 0.0)
    expect outline.at == puddle.at and puddle.radius < outline.radius < puddle.radius * 2.0
  }
}

test "over bare ground, only the shovel outlines anything, which is the puddle that it would dig" {
  var forest = Forest(1), dug = 0, refused = 0
  for k in 0..200 {
    at = vec2(700.0 + F32(k % 20) * 20.0, 350.0 + F32(k / 20) * 20.0)
    if floor.puddle_at(forest.puddles, at) is not none { continue }
    expect aim(forest, none, at, 0.0) is none
    for tool in [Tool.fill, :shade, :larvae, :net] { expect aim(forest, tool, at, 0.0) is none }

    outline = aim(forest, :dig, at, 0.0)
    if forest.dig(at) is some(id) {
      expect outline?.at == forest.puddles[id].at and outline?.radius == forest.puddles[id].radius
      dug += 1
    } else {
      expect outline is none
      refused += 1
    }
  }

  expect dug > 0 and refused > 0
}

test "a splash spreads from where the tool was used, and fades to nothing" {
  at = vec2(30.0, 40.0)
  (fresh, last) = (Splash { at }.glow(), Splash { at, age: splash_seconds }.glow())
  expect fresh.at == at and last.at == at and last.radius > fresh.radius * 4.0
  expect fresh.color == chalk and last.color == shading.black
}

test "with no tool in hand, the pointer outlines a frog, and not the puddle that she sits by" {
  var forest = Forest(1)
  forest.run_for(100)
  frog =
    forest.frogs.first_where(frog => frog.errand is :tasting(_)) else panic("nobody is tasting")
  expect aim(forest, none, frog.to + frog.facing * 8.0, 100.0)?.at == frog.to

  // A tool works on the puddle all the same.
  puddle = try floor.puddle_at(forest.puddles, frog.to + frog.facing * 8.0)
  expect aim(forest, :net, frog.to + frog.facing * 8.0, 100.0)?.at == forest.puddles[puddle].at
}

type TimeOfDay = Size where it < calendar.day

test "with no tool in hand, the pointer outlines just what a tap would pick" (now: TimeOfDay) {
  var forest = Forest(1)
  forest.run_for(now)
  ticks = F64(now) + 0.5
  for frog in forest.frogs {
    for k in 0..12 {
      at = frog.place(ticks) + shading.direction(F32(k) * 2.4) * (F32(k) * 4.0)
      picked = watching.under(forest, at, ticks)
      expect aim(forest, none, at, ticks)?.at == picked?.place(forest, ticks)
    }
  }
}
