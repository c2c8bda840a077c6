// What a viewer might do, for tests that take a generated list of such things.
import shading { Vec2, vec2 }
import ../life/comparison { Comparison }
import ../life/forest { Forest }
import ../life/tool { Tool }

// A test picks the kind of Place that's likeliest to find its own bugs.
pub type Doing<P> = tap(Tool, P) | rain | start_afresh | wait(u8)

pub trait Place { on(self, forest: Forest) -> Vec2 }

// Anywhere on the floor.
pub data Spot { x: u8, y: u8 }

pub Spot is Place {
  fn on(self, _forest: Forest) -> Vec2 { vec2(F32(@x) * 7.0, F32(@y) * 4.5) }
}

// Fails if a tool refuses the tap.
pub fn carry_out<P: Place>(doing: Doing<P>, edit forests: Comparison) {
  match doing {
    :tap(tool, place) => forests.use(tool, place.on(forests.own))
    :rain => forests.call_rain()
    :start_afresh => forests.start_afresh()
    :wait(ticks) => forests.run_for(ticks)
  }
}
