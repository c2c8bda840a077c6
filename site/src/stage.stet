// The canvas: it runs the forest, draws it on each frame, and hears the pointer.
import browser
import gpu
import graphics
import shading { Vec2, vec2 }
import extra/gestures
import ./scene/scene { Scene }
import ./viewer
import ./world

var screen: HTMLCanvasElement? = none
var has_gpu: Bool? = none
var pointers = gestures.Pointers()

// A browser may take its GPU away, as after a long sleep, and then have none for a while. The
// forest isn't kept on the GPU, so it goes on from where it was.
task find_gpu {
  loop {
    @has_gpu = await gpu.start()
    if @has_gpu == true {
      await gpu.lost()
      @has_gpu = none
    }

    await sleep(2s)
  }
}

task play {
  run while @has_gpu == true and @screen is some(canvas)
  restart on world.generation

  scene = Scene(world.forest)
  var last_frame = await Window.next_frame()
  loop {
    now = await Window.next_frame()

    // A hidden tab gets no frames, so the gap is limited.
    seconds = min(now - last_frame, 250.0) / 1000.0
    last_frame = now
    world.pass(seconds)
    graphics.resize_to_display(canvas)
    viewer.resize(vec2(F32(canvas.client_width), F32(canvas.client_height)))
    viewer.pass(seconds)
    scene.draw(canvas, world.forest, world.ticks(), viewer.camera, viewer.overlay_glows())
  }
}

fn pixel_of(event: PointerEvent) -> Vec2 { vec2(F32(event.x), F32(event.y)) }

fn move_pointer(event: PointerEvent) {
  viewer.hover_over(if event.touch { none } else { pixel_of(event) })
  if @pointers.move(event) is some(motion) { viewer.move_view(motion) }
}

// The arrows move the floor, and Enter taps whatever is in the middle.
fn press_key(event: KeyEvent) {
  middle = viewer.camera.middle()
  if event.key == "Enter" { return viewer.tap(middle) }
  if gestures.key(event, middle.x * 2.0, middle.y * 2.0) is some(motion) {
    viewer.move_view(motion)
    viewer.hover_over(middle)
  }
}

pub view Stage() {
  <canvas
    role="img"
    tabindex="0"
    class.armed={viewer.tool is not none}
    aria-label="A forest floor with hundreds of puddles, where mother frogs choose where to lay their eggs."
    on.mount={@screen = element}
    on.keydown={press_key(event)}
    on.pointerdown={if event.button == 0 { @pointers.press(event) }}
    on.pointermove={move_pointer(event)}
    on.pointerup={if @pointers.lift(event) { viewer.tap(pixel_of(event)) }}
    on.pointerleave={viewer.hover_over(none)}
    on.pointercancel={@pointers.cancel(event)}
    on.wheel.prevent={viewer.move_view(gestures.wheel(event, always_zooms: true))}
  ></canvas>
  if @has_gpu == false {
    <p class="panel notice" role="alert">"This page needs a browser that has WebGPU."</p>
  }
}
