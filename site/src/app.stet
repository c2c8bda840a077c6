// The page: it runs the forest, and draws it on each frame.
import browser
import gpu
import graphics
import shading { vec2 }
import ./scene/camera { Camera }
import ./scene/scene { Scene }
import ./world

var screen: HTMLCanvasElement? = none
var has_gpu: Bool? = none
var camera = Camera()

// A browser may take its GPU away, as after a long sleep, and then have none for a while. The
// forest isn't kept on the GPU, so it goes on from where it was.
task find_gpu {
  loop {
    @has_gpu = await gpu.start()
    if @has_gpu == true {
      await gpu.lost()
      @has_gpu = none
    }

    await sleep(2s)
  }
}

task play {
  run while @has_gpu == true and @screen is some(canvas)

  scene = Scene()
  var last_frame = await Window.next_frame()
  loop {
    now = await Window.next_frame()

    // A hidden tab gets no frames, so the gap is limited.
    world.pass(min(now - last_frame, 250.0) / 1000.0)
    last_frame = now
    graphics.resize_to_display(canvas)
    @camera.resize(vec2(F32(canvas.client_width), F32(canvas.client_height)))
    scene.draw(canvas, world.forest, world.ticks(), @camera)
  }
}

view Page() {
  <main>
    <canvas
      role="img"
      aria-label="A forest floor with hundreds of puddles, where mother frogs choose where to lay their eggs."
      on.mount={@screen = element}
    ></canvas>
    if @has_gpu == false {
      <p role="alert">"This page needs a browser that has WebGPU."</p>
    }
  </main>
}
