// The page, which draws the world on each frame.
import browser
import gpu
import graphics
import ./camera { Camera }
import ./draw/painter { Painter }
import ./patterns { Pattern }
import ./world { Controls, World }

var screen: HTMLCanvasElement? = none
var has_gpu: Bool? = none

// A browser may take its GPU away, as after a long sleep, and then have none for a while.
task find_gpu {
  loop {
    @has_gpu = await gpu.start()
    if @has_gpu == true {
      await gpu.lost()
      @has_gpu = none
    }

    await sleep(2s)
  }
}

task play {
  run while @has_gpu == true and @screen is some(canvas)

  var world = World(Pattern.terraces.layout(), 1)
  var painter = Painter(world.machine.tally.layout)
  var last_frame = await Window.next_frame()
  loop {
    now = await Window.next_frame()

    // A hidden tab gets no frames, so the gap is limited.
    world.advance(min((now - last_frame) / 1000.0, 0.1), Controls {})
    last_frame = now
    graphics.resize_to_display(canvas)
    camera = Camera { width: F64(canvas.client_width), height: F64(canvas.client_height) }
    painter.draw(canvas, camera.visible(), world)
  }
}

view Page() {
  <main>
    <canvas role="img" aria-label="A wall of cups" on.mount={@screen = element}></canvas>
    if @has_gpu == false { <p>"This page needs WebGPU."</p> }
  </main>
}
