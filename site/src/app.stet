// The page.
import browser
import gpu
import graphics
import shading { Camera2d, vec2 }
import ./draw/scene { Scene }
import ./town/plan
import ./world { World }

var screen: HTMLCanvasElement? = none
var has_gpu: Bool? = none

// A browser may take its GPU away, as after a long sleep, and then have none for a while.
task find_gpu {
  loop {
    @has_gpu = await gpu.start()
    if @has_gpu == true {
      await gpu.lost()
      @has_gpu = none
    }

    await sleep(2s)
  }
}

task play {
  run while @has_gpu == true and @screen is some(canvas)

  var world = World(1), scene = Scene(world.election)
  var last_frame = await Window.next_frame()
  loop {
    now = await Window.next_frame()
    world.advance(F32(now - last_frame))
    last_frame = now
    graphics.resize_to_display(canvas)
    size = vec2(F32(canvas.width) / F32(canvas.height), 1) * 360
    scene.draw(
      canvas,
      world.election,
      Camera2d { top_left: (plan.size - size) / 2, size },
      world.seconds(),
    )
  }
}

view Page() {
  <main>
    <canvas
      role="img"
      aria-label="A town full of voters in sacks"
      on.mount={@screen = element}
    ></canvas>
    if @has_gpu == false { <p>"This page needs WebGPU."</p> }
  </main>
}
