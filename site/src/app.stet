// The page: a canvas that the GPU draws on.
import browser
import gpu
import graphics
import ./art/scene
import ./layout { Layout }

var has_gpu: Bool? = none

// A browser may take its GPU away, as after a long sleep, and then have none for a while.
task find_gpu {
  loop {
    @has_gpu = await gpu.start()
    if @has_gpu == true {
      await gpu.lost()
      @has_gpu = none
    }

    await sleep(2s)
  }
}

fn play(canvas: HTMLCanvasElement) {
  loop {
    now = await Window.next_frame()
    if @has_gpu != true { continue }
    graphics.resize_to_display(canvas)
    scene.draw(canvas, Layout.new(F32(canvas.width) / F32(max(canvas.height, 1))), F32(now / 1000))
  }
}

view Page() {
  <main>
    <canvas role="img" aria-label="A toy shop's counter" on.mount={await play(element)}></canvas>
    if @has_gpu == false { <p>"This page needs WebGPU."</p> }
  </main>
}
