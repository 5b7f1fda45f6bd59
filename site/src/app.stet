// The page: a canvas that the GPU draws on.
import browser
import gpu
import graphics
import ./art/scene
import ./game { Game, step_seconds }

var has_gpu: Bool? = none

// A browser may take its GPU away, as after a long sleep, and then have none for a while.
task find_gpu {
  loop {
    @has_gpu = await gpu.start()
    if @has_gpu == true {
      await gpu.lost()
      @has_gpu = none
    }

    await sleep(2s)
  }
}

// The game is all on the CPU, so it goes on from where it was if the GPU is lost and found.
fn play(canvas: HTMLCanvasElement) {
  var game = Game.new(Random.below(1_000_000))
  var last_frame = await Window.next_frame(), unspent: F32 = step_seconds / 2
  loop {
    now = await Window.next_frame()
    seconds = F32(now - last_frame) / 1000
    last_frame = now
    if @has_gpu != true { continue }
    graphics.resize_to_display(canvas)
    game.resize(F32(canvas.width) / F32(max(canvas.height, 1)))

    // Steps are all the same length. A hidden tab gets no frames, so the gap is limited.
    unspent += min(seconds, 0.07)
    while unspent >= step_seconds {
      game.step()
      unspent -= step_seconds
    }

    scene.draw(canvas, game)
  }
}

view Page() {
  <main>
    <canvas role="img" aria-label="A toy shop's counter" on.mount={await play(element)}></canvas>
    if @has_gpu == false { <p>"This page needs WebGPU."</p> }
  </main>
}
