// The GPU, and what it last drew. The labels and buttons are laid over that picture.
import browser
import gpu
import graphics
import ./art/cast { Foreground }
import ./art/scene
import ./game { Game }
import ./grown_up { GrownUp }
import ./layout { Layout }
import ./news { News }
import ./readout { Readout }

// This is none until the browser has answered, and again just after the GPU is lost.
pub var has_gpu: Bool? = none

pub var layout = Layout.new(1.6)
pub var readout: Readout? = none
pub var foreground: Foreground? = none

// A browser may take its GPU away, as after a long sleep, and then have none for a while.
task find_gpu {
  loop {
    @has_gpu = await gpu.start()
    if @has_gpu == true {
      await gpu.lost()
      @has_gpu = none
    }

    await sleep(2s)
  }
}

// Fits the canvas to the window, and returns its width over its height.
pub fn fit(canvas: HTMLCanvasElement) -> F32 {
  graphics.resize_to_display(canvas)
  F32(max(canvas.width, 1)) / F32(max(canvas.height, 1))
}

pub fn show(canvas: HTMLCanvasElement, game: Game, grown_up: GrownUp?, news: News?) {
  if @layout != game.layout { @layout = game.layout }
  latest = Readout.of(game)
  if @readout != latest { @readout = latest }
  @foreground = Foreground.of(game)
  scene.draw(canvas, game, grown_up, news)
}
