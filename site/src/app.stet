// The page: a canvas that hears the pointer and the keys.
import browser
import widgets/dialog
import ./celebration { Celebration }
import ./frames
import ./game { Input }
import ./labels { Hint, ShopLabels, Unsaved }
import ./pointer
import ./saving
import ./screen
import ./session { carry_on, send }
import ./toolbar { Toolbar }

// Nothing clears the player's game unless they've been asked, and have agreed.
claim before session.start_over() { dialog.confirm returned true }
claim before saving.erase() { dialog.confirm returned true }

fn press_key(event: KeyEvent) {
  if event.repeat or event.alt or event.ctrl or event.meta { return }
  if held_input(event.key, true) is some(input) {
    send(input)
  } else if event.key == "ArrowDown" {
    send(:let_go)
  } else {
    toolbar.hear_shortcut(event)
  }
}

fn lift_key(event: KeyEvent) {
  if held_input(event.key, false) is some(input) { carry_on(input) }
}

// These keys work for as long as they're down.
fn held_input(name: Str, is_down: Bool) -> Input? {
  match name {
    "ArrowLeft" => :steer(-1, is_down)
    "ArrowRight" => :steer(1, is_down)
    "ArrowUp" => :rattle(is_down)
    else => none
  }
}

// A dialog can be zoomed in on, and the game is still zoomed when it closes, or after a reload.
var is_zoomed = false

task follow_zoom {
  viewport = window.visual_viewport else return
  loop {
    @is_zoomed = viewport.scale > 1.001
    _ = await viewport.next_resize()
  }
}

view Page() {
  <main
    class="light"
    class.zoomed={@is_zoomed}
    on.keydown={press_key(event)}
    on.keyup={lift_key(event)}
  >
    <canvas
      role="img"
      aria-label="A see-through china pig full of coins. Drag sideways or use the left and right arrows to tip it. Drag up and down or hold the up arrow to shake it."
      on.mount={await frames.play(element)}
      on.pointerdown={pointer.press(event)}
      on.pointermove={pointer.drag(event)}
      on.pointerup={pointer.release(event, :lift)}
      on.pointercancel={pointer.release(event, :let_go)}
      // A touch that ends a show mustn't go on to click a button that has come back under it.
      on.touchend={event.prevent_default()}
    ></canvas>
    if screen.has_gpu == false {
      <p class="no-gpu">"This page needs WebGPU."</p>
    } else if screen.readout is some(readout) {
      <ShopLabels readout={readout}/>
      <Hint/>
      if saving.has_failed { <Unsaved/> }
      <Toolbar readout={readout}/>
      if celebration.news is some(news) {
        <Celebration news={news} on.choose={session.choose(value)}/>
      }
    }
    <dialog.ConfirmDialog/>
  </main>
}
