// The page: a canvas that hears the pointer and the keys.
import browser
import shading { Vec2, vec2 }
import ./labels { Hint, ShopLabels }
import ./session { send }
import ./toolbar { Toolbar }

// Only the first finger down counts, so that a second can't jerk the pig.
var finger: Int? = none

fn place_of(event: PointerEvent) -> Vec2 {
  uv = vec2(F32(event.x / max(event.width, 1.0)), F32(event.y / max(event.height, 1.0)))
  session.layout.from_window(uv)
}

fn press(event: PointerEvent) {
  if @finger is not none or event.button != 0 { return }
  @finger = event.id
  send(:press(place_of(event)))
}

fn lift(event: PointerEvent) {
  if @finger != event.id { return }
  @finger = none
  send(:let_go)
}

fn hold_key(event: KeyEvent, is_down: Bool) {
  if event.repeat or (is_down and (event.alt or event.ctrl or event.meta)) { return }
  match event.key {
    "ArrowLeft" => send(:steer(-1, is_down))
    "ArrowRight" => send(:steer(1, is_down))
    "ArrowUp" => send(:rattle(is_down))
    "ArrowDown" => if is_down { send(:let_go) }
    else => if is_down { toolbar.hear_shortcut(event) }
  }
}

task let_go_on_blur {
  loop {
    await Window.wait_for(["blur"])
    @finger = none
    session.lose_focus()
  }
}

view Page() {
  <main class="light" on.keydown={hold_key(event, true)} on.keyup={hold_key(event, false)}>
    <canvas
      role="img"
      aria-label="A see-through china pig full of coins. Drag sideways or use the left and right arrows to tip it. Drag up and down or hold the up arrow to shake it."
      on.mount={await session.play(element)}
      on.pointerdown={press(event)}
      on.pointermove={if @finger == event.id { send(:drag(place_of(event))) }}
      on.pointerup={lift(event)}
      on.pointercancel={lift(event)}
    ></canvas>
    if session.has_gpu == false {
      <p class="no-gpu">"This page needs WebGPU."</p>
    } else if session.readout is some(readout) {
      <ShopLabels readout={readout}/>
      <Hint/>
      <Toolbar readout={readout}/>
    }
  </main>
}
