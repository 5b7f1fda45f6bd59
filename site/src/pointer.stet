// Follows the finger or the mouse, and says whether a press is meant for the picture or a button.
import browser
import shading { Vec2, vec2 }
import ./game { Input }
import ./money/coins { Kind }
import ./screen
import ./session { carry_on, send }
import ./sound

// Only the first finger down counts, so that a second can't jerk the pig.
var finger: Int? = none

// The latest press on a button went to the picture, so its click means nothing.
var was_button_hidden = false

fn canvas() -> browser.Element {
  document.query_selector("canvas") else panic("the page has no canvas")
}

fn place_of(event: PointerEvent) -> Vec2 {
  box = canvas().get_bounding_client_rect()
  (x, y) = (event.client_x - box.x, event.client_y - box.y)
  screen.layout.from_window(vec2(F32(x / max(box.width, 1.0)), F32(y / max(box.height, 1.0))))
}

pub fn press(event: PointerEvent) {
  if @finger is not none or event.button != 0 { return }
  @finger = event.id
  send(:press(place_of(event)))
}

pub fn drag(event: PointerEvent) {
  if @finger == event.id { carry_on(:drag(place_of(event))) }
}

pub fn release(event: PointerEvent, ending: Input) {
  if @finger != event.id { return }
  @finger = none
  sound.wake()
  carry_on(ending)
}

// A key or a button that's let go in another window is never reported.
task let_go_on_blur {
  loop {
    await Window.wait_for(["blur"])
    @finger = none
    carry_on(:let_go)
  }
}

// A clear button lies over the whole picture. So where something else is drawn in front of its toy
// or its column, the canvas gets the press, and the rest of that gesture.
pub fn press_button(event: PointerEvent, column: Kind?) {
  @was_button_hidden = screen.foreground?.hides(place_of(event), column) else false
  if not @was_button_hidden { return }
  event.prevent_default()
  canvas().set_pointer_capture(event.id)
  press(event)
}

// A key's click has no count.
pub fn click_button(event: PointerEvent, input: Input) {
  if event.click_count == 0 or not @was_button_hidden { send(input) }
}
