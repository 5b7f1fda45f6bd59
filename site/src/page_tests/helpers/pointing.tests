// Works the mouse or a finger.
import shading { vec2 }
import test_tabs { BrowserTab, css }
import ./windows { Pixel, pixel_of }

pub type Pointer = mouse | finger

// The test fails unless the pixel belongs to the element `within`, which it's measured from. So
// pass "body" for a press that may land on a button.
pub fn put_down(tab: BrowserTab, pixel: Pixel, pointer: Pointer = :mouse, within: Str = "canvas") {
  match pointer {
    :mouse => {
      tab.point_at(css(within), pixel.x, pixel.y)
      tab.pointer_down()
    }
    :finger => tab.finger_down(css(within), pixel.x, pixel.y)
  }
}

pub fn drag_to(tab: BrowserTab, pixel: Pixel, pointer: Pointer = :mouse) {
  match pointer {
    :mouse => tab.point_at(css("canvas"), pixel.x, pixel.y)
    :finger => tab.finger_move(css("canvas"), pixel.x, pixel.y)
  }
}

pub fn lift(tab: BrowserTab, pointer: Pointer = :mouse) {
  match pointer {
    :mouse => tab.pointer_up()
    :finger => tab.finger_up()
  }
}

pub fn tap(tab: BrowserTab, pixel: Pixel, pointer: Pointer = :mouse, within: Str = "canvas") {
  put_down(tab, pixel, pointer: pointer, within: within)
  lift(tab, pointer: pointer)
}

// ## Gestures

// This is the middle of a pig that's standing.
pub const on_pig = pixel_of(vec2(0, -84))

pub type Gesture = arrow(Literal) | hold(Pointer)

pub const gestures: List<Gesture> = [
  :arrow("left"), :arrow("right"), :arrow("up"), :hold(:mouse), :hold(:finger),
]

pub fn begin(tab: BrowserTab, gesture: Gesture) {
  match gesture {
    :arrow(key) => tab.key_down(key)
    :hold(pointer) => put_down(tab, on_pig, pointer: pointer)
  }
}

// The mouse moves and is lifted, and the finger's touch is canceled.
pub fn finish(tab: BrowserTab, gesture: Gesture) {
  match gesture {
    :arrow(key) => tab.key_up(key)
    :hold(:mouse) => {
      drag_to(tab, pixel_of(vec2(20, -84)))
      lift(tab)
    }
    :hold(:finger) => tab.cancel_touch()
  }
}
