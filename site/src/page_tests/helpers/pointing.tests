// Works the mouse or a finger.
import shading { Vec2, vec2 }
import test_tabs { BrowserTab, css }
import ./windows { stage, window }

pub fn point_at(tab: BrowserTab, at: Vec2) {
  pixel = stage.to_window(at) * window
  tab.point_at(css("canvas"), F64(pixel.x), F64(pixel.y))
}

pub fn touch_at(tab: BrowserTab, at: Vec2) {
  pixel = stage.to_window(at) * window
  tab.finger_down(css("canvas"), F64(pixel.x), F64(pixel.y))
}

pub fn lift_pointer(tab: BrowserTab, is_touch: Bool) {
  if is_touch { tab.finger_up() } else { tab.pointer_up() }
}

// ## Gestures

pub type Gesture = arrow(Literal) | mouse | touch

pub const gestures: List<Gesture> = [:arrow("left"), :arrow("right"), :arrow("up"), :mouse, :touch]

pub fn begin(tab: BrowserTab, gesture: Gesture) {
  match gesture {
    :arrow(key) => tab.key_down(key)
    :mouse => {
      point_at(tab, vec2(0, -84))
      tab.pointer_down()
    }
    :touch => tab.finger_down(css("canvas"), 220.0, 280.0)
  }
}

pub fn finish(tab: BrowserTab, gesture: Gesture) {
  match gesture {
    :arrow(key) => tab.key_up(key)
    :mouse => {
      point_at(tab, vec2(20, -84))
      tab.pointer_up()
    }
    :touch => tab.cancel_touch()
  }
}
