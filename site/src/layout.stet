// Where things stand, in millimeters from the pig's feet, with y running down.
import shading { Camera2d, Vec2, vec2 }
import ./money/coins { Kind }
import ./shop { Toy }

// The child, the columns, the toy and the shelf all stand around the point `shop`. It's beside the
// pig in a wide window, and behind it in a tall one. `view` is what the window shows.
pub data Layout { view: Camera2d, shop: Vec2, is_tall: Bool }

// `aspect` is the window's width over its height.
pub fn Layout.new(aspect: F32) -> Layout {
  if aspect >= 0.95 {
    view = framing(vec2(-165, -300), vec2(445, 85), aspect)
    Layout { view, shop: vec2(285, 0), is_tall: false }
  } else {
    view = framing(vec2(-160, -568), vec2(160, 135), aspect)
    Layout { view, shop: vec2(0, -275), is_tall: true }
  }
}

// The smallest view that shows this rectangle. Most of any spare height goes to the wall.
fn framing(top_left: Vec2, bottom_right: Vec2, aspect: F32) -> Camera2d {
  needed = bottom_right - top_left
  size = vec2(aspect, 1) * max(needed.y, needed.x / aspect)
  Camera2d { top_left: top_left - (size - needed) * vec2(0.5, 0.7), size }
}

// `uv` runs from (0, 0) to (1, 1) across the window.
pub fn Layout.from_window(self, uv: Vec2) -> Vec2 { @view.top_left + uv * @view.size }

pub fn Layout.to_window(self, at: Vec2) -> Vec2 { (at - @view.top_left) / @view.size }

pub const counter_front: F32 = 50

pub fn Layout.counter_back(self) -> F32 { @shop.y - 24 }

// The middle of the shelf's top.
pub fn Layout.shelf(self) -> Vec2 { @shop + vec2(0, -212) }

// These give the middle of a thing's foot.
pub fn Layout.jar(self) -> Vec2 { @shelf() + vec2(120, 0) }

pub fn Layout.column(self, kind: Kind) -> Vec2 { @shop + vec2(F32(Int(kind)) * 37 - 124, 10) }

pub fn Layout.toy_stand(self) -> Vec2 { @shop + vec2(103, -40) }

pub const toy_spacing: F32 = 38

pub fn Layout.on_shelf(self, toy: Toy) -> Vec2 {
  @shelf() + vec2(F32(Int(toy)) * toy_spacing - 122, 0)
}

pub fn Layout.child(self) -> Vec2 { vec2(@shop.x - 50, @counter_back()) }
