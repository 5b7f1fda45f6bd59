// Where the world is in a window, and whether the page fits one.
import shading { Vec2, vec2 }
import test_tabs { BoundingBox, BrowserTab }
import ../../layout { Layout }

pub const window = vec2(800, 500)
pub const stage = Layout.new(1.6)

// Where a rectangle of the world is in a window of this size.
pub fn box_of(top_left: Vec2, bottom_right: Vec2, size: Vec2) -> BoundingBox {
  layout = Layout.new(size.x / size.y)
  (from, to) = (layout.to_window(top_left) * size, layout.to_window(bottom_right) * size)
  BoundingBox {
    x: F64(from.x),
    y: F64(from.y),
    width: F64(to.x - from.x),
    height: F64(to.y - from.y),
  }
}

pub fn fits(tab: BrowserTab, target: Str, width: Int, height: Int) -> Bool {
  tab.bounding_boxes(target).all(box => {
    box.x >= 0.0
      and box.y >= 0.0
      and box.x + box.width <= F64(width)
      and box.y + box.height <= F64(height)
  })
}
