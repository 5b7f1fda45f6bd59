// The browser's window: its sizes, where the world is in it, and whether the page fits it.
import shading { Vec2, vec2 }
import test_tabs { BoundingBox, BrowserTab, wait }
import ../../layout { Layout }

pub data Viewport { width: Int, height: Int }

// A game opens in this window, and `stage` says where things stand there.
pub const usual_window = Viewport { width: 800, height: 500 }
pub const stage = layout_in(usual_window)

// Each of these widths with each of these heights.
pub fn windows_of(widths: [Int], heights: [Int]) -> List<Viewport> {
  widths.flat_map(width => heights.map(height => Viewport { width, height }))
}

pub const windows_of_any_shape =
  windows_of([320, 400, 480, 560, 650, 970, 1400], [280, 330, 420, 490, 580, 680, 1400])

// This waits for the game to follow.
pub fn resize(tab: BrowserTab, window: Viewport) {
  tab.resize(window.width, window.height)
  wait(40ms)
}

pub fn fits(tab: BrowserTab, target: Str, window: Viewport) -> Bool {
  tab.bounding_boxes(target).all(box => {
    box.x >= 0.0
      and box.y >= 0.0
      and box.x + box.width <= F64(window.width)
      and box.y + box.height <= F64(window.height)
  })
}

// ## From the world to the window

pub data Pixel { x: F64, y: F64 }

pub fn layout_in(window: Viewport) -> Layout { Layout.new(F32(window.width) / F32(window.height)) }

fn in_window(at: Vec2, window: Viewport) -> Vec2 {
  layout_in(window).to_window(at) * vec2(F32(window.width), F32(window.height))
}

// This is the pixel's middle, so that a press lands just where its color was worked out.
pub fn pixel_of(at: Vec2, window: Viewport = usual_window) -> Pixel {
  exact = in_window(at, window)
  Pixel { x: F64(exact.x).floor() + 0.5, y: F64(exact.y).floor() + 0.5 }
}

pub fn box_of(top_left: Vec2, bottom_right: Vec2, window: Viewport) -> BoundingBox {
  (from, to) = (in_window(top_left, window), in_window(bottom_right, window))
  BoundingBox {
    x: F64(from.x),
    y: F64(from.y),
    width: F64(to.x - from.x),
    height: F64(to.y - from.y),
  }
}
