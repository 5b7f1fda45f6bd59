import shading { Vec2, vec2 }
import test_tabs { BrowserTab, TestColor, css, open_blank_tab, open_tab, wait }

with test_tabs

const window = vec2(800, 500)
const stage = Layout.new(1.6)

// Drawing is slow without a real GPU, so it's off until a test calls `look`.
fn open_game() -> BrowserTab {
  tab = open_blank_tab()
  tab.add_gpu()
  tab.resize(800, 500)
  tab.set_gpu_drawing(false)
  tab.visit("/")
  wait(100ms)
  tab
}

fn look(tab: BrowserTab) {
  tab.set_gpu_drawing(true)
  wait(34ms)
  tab.set_gpu_drawing(false)
}

// The color at a place in the world.
fn color_at(tab: BrowserTab, at: Vec2) -> TestColor {
  pixel = stage.to_window(at) * window
  tab.color_at(css("canvas"), F64(pixel.x), F64(pixel.y))
}

fn is_wall(color: TestColor) -> Bool { color.b > color.r + 20 and color.g > color.r + 20 }

fn is_wood(color: TestColor) -> Bool { color.r > color.g + 25 and color.g > color.b + 25 }

test "the shop has a wall, a shelf and a counter" {
  tab = open_game()
  look(tab)
  expect is_wall(color_at(tab, vec2(-150, -100)))
  expect is_wood(color_at(tab, stage.shelf() + vec2(0, 3.5)))
  expect is_wood(color_at(tab, vec2(-140, 25)))
}

test "a browser with no GPU is told so" {
  tab = open_tab("/")
  wait(100ms)
  expect tab.is_visible("This page needs WebGPU.")
}
