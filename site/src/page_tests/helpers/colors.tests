// Draws a frame, and reads its colors.
import shading { Vec2, vec2 }
import test_tabs { BrowserTab, TestColor, css, wait }
import ../../shop { Toy }
import ./windows { Viewport, pixel_of, usual_window }

pub fn look(tab: BrowserTab) {
  tab.set_gpu_drawing(true)
  wait(51ms)
  tab.set_gpu_drawing(false)
}

// The color at a place in the world.
pub fn color_at(tab: BrowserTab, at: Vec2, window: Viewport = usual_window) -> TestColor {
  pixel = pixel_of(at, window: window)
  tab.color_at(css("canvas"), pixel.x, pixel.y)
}

// The colors at some evenly spaced places from one point to another.
pub fn colors_along(tab: BrowserTab, from: Vec2, to: Vec2, count: Size) -> List<TestColor> {
  List.filled_by(count, k => color_at(tab, from.mix(to, F32(k) / F32(count - 1))))
}

// ## Colors

pub fn is_wall(color: TestColor) -> Bool { color.b > color.r + 20 and color.g > color.r + 20 }

pub fn is_wood(color: TestColor) -> Bool { color.r > color.g + 25 and color.g > color.b + 25 }

pub fn is_felt(color: TestColor) -> Bool { color.g > color.r + 20 and color.g > color.b + 8 }

pub fn is_skin(color: TestColor) -> Bool { color.r > 180 and 120 < color.g < 155 and color.b < 110 }

pub fn is_china(color: TestColor) -> Bool {
  color.r > 200 and color.r > color.g + 20 and color.b > 130
}

pub fn is_bone(color: TestColor) -> Bool { color.g > 215 and color.r > color.b + 20 }

pub fn is_steel(color: TestColor) -> Bool { color.r > 150 and color.b >= color.r }

pub fn is_copper(color: TestColor) -> Bool {
  color.r > 150 and color.r > color.g + 60 and color.g > color.b + 25
}

pub fn is_gold(color: TestColor) -> Bool {
  color.g > 140 and color.r > color.g and color.g > color.b + 70
}

pub fn is_red(color: TestColor) -> Bool { color.r > 170 and color.g < 100 and color.b < 100 }

pub fn is_blue(color: TestColor) -> Bool { color.b > 150 and color.b > color.r + 60 }

pub fn is_white(color: TestColor) -> Bool { min(color.r, min(color.g, color.b)) > 230 }

pub fn is_bright(color: TestColor) -> Bool { max(color.r, color.g) > 140 }

pub fn is_gap(color: TestColor) -> Bool {
  color.r < 110 and color.g < 65 and color.b > color.g + 20
}

pub fn is_halo(color: TestColor) -> Bool { color.r > color.g > 170 and color.g > color.b + 40 }

fn is_fur(color: TestColor) -> Bool { is_wood(color) and 150 < color.r < 220 }

// ## Toys

pub const on_red_gore = vec2(10, -22)

// Whether a toy's own colors are where they should be, when it stands at `foot`.
pub fn shows_toy(tab: BrowserTab, toy: Toy, foot: Vec2, scale: F32) -> Bool {
  (one, other) = marks_of(toy)
  (a, b) = (color_at(tab, foot + one * scale), color_at(tab, foot + other * scale))
  match toy {
    :ball | :top | :rocket => is_red(a) and is_blue(b)
    :duck => is_gold(a) and is_copper(b)
    :boat => is_red(a) and is_gold(b)
    :bear => is_fur(a) and is_fur(b)
  }
}

// Two places on each toy: gores, a knob and a point, a head and a beak, a hull and a jib, a nose
// and a window, and a brow and a foot.
table marks_of(toy: Toy) -> (Vec2, Vec2) {
  :ball   => (on_red_gore, vec2(-20, -38))
  :top    => (vec2(0, -67), vec2(0, -14))
  :duck   => (vec2(-4, -52), vec2(-33, -47))
  :boat   => (vec2(6.5, -7), vec2(-14, -31))
  :rocket => (vec2(0, -66), vec2(1, -41))
  :bear   => (vec2(0, -66), vec2(26, -27))
}
