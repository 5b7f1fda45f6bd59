// The toy shop: its wall, bunting, shelf and counter, and the sunlight that crosses them.
import shading { Rgb, Vec2, cos, floor, fract, modulo, noise, rgb, sin, smoothstep, srgb, vec2 }
import ../layout { Layout, counter_front }
import ./paint { Paint, circle, slab }

const wall_color = srgb(0x1f5a68)
const stripe_color = srgb(0x266674)
const pale_wood = srgb(0xd9a066)
const dark_wood = srgb(0xb0733f)
const counter_paint = srgb(0x5c2434)
const cream = srgb(0xfff0d4)
const sunlight = rgb(3.4, 1.35, 0.25)

pub const party_colors: [Rgb; 4] = [srgb(0xf2685c), srgb(0xffc94d), srgb(0x7fd1b9), srgb(0xfde9d9)]

pub fn color_at(at: Vec2, layout: Layout, time: F32, blur: F32) -> Rgb {
  var paint = Paint { blur }
  if at.y < layout.counter_back() {
    add_wallpaper(edit paint, at, layout.counter_back())
    add_bunting(edit paint, at - vec2(layout.shop.x - 150, layout.view.top_left.y), time)
    add_shelf(edit paint, at - layout.shelf())
  } else {
    add_counter(edit paint, at, layout.counter_back())
  }

  from_middle = (layout.to_window(at) - vec2(0.45, 0.55)).length_squared()
  sun = sunlight * sunshine(at, layout, time)
  paint.color.rgb() * (sun + 1.05 - from_middle * 0.95) + sun * 0.1
}

fn add_wallpaper(edit paint: Paint, at: Vec2, foot: F32) {
  paint.wash(wall_color, 1)
  paint.flat((modulo(at.x, 44) - 22).abs() - 11, stripe_color)

  // Small flowers of four petals climb the darker stripes.
  stagger = modulo(floor(at.x / 44 + 0.5), 2) * 20
  petal = vec2(modulo(at.x + 22, 44) - 22, modulo(at.y + stagger, 40) - 20).abs()
  flower = min(circle(petal, 2.4, 0, 1.4), circle(petal, 0, 2.4, 1.4))
  paint.wash(cream, paint.cover(flower) * 0.1)
  paint.shadow(foot - at.y, 36, 0.7)
}

// Each string sags across 300 millimeters, and its flags stir in the draft.
fn add_bunting(edit paint: Paint, at: Vec2, time: F32) {
  across = modulo(at.x, 300) / 150 - 1
  drop = at.y - 16 * (1 - across * across) + 2
  if drop > 40 { return }

  number = floor(at.x / 25)
  x = (fract(at.x / 25) - 0.5) * 25 + sin(time * 1.3 + number * 0.9) * drop * 0.08
  flag = max(x.abs() * 0.92 + drop * 0.4 - 9.5, -drop)
  paint.shadow(max((x - 1.5).abs() + drop * 0.4 - 10.5, 3 - drop), 2.5, 0.4)
  paint.flat(
    flag,
    party_colors[modulo(number, 4).to_int_clamped(0, 3)] * (0.7 + cos(x * 0.2) * 0.1),
  )
  paint.flat(drop.abs() - 0.5, cream * 0.7)
}

fn add_shelf(edit paint: Paint, at: Vec2) {
  if at.y.abs() > 40 { return }
  paint.shadow(slab(at, 5, 11, 148, 7, 4), 7, 0.55)
  bracket = max(slab(vec2(at.x.abs(), at.y), 142, 10, 3.5, 14, 3), -at.y)
  paint.plump(bracket, dark_wood * 0.8)
  paint.plump(slab(at, 0, 3.5, 148, 3.5, 1.5), wood(at * vec2(1, 3)) * 1.15)
}

fn add_counter(edit paint: Paint, at: Vec2, back: F32) {
  paint.wash(wood(at) * (0.62 + 0.38 * smoothstep(back, back + 50, at.y)), 1)
  paint.wash(
    dark_wood * 0.4,
    paint.cover((modulo(at.y - counter_front, 37) - 0.4).abs() - 0.3) * 0.5,
  )
  paint.flat(counter_front - at.y, counter_paint)
  paint.shadow(at.y - counter_front - 9, 7, paint.cover(counter_front - at.y) * 0.7)
  paint.flat((at.y - counter_front - 2).abs() - 3, wood(at) * (1 - (at.y - counter_front) * 0.13))
}

fn wood(at: Vec2) -> Rgb {
  rings = sin(at.y * 1.1 + noise(at * vec2(0.011, 0.07)) * 16) * 0.5 + 0.5
  pale_wood.mix(dark_wood, rings * 0.35 + noise(at * vec2(0.04, 1.3)) * 0.4)
}

// The panes of a window that's out of sight, with leaves moving beyond it. The patch creeps to and
// fro along the wall, to the left of the shelf.
fn sunshine(at: Vec2, layout: Layout, time: F32) -> F32 {
  from_middle = at - layout.shop - vec2(sin(time / 40) * 25 - 310, -155)
  pane = from_middle - vec2(from_middle.y * 0.22, from_middle.x * 0.16)
  lit = smoothstep(5, -5, slab(pane.abs(), 52, 47, 47, 42, 3))
  if lit == 0 { return 0 }
  sway = vec2(sin(time * 0.6), cos(time * 0.43)) * 0.22
  leaves = noise(at.rotate(vec2(0.024, 0.018)) + sway) * 0.6
    + noise(at.rotate(vec2(0.04, -0.07)) - sway) * 0.4
  lit * (0.45 + 0.55 * smoothstep(0.2, 0.6, leaves))
}
