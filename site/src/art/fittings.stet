// The things that stand about the shop: a felt tray for the columns, a box for the toy, the shop's
// jar, and the stars under the shelf.
import shading { Rgb, Vec2, direction, modulo, noise, smoothstep, srgb, vec2, white }
import ../layout { Layout, toy_spacing }
import ./paint { Paint, line, slab }

const felt = srgb(0x1c4a38)
const walnut = srgb(0x7a4526)
const box_paper = srgb(0xd9473f)
const gold = srgb(0xffc94d)
const glass = srgb(0xbfeef0)

// `stars` is the score of each toy on the shelf.
pub fn add_all(edit paint: Paint, at: Vec2, layout: Layout, stars: [F32; 6]) {
  add_tray(edit paint, at - layout.column(:dime))
  add_box(edit paint, at - layout.toy_stand())
  add_jar(edit paint, at - layout.jar())
  from_first = at - layout.on_shelf(:ball)
  place = (from_first.x / toy_spacing).round().to_int_clamped(0, 5)
  add_stars(edit paint, from_first - vec2(F32(place) * toy_spacing, 14), stars[place])
}

fn add_tray(edit paint: Paint, at: Vec2) {
  if at.y.abs() > 40 { return }

  // The sides draw together toward the back.
  on_tray = vec2(at.x * (1 - at.y * 0.0016), at.y)
  paint.shadow(slab(on_tray, 3, 10, 100, 21, 6), 4, 0.6)
  paint.plump(slab(on_tray, 0, 7, 100, 21, 6), walnut)
  lining = slab(on_tray, 0, 6, 96.5, 16.5, 3.5)
  paint.flat(
    lining,
    felt * (0.85 + noise(at * 1.3) * 0.3) * (0.5 + 0.5 * smoothstep(0, -6, lining)),
  )
  paint.wash(
    gold,
    paint.cover(slab(vec2(modulo(at.x + 18.5, 37) - 18.5, at.y), 0, 1.2, 15, 0.4, 0.4))
      * paint.cover(lining + 3) * 0.55,
  )
}

// `at` is measured from the middle of the lid.
fn add_box(edit paint: Paint, at: Vec2) {
  if at.max_abs_component() > 80 { return }
  paint.shadow(slab(at, 6, 56, 42, 5, 5), 5, 0.65)
  stripe = paint.cover((modulo(at.x + at.y, 14) - 7).abs() - 2)
  paint.plump(
    slab(at, 0, 30, 38, 28, 2),
    box_paper.mix(white, stripe * 0.22) * (0.5 + 0.4 * smoothstep(7, 17, at.y)),
  )
  paint.plump(slab(at, 0, 4.5, 41, 4.5, 1.5), gold)
}

fn add_jar(edit paint: Paint, at: Vec2) {
  if at.max_abs_component() > 60 { return }
  jar = min(slab(at, 0, -21, 23, 21, 6), slab(at, 0, -44, 19, 5, 1))
  paint.wash(glass, paint.cover(jar) * (0.07 + smoothstep(-2.2, -0.6, jar) * 0.4))
  paint.wash(white, paint.cover(line(at, vec2(-18, -34), vec2(-18, -14), 1)) * 0.4)
  paint.wash(glass, paint.cover(slab(at, 0, -49, 21.5, 1.6, 1.6)) * 0.7)
}

fn add_stars(edit paint: Paint, at: Vec2, count: F32) {
  if count == 0 or at.y.abs() > 8 { return }
  place = (at.x / 10.5).round().clamp(-1, 1)
  color: Rgb = if place + 1 < count { gold } else { felt * 0.3 }
  paint.flat(star(at - vec2(place * 10.5, 0), 5), color)
}

// A star with five points, one of which is straight up.
fn star(at: Vec2, radius: F32) -> F32 {
  angle = (modulo(at.x.atan2(-at.y) + 0.6283, 1.2566) - 0.6283).abs()
  (direction(angle) * at.length() - vec2(radius, 0)).dot(direction(1.13))
}
