// The toys. Each is drawn about 75 high, with its foot at the origin.
import shading { Quad, Rgba, Vec2, modulo, rgb, sin, smoothstep, srgb, vec2, white }
import ../pose { Pose }
import ../shop { Toy }
import ./paint { Paint, arc, circle, join, line, oval, slab, taper }

const red = srgb(0xec4b47)
const yellow = srgb(0xffd23f)
const orange = srgb(0xff8a2b)
const blue = srgb(0x3f8fe0)
const mint = srgb(0x6fd6b4)
const cream = srgb(0xfff5df)
const fur = srgb(0xc98547)
const ink = srgb(0x32141e)

// A toy that hasn't been bought yet is only an outline on the shelf.
pub data Look { toy: Toy, pose: Pose, scale: F32, is_ghost: Bool = false }

pub fn Look.quad(self) -> Quad {
  Quad.rectangle(@pose.to_world(vec2(0, -40 * @scale)), vec2(88, 92) * @scale, @pose.angle)
}

pub fn Look.color_at(self, world: Vec2, time: F32, blur: F32) -> Rgba {
  var paint = Paint { blur: blur / @scale }
  at = @pose.to_local(world) / @scale
  match @toy {
    :ball => add_ball(edit paint, at - vec2(0, -29))
    :top => add_top(edit paint, at, time)
    :duck => add_duck(edit paint, at)
    :boat => add_boat(edit paint, at)
    :rocket => add_rocket(edit paint, at)
    :bear => add_bear(edit paint, vec2(at.x.abs(), at.y))
  }

  if @is_ghost { rgb(0, 0.012, 0.02).opaque() * (paint.color.a * 0.55) } else { paint.color }
}

fn add_shine(edit paint: Paint, at: Vec2, x: F32, y: F32, radius: F32) {
  paint.wash(white, smoothstep(0, -radius, circle(at, x, y, radius)) * 0.55)
}

// The gores meet at a pole, which is tipped toward the viewer.
fn add_ball(edit paint: Paint, at: Vec2) {
  from_pole = at - vec2(-9, -13)
  gore = modulo(from_pole.y.atan2(from_pole.x) * 0.955 + from_pole.length() * 0.016, 6)
  bright = if gore < 2 { red } else if gore < 4 { blue } else { yellow }
  stripe = paint.cover(((modulo(gore, 2) - 1).abs() - 0.6) * from_pole.length())
  paint.plump(circle(at, 0, 0, 29), cream.mix(bright, stripe) * (1 - max(at.x + at.y, 0) * 0.011))
  paint.flat(from_pole.length() - 5, cream)
  add_shine(edit paint, at, 8, -16, 8)
}

fn add_top(edit paint: Paint, at: Vec2, time: F32) {
  paint.plump(line(at, vec2(0, -45), vec2(0, -64), 2.6), fur)
  paint.plump(circle(at, 0, -67, 6), red)
  body = join(oval(at, 0, -34, 33, 15), taper(at, vec2(0, -26), vec2(0, -2), 15, 2), 8)
  band = at.y + 34 + at.x * at.x * 0.004
  color = red.mix(blue, paint.cover(-band + 9)).mix(cream, paint.cover((band - 2).abs() - 6))
  paint.plump(body, color.mix(yellow, paint.cover((band + 9).abs() - 1.5)))

  // The spots crowd together toward the sides, as they go round.
  around = (at.x / 34).clamp(-1, 1).asin() * 30 + time * 40
  paint.flat(max(vec2(modulo(around, 15) - 7.5, band - 2).length() - 3.2, body + 1), mint * 0.7)
  add_shine(edit paint, at, -14, -41, 6)
}

fn add_duck(edit paint: Paint, at: Vec2) {
  paint.plump(min(oval(at, -29, -47, 11, 3.8), oval(at, -27, -42.5, 8, 3)), orange)
  body = join(oval(at, 2, -19, 30, 19), taper(at, vec2(22, -24), vec2(35, -39), 10, 2.5), 6)
  paint.plump(join(body, circle(at, -11, -50, 16), 5), yellow)
  paint.plump(taper(at, vec2(1, -19), vec2(19, -25), 9, 3), yellow.mix(orange, 0.3))
  paint.wash(orange, smoothstep(0, -4, circle(at, -9, -45, 5)) * 0.6)
  paint.flat(circle(at, -16, -54, 2.8), ink)
  paint.flat(circle(at, -16.8, -55, 0.9), white)
  add_shine(edit paint, at, -6, -60, 5)
}

fn add_boat(edit paint: Paint, at: Vec2) {
  paint.plump(line(at, vec2(-3, -15), vec2(-3, -77), 1.8), fur)
  mainsail = max(max(circle(at, -48, -14, 80), -at.x), at.y + 24)
  paint.plump(mainsail, cream.mix(blue, paint.cover((modulo(at.y, 17) - 8).abs() - 3)))
  paint.plump(max(max(-0.85 * at.x - 0.53 * at.y - 41, at.x + 6), at.y + 24), yellow)
  paint.flat(max((at.y + 75).abs() + at.x * -0.3 - 5, at.x + 4), red)
  hull = max(oval(at, 0, -21, 38, 24), max(-at.y - 20, at.y))
  paint.plump(hull, red.mix(cream, paint.cover(at.y + 15.5)))
  paint.flat(min(circle(at, 0, -9, 2.6), circle(vec2(at.x.abs(), at.y), 13, -9, 2.6)), cream)
}

fn add_rocket(edit paint: Paint, at: Vec2) {
  mirrored = vec2(at.x.abs(), at.y)
  fin = min(
    taper(mirrored, vec2(11, -26), vec2(23, -15), 8, 5),
    taper(mirrored, vec2(23, -15), vec2(25, -2), 5, 2),
  )
  paint.plump(fin, red)
  paint.plump(slab(at, 0, -10, 8, 4, 2), yellow)
  hull = max(circle(mirrored, -50, -35, 67), at.y + 12)
  paint.plump(hull, cream.mix(red, paint.cover(at.y + 59 + at.x * at.x * 0.015)))
  paint.plump(circle(at, 0, -43, 9), yellow)
  paint.plump(circle(at, 0, -43, 6.3), blue)
  paint.plump(line(at, vec2(0, -25), vec2(0, -3), 2.4), red)
  add_shine(edit paint, at, -2, -45, 4)
}

// The bear is the same on both sides, so `at` is folded down its middle.
fn add_bear(edit paint: Paint, at: Vec2) {
  pale = fur.mix(cream, 0.6)
  fluff = sin(at.x * 1.9) * sin(at.y * 1.9) * 0.25
  paint.plump(oval(at, 0, -22, 19, 21) + fluff, fur)
  paint.flat(oval(at, 0, -19, 10.5, 12), pale)
  paint.plump(taper(at, vec2(16, -35), vec2(27, -25), 6.5, 7) + fluff, fur)
  paint.plump(circle(at, 20, -10, 10) + fluff, fur)
  paint.flat(oval(at, 20.5, -9.5, 5, 6), pale)
  paint.plump(circle(at, 16, -70, 8) + fluff, fur)
  paint.flat(circle(at, 16, -70, 4), pale)
  paint.plump(oval(at, 0, -56, 20, 17.5) + fluff, fur)
  paint.flat(oval(at, 0, -50.5, 8.5, 6.8), pale)
  paint.flat(min(oval(at, 0, -53.5, 3.2, 2.3), circle(at, 8, -60, 2.1)), ink)
  paint.flat(arc(at - vec2(2.3, -51), 2.4, 1.57, 1.3) - 0.5, ink)
  paint.plump(min(taper(at, vec2(0, -38), vec2(9, -38), 1.5, 4.5), circle(at, 0, -38, 3)), red)
}
