// Shapes, and a way to paint them one over another. A shape is the distance from a pixel to its
// outline, which is negative inside it.
import shading { Rgb, Rgba, Vec2, direction, mix, saturate, smoothstep, transparent, vec2, white }
import ../physics/belly

pub fn circle(at: Vec2, x: F32, y: F32, radius: F32) -> F32 { (at - vec2(x, y)).length() - radius }

pub fn oval(at: Vec2, x: F32, y: F32, across: F32, down: F32) -> F32 {
  belly.ellipse_distance(at - vec2(x, y), vec2(across, down))
}

// `across` and `down` reach from the center to the sides.
pub fn slab(at: Vec2, x: F32, y: F32, across: F32, down: F32, rounding: F32) -> F32 {
  beyond = (at - vec2(x, y)).abs() - vec2(across, down) + rounding
  beyond.max(Vec2.zero()).length() + min(max(beyond.x, beyond.y), 0) - rounding
}

// A stroke with round ends, whose radius changes evenly along it.
pub fn taper(at: Vec2, from: Vec2, to: Vec2, from_radius: F32, to_radius: F32) -> F32 {
  along = saturate((at - from).dot(to - from) / (to - from).length_squared())
  (at - from.mix(to, along)).length() - mix(from_radius, to_radius, along)
}

pub fn line(at: Vec2, from: Vec2, to: Vec2, radius: F32) -> F32 {
  taper(at, from, to, radius, radius)
}

// The part of a ring around the origin that's within the angle `spread` of the angle `middle`.
pub fn arc(at: Vec2, radius: F32, middle: F32, spread: F32) -> F32 {
  turned = at.rotate(direction(-middle))
  (folded, tip) = (vec2(turned.x, turned.y.abs()), direction(spread))
  if tip.cross(folded) > 0 {
    (folded - tip * radius).length()
  } else {
    (at.length() - radius).abs()
  }
}

// Two shapes as one, with a fillet of about this size where they meet.
pub fn join(a: F32, b: F32, fillet: F32) -> F32 {
  min(a, b) - max(fillet - (a - b).abs(), 0).powi(2) / (4 * fillet)
}

// One pixel's color so far, premultiplied by its alpha. Edges fade over the distance `blur`.
pub data Paint { blur: F32, color: Rgba = transparent }

pub fn Paint.cover(self, shape: F32) -> F32 { saturate(0.5 - shape / @blur) }

pub fn Paint.wash(edit self, color: Rgb, alpha: F32) { @color = @color.mix(color.opaque(), alpha) }

pub fn Paint.flat(edit self, shape: F32, color: Rgb) { @wash(color, @cover(shape)) }

// A shape that darkens toward its outline, so that it looks rounded.
pub fn Paint.plump(edit self, shape: F32, color: Rgb) { @flat(shape, rounded(color, shape)) }

fn rounded(color: Rgb, shape: F32) -> Rgb {
  shade = color * color.mix(white, 0.45) * 0.62
  color.mix(shade, smoothstep(-5, 0, shape) * 0.45 + smoothstep(-1.1, -0.5, shape) * 0.5)
}

pub fn Paint.shadow(edit self, shape: F32, softness: F32, depth: F32) {
  @wash(shading.rgb(0.02, 0.005, 0.015), smoothstep(softness, -softness, shape) * depth)
}
