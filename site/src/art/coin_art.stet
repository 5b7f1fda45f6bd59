// How a coin looks, from edge on to face on.
import math
import shading {
  Quad, Rgb, Rgba, Vec2, cos, direction, exp, gray, sin, smoothstep, srgb, transparent, vec2, white,
}
import ../money/coins { Kind }
import ../physics/heap
import ../pose { Pose }
import ./numerals
import ./paint { Paint, oval, slab }

// Each kind has a metal of its own, since real ones are mostly alike from the side.
const metals: [Rgb; 5] = [
  srgb(0xe2793f), srgb(0x62a5d6), srgb(0xeef1f4), srgb(0xffc838), srgb(0x6fd39a),
]

// `tumble` is an angle: 0 shows the edge, and a right angle shows the face. `halo` is a glow around
// the coin, and `light` dims it when it's less than 1.
pub data Sprite {
  pose: Pose,
  size: Vec2,
  metal: Rgb,
  cents: F32,
  tumble: F32 = 0,
  halo: Rgba = transparent,
  light: F32 = 1,
}

// A coin is the same both ways up, so it's turned to have its figures upright.
pub fn Sprite.new(kind: Kind, pose: Pose, tumble: F32 = 0, scale: F32 = 1) -> Sprite {
  angle = if cos(pose.angle) < 0 { pose.angle + F32(math.pi) } else { pose.angle }
  Sprite {
    pose: Pose { at: pose.at, angle },
    size: heap.size_of(kind) * scale,
    metal: metals[Int(kind)],
    cents: F32(kind.cents),
    tumble,
  }
}

fn Sprite.extent(self) -> Vec2 { vec2(@size.x, @size.y + @size.x * sin(@tumble).abs()) }

pub fn Sprite.quad(self) -> Quad {
  Quad.rectangle(@pose.at, @extent() + 3 + @halo.a * 9, @pose.angle)
}

// This takes in the dark line around the coin.
pub fn Sprite.covers(self, world: Vec2) -> Bool {
  slab(@pose.to_local(world), 0, 0, @extent().x / 2, @extent().y / 2, 0) < 0.5
}

pub fn Sprite.color_at(self, world: Vec2, blur: F32) -> Rgba {
  var paint = Paint { blur }
  (at, half) = (@pose.to_local(world), @size / 2)

  // The face is an ellipse, and the edge is what that sweeps out through the coin's thickness.
  (face_radius, depth) = (half.x * sin(@tumble).abs(), half.y * cos(@tumble))
  shows_face = face_radius > 1.2
  outline = if shows_face {
    oval(vec2(at.x, max(at.y.abs() - depth.abs(), 0)), 0, 0, half.x, face_radius)
  } else {
    slab(at, 0, 0, half.x, half.y, half.y * 0.62)
  }

  paint.wash(@halo.rgb(), @halo.a * smoothstep(4.5, 0.6, outline).powi(2))
  paint.shadow(outline - 0.3, 0.8, 0.6 * (1 - @halo.a))
  edge = @edge_color(at, if shows_face { 0 } else { 1 })
  paint.flat(outline, edge * (@light * (1 - smoothstep(-0.9, 0, outline) * 0.55)))
  if shows_face {
    paint.flat(
      oval(at, 0, -depth, half.x, face_radius),
      @face_color((at + vec2(0, depth)) / vec2(half.x, face_radius), blur),
    )
  }

  paint.color
}

// The edge is a cylinder, so its highlight slides along it as the coin turns.
fn Sprite.edge_color(self, at: Vec2, lettering: F32) -> Rgb {
  along = at.x / (@size.x / 2)
  gleam = exp(-(along + 0.55 * cos(@pose.angle * 2 - 0.6)).powi(2) * 22)
  is_milled = @cents >= 10 and at.x.abs() > 3.6 * lettering
  milling = if is_milled { 0.86 + 0.14 * sin(at.x * 4.2) } else { 1 }
  body = @metal * ((1 - along * along * 0.5 - at.y / @size.y * 0.45) * milling)
  size = @size.y * 0.26
  stamp = smoothstep(0.55, 0.15, numerals.distance(at / size, @cents) * size) * lettering
  (body + @metal.mix(white, 0.6) * (gleam * 0.55)).mix(@metal * @metal * 0.08, stamp * 0.9)
}

// `at` runs from -1 to 1 across the face.
fn Sprite.face_color(self, at: Vec2, blur: F32) -> Rgb {
  var paint = Paint { blur: blur * 2.6 / @size.x }
  sheen = sin(at.dot(direction(0.9)) * 2.4 + @tumble * 2 + 0.6)
  paint.wash(@metal * (0.78 + sheen * 0.22) + gray(max(sheen, 0).powi(8) * 0.2), 1)
  paint.flat((at.length() - 0.8).abs() - 0.025, @metal * 0.45)
  paint.flat(0.95 - at.length(), @metal * 0.4)
  paint.flat(numerals.distance(at / 0.36, @cents) * 0.36 - 0.075, @metal * @metal * 0.13)
  paint.color.rgb()
}
