// The butter knife: a steel blade and a bone handle.
import shading { Quad, Rgba, Vec2, mix, sin, smoothstep, srgb, vec2, white }
import ../knife { blade_length, blade_radius, length }
import ../pose { Pose }
import ./paint { Paint, circle, slab, taper }

const steel = srgb(0xc6d3de)
const bone = srgb(0xfff1cf)
const brass = srgb(0xe0a93c)

// As `roll` goes from 0 to 1, the blade turns from flat to edge on, as the coins are.
pub data Look { pose: Pose, roll: F32 }

pub fn Look.quad(self) -> Quad {
  Quad.rectangle(@pose.to_world(vec2(0, -length / 2)), vec2(30, length + 16), @pose.angle)
}

fn Look.blade_at(self, at: Vec2) -> F32 {
  half_width = mix(7, blade_radius + 0.2, @roll)
  taper(
    at,
    vec2(0, -half_width),
    vec2((1 - @roll) * -1.5, -blade_length),
    half_width,
    mix(3, half_width, @roll),
  )
}

fn handle_at(at: Vec2) -> F32 {
  taper(at, vec2(0, -blade_length - 6), vec2(0, 6 - length), 3.8, 5.6)
}

fn collar_at(at: Vec2) -> F32 { slab(at, 0, -blade_length - 1.5, 4.4, 3, 1.2) }

// How far a point is outside the knife. It's negative inside.
pub fn Look.distance_to(self, world: Vec2) -> F32 {
  at = @pose.to_local(world)
  min(@blade_at(at), min(collar_at(at), handle_at(at)))
}

pub fn Look.color_at(self, world: Vec2, blur: F32) -> Rgba {
  var paint = Paint { blur }
  at = @pose.to_local(world)
  (blade, handle) = (@blade_at(at), handle_at(at))
  paint.shadow(min(blade, handle), 4, 0.4 * (1 - @roll))

  gleam = smoothstep(0.5, 1, sin(at.y * 0.13 + at.x * 0.2 + @pose.angle * 2))
  paint.flat(blade - 0.35, steel * 0.2)
  paint.flat(blade, (steel * (0.85 - at.x * 0.04)).mix(white, gleam * 0.8))
  paint.plump(handle, bone)
  paint.plump(collar_at(at), brass)
  paint.flat(min(circle(at, 0, -80, 1.1), circle(at, 0, -97, 1.1)), brass * 0.7)
  paint.color
}
