// The pig: colored china with a glassy belly. It's painted in two layers, with the coins between
// them.
import graphics { Texture }
import shading {
  Quad, Rgb, Rgba, Vec2, Vec3, direction, exp, modulo, rgb, saturate, smoothstep, srgb, vec2, vec3,
  white,
}
import ../layout { Layout }
import ../money/breed { Breed }
import ../physics/belly
import ../pose { Pose }
import ./paint { Paint, arc, circle, join, line, oval, slab, taper }

const gilt = srgb(0xf5c04e)
const cobalt = srgb(0x3558b8)
const ink = srgb(0x3a1626)
const glass = srgb(0x5a2347)

pub data Colors { china: Rgb, shade: Rgb, blush: Rgb }

pub table colors_of(breed: Breed) -> Colors {
  :pink  => Colors { china: srgb(0xffc4c0), shade: srgb(0xc9667e), blush: srgb(0xff8d96) }
  :blue  => Colors { china: srgb(0xa8d0ff), shade: srgb(0x5f7fd0), blush: srgb(0x7ba6f5) }
  :green => Colors { china: srgb(0xb4eaa0), shade: srgb(0x569e68), blush: srgb(0x7ccb78) }
  :gold  => Colors { china: srgb(0xffd95e), shade: srgb(0xcf8a2e), blush: srgb(0xf5a63a) }
}

// `gaze` is the way that the eye looks, in the pig's own frame. `gulp` fades from 1 to 0.
pub data Look { pose: Pose, colors: Colors, gaze: Vec2, gulp: F32, is_squinting: Bool }

pub fn Look.quad(self) -> Quad {
  Quad.rectangle(@pose.to_world(vec2(11, 1)), vec2(246, 184), @pose.angle)
}

// How far a point is outside the pig. It's negative inside.
pub fn Look.distance_to(self, world: Vec2) -> F32 {
  at = @pose.to_local(world)
  min(outline(at), far_parts(at))
}

// The far side of the belly, which bends the room behind it as a lens would.
pub fn Look.back_at(self, world: Vec2, room: Texture, layout: Layout) -> Rgba? {
  at = @pose.to_local(world)
  hollow = belly.ellipse_distance(at, belly.radii)
  if hollow > 5 { return none }
  from_middle = (at / belly.radii).length()
  bent = @pose.at + (world - @pose.at) * (0.62 + from_middle.powi(4) * 0.55)
  behind = room.sample(layout.to_window(bent)).rgb()

  // Light that comes in at the top left gathers on the far wall, at the bottom right.
  gathered = saturate((world - @pose.at).dot(vec2(0.006, 0.013))).powi(2)
  (
    glass * 0.55
      + behind * rgb(0.26, 0.11, 0.36)
      + @colors.blush * (from_middle.powi(7) * 0.2 + gathered * 0.12)
  ).opaque() * smoothstep(5, 0.5, hollow)
}

pub fn Look.front_at(self, world: Vec2, blur: F32) -> Rgba {
  var paint = Paint { blur }
  at = @pose.to_local(world)
  hollow = belly.ellipse_distance(at, belly.radii)
  if hollow > -blur { @add_china(edit paint, at, hollow) }

  paint.wash(white, reflections(at, world - @pose.at) * paint.cover(hollow))
  paint.wash(white, paint.cover(rush_of_air(at - belly.slot, @gulp)) * @gulp)
  paint.color
}

// Three strokes close in on the slot as the pig gulps.
fn rush_of_air(at: Vec2, gulp: F32) -> F32 {
  folded = vec2(at.x.abs(), at.y)
  way = direction(if folded.x < -at.y * 0.4 { -1.57 } else { -0.8 })
  taper(folded, way * (6 + gulp * 8), way * (12 + gulp * 14), 0.4, 1.3)
}

fn Look.add_china(self, edit paint: Paint, at: Vec2, hollow: F32) {
  outside = outline(at)
  paint.plump(max(far_parts(at), -hollow), @colors.shade.mix(@colors.china, 0.35))
  if outside > blur_limit { return }

  // The slot is cut through the wall, and has the same round lips that the coins feel.
  lips = belly.lip(1).distance_to(vec2(at.x.abs(), at.y))
  is_by_slot = at.y < 0 and at.x.abs() < belly.lip(1).at.x
  solid = if is_by_slot { lips } else { max(outside, -hollow) }

  var glaze = Paint { blur: paint.blur, color: @colors.china.opaque() }
  add_trim(edit glaze, at, hollow)
  @add_face(edit glaze, at)
  glaze.flat(min(lips, slab(at, 0, belly.slot.y, 13, 8, 0)), gilt)
  paint.flat(solid, @lit(glaze.color.rgb(), at, outside))
}

// No window is so small that a pixel is wider than this.
const blur_limit: F32 = 3

fn outline(at: Vec2) -> F32 {
  body = belly.ellipse_distance(at, belly.radii + belly.wall)
  head = join(oval(at, 68, -4, 38, 44), slab(at, 108, 7, 15, 17, 9), 9)
  legs = taper(vec2((at.x + 3).abs(), at.y), vec2(38, 52), vec2(43, 75), 17, 12)
  ear = taper(at, vec2(66, -49), vec2(82, -72), 14, 3.5)
  join(join(join(body, head, 7), join(max(legs, at.y - 84), ear, 1), 6), tail(at), 3)
}

fn tail(at: Vec2) -> F32 {
  curl = arc(at - vec2(-96, -25), 7, 3.5, 2.6)
  min(
    min(curl, line(at, vec2(-80, -15), vec2(-91.6, -19.5), 0)),
    arc(at - vec2(-92.6, -25.6), 3.5, 1.4, 1.6),
  ) - 2.5
}

// The ear and the two legs on the side that's away from the viewer.
fn far_parts(at: Vec2) -> F32 {
  legs = taper(vec2((at.x + 3).abs(), at.y), vec2(20, 56), vec2(22, 70), 13, 10)
  min(max(legs, at.y - 78), taper(at, vec2(50, -56), vec2(56, -79), 12, 3))
}

// A gilt line and a garland of blue flowers run around the glass.
fn add_trim(edit glaze: Paint, at: Vec2, hollow: F32) {
  around = (at.y / belly.radii.y).atan2(at.x / belly.radii.x) * 66.85
  on_band = vec2(modulo(around, 15) - 7.5, hollow - 4.6)
  petal = on_band.abs()
  flower = min(circle(petal, 1.3, 0, 0.95), circle(petal, 0, 1.3, 0.95))
  glaze.flat(min(flower, oval(petal, 5.2, 0, 1.5, 0.55)), cobalt)
  glaze.flat(hollow - 1.3, gilt)
  glaze.flat(max(77.5 - at.y, -hollow), gilt)
}

fn Look.add_face(self, edit glaze: Paint, at: Vec2) {
  blush = @colors.blush
  glaze.wash(blush, smoothstep(3, -7, circle(at, 93, 7, 9)) * 0.75)
  glaze.wash(blush, smoothstep(1.5, -1.5, taper(at, vec2(71, -53), vec2(80, -67), 6.5, 1.5)))
  glaze.flat(oval(at, 121, 7, 9, 19), blush)
  glaze.flat(min(oval(at, 118, 1, 1.7, 3.2), oval(at, 118, 13, 1.7, 3.2)), ink.mix(blush, 0.12))
  mouth = if @gulp > 0 {
    oval(at, 96, 22, 3.5, 4.2)
  } else {
    arc(at - vec2(96, 12), 12, 1.75, 0.65) - 0.8
  }

  glaze.flat(mouth, ink.mix(blush, 0.12))

  eye = at - vec2(90, -19)
  if @is_squinting {
    glaze.flat(arc(eye - vec2(0, 3), 5.5, -1.57, 1.1) - 1.1, ink)
    return
  }

  glaze.flat(oval(eye, 0, 0, 7, 8), ink.mix(blush, 0.2))
  glaze.flat(oval(eye, 0, 0.3, 6.3, 7.2), white)
  pupil = eye - @gaze * 2.2
  glaze.flat(circle(pupil, 0, 0, 4.2), ink)
  glaze.flat(circle(pupil, -1.3, -1.6, 1.3), white)
}

// The china is shaded as a cushion that curves away toward its outline. The light stays at the top
// left of the room, however the pig turns.
fn Look.lit(self, color: Rgb, at: Vec2, outside: F32) -> Rgb {
  slope = vec2(outline(at + vec2(0.8, 0)) - outside, outline(at + vec2(0, 0.8)) - outside) / 0.8
  lean = slope.rotate(direction(@pose.angle)) * (saturate(1 + outside / 15).powi(2) * 0.97)
  normal = Vec3.of(lean, max(1 - lean.length_squared(), 0).sqrt())
  facing = saturate(normal.dot(vec3(-0.42, -0.58, 0.7)) * 0.75 + 0.42)
  glint = smoothstep(0.95, 0.985, normal.dot(vec3(-0.4, -0.56, 0.725)))
  (color * @colors.shade * 1.1).mix(color, facing) + white * (glint * 0.5)
}

// The window that lights the shop is mirrored in the glass, and there's a sheen around its rim.
fn reflections(at: Vec2, from_center: Vec2) -> F32 {
  from_middle = (at / belly.radii).length()
  bearing = from_center.normalize_or_zero().dot(direction(-2.25))
  streak = smoothstep(0.055, 0.035, (from_middle - 0.85).abs() + (1 - bearing) * 0.42)
  echo = exp(-((from_middle - 0.92) * 40).powi(2)) * smoothstep(-0.75, -1, bearing)
  streak * 0.3 + echo * 0.12 + saturate(from_middle).powi(14) * 0.1
}

// The shadow on the counter spreads and fades as the pig is lifted.
pub fn Look.shadow_at(self, world: Vec2) -> F32 {
  lift = saturate((-@pose.at.y - 84) / 90)
  smoothstep(
    1.25,
    0.2,
    ((world - vec2(@pose.at.x + 14, 0)) / vec2(92 + lift * 20, 13 + lift * 5)).length(),
  ) * (0.72 - lift * 0.35)
}
