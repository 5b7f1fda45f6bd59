// The child, who peers over the back of the counter. The origin is on its edge, below her chin.
import shading { Quad, Rgba, Vec2, direction, modulo, sin, smoothstep, srgb, vec2, white }
import ./paint { Paint, arc, circle, join, line, oval, slab, taper }

const skin = srgb(0xc98a5e)
const cheek = srgb(0xe0685c)
const hair = srgb(0x4a2820)
const jersey = srgb(0xffc94d)
const ribbon = srgb(0xf2685c)
const ink = srgb(0x2a1216)

pub type Mood = hopeful | breathless | dismayed | delighted

// `gaze` is a direction, and `hop` is how far she's off the floor.
pub data Look { at: Vec2, mood: Mood, gaze: Vec2, hop: F32, is_blinking: Bool }

pub fn Look.quad(self) -> Quad { Quad.rectangle(@at + vec2(0, -52), vec2(136, 128), 0) }

pub fn Look.color_at(self, world: Vec2, time: F32, blur: F32) -> Rgba {
  var paint = Paint { blur }
  at = world - @at
  body = at + vec2(0, @hop)
  head =
    (body + vec2(0, 20)).rotate(direction(-@gaze.x * 0.09 + sin(time * 0.9) * 0.025)) + vec2(0, 30)
  add_jersey(edit paint, body)
  add_head(edit paint, head, sin(time * 2.1) * 1.2 + @hop * 0.5)
  @add_face(edit paint, head - @gaze * vec2(3.5, 2))
  paint.color *= paint.cover(at.y)
  @add_hands(edit paint, vec2(at.x.abs(), at.y))
  paint.color
}

fn add_jersey(edit paint: Paint, at: Vec2) {
  stripe = paint.cover((modulo(at.y - at.x * at.x * 0.003, 9) - 4.5).abs() - 1.5)
  paint.plump(slab(at, 0, 14, 37, 34, 22), jersey.mix(white, stripe * 0.75))
  paint.plump(oval(at, 0, -19, 14, 7), ribbon)
}

// `at` is measured from the middle of the head, and `swing` lifts her bunches.
fn add_head(edit paint: Paint, at: Vec2, swing: F32) {
  folded = vec2(at.x.abs(), at.y)
  bunch = folded - vec2(42, -23 - swing)
  curls = sin(bunch.y.atan2(bunch.x) * 9) * 0.7
  paint.plump(bunch.length() - 15 + curls, hair)
  paint.plump(line(folded, vec2(28, -27), vec2(35, -14), 3.6), ribbon)
  paint.plump(oval(at, 0, -7, 35.5, 33), hair)
  paint.plump(circle(folded, 32, 5, 6), skin)
  face = oval(at, 0, 2, 31.5, 29)
  paint.plump(face, skin)

  // Her hair is parted in the middle, and swept to each side.
  fringe = max(oval(folded, 21, -27, 23, 17), oval(at, 0, -7, 34.5, 32))
  paint.flat(fringe, hair * (0.9 + 0.35 * sin((folded - vec2(30, -42)).length() * 1.1)))
}

fn Look.add_face(self, edit paint: Paint, at: Vec2) {
  folded = vec2(at.x.abs(), at.y)
  paint.wash(cheek, smoothstep(1, -5, oval(folded, 19, 13, 7, 5.5)) * 0.7)
  paint.flat(arc(at - vec2(0, 8), 2.8, 1.57, 1.1) - 0.6, skin * 0.4)
  @add_eye(edit paint, at - vec2(if at.x < 0 { -12.5 } else { 12.5 }, 2))

  // The inner ends of her eyebrows go up when she's worried.
  slant: F32 = if @mood == :dismayed { 3.5 } else if @mood == :breathless { 1.5 } else { 0 }
  paint.flat(
    arc(folded - vec2(12.5 - slant * 1.2, -1.5 - slant * 0.4), 8, -1.5 + slant * 0.14, 0.55) - 0.7,
    hair,
  )
  match @mood {
    :hopeful => paint.flat(arc(at - vec2(0, 12), 8, 1.57, 0.8) - 0.9, ink)
    :breathless => paint.flat(oval(at, 0, 20, 3.2, 3.8), ink)
    :dismayed => paint.flat(arc(at - vec2(0, 26), 7.5, -1.57, 0.8) - 1, ink)
    :delighted => {
      grin = max(oval(at, 0, 15, 10, 11), 15 - at.y)
      paint.flat(grin, ink)
      paint.flat(max(grin + 0.6, circle(at, 0, 27, 6)), cheek)
      paint.flat(max(grin + 0.6, at.y - 18), white)
    }
  }
}

fn Look.add_eye(self, edit paint: Paint, at: Vec2) {
  if @mood == :delighted {
    paint.flat(arc(at - vec2(0, 3), 5, -1.57, 1.2) - 1.1, ink)
  } else if @is_blinking {
    paint.flat(arc(at + vec2(0, 3), 6, 1.57, 0.9) - 0.9, ink)
  } else {
    eye = oval(at, 0, 0, 6, if @mood == :breathless { 7.4 } else { 6.4 })
    pupil = at - @gaze * 2
    paint.flat(eye - 0.5, ink)
    paint.flat(max(eye, oval(at, 0, 0.8, 6.4, 6.8)), white)
    paint.flat(max(eye, pupil.length() - 4.1), ink)
    paint.flat(circle(pupil, -1.2, -1.5, 1.3), white)
  }
}

// Her fingers hook over the counter, until she throws up her hands.
fn Look.add_hands(self, edit paint: Paint, at: Vec2) {
  if @mood == :delighted {
    hand = vec2(55, -36 - @hop * 1.4)
    paint.plump(max(taper(at, vec2(31, -4 - @hop), hand, 8, 6), at.y), jersey)
    paint.plump(
      join(circle(at, hand.x + 2, hand.y - 6, 7), circle(at, hand.x - 5, hand.y - 8, 2.6), 2),
      skin,
    )
    return
  }

  paint.shadow(oval(at, 40, 6, 10, 3), 2.5, 0.4)
  for finger in 0..4 {
    x = 32.5 + F32(finger) * 4.6
    length: F32 = if finger is 0 | 3 { 2.5 } else { 4 }
    paint.plump(line(at, vec2(x, -3), vec2(x, length), 2.7), skin * 1.25)
  }
}
