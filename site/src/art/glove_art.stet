// The grown-up's hand, with its fingertip at the origin.
import shading { Quad, Rgba, Vec2, direction, srgb, vec2, white }
import ./paint { Paint, join, line, slab }

const cuff = srgb(0x3f8fe0)

pub data Look { at: Vec2, is_pressing: Bool }

pub fn Look.quad(self) -> Quad { Quad.square(@at + vec2(8, 12), 30) }

pub fn Look.color_at(self, world: Vec2, blur: F32) -> Rgba {
  var paint = Paint { blur }
  at = (world - @at).rotate(direction(0.4))
  if @is_pressing {
    paint.wash(white, paint.cover((at.length() - 7).abs() - 0.7) * 0.8)
  }

  fingers = min(line(at, vec2(0, 1), vec2(0, 18), 2.8), line(at, vec2(-7.5, 16), vec2(-1, 23), 2.6))
  hand = join(fingers, slab(at, 5, 19, 8, 8.5, 5), 2)
  paint.shadow(hand - 1, 3, 0.45)
  paint.plump(hand, white * 1.1)
  paint.plump(slab(at, 4.5, 29, 7.5, 2.5, 1.5), cuff)
  paint.color
}
