// The figures that are stamped on the coins, as strokes that are 2 high and centered on the origin.
import shading { Vec2, vec2 }
import ./paint { arc, line, slab }

// The distance to the strokes of 1, 5, 10, 25 or 50.
pub fn distance(at: Vec2, number: F32) -> F32 {
  if number < 10 { return digit(at, number) }
  tens = (number / 10 + 0.01).floor()
  min(digit(at + vec2(0.8, 0), tens), digit(at - vec2(0.8, 0), number - tens * 10))
}

fn digit(at: Vec2, value: F32) -> F32 {
  if value < 0.5 { return slab(at, 0, 0, 0.55, 1, 0.55).abs() }
  if value < 1.5 {
    return min(stroke(at, 0.1, -1, 0.1, 1), stroke(at, 0.1, -1, -0.35, -0.6))
  }

  if value < 2.5 {
    hook = arc(at + vec2(0, 0.48), 0.52, -1.15, 1.85)
    return min(hook, min(stroke(at, 0.4, -0.14, -0.52, 1), stroke(at, -0.52, 1, 0.55, 1)))
  }

  bowl = arc(at - vec2(-0.06, 0.38), 0.62, 0.15, 2.35)
  min(bowl, min(stroke(at, -0.43, -0.12, -0.35, -1), stroke(at, -0.35, -1, 0.45, -1)))
}

fn stroke(at: Vec2, from_x: F32, from_y: F32, to_x: F32, to_y: F32) -> F32 {
  line(at, vec2(from_x, from_y), vec2(to_x, to_y), 0)
}
