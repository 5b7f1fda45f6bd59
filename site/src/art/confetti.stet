// Confetti for a sale. It has no state, since its age alone says where each scrap is.
import shading { Quad, Rgb, Vec2, direction, exp, random, sin, smoothstep, vec2 }
import ./room { party_colors }

pub const lifetime: F32 = 3.5

pub data Scrap { quad: Quad, color: Rgb }

pub fn burst(from: Vec2, age: F32) -> List<Scrap> {
  List.filled_by(160, k => {
    (aim, strength, phase) = (random(3 * k), random(3 * k + 1), random(3 * k + 2) * 40)

    // The air soon stops a scrap, and then it flutters down.
    thrown = direction(-2.75 + aim * 1.7) * ((40 + strength * 260) * (1 - exp(-age * 3.5)))
    drift = vec2(sin(age * 3 + phase) * 7, age * age * (12 + phase * 0.25))
    across = direction(phase + age * 4) * (3 * smoothstep(lifetime, lifetime - 0.8, age))
    flutter = sin(age * 11 + phase)
    Scrap {
      quad: Quad {
        center: from + thrown + drift,
        across,
        down: across.perpendicular() * (flutter * 0.6),
      },
      color: party_colors[k % 4] * (0.8 + flutter * 0.2),
    }
  })
}
