// Works out what there is to draw, from the state of a game.
import shading { Vec2, exp, mix, saturate, sin, smoothstep, vec2 }
import ../game { Game, paying_seconds }
import ../pose { Pose }
import ../shop { Toy }
import ./coin_art { Sprite }
import ./knife_art
import ./pig_art
import ./toy_art

const shelf_scale: F32 = 0.48

pub fn pig(game: Game) -> pig_art.Look {
  pig_art.Look { pose: game.pig.pose, gaze: vec2(1, 0), squint: 0 }
}

pub fn knife(game: Game) -> knife_art.Look {
  knife_art.Look { pose: game.knife.pose(game.pig.pose), roll: game.knife.travel }
}

pub fn coins_inside(game: Game) -> List<Sprite> {
  game.heap.coins.map(coin => Sprite.new(coin.kind, game.pig.pose.carrying(coin.pose())))
}

pub fn coins_outside(game: Game) -> List<Sprite> {
  game.spill.coins.map(coin => {
    Sprite.new(coin.kind, coin.placing.pose, tumble: coin.placing.tumble, scale: coin.placing.scale)
  })
}

// The toys on the shelf, and then the one that's for sale.
pub fn toys(game: Game) -> List<toy_art.Look> {
  var looks = Toy.all.map(toy => toy_art.Look {
    toy,
    pose: Pose { at: game.layout.on_shelf(toy) },
    scale: shelf_scale,
    is_ghost: game.shop.stars[Int(toy)] == 0,
  })

  looks.push(toy_for_sale(game))
  looks
}

// A new toy springs up on the box. It dances when the sum is exact, and then leaps to the shelf.
fn toy_for_sale(game: Game) -> toy_art.Look {
  (toy, age, stand) = (game.shop.toy(), game.shop.age, game.layout.toy_stand())
  match game.shop.stage {
    :shaking | :refilling => {
      shown = game.shop.time_on_sale
      toy_art.Look {
        toy,
        pose: Pose { at: stand },
        scale: 1 - 0.99 * exp(-shown * 7) * (shown * 13).cos(),
      }
    }
    :cheering => {
      pose = Pose { at: stand - vec2(0, sin(age * 7).abs() * 9), angle: sin(age * 7) * 0.1 }
      toy_art.Look { toy, pose, scale: 1 }
    }
    :paying => {
      share = smoothstep(0, paying_seconds * 0.8, age)
      at = stand.mix(game.layout.on_shelf(toy), share) - vec2(0, share * (1 - share) * 240)
      toy_art.Look {
        toy,
        pose: Pose { at, angle: -share * 6.283 },
        scale: mix(1, shelf_scale, share),
      }
    }
  }
}
