// Works out what there is to draw, from the state of a game.
import shading { Vec2, exp, mix, modulo, rgba, sin, smoothstep, vec2 }
import ../game { Game, paying_seconds }
import ../money/coins { Kind }
import ../news { News }
import ../physics/belly
import ../physics/heap { gravity }
import ../pose { Pose }
import ../shop { Toy }
import ../spill { Loose }
import ./child_art
import ./coin_art { Sprite }
import ./confetti
import ./knife_art
import ./pig_art
import ./toy_art

const shelf_scale: F32 = 0.48

// The pig's eye rolls as its coins do, and it screws it shut when it's shaken hard.
pub fn pig(game: Game) -> pig_art.Look {
  pull = game.pig.jolt.pull / gravity
  pig_art.Look {
    pose: game.pig.pose,
    colors: pig_art.colors_of(game.standing.bank.breed),
    gaze: (pull + vec2(1.2, -0.8)).normalize_or_zero(),
    gulp: game.gulp,
    is_squinting: game.gulp > 0
      or pull.length() > 3.5
      or game.shop.stage == :cheering
      or blinks(game, 5.3),
  }
}

fn blinks(game: Game, period: F32) -> Bool { modulo(F32(game.time), period) > period - 0.13 }

// The child watches a coin that's in the air, or else the slot.
pub fn child(game: Game) -> child_art.Look {
  at = game.layout.child()
  watched = game.spill.newest_moving() else game.pig.slot().at
  mood = child_mood(game)
  child_art.Look {
    at,
    mood,
    gaze: (watched - at + vec2(0, 50)).normalize_or_zero(),
    hop: if mood == :delighted { sin(game.shop.age * 7).abs() * 11 } else { 0 },
    is_blinking: mood == :hopeful and blinks(game, 3.7),
  }
}

fn child_mood(game: Game) -> child_art.Mood {
  if game.shop.stage != :shaking { return :delighted }
  if game.standing.bank.verdict().is_spoiled() or game.alarm > 0 { return :dismayed }
  if game.is_tense() or game.pig.pose.angle.cos() < -0.3 { :breathless } else { :hopeful }
}

pub fn scraps(game: Game) -> List<confetti.Scrap> {
  from = game.layout.toy_stand() - vec2(0, 20)
  match game.shop.stage {
    :cheering | :paying => confetti.burst(from, game.shop.time_since_cheer)
    :shaking | :refilling => []
  }
}

// News comes with a sale, and brings one burst after another, all across the window.
pub fn party(game: Game, news: News?) -> List<confetti.Scrap> {
  bursts = if news is some(latest) {
    if latest.is_finale() { 12 } else { 4 }
  } else {
    0
  }

  var found = List<confetti.Scrap>()
  for burst in 0..bursts {
    age = game.shop.time_on_sale - F32(burst) * 0.6
    from = game.layout.from_window(vec2(0.4 + F32(burst * 3 % 4) * 0.2, 0.6))
    if 0 <= age < confetti.lifetime { found.append(confetti.burst(from, age)) }
  }

  found
}

pub fn knife(game: Game) -> knife_art.Look {
  knife_art.Look { pose: game.knife.pose(game.pig.pose), roll: game.knife.travel }
}

// A coin that would finish the sum glows gold. One that would spoil it is dimmed, and glows red as
// it nears the slot. Those that are sliding out are judged together.
pub fn coins_inside(game: Game) -> List<Sprite> {
  claim result.map(sprite => sprite.cents) == game.heap.coins.map(coin => F32(coin.kind.cents))
  claim game.standing.bank.breed.has_hints
    or result.all(sprite => sprite.light == 1 and sprite.halo.a == 0)

  bank = game.standing.bank
  is_seeking = game.shop.stage == :shaking and bank.verdict() is :short(_)
  shows_hints = is_seeking and bank.breed.has_hints
  outcomes = Kind.all.map(kind => if shows_hints { bank.verdict_after(kind) } else { none })
  together = if shows_hints { game.coming_verdict() } else { none }
  game.heap.coins.map(coin => {
    var sprite = Sprite.new(coin.kind, game.pig.pose.carrying(coin.pose()))
    nearness = smoothstep(30, 14, (coin.rod.at - belly.slot).length())
    outcome = if coin.is_leaving() { together } else { outcomes[Int(coin.kind)] }
    match outcome {
      some(:exact) =>
        sprite.halo = rgba(1, 0.85, 0.35, 0.65 + sin(F32(game.time) * 5) * 0.2 + nearness * 0.15)
      some(:stuck(_) | :over(_)) =>
        (sprite.halo, sprite.light) = (rgba(1, 0.02, 0.02, nearness), mix(0.55, 0.9, nearness))
      else => {}
    }

    sprite
  })
}

pub fn coins_outside(game: Game) -> List<Sprite> {
  claim result.map(sprite => sprite.cents) == game.spill.coins.map(coin => F32(coin.kind.cents))

  game.spill.coins.map(sprite_of)
}

fn sprite_of(coin: Loose) -> Sprite {
  Sprite.new(coin.kind, coin.placing.pose, tumble: coin.placing.tumble, scale: coin.placing.scale)
}

// What's drawn in front of the shop, from back to front.
pub type Foreground { pig: pig_art.Look, knife: knife_art.Look, coins: List<(Kind, Sprite)> }

pub fn Foreground.of(game: Game) -> Foreground {
  coins = game.spill.coins.map(coin => (coin.kind, sprite_of(coin)))
  Foreground { pig: pig(game), knife: knife(game), coins }
}

// Whether what's seen at this place hides a toy or a column. A column's own kind of coin doesn't.
// This goes by the outlines that are drawn, and not by the wider ones of `Game.part_at`, so that
// whatever can be seen of a button can be tapped.
pub fn Foreground.hides(self, at: Vec2, column: Kind?) -> Bool {
  if @coins.last_where(((_, sprite)) => sprite.covers(at)) is some((kind, _)) {
    return column != kind
  }

  // Their edges are soft, by about a millimeter.
  min(@pig.distance_to(at), @knife.distance_to(at)) < 1
}

// The toys on the shelf, and then the one that's for sale.
pub fn toys(game: Game) -> List<toy_art.Look> {
  var looks = Toy.all.map(toy => toy_art.Look {
    toy,
    pose: Pose { at: game.layout.on_shelf(toy) },
    scale: shelf_scale,
    is_ghost: game.standing.stars[Int(toy)] == 0,
  })

  looks.push(toy_for_sale(game))
  looks
}

// A new toy springs up on the box. It dances when the sum is exact, and then leaps to the shelf.
fn toy_for_sale(game: Game) -> toy_art.Look {
  (toy, age, stand) = (game.standing.toy, game.shop.age, game.layout.toy_stand())
  match game.shop.stage {
    :shaking | :refilling => {
      shown = game.shop.time_on_sale
      toy_art.Look {
        toy,
        pose: Pose { at: stand },
        scale: 1 - 0.99 * exp(-shown * 7) * (shown * 13).cos(),
      }
    }
    :cheering => {
      pose = Pose { at: stand - vec2(0, sin(age * 7).abs() * 9), angle: sin(age * 7) * 0.1 }
      toy_art.Look { toy, pose, scale: 1 }
    }
    :paying => {
      share = smoothstep(0, paying_seconds * 0.8, age)
      at = stand.mix(game.layout.on_shelf(toy), share) - vec2(0, share * (1 - share) * 240)
      toy_art.Look {
        toy,
        pose: Pose { at, angle: -share * 6.283 },
        scale: mix(1, shelf_scale, share),
      }
    }
  }
}
