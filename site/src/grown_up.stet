// A grown-up who shows how it's done. They see what a player sees, and have only a player's inputs.
import shading { Vec2, sin, vec2 }
import ./game { Game, Input, counted_seconds }
import ./hand { rolling_radius }

// They take hold here, which is clear of the knife.
const grip = vec2(-58, -138)

// They're about as quick as a person, so a fast coin gets past them.
const reaction_seconds: F32 = 0.3

// Two coins can wedge in the slot, and then the only thing to do is to let go.
const patience_seconds: F32 = 2.5

// Coins can gather behind the blade, where no shake reaches them. Standing the pig up frees them.
const longest_lull: F32 = 6

// `finger` is where their hand is, and `reach` is how far they've dragged it, apart from shaking.
// `alarm` is how long they've watched a wrong coin slide out, `jam` how long the slot has been
// full, and `lull` how long it's been empty.
pub type GrownUp {
  pub readonly finger: Vec2 = vec2(-130, 20),
  pub readonly is_pressing: Bool = false,
  reach: F32 = 0,
  rest: F32 = 0,
  alarm: F32 = 0,
  jam: F32 = 0,
  lull: F32 = 0,
}

pub fn GrownUp.new() -> GrownUp { GrownUp {} }

// Call this once a frame, and pass on what it returns.
pub fn GrownUp.play(edit self, game: Game, frame_seconds: F32) -> List<Input> {
  seconds = counted_seconds(frame_seconds)
  if @is_pressing { @shake(game, seconds) } else { @wait(game, seconds) }
}

fn GrownUp.wait(edit self, game: Game, seconds: F32) -> List<Input> {
  @finger = @finger.mix(grip, seconds * 5)
  @rest = if game.shop.stage == :shaking and game.spill.is_still() { @rest + seconds } else { 0 }
  if @rest < 0.8 { return [] }
  @rest = 0
  if game.standing.bank.verdict().is_spoiled() { return [:put_back_spares] }
  if not game.knife.is_poked { return [:toggle_knife] }
  self = GrownUp { finger: grip, is_pressing: true }
  [:press(grip)]
}

fn GrownUp.shake(edit self, game: Game, seconds: F32) -> List<Input> {
  @alarm = if game.is_about_to_spoil() { @alarm + seconds } else { 0 }

  // Without hints, time slows so much that a coin that's only sliding out would seem stuck.
  stuck = if game.standing.bank.breed.has_hints or not game.is_tense() { seconds } else { 0 }
  (@jam, @lull) = if game.heap.is_slot_empty() { (0, @lull + seconds) } else { (@jam + stuck, 0) }
  is_futile = @jam > patience_seconds or @lull > longest_lull
  if @alarm > reaction_seconds or is_futile or game.standing.bank.verdict() is not :short(_) {
    @is_pressing = false
    return [:let_go]
  }

  time = F32(game.time)
  @reach += (2.7 * rolling_radius - @reach) * seconds * 3
  @finger = grip + vec2(@reach, 0) + vec2(sin(time * 3) * 14, sin(time * 22) * 16) * (@reach / 110)
  [:drag(@finger)]
}
