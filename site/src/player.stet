// What the page knows of whoever is at it, which decides when there's a show.

// Only `has_played` is saved.
pub type Player {
  pub readonly has_played: Bool,
  pub readonly is_watching: Bool = false,
  has_pressed_watch: Bool = false,
}

// Someone who has just come to a game, whether it's new, loaded or taken up from another tab.
pub fn Player.new(has_played: Bool = false) -> Player { Player { has_played } }

// A newcomer gets the first hint, and then a show.
pub fn Player.is_newcomer(self) -> Bool { not @has_played and not @has_pressed_watch }

// Whatever the player begins ends a show.
pub fn Player.make_move(edit self) { (@is_watching, @has_played) = (false, true) }

// To watch isn't to play, so this leaves nothing to save.
pub fn Player.press_watch(edit self) { @has_pressed_watch = true }

pub fn Player.set_watching(edit self, is_watching: Bool) { @is_watching = is_watching }
