test "a move or a press of Watch ends being a newcomer, but only a move counts as playing" {
  var mover = Player(), watcher = Player()
  mover.set_watching(true)
  expect mover.is_newcomer() and not Player(has_played: true).is_newcomer()
  mover.make_move()
  expect mover.has_played and not mover.is_watching and not mover.is_newcomer()
  watcher.press_watch()
  expect not watcher.has_played and not watcher.is_newcomer()
}
