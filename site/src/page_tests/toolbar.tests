// The bar's buttons, and their keys.
import test_tabs { becomes_true, css, wait }
import ../money/coins { Coins }
import ../progress { in_sale }
import ./helpers/page { columns, is_on, open_game, reload, totals }
import ./helpers/saves { open_at, saved }

with test_tabs

test "the help opens and closes, and the sound can be turned off" {
  set_time_limit(12m)
  tab = open_game()
  tab.click("Help")
  expect tab.is_visible("How to play") and tab.is_visible("Watch a grown-up play")
  expect tab.has_text(css("dialog"), "tap a toy to try it again at the price you last paid")
  tab.click("Play")
  expect not tab.is_visible("How to play")
  tab.press("m")
  expect tab.is_visible("Unmute")
}

// A test can't listen, so it's the claim in sound.stet that checks this.
test "a newcomer who only presses Mute and Unmute can hear the grown-up" {
  set_time_limit(12m)
  tab = open_game()
  tab.click("Mute")
  tab.click("Unmute")
  expect tab.is_visible("Mute")
}

test "M isn't playing, so it neither stops the show nor ends it, and a reload forgets it" {
  set_time_limit(12m)
  tab = open_game()
  tab.set_frame_rate(20)
  tab.press("m")
  wait(10s)
  expect is_on(tab, "Watch")
  for _ in 0..2 { tab.press("m") }
  before = totals(tab)
  expect becomes_true(30s, () => totals(tab) != before)
  expect is_on(tab, "Watch") and tab.is_visible("Unmute")
  reload(tab)
  expect tab.is_visible("Mute")
}

test "B and K do nothing with Ctrl or Alt" {
  set_time_limit(12m)
  tab = open_at(in_sale(13, Coins { quarters: 1 }))
  for keys in ["ctrl+b", "alt+b", "ctrl+k"] { tab.press(keys) }
  wait(100ms)
  expect columns(tab) == Coins { quarters: 1 } and not is_on(tab, "Knife")
  tab.press("b")
  wait(100ms)
  expect columns(tab) == Coins {} and saved(tab).of(:pink).put_backs == 1
}
