// The bar's buttons, and their keys.
import test_tabs { css }
import ./helpers/page { open_game }

with test_tabs

test "the help opens and closes, and the sound can be turned off" {
  set_time_limit(12m)
  tab = open_game()
  tab.click("Help")
  expect tab.is_visible("How to play") and tab.is_visible("Watch a grown-up play")
  expect tab.has_text(css("dialog"), "tap a toy to try it again at the price you last paid")
  tab.click("Play")
  expect not tab.is_visible("How to play")
  tab.press("m")
  expect tab.is_visible("Unmute")
}

// A test can't listen, so it's the claim in sound.stet that checks this.
test "a newcomer who only presses Mute and Unmute can hear the grown-up" {
  set_time_limit(12m)
  tab = open_game()
  tab.click("Mute")
  tab.click("Unmute")
  expect tab.is_visible("Mute")
}
