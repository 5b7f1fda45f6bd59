// The steps that README.md gives a newcomer.
import test_tabs { BrowserTab, becomes_true, wait }
import ./helpers/page { open_game, price, speech }
import ./helpers/saves { saved }

with test_tabs

fn says(tab: BrowserTab, words: Str) -> Bool { speech(tab).starts_with(words) }

test "the steps in README.md buy the ball" {
  set_time_limit(12m)
  tab = open_game()
  tab.set_frame_rate(20)
  expect speech(tab) == "I need exactly {price(tab)}¢ for the ball."
  tab.press("k")
  for _ in 0..20 {
    tab.key_down("right")
    wait(1250ms)
    tab.key_up("right")
    tab.key_down("up")
    expect becomes_true(2m, () => says(tab, "Exactly") or says(tab, "Oh no!"))
    tab.key_up("up")
    tab.press("down")
    wait(1s)
    if says(tab, "Oh no!") { tab.press("b") }
    wait(1s)
    if says(tab, "Exactly") { break }
  }

  expect becomes_true(30s, () => speech(tab).ends_with("for the spinning top."))
  expect saved(tab).of(:pink).stars[0] > 0
}
