// The news of a full shelf, an open pig or the finale.
import test_tabs { BrowserTab, css, wait }
import ../money/coins { Coins }
import ../progress { in_sale, standing }
import ./helpers/page { price, reload, speech }
import ./helpers/pointing { tap }
import ./helpers/saves { open_at, pay }
import ./helpers/windows { Pixel, Viewport, fits, resize }

with test_tabs

fn words(tab: BrowserTab) -> List<Text> { tab.texts(css(".news h2, .news .line")) }

fn states(tab: BrowserTab) -> List<Text> {
  tab.press("p")
  found = tab.texts(css(".tiles .state")).map(state => Text(state.first_bytes(4)))
  tab.press("escape")
  found
}

fn expect_news_to_fit(tab: BrowserTab) {
  for (width, height) in [(320, 280), (320, 580), (667, 280), (1400, 1400)] {
    window = Viewport { width, height }
    resize(tab, window)
    expect fits(tab, css(".news, .news > *"), window)
  }
}

test "a teddy bear for one star fills the shelf with 11, and the ball for three then opens Blue" {
  set_time_limit(12m)
  pink = standing(:pink, stars: [2, 2, 2, 2, 2, 0], toy: :bear)
  tab = open_at(in_sale(80, Coins { pennies: 4, dimes: 3, halves: 1 }, pig: pink))
  tab.set_frame_rate(20)
  tab.press("b")
  wait(5s)
  expect words(tab) == [
    "Pink’s shelf is full!",
    "It has 11 of 18 stars.",
    "You need 1 more star to open Blue. Tap a toy on the shelf to try it again.",
  ]
  tab.click("Keep playing")
  expect states(tab) == ["Play", "Lock", "Lock", "Lock"] and speech(tab).ends_with("for the ball.")
  wait(100ms)
  pay(tab, Coins { pennies: u8(price(tab) - 10), dimes: 1 })
  expect words(tab) == ["Blue is open!", "Pink’s shelf now has 12 of 18 stars."]
  if each(false, true) {
    tab.click("Play Blue")
    wait(100ms)
    expect states(tab) == ["Open", "Play", "Lock", "Lock"]
  } else {
    tab.press("escape")
    wait(100ms)
    expect states(tab) == ["Play", "Open", "Lock", "Lock"]
  }
}

test "the finale fits any window, outlasts a stray click, and doesn't come again" {
  set_time_limit(12m)
  gold = standing(:gold, stars: [3, 3, 3, 3, 3, 0], toy: :bear)
  tab = open_at(in_sale(80, Coins { dimes: 3, halves: 1 }, pig: gold))
  wait(100ms)
  tap(tab, Pixel { x: -50.0, y: -50.0 }, within: ".news")
  expect words(tab) == [
    "You’ve finished all four pigs!",
    "Gold’s shelf is full, with 18 of 18 stars.",
    "In all, you have 54 of 72 stars.",
  ]
  expect_news_to_fit(tab)
  reload(tab)
  expect words(tab).is_empty() and speech(tab).ends_with("for the ball.")
}

test "the news that says how to get more stars fits any window" {
  set_time_limit(12m)
  green = standing(:green, stars: [1, 1, 1, 1, 1, 0], toy: :bear)
  tab = open_at(in_sale(80, Coins { dimes: 3, halves: 1 }, pig: green))
  wait(100ms)
  expect words(tab)[2]
    == "You need 4 more stars to open Gold. Tap a toy on the shelf to try it again."
  expect_news_to_fit(tab)
}

test "a shelf that the grown-up fills isn't celebrated" {
  set_time_limit(12m)
  pink = standing(:pink, stars: [3, 3, 3, 3, 3, 0], toy: :bear)
  tab = open_at(in_sale(80, Coins { pennies: 1, dimes: 3, halves: 1 }, pig: pink))
  tab.set_frame_rate(20)
  tab.click("Watch")
  wait(7s)
  expect tab.texts(css(".price small")) == ["ball"] and words(tab).is_empty()
  expect states(tab) == ["Play", "Lock", "Lock", "Lock"]
}
