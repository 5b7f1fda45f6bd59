// The news of a full shelf, an open pig or the finale.
import test_tabs { BrowserTab, css, wait }
import ../money/bank { with_counter }
import ../money/breed { Breed }
import ../money/coins { Coins }
import ../progress { Progress, Standing, having, with_shelves }
import ../shop { Stars, Toy }
import ./helpers/page { reload, speech }
import ./helpers/pointing { tap }
import ./helpers/saves { open_with, saved, store }
import ./helpers/windows { Pixel, Viewport, fits, resize }

with test_tabs

// The pigs before this one have 12 stars each, and these coins are out for a toy that costs 80¢.
fn in_sale(breed: Breed, stars: [Stars; 6], toy: Toy, counter: Coins) -> Progress {
  earlier: List<[Stars; 6]> = List.filled(Int(breed), [2; 6])
  bank = with_counter(80, counter, breed: breed)
  having(with_shelves(earlier, current: breed), Standing { bank, toy, stars, put_backs: 0 })
}

fn words(tab: BrowserTab) -> List<Text> { tab.texts(css(".news h2, .news .line")) }

fn states(tab: BrowserTab) -> List<Text> {
  tab.press("p")
  found = tab.texts(css(".tiles .state")).map(state => Text(state.first_bytes(4)))
  tab.press("escape")
  found
}

fn expect_news_to_fit(tab: BrowserTab) {
  for (width, height) in [(320, 280), (320, 580), (667, 280), (1400, 1400)] {
    window = Viewport { width, height }
    resize(tab, window)
    expect fits(tab, css(".news, .news > *"), window)
  }
}

test "a teddy bear for one star fills the shelf with 11, and the ball for three then opens Blue" {
  set_time_limit(12m)
  tab = open_with(in_sale(:pink, [2, 2, 2, 2, 2, 0], :bear, Coins {
    pennies: 4,
    dimes: 3,
    halves: 1,
  }))

  tab.set_frame_rate(20)
  tab.press("b")
  wait(5s)
  expect words(tab) == [
    "Pink’s shelf is full!",
    "It has 11 of 18 stars.",
    "You need 1 more star to open Blue. Tap a toy on the shelf to try it again.",
  ]
  tab.click("Keep playing")
  expect states(tab) == ["Play", "Lock", "Lock", "Lock"] and speech(tab).ends_with("for the ball.")

  // The exact sum comes from a save, since a shake would take luck.
  wait(100ms)
  bank = with_counter(15, Coins { nickels: 1, dimes: 1 })
  store(tab, having(saved(tab), Standing { ..saved(tab).of(:pink), bank }))
  reload(tab)
  expect words(tab) == ["Blue is open!", "Pink’s shelf now has 12 of 18 stars."]
  if each(false, true) {
    tab.click("Play Blue")
    wait(100ms)
    expect states(tab) == ["Open", "Play", "Lock", "Lock"]
  } else {
    tab.press("escape")
    wait(100ms)
    expect states(tab) == ["Play", "Open", "Lock", "Lock"]
  }
}

test "the finale fits any window, outlasts a stray click, and doesn't come again" {
  set_time_limit(12m)
  tab = open_with(in_sale(:gold, [3, 3, 3, 3, 3, 0], :bear, Coins { dimes: 3, halves: 1 }))
  wait(100ms)
  tap(tab, Pixel { x: -50.0, y: -50.0 }, within: ".news")
  expect words(tab) == [
    "You’ve finished all four pigs!",
    "Gold’s shelf is full, with 18 of 18 stars.",
    "In all, you have 54 of 72 stars.",
  ]
  expect_news_to_fit(tab)
  reload(tab)
  expect words(tab).is_empty() and speech(tab).ends_with("for the ball.")
}

test "the news that says how to get more stars fits any window" {
  set_time_limit(12m)
  tab = open_with(in_sale(:green, [1, 1, 1, 1, 1, 0], :bear, Coins { dimes: 3, halves: 1 }))
  wait(100ms)
  expect words(tab)[2]
    == "You need 4 more stars to open Gold. Tap a toy on the shelf to try it again."
  expect_news_to_fit(tab)
}

test "a shelf that the grown-up fills isn't celebrated" {
  set_time_limit(12m)
  tab = open_with(in_sale(:pink, [3, 3, 3, 3, 3, 0], :bear, Coins {
    pennies: 1,
    dimes: 3,
    halves: 1,
  }))

  tab.set_frame_rate(20)
  tab.click("Watch")
  wait(7s)
  expect tab.texts(css(".price small")) == ["ball"] and words(tab).is_empty()
  expect states(tab) == ["Play", "Lock", "Lock", "Lock"]
}
