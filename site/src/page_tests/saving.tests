// What's kept between visits.
import test_tabs { becomes_true, css, wait }
import ../money/coins { Coins }
import ../progress { in_sale }
import ../save { edited, good }
import ./helpers/page { figures, is_on, open_game, price, reload, speech, totals }
import ./helpers/saves { open_at, saved }

with test_tabs

test "a newcomer keeps their price, and is shown how on each visit until they've played" {
  set_time_limit(12m)
  tab = open_game()
  tab.set_frame_rate(4)
  before = tab.stored(:local, "game")
  asked = price(tab)
  for _ in 0..2 {
    tab.click("Watch")
    wait(1s)
  }

  reload(tab)
  wait(10s)
  expect is_on(tab, "Watch") and price(tab) == asked and tab.stored(:local, "game") == before
  tab.press("k")
  wait(1s)
  expect is_on(tab, "Knife")
  reload(tab)
  wait(12s)
  expect not is_on(tab, "Watch") and tab.count(css(".hint")) == 0
  expect not is_on(tab, "Knife") and price(tab) == asked
}

test "a reload keeps the coins on the counter, and forgets no put-back" {
  set_time_limit(12m)
  tab = open_at(in_sale(13, Coins { pennies: 3, dimes: 1, quarters: 2 }))
  tab.click("Put back a quarter")
  wait(50ms)
  before = figures(tab)
  reload(tab)
  expect figures(tab) == before and speech(tab) == "Oh no! That’s 25¢ too much."
  expect saved(tab).of(:pink).put_backs == 1
}

test "a reload in the cheer, or as the coins go to the jar, buys the ball once" {
  set_time_limit(12m)
  tab = open_at(in_sale(13, Coins { pennies: 3, dimes: 1, quarters: 1 }))
  tab.press("b")
  (delay, in_jar) = each((1s, 0), (2600ms, 13))
  wait(delay)
  expect speech(tab) == "Exactly 13¢! The ball is mine!" and totals(tab)[2] == in_jar
  reload(tab)
  asked = price(tab)
  for _ in 0..2 {
    expect speech(tab) == "I need exactly {asked}¢ for the spinning top."
    expect totals(tab) == [487, 0, 13, 500] and saved(tab).of(:pink).stars == [2, 0, 0, 0, 0, 0]
    reload(tab)
  }
}

test "an exact sum that was saved buys the ball, and a reload in a show then keeps only that" {
  set_time_limit(12m)
  tab = open_at(in_sale(13, Coins { pennies: 3, dimes: 1 }))
  tab.set_frame_rate(20)
  wait(100ms)
  (before, text) = (figures(tab), tab.stored(:local, "game"))
  expect totals(tab) == [487, 0, 13, 500] and saved(tab).of(:pink).stars == [3, 0, 0, 0, 0, 0]
  tab.click("Watch")
  expect becomes_true(3m, () => speech(tab).ends_with("for the duck."))
  reload(tab)
  expect figures(tab) == before and tab.stored(:local, "game") == text
}

test "a save that's cut short, or breaks the money's rules, opens a new game" {
  set_time_limit(12m)
  texts: List<Text> = [
    good.first_bytes(good.size - 9),
    edited(`"pennies":20`, `"pennies":21`),
    edited(`"pennies":20,"nickels":10`, `"pennies":15,"nickels":11`),
    edited(`"price":20`, `"price":17`),
    edited(`"put_backs":0`, `"put_backs":9223372036854775807`),
  ]
  tab = open_game()
  tab.store(:local, "game", good)
  reload(tab)
  expect saved(tab).current == :blue and price(tab) == 20
  for text in texts {
    tab.store(:local, "game", text)
    reload(tab)
    expect totals(tab) == [500, 0, 0, 500] and price(tab) <= 17
    expect saved(tab).current == :pink and saved(tab).pigs.all(pig => pig.star_count() == 0)
  }
}

const unsaved = "This browser won’t save your game."

test "if the browser won't save, play goes on and the page says so, until a save works" {
  set_time_limit(12m)
  tab = open_at(in_sale(13, Coins { quarters: 2 }))
  expect not tab.is_visible(unsaved)
  tab.set_storage_full(true)
  tab.click("Put back a quarter")
  wait(50ms)
  tab.press("k")
  wait(50ms)
  expect tab.is_visible(unsaved) and totals(tab) == [475, 25, 0, 500]
  tab.set_storage_full(false)
  tab.click("Put back a quarter")
  wait(50ms)
  expect not tab.is_visible(unsaved)
  reload(tab)
  expect totals(tab)[1] == 0 and saved(tab).of(:pink).put_backs == 2
}
