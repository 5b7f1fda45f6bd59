// What's kept between visits.
import json
import random
import test_tabs { BrowserTab, becomes_true, css, wait }
import ../money/bank { with_counter }
import ../money/coins { Coins }
import ../progress { Progress, Standing, having, standing, with_shelves }
import ../save { Save, edited, good }
import ../shop { Toy }
import ./helpers/page { figures, is_on, open_game, price, reload, speech, totals }
import ./helpers/saves { open_with, saved, store }

with test_tabs

// The ball costs 13¢, and these coins are out.
fn ball_with(counter: Coins) -> Progress {
  bank = with_counter(13, counter)
  having(with_shelves([]), Standing { bank, toy: :ball, stars: [0; 6], put_backs: 0 })
}

test "a newcomer keeps their price, and is shown how on each visit until they've played" {
  set_time_limit(12m)
  tab = open_game()
  tab.set_frame_rate(4)
  before = tab.stored(:local, "game")
  asked = price(tab)
  for _ in 0..2 {
    tab.click("Watch")
    wait(1s)
  }

  reload(tab)
  wait(10s)
  expect is_on(tab, "Watch") and price(tab) == asked and tab.stored(:local, "game") == before
  tab.press("k")
  wait(1s)
  expect is_on(tab, "Knife")
  reload(tab)
  wait(12s)
  expect not is_on(tab, "Watch") and tab.count(css(".hint")) == 0
  expect not is_on(tab, "Knife") and price(tab) == asked
}

test "a reload keeps the coins on the counter, and forgets no put-back" {
  set_time_limit(12m)
  tab = open_with(ball_with(Coins { pennies: 3, dimes: 1, quarters: 2 }))
  tab.click("Put back a quarter")
  wait(50ms)
  before = figures(tab)
  reload(tab)
  expect figures(tab) == before and speech(tab) == "Oh no! That’s 25¢ too much."
  expect saved(tab).of(:pink).put_backs == 1
}

test "a reload in the cheer, or as the coins go to the jar, buys the ball once" {
  set_time_limit(12m)
  tab = open_with(ball_with(Coins { pennies: 3, dimes: 1, quarters: 1 }))
  tab.press("b")
  (delay, in_jar) = each((1s, 0), (2600ms, 13))
  wait(delay)
  expect speech(tab) == "Exactly 13¢! The ball is mine!" and totals(tab)[2] == in_jar
  reload(tab)
  asked = price(tab)
  for _ in 0..2 {
    expect speech(tab) == "I need exactly {asked}¢ for the spinning top."
    expect totals(tab) == [487, 0, 13, 500] and saved(tab).of(:pink).stars == [2, 0, 0, 0, 0, 0]
    reload(tab)
  }
}

test "an exact sum that was saved buys the ball, and a reload in a show then keeps only that" {
  set_time_limit(12m)
  tab = open_with(ball_with(Coins { pennies: 3, dimes: 1 }))
  tab.set_frame_rate(20)
  wait(100ms)
  (before, text) = (figures(tab), tab.stored(:local, "game"))
  expect totals(tab) == [487, 0, 13, 500] and saved(tab).of(:pink).stars == [3, 0, 0, 0, 0, 0]
  tab.click("Watch")
  expect becomes_true(3m, () => speech(tab).ends_with("for the duck."))
  reload(tab)
  expect figures(tab) == before and tab.stored(:local, "game") == text
}

test "a save that's cut short, or breaks the money's rules, opens a new game" {
  set_time_limit(12m)
  texts: List<Text> = [
    good.first_bytes(good.size - 9),
    edited(`"pennies":20`, `"pennies":21`),
    edited(`"pennies":20,"nickels":10`, `"pennies":15,"nickels":11`),
    edited(`"price":20`, `"price":17`),
    edited(`"put_backs":0`, `"put_backs":9223372036854775807`),
  ]
  tab = open_game()
  tab.store(:local, "game", good)
  reload(tab)
  expect saved(tab).current == :blue and price(tab) == 20
  for text in texts {
    tab.store(:local, "game", text)
    reload(tab)
    expect totals(tab) == [500, 0, 0, 500] and price(tab) <= 17
    expect saved(tab).current == :pink and saved(tab).pigs.all(pig => pig.star_count() == 0)
  }
}

pub const unsaved = "This browser won’t save your game."

test "if the browser won't save, play goes on and the page says so, until a save works" {
  set_time_limit(12m)
  tab = open_with(ball_with(Coins { quarters: 2 }))
  expect not tab.is_visible(unsaved)
  tab.set_storage_full(true)
  tab.click("Put back a quarter")
  wait(50ms)
  tab.press("k")
  wait(50ms)
  expect tab.is_visible(unsaved) and totals(tab) == [475, 25, 0, 500]
  tab.set_storage_full(false)
  tab.click("Put back a quarter")
  wait(50ms)
  expect not tab.is_visible(unsaved)
  reload(tab)
  expect totals(tab)[1] == 0 and saved(tab).of(:pink).put_backs == 2
}

// ## Two tabs

fn all_stars(progress: Progress) -> Int { progress.pigs.sum(pig => pig.star_count()) }

// The stars that the list of pigs gives for each.
fn listed_stars(tab: BrowserTab) -> List<Text> {
  tab.press("p")
  wait(50ms)
  found = tab.texts(css(".tiles .count")).map(count => Text(count.cut(' ').0))
  tab.press("escape")
  found
}

// The stars come from a save, since earning them would take minutes.
fn earn_30_stars_and_close(tab: BrowserTab) {
  store(tab, with_shelves([[3; 6], [2; 6]], current: :blue))
  reload(tab)
  tab.press("p")
  tab.click(css(".tiles button strong", text: "Green"))
  wait(100ms)
  tab.close()
}

test "Help in a tab that was left unplayed takes up the 30 stars from another, with no news" {
  set_time_limit(12m)
  first = open_game()
  earn_30_stars_and_close(open_game())
  first.click("Help")
  wait(100ms)
  expect all_stars(saved(first)) == 30 and first.count(css(".news")) == 0
  first.click("Play")
  for _ in 0..2 {
    expect listed_stars(first) == ["18", "12", "0", "0"] and saved(first).current == :green
    expect speech(first) == "I need exactly 15¢ for the ball."
    reload(first)
  }
}

test "a tab that was hidden in the cheer doesn't save its sale over the 30 stars from another" {
  set_time_limit(12m)
  first = open_with(ball_with(Coins { pennies: 3, dimes: 1, quarters: 1 }))
  first.press("b")
  wait(1s)
  first.hide()
  second = open_game()
  wait(100ms)
  expect saved(second).of(:pink).stars == [2, 0, 0, 0, 0, 0] and totals(second)[2] == 13
  earn_30_stars_and_close(second)
  before = saved(first)
  first.show()
  wait(100ms)
  expect speech(first) == "I need exactly 15¢ for the ball."
  wait(10s)
  expect saved(first) == before and all_stars(before) == 30
}

test "K takes up a put-back from another tab, and the next one here is the second" {
  set_time_limit(12m)
  first = open_with(ball_with(Coins { quarters: 2 }))
  second = open_game()
  second.click("Put back a quarter")
  wait(100ms)
  first.press("k")
  wait(100ms)
  expect totals(first)[1] == 25
  first.click("Put back a quarter")
  wait(100ms)
  reload(first)
  expect totals(first)[1] == 0 and saved(first).of(:pink).put_backs == 2
}

test "a move on an outdated picture moves no coin, and a tab that's only open saves nothing" {
  set_time_limit(12m)
  first = open_with(ball_with(Coins { quarters: 2, halves: 1 }))
  second = open_game()
  first.click("Put back a quarter")
  wait(1s)
  before = saved(first)
  expect before.of(:pink).bank.counter == Coins { quarters: 1, halves: 1 }
  if each(false, true) { second.press("b") } else { second.click("Put back a half") }
  wait(1s)
  expect saved(first) == before and totals(first)[1] == 75 and totals(second)[1] == 75
}

test "Start over clears both tabs, even if the new game can't be saved" {
  set_time_limit(12m)
  first = open_with(with_shelves([[2; 6]]))
  second = open_game()
  is_full = each(false, true)
  second.set_storage_full(is_full)
  second.press("p")
  second.click("Start over")
  second.click("Yes, start over")
  wait(100ms)
  second.set_storage_full(false)
  first.press("k")
  wait(100ms)
  for _ in 0..2 {
    for tab in [first, second] {
      expect listed_stars(tab) == ["0", "0", "0", "0"] and all_stars(saved(tab)) == 0
      reload(tab)
    }
  }
}

test "Start over in a tab that's behind clears the newer game too" {
  set_time_limit(12m)
  tab = open_with(with_shelves([[2; 6]]))
  tab.press("p")
  tab.click("Start over")
  store(tab, with_shelves([[3; 6], [2; 6]], current: :green))
  tab.click("Yes, start over")
  wait(100ms)
  expect all_stars(saved(tab)) == 0 and listed_stars(tab) == ["0", "0", "0", "0"]
}

test "a tab that's only open leaves the cheer and the news to the one that's being played" {
  set_time_limit(12m)
  bank = with_counter(13, Coins { pennies: 3, dimes: 1, quarters: 1 })
  pink = Standing { bank, toy: :ball, stars: [0, 2, 2, 2, 2, 2], put_backs: 0 }
  idle = open_with(having(with_shelves([]), pink))
  played = open_game()
  played.press("b")
  wait(2s)
  expect speech(played) == "Exactly 13¢! The ball is mine!" and all_stars(saved(played)) == 10
  wait(3s)
  expect played.is_visible("Blue is open!")
  idle.press("m")
  wait(100ms)
  expect figures(idle) == figures(played) and idle.count(css(".news")) == 0
}

test "Watch still starts and ends a show in a tab that's behind" {
  set_time_limit(12m)
  tab = open_with(with_shelves([]))
  for (counter, is_watching) in [(Coins { quarters: 1 }, true), (Coins { halves: 1 }, false)] {
    store(tab, ball_with(counter))
    tab.click("Watch")
    wait(100ms)
    expect is_on(tab, "Watch") == is_watching and totals(tab)[1] == counter.cents()
  }
}

test "a move counts if another tab has saved the same game, or if the save has been damaged" {
  set_time_limit(12m)
  same = ball_with(Coins { quarters: 2 })
  tab = open_with(same)
  tab.store(:local, "game", each(json.encode(Save { progress: same, has_played: false }), "\{"))
  tab.click("Put back a quarter")
  wait(100ms)
  expect totals(tab)[1] == 25 and saved(tab).of(:pink).put_backs == 1
}

// The counter has more than the price, so that there's a coin to put back and a sale to be had.
fn overpaid(pink: Standing) -> Standing {
  Standing { ..pink, bank: with_counter(13, Coins { pennies: 3, dimes: 1, quarters: 2 }) }
}

test "a move that couldn't be saved isn't saved later, over another tab's game" {
  set_time_limit(12m)
  tab = open_with(ball_with(Coins { quarters: 2 }))
  tab.set_storage_full(true)
  tab.click("Put back a quarter")
  wait(100ms)
  tab.set_storage_full(false)
  newer = having(with_shelves([]), overpaid(standing(:pink, stars: [3; 6])))
  text = json.encode(Save { progress: newer, has_played: true })
  tab.store(:local, "game", text, is_heard: each(false, true))
  tab.click("Put back a quarter")
  wait(5s)
  expect saved(tab) == newer and totals(tab)[1] == 63
  tab.click("Put back a quarter")
  wait(100ms)
  expect all_stars(saved(tab)) == 18 and saved(tab).of(:pink).put_backs == 1
}

type Step = put_back | put_back_spares | knife | watch | hide | pause | earn

// A third tab, which nobody hears, has earned a star.
fn earn_unheard(tab: BrowserTab) {
  var pink = overpaid(saved(tab).of(:pink))
  if pink.stars.find_where(stars => stars < 3) is some(toy) { pink.stars[toy] += 1 }
  text = json.encode(Save { progress: having(saved(tab), pink), has_played: true })
  tab.store(:local, "game", text, is_heard: false)
}

fn perform(tab: BrowserTab, step: Step) {
  match step {
    :put_back => if tab.is_enabled("Put back a quarter") {
      tab.press_in("Put back a quarter", "enter")
    }
    :put_back_spares => tab.press("b")
    :knife => tab.press("k")
    :watch => tab.press("w")
    :hide => tab.hide()
    :pause => wait(4s)
    :earn => earn_unheard(tab)
  }
}

// A star is never lost, and a put-back is only forgotten by a sale.
fn goes_on_from(now: Standing, before: Standing) -> Bool {
  Toy.all.all(toy => now.stars[Int(toy)] >= before.stars[Int(toy)])
    and (now.put_backs >= before.put_backs or Int(now.toy) == (Int(before.toy) + 1) % 6)
}

// One long session is drawn, since opening a tab takes far longer than a step does.
test "whatever is done in two tabs, and in whatever order, the saved game never goes backward" {
  set_time_limit(20m)
  start = with_shelves([[1; 6]])
  tabs = [open_with(having(start, overpaid(start.of(:pink)))), open_game()]
  for tab in tabs { tab.set_frame_rate(15) }
  var rng = random.new(1), is_hidden = [false, false], sales = 0
  for _ in 0..60 {
    (before, which) = (saved(tabs[0]).of(:pink), rng.below(2))
    step = Step.all[rng.below(Step.all.size)]
    if is_hidden[which] { tabs[which].show() }
    is_hidden[which] = step == :hide
    perform(tabs[which], step)
    wait(140ms)
    now = saved(tabs[0]).of(:pink)
    expect goes_on_from(now, before)
    if now.toy != before.toy { sales += 1 }
  }

  expect sales >= 2
}
