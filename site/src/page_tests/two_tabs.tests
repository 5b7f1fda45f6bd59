// A tab that's behind another, which has saved a newer game.
import json
import random
import test_tabs { BrowserTab, css, wait }
import ../money/coins { Coins }
import ../progress { Progress, Standing, having, in_play, in_sale, standing, with_shelves }
import ../save { Save }
import ../shop { Toy }
import ./helpers/page {
  figures, is_on, listed_stars, open_game, reload, speech, start_over, totals,
}
import ./helpers/pointing { on_pig, tap }
import ./helpers/saves { open_at, open_with, saved, store }

with test_tabs

fn all_stars(progress: Progress) -> Int { progress.pigs.sum(pig => pig.star_count()) }

// The stars come from a save, since earning them would take minutes.
fn earn_30_stars_and_close(tab: BrowserTab) {
  store(tab, with_shelves([[3; 6], [2; 6]], current: :blue))
  reload(tab)
  tab.press("p")
  tab.click(css(".tiles button strong", text: "Green"))
  wait(100ms)
  tab.close()
}

test "Help in a tab that was left unplayed takes up the 30 stars from another, with no news" {
  set_time_limit(12m)
  first = open_game()
  earn_30_stars_and_close(open_game())
  first.click("Help")
  wait(100ms)
  expect all_stars(saved(first)) == 30 and first.count(css(".news")) == 0
  first.click("Play")
  for _ in 0..2 {
    expect listed_stars(first) == ["18", "12", "0", "0"] and saved(first).current == :green
    expect speech(first) == "I need exactly 15¢ for the ball."
    reload(first)
  }
}

test "a show in a tab that was left unplayed saves nothing, and ↓ takes up the other's game" {
  set_time_limit(12m)
  first = open_game()
  first.set_frame_rate(20)
  earn_30_stars_and_close(open_game())
  wait(25s)
  expect is_on(first, "Watch") and all_stars(saved(first)) == 30
  first.press("down")
  wait(100ms)
  expect not is_on(first, "Watch") and speech(first) == "I need exactly 15¢ for the ball."
  expect all_stars(saved(first)) == 30 and saved(first).current == :green
}

test "a tab that was hidden in the cheer doesn't save its sale over the 30 stars from another" {
  set_time_limit(12m)
  first = open_at(in_sale(13, Coins { pennies: 3, dimes: 1, quarters: 1 }))
  first.press("b")
  wait(1s)
  first.hide()
  second = open_game()
  wait(100ms)
  expect saved(second).of(:pink).stars == [2, 0, 0, 0, 0, 0] and totals(second)[2] == 13
  earn_30_stars_and_close(second)
  before = saved(first)
  first.show()
  wait(100ms)
  expect speech(first) == "I need exactly 15¢ for the ball."
  wait(10s)
  expect saved(first) == before and all_stars(before) == 30
}

test "K takes up a put-back from another tab, and the next one here is the second" {
  set_time_limit(12m)
  first = open_at(in_sale(13, Coins { quarters: 2 }))
  second = open_game()
  second.click("Put back a quarter")
  wait(100ms)
  first.press("k")
  wait(100ms)
  expect totals(first)[1] == 25
  first.click("Put back a quarter")
  wait(100ms)
  reload(first)
  expect totals(first)[1] == 0 and saved(first).of(:pink).put_backs == 2
}

test "a move on an outdated picture moves no coin, and a tab that's only open saves nothing" {
  set_time_limit(12m)
  first = open_at(in_sale(13, Coins { quarters: 2, halves: 1 }))
  second = open_game()
  first.click("Put back a quarter")
  wait(1s)
  before = saved(first)
  expect before.of(:pink).bank.counter == Coins { quarters: 1, halves: 1 }
  if each(false, true) { second.press("b") } else { second.click("Put back a half") }
  wait(1s)
  expect saved(first) == before and totals(first)[1] == 75 and totals(second)[1] == 75
}

test "a click on the pig takes up a put-back from another tab, and the next move counts" {
  set_time_limit(12m)
  first = open_at(in_sale(13, Coins { quarters: 2, halves: 1 }))
  second = open_game()
  second.click("Put back a quarter")
  wait(100ms)
  expect totals(second)[1] == 75 and totals(first)[1] == 100
  tap(first, on_pig)
  wait(100ms)
  expect totals(first)[1] == 75
  first.click("Put back a half")
  wait(100ms)
  expect totals(first)[1] == 25 and saved(first).of(:pink).put_backs == 2
}

test "Start over clears both tabs, even if the new game can't be saved" {
  set_time_limit(12m)
  first = open_with(with_shelves([[2; 6]]))
  second = open_game()
  is_full = each(false, true)
  second.set_storage_full(is_full)
  start_over(second)
  second.set_storage_full(false)
  first.press("k")
  wait(100ms)
  for _ in 0..2 {
    for tab in [first, second] {
      expect listed_stars(tab) == ["0", "0", "0", "0"] and all_stars(saved(tab)) == 0
      reload(tab)
    }
  }
}

test "Start over in a tab that's behind clears the newer game too" {
  set_time_limit(12m)
  tab = open_with(with_shelves([[2; 6]]))
  tab.press("p")
  tab.click("Start over")
  store(tab, with_shelves([[3; 6], [2; 6]], current: :green))
  tab.click("Yes, start over")
  wait(100ms)
  expect all_stars(saved(tab)) == 0 and listed_stars(tab) == ["0", "0", "0", "0"]
}

test "a pig that's still listed as open can't be chosen once another tab has started over" {
  set_time_limit(12m)
  first = open_with(with_shelves([[3; 6], [2; 6]]))
  second = open_game()
  first.press("p")
  start_over(second)
  expect first.texts(css(".tiles .state"))[2] == "Open, without hints."
  first.click(css(".tiles button strong", text: "Green"))
  wait(100ms)
  expect saved(first).current == :pink and all_stars(saved(first)) == 0
  first.press("p")
  expect first.texts(css(".tiles [aria-current=true] strong")) == ["Pink"]
}

test "a tab that's only open leaves the cheer and the news to the one that's being played" {
  set_time_limit(12m)
  pink = standing(:pink, stars: [0, 2, 2, 2, 2, 2])
  idle = open_at(in_sale(13, Coins { pennies: 3, dimes: 1, quarters: 1 }, pig: pink))
  played = open_game()
  played.press("b")
  wait(2s)
  expect speech(played) == "Exactly 13¢! The ball is mine!" and all_stars(saved(played)) == 10
  wait(3s)
  expect played.is_visible("Blue is open!")
  idle.press("m")
  wait(100ms)
  expect figures(idle) == figures(played) and idle.count(css(".news")) == 0
}

test "Watch still starts and ends a show in a tab that's behind" {
  set_time_limit(12m)
  tab = open_with(with_shelves([]))
  for (counter, is_watching) in [(Coins { quarters: 1 }, true), (Coins { halves: 1 }, false)] {
    store(tab, in_play(in_sale(13, counter)))
    tab.click("Watch")
    wait(100ms)
    expect is_on(tab, "Watch") == is_watching and totals(tab)[1] == counter.cents()
  }
}

test "a move counts if another tab has saved the same game, or if the save has been damaged" {
  set_time_limit(12m)
  same = in_play(in_sale(13, Coins { quarters: 2 }))
  tab = open_with(same)
  tab.store(:local, "game", each(json.encode(Save { progress: same, has_played: false }), "\{"))
  tab.click("Put back a quarter")
  wait(100ms)
  expect totals(tab)[1] == 25 and saved(tab).of(:pink).put_backs == 1
}

// For a 13¢ ball, this has coins to put back, and then a sale to be had.
const too_much = Coins { pennies: 3, dimes: 1, quarters: 2 }

test "a move that couldn't be saved isn't saved later, over another tab's game" {
  set_time_limit(12m)
  tab = open_at(in_sale(13, Coins { quarters: 2 }))
  tab.set_storage_full(true)
  tab.click("Put back a quarter")
  wait(100ms)
  tab.set_storage_full(false)
  newer = in_play(in_sale(13, too_much, pig: standing(:pink, stars: [3; 6])))
  store(tab, newer, is_heard: each(false, true))
  tab.click("Put back a quarter")
  wait(5s)
  expect saved(tab) == newer and totals(tab)[1] == 63
  tab.click("Put back a quarter")
  wait(100ms)
  expect all_stars(saved(tab)) == 18 and saved(tab).of(:pink).put_backs == 1
}

type Step = put_back | put_back_spares | knife | watch | hide | pause | earn

// A third tab, which nobody hears, has earned a star.
fn earn_unheard(tab: BrowserTab) {
  var pink = in_sale(13, too_much, pig: saved(tab).of(:pink))
  if pink.stars.find_where(stars => stars < 3) is some(toy) { pink.stars[toy] += 1 }
  store(tab, having(saved(tab), pink), is_heard: false)
}

fn take_step(tab: BrowserTab, step: Step) {
  match step {
    :put_back => if tab.is_enabled("Put back a quarter") {
      tab.press_in("Put back a quarter", "enter")
    }
    :put_back_spares => tab.press("b")
    :knife => tab.press("k")
    :watch => tab.press("w")
    :hide => tab.hide()
    :pause => wait(4s)
    :earn => earn_unheard(tab)
  }
}

// A star is never lost, and a put-back is only forgotten by a sale.
fn goes_on_from(now: Standing, before: Standing) -> Bool {
  Toy.all.all(toy => now.stars[Int(toy)] >= before.stars[Int(toy)])
    and (now.put_backs >= before.put_backs or Int(now.toy) == (Int(before.toy) + 1) % 6)
}

// One long session is drawn, since opening a tab takes far longer than a step does.
test "whatever is done in two tabs, and in whatever order, the saved game never goes backward" {
  set_time_limit(20m)
  tabs = [open_at(in_sale(13, too_much, pig: standing(:pink, stars: [1; 6]))), open_game()]
  for tab in tabs { tab.set_frame_rate(15) }
  var rng = random.new(1), is_hidden = [false, false], sales = 0
  for _ in 0..60 {
    (before, which) = (saved(tabs[0]).of(:pink), rng.below(2))
    step = Step.all[rng.below(Step.all.size)]
    if is_hidden[which] { tabs[which].show() }
    is_hidden[which] = step == :hide
    take_step(tabs[which], step)
    wait(140ms)
    now = saved(tabs[0]).of(:pink)
    expect goes_on_from(now, before)
    if now.toy != before.toy { sales += 1 }
  }

  expect sales >= 2
}
