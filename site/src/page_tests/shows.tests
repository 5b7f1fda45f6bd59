// When the grown-up's show starts and ends, and what it leaves alone.
import shading { vec2 }
import test_tabs { becomes_true, css, wait }
import ../shop { Toy }
import ./helpers/colors { color_at, is_white, look, shows_toy }
import ./helpers/page {
  columns, figures, is_on, open_game, open_with_coins_out, price, shake_out, speech, totals,
}
import ./helpers/pointing { begin, finish, gestures, lift, on_pig, put_down, tap }
import ./helpers/windows { Pixel, stage }

with test_tabs

test "a newcomer is shown how, and takes over by touching the pig" {
  set_time_limit(12m)
  tab = open_game()
  expect tab.is_visible("Drag the pig sideways to tip it, and up and down to shake it.")
  wait(9700ms)
  look(tab)
  expect tab.is_visible("This is only a show. Grab the pig to get your own game back.")
  expect is_white(color_at(tab, vec2(-46, -122)))
  tap(tab, on_pig)
  wait(12s)
  expect tab.count(css(".hint")) == 0 and totals(tab) == [500, 0, 0, 500]
}

test "a newcomer who watches for 40 seconds still has a new game" {
  set_time_limit(12m)
  tab = open_game()
  asked = price(tab)
  tab.set_frame_rate(20)
  wait(40s)
  expect totals(tab)[0] < 500 and is_on(tab, "Knife")
  tab.press("down")
  wait(100ms)
  expect speech(tab) == "I need exactly {asked}¢ for the ball."
  expect totals(tab) == [500, 0, 0, 500] and not is_on(tab, "Knife")
  look(tab)
  expect not Toy.all.any(toy => shows_toy(tab, toy, stage.on_shelf(toy), 0.48))
}

test "the grown-up plays on after a double click on Watch" {
  set_time_limit(12m)
  tab = open_game()
  tab.click("Watch")
  wait(3s)
  tab.double_click("Watch")
  before = totals(tab)
  expect becomes_true(8s, () => totals(tab) != before)
}

test "Watch stays on when it's pressed in mid shake, and ↑ is then lifted" {
  set_time_limit(12m)
  tab = open_game()
  tab.key_down("up")
  tab.press("w")
  tab.key_up("up")
  expect is_on(tab, "Watch")
}

test "the start of any gesture takes over from the grown-up, and the end of none does" {
  set_time_limit(12m)
  tab = open_game()
  tab.press("w")
  for gesture in gestures {
    begin(tab, gesture)
    expect not is_on(tab, "Watch")
    tab.press("w")
    finish(tab, gesture)
    expect is_on(tab, "Watch")
  }
}

test "B, the spare-coins button and a column only end a show, and then work as usual" {
  set_time_limit(12m)
  tab = open_with_coins_out()
  (before, tapped) = (figures(tab), columns(tab).kinds()[0])
  for target in ["Put back the spare coins", "Put back a {tapped.name}"] {
    tab.click("Watch")
    wait(50ms)
    tab.click(target)
    wait(50ms)
    expect not is_on(tab, "Watch") and figures(tab) == before
  }

  tab.click("Watch")
  expect becomes_true(3m, () => totals(tab)[2] > 0)
  tab.press("b")
  wait(50ms)
  expect not is_on(tab, "Watch") and figures(tab) == before
  tab.press("b")
  wait(50ms)
  expect totals(tab)[1] <= price(tab) and totals(tab)[2] == 0
}

test "a tap that ends a show doesn't press a button that comes back under the finger" {
  set_time_limit(12m)
  tab = open_with_coins_out()
  before = figures(tab)
  target = each("Put back the spare coins", "Put back a {columns(tab).kinds()[0].name}")
  box = tab.bounding_box(target)
  tab.click("Watch")
  expect becomes_true(60s, () => columns(tab).size() == 0)
  middle = Pixel { x: box.x + box.width / 2.0, y: box.y + box.height / 2.0 }
  put_down(tab, middle, pointer: :finger)
  wait(100ms)
  lift(tab, pointer: :finger)
  wait(500ms)
  expect not is_on(tab, "Watch") and figures(tab) == before
}

test "a cheer waits while Watch is on, and then buys the toy once" {
  set_time_limit(12m)
  tab = open_game()
  shake_out(tab, 100)
  tab.press("b")
  wait(1s)
  tab.set_frame_rate(20)
  tab.click("Watch")
  wait(60s)
  expect not speech(tab).contains("ball")
  tab.click("Watch")
  wait(100ms)
  expect speech(tab) == "Exactly 17¢! The ball is mine!"
  wait(6s)
  expect totals(tab) == [483, 0, 17, 500] and speech(tab).ends_with("for the spinning top.")
}
