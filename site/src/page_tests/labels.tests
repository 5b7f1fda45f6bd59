// The buttons over the toys and the columns.
import shading { Vec2, vec2 }
import test_tabs { BrowserTab, becomes_true, css, open_blank_tab, wait }
import ../money/bank { Bank, with_counter, with_jar }
import ../money/coins { Coins, Kind }
import ../progress { Standing, full_shelf, in_sale, standing }
import ../save { older }
import ../shop { Toy }
import ./helpers/colors { color_at, is_bone, is_china, look, shows_toy }
import ./helpers/page { columns, figures, is_on, price, reload, speech, totals, visit }
import ./helpers/pointing { Pointer, drag_to, lift, put_down, tap }
import ./helpers/saves { open_at, pay, saved }
import ./helpers/windows {
  Pixel, Viewport, box_of, fits, layout_in, pixel_of, resize, stage, windows_of,
}

with test_tabs

// This aims at the toy that's drawn, and not at its button.
fn tap_toy(tab: BrowserTab, toy: Toy) {
  tap(tab, pixel_of(stage.on_shelf(toy) - vec2(0, 15)), within: "body")
  wait(100ms)
}

test "the teddy bear is tried again at 86¢, earns three stars, and opens Blue" {
  set_time_limit(12m)
  tab = open_at(Standing { ..full_shelf(Bank.new(15), [(:bear, 86)]), stars: [2, 2, 2, 2, 2, 1] })
  tap_toy(tab, :bear)
  expect speech(tab) == "I need exactly 86¢ for the teddy bear."
  expect saved(tab).of(:pink).stars == [2, 2, 2, 2, 2, 1] and tab.count(css(".toy")) == 6
  wait(1s)
  look(tab)
  expect shows_toy(tab, :bear, stage.toy_stand(), 1)
  expect Toy.all.all(toy => shows_toy(tab, toy, stage.on_shelf(toy), 0.48))
  pay(tab, Coins { pennies: 1, dimes: 1, quarters: 1, halves: 1 })
  expect saved(tab).of(:pink).stars == [2, 2, 2, 2, 2, 3] and tab.is_visible("Blue is open!")
  tab.click("Keep playing")
  expect speech(tab).ends_with("for the ball.") and 11 <= price(tab) <= 17
}

test "with Blue's quarters in the jar, a 75¢ rocket costs 80¢, and 75¢ stays on record" {
  set_time_limit(12m)
  tab = open_at(full_shelf(with_jar(20, Coins { quarters: 8 }, breed: :blue), [(:rocket, 75)]))
  tap_toy(tab, :rocket)
  expect speech(tab) == "I need exactly 80¢ for the rocket." and totals(tab) == [300, 0, 200, 500]
  expect saved(tab).of(:blue).paid[Int(Toy.rocket)] == 75
}

test "the toys wait for an empty counter, and keep the focus meanwhile" {
  set_time_limit(12m)
  bank = with_counter(15, Coins { quarters: 1 }, breed: :green)
  tab = open_at(full_shelf(bank, [(:rocket, 70)]))
  (before, rocket) = (figures(tab), "Try the rocket again")
  tap_toy(tab, :rocket)
  tab.press_in(rocket, "enter")
  wait(100ms)
  expect figures(tab) == before and tab.attribute(rocket, "aria-disabled") == "true"
  tab.press("b")
  wait(100ms)
  expect tab.is_focused(rocket) and tab.attribute(rocket, "aria-disabled") == "false"
  tap_toy(tab, :rocket)
  expect speech(tab) == "I need exactly 70¢ for the rocket."
    and saved(tab).of(:green).put_backs == 1
}

test "a shelf with a gap has no buttons, and a tap on it changes nothing" {
  set_time_limit(12m)
  pink = Standing {
    ..full_shelf(Bank.new(80), [(:ball, 13)]),
    toy: :bear,
    stars: [2, 2, 2, 2, 2, 0],
  }

  tab = open_at(pink)
  for toy in [Toy.ball, Toy.bear] { tap_toy(tab, toy) }
  expect tab.count(css(".toy")) == 0 and saved(tab).of(:pink) == pink
}

test "a reload keeps the toy that I chose, and Tab and Enter choose another" {
  set_time_limit(12m)
  tab = open_at(full_shelf(Bank.new(11, breed: :gold), [(:boat, 52), (:top, 27)]))
  for toy in [Toy.boat, Toy.top] { tap_toy(tab, toy) }
  reload(tab)
  expect speech(tab) == "I need exactly 27¢ for the spinning top."
  for name in ["ball", "spinning top", "duck", "sailboat"] {
    tab.press("tab")
    expect tab.is_focused("Try the {name} again")
  }

  tab.press("enter")
  wait(100ms)
  expect speech(tab) == "I need exactly 52¢ for the sailboat."

  // The other keys still work from there.
  tab.press("k")
  wait(100ms)
  expect is_on(tab, "Knife")
}

test "in a show a toy only ends the show, and the grown-up's price isn't saved" {
  set_time_limit(12m)
  pink = full_shelf(Bank.new(12), [(:ball, 16)])
  tab = open_at(pink)
  tab.set_frame_rate(20)
  tab.click("Watch")
  expect becomes_true(3m, () => speech(tab).ends_with("for the spinning top."))
  tap_toy(tab, :duck)
  expect not is_on(tab, "Watch") and speech(tab) == "I need exactly 12¢ for the ball."
  expect saved(tab).of(:pink) == pink

  // The keys end it too, even while the grown-up has coins out.
  tab.click("Watch")
  expect becomes_true(3m, () => totals(tab)[1] > 0)
  tab.press_in("Try the duck again", "enter")
  wait(100ms)
  expect not is_on(tab, "Watch") and saved(tab).of(:pink) == pink
  tap_toy(tab, :ball)
  expect speech(tab) == "I need exactly 16¢ for the ball."
}

test "an older save loads whole, and its duck is priced as usual until it's bought again" {
  set_time_limit(12m)
  tab = open_blank_tab()
  tab.store(:local, "game", older)
  _ = visit(tab)
  expect speech(tab) == "I need exactly 24¢ for the spinning top."
    and totals(tab) == [500, 0, 0, 500]
  tab.press("p")
  expect tab.texts(css(".tiles .count"))[0] == "13 of 18 stars"
  expect tab.texts(css(".tiles .state"))[1] == "Open, with hints."
  tab.press("escape")
  tap_toy(tab, :duck)
  asked = price(tab)
  expect speech(tab).ends_with("for the duck.") and 35 <= asked <= 42
  pay(tab, Coins { pennies: u8(asked - 35), dimes: 1, quarters: 1 })
  expect speech(tab).ends_with("for the sailboat.")
  tap_toy(tab, :duck)
  expect speech(tab) == "I need exactly {asked}¢ for the duck."
}

test "in a window of any shape, each button is over its toy, and clear of the others" {
  set_time_limit(12m)
  tab = open_at(full_shelf(with_counter(15, Coins { quarters: 1 }), []))
  for window in windows_of([320, 480, 650, 1400], [280, 420, 580, 1400]) {
    resize(tab, window)
    (boxes, others) = (tab.bounding_boxes(css(".toy")), tab.bounding_boxes(css(".speech button")))
    for toy in Toy.all {
      foot = layout_in(window).on_shelf(toy)
      drawn = box_of(foot - vec2(17, 36), foot + vec2(17, 19), window)
      expect boxes.filter(box => box.overlaps(drawn)) == [boxes[Int(toy)]]
      expect not boxes[Int(toy)].overlaps(others[0])
    }

    expect fits(tab, css(".toy"), window)
  }
}

// ## The pig and the knife, in front of the columns

// In a window of this shape the tray is behind the pig. A small one is quicker to draw.
const tall = Viewport { width: 360, height: 390 }

fn open_tall(counter: Coins, window: Viewport = tall) -> BrowserTab {
  tab = open_at(in_sale(86, counter, pig: standing(:pink, toy: :bear)))
  resize(tab, window)
  tab
}

fn hold_key(tab: BrowserTab, key: Str, time: Duration) {
  tab.key_down(key)
  wait(time)
  tab.key_up(key)
}

fn lift_with_knife_in(tab: BrowserTab) {
  if not is_on(tab, "Knife") { tab.press("k") }
  wait(1500ms)
  hold_key(tab, "up", 50ms)
  wait(1s)
}

test "a tap on the knife's handle over the tray takes it out, and one on a coin puts that back" {
  set_time_limit(12m)
  tab = open_tall(Coins { quarters: 1, halves: 1 }, window: Viewport { width: 960, height: 1040 })
  for (x, pointer) in [(484.0, Pointer.mouse), (492.0, :mouse), (484.0, :finger)] {
    lift_with_knife_in(tab)
    tap(tab, Pixel { x, y: 470.0 }, pointer: pointer, within: "body")
    wait(500ms)
    expect not is_on(tab, "Knife") and totals(tab)[1] == 75 and saved(tab).of(:pink).put_backs == 0
    expect tab.count(css(".column:focus")) == 0
  }

  lift_with_knife_in(tab)
  tap(tab, Pixel { x: 525.0, y: 444.0 }, within: "body")
  wait(100ms)
  expect is_on(tab, "Knife") and totals(tab)[1] == 25
}

// The places over the tray that have the color of the pig or the handle.
fn pale_places(tab: BrowserTab) -> List<Vec2> {
  look(tab)
  origin = layout_in(tall).shop
  places = List.filled_by(68, k => origin + vec2(F32(k % 17) * 5 - 45, F32(k / 17) * 9 + 3))
  places.filter(at => {
    color = color_at(tab, at, window: tall)
    is_china(color) or is_bone(color)
  })
}

// The picture itself says what's in front. No frame passes between the presses on each.
test "however the pig is held, a press on what's drawn over the tray puts no coin back" {
  set_time_limit(12m)
  tab = open_tall(Coins { dimes: 4, quarters: 4, halves: 2 })
  on_tray = pale_places(tab)
  for (key, time, has_knife, tapped, across) in [
    ("left", 714ms, false, Kind.quarter, 11),
    ("right", 550ms, false, Kind.dime, 0),
    ("up", 50ms, true, Kind.half, -15),
    ("left", 100ms, true, Kind.quarter, 0),
    ("right", 100ms, true, Kind.half, -5),
  ] {
    for is_on_coin in [false, true] {
      if is_on(tab, "Knife") != has_knife { tab.press("k") }
      tab.press("down")
      wait(1500ms)
      hold_key(tab, key, time)
      wait(1s)
      before = (columns(tab), saved(tab).of(:pink).put_backs)
      if is_on_coin {
        on_coin = layout_in(tall).column(tapped) + vec2(F32(across), -2.5)
        tap(tab, pixel_of(on_coin, window: tall), within: "body")
        wait(50ms)
        expect before.0.minus(columns(tab)).kinds() == [tapped]
      } else {
        in_front = pale_places(tab).filter(at => not on_tray.has(at))
        for at in in_front { tap(tab, pixel_of(at, window: tall), within: "body") }
        wait(50ms)
        expect in_front.size >= 3 and saved(tab).of(:pink).put_backs == before.1
      }
    }
  }
}

test "a drag that begins on the pig's snout, in front of a column, tips the pig" {
  set_time_limit(12m)
  tab = open_tall(Coins { quarters: 1, halves: 1 })
  (snout, foot) = (pixel_of(vec2(14, -252), window: tall), vec2(-46, -80))
  for pointer in Pointer.all {
    hold_key(tab, "left", 714ms)
    wait(1s)
    put_down(tab, snout, pointer: pointer, within: "body")
    drag_to(tab, Pixel { ..snout, x: snout.x + 36.6 }, pointer: pointer)

    // It's now upright, and still in the air.
    wait(1s)
    look(tab)
    expect is_china(color_at(tab, foot, window: tall))
    lift(tab, pointer: pointer)
    wait(1s)
    expect totals(tab)[1] == 75
  }
}
