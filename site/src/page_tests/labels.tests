// The buttons over the toys and the columns.
import shading { Vec2, vec2 }
import test_tabs { BrowserTab, becomes_true, css, open_blank_tab, wait }
import ../layout { Layout }
import ../money/bank { Bank, with_counter }
import ../money/coins { Coins, Kind }
import ../progress { Standing, full_shelf, having, standing, with_shelves }
import ../save { older }
import ../shop { Toy }
import ./helpers/colors { is_bone, is_china, look, shows_toy }
import ./helpers/page { columns, figures, is_on, price, reload, speech, totals, visit }
import ./helpers/saves { open_with, saved, store }
import ./helpers/windows { box_of, fits, stage }

with test_tabs

// This pig is in play, and the ones before it have met their goals.
fn open_at(standing: Standing) -> BrowserTab {
  breed = standing.bank.breed
  earlier: List<[shop.Stars; 6]> = List.filled(Int(breed), [2; 6])
  open_with(having(with_shelves(earlier, current: breed), standing))
}

// This aims at the toy that's drawn, and not at its button.
fn tap(tab: BrowserTab, toy: Toy) {
  pixel = stage.to_window(stage.on_shelf(toy) - vec2(0, 15)) * vec2(800, 500)
  tab.point_at(css("body"), F64(pixel.x), F64(pixel.y))
  tab.pointer_down()
  tab.pointer_up()
  wait(100ms)
}

// The exact sum comes from a save, since a shake would take luck.
fn pay_pink(tab: BrowserTab, coins: Coins) {
  pink = saved(tab).of(:pink)
  store(tab, having(saved(tab), Standing { ..pink, bank: with_counter(pink.bank.price, coins) }))
  reload(tab)
}

test "the teddy bear is tried again at 86¢, earns three stars, and opens Blue" {
  set_time_limit(12m)
  tab = open_at(Standing { ..full_shelf(Bank.new(15), [(:bear, 86)]), stars: [2, 2, 2, 2, 2, 1] })
  tap(tab, :bear)
  expect speech(tab) == "I need exactly 86¢ for the teddy bear."
  expect saved(tab).of(:pink).stars == [2, 2, 2, 2, 2, 1] and tab.count(css(".toy")) == 6
  wait(1s)
  look(tab)
  expect shows_toy(tab, :bear, stage.toy_stand(), 1)
  expect Toy.all.all(toy => shows_toy(tab, toy, stage.on_shelf(toy), 0.48))
  pay_pink(tab, Coins { pennies: 1, dimes: 1, quarters: 1, halves: 1 })
  expect saved(tab).of(:pink).stars == [2, 2, 2, 2, 2, 3] and tab.is_visible("Blue is open!")
  tab.click("Keep playing")
  expect speech(tab).ends_with("for the ball.") and 11 <= price(tab) <= 17
}

test "the toys wait for an empty counter, and keep the focus meanwhile" {
  set_time_limit(12m)
  bank = with_counter(15, Coins { quarters: 1 }, breed: :green)
  tab = open_at(full_shelf(bank, [(:rocket, 70)]))
  (before, rocket) = (figures(tab), "Try the rocket again")
  tap(tab, :rocket)
  tab.press_in(rocket, "enter")
  wait(100ms)
  expect figures(tab) == before and tab.attribute(rocket, "aria-disabled") == "true"
  tab.press("b")
  wait(100ms)
  expect tab.is_focused(rocket) and tab.attribute(rocket, "aria-disabled") == "false"
  tap(tab, :rocket)
  expect speech(tab) == "I need exactly 70¢ for the rocket."
    and saved(tab).of(:green).put_backs == 1
}

test "a shelf with a gap has no buttons, and a tap on it changes nothing" {
  set_time_limit(12m)
  pink = Standing {
    ..full_shelf(Bank.new(80), [(:ball, 13)]),
    toy: :bear,
    stars: [2, 2, 2, 2, 2, 0],
  }

  tab = open_at(pink)
  for toy in [Toy.ball, Toy.bear] { tap(tab, toy) }
  expect tab.count(css(".toy")) == 0 and saved(tab).of(:pink) == pink
}

test "a reload keeps the toy that I chose, and Tab and Enter choose another" {
  set_time_limit(12m)
  tab = open_at(full_shelf(Bank.new(11, breed: :gold), [(:boat, 52), (:top, 27)]))
  for toy in [Toy.boat, Toy.top] { tap(tab, toy) }
  reload(tab)
  expect speech(tab) == "I need exactly 27¢ for the spinning top."
  for name in ["ball", "spinning top", "duck", "sailboat"] {
    tab.press("tab")
    expect tab.is_focused("Try the {name} again")
  }

  tab.press("enter")
  wait(100ms)
  expect speech(tab) == "I need exactly 52¢ for the sailboat."

  // The other keys still work from there.
  tab.press("k")
  wait(100ms)
  expect is_on(tab, "Knife")
}

test "in a show a toy only ends the show, and the grown-up's price isn't saved" {
  set_time_limit(12m)
  pink = full_shelf(Bank.new(12), [(:ball, 16)])
  tab = open_at(pink)
  tab.set_frame_rate(20)
  tab.click("Watch")
  expect becomes_true(3m, () => speech(tab).ends_with("for the spinning top."))
  tap(tab, :duck)
  expect not is_on(tab, "Watch") and speech(tab) == "I need exactly 12¢ for the ball."
  expect saved(tab).of(:pink) == pink

  // The keys end it too, even while the grown-up has coins out.
  tab.click("Watch")
  expect becomes_true(3m, () => totals(tab)[1] > 0)
  tab.press_in("Try the duck again", "enter")
  wait(100ms)
  expect not is_on(tab, "Watch") and saved(tab).of(:pink) == pink
  tap(tab, :ball)
  expect speech(tab) == "I need exactly 16¢ for the ball."
}

test "an older save loads whole, and its duck is priced as usual until it's bought again" {
  set_time_limit(12m)
  tab = open_blank_tab()
  tab.store(:local, "game", older)
  _ = visit(tab)
  expect speech(tab) == "I need exactly 24¢ for the spinning top."
    and totals(tab) == [500, 0, 0, 500]
  tab.press("p")
  expect tab.texts(css(".tiles .count"))[0] == "13 of 18 stars"
  expect tab.texts(css(".tiles .state"))[1] == "Open, with hints."
  tab.press("escape")
  tap(tab, :duck)
  asked = price(tab)
  expect speech(tab).ends_with("for the duck.") and 35 <= asked <= 42
  pay_pink(tab, Coins { pennies: u8(asked - 35), dimes: 1, quarters: 1 })
  expect speech(tab).ends_with("for the sailboat.")
  tap(tab, :duck)
  expect speech(tab) == "I need exactly {asked}¢ for the duck."
}

test "in a window of any shape, each button is over its toy, and clear of the others" {
  set_time_limit(12m)
  tab = open_at(full_shelf(with_counter(15, Coins { quarters: 1 }), []))
  for width in [320, 480, 650, 1400] {
    for height in [280, 420, 580, 1400] {
      tab.resize(width, height)
      wait(40ms)
      size = vec2(F32(width), F32(height))
      (boxes, others) = (tab.bounding_boxes(css(".toy")), tab.bounding_boxes(css(".speech button")))
      for toy in Toy.all {
        foot = Layout.new(size.x / size.y).on_shelf(toy)
        drawn = box_of(foot - vec2(17, 36), foot + vec2(17, 19), size)
        expect boxes.filter(box => box.overlaps(drawn)) == [boxes[Int(toy)]]
        expect not boxes[Int(toy)].overlaps(others[0])
      }

      expect fits(tab, css(".toy"), width, height)
    }
  }
}

// ## The pig and the knife, in front of the columns

// In a window of this shape the tray is behind the pig. A small one is quicker to draw.
fn open_tall(counter: Coins, width: Int = 360) -> BrowserTab {
  tab = open_at(Standing { ..standing(:pink, toy: :bear), bank: with_counter(86, counter) })
  tab.resize(width, width * 13 / 12)
  wait(100ms)
  tab
}

fn hold_key(tab: BrowserTab, key: Str, time: Duration) {
  tab.key_down(key)
  wait(time)
  tab.key_up(key)
}

fn lift_with_knife_in(tab: BrowserTab) {
  if not is_on(tab, "Knife") { tab.press("k") }
  wait(1500ms)
  hold_key(tab, "up", 50ms)
  wait(1s)
}

fn press_at(tab: BrowserTab, x: F64, y: F64, is_touch: Bool = false) {
  if is_touch {
    tab.finger_down(css("body"), x, y)
    tab.finger_up()
  } else {
    tab.point_at(css("body"), x, y)
    tab.pointer_down()
    tab.pointer_up()
  }
}

test "a tap on the knife's handle over the tray takes it out, and one on a coin puts that back" {
  set_time_limit(12m)
  tab = open_tall(Coins { quarters: 1, halves: 1 }, width: 960)
  for (x, is_touch) in [(484.0, false), (492.0, false), (484.0, true)] {
    lift_with_knife_in(tab)
    press_at(tab, x, 470.0, is_touch: is_touch)
    wait(500ms)
    expect not is_on(tab, "Knife") and totals(tab)[1] == 75 and saved(tab).of(:pink).put_backs == 0
    expect tab.count(css(".column:focus")) == 0
  }

  lift_with_knife_in(tab)
  press_at(tab, 525.0, 444.0)
  wait(100ms)
  expect is_on(tab, "Knife") and totals(tab)[1] == 25
}

const tall = Layout.new(12.0 / 13)

// This is the pixel's middle, so that a press lands just where its color was worked out.
fn pixel_of(at: Vec2) -> (F64, F64) {
  pixel = tall.to_window(at) * vec2(360, 390)
  (F64(pixel.x).floor() + 0.5, F64(pixel.y).floor() + 0.5)
}

// The pixels over the tray that have the color of the pig or the handle.
fn pale_pixels(tab: BrowserTab) -> List<(F64, F64)> {
  look(tab)
  places = List.filled_by(68, k => tall.shop + vec2(F32(k % 17) * 5 - 45, F32(k / 17) * 9 + 3))
  places.map(pixel_of).filter(((x, y)) => {
    color = tab.color_at(css("canvas"), x, y)
    is_china(color) or is_bone(color)
  })
}

// The picture itself says what's in front. No frame passes between the presses on each.
test "however the pig is held, a press on what's drawn over the tray puts no coin back" {
  set_time_limit(12m)
  tab = open_tall(Coins { dimes: 4, quarters: 4, halves: 2 })
  on_tray = pale_pixels(tab)
  for (key, time, has_knife, tapped, across) in [
    ("left", 714ms, false, Kind.quarter, 11),
    ("right", 550ms, false, Kind.dime, 0),
    ("up", 50ms, true, Kind.half, -15),
    ("left", 100ms, true, Kind.quarter, 0),
    ("right", 100ms, true, Kind.half, -5),
  ] {
    for is_on_coin in [false, true] {
      if is_on(tab, "Knife") != has_knife { tab.press("k") }
      tab.press("down")
      wait(1500ms)
      hold_key(tab, key, time)
      wait(1s)
      before = (columns(tab), saved(tab).of(:pink).put_backs)
      if is_on_coin {
        (x, y) = pixel_of(tall.column(tapped) + vec2(F32(across), -2.5))
        press_at(tab, x, y)
        wait(50ms)
        expect before.0.minus(columns(tab)).kinds() == [tapped]
      } else {
        in_front = pale_pixels(tab).filter(pixel => not on_tray.has(pixel))
        for (x, y) in in_front { press_at(tab, x, y) }
        wait(50ms)
        expect in_front.size >= 3 and saved(tab).of(:pink).put_backs == before.1
      }
    }
  }
}

test "a drag that begins on the pig's snout, in front of a column, tips the pig" {
  set_time_limit(12m)
  tab = open_tall(Coins { quarters: 1, halves: 1 })
  ((x, y), foot) = (pixel_of(vec2(14, -252)), pixel_of(vec2(-46, -80)))
  for is_touch in [false, true] {
    hold_key(tab, "left", 714ms)
    wait(1s)
    if is_touch {
      tab.finger_down(css("body"), x, y)
      tab.finger_move(css("body"), x + 36.6, y)
    } else {
      tab.point_at(css("body"), x, y)
      tab.pointer_down()
      tab.point_at(css("body"), x + 36.6, y)
    }

    // It's now upright, and still in the air.
    wait(1s)
    look(tab)
    expect is_china(tab.color_at(css("canvas"), foot.0, foot.1))
    if is_touch { tab.finger_up() } else { tab.pointer_up() }
    wait(1s)
    expect totals(tab)[1] == 75
  }
}
