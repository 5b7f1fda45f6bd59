import shading { vec2 }
import test_tabs { BrowserTab, TestColor, becomes_true, css, open_blank_tab, open_tab, wait }
import ./art/confetti
import ./layout { Layout, counter_front }
import ./money/bank { savings }
import ./money/coins { Coins, sums_of }
import ./page_tests/helpers/colors {
  color_at, colors_along, is_blue, is_bone, is_bright, is_china, is_copper, is_felt, is_gap,
  is_gold, is_halo, is_red, is_skin, is_steel, is_wall, is_white, is_wood, look, on_red_gore,
  shows_toy,
}
import ./page_tests/helpers/page {
  columns, figures, is_on, leave_on_counter, open_game, open_with_coins_out, price, shake_out,
  speech, start_shaking, stop_shaking, totals, visit, wait_for_gpu, wait_out_gpu_loss,
}
import ./page_tests/helpers/pointing { begin, finish, gestures, lift_pointer, point_at, touch_at }
import ./page_tests/helpers/windows { box_of, fits, stage }
import ./readout
import ./shop { Toy }

with test_tabs

test "the shop has a child, a ball for sale, a gap for it on the shelf, and an empty tray" {
  set_time_limit(12m)
  tab = open_game()
  wait(1s)
  look(tab)
  expect is_wall(color_at(tab, vec2(-150, -100)))
  expect is_wood(color_at(tab, stage.shelf() + vec2(0, 3.5)))
  expect is_wood(color_at(tab, vec2(-140, 25)))
  expect is_red(color_at(tab, stage.toy_stand() + on_red_gore))
  expect color_at(tab, stage.on_shelf(:ball) + on_red_gore * 0.48).r < 40
  expect is_felt(color_at(tab, stage.column(:dime) - vec2(0, 4)))
  expect is_skin(color_at(tab, stage.child() + vec2(0, -56)))
}

test "a browser with no GPU is told so" {
  tab = open_tab("/")
  wait(100ms)
  expect tab.is_visible("This page needs WebGPU.")
}

test "the pig stands on the counter, with coins of several metals in the bottom of its belly" {
  set_time_limit(12m)
  tab = open_game()
  wait(1s)
  look(tab)
  expect is_china(color_at(tab, vec2(105, -82))) and is_china(color_at(tab, vec2(-46, -14)))
  heap = colors_along(tab, vec2(-30, -75), vec2(-20, -35), 16)
    + colors_along(tab, vec2(30, -75), vec2(10, -35), 16)
  expect heap.any(is_copper) and heap.any(is_gold) and heap.any(is_blue)
  above = colors_along(tab, vec2(-10, -125), vec2(30, -125), 5)
  expect above.all(color => color.r < 130 and not is_wall(color))
}

test "a drag lifts the pig and tips it onto its snout, and letting go stands it up" {
  set_time_limit(12m)
  tab = open_game()
  point_at(tab, vec2(0, -84))
  tab.pointer_down()
  point_at(tab, vec2(66, -84))
  wait(1500ms)
  look(tab)
  expect is_china(color_at(tab, vec2(9, -45))) and is_wood(color_at(tab, vec2(-46, -14)))

  // The coins have slid toward the snout, and left the end by the tail empty.
  expect colors_along(tab, vec2(0, -130), vec2(20, -90), 16).any(is_copper)
  expect not colors_along(tab, vec2(0, -210), vec2(20, -175), 8).any(is_copper)
  tab.pointer_up()
  wait(1500ms)
  look(tab)
  expect is_china(color_at(tab, vec2(-46, -14)))
}

test "a finger that rolls from ← to → tips the pig onto its snout" {
  set_time_limit(12m)
  tab = open_game()
  tab.key_down("left")
  tab.key_down("right")
  tab.key_up("left")
  wait(714ms)
  tab.key_up("right")
  wait(1s)
  look(tab)
  expect is_china(color_at(tab, vec2(9, -45))) and is_wood(color_at(tab, vec2(-46, -14)))
}

test "a tap takes the knife from the counter and pokes it through the slot" {
  set_time_limit(12m)
  tab = open_game()
  (on_counter, over_slot, in_belly) = (vec2(17, 30), vec2(5.6, -183), vec2(5.6, -115))
  look(tab)
  expect is_bone(color_at(tab, on_counter)) and not is_steel(color_at(tab, in_belly))
  point_at(tab, on_counter)
  tab.pointer_down()
  tab.pointer_up()
  wait(1500ms)
  look(tab)
  expect is_wood(color_at(tab, on_counter)) and not is_bone(color_at(tab, on_counter))
  expect is_bone(color_at(tab, over_slot)) and is_steel(color_at(tab, in_belly))

  // The blade has turned edge on, so it leaves room for a coin.
  expect not is_steel(color_at(tab, in_belly - vec2(3.5, 0)))
}

test "coins that the keys shake out are stacked and counted, and too many can be put back" {
  set_time_limit(12m)
  tab = open_game()
  asked = price(tab)
  expect speech(tab) == "I need exactly {asked}¢ for the ball." and totals(tab) == [500, 0, 0, 500]
  shake_out(tab, 100)
  out = totals(tab)[1]
  expect speech(tab) == "Oh no! That’s {readout.money(out - asked)} too much."
  expect totals(tab) == [500 - out, out, 0, 500]

  // The column of pennies is as high as its label says.
  pennies = tab.texts(css(".column"))[0].cut_text("×").0.to_int() else panic("no penny came out")
  top = stage.column(:penny) + vec2(-5, 2.4 - 4.8 * F32(pennies))
  look(tab)
  expect is_copper(color_at(tab, top)) and not is_copper(color_at(tab, top - vec2(0, 4.8)))

  tab.click("Put back a penny")
  wait(50ms)
  expect totals(tab) == [501 - out, out - 1, 0, 500]
  tab.click("Put back the spare coins")
  wait(50ms)
  expect totals(tab)[1] <= asked and not tab.is_visible("Put back the spare coins")
}

test "the button and the B key both leave the exact price, and it buys the toy" {
  set_time_limit(12m)
  tab = open_game()
  shake_out(tab, 100)
  expect price(tab) == 17
  expect tab.texts(css(".column")) == ["6×1¢", "4×5¢", "2×10¢", "1×25¢", "1×50¢"]
  if each(true, false) { tab.click("Put back the spare coins") } else { tab.press("b") }
  wait(50ms)
  expect tab.texts(css(".column")) == ["2×1¢", "3×5¢", "0×10¢", "0×25¢", "0×50¢"]
  expect speech(tab) == "Exactly 17¢! The ball is mine!" and tab.texts(css(".stars")) == ["★"]
  wait(5s)
  expect totals(tab) == [483, 0, 17, 500]
}

// Most coins lie flat, so this looks down through them.
fn colors_of_heap(tab: BrowserTab) -> List<TestColor> {
  [F32(-45), -30, -15, 0, 15, 30, 45].flat_map(
    x => colors_along(tab, vec2(x, -84), vec2(x, -36), 40)
  )
}

fn is_red_under_slot(tab: BrowserTab) -> Bool {
  colors_along(tab, vec2(-8, -132), vec2(8, -132), 17).any(is_red)
}

// A coin that's put back changes the sum at once, and takes a while to reach the pig. So the same
// heap can be seen before and after.
test "with 5¢ to find, nickels glow, quarters dim, and one in the slot turns red" {
  set_time_limit(12m)
  tab = open_game()
  shake_out(tab, 100)
  leave_on_counter(tab, Coins { pennies: 2, dimes: 1, quarters: 1 })
  tab.press("k")
  wait(5s)
  look(tab)
  before = colors_of_heap(tab)
  expect not is_red_under_slot(tab)
  tab.click("Put back a quarter")
  look(tab)
  expect speech(tab) == "That’s 12¢. Just 5¢ more!"
  after = colors_of_heap(tab)
  places = List.filled_by(before.size, place => place)

  dimmed = places.filter(place => after[place].g < before[place].g - 25)
  expect dimmed.count(place => is_gold(before[place])) >= 5
  expect not dimmed.any(place => is_copper(before[place]) or is_blue(before[place]))

  // The glow fills the gaps beside the nickels, which are blue.
  lit = places.filter(place => is_gap(before[place]) and is_halo(after[place]))
  by_nickels =
    lit.count(place => before[max(place - 3, 0)..min(place + 4, before.size)].any(is_blue))
  expect by_nickels >= 5 and by_nickels * 2 > lit.size
  expect places.any(place => is_gap(before[place]) and is_gap(after[place]))

  wait(510ms)
  look(tab)
  expect is_red_under_slot(tab)
}

test "a newcomer is shown how, and takes over by touching the pig" {
  set_time_limit(12m)
  tab = open_game()
  expect tab.is_visible("Drag the pig sideways to tip it, and up and down to shake it.")
  wait(9700ms)
  look(tab)
  expect tab.is_visible("This is only a show. Grab the pig to get your own game back.")
  expect is_white(color_at(tab, vec2(-46, -122)))
  point_at(tab, vec2(0, -84))
  tab.pointer_down()
  tab.pointer_up()
  wait(12s)
  expect tab.count(css(".hint")) == 0 and totals(tab) == [500, 0, 0, 500]
}

test "the grown-up plays on after a double click on Watch" {
  set_time_limit(12m)
  tab = open_game()
  tab.click("Watch")
  wait(3s)
  tab.double_click("Watch")
  before = totals(tab)
  expect becomes_true(8s, () => totals(tab) != before)
}

test "a newcomer who watches for 40 seconds still has a new game" {
  set_time_limit(12m)
  tab = open_game()
  asked = price(tab)
  tab.set_frame_rate(20)
  wait(40s)
  expect totals(tab)[0] < 500 and is_on(tab, "Knife")
  tab.press("down")
  wait(100ms)
  expect speech(tab) == "I need exactly {asked}¢ for the ball."
  expect totals(tab) == [500, 0, 0, 500] and not is_on(tab, "Knife")
  look(tab)
  expect not Toy.all.any(toy => shows_toy(tab, toy, stage.on_shelf(toy), 0.48))
}

test "Watch stays on when it's pressed in mid shake, and ↑ is then lifted" {
  set_time_limit(12m)
  tab = open_game()
  tab.key_down("up")
  tab.press("w")
  tab.key_up("up")
  expect is_on(tab, "Watch")
}

// The knife's handle, when it's on the counter and when it's in a pig that's standing.
const lying_handle = vec2(17, 30)
const poked_handle = vec2(5.6, -183)

test "a touch on the knife that's canceled leaves it out" {
  set_time_limit(12m)
  tab = open_game()
  touch_at(tab, lying_handle)
  tab.cancel_touch()
  wait(100ms)
  expect not is_on(tab, "Knife")
}

// Every way that a hold can end. Only a finger's can be canceled.
type Ending = lifted | canceled | blurred | gpu_lost | down_key | help_key | pigs_key | watch_key

fn end_hold(tab: BrowserTab, ending: Ending, is_touch: Bool) {
  match ending {
    :lifted => {}
    :canceled => return tab.cancel_touch()
    :blurred => {
      tab.hide()
      tab.show()
    }
    :gpu_lost => {
      tab.lose_gpu(missing_for: 3s)
      wait_out_gpu_loss(tab)
    }
    :down_key => tab.press("down")
    :help_key => for key in ["?", "escape"] { tab.press(key) }
    :pigs_key => for key in ["p", "escape"] { tab.press(key) }
    :watch_key => for key in ["w", "w"] { tab.press(key) }
  }

  wait(100ms)
  lift_pointer(tab, is_touch)
}

test "a hold on the knife is a tap if it's lifted, and not if it ends in any other way" {
  set_time_limit(12m)
  tab = open_game()
  (is_touch, was_in) = (each(false, true), each(false, true))
  for ending in Ending.all {
    if ending == :canceled and not is_touch { continue }
    if is_on(tab, "Knife") != was_in { tab.press("k") }
    wait(1500ms)
    handle = if was_in { poked_handle } else { lying_handle }
    if is_touch {
      touch_at(tab, handle)
    } else {
      point_at(tab, handle)
      tab.pointer_down()
    }

    wait(100ms)
    end_hold(tab, ending, is_touch)
    wait(100ms)
    expect (ending, is_on(tab, "Knife") != was_in) == (ending, ending == :lifted)
  }
}

test "the start of any gesture takes over from the grown-up, and the end of none does" {
  set_time_limit(12m)
  tab = open_game()
  tab.press("w")
  for gesture in gestures {
    begin(tab, gesture)
    expect not is_on(tab, "Watch")
    tab.press("w")
    finish(tab, gesture)
    expect is_on(tab, "Watch")
  }
}

test "an exact sum puts the toy and its stars on the shelf, and the coins in the jar" {
  set_time_limit(12m)
  tab = open_game()
  asked = price(tab)
  tab.set_frame_rate(20)
  tab.click("Watch")

  // This looks at every frame, so that it knows how old the confetti is.
  for _ in 0..6000 {
    if speech(tab).starts_with("Exactly") { break }
    wait(50ms)
  }

  expect speech(tab) == "Exactly {asked}¢! The ball is mine!"
  wait(500ms)
  look(tab)
  expect is_gold(color_at(tab, stage.child() + vec2(-44, -32)))

  // Only confetti is bright on the wall above the toy. Slow motion may have held it back a little.
  wait(1s)
  look(tab)
  scraps =
    [F32(1.5), 1.55, 1.6].flat_map(age => confetti.burst(stage.toy_stand() - vec2(0, 20), age))
  places = scraps.map(scrap => scrap.quad.center)
  over_toy = places.filter(at => at.x > 385 and at.x < 440 and -185 < at.y < -125)
  expect over_toy.any(at => is_bright(color_at(tab, at)))
  expect becomes_true(5s, () => speech(tab).starts_with("I need"))
  wait(600ms)
  expect totals(tab) == [500 - asked, 0, asked, 500]
  expect speech(tab) == "I need exactly {price(tab)}¢ for the spinning top."
  look(tab)
  expect is_red(color_at(tab, stage.on_shelf(:ball) + on_red_gore * 0.48))
  expect is_gold(color_at(tab, stage.on_shelf(:ball) + vec2(-10.5, 14)))
  expect is_blue(color_at(tab, stage.toy_stand() + vec2(0, -14)))
  expect is_bright(color_at(tab, stage.jar() + vec2(-12.5, -3.3)))
  expect not is_bright(color_at(tab, stage.jar() + vec2(-12.5, -30)))
}

// Checks the child's words against the columns in the same frame, and returns them. `jar` has the
// coins that the test has seen go to the shop.
fn checked_speech(tab: BrowserTab, toy: Toy, asked: Int, jar: Coins) -> Text {
  (counter, words) = (columns(tab), speech(tab))
  owed = asked - counter.cents()
  if owed == 0 {
    expect words == "Exactly {asked}¢! The {toy.title} is mine!"
  } else if owed < 0 {
    expect words == "Oh no! That’s {readout.money(-owed)} too much."
  } else if sums_of(savings.minus(jar).minus(counter).kinds()).has(owed) {
    hopes = [
      "I need exactly {owed}¢ for the {toy.title}.",
      "That’s {counter.cents()}¢. Just {owed}¢ more!",
    ]
    expect hopes.has(words) or words == "Not that one! Let go!"
  } else {
    expect words == "Oh no! The coins left in the pig can’t make {owed}¢."
    expect tab.is_visible("Put back the spare coins")
  }

  words
}

fn is_exact(tab: BrowserTab) -> Bool { speech(tab).starts_with("Exactly") }

// Shakes until the counter has enough, puts back the spare coins, and waits for the next price. It
// stops early if the exact sum falls out by itself, or it would go on to spoil the next toy's.
fn buy_toy(tab: BrowserTab, has_enough: fn(Coins) -> Bool) {
  for round in 0..40 {
    if is_exact(tab) or has_enough(columns(tab)) { break }
    start_shaking(tab, round)
    for _ in 0..4 {
      if not is_exact(tab) { wait(1s) }
    }

    stop_shaking(tab)
  }

  tab.press("b")
  wait(100ms)
  expect is_exact(tab)
  expect becomes_true(30s, () => speech(tab).starts_with("I need"))
}

test "the page says that the price can't be made in the frame that counts one penny too many" {
  set_time_limit(40m)
  tab = open_game()
  tab.set_frame_rate(20)
  tab.press("k")
  buy_toy(tab, counter => counter.pennies >= 17)
  expect totals(tab) == [483, 0, 17, 500] and price(tab) == 22

  // Three pennies are left, and the third spoils the sum. Other coins go back until it comes out.
  jar = Coins { pennies: 17 }
  for round in 0..100 {
    start_shaking(tab, round)
    for _ in 0..100 {
      wait(50ms)
      words = checked_speech(tab, :top, 22, jar)
      if words.contains("can’t make") {
        expect columns(tab).pennies == 3 and tab.count(css(".speech.spoiled")) == 1
        return
      }

      // From here a nickel and a dime, which can slide out side by side, could buy the toy.
      if columns(tab).cents() >= 7 { break }
    }

    stop_shaking(tab)
    leave_on_counter(tab, Coins { pennies: min(columns(tab).pennies, 2) })
    wait(1s)
  }

  panic("the third penny never came out")
}

test "each of the six toys is seen on the box, and then in its place on the shelf" {
  set_time_limit(20m)
  tab = open_game()
  tab.set_frame_rate(20)
  tab.press("k")
  for sales in 0..=6 {
    (toy, asked) = (Toy.all[sales % 6], price(tab))
    wait(1s)
    expect speech(tab) == "I need exactly {asked}¢ for the {toy.title}."
    look(tab)
    expect Toy.all.filter(any_toy => shows_toy(tab, any_toy, stage.toy_stand(), 1)) == [toy]
    shelved = Toy.all.filter(any_toy => shows_toy(tab, any_toy, stage.on_shelf(any_toy), 0.48))
    expect shelved == Toy.all[..sales]
    if sales < 6 { buy_toy(tab, counter => sums_of(counter.kinds()).has(asked)) }
  }
}

test "the help opens and closes, and the sound can be turned off" {
  set_time_limit(12m)
  tab = open_game()
  tab.click("Help")
  expect tab.is_visible("How to play") and tab.is_visible("Watch a grown-up play")
  expect tab.has_text(css("dialog"), "tap a toy to try it again at the price you last paid")
  tab.click("Play")
  expect not tab.is_visible("How to play")
  tab.press("m")
  expect tab.is_visible("Unmute")
}

// A test can't listen, so it's the claim in sound.stet that checks this.
test "a newcomer who only presses Mute and Unmute can hear the grown-up" {
  set_time_limit(12m)
  tab = open_game()
  tab.click("Mute")
  tab.click("Unmute")
  expect tab.is_visible("Mute")
}

test "the game goes on from where it was when the GPU is lost and found" {
  set_time_limit(12m)
  tab = open_game()
  tab.click("Knife")
  wait(1500ms)
  tab.lose_gpu(missing_for: 3s)
  wait(2500ms)
  expect tab.is_visible("This page needs WebGPU.")
  wait_for_gpu(tab)
  look(tab)
  expect is_china(color_at(tab, vec2(105, -82))) and is_bone(color_at(tab, vec2(5.6, -183)))
}

test "B, the spare-coins button and a column only end a show, and then work as usual" {
  set_time_limit(12m)
  tab = open_with_coins_out()
  (before, tapped) = (figures(tab), columns(tab).kinds()[0])
  for target in ["Put back the spare coins", "Put back a {tapped.name}"] {
    tab.click("Watch")
    wait(50ms)
    tab.click(target)
    wait(50ms)
    expect not is_on(tab, "Watch") and figures(tab) == before
  }

  tab.click("Watch")
  expect becomes_true(3m, () => totals(tab)[2] > 0)
  tab.press("b")
  wait(50ms)
  expect not is_on(tab, "Watch") and figures(tab) == before
  tab.press("b")
  wait(50ms)
  expect totals(tab)[1] <= price(tab) and totals(tab)[2] == 0
}

test "a tap that ends a show doesn't press a button that comes back under the finger" {
  set_time_limit(12m)
  tab = open_with_coins_out()
  before = figures(tab)
  target = each("Put back the spare coins", "Put back a {columns(tab).kinds()[0].name}")
  box = tab.bounding_box(target)
  tab.click("Watch")
  expect becomes_true(60s, () => columns(tab).size() == 0)
  tab.finger_down(css("canvas"), box.x + box.width / 2.0, box.y + box.height / 2.0)
  wait(100ms)
  tab.finger_up()
  wait(500ms)
  expect not is_on(tab, "Watch") and figures(tab) == before
}

test "a cheer waits while Watch is on, and then buys the toy once" {
  set_time_limit(12m)
  tab = open_game()
  shake_out(tab, 100)
  tab.press("b")
  wait(1s)
  tab.set_frame_rate(20)
  tab.click("Watch")
  wait(60s)
  expect not speech(tab).contains("ball")
  tab.click("Watch")
  wait(100ms)
  expect speech(tab) == "Exactly 17¢! The ball is mine!"
  wait(6s)
  expect totals(tab) == [483, 0, 17, 500] and speech(tab).ends_with("for the spinning top.")
}

test "a tap on a column that does nothing while the GPU is lost doesn't cost a star later" {
  set_time_limit(12m)
  tab = open_with_coins_out()
  before = columns(tab)
  tab.lose_gpu(missing_for: 3s)
  wait(100ms)
  tab.click("Put back a {before.kinds()[0].name}")
  wait(100ms)
  expect columns(tab) == before
  wait_out_gpu_loss(tab)
  expect columns(tab) == before
}

test "nothing that's done while the GPU is lost is played when it's found" {
  set_time_limit(12m)
  tab = open_with_coins_out()
  before = tab.screen()
  tab.lose_gpu(missing_for: 3s)
  wait(100ms)
  for key in ["k", "b"] { tab.press(key) }
  for gesture in gestures {
    begin(tab, gesture)
    finish(tab, gesture)
  }

  // This would have the pig over, and shake it.
  start_shaking(tab, 0)
  wait_out_gpu_loss(tab)
  wait(5s)
  expect tab.screen() == before
}

test "a show goes on from where it was when the GPU is lost and found" {
  set_time_limit(12m)
  tab = open_game()
  tab.click("Watch")
  expect becomes_true(30s, () => columns(tab).size() > 1)
  tab.lose_gpu(missing_for: 3s)
  wait_out_gpu_loss(tab)
  expect is_on(tab, "Watch") and totals(tab)[0] < 500
}

test "on a phone, a finger tips the pig, and the labels and buttons fit" {
  set_time_limit(12m)
  tab = open_game()
  tab.resize(390, 844)
  wait(100ms)
  for box in tab.bounding_boxes(css(".speech, .price, .column, .totals, footer button")) {
    expect box.x >= 0.0 and box.x + box.width <= 390.0 and box.y + box.height <= 844.0
  }

  snout = Layout.new(390.0 / 844).to_window(vec2(105, -82)) * vec2(390, 844)
  look(tab)
  expect is_china(tab.color_at(css("canvas"), F64(snout.x), F64(snout.y)))
  tab.finger_down(css("canvas"), 195.0, F64(snout.y))
  tab.finger_move(css("canvas"), 115.0, F64(snout.y))
  wait(1s)
  look(tab)
  expect not is_china(tab.color_at(css("canvas"), F64(snout.x), F64(snout.y)))
}

test "in a small square window, Mute and Help can be reached" {
  set_time_limit(12m)
  tab = open_game()
  tab.resize(500, 520)
  wait(100ms)
  expect fits(tab, "Mute", 500, 520) and fits(tab, "Help", 500, 520)
}

test "on a phone that's held sideways, the help opens at its first line" {
  set_time_limit(12m)
  tab = open_game()
  tab.resize(667, 320)
  tab.click("Help")
  expect fits(tab, css("dialog li:first-child"), 667, 320)
}

test "in a window of any shape, the labels and buttons fit, and the help opens at its top" {
  set_time_limit(12m)
  tab = open_game()
  tab.press("down")
  for width in [320, 400, 480, 560, 650, 970, 1400] {
    for height in [280, 330, 420, 490, 580, 680, 1400] {
      tab.resize(width, height)
      wait(40ms)
      expect fits(tab, css(".speech, .price, .column, .totals, footer button"), width, height)
      tab.press("?")
      expect fits(tab, css("dialog h2"), width, height)
      tab.press("escape")
    }
  }
}

test "in a window of any shape, a show's words are clear of where coins land" {
  set_time_limit(12m)
  tab = open_game()
  tab.press("w")
  for width in [320, 400, 480, 560, 650, 970, 1400] {
    for height in [280, 330, 420, 490, 580, 680, 1400] {
      tab.resize(width, height)
      wait(40ms)
      size = vec2(F32(width), F32(height))
      jar = Layout.new(size.x / size.y).jar()

      // A coin can bounce anywhere along the counter, and goes on to a column and then the jar.
      counter = box_of(vec2(-9999, -30), vec2(9999, 35), size)
      others = tab.bounding_boxes(css(".speech, .price, .column, .totals, footer button"))
      words = tab.bounding_box(css(".hint"))
      expect not words.overlaps(counter) and not others.any(box => words.overlaps(box))
      expect not words.overlaps(box_of(jar - vec2(23, 51), jar + vec2(23, 0), size))
      expect fits(tab, css(".hint"), width, height)
    }
  }
}

test "on a phone that's held sideways, the totals are clear of the bar's top, and of the buttons" {
  set_time_limit(12m)
  tab = open_game()
  for (width, height) in [
    (480, 320), (568, 280), (568, 320), (667, 320), (667, 375), (740, 360), (844, 390), (932, 430),
  ] {
    tab.resize(width, height)
    wait(40ms)

    // The counter's wooden lip is 5 millimeters deep.
    bar = box_of(vec2(-9999, counter_front + 5), vec2(9999, 9999), vec2(F32(width), F32(height)))
    for label in tab.bounding_boxes(css(".totals dt")) {
      expect (width, height, label.y >= bar.y + 2.5) == (width, height, true)
    }

    expect fits(tab, css(".totals dd, footer button"), width, height)
    expect not tab.bounding_box(css(".totals")).overlaps(tab.bounding_box(css("footer .row")))
  }
}

test "in a window of any shape, the words about not saving fit, and hide no others" {
  set_time_limit(12m)
  tab = open_blank_tab()
  tab.set_storage_full(true)
  _ = visit(tab)
  tab.press("w")
  for width in [320, 400, 480, 560, 650, 970, 1400] {
    for height in [280, 330, 420, 490, 580, 680, 1400] {
      tab.resize(width, height)
      wait(40ms)
      words = tab.bounding_box(css(".unsaved"))
      others = tab.bounding_boxes(css(".hint, .speech, .price, .column, .totals, footer button"))
      expect (width, height, others.any(box => words.overlaps(box))) == (width, height, false)
      expect fits(tab, css(".unsaved"), width, height)
    }
  }
}
