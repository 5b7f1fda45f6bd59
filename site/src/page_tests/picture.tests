// What the picture shows.
import shading { vec2 }
import test_tabs { BrowserTab, TestColor, becomes_true, wait }
import ../art/confetti
import ../money/coins { Coins, sums_of }
import ../shop { Toy }
import ./helpers/colors {
  color_at, colors_along, is_blue, is_bright, is_china, is_copper, is_felt, is_gap, is_gold,
  is_halo, is_red, is_skin, is_wall, is_wood, look, on_red_gore, shows_toy,
}
import ./helpers/page { columns, open_game, price, shake_out, speech, start_shaking, totals }
import ./helpers/pointing { lift }
import ./helpers/windows { stage }

with test_tabs

test "the shop has a child, a ball for sale, a gap for it on the shelf, and an empty tray" {
  set_time_limit(12m)
  tab = open_game()
  wait(1s)
  look(tab)
  expect is_wall(color_at(tab, vec2(-150, -100)))
  expect is_wood(color_at(tab, stage.shelf() + vec2(0, 3.5)))
  expect is_wood(color_at(tab, vec2(-140, 25)))
  expect is_red(color_at(tab, stage.toy_stand() + on_red_gore))
  expect color_at(tab, stage.on_shelf(:ball) + on_red_gore * 0.48).r < 40
  expect is_felt(color_at(tab, stage.column(:dime) - vec2(0, 4)))
  expect is_skin(color_at(tab, stage.child() + vec2(0, -56)))
}

test "the pig stands on the counter, with coins of several metals in the bottom of its belly" {
  set_time_limit(12m)
  tab = open_game()
  wait(1s)
  look(tab)
  expect is_china(color_at(tab, vec2(105, -82))) and is_china(color_at(tab, vec2(-46, -14)))
  heap = colors_along(tab, vec2(-30, -75), vec2(-20, -35), 16)
    + colors_along(tab, vec2(30, -75), vec2(10, -35), 16)
  expect heap.any(is_copper) and heap.any(is_gold) and heap.any(is_blue)
  above = colors_along(tab, vec2(-10, -125), vec2(30, -125), 5)
  expect above.all(color => color.r < 130 and not is_wall(color))
}

// Taps the columns until only these coins are left.
fn leave_on_counter(tab: BrowserTab, kept: Coins) {
  for kind in columns(tab).minus(kept).kinds() {
    tab.click("Put back a {kind.name}")
    wait(50ms)
  }

  expect columns(tab) == kept
}

// Most coins lie flat, so this looks down through them.
fn colors_of_heap(tab: BrowserTab) -> List<TestColor> {
  [F32(-45), -30, -15, 0, 15, 30, 45].flat_map(
    x => colors_along(tab, vec2(x, -84), vec2(x, -36), 40)
  )
}

fn is_red_under_slot(tab: BrowserTab) -> Bool {
  colors_along(tab, vec2(-8, -132), vec2(8, -132), 17).any(is_red)
}

// A coin that's put back changes the sum at once, and takes a while to reach the pig. So the same
// heap can be seen before and after.
test "with 5¢ to find, nickels glow, quarters dim, and one in the slot turns red" {
  set_time_limit(12m)
  tab = open_game()
  shake_out(tab, 100)
  leave_on_counter(tab, Coins { pennies: 2, dimes: 1, quarters: 1 })
  tab.press("k")
  wait(5s)
  look(tab)
  before = colors_of_heap(tab)
  expect not is_red_under_slot(tab)
  tab.click("Put back a quarter")
  look(tab)
  expect speech(tab) == "That’s 12¢. Just 5¢ more!"
  after = colors_of_heap(tab)
  places = List.filled_by(before.size, place => place)

  dimmed = places.filter(place => after[place].g < before[place].g - 25)
  expect dimmed.count(place => is_gold(before[place])) >= 5
  expect not dimmed.any(place => is_copper(before[place]) or is_blue(before[place]))

  // The glow fills the gaps beside the nickels, which are blue.
  lit = places.filter(place => is_gap(before[place]) and is_halo(after[place]))
  by_nickels =
    lit.count(place => before[max(place - 3, 0)..min(place + 4, before.size)].any(is_blue))
  expect by_nickels >= 5 and by_nickels * 2 > lit.size
  expect places.any(place => is_gap(before[place]) and is_gap(after[place]))

  wait(510ms)
  look(tab)
  expect is_red_under_slot(tab)
}

test "an exact sum puts the toy and its stars on the shelf, and the coins in the jar" {
  set_time_limit(12m)
  tab = open_game()
  asked = price(tab)
  tab.set_frame_rate(20)
  tab.click("Watch")

  // This looks at every frame, so that it knows how old the confetti is.
  for _ in 0..6000 {
    if speech(tab).starts_with("Exactly") { break }
    wait(50ms)
  }

  expect speech(tab) == "Exactly {asked}¢! The ball is mine!"
  wait(500ms)
  look(tab)
  expect is_gold(color_at(tab, stage.child() + vec2(-44, -32)))

  // Only confetti is bright on the wall above the toy. Slow motion may have held it back a little.
  wait(1s)
  look(tab)
  scraps =
    [F32(1.5), 1.55, 1.6].flat_map(age => confetti.burst(stage.toy_stand() - vec2(0, 20), age))
  places = scraps.map(scrap => scrap.quad.center)
  over_toy = places.filter(at => at.x > 385 and at.x < 440 and -185 < at.y < -125)
  expect over_toy.any(at => is_bright(color_at(tab, at)))
  expect becomes_true(5s, () => speech(tab).starts_with("I need"))
  wait(600ms)
  expect totals(tab) == [500 - asked, 0, asked, 500]
  expect speech(tab) == "I need exactly {price(tab)}¢ for the spinning top."
  look(tab)
  expect is_red(color_at(tab, stage.on_shelf(:ball) + on_red_gore * 0.48))
  expect is_gold(color_at(tab, stage.on_shelf(:ball) + vec2(-10.5, 14)))
  expect is_blue(color_at(tab, stage.toy_stand() + vec2(0, -14)))
  expect is_bright(color_at(tab, stage.jar() + vec2(-12.5, -3.3)))
  expect not is_bright(color_at(tab, stage.jar() + vec2(-12.5, -30)))
}

fn stop_shaking(tab: BrowserTab) {
  tab.key_up("up")
  lift(tab)
  wait(1s)
}

fn is_exact(tab: BrowserTab) -> Bool { speech(tab).starts_with("Exactly") }

// Shakes until the counter has enough, puts back the spare coins, and waits for the next price. It
// stops early if the exact sum falls out by itself, or it would go on to spoil the next toy's.
fn buy_toy(tab: BrowserTab, asked: Int) {
  for round in 0..40 {
    if is_exact(tab) or sums_of(columns(tab).kinds()).has(asked) { break }
    start_shaking(tab, round)
    for _ in 0..4 {
      if not is_exact(tab) { wait(1s) }
    }

    stop_shaking(tab)
  }

  tab.press("b")
  wait(100ms)
  expect is_exact(tab)
  expect becomes_true(30s, () => speech(tab).starts_with("I need"))
}

test "each of the six toys is seen on the box, and then in its place on the shelf" {
  set_time_limit(20m)
  tab = open_game()
  tab.set_frame_rate(20)
  tab.press("k")
  for sales in 0..=6 {
    (toy, asked) = (Toy.all[sales % 6], price(tab))
    wait(1s)
    expect speech(tab) == "I need exactly {asked}¢ for the {toy.title}."
    look(tab)
    expect Toy.all.filter(any_toy => shows_toy(tab, any_toy, stage.toy_stand(), 1)) == [toy]
    shelved = Toy.all.filter(any_toy => shows_toy(tab, any_toy, stage.on_shelf(any_toy), 0.48))
    expect shelved == Toy.all[..sales]
    if sales < 6 { buy_toy(tab, asked) }
  }
}
