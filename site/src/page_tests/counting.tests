// The columns, the totals and the child's words, as coins come out and go back.
import shading { vec2 }
import test_tabs { BrowserTab, css, wait }
import ../money/bank { savings, with_jar }
import ../money/coins { Coins, sums_of }
import ../progress { Standing, standing }
import ../readout
import ../shop { Toy }
import ./helpers/colors { color_at, is_copper, look }
import ./helpers/page { columns, open_game, price, shake_out, speech, start_shaking, totals }
import ./helpers/saves { open_at }
import ./helpers/windows { stage }

with test_tabs

test "coins that the keys shake out are stacked and counted, and too many can be put back" {
  set_time_limit(12m)
  tab = open_game()
  asked = price(tab)
  expect speech(tab) == "I need exactly {asked}¢ for the ball." and totals(tab) == [500, 0, 0, 500]
  shake_out(tab, 100)
  out = totals(tab)[1]
  expect speech(tab) == "Oh no! That’s {readout.money(out - asked)} too much."
  expect totals(tab) == [500 - out, out, 0, 500]

  // The column of pennies is as high as its label says.
  pennies = tab.texts(css(".column"))[0].cut_text("×").0.to_int() else panic("no penny came out")
  top = stage.column(:penny) + vec2(-5, 2.4 - 4.8 * F32(pennies))
  look(tab)
  expect is_copper(color_at(tab, top)) and not is_copper(color_at(tab, top - vec2(0, 4.8)))

  tab.click("Put back a penny")
  wait(50ms)
  expect totals(tab) == [501 - out, out - 1, 0, 500]
  tab.click("Put back the spare coins")
  wait(50ms)
  expect totals(tab)[1] <= asked and not tab.is_visible("Put back the spare coins")
}

test "the button and the B key both leave the exact price, and it buys the toy" {
  set_time_limit(12m)
  tab = open_game()
  shake_out(tab, 100)
  expect price(tab) == 17
  expect tab.texts(css(".column")) == ["6×1¢", "4×5¢", "2×10¢", "1×25¢", "1×50¢"]
  if each(true, false) { tab.click("Put back the spare coins") } else { tab.press("b") }
  wait(50ms)
  expect tab.texts(css(".column")) == ["2×1¢", "3×5¢", "0×10¢", "0×25¢", "0×50¢"]
  expect speech(tab) == "Exactly 17¢! The ball is mine!" and tab.texts(css(".stars")) == ["★"]
  wait(5s)
  expect totals(tab) == [483, 0, 17, 500]
}

// Checks the child's words against the columns in the same frame, and returns them. `jar` has the
// shop's coins.
fn checked_speech(tab: BrowserTab, toy: Toy, asked: Int, jar: Coins) -> Text {
  (counter, words) = (columns(tab), speech(tab))
  owed = asked - counter.cents()
  if owed == 0 {
    expect words == "Exactly {asked}¢! The {toy.title} is mine!"
  } else if owed < 0 {
    expect words == "Oh no! That’s {readout.money(-owed)} too much."
  } else if sums_of(savings.minus(jar).minus(counter).kinds()).has(owed) {
    hopes = [
      "I need exactly {owed}¢ for the {toy.title}.",
      "That’s {counter.cents()}¢. Just {owed}¢ more!",
    ]
    expect hopes.has(words) or words == "Not that one! Let go!"
  } else {
    expect words == "Oh no! The coins left in the pig can’t make {owed}¢."
    expect tab.is_visible("Put back the spare coins")
  }

  words
}

// Opens a game whose pig has only these coins, and shakes it until the sum is spoiled. It checks
// the child's words in every frame, up to the one that counts the coin that spoils it.
fn shake_until_spoiled(toy: Toy, asked: Int, inside: Coins) -> BrowserTab {
  jar = savings.minus(inside)
  tab = open_at(Standing { ..standing(:pink, toy: toy), bank: with_jar(asked, jar) })
  tab.set_frame_rate(20)
  tab.press("k")
  start_shaking(tab, 0)
  for _ in 0..600 {
    wait(50ms)
    if checked_speech(tab, toy, asked, jar).starts_with("Oh no!") { break }
  }

  expect tab.count(css(".speech.spoiled")) == 1
  tab
}

// Two pennies go with the half dollar, and the third spoils the sum.
test "the page says that the price can't be made in the frame that counts one penny too many" {
  set_time_limit(12m)
  tab = shake_until_spoiled(:boat, 52, Coins { pennies: 20, halves: 1 })
  expect columns(tab) == Coins { pennies: 3 }
  expect speech(tab) == "Oh no! The coins left in the pig can’t make 49¢."
}

test "the page says how much too much there is in the frame that counts a quarter" {
  set_time_limit(12m)
  tab = shake_until_spoiled(:ball, 12, Coins { pennies: 2, dimes: 1, quarters: 8 })
  expect columns(tab).quarters == 1 and speech(tab).ends_with("too much.")
}
