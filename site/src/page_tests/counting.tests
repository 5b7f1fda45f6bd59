// The columns, the totals and the child's words, as coins come out and go back.
import shading { vec2 }
import test_tabs { BrowserTab, css, wait }
import ../money/bank { savings }
import ../money/coins { Coins, sums_of }
import ../readout
import ../shop { Toy }
import ./helpers/colors { color_at, is_copper, look }
import ./helpers/page {
  buy_toy, columns, leave_on_counter, open_game, price, shake_out, speech, start_shaking,
  stop_shaking, totals,
}
import ./helpers/windows { stage }

with test_tabs

test "coins that the keys shake out are stacked and counted, and too many can be put back" {
  set_time_limit(12m)
  tab = open_game()
  asked = price(tab)
  expect speech(tab) == "I need exactly {asked}¢ for the ball." and totals(tab) == [500, 0, 0, 500]
  shake_out(tab, 100)
  out = totals(tab)[1]
  expect speech(tab) == "Oh no! That’s {readout.money(out - asked)} too much."
  expect totals(tab) == [500 - out, out, 0, 500]

  // The column of pennies is as high as its label says.
  pennies = tab.texts(css(".column"))[0].cut_text("×").0.to_int() else panic("no penny came out")
  top = stage.column(:penny) + vec2(-5, 2.4 - 4.8 * F32(pennies))
  look(tab)
  expect is_copper(color_at(tab, top)) and not is_copper(color_at(tab, top - vec2(0, 4.8)))

  tab.click("Put back a penny")
  wait(50ms)
  expect totals(tab) == [501 - out, out - 1, 0, 500]
  tab.click("Put back the spare coins")
  wait(50ms)
  expect totals(tab)[1] <= asked and not tab.is_visible("Put back the spare coins")
}

test "the button and the B key both leave the exact price, and it buys the toy" {
  set_time_limit(12m)
  tab = open_game()
  shake_out(tab, 100)
  expect price(tab) == 17
  expect tab.texts(css(".column")) == ["6×1¢", "4×5¢", "2×10¢", "1×25¢", "1×50¢"]
  if each(true, false) { tab.click("Put back the spare coins") } else { tab.press("b") }
  wait(50ms)
  expect tab.texts(css(".column")) == ["2×1¢", "3×5¢", "0×10¢", "0×25¢", "0×50¢"]
  expect speech(tab) == "Exactly 17¢! The ball is mine!" and tab.texts(css(".stars")) == ["★"]
  wait(5s)
  expect totals(tab) == [483, 0, 17, 500]
}

// Checks the child's words against the columns in the same frame, and returns them. `jar` has the
// coins that the test has seen go to the shop.
fn checked_speech(tab: BrowserTab, toy: Toy, asked: Int, jar: Coins) -> Text {
  (counter, words) = (columns(tab), speech(tab))
  owed = asked - counter.cents()
  if owed == 0 {
    expect words == "Exactly {asked}¢! The {toy.title} is mine!"
  } else if owed < 0 {
    expect words == "Oh no! That’s {readout.money(-owed)} too much."
  } else if sums_of(savings.minus(jar).minus(counter).kinds()).has(owed) {
    hopes = [
      "I need exactly {owed}¢ for the {toy.title}.",
      "That’s {counter.cents()}¢. Just {owed}¢ more!",
    ]
    expect hopes.has(words) or words == "Not that one! Let go!"
  } else {
    expect words == "Oh no! The coins left in the pig can’t make {owed}¢."
    expect tab.is_visible("Put back the spare coins")
  }

  words
}

test "the page says that the price can't be made in the frame that counts one penny too many" {
  set_time_limit(40m)
  tab = open_game()
  tab.set_frame_rate(20)
  tab.press("k")
  buy_toy(tab, counter => counter.pennies >= 17)
  expect totals(tab) == [483, 0, 17, 500] and price(tab) == 22

  // Three pennies are left, and the third spoils the sum. Other coins go back until it comes out.
  jar = Coins { pennies: 17 }
  for round in 0..100 {
    start_shaking(tab, round)
    for _ in 0..100 {
      wait(50ms)
      words = checked_speech(tab, :top, 22, jar)
      if words.contains("can’t make") {
        expect columns(tab).pennies == 3 and tab.count(css(".speech.spoiled")) == 1
        return
      }

      // From here a nickel and a dime, which can slide out side by side, could buy the toy.
      if columns(tab).cents() >= 7 { break }
    }

    stop_shaking(tab)
    leave_on_counter(tab, Coins { pennies: min(columns(tab).pennies, 2) })
    wait(1s)
  }

  panic("the third penny never came out")
}
