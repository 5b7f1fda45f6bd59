// Opens the game in a tab, reads its words and figures, and plays it.
import shading { vec2 }
import test_tabs { BrowserTab, becomes_true, css, open_blank_tab, role, wait }
import ../../money/coins { Coins, Kind }
import ./pointing { drag_to, put_down }
import ./windows { pixel_of, usual_window }

// Drawing is slow without a real GPU, so it's off until a test calls `look`.
pub fn open_game() -> BrowserTab { visit(open_blank_tab()) }

pub fn visit(tab: BrowserTab) -> BrowserTab {
  tab.add_gpu()
  tab.resize(usual_window.width, usual_window.height)
  tab.set_gpu_drawing(false)
  tab.visit("/")
  wait(100ms)
  wait_for_gpu(tab)
  tab
}

// A busy machine can be slow to start the GPU. The buttons only show once it has.
pub fn wait_for_gpu(tab: BrowserTab) { expect becomes_true(2m, () => tab.is_visible("Knife")) }

pub fn wait_out_gpu_loss(tab: BrowserTab) {
  wait(2500ms)
  wait_for_gpu(tab)
  wait(1s)
}

pub fn reload(tab: BrowserTab) {
  tab.reload()
  wait(100ms)
  wait_for_gpu(tab)
  wait(100ms)
}

// ## Reading

pub fn speech(tab: BrowserTab) -> Text { tab.texts(role(:status)).join("") }

fn cents_in(text: Str) -> Int {
  text.replace("$", "").replace(".", "").replace("¢", "").to_int() else panic("{text} isn't money")
}

// The figures for the pig, the counter, the jar and the total.
pub fn totals(tab: BrowserTab) -> List<Int> {
  tab.texts(css(".totals dd")).map(text => cents_in(text))
}

pub fn price(tab: BrowserTab) -> Int { cents_in(tab.texts(css(".price strong"))[0]) }

// The coins on the counter, by the columns' labels.
pub fn columns(tab: BrowserTab) -> Coins {
  var found = Coins {}
  for place, label in tab.texts(css(".column")) {
    if label.cut_text("×") is (count, some(_)) { found.of(Kind.all[place]) = u8(cents_in(count)) }
  }

  found
}

// All that the page says of the coins.
pub fn figures(tab: BrowserTab) -> List<Text> {
  tab.texts(css(".speech, .price, .column, .totals"))
}

pub fn is_on(tab: BrowserTab, button: Str) -> Bool {
  tab.attribute(button, "aria-pressed") == "true"
}

// ## Playing

// Shakes the pig by the keys until the counter has more than this many cents.
pub fn shake_out(tab: BrowserTab, cents: Int) {
  tab.press("k")
  tab.key_down("right")
  wait(1250ms)
  tab.key_up("right")
  tab.key_down("up")
  expect becomes_true(60s, () => totals(tab)[1] > cents)
  tab.key_up("up")
  tab.press("down")
  wait(3s)
}

// The player has shaken out more than the price, so a tap on a column or B would put coins back.
pub fn open_with_coins_out() -> BrowserTab {
  tab = open_game()
  shake_out(tab, price(tab))
  tab
}

// Holds the pig upside down and shakes it, leaning to one side or the other by turns.
pub fn start_shaking(tab: BrowserTab, round: Int) {
  put_down(tab, pixel_of(vec2(-40, -84)))
  drag_to(tab, pixel_of(vec2(if round % 2 == 0 { 76 } else { 110 }, -84)))
  tab.key_down("up")
}

// ## The list of pigs

// The stars that the list of pigs gives for each.
pub fn listed_stars(tab: BrowserTab) -> List<Text> {
  tab.press("p")
  wait(50ms)
  found = tab.texts(css(".tiles .count")).map(count => Text(count.cut(' ').0))
  tab.press("escape")
  found
}

pub fn start_over(tab: BrowserTab) {
  tab.press("p")
  tab.click("Start over")
  tab.click("Yes, start over")
  wait(100ms)
}
