// The list of pigs: switching among them, and starting over.
import shading { vec2 }
import test_tabs { BrowserTab, css, wait }
import ../money/breed { Breed }
import ../money/coins { Coins }
import ../progress { having, in_play, in_sale, standing, with_shelves }
import ./helpers/colors { color_at, is_blue, is_china, is_felt, is_gold, look }
import ./helpers/page {
  columns, is_on, listed_stars, open_game, price, reload, speech, start_over, totals,
}
import ./helpers/pointing { drag_to, lift, on_pig, put_down, tap }
import ./helpers/saves { open_with, saved }
import ./helpers/windows { Pixel, Viewport, fits, pixel_of, resize, windows_of_any_shape }

with test_tabs

fn choose(tab: BrowserTab, title: Str) {
  tab.click("Pigs")
  tab.click(css(".tiles button strong", text: title))
  wait(100ms)
}

test "in a new game, P shows that only Pink is open, and what opens the others" {
  set_time_limit(12m)
  tab = open_game()
  tab.press("p")
  expect tab.texts(css(".tiles strong")) == ["Pink", "Blue", "Green", "Gold"]
  expect tab.texts(css(".tiles .count")) == List.filled(4, "0 of 18 stars")
  expect tab.texts(css(".tiles .coins")) == [
    "20×1¢, 10×5¢, 13×10¢, 8×25¢, 2×50¢",
    "20×10¢, 8×25¢, 2×50¢",
    "12×5¢, 14×10¢, 8×25¢, 2×50¢",
    "20×1¢, 10×5¢, 13×10¢, 8×25¢, 2×50¢",
  ]
  expect tab.texts(css(".tiles .state")) == [
    "Playing, with hints.",
    "Locked. It needs Pink’s shelf full with 12 stars.",
    "Locked. It needs Blue’s shelf full with 12 stars.",
    "Locked. It needs Green’s shelf full with 12 stars.",
  ]
  wait(100ms)
  (screen, before) = (tab.screen(), saved(tab))
  tap(tab, Pixel { x: 20.0, y: 20.0 }, within: ".pig-blue")
  wait(100ms)
  expect tab.screen() == screen and saved(tab) == before
}

test "the list gives each pig's own stars, and 12 of them on four toys open nothing" {
  set_time_limit(12m)
  tab = open_with(with_shelves([[3; 6], [3, 2, 2, 2, 2, 2], [3, 3, 3, 3, 0, 0]], current: :blue))
  tab.click("Pigs")
  expect tab.texts(css(".tiles .count")) == [18, 13, 12, 0].map(count => "{count} of 18 stars")
  expect tab.texts(css(".tiles .state")) == [
    "Open, with hints.",
    "Playing, with hints.",
    "Open, without hints.",
    "Locked. It needs Green’s shelf full with 12 stars.",
  ]
}

test "each pig has its own color and price, and Green's child leaves the sum to me" {
  set_time_limit(12m)
  green = in_sale(35, Coins { quarters: 1 }, pig: standing(:green, stars: [2; 6], toy: :duck))
  tab = open_with(having(with_shelves([[2; 6], [2; 6]]), green))
  for (title, words) in [
    ("Blue", "I need exactly 20¢ for the ball."),
    ("Green", "That’s 25¢."),
    ("Gold", "I need exactly 11¢ for the ball."),
    ("Pink", "I need exactly 11¢ for the ball."),
  ] {
    choose(tab, title)
    look(tab)
    snout = color_at(tab, vec2(105, -90))
    seen = [is_china(snout), is_blue(snout), is_felt(snout), is_gold(snout)]
    expect seen == Breed.all.map(breed => breed.title == title)
    expect speech(tab) == words and not tab.is_visible("Your pigs")
  }

  choose(tab, "Green")
  tab.click("Put back a quarter")
  wait(50ms)
  expect speech(tab) == "I need exactly 35¢ for the duck."
}

test "Pink waits in mid sale while I buy a toy with Blue and reload, and remembers its put-back" {
  set_time_limit(12m)
  counter = Coins { pennies: 1, nickels: 1, quarters: 1 }
  pink = in_sale(17, counter, pig: standing(:pink, stars: [2; 6]))
  blue = in_sale(20, Coins { dimes: 3 }, pig: standing(:blue))
  tab = open_with(having(in_play(pink), blue))
  tab.set_frame_rate(20)
  tab.click("Put back a nickel")
  choose(tab, "Blue")
  tab.press("b")
  wait(5s)
  reload(tab)
  wait(10s)
  expect not is_on(tab, "Watch") and totals(tab) == [480, 0, 20, 500]
  expect saved(tab).current == :blue and saved(tab).of(:blue).stars == [2, 0, 0, 0, 0, 0]
  choose(tab, "Pink")
  expect speech(tab) == "Oh no! That’s 9¢ too much."
    and columns(tab) == Coins { pennies: 1, quarters: 1 }
  tab.press("b")
  wait(100ms)
  expect speech(tab) == "That’s 1¢. Just 16¢ more!" and saved(tab).of(:pink).put_backs == 2
}

test "an exact sum that was saved for Blue buys nothing until I switch to Blue" {
  set_time_limit(12m)
  blue = in_sale(20, Coins { dimes: 2 }, pig: standing(:blue))
  tab = open_with(having(with_shelves([[2; 6]]), blue))
  tab.set_frame_rate(20)
  wait(10s)
  expect saved(tab).of(:blue) == blue and listed_stars(tab) == ["12", "0", "0", "0"]
  choose(tab, "Blue")
  expect saved(tab).of(:blue).stars == [3, 0, 0, 0, 0, 0]
  reload(tab)
  expect saved(tab).current == :blue and totals(tab) == [480, 0, 20, 500]
  expect speech(tab).ends_with("for the spinning top.")
}

test "P ends a show, lets go of the pig, and leaves the mouse free to pick it up again" {
  set_time_limit(12m)
  tab = open_game()
  tab.press("w")
  tab.press("p")
  tab.press("escape")
  expect not is_on(tab, "Watch")
  for _ in 0..2 {
    put_down(tab, on_pig)
    drag_to(tab, pixel_of(vec2(66, -84)))
    wait(1s)
    look(tab)
    expect not is_china(color_at(tab, vec2(-46, -14)))
    tab.press("p")
    wait(1500ms)
    lift(tab)
    tab.click("Play")
    look(tab)
    expect is_china(color_at(tab, vec2(-46, -14)))
  }
}

test "a pig that's chosen while the GPU is lost is the one in play" {
  set_time_limit(12m)
  tab = open_with(with_shelves([[2; 6]]))
  tab.lose_gpu(missing_for: 3s)
  wait(100ms)
  choose(tab, "Blue")
  expect saved(tab).current == :blue
}

test "Start over changes nothing if I decline, and if I agree the game is new, and stays so" {
  set_time_limit(12m)
  tab = open_with(with_shelves([[2; 6], [3, 1, 0, 0, 0, 0]], current: :blue))
  smallest = Viewport { width: 320, height: 280 }
  resize(tab, smallest)
  before = tab.stored(:local, "game")
  tab.press("p")
  tab.click("Start over")
  expect fits(tab, css("dialog.confirm, dialog.confirm button"), smallest)
  tab.click("No")
  wait(100ms)
  expect tab.stored(:local, "game") == before and tab.is_visible("4 of 18 stars")
  tab.click("Start over")
  tab.click("Yes, start over")
  wait(100ms)
  asked = price(tab)
  for _ in 0..2 {
    expect speech(tab) == "I need exactly {asked}¢ for the ball." and asked <= 17
    expect tab.is_visible("Drag the pig sideways to tip it, and up and down to shake it.")
    expect saved(tab).current == :pink and totals(tab) == [500, 0, 0, 500]
    expect saved(tab).pigs.all(pig => pig.star_count() == 0) and not tab.is_visible("Your pigs")
    reload(tab)
  }
}

test "Start over clears the old game even if the browser has no room for the new one" {
  set_time_limit(12m)
  tab = open_with(with_shelves([[2; 6]], current: :blue))
  tab.set_storage_full(true)
  start_over(tab)
  tab.set_storage_full(false)
  reload(tab)
  expect saved(tab).current == :pink and saved(tab).of(:pink).star_count() == 0
}

test "in a window of any shape, all four pigs and the buttons show at once" {
  set_time_limit(12m)
  tab = open_game()
  tab.press("p")
  for window in windows_of_any_shape {
    resize(tab, window)
    expect fits(tab, css("dialog, dialog button"), window)
    expect not tab.overflows_horizontally(css("dialog"))
  }
}
