// Moving the pig and the knife, by the mouse, a finger or the keys.
import shading { vec2 }
import test_tabs { BrowserTab, css, wait }
import ./helpers/colors {
  color_at, colors_along, is_bone, is_china, is_copper, is_steel, is_wood, look,
}
import ./helpers/page { is_on, open_game, wait_out_gpu_loss }
import ./helpers/pointing { Pointer, drag_to, lift, on_pig, put_down, tap }
import ./helpers/windows { Pixel, Viewport, fits, pixel_of, resize }

with test_tabs

test "a drag lifts the pig and tips it onto its snout, and letting go stands it up" {
  set_time_limit(12m)
  tab = open_game()
  put_down(tab, on_pig)
  drag_to(tab, pixel_of(vec2(66, -84)))
  wait(1500ms)
  look(tab)
  expect is_china(color_at(tab, vec2(9, -45))) and is_wood(color_at(tab, vec2(-46, -14)))

  // The coins have slid toward the snout, and left the end by the tail empty.
  expect colors_along(tab, vec2(0, -130), vec2(20, -90), 16).any(is_copper)
  expect not colors_along(tab, vec2(0, -210), vec2(20, -175), 8).any(is_copper)
  lift(tab)
  wait(1500ms)
  look(tab)
  expect is_china(color_at(tab, vec2(-46, -14)))
}

test "a finger that rolls from ← to → tips the pig onto its snout" {
  set_time_limit(12m)
  tab = open_game()
  tab.key_down("left")
  tab.key_down("right")
  tab.key_up("left")
  wait(714ms)
  tab.key_up("right")
  wait(1s)
  look(tab)
  expect is_china(color_at(tab, vec2(9, -45))) and is_wood(color_at(tab, vec2(-46, -14)))
}

test "on a phone, a finger tips the pig, and the labels and buttons fit" {
  set_time_limit(12m)
  tab = open_game()
  phone = Viewport { width: 390, height: 844 }
  resize(tab, phone)
  expect fits(tab, css(".speech, .price, .column, .totals, footer button"), phone)
  snout = vec2(105, -82)
  look(tab)
  expect is_china(color_at(tab, snout, window: phone))
  middle = pixel_of(vec2(0, snout.y), window: phone)
  put_down(tab, middle, pointer: :finger)
  drag_to(tab, Pixel { ..middle, x: middle.x - 80.0 }, pointer: :finger)
  wait(1s)
  look(tab)
  expect not is_china(color_at(tab, snout, window: phone))
}

// ## The knife

// The knife's handle, when it's on the counter and when it's in a pig that's standing.
const lying_handle = vec2(17, 30)
const poked_handle = vec2(5.6, -183)

test "a tap takes the knife from the counter and pokes it through the slot" {
  set_time_limit(12m)
  tab = open_game()
  in_belly = vec2(5.6, -115)
  look(tab)
  expect is_bone(color_at(tab, lying_handle)) and not is_steel(color_at(tab, in_belly))
  tap(tab, pixel_of(lying_handle))
  wait(1500ms)
  look(tab)
  expect is_wood(color_at(tab, lying_handle)) and not is_bone(color_at(tab, lying_handle))
  expect is_bone(color_at(tab, poked_handle)) and is_steel(color_at(tab, in_belly))

  // The blade has turned edge on, so it leaves room for a coin.
  expect not is_steel(color_at(tab, in_belly - vec2(3.5, 0)))
}

test "a touch on the knife that's canceled leaves it out" {
  set_time_limit(12m)
  tab = open_game()
  put_down(tab, pixel_of(lying_handle), pointer: :finger)
  tab.cancel_touch()
  wait(100ms)
  expect not is_on(tab, "Knife")
}

// Every way that a hold can end. Only a finger's can be canceled.
type Ending = lifted | canceled | blurred | gpu_lost | down_key | help_key | pigs_key | watch_key

fn end_hold(tab: BrowserTab, ending: Ending, pointer: Pointer) {
  match ending {
    :lifted => {}
    :canceled => return tab.cancel_touch()
    :blurred => {
      tab.hide()
      tab.show()
    }
    :gpu_lost => {
      tab.lose_gpu(missing_for: 3s)
      wait_out_gpu_loss(tab)
    }
    :down_key => tab.press("down")
    :help_key => for key in ["?", "escape"] { tab.press(key) }
    :pigs_key => for key in ["p", "escape"] { tab.press(key) }
    :watch_key => for key in ["w", "w"] { tab.press(key) }
  }

  wait(100ms)
  lift(tab, pointer: pointer)
}

test "a hold on the knife is a tap if it's lifted, and not if it ends in any other way" {
  set_time_limit(12m)
  tab = open_game()
  (pointer, was_in) = (each(Pointer.all), each(false, true))
  for ending in Ending.all {
    if ending == :canceled and pointer != :finger { continue }
    if is_on(tab, "Knife") != was_in { tab.press("k") }
    wait(1500ms)
    handle = if was_in { poked_handle } else { lying_handle }
    put_down(tab, pixel_of(handle), pointer: pointer)
    wait(100ms)
    end_hold(tab, ending, pointer)
    wait(100ms)
    expect (ending, is_on(tab, "Knife") != was_in) == (ending, ending == :lifted)
  }
}
