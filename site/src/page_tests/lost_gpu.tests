// A browser that has no GPU, or takes it away for a while.
import shading { vec2 }
import test_tabs { becomes_true, open_tab, wait }
import ./helpers/colors { color_at, is_bone, is_china, look }
import ./helpers/page {
  columns, is_on, open_game, open_with_coins_out, start_shaking, totals, wait_for_gpu,
  wait_out_gpu_loss,
}
import ./helpers/pointing { begin, finish, gestures }

with test_tabs

test "a browser with no GPU is told so" {
  tab = open_tab("/")
  wait(100ms)
  expect tab.is_visible("This page needs WebGPU.")
}

test "the game goes on from where it was when the GPU is lost and found" {
  set_time_limit(12m)
  tab = open_game()
  tab.click("Knife")
  wait(1500ms)
  tab.lose_gpu(missing_for: 3s)
  wait(2500ms)
  expect tab.is_visible("This page needs WebGPU.")
  wait_for_gpu(tab)
  look(tab)
  expect is_china(color_at(tab, vec2(105, -82))) and is_bone(color_at(tab, vec2(5.6, -183)))
}

test "a tap on a column that does nothing while the GPU is lost doesn't cost a star later" {
  set_time_limit(12m)
  tab = open_with_coins_out()
  before = columns(tab)
  tab.lose_gpu(missing_for: 3s)
  wait(100ms)
  tab.click("Put back a {before.kinds()[0].name}")
  wait(100ms)
  expect columns(tab) == before
  wait_out_gpu_loss(tab)
  expect columns(tab) == before
}

test "nothing that's done while the GPU is lost is played when it's found" {
  set_time_limit(12m)
  tab = open_with_coins_out()
  before = tab.screen()
  tab.lose_gpu(missing_for: 3s)
  wait(100ms)
  for key in ["k", "b"] { tab.press(key) }
  for gesture in gestures {
    begin(tab, gesture)
    finish(tab, gesture)
  }

  // This would have the pig over, and shake it.
  start_shaking(tab, 0)
  wait_out_gpu_loss(tab)
  wait(5s)
  expect tab.screen() == before
}

test "a show goes on from where it was when the GPU is lost and found" {
  set_time_limit(12m)
  tab = open_game()
  tab.click("Watch")
  expect becomes_true(30s, () => columns(tab).size() > 1)
  tab.lose_gpu(missing_for: 3s)
  wait_out_gpu_loss(tab)
  expect is_on(tab, "Watch") and totals(tab)[0] < 500
}
