// The words and buttons fit windows of all shapes. A dialog's own file tests that it fits.
import shading { vec2 }
import test_tabs { css, open_blank_tab }
import ../layout { counter_front }
import ./helpers/page { open_game, visit }
import ./helpers/windows { Viewport, box_of, fits, layout_in, resize, windows_of_any_shape }

with test_tabs

test "in a small square window, Mute and Help can be reached" {
  set_time_limit(12m)
  tab = open_game()
  window = Viewport { width: 500, height: 520 }
  resize(tab, window)
  expect fits(tab, "Mute", window) and fits(tab, "Help", window)
}

test "on a phone that's held sideways, the help opens at its first line" {
  set_time_limit(12m)
  tab = open_game()
  window = Viewport { width: 667, height: 320 }
  resize(tab, window)
  tab.click("Help")
  expect fits(tab, css("dialog li:first-child"), window)
}

test "in a window of any shape, the labels and buttons fit, and the help opens at its top" {
  set_time_limit(12m)
  tab = open_game()
  tab.press("down")
  for window in windows_of_any_shape {
    resize(tab, window)
    expect fits(tab, css(".speech, .price, .column, .totals, footer button"), window)
    tab.press("?")
    expect fits(tab, css("dialog h2"), window)
    tab.press("escape")
  }
}

test "in a window of any shape, a show's words are clear of where coins land" {
  set_time_limit(12m)
  tab = open_game()
  tab.press("w")
  for window in windows_of_any_shape {
    resize(tab, window)
    jar = layout_in(window).jar()

    // A coin can bounce anywhere along the counter, and goes on to a column and then the jar.
    counter = box_of(vec2(-9999, -30), vec2(9999, 35), window)
    others = tab.bounding_boxes(css(".speech, .price, .column, .totals, footer button"))
    words = tab.bounding_box(css(".hint"))
    expect not words.overlaps(counter) and not others.any(box => words.overlaps(box))
    expect not words.overlaps(box_of(jar - vec2(23, 51), jar + vec2(23, 0), window))
    expect fits(tab, css(".hint"), window)
  }
}

test "on a phone that's held sideways, the totals are clear of the bar's top, and of the buttons" {
  set_time_limit(12m)
  tab = open_game()
  for (width, height) in [
    (480, 320), (568, 280), (568, 320), (667, 320), (667, 375), (740, 360), (844, 390), (932, 430),
  ] {
    window = Viewport { width, height }
    resize(tab, window)

    // The counter's wooden lip is 5 millimeters deep.
    bar = box_of(vec2(-9999, counter_front + 5), vec2(9999, 9999), window)
    for label in tab.bounding_boxes(css(".totals dt")) {
      expect (window, label.y >= bar.y + 2.5) == (window, true)
    }

    expect fits(tab, css(".totals dd, footer button"), window)
    expect not tab.bounding_box(css(".totals")).overlaps(tab.bounding_box(css("footer .row")))
  }
}

test "in a window of any shape, the words about not saving fit, and hide no others" {
  set_time_limit(12m)
  tab = open_blank_tab()
  tab.set_storage_full(true)
  _ = visit(tab)
  tab.press("w")
  for window in windows_of_any_shape {
    resize(tab, window)
    words = tab.bounding_box(css(".unsaved"))
    others = tab.bounding_boxes(css(".hint, .speech, .price, .column, .totals, footer button"))
    expect (window, others.any(box => words.overlaps(box))) == (window, false)
    expect fits(tab, css(".unsaved"), window)
  }
}
