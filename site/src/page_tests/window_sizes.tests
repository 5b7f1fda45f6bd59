// The words and buttons fit windows of all shapes. A dialog's own file tests that it fits.
import shading { vec2 }
import test_tabs { css, open_blank_tab, wait }
import ../layout { Layout, counter_front }
import ./helpers/page { open_game, visit }
import ./helpers/windows { box_of, fits }

with test_tabs

test "in a small square window, Mute and Help can be reached" {
  set_time_limit(12m)
  tab = open_game()
  tab.resize(500, 520)
  wait(100ms)
  expect fits(tab, "Mute", 500, 520) and fits(tab, "Help", 500, 520)
}

test "on a phone that's held sideways, the help opens at its first line" {
  set_time_limit(12m)
  tab = open_game()
  tab.resize(667, 320)
  tab.click("Help")
  expect fits(tab, css("dialog li:first-child"), 667, 320)
}

test "in a window of any shape, the labels and buttons fit, and the help opens at its top" {
  set_time_limit(12m)
  tab = open_game()
  tab.press("down")
  for width in [320, 400, 480, 560, 650, 970, 1400] {
    for height in [280, 330, 420, 490, 580, 680, 1400] {
      tab.resize(width, height)
      wait(40ms)
      expect fits(tab, css(".speech, .price, .column, .totals, footer button"), width, height)
      tab.press("?")
      expect fits(tab, css("dialog h2"), width, height)
      tab.press("escape")
    }
  }
}

test "in a window of any shape, a show's words are clear of where coins land" {
  set_time_limit(12m)
  tab = open_game()
  tab.press("w")
  for width in [320, 400, 480, 560, 650, 970, 1400] {
    for height in [280, 330, 420, 490, 580, 680, 1400] {
      tab.resize(width, height)
      wait(40ms)
      size = vec2(F32(width), F32(height))
      jar = Layout.new(size.x / size.y).jar()

      // A coin can bounce anywhere along the counter, and goes on to a column and then the jar.
      counter = box_of(vec2(-9999, -30), vec2(9999, 35), size)
      others = tab.bounding_boxes(css(".speech, .price, .column, .totals, footer button"))
      words = tab.bounding_box(css(".hint"))
      expect not words.overlaps(counter) and not others.any(box => words.overlaps(box))
      expect not words.overlaps(box_of(jar - vec2(23, 51), jar + vec2(23, 0), size))
      expect fits(tab, css(".hint"), width, height)
    }
  }
}

test "on a phone that's held sideways, the totals are clear of the bar's top, and of the buttons" {
  set_time_limit(12m)
  tab = open_game()
  for (width, height) in [
    (480, 320), (568, 280), (568, 320), (667, 320), (667, 375), (740, 360), (844, 390), (932, 430),
  ] {
    tab.resize(width, height)
    wait(40ms)

    // The counter's wooden lip is 5 millimeters deep.
    bar = box_of(vec2(-9999, counter_front + 5), vec2(9999, 9999), vec2(F32(width), F32(height)))
    for label in tab.bounding_boxes(css(".totals dt")) {
      expect (width, height, label.y >= bar.y + 2.5) == (width, height, true)
    }

    expect fits(tab, css(".totals dd, footer button"), width, height)
    expect not tab.bounding_box(css(".totals")).overlaps(tab.bounding_box(css("footer .row")))
  }
}

test "in a window of any shape, the words about not saving fit, and hide no others" {
  set_time_limit(12m)
  tab = open_blank_tab()
  tab.set_storage_full(true)
  _ = visit(tab)
  tab.press("w")
  for width in [320, 400, 480, 560, 650, 970, 1400] {
    for height in [280, 330, 420, 490, 580, 680, 1400] {
      tab.resize(width, height)
      wait(40ms)
      words = tab.bounding_box(css(".unsaved"))
      others = tab.bounding_boxes(css(".hint, .speech, .price, .column, .totals, footer button"))
      expect (width, height, others.any(box => words.overlaps(box))) == (width, height, false)
      expect fits(tab, css(".unsaved"), width, height)
    }
  }
}
