#!/usr/bin/env python3
"""Whatever the browser's minimum font size, each column and toy takes its own taps, and the
columns' labels and the totals can be read."""
import itertools, json, sys

sys.dont_write_bytecode = True
from support.chromium import open_tab, save

# These have a size on each side of the style sheet's thresholds.
WINDOWS = [
    (320, 280), (320, 340), (320, 568), (390, 664), (400, 420), (480, 320), (541, 280), (541, 560),
    (568, 320), (641, 481), (667, 375), (721, 500), (844, 390), (961, 600), (1041, 700),
    (960, 1040), (1400, 900),
]

COINS = [("penny", 19), ("nickel", 22), ("dime", 17.5), ("quarter", 26), ("half", 32)]
TOYS = ["ball", "spinning top", "duck", "sailboat", "rocket", "teddy bear"]

# A font's box has room above and below its letters, which lines may share.
FIND_WORDS = """selector => [...document.querySelectorAll(selector)].flatMap(element => {
  const range = new Range()
  range.selectNodeContents(element)
  return [...range.getClientRects()].map(({left, top, right, bottom, height}) =>
    [element.textContent, left, top + height * 0.2, right, bottom - height * 0.2])
})"""

FIND_BUTTONS = """points => points.map(([x, y]) =>
  document.elementFromPoint(x, y).closest('button')?.ariaLabel ?? null)"""


def column_x(place):
    return place * 37 - 124


def expect_a_click_on_the_nickels_to_buy_the_ball(tab):
    tab.load(save(16, {"pennies": 1, "nickels": 2, "dimes": 1}))
    tab.click(*tab.shop_place(column_x(1), 4))
    words = tab.run("document.querySelector('[role=status]').textContent")
    assert words == "Exactly 16¢! The ball is mine!", words


def expect_button(tab, name, places):
    points = [tab.shop_place(x, y) for x, y in places]
    found = tab.run(f"({FIND_BUTTONS})({json.dumps(points)})")
    assert set(found) == {name}, f"taps for {name!r} go to {found}"


def expect_columns_to_take_their_taps(tab):
    for place, (name, width) in enumerate(COINS):
        across = [column_x(place) + side * width / 2 for side in (-1, 0, 1)]
        expect_button(tab, f"Put back a {name}", itertools.product(across, (0, 8, 26)))


def expect_toys_to_take_their_taps(tab):
    for place, name in enumerate(TOYS):
        across = [place * 38 - 122 + side * 16 for side in (-1, 0, 1)]
        expect_button(tab, f"Try the {name} again", itertools.product(across, (-246, -215, -198)))


def overlap(one, other):
    return one[1] < other[3] and other[1] < one[3] and one[2] < other[4] and other[2] < one[4]


def expect_figures_to_be_clear(tab, width, height):
    figures = tab.run(f"({FIND_WORDS})('.column span, .totals dt, .totals dd')")
    others = tab.run(f"({FIND_WORDS})('.price *, .hint, .speech *, footer button')")
    assert len(figures) == 5 + 8, figures
    for place, figure in enumerate(figures):
        text, left, top, right, bottom = figure
        assert 0 <= left and right <= width and 0 <= top and bottom <= height, f"{text} is cut off"
        for other in figures[:place] + others:
            assert not overlap(figure, other), f"{text} runs into {other[0]}"


# The first has the longest labels and totals. The second has a full shelf, and a newcomer's hint.
CROWDED = save(16, {"pennies": 20, "nickels": 10, "dimes": 10, "quarters": 1, "halves": 1}, {"quarters": 4})
FULL_SHELF = save(16, stars=[2] * 6, has_played=False)

for minimum, phone in [(20, (390, 664)), (12, (320, 280)), (0, (390, 664))]:
    with open_tab(minimum_font_size=minimum) as tab:
        for game, expect_taps in [
            (CROWDED, expect_columns_to_take_their_taps),
            (FULL_SHELF, expect_toys_to_take_their_taps),
        ]:
            tab.load(game)
            for window in WINDOWS:
                print(f"a minimum of {minimum}, in {window}")
                tab.resize(*window)
                expect_taps(tab)
                expect_figures_to_be_clear(tab, *window)

        tab.resize(*phone)
        expect_a_click_on_the_nickels_to_buy_the_ball(tab)
