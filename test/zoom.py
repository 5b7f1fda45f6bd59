#!/usr/bin/env python3
"""A phone that has zoomed in on a dialog can always get the whole game back."""
import sys

sys.dont_write_bytecode = True
from support.chromium import open_tab, save

WIDTH, HEIGHT = 390, 664


def zoom(tab):
    return tab.run("visualViewport.scale")


def pinch(tab, y, start, end):
    """Two fingers, `y` pixels down the screen, go from `start` on each side of its middle to `end`."""

    # Chromium takes a finger's place in the page's pixels, which grow with the zoom.
    def fingers(reach):
        scale = zoom(tab)
        return [((WIDTH / 2 + side * reach) / scale, y / scale) for side in (-1, 1)]

    tab.touch("touchStart", *fingers(start))
    for step in range(1, 13):
        tab.touch("touchMove", *fingers(start + (end - start) * step / 12))
    tab.touch("touchEnd")
    tab.frames()


def press(tab, selector):
    tab.run(f"document.querySelector({selector!r}).click()")
    tab.frames()


def zoom_in_on_dialog(tab):
    pinch(tab, HEIGHT / 2, 30, 130)
    assert zoom(tab) > 1.5, f"a dialog only zooms to {zoom(tab)}"


def expect_a_pinch_to_undo_it(tab, y=HEIGHT / 2):
    assert not tab.boxes("dialog[open]")
    pinch(tab, y, 190, 20)
    assert zoom(tab) == 1, f"a pinch at {y} left the game zoomed to {zoom(tab)}"


def expect_a_second_finger_to_leave_a_drag_alone(tab):
    tab.run("window.cancels = 0; addEventListener('pointercancel', () => cancels++)")
    x, y = tab.place(0, -84)
    tab.touch("touchStart", (x, y), (x, y - 60))
    for step in range(1, 9):
        tab.touch("touchMove", (x + step * 2, y), (x, y - 60 - step * 20))
    tab.touch("touchEnd")
    assert (zoom(tab), tab.run("cancels")) == (1, 0)


PIGS, HELP = "footer button:nth-child(2)", "footer [aria-label=Help]"

# What opens each dialog, and what closes it. The news is open as the game loads.
DIALOGS = [
    ([], [".news button"]),
    ([PIGS], [".pig-pink"]),
    ([HELP], ["dialog > button"]),
    ([PIGS, ".pigs .row button"], [".confirm .danger"]),
]

with open_tab() as tab:
    tab.resize(WIDTH, HEIGHT, is_phone=True)
    tab.load(save(16, {"pennies": 1, "nickels": 1, "dimes": 1}, stars=[0, 2, 2, 2, 2, 2]))
    tab.wait_for("!!document.querySelector('.news')")
    for place, (opening, closing) in enumerate(DIALOGS):
        for button in opening:
            press(tab, button)
        zoom_in_on_dialog(tab)
        for button in closing:
            press(tab, button)
        expect_a_pinch_to_undo_it(tab, y=HEIGHT * [0.5, 0.5, 0.1, 0.9][place])
        expect_a_second_finger_to_leave_a_drag_alone(tab)

    # A reload keeps the zoom.
    press(tab, HELP)
    zoom_in_on_dialog(tab)
    tab.reload()
    expect_a_pinch_to_undo_it(tab)
