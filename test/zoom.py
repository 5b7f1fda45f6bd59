#!/usr/bin/env python3
"""A phone that has zoomed in on a dialog can always get the whole game back."""
import sys

sys.dont_write_bytecode = True
from support.chromium import open_tab, save

WIDTH, HEIGHT = 390, 664


def zoom(tab):
    return tab.run("visualViewport.scale")


def pinch(tab, y, start, end):
    """Two fingers, `y` pixels down the screen, go from `start` on each side of its middle to `end`."""

    # Chromium takes a finger's place in the page's pixels, which grow with the zoom.
    def fingers(reach):
        scale = zoom(tab)
        return [((WIDTH / 2 + side * reach) / scale, y / scale) for side in (-1, 1)]

    tab.touch("touchStart", *fingers(start))
    for step in range(1, 13):
        tab.touch("touchMove", *fingers(start + (end - start) * step / 12))
    tab.touch("touchEnd")
    tab.frames()


def press(tab, selector):
    tab.run(f"document.querySelector({selector!r}).click()")
    tab.frames()


def zoom_in_on_dialog(tab):
    pinch(tab, HEIGHT / 2, 30, 130)
    assert zoom(tab) > 1.5, f"a dialog only zooms to {zoom(tab)}"


def expect_a_pinch_to_undo_it(tab, y=HEIGHT / 2):
    assert not tab.boxes("dialog[open]")
    pinch(tab, y, 190, 20)
    assert zoom(tab) == 1, f"a pinch at {y} left the game zoomed to {zoom(tab)}"


with open_tab() as tab:
    tab.resize(WIDTH, HEIGHT, is_phone=True)
    tab.load(save(16))
    press(tab, "footer button:nth-child(2)")
    zoom_in_on_dialog(tab)
    press(tab, ".pig-pink")
    expect_a_pinch_to_undo_it(tab)
