#!/usr/bin/env python3
"""A browser's minimum font size changes nothing about which coin a tap puts back."""
import sys

sys.dont_write_bytecode = True
from support.chromium import open_tab, save


def column_x(place):
    return place * 37 - 124


def expect_a_click_on_the_nickels_to_buy_the_ball(tab):
    tab.load(save(16, {"pennies": 1, "nickels": 2, "dimes": 1}))
    tab.click(*tab.shop_place(column_x(1), 4))
    words = tab.run("document.querySelector('[role=status]').textContent")
    assert words == "Exactly 16¢! The ball is mine!", words


for minimum, window in [(20, (390, 664)), (12, (320, 280))]:
    with open_tab(minimum_font_size=minimum) as tab:
        tab.resize(*window)
        expect_a_click_on_the_nickels_to_buy_the_ball(tab)
