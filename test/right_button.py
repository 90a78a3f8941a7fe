#!/usr/bin/env python3
"""Drags with the right button, which a page test can only click."""
import os
import sys

sys.dont_write_bytecode = True
import chromium
from playing import Player


def tag_place(tab):
    return tab.run("""() => {
      const { x, y } = document.querySelector(".name-tag").getBoundingClientRect();
      return [x, y];
    }""")


def expect_view_to_follow(tab, pixels):
    """The drag starts near the middle of the view, and so on a tracing that has landed there."""
    x, y = tag_place(tab)
    tab.drag((480, 300), (480 + pixels, 300), button="right")
    tab.run("() => new Promise(requestAnimationFrame)")
    moved = [round(new - old) for old, new in zip((x, y), tag_place(tab))]
    assert moved == [pixels, 0], f"a drag of {pixels} pixels moved the view by {moved}"


with chromium.open_site(os.environ["SITE"], "/?seed=42") as tab:
    tab.wait_for(".scrap")
    player = Player(tab)
    expect_view_to_follow(tab, 100)
    assert player.roll() == "30.00 m"

    player.press("Trace")
    tab.wait_for(".dialer")
    assert tab.text(".dialer strong") == "Ext. 37418"
    expect_view_to_follow(tab, 200)
    assert tab.text(".dialer strong") == "Ext. 37418" and player.roll() == "30.00 m"
