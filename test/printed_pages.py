#!/usr/bin/env python3
"""Looks at the fax pages as a player does, since a page test can read only a canvas's pixels.

The page tests check that each desk of a reply has the right class. This checks that it's painted
so: in the tray, in the keepsake, and with the styles for printing.
"""
import os
import statistics
import sys

sys.dont_write_bytecode = True
import chromium

SIGHTS = """selector => [...document.querySelectorAll(selector)].map(scrap =>
  [...scrap.querySelectorAll(".desk")].map(desk =>
    ["no_desk", "dark", "lit"].find(sight => desk.classList.contains(sight))))"""

# How bright each kind of square has to look, from 0 to 255. The ranges are well apart.
BRIGHTNESS = {"no_desk": range(0, 70), "dark": range(80, 130), "lit": range(190, 256)}


def sight_painted(rows, column, row):
    """What the middle of one of the seven by seven squares looks like, streaks and all."""
    def middle(square, pixels):
        # A picture is 74 units wide, with a border of 2 and 10 for each square.
        return slice(*(round((2 + square * 10 + edge) * pixels / 74) for edge in (2, 8)))

    patch = [pixel for line in rows[middle(row, len(rows))] for pixel in line[middle(column, len(line))]]
    brightness = statistics.median_low(sum(pixel) // 3 for pixel in patch)
    return next((sight for sight in BRIGHTNESS if brightness in BRIGHTNESS[sight]), brightness)


def check_replies(tab, place, selector):
    replies = tab.run(SIGHTS, selector)
    assert {sight for reply in replies for sight in reply} == set(BRIGHTNESS), replies
    assert {reply[24] for reply in replies} == {"dark", "lit"}, "the heart has to be seen both ways"
    for page, reply in enumerate(replies):
        rows = tab.pixels(selector, page, width=296)
        painted = [sight_painted(rows, k % 7, k // 7) for k in range(49)]
        assert painted == reply, f"reply {page} {place} is\n{reply}\nbut looks like\n{painted}"


def check_carbon_copies(tab, place):
    count = tab.run("() => document.querySelectorAll('.carbon-copy').length")
    assert count > 0
    for page in range(count):
        pixels = [pixel for row in tab.pixels(".carbon-copy", page, width=200) for pixel in row]
        assert sum(red > green + 100 for red, green, _ in pixels) > 50, f"copy {page} {place} has no ring"
        assert sum(green > red + 50 for red, green, _ in pixels) > 50, f"copy {page} {place} has no ink"


with chromium.open_site(os.environ["SITE"], "/?seed=7") as tab:
    tab.wait_for(".scrap")
    # Cupid takes its time, so the page's timers are hurried.
    tab.run("() => { const wait = setTimeout; window.setTimeout = (then, ms) => wait(then, ms / 10) }")
    tab.click("Watch Cupid")
    tab.wait_for("dialog .scrap")

    check_replies(tab, "in the keepsake", "dialog .scrap")
    check_carbon_copies(tab, "in the keepsake")

    tab.call("Emulation.setEmulatedMedia", media="print")
    check_replies(tab, "in print", "dialog .scrap")
    check_carbon_copies(tab, "in print")
    tab.call("Emulation.setEmulatedMedia", media="screen")

    tab.click("Roll it up")
    tab.wait_for("body:not(:has(dialog))")
    check_replies(tab, "in the tray", "aside .scrap")
