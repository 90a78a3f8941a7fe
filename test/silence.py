#!/usr/bin/env python3
"""Listens for the silence after Mute and Hang up, since a page test can't hear."""
import sys
import time

sys.dont_write_bytecode = True
from listening import CALL, MENU, open_listener
from playing import ADMIRER, STRANGER


def hanging_up_ends_the_ringing():
    with open_listener() as player:
        player.dial(STRANGER)
        time.sleep(1)
        player.expect_silence(player.press("Hang up"), seconds=2)
        assert player.roll() == "30.00 m"
        player.expect_heard(player.dial(STRANGER), CALL + MENU)


def a_muted_page_is_silent():
    with open_listener() as player:
        player.dial(STRANGER)
        time.sleep(1)
        muted = player.press("Sound")
        player.wait_for_pages(2)
        player.draw()
        player.wait_for_pages(3)
        player.dial(ADMIRER)
        player.tab.wait_for(".ending")
        player.press("Sound")
        player.expect_silence(muted, seconds=1)


def muting_ends_any_tune_for_good():
    with open_listener() as player:
        def draw():
            player.draw()
            player.wait_for_pages(3)

        def win():
            player.dial(ADMIRER)
            player.tab.wait_for(".ending")

        # These set off a call's beeps, its menu's tune, a reply's and the wedding's.
        for start_tune in [lambda: player.dial(STRANGER), lambda: player.wait_for_pages(2), draw, win]:
            start_tune()
            player.wait_for_sound()
            muted = player.press("Sound")
            player.press("Sound")
            player.expect_silence(muted, seconds=0.5)


def every_way_of_hanging_up_ends_the_ringing():
    # Only the admirer can see both of these dots, so Cupid dials at once.
    dots = [{"drawing": [{"at": {"x": ADMIRER[0] + step, "y": ADMIRER[1] + step}, "nib": "fine"}]}
            for step in (-3, 3)]
    with open_listener(dots) as player:
        player.dial(STRANGER)
        player.wait_for_sound()
        player.tab.press_keys("Escape")
        player.expect_silence(player.last_press(), seconds=1)

        for stop_cupid in [lambda: player.press("Stop Cupid"), lambda: player.tab.drag((200, 300))]:
            player.press("Watch Cupid")
            player.wait_for_sound()
            stop_cupid()
            player.expect_silence(player.last_press(), seconds=1)


hanging_up_ends_the_ringing()
a_muted_page_is_silent()
muting_ends_any_tune_for_good()
every_way_of_hanging_up_ends_the_ringing()
