#!/usr/bin/env python3
"""Listens for the silence after Mute and Hang up, since a page test can't hear."""
import sys
import time

sys.dont_write_bytecode = True
from listening import ADMIRER, CALL, MENU, STRANGER, open_office


def hanging_up_ends_the_ringing():
    with open_office() as office:
        office.dial(STRANGER)
        time.sleep(1)
        office.expect_silence(office.press("Hang up"), seconds=2)
        assert office.tab.text(".paper-left") == "30.00 m"
        office.expect_heard(office.dial(STRANGER), CALL + MENU)


def a_muted_page_is_silent():
    with open_office() as office:
        office.dial(STRANGER)
        time.sleep(1)
        muted = office.press("Sound")
        office.wait_for_pages(2)
        office.draw()
        office.wait_for_pages(3)
        office.dial(ADMIRER)
        office.tab.wait_for(".ending")
        office.press("Sound")
        office.expect_silence(muted, seconds=1)


def muting_ends_any_tune_for_good():
    with open_office() as office:
        def draw():
            office.draw()
            office.wait_for_pages(3)

        def win():
            office.dial(ADMIRER)
            office.tab.wait_for(".ending")

        # These set off a call's beeps, its menu's tune, a reply's and the wedding's.
        for start_tune in [lambda: office.dial(STRANGER), lambda: office.wait_for_pages(2), draw, win]:
            start_tune()
            office.wait_for_sound()
            muted = office.press("Sound")
            office.press("Sound")
            office.expect_silence(muted, seconds=0.5)


def every_way_of_hanging_up_ends_the_ringing():
    # Only the admirer can see both of these dots, so Cupid dials at once.
    dots = [{"drawing": [{"at": {"x": ADMIRER[0] + step, "y": ADMIRER[1] + step}, "nib": "fine"}]}
            for step in (-3, 3)]
    with open_office(dots) as office:
        office.dial(STRANGER)
        office.wait_for_sound()
        office.tab.press_keys("Escape")
        office.expect_silence(office.last_press(), seconds=1)

        for stop_cupid in [lambda: office.press("Stop Cupid"), lambda: office.tab.drag((200, 300))]:
            office.press("Watch Cupid")
            office.wait_for_sound()
            stop_cupid()
            office.expect_silence(office.last_press(), seconds=1)


hanging_up_ends_the_ringing()
a_muted_page_is_silent()
muting_ends_any_tune_for_good()
every_way_of_hanging_up_ends_the_ringing()
