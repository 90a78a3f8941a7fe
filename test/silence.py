#!/usr/bin/env python3
"""Listens for the silence after Mute and Hang up, since a page test can't hear."""
import sys
import time

sys.dont_write_bytecode = True
from listening import ADMIRER, CALL, MENU, STRANGER, open_office


def hanging_up_ends_the_ringing():
    with open_office() as office:
        office.dial(STRANGER)
        time.sleep(1)
        office.expect_silence(office.press("Hang up"), seconds=2)
        assert office.tab.text(".paper-left") == "30.00 m"
        office.expect_heard(office.dial(STRANGER), CALL + MENU)


def a_muted_page_is_silent():
    with open_office() as office:
        office.dial(STRANGER)
        time.sleep(1)
        muted = office.press("Sound")
        office.wait_for_pages(2)
        office.tab.drag((200, 300), (600, 300))
        office.wait_for_pages(3)
        office.dial(ADMIRER)
        office.tab.wait_for(".ending")
        office.press("Sound")
        office.expect_silence(muted, seconds=1)


hanging_up_ends_the_ringing()
a_muted_page_is_silent()
