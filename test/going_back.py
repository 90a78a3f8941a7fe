#!/usr/bin/env python3
"""Presses Back and Forward in a Chromium that keeps earlier pages alive, as a page test's doesn't."""
import sys
import time

sys.dont_write_bytecode = True
from browsing import open_traveler
from playing import ADMIRER, EXT_29698


def back_shows_the_later_game_and_the_next_move_adds_to_it():
    with open_traveler() as player:
        player.draw_the_line()
        player.visit("/")
        player.draw_the_column()
        with player.waiting_for_page():
            player.dial(EXT_29698)
        player.expect("27.72 m", pages=4)
        player.back()
        player.expect("27.72 m", pages=4)
        player.draw("Broad", (20, 20), (30, 20))
        player.expect("27.39 m", pages=5)
        for go in [player.forward, player.reload]:
            go()
            player.expect("27.39 m", pages=5)


def back_keeps_a_win():
    with open_traveler() as player:
        player.draw_the_line()
        player.visit("/")
        player.dial(ADMIRER)
        player.tab.wait_for(".ending")
        player.back()
        player.expect("29.55 m", pages=2)
        assert player.tab.text(".display") == "Connected. Neither of you is going to hang up."
        player.tab.click("Keepsake")
        player.tab.wait_for("dialog .scrap")


def a_look_at_another_floor_leaves_the_game_alone():
    with open_traveler() as player:
        player.draw_the_line()
        player.visit("/?seed=7")
        player.back()
        player.expect("29.55 m", pages=2)
        assert player.tab.text(".roll span") == "Floor 42"


def a_call_that_was_ringing_is_over():
    with open_traveler() as player:
        player.draw_the_line()
        player.dial(EXT_29698)
        player.visit("/")
        player.draw_the_column()
        player.back()
        assert not player.is_busy()
        time.sleep(5)
        player.expect("29.22 m", pages=3)


def an_earlier_page_saves_nothing_however_slow_the_network_is():
    with open_traveler() as player:
        player.begin_stroke((200, 125), (249, 125))
        player.lift_pen()
        player.visit("/")
        player.draw_the_column()
        player.tab.call("Network.enable")
        player.tab.call("Network.emulateNetworkConditions",
                        offline=False, latency=1500, downloadThroughput=-1, uploadThroughput=-1)
        player.back()
        player.expect("29.22 m", pages=3)


def another_site_in_between_makes_no_difference():
    with open_traveler() as player:
        player.draw_the_line()
        player.visit_by_way_of_another_site()
        player.draw_the_column()
        player.travel(-1)
        player.expect("29.22 m", pages=3)
        player.draw("Broad", (20, 20), (30, 20))
        player.travel(1)
        player.expect("28.89 m", pages=4)


back_shows_the_later_game_and_the_next_move_adds_to_it()
back_keeps_a_win()
a_look_at_another_floor_leaves_the_game_alone()
a_call_that_was_ringing_is_over()
an_earlier_page_saves_nothing_however_slow_the_network_is()
another_site_in_between_makes_no_difference()
