#!/usr/bin/env python3
"""Leaves the page at random, by every way and in the middle of everything, and checks what comes up."""
import random
import sys

sys.dont_write_bytecode = True
from browsing import open_traveler
from playing import ADMIRER, HOME

strangers = ((x, HOME[1]) for x in range(HOME[0] + 1, 163))


def hold_a_stroke(player):
    player.begin_stroke(HOME, (HOME[0], HOME[1] - 9))


def lift_a_stroke(player):
    hold_a_stroke(player)
    player.lift_pen()


def let_it_ring(player):
    player.dial(next(strangers))


def get_a_menu(player):
    with player.waiting_for_page():
        let_it_ring(player)


def cross_off(player):
    player.pick(next(strangers))
    player.tab.click("Cross off")


def let_cupid_draw(player):
    paper, _ = player.game()
    player.tab.click("Doodle for me")
    player.wait_until(lambda: player.game()[0] != paper)


def win(player):
    player.dial(ADMIRER)
    player.tab.wait_for(".ending")


def rest(player):
    pass


def progress(player):
    """None of these may ever go down: the paper used, the pages, and whether the game is over."""
    paper, pages = player.game()
    return [-float(paper.removesuffix(" m")), pages, player.tab.run("() => !!document.querySelector('.ending')")]


def all_shown(player):
    return [player.tab.text("aside"), player.tab.text(".topbar")]


with open_traveler() as player:
    def visit():
        player.visit("/" if player.tab.run("() => location.search") else "/?seed=42")

    def back():
        player.travel(-1)

    def forward():
        player.travel(1)

    player.draw_the_line()
    for _ in range(2):
        visit()

    dice = random.Random(42)
    moves = [hold_a_stroke, lift_a_stroke, let_it_ring, get_a_menu, cross_off, let_cupid_draw] * 3
    dice.shuffle(moves)
    story = []
    for move in moves + [win] + [rest] * 4:
        trip = dice.choice([visit, player.visit_by_way_of_another_site, player.reload] + [back, forward] * 2)
        story.append(f"{move.__name__} and {trip.__name__}")
        move(player)
        before = progress(player)
        trip()
        after = progress(player)
        assert all(old <= new for old, new in zip(before, after)), f"{before} became {after} after {story}"
        assert not player.is_busy(), f"the page is still busy after {story}"

        shown = all_shown(player)
        player.reload()
        assert all_shown(player) == shown, f"a reload shows another game after {story}"
