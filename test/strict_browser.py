#!/usr/bin/env python3
"""Listens in a Chromium that has been made to start or resume its sound only during a press."""
import contextlib
import sys
import time

sys.dont_write_bytecode = True
from listening import CALL, DARK_REPLY, MENU, open_listener
from playing import STRANGER

# As in HTML's rules, a finger counts when it's lifted, and Escape doesn't count at all.
STRICTNESS = """() => {
  const is_press = () => window.event?.isTrusted && {
    pointerdown: event.pointerType == "mouse", pointerup: event.pointerType != "mouse",
    click: true, keydown: event.key != "Escape",
  }[event.type];
  window.AudioContext = class extends AudioContext {
    constructor() {
      super();
      if (!is_press()) this.suspend();
    }
    resume() {
      if (!is_press()) return new Promise(() => {});
      // A real loudspeaker takes a moment to start.
      return new Promise(then => setTimeout(then, 20)).then(() => super.resume());
    }
    resume_unasked() { return super.resume() }
  };
}"""


@contextlib.contextmanager
def open_strict_listener():
    with open_listener() as player:
        player.tab.run(STRICTNESS)
        yield player


def suspend(player):
    """Returns the time at which the sound's clock has stopped."""
    return player.tab.run("async () => { await ear.context.suspend(); return ear.now() }")


def a_stroke_resumes_the_sound_and_no_earlier_tune():
    with open_strict_listener() as player:
        player.dial(STRANGER)
        player.wait_for_sound()
        suspended = suspend(player)
        player.wait_for_pages(2)
        player.draw()
        player.expect_heard(suspended, DARK_REPLY)


def no_tune_is_played_late_if_the_browser_resumes_unasked():
    with open_strict_listener() as player:
        player.dial(STRANGER)
        player.wait_for_pages(2)
        player.draw()
        suspended = suspend(player)

        # Escape gets the page to ask in vain, just before the reply comes.
        time.sleep(0.6)
        player.tab.press_keys("Escape")
        player.wait_for_pages(3)
        time.sleep(1)
        player.tab.run("() => ear.context.resume_unasked()")
        player.expect_silence(suspended, seconds=1)


def the_press_that_resumes_the_sound_can_dial_too():
    with open_strict_listener() as player:
        def press_enter(_):
            player.tab.run("() => document.querySelector('.dialer button').focus()")
            player.tab.press_keys("Enter")

        for step, press in enumerate([player.tab.tap_button, player.tab.press_button, press_enter]):
            player.pick((STRANGER[0] + step, STRANGER[1]))
            suspended = suspend(player)
            press("Dare to dial")
            player.expect_heard(suspended, CALL + MENU)


def a_press_starts_the_sound_only_while_it_is_on():
    with open_strict_listener() as player:
        player.press("Sound")
        suspend(player)
        player.draw()
        player.wait_for_pages(2)
        assert player.tab.run("() => ear.context.state") == "suspended"

        unmuted = player.press("Sound")
        time.sleep(0.3)
        player.tab.click("Doodle for me")
        player.expect_heard(unmuted, DARK_REPLY)


a_stroke_resumes_the_sound_and_no_earlier_tune()
no_tune_is_played_late_if_the_browser_resumes_unasked()
the_press_that_resumes_the_sound_can_dial_too()
a_press_starts_the_sound_only_while_it_is_on()
