#!/usr/bin/env python3
"""Listens in a Chromium that has been made to start or resume its sound only during a press."""
import contextlib
import sys
import time

sys.dont_write_bytecode = True
from listening import CALL, DARK_REPLY, MENU, STRANGER, open_office

# As in HTML's rules, a finger counts when it's lifted, and Escape doesn't count at all.
STRICTNESS = """() => {
  const is_press = () => window.event?.isTrusted && {
    pointerdown: event.pointerType == "mouse", pointerup: event.pointerType != "mouse",
    click: true, keydown: event.key != "Escape",
  }[event.type];
  window.AudioContext = class extends AudioContext {
    constructor() {
      super();
      if (!is_press()) this.suspend();
    }
    resume() {
      if (!is_press()) return new Promise(() => {});
      // A real loudspeaker takes a moment to start.
      return new Promise(then => setTimeout(then, 20)).then(() => super.resume());
    }
    resume_unasked() { return super.resume() }
  };
}"""


@contextlib.contextmanager
def open_strict_office():
    with open_office() as office:
        office.tab.run(STRICTNESS)
        yield office


def suspend(office):
    """Returns the time at which the sound's clock has stopped."""
    return office.tab.run("async () => { await ear.context.suspend(); return ear.now() }")


def a_stroke_resumes_the_sound_and_no_earlier_tune():
    with open_strict_office() as office:
        office.dial(STRANGER)
        office.wait_for_sound()
        suspended = suspend(office)
        office.wait_for_pages(2)
        office.draw()
        office.expect_heard(suspended, DARK_REPLY)


def no_tune_is_played_late_if_the_browser_resumes_unasked():
    with open_strict_office() as office:
        office.dial(STRANGER)
        office.wait_for_pages(2)
        office.draw()
        suspended = suspend(office)

        # Escape gets the page to ask in vain, just before the reply comes.
        time.sleep(0.6)
        office.tab.press_keys("Escape")
        office.wait_for_pages(3)
        time.sleep(1)
        office.tab.run("() => ear.context.resume_unasked()")
        office.expect_silence(suspended, seconds=1)


def the_press_that_resumes_the_sound_can_dial_too():
    with open_strict_office() as office:
        def press_enter(_):
            office.tab.run("() => document.querySelector('.dialer button').focus()")
            office.tab.press_keys("Enter")

        for step, press in enumerate([office.tab.tap_button, office.tab.press_button, press_enter]):
            office.pick((STRANGER[0] + step, STRANGER[1]))
            suspended = suspend(office)
            press("Dare to dial")
            office.expect_heard(suspended, CALL + MENU)


def a_press_starts_the_sound_only_while_it_is_on():
    with open_strict_office() as office:
        office.press("Sound")
        suspend(office)
        office.draw()
        office.wait_for_pages(2)
        assert office.tab.run("() => ear.context.state") == "suspended"

        unmuted = office.press("Sound")
        time.sleep(0.3)
        office.tab.click("Doodle for me")
        office.expect_heard(unmuted, DARK_REPLY)


a_stroke_resumes_the_sound_and_no_earlier_tune()
no_tune_is_played_late_if_the_browser_resumes_unasked()
the_press_that_resumes_the_sound_can_dial_too()
a_press_starts_the_sound_only_while_it_is_on()
