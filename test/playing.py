"""Plays floor 42 by the keys in Chromium. browsing.py and listening.py build on this."""

HOME, STRANGER, ADMIRER, EXT_29698 = (144, 167), (145, 167), (224, 133), (225, 133)


class Player:
    def __init__(self, tab):
        self.tab, self.aim = tab, HOME

    def roll(self):
        return self.tab.text(".paper-left")

    def press(self, label):
        self.tab.click(label)

    def walk_to(self, spot):
        """With no GPU the camera stays close, so each arrow goes one desk."""
        across, down = spot[0] - self.aim[0], spot[1] - self.aim[1]
        self.tab.run("() => document.querySelector('canvas').focus()")
        self.tab.press_keys(*["ArrowRight"] * across, *["ArrowLeft"] * -across,
                            *["ArrowDown"] * down, *["ArrowUp"] * -down)
        self.aim = spot

    def pick(self, spot):
        self.walk_to(spot)
        self.tab.press_keys("Enter")
        self.tab.wait_for(".dialer")

    def dial(self, spot):
        self.pick(spot)
        return self.press("Dare to dial")
