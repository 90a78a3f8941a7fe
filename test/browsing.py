"""A player who goes from page to page in one tab."""
import contextlib
import os
import time

import chromium
from playing import HOME, Player

READ_GAME = """() => document.querySelector(".scrap") && [
  document.querySelector(".paper-left").textContent, document.querySelectorAll("#pages li").length,
]"""

NOTE_RETURN = """() => {
  const was_alive = "was_alive" in sessionStorage;
  delete sessionStorage.was_alive;
  addEventListener("pageshow", event => { if (event.persisted) sessionStorage.was_alive = "" }, true);
  return was_alive;
}"""


class Traveler(Player):
    def __init__(self, tab):
        super().__init__(tab)
        self.arrive()
        self.origin = tab.run("() => location.origin")

    def arrive(self):
        self.aim = HOME
        self.wait_until(self.game)
        self.was_kept_alive = self.tab.run(NOTE_RETURN)

    def wait_until(self, is_ready):
        deadline = time.monotonic() + 60
        while True:
            # A question fails if its page is replaced meanwhile.
            with contextlib.suppress(AssertionError):
                if is_ready():
                    return
            assert time.monotonic() < deadline, f"the page still shows {self.game()}"
            time.sleep(0.05)

    def visit(self, address):
        self.tab.go("Page.navigate", url=self.origin + address)
        self.arrive()

    def visit_by_way_of_another_site(self):
        # It's the same server, under another name.
        self.tab.go("Page.navigate", url=self.origin.replace("127.0.0.1", "localhost"))
        self.visit("/")

    def reload(self):
        self.tab.go("Page.reload")
        self.arrive()

    def travel(self, step):
        """Goes to the game's page before or after this one, or reloads if there's none."""
        history = self.tab.call("Page.getNavigationHistory")
        beyond = history["entries"][history["currentIndex"]::step][1:]
        ours = [entry["id"] for entry in beyond if entry["url"].startswith(self.origin)]
        if not ours:
            return self.reload()
        self.tab.go("Page.navigateToHistoryEntry", entryId=ours[0])
        self.arrive()

    def back(self):
        self.travel(-1)
        assert self.was_kept_alive, "Chromium didn't keep the page alive"

    def forward(self):
        self.travel(1)
        assert self.was_kept_alive, "Chromium didn't keep the page alive"

    def game(self):
        """The roll, and how many pages there are."""
        return self.tab.run(READ_GAME)

    def expect(self, paper, pages):
        assert self.game() == [paper, pages], f"the page shows {self.game()}, and not {[paper, pages]}"

    def is_busy(self):
        return any(words in self.tab.text("main") for words in ["Ringing…", "Stop Cupid"])

    def begin_stroke(self, start, end):
        self.walk_to(start)
        self.tab.call("Input.dispatchKeyEvent", type="keyDown", key=" ")
        self.walk_to(end)

    def lift_pen(self):
        self.tab.call("Input.dispatchKeyEvent", type="keyUp", key=" ")

    def draw(self, nib, start, end):
        with self.waiting_for_page():
            self.press(nib)
            self.begin_stroke(start, end)
            self.lift_pen()

    def draw_the_line(self):
        self.draw("Broad", (200, 125), (249, 125))

    def draw_the_column(self):
        self.draw("Fine", (226, 120), (226, 149))

    @contextlib.contextmanager
    def waiting_for_page(self):
        _, pages = self.game()
        yield
        self.wait_until(lambda: self.game()[1] > pages)


@contextlib.contextmanager
def open_traveler():
    with chromium.open_site(os.environ["SITE"], "/?seed=42") as tab:
        yield Traveler(tab)
