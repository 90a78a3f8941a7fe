"""A player who listens to the samples that reach the loudspeaker."""
import contextlib
import json
import os
import time

import chromium
from playing import Player

# How many seconds each sound of a tune lasts.
CALL = [0.1] * 5 + [0.45] * 2
MENU = [0.92]
DARK_REPLY = [0.36]

# Times are on the sound's own clock, so that a slow machine doesn't blur them.
EAR = """() => {
  const worklet = `registerProcessor("ear", class extends AudioWorkletProcessor {
    time = 0;
    process([[samples]]) {
      // Chromium's currentTime can lag here while the page is changing the graph.
      this.time = Math.max(currentTime, this.time + 128 / sampleRate);
      if (samples?.some(sample => sample != 0)) this.port.postMessage(this.time);
      return true;
    }
  })`;
  window.ear = { heard: [], now: () => ear.context?.currentTime ?? 0 };
  for (const name of ["click", "keydown"]) addEventListener(name, () => ear.last_press = ear.now(), true);
  window.AudioContext = class extends AudioContext {
    #outlet = new GainNode(this);
    get destination() { return this.#outlet }
    constructor() {
      super();
      ear.context = this;
      ear.ready = this.audioWorklet.addModule(URL.createObjectURL(new Blob([worklet], { type: "text/javascript" })))
        .then(() => this.#outlet.connect(new AudioWorkletNode(this, "ear")))
        .then(node => {
          node.port.onmessage = message => ear.heard.push(message.data);
          node.connect(super.destination);
        });
    }
  };
}"""


class Listener(Player):
    def pick(self, spot):
        """These keys may be what starts the sound, so the ear gets time to open."""
        super().pick(spot)
        self.tab.run("() => ear.ready")

    def draw(self):
        self.tab.drag((200, 300), (600, 300))

    def press(self, label):
        """Uses the mouse, which may start the sound. Returns when the button was pressed."""
        self.tab.press_button(label)
        return self.last_press()

    def last_press(self):
        return self.tab.run("() => ear.last_press")

    def wait_for_pages(self, count):
        self.tab.wait_for(f"#pages li:nth-child({count})", seconds=30)

    def wait_for_sound(self):
        start, deadline = self.tab.run("() => ear.now()"), time.monotonic() + 15
        while not self.sounds_since(start):
            assert time.monotonic() < deadline, "nothing was heard"
            time.sleep(0.02)

    def sounds_since(self, start):
        """How long each unbroken sound has lasted."""
        spans = []
        for block in self.tab.run("start => ear.heard.filter(time => time >= start)", start):
            if not spans or block - spans[-1][1] > 0.015:
                spans.append([block, block])
            spans[-1][1] = block
        return [round(last - first, 2) for first, last in spans]

    def expect_heard(self, start, tune):
        """Waits for this tune, which has to be all that there is to hear since `start`."""
        def is_tune(sounds):
            return len(sounds) == len(tune) and all(abs(a - b) < 0.06 for a, b in zip(sounds, tune))

        deadline = time.monotonic() + 15
        while not is_tune(self.sounds_since(start)) and time.monotonic() < deadline:
            time.sleep(0.05)
        time.sleep(0.3)
        assert is_tune(self.sounds_since(start)), f"heard {self.sounds_since(start)}, and not {tune}"

    def expect_silence(self, press, seconds):
        """Listens for a while. There may be sound for a tenth of a second after the press."""
        time.sleep(seconds)
        assert self.sounds_since(0), "nothing was heard before the press either"
        assert self.sounds_since(press + 0.1) == [], f"sounds of {self.sounds_since(press + 0.1)} s went on"


@contextlib.contextmanager
def open_listener(moves=()):
    """`moves` are those of a saved game, to go on from."""
    with chromium.open_site(os.environ["SITE"], "/?seed=42") as tab:
        tab.wait_for(".scrap")
        tab.run("game => { sessionStorage.game = game; document.body.replaceChildren() }",
                json.dumps({"seed": 42, "moves": moves}))
        # The page's content policy would keep out the ear.
        tab.call("Page.setBypassCSP", enabled=True)
        tab.call("Page.reload")
        tab.wait_for(".scrap")
        tab.run(EAR)
        yield Listener(tab)
