#!/usr/bin/env -S python3 -B
"""Rule 11: the page is silent while the sound is off. This listens to what Web Audio puts out."""
import time

from chromium import Browser, Tab

# An ear goes in front of the speakers. `heard` is when it last heard anything, and `switched` is
# when the page was last told of a change to the sound. Both go by the audio's own clock.
EAR = """
  var heard = -1, switched = -1, audio
  window.AudioContext = class extends AudioContext {
    constructor() {
      super()
      audio = this
      const speakers = this.destination, tap = new GainNode(this)
      Object.defineProperty(this, "destination", { value: tap })
      const ear = `registerProcessor("ear", class extends AudioWorkletProcessor {
        process([[samples]]) {
          if (samples?.some(it => it != 0)) this.port.postMessage(currentTime)
          return true
        }
      })`
      this.audioWorklet.addModule(`data:text/javascript,${encodeURIComponent(ear)}`).then(() => {
        const node = new AudioWorkletNode(this, "ear")
        node.port.onmessage = message => heard = message.data
        tap.connect(node).connect(speakers)
      })
    }
  }

  const { port1, port2 } = new MessageChannel()
  port1.onmessage = () => switched = audio?.currentTime
  addEventListener("click", event => event.target.closest(".tools") && port2.postMessage(0), true)
  addEventListener("storage", event => event.key == "sound" && port2.postMessage(0))
"""


def turn_sound(tab, state):
    tab.click(f"[aria-label='Turn the sound {state}']")


def expect_silence_after_turning_off(tab, switch, back_on_after=None):
    """`switch` is the tab whose button is pressed."""
    tab.ask("switched = -1")
    turn_sound(switch, "off")
    tab.wait_for("the switch", lambda: tab.ask("switched") >= 0)
    off = tab.ask("switched")
    if back_on_after:
        time.sleep(back_on_after)
        turn_sound(switch, "on")

    # That's longer than any tune.
    tab.wait_for("two seconds of audio", lambda: tab.ask("audio.currentTime") > off + 2)
    heard = tab.ask("heard")
    if heard > off + 0.1:
        raise SystemExit(f"the page was heard {heard - off:.2f} seconds after the sound went off")


def stitches(tab):
    tab.click(".choice .name", "pullover, red yoke")


def winning_tune(tab):
    tab.steal("pullover, red yoke", "sweater, chest", "pullover, sleeve")
    time.sleep(0.3)


def cardigan_tune(tab):
    tab.set_media({"prefers-reduced-motion": "reduce"})
    tab.steal("pullover, red yoke", "cardigan, hem")
    time.sleep(0.2)


def listen_to(tab, play):
    before = tab.ask("heard")
    play(tab)
    tab.wait_for("a sound", lambda: tab.ask("heard") > before)


# Each sound is cut off from this tab and from another, which hides this one. A theft's later
# stitches would rightly be heard if the sound came back on.
for play, is_elsewhere, back_on_after in [
    (stitches, False, None), (stitches, True, None),
    (winning_tune, False, 0.2), (winning_tune, True, None),
    (cardigan_tune, False, None), (cardigan_tune, True, 0.2),
]:
    print(f"{play.__name__}, turned off in {'another' if is_elsewhere else 'this'} tab", flush=True)
    with Browser() as browser:
        other, tab = Tab(browser), Tab(browser, EAR)
        listen_to(tab, play)
        switch = other if is_elsewhere else tab
        switch.call("Page.bringToFront")
        expect_silence_after_turning_off(tab, switch, back_on_after)

        # Later thefts sound as usual.
        tab.call("Page.bringToFront")
        if not back_on_after:
            turn_sound(tab, "on")
        tab.click(".controls button", "Restart")
        listen_to(tab, cardigan_tune)
