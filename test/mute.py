#!/usr/bin/env python3
"""Listens to what the page sends to the speakers, which a page test has no way to do."""
from chromium import Tab, open_browser

# Times are in seconds, on the clock that the sound is played by.
LISTEN = """
let tap;
window.heardAt = window.mutedAt = -1;
window.soundCount = 0;
window.now = () => tap?.context.currentTime ?? 0;

// All that goes to the speakers passes through the tap, which holds the last 2/3 s of it.
const speakers = Object.getOwnPropertyDescriptor(BaseAudioContext.prototype, "destination").get;
Object.defineProperty(BaseAudioContext.prototype, "destination", {
  get() {
    if (tap?.context != this) {
      tap = new AnalyserNode(this, { fftSize: 32768 });
      tap.connect(speakers.call(this));
    }
    return tap;
  },
});

window.listen = () => {
  if (!tap) return 0;
  const [time, samples] = [now(), new Float32Array(tap.fftSize)];
  tap.getFloatTimeDomainData(samples);
  const last = samples.findLastIndex(sample => sample != 0);
  if (last >= 0) heardAt = time - (samples.length - last) / tap.context.sampleRate;
  return time;
};

for (const kind of [AudioScheduledSourceNode, AudioBufferSourceNode]) {
  const start = kind.prototype.start;
  kind.prototype.start = function (...given) {
    start.apply(this, given);
    soundCount += 1;
    window.onSound?.();
  };
}

const isMute = button => button?.ariaLabel == "Mute";
addEventListener("click", event => { if (isMute(event.target)) mutedAt = listen() }, true);
addEventListener("storage", event => { if (event.key?.includes("muted")) mutedAt = listen() });
"""

MUTE = """document.querySelector("[aria-label=Mute]")"""
IS_REPLAYING = """(listen(), !!document.querySelector("#eyes"))"""


def mute_during(tab, sound_number, seconds):
    """Has "Mute" pressed this long after the page starts its nth sound."""
    tab.run(f"""onSound = () => {{
      if (soundCount == {sound_number}) setTimeout(() => {MUTE}.click(), {seconds * 1000});
    }}""")


def expect_silence(tab):
    tab.wait_for("mutedAt >= 0 && listen() > mutedAt + 0.5", True)
    late = tab.run("heardAt - mutedAt")
    assert late <= 0.1, f"The page was heard {late:.2f} s after it was muted"
    assert tab.run(f"{MUTE}.ariaPressed") == "true"


def mute_the_cheer(tab):
    tab.visit("/")
    mute_during(tab, 2, 0.5)
    tab.click("Watch the coach")
    expect_silence(tab)
    assert tab.run("heardAt > mutedAt - 0.1"), "There was no cheer to cut"

    tab.click("Your turn")
    tab.click("Kick")
    tab.wait_for(IS_REPLAYING, True)
    expect_silence(tab)

    tab.click("Mute")
    tab.click("Try again")
    tab.click("Kick")
    tab.wait_for("listen(), heardAt > mutedAt", True)


def mute_each_sound(tab, code):
    """The strike comes first, and then any touch together with the crowd."""
    tab.visit(f"/?kick={code}")
    tab.click("Use this setup")
    for sound_number in [1, 2]:
        tab.run("soundCount = 0; mutedAt = -1")
        mute_during(tab, sound_number, 0.02)
        tab.click("Kick")
        expect_silence(tab)
        tab.wait_for(IS_REPLAYING, True)
        expect_silence(tab)
        tab.click("Mute")
        tab.click("Try again")
    assert tab.run("heardAt > 0"), "Nothing was ever heard"


def mute_from_another_tab(tab, other):
    other.visit("/")
    tab.call("Page.bringToFront")
    tab.visit("/")
    tab.click("Watch the coach")
    tab.wait_for("listen(), soundCount >= 2", True)
    other.call("Page.bringToFront")
    other.click("Mute")
    expect_silence(tab)


def open_muted(tab):
    tab.call("Page.bringToFront")
    tab.visit("/")
    tab.click("Kick")
    tab.wait_for(IS_REPLAYING, True)
    assert tab.run("heardAt") == -1, "A page that opened muted was heard"


with open_browser() as browser:
    tab = Tab(browser, LISTEN)
    mute_the_cheer(tab)
    mute_each_sound(tab, "arc_250_850_-300_256_90_0_0")  # The frame rings, and the crowd groans.
    mute_each_sound(tab, "arc_250_850_-260_100_110_0_0")  # It thuds into the wall.
    mute_from_another_tab(tab, Tab(browser, LISTEN))
    open_muted(tab)
