#!/usr/bin/env python3
"""Has Chromium refuse to read the saved kicks, which a page test has no way to do."""
from chromium import Tab, open_browser

# IndexedDB's reads throw for as long as the flag is set.
REFUSE = """
for (const name of ["get", "getAll", "getAllKeys", "openCursor", "openKeyCursor"]) {
  const read = IDBObjectStore.prototype[name];
  IDBObjectStore.prototype[name] = function (...given) {
    if (sessionStorage.refuse) throw new DOMException("refused", "UnknownError");
    return read.apply(this, given);
  };
}"""

# The tally, whether the log owns up, and whether "Start over" is enabled.
RECORD = """[
  [...document.querySelectorAll(".tally dd")].map(count => count.textContent).join(" "),
  !!document.querySelector(".log")?.textContent.includes("Some saved kicks couldn't be read"),
  !!document.querySelector(".log > header button:enabled"),
]"""

# What the scoreboard says, and whether "Kick" is disabled.
MATCH = """[
  document.querySelector("#match-note")?.textContent,
  document.querySelector("aside .primary").disabled,
]"""


def reload(tab, is_refused):
    # The page objects to leaving until all that it has saved is on disk.
    tab.wait_for("dispatchEvent(new Event('beforeunload', { cancelable: true }))", True)
    tab.run(f"window.isStale = true; sessionStorage.refuse = '{'yes' if is_refused else ''}'")
    tab.call("Page.reload")
    tab.wait_for("!window.isStale", True)


def play(tab):
    tab.visit("/")
    tab.click("Kick")
    tab.wait_for(RECORD, ["0 1 0 0", False, True])

    # The log owns up, play goes on, and the kick that it couldn't read isn't lost.
    reload(tab, is_refused=True)
    tab.wait_for(RECORD, ["0 0 0 0", True, True])
    tab.click("Kick")
    tab.wait_for(RECORD, ["0 1 0 0", True, True])

    # A match waits, since a kick would start it again.
    tab.click("Match")
    tab.wait_for(MATCH, ["The match waits until your saved kicks can be read.", True])
    reload(tab, is_refused=False)
    tab.wait_for(RECORD, ["0 2 0 0", False, True])
    tab.click("Match")
    tab.wait_for(MATCH, ["First to three. She starts on her usual mark, 0.50 m right.", False])

    # Erasing takes kicks that were never read, if the browser answers by then. The last kick shows
    # that the record has been read, and that it has no others.
    reload(tab, is_refused=True)
    tab.wait_for(RECORD, ["0 0 0 0", True, True])
    tab.run("sessionStorage.refuse = ''")
    tab.click("Start over")
    tab.click("Erase")
    tab.wait_for("!document.querySelector('dialog[open]')", True)
    tab.click("Kick")
    tab.wait_for(f"{RECORD}[0]", "0 1 0 0")
    reload(tab, is_refused=False)
    tab.wait_for(RECORD, ["0 1 0 0", False, True])


with open_browser() as browser:
    play(Tab(browser, REFUSE))
