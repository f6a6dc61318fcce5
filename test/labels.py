#!/usr/bin/env python3
"""Checks that the words on a canvas are whole. A page test can't tell what's written on one."""
import random

from chromium import Tab, open_browser

WATCH = """
// Each canvas keeps its labels, with their pixels as they were when they were written.
const { clearRect, fillText } = CanvasRenderingContext2D.prototype;
const pixelsOf = (pen, box) => pen.getImageData(box.x, box.y, box.width, box.height).data.join();
CanvasRenderingContext2D.prototype.clearRect = function (...given) {
  clearRect.apply(this, given);
  this.canvas.labels = [];
};

CanvasRenderingContext2D.prototype.fillText = function (text, x, y) {
  fillText.call(this, text, x, y);
  if (!/[a-z]/.test(text)) return;  // A number on a shirt isn't a label.
  const ink = this.measureText(text);
  const box = new DOMRect(
    x - ink.actualBoundingBoxLeft,
    y - ink.actualBoundingBoxAscent,
    ink.actualBoundingBoxLeft + ink.actualBoundingBoxRight,
    ink.actualBoundingBoxAscent + ink.actualBoundingBoxDescent,
  );
  this.canvas.labels.push({ text, box, pixels: pixelsOf(this, box) });
};

// Each label's words, and what's wrong with it.
window.labelsOn = id => {
  const canvas = document.getElementById(id);
  const frame = canvas.getBoundingClientRect();
  return canvas.labels.map(({ text, box, pixels }) => {
    const { left, right, top, bottom } =
      new DOMRect(frame.x + box.x, frame.y + box.y, box.width, box.height);
    const cover = [...document.querySelectorAll("figcaption, li, p")].find(element => {
      const other = element.getBoundingClientRect();
      return other.left < right && left < other.right && other.top < bottom && top < other.bottom;
    });

    if (cover) return [text, `is under "${cover.textContent}"`];
    if (pixels != pixelsOf(canvas.getContext("2d"), box)) return [text, "is painted over"];
    const isInside =
      frame.left <= left && right <= frame.right && frame.top <= top && bottom <= frame.bottom;
    return [text, isInside ? null : "is cut short"];
  });
};

// The game's clock runs fast, so that there's little to wait for.
const onFrame = requestAnimationFrame;
window.requestAnimationFrame = then => onFrame(time => then(time * 6));
window.painted = async () => { for (let i = 0; i < 3; i++) await new Promise(onFrame) };
"""

GO_TO_END = """{
  const slider = document.querySelector(".track input");
  slider.value = slider.max;
  slider.dispatchEvent(new Event("input", { bubbles: true }));
}"""

SIZES = [(320, 568), (390, 844), (568, 320), (667, 375), (844, 390)]
SIZES += [(744, 1133), (768, 1024), (820, 1180), (1280, 800)]

# The second is for a plan that has no room for the first.
HINTS = ["offside drag him into her sight line", "offside drag him"]


def whole_labels(tab, canvas, size, what):
    width, height = size
    device = {"width": width, "height": height, "deviceScaleFactor": 1, "mobile": False}
    tab.call("Emulation.setDeviceMetricsOverride", **device)
    tab.wait_for("[innerWidth, innerHeight]", [width, height])
    labels = tab.run(f"painted().then(() => labelsOn('{canvas}'))")
    for text, fault in labels:
        assert not fault, f'At {width} by {height}, "{text}" {fault}, for {what}'
    return [text for text, _ in labels]


def figures_for(tab, code):
    """The labels that a kick's replay ends with, which are the same at every size."""
    tab.visit(f"/?kick={code}")
    tab.wait_for("!!document.querySelector('#guess')", True)
    tab.run(GO_TO_END)
    first, *others = [whole_labels(tab, "guess", size, code) for size in SIZES]
    assert all(other == first for other in others), f"A label is missing, for {code}"
    return first


def check_figures(tab):
    assert figures_for(tab, "arc_-89_850_363_185_77_0_0") == ["1 cm out"]
    assert figures_for(tab, "arc_-40_700_530_200_108_78_61") == ["88 cm out"]

    # High, screened shots that curl or lift, which take her guess and the ball to the edges.
    draw, figure_count = random.Random(1).randint, 0
    for _ in range(12):
        strike = [draw(-400, 400), draw(120, 280), draw(80, 120), draw(-70, 70), draw(-70, 20)]
        labels = figures_for(tab, "arc_-89_850_" + "_".join(map(str, strike)))
        figure_count += any(label.endswith(" out") for label in labels)
    assert figure_count >= 6, f"Only {figure_count} kicks had a figure"


def check_plan(tab):
    tab.visit("/")
    tab.wait_for("!!document.querySelector('#plan')", True)
    labels = whole_labels(tab, "plan", (667, 375), "the first spot")
    assert " ".join(labels) == HINTS[0], labels

    for spot in range(6):
        tab.run(f"document.querySelectorAll('[role=tab]')[{spot}].click()")
        for size in SIZES:
            labels = whole_labels(tab, "plan", size, f"spot {spot + 1}")
            assert " ".join(labels) in (HINTS if size[1] < 390 else HINTS[:1]), (size, labels)


with open_browser() as browser:
    tab = Tab(browser, WATCH)
    check_plan(tab)
    check_figures(tab)
