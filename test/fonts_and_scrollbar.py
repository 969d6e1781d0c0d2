#!/usr/bin/env python3
"""The panels keep apart in the browser's larger fonts, and beside a desktop's scrollbar.

The page tests' browser has only the usual font, and hides its scrollbar.
"""
import itertools
import math

from chromium import becomes_true, open_ocean

ALL_BUT_THE_LANTERNFISH = """sprat turtle wrasse sailjack ray krill comb squid hatchet prawn whale
    dragon cloak angler eel chain octopus jelly snailfish sea_pig""".split()
MARKS = [{"species": it, "depth": 5, "minute": 0} for it in ALL_BUT_THE_LANTERNFISH]
WIDTHS = [320, 360, 480, 530, 559, 560, 580, 599, 600, 899, 900, 1000, 1280]
HEIGHTS = [256, 389, 390, 499, 500, 549, 550, 599, 600, 667, 700]

# A copy of the page keeps its toast and its hint for as long as the test takes.
FREEZE_AT_THE_LONGEST_TOAST = """(() => {
  const page = document.querySelector("main").parentElement;
  if (!page.querySelector(".toast")?.innerText.includes("met them all")) return false;
  page.replaceWith(page.cloneNode(true));
  document.querySelector(".toasts").showPopover();
  return true;
})()"""

FAULTS = """(() => {
  const panels = [...document.querySelectorAll(".readout, .hint, nav, nav button, .corner, .toast")];
  const overlap = (a, b) =>
    a.left < b.right && b.left < a.right && a.top < b.bottom && b.top < a.bottom;
  const faults = panels.flatMap((panel, i) => panels.slice(0, i)
    .filter(other => overlap(panel.getBoundingClientRect(), other.getBoundingClientRect()))
    .map(other => `${panel.innerText} is on ${other.innerText}`));
  const sea = document.querySelector("canvas").getBoundingClientRect();
  if (sea.height < 80) faults.push("no room to dive");

  // All that her ring sweeps as she steers from side to side, as paint/frame.stet places it.
  const comfortable = Math.min(sea.width / 560, sea.height / 700);
  const zoom = Math.min(Math.max(comfortable, sea.width / 1700), sea.height / 400);
  const [middle, side] = [sea.top + sea.height * 0.46, Math.max(110 * zoom, sea.width / 2 - 580 * zoom)];
  const ring = {left: side, right: sea.width - side, top: middle - 140 * zoom, bottom: middle + 140 * zoom};
  for (const panel of document.querySelectorAll(".hint, .toast")) {
    const box = panel.getBoundingClientRect();
    if (overlap(box, ring)) faults.push(`${panel.innerText} is on her ring`);
    if (box.top < 0 || box.left < 0 || box.right > innerWidth || panel.scrollWidth > panel.clientWidth) {
      faults.push(`${panel.innerText} is cut off`);
    }
  }
  return faults;
})()"""

HAS_A_SIDEBAR = "document.querySelector('aside').checkVisibility()"

HINT_IS_OVER_THE_OCEAN = """document.querySelector(".hint").getBoundingClientRect().top
  < document.querySelector("canvas").getBoundingClientRect().bottom"""


def windows():
    """Each is a font's size, a width and a height. The smallest window grows with the font."""
    for font, width, height in itertools.product([16, 18, 20, 24], WIDTHS, HEIGHTS):
        yield font, math.ceil(width * font / 16), math.ceil(height * font / 16)
    yield from itertools.product([18, 20, 24], [w for w in WIDTHS if w >= 480], HEIGHTS[1:])
    yield from itertools.product([20, 24], [683, 950, 1024], [650])


def set_window(tab, font, width, height):
    tab.call("Page.setFontSizes", fontSizes={"standard": font})
    tab.resize(width, height)
    assert tab.run("getComputedStyle(document.documentElement).fontSize") == f"{font}px"


def check_that_the_layouts_grow_with_the_font(tab):
    for font, least_width, test in [
        (20, 1125, HAS_A_SIDEBAR),
        (24, 1350, HAS_A_SIDEBAR),
        (20, 750, HINT_IS_OVER_THE_OCEAN),
    ]:
        for width in [least_width - 1, least_width]:
            set_window(tab, font, width, 800)
            assert tab.run(test) == (width == least_width), (font, width, test)


def main():
    with open_ocean() as tab:
        assert tab.run("innerWidth > document.documentElement.clientWidth"), "no scrollbar"
        tab.load_chart(MARKS)
        tab.click("Noon")
        tab.run("scrollTo(0, 4680)")  # This is 580 m, where the lanternfish are.
        assert becomes_true(lambda: tab.run(FREEZE_AT_THE_LONGEST_TOAST)), "no lanternfish came"
        found = []
        for font, width, height in windows():
            set_window(tab, font, width, height)
            found += [(font, width, height, fault) for fault in tab.run(FAULTS)]
        assert found == [], found
        check_that_the_layouts_grow_with_the_font(tab)


main()
