#!/usr/bin/env python3
"""A high-contrast theme hides nothing that's told by a picture or a color.

The page tests' browser has no such theme, so this uses a real one.
"""
from chromium import becomes_true, open_ocean

# The red, green and blue of each pixel in each match, by rows, from a screenshot.
PIXELS = """(async (png, selector) => {
  const picture = await createImageBitmap(new Blob([Uint8Array.from(atob(png), it => it.charCodeAt())]));
  const pen = new OffscreenCanvas(picture.width, picture.height).getContext("2d");
  pen.drawImage(picture, 0, 0);
  return [...document.querySelectorAll(selector)].map(element => {
    const {x, y, width, height} = element.getBoundingClientRect();
    const {data, width: across, height: down} = pen.getImageData(x, y, width, height);
    return Array.from({length: down}, (_, row) => Array.from({length: across}, (_, column) => {
      const at = (row * across + column) * 4;
      return [data[at], data[at + 1], data[at + 2]];
    }));
  });
})"""

# A theme recolors words and icons to suit its own background, but no other picture. So this gives
# what's behind each of those, and the colors of everything that's painted but has no words or icon.
PAINT = """(() => {
  const fill = element => {
    const {backgroundImage, backgroundColor} = getComputedStyle(element);
    if (backgroundImage != "none") return backgroundImage;
    return /^rgba.*, 0\\)$/.test(backgroundColor) ? null : backgroundColor;
  };
  const backdrop = element => fill(element) ?? backdrop(element.parentElement);
  return [...document.querySelectorAll("body *:not(svg *, .glyph, .marker *)")].map(element => {
    const name = `${element.parentElement.className} > ${element.localName}.${element.classList}`;
    if (element.localName == "svg") return [name, backdrop(element)];
    const isWordless = !element.textContent.trim() && !element.querySelector(".glyph");
    return [name, isWordless && element.checkVisibility() ? fill(element) : null];
  });
})()"""

SETTLE = "Promise.allSettled(document.getAnimations().map(it => it.finished)).then(() => true)"


def set_theme(tab, theme):
    features = {"forced-colors": "active", "prefers-color-scheme": theme} if theme else {}
    features = [{"name": name, "value": value} for name, value in features.items()]
    tab.call("Emulation.setEmulatedMedia", features=features)
    tab.run(SETTLE)


def pictures(tab, selector):
    return tab.run(f"{PIXELS}({tab.call('Page.captureScreenshot')['data']!r}, {selector!r})")


def middle_row(picture):
    return picture[len(picture) // 2]


def shape_in(picture):
    """Where it differs from its backdrop, leaving out the edge."""
    rows = [row[2:-2] for row in picture[2:-2]]
    backdrop = sum(rows[0][0])
    return frozenset(
        (x, y)
        for y, row in enumerate(rows)
        for x, color in enumerate(row)
        if abs(sum(color) - backdrop) > 30
    )


def faults_in_shadows(tab, place):
    shapes = {shape_in(it) for it in pictures(tab, f"{place} .collection .secret")}
    count = sum(len(shape) >= 10 for shape in shapes)
    return [] if count == 21 else [f"{count} shadows can be told apart in the {place}"]


def faults_in_track(tab):
    row = middle_row(pictures(tab, "input")[0])
    night, dawn, day = (row[len(row) * hour // 24] for hour in [2, 6, 10])
    is_right = sum(night) < sum(dawn) and dawn[0] > dawn[2] and day[2] > day[0]
    return [] if is_right else ["the slider has no track"]


def faults_in_bars(tab):
    colors = [row[len(row) // 2] for row in map(middle_row, pictures(tab, ".bar"))]
    strongest = [color.index(max(color)) for color in colors if max(color) - min(color) > 100]
    return [] if strongest == [0, 1, 2] else [f"the bars are {colors}"]


def faults_in_paint(tab, theme):
    set_theme(tab, None)
    usual = tab.run(PAINT)
    set_theme(tab, theme)
    themed = tab.run(PAINT)
    painted = [(before, after) for before, after in zip(usual, themed, strict=True) if before[1]]
    assert len(painted) > 21, painted
    return sorted({f"{before[0]} has lost its colors" for before, after in painted if before != after})


def stop_at_30_m_with_an_empty_chart(tab):
    tab.run("scrollTo(0, 360)")
    assert becomes_true(lambda: tab.run("document.querySelector('.depth')?.innerText") == "30 m")
    tab.run("document.querySelector('canvas').style.height = 0")  # The dive waits.
    if tab.run("!!document.querySelector('.mark')"):
        tab.erase_chart()
        close_the_logbook(tab)
    assert becomes_true(lambda: tab.run("!document.querySelector('.mark, .toast')"))


def close_the_logbook(tab):
    tab.click("Close the logbook")
    assert becomes_true(lambda: tab.run("!document.querySelector('dialog')"))


def main():
    with open_ocean() as tab:
        tab.resize(1280, 800)
        tab.click("Stop the clock")
        tab.click("Noon")
        stop_at_30_m_with_an_empty_chart(tab)

        found = []
        for theme in ["light", "dark"]:
            set_theme(tab, theme)
            faults = faults_in_shadows(tab, "aside") + faults_in_track(tab) + faults_in_bars(tab)
            tab.click("Logbook")
            tab.run(SETTLE)
            faults += faults_in_shadows(tab, "dialog")
            tab.run("document.querySelector('dialog .collection button').click()")
            faults += faults_in_paint(tab, theme)
            close_the_logbook(tab)
            found += [(theme, fault) for fault in faults]
        assert found == [], found


main()
