#!/usr/bin/env python3
"""Every way of scrolling ends following, and moves her, though the page is scrolling itself too.

The page tests' browser has no scrollbar, and its clock stands still during a step, so this uses a
real one.
"""
import time

from chromium import becomes_true, open_ocean

MARKS = [{"species": it, "depth": 660, "minute": 720} for it in ["squid", "angler"]]


def is_following(tab):
    return tab.run("!!document.querySelector('aside .mark.faded')")


def mouse(tab, kind, x, y, **more):
    tab.call("Input.dispatchMouseEvent", type=kind, x=x, y=y, **more)


def turn_the_wheel(tab):
    mouse(tab, "mouseWheel", 300, 300, deltaX=0, deltaY=500)


def press_page_down(tab):
    for kind in ["rawKeyDown", "keyUp"]:
        tab.call("Input.dispatchKeyEvent", type=kind, key="PageDown", windowsVirtualKeyCode=34)


def click_the_scrollbar(tab):
    x, y = tab.run("[innerWidth - 7, innerHeight - 60]")
    for kind in ["mousePressed", "mouseReleased"]:
        mouse(tab, kind, x, y, button="left", clickCount=1)


def swipe(tab):
    for step, kind in enumerate(["touchStart"] + ["touchMove"] * 10 + ["touchEnd"]):
        points = [] if kind == "touchEnd" else [{"x": 200, "y": 400 - step * 30}]
        tab.call("Input.dispatchTouchEvent", type=kind, touchPoints=points)


def scroll_as_a_screen_reader_would(tab):
    tab.run("scrollBy(0, 500)")


def follow_a_squid_up_at_dusk(tab):
    tab.click("Dusk")
    tab.click("Arrow squid")
    tab.click("Follow it")
    time.sleep(3)
    assert is_following(tab), "it ended by itself"


def main():
    with open_ocean() as tab:
        tab.resize(1000, 600)
        tab.load_chart(MARKS)
        for scroll in [
            turn_the_wheel,
            press_page_down,
            click_the_scrollbar,
            swipe,
            scroll_as_a_screen_reader_would,
        ]:
            follow_a_squid_up_at_dusk(tab)
            start = tab.run("scrollY")
            scroll(tab)
            assert becomes_true(lambda: not is_following(tab)), scroll.__name__
            time.sleep(1)  # Long enough for anything to pull her back.
            assert becomes_true(lambda: tab.run("scrollY") > start + 100), scroll.__name__


main()
