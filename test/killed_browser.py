#!/usr/bin/env python3
"""Her chart outlasts a browser that's killed, and so does its erasure.

A page test can't kill its browser, or see the copy that Stet keeps in IndexedDB, so this does.
"""
import time

from chromium import becomes_true, new_profile, run_browser, serve_site

# Stet does this when it saves over a damaged chart.
SET_A_COPY_ASIDE = """for (const key of Object.keys(localStorage)) {
  if (key.endsWith("chart")) localStorage[key + ".replaced"] = localStorage[key];
}"""

ALL_THAT_IS_STORED = """(async () => {
  const answer = request => new Promise(resolve => request.onsuccess = () => resolve(request.result));
  const found = [{...localStorage}, {...sessionStorage}];
  for (const {name} of await indexedDB.databases()) {
    const database = await answer(indexedDB.open(name));
    for (const store of database.objectStoreNames) {
      for (const value of await answer(database.transaction(store).objectStore(store).getAll())) {
        found.push(value instanceof Blob ? await value.text() : value);
      }
    }
    database.close();
  }
  return JSON.stringify(found, (_, value) => value instanceof Map ? [...value] : value);
})()"""


def stored_sightings(tab):
    return tab.run(ALL_THAT_IS_STORED).count("species")


def marks(tab):
    return tab.run("[...document.querySelectorAll('aside .mark')].map(it => it.ariaLabel)")


def meet(tab, name, y):
    tab.run(f"scrollTo(0, {y})")
    assert becomes_true(lambda: any(name in mark for mark in marks(tab))), f"no {name} came"


def meet_three_species(tab):
    tab.click("Stop the clock")
    meet(tab, "Ember wrasse", 720)
    time.sleep(6)  # Chromium puts a page's first save on disk by now, and holds later ones back.
    meet(tab, "Spark krill", 2880)
    meet(tab, "Ghost comb", 3780)


def main():
    url = serve_site()
    with new_profile() as profile:
        with run_browser(profile, url) as tab:
            meet_three_species(tab)
            tab.click("Logbook")  # The dive waits.
            time.sleep(3)
            made = marks(tab)

        with run_browser(profile, url) as tab:
            assert becomes_true(lambda: marks(tab) == made), f"{made} became {marks(tab)}"
            assert stored_sightings(tab) >= 2 * len(made), "the copy in IndexedDB wasn't found"
            tab.run(SET_A_COPY_ASIDE)
            tab.erase_chart()
            assert becomes_true(lambda: stored_sightings(tab) == 0), tab.run(ALL_THAT_IS_STORED)
            time.sleep(3)

        with run_browser(profile, url) as tab:
            assert becomes_true(lambda: stored_sightings(tab) == 0), tab.run(ALL_THAT_IS_STORED)
            assert marks(tab) == []


main()
