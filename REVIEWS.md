# Reviews

## 2027-01-08, of f18f477

I found one small bug, and none in the three rules of SPEC.md or in a school's fright.

### What I tried

- **In Chromium, on the built page:** following lanternfish with white and then red, following twice, setting and dragging the clock meanwhile, the keys with the focus in several places, and reaching the floor at six screen scales. Also two tabs, erasing in one of them or while the page was away, a browser killed 0.3 s after a sighting and 0.2 s after erasing, seven damaged charts, and the largest chart. With its 10,080 marks, the page ran at 52 frames a second, and the logbook opened in about 2 s.
- **Through the rules:** 30 days on end of following each of the 13 species that I thought likeliest to leave gaps. Every day earned its star, with marks in at least 20 hours. Red after 5 to 240 s of white charted each of seven shy species within 2 s. In 6,804 dives by a child who obeys the hints, none sent her back to a lamp that had failed on that animal. Over all 1,440 minutes, only the wrasse cross a predator's layer.
- **Against the proofs:** eight deliberate slips in a scratch copy, such as steering the wrong way, and a calm animal that never slows down. `stet prove` passed with all eight, so README.md now says which parts aren't proved.

### Bugs

1. **Damage at the start of a saved chart loses all its marks, though they're intact.** It takes damaged storage, so it should be rare.
   - Input: set `localStorage["stet-account/:unsent/chart"]` to `{"sightinXs":[{"species":"squid","depth":660,"minute":720},{"species":"krill","depth":280,"minute":720}]}`, which has one wrong letter, and reload. Cutting the first four characters off an undamaged chart does the same.
   - Right answer: "2 of 21", both marks, and "Part of your chart couldn't be read." The owner's rule in README.md is "Loading a chart loses no possible mark", and damage further on in the same text does keep both.
   - What it did: "0 of 21" and "Your chart couldn't be read." After her next sighting and a reload, the chart has only that sighting. The old text is left under "chart.replaced", which the page never shows her.

### For the owner to decide

- **Should a pinch end following?** On a touch screen, pinching the ocean to zoom in on the animal ends it. README.md doesn't list that among the things that do.
- **Should the marker lag as the hint does?** I scrolled quickly from 5 m to the krill at 280 m, and pressed the marker 0.7 s later. It was still for a Sunsprat, and took her back up to 6 m. The hint's two seconds allow this, but a child may think that it's pointing at something nearby.
- **Does a very wide, short window matter?** At 1920 by 300 the cliffs stop at a straight edge on each side, with empty water beyond.
- README.md's question about a fright stopping at the edge of the lamp's light is still open.

## 2027-01-08, a second review, of f2c2834

I looked where the review above didn't, and found one bug, which loses sightings. I found none in the three rules of SPEC.md. The code hasn't changed since that review, so its bug is still open.

### What I tried

- **Saving, in Chromium on the built page:** storage that's blocked, and storage that's full, followed by a reload, an erase or a second tab. Also a browser killed three times running and reopened with two tabs, going away and back, plain HTTP that isn't a secure context, and two windows that each followed a species for eight minutes. Memory stayed level meanwhile.
- **The controls:** Caps Lock, keys in the logbook and after erasing, Escape from the question about erasing, and a double click or tap on "Follow it" at seven sizes. While following, I tried Tab, a sideways wheel, a frozen tab, and the wheel over the sidebar and the logbook. I also tried the browser's larger fonts at seven sizes, and a light high-contrast theme.
- **Through the rules:** following each of the 21 species while pressing Dawn, Noon, Dusk and Night every 1, 1.5, 3 or 5 s. No mark was more than 336 drawn units from its layer, and at 3 s or slower each earned its star. I also followed each for an hour, timing how long her ring was without it.

### Bugs

1. **After a failed save, a tab stops saving if another tab then changes the chart.** All that she sees in it from then on is lost at the next reload, though the browser has room again. It takes a failed save and a second tab, so it should be rare.
   - Input: start with an empty chart, and stop the clock in each tab.
     1. In tab A, scroll to 720 and meet the wrasse.
     2. Fill `localStorage` with a junk key, scroll to 2880 and meet the krill. She's told "Your changes couldn't be saved on this device."
     3. Delete the junk. Open tab B, scroll to 3780, meet the comb, and close B.
     4. In A, switch to red, scroll to 4680 and meet the lanternfish. Dismiss the notice, then scroll to 5220 and meet the squid. Wait a minute, and reload.
   - Right answer: all five species. README.md says "If a save fails she's told, and the next save catches up", and that two tabs can lose a sighting only if they save within a few milliseconds. Without tab B, the next save does catch up.
   - What it did: A charted the krill, the lanternfish and the squid, but saved none of them, and never showed the comb. No notice came for the squid. After the reload she had only the wrasse and the comb.
   - It's the same if B erases the chart in step 3. A goes on showing the erased marks and saves no new ones, so the reload leaves her with nothing. If the erased chart was a damaged one, A's next sighting also puts its text back, under "chart.replaced", though "Erasing it leaves no copy in the browser."
   - A page test shows it too, with `set_storage_full` and two tabs.

### For the owner to decide

- **Should the page fit the browser's larger fonts?** With a 20 px font at 1024, 950 or 683 by 650, a toast covers most of the Logbook button for its four seconds. README.md's rule is that the panels keep off each other in any window, but it's tested only in the usual font.
- **Should it work in a light high-contrast theme?** There the shadows of unmet animals are blank white buttons, and the clock's slider has no track.
- **Should the hint say when she's waiting for an animal?** While following with the right lamp, her ring was without it for up to 28 s with the eel, 27 s with the whale and 24 s with the turtle. That's nearly three hours on the clock, and no hint tells her why. README.md allows the wait.
- **Should a double tap on "Follow it" reach what's behind the logbook?** At 844 by 390, the second tap landed on the clock's slider, and changed the morning to about 9 pm.
- **Is README.md's gap for two tabs acceptable?** With two windows following at once, one showed a mark that was then lost, out of 100 in eight minutes. She isn't told.
