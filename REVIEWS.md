# Reviews

## 2027-01-08, of f18f477

I found one small bug, and none in the three rules of SPEC.md or in a school's fright.

### What I tried

- **In Chromium, on the built page:** following lanternfish with white and then red, following twice, setting and dragging the clock meanwhile, the keys with the focus in several places, and reaching the floor at six screen scales. Also two tabs, erasing in one of them or while the page was away, a browser killed 0.3 s after a sighting and 0.2 s after erasing, seven damaged charts, and the largest chart. With its 10,080 marks, the page ran at 52 frames a second, and the logbook opened in about 2 s.
- **Through the rules:** 30 days on end of following each of the 13 species that I thought likeliest to leave gaps. Every day earned its star, with marks in at least 20 hours. Red after 5 to 240 s of white charted each of seven shy species within 2 s. In 6,804 dives by a child who obeys the hints, none sent her back to a lamp that had failed on that animal. Over all 1,440 minutes, only the wrasse cross a predator's layer.
- **Against the proofs:** eight deliberate slips in a scratch copy, such as steering the wrong way, and a calm animal that never slows down. `stet prove` passed with all eight, so README.md now says which parts aren't proved.

### Bugs

1. **Damage at the start of a saved chart loses all its marks, though they're intact.** It takes damaged storage, so it should be rare.
   - Input: set `localStorage["stet-account/:unsent/chart"]` to `{"sightinXs":[{"species":"squid","depth":660,"minute":720},{"species":"krill","depth":280,"minute":720}]}`, which has one wrong letter, and reload. Cutting the first four characters off an undamaged chart does the same.
   - Right answer: "2 of 21", both marks, and "Part of your chart couldn't be read." The owner's rule in README.md is "Loading a chart loses no possible mark", and damage further on in the same text does keep both.
   - What it did: "0 of 21" and "Your chart couldn't be read." After her next sighting and a reload, the chart has only that sighting. The old text is left under "chart.replaced", which the page never shows her.

### For the owner to decide

- **Should a pinch end following?** On a touch screen, pinching the ocean to zoom in on the animal ends it. README.md doesn't list that among the things that do.
- **Should the marker lag as the hint does?** I scrolled quickly from 5 m to the krill at 280 m, and pressed the marker 0.7 s later. It was still for a Sunsprat, and took her back up to 6 m. The hint's two seconds allow this, but a child may think that it's pointing at something nearby.
- **Does a very wide, short window matter?** At 1920 by 300 the cliffs stop at a straight edge on each side, with empty water beyond.
- README.md's question about a fright stopping at the edge of the lamp's light is still open.
