# Down the Water Column

Sink from the sunlit surface of an invented ocean to the floor of a trench. Red light fades, then green, then blue. Twenty-one species live on the way down, and the hour and the color of your lamp decide which you meet.

It's written in Stet, whose pages are experimental. It has been tried only in Chromium.

    stet run --watch    # serves it at http://127.0.0.1:8080, with Node 22.15 or later
    stet test           # the page tests need Chromium
    stet prove

## How to play

- **Scroll** to sink, and **tap** the water to steer. The arrow keys do both.
- **Keep an animal in your ring** for a moment, and it goes on your chart at that depth and time.
- **Switch the lamp** (W, R, N). White scares shy animals, and most of them can't see red. Blue animals stay black in red light, and glass ones show only by their glow, with the lamp off.
- **Change the hour.** A day takes four minutes, and you can stop the clock (C) or drag it. Follow a layer up at dusk, and your sightings draw its climb.
- **Open the logbook** (L) for a large chart, and a clue to each animal that you haven't met. The dive waits while it's open.

The browser keeps the chart between visits. A species gets one mark for each hour in each of twenty bands of depth. The shallows are drawn larger than the deep, in the ocean and on the chart.

## The rules

They're in site/src/rules, which has no vars or views.

**An animal flees only from light that reaches it in a color it can see.**

- Proved: an animal flees only if some of the lamp's light is left where it is, in a color that its eyes see. For any other animal, the step that moves it comes out exactly as it would with the lamp off and the submarine elsewhere. (ocean.stet)
- Proved: nothing is startled with the lamp off, by a red lamp that it can't see, or if it's blind. In dim water, a white lamp nearby startles every shy animal. (senses.stet)
- Only tested: working out the light from an animal's place and the submarine's, and that a startled animal then swims away.

**Migration moves animals without changing any species' head count.**

- Proved: the ocean always holds just the number of each species that species.stet lists. (ocean.stet)

**The chart holds only the depths and hours at which she really saw something.**

- Proved: each sighting that a dive makes has the species and the depth of a real animal, and the minute on the clock. That animal is inside the ring, and the rules count it as lit or glowing. In the pitch dark, only a glowing one counts. (dive.stet, sighting.stet, senses.stet)
- Proved: a chart starts empty. Given a sighting, it adds that very one unless it has one like it, and loses none. (chart.stet)
- Only tested: turning a place into a depth, which light shows which animal, and that an animal which counts is on the canvas and painted brightly enough to see. So is the page's part: each mark is drawn in the right place, and nothing is sighted in a hidden tab or behind the logbook.
- A saved chart is trusted if its species, depths and times are possible ones, so editing the browser's storage can forge a sighting.

**Each species follows its preferred brightness and avoids its predators.**

- Proved: the depth that a species wants has the nearest light in its habitat to its favorite. Given the depths of its predators, it takes the nearest depth to that one which is out of their range. (migration.stet)
- Only tested, though for every minute of the day: there always is such a depth, and each layer is clear of the predators that the food web gives it.
- It's the middles of the layers that keep apart. Single animals stray from those, and a layer may have to swim through a predator's to get to safety. Nothing is eaten.

**Red fades, then green, then blue.**

- Proved: at every depth and minute, the sky's light has no more red than green, and no more green than blue. Going deeper never brightens it. (light.stet)
- Only tested: the colors that are painted for it.

## The hints

A hint starts with the nearest animal that she hasn't met. If none is near, it's about an animal in her ring, or the place and the hour.

**She's told to tap an animal only if her lamp would let her chart it. Otherwise the hint is about the lamp.**

With the lamp off it says to try a lamp, and with the wrong one on it names the one that the logbook gives. Whether the animal is bolting makes no difference. A glass animal gets no hint while daylight drowns its glow, as it can just after the clock is set.

- Proved, for any animal at any place and minute: if the advice is to tap it, her lamp lets it count anywhere in her ring. Otherwise the advice asks for another lamp. Under water, there's always such advice when an unmet animal that some lamp would let count is near. (advice.stet)
- Only tested: the words say what the advice means, and the animal that's chosen is the nearest.

**The hints never send her back to a lamp that has just failed on that animal.**

A hint about the lamp keeps to its animal until the lamp is right, she meets it, or it's out of range. The range is longer if her lamp has scared it, or she has just done as she was told. If she turns off a lamp that failed, the hint still names the right one. Once she has been told to tap, the next hint is about whoever is nearest.

- Proved: a lamp that the advice names always works for that animal. If she stays in range, with the clock and the animals held still, doing as it says ends in "tap it" for the same animal in two switches at most, whoever else is near. (advice.stet)
- Only tested: the same while the animals swim, and that "try a lamp" doesn't follow a lamp that failed.

**No hint gives away a name before she has met the animal.**

- Proved: the advice tells an animal's story only if it's on her chart. (advice.stet)
- The other hints are fixed words, with no names in them. A story that's up when she erases the chart still gets its two seconds.

**A hint stays up for at least two seconds.**

It changes sooner only when she switches the lamp, sets the clock, meets a new animal, or leaves or reaches the surface. So while she travels, or the clock runs, it can be a couple of seconds behind.

- Proved: an update keeps the hint unless two seconds have passed or one of those has happened, and then it gives the latest advice. After an update, the hint never asks for the lamp that's on. (hint.stet)
- Only tested: the page updates the hint as she switches the lamp or sets the clock, and every 0.4 seconds besides.

## The rest of the code

In site/src, voyage.stet and logbook.stet hold the state. art/ has the animals' outlines, paint/ draws the canvas, and views/ has the markup.

The page uses Stet's look, icons, dialog, toasts, tooltips and shortcuts. It leaves out extra/gestures and extra/zoomable, since the browser's own scrolling does the diving. It leaves out extra/data_table and tabs, since the chart is one picture and there's no table, and extra/panes, since a child has no need to resize the sidebar.
