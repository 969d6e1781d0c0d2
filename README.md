# Down the Water Column

This is a web page for a curious child. She sinks in a submarine from the sunlit surface of an invented ocean to the floor of a trench. Twenty-one species live on the way down, and the hour and the color of her lamp decide which she meets. Her sightings build a chart of who lives where at each hour, and the browser keeps it between visits.

## Running it

The page is written in Stet, whose pages are experimental, and it has been tried only in Chromium.

    stet run --watch    # This serves it at http://127.0.0.1:8080, and needs Node 22.15 or later.
    stet prove          # This takes about two minutes.
    stet test --scripts # This takes about ten, and needs Chromium and Python.

### A first dive

Start with an empty chart, in a window of about 1280 by 800, and leave the lamp off.

1. Press the pause button to stop the clock, and then press **Noon**.
2. Press **Twilight** on the gauge at the right of the ocean. You stop at 200 m, where red is gone, and green and blue aren't.
3. Press the down arrow eight times. You stop at 280 m, and as soon as an animal has stayed in your ring for a moment, a toast says "New animal: Spark krill!" The sidebar now says "1 of 21", and the chart has the krill's mark at noon.
4. Press **Logbook**, and pick the krill. Its page has a Day stamp, and lists your sighting at 12:00 pm, with the krill's own depth.

### How to play

- **Scroll** to sink, and **tap** the water to steer. The arrow keys do both. The shallows are drawn larger than the deep, in the ocean and on the chart.
- **Switch the lamp** (W, R, N). White scares shy animals, and most of them can't see red. Blue animals stay black in red light, and glass ones show only by their glow, with the lamp off.
- **Tap the marker** when a hint says to, and the submarine goes to that animal. It's a button, so Tab and Enter work too.
- **Change the hour.** A day takes four minutes, and you can stop the clock (C) or drag it.
- **Open the logbook** (L) for a large chart, a list of your sightings, and a clue to each animal that you haven't met. The dive waits while it's open.
- **Follow an animal** that you've met, from its page in the logbook. If you follow one up at dusk, your sightings draw its climb.

## What's proved, and what's only tested

Each rule below is in bold, and the first three are those of SPEC.md. Distances are in whole drawn units. Her *ring* goes 140 of those from the submarine, and her *reach* is as far to each side as she can take that ring. An animal is *calm* when it's no longer bolting.

The proofs take the tables of species, habitats and predators as given. They're about the answers of the code in site/src/rules. Unless a line says otherwise, it's only tested that the page gives that code the right facts, and shows what it answers.

### The three rules of SPEC.md

**An animal flees only from light that reaches it in a color it can see.**

- Proved: an animal flees only if some of her lamp's light reaches it in a color that it sees, even if it catches the fright from a neighbor. One that can't see the light moves exactly as it would with the lamp off and the submarine elsewhere.
- Proved: nothing is startled with the lamp off, by a red lamp that it can't see, or if it's blind. In dim water a white lamp nearby startles every shy animal.
- Proved: the light on an animal depends on its own depth and its own distance from the lamp, to the nearest meter and drawn unit.
- Only tested: one that bolts swims away from the submarine, a calm one slows down, and none leaves the ocean. The buttons and keys switch to the right lamp.

**Migration moves animals without changing any species' head count.**

- Proved: the ocean always holds just the number of each species that species.stet lists.

**The chart holds only the depths and hours at which she really saw something.**

- Proved: each sighting has the species and the depth of a real animal, and the minute on the clock. It takes a look of 0.8 seconds, in every frame of which she's under water, and that animal is in her ring, calm, and lit or glowing. Setting the clock starts a look over.
- Proved: if any such animal would add a mark, she begins a look at one of them, and gets the sighting if that stays true of it for 0.8 seconds.
- Proved: an animal counts only if it has enough light in a color of its skin, or a glow that isn't drowned out. Its colors are then worked out from at least 30% of the brightest light, or from its full glow.
- Proved: a chart starts empty and loses no mark. It adds each sighting unchanged, unless it already has that species in that hour and in that one of twenty bands of depth.
- Proved, of every handler on the page: a sighting is added or saved only if the dive made it, and the chart is erased only once she has agreed. Nothing else writes to the browser's storage. This relies on Stet's model of a page.
- Only tested: each mark and the ring are drawn in the right place, and an animal that counts is on the canvas and bright enough to see. The dive's seconds are real ones, and nothing is sighted in a hidden tab, behind the logbook, or while the canvas is under 80 pixels high.

### Light, layers and schools

**Red fades, then green, then blue.**

- Proved: at every depth and minute, the sky's light has no more red than green, and no more green than blue. Each color runs out deeper than the one before, and going deeper never brightens it.
- Only tested: the water is painted in those colors.

**Each species follows its preferred brightness and avoids its predators.**

- Proved: a species wants the depth in its habitat where the light is closest to its favorite. Its layer takes the nearest depth to that which is in its habitat and out of range of all its predators' layers, and there always is one.
- Proved: in each frame, an animal is told to head for its own species' layer for that minute.
- Only tested: it then gets there.

**Fright passes only between neighbors of the same species, and a school never keeps itself frightened.**

- Proved: an animal bolts just when the lamp scares it, or it's a Spark krill or a Penny lanternfish that can see the lamp's light and has a bolting one of its own species within 100 drawn units. So a fright crosses a school at once, and stops where the light runs out. White light goes just under 500 drawn units, and they can't see red.
- Proved: if the lamp scares none of a species, none of it bolts in that frame, so they're all calm well within a second. Nor does a school bolt that the lamp doesn't scare and that has no neighbor outside it.
- Only tested: one that has caught the fright swims just as a scared one does. Once she has met either species, its page says "When one takes fright, its neighbors bolt too."

### Saving

**A mark that a tab shows is saved, or she's told that it isn't. An erased mark never comes back.**

Each failed save brings a warning, which stays until she dismisses it or the tab has no unsaved marks. The tab shows those marks after the saved ones, and its next save includes them. If another tab has meanwhile saved that species in the same hour and band, that mark takes the place of the unsaved one. Erasing in any tab takes the unsaved marks too.

- Proved: putting a tab's unsaved marks together with the saved chart keeps every saved mark in order, keeps each unsaved one or its like, and adds no other. If a saved mark has gone meanwhile, the result is just the saved chart.
- Only tested: the page shows and saves that result after each sighting, warns her, and hears of another tab's erasure, even in a full browser. Erasing leaves no copy in the browser. The chart outlasts a killed browser, and one from an earlier version of the page is carried on.

**Loading a chart loses no possible mark, and adds or alters none.**

As the page loads a chart, it checks that each mark's species, depth and time are possible ones. The other marks are dropped, and never repaired. She's told "Part of your chart couldn't be read", or "Your chart couldn't be read" if no mark is left, at each visit until the chart is next saved.

- Proved: turning a chart into text and back gives the same chart.
- Only tested: a damaged one keeps, in order, every possible mark whose own text is intact, wherever the damage is, and she's told.

### Stamps and stars

**She has a stamp just when her chart has that species in that part of the day, and its depth is one that she saw.**

The parts are Dawn (4:00 to 7:59 am), Day (8:00 am to 3:59 pm), Dusk (4:00 to 7:59 pm) and Night. Four stamps earn a star, and the sighting that earns it brings a toast. Only then is she told the animal's secret. It "climbs" if its layer is at least 50 m shallower at midnight than at noon, wherever her own marks are.

- Proved: a chart has a stamp just when it has a mark of that species in those hours, and the stamp's depth is the newest such mark's. It has a star just when it has a mark in all four parts.
- Only tested: the right species climb, and the page shows the stamps, stars, count, toast and secret.

### Following

**Following and the marker only steer. They change nothing about who flees, or what counts as a sighting.**

The dive is given a place to head for, and is never told why, so the proofs above cover both. The compiler checks that neither starting to follow nor any frame switches the lamp or sets the clock.

**The submarine keeps one of the species that she follows in her ring.**

It stays a little behind and above the animal, or below it near the surface, so that neither hides the other. It waits in their layer while none is within her reach, or her lamp would scare them. Here and in the hints, an animal that may leave her reach within 2.4 seconds counts as out of it. After she sets the clock, the submarine takes up to two seconds to catch up. While she follows, the sidebar's chart fades the other species.

- Proved: it keeps to its species. It changes animals only if its own is out of reach or the lamp would scare it, and then takes the nearest within reach, if there is one.
- Only tested: it can tell which animals are about to leave her reach, and which the lamp would scare, and it steers as described, so that the animal stays in her ring. A day of following any species with the lamp that its clue gives marks at least 18 hours, and earns its star.

**She can always take over. Once she steers or scrolls, nothing pulls her back.**

Following ends when she scrolls, steers, pinches the ocean, uses the gauge, follows another, erases the chart or reloads, and she carries on from where the submarine is. The lamp, the clock, the logbook, resizing and turning the wheel straight sideways don't end it.

- Proved: steering or taking over ends following, and only a new request can then start it. Until then, no animal has any say in where the submarine is sent.
- Only tested: each of those things ends it or doesn't. The submarine goes where she steers and scrolls, and the page keeps its scroll level with it.

### The hints

The proofs here are about which hint is picked, and hold at the moment that it's picked. Of a hint's words, only the lamps and the animals' names are proved, and the rest are only tested.

**While she steers for herself, a hint starts with the nearest animal that she hasn't met.**

If none is near, it's about an animal in her ring, or the place and the hour. A glass animal gets no hint while daylight drowns its glow, as it can just after the clock is set.

- Proved: under water, the hint is about an unmet animal whenever one is near and within her reach, and some lamp would let it count. When the hint turns to another animal, it's the nearest such one. She can steer her ring to where any such hint's animal is now.
- Proved: she's asked who she missed only if she missed someone, and told that she has met them all only if she has. That hint also tells her to follow one just if a star is missing.
- Only tested: those two hints come on the floor and nowhere else.

**While she follows, the hint is about that species alone, however far off it is.**

- Proved: while she follows a species that's on her chart, the hint is about that species and marks no animal.
- Proved: she's told to wait, as in "Waiting for the Boxhead whale to swim back", only while she follows with a lamp that would do, and none of that species is in her ring. Unless the hint is about the lamp or no lamp would do, she's told to wait just when none is in her ring or within her reach.
- Proved: any other hint that isn't about the lamp asks where it will be in the first part of the day whose stamp is blank, starting with the present part. With none blank, it tells the secret.

**If her lamp wouldn't let her chart the animal, the hint asks for another, and never for one that has just failed on it.**

With the lamp off it says to try a lamp. With the wrong one on, or once she has turned that off, it names the one that the logbook gives. Whether the animal is bolting makes no difference.

A hint about the lamp keeps to its unmet animal until the lamp is right, she meets it, or it's out of range or reach. The range is longer if her lamp has scared it, or she has just done as she was told. Once she has been told to tap, the next hint is about whoever is nearest. If nobody is near, and she had to switch her lamp for that animal, it keeps to it at the longer range.

- Proved: she's told to tap an animal only if her lamp lets it count anywhere in her ring once it's calm, and can't spread a fright to it anywhere below the surface. Any other hint about an unmet animal asks for another lamp. So does the hint while she follows, if her lamp wouldn't do and another would.
- Proved: a lamp that a hint names works for that animal. "Try a lamp" comes only with the lamp off, and never right after a lamp was named for that animal. The hints about shyness, eyes and skin go only to animals that they fit.
- Proved: if she stays in range, with the clock and the animals held still, doing as the hints say ends in "Tap it" for the same animal in two switches at most, whoever else is near.
- Proved: a hint has the words "Try white", "Try the red one", "Try a lamp" or "Turn your lamp off" just when it's meant to ask for those lamps.
- Only tested: two switches are enough while the animals swim. With the clock running and any chart, the hints keep to their animal and never go back to a lamp. From its layer, they lead her to the one species that she lacks. They don't ask for another lamp when hers would do.

**No hint gives away a name before she has met the animal.**

- Proved: a hint names an animal only if it's on her chart. If it no longer is, the hint goes at the next update, so this rule wins over the next one.
- Proved: no hint has the last word of any other species' name, such as "whale". The two squids share theirs.

**A hint stays up for at least two seconds.**

It changes sooner only when she switches the lamp, sets the clock, meets a new animal, erases the chart, leaves or reaches the surface, starts or stops following, or earns a stamp of the species that she follows.

- Proved: an update keeps the hint unless two seconds have passed or one of those has happened, and then picks it afresh. After an update, the hint never asks for the lamp that's on.
- Only tested: the page notices a new stamp, and updates the hint every 0.4 seconds, and at once for each of those things but leaving the surface.

**Whenever she's told to tap an animal, there's something on the screen to tap that takes her to it.**

That marker is four white corners that follow the animal. If the animal is off the screen or under a panel, or there's no room around it, they become an arrow that points to it. Either is 44 pixels square for every animal, and keeps off the gauge's names. A tap steers her to where the animal is, as far as she can steer.

- Proved: a hint has an animal to mark just while it says to tap. That animal changes only when the words may, and each new one starts the two seconds over.
- Proved: if there's a clear spot outside the gauge's column, the marker is wholly on the canvas and under no panel, and an arrow keeps out of that column from top to bottom. The marker is centered on the animal if it fits there, and is an arrow just when it isn't around the animal.
- Only tested: the panels are measured and the animal is found on the screen. There is such a spot, the nearest is taken, and the page draws the marker and steers by it. The animal stays within her reach for as long as the hint is up.

### What's on the screen

These rules are only tested.

**In any window of 320 by 256 or more, the hint and a toast keep off her ring, and the panels and their words keep off each other.**

The sidebar needs a window of 900 by 500. Under 600 pixels wide or high, the hint goes in a strip below the ocean. Under 390 high, or under both 560 wide and 550 high, the depth, a toast and the logbook's button go in a bar above it, without the light bars. The gauge goes if the ocean is under 272 pixels high. These sizes are for the browser's usual font of 16 pixels, and grow in step with it, so the smallest window is 400 by 320 with a font of 20, and 480 by 384 with one of 24.

The page tests try 210 sizes up to 3840 by 2160, with the longest hint, the longest toast, the title and the open logbook. A script tries the longest toast in over 100 sizes beside a desktop's scrollbar, with each font of 16, 18, 20 and 24 pixels.

**No toast shows while the logbook is open, and the logbook's size doesn't depend on the animal that's picked.** A toast shows again as the logbook closes, if its time isn't up. A long page scrolls by itself, and at 390 by 800 and 1280 by 800, its stamps and "Follow it" show without scrolling.

**An animal that crosses the submarine is painted over its hull, but under her window and a pale outline of the hull.** The hull darkens then too, unless the light shows it as yellow.

**In a high-contrast theme, light or dark, the pictures keep the page's own colors.** Those are the animals and their shadows, the chart, the gauge, the clock's track and the light bars with their names. Other words and buttons take the theme's, apart from the lamp that's on.

## Known limits

- If two tabs save within a few milliseconds of each other, one of those two sightings can be lost, and she isn't told. With two windows following at once, that happened to one mark in a hundred.
- A possible mark is trusted. So editing the browser's storage can forge a sighting, and damage that turns a mark into another possible one can't be noticed.
- Only the middles of the layers keep apart. Single animals stray, and a layer may have to swim through a predator's to get to safety. The wrasse do, through the sailjacks, for about a second at 7:26 am and at 4:35 pm. Nothing is eaten.
- While she follows, her ring can be empty for nearly half a minute, which is three hours on the clock. The eel, the whale and the turtle keep her waiting longest.
- While she travels or the clock runs, the hint and its marker can be a couple of seconds behind, so a tap may take her back to an animal that she has passed. While she drags the clock, the hint can change fast.
- The toast that greets a new animal runs out its four seconds even if she erases the chart.
- A double tap on "Follow it" can reach what's behind the logbook. At 844 by 390 that's the clock's slider, so it changes the hour.
- The warning of a failed save lies over the controls until it's dismissed.
- An animal still counts where a see-through panel dims the edge of her ring.
- Under 256 pixels high, the bar's panels lie over the ocean again, and under 216 so does the hint. If a window is too small to have a spot for the marker, that goes in the middle of the canvas.
- In a very wide, short window, such as 1920 by 300, the cliffs stop at a straight edge on each side, with empty water beyond.
- The largest chart has 10,080 marks. With that many, the page runs at about 50 frames a second, and the logbook takes two or three seconds to open.

## Where things are

Paths are under site/src, unless they start with site/ or test/. A file's claims are beside its code, and its tests are in the .tests file of the same name.

| To find | Look in |
|-|-|
| The page, and the claims about every handler | app.stet |
| The dive that's on the screen, and the keys | voyage.stet, keys.stet |
| The chart in the browser's storage | saving.stet |
| The open logbook, the toasts and erasing | logbook.stet |
| The markup, and each view's styles | views/ |
| Every layout, and the size where it begins | site/layouts.css |
| The colors and fonts | site/style.css |
| The canvas, the marker's place and the animals' outlines | paint/, art/ |

The rules are in rules/, which has no vars or views.

| To find | Look in |
|-|-|
| Depth, time and light | column.stet, point.stet, clock.stet, light.stet, scene.stet |
| The species, and what the logbook says of them | species.stet, guide.stet |
| Who bolts, and who can be seen | senses.stet, fright.stet |
| Layers, swimming and head counts | migration.stet, animal.stet, ocean.stet |
| Sightings, the chart and its stamps | sighting.stet, dive.stet, chart.stet, stamps.stet |
| Steering, following and her reach | helm.stet, reach.stet |
| The hints' words, and the proofs about them | advice.stet, wording.stet |
| Which hint is picked | explorer_advice.stet, follower_advice.stet, lamp_advice.stet |
| When the hint may change | hint.stet |

The page tests share their steps in diving.tests, and the rules' tests share values in rules/samples.tests. rules/pupil.tests has a child who does as the hints say, and saving_model.tests checks two tabs against a plain model. Spec functions, slow models and the numbers in claims repeat the code on purpose, so keep them apart from it.

Swimming, looking and meeting each species are tested at 5, 60 and 144 frames a second. Painting is slow in a test, so the page tests take 5, apart from those in voyage.tests. The scripts in test/ use a real Chromium for what a page test can't do: a killed browser, real scrolling, larger fonts, a scrollbar and high contrast. They share test/chromium.py.

The page uses Stet's look, icons, dialog, toasts, tooltips and shortcuts. It leaves out extra/gestures and extra/zoomable, since the browser's own scrolling does the diving. It leaves out extra/data_table and tabs, since the chart is one picture and a species' sightings are a short list, and extra/panes, since a child has no need to resize the sidebar. It draws its own warning of a failed save, since Stet's notice doesn't come back once it's dismissed.
