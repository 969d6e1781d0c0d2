# Down the Water Column

Sink from the sunlit surface of an invented ocean to the floor of a trench. Red light fades, then green, then blue. Twenty-one species live on the way down, and the hour and the color of your lamp decide which you meet.

It's written in Stet, whose pages are experimental. It has been tried only in Chromium.

    stet run --watch    # serves it at http://127.0.0.1:8080, with Node 22.15 or later
    stet test --scripts # the page tests need Chromium, and the scripts need Python too
    stet prove

## How to play

- **Scroll** to sink, and **tap** the water to steer. The arrow keys do both.
- **Tap the marker** when the hint says to, and the submarine goes to that animal. It's a button, so Tab and Enter work too.
- **Keep an animal in your ring** for a moment, and it goes on your chart at that depth and time.
- **Switch the lamp** (W, R, N). White scares shy animals, and most of them can't see red. Scare one krill or lanternfish, and its neighbors bolt too. Blue animals stay black in red light, and glass ones show only by their glow, with the lamp off.
- **Change the hour.** A day takes four minutes, and you can stop the clock (C) or drag it. Follow a layer up at dusk, and your sightings draw its climb.
- **Open the logbook** (L) for a large chart, a list of where and when you saw each animal, and a clue to each that you haven't met. The dive waits while it's open.
- **Follow an animal** that you've met, from its page in the logbook. See it at dawn, by day, at dusk and at night, and you earn its star and its secret.

The browser keeps the chart between visits, even if it crashes. A species gets one mark for each hour in each of twenty bands of depth. The shallows are drawn larger than the deep, in the ocean and on the chart.

## The rules

They're in site/src/rules, which has no vars or views. Distances are in drawn units, and her ring reaches 140 of those from the submarine.

These limits apply to all the proofs below:

- They take the tables of species, habitats and predators as given.
- They're about the rules' own answers. Unless a line says otherwise, it's only tested that the page gives the rules the right facts, and shows what they answer.
- They say who bolts, but not how anyone swims. "Calm" means no longer bolting. It's only tested that a bolting animal swims away from the submarine, and that a calm one then slows down.

**An animal flees only from light that reaches it in a color it can see.**

- Proved: an animal flees only if some of her lamp's light reaches it in a color that it sees, even if it catches the fright from a neighbor. One that can't see the light moves exactly as it would with the lamp off and the submarine elsewhere. (ocean.stet, dive.stet)
- Proved: nothing is startled with the lamp off, by a red lamp that it can't see, or if it's blind. In dim water, a white lamp nearby startles every shy animal. (senses.stet)
- Proved: the light on an animal depends on its own depth and its own distance from the lamp, to the nearest meter and drawn unit. (scene.stet, column.stet, point.stet)
- Only tested: no animal leaves the ocean, and the buttons and keys switch to the right lamp.

**Migration moves animals without changing any species' head count.**

- Proved: the ocean always holds just the number of each species that species.stet lists. (ocean.stet)

**The chart holds only the depths and hours at which she really saw something.**

- Proved: each sighting has the species and the depth of a real animal, and the minute on the clock. It takes a look of 0.8 seconds, in every frame of which she's under water, and that animal is in her ring, calm, and lit or glowing. Setting the clock starts a look over. (dive.stet, sighting.stet)
- Proved: if any such animal would add a mark to the chart, she begins a look at one of them. If that stays true of it for 0.8 seconds, she gets the sighting. (dive.stet)
- Proved: an animal counts only if it has enough light in a color of its skin, or a glow that isn't drowned out. Its colors are then worked out from at least 30% of the brightest light, or from its full glow. (senses.stet, paint/looks.stet)
- Proved: a chart starts empty. It adds each sighting unchanged, unless it already has that species in that hour and band of depth, and loses no mark. (chart.stet)
- Proved, of every handler on the page: a sighting is added or saved only if the dive made it, and an empty chart is saved only once she has agreed to erase it. Nothing else writes to the browser's storage. This relies on Stet's model of a page, which is experimental. (app.stet)
- Only tested: each sighting does get saved, and a save writes the right chart.
- Only tested: each mark and the ring are drawn in the right place, and an animal that counts is on the canvas and bright enough to see. The dive's seconds are real ones, and nothing is sighted in a hidden tab, behind the logbook, or while the canvas is under 80 pixels high.
- Only tested: the chart outlasts a killed browser, and one from an earlier version of the page is carried on.
- Checked as the page loads it: each saved mark's species, depth and time are possible ones. A possible mark is trusted, so editing the browser's storage can forge a sighting.

**A mark that a tab shows is saved, or she's told that it isn't. An erased mark never comes back.**

Each failed save brings a warning, which stays until she dismisses it or the tab has no unsaved marks. The tab shows those marks after the saved ones, and its next save includes them. If another tab has meanwhile saved that species in the same hour and band, that mark takes the place of the unsaved one. Erasing in any tab takes the unsaved marks too.

There's one gap: if two tabs save within a few milliseconds of each other, one of those two sightings can be lost.

- Proved: putting a tab's unsaved marks together with the saved chart keeps every saved mark in order, keeps each unsaved one or its like, and adds no other. If a saved mark has gone meanwhile, the result is just the saved chart. (chart.stet)
- Only tested: that the page shows and saves that result, warns her, and hears of another tab's erasure, even in a full browser. Erasing leaves no copy in the browser.

**Loading a chart loses no possible mark, and adds or alters none.**

The other marks are dropped, and never repaired. As the page opens, she's told "Part of your chart couldn't be read", or "Your chart couldn't be read" if no mark is left. That comes at each visit until the chart is next saved.

- Proved: turning a chart into text and back gives the same chart. (chart.stet)
- Only tested: a damaged one keeps, in order, every possible mark whose own text is intact, wherever the damage is, and she's told. Damage that turns a mark into another possible one can't be noticed.

**Each species follows its preferred brightness and avoids its predators.**

- Proved: a species wants the depth in its habitat where the light is closest to its favorite. Its layer takes the nearest depth to that which is in its habitat and out of range of all its predators' layers. There always is one. (migration.stet)
- Proved: in each frame, an animal is given its own species' layer for that minute as the place to head for. (ocean.stet)
- Only tested: the animals then get there.
- It's the middles of the layers that keep apart. Single animals stray from those, and a layer may have to swim through a predator's to get to safety. The wrasse do, through the sailjacks, for about a second at 7:26 am and at 4:35 pm. Nothing is eaten.

**Red fades, then green, then blue.**

- Proved: at every depth and minute, the sky's light has no more red than green, and no more green than blue. Each color runs out deeper than the one before, and going deeper never brightens it. (light.stet)
- Only tested: the colors that are painted for it.

## A school bolts together

Fright is catching among Spark krill and among Penny lanternfish, and in no other species. One that's bolting sets off its neighbors, which are those of its own species within 100 drawn units, and they set off theirs, all at once. The lamp may be too dim to scare them by itself, but some of its light has to reach them in a color that they see. White does for just under 500 drawn units, and red never does. So a fright stops where the lamp's light runs out.

One that has caught the fright heads away from the submarine like any other, and can't be charted until it's calm. Once she has met either species, its page in the logbook says "When one takes fright, its neighbors bolt too."

**Fright passes only between neighbors of the same species.**

- Proved: an animal bolts just when the lamp scares it, or it's a krill or a lanternfish that can see the lamp's light and has a bolting neighbor. Distances are to the nearest drawn unit. (fright.stet, ocean.stet)
- Proved: a krill or a lanternfish gives no sighting while it's bolting. (sighting.stet, dive.stet)
- Only tested: it bolts at the same speed as one that the lamp scares, and the logbook has that sentence.

**A school never keeps itself frightened. Once the lamp is scaring none of them, they're all calm within a second.**

Who bolts is worked out afresh in each frame, so that takes just one.

- Proved: if the lamp scares none of a species, none of it bolts in that frame. Nor does a school that the lamp doesn't scare and that has no neighbor outside it, even while other schools bolt. (fright.stet, ocean.stet)

## Stamps and stars

**She has a stamp just when her chart has that species in that part of the day, and its depth is one that she saw.**

The parts are Dawn (4:00 to 7:59 am), Day (8:00 am to 3:59 pm), Dusk (4:00 to 7:59 pm) and Night. A stamp shows the depth of her newest mark in its part. Stamps are worked out from the chart, so nothing more is saved.

Four stamps earn a star, and the sighting that earns it brings a toast. Only then is she told the animal's secret. It "climbs" if its layer is at least 50 m shallower at midnight than at noon, wherever her own marks are.

- Proved: a chart has a stamp just when it has a mark of that species in those hours, and the stamp's depth is the newest such mark's. It has a star just when it has a mark in all four parts. (stamps.stet)
- Only tested: which species climb, and that the page shows the stamps, stars, count, toast and secret.

## Following

The submarine travels to the species, and keeps one of them in her ring. It stays a little behind and above it, or below it near the surface, so that neither hides the other. She can take her ring only so far to each side, which is her reach. When the animal is out of reach, or about to be, the submarine takes the nearest other. If there's none, it waits in their layer. Meanwhile, the chart beside the ocean fades the other species.

It also waits in the layer while her lamp would scare them. After she sets the clock, it takes up to two seconds to catch up.

- Proved: it keeps to its species. It changes animals only if its own is out of reach or about to be, or the lamp would scare it, and then takes the nearest within reach, if there is one. (helm.stet)
- Only tested: telling whether the lamp would scare it, where the submarine then steers, and that the animal stays in her ring. A day of following any species with the lamp that its clue gives marks at least 18 hours, and earns its star.

**Following only steers. It changes nothing about who flees, or what counts as a sighting.**

The dive is given a place to head for, just as when she steers, and is never told why. So the rules above hold as they are.

- Checked by the compiler: neither starting to follow nor any frame switches the lamp or sets the clock. (voyage.stet)

**She can always take over. Once she steers or scrolls, nothing pulls her back.**

It ends when she scrolls, steers, uses the gauge, follows another, erases the chart or reloads, and she carries on from where the submarine is. A pinch on a touch screen ends it too. The lamp, the clock, the logbook and resizing don't.

- Proved: steering or taking over ends following, and then only a new request to follow can start it. Until then, no animal has any say in where the submarine is sent. (helm.stet)
- Only tested: the submarine goes where she steers and scrolls. Following ends and carries on as described above, though no test has a pinch. The page keeps its scroll level with the submarine. A script tries the wheel, a key, the scrollbar and a swipe in a real browser.

## The hints

The proofs here are about which hint is picked, and hold at the moment that it's picked. Of a hint's words, only the lamps and the animals' names are proved. The rest of the words are only tested.

While she follows, the hint is about that species alone, and there's no marker. If her lamp wouldn't let her chart it, she gets the hints about the lamp that are described below, however far off it is. If her lamp would do, but none of the species is in her ring or within her reach, it says "Waiting for the Boxhead whale to swim back." One that's about to leave her reach counts as out of it, as it does for the submarine. Otherwise she's asked where it will be in the first part of the day whose stamp is blank, starting with the present part. With none blank, she's told its secret.

- Proved: while she follows a species that's on her chart, the hint is about that species and marks no animal. (hint.stet)
- Proved: if her lamp wouldn't let her chart it and another would, the hint asks for another. A lamp that it names works, and "try a lamp" never comes right after it has named one. (advice.stet)
- Proved: she's told to wait only while she follows with a lamp that would do, and none of that species is in her ring. Unless the hint is about the lamp or no lamp would do, she's told to wait just when none is in her ring or within her reach. (advice.stet)
- Proved: any other hint while she follows asks about the first blank stamp, or tells the secret once the species has its star. (advice.stet, stamps.stet)
- Only tested: it doesn't ask for another lamp when hers would do, and telling which animals are about to leave her reach.

When she isn't following, a hint starts with the nearest animal that she hasn't met. It passes over one that's out of her reach, or may be within the 2.4 seconds that a hint can be held. If none is near, it's about an animal in her ring, or the place and the hour. On the floor, with all met but a star missing, it tells her to follow one.

**She's told to tap an animal only if her lamp would let her chart it. Otherwise the hint is about the lamp.**

With the lamp off it says to try a lamp, and with the wrong one on it names the one that the logbook gives. Whether the animal is bolting makes no difference. A glass animal gets no hint while daylight drowns its glow, as it can just after the clock is set.

- Proved: if she's told to tap an animal, her lamp lets it count anywhere in her ring, once it's calm. Nor can that lamp spread a fright to it, anywhere below the surface. Any other hint about an unmet animal asks for another lamp. Either way, she can steer her ring to where the animal is now. (advice.stet)
- Proved: under water, the hint is about an unmet animal whenever one is near that some lamp would let count, and that isn't out of her reach or about to be. (advice.stet)
- Only tested: telling which animals are about to leave her reach, and that one that she's told to tap stays within it for as long as the hint is up.
- Proved: when the hint turns to another animal, it's the nearest such one. The hints about shyness, eyes and skin go only to animals that they fit. (advice.stet)
- Proved: a hint has the words "Try white", "Try the red one", "Try a lamp" or "Turn your lamp off" just when it's meant to ask for those lamps. (wording.stet)
- Proved: she's asked who she missed only if she missed someone, and told that she has met them all only if she has. That hint also tells her to follow one just if a star is missing. (advice.stet)
- Only tested: the hints about who she missed, or having met them all, come on the floor and nowhere else.

**The hints never send her back to a lamp that has just failed on that animal.**

A hint about the lamp keeps to its animal until the lamp is right, she meets it, or it's out of range or reach. So it lets go of one that bolts out of her reach, or is about to. The range is longer if her lamp has scared it, or she has just done as she was told. If she turns off a lamp that failed, the hint still names the right one. Once she has been told to tap, the next hint is about whoever is nearest. If nobody is near, and she had to switch her lamp for that animal, it keeps to it at the longer range.

- Proved: a lamp that a hint names always works for that animal. If she stays in range, with the clock and the animals held still, doing as the hints say ends in "tap it" for the same animal in two switches at most, whoever else is near. (advice.stet)
- Proved: "try a lamp" comes only with the lamp off, and never right after a hint that named a lamp for that animal. (advice.stet)
- Only tested: two switches are enough while the animals swim. With the clock running too, and any chart, the hints keep to their animal and never go back to a lamp. From its layer, they lead her to the one species that she lacks.

**No hint gives away a name before she has met the animal.**

- Proved: a hint tells an animal's story only if it's on her chart. (advice.stet)
- Proved: no hint has the last word of any other species' name, such as "whale". The two squids share theirs. (wording.stet)
- Proved: if a hint names an animal that's no longer on her chart, it goes at the next update. So this rule wins over the two seconds below. (hint.stet)
- The toast that greets a new animal isn't a hint, and runs out its four seconds even if she erases the chart.

**A hint stays up for at least two seconds.**

It changes sooner only when she switches the lamp, sets the clock, meets a new animal, erases the chart, leaves or reaches the surface, starts or stops following, or earns a stamp of the species that she follows. So while she travels, or the clock runs, it can be a couple of seconds behind, and while she drags the clock it can change fast.

- Proved: an update keeps the hint unless two seconds have passed or one of those has happened, and then it picks the hint afresh. After an update, the hint never asks for the lamp that's on. (hint.stet)
- Only tested: noticing a new stamp, and that the page updates the hint as she switches the lamp, sets the clock, meets a new animal, erases the chart, starts or stops following or earns such a stamp, and every 0.4 seconds besides.

## The marker

**Whenever she's told to tap an animal, there's something on the screen to tap that takes her to it.**

While the hint says to tap, and only then, four white corners follow its animal. If the animal is off the screen or under a panel, or there's no room around it, they become an arrow that points to it. Either is 44 pixels square for every animal. Neither goes among the gauge's names, and an arrow keeps out of their column from top to bottom. A tap steers her to where the animal is, as far as she can steer.

- Proved: a hint has an animal to mark just while it says to tap. That animal changes only when the words may, and each new one starts the two seconds over. (hint.stet)
- Proved: if there's a clear spot outside the gauge's column, the marker is wholly on the canvas and under no panel, and an arrow keeps out of that column. The marker is centered on the animal if it fits there, and is an arrow just when it isn't around the animal. (paint/marker.stet)
- Only tested: measuring the panels, finding the animal on the screen, that there is such a spot, that the nearest is taken, and that the page draws the marker and steers by it. In a window too small to have a spot, it's in the middle of whatever canvas there is.

**The marker changes nothing about who flees or what counts as a sighting.**

It's a button that lies over the canvas, and a tap on it only steers. The dive is never told of it, so the rules above hold as they are.

## Small windows

**In any window of 320 by 256 or more, the hint keeps off her ring, and the panels and their words keep off each other.** A toast keeps off her ring too. An animal still counts where another see-through panel dims the ring's edge. No toast shows while the logbook is open.

The sizes here are for the browser's usual font of 16 pixels, and grow in step with it. So the smallest window that works is 400 by 320 with a font of 20 pixels, and 480 by 384 with one of 24.

Under 600 pixels wide or high, the hint goes in a strip below the ocean. In the smallest windows, the depth, a toast and the logbook's button go in a bar above it, without the light bars. Under 256 pixels high they lie over the ocean again, and under 216 so does the hint. The gauge goes if the ocean is under 272 pixels high. The warning of a failed save lies over the controls until it's dismissed.

- Only tested: 210 sizes up to 3840 by 2160, with the longest hint, the longest toast and the title, in the test browser's fonts, and with the logbook open. A script tries the longest toast in over 100 sizes beside a desktop's scrollbar, with each font of 16, 18, 20 and 24 pixels.

The logbook's size doesn't depend on the animal that's picked, whose page scrolls by itself if it's long. At 390 by 800 and 1280 by 800, its stamps and "Follow it" show without scrolling. Both are only tested.

## High contrast

In a high-contrast theme, light or dark, the pictures keep the page's own colors: the animals and their shadows, the chart, the gauge, the clock's track and the light bars with their names. Other words and buttons take the theme's, apart from the lamp that's on.

- Only tested, by a script in a real browser.

## The rest of the code

In site/src, voyage.stet and logbook.stet hold the state. art/ has the animals' outlines, paint/ draws the canvas, and views/ has the markup.

An animal that crosses the submarine is painted over its hull, but under her window and a pale outline of the hull. Unless the light shows the hull as yellow, it darkens then too.

Swimming, looking and meeting each species are tested at 5, 60 and 144 frames a second. Painting is slow in a test, so the page's tests take 5, apart from those in voyage.tests, which take 60 and 144.

The page uses Stet's look, icons, dialog, toasts, tooltips and shortcuts. It leaves out extra/gestures and extra/zoomable, since the browser's own scrolling does the diving. It leaves out extra/data_table and tabs, since the chart is one picture, a species' sightings are a short list, and there's no table, and extra/panes, since a child has no need to resize the sidebar. It draws its own warning of a failed save, since Stet's notice doesn't come back once it's dismissed.
