# Reviews

## 2027-01-09, at 3e82f5b
One small bug, in where captions lie. None in the brief's three rules, in feeding or in the records.

**Tried:**
- Eight runs of 25 days of the page's world, with random tricks and painted weather, and some 2,500 meals in four of them. Fat always added up and stayed within 480, no bird outran its miles or rested on water, and none learned except on the ground at dusk.
- Each lesson at each nest, both as the page opens and fed after days of false sunsets. The records' bends and agreements fitted the captions.
- In Chromium: feeding every flock in turn, and twice running; the keys from a slider, a switch, the help and the notebook's menu; drags that end off the map or the dial; starting an experiment or a lesson twice, and one inside the other; and replacing a record, reopening it and copying it.
- The longest caption in 29 sizes of window, with the record open and closed.

Not tried: a real GPU, or any other browser.

### Bug: a caption lies over land in some wide, low windows
- **Input:** open the page at 1150 by 600, press "A false sunset" and then "Close the record", and wait for "The fans that were fooled are still bent…".
- **Right answer:** the caption is clear of the land. README.md says so of any "wide, low window", and this one gets that layout.
- **What it did:** the caption hid the west coast of the Winter Woods, about 1,260 square pixels of land, right up to the arrivals at Mango Coast. "The sunset is long gone…" hid about 740.

The longer caption also clips land in these windows, by about so many square pixels. The ticket's own two sizes were clear.
- With the record open, as a lesson leaves it: 1150 by 766 (380), 1280 by 800 (170), 1200 by 800 (170) and 1150 by 600 (10).
- With it closed: 1600 by 1000 (200), 1280 by 560 (170), 1680 by 1050 (120), 1150 by 766 (60) and 1280 by 600 (20).

### For the owner to decide
README.md names each of these, so none is counted as a bug.

1. **A trick can decide whether the twins get a meal.** Turn the weather off, press "New experiment" and Play, and press `g` 29.5 seconds later, early in the second night. With no trick, it says "Fed 9 birds.", and row 2 has 80 twins flying at +3°. With the sunset at −90° for the first dusk, every real bird is in the air by then, so the key does nothing, and row 2 has 71 twins at +1°. Each record is fair in itself, but the same presses give two different controls. Should hungry twins enable the button?
2. **Birds drown after missing land that's within 105 miles.** With the weather off and the sunset kept at +45° from day 8, birds 622 and 629 each saw no land when it was 98 miles off, with over 140 units left, and were lost. In the random runs, 99 of the 291 that were lost had missed land that they had the fat to reach, from as near as 71 miles. So "Lost at sea" may overstate what a trick costs. Is that near enough?
3. **On a phone, a caption hides the Winter Woods,** which the ticket minded at 1280 by 720. At 390 by 844, the longest covers the map's foot from just south of the dashed line, where the birds arrive. At 1024 by 768 it covers some land too. Should captions be kept off the land there?

## 2027-01-09, again, at 9a8eec3
Three small bugs: one in scrolling by touch, and two in the sentence about the followed bird. None in the brief's three rules or in the records. The program hasn't changed since the review above, so its bug and its questions still stand.

**Tried,** where that review didn't look:
- The panel's sentences, against the birds' needles, headings and places, with one trick and with two that pull opposite ways.
- By touch: swipes that scroll the column, two fingers on the map, and a touch that's cancelled. Nine experiments, the full notebook, its oldest record and the help, at 390 by 844, 844 by 390 and 320 by 568.
- 126 days in one page, with six experiments. Each finished with all 160 birds accounted for, and the page's memory stayed at about 17 MB.
- All three weathers scribbled over the whole map, which still ran faster than the world's clock. One dab of each on the nest, on 40 mornings, which always hid every cue until nightfall.
- Keys held down, and a tab that's hidden during play and during the hurry.
- Drawing at a pixel ratio of 2, turning the phone, and then losing the GPU. The map and the dial both came back. A resize to 1680 by 1050 while drawing, which never finished for the last review, finished and looked right.
- 15 days with the sunset kept at each of five angles. None of the 747 birds that were lost had been more than 3 miles inland while it looked for land on its last flight.

Not tried: a real GPU, a real phone, or any other browser. The touches were Chromium's emulated ones.

### Bug 1: on a phone, scrolling the column can play a trick
- **Input:** at 390 by 844 with a touch screen, turn the weather off, tap "New experiment" and wait for the pause. To get back up to Play, swipe straight down by 250 pixels, starting on the track of "Slide the sunset", 280 pixels from its left end and well clear of its thumb. Tap Play.
- **Right answer:** the column scrolls and no trick is set, so row 1 has a bend of 0°. Experiments have to work on a phone, and there the three sliders span the column between "New experiment" and Play, so a scroll can easily start on one.
- **What it did:** the column scrolled, and the sunset also jumped to +58°. Row 1 had a bend of +34°, and named "sunset +58°". The same swipe on the other two sliders set the stars to +117°, and changed the magnet from +120° to +117°.

### Bug 2: the panel blames the wrong cause when two pull opposite ways
- **Input:** turn the weather off, press "New experiment", put the magnet on Tern Head at +120°, press Play, and pause 12.4 seconds later, at midnight. Follow bird 635, on the fan's west side, 908 miles east and 259 south of the map's corner. Rotate the stars to +60°.
- **Right answer:** the trick on the stars is what puts its south too far west. Its correction to the field is −64°, which pulls it east. README.md says that the panel "blames the right trick or correction".
- **What it did:** it said "A false correction to the field puts its south 17° too far west." With the stars at +50°, it says that the same correction "pulls it east", and at 0°, that its south is 21° too far east. Nine birds got such a sentence at that moment, and 16 did with the magnet at +160° and the stars at +80°.

### Bug 3: the panel puts a bird at a stop that's far away
- **Input:** open the page paused, as it is for someone who wants less motion. Press "Remove tricks" and Play, and pause 87 seconds later, on day 12. Follow bird 553, on the islet in the southwest, 113 miles east and 1,104 south of the map's corner. Play on to nightfall.
- **Right answer:** it doesn't name a stop that the bird is nowhere near.
- **What it did:** it said "Feeding near Myrtle Cove.", and then "Waiting to leave Myrtle Cove." That stop is 289 miles away, across the sea. In ten days with no trick, about 4 in 100 of all the sentences called a stop "near" that was over 120 miles off.

### For the owner to decide
1. **On a phone, a swipe on the dial moves the sky and doesn't scroll.** That's how the dial is meant to be worked, but at 390 by 844 it's 280 pixels across, in a column that's 398 high, and it too lies between Play and "New experiment". On a newly opened page, one swipe up of 150 pixels turned the stars to −109°. Is the strip at each side enough to scroll by?
