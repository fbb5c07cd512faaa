# Reviews

## 2027-01-09, at 3e82f5b
One small bug, in where captions lie. None in the brief's three rules, in feeding or in the records.

**Tried:**
- Eight runs of 25 days of the page's world, with random tricks and painted weather, and some 2,500 meals in four of them. Fat always added up and stayed within 480, no bird outran its miles or rested on water, and none learned except on the ground at dusk.
- Each lesson at each nest, both as the page opens and fed after days of false sunsets. The records' bends and agreements fitted the captions.
- In Chromium: feeding every flock in turn, and twice running; the keys from a slider, a switch, the help and the notebook's menu; drags that end off the map or the dial; starting an experiment or a lesson twice, and one inside the other; and replacing a record, reopening it and copying it.
- The longest caption in 29 sizes of window, with the record open and closed.

Not tried: a real GPU, or any other browser.

### Bug: a caption lies over land in some wide, low windows
- **Input:** open the page at 1150 by 600, press "A false sunset" and then "Close the record", and wait for "The fans that were fooled are still bent…".
- **Right answer:** the caption is clear of the land. README.md says so of any "wide, low window", and this one gets that layout.
- **What it did:** the caption hid the west coast of the Winter Woods, about 1,260 square pixels of land, right up to the arrivals at Mango Coast. "The sunset is long gone…" hid about 740.

The longer caption also clips land in these windows, by about so many square pixels. The ticket's own two sizes were clear.
- With the record open, as a lesson leaves it: 1150 by 766 (380), 1280 by 800 (170), 1200 by 800 (170) and 1150 by 600 (10).
- With it closed: 1600 by 1000 (200), 1280 by 560 (170), 1680 by 1050 (120), 1150 by 766 (60) and 1280 by 600 (20).

### For the owner to decide
README.md names each of these, so none is counted as a bug.

1. **A trick can decide whether the twins get a meal.** Turn the weather off, press "New experiment" and Play, and press `g` 29.5 seconds later, early in the second night. With no trick, it says "Fed 9 birds.", and row 2 has 80 twins flying at +3°. With the sunset at −90° for the first dusk, every real bird is in the air by then, so the key does nothing, and row 2 has 71 twins at +1°. Each record is fair in itself, but the same presses give two different controls. Should hungry twins enable the button?
2. **Birds drown after missing land that's within 105 miles.** With the weather off and the sunset kept at +45° from day 8, birds 622 and 629 each saw no land when it was 98 miles off, with over 140 units left, and were lost. In the random runs, 99 of the 291 that were lost had missed land that they had the fat to reach, from as near as 71 miles. So "Lost at sea" may overstate what a trick costs. Is that near enough?
3. **On a phone, a caption hides the Winter Woods,** which the ticket minded at 1280 by 720. At 390 by 844, the longest covers the map's foot from just south of the dashed line, where the birds arrive. At 1024 by 768 it covers some land too. Should captions be kept off the land there?
