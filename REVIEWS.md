# Reviews

Each says what was so at its commit. Bugs 1 to 4 have been fixed since, and so has the pinch.

## 2027-01-08, at 24d7ed2

Two bugs, both seen in the built page in Chromium. No wrong count, verdict or encore number was
found. An aim is written as angle/power.

### Bugs, worst first

**1. After a double click on "Next paper", Space buys a hint, and a star is lost for good.**

- *Input.* With nothing saved, at 1280 by 800, pass paper 1 with 60/6. Double-click the middle of
  "Next paper". Press the up arrow, which aims as usual, and then Space.
- *Right answer.* The rabbit is sprung on paper 2, for three stars, as it is after a single click.
  README.md has the arrows and Space play, and the player never asked for a hint.
- *What it did.* Nothing was thrown. The examiner said "I should use power 6", and the offer fell to
  two stars. After a reload, a first throw of 75/6 passed for two stars, and a paper has only one
  sitting. It's the same at 1920 by 1080, 1024 by 768 and 844 by 390.
- *Space goes wrong after other double presses too:*
  - Double-click "Hint, for a star" on a fresh paper 1, and press Space. It buys the second hint
    and doesn't throw, which leaves one star where there should be two.
  - At 320 by 740, pass paper 1, double-tap the right edge of "Encore", and press Space. Paper 2
    opens, and the encore is gone. README.md says that taking one leaves the keys playing.
  - At 1280 by 800 on paper 1, open hat E, double-click "pair", and press Space. Nothing is thrown.
    README.md says that the keys play after a mouse has cast a spell.

**2. If storage was full and another tab then saves, the first tab stops saving, even with room.**

- *Input.* With nothing saved, open two tabs. In the first, throw 45/7 on paper 1. Fill the site's
  local storage with other keys, and pass with 60/6. Remove those keys, so that there's room. In the
  second tab, throw 45/7 on paper 2. In the first, throw 46/7, pass paper 3 with 54/9, and reload.
- *Right answer.* Papers 1 and 3 have three stars each, and all five throws are kept. README.md has
  the page hold a sitting until there's room, and has two tabs' throws add up. Without the second
  tab's throw, nothing is lost.
- *What it did.* Both papers had no stars. Three throws were lost, two of them made when there was
  room. The page did go on saying "Your changes couldn't be saved on this device", but making room
  didn't help, and the reload threw them away.

### For the owner to decide

README.md names the first five of these, and each was tried.

- **Making room saves nothing until the next throw or hint.** In one tab, a pass made while storage
  was full was lost at a reload 20 seconds after there was room.
- **A killed browser loses its latest passes.** Two that were a few seconds old were gone.
- **Two tabs that spring at the same moment lose a throw.** In 20 such pairs, 20 of the 40 throws
  were kept, with no warning. It took a script to be that quick.
- **A swipe over the stage that's meant to scroll spends a throw,** and throws count for good.
- **Encores stop short of numbers that a spell can make.** Paper 3 refuses 11, which 29/8 makes with
  C as ×2. Of the first 200 honors problems, 31 have no encore.
- **An encore's number needn't be steady.** With no spells, only 80/2 and 81/2 make paper 2's 10, and
  an encore has no hints. SPEC.md prefers totals that several neighboring aims reach.
- **Saved text that's cut short gives a fresh start, with no warning.** The next save keeps it under
  "notebooks.unread", but the page has no way to get it back.
- **After a click on "Skip", the arrows aim but Space doesn't throw.** After the help is closed,
  Space opens it again.

### What else was tried, and held

- A separate model of the rules, which steps tick by tick, agrees with all 780 trials on each of the
  first 20 papers. The first 206 papers all ask for a steady total that their hint makes.
- 120 throws on the page, over 12 papers with drawn spells and encores, agree with that model in the
  basket, the verdict, the dots, the tree, the sum, the saved total and the offer of an encore.
- Held keys, a drag let go off the stage or called off, the diploma in mid-air, leaving and coming
  Back in mid-air, clearing storage in mid-encore, and windows from 320 to 1920 pixels wide.
- A notebook of 60,000 throws takes about a second for a throw, and a list of 501 honors problems
  opens at once.

Only Chromium was tried, with emulated touch, and nobody listened to the sounds.

## 2027-01-08, a second look, at 4c84e55

This one looked where the first didn't: presses that scroll the page, small and zoomed windows, real
older builds, and the notebook. It found two more bugs, both seen in the released page in Chromium.
The code hasn't changed, so the two above are still open.

### Bugs, worst first

**3. On a phone, a double tap on "Aim as for throw" sets some other aim.**

- *Input.* With nothing saved, at 375 by 667 with touch, open paper 6. Throw 45/7, and then 70/9,
  which makes 11. Open "Notebook", scroll to the foot of the page, and tap "Aim as for throw 2"
  twice, a fifth of a second apart. Make G a pair hat, and press "Spring!".
- *Right answer.* The aim is 70/9, and the throw makes 13 for three stars, as it does after a single
  tap. The player asked for throw 2's aim, and never meant to touch the stage.
- *What it did.* The page jumped up between the taps, and the aim became 30/12. The throw made 15,
  and the offer fell to two stars for good. Only the sliders and the dotted lines show the change.
- *Elsewhere.* On paper 1, a double press on that button also gave a wrong aim at 320 by 568, 360 by
  640, 390 by 664, 412 by 780 and 844 by 390, and by mouse at 800 by 700. It didn't at 390 by 844 or
  1280 by 800.
- *The second hint does it too.* At 320 by 460 on paper 1, take one hint, scroll to the top, and
  double-tap "Hint". The examiner says "60° at power 6", but the aim is 36/12, and not 60/6.

**4. The smallest phones on their sides, and a zoomed window, cut off the controls.**

- *Input.* Open the page at 480 by 320 with touch. Or open it in a window of 1280 by 720, zoomed to
  300%.
- *Right answer.* The controls fit the width. README.md has the page fit "phones from 320 pixels
  wide, upright or on their sides".
- *What it did.* At 480 by 320, the page is 514 wide and scrolls sideways. The power slider, "Skip"
  and the help's button run off the edge. At 533 by 320 it's 542 wide, and at 568 by 320 it's 572
  once the diploma is earned. At 300%, the power slider and "Skip" are all but out of sight, and the
  help's button is wholly so. The examiner's words and "Encore" are then no larger than at 100%.

### For the owner to decide

- **A tab that still has the page from before spells can earn too many stars.** README.md names this
  gap. On paper 2, that tab took a hint and threw 45/7 and 55/7, while today's page threw 50/7 and
  46/7. The old tab then passed with 75/6. Today's page shows five throws and two stars, where five
  throws and a hint earn one.
- **A pinch on the stage spends a throw, and doesn't zoom.** README.md warns only of swipes. The
  hats are small on a phone, so a player may well try it.
- **In dark high-contrast mode, the family tree's letters can hardly be seen.** They're dark on
  black, and so is the number of the open paper on its dark red. Spells are cast by those letters.
- **After a click on the sound's button, Space doesn't throw,** as after "Skip" above.

### What else was tried, and held

- Builds of ee8751b and 1aa2578, open beside today's: their marks, hints and throws each came over
  once. A frozen tab, and one that came Back, caught up with another tab's hint and pass.
- About 4,000 random clicks, taps, drags, keys and reloads raised no error, and lost no throw or
  mark. At each verdict, the basket, the aim and the number of spells were those of the saved throw.
- A notebook of 300 throws with spells shows every line rightly, in three orders and at two widths.
- With two ×2 spells, the largest throw on the first 16 papers makes 63. The basket, the tree and
  the sum agree on it. The first 1,000 honors problems all ask for a steady total.
- With touch, the six papers fit in 15 other windows from 320 by 568 to 1024 by 768, through a miss,
  a hint, a pass and an encore, and the stage stays put.
- Storage that's blocked, a tap on a scrolled or magnified page, Space while a slider is held, keys
  behind the diploma, muting, and a processor six times slower.

Again, only Chromium was tried. Touch, zoom and high contrast were emulated, and nobody listened to
the sounds.
