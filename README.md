# The Rabbit Examination

Spring one rabbit into a hall of multiplying top hats, and finish with exactly the number that the
examiner asks for. Six papers lead up to thirteen rabbits and a diploma, and honors problems go on
after that. A family tree grows beside each throw, and explains the count in the basket. Read it,
give a hat or two another sign by a spell, and a near miss becomes a pass. Then take an encore, for
one rabbit more.

It's written in Stet, whose pages are experimental. It has only been tried in Chromium.

    stet run --watch                 # serves the page, and needs Node 22.15 or later
    stet prove --thorough            # proves the claims
    stet test --thorough --scripts   # runs the tests, some of which need Chromium and Python
    stet release                     # writes the site to site/dist

## Playing

Drag on the stage to aim, and let go. Or use the sliders, or the arrow keys and Space. Dotted lines
look three flights ahead, and the rest is up to you. Escape calls off a drag, or skips to the count.
Point at a troupe in the family tree to see the way it came.

After a mouse or a finger has pressed a button, once or twice, and no dialog or menu is open, the
arrows and Space play, and Tab goes on from the stage. Space presses a button that was reached by
keyboard. The records keep the keys for their trees and headings, but hand them back after a click
or a tap on a tab or on "Aim as for throw". Someone who reaches the tabs by keyboard moves among
them with the arrows.

To cast a spell, pick a hat's letter in the row under the sliders, and then a sign. A hat under a
spell has its letter on a gold star. By keyboard, Tab reaches each hat, Enter, Space or an up or
down arrow opens its signs, and the focus stays on that hat for the next spell.

A click or a tap only aims, if it never moves 8 screen pixels from where it began. Any longer drag
throws. That includes a swipe over the stage that was meant to scroll, which can't be told from a
drag, so scroll from outside the stage. A second finger, on the stage or beside it, calls off the
drag: the aim goes back, and no finger aims or throws until all have lifted. The stage doesn't zoom.

Where a press moves the page or changes what's under the pointer, the second half of a double press
does nothing. That's a press within half a second, and within 32 screen pixels for a finger or 8 for
a mouse. On a button, a mouse's double click is whatever the browser counts as one. A double press
on "Hint" buys one hint. For half a second after a press in a dialog or a menu, the stage and the
sliders take none anywhere.

Any window of at least 320 by 240 has all the controls within its width, and the examiner's words
and buttons at least as large as on an upright phone 320 wide. A window up to 480 high has the desk
and the controls beside the stage if it's at least 568 wide, and otherwise above and below it.

## The rules

- Rabbits that fly together are a *troupe*. A hat draws in any troupe whose middle comes into its
  halo, and sends rabbits out the way it leans, as fast as they came in. All who land run to the
  basket.
- A hat catches only a troupe's middle, which is looked for once a tick, so a wheel of rabbits can
  brush a hat and fly on. It doesn't take back a troupe that never left its halo.
- **×2** sends out the troupe and its twin, **+1** adds one rabbit, and **−1** swallows one.
  **pair** lets rabbits out only in pairs. An odd one waits, and leaves with the troupe that brings
  its partner, at that troupe's speed. If none comes, it isn't counted.
- Each troupe uses up one of a hat's dots. A hat with none left folds flat, and rabbits fly past
  it. Every throw starts with fresh hats.
- Each hat has a letter, from A, left to right by its middle, with the higher first in a tie. It's
  on the stage, in the family tree and in the tree's words.
- A *spell* gives one hat another sign, and changes nothing else about it. Two hats at most are
  under a spell, and a third is refused. Giving a hat its own sign lifts its spell. Spells cost no
  throw and no star, and none is cast or lifted while a throw is in the air.
- Changing among +1, −1 and pair keeps a throw's paths, unless it changes whether a troupe comes
  out. Making or unmaking a ×2 changes them.
- Casting or lifting keeps the aim, and readies the stage. The last throw's tree, words and sum stay
  as they were thrown.
- Spells stay on from throw to throw, and each browser tab has its own. Opening another paper,
  reloading or taking a hint lifts them all.
- A throw is saved with the spells that were on when it was sprung. Its line in the notebook gives
  them, and aiming as for it puts on just those. A throw that was saved before spells has none.
- The number asked for, the hints and the notebook's count of passing aims are about the hall with
  no spells, so every paper can be passed without one.
- The examiner first throws with all 780 aims. For a paper's own number he prefers a *steady* total:
  two or more rabbits, from an aim that has five neighbors with the same result. Neighbors are
  within two degrees and one notch of power. An encore's number needn't be steady.
- A pass earns three stars within three throws, two within eight, and one after that. Each of the
  two hints costs a star, but never the last.
- Each paper, honors problems included, has one sitting for good. The browser keeps its throws and
  hints, and those made in two tabs add up. It reopens at 45° and power 7, and the examiner repeats
  the last hint bought.
- A throw counts once it's sprung, so leaving or reloading records it as Skip would. The tab that
  sprang it shows the marks and the notebook as they were until the count. Another tab shows the
  result at once.
- If storage is full, the page warns of it, and the tab holds back its throws and hints. It shows
  them after whatever other tabs save meanwhile. Its next throw or hint that finds room saves them
  all there, once each, and the warning goes. Hints add up, to two at most. A held pass keeps its
  stars, unless that paper has a saved mark by then.
- What was saved before spells is only read, so a tab that still has that page can't strip a throw
  of its spells. Its throws, hints and marks show up here, but it doesn't see those made here.
- The first pass fixes the mark. Later throws go in the notebook, and change no mark. A mark that
  was saved before throws were kept stays, and its paper opens as passed with an empty notebook.
- The six papers can be sat in any order, and passing the sixth earns the diploma. The page opens at
  the first paper that hasn't been passed.
- The diploma is offered whenever paper 6 is open and passed. Once it's earned, the cap in the row
  of papers lists the first unpassed honors problem, and below it each passed one with its stars.
- A passed paper offers an *encore*, which asks for one rabbit more. Once a throw has made exactly
  that, with spells or without, the next is offered, and a later miss doesn't take the offer away.
  Only a throw sprung in this tab since the number was asked counts.
- The examiner never asks for a number that none of the trials made, so never for one that takes a
  spell. Where an encore would, it isn't offered, and the desk says why. Papers 1 to 6 go up to 10,
  11, 10, 14, 29 and 16, and some honors problems, such as the fourth, have no encore.
- A throw is judged against the number that was shown when it was sprung, so no encore is taken in
  mid-air. Taking one keeps the aim and the spells, readies the stage, and leaves the keys playing.
- The question, the basket, the verdict, the celebration and the notebook go by an encore's number.
  It has no stars and no hints, and the examiner repeats neither the paper's remark nor its hint.
  Its throws go in the paper's notebook.
- An encore changes no mark, nor the number that the paper asks for. The diploma always says
  thirteen.
- An encore isn't saved, and each browser tab has its own. Opening another paper or reloading ends
  it, and so does losing the paper's pass when the browser's storage is cleared.

## What's proved

The claims are in site/src/rules, and hold for every hall and aim. They're about the rules alone.
That the page follows those rules, draws their answers and saves them is only tested, as the next
section says.

A throw (hats, hall, cascade):

- It starts with one rabbit, on the arc that it was given, and it always ends.
- A hat takes just the troupes whose middle comes into its halo from outside, in order of arrival,
  until it's used up. It's never used more often than its limit.
- Each hat does exactly the arithmetic of its rule, on the troupe that went in. A waiting rabbit
  can only come out of the hat that it went into.
- Every later troupe is one that a hat let out, and each that's let out flies, with the right number
  of rabbits. It leaves that hat as fast as its parent came in, and twins take one exit each.

Spells (spells):

- A spell changes a hat's sign and nothing else, and at most two hats differ from the hall with no
  spells. The claims on a throw hold under any spells, since they hold for every hall.
- A spell on a third hat is refused, and changes nothing. Any other gives its hat the sign, and
  touches no other hat. Giving a hat its own sign lifts its spell.

What's worked out for the page to show (scene, words, family, ledger):

- When a throw is over, the basket has its total, nothing moves, and the hats that hold a rabbit are
  those where one was left waiting. Until then the basket never has more, and each rabbit that has
  landed is in it or running to it.
- At every tick, a hat's dots are the uses that it has left. No troupe's middle flies into a halo
  and past its hat while a dot is lit.
- The verdict ends in "You pass!" if and only if the count is exact, and it begins with that count
  unless the basket is empty. How many it says are missing or extra is only tested.
- The family tree has every flight once, in the row below its parent. A line of descent goes from
  the spring, parent by parent, to the troupe that was picked.
- The count is the one rabbit, plus twins and companions, less those swallowed or left waiting.
  Each of those terms is what its kind of hat added or took.

Questions and marks (aim, examiner, sitting, transcript):

- The examiner tries every aim once. A paper's own number is the total of one of those trials, and
  it's steady if any of them is.
- A throw adds one line to its paper's notebook, with its aim, its spells and the total that they
  make. It passes an unpassed paper if and only if that total is the paper's number.
- The first pass earns the stars that were on offer. Those follow the scale above, counting all of
  that paper's throws and hints.
- No throw or hint changes a mark that's been earned, takes back an earlier throw or hint, or
  touches another paper.
- Each hint takes one star off the offer, but never the last. The first gives the power of a
  passing aim, and the second gives all of it. Thrown with no spells, that aim always passes.
- Throws that an older version of the page saved are added once each, in order, and its hints stay
  taken. Its mark goes only to a paper that has none, and is taken as it is, whatever throws and
  hints this version has seen.
- What a tab holds back is exactly what its record has beyond the saved one. Added to any later
  record, each held throw comes once, in order, after those that were there, and the hints add up
  to two at most. A held pass keeps its stars, unless the paper has a mark.
- The text that's written for a save reads back as the same marks, throws and hints. A save can
  still be lost, as "Saving" says below.

Encores (encores):

- The number asked for starts as the paper's own, and each encore adds exactly one. A throw never
  changes it.
- An encore is offered if and only if the paper is passed, any encore before it has been met, and a
  trial made its number. So some aim always makes that number with no spells, though it needn't be
  steady.
- A new encore starts unmet, whatever the notebook holds. Only the exact count meets it, and no
  later throw takes away the offer of the next.

## Where the proofs stop, and what's only tested

- **Geometry.** The proofs take as given the arc that an aim makes, where a hat's mouth is and which
  way its exits point, and an arc's positions, speeds and landing time. Those are tested, on every
  throw of the six papers with no spells. A touch is looked for once a tick, so a troupe's middle
  can graze the rim of a halo between two ticks. When those throws were measured, that was never
  by as much as a hundredth of its radius.
- **The middle of the show.** Which troupes are in the air and where, and which hats are busy or
  hold a rabbit, until the show is over.
- **Panics.** No claim rules one out. Indexes, overflow and `require` lines are checked at run time
  wherever the compiler can't prove them. A test works out every throw of the course with no spells,
  with its last scene, its tree and its forecast.
- **The game's state.** No proof says that game.stet gives the stage and the examiner the same
  throw, with the same spells. Four `tested claim`s there check it after every event of every page
  test. When spells are lifted, by a hint for one, and that none changes in mid-air, is only tested.
- **Encores on the page.** That each is judged by this tab's throws alone, that none is taken in
  mid-air, when they end, and that the page goes by their number while the diploma doesn't.
- **Letters and paths.** Which letter a hat gets, and what the help says a spell does to a throw's
  paths.
- **Saving.** No proof says that game.stet saves each throw and hint once, under the right paper.
  Tests play drawn mixes of throws, hints, spells, encores, changes of paper and reloads in two
  tabs, in mid-air too, and compare the marks, spells, encores and notebooks with a model. Another
  model has storage fill and empty under two tabs, and checks that each holds back and saves when it
  should. That nothing shows before the count is only tested too. A browser has no lock on its
  storage, so of two saves that different tabs make within a few milliseconds, one could be lost.
  Only a spring or a hint saves a sitting, so what's held back is lost if the tab is closed or
  reloaded before one finds room. A browser that's killed can lose its last minute of saves. Saved
  text that can't be read gives a fresh start, with no warning.
- **Drawing.** No claim says what a view draws. Page tests read back the basket, the verdict, the
  tree's troupes and each hat's dots after a throw on every paper. Others cover the hats' signs,
  letters, spells and halos, the animation, the forecast, the tree in words, the notebook and its
  headings, the controls, saving, and the fit of 80 windows from 320 by 240 up.
- **Presses and keys.** That a double press does just what one does is tested on the buttons that
  change the page, in five sizes of window. That the keys then play is tested on each kind of button
  outside the records, and that several fingers throw nothing on drawn gestures. Touch is emulated.
- **The tree's layout.** Its columns, and the line from a waiting rabbit to the troupe that fetched
  it.
- **The halls.** The course asks for 5, 7, 8, 3, 24 and 13, each with at least 30 passing aims, and
  the first 40 honors problems are steady.
- **Progress.** When the diploma is earned, which honors problems are listed, and which paper the
  page opens at.

test/contrast.py checks that each button's words stand out from its color. Nothing checks the other
colors, or how the sounds sound.

## The code

site/src/rules has the rules, with no vars or views. A throw is worked out in full by
`cascade.throw` and then played back, so the frame rate can't change the count. game.stet has the
state, aiming.stet, keys.stet and presses.stet have the input, and site/src/views draws it all. The
longer proofs' lemmas are in site/src/rules/proofs.

The page uses Stet's look, icons, dialog, menus, tabs, tooltips, shortcuts, data_table, tree_view
and zoomable. The pictured family tree is drawn by hand, since tree_view can't join two branches at
a pairing hat, and tree_view tells the same tree in words. Toasts were left out, because the
examiner says all that there is to say, but for a refused spell, which is explained beside the hats'
buttons.
