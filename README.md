# The Rabbit Examination

This is a puzzle game for the browser, about getting a number exactly right. You're a student
magician, and the examiner asks you for so many rabbits. You spring just one into a hall of top
hats, which double it, give it a companion, swallow it or make it wait for a partner. A family tree
then explains the count in the basket, so you can see how to turn a near miss into a pass. Six
papers lead up to thirteen rabbits and a diploma, and honors problems go on after that.

## Starting it

The game is written in Stet, and serving it needs Node 22.15 or later. Run this in the project's
folder, and open the address that it prints.

    stet run --watch

## Your first paper

The page opens on paper 1, where the examiner asks for exactly 5 rabbits.

1. **Aim.** Set the sliders to an angle of 55° and a power of 7. You can also use the arrow keys, or
   click on the stage. Dotted lines show how the throw will begin.
2. **Throw.** Press "Spring!", and watch, or press "Skip" to go straight to the count. The basket
   gets 7 rabbits, which is two too many.
3. **Read the family tree.** It shows each hat that the rabbits went through, by its letter. On one
   branch, 2 rabbits go into hat E, which is a +1 hat, and 3 come out. If E took one away instead,
   there would be two fewer.
4. **Cast a spell.** Pick E in the row under the sliders, and then "−1".
5. **Throw again,** with the same aim. The basket gets 5, and you pass with three stars.

Now take an "Encore", which asks for one rabbit more, or go on to the "Next paper". No paper needs a
spell: 60° at power 6 passes this one with none. If you're stuck, a hint costs a star.

## The rules

### Hats

- Rabbits that fly together are a *troupe*. A hat draws in any troupe whose middle comes into its
  halo, and sends rabbits out the way it leans, as fast as they came in. All who land run to the
  basket.
- A **×2** hat sends out the troupe and its twin, a **+1** hat adds one rabbit, and a **−1** hat
  swallows one. A **pair** hat lets rabbits out only in pairs. An odd one waits, and leaves with the
  troupe that brings its partner, at that troupe's speed. If none comes, it isn't counted.
- Each troupe uses up one of a hat's dots. A hat with none left folds flat, and rabbits fly past
  it. Every throw starts with fresh hats.
- A hat catches only a troupe's middle, which is looked for once in each *tick* of the show, so a
  wheel of rabbits can brush a hat and fly on. It doesn't take back a troupe that never left its
  halo.
- Each hat has a letter, from A, left to right by its middle, with the higher first in a tie. The
  letter is on the stage, in the family tree and in the tree's words.

### Aiming and throwing

- Drag on the stage to aim, and let go to throw. Or aim with the sliders or the arrow keys, and
  throw with "Spring!" or Space. The dotted lines look three flights ahead.
- A click or a tap only aims, if it never moves 8 screen pixels from where it began. Any longer drag
  throws.
- Escape calls off a drag, and so does letting go at the spring. So does a second finger, on the
  stage or beside it: the aim goes back, and no finger aims or throws until all have lifted.
- While a throw is in the air, Escape or "Skip" goes to the count.
- Pointing at a troupe in the family tree shows the way it came.

### Spells

- A *spell* gives one hat another sign, and changes nothing else about it. To cast one, pick the
  hat's letter in the row under the sliders, and then a sign. The hat then has its letter on a gold
  star. Giving a hat its own sign lifts its spell.
- Two hats at most are under a spell, and a third is refused. Spells cost no throw and no star, and
  none is cast or lifted while a throw is in the air.
- Changing among +1, −1 and pair keeps a throw's paths, unless it changes whether a troupe comes
  out. Making or unmaking a ×2 changes them.
- Casting or lifting keeps the aim, and readies the stage. The last throw's tree, words and sum stay
  as they were thrown.
- Spells stay on from throw to throw, and each browser tab has its own. Opening another paper,
  reloading or taking a hint lifts them all.
- The *notebook* lists a paper's throws, each with the spells that were on when it was sprung.
  Aiming as for a throw puts on just those.

### Papers, hints and stars

- The examiner first tries all 780 aims in the hall with no spells, and asks only for a number that
  one of those *trials* made. So no paper or encore needs a spell. The hints, and the notebook's
  count of passing aims, are about that hall too.
- For a paper's own number he prefers a *steady* total: two or more rabbits, from an aim that has
  five neighbors with the same result. Neighbors are within two degrees and one notch of power.
- A pass earns three stars within three throws, two within eight, and one after that. The first
  hint gives the power of a passing aim, and the second gives all of it. Each costs a star, but
  never the last.
- The first pass fixes the paper's *mark*. Later throws go in the notebook, and change no mark.
- The six papers can be sat in any order, and the page opens at the first that hasn't been passed.
- Passing the sixth earns the diploma, which is offered whenever that paper is open. The cap in the
  row of papers then lists the first unpassed honors problem, and below it each passed one with its
  stars.

### Encores

- A passed paper offers an *encore*, which asks for one rabbit more. Once a throw has made exactly
  that, with spells or without, the next is offered, and a later miss doesn't take the offer away.
  Only a throw sprung in this tab since the number was asked counts.
- An encore's number needn't be steady. If no trial made it, the encore isn't offered, and the desk
  says why. Papers 1 to 6 go up to 10, 11, 10, 14, 29 and 16, and some honors problems, such as the
  fourth, have no encore.
- A throw is judged against the number that was shown when it was sprung, so no encore is taken in
  mid-air. Taking one keeps the aim and the spells, readies the stage, and leaves the keys playing.
- The question, the basket, the verdict, the celebration and the notebook go by an encore's number,
  and its throws go in the paper's notebook. It has no stars and no hints, and the examiner repeats
  neither the paper's remark nor its hint.
- An encore changes no mark, nor the paper's own number. The diploma always says thirteen.
- An encore isn't saved, and each browser tab has its own. Opening another paper or reloading ends
  it, and so does losing the paper's pass when the browser's storage is cleared.

### What's saved

- Each paper, honors problems included, has one *sitting* for good. The browser keeps its throws,
  their spells and its hints, and those made in two tabs add up, to two hints at most. A paper
  reopens at 45° and power 7, and the examiner repeats the last hint bought.
- A throw counts once it's sprung, so leaving or reloading records it as "Skip" would. The tab that
  sprang it shows the marks and the notebook as they were until the count. Another tab shows the
  result at once.
- If storage is full, the page warns of it, and the tab holds back its throws and hints. It shows
  them after whatever other tabs save meanwhile. Its next throw or hint that finds room saves them
  all there, once each, and the warning goes. A held pass keeps its stars, unless that paper has a
  saved mark by then.
- The sound stays off or on across reloads, and is the same in every tab.

Two older versions of the page saved less. The first kept only marks. The second kept throws and
hints too, but the game had no spells yet, so the code and the tests call it the page *before
spells*. Today's page reads what they saved, and never writes to it, so a tab that still has an
older page can't strip a throw of its spells.

- An older page's throws, hints and marks show up in today's, and those throws have no spells.
- A mark that was saved before throws were kept stays, and its paper opens as passed with an empty
  notebook.

### The keyboard

- After a mouse or a finger has pressed a button, once or twice, and no dialog or menu is open, the
  arrows and Space play, and Tab goes on from the stage. Space presses a button that was reached by
  keyboard.
- The *records*, which are the family tree, its words and the notebook, keep the keys for their
  trees and headings. They hand them back after a click or a tap on a tab, and after "Aim as for
  throw". Someone who reaches the tabs by keyboard moves among them with the arrows.
- Tab reaches each hat in the row of spells. Enter, Space or an up or down arrow opens its signs,
  and the focus stays on that hat for the next spell.
- Opening a paper, taking a hint, aiming as for a throw and pressing Space in a slider all scroll
  the whole stage into view. Taking an encore doesn't scroll.

### Double presses

- Where a press moves the page or changes what's under the pointer, the second half of a double
  press does nothing. That's a press within half a second, and within 32 screen pixels for a finger
  or 8 for a mouse. On a button, a mouse's double click is whatever the browser counts as one.
- A double press on "Hint" buys one hint, and on "Next paper" it goes on by one.
- For half a second after a press in a dialog or a menu, the stage and the sliders take none
  anywhere.

### Windows

- Any window of at least 320 by 240 has all the controls within its width, and the examiner's words
  and buttons at least as large as on an upright phone 320 wide.
- A window up to 480 high has the desk and the controls beside the stage if it's at least 568 wide,
  and otherwise above and below it.

## What's proved

The claims are in site/src/rules, in the files named below, and hold for every hall and aim. They're
about the rules alone. That the page follows those rules, draws their answers and saves them is only
tested, as the next section says.

A throw (hats, hall, cascade):

- It starts with one rabbit, on the arc that it was given, and it always ends.
- A hat takes just the troupes whose middle comes into its halo from outside, in order of arrival,
  until it's used up. It's never used more often than its limit.
- Each hat does exactly the arithmetic of its rule, on the troupe that went in. A waiting rabbit
  can only come out of the hat that it went into.
- Every later troupe is one that a hat let out, and each that's let out flies, with the right number
  of rabbits. It leaves that hat as fast as its parent came in, and twins take one exit each.

Spells (spells):

- A spell changes a hat's sign and nothing else, and at most two hats differ from the hall with no
  spells. The claims on a throw hold under any spells, since they hold for every hall.
- A spell on a third hat is refused, and changes nothing. Any other gives its hat the sign, and
  touches no other hat. Giving a hat its own sign lifts its spell.

What's worked out for the page to show (scene, words, family, ledger):

- When a throw is over, the basket has its total, nothing moves, and the hats that hold a rabbit are
  those where one was left waiting. Until then the basket never has more, and each rabbit that has
  landed is in it or running to it.
- At every tick, a hat's dots are the uses that it has left. No troupe's middle flies into a halo
  and past its hat while a dot is lit.
- The verdict ends in "You pass!" if and only if the count is exact, and it begins with that count
  unless the basket is empty. How many it says are missing or extra is only tested.
- The family tree has every flight once, in the row below its parent. A line of descent goes from
  the spring, parent by parent, to the troupe that was picked.
- The count is the one rabbit, plus twins and companions, less those swallowed or left waiting.
  Each of those terms is what its kind of hat added or took.

Questions and marks (aim, examiner, sitting, transcript):

- The examiner tries every aim once. A paper's own number is the total of one of those trials, and
  it's steady if any of them is.
- A throw adds one line to its paper's notebook, with its aim, its spells and the total that they
  make. It passes an unpassed paper if and only if that total is the paper's number.
- The first pass earns the stars that were on offer. Those follow the scale above, counting all of
  that paper's throws and hints.
- No throw or hint changes a mark that's been earned, takes back an earlier throw or hint, or
  touches another paper.
- Each hint takes one star off the offer, but never the last. The first gives the power of a
  passing aim, and the second gives all of it. Thrown with no spells, that aim always passes.
- Throws that an older page saved are added once each, in order, and its hints stay taken. Its mark
  goes only to a paper that has none, and is taken as it is, whatever throws and hints today's page
  has seen.
- What a tab holds back is exactly what its record has beyond the saved one. Added to any later
  record, each held throw comes once, in order, after those that were there, and the hints add up
  to two at most. A held pass keeps its stars, unless the paper has a mark.
- The text that's written for a save reads back as the same marks, throws and hints. A save can
  still be lost, as "Known limits" says.

Encores (encores):

- The number asked for starts as the paper's own, and each encore adds exactly one. A throw never
  changes it.
- An encore is offered if and only if the paper is passed, any encore before it has been met, and a
  trial made its number. So some aim always makes that number with no spells, though it needn't be
  steady.
- A new encore starts unmet, whatever the notebook holds. Only the exact count meets it, and no
  later throw takes away the offer of the next.

## What's only tested

- **Geometry.** The proofs take as given the arc that an aim makes, where a hat's mouth is and which
  way its exits point, and an arc's positions, speeds and landing time. Those are tested, on every
  throw of the six papers with no spells.
- **The middle of the show.** Until the show is over, only tests check which troupes are in the air
  and where, and which hats are busy or hold a rabbit.
- **Panics.** No claim rules one out. Indexes, overflow and `require` lines are checked at run time
  wherever the compiler can't prove them. A test works out every throw of the course with no spells,
  with its last scene, its tree and its forecast.
- **The game's state.** No proof says that game.stet gives the stage and the examiner the same
  throw, with the same spells. Four `tested claim`s there check it after every event of every page
  test. Page tests also check when spells are lifted, and that none changes in mid-air.
- **Encores on the page.** Tests check that each is judged by this tab's throws alone, that none is
  taken in mid-air, when they end, and that the page goes by their number while the diploma doesn't.
- **Letters and paths.** Tests check which letter a hat gets, and what the help says a spell does to
  a throw's paths.
- **Saving.** No proof says that saving.stet saves each throw and hint once, under the right paper.
  Tests play drawn mixes of throws, hints, spells, encores, changes of paper and reloads in two
  tabs, in mid-air too, and compare the marks, spells, encores and notebooks with a model. Another
  model has storage fill and empty under two tabs, and checks that each holds back and saves when it
  should. That nothing shows before the count is only tested too.
- **Drawing.** No claim says what a view draws. Page tests read back the basket, the verdict, the
  tree's troupes and each hat's dots after a throw on every paper. Others cover the hats' signs,
  letters, spells and halos, the animation, the forecast, the tree in words, the notebook and its
  headings, the controls, and the fit of 80 windows from 320 by 240 up. Tests also check the tree's
  columns, and its line from a waiting rabbit to the troupe that fetched it.
- **Presses and keys.** That a double press does just what one does is tested on the buttons that
  change the page, in five sizes of window. That the keys then play is tested on each kind of button
  outside the records, and that several fingers throw nothing is tested on drawn gestures.
- **The halls.** Tests check that the course asks for 5, 7, 8, 3, 24 and 13, each with at least 30
  passing aims, and that the first 40 honors problems are steady.
- **Progress.** Tests check when the diploma is earned, which honors problems are listed, and which
  paper the page opens at.
- **Colors.** test/contrast.py checks that each button's words stand out from its color. Nothing
  checks the other colors, or how the sounds sound.

## Known limits

- Stet's pages are experimental. This one has only been tried in Chromium, with emulated touch.
- In dark high-contrast mode, the family tree's letters and the open paper's number are hard to see.
- A swipe over the stage that was meant to scroll can't be told from a drag, so it throws. Scroll
  from outside the stage. The stage doesn't zoom, either.
- What a tab holds back while storage is full is lost if the tab is closed or reloaded before a
  throw or a hint finds room, since nothing else saves a sitting.
- A browser has no lock on its storage, so of two saves that different tabs make within a few
  milliseconds, one could be lost. A browser that's killed can lose its last minute of saves.
- Saved text that can't be read gives a fresh start, with no warning.
- A tab that still has an older page doesn't see the throws and hints of today's, so a pass there
  can earn too many stars.
- A troupe's middle can graze the rim of a halo between two ticks, and not be caught. On the six
  papers with no spells, that was never by as much as a hundredth of the halo's radius.

## The code

    stet prove --thorough            # proves the claims
    stet test --thorough --scripts   # runs the tests, which takes about ten minutes
    stet release                     # writes the site to site/dist

Many of the page tests need Chromium. The script test/contrast.py needs Python 3 and Chromium, and
as root it starts Chromium without its sandbox.

All of these are in site/src. A file's tests and styles have its name, unless the table says more.

| Where | What's there |
|-|-|
| rules/ | The rules and their claims, with no vars or views. The longer proofs' lemmas are in rules/proofs. |
| game.stet | The state of play. A throw is worked out in full by `cascade.throw` and then played back, so the frame rate can't change the count. |
| saving.stet | The three saved formats, and what a tab holds back. The two models are in saving_in_two_tabs.tests and saving_when_full.tests. |
| aiming.stet | Aiming and throwing with a pointer. |
| keys.stet | The shortcuts, and handing the keys back to the stage. |
| presses.stet | The guards against double presses. |
| sound.stet | The sounds, and whether they're muted. |
| app.stet, app.css | The page's frame and all its layouts. The tests of fit are in layouts.tests. |
| views/ | All that's drawn. Spells are tested in wand.tests, encores in desk.tests, the course in syllabus.tests and the stage in theater.tests. |
| playing.tests, rules/halls.tests | The helpers that tests share. |

site/style.css has the colors, and restyles Stet's own parts. saved/ records the saved types, and
proofs/ has proofs that the prover found. Stet writes both.

The page uses Stet's look, icons, dialog, menus, tabs, tooltips, shortcuts, data_table, tree_view
and zoomable. The pictured family tree is drawn by hand, since tree_view can't join two branches at
a pairing hat, and tree_view tells the same tree in words. Toasts were left out, because the
examiner says all that there is to say, but for a refused spell, which is explained beside the hats'
buttons.
