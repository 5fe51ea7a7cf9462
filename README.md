# The Rabbit Examination

Spring one rabbit into a hall of multiplying top hats, and finish with exactly the number that the
examiner asks for. Six papers lead up to thirteen rabbits and a diploma, and honors problems go on
after that. A family tree grows beside each throw, and explains the count in the basket.

It's written in Stet, whose pages are experimental. It has only been tried in Chromium.

    stet run --watch                 # serves the page, and needs Node 22.15 or later
    stet prove --thorough            # proves the claims
    stet test --thorough --scripts   # runs the tests, some of which need Chromium
    stet release                     # writes the site to site/dist

## Playing

Drag on the stage to aim, and let go. Or use the sliders, or the arrow keys and Space. Dotted lines
look three flights ahead, and the rest is up to you. Escape calls off a drag, or skips to the count.
Point at a troupe in the family tree to see the way it came.

## The rules

- Rabbits that fly together are a *troupe*. A hat draws in any troupe that touches its halo, and
  sends rabbits out the way it leans, as fast as they came in. All who land run to the basket.
- **×2** sends out the troupe and its twin, **+1** adds one rabbit, and **−1** swallows one.
  **pair** lets rabbits out only in pairs. An odd one waits, and leaves with the troupe that brings
  its partner, at that troupe's speed. If none comes, it isn't counted.
- Each troupe uses up one of a hat's dots. A hat with none left folds flat, and rabbits fly past
  it. Every throw starts with fresh hats.
- The examiner first throws with all 780 aims, and prefers a *steady* total: two or more rabbits,
  from an aim that has five neighbors with the same result. Neighbors are within two degrees and
  one notch of power.
- A pass earns three stars within three throws, two within eight, and one after that. Each of the
  two hints costs a star, but never the last.
- The six papers can be sat in any order, and passing the sixth earns the diploma. The browser
  keeps each paper's best mark. Leaving a paper or reloading forgets its throws and hints, and the
  page opens at the first paper that hasn't been passed.

## What's proved

The claims are in site/src/rules, and hold for every hall and aim. They don't rule out a panic.

- Each hat does exactly the arithmetic of its rule, on the troupe that went in (hats, cascade).
- No hat is used more often than its limit, and every cascade ends (cascade).
- A troupe leaves a hat with the speed that's worked out for the one that went in (cascade).
  Working out speeds and positions along an arc is only tested.
- The count is the one rabbit, plus twins and companions, less those swallowed or left waiting
  (cascade, ledger). Which term each rabbit goes under is only tested.
- The number asked for is the result of an aim that the spring has, and it's steady whenever any
  trial is (examiner). That the trials cover every aim, and which aims are neighbors, are only tested.
- A paper is passed if and only if a recorded throw made the exact number. Later throws don't
  change its mark, and the second hint gives an aim that passes (sitting).
- Entering a mark keeps the better one, and changes no other paper's (transcript).

## What's only tested

- Which hats an arc touches, that hats serve troupes in order of arrival, and that a waiting rabbit
  comes out of the hat that it went into.
- The halls: the course asks for 5, 7, 8, 3, 24 and 13, each with at least 30 passing aims, and the
  first 40 honors problems are steady.
- How many stars a pass earns.
- All that the page shows and does: the hats' signs and dots, the animation, the forecast, the
  family tree, the notebook, the controls, saving, and the fit on a phone.

Nothing checks how the sounds sound.

## The code

site/src/rules has the rules, with no vars or views. A throw is worked out in full by
`cascade.throw` and then played back, so the frame rate can't change the count. game.stet has the
state, aiming.stet and keys.stet have the input, and site/src/views draws it all.

The page uses Stet's look, icons, dialog, tabs, tooltips, shortcuts, data_table, tree_view and
zoomable. The pictured family tree is drawn by hand, since tree_view can't join two branches at a
pairing hat, and tree_view tells the same tree in words. Toasts were left out, because the examiner
says all that there is to say.
