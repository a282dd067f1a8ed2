# The Shadow That Lies

A caravan follows the evening round a slowly turning planet. At each of twelve generated camps, one
wagon, mast or animal casts a shadow with the wrong direction, length or outline, while the hills
bend all the honest ones. Find it.

Click a figure or its shadow, and accuse it. Construction lines then run from each shadow's tip over
the top of its figure. The honest ones meet in the sun, and you can watch the false shadow move to
where it belongs. After a false outline, the ground that it changed is filled in green. Catches make
the lies subtler, misses make them bolder, and the page records the largest lie of each kind that
escaped you. Five times in a journey, you can test a suspect with a *sunline*, which is the sun's ray
over its top. It can't expose a false outline.

"Keep watch" leaves the journey for a *watch*: a run of camps with one kind of lie, which finds how
small a lie you can see. Its result goes into the *watch book*, which the browser keeps.

The keys are 1 to 9 to pick, Z to look closer, A to accuse, S for a sunline, T for the truth and N for
the next camp. A key acts once, however long it's held. The picture can be zoomed, which a phone will
need.

    stet run --watch    # serves the page, and needs Node 22.15 or later
    stet test           # the page's tests need Chromium
    stet test --scripts # adds the scripts in test/, which need Python 3 too
    stet prove

It's written in Stet, whose pages are experimental. It has been tried only in Chromium.

## Looking closer

- "Look closer" shows the *close-up* of the picked figure in a hunt, or of the liar in a review. If that
  close-up is showing already, it shows the whole picture. With nobody picked, it's disabled.
- A close-up is *showing* only while its whole frame is in the window. Otherwise Z brings it back.
- In any window of at least 320 by 240, the picture, its zoom buttons and "Look closer" fit together. The
  picture is narrower than its column only if that's needed. A close-up, a verdict or a new camp scrolls
  all of them into the window.
- A figure's *box* is the smallest upright rectangle that holds the figure, its number and its shadow,
  as far as they're in the picture. In a review it holds the liar's false shadow and its true one.
- **In a hunt, the box holds only the shadow that's drawn.** The ticket asks for both shadows without
  saying when. But a close-up that left room for the true one would give the liar away, and until the
  verdict only the shadows and the sunlines may tell of the lie.
- A close-up is centered on the box, as far as the picture's edges allow. The box fills between 80% and
  95% of the frame's width or height, whichever is tighter, unless that would zoom past 4 times.
- A picked figure has a cream *ring* with a dark edge, 2.5 pixels thick in all, at any zoom. It's fainter
  round a figure that's only under the pointer, and its two colors are swapped for the keyboard's focus.

These must always hold:

- A close-up shows, inside the window, all of its figure, its number and its shadow that's in the picture.
- A figure's ring hides none of it.
- Looking closer changes no pick, verdict, sunline or record.

## Watches

- A watch has fresh camps of its own, which are made, hunted and reviewed as a journey's are. The panel
  names the lie's kind and size, but not who lies or which way. There are no sunlines.
- It has its own level on the journey's scale. It starts two levels bolder than the result of that
  kind's latest watch in the book, or at the boldest if there's no such result.
- It ends at its third escape, or its second catch on the subtlest level. Its *result* is the smallest
  size that was caught more often than it escaped, so there may be none.
- A tab keeps one watch of each kind. "Back to the caravan" and a reload lose nothing of it.
- A watch goes into the book at its last verdict, from whichever tab. For each kind, the book has the
  number of watches, the best result, the largest escape and the latest ten results. "Forget my watches"
  empties it after asking. If it can't be read or saved, the page says so and play goes on.

These must always hold:

- Nothing done in a watch changes the journey's camps, verdicts, record or sunlines, and nothing done in
  the journey changes a watch.
- A finished watch goes into the book just once, with the result that its own verdicts give.
- A watch's camp takes one verdict, and can't be skipped or swapped for another.

## Limits

- **Saved verdicts are trusted.** A save belongs to one tab, and a journey shouldn't be lost or load
  slowly for the sake of checking it. So if it's edited by hand, or reloaded during a review just after
  an update has changed that camp, the words can name one liar and the lines another. A sunline that was
  drawn in such a camp stays with its number.
- **400 square units counts as visible, on a phone too,** since it has the zoom. That's about 20 pixels
  of an upright phone's screen until it's zoomed.
- **A shadow's side may leave the picture or touch another,** so long as the lie is visible as it's
  measured below. Only the line from foot to tip is kept apart and in the picture. A side strays in about
  1% of camps, and in about one in 5,000 it grazes another figure, which isn't darkened.
- **A search that finds no scene ends in an error,** and that journey can't go on. No real plan has come
  near that.
- **A duplicated tab has a copy of each watch.** The two copies are one watch, so the book takes
  whichever ends first, and the other's result is shown but not kept. The page doesn't say so.
- **"Forget my watches" doesn't reach a watch that another tab has failed to save.** It goes into the book
  when that tab is reloaded.
- **Part of a shadow may lie behind another figure,** in about one camp in 200. The most that's been seen
  is 14% of one. Its tip has to be plain all the same.
- **A hunt's close-up leaves out the liar's true shadow,** for the reason that's given above.
- **The record can tell what kind of lie is next.** Each run of three camps has one of each kind, so at
  camps 3, 6, 9 and 12 it's the kind with the fewest dots.
- **A sunline may touch a lying ox's other horn,** and so seem to clear it. Only the taller horn's tip is
  kept off the line.
- **A length's size is measured on level ground,** and a slope can draw it quite differently. Shadows that
  were "20% too long" have been drawn from 14% to 139% longer, so a subtle lie can look bolder than a bold one.
- **The letter keys need a keyboard with Latin letters.** Each has a button that does the same.
- **The page says little about what won't load.** While the fill's file can't be fetched, a review speaks
  of green and shows none. Without WebAssembly, it says "Trying again…" for ever.

## The rules, and how they're kept

The proofs are about the rules of play and the painter's mask, which says where shadow falls. They say
nothing of a call that panics or never ends. Three jobs that many rules share are only tested:

- **The geometry:** where a shadow or a line falls, and every measurement of the picture.
- **The page:** that it passes each move on to the rules, and shows what they give.
- **Saving:** that a reload keeps the journey, the watches and the book. What's loaded is checked for
  its form, and otherwise taken on trust.

**Exactly one shadow is false.** It's proved that every shadow but the liar's is cast from its own
figure under the camp's sun. It's also proved that the liar's is cast with the error that its lie names,
at the stated size. A length's rounding is under a quarter of a percent. A camp has only one terrain.
It's only tested that the liar's shadow is wrong in no second way, and that its tip or its part really
moves that far. The same goes for refusing a lie whose shadow would go through a hill and come out again.

**A scene is accepted only when the altered part is visible.** The lie has to change at least 400
square units of the 1600 by 1000 picture. Ground doesn't count if it's out of frame, dimly lit, in
another shadow, or behind a hill, a figure or a figure's number. Each scene is measured as it's made,
and it's proved that no scene exists that didn't pass. The measuring is tested against painted pixels,
for the subtlest lies in every land and for scenes that only just pass.

**False shadows have the same color and softness as true ones.** It's proved that the painter merges
all shadows into one mask, which is dark just where at least one of them was found to fall. It's also
proved that the same mask always gives the same pixels, whoever's shadows made it. Blurring and coloring
the mask are only tested, pixel by pixel against a slow model, for true shadows and each kind of false one.

**The lines tell the truth.** Every honest line meets the sun, and a false direction's or length's
misses it. A false outline keeps its tip, so its line meets the sun too, and the true shadow is traced
to show the difference.

- Each scene is checked as it's made: a false direction's or length's line has to miss the sun, and its
  tip has to be well off its sunline. It's proved that no scene exists that didn't pass.
- It's proved that "The lie" and "The truth" move only the false shadow. It starts as the lie, stays
  between the two, and ends as the truth.
- It's only tested that the other lines meet the sun, that no shadow runs on a meter past the start of
  its line, and that there's clear sky between the sun and the ring at the end of a line that misses it.

**Every shadow can be seen to reach its line.** A shadow is *plain* at a pixel of the canvas where, once
it's blurred, it hides at least 45% of the sun. The pixel has to show well-lit ground that's behind no
figure or number. Every shadow has to be plain at some pixel within 10 units of where its line starts.

It's proved that no scene exists unless its honest shadows, its false one and the liar's true one all
pass this one measure. The measuring is only tested, against painted pixels. So is that the rule replaces
just 10 of 1,000 camps. A limit of 50% would replace about 18, which is too near the 20 that are allowed.

**The fill marks only ground that the lie changed.** It shows with "The lie" after the verdict on an
outline, and never covers a figure or a number. This is only tested, pixel by pixel against paintings
of the lie and the truth.

**Until the verdict, only the shadows and the sunlines tell of the lie.** It's proved that in a hunt
the liar's box is measured like any other, from its figure and the shadow that's drawn. The rest is only
tested. A hunt's panel reads the same for each kind of lie in a journey, and for either way of lying in
a watch. The record can still tell its kind, as the limits say.

**A close-up cuts nothing off.** It's proved that:

- The frame holds the whole box and stays in the picture. It's centered on the box, to a pixel of the
  canvas, unless an edge stops it.
- The box fills 80% to 95% of the frame's width or height, unless that takes a zoom over 4 or under 1.
- A review's box holds the boxes for both of the liar's shadows.

It's only tested that a box fits what's painted, and that looking closer changes no pick, verdict,
sunline or record. The proof is about the frame, and not the window. It's only tested that the frame and its
buttons come into the window. A script measures the rings in screenshots: each stays out of its figure's
bounds, is at most 3 pixels thick, and when picked has a contrast of at least 3 to 1 with the ground.

**A catch makes the next lie one level subtler, and an escape makes it one level bolder.** Giving up is
an escape, and both stop at the ends of the nine levels. It's proved that each camp's lie has the size
for the level that the earlier verdicts lead to, and that each level's lies are smaller than the last's.
The sizes themselves and the number of figures are only tested.

**The record is right.** It's proved that:

- A camp takes one verdict, which has that camp's own lie and liar. A verdict on any other camp is ignored.
- No move within a journey changes its seed, alters an earlier verdict or gives back a sunline. Only a
  verdict adds to the record, and only drawing a sunline spends one, of at most five.
- Traveling on needs a verdict, and leads to the next stop, or after the last to the logbook.
- "Largest escaped" and "smallest caught" are exactly that for the verdicts given.

It's only tested that each stop has a camp of its own, that a seed goes on giving the same camps, and
that a click picks what's painted under it.

**A watch keeps to its rules.** It's proved that:

- Each camp's lie is of the watch's kind, and has the size that its start and its earlier verdicts lead to.
- A camp takes one verdict, which has that camp's own lie and liar, and it can't be left without one.
- No move changes a watch's kind, seed or start, alters an earlier verdict, or replaces a watch that's
  under way. A move in one watch leaves the other kinds' alone.
- A watch is over just when it has three escapes or two catches of the subtlest size, and then takes no
  more verdicts. Its result is the smallest size that was caught more often than it escaped.
- Given the latest result, the next start is two levels bolder, stopping at the boldest.

Finding that latest result in the book is only tested. So is that "Travel on" reaches the watch's next
camp, and that the journey and the watches leave each other alone. Every sequence of catches and escapes
is also tested against a plain model, from each start that the book can give. The longest has fourteen
camps.

**The book has each watch once.** It's proved that the verdict that ends a watch makes one entry, with
that watch's result, and that no other move makes any. It's also proved that a kind's count, best result
and largest escape are right for the entries that the book has.

It's only tested that each entry then gets into the book, and just once. So are the latest ten results,
their order, and forgetting. An entry stays in its tab until the browser has saved it, so a reload tries
again. A script finishes three tabs' watches at once, reloads in the middle of a save, and refuses the
page its database.

**A camp doesn't get stuck.** If 300 camps have no room for a lie, the search goes on with one figure
fewer, down to three. If even that failed, the page would report an error, which no test reaches. A worker
that can't be loaded is tried again every three seconds, and a canvas that the browser wipes is drawn
again. None of this is proved. The search is tested with every lie that a journey can serve, and the
workers and the canvas by a script that plays the built site.

**The page can be read, and played by keyboard.** When the keyboard focuses or picks a figure, the
picture pans until the figure and its number are in the frame, and keeps its zoom. Nothing moves if both
are in view, or for a click or a tap. An enabled button's text has a contrast of at least 4.5 to 1,
whether it's at rest, hovered, pressed or focused, and that goes for the figures' numbers too. All of
this is only tested, the contrast by a script that reads screenshots.

**High contrast hides nothing.** With the browser's forced colors, dark or light, the marks and charts tell
all that they do in ordinary colors. The bars and scales take the scheme's colors. A caught camp is a full
dot, an escaped one a diamond, and one to come a hollow dot. The picture keeps its own colors, and so do its
numbers, rings and lines, and the green of its legend. This is only tested, by a script that reads
screenshots of Chromium's emulation.

**The numbers are part of the picture.** They keep their size and shape whatever the browser's minimum
font size. This is only tested, by a script, with minimums of 12 and 24.

## Choices that the brief left open

- A direction's size is in degrees on the ground. A length's is a percentage of the true length on
  level ground, and an outline's is a percentage of one part's width, height or both, as of a sail or
  a hump. The three are recorded apart.
- A journey has four lies of each kind, and opens with a direction. Giving up counts as an escape.
- A new camp or a verdict zooms the picture out, and scrolls it into view. The page also scrolls
  back to the picture if the keyboard reaches a figure that's out of the window.
- The fill includes dimly lit ground, though that doesn't count toward a lie's 400 square units.
- A session is one tab. A reload keeps the journey, and "Set out again" clears its record.
- The watch book opens over the page, from a journey or a watch. In its chart, a subtler result is a
  taller bar. "Keep another watch" begins one of the same kind.
- A watch that's left in its last review is in the book already, but choosing its kind returns to that
  review, so that its list of camps isn't lost. Once the result has been shown, that begins a new watch.
- Coming back to a journey or a watch keeps the figure that was picked. The picture is zoomed out and
  shows the lie, as after a reload.

## The code

It's all in site/src, apart from the scripts.

| Folder | What it holds |
|-|-|
| world | The sun, the camera, the terrain, and casting a ray at a figure |
| models | The wagons, masts and animals |
| rules | Camps, lies, scenes, puzzles, journeys, watches and the book. Begin with scene.stet |
| paint | Turns a camp into the canvas's pixels, as Wasm in workers, and frames its close-ups |
| state | The session, the saved book, the painting that's under way, the replay, the zoom and the keys |
| views | What the page shows |

The page uses Stet's look, extra/zoomable, extra/data_table, and the dialog and shortcuts widgets.
It leaves the shortcuts' own help sheet, which lists only the keys that work at that moment, and
would give each figure's number a row. The book's bars are a plain list, since there's no part for
charts.
