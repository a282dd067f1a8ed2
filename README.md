# The Shadow That Lies

A caravan follows the evening round a slowly turning planet. At each of twelve generated camps, one
wagon, mast or animal casts a shadow with the wrong direction, length or outline, while the hills
bend all the honest ones. Find it.

Click a figure or its shadow, and accuse it. Construction lines then run from each shadow's tip over
the top of its figure. The honest ones meet in the sun, and you can watch the false shadow move to
where it belongs. After a false outline, the ground that it changed is filled in green. Catches make
the lies subtler, misses make them bolder, and the page records the largest lie of each kind that
escaped you. Five times in a journey, you can test a suspect with a *sunline*, which is the sun's ray
over its top. It can't expose a false outline.

"Keep watch" leaves the journey for a *watch*: a run of camps with one kind of lie, which finds how
small a lie you can see. Its result goes into the *watch book*, which the browser keeps.

The keys are 1 to 9 to pick, Z to look closer, A to accuse, S for a sunline, T for the truth and N for
the next camp. A key acts once, however long it's held. The picture can be zoomed, which a phone will
need.

    stet run --watch    # serves the page, and needs Node 22.15 or later
    stet test           # the page's tests need Chromium
    stet test --scripts # adds the scripts in test/, which need Python 3 too
    stet prove

It's written in Stet, whose pages are experimental. It has been tried only in Chromium.

## Looking closer

- "Look closer" shows the *close-up* of the picked figure in a hunt, or of the liar in a review. If that
  close-up is showing already, it shows the whole picture. With nobody picked, it's disabled.
- A figure's *box* is the smallest upright rectangle that holds the figure, its number and its shadow,
  as far as they're in the picture. In a review it holds the liar's false shadow and its true one.
- **In a hunt, the box holds only the shadow that's drawn.** The ticket asks for both shadows without
  saying when. But a close-up that left room for the true one would give the liar away, and until the
  verdict only the shadows and the sunlines may tell of the lie.
- A close-up is centered on the box, as far as the picture's edges allow. The box fills between 80% and
  95% of the frame's width or height, whichever is tighter, unless that would zoom past 4 times.

These must always hold:

- A close-up cuts off no part of its figure, its number or its shadow that's in the picture.
- Looking closer changes no pick, verdict, sunline or record.

## Watches

- A watch has fresh camps of its own, which are made, hunted and reviewed as a journey's are. The panel
  names the lie's kind and size, but not who lies or which way. There are no sunlines.
- It has its own level on the journey's scale. It starts two levels bolder than the result of that
  kind's latest watch in the book, or at the boldest if there's no such result.
- It ends at its third escape, or its second catch on the subtlest level. Its *result* is the smallest
  size that was caught more often than it escaped, so there may be none.
- A tab keeps one watch of each kind. "Back to the caravan" and a reload lose nothing of it.
- A watch goes into the book at its last verdict, from whichever tab. For each kind, the book has the
  number of watches, the best result, the largest escape and the latest ten results. "Forget my watches"
  empties it after asking. If it can't be read or saved, the page says so and play goes on.

These must always hold:

- Nothing done in a watch changes the journey's camps, verdicts, record or sunlines, and nothing done in
  the journey changes a watch.
- A finished watch goes into the book just once, with the result that its own verdicts give.
- A watch's camp takes one verdict, and can't be skipped or swapped for another.

## Limits

- **Saved verdicts are trusted.** A save belongs to one tab, and a journey shouldn't be lost or load
  slowly for the sake of checking it. So if it's edited by hand, or reloaded during a review just after
  an update has changed that camp, the words can name one liar and the lines another.
- **400 square units counts as visible, on a phone too,** since it has the zoom. That's about 20 pixels
  of an upright phone's screen until it's zoomed.
- **A shadow's side may leave the picture or touch another,** so long as the lie is visible as it's
  measured below. Only the line from foot to tip is kept apart and in the picture. A side strays in about
  1% of camps, and in about one in 5,000 it grazes another figure, which isn't darkened.
- **A search that finds no scene ends in an error,** and that journey can't go on. No real plan has come
  near that.
- **A duplicated tab has a copy of each watch.** The two copies are one watch, so the book takes
  whichever ends first, and the other's result is shown but not kept.

## The rules, and how they're kept

The proofs are about the rules and the painter's mask. They don't cover the floating-point geometry
or what the page shows, and they say nothing of a call that panics or never ends.

**Exactly one shadow is false.** It's proved that in a scene's list of shadows to cast, every entry
but the liar's is its own figure under the camp's sun. The liar's differs in just the one way that
its lie names, and by the stated amount, with a length rounded by less than a quarter of a percent.
That relies on a low sun and unaltered figures, which are checked as a camp is made. A camp has only
one terrain. It's only tested that a tip or a part then moves that far, and that the canvas shows
this list. That test reads pixels round every shadow's edge, for each kind of lie among nine figures.
A lie is refused if its shadow would go through a hill and come out again, which is only tested.

**A scene is accepted only when the altered part is visible.** This is checked for every scene as
it's made, and it's proved that no scene exists that didn't pass. The lie has to change at least 400
square units of the 1600 by 1000 picture. Ground doesn't count if it's out of frame, dimly lit, in
another shadow, or behind a hill, a figure or a figure's number. The measuring tries one point in
each square unit, and is only tested. It's compared with painted pixels for the subtlest lies in every
land, and for scenes that only just pass. It's also only tested that the search finds a scene, which is
tried for every lie that a journey can serve.

**False shadows have the same color and softness as true ones.** It's proved that the painter merges
all shadows into one mask, which is dark just where at least one of them was found to fall, and that
two sets of shadows with the same mask give the same pixels. Finding where a shadow falls, and
blurring and coloring the mask, are only tested. True shadows and each kind of false one are compared
with one slow model, pixel by pixel, on rolling ground.

**The lines tell the truth.** Every honest line meets the sun, and a false direction's or length's
misses it. A false outline keeps its tip, so its line meets the sun too, and the true shadow is
traced to show the difference. The miss, and that such a tip is well off its sunline, are checked for
every scene as it's made, and it's proved that no scene exists that didn't pass. It's also proved that
in the replay's lists of shadows the honest ones never change, and that the false one starts as the
lie, stays between the two, and ends as the truth. The measuring, that the other lines meet the sun,
that no shadow runs on a meter past the start of its line, and all of the drawing are only tested.
That includes the ring at the end of a false direction's or length's line. Where it would touch the
sun, it shrinks and the line runs a little past, so that there's clear sky between them.

**The fill marks only ground that the lie changed.** It shows with "The lie" after the verdict on an
outline, and never covers a figure or a number. This is only tested, pixel by pixel against paintings
of the lie and the truth.

**Until the verdict, only the shadows and the sunlines tell of the lie.** The hunt's panel is tested to
read the same for each kind in a journey, and for either way of lying in a watch. The code that pans is
given one figure or one box, and isn't told who lies. It's proved that each of a hunt's boxes is measured
in the same way, from its figure and the shadow that's cast for it. That the page uses those boxes until
the verdict is only tested.

**A close-up cuts nothing off.** It's proved that its frame holds the whole box, stays in the picture,
and is centered to a pixel of the canvas unless an edge stops it. It's also proved that the box fills 80%
to 95% of it the tighter way, unless that takes a zoom over 4 or under 1, and that a review's box holds
the boxes for both of the liar's shadows. Measuring a box is only tested, against painted pixels. So is
that the page shows that frame, and that looking closer changes no pick, verdict, sunline or record.

**A catch makes the next lie one level subtler, and an escape makes it one level bolder.** Giving up is
an escape, and both stop at the ends of the nine levels. It's proved that the lie in each camp's plan
has the size for the level that the earlier verdicts lead to, and that each level's lies are smaller
than the last's. The sizes themselves, the number of figures, and that a seed goes on giving the same
camps are only tested.

**The record is right.** It's proved that:

- A camp takes one verdict, which has the lie and the liar of the scene that its plan gives. A verdict
  on any other camp is ignored.
- No move changes a journey's seed, alters an earlier verdict or gives back a sunline. Only a verdict
  adds to the record, and only drawing a sunline spends one, of at most five.
- Traveling on needs a verdict, and leads to the very next camp, or after the last to the logbook.
- "Largest escaped" and "smallest caught" are exactly that for the verdicts given.

It's only tested that a click picks what's painted under it, and that the page passes that figure on,
keeps the journey over a reload, and shows the right words and figures. A saved journey is checked for
its form as it's loaded, but its verdicts are taken on trust.

**A watch keeps to its rules.** It's proved that:

- Each camp's lie is of the watch's kind, and has the size that its start and its earlier verdicts lead
  to. The start is two levels bolder than the result that the book gives as the latest.
- A camp takes one verdict, which has the lie and the liar of the scene that its plan gives. Traveling on
  needs that verdict, and leads to the very next camp, or after the last to the result.
- No move changes a watch's kind, seed or start, alters an earlier verdict, or replaces a watch that's
  under way. A move in one watch leaves the other kinds' alone.
- A watch is over just when it has three escapes or two catches of the subtlest size, and then takes no
  more verdicts. Its result is the smallest size that was caught more often than it escaped.

Every sequence of catches and escapes is also tested against a plain model, from each start that the
book can give. The longest has fourteen camps. It's only tested that the page begins a watch at the
book's start, that it gives each move to just the journey or the watch that's in view, which are saved
apart, and that a reload returns to it.

**The book has each watch once.** It's proved that the verdict that ends a watch makes one entry, with
that watch's result, and that no other move makes any. It's also proved that a kind's count, best result
and largest escape are exactly that for the entries given. Putting them in order is only tested, and so
is all of the saving and forgetting. An entry stays in its tab until the browser has saved it, so a
reload tries again. A script finishes three tabs' watches at once, reloads in the middle of a save, and
refuses the page its database. Entries and saved watches are checked only for their form.

**A camp doesn't get stuck.** If 300 camps have no room for a lie, the search goes on with one figure
fewer, down to three. If even that failed, the page would report an error and not search again, and no
test reaches that error. A worker that can't be loaded is tried again every three seconds, for the camp
and for the replay, and a canvas that the browser wipes is drawn again. The rest is only tested, the
workers and the canvas by a script that plays the built site.

**The page can be read, and played by keyboard.** When the keyboard focuses or picks a figure, the
picture pans until the figure and its number are in the frame, and keeps its zoom. Nothing moves if both
are in view, or for a click or a tap. An enabled button's text has a contrast of at least 4.5 to 1,
whether it's at rest, hovered, pressed or focused, and that goes for the figures' numbers too. All of
this is only tested, the contrast by a script that reads screenshots.

## Choices that the brief left open

- A direction's size is in degrees on the ground. A length's is a percentage of the true length on
  level ground, and an outline's is a percentage of one part's width, height or both, as of a sail or
  a hump. The three are recorded apart.
- A journey has four lies of each kind, and opens with a direction. Giving up counts as an escape.
- A new camp or a verdict zooms the picture out, and scrolls it into view. The page also scrolls
  back to the picture if the keyboard reaches a figure that's out of the window.
- A close-up that has been scrolled right out of the window isn't showing, so Z brings it back and
  doesn't zoom out.
- The fill includes dimly lit ground, though that doesn't count toward a lie's 400 square units.
- A session is one tab. A reload keeps the journey, and "Set out again" clears its record.
- The watch book opens over the page, from a journey or a watch. In its chart, a subtler result is a
  taller bar. "Keep another watch" begins one of the same kind.
- A watch that's left in its last review is in the book already, but choosing its kind returns to that
  review, so that its list of camps isn't lost. Once the result has been shown, that begins a new watch.
- Coming back to a journey or a watch keeps the figure that was picked. The picture is zoomed out and
  shows the lie, as after a reload.

## The code

It's all in site/src, apart from the scripts.

| Folder | What it holds |
|-|-|
| world | The sun, the camera, the terrain, and casting a ray at a figure |
| models | The wagons, masts and animals |
| rules | Camps, lies, scenes, puzzles, journeys, watches and the book. Begin with scene.stet |
| paint | Turns a camp into the canvas's pixels, as Wasm in workers, and frames its close-ups |
| state | The session, the saved book, the painting that's under way, the replay, the zoom and the keys |
| views | What the page shows |

The page uses Stet's look, extra/zoomable, extra/data_table, and the dialog and shortcuts widgets.
It leaves the shortcuts' own help sheet, which lists only the keys that work at that moment, and
would give each figure's number a row. The book's bars are a plain list, since there's no part for
charts.
