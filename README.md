# The Shadow That Lies

This is a game for the browser, in which you look for the one shadow that disagrees with the sun, and
learn how small a contradiction you can see.

A caravan follows the evening round a slowly turning planet. At each of its generated camps, one wagon,
mast or animal casts a shadow with the wrong direction, length or outline, while the hills bend all the
honest ones. Each of these *figures* has a number, and the one with the false shadow is the *liar*.

## Playing a first camp

The game is written in Stet, and needs Node 22.15 or later. Run this in the project's folder, and open
http://127.0.0.1:8080.

    stet run --watch

Every journey has camps of its own. To play the one below, enter this in the browser's console.

    sessionStorage.journey = '{"seed": 1}'; location.reload()

1. The *hunt* begins with six figures. Press 2 to pick the covered wagon, and S to draw a *sunline*,
   which is the sun's ray over its top. The line meets the tip of its shadow, as an honest one does.
2. Press 1 and S. This sunline misses the tip of the house wagon's shadow. Z gives you a closer look.
3. Press A to accuse it. Your *verdict* is a catch, and its *review* says "The liar was number 1. The
   house wagon's shadow was turned 34° from the sun's line."
4. A line now runs from each shadow's tip over the top of its figure, and all but the liar's meet in the
   sun. Press T to move the false shadow between the lie and the truth.
5. Press N to travel on to the next camp, whose lie is subtler.

You can also click a figure or its shadow to pick it, and each letter key has a button that does the
same. The picture can be zoomed, which a phone will need.

## The rules

A rule that says *must* has to hold whatever else is changed.

The proofs are about the rules of play and the painter's mask, which says where shadow falls. They say
nothing of a call that panics or never ends. Three jobs that many rules share are only tested. They are
finding and measuring where shadows and lines fall, passing moves from the page to the rules and showing
what those give, and saving.

Distances are in *units* of the picture, which is 1600 by 1000.

### A camp

**Exactly one shadow is false.** It's proved that every shadow but the liar's is cast from its own figure
under the camp's sun, and a camp has only one terrain. It's also proved that the liar's is cast with the
error that its lie names, at the stated size, to within a quarter of a percent for a length. It's only
tested that this shadow is wrong in no second way, that its tip or its part really moves that far, and
that a lie is refused if its shadow would go through a hill and come out again.

A direction's size is in degrees on the ground. A length's is a percentage of the true length on level
ground. An outline's is a percentage of one part's width, height or both, as of a sail or a hump.

**A scene is accepted only when the altered part is visible.** The lie has to change at least 400 square
units. Ground doesn't count if it's out of the picture, dimly lit, in another shadow, or behind a hill, a
figure or a number. Each scene is measured as it's made, and it's proved that no scene exists that didn't
pass. The measuring is only tested.

**False shadows have the same color and softness as true ones.** It's proved that the painter merges all
shadows into one mask, which is dark just where at least one of them was found to fall. It's also proved
that the same mask always gives the same pixels, whoever's shadows made it. Blurring and coloring the
mask are only tested.

**Every shadow can be seen to reach its line.** Once it's blurred, it has to hide at least 45% of the sun
at some pixel within 10 units of where its line starts. That pixel has to show well-lit ground that's
behind no figure or number. It's proved that no scene exists unless its honest shadows, its false one and
the liar's true one all pass this one measure. The measuring is only tested.

**Until the verdict, only the shadows and the sunlines tell of the lie.** A hunt's panel reads the same
for each kind of lie in a journey, and for either way of lying in a watch. This is only tested.

**A camp doesn't get stuck.** If 300 camps have no room for a lie, the search goes on with one figure
fewer, down to three. A worker that can't be loaded is tried again every three seconds, and a canvas that
the browser wipes is drawn again. This is only tested.

### A review

**The lines tell the truth.** Every honest line meets the sun, and a false direction's or length's misses
it. A false outline keeps its tip, so its line meets the sun too, and a sunline can't expose it. The true
shadow is traced to show the difference.

Each scene is checked as it's made, and it's proved that none exists unless a false direction's or
length's line was found to miss the sun, with its tip well off its sunline. It's only tested that the
other lines meet the sun, that no shadow runs on a meter past the start of its line, and that there's
clear sky between the sun and the circle at the end of a line that misses it.

**"The lie" and "The truth" move only the false shadow.** It starts as the lie, stays between the two,
and ends as the truth, and all of that is proved. It's only tested that it goes there and back once by
itself, unless you press one of them first.

**A green fill marks only ground that a false outline changed.** It shows with "The lie", and never
covers a figure or a number. It does include dimly lit ground. This is only tested.

### A journey

**A journey has twelve camps, with four lies of each kind, and opens with a direction.** It belongs to
one tab. A reload keeps it, and "Set out again" clears its record. This is only tested, and so is that
each stop has a camp of its own, and that a seed goes on giving the same camps.

**A catch makes the next lie one level subtler, and an escape makes it one level bolder.** Giving up is
an escape, and both stop at the ends of the nine levels. It's proved that each camp's lie has the size
for the level that the earlier verdicts lead to, and that each level's lies are smaller than the last's.
The sizes themselves and the number of figures are only tested.

**The record is right.** It keeps the three kinds of lie apart. It's only tested that a click picks
what's painted under it, and these are proved:

- A camp takes one verdict, which has that camp's own lie and liar. A verdict on any other camp is ignored.
- No move within a journey changes its seed, alters an earlier verdict or gives back a sunline. Only a
  verdict adds to the record, and only drawing a sunline spends one, of at most five.
- Traveling on needs a verdict, and leads to the next stop, or after the last to the logbook.
- "Largest escaped" and "smallest caught" are exactly that for the verdicts given.

### A watch

"Keep watch" leaves the journey for a *watch*, which is a run of fresh camps with one kind of lie.
They're made, hunted and reviewed as a journey's are, but there are no sunlines. The panel names the
lie's kind and size, and not who lies or which way.

**A watch has its own level on the journey's scale.** It starts two levels bolder than the result of that
kind's latest watch in the book, stopping at the boldest, or at the boldest if there's no such result.
Finding that result is only tested, but the start that it gives is proved. It's also proved that each lie
is of the watch's kind, and has the size that its start and its earlier verdicts lead to.

**A watch ends at its third escape, or its second catch on the subtlest level.** Its *result* is the
smallest size that was caught more often than it escaped, so there may be none. It's proved that it ends
just then, takes no more verdicts, and has that result. It's only tested that it has at most fourteen
camps.

**A watch's camp must take one verdict, and can't be skipped or swapped for another.** That's proved, and
so is that the verdict has the camp's own lie and liar. It's also proved that no move changes a watch's
kind, seed or start, alters an earlier verdict, replaces a watch that's under way or touches another
kind's. It's only tested that "Travel on" reaches the next camp.

**The journey and the watches must leave each other alone.** Nothing done in a watch changes the
journey's camps, verdicts, record or sunlines, and nothing done in the journey changes a watch. This is
only tested.

**A tab keeps one watch of each kind.** "Back to the caravan" and a reload lose nothing of it. Coming
back to a journey or a watch keeps the figure that was picked, and shows the whole picture and the lie. A
watch that's left in its last review returns to that review. Once its result has been shown, choosing its
kind or "Keep another watch" begins a new one of that kind. This is only tested.

### The watch book

The browser keeps the *watch book*, which opens over a journey or a watch. For each kind, it has the
number of watches, the best result, the largest escape and the latest ten results, in which a subtler one
is a taller bar. It's proved that the first three are right for the entries that the book has. The latest
results and their order are only tested.

**A finished watch must go into the book just once, with the result that its own verdicts give.** It goes
in at its last verdict, from whichever tab. It's proved that this verdict makes one entry, with that
result, and that no other move makes any. It's only tested that the entry then gets into the book, and
just once. It stays in its tab until the browser has saved it, so a reload tries again.

**"Forget my watches" empties the book after asking.** If the book can't be read or saved, the page says
so and play goes on. Both are only tested.

### Looking closer

"Look closer" shows the *close-up* of the picked figure in a hunt, or of the liar in a review. With
nobody picked, it's disabled. If that close-up is there already, with its whole frame in the window, the
button shows the whole picture instead.

**A close-up must show, inside the window, all of its figure, its number and its shadow that's in the
picture.** The smallest upright rectangle that holds those is the figure's *box*. It's only tested that a
box fits what's painted, and that the frame comes into the window. These are proved:

- The frame holds the whole box and stays in the picture. It's centered on the box, to a pixel of the
  canvas, unless an edge stops it.
- The box fills 80% to 95% of the frame's width or height, whichever is tighter, unless that takes a zoom
  over 4 or under 1.
- In a hunt, the liar's box is measured like any other, from its figure and the shadow that's drawn. In a
  review, it holds the boxes for both its false shadow and its true one.

**Looking closer must change no pick, verdict, sunline or record.** This is only tested.

### The page

All of these rules are only tested.

**The picture fits the window.** In any window of at least 320 by 240, the picture, its zoom buttons and
"Look closer" fit together, and the picture is narrower than its column only if that's needed. A
close-up, a verdict or a new camp scrolls them all into the window. A verdict or a new camp also zooms
out.

**The game can be played by keyboard.** The keys 1 to 9 pick a figure, and a shortcut acts once, however
long it's held. When the keyboard focuses or picks a figure, the picture keeps its zoom and pans until
the figure and its number are in the frame, and the page scrolls if they're out of the window. Nothing
moves if both are in view, or for a click or a tap.

**A figure's ring must hide none of it.** A picked figure has a cream *ring* with a dark edge, 2.5 pixels
thick in all at any zoom, with a contrast of at least 3 to 1 with the ground. It's fainter round a figure
that's only under the pointer, and its two colors are swapped for the keyboard's focus. The test allows a
thickness of up to 3 pixels.

**The page can be read.** An enabled button's text has a contrast of at least 4.5 to 1, whether it's at
rest, hovered, pressed or focused, and so do the figures' numbers. The numbers keep their size and shape
whatever the browser's minimum font size, which is tested at 12 and 24.

**High contrast hides nothing.** With the browser's forced colors, dark or light, the marks and charts
tell all that they do in ordinary colors. The bars and scales take the scheme's colors. A caught camp is
a full dot, an escaped one a diamond, and one to come a hollow dot. The picture keeps its own colors, and
so do its numbers, rings and lines, and the green of its legend.

## Limits

These are the limits of the camps.

- **A lie of 400 square units counts as visible on a phone too,** since it has the zoom. That's about 20
  pixels of an upright phone's screen until it's zoomed.
- **A length's size is measured on level ground,** and a slope can draw it quite differently. Shadows that
  were "20% too long" have been drawn from 14% to 139% longer, so a subtle lie can look bolder than a bold one.
- **A shadow's side may leave the picture or touch another,** so long as the lie is visible. Only the line
  from foot to tip is kept apart and in the picture. A side strays in about 1% of camps, and in about one
  in 5,000 it grazes another figure, which isn't darkened.
- **Part of a shadow may lie behind another figure,** in about one camp in 200. The most that's been seen
  is 14% of one. It has to reach its line all the same.
- **A sunline may touch a lying ox's other horn,** and so seem to clear it. Only the taller horn's tip is
  kept off the line.
- **The record can tell what kind of lie is next.** Each run of three camps has one of each kind, so at
  camps 3, 6, 9 and 12 it's the kind with the fewest dots.
- **A hunt's close-up may cut off where the liar's true shadow would be,** since leaving room for it would
  give the liar away.
- **A search that finds no scene ends in an error,** and that journey can't go on. No real plan has come
  near that, and no test reaches the error.

These are the limits of what's saved.

- **Saved verdicts are trusted.** A save is checked only for its form, so that a journey isn't lost or
  slow to load for the sake of checking it. If it's edited by hand, or reloaded during a review just after
  an update has changed that camp, the words can name one liar and the lines another. A sunline that was
  drawn in such a camp stays with its number.
- **A duplicated tab has a copy of each watch.** The two copies are one watch, so the book takes whichever
  ends first, and the other's result is shown but not kept. The page doesn't say so.
- **"Forget my watches" doesn't reach a watch that another tab has failed to save.** It goes into the book
  when that tab is reloaded.

These are the limits in the browser.

- **The game has been tried only in Chromium,** and high contrast only in its emulation. Stet's pages are
  experimental.
- **At a minimum font size of 24, the words "Look closer" run past their button.** They can still be read.
- **The letter keys need a keyboard with Latin letters.** Their buttons work without one.
- **The page says little about what won't load.** While the fill's file can't be fetched, a review speaks
  of green and shows none. Without WebAssembly, the page says "Trying again…" for ever.

## Where things are in the code

The program is in site/src, and starts in app.stet. Its tests are the .tests files beside it.

- **world** has the sun, the camera and the terrain, and casts a ray at a figure.
- **models** has the wagons, masts and animals.
- **rules** has the camps, lies, scenes, journeys, watches and the book. Begin with scene.stet, and then
  read course.stet for what a journey and a watch have in common.
- **paint** turns a camp into the canvas's pixels, as Wasm in workers, and frames its close-ups.
- **state** has the session, the saved book, the painting that's under way, the replay and the keys. It
  also zooms and pans the picture, and scrolls the page.
- **views** has what the page shows. The picture's size is worked out in site/style.css.

The page's tests share the steps in playing.tests, watching.tests and looking.tests, and any test gets
its scenes from rules/finding.tests. The scripts in test/ play the built site. Among them, driver.py runs
Chromium, playing.py opens a save and plays it, and screen.py reads the screen.

    stet prove           # This proves the claims.
    stet test            # The page's tests need Chromium.
    stet test --scripts  # This adds the scripts, which need Python 3 too.

The page uses Stet's look, extra/zoomable, extra/data_table, and the dialog and shortcuts widgets. It
leaves the shortcuts' own help sheet, which lists only the keys that work at that moment, and would give
each figure's number a row. The book's bars are a plain list, since there's no part for charts.
