# The Shadow That Lies

A caravan follows the evening round a slowly turning planet. At each of twelve generated camps, one
wagon, mast or animal casts a shadow with the wrong direction, length or outline, while the hills
bend all the honest ones. Find it.

Click a figure or its shadow, and accuse it. Construction lines then run from each shadow's tip over
the top of its figure. The honest ones meet in the sun, and you can watch the false shadow move to
where it belongs. Catches make the lies subtler, misses make them bolder, and the page records the
largest lie of each kind that escaped you. Five times in a journey, you can test a suspect with a
*sunline*, which is the sun's ray over its top.

The keys are 1 to 9 to pick, A to accuse, S for a sunline, T for the truth and N for the next camp.
The picture can be zoomed, which a phone will need.

    stet run --watch    # serves the page, and needs Node 22.15 or later
    stet test           # the page's tests need Chromium
    stet prove

It's written in Stet, whose pages are experimental. It has been tried only in Chromium.

## The rules, and how they're kept

**Exactly one shadow is false.** It's proved that in a scene's list of shadows to cast, every entry
but the liar's is its own figure under the camp's sun, and that the liar's differs in just the one
way that its lie names. A camp has only one terrain. That the lie has the size that's reported, and
that the list is painted correctly, are only tested.

**A scene is accepted only when the altered part is visible.** This is checked for every scene as
it's made, and it's proved that no scene exists that didn't pass. The lie has to change at least 400
square units of the 1600 by 1000 picture. Ground doesn't count if it's out of frame, dimly lit, in
another shadow, or behind a hill, a figure or a figure's number. The measuring is done by sampling,
and is only tested, partly against painted pixels. So is the fact that the search finds a scene.

**False shadows have the same color and softness as true ones.** The painter isn't told who the liar
is, and merges all shadows into one mask before it softens or colors them. This is tested on pixels,
and isn't proved.

**The lines tell the truth.** Every honest line meets the sun, and a false direction's or length's
misses it. A false outline keeps its tip, so its line meets the sun too, and the true shadow is
traced to show the difference. This is only tested.

**The record is right.** It's proved that a camp takes one verdict, that traveling on neither skips
a camp nor changes a verdict, and that "largest escaped" and "smallest caught" are exactly that for
the verdicts given. That the page records the right verdict, and shows those figures, is only tested.

## Choices that the brief left open

- A direction's size is in degrees on the ground. A length's is a percentage of the true length on
  level ground, and an outline's is a percentage of one part's width, height or both, as of a sail or
  a hump. The three are recorded apart.
- A journey has four lies of each kind, and opens with a direction. Giving up counts as an escape.
- A session is one tab. A reload keeps the journey, and "Set out again" clears its record.

## The code

It's all in site/src.

| Folder | What it holds |
|-|-|
| world | The sun, the camera, the terrain, and casting a ray at a figure |
| models | The wagons, masts and animals |
| rules | Camps, lies, scenes and journeys. Begin with scene.stet |
| paint | Turns a camp into the canvas's pixels, as Wasm in workers |
| state | The session, the painting that's under way, the replay and the keys |
| views | What the page shows |

The page uses Stet's look, extra/zoomable, extra/data_table, and the dialog and shortcuts widgets.
It leaves the shortcuts' own help sheet, which lists only the keys that work at that moment, and
would give each figure's number a row.
