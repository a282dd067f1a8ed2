# Reviews

The four bugs below are fixed, and a sliver of a close-up no longer counts as showing. The owner left the
other questions as they are, and README.md gives each as a limit.

## 2027-01-08, after "Look closer" (621b7c3)

Two bugs, both in how the picture fits the browser. I found no wrong verdict or record, no lost data
and no panic.

### Tried

- **The built site in Chromium,** by mouse, keys and touch, in windows from 320 to 1440 pixels wide:
  close-ups after a drag, a pinch and a turn of the phone, picking from a close-up, held keys, double
  taps, keys behind the dialogs, Back to a cached page, and 2,700 random moves with reloads.
- **Storage:** a save that fails and then works, a failed "Forget", a database that's cleared while the
  page is open, no session storage, and two tabs with one watch.
- **2,595 camps,** at every stop and level, in a native build of the rules. Every plan found a scene
  with all of its figures. No shadow was clipped or left its close-up's frame, and every honest line
  passed within 0.1 units of the sun's middle. The liar wasn't given away by its kind, size or nearness.

### Bugs

**1. In a short window, a close-up cuts off its figure, and a verdict hides the sun.**

- Input: a touch screen of 640 by 280, as a small phone has when it's held sideways with the browser's
  bars showing. In the journey with seed 1, at camp 1, tap number 3 and then "Look closer". Then accuse it.
- Right answer: the banner mast, its number and its shadow can all be seen at once. README.md says that
  a close-up cuts off no part of them, and that a verdict scrolls the picture into view.
- What it did: the picture is 385 pixels tall, and its top 105 are above the window. The number and two
  thirds of the mast, with all of its banner, are out of sight, so there's nothing to compare the shadow
  with. Z then zooms out, as if the close-up were showing. After the verdict the sun is above the window,
  so the lines can't be seen to meet it or miss it. The player has to scroll to and fro.
- Number and sun are lost in the same way at 568 by 260 and 915 by 300, and with a mouse at 640 by 300,
  which is about a 1280 by 720 screen at 200% zoom. There, the keys 3 and Z leave the shadow's tip about
  50 pixels below the window instead. The picture fits at 667 by 331 and 844 by 340.

**2. With a minimum font size set in the browser, a close-up cuts off its number.** This is minor.

- Input: Chromium with a minimum font size of 12 (`--blink-settings=minimumFontSize=12`), in a window of
  390 by 700. With seed 1, at camp 1, press 5 and Z.
- Right answer: all of the number is in the frame, by the same rule of README.md.
- What it did: the number's disc is 17 pixels wide and 46 tall, and its top 15 are outside the frame,
  which cuts through the 5. The digits also spill over the sides of their discs.

### For the owner to decide

- **Should a shadow be allowed to lie behind another figure?** README.md allows for a side that touches
  another shadow or grazes a figure. Some of a shadow was hidden in about one camp in 200. At worst, with
  seed 200667 at camp 4 after three escapes, the ox's head hides 14% of honest number 4's shadow. That's
  the end of its dome, which is the part that a player checks for a false outline.
- **Should "Forget my watches" reach a watch that another tab failed to save?** I made one tab's save
  fail, forgot the watches in a second tab, and reloaded the first. Its watch came back into the book,
  though the question says that the book is emptied "for good".
- **Should the page say when a duplicated tab's watch isn't kept?** The second copy ends with its result
  as usual. The book leaves it out, as README.md says, but nothing tells the player.
- **Does a sliver of a close-up count as showing?** With only the picture's last 5 pixels in the window,
  "Look closer" zooms out, where the player most likely wants the close-up back.
- **Is it right that a hunt's box leaves out the true shadow?** The ticket asks for both shadows, and
  README.md says why a hunt has only the drawn one. I agree, since the spare room would show who lies.

### What's called proved

I made these five slips together in a copy, and `stet prove` still passed. They aren't in the program,
and the tests catch each one. README.md now says that these jobs are only tested.

- A false length's shadow is also turned (`false_caster`).
- Every camp of a journey is planned as its first (`Journey.plan_at`).
- Traveling on does nothing until a watch is over (`Rota.travel_on`).
- The book's latest results, and so the next watch's start, come from the largest escapes (`Standing.new`).
- All watches of a kind have one place in the book, so only the first is kept (`Entry.key`).

## 2027-01-08, a second review of the same code (196c0cb)

Two minor bugs, and a new effect of bug 1 above. I found no wrong verdict or record, no lost data and no
panic. The bugs are numbered on from the first review's, which are still open.

### Tried

- **What's painted, against the lines:** every shadow of 2,400 camps at all stops and levels, and the
  shadows' tips in 4,000 more first camps, in a native build of the rules. I looked at the worst in
  Chromium. No hill hid more than 1% of a shadow. On the subtlest levels, guessing the longest, shortest
  or largest shadow found the liar less than one time in five.
- **A long sitting:** 175 camps in one tab. Memory didn't grow, and each kind of lie took about a second
  to appear. Leaving a review while its shadow was moving left no trace in either run's picture.
- **Loading:** the site in a subfolder, its worker and Wasm files cut short or replaced by a sign-in
  page, a connection lost during a journey, a frozen tab, and a browser with no WebAssembly. Each bad
  file was tried again, and play went on once it was good.
- **The page:** Enter held on a button, double taps on a dialog's button that lies over the sunline's,
  Caps Lock, the number pad, French and Russian keyboards, high contrast, and the logbook, both sorted
  and in windows from 320 pixels wide.

### Bugs

**3. An honest shadow can be seen to end well off its sunline.** This is rare.

- Input: in the journey with seed 5708, catch the first eight liars, which are numbers 5, 2, 7, 5, 4, 5,
  2 and 4. At camp 9, press 1, S and Z.
- Right answer: the sunline meets the end of the sail wagon's shadow, since that's honest. The panel says
  that "on any slope, an honest shadow's tip lies on the line from the sun over its object's top".
- What it did: the shadow comes to a sharp point about 7.5 units from the sunline, which is some 20
  pixels of the close-up in a window of 1440 by 900. Beyond that there's only a hair, too faint to
  notice. A false tip may be as little as 9 units off, so the wagon looks like the liar. Accusing it
  gives "Number 1 was honest", and its line then starts on bare ground, 19 units past the point.
- The ox, number 1, does the same with seed 5095, at camp 8 after three escapes and four catches. In 9
  of the 2,400 camps an honest shadow faded out more than 10 units before its line's start, always near
  the picture's left or right edge. These two were the farthest off their sunlines.

**4. In high contrast, the watch book has no bars.** This is minor.

- Input: Chromium emulating `forced-colors: active` with a dark scheme, as a Windows contrast theme gives.
  Finish a watch that has a result, and open the book.
- Right answer: a bar for the result. README.md and the book itself say that a taller bar is a subtler lie.
- What it did: the chart is blank, apart from the small "50%" at its foot. In the same mode, a review
  draws a green box round every figure, and the liar's number looks like all the others.

**More on bug 1: in a short window, a close-up leaves a touch player with no button in reach.**

- Input: as for bug 1, at 640 by 280. Tap number 3 and "Look closer", and then swipe to reach "Accuse".
- Right answer: the player can get to a button, to accuse or to zoom out.
- What it did: the picture fills the window, and all of the buttons are outside it. Twelve swipes up and
  down didn't scroll the page, and a double tap zoomed farther in. A swipe does scroll it from the margin
  beside the picture, which is 12 pixels wide.

### For the owner to decide

- **Should the record tell what kind of lie is next?** Each run of three camps has one lie of each kind,
  so at camps 3, 6, 9 and 12 it's the kind with the fewest dots in the record. At the camp of bug 3, the
  dots number 2, 3 and 3, and the lie is a direction. README.md says that only the shadows and the sunlines
  tell of the lie. It mentions four lies of each kind, but not the runs of three.
- **Should a sunline be allowed to meet a lying ox's other horn?** With seed 7065, at camp 10 after one
  escape and eight catches, number 9's shadow is 20% too short. Its sunline misses the taller horn's tip
  by 10 units, but touches the other's, so it can seem to clear the liar.
- **Is a length's size on level ground the right thing to record?** README.md chooses it. But in the
  picture, shadows that were "20% too long" were from 14% to 139% longer than the truth, and those "60% too
  long" were from 25% to 339%. So a watch's subtlest lie can be drawn bolder than its boldest.
- **Should the letter keys work on a keyboard with no Latin letters?** With a Russian layout, the Z key
  does nothing, though "How to play" lists it.
- **Should the page say more when something won't load?** While the fill's Wasm file can't be fetched, a
  review says "Green marks the ground…", with no green and no notice. With no WebAssembly, the page says
  "Trying again…" for ever, and gives no reason.
