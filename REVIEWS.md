# Reviews

## 2027-01-08, after "Look closer" (621b7c3)

Two bugs, both in how the picture fits the browser. I found no wrong verdict or record, no lost data
and no panic.

### Tried

- **The built site in Chromium,** by mouse, keys and touch, in windows from 320 to 1440 pixels wide:
  close-ups after a drag, a pinch and a turn of the phone, picking from a close-up, held keys, double
  taps, keys behind the dialogs, Back to a cached page, and 2,700 random moves with reloads.
- **Storage:** a save that fails and then works, a failed "Forget", a database that's cleared while the
  page is open, no session storage, and two tabs with one watch.
- **2,595 camps,** at every stop and level, in a native build of the rules. Every plan found a scene
  with all of its figures. No shadow was clipped or left its close-up's frame, and every honest line
  passed within 0.1 units of the sun's middle. The liar wasn't given away by its kind, size or nearness.

### Bugs

**1. In a short window, a close-up cuts off its figure, and a verdict hides the sun.**

- Input: a touch screen of 640 by 280, as a small phone has when it's held sideways with the browser's
  bars showing. In the journey with seed 1, at camp 1, tap number 3 and then "Look closer". Then accuse it.
- Right answer: the banner mast, its number and its shadow can all be seen at once. README.md says that
  a close-up cuts off no part of them, and that a verdict scrolls the picture into view.
- What it did: the picture is 385 pixels tall, and its top 105 are above the window. The number and two
  thirds of the mast, with all of its banner, are out of sight, so there's nothing to compare the shadow
  with. Z then zooms out, as if the close-up were showing. After the verdict the sun is above the window,
  so the lines can't be seen to meet it or miss it. The player has to scroll to and fro.
- Number and sun are lost in the same way at 568 by 260 and 915 by 300, and with a mouse at 640 by 300,
  which is about a 1280 by 720 screen at 200% zoom. There, the keys 3 and Z leave the shadow's tip about
  50 pixels below the window instead. The picture fits at 667 by 331 and 844 by 340.

**2. With a minimum font size set in the browser, a close-up cuts off its number.** This is minor.

- Input: Chromium with a minimum font size of 12 (`--blink-settings=minimumFontSize=12`), in a window of
  390 by 700. With seed 1, at camp 1, press 5 and Z.
- Right answer: all of the number is in the frame, by the same rule of README.md.
- What it did: the number's disc is 17 pixels wide and 46 tall, and its top 15 are outside the frame,
  which cuts through the 5. The digits also spill over the sides of their discs.

### For the owner to decide

- **Should a shadow be allowed to lie behind another figure?** README.md allows for a side that touches
  another shadow or grazes a figure. Some of a shadow was hidden in about one camp in 200. At worst, with
  seed 200667 at camp 4 after three escapes, the ox's head hides 14% of honest number 4's shadow. That's
  the end of its dome, which is the part that a player checks for a false outline.
- **Should "Forget my watches" reach a watch that another tab failed to save?** I made one tab's save
  fail, forgot the watches in a second tab, and reloaded the first. Its watch came back into the book,
  though the question says that the book is emptied "for good".
- **Should the page say when a duplicated tab's watch isn't kept?** The second copy ends with its result
  as usual. The book leaves it out, as README.md says, but nothing tells the player.
- **Does a sliver of a close-up count as showing?** With only the picture's last 5 pixels in the window,
  "Look closer" zooms out, where the player most likely wants the close-up back.
- **Is it right that a hunt's box leaves out the true shadow?** The ticket asks for both shadows, and
  README.md says why a hunt has only the drawn one. I agree, since the spare room would show who lies.

### What's called proved

I made these five slips together in a copy, and `stet prove` still passed. They aren't in the program,
and the tests catch each one. README.md now says that these jobs are only tested.

- A false length's shadow is also turned (`false_caster`).
- Every camp of a journey is planned as its first (`Journey.plan_at`).
- Traveling on does nothing until a watch is over (`Rota.travel_on`).
- The book's latest results, and so the next watch's start, come from the largest escapes (`Standing.new`).
- All watches of a kind have one place in the book, so only the first is kept (`Entry.key`).
