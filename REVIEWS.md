# Reviews

## 2027-01-09, at 7ca091f

Two small bugs, both on phones. I found no fault in the loads, the lift, the bridges, copies,
suggestions or saving, and no panic.

### What I tried

I read the rules and the page's code, and drove the built site in Chromium. Touch was emulated.

- **The proved rules**, at about 3,900 minutes in 26 monasteries. I worked out the bridges and the
  ropes' loads from the picture alone, and checked that everyone stood on a floor, ladder or bridge.
- **Edges:** a gap of 4 m and a step of 0.6 m, and 1 cm more; a copy that exactly fills the kite; 16
  cells and 17; 300 beams; links that are garbled, empty or cut short.
- **About 420 copies** in random monasteries, against a model of my own, each undone and redone.
- **About 11,000 random presses, keys and drags**, with double clicks and keys in mid-drag, and a
  reload after every 50 to check what was saved.
- **14 suggestions** from the real worker. Each gave the harmony and the goals that it promised.
- **Saved work:** two tabs, a change in one while the other asks or holds a copy, the Back button,
  shortcuts behind a dialog, full storage, damaged storage and a crash.
- **The layout:** the offices' names from 320 to 1,390 px wide, and whether each hook can be pressed.

### Bugs

1. **On a phone, scrolling the page can change the monastery.**
   - Input: on a touch screen of 390 by 800, open The Old House, and tap Cell 1. Scroll down to its
     settings. Put a finger on the middle of the Rope slider, and swipe straight up to scroll on.
   - Right answer: the page scrolls, and the rope stays at 5.2 m. The sliders lie across most of the
     column that has to be scrolled to reach the chart, and scrolling isn't a request to edit.
   - What it did: the page scrolled, and the rope jumped to 10.5 m. Harmony fell from 100% to 18%,
     with no message. Such a change is saved, so Undo takes it back only until a reload. A bare
     slider does the same in Chromium, but here it costs the player their tuning.
2. **On a narrow phone, "Zoom in" is under the toolbar.** The last closing note saw this too.
   - Input: on a touch screen of 360 by 780, open `/`, and tap the middle of the "+" button.
   - Right answer: the picture zooms in, as it does at 390 px.
   - What it did: it opened "How it works". Only 8 of the button's 32 px are clear. At 320 px none
     are, and the tap opens "Share".

### For the owner to decide

README.md names these gaps. I tried each, and each could hurt a player.

- **Unreadable work is replaced without a word.** With a saved rope of 0.2 m in The Tide, the sky
  opened at its start, and the next change overwrote the saved plan. With the saved text cut short,
  the page opened as on a first visit. That text is kept aside, but the page doesn't offer it. I had
  to edit the storage to get either. Should the page say so?
- **A crash loses recent work.** Two changes made just before the browser crashed were gone after it.
- **"Take it down" doesn't ask, and a reload makes it final.** Backspace does the same, even while a
  slider has the focus. With the top beam selected, that one key empties the sky and saves it.
- **Going to and fro is reported as being late.** In `to_and_fro` (troubles.tests), Dove turns back
  all through Tending. "Troubles" says only "Dove is still on the way", and points to no doorway.
- **A search can take half an hour.** That day under 171 beams got through 170 of 10,576 changes in
  30 seconds. "Stop" worked. The monastery is contrived.

README.md doesn't name these two.

- **One lit hook can hide another.** In Open Sky, hang a beam, hang another on its left end, and
  copy that to its right end. Pick a cell. Four hooks are offered, but the middle two are at the
  same point, and a press there takes Beam 3's. Beam 2's needs the keyboard, or another change first.
- **A link that's cut just after a piece opens as a smaller monastery**, with no warning. Cutting
  `_cell.right1.430` off the ticket's first link does that.

## 2027-01-09, again, at 165adc1

Three more small bugs, all in the controls. I found no wrong figure and no panic. The code hasn't
changed since the review above, so its findings stand too.

### What I tried

I read the code, and drove the built site in Chromium where that review hadn't. Touch was emulated.

- **One control after another:** a drag after a slider, shortcuts after the focused button has gone,
  double presses on "Next", a drag that ends outside the picture, and a resize in mid-drag.
- **Other screens:** pinches, swipes on the chart, tablets, phones on their side, and dark mode.
- **Failures and wear:** storage that's blocked, a search while offline and then online, 30 presses
  to start and stop one, memory over two minutes of play, and 1,010 changes undone to the limit.
- **Whether anyone gets stuck**, which isn't proved, in 36,000 drawn monasteries. Nobody was left
  walking in one room for the two hours before a bell while the mobile was still.
- **The lessons:** the first by its own words, and four solutions sent as links, with extra text
  after the plan as a mail program might add.

### Bugs

1. **Pinching to zoom changes the monastery, if a finger lands on a piece.**
   - Input: on a touch screen of 390 by 800, open The Old House. Put one finger on Cell 1 and
     another on the sky above it, in either order. Spread them, so that the one on the cell goes
     30 px down and 20 px left.
   - Right answer: the picture zooms in, as it does when both fingers are on the sky, and the rope
     stays at 5.2 m. Small rooms are what a player zooms in on, and a pinch isn't a request to edit.
   - What it did: it didn't zoom. The rope went to 8.9 m, and harmony from 100% to 18%, with no
     message. That was saved, so after a reload Undo couldn't take it back. A tablet does the same.
2. **After a piece's slider is used, the next drag of that piece does nothing.**
   - Input: with a mouse, in a window of 1,280 by 800, open A Branch, and click the Garden. Click
     the middle of the Rope slider, which gives 10.5 m. Then drag the Garden up by 80 px.
   - Right answer: the Garden follows the pointer, to 6.7 m. README.md says that a drag changes a
     piece's rope, and going between the slider and the piece is an ordinary way to tune it.
   - What it did: the Garden stayed at 10.5 m for the whole drag. The same drag then worked on a
     second try. A beam does the same after any of its three sliders is moved by an arrow key.
3. **On a phone or in a short window, the help opens at its end.**
   - Input: on a touch screen of 390 by 800, tap "How it works".
   - Right answer: it opens at its title and the rules, which are what the player asked for.
   - What it did: it opened 822 px down, partway through the keyboard's shortcuts. The title and
     the paragraphs from "Ropes" to "Harmony", with "Copies", were all above the screen. In a window
     of 1,366 by 650, it opens 126 px down.

### For the owner to decide

- **A swipe to scroll that starts on the chart also moves the clock, and stops it.** At 390 by 800,
  swiping up from the middle of a lane took The Old House from 07:26 to 19:00. Nothing is lost.
- **Zoomed in, the keyboard's focus goes to hooks that can't be seen.** In The Old House, press
  "Zoom in" twice, pick a stone, and Tab through the six hooks. None of them is brought fully into
  view.
