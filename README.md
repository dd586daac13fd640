# The Hanging Monastery

An order of sky dwellers lives beneath one enormous kite. You hang their beams and rooms, and
bridges form wherever two doorways come level. As the residents go from bed to garden, supper and
meditation, their weight tips the beams, so a good design has each bridge meet at the hour when it's
wanted.

There's a finished monastery to watch, six lessons, and an open sky. Your work is kept in the
browser, and can be sent to a friend as a link.

The page is HTML and SVG, written in Stet. Stet's pages are experimental, and this one has been
tried only in Chromium.

    stet run --watch    # serves it at http://127.0.0.1:8080, with Node 22.15 or later
    stet test           # runs the tests, some of them in Chromium
    stet prove          # proves the claims
    stet release        # writes the site to site/dist

## Using it

- Pick a piece from the tray, and then a hook. A beam can also go on a hook that's in use.
- To repeat a piece with all that hangs from it, select it, press "Copy it", and then a hook.
- Drag a piece up or down to change its rope. Sideways, a beam slides through its knot, and a room
  stretches the beam that holds it. The sliders and the arrow keys do the same.
- The chart shows the whole day, with red wherever someone waits for a missing bridge. Queuing for
  one that stands is charted as walking. Press the chart to go to that hour.
- The chart's "Troubles" tab says who missed an office, and why, and how many lines that takes.
  Press a line to see it happen.
- While a goal is unmet, "Suggest a change" looks for one small change that helps.
- Press `?` for the rules and the shortcuts.

## Its rules

The first three are the brief's. The rest were chosen here.

1. Each rope carries exactly the weight below it, including people. Ropes and bridges weigh nothing.
   Someone on a bridge counts toward the nearer room.
2. Residents cross only bridges whose doorways are close enough at that minute, and otherwise wait.
   That means at most 4 m across and 0.6 m in height.
3. A piece that would exceed the kite's lift is refused. A cell counts with its two residents.
4. A bridge takes one person at a time. If the beams' next movement would part it under them, the
   whole mobile holds still until they're across, and nobody else sets out meanwhile.
5. A beam's lean is in proportion to how far its center of weight is from its knot.
6. The day runs from 07:00, with everyone in bed, and depends only on the design. So each change
   replays it up to the hour on the clock. A day that leaves someone away from home stops at its
   end, and doesn't come round again.
7. Residents make for the nearest room of the right kind. With no way through, they go as far as a
   doorway that nearly meets. If the monastery has no such room, they spend those hours at home.
   They take the best way at each minute, even back the way they came. That often gets them there,
   and now and then has them go to and fro until the next bell.
8. Rooms and stones can overlap. They're then marked as knocking, which fails a lesson's goal. Beams
   and ropes pass behind them, and edges that only touch don't overlap.
9. A stone also knocks if, at any minute, it overlaps the walkway of a bridge that stands. That's
   the rectangle from one doorway across to the other, and from the lower doorway to 1.5 m above the
   higher. The bridge's rooms aren't counted for it, and the bridge is still crossed.

## The controls

- A drag with the mouse or with one finger moves its piece at the first try, whichever control was
  used last, and is one step of Undo.
- A swipe that scrolls the page only scrolls it, even from a slider or the chart. So a finger sets
  those only once it has slid along them, or been lifted in a tap. A touch that stops the page
  coasting isn't a tap. A tap or a drag on a setting's slider is one step of Undo.
- Two fingers on the picture are a pinch, wherever they land. The second drops a drag that the first
  began, as Escape does. Until both are lifted, neither changes a setting or hangs a piece, and
  what's in hand stays there. A finger on the prompt, the toolbar or the tray counts for that too,
  though it doesn't zoom.
- So scrolling and zooming never change the monastery, what's saved, Undo or Redo.
- "How it works" and "Share" open at their titles, in any window. The keyboard alone can scroll the
  help and close it.
- From 320 px wide up, each of the toolbar's buttons and the zoom buttons is wholly in view, and
  covers no other. Below 390 px, the toolbar's get narrower to make room.

## Copies

"Copy it" picks up a copy of the selected piece and of everything that hangs from it.

- A copy that would exceed the kite's lift is refused whole, with its weight, as soon as "Copy it"
  is pressed. Otherwise the clock waits and the piece is let go of, as for a piece from the tray.
- Every free hook lights up, even within what's being copied. One that's in use never does, even for
  a beam. A hook's preview is the copy's top piece, on its own rope.
- Pressing a hook hangs the copy once, as one step of Undo, which brings back the monastery exactly
  as it was. The copy's top piece is then selected, and has the focus.
- A copy is whole and exact. It has the original's ropes, spans and knots, with left and right as
  they were. Each new cell brings two new residents.
- Every piece that was there keeps its hook, its settings and its place in a shared link. The new
  pieces come last, in their originals' order. Names and numbers follow from that.
- Until it's hung, nothing is changed or saved. Escape or "Cancel" puts the copy back. So does
  picking from the tray, selecting a piece, leaving the sky, or any change to the monastery, even by
  Undo, "Try it" or another tab.

## Troubles

For each office that's among the sky's goals, the list names everyone who missed it, once, and
nobody else. Each is judged at the closing bell, and gets the first reason that fits:

1. The monastery has no such room.
2. They're waiting at a doorway. The line names the two floors, west first. It gives the gap and the
   step, each only if it's over its limit, rounded up to 0.1 m, and says which floor is higher.
3. They're cut off, which is waiting with no doorway to wait at. One group of rooms is joined to
   theirs by bridges or near misses, and another to the rooms that they want. The line names the
   closest facing doorways between the two, measured straight, or says that none face each other.
   Of two pairs that are as close, it's the one whose west room, and then east room, is first in a
   shared link, with a tower's lower floor before its belfry.
4. They're still on the way. That includes queuing for a bridge that stands.

Residents with the same office, reason and doorways share a line, whichever side they're on. Lines
go by office, then most residents first, then the chart's order of names. Pressing one stops the
clock at that bell and highlights its doorways, while the clock stays and the line is listed.

Whenever someone is cut off, in any office, the picture draws their missing bridge like a near miss.
Its figure is the step, or the gap if the step is within its limit. A figure that would overprint
another is moved aside, with a thread to its bridge.

## Suggestions

The search tries every change to one setting of one piece: a rope or a span by up to 2 m either way,
in steps of 0.1 m, or a knot by up to ten points. It skips values beyond a setting's limits.

- Days rank by most goals met, then most offices kept, as harmony counts them, then by how little
  the lean's figure exceeds the sky's limit, if it has one.
- A change helps if its day outranks the present one, keeps no fewer offices, and loses no goal
  that's met. The best that helps is suggested. Ties go to the fewest steps, then the piece that's
  first in a shared link, then rope, span, knot, and then the smaller value.
- A suggestion on show is true. "Try it" gives exactly the harmony promised, never lowers it, and
  never loses a met goal. It's one step of Undo, and until then nothing is changed or saved.
- The piece is outlined. The reply gives both values, the harmony to come, any goals gained, and the
  new lean if that's past the limit now and would change.
- The day plays on during the search, which can be stopped. Any change to the monastery, even by
  Undo or another tab, ends the search and withdraws its answer. So does leaving the sky.

**Suggestions can run out before a lesson is passed.** They look only one small change ahead, and
never hang a piece or take one down.

Each change takes a whole day to judge. In one trial, the search took 13 seconds for 22 residents in
27 pieces. The slowest that was tried, a restless day under 171 beams, would take half an hour.

## Your work

- "Start over", a link and "Show me one way" never replace your work unless you agree. "Start over"
  asks whenever it would change the monastery. A link asks before it replaces a different one, even
  one that you haven't changed. Each is one step that Undo takes back. "Take it down" doesn't ask.
- Each sky keeps its own Undo and Redo while you visit others. They only ever bring back a monastery
  of the sky on show, under that sky's kite.
- A link's monastery goes in a sky of its own. There, "Start over" goes back to the last link that
  you opened and didn't decline, whatever you've undone since. Leaving its question unanswered
  counts as declining. Work that was saved without its link starts over to an empty sky.
- A sky that has been passed keeps its mark for good, with one exception. Taking a link's monastery
  clears the mark of the friend's sky, unless that monastery passes. Undo, Redo and "Start over"
  never clear a mark.

Its limits:

- Undo goes back 1,000 steps in each sky. A reload ends Undo and Redo, and so does opening a link in
  the same tab. A sky also loses them when another tab changes its monastery, on show or not.
- A browser that's killed may lose its last minute of work.
- A saved plan that can't be hung gives way to its sky's start, which for a friend's sky is the
  last link's monastery.

## What's proved

These hold for every monastery, including one from a link or from saved data, and for every minute
of its day. They're about the rules behind the page. How the page uses those rules, and all that it
draws, is only tested. The day's claims are in day.stet, and rules.stet spells them out.

- **The lift** (mobile.stet, changes.stet). The pieces and their residents never weigh more than the
  kite can lift. A piece on a free hook, or a beam on one that's in use, is refused exactly when
  it's too heavy, and a refusal changes nothing. No change to the pieces alters the lift, and a
  lesson's start, solution and saved work all have that lesson's lift.
- **Hanging and taking down** (mobile.stet, changes.stet). Every piece hangs from a real hook, and
  no two share one. Hanging a piece leaves the others as they were, except that a beam on a hook
  that's in use takes what hung there on its left end. Taking a piece down sheds exactly its weight
  and that of what hangs from it.
- **Adjusting** (changes.stet, drags.stet). Setting one rope, span or knot, as a slider does,
  changes nothing else. A drag or an arrow key leaves every piece on its hook, but which setting it
  changes, and by how much, is only tested.
- **Saving** (progress.stet). Saving one sky leaves the other skies' work, every passed mark and the
  last link as they were. Taking a link leaves the other skies' work and marks too. That the work
  being saved comes back again is only tested.
- **A copy** (changes.stet). It's the piece and all that hangs from it, and nothing more, with the
  same settings and arranged the same way. The new pieces come last, in their originals' order, and
  every piece that was there stays as it was. A copy is refused exactly when its hook isn't free or
  it's too heavy.
- **The residents.** The day begins with two at home in each cell. Nobody appears or vanishes, and
  everyone is in a real room or on a bridge.
- **The ropes** (loads.stet). Each rope's load is the weight of the pieces and people below it, with
  someone on a bridge counted toward the nearer room. So the kite's string carries the same load all
  day, and it's within the lift.
- **The beams** (pose.stet). A beam's resting lean is how far its center of weight is from its knot,
  as a share of its length. The day begins at rest. Each minute, every beam swings a third of the
  way to its resting lean, except while the mobile is held as rule 4 says. Every piece is where
  those leans and the ropes put it.
- **The bridges** (bridges.stet). A bridge that's in use joins two real floors, whose doorways are
  within 4 m across and 0.6 m in height. It has one person on it, who's across in eight minutes.
  There's no other way to change rooms.
- **Setting out** (routes.stet). Someone in the right room for the hour stays there. Anyone else who
  can reach such a room by bridges that stand makes for the way with the fewest bridges. If they're
  the nearest in their room to its doorway, they walk toward it. Once there they set out, unless the
  bridge is in use or the mobile is held. Queuing for a bridge that stands never counts as waiting.
- **The picture** (snapshot.stet). It's given that minute's loads, and exactly the bridges that
  stand. Even between two minutes, a bridge with someone on it has its doorways close enough. That
  leaves out the swing after a piece is hung, when the page hides everyone.
- **The troubles** (troubles.stet). For each office among the goals, the list has everyone who
  misses it exactly once, and nobody else.
- **A suggestion** (suggestions.stet). It changes one setting of one piece. The new day has exactly
  the harmony promised, which is no lower than before, and meets every goal that was met. Counting
  the harmony and judging the goals are only tested. So is the rest of the reply: the old value, the
  goals gained and the new lean.
- **The missing bridges' figures** (labels.stet). The spaces set aside for them never overlap.

Where the proofs stop:

- They don't rule out a panic or an endless loop, except in setting one rope, span or knot, which
  can't panic.
- They take the tables of weights and sizes (pieces.stet), offices (hours.stet) and lifts
  (lessons.stet) as given.
- They go a minute at a time, and don't say that anyone arrives, since a bridge may part first.
- "Setting out" covers ways of fewer than 100 bridges. The largest kite lifts only 16 rooms.

## What's only tested

- That the page's monastery always has the open lesson's lift, through Undo and links too. That's
  checked after each event of the page's tests.
- The page's own refusal of a piece or a copy that's too heavy, which comes before a hook is chosen.
- That the page copies the selected piece, which hooks it offers, what puts a copy back, and that
  one Undo takes a copy down again.
- Where residents go when no bridges lead to the right room, how fast they walk, and where they
  stand and sit.
- That the other pieces keep their hooks and settings when one is taken down, and that a link or a
  saved monastery reads back as it was written.
- The day's report, what knocks, and the goals. Every lesson has a solution that passes.
- Each trouble's reason, doorways, figures and place in the list, and that the search finds the best
  change whenever one helps. These are compared with plain models.
- That the page searches the monastery on show, and withdraws a suggestion when that changes. That
  it stays lively meanwhile is checked by `slow/search_in_chromium.py`, which takes two minutes, and
  which the gate doesn't run.
- That a missing bridge's figure fits the space that it's given, and stays in the picture.
- When the page asks, which link it keeps, whether that passes, and what Undo, Redo and "Start over"
  bring back. Drawn sessions in two tabs are compared with a plain model (sessions.tests).
- All that the page shows and does: the drawing, the figures, the chart, dragging, Undo, saving and
  links. Between two minutes, the picture is a blend of both, unless that would part a bridge under
  someone.
- All of "The controls". Swipes start from each kind of control, pinches from each pair of places,
  and drags after each kind of control. Touch is only emulated.
- When the bell is struck, and that it's silent while it's switched off. How it sounds isn't tested.

The tests draw monasteries of any shape, with stacked rooms, towers and stones (monasteries.tests).
slow/mistakes.txt lists mistakes that a test or a proof has to catch. The gate doesn't run
`slow/plant_mistakes.py`, which plants each in a copy and checks that, in about 40 minutes.

## The code

It's all in site/src, with each file's tests beside it, and the longer proofs in site/src/proofs.
The styles are in site/styles.

| Part | Files |
|-|-|
| The mobile | pieces, mobile, loads, pose, changes, held, drags, plans |
| The day | hours, bridges, routes, residents, scene, rules, day, report |
| The lessons | goals, lessons, progress |
| Mending a day | cutoffs, troubles, suggestions |
| What to show | snapshot, camera, labels, daylight, names |
| The page's state | workshop, clock, pointer, swipes, motion, bell |
| The views | app, stage, hooks, tray, inspector, lesson_panel, advice, timeline, trouble_list, controls, toolbar, commands, sharing, art/ |

It uses Stet's look, icons, zoomable, undo, tabs, dialog, toasts, tooltips and shortcuts. It leaves
out extra/data_table, since the day's lanes are a chart on one axis of time, with no columns to sort
or search, and the troubles are sentences in a fixed order.

The zoomable frame has no way to take over a finger that's already down. So when a pinch begins on a
piece or a hook, pointer.stet sends the frame a press of its own making. Stet counts any such event
as a use of `browser.Navigation`, though this one goes nowhere.
