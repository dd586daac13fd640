# The Hanging Monastery

This is a puzzle that's played in a web page. An order of sky dwellers lives beneath one enormous
kite, and you hang their beams and rooms from it, as a mobile. A bridge forms wherever two doorways
come level. As the residents go from room to room, their weight tips the beams, so a good design has
each bridge meet at the hour when it's wanted.

The page and this file use a few words in their own way.

- A **sky** is a place to build, with its own kite, monastery and goals. It's passed when all its
  goals are met. The Old House is a finished monastery to watch, the next six skies are lessons, and
  Open Sky is empty. A link from a friend opens in one more.
- A **piece** is a beam, a stone or a room. A room is a cell, a garden, a refectory or a bell tower,
  and each cell houses two residents. Every piece hangs from a hook, by a rope of its own.
- An **office** is one of the four parts of the day. Tending is in a garden from 07:00, Supper is in
  a refectory from 16:00, Meditation is in a bell tower from 20:00, and Sleep is at home from 00:00.
  A resident keeps an office by being in the right room when its closing bell rings.
- **Harmony** is the share of all four offices that the residents keep.
- A beam's **knot** is where its rope is tied, as a percentage of the way from its left end. Its
  length is its **span**. Ropes, spans and knots are the **settings** that you adjust.
- A kite's **lift** is the most weight that it can carry.

## Starting it

The page is HTML and SVG, written in Stet. You need Stet, and Node 22.15 or later.

    stet run --watch    # serves the page at http://127.0.0.1:8080
    stet test           # runs the tests, some of them in Chromium
    stet prove          # proves the claims
    stet release        # writes the site to site/dist

## Playing

This is how to pass the first lesson, on a first visit.

1. Press "Learn to hang your own", which opens The First Bridge.
2. Pick a garden from the tray, and press the lit hook at the right end of the beam. The garden
   hangs on a rope of 2.0 m, and harmony is 25%.
3. Press "Troubles", above the chart of the day. It says "Tending: Aster and Bede wait at Cell –
   Garden, a 2.0 m step, with Garden higher."
4. Press the right arrow 17 times on the Rope slider, which Shift+Tab will get you back to. The rope
   is now 3.7 m, harmony is 50%, and the page says "Gracefully hung."
5. Press "Next: The Level Beam" to open the next lesson.

There's more that you can do in any sky.

- Drag a piece up or down to change its rope. Sideways, a beam slides through its knot, and a room
  stretches the beam that holds it. The sliders and the arrow keys do the same.
- To repeat a piece with all that hangs from it, select it, press "Copy it", and then press a hook.
- The chart shows the whole day, with red wherever someone waits for a missing bridge. Press it to
  go to that hour, or press a line of "Troubles" to see it happen.
- While a goal is unmet, "Suggest a change" looks for one small change that helps.
- Your work is kept in the browser, and "Share" gives a link to send to a friend.
- Press `?` for the help and the shortcuts.

## The rules

The first sentences of the rules on ropes, bridges and the lift come from the owner's brief,
SPEC.md. The rest were chosen since. "The pieces' order" means their order in a shared link.

### The mobile and its day

- Each rope carries exactly the weight below it, including people. Ropes and bridges weigh nothing,
  and someone on a bridge counts toward the nearer room.
- A beam's lean is in proportion to how far its center of weight is from its knot.
- Residents cross only bridges whose doorways are close enough at that minute, and otherwise wait.
  That means at most 4 m across and 0.6 m in height.
- A bridge takes one person at a time, and queuing for one that stands counts as walking, both in
  the chart and in "Troubles". If the beams' next movement would part a bridge under someone, the
  whole mobile holds still until they're across, and nobody else sets out meanwhile.
- The day runs from 07:00, with everyone in bed, and depends only on the design. So each change
  replays it up to the hour on the clock. A day that leaves someone away from home stops at its end,
  and doesn't come round again.
- Residents make for the nearest room of the right kind. With no way through, they go as far as a
  doorway that nearly meets. If the monastery has no such room, they spend those hours at home. They
  take the best way at each minute, even back the way they came. That often gets them there, and now
  and then has them go to and fro until the next bell.
- Rooms and stones that overlap are marked as knocking, which fails a lesson's goal. Beams and ropes
  pass behind them, and edges that only touch don't overlap. A stone also knocks if, at any minute,
  it overlaps the walkway of a bridge that stands. That's the rectangle from one doorway across to
  the other, and from the lower doorway to 1.5 m above the higher. The bridge's rooms aren't counted
  for it, and the bridge is still crossed.

### Hanging a piece or a copy

- A piece that would exceed the kite's lift is refused. A cell counts with its two residents, and a
  copy counts whole. The page gives the weight as soon as you pick from the tray or press "Copy it".
- While a piece or a copy is in hand, the clock waits, no piece is selected, and nothing is changed
  or saved. Escape or "Cancel" puts it back. So does picking from the tray, selecting a piece or
  leaving the sky. Any change to the monastery puts a copy back, even one by Undo, "Try it" or
  another tab.
- Every free hook lights up, even one within what's being copied. A hook that's in use lights up
  only for a beam from the tray. A hook's preview of a copy is its top piece, on its own rope.
- A copy is the selected piece and all that hangs from it, whole and exact. It has the original's
  ropes, spans and knots, with left and right as they were, and each new cell brings two new
  residents.
- Pressing a hook hangs the copy once, and its top piece is then selected and has the focus. Every
  piece that was there keeps its hook, its settings and its place in the pieces' order. The new
  pieces come last, in their originals' order. Names and numbers follow from that.

### The controls

- A drag with the mouse or with one finger moves its piece at the first try, whichever control was
  used last, and is one step of Undo.
- A swipe that scrolls the page only scrolls it, even from a slider or the chart. So a finger sets
  those only once it has slid along them, or been lifted in a tap. A touch that stops the page
  coasting isn't a tap. A tap or a drag on a setting's slider is one step of Undo.
- Two fingers on the picture are a pinch, wherever they land. The second drops a drag that the first
  began, as Escape does. Until both are lifted, neither changes a setting or hangs a piece, and
  what's in hand stays there. A finger on the prompt, the toolbar or the tray counts for that too,
  though it doesn't zoom.
- So scrolling and zooming never change the monastery, what's saved, Undo or Redo.
- "How it works" and "Share" open at their titles, in any window. The keyboard alone can scroll the
  help and close it.
- From 320 px wide up, each of the toolbar's buttons and the zoom buttons is wholly in view, and
  covers no other. Below 390 px, the toolbar's get narrower to make room.

### Troubles

For each office that's among the sky's goals, the list names everyone who missed it, once, and
nobody else. Each resident gets the first of these reasons that fits at the closing bell.

1. The monastery has no such room.
2. They're waiting at a doorway. The line names the two floors, west first. It gives the gap and the
   step, each only if it's over its limit, rounded up to 0.1 m, and says which floor is higher.
3. They're cut off, which is waiting with no doorway to wait at. One group of rooms is joined to
   theirs by bridges or near misses, and another to the rooms that they want. The line names the
   closest facing doorways between the two, measured straight, or says that none face each other.
   Of two pairs that are as close, it's the one whose west room, and then east room, is first in the
   pieces' order, with a tower's lower floor before its belfry.
4. They're still on the way.

Residents with the same office, reason and doorways share a line, whichever side they're on. Lines
go by office, then most residents first, then the chart's order of names, and the tab says how many
there are. Pressing one stops the clock at that bell and highlights its doorways, while the clock
stays and the line is listed.

Whenever someone is cut off, in any office, the picture draws their missing bridge like a near miss.
Its figure is the step, or the gap if the step is within its limit. A figure that would overprint
another is moved aside, with a thread to its bridge.

### Suggestions

The search tries every change to one setting of one piece: a rope or a span by up to 2 m either way,
in steps of 0.1 m, or a knot by up to ten points. It skips values beyond a setting's limits.

- Days rank by most goals met, then most offices kept, as harmony counts them, then by how little
  the lean's figure exceeds the sky's limit, if it has one.
- A change helps if its day outranks the present one, keeps no fewer offices, and loses no goal
  that's met. The best that helps is suggested. Ties go to the fewest steps, then the pieces' order,
  then rope, span, knot, and then the smaller value.
- The piece is outlined. The reply gives both values, the harmony to come, any goals gained, and the
  new lean if that's past the limit now and would change.
- A suggestion on show is true, so "Try it" gives exactly the harmony promised, never lowers it, and
  never loses a met goal. Until that's pressed, nothing is changed or saved.
- The day plays on during the search, which can be stopped. Any change to the monastery, even by
  Undo or another tab, ends the search and withdraws its answer. So does leaving the sky.

### Your work

- Hanging a copy, "Try it", "Start over", "Show me one way" and taking a link's monastery are each
  one step of Undo, which brings back the monastery exactly as it was.
- Each sky keeps its own Undo and Redo while you visit others. They only ever bring back a monastery
  of the sky on show, under that sky's kite.
- "Start over", a link and "Show me one way" never replace your work unless you agree. "Start over"
  asks whenever it would change the monastery. A link asks before it replaces a different one, even
  one that you haven't changed. "Take it down" doesn't ask.
- A link's monastery goes in a sky of its own, the friend's sky. There, "Start over" goes back to
  the last link that you opened and didn't decline, whatever you've undone since. Leaving its
  question unanswered counts as declining. Work that was saved without its link starts over to an
  empty sky.
- A sky that has been passed keeps its mark for good, with one exception. Taking a link's monastery
  clears the mark of the friend's sky, unless that monastery passes. Undo, Redo and "Start over"
  never clear a mark.

## Known limits

Work can be lost in these ways.

- Undo goes back 1,000 steps in each sky. A reload ends Undo and Redo, and so does opening a link in
  the same tab. A sky also loses them when another tab changes its monastery, on show or not.
- A browser that's killed may lose its last minute of work.
- A saved plan that can't be hung gives way to its sky's start, which for a friend's sky is the last
  link's monastery.
- Saved text that's cut short opens as a first visit.
- A link that's cut just after a piece opens as a smaller monastery.
- Backspace takes the selected piece down, even from a slider.

Suggestions have two limits.

- They can run out before a lesson is passed. They look only one small change ahead, and never hang
  a piece or take one down.
- Each change takes a whole day to judge. In one trial, the search took 13 seconds for 22 residents
  in 27 pieces. The slowest that was tried, a restless day under 171 beams, would take half an hour.

The page has a few rough edges.

- Two lit hooks can be at one point, and a press then takes the later one.
- Zoomed in, the focus can go to a hook that's out of view, and scroll the page.
- A touch on a page that has all but stopped coasting can count as a tap.
- In a very small window, the "Replace it" question can open a little scrolled.
- Stet's pages are experimental, and this one has been tried only in Chromium, with emulated touch.

## What's proved

These hold for every monastery, including one from a link or from saved data, and for every minute
of its day. They're about the rules behind the page. How the page uses those rules, and all that it
draws, is only tested. The day's claims are in day.stet, and rules.stet spells them out.

- **The lift** (mobile.stet, changes.stet). The pieces and their residents never weigh more than the
  kite can lift. A piece on a free hook, or a beam on one that's in use, is refused exactly when
  it's too heavy, and a refusal changes nothing. No change to the pieces alters the lift, and a
  lesson's start, solution and saved work all have that lesson's lift.
- **Hanging and taking down** (mobile.stet, changes.stet). Every piece hangs from a real hook, and
  no two share one. Hanging a piece leaves the others as they were, except that a beam on a hook
  that's in use takes what hung there on its left end. Taking a piece down sheds exactly its weight
  and that of what hangs from it.
- **Adjusting** (changes.stet, drags.stet). Setting one rope, span or knot, as a slider does,
  changes nothing else. A drag or an arrow key leaves every piece on its hook, but which setting it
  changes, and by how much, is only tested.
- **Saving** (progress.stet). Saving one sky leaves the other skies' work, every passed mark and the
  last link as they were. Taking a link leaves the other skies' work and marks too. That the work
  being saved comes back again is only tested.
- **A copy** (changes.stet). It's the piece and all that hangs from it, and nothing more, with the
  same settings and arranged the same way. The new pieces come last, in their originals' order, and
  every piece that was there stays as it was. A copy is refused exactly when its hook isn't free or
  it's too heavy.
- **The residents.** The day begins with two at home in each cell. Nobody appears or vanishes, and
  everyone is in a real room or on a bridge.
- **The ropes** (loads.stet). Each rope's load is the weight of the pieces and people below it, with
  someone on a bridge counted toward the nearer room. So the kite's string carries the same load all
  day, and it's within the lift.
- **The beams** (pose.stet). A beam's resting lean is how far its center of weight is from its knot,
  as a share of its length. The day begins at rest. Each minute, every beam swings a third of the
  way to its resting lean, except while a bridge holds the mobile still. Every piece is where
  those leans and the ropes put it.
- **The bridges** (bridges.stet). A bridge that's in use joins two real floors, whose doorways are
  within 4 m across and 0.6 m in height. It has one person on it, who's across in eight minutes.
  There's no other way to change rooms.
- **Setting out** (routes.stet). Someone in the right room for the hour stays there. Anyone else who
  can reach such a room by bridges that stand makes for the way with the fewest bridges. If they're
  the nearest in their room to its doorway, they walk toward it. Once there they set out, unless the
  bridge is in use or the mobile is held. Queuing for a bridge that stands never counts as waiting.
- **The picture** (snapshot.stet). It's given that minute's loads, and exactly the bridges that
  stand. Even between two minutes, a bridge with someone on it has its doorways close enough. That
  leaves out the swing after a piece is hung, when the page hides everyone.
- **The troubles** (troubles.stet). For each office among the goals, the list has everyone who
  misses it exactly once, and nobody else.
- **A suggestion** (suggestions.stet). It changes one setting of one piece. The new day has exactly
  the harmony promised, which is no lower than before, and meets every goal that was met. Counting
  the harmony and judging the goals are only tested. So is the rest of the reply: the old value, the
  goals gained and the new lean.
- **The missing bridges' figures** (labels.stet). The spaces set aside for them never overlap.

The proofs stop short in four ways.

- They don't rule out a panic or an endless loop, except in setting one rope, span or knot, which
  can't panic.
- They take the tables of weights and sizes (pieces.stet), offices (hours.stet) and lifts
  (lessons.stet) as given.
- They go a minute at a time, and don't say that anyone arrives, since a bridge may part first.
- "Setting out" covers ways of fewer than 100 bridges. The largest kite lifts only 16 rooms.

## What's only tested

The tests draw monasteries of any shape, with stacked rooms, towers and stones (monasteries.tests).
They check all of the following, and none of it is proved.

- The page's monastery always has the open lesson's lift, through Undo and links too. That's checked
  after each event of the page's tests.
- The page itself refuses a piece or a copy that's too heavy, before a hook is chosen.
- The page copies the selected piece, offers the right hooks, puts a copy back when it should, and
  takes it down again with one Undo.
- Residents go where the rules say when no bridges lead to the right room. Their pace, and where
  they stand and sit, are tested too.
- The other pieces keep their hooks and settings when one is taken down, and a link or a saved
  monastery reads back as it was written.
- The day's report, what knocks and the goals follow the rules, and every lesson has a solution that
  passes.
- Each trouble has the right reason, doorways, figures and place in the list, and the search finds
  the best change whenever one helps. These are compared with plain models.
- The page searches the monastery on show, and withdraws a suggestion when that changes.
- A missing bridge's figure fits the space that it's given, and stays in the picture.
- The page asks when it should, keeps the right link and marks it if it passes, and Undo, Redo and
  "Start over" bring back the right monastery. Drawn sessions in two tabs are compared with a plain
  model (sessions.tests).
- The page shows and does what this file says, in its drawing, figures, chart, dragging, Undo,
  saving and links. Between two minutes, the picture is a blend of both, unless that would part a
  bridge under someone.
- The page follows all of "The controls". Swipes start from each kind of control, pinches from each
  pair of places, and drags after each kind of control.
- The bell is struck at the right times, and is silent while it's switched off. How it sounds isn't
  tested.

Two more checks are too slow for `stet test`, so run them by hand.

- `slow/search_in_chromium.py` checks that the page stays lively during a search, in two minutes.
- `slow/plant_mistakes.py` plants each mistake of slow/mistakes.txt in a copy of the project, and
  checks that a test or a proof catches it, in about 40 minutes.

## The code

It's all in site/src, with each file's tests beside it, and the longer proofs in site/src/proofs.
The tests share helpers.tests for the page, and monasteries.tests for the rules. The styles are in
site/styles.

| Part | Files |
|-|-|
| The mobile | pieces, mobile, loads, pose, changes, pickups, drags, plans |
| The day | hours, destinations, bridges, routes, residents, scene, rules, day, report |
| The lessons | goals, lessons, progress |
| Mending a day | cutoffs, troubles, suggestions |
| What to show | snapshot, camera, labels, daylight, names |
| The player's work | sky, saving, other_tabs, history, trials, hand, workshop, replacing |
| Pointers and keys | pointer, pinches, swipes, arrow_keys, commands |
| Time and movement | clock, motion, bell |
| The views | app, stage, hooks, tray, inspector, lesson_panel, advice, timeline, trouble_list, controls, toolbar, sharing, art/ |

Views read the monastery from sky.stet. They change it through workshop.stet, or through a trial
(trials.stet) while a drag or a slider is still moving.

Spec functions, the numbers in claims and the tests' plain models repeat the code on purpose. Keep
them apart from it, so that one slip can't change both.

The page uses Stet's look, icons, zoomable, undo, tabs, dialog, toasts, tooltips and shortcuts. It
leaves out extra/data_table, since the day's lanes are a chart on one axis of time, with no columns
to sort or search, and the troubles are sentences in a fixed order.

The zoomable frame has no way to take over a finger that's already down. So when a pinch begins on a
piece or a hook, pinches.stet sends the frame a press of its own making. Stet counts any such event
as a use of `browser.Navigation`, though this one goes nowhere.
