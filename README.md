# The Hanging Monastery

An order of sky dwellers lives beneath one enormous kite. You hang their beams and rooms, and
bridges form wherever two doorways come level. As the residents go from bed to garden, supper and
meditation, their weight tips the beams, so a good design has each bridge meet at the hour when it's
wanted.

There's a finished monastery to watch, six lessons, and an open sky. Your work is kept in the
browser, and can be sent to a friend as a link.

The page is HTML and SVG, written in Stet. Stet's pages are experimental, and this one has been
tried only in Chromium.

    stet run --watch    # serves it at http://127.0.0.1:8080, with Node 22.15 or later
    stet test           # runs the tests, some of them in Chromium
    stet prove          # proves the claims
    stet release        # writes the site to site/dist

## Using it

- Pick a piece from the tray, and then a hook. A beam can also go on a hook that's in use.
- Drag a piece up or down to change its rope. Sideways, a beam slides through its knot, and a room
  stretches the beam that holds it. The sliders and the arrow keys do the same.
- The chart shows the whole day, with red wherever someone waits. Press it to go to that hour.
- Press `?` for the rules and the shortcuts.

## Its rules

The first three are the brief's. The rest were chosen here.

1. Each rope carries exactly the weight below it, including people. Ropes and bridges weigh nothing.
   Someone on a bridge counts toward the nearer room.
2. Residents cross only bridges whose doorways are close enough at that minute, and otherwise wait.
   That means at most 4 m across and 0.6 m in height.
3. A piece that would exceed the kite's lift is refused. A cell counts with its two residents.
4. A bridge takes one person at a time. If the beams' next movement would part it under them, the
   whole mobile holds still until they're across, and nobody else sets out meanwhile.
5. A beam's lean is in proportion to how far its center of weight is from its knot.
6. The day runs from 07:00, with everyone in bed, and depends only on the design. So each change
   replays it up to the hour on the clock. A day that leaves someone away from home stops at its
   end, and doesn't come round again.
7. Residents make for the nearest room of the right kind. With no way through, they go as far as a
   doorway that nearly meets. If the monastery has no such room, they spend those hours at home.
8. Rooms can overlap, which fails a lesson's goal. Beams and ropes pass behind them.

## What's proved

These hold for every monastery, including one from a link or from saved data.

- **The lift** (mobile.stet). The pieces and their residents never weigh more than the kite can
  lift. A piece is accepted exactly when its hook is free and it fits, and a refusal changes nothing.
  Every piece hangs from a real hook, and no two share one.
- **The ropes** (loads.stet). Given which room each resident is in, each rope's load is the weight of
  the pieces and people below it. With one resident for each bed, the kite's string carries the same
  load wherever they are, and it's within the lift.
- **The bridges** (day.stet, bridges.stet). At no minute is anyone on a bridge whose gap is over 4 m
  or whose step is over 0.6 m. From one minute to the next, nobody appears or vanishes, or changes
  rooms except by a bridge between them. The search for bridges misses no pair of the doorways that
  it's given.
- **The beams** (pose.stet). A beam's resting lean is never toward the end with less leverage.

The proofs are about calls that return. They don't rule out a panic.

## What's only tested

- Where the rooms and their doorways are, which is what the bridge rule measures, and which room
  bears a resident who's on a bridge.
- That residents do set out when they can, choose a sensible way, and cross one at a time.
- Inserting a beam, taking pieces down, reading plans, and the goals. Every lesson has a solution
  that passes.
- All that the page shows and does: the drawing, the figures, the chart, dragging, Undo, saving and
  links. Between two minutes, the picture is a blend of both. The bell's sound isn't tested.

## The code

It's all in site/src, with each file's tests beside it. The styles are in site/styles.

| Part | Files |
|-|-|
| The mobile | pieces, mobile, loads, pose, changes, drags, plans |
| The day | hours, bridges, routes, residents, scene, day, report |
| The lessons | goals, lessons, progress |
| What to show | snapshot, camera, daylight, names |
| The page's state | workshop, clock, pointer, motion, bell |
| The views | app, stage, hooks, tray, inspector, lesson_panel, timeline, controls, toolbar, commands, sharing, art/ |

It uses Stet's look, icons, zoomable, undo, tabs, dialog, toasts, tooltips and shortcuts. It leaves
out extra/data_table, since the day's lanes are a chart on one axis of time, with no columns to sort
or search.
