# Ant on a Twisted Loop
A race in the terminal, around a paper strip with a half twist. The strip has only one side, so a
lap covers both faces of the paper. Gather as many numbered crumbs as you can in two minutes.

    stet build
    tmp/main              # a random strip
    tmp/main --seed 7     # the same strip every time

It needs a UTF-8 terminal of at least 80 by 24. It looks best in 256 colors, and can be played in 16
or none. If a link such as ssh stalls, the race runs on unseen until the link's buffer is full,
which takes about 10 seconds for each megabyte that it holds.

## How to play
The ant runs by itself.

| Key | What it does |
|-|-|
| Enter | Starts a race. After one, Enter gives a new strip and `r` the same one |
| ↑ ↓, `w` `s` or `k` `j` | Changes lanes, which also gives up a chew |
| Space | Chews a hole |
| `p` or Esc | Pauses |
| Ctrl-Z | Suspends the program. After `fg`, a race is paused |
| `q` | Quits |

- **Crumbs** count only in order. The bright one is due.
- **Ink** holds you for 1.2 seconds.
- **Shadows** are ink and crumbs on the back of the paper, half a lap away. They're always shaded
  (`░`), and what's on your face is solid. Where a spot has both, the shadow is its bottom row.
- **Chewing** takes 1.5 seconds, and drops you through to the back, which is 6 seconds away on foot.
- **Holes** stay. Run into one and you fall through, dazed for 3 seconds. Two that meet at a corner
  touch, and a crack joins them.
- **Frayed paper** (`~`) beside a hole takes only 0.4 seconds to chew. But when touching holes reach
  from edge to edge, the strip tears and the race is over. A `!` marks each spot that would do it,
  and the hint at the top warns you while you're on one.
- **The map** shows the whole route: you are `@`, a hole is `o`, `+` is where you'd come out, and
  `!` is where a chew would tear the strip.

## What's proved
These hold for every strip and any keys, whenever a move finishes without a panic. Times are proved
as numbers of ticks.

In a race:
- A hole opens at exactly two spots, half the route apart and mirrored across the width. An ant that
  chews it or steps into it comes out at the other one.
- Holes never close, and only the last tick of a chew makes one.
- The strip is torn exactly when touching holes form a path from edge to edge. The search for that
  path always ends, and never panics.
- Until the race is over, the close view, the map and the hint each choose to warn of a spot exactly
  when chewing it through would tear the strip. The hint does so for the ant's spot, and the map
  for every spot but the ant's and the crumbs'.
- A spot is chosen for a shadow exactly when there's a crumb or a blot on its back, whatever is on
  its front, and a crumb's shadow is given that crumb's number. Drawing it is only tested.
- No crumb is ever over a hole or on ink. The one that's laid when another is gathered is 7 to 20
  spots past the last, on one face or the other.
- The score goes up by one exactly when the ant reaches the crumb that's due, and the next in line
  is then due.
- A chew starts exactly when it's asked of a running ant that has paper under it. Starting one or
  giving it up doesn't move the ant along the route, unless it steers into ink or a hole.
- An ant that's stuck, dazed or climbing out waits in the middle of its spot.
- Chews, ink and dazes last as long as is said above, and no move cuts ink, a daze or a climb short.
  Falling through an old hole always takes longer than chewing a new one.
- Each tick takes one off the clock. The race is over exactly when that reaches zero or the strip
  is torn, and then no tick or move changes it.

Around it:
- While a race is being played, it gets each tick and move that the app is given. At the title, in
  a pause and after its end, no key, timer or resize changes it, except to start a fresh one.
- Only a race that's over has results, and only the results lead to another race. The same strip
  starts just as it did before, and a new one has the next number.
- The best score is the highest of the earlier races.

The proofs stop at the game's state, so they don't cover which key asks for which move, when ticks
come, or what reaches the screen. They share with the code the one-line tests for a hole, for ink,
for the crumb that's due and for a race that's over.

## What's only tested
- What each key does in each scene, that two quick keys both count, and that Ctrl-Z or a small
  terminal pauses the race.
- That there are 30 ticks to a second, and that they wait for a slow or jammed terminal.
- What's drawn: the `!` of a warning, holes, cracks, frays, shadows, numbers, the map, the hint, the
  title and the results. Also that no mark in a race is lost against its background, with 16
  colors or 256.
- Where ink is spilled, how laps are counted, and the spacing of the first three crumbs and of one
  that a hole displaces.
- That the path of holes is what really makes paper fall open, against a model of a glued sheet.
- The balance: simple computer players score more by chewing, and can tear the strip if careless.

That there's clean paper where a new crumb has to go is checked each time one is laid.

## The code
The rules are in src/track, strip, tear, ink, trail and race, and know nothing of the screen.
src/app has the sequence of scenes, and src/view the keys. src/scenes draws them, with the help of
close_up, overview and portrait. src/backlog tells the view when the terminal is behind.
