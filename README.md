# Ant on a Twisted Loop
A race in the terminal, around a paper strip with a half twist. The strip has only one side, so a
lap covers both faces of the paper. Gather as many numbered crumbs as you can in two minutes.

    stet build
    tmp/main              # a random strip
    tmp/main --seed 7     # the same strip every time

It needs a UTF-8 terminal of at least 80 by 24. It looks best in color, and can be played without.

## How to play
The ant runs by itself.

| Key | What it does |
|-|-|
| Enter | Starts a race. After one, Enter gives a new strip and `r` the same one |
| ↑ ↓, `w` `s` or `k` `j` | Changes lanes, which also gives up a chew |
| Space | Chews a hole |
| `p` or Esc | Pauses |
| `q` | Quits |

- **Crumbs** count only in order. The bright one is due.
- **Ink** holds you for 1.2 seconds.
- **Shadows** are ink and crumbs on the back of the paper, half a lap away.
- **Chewing** takes 1.5 seconds, and drops you through to the back, which is 6 seconds away on foot.
- **Holes** stay. Run into one and you fall through, dazed for 3 seconds.
- **Frayed paper** (`~`) beside a hole takes only 0.4 seconds to chew. But when touching holes reach
  from edge to edge, the strip tears and the race is over. A `!` marks each spot that would do it.
- **The map** shows the whole route: you are `@`, a hole is `o`, and `+` is where you'd come out.

## What's proved
These hold for every strip and any keys, whenever a move finishes without a panic.
- A hole opens at exactly two spots, half the route apart and mirrored across the width. An ant that
  chews it or steps into it comes out at the other one.
- Holes never close, and only the last tick of a chew makes one.
- The strip is torn exactly when touching holes form a path from edge to edge.
- No crumb is ever over a hole.
- The score goes up by one exactly when the ant reaches the crumb that's due, and the next in line
  is then due.
- Each tick takes one off the clock. The race is over exactly when that reaches zero or the strip
  is torn, and then no tick or move changes it.

## What's only tested
- That Space starts a chew, how long chews and delays last, ink, and how crumbs are spaced.
- That the path of holes is what really makes paper fall open, against a model of a glued sheet.
- The keys, the pause, the pace of the ticks, and what's drawn, including shadows and warnings.
- The balance: simple computer players score more by chewing, and can tear the strip if careless.

That there's clean paper for a new crumb is checked each time one is laid.

## The code
The rules are in src/track, strip, tear, ink, trail and race, and know nothing of the screen.
src/app has the sequence of scenes, and src/view the keys. src/scenes draws them, with the help of
close_up, overview and portrait.
