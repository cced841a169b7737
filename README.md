# Ant on a Twisted Loop
This is a racing game for the terminal. You steer an ant around a paper strip with a half twist.
Such a strip has only one side, so a lap covers both faces of the paper, and chewing a hole is a
shortcut to a place half a lap away. You have two minutes to gather as many numbered crumbs as you
can, alone or against a computer ant. But holes stay, and too many will tear the strip.

## Build it, and run a first race
You need the Stet toolchain, and a UTF-8 terminal of at least 80 by 24. The game looks best in 256
colors, and can be played in 16 or none. From this folder, run:

    stet build
    tmp/main --seed 7

Press Enter to start. The ant runs by itself, and the top line begins like this:

     Time 2:00  Crumbs 0   Lap 1   Holes 0   Crumb 1 is 15 ahead on the back: chew!

The first crumb is on the other face of the paper, so press Space to chew through. Then use ↑ and ↓
to dodge the ink and run over the crumb. Press `q` when you've had enough.

`--seed 7` gives the same strip every time, and without it you get a random one. To race a computer
ant, add `--rival easy`, `--rival fair` or `--rival fierce`. The default is `--rival none`.

## How to play
| Key | What it does |
|-|-|
| Enter | Starts a race. After one, Enter gives a new strip and `r` the same one |
| Tab | At the title or the results, chooses the rival for the next race |
| ↑ ↓, `w` `s` or `k` `j` | Changes lanes, which also gives up a chew |
| Space | Chews a hole |
| `p` or Esc | Pauses |
| Ctrl-Z | Suspends the program. After `fg`, a race is paused |
| `q` | Quits |

The screen has a close view of the paper around your ant, with a map of the whole route below it.
The paper is divided into spots, in five lanes. A hint on the top line says where the next crumb is.

- **Crumbs** count only in order. The bright one is *due*, which means that it's the next to gather.
- **Ink** holds you for 1.2 seconds.
- **Shadows** are ink and crumbs on the back of the paper, half a lap away. They're always shaded
  (`░`), and what's on your face is solid. Where a spot has both, the shadow is its bottom row.
- **Chewing** takes 1.5 seconds, and drops you through to the back, which is 6 seconds away on foot.
- **Holes** stay. Run into one and you fall through, dazed for 3 seconds. Two that meet at a corner
  touch, and a crack joins them.
- **Frayed paper** (`~`) beside a hole takes only 0.4 seconds to chew. But when touching holes reach
  from edge to edge, the strip tears and the race is over. A `!` marks each spot that would do it,
  and the hint warns you while you're on one.
- **The map** shows you as `@`, a rival as `R` and a hole as `o`. A `+` is where you'd come out of a
  chew, and a `!` is where a chew would tear the strip.

If a link such as ssh stalls, the race runs on unseen until the link's buffer is full. That takes
about 10 to 27 seconds for each megabyte that it holds, and tends to be longer with fewer colors.

## Racing a rival
The rival is on the same paper and after the same crumbs, and the ants pass through each other. When
time runs out, the ant with more crumbs wins. But an ant whose chew tears the strip loses, whatever
the score.

- **A crumb** goes to the first ant that's on it while it's due, and to you if you both run onto it
  at once.
- **Holes** are the same for both of you. One that opens under you, on either face, drops you
  through dazed, and yours do that to the rival. Its hole can also put a `!` under your chew.
- **Gusts** help the ant that's left behind. When either of you has a streak of three crumbs in a
  row, the next is blown into the other's lane, 8 spots ahead of it, or further if a hole, ink, a
  crumb or an ant is there. The bottom line says so for 2 seconds. The crumb is still due, for
  whoever gets there first, and the streak starts again. The scores make no difference, but there's
  no gust if the other ant is already on that crumb, or if its lane has no room for one.
- **In the close view** the rival has an `R` in its top row, which is shaded (`░`) when it's on the
  back, and a `*` at each corner while it chews. Over a crumb, a blot or a shadow, only that row
  shows.
- **The results** keep your wins, losses and draws against each level. Only a solo race counts
  toward your best score.

At every level, the rival looks for the quickest way to the crumb, and gets a chance to move ten
times a second. The levels differ in how many of those chances it takes. This is how they do on
strips 0 to 99, if you press no key:

| Level | Chances usually taken | Crumbs, on average | Fewest | Most |
|-|-:|-:|-:|-:|
| easy | 17% | 12.41 | 6 | 18 |
| fair | 27% | 16.78 | 8 | 25 |
| fierce | 60% | 24.93 | 17 | 33 |

At any level, it takes every chance while there's a `!` under its chew. It also does once the same
crumb has been due for 30 seconds of the race's clock, until either of you gathers that crumb.

## What's proved
`stet prove` shows that these rules hold for every strip and any keys, whenever a move finishes
without a panic, which is a crash. The game moves on in steps called *ticks*, 30 to a second, and
times are proved as numbers of ticks. The proofs stop at the game's state and what it decides to
show. Which key asks for which move, when ticks come, and all drawing are only tested.

The proofs take five short definitions from the code on trust: whether a spot has a hole, whether it
has ink, which crumb is due, which ant is whose, and whether a race is over.

**Holes and tears**
- A hole opens at exactly two spots, half the route apart and mirrored across the width. An ant that
  chews it or steps into it comes out at the other one. If it opens under the other ant, that ant
  falls through too, and is dazed for the full 3 seconds.
- Holes never close, and only the last tick of a chew makes one.
- The strip is torn exactly when touching holes form a path from edge to edge. The search for that
  path always ends, and never panics.

**Chewing and waiting, for both ants alike**
- A chew starts exactly when it's asked of a running ant that has paper under it. Starting one or
  giving it up doesn't move the ant along the route, unless it steers into ink or a hole.
- An ant that's stuck in ink, dazed or climbing out of a hole waits in the middle of its spot.
- Chews, ink and dazes last as long as is said above, and no move cuts ink, a daze or a climb short.
  A chew keeps the length that it began with.
- Falling through an old hole always takes longer than chewing a new one.

**Crumbs**
- No crumb is ever over a hole or on ink. The one that's laid when another is gathered is 7 to 20
  spots past the last, on one face or the other.
- An ant's score goes up by one exactly when it's on the crumb that's due, and the next in line is
  then due. Each crumb counts once, for one ant.

**Gusts**
- A gust blows exactly when an ant gathers its third crumb in a row, the other doesn't gather the
  next at once, and the other's lane has room. That's the same for either ant, at any score.
- A streak starts again after its third crumb, when the other ant gathers one, and in each race.
- The crumb lands on the first spot, 8 or more ahead of the other ant in its lane, that has no hole,
  ink, ant or other crumb. The gust changes no score or number, and moves no ant or other crumb.
- A solo race never has a gust.

**The rival**
- In each tick your ant takes its turn, and then the rival takes one by the same rules, unless your
  turn tore the strip or dropped the rival through a hole.
- The computer does nothing but steer the rival or start its chew, as a key would yours. It does
  that at most once in three ticks, and never starts a chew on a `!`.
- If a `!` appears under the rival's chew, it gives that up at its very next chance, at every level.
  A chance comes on every third tick, so it can still tear the strip if the chew ends before then.
- The game times how long each crumb has been due, and only the next crumb restarts that time. Once
  it reaches 30 seconds, the rival decides to take every chance. That it then moves, and gets to the
  crumb, is only tested.
- A race has a rival exactly when you chose one. The computer is told to play at your chosen level
  in every tick, so a change that told it fair, whatever you chose, would fail the proofs. That it
  then plays as that level should is only tested.

**The clock, and who wins**
- Each tick takes one off the clock. The race is over exactly when that reaches zero or the strip
  is torn, and then no tick or move changes it.
- The ant whose chew tears the strip loses. When time runs out, the ant with more crumbs wins, and
  equal scores draw.
- Each race against a rival goes on the record once, under the level that you chose, as it ends.
- The best score is the highest of the earlier solo races.

**What the game decides to show**
- Until the race is over, a spot has a warning exactly when chewing it through would tear the strip.
  The close view warns of every such spot, the map of those with no ant or crumb on them, and the
  hint of the one that you're on.
- There's a hint for just as long as the race is on, and none once it's over.
- A spot has a shadow exactly when there's a crumb or a blot on its back, whatever is on its front.
  A crumb's shadow has that crumb's number.
- The latest gust is announced for 2 seconds of the race's clock, with its crumb's number and the
  ant that it blew to.
- The map has `R` at the rival's spot, unless your ant is there, and nowhere else.

**Starting, pausing and racing again**
- While a race is being played, it gets each tick and move that the app is given. At the title, in
  a pause and after its end, no key, timer or resize changes it, except to start a fresh one.
- Only a race that's over has results. You can only start a race, or choose its rival, at the title
  or the results.
- The same strip and rival start just as they did before, and a new strip has the next number.

## What's only tested
`stet test --scripts` checks the rest on examples and on random races.

**The keys, the options and the terminal**
- Each key does its job in each scene, and two quick keys both count.
- Ctrl-Z pauses the race, and so does a terminal that's too small.
- `--seed`, `--rival` and `--help` work, and Tab steps through the levels in order.
- There are 30 ticks to a second, and they wait for a slow or jammed terminal.

**Drawing**
- Tests read back what's drawn in a race: the `!` of a warning, holes, cracks, frays, shadows,
  numbers, the rival, the map, the hint, the scores and a gust's message.
- They also read the title and the results, with their counts of holes and of wins.
- No mark in a race is lost against its background, with 16 colors or 256.

**The strip and the crumbs**
- Tests cover where ink is spilled, how laps are counted, and the spacing of the first three crumbs
  and of one that a hole displaces.
- A path of holes from edge to edge is what really makes paper fall open, by a model of a glued
  sheet.
- Simple computer players score more by chewing, and can tear the strip if they're careless.
- There's clean paper wherever a new crumb has to go. The game checks that each time it lays one.

**The rival**
- Tests cover where it starts, that it moves at all, and how well: it gets the averages above, and
  it takes shortcuts. The function that chooses its move is given only its own ant, the holes, the
  ink, the warnings and the crumb that's due.
- The same keys give the same race.
- On strip 7, each level gives the very race that counts toward its figures above, however you chose
  it. Playing every rival as fair fails these tests too.
- When it's dazed, stuck or climbing out, it steers over clean paper to a crumb beside it.
- No crumb stays due for more than 45 seconds, on strips 0 to 99 and four hard ones, at each level
  with no key pressed.

## The code
The rules are in src/track, strip, tear, ink, trail, ant and race, and know nothing of the screen.
src/race has three more parts: race/moves works out what a move does to the crumbs, the paper and
the other ant, race/gusts has the gusts, and race/specs has the terms that its claims use.

src/rival chooses the rival's moves. src/app has the sequence of scenes, and src/view the keys.
src/scenes draws the scenes, with the help of close_up, overview, portrait and palette. src/backlog
tells the view when the terminal is behind, and src/main reads the options and starts it all.

Each module's tests are at its end or in the .tests file beside it, where the longer files have a
heading for each subject. src/balance.tests checks that chewing pays, src/helpers has what the tests
share, and test/run.stet plays the built program on a real terminal. NOTES.md has the rules that
must always hold, and the finer ones that this page leaves out.
