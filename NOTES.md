# Notes

## Open questions
- Should the bottom line's keys go with the hint when a race is over? For now only the hint does, so
  the last moment still lists "space chew", though only `q` works then.

## Rules that must always hold
1. Every hole opens at exactly two places, half the route apart and mirrored across the width, and
   an ant that goes in at one comes out at the other.
2. A hole stays for the rest of the race, and only a finished chew makes one.
3. The strip tears when touching holes form an unbroken path from edge to edge, and at no other
   time.
4. No crumb is ever over a hole.
5. Each crumb counts once, in order, for one ant that's on it.
6. The race ends when time runs out or the strip tears, and nothing changes after that.
7. While a race is on, the close view, the map and the hint warn of the same spots, which are
   exactly those where a finished chew would tear the strip.
8. No crumb or blot ever hides the shadow of what's on the back of the paper.
9. The rival plays at the level that the player chose, and never cheats: it runs, steers, chews,
   falls and waits by exactly the rules that the player's ant does, and moves at most ten times a
   second.
10. Gusts treat both ants alike, and come only after three crumbs in a row.
11. A gust changes no score, and moves nothing but the due crumb.
12. The rival never lets a chance go by with a `!` under its chew.
13. The same strip, level and keys at the same moments give the same race.

## Other rules that a player would notice
- The route is 72 spots long and 5 lanes wide, and the ant runs 6 spots a second.
- Holes that meet only at a corner touch, and the close view joins them with a crack, which hides no
  `!` and no number. Holes that don't touch keep paper between them.
- "Edge to edge" means across the width, from the ant's left to its right. A line of holes along one
  side, or down the middle, doesn't tear the strip.
- An ant falls through an old hole, wanted or not, and is dazed for longer than chewing a new one
  would have taken.
- If a chew comes out at the crumb that's due, the ant gathers it. Any other crumb at a new hole
  moves to clean paper, and keeps its number.
- On a spot that has a `!`, the whole hint is "Chewing here tears the strip!", wherever the crumb
  is, and during the chew too. The chew is still allowed.
- A race that's over has no warnings, and no hint at all. A pause keeps its hint.
- On the map, `@` goes over `R`, and `R` over everything else. A crumb goes over a `!`, and a `!`
  goes over ink and `+`.
- Crumbs may lie back to back. A crumb's shadow has its number, and it's plain which face each thing
  is on, even without color. Only the player's ant and the game's messages may hide a shadow.
- An ant that gives up a chew runs on from exactly where it began it, unless it steers into ink or a
  hole.
- A shortcut or a fall counts as half a lap. The ant comes out on the hole's rim, where it can't
  chew, and takes 0.4 seconds to climb out of a hole that it chewed.
- An ant that's stuck, dazed or climbing out can change lanes, but can't chew or run on any sooner.
- Ink is on one face. Chewing up into a blot holds the ant as running into it does, and a hole
  removes the ink from both faces.
- Three crumbs are out at a time, never on ink. Each is laid 7 to 20 spots past the one before, on
  either face. One that a hole displaces goes that far past the hole.
- Crumbs add no time, and a tear costs only the time that was left. A tear on the last tick counts
  as a tear, and a chew that tears the strip still gathers a due crumb that it comes up under.
- The clock counts ticks, 30 to a second, and a tick waits for the frame before it. So a terminal
  that can't keep up slows the whole game, and one that takes no output stops it. Frames that fit in
  a buffer on the way, the system's or ssh's, count as taken.
- Space also starts the first race. Enter, Space, `p` and Esc all end a pause. Caps Lock makes no
  difference. Alt and a letter count as Esc and then that letter, since that's what a terminal
  sends.
- The last moment of a race stays up for 2 seconds before its results, and only quitting works then.
- A terminal that gets too small pauses the race.
- A race that's suspended by Ctrl-Z comes back paused, with the clock and the ant as they were.
  Every other scene comes back as it was. Keys that arrive right behind the Ctrl-Z are dropped.
- The title says how long a race lasts, how to win, and what `@`, `R`, `o`, `+` and `!` mean on the
  map.
- A new strip has the next seed. The best score covers the solo races on all strips, shows only
  after a solo race, and lasts until the program quits.

With a rival:
- It starts at spot 0, lane 4. In each tick the player's ant moves first, and if that tears the
  strip, the rival doesn't move. The rival steers or starts a chew at the end of a tick.
- An ant that finds itself on the due crumb gathers it at once, whatever it's doing. If a hole drops
  both ants onto it, it goes to the one that chewed.
- A hole that opens under the other ant, on either face, ends its chew and dazes it for 3 seconds. A
  rival that falls like that has had its turn in that tick, so its daze is as long as the player's.
- A hole that tears the strip still acts on the other ant, whoever chewed it. An ant over it falls
  through, and one on the crumb that has just come due gathers it.
- A chew keeps the length that it began with, even if its paper frays meanwhile.
- The rival leaves a tenth of a second or more between moves, knows only what the map shows, and
  never starts a chew on a `!`. If one appears under its chew, it steers off at its very next
  chance, even into a hole. Every level takes shortcuts.
- When the rival is dazed, stuck or climbing out, level with the due crumb and with no hole or ink
  between them, it steers toward the crumb on each chance that it takes.
- The 30 seconds after which the rival takes every chance are counted from when the crumb comes due.
  A hole or a gust that moves it doesn't restart them, and a chance just as they end is taken.
- Over strips 0 to 99, with no key pressed, easy averages 9 to 13 crumbs, fair 15 to 19, and fierce
  at least 22. No crumb there stays due for more than 45 seconds.
- Whatever pauses the player's ant pauses the rival.
- In the close view, a hole, blot, shadow, number or `!` that shares the rival's spot can still be
  made out. The player's ant is drawn over the rival, but never hides that it's chewing.
- The top line has both scores and everyone's holes, so the player's lap is on the bottom line. The
  hint and `+` are the player's.
- The last moment and the results say who won, and who tore the strip. The results also give both
  scores, each ant's holes, and the wins, losses and draws against that level since the program
  started. Tab there changes only the next race.

Gusts, which a solo race doesn't have:
- When an ant gathers its third crumb in a row, a gust at once blows the crumb that has just come
  due to the other ant, whatever the scores. It keeps its number, and is still due for either ant.
- It comes down on the first spot, 8 or more ahead of that ant in its lane, that has no hole, ink,
  ant or other crumb. What's on the back of the spot doesn't matter. If the crumb was already there,
  that's still a gust.
- It goes as far along that lane as it has to, short of a whole lap. If there's no room even then,
  the crumb stays, there's no message, and the count starts again.
- That's counted from where the ant is once the gathering move is done: after a fall that the move
  caused, and before the rival's turn if it was the player's.
- The count starts again after a gust, whenever the other ant gathers a crumb, and in each race. If
  the other ant gathers the next crumb at once, by being on it, there's no gust, and that's its
  first.
- For 2 seconds of the race's clock, the bottom line has the lap and the latest gust's message, in
  place of the keys, even once that crumb is gathered.
- The move that ends a race can still bring a gust. The clock has stopped in a race's last moment,
  so a message that's up then stays until the results.
