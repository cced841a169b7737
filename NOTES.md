# Notes

## Rules that must always hold
1. Every hole opens at exactly two places, half the route apart and mirrored across the width, and
   an ant that goes in at one comes out at the other.
2. A hole stays for the rest of the race, and only a finished chew makes one.
3. The strip tears when touching holes form an unbroken path from edge to edge, and at no other
   time.
4. No crumb is ever over a hole.
5. Each crumb counts once, in order, for one ant that's on it.
6. The race ends when time runs out or the strip tears, and nothing changes after that.
7. While a race is on, the close view, the map and the hint warn of the same spots, which are
   exactly those where a finished chew would tear the strip. A race that's over has no warnings.
8. No crumb or blot ever hides the shadow of what's on the back of the paper. Only the player's ant
   and the game's messages may.
9. The rival plays at the level that the player chose, and never cheats: it knows only what the map
   shows, it runs, steers, chews, falls and waits by exactly the rules that the player's ant does,
   and it leaves a tenth of a second or more between moves.
10. The rival never starts a chew on a `!`. If one appears under its chew, it steers off at its very
    next chance, even into a hole.
11. Gusts treat both ants alike, and come only after three crumbs in a row. A gust changes no score
    or number, and moves nothing but the due crumb.
12. The same strip, level and keys at the same moments give the same race.

## Other rules that a player would notice
These are the ones that neither SPEC.md nor README.md gives.

The paper:
- The route is 72 spots long and 5 lanes wide, and the ant runs 6 spots a second.
- "Edge to edge" means across the width, from the ant's left to its right. A line of holes along one
  side, or down the middle, doesn't tear the strip.
- A shortcut or a fall counts as half a lap. The ant comes out on the hole's rim, where it can't
  chew, and takes 0.4 seconds to climb out of a hole that it chewed.
- An ant that's stuck, dazed or climbing out can change lanes. If that takes it into a hole, it
  falls again, and a full daze starts.
- Ink is on one face. Chewing up into a blot holds the ant as running into it does, and a hole
  removes the ink from both faces.

Crumbs:
- Three are out at a time, and they may lie back to back. They add no time.
- An ant that finds itself on the due crumb gathers it at once, whatever it's doing, and even as the
  strip tears. So a chew that comes out at that crumb gathers it.
- Any other crumb at a new hole keeps its number, and moves to clean paper 7 to 20 spots past the
  hole, on either face.

The clock and the keys:
- A tear costs only the time that was left, and one on the last tick counts as a tear.
- A tick waits for the frame before it. So a terminal that can't keep up slows the whole game, and
  one that takes no output stops it. Frames that fit in a buffer on the way count as taken.
- Space also starts the first race. Enter, Space, `p` and Esc all end a pause. Caps Lock makes no
  difference. Alt and a letter count as Esc and then that letter, since that's what a terminal
  sends.
- The last moment of a race stays up for 2 seconds before its results. Only quitting works then,
  though the bottom line still lists the race's keys.
- After Ctrl-Z, every scene but a race comes back as it was. Keys that arrive right behind the
  Ctrl-Z are dropped.

The screen:
- The title says how long a race lasts, how to win, and what `@`, `R`, `o`, `+` and `!` mean on the
  map.
- The clock turns red when it shows 0:10.
- On a spot that has a `!`, the whole hint is "Chewing here tears the strip!", wherever the crumb
  is, and during the chew too. The chew is still allowed. A pause keeps its hint.
- On the map, `@` goes over `R`, and `R` over everything else. A crumb goes over a `!`, and a `!`
  goes over ink and `+`.
- A crack hides no `!` and no number. Holes that don't touch keep paper between them.
- In the close view, a hole, blot, shadow, number or `!` that shares the rival's spot can still be
  made out. The player's ant is drawn over the rival, but never hides that it's chewing.
- With a rival, the top line has both scores and everyone's holes, so the player's lap is on the
  bottom line. The hint and `+` are the player's.
- The last moment and the results of such a race say who won, and who tore the strip. The results
  also give both scores and each ant's holes. Tab there changes only the next race.
- The best score covers all strips, and shows only after a solo race. It lasts until the program
  quits, as do the wins, losses and draws.

The rival:
- It starts at spot 0, lane 4, and steers or starts a chew at the end of a tick. Whatever pauses the
  player's ant pauses it.
- A hole that opens under the other ant ends its chew, and drops it even if the strip tears. If a
  hole drops both ants onto the due crumb, it goes to the one that chewed.
- The 30 seconds after which it takes every chance aren't restarted by a hole or a gust that moves
  the crumb, and a chance just as they end is taken.
- Over strips 0 to 99, with no key pressed, easy has to average 9 to 13 crumbs, fair 15 to 19, and
  fierce at least 22.

Gusts:
- The 8 spots are counted from where the ant is once the gathering move is done: after a fall that
  the move caused, and before the rival's turn if it was the player's.
- The crumb goes as far along the lane as it has to, short of a whole lap. What's on the back of a
  spot doesn't matter, and if the crumb was already on the spot, that's still a gust.
- If the lane has no room, the crumb stays, there's no message, and the streak starts again. If the
  other ant gathers the crumb at once, by being on it, that's the first of its own streak.
- The message takes the place of the bottom line's keys, and stays even once its crumb is gathered.
- The move that ends a race can still bring a gust. The clock has stopped in a race's last moment,
  so a message that's up then stays until the results.
