# Notes

## Open questions about the spec
- **Do holes that meet only at a corner touch?** Here they do, since no paper is left between them.
- **What is "edge to edge" on a strip with one edge?** Here it means across the width, from the
  ant's left to its right. A line of holes along one side, or down the middle, doesn't tear it.
- **What makes an old hole a hazard?** Here the ant falls through it, wanted or not, and is dazed
  for longer than chewing a new one would have taken.
- **What if a hole is chewed under a crumb?** If the ant comes out at the crumb that's due, it
  gathers it. Any other crumb moves to clean paper, and keeps its number.
- **Must every shadow show?** Here a crumb or a blot hides the shadow under it, except that a
  crumb's number shows through ink. So the due crumb has no shadow if a later one is right over it,
  as on strip 118, and in about one race in 12. The map still shows both. The alternative is to draw
  both on the one spot, or never to lay crumbs back to back.
- **Should the hint advise a chew that would tear the strip?** Here it says "chew!" whenever the
  crumb is nearer through the paper, even on a `!`. It could leave that word out there.
- **Should Ctrl-Z pause?** Here the clock stops, but the ant runs on the moment that the program is
  resumed. It could come back paused.
- **How much of a race may go unseen on a stalled link?** Here, as much as the link will buffer. A
  race sends about 100 KB a second, so that's 10 seconds for each megabyte. To stop it, the game
  would have to ask the terminal to confirm its frames.

## Rules that must always hold
1. Every hole opens at exactly two places, half the route apart and mirrored across the width, and
   an ant that goes in at one comes out at the other.
2. A hole stays for the rest of the race, and only a finished chew makes one.
3. The strip tears when touching holes form an unbroken path from edge to edge, and at no other
   time.
4. No crumb is ever over a hole.
5. Crumbs count only in order, and only when the ant is on them.
6. The race ends when time runs out or the strip tears, and nothing changes after that.

## Other rules that a player would notice
- The route is 72 spots long and 5 lanes wide, and the ant runs 6 spots a second.
- An ant that gives up a chew runs on from exactly where it began it, unless it steers into ink or a
  hole.
- A shortcut or a fall counts as half a lap. The ant comes out on the hole's rim, where it can't
  chew, and takes 0.4 seconds to climb out of a hole that it chewed.
- An ant that's stuck, dazed or climbing out can change lanes, but can't chew or run on any sooner.
- Ink is on one face. Chewing up into a blot holds the ant as running into it does, and a hole
  removes the ink from both faces.
- Three crumbs are out at a time, never on ink. Each is 7 to 20 spots past the one before, on either
  face. One that a hole displaces goes that far past the hole.
- Crumbs add no time, and a tear costs only the time that was left. A tear on the last tick counts
  as a tear, and a chew that tears the strip still gathers a due crumb that it comes up under.
- The clock counts ticks, 30 to a second, and a tick waits for the frame before it. So a terminal
  that can't keep up slows the whole game, and one that takes no output stops it. Frames that fit in
  a buffer on the way, the system's or ssh's, count as taken.
- Space also starts the first race. Enter, Space, `p` and Esc all end a pause. Caps Lock makes no
  difference. Alt and a letter count as Esc and then that letter, since that's what a terminal sends.
- The last moment of a race stays up for 2 seconds before its results, and only quitting works then.
- A terminal that gets too small pauses the race.
- A new strip has the next seed. The best score covers all strips, and lasts until the program quits.
