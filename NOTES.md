# Notes

## Open questions about the spec
- **Do holes that meet only at a corner touch?** Here they do, since no paper is left between them.
- **What is "edge to edge" on a strip with one edge?** Here it means across the width, from the
  ant's left to its right. A line of holes along one side, or down the middle, doesn't tear it.
- **What makes an old hole a hazard?** Here the ant falls through it, wanted or not, and is dazed
  for longer than chewing a new one would have taken.
- **What if a hole is chewed under a crumb?** If the ant comes out at the crumb that's due, it
  gathers it. Any other crumb moves to clean paper, and keeps its number.

## Rules that must always hold
1. Every hole opens at exactly two places, half the route apart and mirrored across the width, and
   an ant that goes in at one comes out at the other.
2. A hole stays for the rest of the race, and only a finished chew makes one.
3. The strip tears when touching holes form an unbroken path from edge to edge, and at no other
   time.
4. No crumb is ever over a hole.
5. Crumbs count only in order, and only when the ant is on them.
6. The race ends when time runs out or the strip tears, and nothing changes after that.
