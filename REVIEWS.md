# Reviews

## 2027-01-07, at 709c153
One small bug, and nothing wrong with holes, tears, crumbs or gusts.

### What I tried
- 12,000 whole races: strips 0 to 999 at each level, with no keys, two kinds of random keys, and a
  player who chases crumbs. None panicked, with up to 67 holes. README.md's figures are right.
- 3,201 gusts in 600 more races, to see who gathered each crumb and whether another crumb moved.
- The built program on a terminal. A race took 120.0 seconds with no keys, with keys held down, and
  at 400 by 100. I also tried 300 resizes from 0 by 0 to 700 by 200, a hang-up, Ctrl-Z during a
  gust's message, Tab and a double `r` at the results, bad options, and 24 odd key sequences.
- I read screens as text, so I haven't judged the colors. I didn't try a stalled link.

### Bug: the rival lets its chances go by with a `!` under its chew, and tears the strip
**Input.** Strip 408, against easy or fair. Press these keys once that many ticks have gone by. I
sent them through the view, with `Player.new(408, :fair)` from src/view.tests.

| Tick | 1 | 62 | 80 | 94 | 157 | 181 | 200 | 206 | 220 | 233 |
|-|-|-|-|-|-|-|-|-|-|-|
| Keys | Space | Space | `w` | Space | Space | `s`, Space | `w` | Space | `s` | Space |

The rival starts a chew at spot 2, lane 0 in tick 243. In tick 245 my hole puts a `!` under it.

**The right answer.** It gives the chew up in tick 246, and the race goes on. NOTES.md says that it
"gives that up at its next chance to move", and README.md that it gets a chance ten times a second.
The ticket says "the rival gives up a chew when a `!` appears under it".

**What it did.** It chewed on through its chances in ticks 246, 249 and 252. In tick 255, while it
led 1 to 0, the screen said "The rival tore the strip! You won."

It's rare: the rival tore the strip in 10 of the 9,000 races with keys, and had let a chance go by
in 8 of them, at all three levels. The question that the owner answered called such a tear
"likeliest for easy", so "the next chance that it takes" may be what was meant. If so, it's NOTES.md
that's wrong.

### For the owner to decide
These break no rule.
1. **Should the rival be able to miss one crumb for a whole race?** With no key pressed, easy scores
   0 on strips 282, 790 and 796, and fair goes 117 seconds without a crumb on strip 452. Nobody
   gathers a crumb for over a minute on 146 of 1,000 strips against easy, 40 against fair and 1
   against fierce.
2. **Should the leader be able to take a blown crumb before it's ever drawn?** On strip 80 against
   fierce, with no keys, tick 2406 says "A gust blew crumb 26 your way!", and the rival has gathered
   it in that same tick. That happened in 3 of 900 races with no keys. With a player who chases
   crumbs, the ant that a gust was meant to help gathered 60% of the blown crumbs.
3. **Should the rival's lapses be the same in every race?** On every strip, easy makes no move for
   2.5 seconds from 1:41 on the clock, and for 2.6 from 1:05. A player could learn those.

On the open question in NOTES.md: the furthest gust that I measured in the 12,000 races left its
crumb 18 spots ahead.

### A gap in the checks
In a copy, I made the app play every rival as fair, whatever was chosen. All 165 tests passed, and
so did the proofs of `App.tick`, where the change was. The committed program does play the chosen
level.

## 2027-01-07, at d71d346
No new bug. The code hasn't changed since the review above, so its bug still stands.

### What I tried
- The close view and the top line in 300 races, a million frames: strips 0 to 49 at each level, with
  no keys and with random ones. Except as the paper swings over, neither ant hid a spot's `!` or
  that the rival was chewing, and the rival hid no hole, blot, shadow or number.
- A whole race of the built program in tmux. All 1,131 screens that I captured were frames of the
  same race drawn without a terminal, so sending only the changes leaves nothing stale.
- Colors: pictures of the title and a race with 256, 16 and none, and the contrast of every mark in
  three races, with xterm's colors. No mark is lost. With 16, the start line, the seam, the rival
  and the white on yellow of the messages are faint.
- A stalled terminal, with `q`, Ctrl-C, Ctrl-Z, `p`, steering, resizes and SIGTERM during the stall,
  and slow ones that take 1.2 to 50 KB a second. The race waited, and the keys counted.
- Ctrl-Z twice, with `bg`, with a resize, under a script and with no shell. Each came back paused.
- Pipes and files for input and output, which are refused, a paste, and keys in a small terminal.
- I didn't try a real ssh link, or any terminal but tmux and my own emulator.

### For the owner to decide
These break no rule.
1. **Should a rival that's held up beside the crumb go and get it?** With `--seed 811 --rival
   fierce` and no keys, it's dazed at spot 71, lane 4 from 1:26 on the clock. Crumb 11 is due at
   spot 71, lane 2, with clean paper between, and a dazed ant may change lanes. It stays put for all
   3 seconds, runs on, and gathers the crumb at 1:16. README.md says that every level "looks for the
   quickest way". With no keys, it sat two or more lanes from the crumb for a second or more on 73
   of 1,000 strips as easy, 47 as fair and 18 as fierce.
2. **Should a dazed ant be able to fall again and again?** Between two holes that lie side by side,
   the same key leads back through each time. On strip 7, chew at the start, press `s` while
   climbing out, chew again, and then hold `s`. In 3 seconds the lap went from 2 to 47. Each fall
   starts the daze and the swing afresh, so the close view is squeezed while the key is held.
3. **Should README.md's figure for a stalled link cover fewer colors?** It says about 10 seconds for
   each megabyte. I measured 10.5 with 256 colors, 14.5 with 16, and 19 with none.
4. **Does it matter how a signal leaves the terminal?** SIGTERM in a stall that lasts 8 more seconds
   leaves the game's screen up, with no cursor and no line wrap. After `kill -TSTP` and `fg`, unlike
   Ctrl-Z, the race runs on at once.
