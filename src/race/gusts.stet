// Gusts, which blow the crumb that's due to the ant that's left behind.
part of race

// An ant brings a gust by gathering this many crumbs in a row.
const streak_for_gust = 3
const gust_news_ticks = 2 * ticks_per_second

// The crumbs that one ant has gathered in a row, since the last gust.
data Streak { racer: Racer, crumbs: Size }

// The crumb with this number was blown to that ant, `age` ticks ago.
pub data Gust { crumb: Int, to: Racer, age: Size = 0 }

type Gusts { streak: Streak? = none, latest: Gust? = none }

fn Gusts.tick(edit self) {
  if edit @latest is some(gust) { gust.age += 1 }
}

// Adds a crumb to this ant's streak, which ends any that the other had.
fn Gusts.count_crumb(edit self, racer: Racer) {
  earlier = if @streak is some(run) and run.racer == racer { run.crumbs } else { 0 }
  @streak = Streak { racer, crumbs: earlier + 1 }
}

// If the ant at `gatherer` has completed a streak, blows the crumb that's due to the ant at
// `other`. The streak starts again even if there's no such ant, or no room in its lane.
fn Gusts.blow_if_due(edit self, edit trail: Trail, strip: Strip, gatherer: Spot, other: Spot?) {
  run = copy @streak else return
  if run.crumbs != streak_for_gust { return }
  @streak = none
  if other is some(spot) and trail.blow_to(spot, gatherer, strip) {
    @latest = Gust { crumb: trail.due_number(), to: run.racer.other }
  }
}

// Returns the latest gust, for 2 seconds of the race's clock.
pub fn Race.recent_gust(self) -> Gust? {
  claim if result is not none { result == @gusts.latest }
  claim (result is not none) == (@gusts.latest is some(gust) and gust.age < 60)

  gust = try @gusts.latest
  if gust.age < gust_news_ticks { gust } else { none }
}
