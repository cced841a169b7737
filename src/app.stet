// A sitting at the game: the title, then one race after another.
import ./ant { Direction }
import ./race { Race, Verdict, after_chewing, after_steering, after_tick, ticks_per_second }
import ./rival { Level, after_playing, is_chewing_on_warning, moves_legally }

// The last moment of a race stays on the screen for this long, to show what ended it.
const finish_ticks = 2 * ticks_per_second

pub type Scene = title | racing | paused | finish | results

pub type App {
  pub readonly scene: Scene = :title,
  pub readonly scene_ticks: Size = 0,  // since the scene began
  pub readonly seed: u64,
  pub readonly race: Race,
  pub readonly level: Level? = none,        // of the rival in `race`
  pub readonly next_level: Level?,          // as chosen for the next race
  pub readonly earlier_best: Size? = none,  // the most crumbs in a solo race before this one
  verdicts: List<(Level, Verdict)> = [],    // of each race against a rival that has ended
}
  claim (@level is none) == (@race.rival is none)

  // A race that's over is never played on, and only one that's over has results.
  claim (@scene is :finish | :results) == @race.is_over()

  // A `!` under the rival's chew never outlasts a chance to move, which comes on every third tick.
  claim @race.ticks_left % 3 != 0 or not is_chewing_on_warning(@race)

  // A race only changes while it's being played, and is only replaced from the title or its
  // results.
  claim every method {
    if old @scene is :racing {
      @seed == old @seed
        and @level == old @level
        and @next_level == old @next_level
        and @earlier_best == old @earlier_best
        and @race.ticks_left <= (old @race).ticks_left
    } else {
      keeps_race(old self, self) or starts_again(old self, self, @seed)
    }
  }

  // The race behind the title is only for show.
  claim if @scene is :title { @race.trail.gathered == 0 }

  // Only `choose_next_level` changes the choice of rival.
  claim every method except [choose_next_level] { @next_level == old @next_level }

  // Each race against a rival goes on the record once, as it ends, and stays there.
  claim every method {
    has_ended = old @scene is :racing and @race.is_over()
    if has_ended and @level is some(level) and @race.verdict() is some(verdict) {
      @verdicts == old @verdicts + [(level, verdict)]
    } else {
      @verdicts == old @verdicts
    }
  }

  // No solo score is ever forgotten for a lower one.
  claim every method { @best() >= (old self).best() }

spec fn App.best(self) -> Int {
  max(@earlier_best else 0, if @level is none { @race.ant.crumbs } else { 0 })
}

spec fn keeps_race(before: App, after: App) -> Bool {
  identical(after, App {
    ..before,
    scene: after.scene,
    scene_ticks: after.scene_ticks,
    next_level: after.next_level,
  })
}

// A fresh race has begun on the strip with this number, against the rival that was chosen. The last
// one counts toward the best just if it was a solo race.
spec fn starts_again(before: App, after: App, seed: u64) -> Bool {
  before.scene is :title | :results
    and after.scene is :racing
    and after.seed == seed
    and after.level == before.next_level
    and identical(after.race, Race.new(seed, before.next_level is not none))
    and if before.scene is :results and before.level is none {
      after.earlier_best is some(best) and best == before.best()
    } else {
      after.earlier_best == before.earlier_best
    }
}

pub fn App.new(seed: u64, next_level: Level? = none) -> App {
  claim result.scene is :title and result.earlier_best is none and result.next_level == next_level
  claim result.verdicts.is_empty()
  claim result.seed == seed and identical(result.race, Race.new(seed))

  App { seed, race: Race.new(seed), next_level }
}

// Returns how many races against this level have gone this way, including one that has just ended.
pub fn App.times(self, verdict: Verdict, level: Level) -> Int {
  @verdicts.count(entry => entry == (level, verdict))
}

pub fn App.tick(edit self) {
  claim if old @scene is :racing {
    moves_legally(after_tick(old @race), @race)
  } else {
    keeps_race(old self, self)
  }

  // The rival plays at the level that the race was started at, and goes on the record under.
  claim if old @scene is :racing and @level is some(level) {
    identical(@race, after_playing(after_tick(old @race), level))
  }

  // Time alone only leads from the end of a race to its results, 2 seconds later.
  claim @scene == match old @scene {
    :racing => if @race.is_over() { Scene.finish } else { Scene.racing }
    :finish => if old @scene_ticks + 1 >= 60 { Scene.results } else { Scene.finish }
    :title | :paused | :results => old @scene
  }

  claim @scene_ticks == if @scene == old @scene { old @scene_ticks + 1 } else { 0 }

  @scene_ticks += 1
  match @scene {
    :racing => {
      @race.tick()
      if @level is some(level) {
        rival.play(edit @race, level)
        if @race.verdict() is some(verdict) { @verdicts.push((level, verdict)) }
      }

      // This can't call `go_to`, since the scene doesn't fit the race until it's done.
      if @race.is_over() { (@scene, @scene_ticks) = (:finish, 0) }
    }
    :finish => if @scene_ticks >= finish_ticks { @go_to(:results) }
    :title | :paused | :results => {}
  }
}

pub fn App.steer(edit self, direction: Direction) {
  claim @scene == old @scene
  claim if @scene is :racing { identical(@race, after_steering(old @race, direction)) }

  if @scene is :racing { @race.steer(direction) }
}

pub fn App.chew(edit self) {
  claim @scene == old @scene
  claim if @scene is :racing { identical(@race, after_chewing(old @race)) }

  if @scene is :racing { @race.chew() }
}

pub fn App.pause(edit self) {
  claim keeps_race(old self, self)
  claim @scene == if old @scene is :racing { Scene.paused } else { old @scene }

  if @scene is :racing { @go_to(:paused) }
}

// Starts the first race, or carries on with one that's paused.
pub fn App.play(edit self) {
  claim if old @scene is :title {
    starts_again(old self, self, old @seed)
  } else {
    keeps_race(old self, self)
  }

  claim @scene == if old @scene is :title | :paused { Scene.racing } else { old @scene }

  if @scene is :title { @start_race(@seed) }
  if @scene is :paused { @go_to(:racing) }
}

// Steps round the rivals, at the title or the results.
pub fn App.choose_next_level(edit self) {
  claim identical(self, App { ..old self, next_level: @next_level })
  claim (@next_level != old @next_level) == (@scene is :title | :results)

  if @scene is not :title | :results { return }
  @next_level = match @next_level {
    none => :easy
    some(:easy) => :fair
    some(:fair) => :fierce
    some(:fierce) => none
  }
}

pub fn App.race_same_strip(edit self) {
  claim if old @scene is :results {
    starts_again(old self, self, old @seed)
  } else {
    identical(self, old self)
  }

  if @scene is :results { @start_race(@seed) }
}

pub fn App.race_next_strip(edit self) {
  claim if old @scene is :results {
    starts_again(old self, self, old @seed +% 1)
  } else {
    identical(self, old self)
  }

  if @scene is :results { @start_race(@seed +% 1) }
}

fn App.start_race(edit self, seed: u64) {
  proved require @scene is :title | :results

  if @scene is :results and @level is none {
    @earlier_best = max(@earlier_best else 0, @race.ant.crumbs)
  }

  race = Race.new(seed, has_rival: @next_level is not none)
  self = App { ..self, scene: :racing, scene_ticks: 0, seed, race, level: @next_level }
}

fn App.go_to(edit self, scene: Scene) {
  proved require scene is not :title and (scene is :finish | :results) == @race.is_over()

  @scene = scene
  @scene_ticks = 0
}
