// A sitting at the game: the title, then one race after another.
import ./ant { Direction }
import ./race { Race, after_chewing, after_steering, after_tick, ticks_per_second }

// The last moment of a race stays on the screen for this long, to show what ended it.
const finish_ticks = 2 * ticks_per_second

pub type Scene = title | racing | paused | finish | results

pub type App {
  pub readonly scene: Scene = :title,
  pub readonly scene_ticks: Size = 0,  // since the scene began
  pub readonly seed: u64,
  pub readonly race: Race,
  pub readonly earlier_best: Size? = none,  // the most crumbs in a race before this one
}
  // A race that's over is never played on, and only one that's over has results.
  claim (@scene is :finish | :results) == @race.is_over()

  // A race only changes while it's being played, and is only replaced from its results.
  claim every method {
    if old @scene is :racing {
      @seed == old @seed
        and @earlier_best == old @earlier_best
        and @race.ticks_left <= (old @race).ticks_left
    } else {
      keeps_race(old self, self) or starts_again(old self, self, @seed)
    }
  }

  // No score is ever forgotten for a lower one.
  claim every method { @best() >= (old self).best() }

spec fn App.best(self) -> Int {
  if @earlier_best is some(best) and best > @race.trail.gathered {
    best
  } else {
    @race.trail.gathered
  }
}

spec fn keeps_race(before: App, after: App) -> Bool {
  identical(after, App { ..before, scene: after.scene, scene_ticks: after.scene_ticks })
}

// A fresh race has begun on the strip with this number, and the last one counts toward the best.
spec fn starts_again(before: App, after: App, seed: u64) -> Bool {
  before.scene is :results
    and after.scene is :racing
    and after.seed == seed
    and identical(after.race, Race.new(seed))
    and after.earlier_best is some(best)
    and best == before.best()
}

pub fn App.new(seed: u64) -> App {
  claim result.scene is :title and result.earlier_best is none
  claim result.seed == seed and identical(result.race, Race.new(seed))

  App { seed, race: Race.new(seed) }
}

pub fn App.tick(edit self) {
  claim if old @scene is :racing {
    identical(@race, after_tick(old @race))
  } else {
    keeps_race(old self, self)
  }

  // Time alone only leads from the end of a race to its results, 2 seconds later.
  claim @scene == match old @scene {
    :racing => if @race.is_over() { Scene.finish } else { Scene.racing }
    :finish => if old @scene_ticks + 1 >= 60 { Scene.results } else { Scene.finish }
    :title | :paused | :results => old @scene
  }

  claim @scene_ticks == if @scene == old @scene { old @scene_ticks + 1 } else { 0 }

  @scene_ticks += 1
  match @scene {
    :racing => {
      @race.tick()

      // This can't call `go_to`, since the scene doesn't fit the race until it's done.
      if @race.is_over() { (@scene, @scene_ticks) = (:finish, 0) }
    }
    :finish => if @scene_ticks >= finish_ticks { @go_to(:results) }
    :title | :paused | :results => {}
  }
}

pub fn App.steer(edit self, direction: Direction) {
  claim @scene == old @scene
  claim if @scene is :racing { identical(@race, after_steering(old @race, direction)) }

  if @scene is :racing { @race.steer(direction) }
}

pub fn App.chew(edit self) {
  claim @scene == old @scene
  claim if @scene is :racing { identical(@race, after_chewing(old @race)) }

  if @scene is :racing { @race.chew() }
}

pub fn App.pause(edit self) {
  claim keeps_race(old self, self)
  claim @scene == if old @scene is :racing { Scene.paused } else { old @scene }

  if @scene is :racing { @go_to(:paused) }
}

// Starts the first race, or carries on with one that's paused.
pub fn App.play(edit self) {
  claim keeps_race(old self, self)
  claim @scene == if old @scene is :title | :paused { Scene.racing } else { old @scene }

  if @scene is :title | :paused { @go_to(:racing) }
}

pub fn App.race_same_strip(edit self) {
  claim if old @scene is :results {
    starts_again(old self, self, old @seed)
  } else {
    identical(self, old self)
  }

  @race_again(@seed)
}

pub fn App.race_next_strip(edit self) {
  claim if old @scene is :results {
    starts_again(old self, self, old @seed +% 1)
  } else {
    identical(self, old self)
  }

  @race_again(@seed +% 1)
}

fn App.race_again(edit self, seed: u64) {
  if @scene is not :results { return }
  earlier_best = max(@earlier_best else 0, @race.trail.gathered)
  self = App { scene: :racing, seed, race: Race.new(seed), earlier_best }
}

fn App.go_to(edit self, scene: Scene) {
  proved require (scene is :finish | :results) == @race.is_over()

  @scene = scene
  @scene_ticks = 0
}
