// A sitting at the game: the title, then one race after another.
import ./race { Direction, Race, ticks_per_second }

// The last moment of a race stays on the screen for this long, to show what ended it.
const finish_ticks = 2 * ticks_per_second

pub type Scene = title | racing | paused | finish | results

pub type App {
  pub readonly scene: Scene = :title,
  pub readonly scene_ticks: Size = 0,  // since the scene began
  pub readonly seed: u64,
  pub readonly race: Race,
  pub readonly earlier_best: Size? = none,  // the most crumbs in a race before this one
}

pub fn App.new(seed: u64) -> App { App { seed, race: Race.new(seed) } }

pub fn App.tick(edit self) {
  @scene_ticks += 1
  match @scene {
    :racing => {
      @race.tick()
      if @race.is_over() { @go_to(:finish) }
    }
    :finish => if @scene_ticks >= finish_ticks { @go_to(:results) }
    :title | :paused | :results => {}
  }
}

pub fn App.steer(edit self, direction: Direction) {
  if @scene is :racing { @race.steer(direction) }
}

pub fn App.chew(edit self) {
  if @scene is :racing { @race.chew() }
}

pub fn App.pause(edit self) {
  if @scene is :racing { @go_to(:paused) }
}

// Starts the first race, or carries on with one that's paused.
pub fn App.play(edit self) {
  if @scene is :title | :paused { @go_to(:racing) }
}

pub fn App.race_same_strip(edit self) { @race_again(@seed) }

pub fn App.race_next_strip(edit self) { @race_again(@seed +% 1) }

fn App.race_again(edit self, seed: u64) {
  if @scene is not :results { return }
  @earlier_best = max(@earlier_best else 0, @race.trail.gathered)
  @seed = seed
  @race = Race.new(seed)
  @go_to(:racing)
}

fn App.go_to(edit self, scene: Scene) {
  @scene = scene
  @scene_ticks = 0
}
