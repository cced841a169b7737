// The rules of one race, which moves on a tick at a time and knows nothing about the screen.
import ./track { Lane, Spot }

pub const ticks_per_second = 30

// A running ant takes one step in each tick.
pub const steps_per_spot = 5
pub const middle_step = steps_per_spot / 2

pub const start = Spot { along: 0, lane: track.lane_count / 2 }

pub type Step = Int where 0 <= it < steps_per_spot

pub table Direction | lanes: Int {
  left              | -1
  right             | 1
}

pub type Race {
  pub readonly ant: Spot = start,
  pub readonly step: Step = middle_step,  // how far across its spot the ant is
  pub readonly distance: Size = 0,        // in spots, from the start
}

pub fn Race.new() -> Race { Race {} }

pub fn Race.lap(self) -> Int { @distance / track.route_length + 1 }

pub fn Race.tick(edit self) { @run() }

pub fn Race.steer(edit self, direction: Direction) {
  lane = Lane.of(@ant.lane + direction.lanes) else return
  @ant = Spot { ..@ant, lane }
}

fn Race.run(edit self) {
  @step = (@step + 1) % steps_per_spot
  if @step == 0 {
    @distance += 1
    @ant = @ant.ahead(1)
  }
}
