// The numbered crumbs, and where each new one goes.
import random { Rng }
import ./strip { Strip }
import ./track { Spot, paper_length, route_length }

const crumbs_in_view = 3

// A crumb, or its shadow, is this far past the one before it.
const min_gap = 7
const max_gap = 20
const chance_of_the_back = 0.65

// A gust sets a crumb down at least this far ahead of an ant.
const gust_gap = 8

// `crumbs` is in the order of gathering, so the first is the one that's due.
pub type Trail {
  pub readonly crumbs: [Spot; crumbs_in_view],
  pub readonly gathered: Size,
  pub readonly ticks_due: Size = 0,  // how long the first crumb has been due
  rng: Rng,
}
  claim @crumbs[0] != @crumbs[1] and @crumbs[0] != @crumbs[2] and @crumbs[1] != @crumbs[2]

pub fn Trail.new(take rng: Rng, strip: Strip, start: Spot) -> Trail {
  claim result.is_on_paper(strip) and result.due() != start and result.gathered == 0
  claim result.is_off_ink(strip) and result.ticks_due == 0

  first = choose_spot(edit rng, strip, start, [start])
  second = choose_spot(edit rng, strip, first, [first])
  third = choose_spot(edit rng, strip, second, [first, second])
  Trail { crumbs: [first, second, third], gathered: 0, rng }
}

pub spec fn Trail.is_on_paper(self, strip: Strip) -> Bool {
  every crumb in @crumbs { not strip.has_hole(crumb) }
}

pub spec fn Trail.is_off_ink(self, strip: Strip) -> Bool {
  every crumb in @crumbs { not strip.has_ink(crumb) }
}

spec fn is_free(spot: Spot, strip: Strip, taken: [Spot]) -> Bool {
  not strip.has_hole(spot) and not strip.has_ink(spot) and not taken.has(spot)
}

// `crumb` is 7 to 20 spots past `previous`, on either face.
spec fn follows(crumb: Spot, previous: Spot) -> Bool {
  7 <= previous.distance_to(crumb) <= 20 or 7 <= previous.ahead(36).distance_to(crumb) <= 20
}

// The crumb that's due could lie at this spot, and not be under `other_ant`.
spec fn Trail.has_room_at(self, spot: Spot, other_ant: Spot, strip: Strip) -> Bool {
  not (strip.has_hole(spot) or strip.has_ink(spot))
    and not (spot == @crumbs[1] or spot == @crumbs[2] or spot == other_ant)
}

pub spec fn Trail.has_room_ahead_of(self, ant: Spot, other_ant: Spot, strip: Strip) -> Bool {
  any gap in 8..72 { @has_room_at(ant.ahead(gap), other_ant, strip) }
}

// The crumb that's due is in this ant's lane, on the first spot with room that's 8 or more ahead.
pub spec fn Trail.is_blown_to(self, ant: Spot, other_ant: Spot, strip: Strip) -> Bool {
  gap = ant.distance_to(@due())
  @due().lane == ant.lane
    and gap >= 8
    and @has_room_at(@due(), other_ant, strip)
    and every nearer in 8..gap { not @has_room_at(ant.ahead(nearer), other_ant, strip) }
}

pub spec fn Trail.is_a_tick_older_than(self, before: Trail) -> Bool {
  identical(self, Trail { ..before, ticks_due: @ticks_due }) and @ticks_due == before.ticks_due + 1
}

pub fn Trail.tick(edit self) {
  claim @is_a_tick_older_than(old self)

  @ticks_due += 1
}

pub fn Trail.due(self) -> Spot { @crumbs[0] }

// The first crumb of the race is number 1.
pub fn Trail.due_number(self) -> Int { @gathered + 1 }

// Returns the number that's shown on the crumb at this spot.
pub fn Trail.number_at(self, spot: Spot) -> Int? {
  claim (result is not none) == @crumbs.has(spot)
  claim every at in 0..crumbs_in_view {
    if @crumbs[at] == spot { result == @gathered + 1 + at }
  }

  @due_number() + try @crumbs.find(spot)
}

// Gathers the crumb at this spot if it's the one that's due, and lays another at the end.
pub fn Trail.gather_at(edit self, spot: Spot, strip: Strip) {
  claim if spot == (old self).due() {
    @gathered == old @gathered + 1
      and @ticks_due == 0
      and @crumbs[0] == (old @crumbs)[1]
      and @crumbs[1] == (old @crumbs)[2]
      and is_free(@crumbs[2], strip, old @crumbs)
      and follows(@crumbs[2], (old @crumbs)[2])
  } else {
    identical(self, old self)
  }

  if spot != @due() { return }
  newest = choose_spot(edit @rng, strip, @crumbs[2], @crumbs)
  @crumbs = [@crumbs[1], @crumbs[2], newest]
  @gathered += 1
  @ticks_due = 0
}

// Moves any crumb that a new hole has opened under. It keeps its place in the order.
pub fn Trail.move_off_holes(edit self, strip: Strip) {
  claim @is_on_paper(strip) and @gathered == old @gathered and @ticks_due == old @ticks_due
  claim if (old self).is_off_ink(strip) { @is_off_ink(strip) }
  claim every at in 0..crumbs_in_view {
    strip.has_hole((old @crumbs)[at]) or @crumbs[at] == (old @crumbs)[at]
  }

  for at in 0..crumbs_in_view {
    if strip.has_hole(@crumbs[at]) {
      @crumbs[at] = choose_spot(edit @rng, strip, @crumbs[at], @crumbs)
    }
  }
}

// Moves the crumb that's due to the first clean paper that's far enough ahead of `ant`, in its
// lane. Returns false if the lane has none, which takes a line of holes nearly all round the strip.
pub fn Trail.blow_to(edit self, ant: Spot, other_ant: Spot, strip: Strip) -> Bool {
  claim result == @has_room_ahead_of(ant, other_ant, strip)
  claim if result { @is_blown_to(ant, other_ant, strip) } else { identical(self, old self) }

  // No other crumb moves, none is gathered, and later ones are laid by the same dice.
  claim @crumbs[1] == (old @crumbs)[1] and @crumbs[2] == (old @crumbs)[2]
  claim @gathered == old @gathered and @ticks_due == old @ticks_due and identical(@rng, old @rng)

  for distance in gust_gap..route_length {
    spot = ant.ahead(distance)
    if is_clean(spot, strip, [@crumbs[1], @crumbs[2], other_ant]) {
      @crumbs[0] = spot
      return true
    }
  }

  false
}

fn is_clean(spot: Spot, strip: Strip, taken: [Spot]) -> Bool {
  not strip.has_hole(spot) and not strip.has_ink(spot) and not taken.has(spot)
}

// Chooses clean paper a short way past `previous`, on either face.
fn choose_spot(edit rng: Rng, strip: Strip, previous: Spot, taken: [Spot]) -> Spot {
  claim is_free(result, strip, taken) and follows(result, previous)

  clean = track.all_spots.filter(spot => is_clean(spot, strip, taken))
  from = if rng.chance(chance_of_the_back) { previous.ahead(paper_length) } else { previous }
  near = clean.filter(spot => min_gap <= from.distance_to(spot) <= max_gap)

  // A race's holes cut right across at most one of those 14 places, since that ends it. Ink is at 5
  // at most, and `taken` at 3.
  rng.choice(near) else panic("there's clean paper a short way past any spot")
}
