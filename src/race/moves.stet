// What one ant's move does to the crumbs, the paper and the other ant.
part of race

// Both ants during a move, so that its rules needn't ask whose they are. `racer` is the mover's.
type Ants { racer: Racer, mover: Ant, other: Ant? }

// Puts `mover` in its ant's place, after any move but the last tick of a chew.
fn Race.finish_move(edit self, racer: Racer, take mover: Ant) {
  proved require not @is_over() and @ant_of(racer)?.crumbs == mover.crumbs
  proved require if mover.activity is :chewing { not @strip.has_hole(mover.spot) }
  claim gathers_in_order(old self, self, racer)
  claim follows_gusts(old self, self, racer) and follows_ticks_due(old self, self)
  claim @ending is none

  var ants = Ants { racer, mover, other: @ant_of(racer.other) }
  has_gathered = ants.mover.gather(edit @trail, @strip)
  if has_gathered { ants.offer_next_crumb(edit @trail, edit @gusts, @strip) }
  (@ant, @rival) = ants.as_player_and_rival()
}

// Takes the last tick of this ant's chew, which opens a hole and drops it through.
fn Race.finish_chew(edit self, racer: Racer, take chewer: Ant) {
  proved require not @is_over() and @ant_of(racer) == chewer and chewer.is_nearly_through()
  claim gathers_in_order(old self, self, racer)
  claim follows_gusts(old self, self, racer) and follows_ticks_due(old self, self)
  claim @ending
    == if (old @strip).is_weak_at((old chewer).spot) { some(Ending.torn(racer)) } else { none }

  hole = copy chewer.spot
  var ants = Ants { racer, mover: chewer, other: @ant_of(racer.other) }
  ants.mover.tick(@strip, @ticks_left)
  if edit ants.other is some(ant) and ant.is_on_paper_of(hole) { ant.fall(@ticks_left) }

  @strip.punch(hole)
  @weak_spots = @strip.weak_spots()
  if @strip.is_torn() { @ending = :torn(racer) }

  // An ant that chews up under the crumb that's due gets it before it can roll away.
  has_gathered = ants.mover.gather(edit @trail, @strip)
  @trail.move_off_holes(@strip)
  if has_gathered { ants.offer_next_crumb(edit @trail, edit @gusts, @strip) }
  (@ant, @rival) = ants.as_player_and_rival()
}

// The mover has just gathered a crumb, so the next is due. The other ant gets that one at once if
// it's on it, and may otherwise have it blown its way.
fn Ants.offer_next_crumb(edit self, edit trail: Trail, edit gusts: Gusts, strip: Strip) {
  gusts.count_crumb(@racer)
  if edit @other is some(ant) and ant.gather(edit trail, strip) { gusts.count_crumb(@racer.other) }
  gusts.blow_if_due(edit trail, strip, @mover.spot, @other?.spot)
}

fn Ants.as_player_and_rival(self) -> (Ant, Ant?) {
  match @racer {
    :player => (@mover, @other)
    :rival => (@other else panic("the player always has an ant"), @mover)
  }
}
