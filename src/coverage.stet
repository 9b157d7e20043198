// Which legs are confirmed, and which still need a witness. A Coverage is about one survey, which
// is one route in one direction and one time band.
import json { Json }
import sql { Row }
import ./access { Coordinator }
import ./alignment { Stretch }

pub data Witness { leg: Int, volunteer_id: Int }
pub Witness is Row

// The witnesses are private, so that listing who rode takes a coordinator.
pub type Coverage { pub readonly leg_count: Size, witnesses: List<Witness> }

pub fn Coverage.new(leg_count: Size, take witnesses: List<Witness>) -> Coverage {
  claim result.leg_count == leg_count and result.witnesses == old witnesses

  Coverage { leg_count, witnesses }
}

pub fn Coverage.witnesses_of(self, _: Coordinator, leg: Int) -> List<Int> {
  @witnesses.filter(witness => witness.leg == leg).map(witness => witness.volunteer_id)
}

spec fn has_two_volunteers(witnesses: [Witness], leg: Int) -> Bool {
  any first in witnesses {
    any second in witnesses {
      first.leg == leg and second.leg == leg and first.volunteer_id != second.volunteer_id
    }
  }
}

pub fn Coverage.is_confirmed(self, leg: Int) -> Bool {
  claim result == has_two_volunteers(@witnesses, leg)

  first = @witnesses.first_where(witness => witness.leg == leg) else return false
  @witnesses.any(other => other.leg == leg and other.volunteer_id != first.volunteer_id)
}

// However often one volunteer reports a leg, that doesn't confirm it.
pub proof fn nobody_confirms_alone(coverage: Coverage, leg: Int, volunteer_id: Int) {
  require every witness in coverage.witnesses {
    if witness.leg == leg { witness.volunteer_id == volunteer_id }
  }

  claim not coverage.is_confirmed(leg)
}

pub type LegStatus = unreported | needs_second_witness | confirmed
pub LegStatus is Json

pub fn Coverage.status(self, leg: Int) -> LegStatus {
  claim (result == :confirmed) == has_two_volunteers(@witnesses, leg)
  claim (result == :unreported) == every witness in @witnesses { witness.leg != leg }

  if @is_confirmed(leg) { return :confirmed }
  if @witnesses.any(witness => witness.leg == leg) { :needs_second_witness } else { :unreported }
}

// Whether this volunteer's report would bring the leg closer to being confirmed.
pub fn Coverage.needs(self, leg: Int, volunteer_id: Int) -> Bool {
  claim result
    == (not has_two_volunteers(@witnesses, leg)
      and not @witnesses.has(Witness { leg, volunteer_id }))

  not @is_confirmed(leg) and not @witnesses.has(Witness { leg, volunteer_id })
}

// Whether there's any point in sending this volunteer along the stretch.
pub fn Coverage.needs_any(self, stretch: Stretch, volunteer_id: Int) -> Bool {
  claim result == any leg in stretch.start..stretch.end { @needs(leg, volunteer_id) }

  for leg in stretch.start..stretch.end {
    if @needs(leg, volunteer_id) { return true }
  }

  false
}

// Returns the legs that a trip is credited with, out of those that it reports.
pub fn Coverage.credits(self, reported: [Int], volunteer_id: Int) -> List<Int> {
  claim every leg in result { reported.has(leg) and @needs(leg, volunteer_id) }
  claim every leg in reported {
    if @needs(leg, volunteer_id) { result.has(leg) }
  }

  reported.filter(leg => @needs(leg, volunteer_id))
}

// Returns each run of unconfirmed legs, in the order of the route.
pub fn Coverage.unconfirmed_stretches(self) -> List<Stretch> {
  // No leg that needs a witness is left out, and no other is listed.
  claim every leg in 0..@leg_count {
    result.any(stretch => stretch.has_leg(leg)) == not has_two_volunteers(@witnesses, leg)
  }

  // They're on the route and in its order, with a confirmed leg between each and the next.
  claim every stretch in result { stretch.end <= @leg_count }
  claim every at in 1..result.size { result[at - 1].end < result[at].start }

  gaps_in(List.filled_by(@leg_count, leg => @is_confirmed(leg)))
}

// This isn't told who rode, so where it cuts the route can't give that away.
fn gaps_in(is_confirmed: [Bool]) -> List<Stretch> {
  claim every leg in 0..is_confirmed.size {
    result.any(stretch => stretch.has_leg(leg)) == not is_confirmed[leg]
  }

  claim every stretch in result { stretch.end <= is_confirmed.size }
  claim every at in 1..result.size { result[at - 1].end < result[at].start }

  var stretches = List<Stretch>(), start = 0
  for leg in 0..is_confirmed.size {
    invariant 0 <= start <= leg
    invariant every stretch in stretches { stretch.end < start }
    invariant every done in start..leg { not is_confirmed[done] }
    invariant every done in 0..start {
      stretches.any(stretch => stretch.has_leg(done)) == not is_confirmed[done]
    }

    if not is_confirmed[leg] { continue }
    if start < leg { stretches.push(Stretch { start, end: leg }) }
    start = leg + 1
  }

  if start < is_confirmed.size { stretches.push(Stretch { start, end: is_confirmed.size }) }
  stretches
}

// The same reports were made in both, and this volunteer made the same ones. But the other riders
// may have been anybody.
pub spec fn differ_only_in_other_riders(a: Coverage, b: Coverage, volunteer_id: Int) -> Bool {
  a.leg_count == b.leg_count
    and a.witnesses.size == b.witnesses.size
    and every i, one in a.witnesses {
      one.leg == b.witnesses[i].leg
        and (one.volunteer_id == volunteer_id) == (b.witnesses[i].volunteer_id == volunteer_id)
        and every j, other in a.witnesses {
          if one.leg == other.leg {
            (one.volunteer_id == other.volunteer_id)
              == (b.witnesses[i].volunteer_id == b.witnesses[j].volunteer_id)
          }
        }
    }
}

pub proof fn other_riders_change_nothing(a: Coverage, b: Coverage, volunteer_id: Int) {
  require differ_only_in_other_riders(a, b, volunteer_id)
  claim every leg: Int { a.status(leg) == b.status(leg) }
  claim every leg: Int { a.needs(leg, volunteer_id) == b.needs(leg, volunteer_id) }
  claim a.unconfirmed_stretches() == b.unconfirmed_stretches()
}
