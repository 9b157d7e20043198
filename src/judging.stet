// Judges a trip against one survey: whether its stops fit, its legs, its verdict and whether it's
// late. The claims take what they're given on trust. placing.stet finds the survey and matches the
// stops' names, and submitting.stet has the other reasons to refuse a trip.
import ./alignment {
  Misfit, Stretch, covers_leg, ends_before_it_begins, fits, has_no_repeats, lists_leg, rides_leg,
}
import ./bands { Band }
import ./coverage { Coverage }
import ./fares { Promise, Verdict }
import ./names

// A new trip. `band` is the one in which its rider boarded. `listed` has the keys of its stops, as
// the route's latest version reads them.
pub data Submission { rider_id: Int, band: Band, listed: List<Text>, ended_at: Moment }

// The rider's pending assignment. `expected` has the keys of the stops that it was made with, and
// `listed` those of the trip's stops, matched to them.
pub data Assigned { promise: Promise, expected: List<Text>, listed: List<Text> }

// How the trip's survey stands. `expected` has the keys of the latest version's stops, and
// `is_order_open` says whether an order counts as open for this trip.
pub data Standing {
  band: Band,
  expected: List<Text>,
  coverage: Coverage,
  assigned: Assigned?,
  is_order_open: Bool,
}

// The stretches and the struck legs go by the stops of any assignment. The rest go by the latest.
pub data Judgment {
  covered: Stretch?,
  ridden: Stretch?,
  reported_legs: List<Int>,
  credited_legs: List<Int>,
  struck_legs: List<Int>,
  verdict: Verdict,
}

spec fn strikes_off(trip: Submission, standing: Standing, leg: Int) -> Bool {
  standing.assigned is some(assigned)
    and assigned.promise.made_at <= trip.ended_at
    and assigned.promise.legs_left.has(leg)
    and rides_leg(assigned.expected, assigned.listed, leg)
}

spec fn meets_promise(trip: Submission, standing: Standing) -> Bool {
  standing.assigned is some(assigned)
    and assigned.promise.made_at <= trip.ended_at
    and any leg in assigned.promise.legs_left {
      rides_leg(assigned.expected, assigned.listed, leg)
        or (assigned.promise.has_spare_ride and covers_leg(assigned.expected, assigned.listed, leg))
    }
}

spec fn earns_credit(trip: Submission, standing: Standing, leg: Int) -> Bool {
  trip.band == standing.band
    and lists_leg(standing.expected, trip.listed, leg)
    and standing.coverage.needs(leg, trip.rider_id)
}

spec fn has_stretches_of(judged: Judgment, expected: [Text], listed: [Text]) -> Bool {
  every leg: Int {
    (judged.covered is some(covered) and covered.has_leg(leg)) == covers_leg(expected, listed, leg)
      and (judged.ridden is some(ridden) and ridden.has_leg(leg))
        == rides_leg(expected, listed, leg)
  }
}

pub fn judge(trip: Submission, standing: Standing) -> Judgment {
  claim if succeeds {
    every leg: Int {
      result.reported_legs.has(leg) == lists_leg(standing.expected, trip.listed, leg)
        and result.credited_legs.has(leg) == earns_credit(trip, standing, leg)
        and result.struck_legs.has(leg) == strikes_off(trip, standing, leg)
    }
  }

  claim if succeeds {
    if standing.assigned is some(assigned) {
      has_stretches_of(result, assigned.expected, assigned.listed)
    } else {
      has_stretches_of(result, standing.expected, trip.listed)
    }
  }

  claim if succeeds {
    (result.verdict == :assigned) == meets_promise(trip, standing)
  }

  claim if succeeds {
    result.verdict.is_repaid
      == (meets_promise(trip, standing)
        or (standing.is_order_open and not result.credited_legs.is_empty()))
  }

  // No leg is struck off unpaid, and an assignment repays no ride without losing a leg or its
  // spare.
  claim if succeeds and not result.struck_legs.is_empty() { result.verdict.is_repaid }
  claim if succeeds and result.verdict == :assigned and result.struck_legs.is_empty() {
    standing.assigned is some(assigned) and assigned.promise.has_spare_ride
  }

  // No leg gets a witness who boarded in another band.
  claim if succeeds and trip.band != standing.band { result.credited_legs.is_empty() }

  // A trip may fit either list of stops. If it fits neither, the latest says why.
  claim succeeds
    == (fits(standing.expected, trip.listed)
      or (standing.assigned is some(assigned) and fits(assigned.expected, assigned.listed)))
  claim if fails {
    (fails Misfit.wrong_direction) == ends_before_it_begins(standing.expected, trip.listed)
  }

  if alignment.misfit(standing.expected, trip.listed) is some(misfit) {
    assigned = standing.assigned else fail misfit
    if alignment.misfit(assigned.expected, assigned.listed) is not none { fail misfit }
  }

  (covered, ridden) = if standing.assigned is some(assigned) {
    stretches(assigned.expected, assigned.listed)
  } else {
    stretches(standing.expected, trip.listed)
  }

  reported_legs = alignment.reported_legs(standing.expected, trip.listed)

  // A leg's two witnesses have to be of one band, so a late trip can't be either.
  credited_legs: List<Int> = if trip.band == standing.band {
    standing.coverage.credits(reported_legs, trip.rider_id)
  } else {
    []
  }

  ride = fares.Ride { covered, ridden, ended_at: trip.ended_at, credited_legs: copy credited_legs }

  promise = standing.assigned.map(assigned => copy assigned.promise)
  struck_legs = fares.struck_legs(ride, promise)
  verdict = fares.verdict(ride, promise, standing.is_order_open)
  Judgment { covered, ridden, reported_legs, credited_legs, struck_legs, verdict }
}

fn stretches(expected: [Text], listed: [Text]) -> (Stretch?, Stretch?) {
  (alignment.covered_stretch(expected, listed), alignment.ridden_stretch(expected, listed))
}

spec fn is_promised_ride(trip: Submission, standing: Standing) -> Bool {
  meets_promise(trip, standing)
    and standing.assigned is some(assigned)
    and if names.has_repeats(trip.listed) {
      fits(assigned.expected, assigned.listed) and not names.has_repeats(assigned.listed)
    } else {
      fits(assigned.expected, assigned.listed) or fits(standing.expected, trip.listed)
    }
}

// Whether the trip is accepted as its assignment's ride. It may name a stop twice, since a
// correction may have made one stop out of two that its rider was assigned.
pub fn is_assigned(trip: Submission, standing: Standing) -> Bool {
  claim result == is_promised_ride(trip, standing)

  assigned = standing.assigned else return false
  judged = judge(trip, standing) catch _ { return false }
  if judged.verdict != :assigned { return false }
  not names.has_repeats(trip.listed)
    or (not names.has_repeats(assigned.listed)
      and alignment.misfit(assigned.expected, assigned.listed) is none)
}

// For a trip that began within a band's grace. `ended` is that band's survey, and `boarded` is the
// next band's, if it was ordered.
pub fn is_late(trip: Submission, ended: Standing, boarded: Standing?) -> Bool {
  claim result
    == (is_promised_ride(Submission { ..trip, band: ended.band }, ended)
      and not (boarded is some(own) and is_promised_ride(trip, own)))

  is_assigned(trip, ended) and not (boarded is some(own) and is_assigned(trip, own))
}

// A rider whose assignment would have repaid them had they boarded in time is repaid in whichever
// survey the trip goes. If it's late, it strikes off just the legs that it would have.
pub proof fn grace_costs_nothing(
  trip: Submission,
  in_time: Submission,
  ended: Standing,
  boarded: Standing?,
) {
  require in_time == Submission { ..trip, band: ended.band }, is_assigned(in_time, ended)

  claim if is_late(trip, ended, boarded) {
    judge(trip, ended).verdict.is_repaid catch _ { false }
  } else {
    boarded is some(own) and (judge(trip, own).verdict.is_repaid catch _ { false })
  }

  claim every leg: Int {
    (judge(trip, ended).struck_legs.has(leg)
        == judge(in_time, ended).struck_legs.has(leg)) catch _ {
      false
    }
  }
}

// A trip that lists or rides a leg that's left of its rider's assignment, and doesn't end before it
// begins, is judged repayable, whoever has finished that leg, whether or not the order has closed,
// and whatever the route has been corrected to.
pub proof fn listed_assignment_is_repaid(
  trip: Submission,
  standing: Standing,
  assigned: Assigned,
  leg: Int,
) {
  require standing.assigned == some(assigned), has_no_repeats(assigned.expected)
  require lists_leg(assigned.expected, assigned.listed, leg)
    or rides_leg(assigned.expected, assigned.listed, leg)
  require not ends_before_it_begins(assigned.expected, assigned.listed)
  require assigned.promise.legs_left.has(leg), assigned.promise.made_at <= trip.ended_at

  claim judge(trip, standing).verdict.is_repaid catch _ { false }

  if lists_leg(assigned.expected, assigned.listed, leg) {
    alignment.listed_leg_is_covered(assigned.expected, assigned.listed, leg)
  }
}
