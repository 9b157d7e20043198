// All that's decided about a trip, from its stops to its verdict. The handler only loads what this
// needs and saves what it returns, so these claims hold from the list that the rider sent.
import ./alignment {
  Misfit, Stretch, covers_leg, ends_before_it_begins, has_no_repeats, lists_leg, rides_leg,
}
import ./coverage { Coverage }
import ./fares { Promise, Verdict }

// `listed` has the keys of its stops.
pub data Report { rider_id: Int, listed: List<Text>, ended_at: Moment }

// How the trip's survey stands. `expected` has the keys of the route's stops, and `promise` is from
// this rider's pending assignment. `is_order_open` says whether one counts as open for this trip.
pub data Standing {
  expected: List<Text>,
  coverage: Coverage,
  promise: Promise?,
  is_order_open: Bool,
}

pub data Judgment {
  covered: Stretch,
  ridden: Stretch?,
  reported_legs: List<Int>,
  credited_legs: List<Int>,
  struck_legs: List<Int>,
  verdict: Verdict,
}

spec fn strikes_off(report: Report, standing: Standing, leg: Int) -> Bool {
  standing.promise is some(made)
    and made.made_at <= report.ended_at
    and made.legs_left.has(leg)
    and rides_leg(standing.expected, report.listed, leg)
}

spec fn meets_promise(report: Report, standing: Standing) -> Bool {
  standing.promise is some(made) and made.made_at <= report.ended_at and any leg in made.legs_left {
    rides_leg(standing.expected, report.listed, leg)
      or (made.has_spare_ride and covers_leg(standing.expected, report.listed, leg))
  }
}

spec fn earns_credit(report: Report, standing: Standing, leg: Int) -> Bool {
  lists_leg(standing.expected, report.listed, leg) and standing.coverage.needs(leg, report.rider_id)
}

pub fn judge(report: Report, standing: Standing) -> Judgment {
  claim if succeeds {
    every leg: Int {
      result.reported_legs.has(leg) == lists_leg(standing.expected, report.listed, leg)
        and result.credited_legs.has(leg) == earns_credit(report, standing, leg)
        and result.struck_legs.has(leg) == strikes_off(report, standing, leg)
        and result.covered.has_leg(leg) == covers_leg(standing.expected, report.listed, leg)
        and (result.ridden is some(ridden) and ridden.has_leg(leg))
          == rides_leg(standing.expected, report.listed, leg)
    }
  }

  claim if succeeds {
    (result.verdict == :assigned) == meets_promise(report, standing)
  }

  claim if succeeds {
    result.verdict.is_repaid
      == (meets_promise(report, standing)
        or (standing.is_order_open and not result.credited_legs.is_empty()))
  }

  // No leg is struck off unpaid, and an assignment repays no ride without losing a leg or its
  // spare.
  claim if succeeds and not result.struck_legs.is_empty() { result.verdict.is_repaid }
  claim if succeeds and result.verdict == :assigned and result.struck_legs.is_empty() {
    standing.promise is some(made) and made.has_spare_ride
  }

  claim fails
    == (ends_before_it_begins(standing.expected, report.listed)
      or every leg in 0..standing.expected.size - 1 {
        not covers_leg(standing.expected, report.listed, leg)
      })

  covered = alignment.covered_stretch(standing.expected, report.listed)
  ridden = alignment.ridden_stretch(standing.expected, report.listed)
  reported_legs = alignment.reported_legs(standing.expected, report.listed)
  credited_legs = standing.coverage.credits(reported_legs, report.rider_id)
  ride = fares.Ride {
    covered,
    ridden,
    ended_at: report.ended_at,
    credited_legs: copy credited_legs,
  }

  struck_legs = fares.struck_legs(ride, standing.promise)
  verdict = fares.verdict(ride, standing.promise, standing.is_order_open)
  Judgment { covered, ridden, reported_legs, credited_legs, struck_legs, verdict }
}

// A trip that lists or rides a leg that's left of its rider's assignment, and doesn't end before it
// begins, is judged repayable, whoever has finished that leg and whether or not the order has
// closed.
pub proof fn listed_assignment_is_repaid(report: Report, standing: Standing, leg: Int) {
  require has_no_repeats(standing.expected)
  require lists_leg(standing.expected, report.listed, leg)
    or rides_leg(standing.expected, report.listed, leg)

  require not ends_before_it_begins(standing.expected, report.listed)
  require standing.promise is some(made)
    and made.legs_left.has(leg)
    and made.made_at <= report.ended_at

  claim judge(report, standing).verdict.is_repaid catch _ { false }

  if lists_leg(standing.expected, report.listed, leg) {
    alignment.listed_leg_is_covered(standing.expected, report.listed, leg)
  }
}
