// All that's decided about a trip, from its stops to its verdict. The handler only loads what this
// needs and saves what it returns, so these claims hold from the list that the rider sent.
import ./alignment {
  Misfit, Stretch, covers_leg, ends_before_it_begins, has_no_repeats, lists_leg, rides_leg,
}
import ./coverage { Coverage }
import ./fares { Promise, Verdict }

// `listed` has the keys of its stops.
pub data Report { rider_id: Int, listed: List<Text>, ended_at: Moment }

// How the trip's survey stands. `expected` has the keys of the route's stops, and `promise` is from
// this rider's pending assignment.
pub data Standing {
  expected: List<Text>,
  coverage: Coverage,
  promise: Promise?,
  is_order_open: Bool,
}

pub data Judgment {
  covered: Stretch,
  ridden: Stretch?,
  reported_legs: List<Int>,
  credited_legs: List<Int>,
  verdict: Verdict,
}

spec fn meets_promise(report: Report, standing: Standing) -> Bool {
  standing.promise is some(made)
    and made.made_at <= report.ended_at
    and any leg in made.stretch.start..made.stretch.end {
      covers_leg(standing.expected, report.listed, leg)
    }
}

spec fn earns_credit(report: Report, standing: Standing, leg: Int) -> Bool {
  lists_leg(standing.expected, report.listed, leg) and standing.coverage.needs(leg, report.rider_id)
}

pub fn judge(report: Report, standing: Standing) -> Judgment {
  claim if succeeds {
    every leg: Int {
      result.reported_legs.has(leg) == lists_leg(standing.expected, report.listed, leg)
        and result.credited_legs.has(leg) == earns_credit(report, standing, leg)
        and result.covered.has_leg(leg) == covers_leg(standing.expected, report.listed, leg)
        and (result.ridden is some(ridden) and ridden.has_leg(leg))
          == rides_leg(standing.expected, report.listed, leg)
    }
  }

  claim if succeeds {
    (result.verdict == :assigned) == meets_promise(report, standing)
  }

  claim if succeeds {
    result.verdict.is_repaid
      == (meets_promise(report, standing)
        or (standing.is_order_open and not result.credited_legs.is_empty()))
  }

  claim fails
    == (ends_before_it_begins(standing.expected, report.listed)
      or every leg in 0..standing.expected.size - 1 {
        not covers_leg(standing.expected, report.listed, leg)
      })

  covered = alignment.covered_stretch(standing.expected, report.listed)
  ridden = alignment.ridden_stretch(standing.expected, report.listed)
  reported_legs = alignment.reported_legs(standing.expected, report.listed)
  credited_legs = standing.coverage.credits(reported_legs, report.rider_id)
  verdict = fares.verdict(
    fares.Ride { covered, ended_at: report.ended_at, credited_legs: copy credited_legs },
    standing.promise,
    standing.is_order_open,
  )

  // If the two stretches share a leg, then they share the first leg of the later one.
  prove if standing.promise is some(made) and made.stretch.overlaps(covered) {
    covers_leg(standing.expected, report.listed, max(made.stretch.start, covered.start))
  }

  Judgment { covered, ridden, reported_legs, credited_legs, verdict }
}

// A trip that lists a leg of its rider's pending assignment, and doesn't end before it begins, is
// judged repayable, whoever has finished that leg and whether or not the order has closed.
pub proof fn listed_assignment_is_repaid(report: Report, standing: Standing, leg: Int) {
  require has_no_repeats(standing.expected), lists_leg(standing.expected, report.listed, leg)
  require not ends_before_it_begins(standing.expected, report.listed)
  require standing.promise is some(made)
    and made.stretch.has_leg(leg)
    and made.made_at <= report.ended_at

  claim judge(report, standing).verdict.is_repaid catch _ { false }

  alignment.listed_leg_is_covered(standing.expected, report.listed, leg)
}
