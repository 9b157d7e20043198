// Finds a survey's witnesses from its trips that aren't late, whatever they were credited with.

// A stored trip, with the legs that it lists of the route's latest version.
pub data TripLegs { trip_id: Int, volunteer_id: Int, legs: List<Int> }

// A witness's first report of a leg.
pub data FirstReport { leg: Int, volunteer_id: Int, trip_id: Int }

// The trip lists the leg. Of those before it that do, none is its rider's, and all are one rider's.
spec fn is_witness(trips: [TripLegs], leg: Int, at: Int) -> Bool {
  0 <= at < trips.size and trips[at].legs.has(leg) and every one in 0..at {
    if trips[one].legs.has(leg) {
      trips[one].volunteer_id != trips[at].volunteer_id and every other in 0..at {
        if trips[other].legs.has(leg) { trips[other].volunteer_id == trips[one].volunteer_id }
      }
    }
  }
}

// Takes the trips in the order that they were sent, and returns the first from each of the first
// two volunteers to list the leg.
pub fn first_reports(trips: [TripLegs], leg: Int) -> List<FirstReport> {
  claim every report in result {
    any at in 0..trips.size {
      is_witness(trips, leg, at) and report == trips[at].report_of(leg)
    }
  }

  claim every at in 0..trips.size {
    if is_witness(trips, leg, at) { result.has(trips[at].report_of(leg)) }
  }

  // Nobody confirms a leg alone, and a leg that two volunteers listed needs no third.
  claim result.size <= 2
  claim if result is [one, other] { one.volunteer_id != other.volunteer_id }
  claim (result.size == 2) == any one in trips {
    any other in trips {
      one.legs.has(leg) and other.legs.has(leg) and one.volunteer_id != other.volunteer_id
    }
  }

  first = trips.first_where(trip => trip.legs.has(leg)) else return []
  second = trips.first_where(trip => trip.volunteer_id != first.volunteer_id and trip.legs.has(leg))
    else return [first.report_of(leg)]

  [first.report_of(leg), second.report_of(leg)]
}

fn TripLegs.report_of(self, leg: Int) -> FirstReport {
  FirstReport { leg, volunteer_id: @volunteer_id, trip_id: @trip_id }
}
