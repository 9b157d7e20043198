// Which rides are repaid.
import json { Json }
import sql { Row }
import ./alignment { Stretch }

pub type Cedis = Decimal(2)
pub type Fare = Cedis where 0 <= it <= 1000

// Why a ride is repaid, or why it isn't. Only a route's correction makes one `needed_later`.
pub table Verdict | is_repaid: Bool {
  assigned        | true
  needed          | true
  needed_later    | true
  not_needed      | false
  order_closed    | false
}

pub Verdict is Json
pub Verdict is Row

// What a pending assignment still promises to repay: a ride over each leg that's left, and one
// spare ride that only covers such a leg, since a rider can't help a bus that leaves the route.
pub data Promise {
  assignment_id: Int,
  route_version: Int,
  made_at: Moment,
  legs_left: List<Int>,
  has_spare_ride: Bool,
}

pub Promise is Row

pub data Ride { covered: Stretch?, ridden: Stretch?, ended_at: Moment, credited_legs: List<Int> }

fn Ride.covers(self, leg: Int) -> Bool { @covered is some(covered) and covered.has_leg(leg) }

spec fn strikes(ride: Ride, promise: Promise?, leg: Int) -> Bool {
  promise is some(made)
    and made.made_at <= ride.ended_at
    and made.legs_left.has(leg)
    and ride.ridden is some(ridden)
    and ridden.has_leg(leg)
}

// Returns the legs that the ride strikes off its rider's assignment.
pub fn struck_legs(ride: Ride, promise: Promise?) -> List<Int> {
  claim every leg: Int { result.has(leg) == strikes(ride, promise, leg) }

  (made, ridden) = (promise else return [], ride.ridden else return [])
  if ride.ended_at < made.made_at { return [] }
  made.legs_left.filter(leg => ridden.has_leg(leg))
}

spec fn was_promised(ride: Ride, promise: Promise?) -> Bool {
  promise is some(made) and made.made_at <= ride.ended_at and any leg in made.legs_left {
    strikes(ride, promise, leg)
      or (made.has_spare_ride and ride.covered is some(covered) and covered.has_leg(leg))
  }
}

pub fn verdict(ride: Ride, promise: Promise?, is_order_open: Bool) -> Verdict {
  claim (result == :assigned) == was_promised(ride, promise)
  claim result.is_repaid
    == (was_promised(ride, promise) or (is_order_open and not ride.credited_legs.is_empty()))

  if not struck_legs(ride, promise).is_empty() { return :assigned }
  if promise is some(made)
      and made.has_spare_ride
      and made.made_at <= ride.ended_at
      and made.legs_left.any(leg => ride.covers(leg)) {
    return :assigned
  }

  if not is_order_open { return :order_closed }
  if ride.credited_legs.is_empty() { :not_needed } else { :needed }
}

// A ride over a leg that's left is repaid, even if the order has closed and others have taken every
// leg. So is one that only covers such a leg, until the spare ride has been used.
pub proof fn assigned_rider_is_repaid(promise: Promise, ride: Ride, leg: Int, is_order_open: Bool) {
  require promise.legs_left.has(leg), promise.made_at <= ride.ended_at
  require (ride.ridden is some(ridden) and ridden.has_leg(leg))
    or (promise.has_spare_ride and ride.covered is some(covered) and covered.has_leg(leg))

  claim verdict(ride, promise, is_order_open).is_repaid
}
