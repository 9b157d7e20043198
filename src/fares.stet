// Which rides are repaid.
import json { Json }
import sql { Row }
import ./alignment { Stretch }

pub type Cedis = Decimal(2)
pub type Fare = Cedis where 0 <= it <= 1000

// Why a ride is repaid, or why it isn't.
pub table Verdict | is_repaid: Bool {
  assigned        | true
  needed          | true
  not_needed      | false
  order_closed    | false
}

pub Verdict is Json
pub Verdict is Row

// What an assignment promises to repay.
pub data Promise { stretch: Stretch, made_at: Moment }

pub data Ride { covered: Stretch, ended_at: Moment, credited_legs: List<Int> }

// The ride only has to cover a leg, and not report it, since a rider can't help a detour.
spec fn was_promised(ride: Ride, promise: Promise?) -> Bool {
  promise is some(made)
    and made.made_at <= ride.ended_at
    and max(made.stretch.start, ride.covered.start) < min(made.stretch.end, ride.covered.end)
}

pub fn verdict(ride: Ride, promise: Promise?, is_order_open: Bool) -> Verdict {
  claim (result == :assigned) == was_promised(ride, promise)
  claim result.is_repaid
    == (was_promised(ride, promise) or (is_order_open and not ride.credited_legs.is_empty()))

  if promise is some(made)
      and made.made_at <= ride.ended_at
      and made.stretch.overlaps(ride.covered) {
    return :assigned
  }

  if not is_order_open { return :order_closed }
  if ride.credited_legs.is_empty() { :not_needed } else { :needed }
}

// A ride that covers a leg of a pending assignment is repaid, even if the order has closed and
// others have taken every leg.
pub proof fn assigned_rider_is_repaid(promise: Promise, ride: Ride, leg: Int, is_order_open: Bool) {
  require promise.stretch.has_leg(leg), ride.covered.has_leg(leg), promise.made_at <= ride.ended_at
  claim verdict(ride, promise, is_order_open).is_repaid
}
