// Which rides are repaid.
import json { Json }
import sql { Row }

pub type Cedis = Decimal(2)
pub type Fare = Cedis where 0 <= it <= 1000

// Why a ride is repaid, or why it isn't.
pub table Verdict | is_repaid: Bool {
  needed          | true
  not_needed      | false
  order_closed    | false
}

pub Verdict is Json
pub Verdict is Row

pub fn verdict(credited_legs: [Int], is_order_open: Bool) -> Verdict {
  claim result.is_repaid == (is_order_open and not credited_legs.is_empty())

  if not is_order_open { return :order_closed }
  if credited_legs.is_empty() { :not_needed } else { :needed }
}
