// Paying volunteers. A coordinator first gathers what's due into a payout, then sends the money,
// and then records that. Gathering comes first so that two coordinators are never handed the same
// fare.
import error
import json { Json }
import sql { Row }
import server/db { Page, Tx }
import server/http { Created, MaybeStaff }
import server/owned
import server/row
import server/row_ids { Id }
import server/verbs { Verbs }
import ./access { Coordinator, Payouts }
import ./fares { Cedis, Fare }
import ./lists
import ./names { Name }

pub fn add_routes(edit router: http.Router<Text>) {
  router.read("GET /payouts", list_payouts)
  router.change("POST /payouts", gather)
  router.change("POST /payouts/:id/paid", mark_paid)
}

// `reference` identifies the transfer, such as a mobile money transaction.
data Payout is Json, Row {
  id: Id<Payouts>,
  volunteer_id: Int,
  total: Cedis,
  gathered_by: Int,
  paid_at: Moment?,
  reference: Text?,
}

data Filter is http.Query { volunteer_id: Int? = none, is_paid: Bool? = none }

fn list_payouts(
  user: MaybeStaff<Text>,
  request: http.Request,
  filter: Filter,
  paging: owned.Wanted<100>,
) -> Page<Payout> {
  lists.check_parameters<Filter>(request)
  var rows = access.visible_payouts(user)
  if filter.volunteer_id is some(id) { rows = rows.where("volunteer_id = {id}") }
  if filter.is_paid is some(is_paid) { rows = rows.where("(paid_at is not null) = {is_paid}") }
  db.page<Payout>(rows, "id", paging.page())
}

// Fares above `max_fare` stay due, so their rider can still correct them.
data NewPayout is Json { volunteer_id: Int, max_fare: Fare? = none }

fn gather(coordinator: Coordinator, edit tx: Tx, new: NewPayout) -> Created<Payout> {
  var due = access.all_repayments(coordinator)
    .where("volunteer_id = {new.volunteer_id} and payout_id is null")
  if new.max_fare is some(max_fare) { due = due.where("amount <= {max_fare}") }
  total = tx.one<Cedis>("select sum(amount) from {due} group by volunteer_id")
    else fail error.conflict("Nothing is due to that volunteer.", code: "nothing_due")

  payout = row.required(tx.execute_one<Payout>("""
    insert into {access.all_payouts(coordinator)} (volunteer_id, total, max_fare, gathered_by)
    values ({new.volunteer_id}, {total}, {new.max_fare}, {access.account_id(coordinator.id)})
    returning *
    """))

  tx.must_change("update {due} set payout_id = {payout.id}")
  Created(payout)
}

data Transfer is Json { reference: Name }

// The same reference again is a retry. A different one means that money has been sent twice.
fn mark_paid(coordinator: Coordinator, edit tx: Tx, id: Int, transfer: Transfer) -> Payout {
  payouts = access.all_payouts(coordinator)
  payout = error.found(tx.find<Payout>(payouts, id))
  if payout.reference is some(reference) {
    if reference == transfer.reference { return payout }
    fail error.conflict("That payout was paid under another reference.", code: "already_paid")
  }

  row.required(tx.execute_one<Payout>("""
    update {payouts} set paid_at = now(), reference = {transfer.reference}
    where id = {id} returning *
    """))
}
