// Who is calling, and which rows they may reach. A statement takes each table from one of these
// functions, so a handler can't forget whose rows they are.

import error
import json { Json }
import keys
import sql { Row }
import server/auth
import server/http { MaybeStaff, SignedIn, Staff }
import server/rate
import server/row_ids
import server/tables
import server/verbs

// ## Callers

// In order of rank, since the library knows a role by its number.
pub type Role = volunteer | coordinator
pub Role is Json
pub Role is Row

pub type Coordinator = Staff<Text>

// Coordinators pay the repayments, so they can't ride under the same account.
pub check Volunteer { pub readonly id: Int, caller: SignedIn<Text> }

// A write's reply is kept for a day in case it's retried, so even one that changes nothing takes up
// room. This allows five calls for each of a day's 100 trips, all in one sitting.
const rider_writes = rate.Rate { name: "rider_writes", n: 500, per: 24h, burst: 500 }

pub Volunteer is verbs.Caller<Text> {
  checks = ["volunteer"]

  fn enter(by: SignedIn<Text>, _request: http.Request) { rate.enforce(rider_writes, by.id) }

  fn admit(take by: SignedIn<Text>, _: (), edit _tx: verbs.NoDatabase) -> Volunteer {
    if by.role != Int(Role.volunteer) { fail error.forbidden("Only a volunteer can do that.") }
    Volunteer { id: account_id(by.id), caller: by }
  }
}

pub fn account_id(caller_id: Str) -> Int {
  caller_id.to_int() else panic("sign_in names each caller by their account's id")
}

// The first migration adds this account, which is a coordinator's.
pub const admin_id = 1

data TokenOwner is Row { id: Int, role: Role }

// The admin's token is a setting. Every other is stored, as its hash.
pub fn sign_in(request: http.SignInRequest, admin_token: keys.Key) -> auth.SignIn<Text> {
  proof = auth.verify_key("ADMIN_TOKEN", request.bearer(), admin_token) catch e {
    return auth.key_unavailable(e)
  }

  if proof is not none {
    return auth.by_proof_lookup(proof, _ => :found("{admin_id}", Int(Role.coordinator)))
  }

  auth.by_hash(request.bearer(), hash => {
    owner = Accounts.whole().find_by_token<TokenOwner>("token_hash", hash) else return :unknown
    :found("{owner.id}", Int(owner.role))
  })
}

// ## Accounts

pub type Accounts {}

Accounts is tables.OfMember {
  name = "account"
  member_column = "id"
}

pub fn accounts(coordinator: Coordinator) -> sql.Writable<Accounts, sql.Everyone> {
  Accounts.whole().for_staff(coordinator)
}

// ## What everyone may read, and coordinators write

pub type Routes {}
Routes is tables.Shared { name = "route" }

// This allows an `Id<Routes>`, which a change needs if it replies with the row's text.
pub Routes is row_ids.Table {
  Key = Int
  fn column() -> row_ids.Column { Routes.whole().ids_in("id") }
}

pub fn routes() -> sql.Rows<Routes> { Routes.rows().read_only() }
pub fn editable_routes(_: Coordinator) -> sql.Writable<Routes, sql.Everyone> { Routes.rows() }

// The versions that have been corrected since.
pub type PastRoutes {}
PastRoutes is tables.Shared { name = "past_route" }

pub fn past_routes() -> sql.Rows<PastRoutes> { PastRoutes.rows().read_only() }

pub fn editable_past_routes(_: Coordinator) -> sql.Writable<PastRoutes, sql.Everyone> {
  PastRoutes.rows()
}

pub type Surveys {}
Surveys is tables.Shared { name = "survey" }

pub fn surveys() -> sql.Rows<Surveys> { Surveys.rows().read_only() }
pub fn editable_surveys(_: Coordinator) -> sql.Writable<Surveys, sql.Everyone> { Surveys.rows() }

pub type Orders {}
Orders is tables.Shared { name = "survey_order" }

pub Orders is row_ids.Table {
  Key = Int
  fn column() -> row_ids.Column { Orders.whole().ids_in("id") }
}

pub fn orders() -> sql.Rows<Orders> { Orders.rows().read_only() }
pub fn editable_orders(_: Coordinator) -> sql.Writable<Orders, sql.Everyone> { Orders.rows() }

pub type OrderSurveys {}
OrderSurveys is tables.Shared { name = "order_survey" }

pub fn order_surveys() -> sql.Rows<OrderSurveys> { OrderSurveys.rows().read_only() }

pub fn editable_order_surveys(_: Coordinator) -> sql.Writable<OrderSurveys, sql.Everyone> {
  OrderSurveys.rows()
}

// ## What riders report

pub type Trips {}

Trips is tables.OfMember {
  name = "trip"
  member_column = "volunteer_id"
}

pub Trips is row_ids.Table {
  Key = Int
  fn column() -> row_ids.Column { Trips.whole().ids_in("id") }
}

pub fn own_trips(rider: Volunteer) -> sql.Writable<Trips> { Trips.writable(rider.caller.owner()) }

pub fn all_trips(coordinator: Coordinator) -> sql.Writable<Trips, sql.Everyone> {
  Trips.whole().for_staff(coordinator)
}

pub fn visible_trips(user: MaybeStaff<Text>) -> sql.Rows<Trips> {
  if user.staff is some(staff) { return all_trips(staff).read_only() }
  Trips.readable(user.caller.owner())
}

// The trips that riders have taken back. A row has only its trip's id, and when that was sent. The
// table is named after the route, which says "withdraw". Elsewhere, only an assignment is
// withdrawn.
pub type TakenBackTrips {}

TakenBackTrips is tables.OfMember {
  name = "withdrawn_trip"
  member_column = "volunteer_id"
}

pub fn own_taken_back_trips(rider: Volunteer) -> sql.Writable<TakenBackTrips> {
  TakenBackTrips.writable(rider.caller.owner())
}

// Whether a leg is confirmed depends on everyone's reports. The rows say who rode, so package.stet
// limits which module may read them all.
pub type Witnesses {}
Witnesses is tables.Shared { name = "witness" }

pub fn witnesses() -> sql.Rows<Witnesses> { Witnesses.rows().read_only() }

pub fn editable_witnesses(_: Coordinator) -> sql.Writable<Witnesses, sql.Everyone> {
  Witnesses.rows()
}

pub fn own_witnesses(rider: Volunteer) -> sql.Writable<Witnesses, sql.Everyone> {
  Witnesses.rows().restrict_to("volunteer_id = {rider.id}")
}

// So does whether riders disagree.
pub type Hops {}
Hops is tables.Shared { name = "hop" }

pub fn hops() -> sql.Rows<Hops> { Hops.rows().read_only() }
pub fn editable_hops(_: Coordinator) -> sql.Writable<Hops, sql.Everyone> { Hops.rows() }

pub fn own_hops(rider: Volunteer) -> sql.Writable<Hops, sql.Everyone> {
  Hops.rows().restrict_to("volunteer_id = {rider.id}")
}

// ## Assignments

pub type Assignments {}

Assignments is tables.OfMember {
  name = "assignment"
  member_column = "volunteer_id"
}

pub Assignments is row_ids.Table {
  Key = Int
  fn column() -> row_ids.Column { Assignments.whole().ids_in("id") }
}

pub fn own_assignments(rider: Volunteer) -> sql.Writable<Assignments> {
  Assignments.writable(rider.caller.owner())
}

pub fn all_assignments(coordinator: Coordinator) -> sql.Writable<Assignments, sql.Everyone> {
  Assignments.whole().for_staff(coordinator)
}

pub fn visible_assignments(user: MaybeStaff<Text>) -> sql.Rows<Assignments> {
  if user.staff is some(staff) { return all_assignments(staff).read_only() }
  Assignments.readable(user.caller.owner())
}

// The legs that have been struck off an assignment, each with the trip that rode it.
pub type StruckLegs {}

StruckLegs is tables.OfMember {
  name = "struck_leg"
  member_column = "volunteer_id"
}

pub fn own_struck_legs(rider: Volunteer) -> sql.Writable<StruckLegs> {
  StruckLegs.writable(rider.caller.owner())
}

pub fn all_struck_legs(coordinator: Coordinator) -> sql.Rows<StruckLegs> {
  StruckLegs.whole().for_staff(coordinator).read_only()
}

pub fn visible_struck_legs(user: MaybeStaff<Text>) -> sql.Rows<StruckLegs> {
  if user.staff is some(staff) { return all_struck_legs(staff) }
  StruckLegs.readable(user.caller.owner())
}

// ## Money

pub type Repayments {}

Repayments is tables.OfMember {
  name = "repayment"
  member_column = "volunteer_id"
}

pub fn own_repayments(rider: Volunteer) -> sql.Writable<Repayments> {
  Repayments.writable(rider.caller.owner())
}

pub fn all_repayments(coordinator: Coordinator) -> sql.Writable<Repayments, sql.Everyone> {
  Repayments.whole().for_staff(coordinator)
}

pub fn visible_repayments(user: MaybeStaff<Text>) -> sql.Rows<Repayments> {
  if user.staff is some(staff) { return all_repayments(staff).read_only() }
  Repayments.readable(user.caller.owner())
}

pub type Payouts {}

Payouts is tables.OfMember {
  name = "payout"
  member_column = "volunteer_id"
}

pub Payouts is row_ids.Table {
  Key = Int
  fn column() -> row_ids.Column { Payouts.whole().ids_in("id") }
}

pub fn all_payouts(coordinator: Coordinator) -> sql.Writable<Payouts, sql.Everyone> {
  Payouts.whole().for_staff(coordinator)
}

pub fn visible_payouts(user: MaybeStaff<Text>) -> sql.Rows<Payouts> {
  if user.staff is some(staff) { return all_payouts(staff).read_only() }
  Payouts.readable(user.caller.owner())
}
