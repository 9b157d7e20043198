// A coordinator assigns a volunteer a stretch to ride, which is a promise to repay their first ride
// over each of its legs. So only the volunteer can give an assignment up, and it doesn't expire.
import error
import json { Json }
import sql { Row }
import server/db { Page, Tx }
import server/http { Created, MaybeStaff }
import server/owned
import server/row
import server/row_ids { Id }
import server/verbs { Verbs }
import ./access { Assignments, Coordinator, Role, StruckLegs, Volunteer }
import ./alignment { Stretch }
import ./fares { Promise }
import ./itinerary { Itinerary }
import ./lists
import ./names { Name }
import ./surveys

pub fn add_routes(edit router: http.Router<Text>) {
  router.read("GET /assignments", list_assignments)
  router.change("POST /assignments", assign)
  router.change("POST /assignments/:id/withdraw", withdraw)
}

type Status = pending | ridden | withdrawn
Status is Json
Status is Row

data Assignment is Json {
  id: Id<Assignments>,
  volunteer_id: Int,
  survey_id: Int,
  route_version: Int,
  from: Text,
  to: Text,
  assigned_at: Moment,
  status: Status,
  legs_left: List<Int>,
  trip_id: Int?,
}

Assignment is Row {
  from as "from_name"
  to as "to_name"
}

// An assignment that an older build marked as ridden has no struck legs, so this tests the status.
fn shown(assignments: sql.Rows<Assignments>, struck: sql.Rows<StruckLegs>) -> sql.Rows<Assignment> {
  """
    select assignment.*, array(
      select leg from generate_series(assignment.start_position, assignment.end_position - 1) leg
      where assignment.status <> 'ridden'
      except select leg from {struck} where struck_leg.assignment_id = assignment.id
      order by leg) as legs_left
    from {assignments}
    """
}

fn shown_to(rider: Volunteer) -> sql.Rows<Assignment> {
  shown(access.own_assignments(rider).read_only(), access.own_struck_legs(rider).read_only())
}

data Filter is http.Query {
  volunteer_id: Int? = none,
  survey_id: Int? = none,
  status: Status? = none,
}

fn list_assignments(
  user: MaybeStaff<Text>,
  request: http.Request,
  filter: Filter,
  paging: owned.Wanted<100>,
) -> Page<Assignment> {
  lists.check_parameters<Filter>(request)
  var rows = shown(access.visible_assignments(user), access.visible_struck_legs(user))
  if filter.volunteer_id is some(id) { rows = rows.where("volunteer_id = {id}") }
  if filter.survey_id is some(survey_id) { rows = rows.where("survey_id = {survey_id}") }
  if filter.status is some(status) { rows = rows.where("status = {status}") }
  db.page<Assignment>(rows, "id", paging.page())
}

// `from` and `to` are the route's two ends if they're left out.
data NewAssignment is Json {
  volunteer_id: Int,
  survey_id: Int,
  from: Name? = none,
  to: Name? = none,
}

fn assign(coordinator: Coordinator, edit tx: Tx, new: NewAssignment) -> Created<Assignment> {
  role =
    tx.one<Role>("select role from {access.accounts(coordinator)} where id = {new.volunteer_id}")
  if role != :volunteer {
    fail error.new(422, "There's no such volunteer.", code: "unknown_volunteer")
  }

  survey = surveys.find(edit tx, new.survey_id)
    else fail error.new(422, "There's no such survey.", code: "unknown_survey")

  stretch = stretch_of(survey.itinerary(edit tx, survey.route_version), new)
  if not survey.has_open_order(edit tx) {
    fail error.conflict("No open order asks for that survey.", code: "order_closed")
  }

  if not survey.coverage(edit tx).needs_any(stretch, new.volunteer_id) {
    fail error.conflict("No leg of that stretch needs that volunteer.", code: "not_needed")
  }

  rows = access.all_assignments(coordinator)
  id = tx.execute_one<Int>("""
    insert into {rows}
      (volunteer_id, survey_id, route_version, start_position, end_position, from_name, to_name)
    values ({new.volunteer_id}, {survey.id}, {survey.route_version}, {stretch.start},
      {stretch.end}, {survey.stops[stretch.start]}, {survey.stops[stretch.end]})
    on conflict (volunteer_id, survey_id) where status = 'pending' do nothing returning id
    """)
    else fail error.conflict(
      "They already have a ride to take in that survey.",
      code: "already_assigned",
    )

  added = tx.find<Assignment>(shown(rows.read_only(), access.all_struck_legs(coordinator)), id)
  Created(row.required(added))
}

fn stretch_of(route: Itinerary, new: NewAssignment) -> Stretch {
  start = if new.from is some(name) { position_of(route, name) } else { 0 }
  end = if new.to is some(name) { position_of(route, name) } else { route.keys.size - 1 }
  if start >= end {
    fail error.new(422, "`from` has to come before `to`.", code: "wrong_direction")
  }

  Stretch { start, end }
}

fn position_of(route: Itinerary, name: Str) -> Int {
  route.keys.find(route.key_of(name))
    else fail error.new(422, "That stop isn't on the route.", code: "unknown_stop")
}

fn withdraw(rider: Volunteer, edit tx: Tx, id: Int) -> Assignment {
  before = error.found(tx.find<Assignment>(shown_to(rider), id))
  if before.status == :ridden {
    fail error.conflict("That ride has been taken.", code: "ridden")
  }

  tx.execute("""
    update {access.own_assignments(rider)} set status = 'withdrawn'
    where id = {id} and status = 'pending'
    """)

  Assignment { ..before, status: :withdrawn }
}

// ## For corrections

pub data LegsLeft { route_version: Int, legs: List<Int> }
pub LegsLeft is Row

// Returns the legs that are left on the survey's pending assignments, for each version of the route
// that any was made in.
pub fn legs_left_in(coordinator: Coordinator, edit tx: Tx, survey_id: Int) -> List<LegsLeft> {
  rows = shown(access.all_assignments(coordinator).read_only(), access.all_struck_legs(coordinator))
  tx.all<LegsLeft>("""
    select route_version, array_agg(distinct leg order by leg) as legs
    from {rows} shown, unnest(shown.legs_left) leg
    where survey_id = {survey_id} and status = 'pending'
    group by route_version order by route_version
    """)
}

// ## For trips
// A rider doesn't name their assignment, so they can't lose its promise by forgetting to. They have
// at most one that's pending in a survey.

pub fn promise_to(rider: Volunteer, edit tx: Tx, survey_id: Int) -> Promise? {
  tx.one<Promise>("""
    select id as assignment_id, shown.route_version, shown.assigned_at as made_at, shown.legs_left,
      assignment.spare_trip_id is null as has_spare_ride
    from {shown_to(rider)} shown join {access.own_assignments(rider)} using (id)
    where shown.survey_id = {survey_id} and shown.status = 'pending'
    """)
}

data NewStruckLeg is Row { assignment_id: Int, leg: Int, trip_id: Int }

// Records a trip that was judged `assigned`. One that strikes no leg off is the spare ride.
pub fn record_ride(
  rider: Volunteer,
  edit tx: Tx,
  promise: Promise,
  trip_id: Int,
  struck_legs: [Int],
) {
  assignment_id = promise.assignment_id
  assignment = access.own_assignments(rider).where("id = {assignment_id}")
  if struck_legs.is_empty() {
    return tx.must_change("update {assignment} set spare_trip_id = {trip_id}")
  }

  struck = struck_legs.map(leg => NewStruckLeg { assignment_id, leg, trip_id })
  _ = tx.insert_all(access.own_struck_legs(rider), struck)
  if promise.legs_left.all(leg => struck_legs.has(leg)) {
    tx.must_change("update {assignment} set status = 'ridden', trip_id = {trip_id}")
  }
}
