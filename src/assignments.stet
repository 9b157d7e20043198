// A coordinator assigns a volunteer a stretch to ride, which is a promise to repay that ride. So
// only the volunteer can give an assignment up, and it doesn't expire.
import error
import json { Json }
import sql { Row }
import server/db { Page, Tx }
import server/http { Created, MaybeStaff }
import server/owned
import server/row_ids { Id }
import server/verbs { Verbs }
import ./access { Assignments, Coordinator, Role, Volunteer }
import ./alignment { Stretch }
import ./fares { Promise }
import ./names { Name }
import ./surveys { Survey }

pub fn add_routes(edit router: http.Router<Text>) {
  router.read("GET /assignments", list_assignments)
  router.change("POST /assignments", assign)
  router.change("POST /assignments/:id/withdraw", withdraw)
}

type Status = pending | ridden | withdrawn
Status is Json
Status is Row

data Assignment is Json {
  id: Id<Assignments>,
  volunteer_id: Int,
  survey_id: Int,
  from: Text,
  to: Text,
  assigned_at: Moment,
  status: Status,
  trip_id: Int?,
}

Assignment is Row {
  from as "from_name"
  to as "to_name"
}

data Filter is http.Query { survey_id: Int? = none, status: Status? = none }

fn list_assignments(
  user: MaybeStaff<Text>,
  filter: Filter,
  paging: owned.Wanted<100>,
) -> Page<Assignment> {
  var rows = access.visible_assignments(user)
  if filter.survey_id is some(survey_id) { rows = rows.where("survey_id = {survey_id}") }
  if filter.status is some(status) { rows = rows.where("status = {status}") }
  db.page<Assignment>(rows, "id", paging.page())
}

// `from` and `to` are the route's two ends if they're left out.
data NewAssignment is Json {
  volunteer_id: Int,
  survey_id: Int,
  from: Name? = none,
  to: Name? = none,
}

fn assign(coordinator: Coordinator, edit tx: Tx, new: NewAssignment) -> Created<Assignment> {
  role =
    tx.one<Role>("select role from {access.accounts(coordinator)} where id = {new.volunteer_id}")
  if role != :volunteer {
    fail error.new(422, "There's no such volunteer.", code: "unknown_volunteer")
  }

  survey = surveys.find(edit tx, new.survey_id)
    else fail error.new(422, "There's no such survey.", code: "unknown_survey")

  stretch = stretch_of(survey, new)
  if not survey.has_open_order(edit tx) {
    fail error.conflict("No open order asks for that survey.", code: "order_closed")
  }

  if not survey.coverage(edit tx).needs_any(stretch, new.volunteer_id) {
    fail error.conflict("No leg of that stretch needs that volunteer.", code: "not_needed")
  }

  added = tx.execute_one<Assignment>("""
    insert into {access.all_assignments(coordinator)}
      (volunteer_id, survey_id, start_position, end_position, from_name, to_name)
    values ({new.volunteer_id}, {survey.id}, {stretch.start}, {stretch.end},
      {survey.stops[stretch.start]}, {survey.stops[stretch.end]})
    on conflict (volunteer_id, survey_id) where status = 'pending' do nothing returning *
    """)

  Created(
    added else fail error.conflict(
      "They already have a ride to take in that survey.",
      code: "already_assigned",
    )
  )
}

fn stretch_of(survey: Survey, new: NewAssignment) -> Stretch {
  start = if new.from is some(name) { position_of(survey, name) } else { 0 }
  end = if new.to is some(name) { position_of(survey, name) } else { survey.stops.size - 1 }
  if start >= end {
    fail error.new(422, "`from` has to come before `to`.", code: "wrong_direction")
  }

  Stretch { start, end }
}

fn position_of(survey: Survey, name: Str) -> Int {
  names.stop_keys(survey.stops).find(names.stop_key(name))
    else fail error.new(422, "That stop isn't on the route.", code: "unknown_stop")
}

fn withdraw(rider: Volunteer, edit tx: Tx, id: Int) -> Assignment {
  rows = access.own_assignments(rider)
  before = error.found(tx.find<Assignment>(rows, id))
  if before.status == :ridden {
    fail error.conflict("That ride has been taken.", code: "ridden")
  }

  after = Assignment { ..copy before, status: :withdrawn }
  tx.save(rows, before, after)
  after
}

// ## For trips
// A rider doesn't name their assignment, so they can't lose its promise by forgetting to. They have
// at most one that's pending in a survey.

data Pending is Row { start_position: Size, end_position: Size, assigned_at: Moment }

pub fn promise_to(rider: Volunteer, edit tx: Tx, survey_id: Int) -> Promise? {
  pending = try tx.one<Pending>("""
    select start_position, end_position, assigned_at from {access.own_assignments(rider)}
    where survey_id = {survey_id} and status = 'pending'
    """)

  stretch = Stretch { start: pending.start_position, end: pending.end_position }
  Promise { stretch, made_at: pending.assigned_at }
}

pub fn mark_ridden(rider: Volunteer, edit tx: Tx, survey_id: Int, trip_id: Int) {
  tx.must_change("""
    update {access.own_assignments(rider)} set status = 'ridden', trip_id = {trip_id}
    where survey_id = {survey_id} and status = 'pending'
    """)
}
