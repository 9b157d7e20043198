// What a survey has confirmed, and what's left to ride.
import error
import format
import json { Json }
import server/db { Tx }
import server/http { MaybeStaff }
import server/row_ids
import server/verbs { Verbs }
import ./access { Coordinator }
import ./bands { Band }
import ./coverage { Coverage, LegStatus }
import ./surveys { Direction, Survey }

pub fn add_routes(edit router: http.Router<Text>) { router.query("GET /surveys/:id", show_survey) }

pub data NamedStretch { from: Text, to: Text, legs: Int }

pub data Progress {
  id: Int,
  route_id: Int,
  direction: Direction,
  band: Band,
  unconfirmed: List<NamedStretch>,
}

pub Progress is Json
pub Progress is row_ids.Searchable { skip unconfirmed }  // A route's stops are never deleted.

spec fn is_finished(found: Coverage) -> Bool {
  every leg in 0..found.leg_count { found.is_confirmed(leg) }
}

fn progress(survey: Survey, found: Coverage) -> Progress {
  claim result.unconfirmed.is_empty() == is_finished(found)
  claim result.unconfirmed.size == found.unconfirmed_stretches().size
  claim every at, stretch in found.unconfirmed_stretches() {
    result.unconfirmed[at].from == survey.stops[stretch.start]
      and result.unconfirmed[at].to == survey.stops[stretch.end]
      and result.unconfirmed[at].legs == stretch.end - stretch.start
  }

  stretches = found.unconfirmed_stretches()
  prove if stretches.first() is some(first) {
    first.has_leg(first.start) and not found.is_confirmed(first.start)
  }

  Progress {
    id: survey.id,
    route_id: survey.route_id,
    direction: survey.direction,
    band: survey.band,
    unconfirmed: stretches.map(stretch => NamedStretch {
      from: survey.stops[stretch.start],
      to: survey.stops[stretch.end],
      legs: stretch.end - stretch.start,
    }),
  }
}

pub data OrderProgress { is_filled: Bool, surveys: List<Progress> }
pub OrderProgress is Json

// Takes each survey that the order names.
pub fn order_progress(named: [(Survey, Coverage)]) -> OrderProgress {
  claim result.is_filled == every (_, found) in named { is_finished(found) }
  claim result.surveys == named.map(((survey, found)) => progress(survey, found))

  reported = named.map(((survey, found)) => progress(survey, found))
  OrderProgress { is_filled: reported.all(each => each.unconfirmed.is_empty()), surveys: reported }
}

// A coordinator is told who the witnesses are, so as to send someone else. A volunteer is only told
// whether their own report would count.
data Leg {
  leg: Int,
  from: Text,
  to: Text,
  status: LegStatus,
  witnesses: List<Int>?,
  needs_you: Bool?,
}

data SurveyView is Json { progress: format.Flat<Progress>, legs: List<Leg> }

fn show_survey(user: MaybeStaff<Text>, edit tx: Tx, id: Int) -> SurveyView {
  survey = error.found(surveys.find(edit tx, id))
  found = survey.coverage(edit tx)
  if user.staff is some(coordinator) { return view_for_coordinator(survey, found, coordinator) }
  view_for_volunteer(survey, found, access.account_id(user.caller.id))
}

// Every leg is listed, in order, under its own stops and with its own status.
spec fn shows_each_leg(legs: [Leg], survey: Survey, found: Coverage) -> Bool {
  legs.size == found.leg_count and every at, shown in legs {
    shown.leg == at
      and survey.stops.get(at) == shown.from
      and survey.stops.get(at + 1) == shown.to
      and shown.status == found.status(at)
  }
}

fn view_for_coordinator(survey: Survey, found: Coverage, coordinator: Coordinator) -> SurveyView {
  claim shows_each_leg(result.legs, survey, found)
  claim result.progress.value == progress(survey, found)

  legs = List.filled_by(found.leg_count, leg => Leg {
    ..plain_leg(survey, found, leg),
    witnesses: found.witnesses_of(coordinator, leg),
  })

  SurveyView { progress: format.Flat(progress(survey, found)), legs }
}

// This mustn't fail, since the proof that other riders are hidden doesn't compare refusals.
fn view_for_volunteer(survey: Survey, found: Coverage, volunteer_id: Int) -> SurveyView
    fails nothing {
  claim shows_each_leg(result.legs, survey, found)
  claim result.progress.value == progress(survey, found)
  claim every at, shown in result.legs { shown.needs_you == found.needs(at, volunteer_id) }

  legs = List.filled_by(found.leg_count, leg => Leg {
    ..plain_leg(survey, found, leg),
    needs_you: found.needs(leg, volunteer_id),
  })

  SurveyView { progress: format.Flat(progress(survey, found)), legs }
}

fn plain_leg(survey: Survey, found: Coverage, leg: Int) -> Leg {
  Leg {
    leg,
    from: survey.stops[leg],
    to: survey.stops[leg + 1],
    status: found.status(leg),
    witnesses: none,
    needs_you: none,
  }
}

// Nothing that a volunteer is shown of a survey depends on who the other riders were.
pub proof fn other_riders_are_hidden(survey: Survey, a: Coverage, b: Coverage, volunteer_id: Int) {
  require coverage.differ_only_in_other_riders(a, b, volunteer_id)
  claim if view_for_volunteer(survey, a, volunteer_id) returns one
      and view_for_volunteer(survey, b, volunteer_id) returns other {
    one == other
  }

  coverage.other_riders_change_nothing(a, b, volunteer_id)
}
