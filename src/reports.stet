// What a survey has confirmed, and what's left to ride.
import error
import format
import json { Json }
import server/db { Tx }
import server/http { MaybeStaff }
import server/row_ids
import server/verbs { Verbs }
import ./access
import ./bands { Band }
import ./coverage { Coverage }
import ./surveys { Direction, Survey }

pub fn add_routes(edit router: http.Router<Text>) { router.query("GET /surveys/:id", show_survey) }

pub data NamedStretch { from: Text, to: Text, legs: Int }

pub data Progress {
  id: Int,
  route_id: Int,
  direction: Direction,
  band: Band,
  unconfirmed: List<NamedStretch>,
}

pub Progress is Json
pub Progress is row_ids.Searchable { skip unconfirmed }  // A route's stops are never deleted.

pub fn progress(survey: Survey, found: Coverage) -> Progress {
  Progress {
    id: survey.id,
    route_id: survey.route_id,
    direction: survey.direction,
    band: survey.band,
    unconfirmed: found.unconfirmed_stretches().map(stretch => NamedStretch {
      from: survey.stops[stretch.start],
      to: survey.stops[stretch.end],
      legs: stretch.end - stretch.start,
    }),
  }
}

type LegStatus = unreported | needs_second_witness | confirmed

// A coordinator is told who the witnesses are, so as to send someone else. A volunteer is only told
// whether their own report would count.
data Leg {
  leg: Int,
  from: Text,
  to: Text,
  status: LegStatus,
  witnesses: List<Int>?,
  needs_you: Bool?,
}

data SurveyView is Json { progress: format.Flat<Progress>, legs: List<Leg> }

fn show_survey(user: MaybeStaff<Text>, edit tx: Tx, id: Int) -> SurveyView {
  survey = error.found(surveys.find(edit tx, id))
  found = survey.coverage(edit tx)
  is_coordinator = user.staff is not none
  legs = List.filled_by(found.leg_count, leg => {
    witnesses = found.witnesses.filter(seen => seen.leg == leg).map(seen => seen.volunteer_id)
    Leg {
      leg,
      from: survey.stops[leg],
      to: survey.stops[leg + 1],
      status: leg_status(found, leg),
      witnesses: if is_coordinator { some(witnesses) } else { none },
      needs_you: if is_coordinator {
        none
      } else {
        some(found.needs(leg, access.account_id(user.caller.id)))
      },
    }
  })

  SurveyView { progress: format.Flat(progress(survey, found)), legs }
}

fn leg_status(found: Coverage, leg: Int) -> LegStatus {
  if found.is_confirmed(leg) { return :confirmed }
  if found.witnesses.any(witness => witness.leg == leg) {
    :needs_second_witness
  } else {
    :unreported
  }
}
