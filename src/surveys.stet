// A survey is one route, in one direction and one time band. Orders that name the same one share
// it, so that no leg has to be ridden again for a second order.
import json { Json }
import sql { Row }
import server/db { Tx }
import server/row
import ./access { Coordinator, Volunteer, Witnesses }
import ./bands { Band }
import ./bus_routes { Route }
import ./coverage { Coverage, Witness }
import ./itinerary { Itinerary }
import ./replay { FirstReport }

pub type Direction = outbound | inbound
pub Direction is Json
pub Direction is Row

// `stops` are those of the route's latest version, in this direction.
pub data Survey {
  id: Int,
  route_id: Int,
  route_version: Int,
  direction: Direction,
  band: Band,
  stops: List<Text>,
}

pub Survey is Row

// This picks the stops in SQL, and not by `both_ways`, so that an order of 200 surveys doesn't read
// the other direction's too.
fn all() -> sql.Rows<Survey> {
  """
    select survey.id, survey.route_id, route.version as route_version, survey.direction, survey.band,
      case when survey.direction = 'outbound' then route.outbound else route.inbound end as stops
    from {access.surveys()} join {access.routes()} on route.id = survey.route_id
    """
}

pub fn find(edit tx: Tx, id: Int) -> Survey? { tx.find<Survey>(all(), id) }

pub fn of_route(edit tx: Tx, route_id: Int) -> List<Survey> {
  tx.all<Survey>("select * from {all()} survey where route_id = {route_id} order by id")
}

pub fn of_order(edit tx: Tx, order_id: Int) -> List<Survey> {
  named = all().where(
    "id in (select link.survey_id from {access.order_surveys()} link where link.order_id = {order_id})"
  )
  tx.all<Survey>("select * from {named} survey order by id")
}

// Returns the survey if an order had named it by that time, even one that has closed since.
pub fn ordered_before(
  edit tx: Tx,
  route_id: Int,
  direction: Direction,
  band: Band,
  moment: Moment,
) -> Survey? {
  tx.one<Survey>("""
    select * from {all()} survey
    where route_id = {route_id} and direction = {direction} and band = {band} and exists (
      select 1 from {access.order_surveys()} link join {access.orders()} on survey_order.id = link.order_id
      where link.survey_id = survey.id and survey_order.issued_at <= {moment})
    """)
}

// Takes the latest version of the survey's route, or an earlier one.
fn Survey.route_at(self, edit tx: Tx, version: Int) -> Route {
  row.required(bus_routes.find_version(edit tx, @route_id, version))
}

// Returns the route's stops in the survey's direction, and then those in the other.
fn Survey.both_ways(self, route: Route) -> (read List<Text>, read List<Text>) {
  match @direction {
    :outbound => (route.outbound, route.inbound)
    :inbound => (route.inbound, route.outbound)
  }
}

pub fn Survey.stops_at(self, edit tx: Tx, version: Int) -> List<Text> {
  route = @route_at(edit tx, version)
  @both_ways(route).0
}

pub fn Survey.itinerary(self, edit tx: Tx, version: Int) -> Itinerary {
  @itinerary_in(@route_at(edit tx, version))
}

pub fn Survey.itinerary_in(self, route: Route) -> Itinerary {
  (stops, other_way) = @both_ways(route)
  Itinerary(stops, other_way, route.spellings.value)
}

pub fn Survey.has_open_order(self, edit tx: Tx) -> Bool {
  row.required(tx.one<Bool>("""
    select exists (
      select 1 from {access.order_surveys()} link
      join {access.orders()} on survey_order.id = link.order_id
      where link.survey_id = {@id} and survey_order.closed_at is null)
    """))
}

// How long after a ride ends it can still be sent under an order that has since closed.
const time_to_send = 48h

// Whether an order counts as open for a trip: it's open now, or it was during the ride and the trip
// is sent in time.
pub fn Survey.has_order_for_trip(
  self,
  edit tx: Tx,
  boarded_at: Moment,
  alighted_at: Moment,
  sent_at: Moment,
) -> Bool {
  is_in_time = sent_at - alighted_at <= time_to_send
  row.required(tx.one<Bool>("""
    select exists (
      select 1 from {access.order_surveys()} link
      join {access.orders()} on survey_order.id = link.order_id
      where link.survey_id = {@id} and (survey_order.closed_at is null
        or {is_in_time} and survey_order.issued_at <= {alighted_at}
          and survey_order.closed_at > {boarded_at}))
    """))
}

// Only the first two volunteers to report a leg are its witnesses, so this reads at most two rows
// for each leg.
pub fn Survey.coverage(self, edit tx: Tx) -> Coverage {
  witnesses = tx.all<Witness>("""
    select leg, volunteer_id from {access.witnesses()}
    where survey_id = {@id} and route_version = {@route_version} order by leg, trip_id
    """)

  Coverage(@stops.size - 1, witnesses)
}

// Makes the rider a witness to the legs that their new trip was credited with.
pub fn Survey.credit(self, rider: Volunteer, edit tx: Tx, trip_id: Int, legs: [Int]) {
  reports = legs.map(leg => FirstReport { leg, volunteer_id: rider.id, trip_id })
  @save_witnesses(edit tx, access.own_witnesses(rider), reports)
}

// Gives a new version of the route its witnesses. Those of earlier versions are kept.
pub fn Survey.add_witnesses(self, coordinator: Coordinator, edit tx: Tx, reports: [FirstReport]) {
  @save_witnesses(edit tx, access.editable_witnesses(coordinator), reports)
}

data NewWitness is Row {
  survey_id: Int,
  route_version: Int,
  leg: Int,
  volunteer_id: Int,
  trip_id: Int,
}

fn Survey.save_witnesses(
  self,
  edit tx: Tx,
  rows: sql.Writable<Witnesses, sql.Everyone>,
  reports: [FirstReport],
) {
  _ = tx.insert_all(rows, reports.map(report => NewWitness {
    survey_id: @id,
    route_version: @route_version,
    leg: report.leg,
    volunteer_id: report.volunteer_id,
    trip_id: report.trip_id,
  }))
}
