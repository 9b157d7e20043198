// Reads a survey's stored trips, with their stops as a version of the route understands them.
import sql { Row }
import server/db { Tx }
import ./access { Trips }
import ./itinerary { Itinerary }

// `typed` has a trip's stops as they were sent, and `keys` those of the stops that they stand for.
pub data TripStops {
  trip_id: Int,
  volunteer_id: Int,
  is_late: Bool,
  typed: List<Text>,
  keys: List<Text>,
}

// This many of the longest trips are read well within a request's limits on memory and CPU time.
const batch_size = 50

// A survey's trips, a few at a time. Each volunteer's come in the order that they were sent, and
// they come together, since they repeat most of each other's hops.
pub type Batches { trips: sql.Rows<Trips>, ids: List<Int>, done: Size = 0 }

pub fn Batches.new(edit tx: Tx, take trips: sql.Rows<Trips>, survey_id: Int) -> Batches {
  ids = tx.all<Int>(
    "select id from {trips} where survey_id = {survey_id} order by volunteer_id, id"
  )
  Batches { trips, ids }
}

data StoredTrip is Row { id: Int, volunteer_id: Int, is_late: Bool, stops: List<Text> }

// Returns none once every trip has been read.
pub fn Batches.read_next(edit self, edit tx: Tx, route: Itinerary) -> List<TripStops>? {
  ids = @ids[@done..].first_items(batch_size)
  if ids.is_empty() { return none }

  var batch = List<TripStops>()
  for trip in take tx.all<StoredTrip>("""
    select id, volunteer_id, is_late, stops from {@trips} where id = any({ids})
    order by volunteer_id, id
    """) {
    keys = route.keys_of(trip.stops)
    StoredTrip { id, volunteer_id, is_late, stops } = take trip
    batch.push(TripStops { trip_id: id, volunteer_id, is_late, typed: stops, keys })
  }

  @done += ids.size
  batch
}
