// The ways that riders say the bus goes: where they disagree, and where they leave the route.
import error
import json { Json }
import server/db { Page, Tx }
import server/http { SignedIn }
import server/owned
import server/verbs { Verbs }
import ./hops { Detour, KeyedDetour, Place, Side, Way }
import ./surveys

pub fn add_routes(edit router: http.Router<Text>) {
  router.query("GET /surveys/:id/disagreements", list_disagreements)
  router.query("GET /surveys/:id/detours", list_detours)
}

// `more_ways` is how many were left out of `ways`.
data Disagreement is Json { stop: Text, side: Side, ways: List<Way>, more_ways: Int }

fn list_disagreements(
  _: SignedIn<Text>,
  edit tx: Tx,
  id: Int,
  paging: owned.Wanted<100>,
) -> Page<Disagreement> {
  survey = error.found(surveys.find(edit tx, id))
  places = tx.page<Place>(hops.disputed_places(survey), "position, key, side", paging.page())
  keys = places.items.map(place => copy place.key)
  ways = hops.main_ways_at(edit tx, survey, keys)
  items = places.items.map(place => {
    here = ways.filter(at => at.key == place.key and at.side == place.side)
    Disagreement {
      stop: place.stop,
      side: place.side,
      ways: here.map(at => copy at.way),
      more_ways: here[0].way_count - here.size,
    }
  })

  Page { items, next: places.next }
}

// If every rider goes around a leg, they don't disagree, and yet it's never confirmed. This says
// why.
fn list_detours(
  _: SignedIn<Text>,
  edit tx: Tx,
  id: Int,
  paging: owned.Wanted<100>,
) -> Page<Detour> {
  survey = error.found(surveys.find(edit tx, id))
  page = tx.page<KeyedDetour>(hops.detours(survey), "from_key, to_key", paging.page())
  Page { items: page.items.map(keyed => copy keyed.detour), next: page.next }
}
