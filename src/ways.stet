// The ways that riders say the bus goes: where they disagree, and where they leave the route.
import error
import json { Json }
import server/db { Page, Tx }
import server/http { SignedIn }
import server/owned
import server/verbs { Verbs }
import ./hops { Detour, KeyedDetour, Place, Side, Way }
import ./surveys

pub fn add_routes(edit router: http.Router<Text>) {
  router.query("GET /surveys/:id/disagreements", list_disagreements)
  router.query("GET /surveys/:id/detours", list_detours)
}

data Disagreement is Json { stop: Text, side: Side, ways: List<Way> }

fn list_disagreements(
  _: SignedIn<Text>,
  edit tx: Tx,
  id: Int,
  paging: owned.Wanted<100>,
) -> Page<Disagreement> {
  survey = error.found(surveys.find(edit tx, id))
  places = tx.page<Place>(hops.disputed_places(survey), "position, key, side", paging.page())
  keys = places.items.map(place => copy place.key)
  ways = hops.ways_at(edit tx, survey, keys)
  items = places.items.map(place => Disagreement {
    stop: place.stop,
    side: place.side,
    ways: ways.filter(at => at.key == place.key and at.side == place.side).map(at => copy at.way),
  })

  Page { items, next: places.next }
}

// If every rider goes around a leg, they don't disagree, and yet it's never confirmed. This says
// why.
fn list_detours(
  _: SignedIn<Text>,
  edit tx: Tx,
  id: Int,
  paging: owned.Wanted<100>,
) -> Page<Detour> {
  survey = error.found(surveys.find(edit tx, id))
  page = tx.page<KeyedDetour>(hops.detours(survey), "from_key, to_key", paging.page())
  Page { items: page.items.map(keyed => copy keyed.detour), next: page.next }
}
