// Each scene is played in two worlds that differ in one secret. Ama then calls every route, and
// has to be sent the same bytes in both. That covers counts, orders and refusals, and routes that
// are added later.
import keys
import server/scenarios { Reply }
import server/two_worlds
import ./scene {
  OrderedSurvey, Person, Ride, record_transfer, morning_survey, new_payout, new_person, take_ride,
  with_server,
}

with scenarios
with Keys, KeyChecks = scene.fake_keys()

// Ama has a trip, a payout and an assignment of her own, in the same survey as the secret.
fn take_part(ama: Person) -> OrderedSurvey {
  survey = morning_survey("ABCDE")
  _ = (ama.rides(survey, "ABC"), new_payout(ama), ama.gets_assigned(survey, "C", "E"))
  survey
}

// They confirm a leg, disagree with Ama, take a detour and leave a leg with one witness.
fn rides_and_is_paid(rider: Person, survey: OrderedSurvey, fare: scene.Amount) -> Reply {
  _ = rider.gets_assigned(survey, "A", "B")
  trip = rider.submits(Ride { ..take_ride(survey, "ABXDE"), fare })
  payout_id = new_payout(rider).int_at("id")
  expect record_transfer(payout_id, "{rider.id} got {fare}").status() == 200
  expect rider.gets_assigned(survey, "C", "D").status() == 201
  trip
}

// two_worlds can't make these requests up.
fn probe_trips(ama: Person, survey: OrderedSurvey, others_trip: Reply) {
  for id in [1, others_trip.int_at("id")] { _ = (ama.corrects_fare(id, 4.50), ama.takes_back(id)) }

  // She takes back a detour that the other rider took too.
  expect ama.takes_back(ama.rides(survey, "BX").int_at("id")).status() == 200
}

test "a volunteer can't tell who else rode, was assigned or was paid" {
  set_time_limit(5m)
  two_worlds.run(with_server, worlds => {
    (ama, kofi, yaw) = (new_person("Ama"), new_person("Kofi"), new_person("Yaw"))
    survey = take_part(ama)
    trip = worlds.secretly_either(
      owner: kofi.client,
      outsiders: [ama.client],
      () => rides_and_is_paid(kofi, survey, 4.50),
      () => rides_and_is_paid(yaw, survey, 4.50),
    )

    probe_trips(ama, survey, trip)
  })
}

test "a volunteer can't tell what another was paid" {
  set_time_limit(5m)
  two_worlds.run(with_server, worlds => {
    (ama, kofi) = (new_person("Ama"), new_person("Kofi"))
    survey = take_part(ama)
    trip = worlds.secretly_either(
      owner: kofi.client,
      outsiders: [ama.client],
      () => rides_and_is_paid(kofi, survey, 4.50),
      () => rides_and_is_paid(kofi, survey, 70),
    )

    probe_trips(ama, survey, trip)
  })
}
