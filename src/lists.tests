// The lists whose rows each belong to a volunteer.
import keys
import server/scenarios { Reply }
import ./scene { Person, admin, morning_survey, new_payout, new_person, with_server }

with scenarios
with Keys, KeyChecks = scene.fake_keys()

// Ama and Kofi each have an assignment, a trip and an unpaid payout.
fn start() -> (Person, Person) {
  (ama, kofi, survey) = (new_person("Ama"), new_person("Kofi"), morning_survey("ABCDE"))
  for rider in [ama, kofi] {
    _ = (rider.is_sent(survey, "A", "E"), rider.rides(survey, "AB"), new_payout(rider))
  }

  (ama, kofi)
}

fn owners(page: Reply) -> List<Int> {
  List.filled_by(page.int_at("items.size"), at => page.int_at("items.{at}.volunteer_id"))
}

fn is_refused_for(reply: Reply, name: Str) -> Bool {
  reply.status() == 400 and reply.text_at("error").contains("\"{name}\"")
}

test "a list of one volunteer's payouts, trips or assignments has nobody else's" {
  with_server(() => {
    (ama, kofi) = start()
    expect owners(admin().get("/payouts?volunteer_id={kofi.id}&is_paid=false")) == [kofi.id]
    expect owners(admin().get("/payouts?volunteer_id={kofi.id}&is_paid=true")) == []
    for list in ["payouts", "trips", "assignments"] {
      expect owners(admin().get("/{list}?volunteer_id={kofi.id}")) == [kofi.id]
      expect owners(ama.client.get("/{list}?volunteer_id={kofi.id}")) == []
    }
  })
}

test "a parameter that a list doesn't have is refused by name, and those for paging aren't" {
  with_server(() => {
    (ama, kofi) = start()
    expect is_refused_for(admin().get("/repayments?volunteer=2"), "volunteer")
    expect is_refused_for(admin().get("/payouts?survey_id=1"), "survey_id")

    first = admin().get("/payouts?limit=1")
    expect owners(first) == [ama.id]
    expect owners(admin().get("/payouts?limit=1&after={first.text_at("next")}")) == [kofi.id]
  })
}
