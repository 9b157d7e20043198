// The lists whose rows each belong to a volunteer.
import keys
import server/scenarios { Reply, TestClient }
import ./scene {
  Person, admin, record_transfer, morning_survey, new_payout, new_person, with_server,
}

with scenarios
with Keys, KeyChecks = scene.fake_keys()

// Ama and Kofi each have an assignment, a trip and an unpaid payout.
fn start() -> (Person, Person) {
  (ama, kofi, survey) = (new_person("Ama"), new_person("Kofi"), morning_survey("ABCDE"))
  for rider in [ama, kofi] {
    _ = (rider.gets_assigned(survey, "A", "E"), rider.rides(survey, "AB"), new_payout(rider))
  }

  (ama, kofi)
}

fn owners(page: Reply) -> List<Int> {
  List.filled_by(page.int_at("items.size"), at => page.int_at("items.{at}.volunteer_id"))
}

fn refuses_parameter(reply: Reply, name: Str) -> Bool {
  reply.status() == 400 and reply.text_at("error").starts_with("{name}: ")
}

test "a list of one volunteer's payouts, trips or assignments has nobody else's" {
  with_server(() => {
    (ama, kofi) = start()
    expect owners(admin().get("/payouts?volunteer_id={kofi.id}&is_paid=false")) == [kofi.id]
    expect owners(admin().get("/payouts?volunteer_id={kofi.id}&is_paid=true")) == []
    for list in ["payouts", "trips", "assignments"] {
      expect owners(admin().get("/{list}?volunteer_id={kofi.id}")) == [kofi.id]
      expect owners(ama.client.get("/{list}?volunteer_id={kofi.id}")) == []
    }
  })
}

test "a parameter that a list doesn't have is refused by name, and those for paging aren't" {
  with_server(() => {
    (ama, kofi) = start()
    expect refuses_parameter(admin().get("/repayments?volunteer=2"), "volunteer")
    expect refuses_parameter(admin().get("/payouts?survey_id=1"), "survey_id")

    first = admin().get("/payouts?limit=1")
    expect owners(first) == [ama.id]
    expect owners(admin().get("/payouts?limit=1&after={first.text_at("next")}")) == [kofi.id]
  })
}

test "an empty filter is left out, and orders ignore a filter that they don't have" {
  with_server(() => {
    (ama, kofi) = start()

    // One transfer's reference may be on several payouts.
    for id in [1, 2] { expect record_transfer(id, "MOMO-1").status() == 200 }

    expect owners(admin().get("/payouts?volunteer_id=")) == [ama.id, kofi.id]
    expect owners(kofi.client.get("/payouts?volunteer_id=")) == [kofi.id]
    orders = admin().get("/orders?volunteer_id=2")
    expect orders.status() == 200 and orders.body == admin().get("/orders").body
  })
}

// Each filter comes with a value that it may have.
table Listed  | filters: Str {
  trips       | "survey_id=1"
  assignments | "survey_id=1 status=pending"
  repayments  | "payout_id=2 is_due=true"
  payouts     | "is_paid=false"
}

// Follows the list's pages to its end, and returns each item's owner and JSON.
fn every_item(client: TestClient, target: Str) -> List<(Int, Text)> {
  var items = List<(Int, Text)>(), page = client.get(target)
  loop {
    for at, owner in owners(page) { items.push((owner, page.json_at("items.{at}"))) }
    if not page.body.contains(`"next"`) { return items }
    page = client.get("{target}&after={page.text_at("next")}")
  }
}

test "filtering by a volunteer picks out exactly their rows, for any caller, filter and page" {
  list = each(Listed.all)
  with_server(() => {
    (ama, kofi) = start()
    other = morning_survey("ABC")
    for rider in [kofi, ama] {
      _ = (rider.gets_assigned(other, "A", "B"), rider.rides(other, "AB"), new_payout(rider))
      _ = rider.rides(other, "BC")
    }

    _ = record_transfer(3, "MOMO-1")
    for client in [admin(), ama.client] {
      for filter in ["limit=100", "limit=1"] + list.filters.words().list() {
        target = "/{list.name}?{filter}"
        everyone = every_item(client, target)
        for id in [0, 1, ama.id, kofi.id] {
          expect every_item(client, "{target}&volunteer_id={id}")
            == everyone.filter(((owner, _)) => owner == id)
        }
      }
    }
  })
}

test "a list takes its own parameters, and refuses any other by name" {
  list = each(Listed.all)
  with_server(() => {
    (ama, kofi) = start()
    own = list.filters.words().list() + ["volunteer_id=3", "limit=1", "after="]
    mistyped = ["volunteer=3", "Volunteer_id=3", "volunteer_id[]=3", "page=", "next"]
    for sent in own + mistyped + Listed.all.flat_map(other => other.filters.words().list()) {
      for client in [admin(), ama.client] {
        reply = client.get("/{list.name}?{sent}")
        expect if own.has(sent) {
          reply.status() == 200
        } else {
          refuses_parameter(reply, sent.cut('=').0)
        }
      }
    }

    // A name isn't missed for coming after a good one, or for being escaped.
    expect refuses_parameter(admin().get("/{list.name}?limit=1&%76olunteer=3"), "volunteer")
    expect owners(admin().get("/{list.name}?%76olunteer_id={kofi.id}&")) == [kofi.id]
    for unclear in ["=3", "volunteer_id=2&volunteer_id=3"] {
      expect admin().get("/{list.name}?{unclear}").status() == 400
    }
  })
}
