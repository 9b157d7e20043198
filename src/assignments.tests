import json
import keys
import tasks
import server/scenarios { Reply, move_clock }
import ./scene {
  OrderedSurvey, Person, Ride, admin, morning_survey, new_person, progress, repayment_count,
  status_and_code, take_ride, with_server,
}

with scenarios
with Keys, KeyChecks = scene.fake_keys()

fn finish(survey: OrderedSurvey, letters: Str) {
  for name in ["Kofi", "Yaw"] {
    expect new_person(name).rides(survey, letters).status() == 201
  }
}

test "an assigned ride is repaid even if others finish its legs and the order closes" {
  with_server(() => {
    (ama, survey) = (new_person("Ama"), morning_survey("ABCD"))
    expect ama.gets_assigned(survey, "b", "d").text_at("from") == "B"
    finish(survey, "ABCD")
    _ = survey.close_order()

    trip = ama.rides(survey, "BCD")
    expect trip.text_at("verdict") == "assigned" and trip.json_at("credited_legs") == "[]"
    expect ama.client.get("/assignments?status=ridden").int_at("items.0.trip_id")
      == trip.int_at("id")

    // The promise was for one ride over each leg.
    expect ama.rides(survey, "CD").text_at("verdict") == "order_closed"
    expect repayment_count(ama.client) == 1
  })
}

test "a bus that leaves the route where the stretch begins doesn't cost the ride that was asked for" {
  with_server(() => {
    (ama, survey) = (new_person("Ama"), morning_survey("ABCDE"))
    _ = ama.gets_assigned(survey, "C", "D")
    finish(survey, "ABCDE")
    expect ama.rides(survey, "ABCX").text_at("verdict") == "assigned"
    expect progress(ama.client) == ["pending [2] v1"]
    expect ama.rides(survey, "BCY").text_at("verdict") == "not_needed"

    asked = ama.rides(survey, "CD")
    expect asked.text_at("verdict") == "assigned"
    expect progress(ama.client) == ["ridden [] v1 by {asked.int_at("id")}"]
    expect repayment_count(ama.client) == 2
  })
}

test "a rider who changes bus within the stretch is repaid for each" {
  with_server(() => {
    (ama, survey) = (new_person("Ama"), morning_survey("ABCDE"))
    finish(survey, "ABC")
    expect ama.gets_assigned(survey, "A", "E").json_at("legs_left") == "[0,1,2,3]"
    finish(survey, "CDE")
    expect ama.rides(survey, "ABC").text_at("verdict") == "assigned"
    expect progress(ama.client) == ["pending [2,3] v1"]
    expect ama.rides(survey, "ABC").text_at("verdict") == "not_needed"
    expect ama.rides(survey, "CXE").text_at("verdict") == "assigned"
    expect progress(ama.client) == ["ridden [] v1 by 7"]
    expect ama.rides(survey, "ABCDE").text_at("verdict") == "not_needed"
  })
}

test "a rider who's assigned during a short ride is repaid for the whole stretch too" {
  with_server(() => {
    (ama, survey) = (new_person("Ama"), morning_survey("ABCDE"))
    begun = take_ride(survey, "DE")
    _ = ama.gets_assigned(survey, "A", "E")
    move_clock(1m)
    short = Ride { ..begun, alighted_at: begun.alighted_at + 1m }
    finish(survey, "ABCDE")
    expect ama.submits(short).text_at("verdict") == "assigned"
    expect progress(ama.client) == ["pending [0,1,2] v1"]
    expect ama.rides(survey, "ABCDE").text_at("verdict") == "assigned"
    expect progress(ama.client) == ["ridden [] v1 by 4"]
  })
}

test "a rider who withdraws part way keeps what they earned" {
  with_server(() => {
    (ama, survey) = (new_person("Ama"), morning_survey("ABCDE"))
    id = ama.gets_assigned(survey, "A", "E").int_at("id")
    expect ama.rides(survey, "BC").text_at("verdict") == "assigned"
    expect progress(ama.client) == ["pending [0,2,3] v1"]
    expect ama.gets_assigned(survey, "A", "E").text_at("code") == "already_assigned"

    expect ama.withdraws(id).json_at("legs_left") == "[0,2,3]"
    expect repayment_count(ama.client) == 1
    expect ama.rides(survey, "CD").text_at("verdict") == "needed"
    expect progress(ama.client) == ["withdrawn [0,2,3] v1"]
  })
}

type Position = Int where 0 <= it <= 4

// A ride between two positions on the route ABCDE, which may be the same one.
data Bus { ends: (Position, Position), boards_away: Bool, goes_around: Bool, alights_away: Bool }

fn in_order(ends: (Position, Position)) -> (Position, Position) {
  (min(ends.0, ends.1), max(ends.0, ends.1))
}

fn Bus.stops(self) -> Text {
  (start, end) = in_order(@ends)
  var letters: Text = "ABCDE"[start..end + 1]
  if @goes_around and start < end { letters = "{letters[..1]}Z{letters[letters.size - 1..]}" }
  "{if @boards_away { "X" } else { "" }}{letters}{if @alights_away { "Y" } else { "" }}"
}

// Others have finished the route, so only the assignment can repay these rides.
test "the first ride over each assigned leg is repaid, and at most one other is" (
  buses: [Bus; 10],
) {
  set_time_limit(5m)
  (start, end) = each((0, 4), (1, 3), (2, 3))
  with_server(() => {
    (ama, survey) = (new_person("Ama"), morning_survey("ABCDE"))
    _ = ama.gets_assigned(survey, "ABCDE"[start..start + 1], "ABCDE"[end..end + 1])
    finish(survey, "ABCDE")

    var ridden = Set<Int>(), others_repaid = 0
    for bus in buses {
      (repaid_before, ridden_before) = (repayment_count(ama.client), ridden.size)
      _ = ama.rides(survey, bus.stops())
      repaid = repayment_count(ama.client) - repaid_before

      (first, last) = in_order(bus.ends)
      for leg in max(start, first)..min(end, last) { _ = ridden.add(leg) }
      if ridden.size > ridden_before { expect repaid == 1 } else { others_repaid += repaid }
    }

    expect others_repaid <= 1
  })
}

test "an assigned ride is repaid even if the bus goes another way" {
  with_server(() => {
    (ama, survey) = (new_person("Ama"), morning_survey("ABCD"))
    _ = ama.gets_assigned(survey, "B", "C")
    expect ama.rides(survey, "AXD").text_at("verdict") == "assigned"
  })
}

test "an earlier ride, another stretch or another rider doesn't use an assignment up" {
  with_server(() => {
    (ama, survey) = (new_person("Ama"), morning_survey("ABCD"))
    earlier = take_ride(survey, "CD")
    move_clock(1m)
    _ = ama.gets_assigned(survey, "C", "D")
    finish(survey, "ABCD")
    expect ama.submits(earlier).text_at("verdict") == "not_needed"
    expect ama.rides(survey, "ABC").text_at("verdict") == "not_needed"
    expect ama.rides(survey, "CD").text_at("verdict") == "assigned"
  })
}

test "a ride is only assigned while one of its legs needs that volunteer" {
  with_server(() => {
    (ama, survey) = (new_person("Ama"), morning_survey("ABCD"))
    finish(survey, "AB")
    _ = ama.rides(survey, "BC")
    expect ama.gets_assigned(survey, "A", "C").text_at("code") == "not_needed"

    whole = json.object().put("volunteer_id", ama.id).put("survey_id", survey.id).finish()
    expect ama.client.post("/assignments", whole).status() == 403
    assigned = admin().post("/assignments", whole)
    expect assigned.text_at("from") == "A" and assigned.text_at("to") == "D"
    expect ama.gets_assigned(survey, "C", "D").text_at("code") == "already_assigned"

    _ = survey.close_order()
    expect new_person("Esi").gets_assigned(survey, "C", "D").text_at("code") == "order_closed"
  })
}

test "an assignment names a volunteer, a survey and two of its stops in order" {
  with_server(() => {
    (ama, survey) = (new_person("Ama"), morning_survey("ABC"))
    expect ama.gets_assigned(survey, "A", "X").text_at("code") == "unknown_stop"
    expect ama.gets_assigned(survey, "C", "A").text_at("code") == "wrong_direction"
    expect ama.gets_assigned(survey, "B", "B").text_at("code") == "wrong_direction"
    expect ama.gets_assigned(OrderedSurvey { ..survey, id: 99 }, "A", "B").text_at("code")
      == "unknown_survey"
    expect new_person("Efua", "coordinator").gets_assigned(survey, "A", "B").text_at("code")
      == "unknown_volunteer"
  })
}

// The admin assigns a new volunteer a stretch, and only gives its `from` or its `to`.
fn assign_by_one_end(survey: OrderedSurvey, end: Str, stop: Str) -> Reply {
  who = json.object().put("volunteer_id", new_person("Rider").id).put("survey_id", survey.id)
  admin().post("/assignments", who.put(end, stop).finish())
}

test "the end of a stretch that's left out is the route's" {
  with_server(() => {
    survey = morning_survey("ABCDE")
    for (end, expected) in [("from", "C E [2,3]"), ("to", "A C [0,1]")] {
      made = assign_by_one_end(survey, end, "C")
      expect "{made.text_at("from")} {made.text_at("to")} {made.json_at("legs_left")}" == expected
    }

    for (end, stop) in [("from", "E"), ("to", "A")] {
      refused = assign_by_one_end(survey, end, stop)
      expect status_and_code(refused) == "422 wrong_direction"
    }
  })
}

test "only its volunteer gives an assignment up, and only before the ride" {
  with_server(() => {
    (ama, survey) = (new_person("Ama"), morning_survey("ABC"))
    first = ama.gets_assigned(survey, "A", "C").int_at("id")
    expect Person { id: 1, client: admin() }.withdraws(first).status() == 403
    expect new_person("Esi").withdraws(first).status() == 404
    for _ in 0..2 { expect ama.withdraws(first).text_at("status") == "withdrawn" }

    expect ama.rides(survey, "AB").text_at("verdict") == "needed"

    id = ama.gets_assigned(survey, "A", "C").int_at("id")
    expect ama.rides(survey, "ABC").text_at("verdict") == "assigned"
    expect ama.withdraws(id).text_at("code") == "ridden"
  })
}

test "when two rides are sent at once, one assignment repays one of them" {
  with_server(() => {
    (ama, survey) = (new_person("Ama"), morning_survey("AB"))
    _ = ama.gets_assigned(survey, "A", "B")
    finish(survey, "AB")
    rides = [take_ride(survey, "AB"), take_ride(survey, "AB")]
    replies = simulate(only: [], () => tasks.map_index(2, i => ama.submits(rides[i])))
    expect replies.map(reply => reply.text_at("verdict")).sorted() == ["assigned", "not_needed"]
    expect repayment_count(ama.client) == 1
  })
}

test "when the parts of a stretch are sent at once, each is repaid and the last one finishes it" {
  with_server(() => {
    (ama, survey) = (new_person("Ama"), morning_survey("ABC"))
    _ = ama.gets_assigned(survey, "A", "C")
    finish(survey, "ABC")
    rides = [take_ride(survey, "AB"), take_ride(survey, "BC")]
    replies = simulate(only: [], () => tasks.map_index(2, i => ama.submits(rides[i])))
    expect replies.all(reply => reply.text_at("verdict") == "assigned")
    expect progress(ama.client)
      == ["ridden [] v1 by {max(replies[0].int_at("id"), replies[1].int_at("id"))}"]
  })
}

test "when two rides that only cover a leg are sent at once, one is the spare ride" {
  with_server(() => {
    (ama, survey) = (new_person("Ama"), morning_survey("AB"))
    _ = ama.gets_assigned(survey, "A", "B")
    rides = [take_ride(survey, "AX"), take_ride(survey, "YB")]
    replies = simulate(only: [], () => tasks.map_index(2, i => ama.submits(rides[i])))
    expect replies.map(reply => reply.text_at("verdict")).sorted() == ["assigned", "not_needed"]
    expect progress(ama.client) == ["pending [0] v1"]
  })
}

test "a ride that's sent as its rider withdraws strikes its leg off only if it's repaid" {
  with_server(() => {
    (ama, survey) = (new_person("Ama"), morning_survey("ABC"))
    _ = ama.gets_assigned(survey, "A", "C")
    finish(survey, "ABC")
    ride = take_ride(survey, "AB")
    (trip, withdrawn) =
      simulate(only: [], () => { tasks.all(() => ama.submits(ride), () => ama.withdraws(1)) })

    outcome = (trip.text_at("verdict"), progress(ama.client)[0])
    expect outcome is ("assigned", "withdrawn [1] v1") | ("not_needed", "withdrawn [0,1] v1")
    expect progress(ama.client) == ["withdrawn {withdrawn.json_at("legs_left")} v1"]
  })
}

test "a ride that's assigned just as its leg is finished is either refused or repaid" {
  with_server(() => {
    (ama, yaw, survey) = (new_person("Ama"), new_person("Yaw"), morning_survey("AB"))
    _ = new_person("Kofi").rides(survey, "AB")
    ride = take_ride(survey, "AB")
    (assigned, finished) = simulate(only: [], () => {
      tasks.all(() => ama.gets_assigned(survey, "A", "B"), () => yaw.submits(ride))
    })

    expect finished.text_at("verdict") == "needed"
    was_assigned = assigned.status() == 201
    expect was_assigned or assigned.text_at("code") == "not_needed"
    _ = ama.rides(survey, "AB")
    expect repayment_count(ama.client) == if was_assigned { 1 } else { 0 }
  })
}
