# Minibus Survey Assignments

An HTTP service on Postgres for volunteers who map Accra's shared minibus routes. Coordinators order surveys and assign rides, and volunteers submit the stops that they passed. The service aligns each trip with the route, credits its legs and prepares the fare's repayment. It reports the stretches that are still unconfirmed, and the places where riders disagree. NOTES.md has the rules, and the choices made where SPEC.md is silent.

## Running it
Build it with `stet release`, and give it an empty database in Postgres 14 or later. It creates its own tables, and any number of copies can share them. `HOST` and `PORT` change where it listens. A build from before trips could be late won't start on today's tables. Stop any that's still running, since it gives no grace, and can't correct a route whose late trips would be witnesses. One from before routes had versions would also misread corrections and spellings.

    export DATABASE_URL=postgres://minibus@localhost/minibus
    export ADMIN_TOKEN=$(openssl rand -hex 16)  # signs in as the first coordinator
    out/main &

This orders a survey at every time of day, submits a partial ride and repays it:

    call() { token=$1 target=$2; shift 2; curl -s "127.0.0.1:8080$target" -H "Authorization: Bearer $token" "$@"; echo; }

    call $ADMIN_TOKEN /accounts --json '{"name": "Ama", "role": "volunteer"}'
    AMA=$(call $ADMIN_TOKEN /accounts/2/token -X POST | cut -d'"' -f4)
    call $ADMIN_TOKEN /routes --json '{"name": "Circle to Mallam", "outbound": ["Circle", "Kaneshie", "Odorkor", "Mallam"]}'
    call $ADMIN_TOKEN /orders --json '{"title": "January", "surveys": [
      {"route_id": 1, "direction": "outbound", "band": "morning"}, {"route_id": 1, "direction": "outbound", "band": "midday"},
      {"route_id": 1, "direction": "outbound", "band": "evening"}, {"route_id": 1, "direction": "outbound", "band": "night"}]}'

    sleep 1; boarded=$(date -u +%FT%TZ); sleep 1
    call $AMA /trips --json '{"route_id": 1, "direction": "outbound", "stops": ["Circle", "Kaneshie", "Odorkor"],
      "boarded_at": "'$boarded'", "alighted_at": "'$(date -u +%FT%TZ)'", "fare": 4.50}'
    call $AMA /orders/1

    call $ADMIN_TOKEN /payouts --json '{"volunteer_id": 2}'
    call $ADMIN_TOKEN /payouts/1/paid --json '{"reference": "MOMO-1234"}'

## The API
A *survey* is one route in one direction (`outbound` or `inbound`) and one band of Accra time: `morning` from 05:00, `midday` from 10:00, `evening` from 15:00 or `night` from 20:00. A *leg* runs from one expected stop to the next, and legs are numbered from 0. Fares are in cedis.

Every call needs a bearer token. Of trips, assignments, repayments and payouts, a volunteer sees only their own. A `?` marks a field that may be left out.

| Call | Who | What it does |
|-|-|-|
| `POST /accounts` `{name, role}`, `GET /accounts` | Coordinator | Adds a `volunteer` or a `coordinator`, or lists them |
| `POST /accounts/:id/token` | Coordinator | Issues a token, and ends the last one. It refuses account 1, whose only token is `ADMIN_TOKEN` |
| `POST /routes` `{name, outbound, inbound?, spellings?}` | Coordinator | Adds a route's stops, as `version` 1. `inbound` is the reverse of `outbound` unless it's given. Each spelling is `{name, stop}` |
| `PUT /routes/:id` `{version, name, outbound, inbound?, spellings?, drops_stops?}` | Coordinator | Corrects the latest `version`, and replies with the next. Any other is 409 `stale_version` |
| `GET /routes`, `GET /routes/:id` | Both | Shows routes at their latest version, or one route at `?version=N` |
| `POST /orders` `{title, surveys}`, `POST /orders/:id/close` | Coordinator | Issues an order, or closes it |
| `GET /orders`, `GET /orders/:id` | Both | Lists orders, or shows one with `is_filled` and each survey's `unconfirmed` stretches |
| `GET /surveys/:id` | Both | Shows each leg as `unreported`, `needs_second_witness` or `confirmed`. A coordinator sees its `witnesses`, and a volunteer whether it `needs_you` |
| `GET /surveys/:id/disagreements` | Both | Lists the stops where riders' ways part or meet, and how many volunteers reported each way. A place shows up to 20 `ways`: the expected one, if it was reported, and the most reported. `more_ways` counts the rest, which are all among the detours |
| `GET /surveys/:id/detours` | Both | Lists the hops that riders reported and the route doesn't expect |
| `POST /assignments` `{volunteer_id, survey_id, from?, to?}` | Coordinator | Assigns a stretch, and so promises to repay the first ride over each of its legs |
| `GET /assignments` | Both | Shows each with its `legs_left`, and the `route_version` that it was made in. Filters by `volunteer_id`, `survey_id` and a `status` of `pending`, `ridden` or `withdrawn` |
| `POST /assignments/:id/withdraw` | Volunteer | Gives an assignment up, even part way. Its `legs_left` and what it has repaid stay as they are |
| `POST /trips` `{route_id, direction, stops, boarded_at, alighted_at, fare}` | Volunteer | Submits a ride. The reply has its `reported_legs`, the `credited_legs` that needed it, the `route_version` that those refer to, `is_late` and a `verdict`. `assigned`, `needed` and `needed_later` are repaid, and `not_needed` and `order_closed` aren't |
| `GET /trips`, `GET /trips/:id` | Both | Filters by `volunteer_id` and `survey_id` |
| `PUT /trips/:id/fare` `{fare}` | Volunteer | Corrects a fare that isn't in a payout yet |
| `POST /trips/:id/withdraw` | Volunteer | Takes back a trip that has no repayment and has never been a witness, in any version of its route, and replies with it as it was. Any other is 409 `trip_counted` |
| `GET /repayments` | Both | Filters by `volunteer_id`, `payout_id` and `is_due` |
| `POST /payouts` `{volunteer_id, max_fare?}` | Coordinator | Gathers the fares that are due and no higher than any `max_fare`. The others stay due, and can still be corrected. Do this before sending the money |
| `POST /payouts/:id/paid` `{reference}` | Coordinator | Records that the money was sent |
| `GET /payouts` | Both | Filters by `volunteer_id` and `is_paid` |

An assignment's `legs_left` begin as every leg of its stretch, confirmed or not. Only its rider's trips change them, and none that ended before it was made. A trip *rides* the legs between its earliest and latest stops on the route, whichever way the bus went. If it rides any that are left, it's `assigned`, and they're struck off. A trip that boards or alights off the route also *covers* the next leg at that end. The first that covers a leg that's left and rides none is `assigned` too, as the assignment's one *spare ride*, and strikes nothing off. Once no leg is left, the assignment is `ridden`, and has the finishing trip's `trip_id`.

A trip is in the band in which its rider boarded, unless it's *late*. It's late if they boarded less than 30 minutes after a band ended, it would have been `assigned` had they boarded in that band, and it wouldn't be in the band in which they did. It's then that assignment's ride, with its `survey_id` and the times that were sent, whether or not the later band was ordered. It's repaid, and its stops count in the survey's detours and disagreements. But it's never credited with a leg or made a witness, since a leg is only confirmed by reports from one band.

A trip that isn't `assigned` is `needed` if it's credited with a leg and an order counts as open for it. One counts if it's open when the trip is sent. So does one that was issued by the time the ride ended and closed after the rider boarded, if the trip is sent at most 48 hours after the ride ended. With no such order, the trip is `order_closed`.

A trip that's taken back is gone, and its times are free, so a ride that was sent under the wrong route can be sent again under the right one. Every report and later correction is as if it had never been sent. It still counts toward its rider's 100 a day. Taking one back may read all of its rider's trips in that survey, which takes up to 10 seconds if they have 5,000 of the longest.

A spelling's `name` is read as its `stop`, in both directions, in old and new trips and in an assignment's `from` and `to`. Reports show the stop's own name. It's 422 `bad_spelling` if `stop` is on neither list, or if `name` is on either or is given twice.

A correction that leaves out `spellings` keeps them, and they're checked as if they were sent. `[]` clears them. One that leaves out `inbound` keeps that too, unless it was the reverse of the old `outbound`, when it's the reverse of the new.

A correction keeps a route's surveys and their orders, and works their witnesses, disagreements and detours out again from every stored trip. A stored trip keeps its `stops` and its legs, and a hop from a stop to itself is ignored. A `not_needed` trip that becomes a witness's first report of a leg is `needed_later`, and its fare is due. No other verdict changes, and no repayment is taken back.

An assignment keeps the stops that it was made with. A trip's stop is matched to those by that version's spellings, or failing that by the latest's, taking the earliest match. While it's pending, its rider's trips in that survey may fit either those stops or the latest, and count toward it whichever way they run. Credit always goes by the latest.

Nothing can tell a renamed stop from a dropped one. So a correction is 409 `stop_assigned`, and changes nothing, if it would lose a stop at either end of a leg that's left on a pending assignment. That's a stop whose assigned name the route now reads as a stop in that direction, directly or by a spelling, and afterwards wouldn't. The `error` names one, and a correction's other refusals come first. To rename the stop, give its old name as a spelling. To drop it, send `"drops_stops": true`. **A dropped stop's rider must use its old name,** since a ride under any new one may not be repaid.

Correcting a route with 5,000 trips of 200 stops, by 50 volunteers, takes 1 to 3 seconds, or up to 10 with the longest names. It takes about 30 if they hold a million hops, counting each once per volunteer, and the correction changes every stop. If new trips keep arriving, a correction has to start again a few times, and then other writes wait for it, for up to 15 seconds. One that takes longer than that needs a quiet moment on every route, and may get 503.

A list is `{items, next}`, with up to 100 items. Pass `next` as `?after=` for the rest, and `?limit=` for smaller pages. On trips, assignments, repayments and payouts, any parameter besides those and the list's filters is 400, and the `error` names it. A refusal is `{error}`, and has a `code`, such as `same_ride`, if it comes from one of the rules. To retry a write safely, send an `Idempotency-Key` header. A trip that's sent several times at once without one is answered rightly, but eight copies have taken 25 seconds. `GET /healthz` needs no token, and doesn't look at the database.

A name has up to 100 characters, a route or a trip 200 stops, a route 400 spellings, and an order 200 surveys. A ride lasts up to 12 hours and costs up to 1,000 cedis, and a volunteer may submit 100 in a day. A volunteer may make 500 writes of any kind at once, counting retries and refusals, and gets another about every three minutes. Past that the reply is 429. Each copy of the server keeps its own count of those, until it restarts.

Two trips are the same ride if they're one volunteer's and their times overlap. Nothing can tell one ride that's sent as two halves from a change of bus, so each half can be repaid. A trip with the same route, direction, times and stops as one that its rider has stored is 409 `same_ride`, whatever has become of the route or their assignment, though a 429 comes first.

## How sure it is
**Proved,** of the functions that judge one trip or report on a survey. The proofs take what those functions are given on trust, so the work around them is only tested:
- Finding the right surveys, their stops, legs and witnesses, a trip's band, the rider's pending assignment, and whether an order counts as open.
- Matching names and spellings to stops. A stop that's renamed without a spelling is another stop, even for a rider who was assigned it, which is why such a correction has to say `drops_stops`.
- Refusing a trip, even an assigned one, for its times, a survey that wasn't ordered, a repeated stop, an overlap with another ride, or the limits above.
- Saving the answer, and writing the reply. The database checks much of what's saved, as listed further down.

Of a trip:
- It reports a leg exactly when it lists the leg's two stops in order, with none between.
- It's credited with exactly the reported legs that are unconfirmed and don't have its rider as a witness already. If they boarded outside the survey's band, it's credited with none.
- It rides exactly the legs between its earliest and latest stops on the route. It covers those, and the next leg at an end where it boarded or alighted off the route.
- It *fits* a list of stops if it covers a leg, and doesn't end earlier on the list than it began. It's `off_route` or `wrong_direction` exactly when it fits neither the route's latest stops nor those of its rider's pending assignment. The latest stops decide which.
- If it isn't `assigned`, it's judged repayable exactly when it's credited with a leg and an order counts as open. Whether an unpaid trip is `not_needed` or `order_closed` is only tested.

Of a trip whose rider has a pending assignment, made by the time the ride ended. These go by the assignment's own stops, whatever has been confirmed, closed or corrected since:
- An accepted trip strikes off exactly the legs that it rides, out of those that are left.
- It's `assigned`, and so repayable, exactly when it strikes a leg off, or covers one that's left while the spare ride is unused.
- So a trip that rides or lists a leg that's left is judged repayable, unless it ends earlier on those stops than it began. This relies on a route having no stop twice, which is checked as it's added or corrected.

Of the grace:
- It's exactly the 30 minutes from a band's end, on any date from 1970 to 9999.
- A trip in the grace is late exactly when it would be accepted as `assigned` in the band that ended, and wouldn't in the next.
- If it would have been `assigned` in time, it's judged repayable in one of those two bands. If it's late, it strikes off the same legs as it would have in time.

Of a survey:
- It shows each leg under its two stops. A leg is `confirmed` exactly when two different volunteers are its witnesses, `unreported` when it has none, and otherwise `needs_second_witness`.
- Its unconfirmed stretches hold exactly the legs that aren't confirmed. They're in the route's order and named by its stops, and no two overlap or touch.
- An order `is_filled` exactly when every leg of its surveys is confirmed.
- A correction picks as a leg's witnesses the first two different volunteers to list it, each with their first trip that did. Reading the trips in order, leaving out the late ones and making a trip `needed_later` aren't proved.

Of a correction:
- The search for an assigned stop that it would lose misses none at either end of a leg that's left, and names no other. Finding the pending assignments and their legs, reading a name as a stop, and refusing the correction are only tested.

Of callers:
- `GET /surveys/:id` shows a volunteer the same whoever the other riders were. For the other calls, that's only tested.
- Every call that writes is for coordinators alone, except submitting a trip, correcting its fare, taking it back and withdrawing an assignment. Telling who is calling, and whether they're a coordinator, is only tested.

**Checked by the database on every write,** and tested:
- A volunteer's trips never overlap in time. Only a trip's fare changes, or its verdict from `not_needed` to `needed_later`. That happens exactly when it's a witness in a later version of its route.
- A trip is only removed if it has no repayment, has never been a witness and counts toward no assignment. It leaves a record of when it was sent. A witness is never removed.
- A trip has one repayment, equal to its fare, if it was judged repayable, and otherwise none. A repayment is never removed.
- A repayment goes into one payout, whose total is the sum of its repayments, which holds no fare above its `max_fare`, and which is marked paid once.
- A new trip can't leave a leg that it rode on a pending assignment. If it only covers one that's left, it's `assigned` unless the spare ride has been used.
- A trip is judged `assigned` exactly when it struck a leg off, was a spare ride or finished an assignment. A leg is struck off once, by a trip that rode it, and an assignment has one spare ride, which covered a leg of its stretch. So it repays at most one ride per leg, plus one.
- An assignment only becomes `ridden` when no leg is left, and doesn't change once it's ridden or withdrawn. It's never removed or given other terms.
- In its own version of the route, a trip's witnesses are exactly the legs that it was credited with, which are among those that it reported, and they name its rider and its survey.
- A new trip is in the band of its boarding time, or if it's late, in the band that ended less than 30 minutes before. A late trip is `assigned`, and is never a witness in any version of its route.
- Surveys never change, and a route only changes to its next version, while the last is kept as it was.
- A new trip or assignment refers to the route's latest version. The legs that a trip rides and covers go by the version of any pending assignment.
- The admin's account has no stored token.

The database takes the server's word for which legs a trip's stops report, ride and cover, and for the witnesses that a correction finds. An assignment that an earlier release marked as `ridden` has no struck legs, and the first release's trips have no covered stretch.

**Checked by the compiler:** one module may read everyone's witnesses, and lists them only for a coordinator. One other may read everyone's hops.

**Only tested:** which rows a caller may see and change, that a list's filters leave out the right rows, that only an account's newest token works, the limits on a volunteer, when a ride may be assigned, which orders count as open for a trip, that an assignment becomes `ridden` as soon as no leg is left, that a trip counts toward one assignment at most, that a stored trip gets `same_ride` if it's sent again, that a payout gathers every fare that qualifies, that a correction keeps what it leaves out, disagreements and detours, that a survey doesn't depend on the corrections in between or on trips that were taken back, and races, crashes and retries. The tests compare the server with a plain model, and race two built copies on one database. They also check that no reply to a volunteer depends on who else rode, or on what they were paid.
