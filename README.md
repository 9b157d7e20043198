# Minibus Survey Assignments

An HTTP service on Postgres for volunteers who map Accra's shared minibus routes. Coordinators order surveys and assign rides, and volunteers submit the stops that they passed. The service aligns each trip with the route, credits its legs and prepares the fare's repayment. It reports the stretches that are still unconfirmed, and the places where riders disagree. NOTES.md has the rules, and the choices made where SPEC.md is silent.

## Running it
Build it with `stet release`, and give it an empty database in Postgres 14 or later. It creates its own tables, and any number of copies can share them. `HOST` and `PORT` change where it listens.

    export DATABASE_URL=postgres://minibus@localhost/minibus
    export ADMIN_TOKEN=$(openssl rand -hex 16)  # signs in as the first coordinator
    out/main &

This orders a survey at every time of day, submits a partial ride and repays it:

    call() { token=$1 target=$2; shift 2; curl -s "127.0.0.1:8080$target" -H "Authorization: Bearer $token" "$@"; echo; }

    call $ADMIN_TOKEN /accounts --json '{"name": "Ama", "role": "volunteer"}'
    AMA=$(call $ADMIN_TOKEN /accounts/2/token -X POST | cut -d'"' -f4)
    call $ADMIN_TOKEN /routes --json '{"name": "Circle to Mallam", "outbound": ["Circle", "Kaneshie", "Odorkor", "Mallam"]}'
    call $ADMIN_TOKEN /orders --json '{"title": "January", "surveys": [
      {"route_id": 1, "direction": "outbound", "band": "morning"}, {"route_id": 1, "direction": "outbound", "band": "midday"},
      {"route_id": 1, "direction": "outbound", "band": "evening"}, {"route_id": 1, "direction": "outbound", "band": "night"}]}'

    sleep 1; boarded=$(date -u +%FT%TZ); sleep 1
    call $AMA /trips --json '{"route_id": 1, "direction": "outbound", "stops": ["Circle", "Kaneshie", "Odorkor"],
      "boarded_at": "'$boarded'", "alighted_at": "'$(date -u +%FT%TZ)'", "fare": 4.50}'
    call $AMA /orders/1

    call $ADMIN_TOKEN /payouts --json '{"volunteer_id": 2}'
    call $ADMIN_TOKEN /payouts/1/paid --json '{"reference": "MOMO-1234"}'

## The API
A *survey* is one route in one direction (`outbound` or `inbound`) and one band of Accra time: `morning` from 05:00, `midday` from 10:00, `evening` from 15:00 or `night` from 20:00. A *leg* runs from one expected stop to the next, and legs are numbered from 0. Fares are in cedis.

Every call needs a bearer token. Of trips, assignments, repayments and payouts, a volunteer sees only their own. A `?` marks a field that may be left out.

| Call | Who | What it does |
|-|-|-|
| `POST /accounts` `{name, role}`, `GET /accounts` | Coordinator | Adds a `volunteer` or a `coordinator`, or lists them |
| `POST /accounts/:id/token` | Coordinator | Issues a token, and ends the last one |
| `POST /routes` `{name, outbound, inbound?}` | Coordinator | Adds a route's stops. `inbound` is the reverse of `outbound` unless it's given |
| `GET /routes`, `GET /routes/:id` | Both | Shows routes |
| `POST /orders` `{title, surveys}`, `POST /orders/:id/close` | Coordinator | Issues an order, or closes it |
| `GET /orders`, `GET /orders/:id` | Both | Lists orders, or shows one with `is_filled` and each survey's `unconfirmed` stretches |
| `GET /surveys/:id` | Both | Shows each leg as `unreported`, `needs_second_witness` or `confirmed`. A coordinator sees its `witnesses`, and a volunteer whether it `needs_you` |
| `GET /surveys/:id/disagreements` | Both | Lists the stops where riders' ways part or meet, and how many volunteers reported each way |
| `GET /surveys/:id/detours` | Both | Lists the hops that riders reported and the route doesn't expect |
| `POST /assignments` `{volunteer_id, survey_id, from?, to?}` | Coordinator | Assigns a stretch, and so promises to repay one ride on it |
| `GET /assignments` | Both | Filters by `survey_id`, and by a `status` of `pending`, `ridden` or `withdrawn` |
| `POST /assignments/:id/withdraw` | Volunteer | Gives an assignment up |
| `POST /trips` `{route_id, direction, stops, boarded_at, alighted_at, fare}` | Volunteer | Submits a ride. The reply has its `reported_legs`, the `credited_legs` that needed it, and a `verdict`. `assigned` and `needed` are repaid, and `not_needed` and `order_closed` aren't |
| `GET /trips`, `GET /trips/:id` | Both | Filters by `survey_id` |
| `PUT /trips/:id/fare` `{fare}` | Volunteer | Corrects a fare that isn't in a payout yet |
| `GET /repayments` | Both | Filters by `volunteer_id`, `payout_id` and `is_due` |
| `POST /payouts` `{volunteer_id}` | Coordinator | Gathers the fares that are due. Do this before sending the money |
| `POST /payouts/:id/paid` `{reference}` | Coordinator | Records that the money was sent |
| `GET /payouts` | Both | Filters by `is_paid` |

A list is `{items, next}`, with up to 100 items. Pass `next` as `?after=` for the rest. A refusal is `{error}`, and has a `code`, such as `same_ride`, if it comes from one of the rules. To retry a write safely, send an `Idempotency-Key` header. `GET /healthz` needs no token.

A name has up to 100 characters, a route or a trip 200 stops, and an order 200 surveys. A ride lasts up to 12 hours and costs up to 1,000 cedis, and a volunteer may submit 100 in a day.

## How sure it is
**Proved,** of the functions that decide:
- A trip reports a leg exactly when it lists the leg's two stops in order, with none between. Matching stops' names is only tested.
- Given a survey's witnesses, a leg is confirmed exactly when two different volunteers are among that leg's. The unconfirmed stretches hold exactly the legs that aren't. Putting a trip in the right direction and band, saving and loading the witnesses, and naming the stops in a report are only tested.
- A trip is credited with exactly the legs that it reports, that are unconfirmed, and that its rider isn't a witness to already.
- A ride is judged repayable if it covers a leg of its rider's pending assignment and ended after that was made, whatever has been confirmed or closed since. Any other is repayable exactly when it's credited with a leg while an order is open. Finding the assignment, and the stretch that the ride covered, are only tested.

**Checked by the database on every write,** and tested:
- A volunteer's trips never overlap in time, and a trip has at most one repayment, which equals its fare.
- A repayment goes into one payout, whose total is the sum of its repayments, and which is marked paid once.
- An assignment is used once, by a trip that has a repayment.
- A witness is the rider of a trip in the same survey.

**Only tested:** who may see and do what, disagreements and detours, and races, crashes and retries. The tests compare the server with a plain model, and race two built copies on one database.
