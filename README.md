# Minibus Survey Assignments

This is an HTTP service on Postgres for the volunteers who map Accra's shared minibus routes. A coordinator orders surveys and assigns rides, and volunteers send in the stops that they passed. The service confirms each leg of a route once two different volunteers have reported it, and keeps track of the fares that are owed. It also shows what's left to ride, and where riders disagree about the way the bus goes.

After the example come [the API](#the-api), [the rules](#the-rules), [the limits](#limits) and [what is proved](#what-is-proved-and-what-is-only-tested). NOTES.md has the rules that must always hold, and the rarer cases.

## Try it
You need Stet, Postgres 14 or later, and curl 7.82 or later. Start the server, which makes its own database for development. `ADMIN_TOKEN` signs in as the first coordinator.

    export ADMIN_TOKEN=$(openssl rand -hex 16)
    stet run &

Wait until it prints `ready 8080`, which can take a few minutes the first time. Then run the rest in the same shell. The ids are those of an empty database.

Add two volunteers, who get the ids 2 and 3, and a route:

```sh
call() { token=$1 target=$2; shift 2; curl -s "127.0.0.1:8080$target" -H "Authorization: Bearer $token" "$@"; echo; }

call $ADMIN_TOKEN /accounts --json '{"name": "Ama", "role": "volunteer"}'
call $ADMIN_TOKEN /accounts --json '{"name": "Kofi", "role": "volunteer"}'
AMA=$(call $ADMIN_TOKEN /accounts/2/token -X POST | cut -d'"' -f4)
KOFI=$(call $ADMIN_TOKEN /accounts/3/token -X POST | cut -d'"' -f4)
call $ADMIN_TOKEN /routes --json '{"name": "Circle to Odorkor", "outbound": ["Circle", "Kaneshie", "Odorkor"]}'
```

They board a bus now. Order a survey for this time of day, and assign Ama its first leg. The assignment has `"status":"pending"` and `"legs_left":[0]`.

```sh
boarded=$(date -u +%FT%TZ)
case $boarded in *T0[5-9]*) band=morning;; *T1[0-4]*) band=midday;; *T1[5-9]*) band=evening;; *) band=night;; esac
call $ADMIN_TOKEN /orders --json '{"title": "January", "surveys": [{"route_id": 1, "direction": "outbound", "band": "'$band'"}]}'
call $ADMIN_TOKEN /assignments --json '{"volunteer_id": 2, "survey_id": 1, "from": "Circle", "to": "Kaneshie"}'
```

They get off at Kaneshie, and each sends the ride. Ama's has `"verdict":"assigned"`. Kofi is the second witness, so his has `"verdict":"needed"`. Both fares are now owed.

```sh
sleep 1
ride='{"route_id": 1, "direction": "outbound", "stops": ["Circle", "Kaneshie"], "fare": 4.50,
  "boarded_at": "'$boarded'", "alighted_at": "'$(date -u +%FT%TZ)'"}'
call $AMA /trips --json "$ride"
call $KOFI /trips --json "$ride"
```

The survey now shows the first leg with `"status":"confirmed","witnesses":[2,3]`. What's left to ride is `"unconfirmed":[{"from":"Kaneshie","to":"Odorkor","legs":1}]`.

```sh
call $ADMIN_TOKEN /surveys/1
```

Gather Ama's fare into a payout, which has `"total":4.50`. Send her the money yourself, and then record that. The last reply has `"reference":"MOMO-1234"`, and the time that it was paid.

```sh
call $ADMIN_TOKEN /payouts --json '{"volunteer_id": 2}'
call $ADMIN_TOKEN /payouts/1/paid --json '{"reference": "MOMO-1234"}'
```

To deploy it, build it with `stet release`, and run `out/main` with `ADMIN_TOKEN` and a `DATABASE_URL`. It creates or upgrades its own tables, and any number of copies can share them. Stop any older build before a new one starts. `HOST` and `PORT` change where it listens.

## The API
A *survey* is one route in one direction (`outbound` or `inbound`) and one *band* of Accra time: `morning` from 05:00, `midday` from 10:00, `evening` from 15:00 or `night` from 20:00. A *leg* runs from one expected stop to the next, and legs are numbered from 0. Fares are in cedis.

Every call needs a bearer token. A volunteer sees only their own trips, assignments, repayments and payouts. A `?` marks a field that may be left out.

| Call | Who | What it does |
|-|-|-|
| `POST /accounts` `{name, role}`, `GET /accounts` | Coordinator | Adds a `volunteer` or a `coordinator`, or lists them |
| `POST /accounts/:id/token` | Coordinator | Issues a token, and ends the last one. Account 1 only has `ADMIN_TOKEN` |
| `POST /routes` `{name, outbound, inbound?, spellings?}` | Coordinator | Adds a route, as `version` 1. `inbound` is the reverse of `outbound` unless it's given |
| `PUT /routes/:id` `{version, name, outbound, inbound?, spellings?, drops_stops?}` | Coordinator | Corrects the latest `version`. Any other is 409 `stale_version` |
| `GET /routes`, `GET /routes/:id` | Both | Shows routes at their latest version, or one at `?version=N` |
| `POST /orders` `{title, surveys}`, `POST /orders/:id/close` | Coordinator | Issues an order, or closes it |
| `GET /orders`, `GET /orders/:id` | Both | Lists orders, or shows one with `is_filled` and its `unconfirmed` stretches |
| `GET /surveys/:id` | Both | Shows each leg as `unreported`, `needs_second_witness` or `confirmed`. A coordinator sees its `witnesses`, and a volunteer whether it `needs_you` |
| `GET /surveys/:id/disagreements` | Both | Lists the stops where riders' ways part or meet, with how many took each way |
| `GET /surveys/:id/detours` | Both | Lists the reported hops that the route doesn't expect |
| `POST /assignments` `{volunteer_id, survey_id, from?, to?}` | Coordinator | Assigns a stretch. An end that's left out is the route's |
| `GET /assignments` | Both | Filters by `volunteer_id`, `survey_id` and a `status` of `pending`, `ridden` or `withdrawn` |
| `POST /assignments/:id/withdraw` | Volunteer | Gives an assignment up, even part way. What it has repaid stays repaid |
| `POST /trips` `{route_id, direction, stops, boarded_at, alighted_at, fare}` | Volunteer | Submits a ride, and replies with its `verdict`, its `reported_legs` and the `credited_legs` that needed it |
| `GET /trips`, `GET /trips/:id` | Both | Filters by `volunteer_id` and `survey_id` |
| `PUT /trips/:id/fare` `{fare}` | Volunteer | Corrects a fare that isn't in a payout yet |
| `POST /trips/:id/withdraw` | Volunteer | Takes a trip back, and replies with it as it was |
| `GET /repayments` | Both | Filters by `volunteer_id`, `payout_id` and `is_due` |
| `POST /payouts` `{volunteer_id, max_fare?}` | Coordinator | Gathers the fares that are due, up to any `max_fare`. Do this before sending the money |
| `POST /payouts/:id/paid` `{reference}` | Coordinator | Records that the money was sent |
| `GET /payouts` | Both | Filters by `volunteer_id` and `is_paid` |

A list is `{items, next}`, with up to 100 items. Pass `next` as `?after=` for the rest, and `?limit=` for smaller pages. The lists that have filters refuse any other parameter with 400.

A refusal is `{error}`, and has a `code` if it comes from one of the rules. To retry a write safely, send an `Idempotency-Key` header.

## The rules

### Which trips are repaid
A trip is repaid if its verdict is `assigned`, `needed` or `needed_later`, and isn't if that's `not_needed` or `order_closed`.

One that isn't `assigned` is `needed` if it's credited with a leg and an order counts as open. An order counts if it's open when the trip is sent. It also counts if it was open during the ride, and the trip is sent within 48 hours of the ride's end. With no such order, the trip is `order_closed`.

### Assignments
An assignment's `legs_left` begin as every leg of its stretch, confirmed or not. Only its rider's trips change them, and none that ended before it was made. A trip *rides* the legs between its earliest and latest stops on the route, whichever way the bus went. If it rides any that are left, it's `assigned`, and they're struck off. Once none is left, the assignment is `ridden`.

A trip that boards or alights off the route also *covers* the next leg at that end. The first that covers a leg that's left and rides none is `assigned` too, as the assignment's one *spare ride*.

### Late trips
A trip goes in the band in which its rider boarded, unless it's *late*. It's late if they boarded less than 30 minutes after a band ended, and it would be `assigned` in that band but not in the next. It's repaid as that assignment's ride, and counts in that survey's detours and disagreements. It's never a witness, so an assignment can be `ridden` while its legs still need one.

### Sending a ride twice, and taking one back
A volunteer's trips can't overlap in time, and a stored trip that's sent again is 409 `same_ride`, whatever has become of its route. Nothing can tell one ride that's sent in pieces from a change of bus, so each piece can be repaid.

A rider can take back a trip that has no repayment and has never been a witness. Any other is 409 `trip_counted`. It's then as if it had never been sent, except that it still counts toward the daily limit.

### Spellings and corrections
A spelling is `{name, stop}`, and has its `name` read as its `stop` in old and new trips, and in assignments. It's 422 `bad_spelling` unless `stop` is on the route and `name` is new.

A correction keeps the route's surveys, and works them out again from every stored trip. A `not_needed` trip that becomes a witness is `needed_later`, and no other verdict changes. Trips and assignments keep the stops and legs of their own `route_version`.

A correction that leaves out `spellings` keeps them, and `[]` clears them. One that leaves out `inbound` keeps that too, unless it was the reverse of the old `outbound`, when it's the reverse of the new.

A correction is 409 `stop_assigned` if it would lose a stop that an assigned rider still has to ride. To rename the stop, give its old name as a spelling. To drop it, send `"drops_stops": true`. **A dropped stop's rider must use its old name,** since a ride under a new one may not be repaid.

## Limits
- A name has up to 100 characters, a route or a trip 200 stops, a route 400 spellings, and an order 200 surveys. A ride lasts up to 12 hours, and costs up to 1,000 cedis.
- A volunteer may submit 100 trips a day, and make 500 writes at once. Past either, the reply is 429.
- A trip that's sent several times at once with no `Idempotency-Key` is answered rightly, but eight copies have taken 25 seconds.
- With 5,000 of the longest trips in a survey, correcting its route or taking one back takes up to 10 seconds. A correction can hold other writes up for 15 seconds. One that takes longer needs a quiet moment on every route, and may get 503.
- `GET /healthz` needs no token. It doesn't look at the database, so it's 200 even while that's down.

## What is proved, and what is only tested

### Proved
These are proved of the functions that judge one trip or report on a survey. The proofs take what those are given on trust.

- **Legs.** A trip reports a leg exactly when it lists the leg's two stops in order, with none between. It's credited with exactly the reported legs that are unconfirmed and don't have its rider as a witness already, or with none if they boarded in another band. It rides and covers exactly the legs that the rules above say.
- **Fit.** A trip fits a list of stops if it covers a leg, and doesn't end earlier on the list than it began. It's judged `off_route` or `wrong_direction` exactly when it fits neither the route's latest stops nor those of its rider's pending assignment. The latest decide which.
- **Assigned rides.** If a pending assignment was made by the time the ride ended, an accepted trip strikes off exactly the legs that it rides, out of those that are left. It's `assigned` exactly when it strikes one off, or covers one that's left while the spare ride is unused. So a trip that rides a leg that's left is judged repayable, unless it runs backward. That goes by the assignment's own stops, whatever has been confirmed, closed or corrected since.
- **Other rides.** Any other trip is judged repayable exactly when it's credited with a leg and an order counts as open.
- **Late trips.** The grace is exactly the 30 minutes from a band's end, on any date from 1970 to 9999. A trip in it is late exactly when it would be accepted as `assigned` in the band that ended, and not in the next. One that would have been `assigned` in time is judged repayable in one of the two, and if it's late, it strikes off the same legs.
- **Surveys.** A leg is `confirmed` exactly when two different volunteers are its witnesses, and `unreported` exactly when it has none. The unconfirmed stretches hold exactly the legs that aren't confirmed, in order. An order `is_filled` exactly when all of its legs are confirmed.
- **Corrections.** Of the trips that it's given, a correction picks as a leg's witnesses the first two different volunteers to list it. Its search for an assigned stop that would be lost misses none, and names no other.
- **Callers.** `GET /surveys/:id` shows a volunteer the same whoever the other riders were. Only a coordinator may write, apart from the four calls that are marked Volunteer.

### Checked on every write
The database refuses overlapping trips, a second repayment for a trip, a payout that doesn't add up and a trip that skips its rider's assignment. `Rule`, at the top of src/database.stet, lists all of its rules. It takes the server's word for which legs a trip's stops report, ride and cover, and for the witnesses that a correction finds.

The compiler checks that only one module can read everyone's witnesses, and only one their hops.

### Only tested
Everything else is only tested, including the work around those proofs:
- Finding a trip's band, survey, witnesses and assignment, whether an order counts as open, and which stop a name stands for.
- Any other refusal of a trip, even an assigned one, and whether an unpaid trip is `not_needed` or `order_closed`.
- Saving a judgment, making a trip `needed_later`, and gathering every fare that's due.
- The rest of a correction, taking a trip back, disagreements and detours.
- Telling who is calling, which rows they may see and change, and the lists' filters.
- Races, crashes and retries.

The tests compare the server with a plain model, race two built copies on one database, and run the example above. Run them with `stet test --scripts`, and the proofs with `stet prove`.
