# Notes

## Rules that must always hold
1. A leg is confirmed only when two different volunteers report it in the same direction and time band. A rider is never taken as a witness to a leg that they didn't list.
2. No ride is repaid twice, and no fare is taken back, whatever is corrected. A trip counts toward one assignment at most, and an assignment repays at most one ride per leg, plus one.
3. From being assigned until they withdraw, a rider's first ride over each leg of the stretch is repaid. That holds if someone else finishes the legs first, if the rider boards less than 30 minutes after the band ends, and if the route is corrected. If a correction drops a stop, they have to use that stop's old name.
4. No correction loses a stop that an assigned rider still has to ride, unless it says that it drops stops.
5. A report never hides a leg that still needs a witness.
6. What a survey shows depends only on its stored trips and its route's latest version, never on the corrections in between.
7. Taking a trip back never changes a leg's witnesses, an assignment or anyone's money, even during a correction.
8. A payout never holds a fare above its `max_fare`, and a fare that's left out is still due.
9. A volunteer never sees another's trips or money, and is never told who else rode. A list that's filtered by a volunteer holds nobody else's rows. Only a coordinator orders, assigns or pays.
10. An account has one token at a time, so replacing it locks out whoever had the last.
11. A volunteer can only store so much in a day.

## Other rules

### Routes and corrections
- Stops' names are compared without regard to case or extra spaces. Any other difference makes it another stop, so "Lapaz" isn't "La Paz" unless the route gives it as a spelling. Nor is "St. John’s", with a phone's curly apostrophe, the same as "St. John's".
- A spelling's `stop` has to be on either direction's list, and its `name` on neither and given once. It holds in both directions, even one that doesn't list its stop. Reports show the stop's own name, from the other list if need be. A route shows its spellings as they were sent.
- A route or a trip that names a stop twice, by one spelling or two, is refused, even if the trip was assigned. So a rider whose bus doubles back has to leave stops out, and a circular route can't end at its first stop. The one exception is a promised ride that names two stops which a correction has made one. It's accepted if it's judged `assigned`, and fits the assignment's own stops with no repeat.
- A correction's `inbound` or `spellings` that's null counts as left out, and spellings that it keeps are checked as if they were sent. Whether the old `inbound` was the reverse of `outbound` goes by their stops' names, and not by whether it was sent.
- A correction loses an assigned stop if that's at either end of a leg that's left on a pending assignment, and the route now reads its assigned name as a stop in that direction, directly or by a spelling, but afterwards wouldn't. The `error` names one such stop, and a correction's other refusals come first.
- A correction makes a new version even if nothing differs. To survey a route afresh, add it again.
- A trip that's sent or taken back during a correction is judged wholly before it or wholly after. New trips can make the correction start again a few times, before they have to wait for it. One that changes every stop of a survey with a million hops takes about 30 seconds.

### Surveys
- Orders that name the same route, direction and band share one survey, and its confirmed legs.
- A leg's witnesses are the first two different volunteers to send a trip that lists it, as the latest version reads their stops. Every stored trip that isn't late counts, whatever its verdict, even one that was sent after its orders closed or that would now be refused. A hop from a stop to itself is ignored.
- Riders disagree at a stop if two of them, in one survey, name different stops just before it or just after it. That doesn't stop a leg from being confirmed. A place shows up to 20 `ways`: the expected one, if it was reported, and the most reported. `more_ways` counts the rest, which are all among the detours.

### Assignments
- A stretch may be assigned if an order is open, and at least one of its legs is unconfirmed and hasn't been reported by that volunteer.
- A volunteer has at most one pending assignment in a survey. It doesn't expire, it outlasts its order, and only they can give it up. It repays a trip that rides its legs even if that reports none, and at any fare.
- A rider's first ride over a leg is the first that they *send* while the assignment is pending. A ride that's only sent after they withdraw is judged as if unassigned, and the assignment keeps its `legs_left`. A `ridden` one has the `trip_id` that finished it.
- A trip's stop is matched to an assignment's by that version's spellings, or failing that by the latest's, taking the earliest match. A trip that fits either version counts toward the assignment whichever way it runs. Credit always goes by the latest.
- A rider who changes bus off the route may be left with a fare. If they're assigned A to B, then A, X is the spare ride, X, B is `not_needed`, and the assignment stays pending.
- A trip that runs against its assignment's stops, and boards or alights off them, covers the next leg at the end where it did so. On A, B, C, D, the trip C, B, X covers A to B, as X, B, C does.
- A late trip has `is_late`, its assignment's `survey_id` and the times that were sent, whether or not the later band was ordered or needed it.
- There's grace for an assignment that was made after its band ended, so long as that was by the time the ride ended. A rider who's assigned a morning survey at 10:05, and boards at 10:10, is late.

### Trips
- A trip may end up to five minutes ahead of the server's clock.
- A trip is `not_ordered` if no order had named its survey by the time it ended.
- An order was open during a ride if it was issued by the time the ride ended, and closed after the rider boarded.
- While its rider has a pending assignment in the survey, a trip need only fit that one's stops or the latest, even if it ended before the assignment was made.
- A 429 comes before `same_ride`. A trip that would be accepted is `same_ride` if it overlaps any of its rider's. One that would be refused for its stops, or as `not_ordered`, is only `same_ride` in three cases. In each, the rider has a stored trip on the same route and in the same direction:
  - That trip has the same times, and the same stops apart from case and extra spaces.
  - That trip is late, this one overlaps it and began in the same band's grace, and their stops were typed exactly alike.
  - That trip is late, this one overlaps it and began in the same band's grace, and this one would be `not_ordered`, whatever its stops.
- A trip that can't be taken back can't be voided either. Its wrong stops count for good, unless the route is given them as spellings, and its wrong times block the rider's real rides at those times.
- A call that took a trip back gets its first reply if it's repeated under its `Idempotency-Key`. The trip itself, if it's repeated under its own key, is 409 `already_done` and isn't stored again, so sending it afresh takes a new key.

### Money
- A trip that becomes `needed_later` stays so, and is repaid even if its orders have closed.
- Whether a ride is repaid can depend on when it's sent. One that was taken while no order was open is `order_closed` if it's sent then, and may be `needed` if it's held back until another opens. Two `order_closed` trips still confirm their legs, so a later order for them repays neither rider.
- A rider may raise or lower a fare until it's gathered, even after a coordinator has looked at it. Only a payout's `max_fare` guards against that.
- A coordinator can't refuse or reduce a repayment, or take a payout apart. One transfer's reference may be recorded on several payouts.

### Callers and lists
- Coordinators are trusted with everything. One can issue a token for any account but the admin's, and act as that person.
- A volunteer's 500 writes include retries and refusals, and they get another about every three minutes. Each copy of the server keeps its own count, until it restarts.
- A filter with an empty value, as in `?volunteer_id=`, counts as left out. A list that refuses a parameter names it in the `error`, and calls with no filters ignore one that they don't have.
- Ids are counted across all volunteers, so their gaps show how many trips, assignments and payouts others have had, though not whose or for how much.
