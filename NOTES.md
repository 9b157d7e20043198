# Notes

## Open questions
None. REVIEWS.md lists gaps that the owner has chosen to leave as they are.

## Rules that must always hold
1. A leg is confirmed only when two different volunteers report it in the same direction and time band.
2. A rider is never taken as a witness to a leg that they didn't list.
3. No ride is repaid twice, and an assignment repays at most one ride per leg, plus one.
4. A ride that was assigned while its legs were open is repaid, even if someone else finishes them first. From being assigned until they withdraw, a rider's first ride over each leg of the stretch is repaid, whoever has finished it.
5. A report never hides a leg that still needs a witness.
6. A volunteer never sees another's trips or money, and is never told who else rode. Only a coordinator orders, assigns or pays.
7. An account has one token at a time, so replacing it locks out whoever had the last.
8. A volunteer can only store so much in a day.
9. A payout never holds a fare above its `max_fare`, and a fare that's left out is still due.
10. What a survey shows depends only on its stored trips and its route's latest version, never on the corrections in between.
11. No correction takes back a fare, repays a ride twice, or costs an assigned rider a ride that they were promised. If it drops a stop, they have to use that stop's old name.
12. An assigned rider who boards less than 30 minutes after the band ends is repaid for the assignment's ride just as if they had boarded in time.
13. A trip counts toward one assignment at most, and is repaid once at most.
14. Taking a trip back never changes a leg's witnesses, an assignment or anyone's money, even during a correction.
15. No correction loses a stop that an assigned rider still has to ride, unless it says that it drops stops.
16. A list that's filtered by a volunteer holds nobody else's rows.

## Other rules
- Stops' names are compared without regard to case or extra spaces. Any other difference makes it another stop, so "Lapaz" isn't "La Paz" unless the route gives it as a spelling.
- A spelling holds in both directions, even one that doesn't list its stop, and reports there use the name that the other list gives the stop. A route shows its spellings as they were sent.
- A route or a trip that names a stop twice, by one spelling or two, is refused, even if the trip was assigned. So a rider whose bus doubles back has to leave stops out, and a circular route can't end at its first stop.
- The one exception is a promised ride that names two stops which a correction has made one. It's accepted if it's judged `assigned`, and fits the assignment's own stops with no repeat.
- A trip that runs against its assignment's stops, and boards or alights off them, covers the next leg at the end where it did so. On A, B, C, D, the trip C, B, X covers A to B, as X, B, C does.
- A correction's `inbound` or `spellings` that's null counts as left out. Whether the old `inbound` was the reverse of `outbound` goes by their stops' names, without regard to case or extra spaces, and not by whether it was sent. A correction makes a new version even if nothing differs. To survey a route afresh, add it again.
- A leg's witnesses are the first two different volunteers to send a trip that lists it, as the latest version reads their stops. Every stored trip that isn't late counts, whatever its verdict, even one that would now be refused.
- A `not_needed` trip that a correction makes a witness's first report of a leg becomes `needed_later` for good, and is repaid even if its orders have closed. No other verdict ever changes.
- A trip that's sent or taken back during a correction is judged wholly before it or wholly after.
- Orders that name the same route, direction and band share one survey, and its confirmed legs.
- A whole trip counts in the band in which its rider boarded, unless it's late. It's late if they boarded less than 30 minutes after a band ended, and it would be `assigned` in that band but not in the one in which they boarded. It then belongs to the assignment's survey, even if the later band's needed it.
- A late trip is no witness in either band's survey, even after a correction. So an assignment can be `ridden` while its legs still need a witness.
- There's grace for an assignment that was made after its band ended, so long as that was by the time the ride ended. A rider who's assigned a morning survey at 10:05, and boards at 10:10, is late.
- A stored trip that's sent again is `same_ride` even if its stops differ in case or extra spaces. So is any trip that overlaps a late one, on the same route and direction and within the same grace, and that would otherwise be `not_ordered`.
- A rider reports a leg only by listing its two stops in order, with none between.
- A trip is refused if no order had named its survey by the time it ended, if it covers no leg of the route, or if it ends earlier on the route than it began. While its rider has a pending assignment in the survey, it need only fit that one's stops or the latest, even if it ended before the assignment was made.
- A trip that has a repayment, or has been a witness in any version of its route, can't be voided or removed. Only its fare can be changed, by its rider, who may raise or lower it until it's gathered. Its wrong stops count for good, unless the route is given them as spellings, and its wrong times block the rider's real rides at those times.
- A call that took a trip back gets its first reply if it's repeated under its `Idempotency-Key`. The trip itself, if it's repeated under its own key, is 409 `already_done` and isn't stored again, so sending it afresh takes a new key.
- A coordinator can't refuse or reduce a repayment, or take a payout apart.
- Riders disagree at a stop if two of them, in one survey, name different stops just before it or just after it. That doesn't stop a leg from being confirmed.
- A stretch may be assigned if an order is open, and at least one of its legs is unconfirmed and hasn't been reported by that volunteer.
- A volunteer has at most one pending assignment in a survey. It doesn't expire, it outlasts its order, and only they can give it up.
- An assignment keeps the stops of the version that it was made in, and its legs are numbered, ridden and covered by those.
- A rider's first ride over a leg is the first that they *send* while the assignment is pending, out of those that didn't end before it was made. A ride that's only sent after they withdraw is judged as if unassigned.
- A trip may end up to five minutes ahead of the server's clock.
- A trip that's submitted after its orders have closed still counts toward its legs.
- Coordinators are trusted with everything. One can issue a token for any account but the admin's, and act as that person. One transfer's reference may be recorded on several payouts.
- A filter with an empty value, as in `?volunteer_id=`, counts as left out. Only the lists of trips, assignments, repayments and payouts refuse a parameter that they don't have, and other calls ignore one.
- Ids are counted across all volunteers, so their gaps show how many trips, assignments and payouts others have had, though not whose or for how much.
