# Reviews
Gaps 1, 6, 8, 9 and 12 below have since been mended, and the owner has left the others as they are.

## 2027-01-07, at 5bcb2da
**No bug found.**

### What was tried
All of it ran on two built copies that shared one database. To ride at any time of day, orders and assignments were backdated in that scratch database.
- 600 random histories of 45 steps, against a model written for this review: trips in and around a grace, assignments, withdrawals, corrections and spellings. Verdicts, lateness, legs left, witnesses, detours, places of disagreement and repayments all agreed. Every stored trip was refused when it was sent again.
- The ends of a band and its grace to the nanosecond, time zones, years 0 to 9999, odd fares, odd names (NUL, quotes, `NULL`, 100 characters that grow when normalized) and bad or very long page cursors. Nothing got a 500.
- Strangers, another volunteer's rows, a replaced token and a shared `Idempotency-Key`.
- 64 riders sending each trip to both copies, during corrections, fare changes and payouts. Then a third copy was killed while busy, and its calls were retried. No trip was lost or repaid twice, and the payouts added up.
- 200 of the largest routes in one order, a payout of 3,000 fares, and corrections of 5,000 trips of 200 stops, 30,000 of 60, and 59,000 hops with the longest names. No call of those took over 5 seconds. The 30,000 and 5,000 trips and the 3,000 fares were copies made in SQL.

### For the owner to decide
Each was seen, and is as README.md or NOTES.md says. The route is A, B, C, D, E unless another is given.
1. **Renaming stops without spellings can cost an assigned rider their fare.** Ama is assigned from "Kaneshi" to "Odorkr". The route is corrected to "Kaneshie" and "Odorkor", and two others finish it. She rides that leg under the names that the route now shows, and gets `not_needed`, with no repayment and her assignment still pending. With the old names given as spellings, she's `assigned`. Nothing warns the coordinator, and rule 11 promises that no correction costs her the ride. Should a correction warn when it drops a stop of a pending assignment?
2. **A late trip is paid for, and confirms nothing** (the first open question in NOTES.md). Kofi rides it all in the morning, and Ama, who's assigned, at 10:10. Her assignment is `ridden`, yet no leg is confirmed, and she can be assigned the same stretch again. The midday survey was ordered and needed her too, and doesn't get her. A late trip's stops do count against the morning's riders in disagreements. The ticket's "like any other" may have meant her to be a witness.
3. **Withdrawing before sending loses the promise.** A rider who boarded at 10:10, and withdraws before sending the trip, gets `not_ordered` if only the morning was ordered. Nothing warns them.
4. **A promise has no end, and needs no useful report.** A month after being assigned, with the order closed, the trip A, E for 1,000.00 is `assigned`, though it reports no leg. A rider who sends A, X and then each leg as a trip of its own is owed five fares. A coordinator can only hold those back with `max_fare`.
5. **An assigned ride can still be refused.** A bus that doubles back (A, B, C, B, D) is 400. After an earlier trip with a mistyped time that overlaps it, the real ride is `same_ride` for good.
6. **After a correction, a stored trip that's sent again can look as if it was never taken.** Send A, B, C, correct the route to P, Q, and send it again without an `Idempotency-Key`. It's 422 `off_route`, though it's stored and repaid. It can also be `wrong_direction` or 400. Only a late trip always gets `same_ride`.
7. **A phone's curly apostrophe makes another stop.** On A, "St. John's", C, a trip that has "St. John’s" is `not_needed`, until a coordinator adds that spelling.

## 2027-01-07, at b1cd11c
**No bug found.** This review looked where the one above didn't.

### What was tried
All of it ran on built copies and a scratch database. Some orders and assignments were backdated there, and every trip was sent through the API.
- **Upgrades.** One database went through the builds of a923beb, d3f627f, 16fae6b, 0361f42 and today, with random use under each, to 1,247 trips. No upgrade changed a list or a report, and a trip that was repeated under its `Idempotency-Key` across one got its first reply. Merging every route's stops into one and correcting it back left each survey as it was. All four older builds then refused to start.
- **A failing database.** Its connection was cut 589 times, 191 of them just after a commit, and each write was retried under its key. Every trip, assignment, payout and correction was saved once, and the money added up. A call that failed got 503, or four times 500, and a retry got through.
- **Other races, across two copies.** A trip against a withdrawal or a new assignment, an assignment against a closing order and a correction, two assignments, four orders, four corrections, and one rider's backlog of 32 trips. Every answer was right. Two orders that add the same new surveys in opposite sequence deadlock for up to 3 seconds, and then both succeed.
- **Limits and pages.** The limits of 100 trips and 500 writes were exact under 16 callers at once. Pages of 1, 2 and 7 items gave the same lists as pages of 100. A mistyped or repeated `max_fare` is refused. README.md's example runs as written.
- **Size.** With 39,000 trips and 19,000 assignments on 400 routes, no call took a second, even after 300 corrections of one route. Nor did a fully confirmed order of 200 of the longest surveys, a page of the 100 largest routes, or a late trip of 200 long, accented names. With 780,000 hops in one survey, a page of disagreements took 5 seconds, and a correction of every stop about 40.

### For the owner to decide
These follow the seven above. Each was seen, and none goes against README.md or NOTES.md. The route is A, B, C, D, E unless another is given.

8. **Picking the wrong route can cost an assigned rider their fare for good.** Ama is assigned Circle, Kaneshie, Odorkor, Mallam, and rides it. She sends those stops with the id of Circle, Achimota, Dome, which is also ordered. One shared stop is enough, so it's accepted as `not_needed`. With the right id it's then `same_ride`. Nobody can repay that ride, and her stops stay among the other route's detours. Any two routes from one station allow this. Should a rider be able to take back a trip that was neither repaid nor credited?
9. **A correction that only renames a route can undo a filled order.** The route has the inbound E, X, A and the spelling "Bee" for B, and two riders have confirmed both directions, writing "Bee". A correction with just `version`, a new `name` and the same `outbound` gets 200, and drops the inbound and the spelling. Six legs are then unconfirmed, and so can be paid for again, with no warning. Should a field that's left out keep its value?
10. **One ride that's sent in pieces is repaid for each, with no assignment.** Ama sends A, B, then B, C, then C, D, then D, E, each for 6.00 and beginning as the last ends. All four are `needed`, and a payout with a `max_fare` of 10 is 24.00. SPEC.md says that no ride is repaid twice, and a coordinator who spots it can't refuse one fare.
11. **A fare can rise after the coordinator has checked it.** `GET /repayments` shows 6.00, the rider changes it to 600.00, and a payout with no `max_fare` is 600.00. After that neither of them can lower it, even if it was a slip and no money has been sent.
12. **A filter that a list doesn't have is ignored.** `volunteer_id` filters repayments, but a coordinator's `GET /payouts?volunteer_id=33&is_paid=false` gets 200 and everyone's payouts, with volunteer 32's first. Trips and assignments do the same. Someone who trusts it could send the wrong sum, and one `reference` is accepted on two volunteers' payouts.
13. **Changing bus off the route leaves the second fare unpaid.** Ama is assigned A to B. Her A, X is the spare ride, and her X, B is `not_needed`, though together they make the stretch. Her assignment stays pending.
14. **Whether a ride is repaid can depend on when it's sent.** A ride that was taken while no order was open is `order_closed` if it's sent then, and `needed` if it's held back until a new order opens, months later. Two `order_closed` trips still confirm their legs, so the next order for that survey is filled as it's issued, and neither rider is repaid.
15. **A slow correction needs quiet on every route.** The 40-second correction above got 503 after two minutes, and changed nothing, while one trip arrived every five seconds on an unrelated route. With trips on its own route it took 62 seconds, and one rider's trip got 503 after 30. That takes far more hops than a survey is likely to have.
16. **`GET /healthz` is 200 while the database can't be reached,** and other calls get 503. So a monitor that only asks it won't notice.
