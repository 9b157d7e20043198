# Reviews

## 2027-01-07, at 5bcb2da
**No bug found.**

### What was tried
All of it ran on two built copies that shared one database. To ride at any time of day, orders and assignments were backdated in that scratch database.
- 600 random histories of 45 steps, against a model written for this review: trips in and around a grace, assignments, withdrawals, corrections and spellings. Verdicts, lateness, legs left, witnesses, detours, places of disagreement and repayments all agreed. Every stored trip was refused when it was sent again.
- The ends of a band and its grace to the nanosecond, time zones, years 0 to 9999, odd fares, odd names (NUL, quotes, `NULL`, 100 characters that grow when normalized) and bad or very long page cursors. Nothing got a 500.
- Strangers, another volunteer's rows, a replaced token and a shared `Idempotency-Key`.
- 64 riders sending each trip to both copies, during corrections, fare changes and payouts. Then a third copy was killed while busy, and its calls were retried. No trip was lost or repaid twice, and the payouts added up.
- 200 of the largest routes in one order, a payout of 3,000 fares, and corrections of 5,000 trips of 200 stops, 30,000 of 60, and 59,000 hops with the longest names. No call of those took over 5 seconds. The 30,000 and 5,000 trips and the 3,000 fares were copies made in SQL.

### For the owner to decide
Each was seen, and is as README.md or NOTES.md says. The route is A, B, C, D, E unless another is given.
1. **Renaming stops without spellings can cost an assigned rider their fare.** Ama is assigned from "Kaneshi" to "Odorkr". The route is corrected to "Kaneshie" and "Odorkor", and two others finish it. She rides that leg under the names that the route now shows, and gets `not_needed`, with no repayment and her assignment still pending. With the old names given as spellings, she's `assigned`. Nothing warns the coordinator, and rule 11 promises that no correction costs her the ride. Should a correction warn when it drops a stop of a pending assignment?
2. **A late trip is paid for, and confirms nothing** (the first open question in NOTES.md). Kofi rides it all in the morning, and Ama, who's assigned, at 10:10. Her assignment is `ridden`, yet no leg is confirmed, and she can be assigned the same stretch again. The midday survey was ordered and needed her too, and doesn't get her. A late trip's stops do count against the morning's riders in disagreements. The ticket's "like any other" may have meant her to be a witness.
3. **Withdrawing before sending loses the promise.** A rider who boarded at 10:10, and withdraws before sending the trip, gets `not_ordered` if only the morning was ordered. Nothing warns them.
4. **A promise has no end, and needs no useful report.** A month after being assigned, with the order closed, the trip A, E for 1,000.00 is `assigned`, though it reports no leg. A rider who sends A, X and then each leg as a trip of its own is owed five fares. A coordinator can only hold those back with `max_fare`.
5. **An assigned ride can still be refused.** A bus that doubles back (A, B, C, B, D) is 400. After an earlier trip with a mistyped time that overlaps it, the real ride is `same_ride` for good.
6. **After a correction, a stored trip that's sent again can look as if it was never taken.** Send A, B, C, correct the route to P, Q, and send it again without an `Idempotency-Key`. It's 422 `off_route`, though it's stored and repaid. It can also be `wrong_direction` or 400. Only a late trip always gets `same_ride`.
7. **A phone's curly apostrophe makes another stop.** On A, "St. John's", C, a trip that has "St. John’s" is `not_needed`, until a coordinator adds that spelling.
