# Notes

## Open questions
SPEC.md doesn't say. Each has the answer that the program uses for now.
- **Is a ride that nobody assigned repaid?** Yes, if an open order asks for it, and it gives an unconfirmed leg a witness that it didn't have.
- **What is a ride "assigned while its legs were open"?** A coordinator can assign a stretch if at least one of its legs is unconfirmed, and that volunteer hasn't reported it. The first trip that they submit which ended after that, and covers any leg of the stretch, is repaid in full.
- **What makes two trips the same ride?** One volunteer, and times that overlap. The service can't tell that a time or a fare is false, so coordinators should look over the repayments before they pay.
- **What are the times of day?** The four fixed bands in README.md. A whole trip counts in the band in which the rider boarded, so an assigned rider has to board within the assigned band.
- **May a volunteer learn how busy the others are?** Yes. Ids are counted across all volunteers, so gaps show how many trips, assignments and payouts others have had, though not whose or for how much.

## Rules that must always hold
1. A leg is confirmed only when two different volunteers report it in the same direction and time band.
2. A rider is never taken as a witness to a leg that they didn't list.
3. No ride is repaid twice.
4. A ride that was assigned while its legs were open is repaid, even if someone else finishes them first.
5. A report never hides a leg that still needs a witness.
6. A volunteer never sees another's trips or money, and is never told who else rode. Only a coordinator orders, assigns or pays.
7. An account has one token at a time, so replacing it locks out whoever had the last.
8. A volunteer can only store so much in a day.

## Other rules
- Stops' names are compared without regard to case or extra spaces. Any other difference makes it another stop.
- A route or a trip that names a stop twice is refused.
- A route can't be changed. To correct one, or to survey it afresh, add it again.
- Orders that name the same route, direction and band share one survey, and its confirmed legs.
- A rider reports a leg only by listing its two stops in order, with none between.
- A trip is refused if no order had named its survey by the time it ended, if it covers no leg of the route, or if it ends earlier on the route than it began.
- Once a trip is accepted, it can't be removed, and only its fare can be changed.
- Riders disagree at a stop if two of them, in one direction and band, name different stops just before it or just after it. That doesn't stop a leg from being confirmed.
- A volunteer has at most one pending assignment in a survey. It doesn't expire, it outlasts its order, and only they can give it up.
- A trip may end up to five minutes ahead of the server's clock.
- A trip that's submitted after its orders have closed still counts toward its legs.
