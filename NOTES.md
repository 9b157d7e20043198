# Notes

## Open questions
SPEC.md doesn't say. Each has the answer that the program uses for now.
- **Which ride does an assignment promise to repay?** One only: the first that they submit which ended after it was made, and covers any leg of its stretch. So a rider who's sent from C to D, and first rides A, B, C and off the route, has used it up. If others then finish that leg, their ride from C to D isn't repaid. A ride over a leg that was already confirmed uses it up too. The alternative is to keep it pending until its open legs have been ridden, and repay more rides.
- **When may a ride be assigned?** If at least one leg of its stretch is unconfirmed, and that volunteer hasn't reported it.
- **Is a ride that nobody assigned repaid?** Yes, if it gives an unconfirmed leg a new witness, and an order is open when it's *submitted*. So one that's sent just after the order closes counts but isn't repaid, and one that was taken between two orders is repaid. The alternative is to go by when it was ridden.
- **Can a false or mistaken trip be put right?** No, apart from its rider correcting the fare. A coordinator can't refuse or reduce a repayment, or take a payout apart, so a false fare holds up the honest ones beside it. A rider can raise a fare until it's gathered, so look over a payout *after* gathering it. Wrong stops count for good, and a wrong time blocks the rider's real rides at that time, even an assigned one. The alternative is to let a coordinator void a trip.
- **What makes two trips the same ride?** One volunteer, and times that overlap. So a ride that's sent as two halves, each with the whole fare, is repaid twice, since it looks like a change of bus.
- **What are the times of day?** The four fixed bands in README.md. A whole trip counts in the band in which the rider boarded, even if it lasts 12 hours. An assigned rider whose bus comes a minute after the band ends loses the promise for that ride. The alternative is some minutes' grace.
- **Are "Lapaz" and "La Paz" one stop?** No, and nor are names that differ in an apostrophe's shape or an invisible character. The trip is accepted, isn't credited with that stop's legs, and can't be sent again. The alternative is a looser match, or other names for a route's stops.
- **May a bus double back?** Not in a trip as it's sent. One that names a stop twice, or ends earlier on the route than it began, is refused even if it was assigned, so the rider has to leave stops out. A circular route can't end at its first stop.
- **Are coordinators trusted with everything?** Yes. One can issue a token for any account but the admin's, and then act as that person, as by withdrawing their assignment or being both witnesses to a leg. One transfer's reference may be recorded on several payouts.
- **May a volunteer learn how busy the others are?** Yes. Ids are counted across all volunteers, so gaps show how many trips, assignments and payouts others have had, though not whose or for how much.

## Rules that must always hold
1. A leg is confirmed only when two different volunteers report it in the same direction and time band.
2. A rider is never taken as a witness to a leg that they didn't list.
3. No ride is repaid twice.
4. A ride that was assigned while its legs were open is repaid, even if someone else finishes them first.
5. A report never hides a leg that still needs a witness.
6. A volunteer never sees another's trips or money, and is never told who else rode. Only a coordinator orders, assigns or pays.
7. An account has one token at a time, so replacing it locks out whoever had the last.
8. A volunteer can only store so much in a day.

## Other rules
- Stops' names are compared without regard to case or extra spaces. Any other difference makes it another stop.
- A route or a trip that names a stop twice is refused.
- A route can't be changed. To correct one, or to survey it afresh, add it again.
- Orders that name the same route, direction and band share one survey, and its confirmed legs.
- A rider reports a leg only by listing its two stops in order, with none between.
- A trip is refused if no order had named its survey by the time it ended, if it covers no leg of the route, or if it ends earlier on the route than it began.
- Once a trip is accepted, it can't be removed, and only its fare can be changed.
- Riders disagree at a stop if two of them, in one direction and band, name different stops just before it or just after it. That doesn't stop a leg from being confirmed.
- A volunteer has at most one pending assignment in a survey. It doesn't expire, it outlasts its order, and only they can give it up.
- A trip may end up to five minutes ahead of the server's clock.
- A trip that's submitted after its orders have closed still counts toward its legs.
