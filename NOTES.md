# Notes

## Rules that must always hold

1. Nobody is stuck behind a vehicle that's staying aboard for a later port.
2. The ship is within its list limit on every leg, whoever has joined or left by then. The limit doesn't apply at the berth.
3. Every vehicle aboard fits under its lane's headroom and inside its length, with the gap between its bumpers and those of everyone who shares a leg with it.
4. Every vehicle can drive to its position where it boards: nobody has to pass a vehicle that's parked, wherever that one boarded. It keeps that lane and position for its whole trip.
5. Every booked vehicle is either aboard once or left ashore, and the reason given for leaving it is true. `no_show` is taken on the user's word: `pack` never gives it, and it stays through `check` and through later strikes.
6. A plan edited by hand passes the check if it keeps rules 1 to 4 and accounts for every vehicle, and never otherwise. Its order counts only among those who board at the same place.
7. In `pack`, priority is the order of the bookings, wherever they board. It's exact for a booking that's aboard, or that couldn't sail along with the earlier ones aboard.
   - With no warning, it's exact for every booking. A warning names a booking that's ashore, and priority is exact for all those before it. Only a large sailing can get a warning, and README.md has to say when the search may miss.
   - With or without a warning, a vehicle that's aboard at its turn is never sent back for a later booking, and none is left ashore that could simply take a later booking's lane in its stead.
8. Striking off a no-show never moves another vehicle, and boards nobody in the room that's freed. So a strike that would put the list over the limit is refused, with exit code 1.
9. The same sailing and effort give the same plan.

## Other rules that a user would notice

Sailings:

- A vehicle exactly as high as the headroom fits, and a moment exactly at the limit is allowed.
- The gap can't be 0, and none is kept between a bumper and the end of its lane.
- Lanes never block each other. Two lanes may have the same offset, as on two decks.
- Names are compared exactly, and can't be empty. A route that calls at a port twice needs a different name for each call. The first quay has no name, so it can't be an `origin`.
- A sailing may have no vehicles.
- A file with a field that we don't know is refused, so that a misspelled `gap_mm` can't pass unnoticed.

Packing:

- The search evens out the list further than the limit asks, where it easily can. The loading order alternates between lanes to keep the list small at each berth. Neither is a guarantee.
- With pickups, a deck with length and balance to spare should load everyone at the usual effort, even if whole groups have to change lanes for that.
- With pickups, the same effort buys half as many steps of the random search, since each takes longer.

Checking:

- The check names at most one other vehicle for each vehicle and kind of fault. If a vehicle aboard or its lane is unknown, it reports only faults in the names.
- A vehicle that can't reach its position at a later port gets the same fault, which names the port, whether the one in its way boarded there or earlier.
- When `with_reasons` is given an unsafe plan, a vehicle that's too tall for its lane only takes up length there. It doesn't deny the lane to everyone else.
- The sheet has "Boarding at" lines if any booking has an origin, even one that's left ashore.

No-shows:

- The names in one strike are judged together, so two that balance each other can go even if neither could alone.
- A plan with faults is refused even if the strike would mend them. A name that isn't booked is reported first, and only the first such name.
