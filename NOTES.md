# Notes

## Open questions about the spec

- **Does the list limit hold at the berth, between one vehicle and the next?** The spec says "on every leg, including after some vehicles have driven off". We read that as: on leaving the first quay, and on leaving each port once all of its vehicles are off. The limit isn't applied while vehicles are driving on or off, since it would then ban any truck that tips the empty ship by itself. This isn't rare: on 639 of 1,000 drawn sailings the loading order went over the limit at the quay, in the worst case to 377 tonne-meters against a limit of 100. Nothing reports it. If it matters, a sailing could set a second limit for the berth.
- **Which end do vehicles drive on by?** The spec gives a lane only an exit end. That's the one end known to be open, so we load through it, unless the lane names another `entry`.
- **How much room goes between bumpers?** The spec gives no figure. It's 500 mm unless the sailing sets `gap_mm`, and it can't be 0.
- **Is it acceptable that priority isn't exact on a large sailing?** The spec leaves priority to us. Beyond about a million arrangements, the search can leave a vehicle that could have sailed, even the first in the list, while later ones sail, if boarding it takes more than replacing one of them. With many ports and a very tight limit, the usual effort can leave half of a load that could all sail, and the plan doesn't say that the search gave up. README.md has the figures.

## Rules that must always hold

1. Nobody is stuck behind a vehicle that's staying aboard for a later port.
2. The ship is within its list limit on every leg, whoever has driven off by then.
3. Every vehicle aboard fits under its lane's headroom and inside its length, with the gap between bumpers.
4. The loading order can be driven: nobody has to pass a vehicle that's already parked.
5. Every booked vehicle is either aboard once or left ashore, and the reason given for leaving it is true.
6. A plan edited by hand passes the check if it keeps rules 1 to 4 and accounts for every vehicle, and never otherwise.
7. A vehicle that's aboard at its turn is never sent back for a later booking. None is left ashore that could simply take a later booking's lane in its stead. On a small sailing, none is left ashore that could sail with the earlier ones aboard.

## Other rules that a user would notice

- Every vehicle boards at the quay that the ship starts from. Nobody boards at a later port.
- A vehicle exactly as high as the headroom fits, and a moment exactly at the limit is allowed.
- No gap is kept between a bumper and the end of its lane.
- Vehicles never change lanes, and lanes never block each other. Two lanes may have the same offset, as on two decks.
- Names are compared exactly, and can't be empty. A route that calls at a port twice needs a different name for each call.
- A sailing needs a lane and a port, but may have no vehicles.
- Each lane is packed from its exit, so spare room is at the far end. Vehicles for the same port line up in booking order.
- The search evens out the list further than the limit asks, where it easily can. The loading order alternates between lanes to keep the list small at the quay. Neither is a guarantee.
- A file with a field that we don't know is refused, so that a misspelled `gap_mm` can't pass unnoticed.
- The check names at most one other vehicle for each vehicle and kind of fault. If a vehicle aboard or its lane is unknown, it reports only faults in the names.
