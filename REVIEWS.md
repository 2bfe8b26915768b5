# Reviews

## 2027-01-06, after no-shows were added

**No bug found.**

### What was tried

- 2,000 drawn sailings of up to 18 vehicles, with and without pickups, against a separate model that plays out the voyage. Every plan was safe, listed by boarding place and parked as near the exit as it could be. `check` agreed with the model on 6,332 edited plans, and `no-show` on 5,700 strikes, with repeated names, names already ashore and `no_show` typed by hand.
- Odd names (`-5`, `--help` after `--`, quotes, line breaks, escape codes, both spellings of é). Files that were empty, cut short, doubled, deeply nested or piped in, or had a repeated or misspelled field. The largest numbers.
- 864 sailings built from a plan that takes everyone, and queues of identical cars with a truck's only counterweight at the back.
- Up to 10,000 bookings, 34 ports and 1,000 lanes. With pickups, 1,400 bookings took at most 11 s. The slowest was 10,000 over 34 ports, at 54 s.
- The library, added to a new program as README.md says.

### Known gaps, for the owner to decide

README.md or NOTES.md names each of these, so none is counted as a bug.

1. **The list at the berth can be many times the limit, and the sheet doesn't show it.** Take ten sailings of 80 vehicles, a fifth of them trucks, in six lanes 3 m apart, with a limit of 15 tonne-meters. Loading in the sheet's order reached 102 to 218 tonne-meters, and the sheet gives only "The plan is safe" and the moments at sea. Should it show the worst list at each berth, or should there be a limit for that too?
2. **A no-show often can't be struck off when the limit is tight.** On those sailings, striking off a single vehicle was refused for 213 of the 800, and 74 of those were cars. At 50 tonne-meters it was 87, all trucks, and at 200 it was 3. In examples/islands.json it's 3 of the 7 aboard: the coach, the tanker and the ambulance. The refusal is right, since the ship would be over its limit, but it doesn't say who could move to mend that. This is the open question in NOTES.md.
3. **A large sailing can leave an early booking that could have sailed, with no sign that the search gave up.** The reason given is true of the finished plan, so it reads like a real lack of room or balance. Each sailing below has eight ports, a known plan that takes everyone, and lanes 30% longer than that plan needs. Should `pack` say when it gave up?

   | Sailing | Limit (tonne-meters) | Left at the usual effort | Left at `--effort 100` |
   |-|-|-|-|
   | 80 cars and trucks, heaviest first, 4 lanes | 10 | Booking 2, as `unbalanced` | None, in 0.4 s |
   | The like, with pickups | 50 | Booking 10, as `blocked` | None, in 1.2 s |
   | 240 trucks, 8 lanes, with pickups | 10 | 133, from booking 11 on | 3, in 22 s |

4. **After a strike, "it could still board" may mean moving vehicles that are already marshalled.** One lane of 14,000 mm holds a, b and c, each 4,000 long, and d, 5,000 long, is ashore. Strike off b, and the sheet says of d "none: it could still board". But a is at 0 and c at 9,000, so neither free stretch takes d until c moves. README.md says so, and the sheet doesn't.

## 2027-01-06, a second look

**One bug found.** No plan was unsafe, and nothing crashed.

### Bug: with pickups, `pack` turns vehicles away from a nearly empty deck, even with far more effort

**Input.** The ports are Mull, Coll and Tiree, and the limit is 1,000,000,000, which no plan comes near. There are two lanes, each 100,000 long with its exit at the stern and no `entry`: `low` (headroom 2,000, offset -1,500) and `high` (headroom 4,500, offset 1,500). The 13 bookings, in order, are:

| Bookings | Trip | Length | Height | Weight |
|-|-|-|-|-|
| Cars a1 to a4 | First quay to Coll | 4,000 | 1,500 | 1,000 |
| Cars b1 to b4 | Mull to Tiree | 4,000 | 1,500 | 1,000 |
| Vans v1 to v5 | First quay to Coll | 7,000 | 3,000 | 4,000 |

**The right answer** is that all 13 sail, with b1 to b4 in `low` and the rest in `high`. `check` passes that plan. `pack` also takes all 13 if the b cars are booked before the a cars.

**What it did.** It took the eight cars, which use 35 m of the 200, and left all five vans as `blocked`, with exit code 0. `--effort 1000` left the same five. With ten vans it left all ten, though all would fit. Without v5 it takes all 12, so one late booking costs the four before it their places. So does a 13th booking that's too tall for either lane.

**How often.** I drew 1,000 sailings with pickups, of 20 to 80 vehicles in 2 to 6 lanes, with every other lane low. Each had a known plan for everyone, lanes twice as long as that plan needs, and a limit out of reach. `pack` left someone as `blocked` on 34 of them, including 25 of the 257 with two lanes, and `--effort 100` got everyone aboard on just one of the 34. On 1,000 without pickups it left nobody.

**Why it's counted as a bug.** README.md and rule 7 of NOTES.md do allow a miss above 1,048,576 arrangements, and this sailing is just above. But rule 7 has README.md give the limits, and it points to a deck that's full to the last few centimeters, a tight limit or too little effort. None of those applies here, and no owner would turn away every van from a deck that's four-fifths empty.

### Known gaps, for the owner to decide

These are besides the four in the review above.

1. **On an overbooked sailing with pickups, priority is missed far more often than README.md's 5 in 500,** which is for sailings just too large for the exact search. I drew 60 of 40 or 80 bookings, with 3 to 6 lanes, four ports, 20% more traffic than deck and a limit of 15 or 50 tonne-meters. On 19, deleting only the last booking gave a plan that's better by the priority rule and is safe for the whole sailing too. In one, booking 30 of 80 was left although it could have sailed. That happened on none of 60 without pickups. Is that rate acceptable, and should README.md give it?
2. **Packing again after a refused strike boards the earlier no-shows.** In examples/islands.json, strike off red-car, and then try the coach, which is refused. README.md says to "pack again without that booking". The new plan has red-car aboard, and its weight counts toward the balance, since `pack` reads no plan. Should README.md say to delete every no-show's booking?

### What else was tried

- 400 sailings of 600 or 1,400 bookings, sorted by weight, length or port, on lopsided decks, with headroom on one side only, and up to five times overbooked. The slowest took 23 s, with pickups over 34 ports. The largest exact searches, from 20 vehicles in one lane to 2 in 1,023, took under 2 s.
- 1,500 sailings of 20 to 150 bookings, packed again without the later bookings or in another order, to find a place for the first one left. That found one on 46, of which 44 had pickups.
- Numbers with a point, an exponent or quotes, or past 64 bits; `null` in optional fields; a field repeated by an escape; a byte order mark, UTF-16 and Latin-1; swapped files; and the ends of `--effort`. Each was read rightly or refused with exit code 2.
- A full disk for the output, which gives a message and exit code 101. Wide, right-to-left and very long names on the sheet. A strike on a plan with hundreds of faults. examples/demo.stet.
