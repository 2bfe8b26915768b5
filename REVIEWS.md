# Reviews

## 2027-01-06, after no-shows were added

**No bug found.**

### What was tried

- 2,000 drawn sailings of up to 18 vehicles, with and without pickups, against a separate model that plays out the voyage. Every plan was safe, listed by boarding place and parked as near the exit as it could be. `check` agreed with the model on 6,332 edited plans, and `no-show` on 5,700 strikes, with repeated names, names already ashore and `no_show` typed by hand.
- Odd names (`-5`, `--help` after `--`, quotes, line breaks, escape codes, both spellings of é). Files that were empty, cut short, doubled, deeply nested or piped in, or had a repeated or misspelled field. The largest numbers.
- 864 sailings built from a plan that takes everyone, and queues of identical cars with a truck's only counterweight at the back.
- Up to 10,000 bookings, 34 ports and 1,000 lanes. With pickups, 1,400 bookings took at most 11 s. The slowest was 10,000 over 34 ports, at 54 s.
- The library, added to a new program as README.md says.

### Known gaps, for the owner to decide

README.md or NOTES.md names each of these, so none is counted as a bug.

1. **The list at the berth can be many times the limit, and the sheet doesn't show it.** Take ten sailings of 80 vehicles, a fifth of them trucks, in six lanes 3 m apart, with a limit of 15 tonne-meters. Loading in the sheet's order reached 102 to 218 tonne-meters, and the sheet gives only "The plan is safe" and the moments at sea. Should it show the worst list at each berth, or should there be a limit for that too?
2. **A no-show often can't be struck off when the limit is tight.** On those sailings, striking off a single vehicle was refused for 213 of the 800, and 74 of those were cars. At 50 tonne-meters it was 87, all trucks, and at 200 it was 3. In examples/islands.json it's 3 of the 7 aboard: the coach, the tanker and the ambulance. The refusal is right, since the ship would be over its limit, but it doesn't say who could move to mend that. This is the open question in NOTES.md.
3. **A large sailing can leave an early booking that could have sailed, with no sign that the search gave up.** The reason given is true of the finished plan, so it reads like a real lack of room or balance. Each sailing below has eight ports, a known plan that takes everyone, and lanes 30% longer than that plan needs. Should `pack` say when it gave up?

   | Sailing | Limit (tonne-meters) | Left at the usual effort | Left at `--effort 100` |
   |-|-|-|-|
   | 80 cars and trucks, heaviest first, 4 lanes | 10 | Booking 2, as `unbalanced` | None, in 0.4 s |
   | The like, with pickups | 50 | Booking 10, as `blocked` | None, in 1.2 s |
   | 240 trucks, 8 lanes, with pickups | 10 | 133, from booking 11 on | 3, in 22 s |

4. **After a strike, "it could still board" may mean moving vehicles that are already marshalled.** One lane of 14,000 mm holds a, b and c, each 4,000 long, and d, 5,000 long, is ashore. Strike off b, and the sheet says of d "none: it could still board". But a is at 0 and c at 9,000, so neither free stretch takes d until c moves. README.md says so, and the sheet doesn't.
