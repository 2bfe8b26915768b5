# lanepack

lanepack plans the loading of a car ferry. You describe the deck's lanes, the ports and the vehicles that are booked. It gives each vehicle a lane, a position and a turn to board, so that everyone fits, nobody is blocked and the ship stays balanced, and it says why any vehicle is left ashore. It can also check a plan that someone has edited by hand, and strike no-shows off a finished one. It's a [library](#the-library), with a small command that drives it from files.

This page uses a few words from shipping:

- A **sailing** is one voyage with its bookings. It starts at the **first quay**, and calls at each port in turn.
- A **leg** is one crossing, from the first quay or a port to the next port.
- The **list** is the ship's lean to one side. It's measured here by the **list moment**, which adds up each vehicle's weight times its distance from the centerline. Distances to starboard (right) are positive, and those to port (left) are negative. You set a limit on it, which has to hold on every leg.

## From a sailing to a loading sheet

[examples/small.json](examples/small.json) is a sailing with two ports, two lanes and four bookings:

    {
      "ports": ["Mull", "Tiree"],
      "moment_limit_kg_mm": 10000000,
      "lanes": [
        {"id": "left", "length_mm": 18000, "headroom_mm": 4500, "offset_mm": -3000, "exit": "stern"},
        {"id": "right", "length_mm": 18000, "headroom_mm": 4500, "offset_mm": 3000, "exit": "stern"}
      ],
      "vehicles": [
        {"id": "tanker", "length_mm": 10000, "height_mm": 3500, "weight_kg": 18000, "destination": "Tiree"},
        {"id": "coach", "length_mm": 12000, "height_mm": 3600, "weight_kg": 16000, "destination": "Tiree"},
        {"id": "crane", "length_mm": 9000, "height_mm": 4800, "weight_kg": 24000, "destination": "Mull"},
        {"id": "car", "length_mm": 4300, "height_mm": 1500, "weight_kg": 1300, "destination": "Mull"}
      ]
    }

In this folder, build the command and pack that sailing:

    stet build
    tmp/main pack examples/small.json > tmp/plan.json

The plan is now in tmp/plan.json:

    {
      "aboard": [
        {"vehicle":"coach","lane":"left","position_mm":4800},
        {"vehicle":"tanker","lane":"right","position_mm":0},
        {"vehicle":"car","lane":"left","position_mm":0}
      ],
      "ashore": [
        {"vehicle":"crane","reason":"too_tall"}
      ]
    }

Then check the plan:

    tmp/main check examples/small.json tmp/plan.json

It's safe, so this prints the loading sheet for the crew:

    The plan is safe: 3 aboard and 1 ashore.

    Load  Vehicle  Lane   From exit (mm)  Destination
       1  coach    left            4,800  Tiree
       2  tanker   right               0  Tiree
       3  car      left                0  Mull

    Ashore  Reason
    crane   it's too tall for every lane

    Leg to   List moment (kg·mm)
    Mull               2,100,000
    Tiree              6,000,000
    (limit)           10,000,000

The coach and the tanker balance each other. The car leaves first, so it's parked nearer to the exit than the coach.

**The limit doesn't apply at the berth, where the list often goes far over it while vehicles are driving on or off.** The sheet doesn't show that. Here, until the tanker boards, the coach alone gives a moment of 48,000,000 kg·mm, which is nearly five times the limit.

If a plan isn't safe, `check` lists its faults and exits with 1. Both commands exit with 2 if a file can't be used. `pack` exits with 0 even if it leaves vehicles ashore, and [warns on standard error](#who-sails) if one of them might have been able to sail.

## The files

**A sailing** is a JSON file like the one above, and [examples/islands.json](examples/islands.json) is a fuller one. Measurements are whole millimeters and kilograms, up to 2,147,483,647.

| Field | Meaning |
|-|-|
| `ports` | The ports of call in order, after the first quay |
| `moment_limit_kg_mm` | The most list moment allowed to either side. One tonne-meter is 1,000,000 |
| `gap_mm` | The least room between bumpers, 500 if it's left out |
| `lanes` | Each has `id`, `length_mm`, `headroom_mm`, `offset_mm` from the centerline (negative to port), and `exit`, which is `bow` or `stern`. Vehicles drive on by the exit, unless `entry` names the other end |
| `vehicles` | The bookings. Each has `id`, `length_mm`, `height_mm`, `weight_kg` and `destination`, and may have an `origin`, an earlier port where it boards. Without one it boards at the first quay. Their order is their priority, wherever they board |

**A plan** lists the vehicles `aboard` by boarding place, in route order, and in loading order within each. Each has its `lane` and `position_mm`, which is the distance from the lane's exit to the nearer bumper. To edit it, change a line or move one. The order counts only among those who board at the same place. It lists the rest as `ashore`, each with a `reason`:

| Reason | Meaning |
|-|-|
| `too_tall` | No lane is high enough |
| `too_long` | No lane that's high enough is long enough |
| `blocked` | No lane has room, though one that it fits has the length free on every leg of its trip |
| `no_room` | The lanes that it fits are too full |
| `unbalanced` | Wherever there's room, it would put the list over the limit on some leg of its trip |
| `no_room_and_unbalanced` | The lanes that it fits are too full, and it would put the list over the limit in each |
| `no_show` | You've said that it didn't turn up. `pack` never gives this |

Any other reason says why the vehicle can't be added to the finished plan. A lane has room for it if it and all the lane's others could be parked there, at whatever positions. You can leave it out of an edited plan, since `check` works it out afresh. If there's no reason, the sheet says "none: it could still board, but others may have to move along".

## No-shows

If the car in the first example doesn't turn up, strike it off the plan and print a new sheet:

    tmp/main no-show examples/small.json tmp/plan.json car > tmp/new-plan.json
    tmp/main check examples/small.json tmp/new-plan.json

`no-show` prints the plan with one or more vehicles struck off, and changes neither file. Each goes to the end of `ashore` as `no_show`, in the order named, or keeps its place there if it's already ashore. Everyone else aboard keeps their lane, position and order, and nobody is boarded in the room that's freed. The other reasons are worked out afresh, so a vehicle that could now board stays ashore with none.

You can also type `no_show` into a plan. It stays through `check`, whose sheet says "it didn't turn up", and through later strikes.

The command exits with 2 if a file can't be used, no name is given or a name isn't booked. It exits with 1 if the plan has faults, or if **the list would be over the limit without those vehicles,** as it would without this example's coach. Either way it prints no plan, and says why on standard error. If a counterweight doesn't turn up, someone else has to move or stay behind, so edit the plan by hand and `check` it, or pack again.

**Before you pack again, delete every no-show's booking from the sailing, including those already struck off.** `pack` reads no plan, so it doesn't know who's been struck off, and may board one of them as a counterweight. `check` would count that vehicle's weight and call the plan safe, though the ship that really sails could be over its limit.

## Pickups

A pickup is a vehicle that boards at one of the ports, and not at the first quay. At each port, those bound for it drive off, and then those with it as their `origin` drive on. A vehicle keeps one position for its whole trip, and can't pass anyone who's parked. So it may be parked well in, to leave room for someone who boards later.

    tmp/main pack examples/pickups.json > tmp/plan.json
    tmp/main check examples/pickups.json tmp/plan.json

[That sailing](examples/pickups.json) calls at Mull, Coll and Tiree, with one lane that's loaded through its exit. Its sheet has a table for each place where someone boards:

    Boarding at the first quay
    Load  Vehicle   Lane    From exit (mm)  Destination
       1  post-van  center          10,800  Tiree
       2  red-car   center           6,000  Coll

    Boarding at Mull
    Load  Vehicle  Lane    From exit (mm)  Destination
       1  camper   center               0  Coll

    Boarding at Coll
    Load  Vehicle    Lane    From exit (mm)  Destination
       1  ambulance  center               0  Tiree

    Ashore    Reason
    blue-car  there's length free, but it would block or be blocked

The ambulance uses the room that's freed at Coll. The blue car is booked from Mull to Tiree, so it would shut in the red car, which leaves at Coll.

## The library

The library is the folder src/ferry, and [ferry.stet](src/ferry/ferry.stet) lists what it offers. It reads no files. Add it to a program with `stet add PATH/src/ferry ships/ferry`, and write `import ships/ferry`. [examples/demo.stet](examples/demo.stet) is a whole program to start from.

| Call | Gives |
|-|-|
| `ferry.Sailing(description)` | A sailing, or fails if a name is repeated, a port is unknown or an origin doesn't come before its destination |
| `ferry.pack(sailing)` | A safe plan, and always the same one for the same sailing |
| `ferry.pack_with_warning(sailing)` | That `plan`, and `gave_up_on`, which is the booking that the command's warning would name, or none |
| `ferry.find_faults(sailing, plan)` | What's wrong with a plan, which is nothing if it's safe |
| `ferry.with_reasons(sailing, plan)` | The plan, with its reasons brought up to date, apart from `no_show` |
| `ferry.strike_off(sailing, plan, names)` | The plan with those vehicles ashore as `no_show`, or fails where the `no-show` command would |
| `ferry.leg_moments(sailing, plan)` | The list moment on the leg to each port |

## Who sails

The order of the bookings is their priority. The first gets a place if any safe plan has one for it, then the second if it can join the first, and so on. So put ambulances first. A later vehicle may use room that an earlier one couldn't, or come along as its counterweight.

### When the search may miss

A sailing is *small* if it has up to 1,048,576 arrangements, where each vehicle can go in any lane or stay ashore. That allows 10 vehicles in 3 lanes, or 12 in 2. The search tries them all, and follows the rule exactly.

On a larger sailing it makes random exchanges between lanes. The plan is still safe, but it may leave a vehicle that could have sailed, even the first. That's most likely when the deck is almost exactly full, when the limit is about one car's moment or less, and with pickups. **On overbooked sailings with pickups, it missed priority on at least 59 of the 100 that we tried,** each with 80 bookings and 20% more traffic than deck. With room and balance to spare a miss is rare, but it can still happen when many different trips have to be sorted among several lanes.

Whenever `pack` may have missed, it prints the plan as usual, and names the earliest booking in doubt on standard error:

    lanepack: c1 is left ashore, but might have been able to sail; try a larger --effort

Priority is exact for all the bookings before that one, and with no warning it's exact for all of them. Each booking ashore is in doubt unless one of these rules it out:

- The sailing is small.
- The vehicle is too tall or too long for every lane.
- On some leg of its trip, the earlier bookings aboard leave too little length for it in all the lanes put together. The same goes for just the lanes above some lower lane's headroom, and the vehicles that need them.

### What to do about a warning

Pack again with more effort than the usual 10, as in `--effort 100`, or pass `effort` to `ferry.pack`. That's most worth trying if many are left as `unbalanced`. Then compare the two plans, since more effort sometimes gives a worse one. If you can see a better plan yourself, edit it by hand and `check` it.

The warning doesn't mean that there is a way. A booking that really can't be balanced, or is blocked however the others are parked, gets it at any effort.

More effort takes longer. At the usual effort, 1,400 vehicles usually take under a second and 10,000 a few seconds. With pickups, or many ports and a tight limit, it can take ten times as long.

## What's proved and what's only tested

What's proved holds for every input, and `stet prove --thorough` checks it. What's only tested is known to hold just for the cases that `stet test --thorough --scripts` tries.

A plan is *safe* if it lists each vehicle once, everyone fits their lane with the gap between bumpers, nobody is behind a vehicle for a later port, everyone can drive to their position where they board, and the list is within its limit on every leg. The gap, and being in the way, count only between vehicles that share a leg. [rules.stet](src/ferry/rules.stet) has the exact terms. It says nothing of the list at the berth.

**Proved,** for any gap and any effort:

- `pack` gives a safe plan, and a true reason for everyone ashore, which is never `no_show`. So nobody is left who could be added without changing anyone else's lane.
- On a sailing of up to 1,048,576 arrangements, priority is exact. A vehicle is left ashore only if no safe plan takes it along with the earlier bookings that sail.
- On a sailing of any size, priority is exact if `pack_with_warning` names nobody, and otherwise for all the bookings before the one that it names. That one is ashore, the sailing isn't small, some lane is high and long enough for it, and on each leg of its trip all the lanes together have the length for it and the earlier bookings aboard.
- On a sailing of any size, nobody is left ashore who could simply take one later booking's lane, with everyone else keeping theirs.
- A vehicle that has a place at its turn is never sent back for a later booking. That's proved of each step of the search, and not of the search as a whole.
- `pack` always finishes, and doesn't crash, with the exceptions below.
- `find_faults`, which `check` uses, finds a fault exactly when a plan isn't safe. In a plan with no faults, no two vehicles touch, nobody who's staying is in the way of anyone driving off or on, and the list is within its limit on every leg.
- `with_reasons` answers whenever every name is known, and changes only the reasons. Each is then true, except that `no_show` is taken on your word, and is never added or dropped.
- `leg_moments` answers whenever the names aboard are known, and is exact.
- `strike_off` takes off just those named. Everyone else aboard keeps their lane, position and order, and those already ashore keep their places in that list. The no-shows are then just those named and those who were no-shows before, and every other reason is true.
- `strike_off` refuses exactly when there's no name, a name isn't booked, the plan that it's given isn't safe, or the list would be over the limit without those named. It checks on every call that its new plan is safe.
- `ferry.Sailing` refuses a description exactly when it has no port or no lane, repeats a name, has an unknown destination or origin, or has an origin that doesn't come before the destination.

**Where the proofs stop:**

- On a larger sailing, `pack` can leave a vehicle that could have sailed if others changed lanes, several later bookings stayed behind, or a counterweight came too. It then warns, naming that vehicle or an earlier one, and the reason that it gives is true only of the plan that it found. See [Who sails](#who-sails).
- `pack` could still run out of memory or stack, and nothing limits its time. Its sums could overflow with billions of vehicles or lanes, or with tens of thousands of the longest possible vehicles blocking each other in one lane.
- Only `pack`, with the `pack_with_warning` that it calls, is proved not to crash. What's proved of the other calls holds whenever they return.
- The proofs are about the library, and trust what Stet's own libraries claim.

**Only tested:**

- The search seldom misses on a sailing that's only just too large to be small. The tests compare it with the exact answer on 400 of those, drawn at random, half of them with pickups. They use a tenth of the usual effort, and allow it to miss 1 sailing in 50. They also fill decks whose answer is known, with up to 10,000 vehicles, and expect everyone aboard on 600 roomy sailings with pickups.
- The warning doesn't name a booking when just the higher lanes lack the length for it.
- The same sailing and effort give the same plan, from `pack` or `pack_with_warning`.
- `pack` parks each vehicle as near the exit as it can be, given who shares its lane, and those with the same trip line up from the exit in booking order. It lists `aboard` by boarding place, and evens out the list where it easily can.
- New no-shows are listed in the order named.
- The right faults are named, and the right reason is given for refusing a description or a strike.
- The command reads its files, prints plans, the warning and the loading sheet, and exits as this page says.
