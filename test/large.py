#!/usr/bin/env python3
# Packs sailings as large as any ship's, and the largest numbers, with the built program in $PROGRAM.
import json
import os
import random
import subprocess

PROGRAM = os.environ["PROGRAM"]
PORTS = [f"P{number}" for number in range(8)]
rng = random.Random(1)


def pack_and_check(sailing):
    with open("sailing.json", "w") as file:
        json.dump(sailing, file)
    with open("plan.json", "w") as file:
        subprocess.run([PROGRAM, "pack", "sailing.json"], stdout=file, check=True)
    subprocess.run([PROGRAM, "check", "sailing.json", "plan.json"], stdout=subprocess.DEVNULL, check=True)
    with open("plan.json") as file:
        return json.load(file)


def vehicle(may_be_truck):
    is_truck = may_be_truck and rng.random() < 0.25
    return {
        "length_mm": rng.randint(9000, 18000) if is_truck else rng.randint(3600, 5200),
        "height_mm": rng.randint(3200, 4200) if is_truck else rng.randint(1400, 1950),
        "weight_kg": rng.randint(8000, 44000) if is_truck else rng.randint(900, 2400),
        "destination": rng.choice(PORTS),
    }


def lane(number, length_mm, headroom_mm, offset_mm):
    return {"id": f"L{number}", "length_mm": length_mm, "headroom_mm": headroom_mm, "offset_mm": offset_mm, "exit": "bow"}


def sailing_of(lanes, vehicles, limit):
    named = [{"id": str(number), **each} for number, each in enumerate(vehicles)]
    return {"ports": PORTS, "moment_limit_kg_mm": limit, "lanes": lanes, "vehicles": named}


# Returns lanes that 45 bookings each fill with half a meter to spare, and then the late bookings.
def full_deck(lane_count, latecomers, gap_mm):
    lanes, vehicles = [], []
    for number in range(lane_count):
        is_high = number % 3 != 1
        queue = [vehicle(is_high) for _ in range(45)]
        length_mm = sum(each["length_mm"] + gap_mm for each in queue) - gap_mm + 500
        lanes.append(lane(number, length_mm, 4500 if is_high else 2100, 3000 * (number % 10) - 13500))
        vehicles += queue
    rng.shuffle(vehicles)
    return lanes, vehicles + [vehicle(True) for _ in range(latecomers)]


def first_refused(plan):
    return min(int(left["vehicle"]) for left in plan["ashore"])


lanes, vehicles = full_deck(200, 1000, 500)
plan = pack_and_check(sailing_of(lanes, vehicles, 50_000_000))
refused = first_refused(plan)
assert refused >= 9000, f"booking {refused} was left ashore"

# One of those 10,000 can be struck off, or all of them.
for names in [[plan["ashore"][0]["vehicle"]], [str(number) for number in range(len(vehicles))]]:
    struck = json.loads(subprocess.check_output([PROGRAM, "no-show", "sailing.json", "plan.json", *names]))
    gone = set(names)
    assert struck["aboard"] == [placed for placed in plan["aboard"] if placed["vehicle"] not in gone]
    assert {left["vehicle"] for left in struck["ashore"] if left.get("reason") == "no_show"} == gone

# The search has to give up in good time when hardly anything can be balanced.
pack_and_check(sailing_of(lanes[:30], vehicles[:1500], 0))

# Nothing overflows at the ends of the ranges.
most = 2**31 - 1
lanes = [lane(number, most, most, (-1) ** number * most) for number in range(6)]
vehicles = [
    {**vehicle(False), "length_mm": rng.choice([1, most // 3, most]), "height_mm": most, "weight_kg": rng.choice([1, most])}
    for _ in range(60)
]
for limit in [0, 2**63 - 1]:
    for gap_mm in [1, most]:
        assert pack_and_check({**sailing_of(lanes, vehicles, limit), "gap_mm": gap_mm})["aboard"]

# The widest gap leaves room for one vehicle in each lane, so just the first six sail.
plan = pack_and_check({**sailing_of(lanes, vehicles, 2**63 - 1), "gap_mm": most})
assert sorted(int(placed["vehicle"]) for placed in plan["aboard"]) == list(range(6)), plan["aboard"]

# A real ferry's load follows priority with a narrow gap and with a wide one.
for gap_mm in [1, 1200]:
    lanes, vehicles = full_deck(30, 50, gap_mm)
    refused = first_refused(pack_and_check({**sailing_of(lanes, vehicles, 50_000_000), "gap_mm": gap_mm}))
    assert refused >= 1350, f"booking {refused} was left ashore with a gap of {gap_mm} mm"


def with_origin(booking, origin):
    return {**booking, "origin": PORTS[origin]} if origin >= 0 else booking


def any_trip(booking):
    origin, destination = sorted(rng.sample(range(-1, 6), 2))
    return with_origin({**booking, "destination": PORTS[destination]}, origin)


def route_of(lanes, vehicles, limit):
    return {**sailing_of(lanes, vehicles, limit), "ports": PORTS[:6]}


# Each lane is filled with 5% to spare, empties at one of the ports and is filled again. So all 600
# can sail, though only by using the room twice. Every other lane is drive-through.
lanes, vehicles = [], []
for number in range(10):
    change = number % 5
    outward = [{**vehicle(True), "destination": PORTS[rng.randint(0, change)]} for _ in range(30)]
    onward = [with_origin({**each, "destination": PORTS[rng.randint(change + 1, 5)]}, change) for each in outward]
    length_mm = sum(each["length_mm"] + 500 for each in outward) * 105 // 100
    lanes.append({**lane(number, length_mm, 4500, 3000 * number - 13500), "entry": ["bow", "stern"][number % 2]})
    vehicles += outward + onward
rng.shuffle(vehicles)
left = pack_and_check(route_of(lanes, vehicles, 10**10))["ashore"]
assert not left, f"{len(left)} were left ashore"

# 600 bookings between any two places take seconds, even if room or balance keeps many ashore. The
# usual time is about 4 s, and the rest allows for a slower machine.
vehicles = [any_trip(vehicle(True)) for _ in range(600)]
for deck, limit in [(lanes[2:8], 50_000_000), (lanes, 0)]:
    before = os.times().children_user
    assert pack_and_check(route_of(deck, vehicles, limit))["ashore"]
    seconds = os.times().children_user - before
    assert seconds < 20, f"600 bookings took {seconds} s"

# Nothing overflows at the ends of the ranges with pickups either.
lanes = [{**lane(number, most, most, (-1) ** number * most), "entry": ["bow", "stern"][number // 3]} for number in range(6)]
vehicles = [
    any_trip({"length_mm": rng.choice([1, most // 3, most]), "height_mm": most, "weight_kg": rng.choice([1, most])})
    for _ in range(60)
]
for gap_mm in [1, most]:
    assert pack_and_check({**route_of(lanes, vehicles, 2**63 - 1), "gap_mm": gap_mm})["aboard"]
