#!/usr/bin/env python3
# Plans busy twenty-hour days with the built program, $PROGRAM. It checks the printed pages, and how
# good each plan is.
import json
import os
import random
import subprocess

from pages import check_pages, measure


def clock(minute):
    return f"{minute // 60:02}:{minute % 60:02}"


def full_day(stop_count, trains_per_hour, bus_count):
    rng = random.Random(1)
    last = stop_count - 1
    times = range(5 * 60, 25 * 60, 60 // trains_per_hour)
    stops = [{"name": f"S{at}"} for at in range(stop_count)]
    for end, offset in ((0, 3), (last, 11)):
        def trains(shift, key):
            return [
                {"train": f"T{n}", "time": clock(time + shift), "platform": str(n % 2), key: "Far"}
                for n, time in enumerate(times)
            ]

        stops[end].update(
            walks={"0": 3, "1": 6}, arrivals=trains(offset, "from"), departures=trains(118, "to")
        )

    def crowd(usual):
        return int(usual * (0.5 + rng.random()) * (3 if rng.random() < 0.05 else 1))

    def off_trains(usual):
        return {"off_trains": {f"T{n}": crowd(usual) for n in range(len(times))}}

    travelers = []
    for start in range(stop_count):
        for end in range(stop_count):
            flow = {"from": f"S{start}", "to": f"S{end}", "rail_minutes": 4 * abs(end - start)}
            if abs(end - start) == last:
                travelers += [flow | off_trains(20), flow | off_trains(25) | {"onward_to": "Far"}]
            elif start != end and start in (0, last):
                travelers.append(flow | off_trains(4))
            elif start != end:
                counts = {clock(time): crowd(2) for time in range(330 + 4 * start, 25 * 60, 30)}
                travelers.append(flow | {"at_stop": counts})

    roads = [{"from": f"S{at}", "to": f"S{at + 1}", "minutes": 8 + at % 3} for at in range(last)]
    roads.append({"from": "S0", "to": f"S{last}", "minutes": 7 * last})
    buses = [
        {
            "name": f"B{n}",
            "seats": 80 if n % 5 == 0 else 50,
            "depot": f"S{n % 2 * last}",
            "from": "04:00",
            "until": "29:00",
        }
        for n in range(bus_count)
    ]
    return dict(date="2027-03-13", stops=stops, roads=roads, buses=buses, travelers=travelers)


def day_in_shifts():
    """Buses come from a garage for eight hours each, and the way back is slower."""
    day = full_day(stop_count=5, trains_per_hour=6, bus_count=60)
    for road in day["roads"]:
        road["minutes_back"] = road["minutes"] + 2
    day["roads"].append({"from": "Garage", "to": "S1", "minutes": 12, "minutes_back": 17})
    for n, bus in enumerate(day["buses"]):
        start = (4 + n % 6 * 3) * 60
        bus.update({"depot": "Garage", "from": clock(start), "until": clock(start + 8 * 60)})
    return day | {"margin": 3, "turnaround": 7, "dwell": 2, "search_tries": 20_000}


def check_day(day, exit_code, **limits):
    with open("day.json", "w") as file:
        json.dump(day, file)
    run = subprocess.run([os.environ["PROGRAM"], "day.json"], capture_output=True, text=True)
    assert run.returncode == exit_code, run.stderr
    check_pages(day, run.stdout)
    measured = measure(run.stdout)
    for name, limit in limits.items():
        assert measured[name] <= limit, f"the plan got worse: {name} is over {limit} in {measured}"


# Each limit is at or just above the worst that eight seeds for the search gave, so a change that
# only reshuffles the search should pass. Skipping the search doesn't, and nor does a score that
# ignores extra journey time or the cost of calling out a bus.
if __name__ == "__main__":
    enough_buses = full_day(stop_count=5, trains_per_hour=4, bus_count=13)
    check_day(
        enough_buses, exit_code=0,
        buses=12, driving=8300, average_extra=25, worst_flow_extra=32, worst_extra=55,
    )

    buses_to_spare = full_day(stop_count=5, trains_per_hour=4, bus_count=25)
    check_day(
        buses_to_spare, exit_code=0,
        buses=12, driving=7800, average_extra=25.5, worst_flow_extra=33, worst_extra=55,
    )

    too_few_buses = full_day(stop_count=5, trains_per_hour=4, bus_count=4)
    check_day(
        too_few_buses | {"search_tries": 20_000}, exit_code=1, left_waiting=3150, average_extra=43
    )

    check_day(day_in_shifts(), exit_code=0)
