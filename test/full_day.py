#!/usr/bin/env python3
# Plans a busy twenty-hour day with the built program, $PROGRAM, and checks the printed pages.
import json
import os
import random
import re
import subprocess


def clock(minute):
    return f"{minute // 60:02}:{minute % 60:02}"


def full_day(stop_count, trains_per_hour, bus_count):
    rng = random.Random(1)
    last = stop_count - 1
    times = range(5 * 60, 25 * 60, 60 // trains_per_hour)
    stops = [{"name": f"S{at}"} for at in range(stop_count)]
    for end, offset in ((0, 3), (last, 11)):
        def trains(shift, key):
            return [
                {"train": f"T{n}", "time": clock(time + shift), "platform": str(n % 2), key: "Far"}
                for n, time in enumerate(times)
            ]

        stops[end].update(
            walks={"0": 3, "1": 6}, arrivals=trains(offset, "from"), departures=trains(118, "to")
        )

    def crowd(usual):
        return int(usual * (0.5 + rng.random()) * (3 if rng.random() < 0.05 else 1))

    def off_trains(usual):
        return {"off_trains": {f"T{n}": crowd(usual) for n in range(len(times))}}

    travelers = []
    for start in range(stop_count):
        for end in range(stop_count):
            flow = {"from": f"S{start}", "to": f"S{end}", "rail_minutes": 4 * abs(end - start)}
            if abs(end - start) == last:
                travelers += [flow | off_trains(20), flow | off_trains(25) | {"onward_to": "Far"}]
            elif start != end and start in (0, last):
                travelers.append(flow | off_trains(4))
            elif start != end:
                counts = {clock(time): crowd(2) for time in range(330 + 4 * start, 25 * 60, 30)}
                travelers.append(flow | {"at_stop": counts})

    roads = [{"from": f"S{at}", "to": f"S{at + 1}", "minutes": 8 + at % 3} for at in range(last)]
    roads.append({"from": "S0", "to": f"S{last}", "minutes": 7 * last})
    buses = [
        {
            "name": f"B{n}",
            "seats": 80 if n % 5 == 0 else 50,
            "depot": f"S{n % 2 * last}",
            "from": "04:00",
            "until": "29:00",
        }
        for n in range(bus_count)
    ]
    return dict(date="2027-03-13", stops=stops, roads=roads, buses=buses, travelers=travelers)


def check_sheet(sheet):
    """Follows a driver sheet, and returns how many travelers get on."""
    seats = int(re.search(r"(\d+) seats", sheet)[1])
    titles, *rows = sheet[sheet.index("Drive "):].splitlines()
    counts_at = titles.index("Off")
    now = on_board = boarded = 0
    for row in rows:
        for hour, minute, days in re.findall(r"(\d\d):(\d\d)(?:\+(\d))?", row):
            time = int(days or 0) * 1440 + int(hour) * 60 + int(minute)
            assert time >= now, f"the bus goes back in time: {row}"
            now = time
        off, on = row[counts_at:counts_at + 3].strip(), row[counts_at + 3:].strip()
        boarded += int(on or 0)
        on_board += int(on or 0) - int(off or 0)
        assert 0 <= on_board <= seats, f"{on_board} travelers on {seats} seats: {row}"
    assert on_board == 0, "travelers are taken to the depot"
    return boarded


def check_day(day, exit_code):
    with open("day.json", "w") as file:
        json.dump(day, file)
    run = subprocess.run([os.environ["PROGRAM"], "day.json"], capture_output=True, text=True)
    assert run.returncode == exit_code, run.stderr
    sheets = [page for page in run.stdout.split("\f\n") if page.startswith("DRIVER SHEET")]
    seated = sum(check_sheet(sheet) for sheet in sheets)
    left_waiting = int(re.search(r"(\d+) left waiting", run.stdout)[1])
    counts = [flow.get("off_trains") or flow["at_stop"] for flow in day["travelers"]]
    assert seated + left_waiting == sum(sum(each.values()) for each in counts)


if __name__ == "__main__":
    check_day(full_day(stop_count=5, trains_per_hour=4, bus_count=13), exit_code=0)
    too_few_buses = full_day(stop_count=5, trains_per_hour=4, bus_count=4)
    check_day(too_few_buses | {"search_tries": 20_000}, exit_code=1)
