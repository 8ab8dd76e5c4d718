"""Checks a printed plan against its day's file. full_day.py calls it."""
import re
from collections import Counter, namedtuple
from itertools import dropwhile, takewhile, zip_longest

DEFAULTS = {"margin": 2, "turnaround": 5, "dwell": 1}
SHIFT_DEFAULTS = {
    "max_spell": 270, "break_minutes": 45, "first_part": 15, "max_shift": 540, "handover": 10,
    "sign_on": 0, "sign_off": 0,
}
LATER_TABLES = ("Stopping buses also call at", "Extra journey time to", "Minutes more", "Warning:")

# `calls` has the driver sheet's row for each stop.
Trip = namedtuple("Trip", "bus service calls seats_taken")
Hours = namedtuple("Hours", "start_place start end_place end")


def minute(text):
    """Reads a time from a file or a page: 24:15 and 00:15+1 are both 1455."""
    hours, minutes, days = re.fullmatch(r"(\d\d):(\d\d)([+-]\d)?", text).groups()
    return int(days or 0) * 1440 + int(hours) * 60 + int(minutes)


def pages_titled(output, title):
    return [page for page in output.split("\f\n") if page.startswith(title)]


def table(page, *first_titles):
    """A table's rows, as dicts by column title. A column ends where every line has two spaces."""
    lines = filter(None, page.splitlines())
    lines = dropwhile(lambda line: not line.startswith(first_titles), lines)
    lines = list(takewhile(lambda line: not line.startswith(LATER_TABLES), lines))
    ink = "".join(" " if set(down) == {" "} else "x" for down in zip_longest(*lines, fillvalue=" "))
    columns = [slice(*found.span()) for found in re.finditer(r"x+( x+)*", ink)]
    titles, *rows = [[line[column].strip() for column in columns] for line in lines]
    return [dict(zip(titles, row)) for row in rows]


def blocks(rows, title):
    """Splits rows before each one that has something under `title`."""
    starts = [at for at, row in enumerate(rows) if row[title]]
    assert starts[0] == 0
    return [rows[start:end] for start, end in zip(starts, starts[1:] + [None])]


def road_times(day):
    given = {}
    for road in day["roads"]:
        given[road["from"], road["to"]] = road["minutes"]
        given[road["to"], road["from"]] = road.get("minutes_back", road["minutes"])
    places = {start for start, _ in given}
    quickest = {(a, b): given.get((a, b), float("inf")) for a in places for b in places}
    for via in places:
        for a, b in quickest:
            quickest[a, b] = min(quickest[a, b], quickest[a, via] + quickest[via, b])
    return quickest | given


def seats_taken(bus, calls):
    on_board = most = 0
    for call in calls:
        on_board += int(call["On"] or 0) - int(call["Off"] or 0)
        assert 0 <= on_board <= bus["seats"], f"{on_board} travelers on {bus}: {call}"
        most = max(most, on_board)
    assert on_board == 0, f"travelers stay on at the end: {calls}"
    return f"{most} of {bus['seats']}"


def hours_of(sheet):
    line = re.search(r"Start at (.+) at (\S+), and end (?:there|at (.+)) at (\S+)\.", sheet)
    return Hours(line[1], minute(line[2]), line[3] or line[1], minute(line[4]))


def signing(sheet, kind):
    """The place, start and end of each of a sheet's lines for signing on, or for signing off."""
    lines = re.findall(rf"^Sign {kind} at (.+) from (\S+) to (\S+)\.$", sheet, re.MULTILINE)
    return [(place, minute(start), minute(end)) for place, start, end in lines]


def bus_hours_of(sheet):
    """A sheet's hours, without signing on and off."""
    hours = hours_of(sheet)
    for _, _, end in signing(sheet, "on"):
        hours = hours._replace(start=end)
    for _, start, _ in signing(sheet, "off"):
        hours = hours._replace(end=start)
    return hours


def follow_sheet(day, bus, sheet):
    """Does what a driver sheet says, by the file's own numbers, and returns its trips."""
    name, hours = bus["name"], bus_hours_of(sheet)
    roads, place, now, trips = road_times(day), hours.start_place, hours.start, []
    for drive in blocks(table(sheet, "Drive"), "Drive"):
        first = drive[0]
        assert first["Place"] == place and minute(first["Leave"]) >= now, f"{name} isn't at {first}"
        if first["Drive"] != "Empty":
            assert minute(first["Arrive"]) == now, f"{name} doesn't arrive then: {first}"
            assert minute(first["Leave"]) - now >= day["turnaround"], f"no turnaround: {first}"
            trips.append(Trip(name, first["Drive"], drive, seats_taken(bus, drive)))
        for here, there in zip(drive, drive[1:]):
            driven = minute(there["Arrive"]) - minute(here["Leave"])
            assert driven == roads[here["Place"], there["Place"]], f"wrong road time: {drive}"
        for call in drive[1:-1]:
            assert minute(call["Leave"]) - minute(call["Arrive"]) == day["dwell"], call
        place, now = drive[-1]["Place"], minute(drive[-1]["Arrive"])
    assert (place, now) == (hours.end_place, hours.end), f"{name} doesn't keep to {hours}"
    return trips


def check_spells(day, rules, sheet):
    """Works out a driver's breaks from the times in the sheet's table."""
    now, spell, needed = None, 0, rules["break_minutes"]
    for drive in blocks(table(sheet, "Drive"), "Drive"):
        leaves = minute(drive[0]["Leave"])
        turnaround = 0 if drive[0]["Drive"] == "Empty" else day["turnaround"]
        pause = 0 if now is None else leaves - turnaround - now
        if pause >= needed:
            spell, needed = 0, rules["break_minutes"]
        elif pause >= rules["first_part"]:
            needed = rules["break_minutes"] - rules["first_part"]
        now = minute(drive[-1]["Arrive"])
        spell += now - leaves
        assert spell <= rules["max_spell"], f"{spell} minutes without a break: {drive}"


def check_signing(rules, bus, sheets):
    """The first sheet begins with signing on, the last ends with signing off, and no others do."""
    start, end, others = hours_of(sheets[0]).start, hours_of(sheets[-1]).end, [[]] * len(sheets[1:])
    on = [(bus["depot"], start, start + rules["sign_on"])] if rules["sign_on"] else []
    off = [(bus["depot"], end - rules["sign_off"], end)] if rules["sign_off"] else []
    assert [signing(sheet, "on") for sheet in sheets] == [on] + others, sheets
    assert [signing(sheet, "off") for sheet in sheets] == others + [off], sheets


def check_shifts(day, bus, sheets):
    rules = SHIFT_DEFAULTS | day["shifts"]
    check_signing(rules, bus, sheets)
    relief_at = rules.get("relief_at", [day["stops"][0]["name"], day["stops"][-1]["name"]])
    for sheet in sheets:
        check_spells(day, rules, sheet)
        assert hours_of(sheet).end - hours_of(sheet).start <= rules["max_shift"], sheet
    for before, after in zip(sheets, sheets[1:]):
        old, new, first = hours_of(before), hours_of(after), table(after, "Drive")[0]
        assert old.end_place == new.start_place in relief_at and old.end <= new.start, after
        assert first["Drive"] != "Empty", after
        assert minute(first["Leave"]) - new.start == rules["handover"] + day["turnaround"], after


def follow_bus(day, bus, sheets):
    """Follows one bus through all of its sheets, and returns its trips."""
    first, last = bus_hours_of(sheets[0]), bus_hours_of(sheets[-1])
    assert first.start_place == last.end_place == bus["depot"], f"{bus}: {first}, {last}"
    assert minute(bus["from"]) <= first.start and last.end <= minute(bus["until"]), bus
    assert len(sheets) <= bus.get("drivers", 1), f"{bus} has {len(sheets)} sheets"
    if "shifts" in day:
        check_shifts(day, bus, sheets)
    return [trip for sheet in sheets for trip in follow_sheet(day, bus, sheet)]


def assert_same(shown, driven):
    shown, driven = Counter(shown), Counter(driven)
    assert shown == driven, f"only shown: {shown - driven}, only driven: {driven - shown}"


def check_summary(day, summary, trips):
    driven = []
    for trip in trips:
        first, last = trip.calls[0], trip.calls[-1]
        ends = (first["Leave"], first["Place"], last["Arrive"], last["Place"])
        driven.append((*ends, trip.service, trip.bus, trip.seats_taken))
    assert_same([tuple(row.values()) for row in table(summary, "Leaves")], driven)

    counts = [flow.get("off_trains") or flow["at_stop"] for flow in day["travelers"]]
    expected = sum(sum(each.values()) for each in counts)
    seated = sum(int(call["On"] or 0) for trip in trips for call in trip.calls)
    assert f" {expected} expected, {seated} seated, {expected - seated} left waiting" in summary


def change_for(day, stop, kind, cell):
    """The time of the train in a poster's cell, and the minutes that a change needs."""
    [station] = [each for each in day["stops"] if each["name"] == stop]
    time, name = re.match(r"(\S+) (.+?) (?:from|to) ", cell).groups()
    [train] = [train for train in station[kind] if train["train"] == name]
    assert minute(time) == minute(train["time"]), f"{cell} isn't {train}"
    return minute(time), station["walks"][train["platform"]] + day["margin"]


def check_poster(day, poster):
    """Checks each connection on a poster, and returns a departure for each of its buses."""
    here, there = re.match(r"REPLACEMENT BUSES from (.+) to (.+)", poster).groups()
    rows, onward = table(poster, "Train arriving", "Leaves"), f"Onward from {there}"
    assert all(any(row[title] for row in rows) for title in rows[0]), "a column is empty"
    departures = []
    for block in blocks(rows, "Leaves"):
        leaves, arrives = block[0]["Leaves"], block[0]["Arrives"]
        for row in block:
            if row.get("Train arriving"):
                time, needed = change_for(day, here, "arrivals", row["Train arriving"])
                assert minute(leaves) - time >= needed, f"too tight at {here}: {block}"
            if row[onward]:
                time, needed = change_for(day, there, "departures", row[onward])
                assert time - minute(arrives) >= needed, f"too tight at {there}: {block}"
        service, buses = re.fullmatch(r"(\w+)(?:, (\d+) buses)?", block[0]["Bus"]).groups()
        departures += [(here, leaves, service, there, arrives)] * int(buses or 1)
    return departures


def check_posters(day, posters, trips):
    assert_same(
        [departure for poster in posters for departure in check_poster(day, poster)],
        [
            (call["Place"], call["Leave"], service, calls[-1]["Place"], calls[-1]["Arrive"])
            for _, service, calls, _ in trips
            for call in calls[:-1]
        ],
    )


def check_shift_list(page, sheets):
    listed = [
        Hours(row["From"], minute(row["Starts"]), row["To"], minute(row["Ends"]))
        for row in table(page, "Bus")
    ]
    assert listed == [hours_of(sheet) for sheet in sheets], page


def check_pages(day, output):
    day = DEFAULTS | day
    titles = {
        f"DRIVER SHEET for bus {bus['name']}, {bus['seats']} seats": bus for bus in day["buses"]
    }
    assert all(sheet.startswith(tuple(titles)) for sheet in pages_titled(output, "DRIVER SHEET"))
    trips = []
    for title, bus in titles.items():
        if sheets := pages_titled(output, title):
            trips += follow_bus(day, bus, sheets)
    [summary] = pages_titled(output, "PLAN")
    check_summary(day, summary, trips)
    check_posters(day, pages_titled(output, "REPLACEMENT BUSES"), trips)
    if "shifts" in day:
        [shift_list] = pages_titled(output, "SHIFTS")
        check_shift_list(shift_list, pages_titled(output, "DRIVER SHEET"))


def measure(output):
    """What a plan costs its operator and its travelers, in minutes unless it's a count."""
    [delays] = pages_titled(output, "EXTRA JOURNEY TIME")
    flows = [flow for flow in table(delays, "From") if flow["Average"] != "-"]
    averages = [int(flow["Average"]) for flow in flows]
    served = [
        int(flow["Travelers"]) - int(flow["Left waiting"]) - int(flow["Too late"]) for flow in flows
    ]
    sheets = pages_titled(output, "DRIVER SHEET")
    return {
        "buses": len({sheet.partition(",")[0] for sheet in sheets}),
        "shifts": len(sheets),
        "driving": sum(int(re.search(r"(\d+) minutes on the road", sheet)[1]) for sheet in sheets),
        "left_waiting": int(re.search(r"(\d+) left waiting", output)[1]),
        "average_extra": sum(extra * count for extra, count in zip(averages, served)) / sum(served),
        "worst_flow_extra": max(averages),
        "worst_extra": max(int(flow["Most"]) for flow in flows),
    }
