#!/usr/bin/env python3
# Plans full days with breaks and shifts, using the built program, $PROGRAM.
from full_day import check_day, day_in_shifts, full_day


def with_shifts(day, drivers, **rules):
    return day | {"shifts": rules, "buses": [bus | {"drivers": drivers} for bus in day["buses"]]}


def saturday(bus_count, drivers, **rules):
    day = full_day(stop_count=5, trains_per_hour=4, bus_count=bus_count)
    return with_shifts(day, drivers, **rules)


short_search = {"search_tries": 40_000}

# The limits are a little above what the planner achieves today.
check_day(
    saturday(bus_count=25, drivers=3), exit_code=0,
    buses=16, shifts=34, driving=7800, average_extra=26,
)
check_day(saturday(bus_count=40, drivers=1) | short_search, exit_code=0, shifts=34)
check_day(saturday(bus_count=13, drivers=1) | short_search, exit_code=1, left_waiting=3200)
check_day(
    saturday(bus_count=25, drivers=3, sign_on=20, sign_off=15) | short_search, exit_code=0,
    shifts=36,
)

# Only ten buses are available in the first and last hours, which isn't enough with these limits.
short_limits = with_shifts(
    day_in_shifts(), drivers=3,
    max_spell=120, break_minutes=30, first_part=10, max_shift=240, handover=5, relief_at=["S0"],
)
check_day(short_limits, exit_code=1, left_waiting=150)
