#!/usr/bin/env python3
# Plans lines that are crowded with recorded faults, with the built program. Then it looks in the report
# for unmet faults that moving one other would fit, sharing no code with the program.
import os
from datetime import datetime, timedelta

from program import STOPPED, report_for

WORKING, TRAVEL, SURVEY = 250, 30_000, datetime(2027, 1, 4)


def plan(count, length, hours):
    """Returns the report, and the numbers of its unmet faults that one move would fit."""
    opens = [datetime(2027, 1, 9, 22) + timedelta(weeks=n) for n in range(104)]
    faults, depot = {}, length // 2
    with open("r.csv", "w") as file:
        file.write("fault,date,from_m,to_m,top,alignment,cant,twist\n")
        for n in range(1, count + 1):
            start, end, top = 33 * n, 33 * n + 1 + n * 7 % 32, 500 + n * 389 % 1400
            file.write(f"{n},2027-01-04,{start},{end},{top / 100},1,1,1\n")
            faults[n] = (start, end, SURVEY + timedelta(hours=16 * (2000 - top)))  # at 0.015 mm a day

    report = report_for({
        "length_m": length,
        "surveyed": "2027-01-04",
        "recording": "r.csv",
        "assumed_growth_mm_per_day": {"top": 0.015, "alignment": 0.001, "cant": 0.001, "twist": 0.001},
        "tamper": {"working_m_per_hour": WORKING, "travel_km_per_hour": TRAVEL // 1000, "depot_m": depot},
        "limits_mm": {"top": 20, "alignment": 16, "cant": 14, "twist": 12},
        "weekends": [{"date": str(start.date()), "opens": "22:00", "hours": hours} for start in opens],
    })

    *shifts, unmet = (
        [int(row.split()[0][1:]) for row in section.splitlines()[2:] if row != STOPPED]
        for section in report.split("\n\n")[2:-1]
    )
    assert len(shifts) == len(opens) and sorted(sum(shifts, unmet)) == list(faults)

    def trip(numbers):
        starts, ends = [faults[n][0] for n in numbers], [faults[n][1] for n in numbers]
        return sum(ends) - sum(starts), min([depot, *starts]), max([depot, *ends])

    def has_room(at, trip, number):
        (work, low, high), (start, end, deadline) = trip, faults[number]
        work += end - start
        travel = 2 * (max(high, end) - min(low, start)) - work
        is_in_time = opens[at] + timedelta(hours=hours) < deadline
        return is_in_time and work * TRAVEL + travel * WORKING <= hours * WORKING * TRAVEL

    trips = [trip(numbers) for numbers in shifts]
    freed = [
        (at, trip([other for other in numbers if other != moved]))
        for at, numbers in enumerate(shifts)
        for moved in numbers
        if any(to != at and has_room(to, trips[to], moved) for to in range(len(shifts)))
    ]
    return report, [number for number in unmet if any(has_room(at, left, number) for at, left in freed)]


report, one_move_away = plan(1_200, 40_000, 1)
assert one_move_away == [] and STOPPED not in report, one_move_away
assert os.times().children_user + os.times().children_system < 10

# This one reaches the search's limit, and has such faults.
report, one_move_away = plan(2_000, 67_000, 2)
assert one_move_away and f"\n{STOPPED}\n\nWeekends to ask for" in report
