#!/usr/bin/env python3
# Plans a recording with every fault number, with the built program. Then it checks the figures and
# the deadlines against the owner's rules, worked out in exact fractions.
import math
import os
import random
import re
from datetime import date, datetime, timedelta
from fractions import Fraction
from functools import cache

from program import STOPPED, report_for

HEADER = "fault,date,from_m,to_m,top,alignment,cant,twist"
MEASURES = HEADER.split(",")[4:]
SURVEY, MIDNIGHT = date(2027, 1, 4), datetime(2027, 1, 4)
LIMITS = dict(zip(MEASURES, ["20.1", "16.3", "14.7", "12.3456"]))
ASSUMED = dict(zip(MEASURES, ["0.025", "0.015", "0.001", "0.012"]))
rng = random.Random(1)


def rounded_up(value, places):
    return f"{math.ceil(value * 10**places) / 10**places:.{places}f}"


@cache
def trend(measure, latest, age, rises):
    """Returns a measure's figures, and the days until it reaches its limit."""
    steepest = max((Fraction(rise, 100 * days) for rise, days in rises if rise > 0), default=0)
    is_assumed = steepest < Fraction(ASSUMED[measure])
    growth = Fraction(ASSUMED[measure]) if is_assumed else steepest
    size = Fraction(latest, 100) + growth * age
    figures = f"{measure} {rounded_up(size, 2)} +{rounded_up(growth, 3)}{'*' * is_assumed}"
    return figures, (Fraction(LIMITS[measure]) - size) / growth


def forecast(readings):
    """Returns a fault's figures, its first measure to reach a limit, and when that does."""
    *earlier, (age, _, _, sizes) = readings
    figures, days_left = zip(*(
        trend(measure, sizes[at], age, tuple((sizes[at] - then[at], older - age) for older, _, _, then in earlier))
        for at, measure in enumerate(MEASURES)
    ))
    deadline = MIDNIGHT + timedelta(seconds=math.ceil(86_400 * min(days_left)))
    first = MEASURES[days_left.index(min(days_left))]
    return f"last read {SURVEY - timedelta(age)}: {', '.join(figures)}", first, deadline


# A reading is its age in days, its stretch and its sizes in hundredths. Round ones often tie.
rows, faults, finished = [], {}, []
for site, number in enumerate(rng.sample(range(1, 100_000), 99_999)):
    step, readings = rng.choice([1, 20, 100, 100, 100]), []
    for age in sorted(rng.sample(range(0, 200, 20), rng.choice([1, 1, 2, 2, 4])), reverse=True):
        start = rng.randrange(100 * site, 100 * site + 100)
        end = rng.randint(start + 1, 100 * site + 100)
        sizes = [rng.randrange(600, 1000, step) for _ in MEASURES]
        readings.append((age, start, end, sizes))
        rows.append(f"{number},{SURVEY - timedelta(age)},{start},{end}," + ",".join(str(s / 100) for s in sizes))
    if rng.random() < 0.1:
        tamped = rng.randrange(0, 200, 20)
        rows.append(f"{number},{SURVEY - timedelta(tamped)},tamped,,,,,")
        readings = [reading for reading in readings if reading[0] <= tamped]
    if readings:
        faults[number] = (min(r[1] for r in readings), max(r[2] for r in readings), *forecast(readings))
    else:
        finished.append(number)

os.mkdir("north")
job = {
    "length_m": 10_000_000,
    "surveyed": str(SURVEY),
    "recording": "../runs.csv",
    "assumed_growth_mm_per_day": {measure: float(text) for measure, text in ASSUMED.items()},
    "tamper": {"working_m_per_hour": 900, "travel_km_per_hour": 250, "depot_m": 5_000_000},
    "limits_mm": {measure: float(text) for measure, text in LIMITS.items()},
    "weekends": [{"date": str(date(2027, 1, 9) + timedelta(weeks=2 * n)), "hours": 48} for n in range(260)],
}


def run():
    rng.shuffle(rows)
    with open("runs.csv", "w") as file:
        file.writelines(f"{row}\n" for row in [HEADER, *rows])
    report = report_for(job, "--svg", "plan.svg", path="north/job.json")
    with open("plan.svg") as file:
        return report, file.read()


report, svg = run()
assert run() == (report, svg), "the order of the rows changed something"

summary, recorded, *shifts, unmet, _ = report.split("\n\n")
unmet, stopped = unmet.rsplit("\n", 1)
assert stopped == STOPPED
assert f" {len(faults):,} faults: " in summary
assert recorded.splitlines()[1:] == [
    *(f"F{number}, {faults[number][2]}" for number in sorted(faults)),
    "Tamped, and not read since: " + ", ".join(f"F{number}" for number in sorted(finished)),
]

listed = []
for section in [*shifts, unmet]:
    closes = re.search(r" to \w+ (\S+ \d\d:\d\d)", section.splitlines()[0])
    for row in section.splitlines()[2:]:
        listed.append(int(row.split()[0][1:]))
        start, end, _, measure, deadline = faults[listed[-1]]
        assert " ".join(row.split()[1:7]) == f"{start} {end} {measure} {deadline:%a %Y-%m-%d %H:%M}", row
        assert section is unmet or datetime.fromisoformat(closes[1]) < deadline, row
assert sorted(listed + finished) == list(range(1, 100_000))
assert len(listed) - len(unmet.splitlines()) > 1_000

drawn = [(int(number), title) for number, title in re.findall(r"<title>F(\d+), ([^<]*)", svg)]
assert sorted(number for number, _ in drawn) == sorted(faults)
for number, title in drawn:
    assert title.endswith(faults[number][2]), title
