#!/usr/bin/env python3
# Plans the longest line that's allowed, over ten years of weekends, with the built program. Then it
# checks the spec's rules against what was printed and drawn, sharing no code with the program.
import datetime
import json
import math
import re
from fractions import Fraction
from xml.etree import ElementTree

from program import STOPPED, report_for

LENGTH, DEPOT, WORKING, TRAVEL, HOURS = 10_000_000, 5_000_000, 900, 250_000, 48
saturdays = [datetime.date(2027, 1, 9) + datetime.timedelta(weeks=n) for n in range(520)]
weekends = [{"date": str(day), "hours": HOURS} for day in saturdays]


def run(weekends, *options, **fields):
    return report_for({
        "length_m": LENGTH,
        "surveyed": "2027-01-04",
        "tamper": {"working_m_per_hour": WORKING, "travel_km_per_hour": TRAVEL // 1000, "depot_m": DEPOT},
        "limits_mm": {"top": 20, "alignment": 16, "cant": 14, "twist": 12},
        "weekends": weekends,
        **fields,
    }, *options)


report = run(weekends, "--svg", "plan.svg")
summary, *shifts, unmet, requests = report.split("\n\n")


def times(text):
    return [datetime.datetime.fromisoformat(t) for t in re.findall(r"\d{4}-\d\d-\d\d \d\d:\d\d", text)]


def faults(section):
    for row in section.removesuffix(f"\n{STOPPED}").splitlines()[2:]:
        number, start, end = row.split()[:3]
        yield int(number[1:]), int(start), int(end), times(row)[0], row


def metres(stretches):
    """Follows the tamper leg by leg, and returns the metres that it tamps and travels."""
    position, work, travel = DEPOT, 0, 0
    for start, end in stretches:
        travel += abs(start - position)
        work += end - start
        position = end
    return work, travel + abs(position - DEPOT)


def hundredths(work, travel):
    return math.ceil(Fraction(100 * (work * TRAVEL + travel * WORKING), WORKING * TRAVEL))


numbers, used, outcomes = [], [], {}
assert len(shifts) == len(saturdays)
for saturday, shift in zip(saturdays, shifts):
    opens, closes = times(shift)[:2]
    assert opens.date() == saturday and closes - opens == datetime.timedelta(hours=HOURS)
    treated = []
    for number, start, end, deadline, row in faults(shift):
        assert 0 <= start < end <= LENGTH and closes <= deadline, row  # Seconds aren't printed.
        treated.append((start, end, deadline))
        numbers.append(number)
        outcomes[number] = f"Treated by {closes:%a %Y-%m-%d %H:%M}."
    work, travel = metres((start, end) for start, end, _ in treated)
    assert hundredths(work, travel) <= 100 * HOURS, saturday
    load = f"{hundredths(work, travel) / 100:.2f} of {HOURS}.00 h, {work:,} m tamped, {travel:,} m travelled"
    assert shift.splitlines()[0].endswith(load if treated else "not used"), saturday
    used.append((closes, treated))

planned = len(numbers)
for number, start, end, deadline, row in faults(unmet):
    needed = datetime.date.fromisoformat(re.findall(r"Sat (\S+)", row)[-1])
    assert needed.weekday() == 5 and 0 <= (deadline.date() - needed).days <= 9, row
    alone = hundredths(*metres([(start, end)]))
    ends = datetime.datetime.combine(needed, datetime.time()) + datetime.timedelta(seconds=36 * alone)
    assert f" {alone / 100:.2f} " in row, row
    assert ends < deadline + datetime.timedelta(minutes=1) and deadline <= ends + datetime.timedelta(weeks=1), row
    numbers.append(number)
    outcomes[number] = f"needs Sat {needed}."

    # No possession that ends in time would have room, even without its less urgent faults.
    for closes, treated in used:
        if closes >= deadline:
            break
        kept = [(low, high) for low, high, due in treated if due <= deadline]
        assert hundredths(*metres(sorted(kept + [(start, end)]))) > 100 * HOURS, (row, closes)

# One tamper can reach only a part of so long a line before the limits do.
assert planned > 1_000 and len(numbers) > 10_000 and unmet.endswith(f"\n{STOPPED}")
assert f"{len(numbers):,} faults: {planned:,} planned" in summary
assert sorted(numbers) == list(range(1, len(numbers) + 1))

titles = ElementTree.parse("plan.svg").iter("{http://www.w3.org/2000/svg}title")
drawn = [(int(match[1]), title.text) for title in titles if (match := re.match(r"F(\d+), ", title.text))]
assert [number for number, _ in drawn] == sorted(numbers)
for number, title in drawn:
    assert title.endswith(outcomes[number]), title

# Every Saturday morning is on offer already, so there's nothing to ask for.
names = ", ".join(f"F{number}" for number in sorted(numbers[planned:]))
assert requests.splitlines()[1:] == [f"None found for: {names}"]


def check_requests(step, **fields):
    """Checks that the weekends to ask for are the fewest steps of so many hundredths, and meet their faults."""
    *plan, unmet, requests = run(weekends[::2], **fields).split("\n\n")
    _, *lines, none_found = requests.splitlines()
    won = [json.loads(line) for line in lines]
    named = [number for weekend in won for number in weekend["for"]]
    left = [int(number) for number in re.findall(r"F(\d+)", none_found)]
    assert len(won) > 10 and sorted(named + left) == sorted(number for number, *_ in faults(unmet))

    sections = run(weekends[::2] + won, **fields).split("\n\n")
    by_date = {section.split()[1]: section for section in sections if section.startswith("Sat ")}
    for weekend in won:
        shift = by_date[weekend["date"]]
        rows = [row for row in faults(shift) if row[0] in weekend["for"]]
        assert [number for number, *_ in rows] == weekend["for"], weekend
        assert all(times(shift)[1] <= deadline for *_, deadline, _ in rows), weekend
        steps = math.ceil(Fraction(hundredths(*metres(row[1:3] for row in rows)), step))
        assert steps * step == round(100 * weekend["hours"]), weekend
    return plan, unmet


# With every other weekend on offer there is, and a booking step changes nothing but those lines.
assert check_requests(1) == check_requests(350, booking_step_hours=3.5)
