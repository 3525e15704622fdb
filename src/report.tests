import ./plan { Budget }
import ./samples { fault_at, job_with, weekend }

test "the report lists each possession's faults along the line, and then the unmet ones" {
  job = job_with([weekend(0, 150m), weekend(1, 1m)])
  faults = [
    fault_at(100, 50, 30.0),
    fault_at(4_750, 500, 16.5),
    fault_at(6_000, 500, 20.0),
    fault_at(7_000, 100, 2.0),
  ]
  expect write(job, plan.make(job, faults)) == """
    Sample
    20,000 m surveyed on Mon 2027-01-04. 4 faults: 2 planned, 2 can't be met.

    Sat 2027-01-09 00:00 to Sat 2027-01-09 02:30: 2.10 of 2.50 h, 550 m tamped, 9,950 m travelled
    Fault  From m  To m  Measure  Reaches its limit
     F100     100   150  twist    Wed 2027-02-03 00:00
    F4750    4750  5250  twist    Wed 2027-01-20 12:00

    Sat 2027-01-16 00:00 to Sat 2027-01-16 00:01: not used

    Can't be met (the hours are for that fault alone, from 00:00 on the day that's named)
    Fault  From m  To m  Measure  Reaches its limit     Weekend needed         Hours  Why it isn't met
    F7000    7000  7100  twist    Wed 2027-01-06 00:00  Sat 2027-01-02 (past)   1.61  no possession ends in time
    F6000    6000  6500  twist    Sun 2027-01-24 00:00  Sat 2027-01-23          2.25  those in time are full

    Weekends to ask for, ready to add to the job file
    \{ "date": "2027-01-23", "hours": 2.25, "for": [6000] }
    None found for: F7000

    """
}

test "a search that stopped early is owned up to, straight under the unmet faults" {
  job = job_with([weekend(0, 1h)])
  faults = [fault_at(0, 400, 60.0), fault_at(500, 400, 20.0)]
  stopped = write(job, plan.make(job, faults, Budget { tries: 0 }))
  expect stopped == write(job, plan.make(job, faults)).replace(
    "those in time are full\n",
    "those in time are full\nThe search stopped early, so moving one fault might make room for another.\n",
  )
  expect stopped.contains("stopped early")
}

test "a name can't send control codes to the terminal" {
  job = Job { ..job_with([]), name: "a\u{1b}[2Jb" }
  expect not write(job, plan.make(job, [])).contains("\u{1b}")
}
