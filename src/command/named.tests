// Possessions that name their faults in `for`.
import server/scenarios { CommandResult, read_file, run_command }
import ./jobs { JobFile, ashby_json, kirkholm_csv, one_night_job, recorded_job, short_job }
import ./running {
  expect_refused, is_treated_on, printed_for, report_for, with_job, with_recording,
}

test "the weekend that's won for F49 treats it, though F12 and F14 are more urgent" with scenarios {
  won = `{ "date": "2027-07-31", "hours": 2.01, "for": [49] }`
  with_job(JobFile.read(ashby_json).with_weekends([won]), () => {
    result = run_command("job.json")
    expect result.stderr == "" and is_treated_on(result.stdout, "2027-07-31", 49)
  })
}

test "a named possession's spare time is offered, and its weekend can be asked for again" {
  file =
    short_job.with_weekends([`{"date": "2027-01-09", "opens": "22:00", "hours": 2.6, "for": [3]}`])
  expect report_for(file) == """
    Line
    6,000 m surveyed on Mon 2027-01-04. 5 faults: 2 planned, 3 can't be met.

    Sat 2027-01-09 22:00 to Sun 2027-01-10 00:36: 2.54 of 2.60 h, 243 m tamped, 2,181 m travelled
    Fault  From m  To m  Measure    Reaches its limit
       F1       0    35  top        Wed 2027-02-03 16:29
       F3    1004  1212  alignment  Tue 2027-02-02 12:00

    Can't be met (the hours are for that fault alone, from 00:00 on the day that's named)
    Fault  From m  To m  Measure    Reaches its limit     Weekend needed         Hours  Why it isn't met
       F4    4180  4249  twist      Fri 2027-01-08 05:34  Sat 2027-01-02 (past)   1.12  no possession ends in time
       F2     412   570  alignment  Thu 2027-01-14 04:45  Sat 2027-01-09          1.63  those in time are full
       F5    5488  5600  alignment  Sat 2027-01-30 03:24  Sat 2027-01-30          1.68  those in time are full

    Weekends to ask for, ready to add to the job file
    \{ "date": "2027-01-09", "hours": 1.63, "for": [2] }
    \{ "date": "2027-01-30", "hours": 1.68, "for": [5] }
    None found for: F4

    """
}

test "`for` is in any order, and an empty one is the same as none" {
  (entry, same) = each(
    (
      `{"date": "2027-01-30", "hours": 2.03, "for": [5, 1]}`,
      `{"date": "2027-01-30", "hours": 2.03, "for": [1, 5]}`,
    ),
    (`{"date": "2027-01-30", "hours": 2.03, "for": []}`, `{"date": "2027-01-30", "hours": 2.03}`),
  )
  expect report_for(short_job.with_weekends([entry])) == report_for(short_job.with_weekends([same]))
}

test "a weekend that's won for a recorded fault meets it" with scenarios {
  won = `{"date": "2027-02-13", "hours": 0.76, "for": [70]}`
  lines = kirkholm_csv.lines()
  csv = "\u{feff}{lines[0]}\r\n{lines[1..].sorted().join("\r\n")}\r\n\r\n{each("", "  ")}"
  with_recording(one_night_job.with_weekends([won]), csv, () => {
    expect printed_for("job.json") == """
      Line
      12,000 m surveyed on Mon 2027-01-04. 3 faults: 3 planned, 0 can't be met.

      Recorded faults, in mm at the survey and mm a day (* is assumed)
      F12, last read 2026-12-05: top 10.80 +0.060*, alignment 8.35 +0.045*, cant 7.20 +0.040*, twist 10.70 +0.040
      F70, last read 2026-12-05: top 17.30 +0.060*, alignment 9.25 +0.045*, cant 8.10 +0.040*, twist 6.95 +0.035*
      F405, last read 2026-12-20: top 13.15 +0.060*, alignment 13.68 +0.045*, cant 5.60 +0.040*, twist 4.53 +0.035*
      Tamped, and not read since: F3

      Sat 2027-01-23 22:00 to Sat 2027-01-23 23:51: 1.82 of 1.85 h, 212 m tamped, 15,188 m travelled
      Fault  From m  To m  Measure    Reaches its limit
       F405    1500  1512  alignment  Wed 2027-02-24 16:00
        F12    9000  9200  twist      Fri 2027-02-05 12:00

      Sat 2027-02-13 00:00 to Sat 2027-02-13 00:45: 0.76 of 0.76 h, 90 m tamped, 6,090 m travelled
      Fault  From m  To m  Measure  Reaches its limit
        F70    5000  5090  top      Thu 2027-02-18 00:00

      """
  })
}

const wrongly_named: List<(List<Text>, Text)> = [
  (
    [`{"date": "2027-01-09", "hours": 8, "for": [6]}`],
    "F6 isn't one of the line's faults, for this seed",
  ),
  (
    [`{"date": "2027-01-09", "hours": 8, "for": [0]}`],
    "F0 isn't one of the line's faults, for this seed",
  ),
  ([`{"date": "2027-01-09", "hours": 0.36, "for": [1, 1]}`], "F1 is named twice"),
  (
    [
      `{"date": "2027-01-09", "hours": 8, "for": [1]}`,
      `{"date": "2027-01-16", "hours": 8, "for": [3, 1]}`,
    ],
    "F1 is named twice",
  ),
  (
    [`{"date": "2027-01-16", "hours": 8, "for": [2]}`],
    "the possession on 2027-01-16 doesn't close before F2 reaches its limit, on Thu 2027-01-14 04:45",
  ),
  (
    [`{"date": "2027-01-30", "hours": 2.02, "for": [1, 5]}`],
    "the possession on 2027-01-30 needs 2.03 hours for the faults that it names",
  ),
]

test "a possession that can't treat what it names is refused, with no plan or picture"
    with scenarios {
  (weekends, message) = each(wrongly_named)
  with_job(short_job.with_weekends(weekends), () => {
    expect run_command("job.json --svg a.svg")
      == CommandResult { exit_code: 2, stderr: "tamping: job.json: {message}\n" }
    expect read_file("a.svg") is none
  })
}

test "a number in `for` has to be a fault of the seed in use" with scenarios {
  with_job(short_job.with_weekends([`{"date": "2027-01-09", "hours": 8, "for": [6]}`]), () => {
    expect run_command("job.json").exit_code == 2
    expect run_command("job.json --seed 1").exit_code == 0
  })
}

test "`for` can't name a fault that's finished, or isn't in the recording" with scenarios {
  number = each(3, 1)
  weekend = "\{\"date\": \"2027-01-09\", \"hours\": 6, \"for\": [{number}]}"
  with_recording(recorded_job.with_weekends([weekend]), kirkholm_csv, () => {
    expect_refused("", "job.json: F{number} isn't in the recording, or is finished")
  })
}

test "a weekend that's won for a recorded fault is refused if the assumed growth outruns it"
    with scenarios {
  won = `{"date": "2027-02-27", "hours": 0.76, "for": [70]}`
  with_recording(one_night_job.with_weekends([won]), kirkholm_csv, () => {
    expect_refused(
      "",
      "job.json: the possession on 2027-02-27 doesn't close before F70 reaches its limit, on Thu 2027-02-18 00:00",
    )
  })
}
