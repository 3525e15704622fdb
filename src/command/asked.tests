// The weekends to ask for, with which the report ends, and the booking step that rounds them.
import random
import server/scenarios { read_file, write_file }
import /src/job
import /src/picture
import ./jobs {
  JobFile, TamperEntry, ashby_json, drawn_job, kirkholm_csv, one_night_job, recorded_job, short_job,
}
import ./running {
  expect_refused, is_treated_on, planned, printed_for, report_for, with_job, with_recording,
}

test "the example ends with the weekends to ask for" {
  expect report_for(JobFile.read(ashby_json)).ends_with("""
    those in time are full

    Weekends to ask for, ready to add to the job file
    \{ "date": "2027-06-26", "hours": 1.92, "for": [43] }
    \{ "date": "2027-07-17", "hours": 0.52, "for": [15] }
    \{ "date": "2027-07-31", "hours": 3.46, "for": [12, 14, 49] }

    """)
}

test "with no weekends, a fault that would hold up a more urgent one is asked for a week earlier" {
  expect report_for(short_job) == """
    Line
    6,000 m surveyed on Mon 2027-01-04. 5 faults: 0 planned, 5 can't be met.

    Can't be met (the hours are for that fault alone, from 00:00 on the day that's named)
    Fault  From m  To m  Measure    Reaches its limit     Weekend needed         Hours  Why it isn't met
       F4    4180  4249  twist      Fri 2027-01-08 05:34  Sat 2027-01-02 (past)   1.12  no possession ends in time
       F2     412   570  alignment  Thu 2027-01-14 04:45  Sat 2027-01-09          1.63  no possession ends in time
       F5    5488  5600  alignment  Sat 2027-01-30 03:24  Sat 2027-01-30          1.68  no possession ends in time
       F3    1004  1212  alignment  Tue 2027-02-02 12:00  Sat 2027-01-30          2.20  no possession ends in time
       F1       0    35  top        Wed 2027-02-03 16:29  Sat 2027-01-30          0.36  no possession ends in time

    Weekends to ask for, ready to add to the job file
    \{ "date": "2027-01-09", "hours": 1.63, "for": [2] }
    \{ "date": "2027-01-23", "hours": 2.20, "for": [3] }
    \{ "date": "2027-01-30", "hours": 2.03, "for": [1, 5] }
    None found for: F4

    """
}

test "with those weekends added, only the fault that none was found for is left" {
  file = short_job.with_weekends([
    `{"date": "2027-01-09", "hours": 1.63, "for": [2]}`,
    `{"date": "2027-01-23", "hours": 2.2, "for": [3]}`,
    `{"date": "2027-01-30", "hours": 2.03, "for": [1, 5]}`,
  ])
  expect report_for(file) == """
    Line
    6,000 m surveyed on Mon 2027-01-04. 5 faults: 4 planned, 1 can't be met.

    Sat 2027-01-09 00:00 to Sat 2027-01-09 01:37: 1.63 of 1.63 h, 158 m tamped, 982 m travelled
    Fault  From m  To m  Measure    Reaches its limit
       F2     412   570  alignment  Thu 2027-01-14 04:45

    Sat 2027-01-23 00:00 to Sat 2027-01-23 02:12: 2.20 of 2.20 h, 208 m tamped, 2,216 m travelled
    Fault  From m  To m  Measure    Reaches its limit
       F3    1004  1212  alignment  Tue 2027-02-02 12:00

    Sat 2027-01-30 00:00 to Sat 2027-01-30 02:01: 2.03 of 2.03 h, 147 m tamped, 11,053 m travelled
    Fault  From m  To m  Measure    Reaches its limit
       F1       0    35  top        Wed 2027-02-03 16:29
       F5    5488  5600  alignment  Sat 2027-01-30 03:24

    Can't be met (the hours are for that fault alone, from 00:00 on the day that's named)
    Fault  From m  To m  Measure  Reaches its limit     Weekend needed         Hours  Why it isn't met
       F4    4180  4249  twist    Fri 2027-01-08 05:34  Sat 2027-01-02 (past)   1.12  no possession ends in time

    Weekends to ask for, ready to add to the job file
    None found for: F4

    """
}

test "a weekend to ask for doesn't overlap one on offer" {
  file = short_job.with_weekends([`{"date": "2027-01-30", "hours": 0.5}`])
  expect report_for(file) == """
    Line
    6,000 m surveyed on Mon 2027-01-04. 5 faults: 1 planned, 4 can't be met.

    Sat 2027-01-30 00:00 to Sat 2027-01-30 00:30: 0.36 of 0.50 h, 35 m tamped, 35 m travelled
    Fault  From m  To m  Measure  Reaches its limit
       F1       0    35  top      Wed 2027-02-03 16:29

    Can't be met (the hours are for that fault alone, from 00:00 on the day that's named)
    Fault  From m  To m  Measure    Reaches its limit     Weekend needed         Hours  Why it isn't met
       F4    4180  4249  twist      Fri 2027-01-08 05:34  Sat 2027-01-02 (past)   1.12  no possession ends in time
       F2     412   570  alignment  Thu 2027-01-14 04:45  Sat 2027-01-09          1.63  no possession ends in time
       F5    5488  5600  alignment  Sat 2027-01-30 03:24  Sat 2027-01-30          1.68  those in time are too short
       F3    1004  1212  alignment  Tue 2027-02-02 12:00  Sat 2027-01-30          2.20  those in time are too short

    Weekends to ask for, ready to add to the job file
    \{ "date": "2027-01-09", "hours": 1.63, "for": [2] }
    \{ "date": "2027-01-23", "hours": 3.75, "for": [3, 5] }
    None found for: F4

    """
}

// Returns the numbers that follow the last colon of a line of the weekends to ask for.
fn numbers_in(line: Str) -> List<Int> {
  list = line.cut_last(':').1 else panic("it has a colon")
  list.words().filter_map(word => word.trim_chars(ascii_set("[F,]")).to_int())
}

fn expect_lines_to_meet_faults(file: JobFile, edit rng: random.Rng) {
  printed = report_for(file)
  lines = (printed.cut_text("ready to add to the job file\n").1 else "").lines()
  unmet = planned(file).1.unmet
  expect lines.flat_map(line => numbers_in(line)).sorted()
    == unmet.map(fault => fault.number).sorted()

  entries: List<Text> = lines.filter(line => line.starts_with("\{")).map(line => copy line)
  for won in [entries, entries.filter(_ => rng.below(2) == 0)] {
    replanned = report_for(file.with_weekends(won))
    for entry in won {
      date = entry.split('"').get(3) else panic("its date comes first")
      for number in numbers_in(entry) { expect is_treated_on(replanned, date, number) }
    }
  }
}

test "each unmet fault is in one line, and any of the lines meet their faults" (seed: u64) {
  var rng = random.new(seed)
  file = drawn_job(edit rng)
  expect_lines_to_meet_faults(file, edit rng)
}

test "a booking step changes just the hours of a recorded fault's weekend" with scenarios {
  (step, hours) = each(("0.01", "0.76"), ("0.7", "1.40"), ("1", "1.00"), ("24", "24.00"))
  with_recording(one_night_job, kirkholm_csv, () => {
    exact = printed_for("job.json --svg a.svg")
    write_file("job.json", one_night_job.with_step(step).source())
    expect printed_for("job.json --svg b.svg")
      == exact.replace(`"hours": 0.76`, "\"hours\": {hours}")
    expect read_file("b.svg") == read_file("a.svg")
  })
}

test "each trip is asked for in whole steps, and the table keeps the exact hours" with scenarios {
  csv = `
    fault,date,from_m,to_m,top,alignment,cant,twist
    1,2027-01-04,9900,10100,18.98,1,1,1
    2,2027-01-04,10355,10546,18.14,1,1,1
    8,2027-01-04,100,140,17.3,1,1,1
    9,2027-01-04,300,340,17.36,1,1,1

    `
  tamper = TamperEntry { ..recorded_job.tamper, depot_m: 0 }
  with_recording(JobFile { ..recorded_job.with_step("1"), length_m: 30_000, tamper }, csv, () => {
    expect printed_for("job.json") == """
      Line
      30,000 m surveyed on Mon 2027-01-04. 4 faults: 0 planned, 4 can't be met.

      Recorded faults, in mm at the survey and mm a day (* is assumed)
      F1, last read 2027-01-04: top 18.98 +0.060*, alignment 1.00 +0.045*, cant 1.00 +0.040*, twist 1.00 +0.035*
      F2, last read 2027-01-04: top 18.14 +0.060*, alignment 1.00 +0.045*, cant 1.00 +0.040*, twist 1.00 +0.035*
      F8, last read 2027-01-04: top 17.30 +0.060*, alignment 1.00 +0.045*, cant 1.00 +0.040*, twist 1.00 +0.035*
      F9, last read 2027-01-04: top 17.36 +0.060*, alignment 1.00 +0.045*, cant 1.00 +0.040*, twist 1.00 +0.035*

      Can't be met (the hours are for that fault alone, from 00:00 on the day that's named)
      Fault  From m   To m  Measure  Reaches its limit     Weekend needed  Hours  Why it isn't met
         F1    9900  10100  top      Thu 2027-01-21 00:00  Sat 2027-01-16   2.00  no possession ends in time
         F2   10355  10546  top      Thu 2027-02-04 00:00  Sat 2027-01-30   2.01  no possession ends in time
         F9     300    340  top      Wed 2027-02-17 00:00  Sat 2027-02-13   0.24  no possession ends in time
         F8     100    140  top      Thu 2027-02-18 00:00  Sat 2027-02-13   0.22  no possession ends in time

      Weekends to ask for, ready to add to the job file
      \{ "date": "2027-01-16", "hours": 2.00, "for": [1] }
      \{ "date": "2027-01-30", "hours": 3.00, "for": [2] }
      \{ "date": "2027-02-13", "hours": 1.00, "for": [8, 9] }

      """
  })
}

test "generated faults are asked for in quarters of an hour" {
  expect report_for(JobFile { ..short_job.with_step("0.25"), seed: 399 }) == """
    Line
    6,000 m surveyed on Mon 2027-01-04. 4 faults: 0 planned, 4 can't be met.

    Can't be met (the hours are for that fault alone, from 00:00 on the day that's named)
    Fault  From m  To m  Measure    Reaches its limit     Weekend needed  Hours  Why it isn't met
       F1     444   558  twist      Sat 2027-01-30 09:22  Sat 2027-01-30   1.20  no possession ends in time
       F4    3115  3238  cant       Mon 2027-03-01 10:48  Sat 2027-02-27   1.55  no possession ends in time
       F3    1957  2063  top        Sat 2027-03-06 10:32  Sat 2027-03-06   1.27  no possession ends in time
       F2     790   914  alignment  Sun 2027-03-14 07:56  Sat 2027-03-13   1.33  no possession ends in time

    Weekends to ask for, ready to add to the job file
    \{ "date": "2027-01-30", "hours": 1.25, "for": [1] }
    \{ "date": "2027-02-27", "hours": 1.75, "for": [4] }
    \{ "date": "2027-03-06", "hours": 1.50, "for": [3] }
    \{ "date": "2027-03-13", "hours": 1.50, "for": [2] }

    """
}

test "with any step, the lines are whole steps and meet their faults, and nothing else changes" (
  seed: u64,
  step: job.BookingStep,
) {
  var rng = random.new(seed)
  exact = drawn_job(edit rng)
  stepped = exact.with_step("{step}")
  expect_lines_to_meet_faults(stepped, edit rng)

  printed = report_for(stepped)
  (rest, lines) = printed.cut_text("Weekends to ask for")
  expect rest == report_for(exact).cut_text("Weekends to ask for").0
  for entry in (lines else "").lines().filter(line => line.starts_with("\{")) {
    hours = entry.words().get(4) else panic("its hours follow its date")
    expect job.Hundredths.read(hours.trim_suffix(",")) is some(asked)
      and asked.units % step.units == 0
  }

  (exact_job, exact_plan) = planned(exact)
  (stepped_job, stepped_plan) = planned(stepped)
  expect picture.draw(stepped_job, stepped_plan) == picture.draw(exact_job, exact_plan)
}

test "a wrong booking step is refused with 2, and named" with scenarios {
  with_job(short_job.with_step(each("0", "24.01", "0.125")), () => {
    expect_refused(
      "",
      "job.json: booking_step_hours must be a number from 0.01 to 24, to two places at most",
    )
  })
}
