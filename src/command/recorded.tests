// What the report and the picture make of a recording's readings.
import random
import server/scenarios { read_file, write_file }
import /src/geometry { Geometry }
import /src/plan
import ./jobs { JobFile, assumed_growth, kirkholm_csv, one_night_job, quick_top_job, recorded_job }
import ./running { printed_for, with_recording }

test "recorded faults are listed by number, and then planned" with scenarios {
  with_recording(one_night_job, kirkholm_csv, () => {
    expect printed_for("job.json") == """
      Line
      12,000 m surveyed on Mon 2027-01-04. 3 faults: 2 planned, 1 can't be met.

      Recorded faults, in mm at the survey and mm a day (* is assumed)
      F12, last read 2026-12-05: top 10.80 +0.060*, alignment 8.35 +0.045*, cant 7.20 +0.040*, twist 10.70 +0.040
      F70, last read 2026-12-05: top 17.30 +0.060*, alignment 9.25 +0.045*, cant 8.10 +0.040*, twist 6.95 +0.035*
      F405, last read 2026-12-20: top 13.15 +0.060*, alignment 13.68 +0.045*, cant 5.60 +0.040*, twist 4.53 +0.035*
      Tamped, and not read since: F3

      Sat 2027-01-23 22:00 to Sat 2027-01-23 23:51: 1.82 of 1.85 h, 212 m tamped, 15,188 m travelled
      Fault  From m  To m  Measure    Reaches its limit
       F405    1500  1512  alignment  Wed 2027-02-24 16:00
        F12    9000  9200  twist      Fri 2027-02-05 12:00

      Can't be met (the hours are for that fault alone, from 00:00 on the day that's named)
      Fault  From m  To m  Measure  Reaches its limit     Weekend needed  Hours  Why it isn't met
        F70    5000  5090  top      Thu 2027-02-18 00:00  Sat 2027-02-13   0.76  those in time are full

      Weekends to ask for, ready to add to the job file
      \{ "date": "2027-02-13", "hours": 0.76, "for": [70] }

      """
  })
}

test "possessions are listed in order of time, whatever their order in the job" with scenarios {
  csv = `
    fault,date,from_m,to_m,top,alignment,cant,twist
    1,2027-01-04,2000,2200,17,1,1,1
    2,2027-01-04,3000,3400,16,1,1,1

    `
  file = JobFile { ..quick_top_job, name: "Quarry branch" }.with_weekends([
    `{"date": "2027-01-17", "opens": "01:30", "hours": 2.5}`,
    `{"date": "2027-01-09", "opens": "22:00", "hours": 1.25}`,
  ])
  with_recording(file, csv, () => {
    expect printed_for("job.json --svg plan.svg") == """
      Quarry branch
      12,000 m surveyed on Mon 2027-01-04. 2 faults: 2 planned, 0 can't be met.

      Recorded faults, in mm at the survey and mm a day (* is assumed)
      F1, last read 2027-01-04: top 17.00 +0.100*, alignment 1.00 +0.045*, cant 1.00 +0.040*, twist 1.00 +0.035*
      F2, last read 2027-01-04: top 16.00 +0.100*, alignment 1.00 +0.045*, cant 1.00 +0.040*, twist 1.00 +0.035*

      Sat 2027-01-09 22:00 to Sat 2027-01-09 23:15: 1.01 of 1.25 h, 200 m tamped, 200 m travelled
      Fault  From m  To m  Measure  Reaches its limit
         F1    2000  2200  top      Wed 2027-02-03 00:00

      Sun 2027-01-17 01:30 to Sun 2027-01-17 04:00: 2.12 of 2.50 h, 400 m tamped, 2,400 m travelled
      Fault  From m  To m  Measure  Reaches its limit
         F2    3000  3400  top      Sat 2027-02-13 00:00

      """
    expect read_file("plan.svg")?.contains("<title>Quarry branch</title>") == true
  })
}

test "a recording with no rows has its heading, and nothing to plan" with scenarios {
  with_recording(recorded_job, "{kirkholm_csv.lines()[0]}\n", () => {
    expect printed_for("job.json --svg a.svg") == """
      Line
      12,000 m surveyed on Mon 2027-01-04. 0 faults: 0 planned, 0 can't be met.

      Recorded faults, in mm at the survey and mm a day (* is assumed)

      """
  })
}

test "a fault that came back is planned afresh, and one that's over its limit is unmet"
    with scenarios {
  csv = `
    fault,date,from_m,to_m,top,alignment,cant,twist
    1,2026-03-01,4000,4400,2,2,2,2
    1,2026-06-06,tamped,,,,,
    1,2026-10-03,tamped,,,,,
    1,2026-08-01,4000,4400,19,3,3,3
    1,2026-10-03,4100,4200,6,4,4,4
    1,2027-01-01,4100,4210,8,4.09,4.08,3.5
    2,2026-11-25,4300,4360,19,5,5,5
    2,2026-12-25,4300,4360,20.5,5,5,5
    20,2026-12-12,tamped,,,,,
    6,2026-07-04,4150,4350,15,9,9,9
    6,2026-07-05,tamped,,,,,

    `
  with_recording(recorded_job.with_weekends([`{"date": "2027-01-09", "hours": 6}`]), csv, () => {
    expect printed_for("job.json") == """
      Line
      12,000 m surveyed on Mon 2027-01-04. 2 faults: 1 planned, 1 can't be met.

      Recorded faults, in mm at the survey and mm a day (* is assumed)
      F1, last read 2027-01-01: top 8.18 +0.060*, alignment 4.23 +0.045*, cant 4.20 +0.040*, twist 3.61 +0.035*
      F2, last read 2026-12-25: top 21.10 +0.060*, alignment 5.45 +0.045*, cant 5.40 +0.040*, twist 5.35 +0.035*
      Tamped, and not read since: F6, F20

      Sat 2027-01-09 00:00 to Sat 2027-01-09 06:00: 0.77 of 6.00 h, 110 m tamped, 4,310 m travelled
      Fault  From m  To m  Measure  Reaches its limit
         F1    4100  4210  top      Tue 2027-07-20 00:00

      Can't be met (the hours are for that fault alone, from 00:00 on the day that's named)
      Fault  From m  To m  Measure  Reaches its limit     Weekend needed         Hours  Why it isn't met
         F2    4300  4360  top      Wed 2026-12-16 16:00  Sat 2026-12-12 (past)   0.54  no possession ends in time

      Weekends to ask for, ready to add to the job file
      None found for: F2

      """
  })
}

test "the order of the rows changes neither the report nor the picture" (seed: u64) with scenarios {
  var rng = random.new(seed), lines = kirkholm_csv.lines()
  rng.shuffle(edit lines[1..])
  with_recording(one_night_job, kirkholm_csv, () => {
    printed = printed_for("job.json --svg a.svg")
    write_file("runs.csv", "{lines.join("\n")}\n")
    expect printed_for("job.json --svg b.svg") == printed
    expect read_file("b.svg") == read_file("a.svg")
  })
}

test "pointing at a recorded fault gives its figures, and a finished one isn't drawn"
    with scenarios {
  with_recording(one_night_job, kirkholm_csv, () => {
    lines = printed_for("job.json --svg a.svg").lines().filter(line => line.contains("last read"))
    svg = read_file("a.svg") else panic("it's saved")
    expect lines.size == 3 and not svg.contains("F3")
    for line in lines {
      (name, some(figures)) = line.cut(',') else panic("the name comes first")
      expect svg.lines().any(group => {
        group.contains("<title>{name}, ") and group.contains("{figures}</title>")
      })
    }
  })
}

const winter_and_summer = recorded_job.with_weekends([
  `{"date": "2027-01-23", "hours": 2}`,
  `{"date": "2027-07-24", "hours": 2}`,
])

test "a twist that has barely grown is forecast at the assumed growth" with scenarios {
  csv = `
    fault,date,from_m,to_m,top,alignment,cant,twist
    1,2026-12-05,5000,5080,5,5,5,11
    1,2027-01-04,5000,5080,5,5,5,11.03

    `
  with_recording(winter_and_summer, csv, () => {
    expect printed_for("job.json") == """
      Line
      12,000 m surveyed on Mon 2027-01-04. 1 fault: 1 planned, 0 can't be met.

      Recorded faults, in mm at the survey and mm a day (* is assumed)
      F1, last read 2027-01-04: top 5.00 +0.060*, alignment 5.00 +0.045*, cant 5.00 +0.040*, twist 11.03 +0.035*

      Sat 2027-01-23 00:00 to Sat 2027-01-23 02:00: 0.71 of 2.00 h, 80 m tamped, 6,080 m travelled
      Fault  From m  To m  Measure  Reaches its limit
         F1    5000  5080  twist    Sun 2027-01-31 17:08

      Sat 2027-07-24 00:00 to Sat 2027-07-24 02:00: not used

      """
  })
}

test "growth is compared with the assumed growth before either is rounded" with scenarios {
  csv = `
    fault,date,from_m,to_m,top,alignment,cant,twist
    8,2026-09-26,3000,3100,10,8,8,6
    8,2027-01-04,3000,3100,16,12.49,12.01,5

    `
  with_recording(winter_and_summer, csv, () => {
    expect printed_for("job.json") == """
      Line
      12,000 m surveyed on Mon 2027-01-04. 1 fault: 1 planned, 0 can't be met.

      Recorded faults, in mm at the survey and mm a day (* is assumed)
      F8, last read 2027-01-04: top 16.00 +0.060, alignment 12.49 +0.045*, cant 12.01 +0.041, twist 5.00 +0.035*

      Sat 2027-01-23 00:00 to Sat 2027-01-23 02:00: 0.61 of 2.00 h, 100 m tamped, 2,100 m travelled
      Fault  From m  To m  Measure  Reaches its limit
         F8    3000  3100  cant     Mon 2027-02-22 15:01

      Sat 2027-07-24 00:00 to Sat 2027-07-24 02:00: not used

      """
  })
}

test "the assumed growth may take a measure over its limit before the survey" with scenarios {
  csv = `
    fault,date,from_m,to_m,top,alignment,cant,twist
    5,2026-09-06,2500,2600,15,9,7,9
    5,2026-11-05,2500,2600,15.2,9.1,7.2,10.9
    5,2026-12-05,2500,2600,17.3,9.2,7.1,11

    `
  with_recording(winter_and_summer, csv, () => {
    expect printed_for("job.json") == """
      Line
      12,000 m surveyed on Mon 2027-01-04. 1 fault: 0 planned, 1 can't be met.

      Recorded faults, in mm at the survey and mm a day (* is assumed)
      F5, last read 2026-12-05: top 19.40 +0.070, alignment 10.55 +0.045*, cant 8.30 +0.040*, twist 12.05 +0.035*

      Sat 2027-01-23 00:00 to Sat 2027-01-23 02:00: not used

      Sat 2027-07-24 00:00 to Sat 2027-07-24 02:00: not used

      Can't be met (the hours are for that fault alone, from 00:00 on the day that's named)
      Fault  From m  To m  Measure  Reaches its limit     Weekend needed         Hours  Why it isn't met
         F5    2500  2600  twist    Sat 2027-01-02 13:42  Sat 2027-01-02 (past)   0.56  no possession ends in time

      Weekends to ask for, ready to add to the job file
      None found for: F5

      """
  })
}

// At its own rate, F9's twist reaches the limit at 06:00 on 14 February, as this night closes.
const slow_twist = `
  fault,date,from_m,to_m,top,alignment,cant,twist
  9,2026-11-05,3000,3100,5,5,5,9.3
  9,2026-12-05,3000,3100,5.3,5.3,5.3,10.1
  8,2027-01-04,3100,3101,14,11.5,10,8.5

  `

const february_night =
  recorded_job.with_weekends([`{"date": "2027-02-13", "opens": "22:00", "hours": 8}`])

test "an assumed growth that's steeper than a fault's own brings its deadline forward"
    with scenarios {
  with_recording(february_night, slow_twist, () => {
    expect printed_for("job.json") == """
      Line
      12,000 m surveyed on Mon 2027-01-04. 2 faults: 1 planned, 1 can't be met.

      Recorded faults, in mm at the survey and mm a day (* is assumed)
      F8, last read 2027-01-04: top 14.00 +0.060*, alignment 11.50 +0.045*, cant 10.00 +0.040*, twist 8.50 +0.035*
      F9, last read 2026-12-05: top 7.10 +0.060*, alignment 6.65 +0.045*, cant 6.50 +0.040*, twist 11.15 +0.035*

      Sat 2027-02-13 22:00 to Sun 2027-02-14 06:00: 0.12 of 8.00 h, 1 m tamped, 2,201 m travelled
      Fault  From m  To m  Measure  Reaches its limit
         F8    3100  3101  top      Wed 2027-04-14 00:00

      Can't be met (the hours are for that fault alone, from 00:00 on the day that's named)
      Fault  From m  To m  Measure  Reaches its limit     Weekend needed  Hours  Why it isn't met
         F9    3000  3100  twist    Thu 2027-01-28 06:51  Sat 2027-01-23   0.61  no possession ends in time

      Weekends to ask for, ready to add to the job file
      \{ "date": "2027-01-23", "hours": 0.61, "for": [9] }

      """
  })
}

test "a possession that closes just as a recorded measure equals its limit is too late"
    with scenarios {
  less = Geometry { ..assumed_growth, twist: 0.025 }
  with_recording(JobFile { ..february_night, assumed_growth_mm_per_day: less }, slow_twist, () => {
    expect printed_for("job.json") == """
      Line
      12,000 m surveyed on Mon 2027-01-04. 2 faults: 1 planned, 1 can't be met.

      Recorded faults, in mm at the survey and mm a day (* is assumed)
      F8, last read 2027-01-04: top 14.00 +0.060*, alignment 11.50 +0.045*, cant 10.00 +0.040*, twist 8.50 +0.025*
      F9, last read 2026-12-05: top 7.10 +0.060*, alignment 6.65 +0.045*, cant 6.50 +0.040*, twist 10.90 +0.027

      Sat 2027-02-13 22:00 to Sun 2027-02-14 06:00: 0.12 of 8.00 h, 1 m tamped, 2,201 m travelled
      Fault  From m  To m  Measure  Reaches its limit
         F8    3100  3101  top      Wed 2027-04-14 00:00

      Can't be met (the hours are for that fault alone, from 00:00 on the day that's named)
      Fault  From m  To m  Measure  Reaches its limit     Weekend needed  Hours  Why it isn't met
         F9    3000  3100  twist    Sun 2027-02-14 06:00  Sat 2027-02-13   0.61  no possession ends in time

      Weekends to ask for, ready to add to the job file
      \{ "date": "2027-02-13", "hours": 0.61, "for": [9] }

      """
  })
}
