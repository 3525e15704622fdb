// These tests run the real main on a simulated machine.
import random
import sim
import server/scenarios { CommandResult, read_file, run_command, write_file }
import ./geometry { Geometry }
import ./command/jobs {
  JobFile, ashby_json, assumed_growth, kirkholm_csv, kirkholm_json, one_night_job, recorded_job,
  short_job,
}
import ./command/running {
  expect_refused, printed_for, with_example, with_files, with_job, with_recording,
}

test "every fault of the example is printed once" with scenarios {
  with_example(() => {
    result = run_command("job.json")
    expect result.exit_code == 0 and result.stderr == ""
    expect result.stdout.starts_with("Ashby to Kirkholm\n40,000 m surveyed on Mon 2027-01-04.")

    numbers = result.stdout.words().filter_map(word => word.strip_prefix("F")?.to_int())
    faults = survey.find_faults(40_000, 2, Moment.epoch())
    expect numbers.sorted() == faults.map(fault => fault.number)
  })
}

test "a run repeats exactly, and --seed replaces the job's seed" with scenarios {
  with_example(() => {
    first = run_command("job.json")
    expect run_command("job.json") == first
    expect run_command("job.json --seed 2") == first
    expect run_command("job.json --seed 4").stdout != first.stdout
  })
}

test "a job that's missing or wrong is refused with 2" with scenarios {
  with_job(short_job.with_weekends([`{"date": "2027-02-12", "hours": 8}`]), () => {
    expect run_command("x")
      == CommandResult { exit_code: 2, stderr: "tamping: \"x\": no such file or folder\n" }
    expect run_command("job.json") == CommandResult {
      exit_code: 2,
      stderr: "tamping: job.json: 2027-02-12 isn't a Saturday or a Sunday\n",
    }

    expect run_command("").exit_code == 2
  })
}

test "--svg saves the picture, the same each time, and the report is still printed" with scenarios {
  with_example(() => {
    expect run_command("job.json --svg a.svg") == run_command("job.json")
    expect run_command("job.json --svg b.svg").exit_code == 0
    expect read_file("a.svg")?.starts_with("<svg ") == true
    expect read_file("a.svg") == read_file("b.svg")
  })
}

test "the example's chart runs on to F49's deadline" with scenarios {
  with_example(() => {
    expect run_command("job.json --svg a.svg").exit_code == 0
    expect read_file("a.svg")?.contains(">after 2027-08-05<") == true
  })
}

test "the picture never replaces the job, and one that can't be saved gives 3" with scenarios {
  with_example(() => {
    expect run_command("job.json --svg ./job.json")
      == CommandResult { exit_code: 2, stderr: "tamping: the picture would replace the job file\n" }
    expect read_file("job.json") == ashby_json
    expect run_command("job.json --svg missing/a.svg").exit_code == 3
  })
}

test "a recording is found from the job file's folder, wherever that leads" with scenarios {
  (name, place) = each(
    ("runs.csv", "north/runs.csv"),
    ("2026/runs.csv", "north/2026/runs.csv"),
    ("../runs.csv", "runs.csv"),
    ("/data/runs.csv", "/data/runs.csv"),
  )
  source = JobFile { ..recorded_job, recording: name }.source()
  with_files([("north/job.json", source), (place, kirkholm_csv)], () => {
    result = run_command("north/job.json")
    expect result.stderr == "" and result.stdout.contains("3 faults: 0 planned, 3 can't be met.")
  })
}

test "a recording that can't be read is refused" with scenarios {
  with_job(recorded_job, () => expect_refused("", `"./runs.csv": no such file or folder`))
}

test "a recording can't be used with --seed, or replaced by the picture" with scenarios {
  with_recording(recorded_job, kirkholm_csv, () => {
    expect_refused("--seed 1", "--seed can't be used with a recording")
    for (file, name) in [("runs.csv", "the recording"), ("job.json", "the job file")] {
      expect run_command("job.json --svg {file}")
        == CommandResult { exit_code: 2, stderr: "tamping: the picture would replace {name}\n" }
    }

    expect read_file("runs.csv") == kirkholm_csv and read_file("job.json") == recorded_job.source()
  })
}

fn expect_refused_as_folder(job_file: Str, svg: Str) {
  expect run_command("{job_file} --svg {svg}") == CommandResult {
    exit_code: 3,
    stderr: "tamping: {svg}: the picture can't be written there, as that names a folder\n",
  }
}

test "a picture can't be written to the job's folder, and the recording isn't blamed"
    with scenarios {
  with_recording(one_night_job, kirkholm_csv, () => expect_refused_as_folder("job.json", "."))
}

test "however --svg names a folder, that's all that is said, with or without a recording"
    with scenarios {
  source = each(short_job, JobFile { ..recorded_job, recording: "data/runs.csv" }).source()
  with_files([("north/job.json", source)], () => {
    write_file("north/data/runs.csv", kirkholm_csv)
    write_file("south/old.svg", "")
    for folder in [".", "..", "/", "north", "north/data", "north/data/..", "south"] {
      expect_refused_as_folder("north/job.json", folder)
    }

    // These can only be the names of folders, although there's none.
    for name in ["new", "north/job.json", "north/data/runs.csv"] {
      for ending in ["/", "/.", "/.."] {
        expect_refused_as_folder("north/job.json", "{name}{ending}")
      }
    }

    expect printed_for("north/job.json --svg north/plan.svg") == printed_for("north/job.json")
  })
}

test "recorded faults that overlap are both named" with scenarios {
  csv = `
    fault,date,from_m,to_m,top,alignment,cant,twist
    70,2026-09-06,5000,5101,11,8,6,5
    70,2026-12-05,5000,5080,15.5,7.9,6.9,5.9
    12,2026-12-05,5100,5200,9,7,6,9.5

    `
  with_recording(recorded_job, csv, () => expect_refused("", "runs.csv: F70 and F12 overlap"))
}

test "a wrong row is refused, even if it wouldn't count" with scenarios {
  csv = `
    fault,date,from_m,to_m,top,alignment,cant,twist
    3,2026-09-06,700,820,18,9,7,6

    3,2026-11-14,tamped,,,,,
    3,2026-09-06,700,820,18.2,9,7,6
    70,2027-01-05,5000,5080,15.5,7.9,6.9,5.9

    `
  with_recording(recorded_job, csv, () => {
    expect_refused("", "runs.csv: line 5: F3 already has a reading on 2026-09-06")
  })
}

test "recorded faults are listed by number, and then planned" with scenarios {
  with_recording(one_night_job, kirkholm_csv, () => {
    expect printed_for("job.json") == """
      Line
      12,000 m surveyed on Mon 2027-01-04. 3 faults: 2 planned, 1 can't be met.

      Recorded faults, in mm at the survey and mm a day (* is assumed)
      F12, last read 2026-12-05: top 10.80 +0.060*, alignment 8.35 +0.045*, cant 7.20 +0.040*, twist 10.70 +0.040
      F70, last read 2026-12-05: top 17.30 +0.060*, alignment 9.25 +0.045*, cant 8.10 +0.040*, twist 6.95 +0.035*
      F405, last read 2026-12-20: top 13.15 +0.060*, alignment 13.68 +0.045*, cant 5.60 +0.040*, twist 4.53 +0.035*
      Tamped, and not read since: F3

      Sat 2027-01-23 22:00 to Sat 2027-01-23 23:51: 1.82 of 1.85 h, 212 m tamped, 15,188 m travelled
      Fault  From m  To m  Measure    Reaches its limit
       F405    1500  1512  alignment  Wed 2027-02-24 16:00
        F12    9000  9200  twist      Fri 2027-02-05 12:00

      Can't be met (the hours are for that fault alone, from 00:00 on the day that's named)
      Fault  From m  To m  Measure  Reaches its limit     Weekend needed  Hours  Why it isn't met
        F70    5000  5090  top      Thu 2027-02-18 00:00  Sat 2027-02-13   0.76  those in time are full

      Weekends to ask for, ready to add to the job file
      \{ "date": "2027-02-13", "hours": 0.76, "for": [70] }

      """
  })
}

// At its own rate, F9's twist reaches the limit at 06:00 on 14 February, as this night closes.
const slow_twist = `
  fault,date,from_m,to_m,top,alignment,cant,twist
  9,2026-11-05,3000,3100,5,5,5,9.3
  9,2026-12-05,3000,3100,5.3,5.3,5.3,10.1
  8,2027-01-04,3100,3101,14,11.5,10,8.5

  `

const february_night =
  recorded_job.with_weekends([`{"date": "2027-02-13", "opens": "22:00", "hours": 8}`])

test "an assumed growth that's steeper than a fault's own brings its deadline forward"
    with scenarios {
  with_recording(february_night, slow_twist, () => {
    expect printed_for("job.json") == """
      Line
      12,000 m surveyed on Mon 2027-01-04. 2 faults: 1 planned, 1 can't be met.

      Recorded faults, in mm at the survey and mm a day (* is assumed)
      F8, last read 2027-01-04: top 14.00 +0.060*, alignment 11.50 +0.045*, cant 10.00 +0.040*, twist 8.50 +0.035*
      F9, last read 2026-12-05: top 7.10 +0.060*, alignment 6.65 +0.045*, cant 6.50 +0.040*, twist 11.15 +0.035*

      Sat 2027-02-13 22:00 to Sun 2027-02-14 06:00: 0.12 of 8.00 h, 1 m tamped, 2,201 m travelled
      Fault  From m  To m  Measure  Reaches its limit
         F8    3100  3101  top      Wed 2027-04-14 00:00

      Can't be met (the hours are for that fault alone, from 00:00 on the day that's named)
      Fault  From m  To m  Measure  Reaches its limit     Weekend needed  Hours  Why it isn't met
         F9    3000  3100  twist    Thu 2027-01-28 06:51  Sat 2027-01-23   0.61  no possession ends in time

      Weekends to ask for, ready to add to the job file
      \{ "date": "2027-01-23", "hours": 0.61, "for": [9] }

      """
  })
}

test "a possession that closes just as a recorded measure equals its limit is too late"
    with scenarios {
  less = Geometry { ..assumed_growth, twist: 0.025 }
  with_recording(JobFile { ..february_night, assumed_growth_mm_per_day: less }, slow_twist, () => {
    expect printed_for("job.json") == """
      Line
      12,000 m surveyed on Mon 2027-01-04. 2 faults: 1 planned, 1 can't be met.

      Recorded faults, in mm at the survey and mm a day (* is assumed)
      F8, last read 2027-01-04: top 14.00 +0.060*, alignment 11.50 +0.045*, cant 10.00 +0.040*, twist 8.50 +0.025*
      F9, last read 2026-12-05: top 7.10 +0.060*, alignment 6.65 +0.045*, cant 6.50 +0.040*, twist 10.90 +0.027

      Sat 2027-02-13 22:00 to Sun 2027-02-14 06:00: 0.12 of 8.00 h, 1 m tamped, 2,201 m travelled
      Fault  From m  To m  Measure  Reaches its limit
         F8    3100  3101  top      Wed 2027-04-14 00:00

      Can't be met (the hours are for that fault alone, from 00:00 on the day that's named)
      Fault  From m  To m  Measure  Reaches its limit     Weekend needed  Hours  Why it isn't met
         F9    3000  3100  twist    Sun 2027-02-14 06:00  Sat 2027-02-13   0.61  no possession ends in time

      Weekends to ask for, ready to add to the job file
      \{ "date": "2027-02-13", "hours": 0.61, "for": [9] }

      """
  })
}

test "a fault that came back is planned afresh, and one that's over its limit is unmet"
    with scenarios {
  csv = `
    fault,date,from_m,to_m,top,alignment,cant,twist
    1,2026-03-01,4000,4400,2,2,2,2
    1,2026-06-06,tamped,,,,,
    1,2026-10-03,tamped,,,,,
    1,2026-08-01,4000,4400,19,3,3,3
    1,2026-10-03,4100,4200,6,4,4,4
    1,2027-01-01,4100,4210,8,4.09,4.08,3.5
    2,2026-11-25,4300,4360,19,5,5,5
    2,2026-12-25,4300,4360,20.5,5,5,5
    20,2026-12-12,tamped,,,,,
    6,2026-07-04,4150,4350,15,9,9,9
    6,2026-07-05,tamped,,,,,

    `
  with_recording(recorded_job.with_weekends([`{"date": "2027-01-09", "hours": 6}`]), csv, () => {
    expect printed_for("job.json") == """
      Line
      12,000 m surveyed on Mon 2027-01-04. 2 faults: 1 planned, 1 can't be met.

      Recorded faults, in mm at the survey and mm a day (* is assumed)
      F1, last read 2027-01-01: top 8.18 +0.060*, alignment 4.23 +0.045*, cant 4.20 +0.040*, twist 3.61 +0.035*
      F2, last read 2026-12-25: top 21.10 +0.060*, alignment 5.45 +0.045*, cant 5.40 +0.040*, twist 5.35 +0.035*
      Tamped, and not read since: F6, F20

      Sat 2027-01-09 00:00 to Sat 2027-01-09 06:00: 0.77 of 6.00 h, 110 m tamped, 4,310 m travelled
      Fault  From m  To m  Measure  Reaches its limit
         F1    4100  4210  top      Tue 2027-07-20 00:00

      Can't be met (the hours are for that fault alone, from 00:00 on the day that's named)
      Fault  From m  To m  Measure  Reaches its limit     Weekend needed         Hours  Why it isn't met
         F2    4300  4360  top      Wed 2026-12-16 16:00  Sat 2026-12-12 (past)   0.54  no possession ends in time

      Weekends to ask for, ready to add to the job file
      None found for: F2

      """
  })
}

const winter_and_summer = recorded_job.with_weekends([
  `{"date": "2027-01-23", "hours": 2}`,
  `{"date": "2027-07-24", "hours": 2}`,
])

test "a twist that has barely grown is forecast at the assumed growth" with scenarios {
  csv = `
    fault,date,from_m,to_m,top,alignment,cant,twist
    1,2026-12-05,5000,5080,5,5,5,11
    1,2027-01-04,5000,5080,5,5,5,11.03

    `
  with_recording(winter_and_summer, csv, () => {
    expect printed_for("job.json") == """
      Line
      12,000 m surveyed on Mon 2027-01-04. 1 fault: 1 planned, 0 can't be met.

      Recorded faults, in mm at the survey and mm a day (* is assumed)
      F1, last read 2027-01-04: top 5.00 +0.060*, alignment 5.00 +0.045*, cant 5.00 +0.040*, twist 11.03 +0.035*

      Sat 2027-01-23 00:00 to Sat 2027-01-23 02:00: 0.71 of 2.00 h, 80 m tamped, 6,080 m travelled
      Fault  From m  To m  Measure  Reaches its limit
         F1    5000  5080  twist    Sun 2027-01-31 17:08

      Sat 2027-07-24 00:00 to Sat 2027-07-24 02:00: not used

      """
  })
}

test "growth is compared with the assumed growth before either is rounded" with scenarios {
  csv = `
    fault,date,from_m,to_m,top,alignment,cant,twist
    8,2026-09-26,3000,3100,10,8,8,6
    8,2027-01-04,3000,3100,16,12.49,12.01,5

    `
  with_recording(winter_and_summer, csv, () => {
    expect printed_for("job.json") == """
      Line
      12,000 m surveyed on Mon 2027-01-04. 1 fault: 1 planned, 0 can't be met.

      Recorded faults, in mm at the survey and mm a day (* is assumed)
      F8, last read 2027-01-04: top 16.00 +0.060, alignment 12.49 +0.045*, cant 12.01 +0.041, twist 5.00 +0.035*

      Sat 2027-01-23 00:00 to Sat 2027-01-23 02:00: 0.61 of 2.00 h, 100 m tamped, 2,100 m travelled
      Fault  From m  To m  Measure  Reaches its limit
         F8    3000  3100  cant     Mon 2027-02-22 15:01

      Sat 2027-07-24 00:00 to Sat 2027-07-24 02:00: not used

      """
  })
}

test "the assumed growth may take a measure over its limit before the survey" with scenarios {
  csv = `
    fault,date,from_m,to_m,top,alignment,cant,twist
    5,2026-09-06,2500,2600,15,9,7,9
    5,2026-11-05,2500,2600,15.2,9.1,7.2,10.9
    5,2026-12-05,2500,2600,17.3,9.2,7.1,11

    `
  with_recording(winter_and_summer, csv, () => {
    expect printed_for("job.json") == """
      Line
      12,000 m surveyed on Mon 2027-01-04. 1 fault: 0 planned, 1 can't be met.

      Recorded faults, in mm at the survey and mm a day (* is assumed)
      F5, last read 2026-12-05: top 19.40 +0.070, alignment 10.55 +0.045*, cant 8.30 +0.040*, twist 12.05 +0.035*

      Sat 2027-01-23 00:00 to Sat 2027-01-23 02:00: not used

      Sat 2027-07-24 00:00 to Sat 2027-07-24 02:00: not used

      Can't be met (the hours are for that fault alone, from 00:00 on the day that's named)
      Fault  From m  To m  Measure  Reaches its limit     Weekend needed         Hours  Why it isn't met
         F5    2500  2600  twist    Sat 2027-01-02 13:42  Sat 2027-01-02 (past)   0.56  no possession ends in time

      Weekends to ask for, ready to add to the job file
      None found for: F5

      """
  })
}

test "a recording with no rows has its heading, and nothing to plan" with scenarios {
  with_recording(recorded_job, "{kirkholm_csv.lines()[0]}\n", () => {
    expect printed_for("job.json --svg a.svg") == """
      Line
      12,000 m surveyed on Mon 2027-01-04. 0 faults: 0 planned, 0 can't be met.

      Recorded faults, in mm at the survey and mm a day (* is assumed)

      """
  })
}

test "pointing at a recorded fault gives its figures, and a finished one isn't drawn"
    with scenarios {
  with_recording(one_night_job, kirkholm_csv, () => {
    lines = printed_for("job.json --svg a.svg").lines().filter(line => line.contains("last read"))
    svg = read_file("a.svg") else panic("it's saved")
    expect lines.size == 3 and not svg.contains("F3")
    for line in lines {
      (name, some(figures)) = line.cut(',') else panic("the name comes first")
      expect svg.lines().any(group => {
        group.contains("<title>{name}, ") and group.contains("{figures}</title>")
      })
    }
  })
}

test "the order of the rows changes neither the report nor the picture" (seed: u64) with scenarios {
  var rng = random.new(seed), lines = kirkholm_csv.lines()
  rng.shuffle(edit lines[1..])
  with_recording(one_night_job, kirkholm_csv, () => {
    printed = printed_for("job.json --svg a.svg")
    write_file("runs.csv", "{lines.join("\n")}\n")
    expect printed_for("job.json --svg b.svg") == printed
    expect read_file("b.svg") == read_file("a.svg")
  })
}

test "the example with a recording runs" with scenarios {
  with_files([("job.json", kirkholm_json), ("kirkholm.csv", kirkholm_csv)], () => {
    expect printed_for("job.json").contains("3 faults: 2 planned, 1 can't be met.")
  })
}

test "a recording that's cut inside its last number is refused" with scenarios {
  cut = kirkholm_csv[..kirkholm_csv.find_bytes(",9.5") else panic("F12 has it")]
  with_recording(one_night_job, "{cut},{each("9.", "9")}", () => {
    expect_refused(
      "",
      "runs.csv: line 8: the file may be cut short, as this line has no line end. Add one if the file is whole",
    )
  })
}

test "a job file that's replaced at any point of a run is planned whole, or refused"
    with scenarios {
  files = [one_night_job, recorded_job, JobFile.read(kirkholm_json), short_job]
  (first, second) = (files[each(0..files.size)].source(), files[each(0..files.size)].source())
  with_recording(recorded_job, kirkholm_csv, () => {
    write_file("kirkholm.csv", "{kirkholm_csv.lines()[..2].join("\n")}\n")
    var whole = List<Text>()
    for source in [second, first] {
      write_file("job.json", source)
      whole.push(printed_for("job.json"))
    }

    // It's replaced before each file operation in turn, until the run has no more.
    for operation in 1..1_000 {
      write_file("job.json", first)
      (result, replaced) = sim.pause_at_file_operation(
        operation,
        1m,
        () => run_command("job.json"),
        _ => write_file("job.json", second),
      )

      if result.exit_code == 0 {
        expect whole.has(result.stdout)
      } else {
        expect first != second
        expect result == CommandResult {
          exit_code: 2,
          stderr: "tamping: job.json: it changed while it was being read\n",
        }
      }

      if replaced is none { return }
    }

    panic("a run has fewer file operations than that")
  })
}
