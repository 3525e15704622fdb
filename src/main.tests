// These tests run the real main on a simulated machine, and are about its options and its files.
// Those in src/command are about what its report says.
import sim
import server/scenarios { CommandResult, read_file, run_command, write_file }
import ./command/jobs {
  JobFile, ashby_json, kirkholm_csv, kirkholm_json, one_night_job, recorded_job, short_job,
}
import ./command/running {
  expect_refused, printed_for, with_example, with_files, with_job, with_recording,
}

// The examples and the options.

const readme: Str = embed "../README.md"
const quarry_json: Str = embed "../examples/quarry.json"

fn is_shown_in_readme(text: Str) -> Bool {
  indented = text.lines().map(line => if line.is_empty() { "" } else { "    {line}" })
  readme.contains(":\n\n{indented.join("\n")}\n\n")
}

test "README.md's job prints the report that it shows, and its last line meets the rest"
    with scenarios {
  with_files([("job.json", quarry_json)], () => {
    printed = printed_for("job.json --svg plan.svg")
    expect is_shown_in_readme(quarry_json) and is_shown_in_readme(printed)

    won = printed.lines().last() else panic("a report has lines")
    write_file("job.json", JobFile.read(quarry_json).with_weekends([copy won]).source())
    expect printed_for("job.json").contains("4 faults: 4 planned, 0 can't be met.")
  })
}

test "every fault of the example is printed once" with scenarios {
  with_example(() => {
    result = run_command("job.json")
    expect result.exit_code == 0 and result.stderr == ""
    expect result.stdout.starts_with("Ashby to Kirkholm\n40,000 m surveyed on Mon 2027-01-04.")

    numbers = result.stdout.words().filter_map(word => word.strip_prefix("F")?.to_int())
    faults = survey.find_faults(40_000, 2, Moment.epoch())
    expect numbers.sorted() == faults.map(fault => fault.number)
  })
}

test "the example with a recording runs" with scenarios {
  with_files([("job.json", kirkholm_json), ("kirkholm.csv", kirkholm_csv)], () => {
    expect printed_for("job.json").contains("3 faults: 2 planned, 1 can't be met.")
  })
}

test "a run repeats exactly, and --seed replaces the job's seed" with scenarios {
  with_example(() => {
    first = run_command("job.json")
    expect run_command("job.json") == first
    expect run_command("job.json --seed 2") == first
    expect run_command("job.json --seed 4").stdout != first.stdout
  })
}

test "--seed plans the faults of that seed" with scenarios {
  file = JobFile { ..short_job, seed: 399 }.with_weekends([`{"date": "2027-01-09", "hours": 8}`])
  with_job(file, () => {
    expect printed_for("job.json --seed 190") == """
      Line
      6,000 m surveyed on Mon 2027-01-04. 5 faults: 4 planned, 1 can't be met.

      Sat 2027-01-09 00:00 to Sat 2027-01-09 08:00: 5.67 of 8.00 h, 513 m tamped, 10,687 m travelled
      Fault  From m  To m  Measure    Reaches its limit
         F1       0    35  top        Wed 2027-02-03 16:29
         F2     412   570  alignment  Thu 2027-01-14 04:45
         F3    1004  1212  alignment  Tue 2027-02-02 12:00
         F5    5488  5600  alignment  Sat 2027-01-30 03:24

      Can't be met (the hours are for that fault alone, from 00:00 on the day that's named)
      Fault  From m  To m  Measure  Reaches its limit     Weekend needed         Hours  Why it isn't met
         F4    4180  4249  twist    Fri 2027-01-08 05:34  Sat 2027-01-02 (past)   1.12  no possession ends in time

      Weekends to ask for, ready to add to the job file
      None found for: F4

      """
  })
}

test "a recording can't be used with --seed, or replaced by the picture" with scenarios {
  with_recording(recorded_job, kirkholm_csv, () => {
    expect_refused("--seed 1", "--seed can't be used with a recording")
    for (file, name) in [("runs.csv", "the recording"), ("job.json", "the job file")] {
      expect run_command("job.json --svg {file}")
        == CommandResult { exit_code: 2, stderr: "tamping: the picture would replace {name}\n" }
    }

    expect read_file("runs.csv") == kirkholm_csv and read_file("job.json") == recorded_job.source()
  })
}

// Reading the job file and its recording.

test "a job that's missing or wrong is refused with 2" with scenarios {
  with_job(short_job.with_weekends([`{"date": "2027-02-12", "hours": 8}`]), () => {
    expect run_command("x")
      == CommandResult { exit_code: 2, stderr: "tamping: \"x\": no such file or folder\n" }
    expect run_command("job.json") == CommandResult {
      exit_code: 2,
      stderr: "tamping: job.json: 2027-02-12 isn't a Saturday or a Sunday\n",
    }

    expect run_command("").exit_code == 2
  })
}

test "a recording is found from the job file's folder, wherever that leads" with scenarios {
  (name, place) = each(
    ("runs.csv", "north/runs.csv"),
    ("2026/runs.csv", "north/2026/runs.csv"),
    ("../runs.csv", "runs.csv"),
    ("/data/runs.csv", "/data/runs.csv"),
  )
  source = JobFile { ..recorded_job, recording: name }.source()
  with_files([("north/job.json", source), (place, kirkholm_csv)], () => {
    result = run_command("north/job.json")
    expect result.stderr == "" and result.stdout.contains("3 faults: 0 planned, 3 can't be met.")
  })
}

test "a recording that can't be read is refused" with scenarios {
  with_job(recorded_job, () => expect_refused("", `"./runs.csv": no such file or folder`))
}

test "a wrong row is refused, even if it wouldn't count" with scenarios {
  csv = `
    fault,date,from_m,to_m,top,alignment,cant,twist
    3,2026-09-06,700,820,18,9,7,6

    3,2026-11-14,tamped,,,,,
    3,2026-09-06,700,820,18.2,9,7,6
    70,2027-01-05,5000,5080,15.5,7.9,6.9,5.9

    `
  with_recording(recorded_job, csv, () => {
    expect_refused("", "runs.csv: line 5: F3 already has a reading on 2026-09-06")
  })
}

test "a recording that's cut inside its last number is refused" with scenarios {
  cut = kirkholm_csv[..kirkholm_csv.find_bytes(",9.5") else panic("F12 has it")]
  with_recording(one_night_job, "{cut},{each("9.", "9")}", () => {
    expect_refused(
      "",
      "runs.csv: line 8: the file may be cut short, as this line has no line end. Add one if the file is whole",
    )
  })
}

test "recorded faults that overlap are both named" with scenarios {
  csv = `
    fault,date,from_m,to_m,top,alignment,cant,twist
    70,2026-09-06,5000,5101,11,8,6,5
    70,2026-12-05,5000,5080,15.5,7.9,6.9,5.9
    12,2026-12-05,5100,5200,9,7,6,9.5

    `
  with_recording(recorded_job, csv, () => expect_refused("", "runs.csv: F70 and F12 overlap"))
}

test "a job file that's replaced at any point of a run is planned whole, or refused"
    with scenarios {
  files = [one_night_job, recorded_job, JobFile.read(kirkholm_json), short_job]
  (first, second) = (files[each(0..files.size)].source(), files[each(0..files.size)].source())
  with_recording(recorded_job, kirkholm_csv, () => {
    write_file("kirkholm.csv", "{kirkholm_csv.lines()[..2].join("\n")}\n")
    var whole = List<Text>()
    for source in [second, first] {
      write_file("job.json", source)
      whole.push(printed_for("job.json"))
    }

    // It's replaced before each file operation in turn, until the run has no more.
    for operation in 1..1_000 {
      write_file("job.json", first)
      (result, replaced) = sim.pause_at_file_operation(
        operation,
        1m,
        () => run_command("job.json"),
        _ => write_file("job.json", second),
      )

      if result.exit_code == 0 {
        expect whole.has(result.stdout)
      } else {
        expect first != second
        expect result == CommandResult {
          exit_code: 2,
          stderr: "tamping: job.json: it changed while it was being read\n",
        }
      }

      if replaced is none { return }
    }

    panic("a run has fewer file operations than that")
  })
}

// Saving the picture.

test "--svg saves the picture, the same each time, and the report is still printed" with scenarios {
  with_example(() => {
    expect run_command("job.json --svg a.svg") == run_command("job.json")
    expect run_command("job.json --svg b.svg").exit_code == 0
    expect read_file("a.svg")?.starts_with("<svg ") == true
    expect read_file("a.svg") == read_file("b.svg")
  })
}

test "the example's chart runs on to F49's deadline" with scenarios {
  with_example(() => {
    expect run_command("job.json --svg a.svg").exit_code == 0
    expect read_file("a.svg")?.contains(">after 2027-08-05<") == true
  })
}

test "the picture never replaces the job, and one that can't be saved gives 3" with scenarios {
  with_example(() => {
    expect run_command("job.json --svg ./job.json")
      == CommandResult { exit_code: 2, stderr: "tamping: the picture would replace the job file\n" }
    expect read_file("job.json") == ashby_json
    expect run_command("job.json --svg missing/a.svg").exit_code == 3
  })
}

fn expect_refused_as_folder(job_file: Str, svg: Str) {
  expect run_command("{job_file} --svg {svg}") == CommandResult {
    exit_code: 3,
    stderr: "tamping: {svg}: the picture can't be written there, as that names a folder\n",
  }
}

test "a picture can't be written to the job's folder, and the recording isn't blamed"
    with scenarios {
  with_recording(one_night_job, kirkholm_csv, () => expect_refused_as_folder("job.json", "."))
}

test "however --svg names a folder, that's all that is said, with or without a recording"
    with scenarios {
  source = each(short_job, JobFile { ..recorded_job, recording: "data/runs.csv" }).source()
  with_files([("north/job.json", source)], () => {
    write_file("north/data/runs.csv", kirkholm_csv)
    write_file("south/old.svg", "")
    for folder in [".", "..", "/", "north", "north/data", "north/data/..", "south"] {
      expect_refused_as_folder("north/job.json", folder)
    }

    // These can only be the names of folders, although there's none.
    for name in ["new", "north/job.json", "north/data/runs.csv"] {
      for ending in ["/", "/.", "/.."] {
        expect_refused_as_folder("north/job.json", "{name}{ending}")
      }
    }

    expect printed_for("north/job.json --svg north/plan.svg") == printed_for("north/job.json")
  })
}

// The order of the checks.

fn expect_reported(arguments: Str, message: Str) {
  expect run_command(arguments) == CommandResult { exit_code: 2, stderr: "tamping: {message}\n" }
}

const wrongly_named = `{"date": "2027-01-09", "hours": 8, "for": [9]}`

test "a run with a recording reports the first of several things that are wrong" with scenarios {
  with_recording(recorded_job.with_weekends([wrongly_named]), "fault\n", () => {
    expect_refused_as_folder("missing.json", ".")
    expect_reported("job.json --svg job.json --seed 1", "--seed can't be used with a recording")
    expect_reported("job.json --svg job.json", "the picture would replace the job file")
    expect_reported("job.json --svg runs.csv", "the picture would replace the recording")
    expect_reported(
      "job.json --svg missing/a.svg",
      "runs.csv: line 1: the header must be fault,date,from_m,to_m,top,alignment,cant,twist",
    )

    write_file("runs.csv", kirkholm_csv)
    expect_reported(
      "job.json --svg missing/a.svg",
      "job.json: F9 isn't in the recording, or is finished",
    )
  })
}

test "with no recording, a wrong `for` is reported before a picture that would replace the job"
    with scenarios {
  with_job(short_job.with_weekends([wrongly_named]), () => {
    expect_reported(
      "job.json --svg job.json",
      "job.json: F9 isn't one of the line's faults, for this seed",
    )
  })
}
