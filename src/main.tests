// These tests run the real main on a simulated machine.
import server/scenarios { CommandResult, read_file, run_command }

const example: Str = embed "../examples/ashby.json"

fn with_job(job_text: Str, scene: fn()) {
  scenarios.run(main, autostart: false, files: [("job.json", job_text)], scene)
}

test "every fault of the example is printed once" with scenarios {
  with_job(example, () => {
    result = run_command("job.json")
    expect result.exit_code == 0 and result.stderr == ""
    expect result.stdout.starts_with("Ashby to Kirkholm\n40,000 m surveyed on Mon 2027-01-04.")

    numbers = result.stdout.words().filter_map(word => word.strip_prefix("F")?.to_int())
    faults = survey.find_faults(40_000, 2, Moment.epoch())
    expect numbers.sorted() == faults.map(fault => fault.number)
  })
}

test "a run repeats exactly, and --seed replaces the job's seed" with scenarios {
  with_job(example, () => {
    first = run_command("job.json")
    expect run_command("job.json") == first
    expect run_command("job.json --seed 2") == first
    expect run_command("job.json --seed 4").stdout != first.stdout
  })
}

test "a job that's missing or wrong is refused with 2" with scenarios {
  with_job(example.replace("02-13", "02-12"), () => {
    expect run_command("x")
      == CommandResult { exit_code: 2, stderr: "tamping: \"x\": no such file or folder\n" }
    expect run_command("job.json") == CommandResult {
      exit_code: 2,
      stderr: "tamping: job.json: 2027-02-12 isn't a Saturday or a Sunday\n",
    }

    expect run_command("").exit_code == 2
  })
}

test "--svg saves the picture, the same each time, and the report is still printed" with scenarios {
  with_job(example, () => {
    expect run_command("job.json --svg a.svg") == run_command("job.json")
    expect run_command("job.json --svg b.svg").exit_code == 0
    expect read_file("a.svg")?.starts_with("<svg ") == true
    expect read_file("a.svg") == read_file("b.svg")
  })
}

test "the picture never replaces the job, and one that can't be saved gives 3" with scenarios {
  with_job(example, () => {
    expect run_command("job.json --svg ./job.json")
      == CommandResult { exit_code: 2, stderr: "tamping: the picture would replace the job file\n" }
    expect read_file("job.json") == example
    expect run_command("job.json --svg missing/a.svg").exit_code == 3
  })
}

// Changes one byte of the example, or truncates it there.
test "a damaged job is read or refused, without a panic" (position: u16, new_byte: u8?) {
  var source = copy example.bytes
  index = Int(position) % source.size
  if new_byte is some(byte) { source[index] = byte } else { source.truncate(index) }
  _ = job.parse(source) catch e { expect not e.message.is_empty() }
}
