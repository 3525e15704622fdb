// Two ways to run a whole job, for src/main.tests and for this folder, which has a file of tests
// for each subject of the report.
import server/scenarios { CommandResult, read_file, run_command }
import /src/job { Job }
import /src/main
import /src/plan { Plan }
import /src/report
import /src/survey
import ./jobs { JobFile, ashby_json }

// The scene can run the real main, on a simulated machine that has these files.
pub fn with_files(files: [(Str, [u8])], scene: fn()) {
  scenarios.run(main.main, autostart: false, files: files, scene)
}

pub fn with_example(scene: fn()) { with_files([("job.json", ashby_json)], scene) }

pub fn with_job(file: JobFile, scene: fn()) {
  source = file.source()
  with_files([("job.json", source)], scene)
}

pub fn with_recording(file: JobFile, csv: Str, scene: fn()) {
  source = file.source()
  with_files([("job.json", source), ("runs.csv", csv)], scene)
}

pub fn printed_for(arguments: Str) -> Text {
  result = run_command(arguments)
  expect result.exit_code == 0 and result.stderr == ""
  result.stdout
}

pub fn expect_refused(options: Str, message: Str) {
  expect run_command("job.json --svg a.svg {options}")
    == CommandResult { exit_code: 2, stderr: "tamping: {message}\n" }
  expect read_file("a.svg") is none
}

// A job whose faults are generated can be planned without main or a machine, which is quicker.
pub fn planned(file: JobFile) -> (Job, Plan) {
  given = job.parse(file.source())
  (given, plan.make(given, survey.find_faults(given.length, given.seed, given.surveyed)))
}

pub fn report_for(file: JobFile) -> Text {
  (given, made) = planned(file)
  report.write(given, made)
}

// Whether the report lists the fault under a possession that opens at 00:00 on this date.
pub fn is_treated_on(printed: Str, date: Str, number: Int) -> Bool {
  printed.split_text("\n\n").any(section => {
    section.contains("{date} 00:00 to ") and section.contains("F{number} ")
  })
}
