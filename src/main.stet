// tamping JOB [--svg FILE] [--seed N]
//
// Reads a planner's job, generates the line's faults or reads them from a recording, and prints and
// draws the plan for tamping them.
import cli
import io
import settings
import system
import time
import ./job
import ./picture
import ./plan
import ./recording { Findings }
import ./report
import ./rows
import ./survey

// Packs the tamping of a line's track faults, generated or recorded, into weekend possessions.
data Options {
  job: cli.File,   // the line, the tamper, the limits and the weekends, as JSON
  svg: cli.File?,  // also draw the plan, and save the picture here
  seed: u64?,      // generate the faults from this seed, in place of the job's
}

Options is cli.Cli { job as "JOB" }

type Failure = bad_input(Text) | write_failed(Text)

fn refusal(file: cli.File, invalid: job.Invalid) -> Failure {
  :bad_input("{file.text()}: {invalid.message}")
}

fn read_input(path: Path) -> List<u8> {
  io.read(path) catch e { fail Failure.bad_input("{e}") }
}

fn read_job(file: cli.File) -> job.Job {
  source = read_input(file.path())
  job.parse(source) catch e { fail refusal(file, e) }
}

// Reads the job file again, as a config. The limits in package.stet then allow just the file that
// it names. Fails if it no longer holds the given job, since that file may be another's recording.
fn recording_path(job_file: cli.File, given: job.Job) -> Path {
  (again, path) = settings.load<(job.Job, Path?)>(() => {
    file = cli.given<Options>().job
    parsed = job.parse(settings.read_file(file.path()))
    name = parsed.recording?.file else return (parsed, none)
    folder = file.setting().parent_folder()
    (parsed, Path.read(if name.starts_with("/") { name } else { "{folder.path_text()}/{name}" }))
  }) catch e {
    fail Failure.bad_input("can't look for the recording: {e}")
  }

  if again != given {
    fail Failure.bad_input("{job_file.text()}: it changed while it was being read")
  }

  path else fail Failure.bad_input("the recording's name isn't a path")
}

fn recorded_faults(source: [u8], given: job.Job, entry: job.Recording) -> Findings {
  surveyed = given.survey_day()
  {
    taken = rows.parse(source, given.length, surveyed)
    recording.find_faults(taken, entry.assumed, surveyed)
  } catch e {
    fail Failure.bad_input("{entry.file}: {e.message}")
  }
}

fn Options.refuse_svg_folder(self) {
  svg = @svg else return
  name = svg.text()
  stat = io.stat(svg.path()) catch e { fail Failure.write_failed("{e}") }
  if stat?.kind == :folder or ["/", "/.", "/.."].any(ending => name.ends_with(ending)) {
    fail Failure.write_failed("{name}: the picture can't be written there, as that names a folder")
  }
}

fn Options.refuse_svg_over(self, input: Path, name: Str) {
  svg = @svg else return
  is_input = io.is_same_file(svg.path(), input) catch e { fail Failure.write_failed("{e}") }
  if is_input { fail Failure.bad_input("the picture would replace {name}") }
}

fn Options.refuse_svg_over_job(self) { @refuse_svg_over(@job.path(), "the job file") }

// A run reports only the first thing that's wrong, and the checks are all here, in order. Nothing
// is written until they've all passed.
//
// A job that names a recording is read again as a config, and the runtime refuses a config that the
// program may edit. It may edit what --svg names, and all that's in it if it's a folder. So both
// are ruled out before that second reading, which would otherwise fail and blame the recording.
fn run(options: Options) {
  // The same job always gives the same output.
  claim never uses Clock
  claim never uses Random

  // The faults are those of the seed that the planner chose.
  claim before survey.find_faults(_, seed, _) {
    any job.parse(_) returned parsed { seed == (options.seed else parsed.seed) }
  }

  options.refuse_svg_folder()
  given = read_job(options.job)
  findings = match given.recording {
    some(entry) => {
      if options.seed is not none {
        fail Failure.bad_input("--seed can't be used with a recording")
      }

      options.refuse_svg_over_job()
      path = recording_path(options.job, given)
      source = read_input(path)
      options.refuse_svg_over(path, "the recording")
      recorded_faults(source, given, entry)
    }
    none => Findings {
      faults: survey.find_faults(given.length, options.seed else given.seed, given.surveyed),
    }
  }

  planned = plan.make(given, findings.faults) catch e { fail refusal(options.job, e) }
  if options.svg is some(file) {
    svg = picture.draw(given, planned)
    options.refuse_svg_over_job()  // A job with no recording hasn't had this check yet.
    io.save_or_print(file.path(), add => add(svg)) catch e { fail Failure.write_failed("{e}") }
  }

  io.with_stdout(add => add(report.write(given, planned, findings.finished))) catch e {
    fail Failure.write_failed("the report is incomplete: {e.text()}")
  }
}

fn report_error(exit_code: u8, message: Str) -> u8 {
  io.report(exit_code, "tamping: {system.unquoted_line(message)}")
}

pub fn main() -> u8 {
  options = cli.read<Options>("tamping") catch e { return cli.report(e) }
  run(options) catch failure {
    return match failure {
      :bad_input(message) => report_error(2, message)
      :write_failed(message) => report_error(3, message)
    }
  }

  0
}

// Whether it's a sound plan for the job that was read, and for all of the faults on its line: those
// of its recording, if it has one. Any list of finished faults has to be that line's too.
spec fn is_plan_for_input(given: job.Job, planned: plan.Plan, finished: [Int]?) -> Bool {
  any job.parse(_) returned parsed { identical(parsed, given) } and match given.recording {
    none => any survey.find_faults(length, _, surveyed) returned faults {
      length == given.length
        and surveyed == given.surveyed
        and planned.is_for(given, faults)
        and (finished is not some(numbers) or numbers.is_empty())
    }
    some(entry) => any recording.find_faults(taken, assumed, surveyed) returned findings {
      any rows.parse(_, length, last_day) returned parsed {
        identical(parsed, taken) and length == given.length and last_day == surveyed
      }
        and assumed == entry.assumed
        and surveyed == time.date(given.surveyed)
        and planned.is_for(given, findings.faults)
        and (finished is not some(numbers) or numbers == findings.finished)
    }
  }
}

claim before report.write(given, planned, finished) { is_plan_for_input(given, planned, finished) }
claim before picture.draw(given, planned) { is_plan_for_input(given, planned, none) }
