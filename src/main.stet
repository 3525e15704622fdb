// tamping JOB [--svg FILE] [--seed N]
//
// Reads a planner's job, generates the line's faults, and prints and draws the plan for tamping
// them.
import cli
import io
import system
import ./job
import ./picture
import ./plan
import ./report
import ./survey

// Generates a line's track faults, and packs their tamping into weekend possessions.
data Options {
  job: cli.File,   // the line, the tamper, the limits and the weekends, as JSON
  svg: cli.File?,  // also draw the plan, and save the picture here
  seed: u64?,      // generate the faults from this seed, in place of the job's
}

Options is cli.Cli { job as "JOB" }

// What's printed and what's drawn is a sound plan for the job that was read, and for all of the
// faults on its line.
claim before report.write(given, planned) {
  any job.parse(_) returned parsed { identical(parsed, given) }
    and any survey.find_faults(length, _, surveyed) returned faults {
      length == given.length and surveyed == given.surveyed and planned.is_for(given, faults)
    }
}

claim before picture.draw(given, planned) {
  any job.parse(_) returned parsed { identical(parsed, given) }
    and any survey.find_faults(length, _, surveyed) returned faults {
      length == given.length and surveyed == given.surveyed and planned.is_for(given, faults)
    }
}

type Failure = bad_input(Text) | write_failed(Text)

fn refusal(file: cli.File, invalid: job.Invalid) -> Failure {
  :bad_input("{file.text()}: {invalid.message}")
}

fn read_job(file: cli.File) -> job.Job {
  source = io.read(file.path()) catch e { fail Failure.bad_input("{e}") }
  job.parse(source) catch e { fail refusal(file, e) }
}

fn save_picture(file: cli.File, job_file: cli.File, svg: Str) {
  is_job_file = io.is_same_file(file.path(), job_file.path()) catch e {
    fail Failure.write_failed("{e}")
  }

  if is_job_file {
    fail Failure.bad_input("the picture would replace the job file")
  }

  io.save_or_print(file.path(), add => add(svg)) catch e { fail Failure.write_failed("{e}") }
}

fn run(options: Options) {
  // The same job always gives the same output.
  claim never uses Clock
  claim never uses Random

  // The faults are those of the seed that the planner chose.
  claim before survey.find_faults(_, seed, _) {
    any job.parse(_) returned parsed { seed == (options.seed else parsed.seed) }
  }

  given = read_job(options.job)
  faults = survey.find_faults(given.length, options.seed else given.seed, given.surveyed)
  planned = plan.make(given, faults) catch e { fail refusal(options.job, e) }
  if options.svg is some(file) {
    save_picture(file, options.job, picture.draw(given, planned))
  }

  io.with_stdout(add => add(report.write(given, planned))) catch e {
    fail Failure.write_failed("the report is incomplete: {e.text()}")
  }
}

fn report_error(exit_code: u8, message: Str) -> u8 {
  io.report(exit_code, "tamping: {system.unquoted_line(message)}")
}

fn main() -> u8 {
  options = cli.read<Options>("tamping") catch e { return cli.report(e) }
  run(options) catch failure {
    return match failure {
      :bad_input(message) => report_error(2, message)
      :write_failed(message) => report_error(3, message)
    }
  }

  0
}
