// The weekend and the hours that the report gives for each fault that can't be met.
import random
import time
import server/scenarios { run_command }
import /src/fault { Fault }
import /src/job
import /src/need { Need }
import /src/plan
import /src/report
import /src/survey
import ./jobs { JobFile, drawn_job, slow_job }
import ./running { is_treated_on, planned, report_for, with_job }

type Granted = met | unmet | refused

// Writes a weekend into a job file, and plans the fault alone.
fn grant(file: JobFile, fault: Fault, date: Str, hours: Str) -> Granted {
  weekend = "\{\"date\": \"{date}\", \"hours\": {hours}}"
  granted = job.parse(file.with_weekends([weekend]).source()) catch _ { return :refused }
  if plan.make(granted, [fault]).unmet.is_empty() { :met } else { :unmet }
}

test "a job file takes each printed need, unless it's marked, and then the fault is met" {
  file = slow_job(each("1900-01-01", "2027-01-10", "2999-09-01"), each(1, 30))
  given = job.parse(file.source())
  faults = survey.find_faults(given.length, given.seed, given.surveyed)
  rows = report.write(given, plan.make(given, faults)).lines().map(line => copy line)
  for fault in faults {
    row = rows.first_where(line => line.contains("F{fault.number} ")) else panic("it's listed")
    cells = row.split_text("  ").map(cell => copy cell.trim()).filter(cell => not cell.is_empty())
    [_, _, _, _, _, weekend, hours, _] = cells else panic("a row has eight cells")
    date = weekend.words().get(1) else panic("a weekend has several words")
    if weekend == "more than a weekend" {
      expect hours.to_float() is some(number) and number > 72.0
    } else if weekend == "Sat {date}" {
      saturday = time.Date.parse(date) else panic("that's a date")
      next = "{time.date(saturday.start_of_day() + 168h)}"
      less = ((hours.to_float() else panic("that's a number")) - 0.01).to_fixed(2)
      expect grant(file, fault, date, hours) == :met
      expect grant(file, fault, date, less) == :unmet
      expect grant(file, fault, next, hours) == if next < "3000" { :unmet } else { :refused }
    } else {
      expect weekend == "Sat {date} {if date < file.surveyed { "(past)" } else { "(after 2999)" }}"
      expect grant(file, fault, date, hours) == :refused
    }
  }
}

test "a needed weekend that's won for its fault meets it, whatever else is unmet" (seed: u64) {
  var rng = random.new(seed)
  file = drawn_job(edit rng)
  (given, made) = planned(file)
  for fault in made.unmet {
    need = Need.of(given, fault)
    :open(date) = need.weekend else continue
    (opens, closes) = (date.start_of_day(), date.start_of_day() + 36s * need.hours.units)
    if given.possessions.any(other => other.opens < closes and opens < other.closes) { continue }

    won = "\{\"date\": \"{date}\", \"hours\": {need.hours}, \"for\": [{fault.number}]}"
    expect is_treated_on(report_for(file.with_weekends([won])), "{date}", fault.number)
  }
}

test "a fault that takes over 72 hours isn't said to need some weekend" with scenarios {
  with_job(slow_job("2027-01-04", 1), () => {
    row = run_command("job.json").stdout.lines().first_where(line => line.contains("F55 "))
      else panic("every fault is listed")
    expect row.contains("more than a weekend") and row.contains(" 78.36 ")
  })
}

test "a fault that can still be met on the Sunday of the survey isn't marked past" with scenarios {
  var file = slow_job("2027-01-10", 30)
  file.limits_mm.twist = 8.0
  with_job(file, () => {
    row = run_command("job.json").stdout.lines().first_where(line => line.contains("F9 "))
      else panic("every fault is listed")
    expect row.contains("Tue 2027-01-12 20:52  Sun 2027-01-10  ")
  })
}
