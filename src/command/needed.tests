// The weekend and the hours that the report gives for each fault that can't be met.
import random
import time
import server/scenarios { run_command }
import /src/fault { Fault }
import /src/job
import /src/need { Need }
import /src/plan
import /src/report
import /src/survey
import ./jobs { JobFile, TamperEntry, drawn_job, quick_top_job, slow_job }
import ./running { is_treated_on, planned, printed_for, report_for, with_job, with_recording }

type Granted = met | unmet | refused

// Writes a weekend into a job file, and plans the fault alone.
fn grant(file: JobFile, fault: Fault, date: Str, hours: Str) -> Granted {
  weekend = "\{\"date\": \"{date}\", \"hours\": {hours}}"
  granted = job.parse(file.with_weekends([weekend]).source()) catch _ { return :refused }
  if plan.make(granted, [fault]).unmet.is_empty() { :met } else { :unmet }
}

test "a job file takes each printed need, unless it's marked, and then the fault is met" {
  file = slow_job(each("1900-01-01", "2027-01-10", "2999-09-01"), each(1, 30))
  given = job.parse(file.source())
  faults = survey.find_faults(given.length, given.seed, given.surveyed)
  rows = report.write(given, plan.make(given, faults)).lines().map(line => copy line)
  for fault in faults {
    row = rows.first_where(line => line.contains("F{fault.number} ")) else panic("it's listed")
    cells = row.split_text("  ").map(cell => copy cell.trim()).filter(cell => not cell.is_empty())
    [_, _, _, _, _, weekend, hours, _] = cells else panic("a row has eight cells")
    date = weekend.words().get(1) else panic("a weekend has several words")
    if weekend == "more than a weekend" {
      expect hours.to_float() is some(number) and number > 72.0
    } else if weekend == "Sat {date}" {
      saturday = time.Date.parse(date) else panic("that's a date")
      next = "{time.date(saturday.start_of_day() + 168h)}"
      less = ((hours.to_float() else panic("that's a number")) - 0.01).to_fixed(2)
      expect grant(file, fault, date, hours) == :met
      expect grant(file, fault, date, less) == :unmet
      expect grant(file, fault, next, hours) == if next < "3000" { :unmet } else { :refused }
    } else {
      expect weekend == "Sat {date} {if date < file.surveyed { "(past)" } else { "(after 2999)" }}"
      expect grant(file, fault, date, hours) == :refused
    }
  }
}

test "a needed weekend that's won for its fault meets it, whatever else is unmet" (seed: u64) {
  var rng = random.new(seed)
  file = drawn_job(edit rng)
  (given, made) = planned(file)
  for fault in made.unmet {
    need = Need.of(given, fault)
    :open(date) = need.weekend else continue
    (opens, closes) = (date.start_of_day(), date.start_of_day() + 36s * need.hours.units)
    if given.possessions.any(other => other.opens < closes and opens < other.closes) { continue }

    won = "\{\"date\": \"{date}\", \"hours\": {need.hours}, \"for\": [{fault.number}]}"
    expect is_treated_on(report_for(file.with_weekends([won])), "{date}", fault.number)
  }
}

test "a fault that takes over 72 hours isn't said to need some weekend" with scenarios {
  with_job(slow_job("2027-01-04", 1), () => {
    row = run_command("job.json").stdout.lines().first_where(line => line.contains("F55 "))
      else panic("every fault is listed")
    expect row.contains("more than a weekend") and row.contains(" 78.36 ")
  })
}

test "72 hours are one weekend, and 72.01 are more" with scenarios {
  csv = `
    fault,date,from_m,to_m,top,alignment,cant,twist
    1,2027-01-04,35900,36000,18,1,1,1
    2,2027-01-04,36000,36001,17,1,1,1

    `
  tamper = TamperEntry { working_m_per_hour: 1_000, travel_km_per_hour: 1 }
  with_recording(JobFile { ..quick_top_job, length_m: 40_000, tamper }, csv, () => {
    expect printed_for("job.json") == """
      Line
      40,000 m surveyed on Mon 2027-01-04. 2 faults: 0 planned, 2 can't be met.

      Recorded faults, in mm at the survey and mm a day (* is assumed)
      F1, last read 2027-01-04: top 18.00 +0.100*, alignment 1.00 +0.045*, cant 1.00 +0.040*, twist 1.00 +0.035*
      F2, last read 2027-01-04: top 17.00 +0.100*, alignment 1.00 +0.045*, cant 1.00 +0.040*, twist 1.00 +0.035*

      Can't be met (the hours are for that fault alone, from 00:00 on the day that's named)
      Fault  From m   To m  Measure  Reaches its limit     Weekend needed       Hours  Why it isn't met
         F1   35900  36000  top      Sun 2027-01-24 00:00  Sat 2027-01-16       72.00  no possession ends in time
         F2   36000  36001  top      Wed 2027-02-03 00:00  more than a weekend  72.01  no possession ends in time

      Weekends to ask for, ready to add to the job file
      \{ "date": "2027-01-16", "hours": 72.00, "for": [1] }
      None found for: F2

      """
  })
}

test "a fault that can still be met on the Sunday of the survey isn't marked past" with scenarios {
  var file = slow_job("2027-01-10", 30)
  file.limits_mm.twist = 8.0
  with_job(file, () => {
    row = run_command("job.json").stdout.lines().first_where(line => line.contains("F9 "))
      else panic("every fault is listed")
    expect row.contains("Tue 2027-01-12 20:52  Sun 2027-01-10  ")
  })
}

test "after a Sunday's survey, a fault may need that day, or the Saturday before" with scenarios {
  csv = `
    fault,date,from_m,to_m,top,alignment,cant,twist
    1,2027-01-10,3000,3100,19.8,1,1,1
    2,2027-01-10,5000,5100,19.2,1,1,1
    3,2027-01-10,7000,7100,20,1,1,1

    `
  with_recording(JobFile { ..quick_top_job, surveyed: "2027-01-10" }, csv, () => {
    expect printed_for("job.json") == """
      Line
      12,000 m surveyed on Sun 2027-01-10. 3 faults: 0 planned, 3 can't be met.

      Recorded faults, in mm at the survey and mm a day (* is assumed)
      F1, last read 2027-01-10: top 19.80 +0.100*, alignment 1.00 +0.045*, cant 1.00 +0.040*, twist 1.00 +0.035*
      F2, last read 2027-01-10: top 19.20 +0.100*, alignment 1.00 +0.045*, cant 1.00 +0.040*, twist 1.00 +0.035*
      F3, last read 2027-01-10: top 20.00 +0.100*, alignment 1.00 +0.045*, cant 1.00 +0.040*, twist 1.00 +0.035*

      Can't be met (the hours are for that fault alone, from 00:00 on the day that's named)
      Fault  From m  To m  Measure  Reaches its limit     Weekend needed         Hours  Why it isn't met
         F3    7000  7100  top      Sun 2027-01-10 00:00  Sat 2027-01-09 (past)   1.01  no possession ends in time
         F1    3000  3100  top      Tue 2027-01-12 00:00  Sun 2027-01-10          0.61  no possession ends in time
         F2    5000  5100  top      Mon 2027-01-18 00:00  Sat 2027-01-16          0.81  no possession ends in time

      Weekends to ask for, ready to add to the job file
      \{ "date": "2027-01-10", "hours": 0.61, "for": [1] }
      \{ "date": "2027-01-16", "hours": 0.81, "for": [2] }
      None found for: F3

      """
  })
}

test "a weekend after 2999 is marked, and isn't asked for" with scenarios {
  csv = `
    fault,date,from_m,to_m,top,alignment,cant,twist
    1,2999-12-23,3000,3100,18.8,1,1,1
    2,2999-12-23,5000,5100,18.7,1,1,1

    `
  with_recording(JobFile { ..quick_top_job, surveyed: "2999-12-23" }, csv, () => {
    expect printed_for("job.json") == """
      Line
      12,000 m surveyed on Mon 2999-12-23. 2 faults: 0 planned, 2 can't be met.

      Recorded faults, in mm at the survey and mm a day (* is assumed)
      F1, last read 2999-12-23: top 18.80 +0.100*, alignment 1.00 +0.045*, cant 1.00 +0.040*, twist 1.00 +0.035*
      F2, last read 2999-12-23: top 18.70 +0.100*, alignment 1.00 +0.045*, cant 1.00 +0.040*, twist 1.00 +0.035*

      Can't be met (the hours are for that fault alone, from 00:00 on the day that's named)
      Fault  From m  To m  Measure  Reaches its limit     Weekend needed               Hours  Why it isn't met
         F1    3000  3100  top      Sat 3000-01-04 00:00  Sat 2999-12-28                0.61  no possession ends in time
         F2    5000  5100  top      Sun 3000-01-05 00:00  Sat 3000-01-04 (after 2999)   0.81  no possession ends in time

      Weekends to ask for, ready to add to the job file
      \{ "date": "2999-12-28", "hours": 0.61, "for": [1] }
      None found for: F2

      """
  })
}
