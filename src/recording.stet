// Turns a recording's rows into the faults to plan.
import time { Date }
import ./fault { Fault }
import ./geometry { Measure, PerMeasure }
import ./job { AssumedGrowth, Day, Invalid }
import ./rows { Reading, Rows }
import ./trend { Trend }

pub data Findings {
  faults: List<Fault>,       // in order of chainage
  finished: List<Int> = [],  // the numbers of those that were tamped and not read since, ascending
}

// Growth of `rise` hundredths of a millimetre in that many days.
data Rate { rise: Int, days: Int }

const slowest_rate = Rate { rise: 1, days: 10 }
const fastest_rate = Rate { rise: 1_000, days: 1 }

fn Rate.is_below(self, other: Rate) -> Bool { @rise * other.days < other.rise * @days }

// Returns the steepest rate from an earlier reading to the latest, unless there's none that's as
// steep as the slowest rate.
fn steepest_rate(readings: [Reading], latest: Reading, measure: Measure) -> Rate? {
  var steepest: Rate? = none
  for reading in readings {
    if reading.date >= latest.date { continue }
    rate = Rate {
      rise: latest.sizes.get(measure).units - reading.sizes.get(measure).units,
      days: time.days_between(reading.date, latest.date),
    }

    if not rate.is_below(steepest else slowest_rate) { steepest = rate }
  }

  steepest
}

fn trend_of(
  readings: [Reading],
  latest: Reading,
  measure: Measure,
  assumed: AssumedGrowth,
  surveyed: Day,
) -> Trend {
  // Thousandths of a millimetre in a day are hundredths in ten.
  shown = steepest_rate(readings, latest, measure)
  rate = shown else Rate { rise: assumed.units, days: 10 }
  if fastest_rate.is_below(rate) {
    fail Invalid { message: "F{latest.fault}'s {measure.name} grows by over 10 mm a day" }
  }

  parts_per_mm = 100 * rate.days
  age = time.days_between(latest.date, surveyed)
  at_survey = latest.sizes.get(measure).units * rate.days + rate.rise * age
  if at_survey > 100 * parts_per_mm {
    fail Invalid { message: "F{latest.fault}'s {measure.name} is over 100 mm by the survey" }
  }

  Trend {
    parts_per_mm: u32(parts_per_mm),
    at_survey: u32(at_survey),
    per_day: u16(rate.rise),
    is_assumed: shown is none,
  }
}

// `readings` are those of one fault that count.
fn fault_from(readings: [Reading], assumed: PerMeasure<AssumedGrowth>, surveyed: Day) -> Fault {
  latest = readings.max_by(reading => reading.date) else panic("a fault has a reading")
  var start = latest.start, end = latest.end
  for reading in readings {
    start = min(start, reading.start)
    end = max(end, reading.end)
  }

  trends = PerMeasure<Trend>.by(measure => {
    trend_of(readings, latest, measure, assumed.get(measure), surveyed)
  })

  Fault {
    number: latest.fault,
    start,
    end,
    surveyed: surveyed.start_of_day(),
    forecast: :recorded(latest.date, trends),
  }
}

// Returns the date of each fault's latest tamping, by its number.
fn last_tampings(rows: Rows) -> Map<Int, Date> {
  var dates = Map<Int, Date>()
  for tamping in rows.tampings {
    dates[tamping.fault] = max(tamping.date, dates.get(tamping.fault) else tamping.date)
  }

  dates
}

fn along_the_line(faults: [Fault]) -> List<Fault> {
  sorted = faults.sorted_by(fault => fault.start)
  for at in 1..sorted.size {
    if sorted[at].start < sorted[at - 1].end {
      fail Invalid { message: "F{sorted[at - 1].number} and F{sorted[at].number} overlap" }
    }
  }

  sorted
}

pub fn find_faults(rows: Rows, assumed: PerMeasure<AssumedGrowth>, surveyed: Day) -> Findings
    uses nothing {
  tamped = last_tampings(rows)
  counted = rows.readings.filter(reading => {
    tamped.get(reading.fault) is not some(date) or reading.date >= date
  })

  // They're taken by number and date, so that not even a refusal depends on the order of the rows.
  by_fault = counted.group_by(reading => Int(reading.fault))
  var faults = List<Fault>()
  for number in by_fault.keys().sorted() {
    readings = by_fault[number].sorted_by(reading => reading.date)
    faults.push(fault_from(readings, assumed, surveyed))
  }

  finished = tamped.keys().filter(number => not by_fault.has(number))
  Findings { faults: along_the_line(faults), finished: finished.sorted() }
}
