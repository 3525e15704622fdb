// Turns a recording's rows into the faults to plan.
part proofs/worse

import time { Date }
import ./fault { Fault, are_along_the_line }
import ./geometry { ExactLimit, Limits, Measure, PerMeasure }
import ./job { AssumedGrowth, Day, Invalid }
import ./rows { Reading, Rows }
import ./trend { Trend }

pub data Findings {
  faults: List<Fault>,       // in order of chainage
  finished: List<Int> = [],  // the numbers of those that were tamped and not read since, ascending
}

// Growth of `rise` hundredths of a millimetre in that many days.
data Rate { rise: Int, days: Int }

const fastest_rate = Rate { rise: 1_000, days: 1 }

fn Rate.is_below(self, other: Rate) -> Bool { @rise * other.days < other.rise * @days }

spec fn rise_between(earlier: Reading, latest: Reading, measure: Measure) -> Int {
  latest.sizes.get(measure).units - earlier.sizes.get(measure).units
}

spec fn days_apart(earlier: Date, later: Date) -> Int { later.day_number() - earlier.day_number() }

// Whether the trend passes through the latest reading. It only ever rises from there.
spec fn starts_at(trend: Trend, latest: Reading, measure: Measure, surveyed: Date) -> Bool {
  100 * (trend.at_survey - trend.per_day * days_apart(latest.date, surveyed))
    == latest.sizes.get(measure).units * trend.parts_per_mm
}

// Once a measure has been read at its limit, no later time is taken to be soon enough.
pub proof fn never_below_reading(
  trend: Trend,
  latest: Reading,
  measure: Measure,
  surveyed: Day,
  limit: ExactLimit,
  moment: Moment,
) {
  require starts_at(trend, latest, measure, surveyed), moment >= latest.date.start_of_day()
  require limit.units <= latest.sizes.get(measure).units * 10_000_000_000_000
  claim not trend.is_below(limit, moment - surveyed.start_of_day())
}

// Whether the trend is at least as steep as the growth from an earlier reading to the latest.
spec fn keeps_up(trend: Trend, earlier: Reading, latest: Reading, measure: Measure) -> Bool {
  earlier.date >= latest.date
    or rise_between(earlier, latest, measure) * trend.parts_per_mm
      <= 100 * trend.per_day * days_apart(earlier.date, latest.date)
}

// Whether the trend is just as steep as the growth from an earlier reading to the latest.
spec fn follows(trend: Trend, earlier: Reading, latest: Reading, measure: Measure) -> Bool {
  earlier.date < latest.date
    and rise_between(earlier, latest, measure) * trend.parts_per_mm
      == 100 * trend.per_day * days_apart(earlier.date, latest.date)
}

// Whether the trend grows at the greater of the assumed growth and the steepest rate from an
// earlier reading to the latest. It's marked as assumed only if no such rate is as steep.
spec fn takes_the_greater(
  trend: Trend,
  readings: [Reading],
  latest: Reading,
  measure: Measure,
  assumed: AssumedGrowth,
) -> Bool {
  assumed.units * trend.parts_per_mm <= 1_000 * trend.per_day
    and every earlier in readings { keeps_up(trend, earlier, latest, measure) }
    and trend.is_assumed != any earlier in readings { follows(trend, earlier, latest, measure) }
    and (not trend.is_assumed or assumed.units * trend.parts_per_mm == 1_000 * trend.per_day)
}

// Whether the fault covers all of these readings, and its forecast is the one that they give.
spec fn is_true_to(
  fault: Fault,
  readings: [Reading],
  assumed: PerMeasure<AssumedGrowth>,
  surveyed: Date,
) -> Bool {
  :recorded(last_read, trends) = fault.forecast else return false
  fault.surveyed == surveyed.start_of_day()
    and every reading in readings {
      reading.date <= last_read and fault.start <= reading.start and reading.end <= fault.end
    }
    and any latest in readings {
      latest.date == last_read and every measure: Measure {
        trend = trends.get(measure)
        starts_at(trend, latest, measure, surveyed)
          and takes_the_greater(trend, readings, latest, measure, assumed.get(measure))
      }
    }
}

proof fn true_in_any_order(
  fault: Fault,
  readings: [Reading],
  reordered: [Reading],
  assumed: PerMeasure<AssumedGrowth>,
  surveyed: Date,
) {
  require is_permutation(readings, reordered), is_true_to(fault, readings, assumed, surveyed)
  claim is_true_to(fault, reordered, assumed, surveyed)

  prove every latest in readings {
    every measure: Measure {
      every trend: Trend {
        takes_the_greater(trend, readings, latest, measure, assumed.get(measure))
          == takes_the_greater(trend, reordered, latest, measure, assumed.get(measure))
      }
    }
  }
}

spec fn counts(reading: Reading, rows: Rows) -> Bool {
  every tamping in rows.tampings {
    tamping.fault != reading.fault or tamping.date <= reading.date
  }
}

spec fn readings_that_count(rows: Rows, number: Int) -> [Reading] {
  rows.readings.filter(reading => reading.fault == number and counts(reading, rows))
}

spec fn is_mentioned(rows: Rows, number: Int) -> Bool {
  any reading in rows.readings { reading.fault == number }
    or any tamping in rows.tampings { tamping.fault == number }
}

// Returns the steepest rate from an earlier reading to the latest, unless there's none that's as
// steep as `least`.
fn steepest_rate(readings: [Reading], latest: Reading, measure: Measure, least: Rate) -> Rate? {
  proved require least.days > 0
  claim if result is some(rate) {
    rate.days > 0 and not rate.is_below(least) and any reading in readings {
      rate.rise == rise_between(reading, latest, measure)
        and rate.days == days_apart(reading.date, latest.date)
    }
  }

  claim if result is none {
    every reading in readings {
      reading.date >= latest.date
        or rise_between(reading, latest, measure) * least.days
          < least.rise * days_apart(reading.date, latest.date)
    }
  }

  claim every reading in readings {
    rate = result else least
    reading.date >= latest.date
      or rise_between(reading, latest, measure) * rate.days
        <= rate.rise * days_apart(reading.date, latest.date)
  }

  var steepest: Rate? = none
  for reading in readings {
    if reading.date >= latest.date { continue }
    rate = Rate {
      rise: latest.sizes.get(measure).units - reading.sizes.get(measure).units,
      days: time.days_between(reading.date, latest.date),
    }

    if not rate.is_below(steepest else least) { steepest = rate }
  }

  steepest
}

fn trend_of(
  readings: [Reading],
  latest: Reading,
  measure: Measure,
  assumed: AssumedGrowth,
  surveyed: Day,
) -> Trend {
  claim if succeeds { starts_at(result, latest, measure, surveyed) }
  claim if succeeds {
    takes_the_greater(result, readings, latest, measure, assumed)
  }

  // Thousandths of a millimetre in a day are hundredths in ten.
  least = Rate { rise: assumed.units, days: 10 }
  shown = steepest_rate(readings, latest, measure, least)
  rate = shown else least
  if fastest_rate.is_below(rate) {
    fail Invalid { message: "F{latest.fault}'s {measure.name} grows by over 10 mm a day" }
  }

  parts_per_mm = 100 * rate.days
  age = time.days_between(latest.date, surveyed)
  at_survey = latest.sizes.get(measure).units * rate.days + rate.rise * age
  if at_survey > 100 * parts_per_mm {
    fail Invalid { message: "F{latest.fault}'s {measure.name} is over 100 mm by the survey" }
  }

  Trend {
    parts_per_mm: u32(parts_per_mm),
    at_survey: u32(at_survey),
    per_day: u16(rate.rise),
    is_assumed: shown is none,
  }
}

// `readings` are those of one fault that count.
fn fault_from(readings: [Reading], assumed: PerMeasure<AssumedGrowth>, surveyed: Day) -> Fault {
  claim if succeeds { is_true_to(result, readings, assumed, surveyed) }
  claim if succeeds {
    any reading in readings { reading.fault == result.number }
  }

  latest = readings.max_by(reading => reading.date) else panic("a fault has a reading")
  var start = latest.start, end = latest.end
  for reading in readings {
    start = min(start, reading.start)
    end = max(end, reading.end)
  }

  trends = PerMeasure<Trend>.by(measure => {
    trend_of(readings, latest, measure, assumed.get(measure), surveyed)
  })

  Fault {
    number: latest.fault,
    start,
    end,
    surveyed: surveyed.start_of_day(),
    forecast: :recorded(latest.date, trends),
  }
}

// Returns the date of each fault's latest tamping, by its number.
fn last_tampings(rows: Rows) -> Map<Int, Date> {
  claim every tamping in rows.tampings {
    result.get(tamping.fault) is some(date) and tamping.date <= date
  }

  claim every number, date in result {
    any tamping in rows.tampings { tamping.fault == number and tamping.date == date }
  }

  var dates = Map<Int, Date>()
  for tamping in rows.tampings {
    dates[tamping.fault] = max(tamping.date, dates.get(tamping.fault) else tamping.date)
  }

  dates
}

// The readings that count, by their fault's number.
type ByFault = Map<Int, List<Reading>>

fn counted_by_fault(rows: Rows) -> ByFault {
  claim every number: Int {
    result.has(number) == not readings_that_count(rows, number).is_empty()
  }

  claim every number, readings in result { identical(readings, readings_that_count(rows, number)) }

  tamped = last_tampings(rows)
  var by_fault = ByFault()
  for at, reading in rows.readings {
    invariant every number: Int {
      so_far = rows.readings[..at].filter(other => other.fault == number and counts(other, rows))
      if by_fault.get(number) is some(readings) {
        identical(readings, so_far) and not so_far.is_empty()
      } else {
        so_far.is_empty()
      }
    }

    if tamped.get(reading.fault) is some(date) and reading.date < date { continue }
    by_fault.get_or_insert(reading.fault, []).push(reading)
  }

  by_fault
}

// Takes them by number and date, so that not even a refusal depends on the order of the rows.
fn faults_from(
  by_fault: ByFault,
  assumed: PerMeasure<AssumedGrowth>,
  surveyed: Day,
) -> List<Fault> {
  proved require every number, readings in by_fault {
    every reading in readings { reading.fault == number }
  }

  claim if succeeds {
    every number: Int {
      result.count(fault => fault.number == number) == if by_fault.has(number) { 1 } else { 0 }
    }
  }

  claim if succeeds {
    every fault in result {
      by_fault.get(fault.number) is some(readings)
        and is_true_to(fault, readings, assumed, surveyed)
    }
  }

  numbers = by_fault.keys().sorted()
  var faults = List<Fault>()
  for at, number in numbers {
    invariant every other: Int {
      faults.count(fault => fault.number == other) == numbers[..at].count_of(other)
    }

    invariant every fault in faults {
      by_fault.get(fault.number) is some(readings)
        and is_true_to(fault, readings, assumed, surveyed)
    }

    readings = by_fault[number].sorted_by(reading => reading.date)
    fault = fault_from(readings, assumed, surveyed)
    proof true_in_any_order(fault, readings, by_fault[number], assumed, surveyed)
    faults.push(fault)
  }

  faults
}

fn finished_in(rows: Rows, by_fault: ByFault) -> List<Int> {
  claim every number: Int {
    is_tamped = any tamping in rows.tampings { tamping.fault == number }
    result.count_of(number) == if is_tamped and not by_fault.has(number) { 1 } else { 0 }
  }

  var finished = List<Int>()
  for number, _ in last_tampings(rows) {
    if not by_fault.has(number) { finished.push(number) }
  }

  finished.sorted()
}

fn along_the_line(faults: [Fault]) -> List<Fault> {
  claim if succeeds {
    is_permutation(result, faults) and are_along_the_line(result)
  }

  sorted = faults.sorted_by(fault => fault.start)
  for at in 1..sorted.size {
    if sorted[at].start < sorted[at - 1].end {
      fail Invalid { message: "F{sorted[at - 1].number} and F{sorted[at].number} overlap" }
    }
  }

  sorted
}

pub fn find_faults(rows: Rows, assumed: PerMeasure<AssumedGrowth>, surveyed: Day) -> Findings
    uses nothing {
  // Each number in the recording is either one fault or finished, and no other is made up.
  claim if succeeds {
    every number: Int {
      result.faults.count(fault => fault.number == number) + result.finished.count_of(number)
        == if is_mentioned(rows, number) { 1 } else { 0 }
    }
  }

  claim if succeeds {
    every number in result.finished { readings_that_count(rows, number).is_empty() }
  }

  claim if succeeds {
    every fault in result.faults {
      is_true_to(fault, readings_that_count(rows, fault.number), assumed, surveyed)
    }
  }

  claim if succeeds { are_along_the_line(result.faults) }

  by_fault = counted_by_fault(rows)
  faults = faults_from(by_fault, assumed, surveyed)
  Findings { faults: along_the_line(faults), finished: finished_in(rows, by_fault) }
}
