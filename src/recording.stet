// Turns a recording's rows into the faults to plan, by choosing the readings that count for each.
// src/trend.stet works out how their measures grow.
part proofs/order, proofs/worse

import time { Date }
import ./fault { Fault, are_along_the_line }
import ./geometry { ExactLimit, Limits, Measure, PerMeasure }
import ./job { AssumedGrowth, Day, Invalid }
import ./rows { Reading, Rows }
import ./trend {
  Trend, days_apart, follows, keeps_up, margin, rise_between, starts_at, takes_the_greater,
}

pub data Findings {
  faults: List<Fault>,       // in order of chainage
  finished: List<Int> = [],  // the numbers of those that were tamped and not read since, ascending
}

// Returns the date of each fault's latest tamping, by its number.
fn last_tampings(rows: Rows) -> Map<Int, Date> {
  claim every tamping in rows.tampings {
    result.get(tamping.fault) is some(date) and tamping.date <= date
  }

  claim every number, date in result {
    any tamping in rows.tampings { tamping.fault == number and tamping.date == date }
  }

  var dates = Map<Int, Date>()
  for tamping in rows.tampings {
    dates[tamping.fault] = max(tamping.date, dates.get(tamping.fault) else tamping.date)
  }

  dates
}

// A reading counts unless its fault was tamped on a later day.
spec fn counts(reading: Reading, rows: Rows) -> Bool {
  every tamping in rows.tampings {
    tamping.fault != reading.fault or tamping.date <= reading.date
  }
}

spec fn readings_that_count(rows: Rows, number: Int) -> [Reading] {
  rows.readings.filter(reading => reading.fault == number and counts(reading, rows))
}

// The readings that count, by their fault's number.
type ByFault = Map<Int, List<Reading>>

fn counted_by_fault(rows: Rows) -> ByFault {
  claim every number: Int {
    result.has(number) == not readings_that_count(rows, number).is_empty()
  }

  claim every number, readings in result { identical(readings, readings_that_count(rows, number)) }

  tamped = last_tampings(rows)
  var by_fault = ByFault()
  for at, reading in rows.readings {
    invariant every number: Int {
      so_far = rows.readings[..at].filter(other => other.fault == number and counts(other, rows))
      if by_fault.get(number) is some(readings) {
        identical(readings, so_far) and not so_far.is_empty()
      } else {
        so_far.is_empty()
      }
    }

    if tamped.get(reading.fault) is some(date) and reading.date < date { continue }
    by_fault.get_or_insert(reading.fault, []).push(reading)
  }

  by_fault
}

fn finished_in(rows: Rows, by_fault: ByFault) -> List<Int> {
  claim every number: Int {
    is_tamped = any tamping in rows.tampings { tamping.fault == number }
    result.count_of(number) == if is_tamped and not by_fault.has(number) { 1 } else { 0 }
  }

  var finished = List<Int>()
  for number, _ in last_tampings(rows) {
    if not by_fault.has(number) { finished.push(number) }
  }

  finished.sorted()
}

// Whether the fault covers all of these readings, and its forecast is the one that they give.
spec fn is_true_to(
  fault: Fault,
  readings: [Reading],
  assumed: PerMeasure<AssumedGrowth>,
  surveyed: Date,
) -> Bool {
  :recorded(last_read, trends) = fault.forecast else return false
  fault.surveyed == surveyed.start_of_day()
    and every reading in readings {
      reading.date <= last_read and fault.start <= reading.start and reading.end <= fault.end
    }
    and any latest in readings {
      latest.date == last_read and every measure: Measure {
        trend = trends.get(measure)
        starts_at(trend, latest, measure, surveyed)
          and takes_the_greater(trend, readings, latest, measure, assumed.get(measure))
      }
    }
}

// `readings` are those of one fault that count.
fn fault_from(readings: [Reading], assumed: PerMeasure<AssumedGrowth>, surveyed: Day) -> Fault {
  claim if succeeds { is_true_to(result, readings, assumed, surveyed) }
  claim if succeeds {
    any reading in readings { reading.fault == result.number }
  }

  latest = readings.max_by(reading => reading.date) else panic("a fault has a reading")
  var start = latest.start, end = latest.end
  for reading in readings {
    start = min(start, reading.start)
    end = max(end, reading.end)
  }

  trends = PerMeasure<Trend>.by(measure => {
    Trend.from_readings(readings, latest, measure, assumed.get(measure), surveyed)
  })

  Fault {
    number: latest.fault,
    start,
    end,
    surveyed: surveyed.start_of_day(),
    forecast: :recorded(latest.date, trends),
  }
}

// Takes them by number and date, so that not even a refusal depends on the order of the rows.
fn faults_from(
  by_fault: ByFault,
  assumed: PerMeasure<AssumedGrowth>,
  surveyed: Day,
) -> List<Fault> {
  proved require every number, readings in by_fault {
    every reading in readings { reading.fault == number }
  }

  claim if succeeds {
    every number: Int {
      result.count(fault => fault.number == number) == if by_fault.has(number) { 1 } else { 0 }
    }
  }

  claim if succeeds {
    every fault in result {
      by_fault.get(fault.number) is some(readings)
        and is_true_to(fault, readings, assumed, surveyed)
    }
  }

  numbers = by_fault.keys().sorted()
  var faults = List<Fault>()
  for at, number in numbers {
    invariant every other: Int {
      faults.count(fault => fault.number == other) == numbers[..at].count_of(other)
    }

    invariant every fault in faults {
      by_fault.get(fault.number) is some(readings)
        and is_true_to(fault, readings, assumed, surveyed)
    }

    readings = by_fault[number].sorted_by(reading => reading.date)
    fault = fault_from(readings, assumed, surveyed)
    proof true_in_any_order(fault, readings, by_fault[number], assumed, surveyed)
    faults.push(fault)
  }

  faults
}

fn along_the_line(faults: [Fault]) -> List<Fault> {
  claim if succeeds {
    is_permutation(result, faults) and are_along_the_line(result)
  }

  sorted = faults.sorted_by(fault => fault.start)
  for at in 1..sorted.size {
    if sorted[at].start < sorted[at - 1].end {
      fail Invalid { message: "F{sorted[at - 1].number} and F{sorted[at].number} overlap" }
    }
  }

  sorted
}

spec fn is_mentioned(rows: Rows, number: Int) -> Bool {
  any reading in rows.readings { reading.fault == number }
    or any tamping in rows.tampings { tamping.fault == number }
}

pub fn find_faults(rows: Rows, assumed: PerMeasure<AssumedGrowth>, surveyed: Day) -> Findings
    uses nothing {
  // Each number in the recording is either one fault or finished, and no other is made up.
  claim if succeeds {
    every number: Int {
      result.faults.count(fault => fault.number == number) + result.finished.count_of(number)
        == if is_mentioned(rows, number) { 1 } else { 0 }
    }
  }

  claim if succeeds {
    every number in result.finished { readings_that_count(rows, number).is_empty() }
  }

  claim if succeeds {
    every fault in result.faults {
      is_true_to(fault, readings_that_count(rows, fault.number), assumed, surveyed)
    }
  }

  claim if succeeds { are_along_the_line(result.faults) }

  by_fault = counted_by_fault(rows)
  faults = faults_from(by_fault, assumed, surveyed)
  Findings { faults: along_the_line(faults), finished: finished_in(rows, by_fault) }
}
