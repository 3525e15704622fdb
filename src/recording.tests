import random
import ./geometry { Geometry, Limits }
import ./job { Hundredths }
import ./rows { Tamping }
import ./samples { sample_limits, survey_day }

const assumed = PerMeasure<AssumedGrowth> { top: 0.06, alignment: 0.045, cant: 0.04, twist: 0.035 }

// The survey is on 2027-01-04.
fn found(lines: [Str]) -> Findings {
  source = "fault,date,from_m,to_m,top,alignment,cant,twist\n{lines.join("\n")}\n"
  find_faults(rows.parse(source, 12_000, time.date(survey_day)), assumed, time.date(survey_day))
}

fn refusal(lines: [Str]) -> Text {
  _ = found(lines) catch e { return e.message }
  "accepted"
}

fn stretches(findings: Findings) -> List<(Int, Int, Int)> {
  findings.faults.map(fault => (fault.number, Int(fault.start), Int(fault.end)))
}

fn trend_in(fault: Fault, measure: Measure) -> Trend {
  :recorded(_, trends) = fault.forecast else panic("it's recorded")
  trends.get(measure)
}

test "readings count from the day of the latest tamping, and a fault with none is finished" {
  findings = found([
    "1,2026-10-03,tamped,,,,,",
    "1,2026-06-06,tamped,,,,,",
    "1,2026-10-02,4000,4400,19,3,3,3",
    "1,2026-10-03,4100,4200,6,4,4,4",
    "1,2027-01-01,4110,4210,8,4,4,4",
    "20,2026-12-12,tamped,,,,,",
    "6,2026-07-04,4150,4350,15,9,9,9",
    "6,2026-07-05,tamped,,,,,",
  ])
  expect stretches(findings) == [(1, 4_100, 4_210)] and findings.finished == [6, 20]
}

test "growth that just equals the assumed growth is kept, and anything less is assumed" {
  fault = found(["1,2026-09-26,0,1,5,5,5,5", "1,2027-01-04,0,1,11,9.49,5,4"]).faults[0]
  expect Measure.all.map(measure => trend_in(fault, measure).is_assumed)
    == [false, true, true, true]
}

test "faults may touch, but not overlap, even by way of an earlier reading" {
  (long, short) = ("70,2026-12-05,5000,5100,1,1,1,1", "12,2026-12-05,5100,5101,1,1,1,1")
  expect stretches(found([short, long])) == [(70, 5_000, 5_100), (12, 5_100, 5_101)]
  expect refusal([short, long, "70,2026-01-01,5100,5101,1,1,1,1"]) == "F70 and F12 overlap"
  expect refusal([long, "9,2026-12-05,5000,5001,1,1,1,1"]) == "F9 and F70 overlap"
}

test "a measure may grow by 10 mm a day and be 100 mm at the survey, but no more" {
  first = "7,2027-01-01,0,1,1,1,70,1"
  expect refusal([first, "7,2027-01-03,0,1,1,1,90,1"]) == "accepted"
  expect refusal([first, "7,2027-01-03,0,1,1,21.01,70,1"])
    == "F7's alignment grows by over 10 mm a day"
  expect refusal(["7,2027-01-03,0,1,99.94,1,1,99.96"]) == "accepted"
  expect refusal(["7,2027-01-03,0,1,99.94,1,1,99.97"]) == "F7's twist is over 100 mm by the survey"
  expect refusal([first, "7,2027-01-02,0,1,99,99,99,99", "7,2027-01-03,tamped,,,,,"]) == "accepted"
}

test "readings may be as far apart as the calendar allows" {
  (first, last) =
    (Date.of(1900, 1, 1) else panic("a date"), Date.of(2999, 12, 31) else panic("a date"))
  readings = [(first, 0), (last, 100)].map(((date, size)) => Reading {
    fault: 1,
    date,
    start: 0,
    end: 1,
    sizes: PerMeasure<rows.Millimetres>.by(_ => Hundredths(size)),
  })

  expect trend_in(find_faults(Rows { readings }, assumed, last).faults[0], :top).is_assumed
  expect find_faults(Rows { readings: readings[..1] }, assumed, last) fails Invalid { .. }
}

// Up to eight faults, numbered in no order along the line, whose rows often share a date.
fn drawn_rows(edit rng: random.Rng) -> Rows {
  var drawn = Rows {}
  for site in 0..rng.below(9) {
    fault = 1 + site * 5 % 8
    for step in 0..6 {
      date = time.date(survey_day - 24h * (17 * step + step * step))
      if rng.below(8) == 0 { drawn.tampings.push(Tamping { fault, date }) }
      if rng.below(2) == 0 { continue }
      start = 1_000 * site + rng.below(500)
      spread = [8, 600][rng.below(2)]
      sizes = PerMeasure<rows.Millimetres>.by(_ => Hundredths.units(500 + rng.below(spread)))
      drawn.readings.push(Reading { fault, date, start, end: start + 1 + rng.below(500), sizes })
    }
  }

  rng.shuffle(edit drawn.readings)
  rng.shuffle(edit drawn.tampings)
  drawn
}

// The owner's words, in floats. Returns the millimetres at the survey, and in a day.
fn model_trend(by_date: [Reading], measure: Measure) -> (F64, F64) {
  latest = by_date[by_date.size - 1]
  size = F64(latest.sizes.get(measure))
  rates = by_date[..by_date.size - 1].map(earlier => {
    (size - F64(earlier.sizes.get(measure))) / F64(time.days_between(earlier.date, latest.date))
  })

  steepest = rates.max_by(rate => rate) else 0.0
  growth = max(steepest, F64(assumed.get(measure)))
  (size + growth * F64(time.days_between(latest.date, time.date(survey_day))), growth)
}

test "the faults are those that the owner's rules give" (seed: u64) {
  var rng = random.new(seed)
  drawn = drawn_rows(edit rng)
  findings = find_faults(drawn, assumed, time.date(survey_day))
  for number in 1..=8 {
    tampings = drawn.tampings.filter(tamping => tamping.fault == number)
    counted = drawn.readings.filter(reading => {
      reading.fault == number and not tampings.any(tamping => reading.date < tamping.date)
    })

    faults = findings.faults.filter(fault => fault.number == number)
    expect findings.finished.count(other => other == number)
      == Int(counted.is_empty() and not tampings.is_empty())
    expect faults.size == Int(not counted.is_empty())
    for fault in faults {
      expect fault.start == counted.map(reading => reading.start).min()
      expect fault.end == counted.map(reading => reading.end).max()
      for measure in Measure.all {
        (size, growth) = model_trend(counted.sorted_by(reading => reading.date), measure)
        later = fault.measures_at(survey_day + 24h * 100).get(measure)
        expect (fault.measures_at(survey_day).get(measure) - size).abs() < 1e-9
        expect (later - size - 100.0 * growth).abs() < 1e-9
      }
    }
  }
}

fn deadline_of(readings: [Reading]) -> Moment {
  findings = find_faults(Rows { readings }, assumed, time.date(survey_day))
  findings.faults[0].deadline(sample_limits)
}

test "a worse latest reading of a measure that's under its limit is never due later" (seed: u64) {
  var rng = random.new(seed)
  drawn = drawn_rows(edit rng)
  for number in 1..=8 {
    var readings = drawn.readings.filter(reading => reading.fault == number)
    last = readings.find_max_by(reading => reading.date) else continue
    (due, sizes) = (deadline_of(readings), readings[last].sizes)
    for worse in Measure.all {
      // A drawn reading is under every limit. The worse one needn't be.
      rise = Hundredths.units(1 + rng.below([10, 1_500][rng.below(2)]))
      readings[last].sizes = PerMeasure<rows.Millimetres>.by(measure => {
        if measure == worse { sizes.get(measure) + rise } else { sizes.get(measure) }
      })

      expect deadline_of(readings) <= due
    }
  }
}

test "the order of the rows changes nothing" (seed: u64) {
  var rng = random.new(seed)
  var drawn = drawn_rows(edit rng)
  findings = find_faults(drawn, assumed, time.date(survey_day))
  rng.shuffle(edit drawn.readings)
  rng.shuffle(edit drawn.tampings)
  expect find_faults(drawn, assumed, time.date(survey_day)) == findings
}

test "a steady rate that several readings give is held the same in any order of the rows" {
  var lines: List<Str> = [
    "1,2026-12-15,0,1,1,1,1,1", "1,2026-12-25,0,1,2,2,2,2", "1,2027-01-04,0,1,3,3,3,3",
  ]
  expect found(lines) == found(lines.reversed())
}
