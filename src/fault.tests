import ./samples { sample_limits, survey_day }

fn fault_with(measures: Geometry, growth: Geometry) -> Fault {
  Fault {
    number: 1,
    start: 100,
    end: 150,
    surveyed: survey_day,
    forecast: :generated(measures, growth),
  }
}

test "each measure grows at its own rate" {
  fault = fault_with(
    Geometry { top: 1.0, alignment: 2.0, cant: 3.0, twist: 4.0 },
    Geometry { top: 0.5, alignment: 0.25, cant: 1.0, twist: 2.0 },
  )
  expect fault.measures_at(survey_day + 96h)
    == Geometry { top: 3.0, alignment: 3.0, cant: 7.0, twist: 12.0 }
}

test "any one measure can set the deadline, and reaching a limit is too late" {
  fast = each(Measure.all)
  fault = fault_with(sample_limits.mm - 5.0, Geometry.by(measure => if measure == fast {
    0.5
  } else {
    0.1
  }))

  expect fault.critical_measure(sample_limits) == fast
  expect fault.deadline(sample_limits) == survey_day + 240h
  expect fault.is_within(sample_limits, survey_day + 240h - 1s)
  expect not fault.is_within(sample_limits, survey_day + 240h)
}

test "the measure that's nearest its limit needn't be the first to reach it" {
  fault = fault_with(
    Geometry { top: 19.0, alignment: 1.0, cant: 1.0, twist: 2.0 },
    Geometry { top: 0.01, alignment: 0.01, cant: 0.01, twist: 1.0 },
  )
  expect fault.critical_measure(sample_limits) == :twist
}

test "a fault that's already over its limit has a deadline before the survey" {
  fault = fault_with(sample_limits.mm + 1.0, Geometry.by(_ => 0.5))
  expect fault.deadline(sample_limits) == survey_day - 48h
}

test "the slowest growth has a deadline, however far off, at either end of the calendar" {
  surveyed = Moment.from_seconds(each(-40_000_000_000, 40_000_000_000))
  (size, limit, days) = each((0.0, 1_000.0, 1_000_000), (100.0, 1e-300, -100_000))
  fault = Fault { ..fault_with(Geometry.by(_ => size), Geometry.by(_ => 0.001)), surveyed }
  expect fault.deadline(Limits(Geometry.by(_ => limit))) - surveyed
    == 24h * days + if size > 0.0 { 1s } else { 0s }
}

test "a fault is within its limits before its deadline, and never from then on" (
  sizes: [u8; 4],
  rates: [u8; 4],
  seconds: u32,
) {
  fault = fault_with(
    Geometry.by(measure => F64(sizes[Int(measure)]) / 10.0),
    Geometry.by(measure => (F64(rates[Int(measure)]) + 1.0) / 300.0),
  )
  deadline = fault.deadline(sample_limits)
  gap = Duration.from_seconds(seconds)
  expect fault.is_within(sample_limits, deadline - 1s - gap)
  expect not fault.is_within(sample_limits, deadline + gap)

  // The measure that's named is one that has reached its limit. Rounding can put off its second.
  critical = fault.critical_measure(sample_limits)
  expect fault.measures_at(deadline + 1s).get(critical) >= sample_limits.mm.get(critical)
}

fn recorded_with(trend: fn(Measure) -> Trend) -> Fault {
  forecast = Forecast.recorded(time.date(survey_day), PerMeasure<Trend>.by(trend))
  Fault { number: 1, start: 100, end: 101, surveyed: survey_day, forecast }
}

fn trend_of(at_survey: Int, per_day: Int, parts_per_mm: Int) -> Trend {
  Trend {
    parts_per_mm: u32(parts_per_mm),
    at_survey: u32(at_survey),
    per_day: u16(per_day),
    is_assumed: false,
  }
}

fn all_at(limit: F64) -> Limits { Limits(Geometry.by(_ => limit)) }

test "a recorded measure reaches a limit just when it equals it, whatever floats would say" (
  size: u16,
  rate: u8,
  days: u8,
) {
  (fast, per_day) = (each(Measure.all), Int(rate) + 1)
  fault = recorded_with(measure => {
    if measure == fast { trend_of(Int(size) + 1, per_day, 1_000) } else { trend_of(0, 1, 1_000) }
  })

  reached = all_at(F64(Int(size) + 1 + per_day * days) / 1_000.0)
  expect fault.deadline(reached) == survey_day + 24h * days
  expect fault.critical_measure(reached) == fast
}

test "a limit's last digit counts" {
  fault = recorded_with(_ => trend_of(1_000, 10, 100))
  expect fault.deadline(all_at(12.3)) == survey_day + 24h * 23
  expect fault.deadline(all_at(12.3000000000001)) == survey_day + 24h * 23 + 1s
  expect recorded_with(_ => trend_of(0, 10, 100)).deadline(all_at(1e-300)) == survey_day + 1s
}

test "of recorded measures that tie the first is named, but a fraction of a second is no tie" {
  // Cant and twist both take 30 days to reach 12.3 mm.
  (slow, cant) = (trend_of(0, 1, 1_000), trend_of(1_200, 1, 100))
  tied = PerMeasure { top: slow, alignment: slow, cant, twist: trend_of(1_020, 7, 100) }
  fault = recorded_with(measure => tied.get(measure))
  expect fault.critical_measure(all_at(12.3)) == :cant

  nearly = Limits(Geometry { ..all_at(12.3).mm, twist: 12.299999999 })
  expect fault.deadline(nearly) == survey_day + 24h * 30
    and fault.critical_measure(nearly) == :twist
}

test "the slowest recorded growth has a deadline, from the longest gap between readings" {
  (parts, per_day) = (10_000_000, 10_000)
  expect recorded_with(_ => trend_of(0, per_day, parts)).deadline(all_at(1_000.0))
    == survey_day + 24h * 1_000_000
  expect recorded_with(_ => trend_of(100 * parts, per_day, parts)).deadline(all_at(1.0))
    == survey_day - 24h * 99_000
}
