const limits = Geometry { top: 20.0, alignment: 16.0, cant: 14.0, twist: 12.0 }
const survey = Moment.from_seconds(1_799_020_800)

fn fault_with(measures: Geometry, growth: Geometry) -> Fault {
  Fault { number: 1, start: 100, end: 150, surveyed: survey, measures, growth }
}

test "each measure grows at its own rate" {
  fault = fault_with(
    Geometry { top: 1.0, alignment: 2.0, cant: 3.0, twist: 4.0 },
    Geometry { top: 0.5, alignment: 0.25, cant: 1.0, twist: 2.0 },
  )
  expect fault.measures_at(survey + 96h)
    == Geometry { top: 3.0, alignment: 3.0, cant: 7.0, twist: 12.0 }
}

test "any one measure can set the deadline, and reaching a limit is too late" {
  fast = each(Measure.all)
  fault = fault_with(limits - 5.0, Geometry.by(measure => if measure == fast { 0.5 } else { 0.1 }))
  expect fault.critical_measure(limits) == fast
  expect fault.deadline(limits) == survey + 240h
  expect fault.is_within(limits, survey + 240h - 1s)
  expect not fault.is_within(limits, survey + 240h)
}

test "the measure that's nearest its limit needn't be the first to reach it" {
  fault = fault_with(
    Geometry { top: 19.0, alignment: 1.0, cant: 1.0, twist: 2.0 },
    Geometry { top: 0.01, alignment: 0.01, cant: 0.01, twist: 1.0 },
  )
  expect fault.critical_measure(limits) == :twist
}

test "a fault that's already over its limit has a deadline before the survey" {
  fault = fault_with(limits + 1.0, Geometry.by(_ => 0.5))
  expect fault.deadline(limits) == survey - 48h
}

test "the slowest growth has a deadline, however far off, at either end of the calendar" {
  surveyed = Moment.from_seconds(each(-40_000_000_000, 40_000_000_000))
  (size, limit, days) = each((0.0, 1_000.0, 1_000_000), (100.0, 1e-300, -100_000))
  fault = Fault { ..fault_with(Geometry.by(_ => size), Geometry.by(_ => 0.001)), surveyed }
  expect fault.deadline(Geometry.by(_ => limit)) - surveyed
    == 24h * days + if size > 0.0 { 1s } else { 0s }
}

test "a fault is within its limits before its deadline, and never from then on" (
  sizes: [u8; 4],
  rates: [u8; 4],
  seconds: u32,
) {
  fault = fault_with(
    Geometry.by(measure => F64(sizes[Int(measure)]) / 10.0),
    Geometry.by(measure => (F64(rates[Int(measure)]) + 1.0) / 300.0),
  )
  deadline = fault.deadline(limits)
  gap = Duration.from_seconds(seconds)
  expect fault.is_within(limits, deadline - 1s - gap)
  expect not fault.is_within(limits, deadline + gap)

  // The measure that's named is one that has reached its limit. Rounding can put off its second.
  named = fault.critical_measure(limits)
  expect fault.measures_at(deadline + 1s).get(named) >= limits.get(named)
}
