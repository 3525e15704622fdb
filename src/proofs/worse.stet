// Lemmas that compare a fault's forecast with the one that a worse latest reading gives.
part of recording

// Whether the readings differ only in the sizes of the latest, which is the one at `last`.
spec fn differ_in_latest(readings: [Reading], others: [Reading], last: Int) -> Bool {
  0 <= last < readings.size
    and others.size == readings.size
    and others[last].date == readings[last].date
    and every at, reading in readings {
      at == last or reading.date < readings[last].date and others[at] == reading
    }
}

spec fn is_no_steeper(trend: Trend, other: Trend) -> Bool {
  trend.per_day * other.parts_per_mm <= other.per_day * trend.parts_per_mm
}

// If a / b <= c / d and c / d <= e / f, then a / b <= e / f.
proof fn fractions_in_order(a: Int, b: Int, c: Int, d: Int, e: Int, f: Int) {
  require b > 0, d > 0, f > 0
  claim if a * d <= c * b and c * f <= e * d { a * f <= e * b }
}

proof fn worse_is_no_slower(
  trend: Trend,
  readings: [Reading],
  worse: Trend,
  worse_readings: [Reading],
  last: Size,
  measure: Measure,
  assumed: AssumedGrowth,
) {
  require differ_in_latest(readings, worse_readings, last)
  require takes_the_greater(trend, readings, readings[last], measure, assumed)
  require takes_the_greater(worse, worse_readings, worse_readings[last], measure, assumed)
  require rise_between(readings[last], worse_readings[last], measure) >= 0
  claim is_no_steeper(trend, worse)

  prove every at, earlier in readings {
    if follows(trend, earlier, readings[last], measure) { is_no_steeper(trend, worse) }
  } by {
    prove keeps_up(worse, worse_readings[at], worse_readings[last], measure)
    fractions_in_order(
      trend.per_day,
      trend.parts_per_mm,
      rise_between(earlier, readings[last], measure),
      100 * days_apart(earlier.date, readings[last].date),
      worse.per_day,
      worse.parts_per_mm,
    )
  }
}

// Whether the trend has used up less than the margin, so many microseconds after its reading.
spec fn is_inside(trend: Trend, margin: Int, micros: Int) -> Bool {
  trend.per_day * micros * 1_000_000_000_000_000 < margin * trend.parts_per_mm * 86_400_000_000
}

proof fn worse_is_no_lower(
  trend: Trend,
  latest: Reading,
  worse: Trend,
  worse_latest: Reading,
  measure: Measure,
  surveyed: Day,
  limit: ExactLimit,
  elapsed: Duration,
) {
  require starts_at(trend, latest, measure, surveyed),
    starts_at(worse, worse_latest, measure, surveyed)
  require latest.date == worse_latest.date, is_no_steeper(trend, worse)
  require rise_between(latest, worse_latest, measure) >= 0
  require margin(latest, measure, limit) > 0
    or rise_between(latest, worse_latest, measure) == 0 and is_no_steeper(worse, trend)
  claim if worse.is_below(limit, elapsed) { trend.is_below(limit, elapsed) }

  spec micros = elapsed.micros() + 86_400_000_000 * days_apart(latest.date, surveyed)
  spec before = margin(latest, measure, limit)
  prove trend.is_below(limit, elapsed) == is_inside(trend, before, micros)
}

// While a measure is under its limit, a worse latest reading of it never puts the deadline later.
pub proof fn worse_is_never_later(
  fault: Fault,
  readings: [Reading],
  worse: Fault,
  worse_readings: [Reading],
  last: Size,
  assumed: PerMeasure<AssumedGrowth>,
  surveyed: Day,
  limits: Limits,
) {
  require is_true_to(fault, readings, assumed, surveyed)
  require is_true_to(worse, worse_readings, assumed, surveyed)
  require differ_in_latest(readings, worse_readings, last)
  require every measure: Measure {
    rise = rise_between(readings[last], worse_readings[last], measure)
    rise == 0 or rise > 0 and margin(readings[last], measure, limits.exact.get(measure)) > 0
  }

  claim worse.deadline(limits) <= fault.deadline(limits)

  :recorded(_, trends) = fault.forecast else return
  :recorded(_, worse_trends) = worse.forecast else return
  (latest, worse_latest) = (readings[last], worse_readings[last])
  elapsed = fault.deadline(limits) - fault.surveyed
  prove every measure: Measure {
    limit = limits.exact.get(measure)
    if worse_trends.get(measure).is_below(limit, elapsed) {
      trends.get(measure).is_below(limit, elapsed)
    }
  } by {
    (trend, other, growth) = (trends.get(measure), worse_trends.get(measure), assumed.get(measure))
    worse_is_no_slower(trend, readings, other, worse_readings, last, measure, growth)
    if rise_between(latest, worse_latest, measure) == 0 {
      worse_is_no_slower(other, worse_readings, trend, readings, last, measure, growth)
    }

    worse_is_no_lower(
      trend,
      latest,
      other,
      worse_latest,
      measure,
      surveyed,
      limits.exact.get(measure),
      elapsed,
    )
  }

  prove not worse.is_within(limits, fault.deadline(limits))
}
