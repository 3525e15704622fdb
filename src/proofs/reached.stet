// A lemma about a measure whose latest reading has already reached its limit.
part of trend

// How far the reading is under the limit, in the limit's units. A reading has 2 places and a limit
// has 15, so each of the reading's units is 10^13 of the limit's.
pub spec fn margin(reading: Reading, measure: Measure, limit: ExactLimit) -> Int {
  limit.units - reading.sizes.get(measure).units * 10_000_000_000_000
}

// Once a measure has been read at its limit, no later time is taken to be soon enough.
pub proof fn never_below_reading(
  trend: Trend,
  latest: Reading,
  measure: Measure,
  surveyed: Day,
  limit: ExactLimit,
  moment: Moment,
) {
  require starts_at(trend, latest, measure, surveyed), moment >= latest.date.start_of_day()
  require margin(latest, measure, limit) <= 0
  claim not trend.is_below(limit, moment - surveyed.start_of_day())
}
