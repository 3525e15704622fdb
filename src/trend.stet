// How a recorded measure grows, and how that's worked out from its readings. Readings are decimals
// and rates are fractions of them, so this is all in whole numbers, and nothing is rounded until
// it's shown.
part proofs/reached

import time { Date }
import ./geometry { ExactLimit, Measure, PerMeasure }
import ./job { AssumedGrowth, Day, Hundredths, Invalid, Thousandths }
import ./rows { Reading }

const micros_per_day = 86_400_000_000
const limit_units_per_mm = 1_000_000_000_000_000  // A limit has 15 places.

// A rate is some hundredths of a millimetre over some days, and a job's dates are under 402,000
// days apart. The types are narrow because the search copies faults, and slows if they're larger.
type PartsPerMillimetre = u32 where 1 <= it <= 40_200_000
type DailyParts = u16 where 1 <= it <= 10_000

// A part is whatever fraction of a millimetre makes both the size and the growth whole. The ranges
// are those of a generated fault: up to 100 mm, and from 0.001 to 10 mm a day.
pub data Trend {
  parts_per_mm: PartsPerMillimetre,
  at_survey: u32,
  per_day: DailyParts,
  is_assumed: Bool,
}
  where at_survey <= 100 * Int(parts_per_mm),
    parts_per_mm <= 1_000 * Int(per_day),
    per_day <= 10 * Int(parts_per_mm)

// `elapsed` is the time since the survey.
pub fn Trend.is_below(self, limit: ExactLimit, elapsed: Duration) -> Bool {
  // at_survey + per_day * days < limit * parts_per_mm, multiplied out so that nothing is rounded.
  claim result
    == ((@at_survey * 86_400_000_000 + @per_day * elapsed.micros()) * 1_000_000_000_000_000
      < limit.units * @parts_per_mm * 86_400_000_000)

  size = i128(@at_survey) * micros_per_day + i128(@per_day) * elapsed.micros()
  size * limit_units_per_mm < i128(limit.units) * @parts_per_mm * micros_per_day
}

pub fn are_below(
  trends: PerMeasure<Trend>,
  limits: PerMeasure<ExactLimit>,
  elapsed: Duration,
) -> Bool {
  Measure.all.all(measure => trends.get(measure).is_below(limits.get(measure), elapsed))
}

// Whether it reaches its limit before the other reaches its own, by however little.
fn Trend.is_sooner(self, limit: ExactLimit, other: Trend, other_limit: ExactLimit) -> Bool {
  @headroom(limit) * other.per_day < other.headroom(other_limit) * @per_day
}

fn Trend.headroom(self, limit: ExactLimit) -> i128 {
  i128(limit.units) * @parts_per_mm - i128(@at_survey) * limit_units_per_mm
}

pub fn first_to_reach(trends: PerMeasure<Trend>, limits: PerMeasure<ExactLimit>) -> Measure {
  var first = Measure.top
  for measure in Measure.all {
    if trends.get(measure).is_sooner(limits.get(measure), trends.get(first), limits.get(first)) {
      first = measure
    }
  }

  first
}

// In millimetres at the survey, rounded up.
pub fn Trend.size(self) -> Hundredths {
  Hundredths.units((100 * Int(@at_survey)).ceil_div(@parts_per_mm))
}

// In millimetres a day, rounded up.
pub fn Trend.growth(self) -> Thousandths {
  Thousandths.units((1_000 * Int(@per_day)).ceil_div(@parts_per_mm))
}

// This is rounded, so it's only for drawing.
pub fn Trend.size_after(self, days: F64) -> F64 {
  (F64(@at_survey) + F64(@per_day) * days) / F64(@parts_per_mm)
}

// Growth of `rise` hundredths of a millimetre in that many days.
data Rate { rise: Int, days: Int }

const fastest_rate = Rate { rise: 1_000, days: 1 }

fn Rate.is_below(self, other: Rate) -> Bool { @rise * other.days < other.rise * @days }

pub spec fn rise_between(earlier: Reading, latest: Reading, measure: Measure) -> Int {
  latest.sizes.get(measure).units - earlier.sizes.get(measure).units
}

pub spec fn days_apart(earlier: Date, later: Date) -> Int {
  later.day_number() - earlier.day_number()
}

// Returns the steepest rate from an earlier reading to the latest, unless there's none that's as
// steep as `least`.
fn steepest_rate(readings: [Reading], latest: Reading, measure: Measure, least: Rate) -> Rate? {
  proved require least.days > 0
  claim if result is some(rate) {
    rate.days > 0 and not rate.is_below(least) and any reading in readings {
      rate.rise == rise_between(reading, latest, measure)
        and rate.days == days_apart(reading.date, latest.date)
    }
  }

  claim if result is none {
    every reading in readings {
      reading.date >= latest.date
        or rise_between(reading, latest, measure) * least.days
          < least.rise * days_apart(reading.date, latest.date)
    }
  }

  claim every reading in readings {
    rate = result else least
    reading.date >= latest.date
      or rise_between(reading, latest, measure) * rate.days
        <= rate.rise * days_apart(reading.date, latest.date)
  }

  var steepest: Rate? = none
  for reading in readings {
    if reading.date >= latest.date { continue }
    rate = Rate {
      rise: latest.sizes.get(measure).units - reading.sizes.get(measure).units,
      days: time.days_between(reading.date, latest.date),
    }

    if not rate.is_below(steepest else least) { steepest = rate }
  }

  steepest
}

// Whether the trend passes through the latest reading. It only ever rises from there.
pub spec fn starts_at(trend: Trend, latest: Reading, measure: Measure, surveyed: Date) -> Bool {
  100 * (trend.at_survey - trend.per_day * days_apart(latest.date, surveyed))
    == latest.sizes.get(measure).units * trend.parts_per_mm
}

// Whether the trend is at least as steep as the growth from an earlier reading to the latest.
pub spec fn keeps_up(trend: Trend, earlier: Reading, latest: Reading, measure: Measure) -> Bool {
  earlier.date >= latest.date
    or rise_between(earlier, latest, measure) * trend.parts_per_mm
      <= 100 * trend.per_day * days_apart(earlier.date, latest.date)
}

// Whether the trend is just as steep as the growth from an earlier reading to the latest.
pub spec fn follows(trend: Trend, earlier: Reading, latest: Reading, measure: Measure) -> Bool {
  earlier.date < latest.date
    and rise_between(earlier, latest, measure) * trend.parts_per_mm
      == 100 * trend.per_day * days_apart(earlier.date, latest.date)
}

// Whether the trend grows at the greater of the assumed growth and the steepest rate from an
// earlier reading to the latest. It's marked as assumed only if no such rate is as steep.
pub spec fn takes_the_greater(
  trend: Trend,
  readings: [Reading],
  latest: Reading,
  measure: Measure,
  assumed: AssumedGrowth,
) -> Bool {
  assumed.units * trend.parts_per_mm <= 1_000 * trend.per_day
    and every earlier in readings { keeps_up(trend, earlier, latest, measure) }
    and trend.is_assumed != any earlier in readings { follows(trend, earlier, latest, measure) }
    and (not trend.is_assumed or assumed.units * trend.parts_per_mm == 1_000 * trend.per_day)
}

// `readings` are those of one fault that count. Fails if the measure grows too fast, or too large.
pub fn Trend.from_readings(
  readings: [Reading],
  latest: Reading,
  measure: Measure,
  assumed: AssumedGrowth,
  surveyed: Day,
) -> Trend {
  claim if succeeds { starts_at(result, latest, measure, surveyed) }
  claim if succeeds {
    takes_the_greater(result, readings, latest, measure, assumed)
  }

  // Thousandths of a millimetre in a day are hundredths in ten.
  least = Rate { rise: assumed.units, days: 10 }
  shown = steepest_rate(readings, latest, measure, least)
  rate = shown else least
  if fastest_rate.is_below(rate) {
    fail Invalid { message: "F{latest.fault}'s {measure.name} grows by over 10 mm a day" }
  }

  parts_per_mm = 100 * rate.days
  age = time.days_between(latest.date, surveyed)
  at_survey = latest.sizes.get(measure).units * rate.days + rate.rise * age
  if at_survey > 100 * parts_per_mm {
    fail Invalid { message: "F{latest.fault}'s {measure.name} is over 100 mm by the survey" }
  }

  Trend {
    parts_per_mm: u32(parts_per_mm),
    at_survey: u32(at_survey),
    per_day: u16(rate.rise),
    is_assumed: shown is none,
  }
}
