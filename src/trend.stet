// How a recorded measure grows. Readings are decimals and rates are fractions of them, so this is
// all in whole numbers, and nothing is rounded until it's shown.
import ./geometry { ExactLimit, Measure, PerMeasure }
import ./job { Hundredths, Thousandths }

const micros_per_day = 86_400_000_000
const limit_units_per_mm = 1_000_000_000_000_000

// A rate is some hundredths of a millimetre over some days, and a job's dates are under 402,000
// days apart. The types are narrow because the search copies faults, and slows if they're larger.
type PartsPerMillimetre = u32 where 1 <= it <= 40_200_000
type DailyParts = u16 where 1 <= it <= 10_000

// A part is whatever fraction of a millimetre makes both the size and the growth whole. The ranges
// are those of a generated fault: up to 100 mm, and from 0.001 to 10 mm a day.
pub data Trend {
  parts_per_mm: PartsPerMillimetre,
  at_survey: u32,
  per_day: DailyParts,
  is_assumed: Bool,
}
  where at_survey <= 100 * Int(parts_per_mm),
    parts_per_mm <= 1_000 * Int(per_day),
    per_day <= 10 * Int(parts_per_mm)

// `elapsed` is the time since the survey.
pub fn Trend.is_below(self, limit: ExactLimit, elapsed: Duration) -> Bool {
  // at_survey + per_day * days < limit * parts_per_mm, multiplied out so that nothing is rounded.
  claim result
    == ((@at_survey * 86_400_000_000 + @per_day * elapsed.micros()) * 1_000_000_000_000_000
      < limit.units * @parts_per_mm * 86_400_000_000)

  size = i128(@at_survey) * micros_per_day + i128(@per_day) * elapsed.micros()
  size * limit_units_per_mm < i128(limit.units) * @parts_per_mm * micros_per_day
}

pub fn are_below(
  trends: PerMeasure<Trend>,
  limits: PerMeasure<ExactLimit>,
  elapsed: Duration,
) -> Bool {
  Measure.all.all(measure => trends.get(measure).is_below(limits.get(measure), elapsed))
}

// Whether it reaches its limit before the other reaches its own, by however little.
fn Trend.is_sooner(self, limit: ExactLimit, other: Trend, other_limit: ExactLimit) -> Bool {
  @headroom(limit) * other.per_day < other.headroom(other_limit) * @per_day
}

fn Trend.headroom(self, limit: ExactLimit) -> i128 {
  i128(limit.units) * @parts_per_mm - i128(@at_survey) * limit_units_per_mm
}

pub fn first_to_reach(trends: PerMeasure<Trend>, limits: PerMeasure<ExactLimit>) -> Measure {
  var first = Measure.top
  for measure in Measure.all {
    if trends.get(measure).is_sooner(limits.get(measure), trends.get(first), limits.get(first)) {
      first = measure
    }
  }

  first
}

// In millimetres at the survey, rounded up.
pub fn Trend.size(self) -> Hundredths {
  Hundredths.units((100 * Int(@at_survey)).ceil_div(@parts_per_mm))
}

// In millimetres a day, rounded up.
pub fn Trend.growth(self) -> Thousandths {
  Thousandths.units((1_000 * Int(@per_day)).ceil_div(@parts_per_mm))
}

// This is rounded, so it's only for drawing.
pub fn Trend.size_after(self, days: F64) -> F64 {
  (F64(@at_survey) + F64(@per_day) * days) / F64(@parts_per_mm)
}
