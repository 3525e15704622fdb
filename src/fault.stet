// A fault is a stretch of track whose geometry gets steadily worse until it's tamped.
part proofs/apart

import time { Date }
import ./geometry { Geometry, Limits, Measure, PerMeasure }
import ./trend { Trend, are_below, first_to_reach }

// 10,000 km is longer than any railway line.
pub type Chainage = Int where 0 <= it <= 10_000_000

// These ranges keep every deadline well inside what a Moment can hold. Above all, every measure
// grows, or it would have no deadline.
pub type SurveyTime = Moment
  where it.seconds().abs() <= 40_000_000_000,  // about the years 700 to 3200
    it.micros() % 1_000_000 == 0

type SurveySizes = Geometry where it.is_between(0.0, 100.0)
type DailyGrowth = Geometry where it.is_between(0.001, 10.0)

const seconds_per_day = 86_400.0

// No deadline is this far from the survey, in seconds.
const earliest_deadline = -110_000 * 86_400
const latest_deadline = 1_100_000 * 86_400

pub type Forecast =
  | generated(measures: SurveySizes, growth: DailyGrowth)  // at the survey, and in a day
  | recorded(last_read: Date, trends: PerMeasure<Trend>)

pub data Fault {
  number: Int,
  start: Chainage,
  end: Chainage,
  surveyed: SurveyTime,
  forecast: Forecast,
} where start < end

pub fn Fault.length(self) -> Int { @end - @start }

fn Fault.days_until(self, moment: Moment) -> F64 {
  (moment - @surveyed).float_seconds() / seconds_per_day
}

pub fn Fault.measures_at(self, moment: Moment) -> Geometry {
  days = @days_until(moment)
  match @forecast {
    :generated(measures, growth) => measures + growth * days
    :recorded(_, trends) => Geometry.by(measure => trends.get(measure).size_after(days))
  }
}

pub fn Fault.is_within(self, limits: Limits, moment: Moment) -> Bool {
  // Each measure grows at its own rate, and is judged by its own limit.
  spec days = (moment - @surveyed).float_seconds() / 86_400.0
  claim result == every measure: Measure {
    match @forecast {
      :generated(measures, growth) =>
        measures.get(measure) + growth.get(measure) * days < limits.mm.get(measure)
      :recorded(_, trends) =>
        trends.get(measure).is_below(limits.exact.get(measure), moment - @surveyed)
    }
  }

  match @forecast {
    :generated(measures, growth) => (measures + growth * @days_until(moment)).is_below(limits.mm)
    :recorded(_, trends) => are_below(trends, limits.exact, moment - @surveyed)
  }
}

// A fault never gets better by itself.
pub proof fn only_worsens(fault: Fault, limits: Limits, earlier: Moment, later: Moment) {
  require earlier <= later
  claim if fault.is_within(limits, later) { fault.is_within(limits, earlier) }

  if fault.forecast is :generated(measures, growth) {
    spec sooner = (earlier - fault.surveyed).float_seconds() / 86_400.0
    spec days = (later - fault.surveyed).float_seconds() / 86_400.0
    grows(measures.top, growth.top, sooner, days)
    grows(measures.alignment, growth.alignment, sooner, days)
    grows(measures.cant, growth.cant, sooner, days)
    grows(measures.twist, growth.twist, sooner, days)
  }
}

// Rounding may hide a measure's growth, but never reverses it.
proof fn grows(measure: F64, growth: F64, sooner: F64, days: F64) {
  require 0.0 <= measure <= 100.0, 0.001 <= growth <= 10.0, -1e8 <= sooner <= days <= 1e8
  claim measure + growth * sooner <= measure + growth * days
}

// Returns the measure that reaches its limit first, or the first of those that tie.
pub fn Fault.critical_measure(self, limits: Limits) -> Measure {
  match @forecast {
    :generated(measures, growth) => ((limits.mm - measures) / growth).smallest()
    :recorded(_, trends) => first_to_reach(trends, limits.exact)
  }
}

// Returns the first second at which a measure has reached its limit. That's before the survey if
// the survey found the fault already over it.
pub fn Fault.deadline(self, limits: Limits) -> Moment {
  claim never panics
  claim terminates
  claim earliest_deadline <= (result - @surveyed).seconds() <= latest_deadline
  claim (result - @surveyed).micros() % 1_000_000 == 0
  claim not @is_within(limits, result) and @is_within(limits, result - 1s)
  claim every moment: Moment {
    if moment >= result { not @is_within(limits, moment) }
  } by {
    only_worsens(self, limits, result, moment)
  }

  claim every moment: Moment {
    if moment <= result - 1s { @is_within(limits, moment) }
  } by {
    only_worsens(self, limits, moment, result - 1s)
  }

  // Dividing by the growth would round, so this bisects, and the measures settle the exact second.
  var within = earliest_deadline, over = latest_deadline
  while over - within > 1 {
    invariant earliest_deadline <= within < over <= latest_deadline
    invariant @is_within(limits, @after(within)) and not @is_within(limits, @after(over))

    middle = (within + over).floor_div(2)
    if @is_within(limits, @after(middle)) { within = middle } else { over = middle }
  }

  @after(over)
}

fn Fault.after(self, seconds: Int) -> Moment { @surveyed + Duration.from_seconds(seconds) }

// Of two faults with one deadline, the first on the line is the more urgent.
pub spec fn Fault.is_less_urgent(self, other: Fault, limits: Limits) -> Bool {
  @deadline(limits) > other.deadline(limits)
    or @deadline(limits) == other.deadline(limits) and @start > other.start
}

pub fn most_urgent_first(faults: [Fault], limits: Limits) -> List<Fault> {
  claim is_permutation(result, faults)
  claim are_by_urgency(result, limits)

  faults.sorted_by(fault => (fault.deadline(limits), fault.start))
}

pub spec fn are_by_urgency(faults: [Fault], limits: Limits) -> Bool {
  every later in 0..faults.size {
    every at in 0..later { not faults[at].is_less_urgent(faults[later], limits) }
  }
}

// Whether each fault ends before the next begins, or where it begins.
pub spec fn are_along_the_line(faults: [Fault]) -> Bool {
  every later in 0..faults.size {
    every at in 0..later { faults[at].end <= faults[later].start }
  }
}

// Whether no two of the faults overlap, whatever order they're in.
pub spec fn are_apart(faults: [Fault]) -> Bool {
  every later in 0..faults.size {
    every at in 0..later {
      faults[at].end <= faults[later].start or faults[later].end <= faults[at].start
    }
  }
}
