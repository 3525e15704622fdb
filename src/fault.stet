// A fault is a stretch of track whose geometry gets steadily worse until it's tamped.
import ./geometry { Geometry, Measure }

// 10,000 km is longer than any railway line.
pub type Chainage = Int where 0 <= it <= 10_000_000

const seconds_per_day = 86_400.0

pub data Fault {
  number: Int,
  start: Chainage,
  end: Chainage,
  surveyed: Moment,
  measures: Geometry,  // in millimetres, at the survey
  growth: Geometry,    // in millimetres a day
} where start < end

pub fn Fault.length(self) -> Int { @end - @start }

pub fn Fault.measures_at(self, moment: Moment) -> Geometry {
  @measures + @growth * ((moment - @surveyed).float_seconds() / seconds_per_day)
}

pub fn Fault.is_within(self, limits: Geometry, moment: Moment) -> Bool {
  // Each measure grows at its own rate, and is judged by its own limit.
  spec days = (moment - @surveyed).float_seconds() / 86_400.0
  claim result == every measure: Measure {
    @measures.get(measure) + @growth.get(measure) * days < limits.get(measure)
  }

  @measures_at(moment).is_below(limits)
}

fn Fault.days_left(self, limits: Geometry) -> Geometry { (limits - @measures) / @growth }

// Returns the measure that reaches its limit first.
pub fn Fault.critical_measure(self, limits: Geometry) -> Measure { @days_left(limits).smallest() }

// Returns the first second at which a measure has reached its limit. That's before the survey if
// the survey found the fault already over it.
pub fn Fault.deadline(self, limits: Geometry) -> Moment {
  claim not @is_within(limits, result) and @is_within(limits, result - 1s)

  days = @days_left(limits).get(@critical_measure(limits))
  seconds = (days * seconds_per_day).to_int() else panic("every fault grows")

  // The division rounds, so the measures themselves settle the exact second.
  var moment = @surveyed + Duration.from_seconds(seconds)
  while @is_within(limits, moment) { moment += 1s }
  while not @is_within(limits, moment - 1s) { moment -= 1s }
  moment
}
