// What it would take to treat a fault that the plan can't meet.
import time { Date }
import ./fault { Fault }
import ./job { Day, Hours, Hundredths, Job, Possession, can_ask_for, hundredth_of_an_hour }
import ./shift { Trip, is_time_enough }

const week_seconds = 7 * 86_400
const a_saturday = 2 * 86_400  // 3 January 1970, in seconds

pub table Reason | text: Str {
  none_in_time   | "no possession ends in time"
  too_short      | "those in time are too short"
  full           | "those in time are full"
}

// The last weekend that would do, by its Saturday, or by its Sunday if that's the day of the
// survey. A job file can ask only for one that's `open`.
pub type Weekend =
  | open(Date)
  | past(Date)        // It came before the survey.
  | far_off(Date)     // It's after the last year that a job file can name.
  | none_long_enough  // The fault takes longer than any possession may.

pub data Need {
  weekend: Weekend,
  hours: Hundredths,  // of a possession for this fault alone
  reason: Reason,
}

pub fn Weekend.date(self) -> Date? {
  match self {
    :open(date) | :past(date) | :far_off(date) => date
    :none_long_enough => none
  }
}

// Whether the tamper can run to the fault, tamp it and run home in that many seconds.
spec fn is_long_enough(job: Job, fault: Fault, seconds: Int) -> Bool {
  tamper = job.tamper
  travel = (fault.start - tamper.depot).abs() + (tamper.depot - fault.end).abs()
  3600 * ((fault.end - fault.start) * tamper.travel_speed + travel * tamper.working_speed)
    <= seconds * tamper.working_speed * tamper.travel_speed
}

// Whether the possession would meet the fault, if it had nothing else to do.
spec fn treats_alone(job: Job, fault: Fault, possession: Possession) -> Bool {
  fault.is_within(job.limits, possession.closes)
    and is_long_enough(job, fault, (possession.closes - possession.opens).seconds())
}

spec fn is_reason(reason: Reason, job: Job, fault: Fault) -> Bool {
  is_any_in_time = any possession in job.possessions {
    fault.is_within(job.limits, possession.closes)
  }

  would_any_do = any possession in job.possessions { treats_alone(job, fault, possession) }
  match reason {
    :none_in_time => not is_any_in_time
    :too_short => is_any_in_time and not would_any_do
    :full => would_any_do
  }
}

// Whether these are the fewest hundredths of an hour that are long enough.
spec fn are_least_hours(hours: Hundredths, job: Job, fault: Fault) -> Bool {
  is_long_enough(job, fault, 36 * hours.units)
    and not is_long_enough(job, fault, 36 * (hours.units - 1))
}

// Whether a possession of these hours from 00:00 on this day closes before the limit, and none on a
// later weekend does.
spec fn is_last_weekend(date: Date, hours: Hundredths, job: Job, fault: Fault) -> Bool {
  closes = date.start_of_day() + 36s * hours.units
  until_next_saturday = if date.weekday() == 6 { 168h } else { 144h }
  (date.weekday() == 6 or date.weekday() == 7 and date == time.date(job.surveyed))
    and fault.is_within(job.limits, closes)
    and every later: Moment {
      later < closes + until_next_saturday or not fault.is_within(job.limits, later)
    }
}

// Whether these hours would end too late, on every day for which a job file can ask for them.
spec fn is_beyond_saving(hours: Hundredths, job: Job, fault: Fault) -> Bool {
  every date: Date {
    not can_ask_for(date, hours, time.date(job.surveyed))
      or not fault.is_within(job.limits, date.start_of_day() + 36s * hours.units)
  }
}

spec fn is_weekend_for(weekend: Weekend, hours: Hundredths, job: Job, fault: Fault) -> Bool {
  surveyed = time.date(job.surveyed)
  match weekend {
    :open(date) => is_last_weekend(date, hours, job, fault) and can_ask_for(date, hours, surveyed)
    :past(date) => is_last_weekend(date, hours, job, fault) and date < surveyed
    :far_off(date) => is_last_weekend(date, hours, job, fault)
      and date >= surveyed
      and not (1900 <= date.year <= 2999)
    :none_long_enough => hours > 72
  }
}

// Returns the last Saturday at 00:00 from which `length` ends before `deadline`, all in seconds.
fn last_saturday(deadline: Int, length: Int) -> Int {
  claim result.floor_mod(604_800) == 172_800
  claim result + length < deadline <= result + 604_800 + length

  latest_start = deadline - length - 1
  latest_start - (latest_start - a_saturday).floor_mod(week_seconds)
}

fn reason_for(job: Job, fault: Fault) -> Reason {
  claim is_reason(result, job, fault)

  seconds = Trip.idle(job.tamper).including(fault).seconds(job.tamper)
  var reason = Reason.none_in_time
  for at, possession in job.possessions {
    invariant reason != :full
    invariant (reason == :too_short)
      == any earlier in job.possessions[..at] { fault.is_within(job.limits, earlier.closes) }
    invariant every earlier in job.possessions[..at] { not treats_alone(job, fault, earlier) }

    if not fault.is_within(job.limits, possession.closes) { continue }
    if seconds <= possession.length().seconds() { return :full }
    reason = :too_short
  }

  reason
}

fn hours_for(job: Job, fault: Fault) -> Hundredths {
  claim result > 0 and are_least_hours(result, job, fault)

  Trip.idle(job.tamper).including(fault).hours(job.tamper)
}

fn weekend_for(job: Job, fault: Fault, hours: Hundredths) -> Weekend {
  proved require hours > 0
  claim is_weekend_for(result, hours, job, fault)
  claim if result is :past(_) { is_beyond_saving(hours, job, fault) }

  if Hours.of(hours) is none { return :none_long_enough }

  length = hundredth_of_an_hour * hours.units
  deadline = fault.deadline(job.limits)
  var opens = Moment.from_seconds(last_saturday(deadline.seconds(), length.seconds()))

  // After a survey on that Sunday, there's still time until the end of Monday.
  surveyed = job.survey_day()
  sunday = opens + 24h
  if time.date(sunday) == surveyed and length <= 48h and sunday + length < deadline {
    opens = sunday
  }

  date = time.date(opens)
  prove date.start_of_day() == opens
  if date < surveyed {
    :past(date)
  } else if Day.of(date) is none {
    :far_off(date)
  } else {
    :open(date)
  }
}

pub fn Need.of(job: Job, fault: Fault) -> Need {
  claim are_least_hours(result.hours, job, fault)
  claim is_weekend_for(result.weekend, result.hours, job, fault)
  claim is_reason(result.reason, job, fault)

  // The planner is never told that it's too late while some possession would still do.
  claim if result.weekend is :past(_) { is_beyond_saving(result.hours, job, fault) }

  hours = hours_for(job, fault)
  Need { weekend: weekend_for(job, fault, hours), hours, reason: reason_for(job, fault) }
}
