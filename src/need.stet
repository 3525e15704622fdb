// What it would take to treat a fault that the plan can't meet.
import time { Date }
import ./fault { Fault }
import ./job { Day, Hours, Hundredths, Job, hundredth_of_an_hour }
import ./shift { Shift, Trip }

const week_seconds = 7 * 86_400
const a_saturday = 2 * 86_400  // 3 January 1970, in seconds

pub table Reason | text: Str {
  none_in_time   | "no possession ends in time"
  too_short      | "those in time are too short"
  full           | "those in time are full"
}

// The last weekend that would do, by its Saturday. A job file can ask only for one that's `open`.
pub type Weekend =
  | open(Date)
  | past(Date)        // It came before the survey.
  | far_off(Date)     // It's after the last year that a job file can name.
  | none_long_enough  // The fault takes longer than any possession may.

pub data Need {
  weekend: Weekend,
  hours: Hundredths,  // of a possession for this fault alone
  reason: Reason,
}

pub fn Weekend.saturday(self) -> Date? {
  match self {
    :open(date) | :past(date) | :far_off(date) => date
    :none_long_enough => none
  }
}

// Returns the last Saturday at 00:00 from which `length` ends before `deadline`, all in seconds.
fn last_saturday(deadline: Int, length: Int) -> Int {
  claim result.floor_mod(604_800) == 172_800
  claim result + length < deadline <= result + 604_800 + length

  latest_start = deadline - length - 1
  latest_start - (latest_start - a_saturday).floor_mod(week_seconds)
}

fn reason_for(job: Job, fault: Fault) -> Reason {
  var reason = Reason.none_in_time
  for possession in job.possessions {
    idle = Shift.new(possession, job.tamper, job.limits)
    if idle.can_take(fault) { return :full }
    if idle.ends_in_time_for(fault) { reason = :too_short }
  }

  reason
}

// It's rounded up to what a job file can say, so that the planner can ask for just that.
fn hours_for(job: Job, fault: Fault) -> Hundredths {
  alone = Trip.idle(job.tamper).including(fault)
  Hundredths.units(alone.seconds(job.tamper).ceil_div(hundredth_of_an_hour.seconds()))
}

fn weekend_for(job: Job, fault: Fault, hours: Hundredths) -> Weekend {
  if Hours.of(hours) is none { return :none_long_enough }

  length = hundredth_of_an_hour * hours.units
  opens = Moment.from_seconds(last_saturday(fault.deadline(job.limits).seconds(), length.seconds()))
  date = time.date(opens)
  if opens < job.surveyed {
    :past(date)
  } else if Day.of(date) is none {
    :far_off(date)
  } else {
    :open(date)
  }
}

pub fn Need.of(job: Job, fault: Fault) -> Need {
  hours = hours_for(job, fault)
  Need { weekend: weekend_for(job, fault, hours), hours, reason: reason_for(job, fault) }
}
