// What it would take to treat a fault that the plan can't meet.
import ./fault { Fault }
import ./job { Job, hundredth_of_an_hour }
import ./shift { Shift, Trip }

const week_seconds = 7 * 86_400
const a_saturday = 2 * 86_400  // 3 January 1970, in seconds

pub table Reason | text: Str {
  none_in_time   | "no possession ends in time"
  too_short      | "those in time are too short"
  full           | "those in time are full"
}

pub data Need {
  saturday: Moment,  // 00:00 on the last weekend that would do
  length: Duration,  // of a possession for this fault alone
  is_past: Bool,     // whether that Saturday came before the survey
  reason: Reason,
}

// Returns the last Saturday at 00:00 from which `length` ends before `deadline`, all in seconds.
fn last_saturday(deadline: Int, length: Int) -> Int {
  claim result.floor_mod(604_800) == 172_800
  claim result + length < deadline <= result + 604_800 + length

  latest_start = deadline - length - 1
  latest_start - (latest_start - a_saturday).floor_mod(week_seconds)
}

fn reason_for(job: Job, fault: Fault) -> Reason {
  var reason = Reason.none_in_time
  for possession in job.possessions {
    idle = Shift.new(possession, job.tamper, job.limits)
    if idle.can_take(fault) { return :full }
    if idle.ends_in_time_for(fault) { reason = :too_short }
  }

  reason
}

pub fn Need.of(job: Job, fault: Fault) -> Need {
  // The length is rounded up to what a job file can say, so that the planner can ask for just that.
  alone = Trip.idle(job.tamper).including(fault)
  seconds = alone.seconds(job.tamper).round_up(hundredth_of_an_hour.seconds())
  saturday = Moment.from_seconds(last_saturday(fault.deadline(job.limits).seconds(), seconds))
  Need {
    saturday,
    length: Duration.from_seconds(seconds),
    is_past: saturday < job.surveyed,
    reason: reason_for(job, fault),
  }
}
