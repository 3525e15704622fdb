// Gives each possession the faults that it's for, before any other is offered room.
import time
import ./fault { Fault }
import ./job { Invalid, Job, Possession }
import ./shift { Shift, Trip, are_for, are_named_by, can_treat_in, times_booked }
import ./wording

pub data Reserved {
  shifts: List<Shift>,  // one for each possession, with just its named faults
  others: List<Fault>,
}

// Takes the faults that the possession names out of `others`, which is what's left of `faults`.
fn take_named(
  job: Job,
  possession: Possession,
  faults: [Fault],
  edit others: List<Fault>,
) -> List<Fault> {
  claim if possession.named.is_empty() { succeeds }
  claim if succeeds { are_named_by(result, possession) }
  claim if succeeds {
    every fault: Fault {
      result.count_of(fault) + others.count_of(fault) == (old others).count_of(fault)
    }
  }

  var named = List<Fault>()
  for number in possession.named {
    if others.find_where(fault => fault.number == number) is some(at) {
      named.push(others.remove(at))
    } else if faults.any(fault => fault.number == number) {
      fail Invalid { message: "F{number} is named twice" }
    } else if job.recording is not none {
      fail Invalid { message: "F{number} isn't in the recording, or is finished" }
    } else {
      fail Invalid { message: "F{number} isn't one of the line's faults, for this seed" }
    }
  }

  named
}

fn shift_for(job: Job, possession: Possession, named: [Fault]) -> Shift {
  proved require are_named_by(named, possession)
  claim succeeds
    == (every fault in named { fault.is_within(job.limits, possession.closes) }
      and can_treat_in(job.tamper, named, (possession.closes - possession.opens).seconds()))

  date = time.date(possession.opens)
  if named.first_where(fault => not fault.is_within(job.limits, possession.closes)) is some(late) {
    deadline = wording.day_and_time(late.deadline(job.limits))
    fail Invalid {
      message: "the possession on {date} doesn't close before F{late.number} reaches its limit, on {deadline}",
    }
  }

  trip = Trip.through(job.tamper, named)
  if trip.seconds(job.tamper) > possession.length().seconds() {
    fail Invalid {
      message: "the possession on {date} needs {trip.hours(job.tamper)} hours for the faults that it names",
    }
  }

  Shift.new(possession, job.tamper, job.limits, named)
}

pub fn Reserved.of(job: Job, faults: [Fault]) -> Reserved {
  claim if job.possessions.all(possession => possession.named.is_empty()) { succeeds }
  claim if succeeds { are_for(result.shifts, job) }
  claim if succeeds {
    every shift in result.shifts { shift.movable().is_empty() }
  }

  claim if succeeds {
    every fault: Fault {
      times_booked(result.shifts, fault) + result.others.count_of(fault) == faults.count_of(fault)
    }
  }

  var shifts = List<Shift>(), others = copy faults
  for possession in job.possessions {
    named = take_named(job, possession, faults, edit others)
    shifts.push(shift_for(job, possession, named))
  }

  Reserved { shifts, others }
}
