// Packs faults into possessions, the most urgent first.
import ./fault { Fault }
import ./job { Job }
import ./shift { Shift }

pub data Plan {
  shifts: List<Shift>,  // one for each possession
  unmet: List<Fault>,   // the most urgent first
}

spec fn times_booked(shifts: [Shift], fault: Fault) -> Int {
  shifts.sum(shift => shift.faults.count_of(fault))
}

// Whether there's a shift for each of the job's possessions, with its tamper and its limits.
spec fn are_for(shifts: [Shift], job: Job) -> Bool {
  shifts.size == job.possessions.size and every at, shift in shifts {
    shift.possession == job.possessions[at]
      and shift.tamper == job.tamper
      and identical(shift.limits, job.limits)
  }
}

spec fn is_shut_out(shifts: [Shift], fault: Fault) -> Bool {
  every shift in shifts { not shift.has_room_for(fault) }
}

fn idle_shifts(job: Job) -> List<Shift> {
  claim are_for(result, job)
  claim every fault: Fault { times_booked(result, fault) == 0 }

  job.possessions.map(possession => Shift.new(possession, job.tamper, job.limits))
}

// Finds the shift to which the fault adds the least time, so that neighbours share their travel.
// The earliest wins a tie.
fn cheapest_shift(shifts: [Shift], fault: Fault) -> Size? {
  claim match result {
    some(at) => at < shifts.size and shifts[at].has_room_for(fault)
    none => is_shut_out(shifts, fault)
  }

  var best: Size? = none, least = 0
  for at, shift in shifts {
    if not shift.can_take(fault) { continue }
    cost = shift.trip.including(fault).span() - shift.trip.span()
    if best is none or cost < least {
      best = at
      least = cost
    }
  }

  best
}

// Books each fault in turn, and returns those for which there's no room.
fn book_each(edit shifts: List<Shift>, job: Job, faults: [Fault]) -> List<Fault> {
  proved require are_for(shifts, job)
  claim are_for(shifts, job)
  claim every fault: Fault {
    times_booked(shifts, fault) + result.count_of(fault)
      == times_booked(old shifts, fault) + faults.count_of(fault)
  }

  claim every fault in result { is_shut_out(shifts, fault) }

  var left = List<Fault>()
  for done, fault in faults {
    invariant are_for(shifts, job)
    invariant every other: Fault {
      times_booked(shifts, other) + left.count_of(other)
        == times_booked(old shifts, other) + faults[..done].count_of(other)
    }

    invariant every other in left { is_shut_out(shifts, other) }

    match cheapest_shift(shifts, fault) {
      some(at) => shifts[at].add(fault)
      none => left.push(fault)
    }
  }

  left
}

pub fn make(job: Job, faults: [Fault]) -> Plan {
  claim are_for(result.shifts, job)

  // No fault is lost, repeated or made up.
  claim every fault: Fault {
    times_booked(result.shifts, fault) + result.unmet.count_of(fault) == faults.count_of(fault)
  }

  // No fault is left out while a possession that ends in time has room for it.
  claim every fault in result.unmet { is_shut_out(result.shifts, fault) }

  var shifts = idle_shifts(job)
  unmet = book_each(edit shifts, job, faults.sorted_by(fault => fault.deadline(job.limits)))
  Plan { shifts, unmet }
}
