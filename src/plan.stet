// Packs faults into possessions, the most urgent first.
import ./fault { Fault }
import ./job { Job }
import ./shift { Shift }

// Repacking is a search, so it has a budget: the times that it may try a fault against a shift.
// That's a second or two of work, and only a line of many hundreds of kilometres spends it all.
const repacking_budget = 300_000_000
const tries_in_each_direction = 10

pub data Plan {
  shifts: List<Shift>,  // one for each possession
  unmet: List<Fault>,   // the most urgent first
}

spec fn times_booked(shifts: [Shift], fault: Fault) -> Int {
  shifts.sum(shift => shift.faults.count_of(fault))
}

// Whether there's a shift for each of the job's possessions, with its tamper and its limits.
spec fn are_for(shifts: [Shift], job: Job) -> Bool {
  shifts.size == job.possessions.size and every at, shift in shifts {
    shift.possession == job.possessions[at]
      and shift.tamper == job.tamper
      and identical(shift.limits, job.limits)
  }
}

spec fn is_shut_out(shifts: [Shift], fault: Fault) -> Bool {
  every shift in shifts { not shift.has_room_for(fault) }
}

fn idle_shifts(job: Job) -> List<Shift> {
  claim are_for(result, job)
  claim every fault: Fault { times_booked(result, fault) == 0 }

  job.possessions.map(possession => Shift.new(possession, job.tamper, job.limits))
}

// Finds the shift to which the fault adds the least time, so that neighbours share their travel.
// The latest wins a tie, which keeps the early weekends for faults that can't wait.
fn cheapest_shift(shifts: [Shift], fault: Fault) -> Size? {
  claim match result {
    some(at) => at < shifts.size and shifts[at].has_room_for(fault)
    none => is_shut_out(shifts, fault)
  }

  var best: Size? = none, least = 0
  for at, shift in shifts {
    if not shift.can_take(fault) { continue }
    cost = shift.trip.including(fault).span() - shift.trip.span()
    if best is none or cost <= least {
      best = at
      least = cost
    }
  }

  best
}

// Books each fault in turn, and returns those for which there's no room.
fn book_each(edit shifts: List<Shift>, job: Job, faults: [Fault]) -> List<Fault> {
  proved require are_for(shifts, job)
  claim are_for(shifts, job)
  claim every fault: Fault {
    times_booked(shifts, fault) + result.count_of(fault)
      == times_booked(old shifts, fault) + faults.count_of(fault)
  }

  claim every fault in result { is_shut_out(shifts, fault) }

  var left = List<Fault>()
  for done, fault in faults {
    invariant every other: Fault {
      times_booked(shifts, other) + left.count_of(other)
        == times_booked(old shifts, other) + faults[..done].count_of(other)
    }

    // One pass is enough, since a shift only gets fuller.
    invariant every other in left { is_shut_out(shifts, other) }

    match cheapest_shift(shifts, fault) {
      some(at) => shifts[at].add(fault)
      none => left.push(fault)
    }
  }

  left
}

// Looks for a way to book all of these faults from scratch. Taking them along the line gathers
// neighbours into one shift, and any that are left over go first in the next try.
fn repack(job: Job, faults: [Fault]) -> List<Shift>? {
  claim if result is some(shifts) {
    are_for(shifts, job)
      and every fault: Fault { times_booked(shifts, fault) == faults.count_of(fault) }
  }

  for direction in [1, -1] {
    var order = faults.sorted_by(fault => direction * fault.start)
    for _ in 0..tries_in_each_direction {
      var shifts = idle_shifts(job)
      left = book_each(edit shifts, job, order)
      if left.is_empty() { return shifts }

      numbers = Set.of(left.map(fault => fault.number))
      order.sort_by(fault => not numbers.has(fault.number))
    }
  }

  none
}

pub fn make(job: Job, faults: [Fault]) -> Plan {
  claim are_for(result.shifts, job)

  // No fault is lost, repeated or made up.
  claim every fault: Fault {
    times_booked(result.shifts, fault) + result.unmet.count_of(fault) == faults.count_of(fault)
  }

  // No fault is left out while a possession that ends in time has room for it.
  claim every fault in result.unmet { is_shut_out(result.shifts, fault) }

  idle = idle_shifts(job)
  by_urgency = faults.sorted_by(fault => fault.deadline(job.limits))
  var shifts = idle, booked = List<Fault>(), left = List<Fault>(), budget = repacking_budget
  for done, fault in by_urgency {
    invariant every other: Fault { times_booked(shifts, other) == booked.count_of(other) }
    invariant every other: Fault {
      booked.count_of(other) + left.count_of(other) == by_urgency[..done].count_of(other)
    }

    if cheapest_shift(shifts, fault) is some(at) {
      shifts[at].add(fault)
      booked.push(fault)
      continue
    }

    // The faults that are booked may be moved to make room, but never dropped.
    cost = 2 * tries_in_each_direction * (booked.size + 1) * shifts.size
    if cost <= budget and idle.any(shift => shift.can_take(fault)) {
      budget -= cost
      if repack(job, (copy booked) + [fault]) is some(repacked) {
        shifts = repacked
        booked.push(fault)
        continue
      }
    }

    left.push(fault)
  }

  // A later repacking may have made room for a fault that was left out before it.
  unmet = book_each(edit shifts, job, left)
  Plan { shifts, unmet }
}
