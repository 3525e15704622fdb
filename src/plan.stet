// Packs faults into possessions, the most urgent first.
import ./fault { Fault }
import ./job { Job }
import ./shift { Shift }

// Repacking is a search, so it has a budget: the times that it may try a fault against a shift.
// That's a second or two of work, and only a line of many hundreds of kilometres spends it all.
const repacking_budget = 300_000_000
const tries_in_each_direction = 10

pub data Plan {
  shifts: List<Shift>,  // one for each possession
  unmet: List<Fault>,   // the most urgent first
}

spec fn times_booked(shifts: [Shift], fault: Fault) -> Int {
  shifts.sum(shift => shift.faults.count_of(fault))
}

// Whether there's a shift for each of the job's possessions, with its tamper and its limits.
spec fn are_for(shifts: [Shift], job: Job) -> Bool {
  shifts.size == job.possessions.size and every at, shift in shifts {
    shift.possession == job.possessions[at]
      and shift.tamper == job.tamper
      and identical(shift.limits, job.limits)
  }
}

spec fn is_shut_out(shifts: [Shift], fault: Fault) -> Bool {
  every shift in shifts { not shift.has_room_for(fault) }
}

fn idle_shifts(job: Job) -> List<Shift> {
  claim are_for(result, job)
  claim every fault: Fault { times_booked(result, fault) == 0 }

  job.possessions.map(possession => Shift.new(possession, job.tamper, job.limits))
}

// Finds the shift to which the fault adds the least time, so that neighbours share their travel.
// The latest wins a tie, which keeps the early weekends for faults that can't wait.
fn cheapest_shift(shifts: [Shift], fault: Fault) -> Size? {
  claim match result {
    some(at) => at < shifts.size and shifts[at].has_room_for(fault)
    none => is_shut_out(shifts, fault)
  }

  var best: Size? = none, least = 0
  for at, shift in shifts {
    if not shift.can_take(fault) { continue }
    cost = shift.trip.including(fault).span() - shift.trip.span()
    if best is none or cost <= least {
      best = at
      least = cost
    }
  }

  best
}

// Books each fault in turn, and returns those for which there's no room.
fn book_each(edit shifts: List<Shift>, job: Job, faults: [Fault]) -> List<Fault> {
  proved require are_for(shifts, job)
  claim are_for(shifts, job)
  claim every fault: Fault {
    times_booked(shifts, fault) + result.count_of(fault)
      == times_booked(old shifts, fault) + faults.count_of(fault)
  }

  claim every fault in result { is_shut_out(shifts, fault) }

  var left = List<Fault>()
  for done, fault in faults {
    invariant every other: Fault {
      times_booked(shifts, other) + left.count_of(other)
        == times_booked(old shifts, other) + faults[..done].count_of(other)
    }

    // One pass is enough, since a shift only gets fuller.
    invariant every other in left { is_shut_out(shifts, other) }

    match cheapest_shift(shifts, fault) {
      some(at) => shifts[at].add(fault)
      none => left.push(fault)
    }
  }

  left
}

// Looks for a way to book all of these faults from scratch. Taking them along the line gathers
// neighbours into one shift, and any that are left over go first in the next try.
fn repack(job: Job, faults: [Fault]) -> List<Shift>? {
  claim if result is some(shifts) {
    are_for(shifts, job)
      and every fault: Fault { times_booked(shifts, fault) == faults.count_of(fault) }
  }

  for direction in [1, -1] {
    var order = faults.sorted_by(fault => direction * fault.start)
    for _ in 0..tries_in_each_direction {
      var shifts = idle_shifts(job)
      left = book_each(edit shifts, job, order)
      if left.is_empty() { return shifts }

      numbers = Set.of(left.map(fault => fault.number))
      order.sort_by(fault => not numbers.has(fault.number))
    }
  }

  none
}

// Books the faults afresh, each where a repacking has put it, and returns how many it has dealt
// with. The repacking may have opened up room for a fault that was left out earlier. If so, that
// one takes it, and this stops there, since the less urgent ones have to be packed around it.
fn rebook(job: Job, by_urgency: [Fault], repacked: [Shift]) -> (Plan, Size) {
  var places = Map<Int, Size>()
  for at, shift in repacked {
    for fault in shift.faults { places[fault.number] = at }
  }

  var plan = Plan { shifts: idle_shifts(job), unmet: [] }
  for done, fault in by_urgency {
    if places.get(fault.number) is some(at) and plan.shifts[at].can_take(fault) {
      plan.shifts[at].add(fault)
    } else if cheapest_shift(plan.shifts, fault) is some(at) {
      plan.shifts[at].add(fault)
      return (plan, done + 1)
    } else {
      plan.unmet.push(fault)
    }
  }

  (plan, by_urgency.size)
}

pub fn make(job: Job, faults: [Fault]) -> Plan {
  claim are_for(result.shifts, job)

  // No fault is lost, repeated or made up.
  claim every fault: Fault {
    times_booked(result.shifts, fault) + result.unmet.count_of(fault) == faults.count_of(fault)
  }

  // No fault is left out while a possession that ends in time has room for it.
  claim every fault in result.unmet { is_shut_out(result.shifts, fault) }

  idle = idle_shifts(job)
  by_urgency = faults.sorted_by(fault => fault.deadline(job.limits))
  var plan = Plan { shifts: idle, unmet: [] }, done = 0, budget = repacking_budget
  while done < by_urgency.size {
    fault = by_urgency[done]
    done += 1
    if cheapest_shift(plan.shifts, fault) is some(at) {
      plan.shifts[at].add(fault)
      continue
    }

    // The faults that are booked may be moved to make room, but never dropped for this one.
    cost = 2 * tries_in_each_direction * (done - plan.unmet.size) * idle.size
    if cost <= budget and idle.any(shift => shift.can_take(fault)) {
      budget -= cost
      booked = plan.shifts.flat_map(shift => copy shift.faults)
      if repack(job, booked + [fault]) is some(repacked) {
        budget -= plan.unmet.size * idle.size  // Rebooking tries each of those again.
        (plan, done) = rebook(job, by_urgency[..done], repacked)
        continue
      }
    }

    plan.unmet.push(fault)
  }

  plan
}
