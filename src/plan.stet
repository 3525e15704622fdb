// Packs faults into possessions: the named ones where they belong, and then the most urgent first.
part proofs/moves

import ./fault { Fault, are_apart, are_by_urgency, chosen_are_apart, most_urgent_first }
import ./job { BookingStep, Job }
import ./reserve { Reserved }
import ./shift { Shift, are_for, cannot_make_room, gives_back_no_more, times_booked }

// Making room is a search, so it has a budget: the times that it may try a fault against a shift.
// That's a few seconds of work. Repackings would soon spend it all, so the last of it is kept for
// moving one fault aside.
const search_budget = 400_000_000
const kept_for_moves = 100_000_000
const tries_in_each_direction = 10

pub data Plan {
  shifts: List<Shift>,          // one for each possession
  unmet: List<Fault>,           // the most urgent first
  stopped_early: Bool = false,  // whether a fault was left out once the search's budget was spent
}

spec fn is_shut_out(shifts: [Shift], fault: Fault) -> Bool {
  every shift in shifts { not shift.has_room_for(fault) }
}

// Whether there'd be no room for it even if the less urgent faults that aren't named were taken
// out.
spec fn is_outranked(shifts: [Shift], fault: Fault) -> Bool {
  every shift in shifts { not shift.could_make_room_for(fault) }
}

// Whether no shift has room for the fault, but for the one that it's in.
spec fn is_stuck(shifts: [Shift], at: Int, fault: Fault) -> Bool {
  every to, other in shifts { to == at or not other.has_room_for(fault) }
}

// Whether each unnamed fault of this shift either has nowhere to go, or wouldn't leave enough room.
spec fn no_move_helps(shifts: [Shift], at: Int, fault: Fault) -> Bool {
  shift = shifts.get(at) else return true
  every leaving in shift.possession.named.size..shift.faults.size {
    not shift.has_room_instead(fault, leaving) or is_stuck(shifts, at, shift.faults[leaving])
  }
}

// Whether there'd be no room for it even if any one fault that isn't named went to another shift.
spec fn is_beyond_one_move(shifts: [Shift], fault: Fault) -> Bool {
  every at in 0..shifts.size { no_move_helps(shifts, at, fault) }
}

// Whether no unmet fault is one move from being met, or else the plan says that one may be.
spec fn Plan.hides_no_move(self) -> Bool {
  @stopped_early or every fault in @unmet { is_beyond_one_move(@shifts, fault) }
}

// Whether this is a sound plan for just these faults.
pub spec fn Plan.is_for(self, job: Job, faults: [Fault]) -> Bool {
  are_for(@shifts, job)
    and every fault: Fault {
      times_booked(@shifts, fault) + @unmet.count_of(fault) == faults.count_of(fault)
    }
    and every fault in @unmet { is_shut_out(@shifts, fault) and is_outranked(@shifts, fault) }
    and @hides_no_move()
}

// Whether the shifts are the reserved ones, with faults added that aren't named.
spec fn build_on(shifts: [Shift], reserved: [Shift]) -> Bool {
  shifts.size == reserved.size and every at, shift in shifts {
    reserved[at].movable().is_empty() and shift.builds_on(reserved[at])
  }
}

// Whether it's a sound plan for the named faults and for those that have had their turn.
spec fn Plan.is_so_far(self, job: Job, reserved: [Shift], done: [Fault]) -> Bool {
  are_for(@shifts, job)
    and build_on(@shifts, reserved)
    and every fault: Fault {
      times_booked(@shifts, fault) + @unmet.count_of(fault)
        == times_booked(reserved, fault) + done.count_of(fault)
    }
    and every shift in @shifts {
      every fault in shift.movable() {
        any other in done { identical(other, fault) }
      }
    }
    and every fault in @unmet { is_shut_out(@shifts, fault) and is_outranked(@shifts, fault) }
    and @hides_no_move()
}

proof fn shifts_are_apart(shifts: [Shift], faults: [Fault]) {
  require every fault: Fault { times_booked(shifts, fault) <= faults.count_of(fault) }
  claim if are_apart(faults) {
    every shift in shifts { are_apart(shift.faults) }
  }

  if are_apart(faults) {
    prove every at, shift in shifts { are_apart(shift.faults) } by {
      chosen_are_apart(shift.faults, faults)
    }
  }
}

// Books the next of the faults in one of the shifts.
fn Plan.book(edit self, job: Job, reserved: [Shift], by_urgency: [Fault], next: Size, at: Size) {
  proved require next < by_urgency.size and @is_so_far(job, reserved, by_urgency[..next])
  proved require at < @shifts.size and @shifts[at].has_room_for(by_urgency[next])
  claim @is_so_far(job, reserved, by_urgency[..next + 1])

  spec before = @shifts
  @shifts[at].add(by_urgency[next])
  prove every fault in @unmet {
    if is_beyond_one_move(before, fault) { is_beyond_one_move(@shifts, fault) }
  } by {
    fuller_allows_no_move(before, @shifts, fault)
  }
}

// Lists the next of the faults as unmet.
fn Plan.leave_out(
  edit self,
  job: Job,
  reserved: [Shift],
  by_urgency: [Fault],
  next: Size,
  budget: Int,
) {
  proved require next < by_urgency.size and @is_so_far(job, reserved, by_urgency[..next])
  proved require are_by_urgency(by_urgency, job.limits) and is_shut_out(@shifts, by_urgency[next])
  proved require budget <= 0 or is_beyond_one_move(@shifts, by_urgency[next])
  claim @is_so_far(job, reserved, by_urgency[..next + 1])

  // All that's booked so far is named, or at least as urgent.
  fault = by_urgency[next]
  prove every shift in @shifts { not shift.could_make_room_for(fault) } by {
    prove every other in shift.movable() { not other.is_less_urgent(fault, job.limits) }

    cannot_make_room(shift, fault)
  }

  @unmet.push(fault)
  if budget <= 0 { @stopped_early = true }
}

// How much further the tamper has to go out to take in this fault.
spec fn detour(shift: Shift, fault: Fault) -> Int {
  max(shift.trip.low - fault.start, 0) + max(fault.end - shift.trip.high, 0)
}

spec fn is_cheapest(shifts: [Shift], chosen: Int, fault: Fault) -> Bool {
  0 <= chosen < shifts.size and every at, shift in shifts {
    least = detour(shifts[chosen], fault)
    not shift.has_room_for(fault)
      or least < detour(shift, fault)
      or least == detour(shift, fault) and at <= chosen
  }
}

// Finds the shift to which the fault adds the least time, so that neighbours share their travel.
// The latest wins a tie, which keeps the early weekends for faults that can't wait.
fn cheapest_shift(shifts: [Shift], fault: Fault) -> Size? {
  claim match result {
    some(at) => at < shifts.size and shifts[at].has_room_for(fault)
    none => is_shut_out(shifts, fault)
  }

  claim if result is some(at) { is_cheapest(shifts, at, fault) }

  var best: Size? = none, least = 0
  for at, shift in shifts {
    invariant match best {
      some(chosen) =>
        is_cheapest(shifts[..at], chosen, fault) and least == detour(shifts[chosen], fault)
      none => is_shut_out(shifts[..at], fault)
    }

    cost = shift.trip.including(fault).span() - shift.trip.span()
    if (best is none or cost <= least) and shift.can_take(fault) {
      best = at
      least = cost
    }
  }

  best
}

// Books each fault in turn, and returns those for which there's no room.
fn book_each(edit shifts: List<Shift>, job: Job, faults: [Fault]) -> List<Fault> {
  proved require are_for(shifts, job)
  claim are_for(shifts, job)
  claim every fault: Fault {
    times_booked(shifts, fault) + result.count_of(fault)
      == times_booked(old shifts, fault) + faults.count_of(fault)
  }

  claim every fault in result { is_shut_out(shifts, fault) }

  var left = List<Fault>()
  for done, fault in faults {
    invariant every other: Fault {
      times_booked(shifts, other) + left.count_of(other)
        == times_booked(old shifts, other) + faults[..done].count_of(other)
    }

    // One pass is enough, since a shift only gets fuller.
    invariant every other in left { is_shut_out(shifts, other) }

    match cheapest_shift(shifts, fault) {
      some(at) => shifts[at].add(fault)
      none => left.push(fault)
    }
  }

  left
}

// Looks for a way to book all of these faults afresh, around the named ones. Taking them along the
// line gathers neighbours into one shift, and any that are left over go first in the next try.
fn repack(job: Job, reserved: [Shift], faults: [Fault]) -> List<Shift>? {
  proved require are_for(reserved, job)
  claim if result is some(shifts) {
    are_for(shifts, job) and every fault: Fault {
      times_booked(shifts, fault) == times_booked(reserved, fault) + faults.count_of(fault)
    }
  }

  for direction in [1, -1] {
    var order = faults.sorted_by(fault => direction * fault.start)
    for _ in 0..tries_in_each_direction {
      var shifts = copy reserved
      left = book_each(edit shifts, job, order)
      if left.is_empty() { return shifts }

      numbers = Set.of(left.map(fault => fault.number))
      order.sort_by(fault => not numbers.has(fault.number))
    }
  }

  none
}

// The index of each movable fault's shift, by the fault's number.
type Places = Map<Int, Size>

fn places_in(shifts: [Shift]) -> Places {
  var places = Places()
  for at, shift in shifts {
    for fault in shift.movable() { places[fault.number] = at }
  }

  places
}

// Looks for a booked fault that could go to another shift, and leave room for this one.
fn move_one_aside(reserved: [Shift], shifts: [Shift], fault: Fault, edit budget: Int) -> Places? {
  proved require build_on(shifts, reserved)
  claim if result is none and budget > 0 { is_beyond_one_move(shifts, fault) }

  if budget <= 0 { return none }

  for at, shift in shifts {
    invariant every tried in 0..at { no_move_helps(shifts, tried, fault) }

    if not reserved[at].can_take(fault) {
      proof no_move_helps_without_room(reserved, shifts, at, fault)
      continue
    }

    budget -= shift.faults.size
    for leaving in shift.possession.named.size..shift.faults.size {
      invariant every tried in shift.possession.named.size..leaving {
        not shift.has_room_instead(fault, tried) or is_stuck(shifts, at, shift.faults[tried])
      }

      if not shift.can_take_instead(fault, leaving) { continue }
      moved = shift.faults[leaving]
      budget -= shifts.size
      for to, other in reverse shifts {
        invariant every tried in to..shifts.size {
          tried == at or not shifts[tried].has_room_for(moved)
        }

        if to == at or not other.can_take(moved) { continue }
        var places = places_in(shifts)
        places[moved.number] = to
        places[fault.number] = at
        return places
      }
    }
  }

  none
}

// Looks for places for this fault and for all that are booked. Those may move unless they're named,
// but none is dropped.
fn make_room(
  job: Job,
  reserved: [Shift],
  shifts: [Shift],
  fault: Fault,
  edit budget: Int,
) -> Places? {
  proved require are_for(reserved, job) and build_on(shifts, reserved)
  claim if result is none and budget > 0 { is_beyond_one_move(shifts, fault) }

  if not reserved.any(shift => shift.can_take(fault)) {
    prove every at in 0..shifts.size { no_move_helps(shifts, at, fault) } by {
      no_move_helps_without_room(reserved, shifts, at, fault)
    }

    return none
  }

  if move_one_aside(reserved, shifts, fault, edit budget) is some(places) { return places }

  cost = 2 * tries_in_each_direction * (shifts.sum(shift => shift.faults.size) + 1) * shifts.size
  if cost > budget - kept_for_moves { return none }
  budget -= cost
  places_in(try repack(job, reserved, shifts.flat_map(shift => copy shift.movable()) + [fault]))
}

// Books the faults afresh, each in its new place, and returns how many it has dealt with. The new
// places may have opened up room for a fault that was left out earlier. If so, that one takes it,
// and this stops there, since the less urgent ones have to be packed around it.
fn rebook(
  job: Job,
  reserved: [Shift],
  by_urgency: [Fault],
  places: Places,
  edit budget: Int,
) -> (Plan, Size) {
  proved require are_for(reserved, job) and every shift in reserved { shift.movable().is_empty() }
  proved require are_by_urgency(by_urgency, job.limits)
  claim result.1 <= by_urgency.size and result.0.is_so_far(job, reserved, by_urgency[..result.1])

  budget -= by_urgency.size * job.possessions.size
  var plan = Plan { shifts: copy reserved, unmet: [] }
  for done, fault in by_urgency {
    if places.get(fault.number) is some(at) and plan.shifts[at].can_take(fault) {
      plan.book(job, reserved, by_urgency, done, at)
    } else if cheapest_shift(plan.shifts, fault) is some(at) {
      plan.book(job, reserved, by_urgency, done, at)
      return (plan, done + 1)
    } else if move_one_aside(reserved, plan.shifts, fault, edit budget) is some(moved) {
      return rebook(job, reserved, by_urgency[..done + 1], moved, edit budget)
    } else {
      plan.leave_out(job, reserved, by_urgency, done, budget)
    }
  }

  (plan, by_urgency.size)
}

// Fails if a possession can't treat the faults that it names.
pub fn make(job: Job, faults: [Fault], tries: Int = search_budget) -> Plan uses nothing {
  claim if job.possessions.all(possession => possession.named.is_empty()) { succeeds }
  claim if succeeds { are_for(result.shifts, job) }

  // A fault that a possession names is treated in it.
  claim if succeeds {
    every at, possession in job.possessions {
      every number in possession.named {
        any fault in result.shifts[at].faults { fault.number == number }
      }
    }
  }

  // No fault is lost, repeated or made up.
  claim if succeeds {
    every fault: Fault {
      times_booked(result.shifts, fault) + result.unmet.count_of(fault) == faults.count_of(fault)
    }
  }

  // No fault is left out while a possession that ends in time has room for it.
  claim if succeeds {
    every fault in result.unmet { is_shut_out(result.shifts, fault) }
  }

  // Nor is one left out so that less urgent ones can have the room, unless they're named.
  claim if succeeds {
    every fault in result.unmet { is_outranked(result.shifts, fault) }
  }

  // Nor is one that moving another would fit, unless the plan says that the search stopped early.
  claim if succeeds { result.hides_no_move() }

  claim if succeeds and are_apart(faults) {
    every shift in result.shifts { are_apart(shift.faults) }
  }

  Reserved { shifts: reserved, others } = Reserved.of(job, faults)
  by_urgency = most_urgent_first(others, job.limits)
  var plan = Plan { shifts: copy reserved, unmet: [] }, done = 0, budget = tries
  while done < by_urgency.size {
    // The plan is always sound for the faults that have had their turn. Only a rebooking sets
    // `done` back, and the budget limits those.
    invariant 0 <= done <= by_urgency.size and plan.is_so_far(job, reserved, by_urgency[..done])

    fault = by_urgency[done]
    if cheapest_shift(plan.shifts, fault) is some(at) {
      plan.book(job, reserved, by_urgency, done, at)
      done += 1
    } else if make_room(job, reserved, plan.shifts, fault, edit budget) is some(places) {
      (plan, done) = rebook(job, reserved, by_urgency[..done + 1], places, edit budget)
    } else {
      plan.leave_out(job, reserved, by_urgency, done, budget)
      done += 1
    }
  }

  proof shifts_are_apart(plan.shifts, faults)
  plan
}

// The booking step never changes what the possessions on offer treat, or whether there's a plan.
pub proof fn booking_step_is_ignored(job: Job, booking_step: BookingStep, faults: [Fault]) {
  claim if make(job, faults) returns plan {
    make(Job { ..job, booking_step }, faults) returns again and identical(again, plan)
  }
}
