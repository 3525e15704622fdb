// The search for a plan, which moves the faults that it has booked to make room for others.
part of plan

// Whether the shifts are the reserved ones, with faults added that aren't named.
spec fn build_on(shifts: [Shift], reserved: [Shift]) -> Bool {
  shifts.size == reserved.size and every at, shift in shifts {
    reserved[at].movable().is_empty() and shift.builds_on(reserved[at])
  }
}

// Whether it's a sound plan for the named faults and for those that have had their turn.
spec fn Plan.is_so_far(self, job: Job, reserved: [Shift], done: [Fault]) -> Bool {
  are_for(@shifts, job)
    and build_on(@shifts, reserved)
    and every fault: Fault {
      times_booked(@shifts, fault) + @unmet.count_of(fault)
        == times_booked(reserved, fault) + done.count_of(fault)
    }
    and every shift in @shifts {
      every fault in shift.movable() {
        any other in done { identical(other, fault) }
      }
    }
    and every fault in @unmet { is_shut_out(@shifts, fault) and is_outranked(@shifts, fault) }
    and @hides_no_move()
}

// Books the next of the faults in one of the shifts.
fn Plan.book(edit self, job: Job, reserved: [Shift], by_urgency: [Fault], next: Size, at: Size) {
  proved require next < by_urgency.size and @is_so_far(job, reserved, by_urgency[..next])
  proved require at < @shifts.size and @shifts[at].has_room_for(by_urgency[next])
  claim @is_so_far(job, reserved, by_urgency[..next + 1])

  spec before = @shifts
  @shifts[at].add(by_urgency[next])
  prove every fault in @unmet {
    if is_beyond_one_move(before, fault) { is_beyond_one_move(@shifts, fault) }
  } by {
    fuller_allows_no_move(before, @shifts, fault)
  }
}

// Lists the next of the faults as unmet.
fn Plan.leave_out(
  edit self,
  job: Job,
  reserved: [Shift],
  by_urgency: [Fault],
  next: Size,
  budget: Budget,
) {
  proved require next < by_urgency.size and @is_so_far(job, reserved, by_urgency[..next])
  proved require are_by_urgency(by_urgency, job.limits) and is_shut_out(@shifts, by_urgency[next])
  proved require budget.is_spent() or is_beyond_one_move(@shifts, by_urgency[next])
  claim @is_so_far(job, reserved, by_urgency[..next + 1])

  // All that's booked so far is named, or at least as urgent.
  fault = by_urgency[next]
  prove every shift in @shifts { not shift.could_make_room_for(fault) } by {
    prove every other in shift.movable() { not other.is_less_urgent(fault, job.limits) }

    cannot_make_room(shift, fault)
  }

  @unmet.push(fault)
  if budget.is_spent() { @stopped_early = true }
}

const passes_each_way = 10

// Looks for a way to book all of these faults afresh, around the named ones. Taking them along the
// line gathers neighbours into one shift, and any that are left over go first in the next pass.
fn repack(job: Job, reserved: [Shift], faults: [Fault]) -> List<Shift>? {
  proved require are_for(reserved, job)
  claim if result is some(shifts) {
    are_for(shifts, job) and every fault: Fault {
      times_booked(shifts, fault) == times_booked(reserved, fault) + faults.count_of(fault)
    }
  }

  for direction in [1, -1] {
    var order = faults.sorted_by(fault => direction * fault.start)
    for _ in 0..passes_each_way {
      var shifts = copy reserved
      left = book_each(edit shifts, job, order)
      if left.is_empty() { return shifts }

      numbers = Set.of(left.map(fault => fault.number))
      order.sort_by(fault => not numbers.has(fault.number))
    }
  }

  none
}

// The index of each movable fault's shift, by the fault's number.
type Places = Map<Int, Size>

fn places_in(shifts: [Shift]) -> Places {
  var places = Places()
  for at, shift in shifts {
    for fault in shift.movable() { places[fault.number] = at }
  }

  places
}

// Looks for a booked fault that could go to another shift, and leave room for this one.
fn move_one_aside(
  reserved: [Shift],
  shifts: [Shift],
  fault: Fault,
  edit budget: Budget,
) -> Places? {
  proved require build_on(shifts, reserved)
  claim if result is none and not budget.is_spent() { is_beyond_one_move(shifts, fault) }

  if budget.is_spent() { return none }

  for at, shift in shifts {
    invariant every tried in 0..at { no_move_helps(shifts, tried, fault) }

    if not reserved[at].can_take(fault) {
      proof no_move_helps_without_room(reserved, shifts, at, fault)
      continue
    }

    budget.pay_to_swap(shift)
    for leaving in shift.possession.named.size..shift.faults.size {
      invariant every tried in shift.possession.named.size..leaving {
        not shift.has_room_instead(fault, tried) or is_stuck(shifts, at, shift.faults[tried])
      }

      if not shift.can_take_instead(fault, leaving) { continue }
      moved = shift.faults[leaving]
      budget.pay_to_move(shifts)
      for to, other in reverse shifts {
        invariant every tried in to..shifts.size {
          tried == at or not shifts[tried].has_room_for(moved)
        }

        if to == at or not other.can_take(moved) { continue }
        var places = places_in(shifts)
        places[moved.number] = to
        places[fault.number] = at
        return places
      }
    }
  }

  none
}

// Looks for places for this fault and for all that are booked. Those may move unless they're named,
// but none is dropped.
fn make_room(
  job: Job,
  reserved: [Shift],
  shifts: [Shift],
  fault: Fault,
  edit budget: Budget,
) -> Places? {
  proved require are_for(reserved, job) and build_on(shifts, reserved)
  claim if result is none and not budget.is_spent() { is_beyond_one_move(shifts, fault) }

  if not reserved.any(shift => shift.can_take(fault)) {
    prove every at in 0..shifts.size { no_move_helps(shifts, at, fault) } by {
      no_move_helps_without_room(reserved, shifts, at, fault)
    }

    return none
  }

  if move_one_aside(reserved, shifts, fault, edit budget) is some(places) { return places }

  if not budget.pay_to_repack(shifts, 2 * passes_each_way) { return none }
  places_in(try repack(job, reserved, shifts.flat_map(shift => copy shift.movable()) + [fault]))
}

// Books the faults afresh, each in its new place, and returns how many it has dealt with. The new
// places may have opened up room for a fault that was left out earlier. If so, that one takes it,
// and this stops there, since the less urgent ones have to be packed around it.
fn rebook(
  job: Job,
  reserved: [Shift],
  by_urgency: [Fault],
  places: Places,
  edit budget: Budget,
) -> (Plan, Size) {
  proved require are_for(reserved, job) and every shift in reserved { shift.movable().is_empty() }
  proved require are_by_urgency(by_urgency, job.limits)
  claim result.1 <= by_urgency.size and result.0.is_so_far(job, reserved, by_urgency[..result.1])

  budget.pay_to_rebook(by_urgency, reserved)
  var plan = Plan { shifts: copy reserved, unmet: [] }
  for done, fault in by_urgency {
    if places.get(fault.number) is some(at) and plan.shifts[at].can_take(fault) {
      plan.book(job, reserved, by_urgency, done, at)
    } else if cheapest_shift(plan.shifts, fault) is some(at) {
      plan.book(job, reserved, by_urgency, done, at)
      return (plan, done + 1)
    } else if move_one_aside(reserved, plan.shifts, fault, edit budget) is some(moved) {
      return rebook(job, reserved, by_urgency[..done + 1], moved, edit budget)
    } else {
      plan.leave_out(job, reserved, by_urgency, done, budget)
    }
  }

  (plan, by_urgency.size)
}
