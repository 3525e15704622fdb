// The search for a plan. The faults take turns, the most urgent first, and each is booked or left
// out. Whenever room is made for one, the turns start again, to rebook the faults in their new
// places.
part of plan

type Search {
  reserved: [Shift],    // with just the named faults
  by_urgency: [Fault],  // the faults that aren't named
  budget: Budget,
  plan: Plan,
  done: Size = 0,             // how many faults have had their turn
  places: Places = Places(),  // those that the latest rebooking gives them
  rebook_until: Size = 0,     // the turn at which that rebooking ends
}
  claim every shift in @reserved { are_by_urgency(@by_urgency, shift.limits) }

  // The plan is always sound for the faults that have had their turn.
  claim @done <= @by_urgency.size and @plan.is_so_far(@reserved, @by_urgency[..@done])

// Whether the shifts are the reserved ones, with faults added that aren't named.
spec fn build_on(shifts: [Shift], reserved: [Shift]) -> Bool {
  shifts.size == reserved.size and every at, shift in shifts {
    reserved[at].movable().is_empty() and shift.builds_on(reserved[at])
  }
}

// Whether it's a sound plan for the named faults and for those that have had their turn.
spec fn Plan.is_so_far(self, reserved: [Shift], done: [Fault]) -> Bool {
  build_on(@shifts, reserved)
    and every fault: Fault {
      times_booked(@shifts, fault) + @unmet.count_of(fault)
        == times_booked(reserved, fault) + done.count_of(fault)
    }
    and every shift in @shifts {
      every fault in shift.movable() {
        any other in done { identical(other, fault) }
      }
    }
    and every fault in @unmet { is_shut_out(@shifts, fault) and is_outranked(@shifts, fault) }
    and @hides_no_move()
}

fn Plan.starting_from(reserved: [Shift]) -> Plan { Plan { shifts: copy reserved, unmet: [] } }

fn Search.is_rebooking(self) -> Bool { @done < @rebook_until }

// Books the next fault in one of the shifts.
fn Search.book(edit self, at: Size) {
  proved require @done < @by_urgency.size
  proved require at < @plan.shifts.size and @plan.shifts[at].has_room_for(@by_urgency[@done])

  spec before = @plan.shifts
  @plan.shifts[at].add(@by_urgency[@done])
  prove every fault in @plan.unmet {
    if is_beyond_one_move(before, fault) { is_beyond_one_move(@plan.shifts, fault) }
  } by {
    fuller_allows_no_move(before, @plan.shifts, fault)
  }

  // These two steps only make the proof quicker.
  spec done = @by_urgency[..@done + 1]
  prove every fault: Fault {
    times_booked(@plan.shifts, fault) + @plan.unmet.count_of(fault)
      == times_booked(@reserved, fault) + done.count_of(fault)
  }

  prove every shift in @plan.shifts {
    every fault in shift.movable() {
      any other in done { identical(other, fault) }
    }
  }

  @done += 1
}

// Lists the next fault as unmet.
fn Search.leave_out(edit self) {
  proved require @done < @by_urgency.size and is_shut_out(@plan.shifts, @by_urgency[@done])
  proved require @budget.is_spent() or is_beyond_one_move(@plan.shifts, @by_urgency[@done])

  // All that's booked so far is named, or at least as urgent.
  fault = @by_urgency[@done]
  prove every shift in @plan.shifts { not shift.could_make_room_for(fault) } by {
    prove every other in shift.movable() { not other.is_less_urgent(fault, shift.limits) }

    cannot_make_room(shift, fault)
  }

  @plan.unmet.push(fault)
  if @budget.is_spent() { @plan.stopped_early = true }
  @done += 1
}

// Starts the turns again, with these places for the next fault and for those that were booked.
fn Search.rebook(edit self, take places: Places) {
  proved require @done < @by_urgency.size

  @places = places
  @rebook_until = @done + 1
  @budget.pay_to_rebook(@by_urgency[..@rebook_until], @reserved)
  @plan = Plan.starting_from(@reserved)
  @done = 0
}

fn Search.take_turn(edit self) {
  proved require @done < @by_urgency.size

  fault = @by_urgency[@done]
  if @is_rebooking()
      and @places.get(fault.number) is some(at)
      and @plan.shifts[at].can_take(fault) {
    @book(at)
  } else if cheapest_shift(@plan.shifts, fault) is some(at) {
    // The new places may have opened up room for a fault that was left out earlier. That ends the
    // rebooking, since the less urgent faults have to be packed around it.
    @rebook_until = 0
    @book(at)
  } else if @make_room(fault) is some(places) {
    @rebook(places)
  } else {
    @leave_out()
  }
}

// Books these faults around the named ones. The reserved shifts hold all that it needs of the job.
fn search_for_plan(reserved: [Shift], by_urgency: [Fault], budget: Budget) -> Plan {
  proved require every shift in reserved { shift.movable().is_empty() }
  proved require every shift in reserved { are_by_urgency(by_urgency, shift.limits) }
  claim result.is_so_far(reserved, by_urgency)

  // Only a rebooking sets `done` back, and the budget limits those.
  var search = Search { reserved, by_urgency, budget, plan: Plan.starting_from(reserved) }
  while search.done < by_urgency.size { search.take_turn() }
  search.plan
}
