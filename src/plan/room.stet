// The ways to make room for a fault that no shift has room for. Each only proposes new places for
// the faults, and the search then books them there.
part of plan

const passes_each_way = 10

// The index of each movable fault's shift, by the fault's number.
type Places = Map<Int, Size>

fn places_in(shifts: [Shift]) -> Places {
  var places = Places()
  for at, shift in shifts {
    for fault in shift.movable() { places[fault.number] = at }
  }

  places
}

// Looks for places for this fault and for all that are booked. Those may move unless they're named,
// but none is dropped.
fn Search.make_room(edit self, fault: Fault) -> Places? {
  claim if result is none and not @budget.is_spent() { is_beyond_one_move(@plan.shifts, fault) }

  if @budget.is_spent() { return none }

  if not @reserved.any(shift => shift.can_take(fault)) {
    prove every at in 0..@plan.shifts.size { no_move_helps(@plan.shifts, at, fault) } by {
      no_move_helps_without_room(@reserved, @plan.shifts, at, fault)
    }

    return none
  }

  if @move_one_aside(fault) is some(places) { return places }

  // A fault that's been left out before gets no second repacking.
  if @is_rebooking() or not @budget.pay_to_repack(@plan.shifts, 2 * passes_each_way) { return none }
  places_in(try @repack(@plan.shifts.flat_map(shift => copy shift.movable()) + [fault]))
}

// Looks for a booked fault that could go to another shift, and leave room for this one.
fn Search.move_one_aside(edit self, fault: Fault) -> Places? {
  claim if result is none { is_beyond_one_move(@plan.shifts, fault) }

  shifts = @plan.shifts
  for at, shift in shifts {
    invariant every tried in 0..at { no_move_helps(shifts, tried, fault) }

    if not @reserved[at].can_take(fault) {
      proof no_move_helps_without_room(@reserved, shifts, at, fault)
      continue
    }

    @budget.pay_to_swap(shift)
    for leaving in shift.possession.named.size..shift.faults.size {
      invariant every tried in shift.possession.named.size..leaving {
        not shift.has_room_instead(fault, tried) or is_stuck(shifts, at, shift.faults[tried])
      }

      if not shift.can_take_instead(fault, leaving) { continue }
      moved = shift.faults[leaving]
      @budget.pay_to_move(shifts)
      for to, other in reverse shifts {
        invariant every tried in to..shifts.size {
          tried == at or not shifts[tried].has_room_for(moved)
        }

        if to == at or not other.can_take(moved) { continue }
        var places = places_in(shifts)
        places[moved.number] = to
        places[fault.number] = at
        return places
      }
    }
  }

  none
}

// Looks for a way to book all of these faults afresh, around the named ones. Taking them along the
// line gathers neighbours into one shift, and any that are left over go first in the next pass.
fn Search.repack(self, faults: [Fault]) -> List<Shift>? {
  claim if result is some(shifts) {
    build_on(shifts, @reserved) and every fault: Fault {
      times_booked(shifts, fault) == times_booked(@reserved, fault) + faults.count_of(fault)
    }
  }

  for direction in [1, -1] {
    var order = faults.sorted_by(fault => direction * fault.start)
    for _ in 0..passes_each_way {
      var shifts = copy @reserved
      left = book_each(edit shifts, order)
      if left.is_empty() { return shifts }

      numbers = Set.of(left.map(fault => fault.number))
      order.sort_by(fault => not numbers.has(fault.number))
    }
  }

  none
}
