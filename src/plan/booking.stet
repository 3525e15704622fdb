// Books faults where there's room already, and moves none.
part of plan

// How much further the tamper has to go out to take in this fault.
spec fn detour(shift: Shift, fault: Fault) -> Int {
  max(shift.trip.low - fault.start, 0) + max(fault.end - shift.trip.high, 0)
}

spec fn is_cheapest(shifts: [Shift], chosen: Int, fault: Fault) -> Bool {
  0 <= chosen < shifts.size and every at, shift in shifts {
    least = detour(shifts[chosen], fault)
    not shift.has_room_for(fault)
      or least < detour(shift, fault)
      or least == detour(shift, fault) and at <= chosen
  }
}

// Finds the shift to which the fault adds the least time, so that neighbours share their travel.
// The latest wins a tie, which keeps the early weekends for faults that can't wait.
fn cheapest_shift(shifts: [Shift], fault: Fault) -> Size? {
  claim match result {
    some(at) => at < shifts.size and shifts[at].has_room_for(fault)
    none => is_shut_out(shifts, fault)
  }

  claim if result is some(at) { is_cheapest(shifts, at, fault) }

  var best: Size? = none, least = 0
  for at, shift in shifts {
    invariant match best {
      some(chosen) =>
        is_cheapest(shifts[..at], chosen, fault) and least == detour(shifts[chosen], fault)
      none => is_shut_out(shifts[..at], fault)
    }

    cost = shift.trip.including(fault).span() - shift.trip.span()
    if (best is none or cost <= least) and shift.can_take(fault) {
      best = at
      least = cost
    }
  }

  best
}

// Books each fault in turn, and returns those for which there's no room.
fn book_each(edit shifts: List<Shift>, faults: [Fault]) -> List<Fault> {
  claim shifts.size == (old shifts).size
  claim every at, shift in shifts { shift.builds_on((old shifts)[at]) }
  claim every fault: Fault {
    times_booked(shifts, fault) + result.count_of(fault)
      == times_booked(old shifts, fault) + faults.count_of(fault)
  }

  claim every fault in result { is_shut_out(shifts, fault) }

  var left = List<Fault>()
  for done, fault in faults {
    // Each fault so far is either booked or left.
    invariant every other: Fault {
      times_booked(shifts, other) + left.count_of(other)
        == times_booked(old shifts, other) + faults[..done].count_of(other)
    }

    // One pass is enough, since a shift only gets fuller.
    invariant every other in left { is_shut_out(shifts, other) }

    match cheapest_shift(shifts, fault) {
      some(at) => shifts[at].add(fault)
      none => left.push(fault)
    }
  }

  left
}
