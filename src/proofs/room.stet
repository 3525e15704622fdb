// Lemmas about the room that a shift could make by giving up its less urgent faults.
part of shift

// A shift with no less urgent faults, apart from named ones, has nothing to give up.
pub proof fn cannot_make_room(shift: Shift, fault: Fault) {
  require every other in shift.movable() { not other.is_less_urgent(fault, shift.limits) }
  claim shift.could_make_room_for(fault) == shift.has_room_for(fault)

  prove identical(shift.faults.filter(other => shift.keeps(other, fault)), shift.faults)
}

proof fn more_takes_longer(
  tamper: Tamper,
  work: Int,
  low: Int,
  high: Int,
  more: Int,
  lower: Int,
  higher: Int,
  seconds: Int,
) {
  require work <= more, lower <= low, high <= higher
  claim if is_time_enough(tamper, more, lower, higher, seconds) {
    is_time_enough(tamper, work, low, high, seconds)
  }
}

proof fn adding_makes_no_room(before: Shift, after: Shift, added: Fault, fault: Fault) {
  require identical(after.faults, before.faults + [added]), identical(after.limits, before.limits)
  require after.tamper == before.tamper, after.possession == before.possession
  claim if after.could_make_room_for(fault) { before.could_make_room_for(fault) }

  depot = before.tamper.depot
  kept = before.faults.filter(other => before.keeps(other, fault))
  more = after.faults.filter(other => after.keeps(other, fault))
  more_takes_longer(
    before.tamper,
    total_length(kept) + fault.end - fault.start,
    min(lowest(depot, kept), fault.start),
    max(highest(depot, kept), fault.end),
    total_length(more) + fault.end - fault.start,
    min(lowest(depot, more), fault.start),
    max(highest(depot, more), fault.end),
    (before.possession.closes - before.possession.opens).seconds(),
  )
}
