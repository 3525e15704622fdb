// Lemmas about the room that a shift could make by giving up some of its faults.
part of shift

// A shift with no less urgent faults, apart from named ones, has nothing to give up.
pub proof fn cannot_make_room(shift: Shift, fault: Fault) {
  require every other in shift.movable() { not other.is_less_urgent(fault, shift.limits) }
  claim shift.could_make_room_for(fault) == shift.has_room_for(fault)

  prove identical(shift.faults.filter(other => shift.keeps(other, fault)), shift.faults)
}

proof fn more_takes_longer(
  tamper: Tamper,
  work: Int,
  low: Int,
  high: Int,
  more: Int,
  lower: Int,
  higher: Int,
  seconds: Int,
) {
  require work <= more, lower <= low, high <= higher
  claim if is_time_enough(tamper, more, lower, higher, seconds) {
    is_time_enough(tamper, work, low, high, seconds)
  }
}

proof fn adding_makes_no_room(before: Shift, after: Shift, added: Fault, fault: Fault) {
  require identical(after.faults, before.faults + [added]), identical(after.limits, before.limits)
  require after.tamper == before.tamper, after.possession == before.possession
  claim if after.could_make_room_for(fault) { before.could_make_room_for(fault) }

  depot = before.tamper.depot
  kept = before.faults.filter(other => before.keeps(other, fault))
  more = after.faults.filter(other => after.keeps(other, fault))
  more_takes_longer(
    before.tamper,
    total_length(kept) + fault.end - fault.start,
    min(lowest(depot, kept), fault.start),
    max(highest(depot, kept), fault.end),
    total_length(more) + fault.end - fault.start,
    min(lowest(depot, more), fault.start),
    max(highest(depot, more), fault.end),
    (before.possession.closes - before.possession.opens).seconds(),
  )
}

proof fn fewer_take_no_longer(tamper: Tamper, fewer: [Fault], faults: [Fault], seconds: Int) {
  require total_length(fewer) <= total_length(faults)
  require every fault in fewer {
    any other in faults { identical(other, fault) }
  }

  claim if can_treat_in(tamper, faults, seconds) { can_treat_in(tamper, fewer, seconds) }

  more_takes_longer(
    tamper,
    total_length(fewer),
    lowest(tamper.depot, fewer),
    highest(tamper.depot, fewer),
    total_length(faults),
    lowest(tamper.depot, faults),
    highest(tamper.depot, faults),
    seconds,
  )
}

proof fn room_is_time_for_all(shift: Shift, fault: Fault) {
  claim shift.has_room_for(fault)
    == (fault.is_within(shift.limits, shift.possession.closes)
      and can_treat_in(
        shift.tamper,
        shift.faults + [fault],
        (shift.possession.closes - shift.possession.opens).seconds(),
      ))
}

// Giving up a fault that was added later leaves no more room than the shift had before it.
pub proof fn gives_back_no_more(earlier: Shift, shift: Shift, fault: Fault, leaving: Int) {
  require shift.builds_on(earlier), earlier.faults.size <= leaving < shift.faults.size
  claim if shift.has_room_instead(fault, leaving) { earlier.has_room_for(fault) }

  room_is_time_for_all(earlier, fault)
  spec rest = shift.faults[earlier.faults.size..leaving] + shift.faults[leaving + 1..]
  spec all = shift.faults[..leaving] + shift.faults[leaving + 1..] + [fault]
  prove identical(all, earlier.faults + rest + [fault])
  prove total_length(rest) >= 0
  fewer_take_no_longer(
    shift.tamper,
    earlier.faults + [fault],
    all,
    (shift.possession.closes - shift.possession.opens).seconds(),
  )
}

proof fn adding_frees_no_room(
  before: Shift,
  after: Shift,
  added: Fault,
  fault: Fault,
  leaving: Int,
) {
  require identical(after.faults, before.faults + [added]), identical(after.limits, before.limits)
  require after.tamper == before.tamper, after.possession == before.possession
  require 0 <= leaving < after.faults.size
  claim if after.has_room_instead(fault, leaving) {
    before.has_room_instead(fault, leaving) or before.has_room_for(fault)
  }

  if leaving == before.faults.size {
    gives_back_no_more(before, after, fault, leaving)
  } else {
    spec kept = before.faults[..leaving] + before.faults[leaving + 1..]
    spec all = after.faults[..leaving] + after.faults[leaving + 1..] + [fault]
    fewer_take_no_longer(
      before.tamper,
      kept + [fault],
      all,
      (before.possession.closes - before.possession.opens).seconds(),
    )
  }
}
