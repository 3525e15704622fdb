// Packs faults into possessions: the named ones where they belong, and then the most urgent first.
// This file says what a sound plan is, and those in src/plan find one.
part plan/booking, plan/budget, plan/room, plan/search, proofs/moves, proofs/shifts

import ./fault { Fault, are_apart, are_by_urgency, chosen_are_apart, most_urgent_first }
import ./job { BookingStep, Job }
import ./reserve { Reserved }
import ./shift { Shift, are_for, cannot_make_room, gives_back_no_more, times_booked }

pub data Plan {
  shifts: List<Shift>,          // one for each possession
  unmet: List<Fault>,           // the most urgent first
  stopped_early: Bool = false,  // whether a fault was left out once the search's budget was spent
}

spec fn is_shut_out(shifts: [Shift], fault: Fault) -> Bool {
  every shift in shifts { not shift.has_room_for(fault) }
}

// Whether there'd be no room for it even if the less urgent faults that aren't named were taken
// out.
spec fn is_outranked(shifts: [Shift], fault: Fault) -> Bool {
  every shift in shifts { not shift.could_make_room_for(fault) }
}

// Whether no shift has room for the fault, but for the one that it's in.
spec fn is_stuck(shifts: [Shift], at: Int, fault: Fault) -> Bool {
  every to, other in shifts { to == at or not other.has_room_for(fault) }
}

// Whether each unnamed fault of this shift either has nowhere to go, or wouldn't leave enough room.
spec fn no_move_helps(shifts: [Shift], at: Int, fault: Fault) -> Bool {
  shift = shifts.get(at) else return true
  every leaving in shift.possession.named.size..shift.faults.size {
    not shift.has_room_instead(fault, leaving) or is_stuck(shifts, at, shift.faults[leaving])
  }
}

// Whether there'd be no room for it even if any one fault that isn't named went to another shift.
spec fn is_beyond_one_move(shifts: [Shift], fault: Fault) -> Bool {
  every at in 0..shifts.size { no_move_helps(shifts, at, fault) }
}

// Whether no unmet fault is one move from being met, or else the plan says that one may be.
spec fn Plan.hides_no_move(self) -> Bool {
  @stopped_early or every fault in @unmet { is_beyond_one_move(@shifts, fault) }
}

// Whether this is a sound plan for just these faults.
pub spec fn Plan.is_for(self, job: Job, faults: [Fault]) -> Bool {
  are_for(@shifts, job)
    and every fault: Fault {
      times_booked(@shifts, fault) + @unmet.count_of(fault) == faults.count_of(fault)
    }
    and every fault in @unmet { is_shut_out(@shifts, fault) and is_outranked(@shifts, fault) }
    and @hides_no_move()
}

// Fails if a possession can't treat the faults that it names.
pub fn make(job: Job, faults: [Fault], budget: Budget = full_budget) -> Plan uses nothing {
  claim if job.possessions.all(possession => possession.named.is_empty()) { succeeds }
  claim if succeeds { are_for(result.shifts, job) }

  // A fault that a possession names is treated in it.
  claim if succeeds {
    every at, possession in job.possessions {
      every number in possession.named {
        any fault in result.shifts[at].faults { fault.number == number }
      }
    }
  }

  // No fault is lost, repeated or made up.
  claim if succeeds {
    every fault: Fault {
      times_booked(result.shifts, fault) + result.unmet.count_of(fault) == faults.count_of(fault)
    }
  }

  // No fault is left out while a possession that ends in time has room for it.
  claim if succeeds {
    every fault in result.unmet { is_shut_out(result.shifts, fault) }
  }

  // Nor is one left out so that less urgent ones can have the room, unless they're named.
  claim if succeeds {
    every fault in result.unmet { is_outranked(result.shifts, fault) }
  }

  // Nor is one that moving another would fit, unless the plan says that the search stopped early.
  claim if succeeds { result.hides_no_move() }

  claim if succeeds and are_apart(faults) {
    every shift in result.shifts { are_apart(shift.faults) }
  }

  Reserved { shifts: reserved, others } = Reserved.of(job, faults)
  plan = search_for_plan(reserved, most_urgent_first(others, job.limits), budget)
  proof shifts_are_apart(plan.shifts, faults)
  plan
}

// The booking step never changes what the possessions on offer treat, or whether there's a plan.
pub proof fn booking_step_is_ignored(job: Job, booking_step: BookingStep, faults: [Fault]) {
  claim if make(job, faults) returns plan {
    make(Job { ..job, booking_step }, faults) returns again and identical(again, plan)
  }
}
