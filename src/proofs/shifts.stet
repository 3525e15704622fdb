// A lemma that carries what's true of a line's faults over to each shift's.
part of plan

proof fn shifts_are_apart(shifts: [Shift], faults: [Fault]) {
  require every fault: Fault { times_booked(shifts, fault) <= faults.count_of(fault) }
  claim if are_apart(faults) {
    every shift in shifts { are_apart(shift.faults) }
  }

  if are_apart(faults) {
    prove every at, shift in shifts { are_apart(shift.faults) } by {
      chosen_are_apart(shift.faults, faults)
    }
  }
}
