// Lemmas about making room for a fault by moving one other.
part of plan

// No move helps in a shift whose named faults already leave no room.
proof fn no_move_helps_without_room(reserved: [Shift], shifts: [Shift], at: Int, fault: Fault) {
  require build_on(shifts, reserved), 0 <= at < shifts.size
  require not reserved[at].has_room_for(fault)
  claim no_move_helps(shifts, at, fault)

  shift = shifts[at]
  prove every leaving in shift.possession.named.size..shift.faults.size {
    not shift.has_room_instead(fault, leaving)
  } by {
    gives_back_no_more(reserved[at], shift, fault, leaving)
  }
}

// Booking more faults never makes a move possible for one that's been left out.
proof fn fuller_allows_no_move(before: [Shift], after: [Shift], fault: Fault) {
  require before.size == after.size, is_shut_out(before, fault)
  require every at, shift in after {
    shift.builds_on(before[at])
      and every other: Fault {
        if shift.has_room_for(other) { before[at].has_room_for(other) }
      }
      and every leaving in 0..shift.faults.size {
        if shift.has_room_instead(fault, leaving) { before[at].has_room_instead(fault, leaving) }
      }
  }

  claim if is_beyond_one_move(before, fault) { is_beyond_one_move(after, fault) }
}
