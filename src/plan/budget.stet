// How long the search may go on, and what each way of making room costs.
part of plan

// A try is one test of a fault against a shift. Counting those, and not the time, gives a job the
// same plan on any machine. Each cost below is about the most tries that its step could take, so
// changing one changes the plans of the jobs that spend their budgets.
pub data Budget { tries: Int }

// This is a few seconds of work.
const full_budget = Budget { tries: 400_000_000 }

// Repackings would soon spend it all, so the last of it is kept for moving one fault aside.
const kept_for_moves = 100_000_000

fn Budget.is_spent(self) -> Bool { @tries <= 0 }

// The fault that needs room is tried in place of each of the shift's own.
fn Budget.pay_to_swap(edit self, shift: Shift) { @tries -= shift.faults.size }

// The one that would leave is tried against every shift.
fn Budget.pay_to_move(edit self, shifts: [Shift]) { @tries -= shifts.size }

// Each of the faults is tried against every shift again.
fn Budget.pay_to_rebook(edit self, faults: [Fault], shifts: [Shift]) {
  @tries -= faults.size * shifts.size
}

// Each pass tries all the booked faults, and the one that needs room, against every shift. Returns
// false, and pays nothing, if that would take from what's kept for moves.
fn Budget.pay_to_repack(edit self, shifts: [Shift], passes: Int) -> Bool {
  cost = passes * (shifts.sum(shift => shift.faults.size) + 1) * shifts.size
  if cost > @tries - kept_for_moves { return false }
  @tries -= cost
  true
}
