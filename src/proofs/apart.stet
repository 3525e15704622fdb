// Lemmas about faults that don't overlap.
part of fault

// Any choice of faults that don't overlap, with none taken twice, don't overlap either.
pub proof fn chosen_are_apart(chosen: [Fault], faults: [Fault]) {
  require are_apart(faults)
  require every fault in chosen { chosen.count_of(fault) <= faults.count_of(fault) }
  claim are_apart(chosen)

  prove every later in 0..chosen.size {
    every at in 0..later {
      chosen[at].end <= chosen[later].start or chosen[later].end <= chosen[at].start
    }
  } by {
    count_of_identical(chosen, chosen[at])
  }
}
