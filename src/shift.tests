import ./samples { fault_at, sample_limits, sample_tamper, weekend }

fn shift_of(length: Duration, depot: Chainage = 0) -> Shift {
  Shift.new(weekend(0, length), Tamper { ..sample_tamper, depot }, sample_limits, [])
}

fn Shift.offer(edit self, fault: Fault) {
  if @can_take(fault) { @add(fault) }
}

test "a fault fits when the work and the run there and back use every second, and not one more" {
  // Tamping 500 m takes an hour, and so does travelling 4,750 m out and 5,250 m back.
  fault = fault_at(4_750, 500, 30.0)
  expect shift_of(2h).can_take(fault)
  expect not shift_of(2h - 1s).can_take(fault)
}

test "part of a second counts as a whole one" {
  // One metre takes 7.2 s to tamp, and 0.36 s to come back from.
  fault = fault_at(0, 1, 30.0)
  expect Trip.through(sample_tamper, [fault]).seconds(sample_tamper) == 8
  expect shift_of(8s).can_take(fault) and not shift_of(7s).can_take(fault)
}

test "the possession has to close before the limit, even if the work would be done by then" {
  fault = fault_at(0, 10, 5.5)  // Its limit is reached at noon on Saturday.
  expect shift_of(12h - 1s).can_take(fault)
  expect not shift_of(12h).can_take(fault)
}

test "faults on the way share the travel" {
  var shift = shift_of(8h)
  shift.offer(fault_at(9_000, 100, 30.0))
  shift.offer(fault_at(2_000, 100, 30.0))
  expect shift.trip.travel() == 18_000
  expect shift.route().map(fault => fault.start) == [2_000, 9_000]
}

test "a fault that leaves gives up its work, and its travel too if it's at the end of the trip" {
  // These take 0.1 h each to tamp, and the whole trip takes 2.19 h.
  var shift = shift_of(2h + 684s)
  shift.offer(fault_at(2_000, 50, 30.0))
  shift.offer(fault_at(9_950, 50, 30.0))
  (near, far) = (0, 1)
  expect shift.can_take_instead(fault_at(3_000, 50, 30.0), near)
  expect not shift.can_take_instead(fault_at(3_000, 51, 30.0), near)
  expect shift.can_take_instead(fault_at(3_000, 700, 30.0), far)
  expect not shift.can_take_instead(fault_at(3_000, 50, 5.0), far)
}

test "a trip is as long as the route when it's followed leg by leg" (
  depot: u16,
  stretches: List<(u8, u8)>,
) {
  var shift = shift_of(8h, depot), start = 0
  for (gap, length) in stretches {
    start += 40 * Int(gap)
    shift.offer(fault_at(start, Int(length) + 1, 30.0))
    start += Int(length) + 1
  }

  var position = Int(depot), travel = 0, work = 0
  for fault in shift.route() {
    travel += (fault.start - position).abs()
    work += fault.end - fault.start
    position = fault.end
  }

  travel += (position - depot).abs()
  expect (shift.trip.work, shift.trip.travel()) == (work, travel)
  expect 20 * work + travel <= 80_000  // Eight hours, in metres at the travel speed.
}
