// Lemmas that tie a trip's round-trip formula to the route that the tamper really takes.
part of shift

// Once it has reached the first fault, the tamper only moves up the line.
proof fn outward_legs_add_up(depot: Int, route: [Fault]) {
  require not route.is_empty(), are_along_the_line(route)
  claim outward_travel(depot, route) + total_length(route)
    == (route[0].start - depot).abs() + route[route.size - 1].end - route[0].start

  if route.size > 1 { outward_legs_add_up(depot, route[..route.size - 1]) }
}

proof fn route_is_round_trip(shift: Shift, route: [Fault]) {
  require is_permutation(route, shift.faults), are_along_the_line(route)
  claim total_length(route) == shift.trip.work
  claim route_travel(shift.tamper.depot, route)
    == 2 * (shift.trip.high - shift.trip.low) - shift.trip.work

  depot = shift.tamper.depot
  if not route.is_empty() { outward_legs_add_up(depot, route) }
}
