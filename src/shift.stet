// A shift is what the tamper does in one possession. It runs from the depot to its lowest fault,
// works up the line to its highest, and runs back to the depot.
part proofs/room, proofs/route

import ./fault { Chainage, Fault, are_along_the_line, are_apart }
import ./geometry { Limits }
import ./job { Hundredths, Job, Possession, Tamper, hours_in }

// Whether tamping `work` metres, on a round trip between two chainages, takes at most `seconds`.
// It's work / working speed + travel / travel speed <= hours, multiplied out so that nothing is
// rounded.
pub spec fn is_time_enough(tamper: Tamper, work: Int, low: Int, high: Int, seconds: Int) -> Bool {
  travel = 2 * (high - low) - work
  3600 * (work * tamper.travel_speed + travel * tamper.working_speed)
    <= seconds * tamper.working_speed * tamper.travel_speed
}

pub spec fn total_length(faults: [Fault]) -> Int { faults.sum(fault => fault.end - fault.start) }

// The ends of the stretch that takes in the depot and these faults.
pub spec fn lowest(depot: Int, faults: [Fault]) -> Int {
  claim result <= depot and every fault in faults { result <= fault.start }
  claim result == depot or any fault in faults { result == fault.start }

  last = faults.last() else return depot
  min(lowest(depot, faults[..faults.size - 1]), last.start)
}

pub spec fn highest(depot: Int, faults: [Fault]) -> Int {
  claim result >= depot and every fault in faults { result >= fault.end }
  claim result == depot or any fault in faults { result == fault.end }

  last = faults.last() else return depot
  max(highest(depot, faults[..faults.size - 1]), last.end)
}

// The metres to tamp, and the ends of the stretch that the tamper covers, which includes its depot.
pub data Trip { work: Int, low: Chainage, high: Chainage }

pub fn Trip.idle(tamper: Tamper) -> Trip { Trip { work: 0, low: tamper.depot, high: tamper.depot } }

pub fn Trip.including(self, fault: Fault) -> Trip {
  Trip { work: @work + fault.length(), low: min(@low, fault.start), high: max(@high, fault.end) }
}

pub fn Trip.through(tamper: Tamper, faults: [Fault]) -> Trip {
  claim result.work == total_length(faults)
  claim result.low == lowest(tamper.depot, faults) and result.high == highest(tamper.depot, faults)

  var trip = Trip.idle(tamper)
  for fault in faults { trip = trip.including(fault) }
  trip
}

pub fn Trip.span(self) -> Int { @high - @low }

pub fn Trip.travel(self) -> Int { 2 * @span() - @work }

// The seconds that the trip takes, times both of the tamper's speeds, so that it's a whole number.
fn Trip.scaled_seconds(self, tamper: Tamper) -> Int {
  3600 * (@work * tamper.travel_speed + @travel() * tamper.working_speed)
}

// Returns the time that the trip takes, rounded up to a second.
pub fn Trip.seconds(self, tamper: Tamper) -> Int {
  claim is_time_enough(tamper, @work, @low, @high, result)
  claim not is_time_enough(tamper, @work, @low, @high, result - 1)

  @scaled_seconds(tamper).ceil_div(tamper.working_speed * tamper.travel_speed)
}

// The search asks this hundreds of millions of times, so it doesn't divide.
fn Trip.fits_in(self, tamper: Tamper, length: Duration) -> Bool {
  claim result == is_time_enough(tamper, @work, @low, @high, length.seconds())

  @scaled_seconds(tamper) <= length.seconds() * tamper.working_speed * tamper.travel_speed
}

pub fn Trip.hours(self, tamper: Tamper) -> Hundredths { hours_in(@seconds(tamper)) }

// Whether one trip can treat all of these faults in that many seconds.
pub spec fn can_treat_in(tamper: Tamper, faults: [Fault], seconds: Int) -> Bool {
  (low, high) = (lowest(tamper.depot, faults), highest(tamper.depot, faults))
  is_time_enough(tamper, total_length(faults), low, high, seconds)
}

pub spec fn are_named_by(faults: [Fault], possession: Possession) -> Bool {
  faults.size == possession.named.size
    and every at, number in possession.named { faults[at].number == number }
}

pub type Shift {
  pub readonly possession: Possession,
  pub readonly tamper: Tamper,
  pub readonly limits: Limits,
  pub readonly faults: List<Fault>,
  pub readonly trip: Trip,
}
  // It has every fault that its possession names, and those come first.
  claim @possession.named.size <= @faults.size
    and every at, number in @possession.named { @faults[at].number == number }

  // The possession ends before any measure of any of its faults reaches its limit.
  claim every fault in @faults { fault.is_within(@limits, @possession.closes) }

  // The work and travel fit in the possession's hours.
  claim is_time_enough(
    @tamper,
    @trip.work,
    @trip.low,
    @trip.high,
    (@possession.closes - @possession.opens).seconds(),
  )

  // The trip has all of the work, and reaches the depot and every fault, but goes no further.
  claim @trip.work == @faults.sum(fault => fault.end - fault.start)
  claim @trip.low <= @tamper.depot <= @trip.high
  claim every fault in @faults { @trip.low <= fault.start and fault.end <= @trip.high }
  claim @trip.low == @tamper.depot or any fault in @faults { fault.start == @trip.low }
  claim @trip.high == @tamper.depot or any fault in @faults { fault.end == @trip.high }

// Whether it's the earlier shift, with any number of faults added.
pub spec fn Shift.builds_on(self, earlier: Shift) -> Bool {
  @possession == earlier.possession
    and @tamper == earlier.tamper
    and identical(@limits, earlier.limits)
    and earlier.faults.size <= @faults.size
    and identical(@faults[..earlier.faults.size], earlier.faults)
}

pub spec fn times_booked(shifts: [Shift], fault: Fault) -> Int {
  shifts.sum(shift => shift.faults.count_of(fault))
}

// Whether there's a shift for each of the job's possessions, with its tamper and its limits.
pub spec fn are_for(shifts: [Shift], job: Job) -> Bool {
  shifts.size == job.possessions.size and every at, shift in shifts {
    shift.possession == job.possessions[at]
      and shift.tamper == job.tamper
      and identical(shift.limits, job.limits)
  }
}

pub fn Shift.new(possession: Possession, tamper: Tamper, limits: Limits, named: [Fault]) -> Shift {
  proved require are_named_by(named, possession)
  proved require every fault in named { fault.is_within(limits, possession.closes) }
  proved require can_treat_in(tamper, named, (possession.closes - possession.opens).seconds())

  Shift { possession, tamper, limits, faults: named, trip: Trip.through(tamper, named) }
}

// The faults that its possession doesn't name.
pub fn Shift.movable(self) -> [Fault] { @faults[@possession.named.size..] }

pub fn Shift.seconds(self) -> Int { @trip.seconds(@tamper) }

pub fn Shift.ends_in_time_for(self, fault: Fault) -> Bool {
  fault.is_within(@limits, @possession.closes)
}

// Whether the shift would still keep both rules with this fault added.
pub spec fn Shift.has_room_for(self, fault: Fault) -> Bool {
  work = @trip.work + fault.end - fault.start
  low = min(@trip.low, fault.start)
  high = max(@trip.high, fault.end)
  fault.is_within(@limits, @possession.closes)
    and is_time_enough(@tamper, work, low, high, (@possession.closes - @possession.opens).seconds())
}

// Whether `own` would keep its place if the shift had to make room for the fault.
pub spec fn Shift.keeps(self, own: Fault, fault: Fault) -> Bool {
  @possession.named.has(own.number) or not own.is_less_urgent(fault, @limits)
}

// Whether it would have room if the unnamed faults that are less urgent than this one were taken
// out.
pub spec fn Shift.could_make_room_for(self, fault: Fault) -> Bool {
  kept = @faults.filter(other => @keeps(other, fault))
  work = total_length(kept) + fault.end - fault.start
  low = min(lowest(@tamper.depot, kept), fault.start)
  high = max(highest(@tamper.depot, kept), fault.end)
  fault.is_within(@limits, @possession.closes)
    and is_time_enough(@tamper, work, low, high, (@possession.closes - @possession.opens).seconds())
}

// Whether it would have room if its fault at `leaving` were taken out.
pub spec fn Shift.has_room_instead(self, fault: Fault, leaving: Int) -> Bool {
  0 <= leaving < @faults.size
    and fault.is_within(@limits, @possession.closes)
    and can_treat_in(
      @tamper,
      @faults[..leaving] + @faults[leaving + 1..] + [fault],
      (@possession.closes - @possession.opens).seconds(),
    )
}

pub fn Shift.can_take(self, fault: Fault) -> Bool {
  claim result == @has_room_for(fault)

  @trip.including(fault).fits_in(@tamper, @possession.length()) and @ends_in_time_for(fault)
}

// `leaving` is the index of one of its own faults.
pub fn Shift.can_take_instead(self, fault: Fault, leaving: Size) -> Bool {
  require leaving < @faults.size
  claim result == @has_room_instead(fault, leaving)

  // Only a fault at one end of the trip shortens it by leaving.
  own = @faults[leaving]
  var trip = Trip { ..@trip, work: @trip.work - own.length() }
  if own.start == @trip.low or own.end == @trip.high {
    (before, after) =
      (Trip.through(@tamper, @faults[..leaving]), Trip.through(@tamper, @faults[leaving + 1..]))
    trip = Trip { ..trip, low: min(before.low, after.low), high: max(before.high, after.high) }
  }

  spec kept = @faults[..leaving] + @faults[leaving + 1..]
  prove trip.including(fault).work == total_length(kept + [fault])
  prove trip.including(fault).low == lowest(@tamper.depot, kept + [fault])
  prove trip.including(fault).high == highest(@tamper.depot, kept + [fault])

  trip.including(fault).fits_in(@tamper, @possession.length()) and @ends_in_time_for(fault)
}

pub fn Shift.add(edit self, fault: Fault) {
  proved require @has_room_for(fault)

  // Adding one fault never makes room for another.
  claim every other: Fault {
    if @has_room_for(other) { (old self).has_room_for(other) }
  }

  claim every other: Fault {
    if @could_make_room_for(other) { (old self).could_make_room_for(other) }
  } by {
    adding_makes_no_room(old self, self, fault, other)
  }

  claim every other: Fault {
    every leaving in 0..@faults.size {
      if @has_room_instead(other, leaving) {
        (old self).has_room_instead(other, leaving) or (old self).has_room_for(other)
      }
    }
  } by {
    adding_frees_no_room(old self, self, fault, other, leaving)
  }

  @trip = @trip.including(fault)
  @faults.push(fault)
}

// Where the tamper is once it has tamped these faults in order.
spec fn position_after(depot: Int, route: [Fault]) -> Int { route.last()?.end else depot }

// The metres that it travels to reach each fault from the one before, or from the depot.
spec fn outward_travel(depot: Int, route: [Fault]) -> Int {
  last = route.last() else return 0
  earlier = route[..route.size - 1]
  outward_travel(depot, earlier) + (last.start - position_after(depot, earlier)).abs()
}

// The same, with the run home.
pub spec fn route_travel(depot: Int, route: [Fault]) -> Int {
  outward_travel(depot, route) + (depot - position_after(depot, route)).abs()
}

// Returns the faults in the order that they're tamped.
pub fn Shift.route(self) -> List<Fault> {
  proved require are_apart(@faults)
  claim is_permutation(result, @faults) and are_along_the_line(result)

  // Followed leg by leg, the route is as long as the trip says, and fits in the possession's hours.
  spec work = total_length(result)
  spec travel = route_travel(@tamper.depot, result)
  claim work == @trip.work and travel == @trip.travel()
  claim 3600 * (work * @tamper.travel_speed + travel * @tamper.working_speed)
    <= (@possession.closes - @possession.opens).seconds() * @tamper.working_speed
      * @tamper.travel_speed

  route = @faults.sorted_by(fault => fault.start)
  proof route_is_round_trip(self, route)
  route
}
