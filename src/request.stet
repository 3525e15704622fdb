// The weekends to ask for, so that the faults which the plan can't meet would be met.
import time { Date }
import ./fault { Fault, only_worsens }
import ./job { Day, Hundredths, Job, can_ask_for, end_of_monday, hundredth_of_an_hour }
import ./need { Need }
import ./shift { Trip, can_treat_in, highest, is_time_enough, lowest, total_length }

// A possession from 00:00 on its date, for these faults.
pub type Request {
  pub readonly date: Day,
  pub readonly hours: Hundredths,
  pub readonly faults: List<Fault>,
  trip: Trip,
  // The end of Monday, unless a possession on offer or one of its faults' limits comes first.
  free_until: Moment,
}

pub data Requests {
  weekends: List<Request>,  // in order of date
  none_found: List<Fault>,
}

// Whether the job would take this weekend, and treat its faults in these whole steps but no fewer.
spec fn Request.is_sound(self, job: Job) -> Bool {
  opens = @date.start_of_day()
  closes = opens + 36s * @hours.units
  can_ask_for(@date, @hours, time.date(job.surveyed))
    and every other in job.possessions { closes <= other.opens or other.closes <= opens }
    and every fault in @faults { fault.is_within(job.limits, closes) }
    and @hours.units % job.booking_step.units == 0
    and can_treat_in(job.tamper, @faults, 36 * @hours.units)
    and not can_treat_in(job.tamper, @faults, 36 * (@hours.units - job.booking_step.units))
}

// Whether its private fields are right, and it's sound once it has a fault.
spec fn Request.is_for(self, job: Job) -> Bool {
  @date.weekday() >= 6
    and @date >= time.date(job.surveyed)
    and @free_until <= end_of_monday(@date)
    and every other in job.possessions {
      @free_until <= other.opens or other.closes <= @date.start_of_day()
    }
    and every fault in @faults { fault.is_within(job.limits, @free_until) }
    and @trip.work == total_length(@faults)
    and @trip.low == lowest(job.tamper.depot, @faults)
    and @trip.high == highest(job.tamper.depot, @faults)
    and (@faults.is_empty() or @is_sound(job))
}

// Whether each is on a later weekend than those before it, so that none can overlap another.
spec fn are_weekends_apart(requests: [Request]) -> Bool {
  every later in 0..requests.size {
    every at in 0..later {
      end_of_monday(requests[at].date) < requests[later].date.start_of_day()
    }
  }
}

spec fn times_requested(requests: [Request], fault: Fault) -> Int {
  requests.sum(request => request.faults.count_of(fault))
}

// Returns a request with no faults yet.
fn Request.new(job: Job, date: Day) -> Request {
  proved require date.weekday() >= 6 and date >= time.date(job.surveyed)
  claim result.is_for(job) and result.date == date and result.faults.is_empty()

  var free_until = end_of_monday(date)
  for possession in job.possessions {
    if possession.closes > date.start_of_day() { free_until = min(free_until, possession.opens) }
  }

  Request { date, hours: 0, faults: [], trip: Trip.idle(job.tamper), free_until }
}

fn hours_to_book(job: Job, trip: Trip) -> Hundredths {
  // They're the fewest whole steps that are enough.
  spec step = job.booking_step.units
  claim result.units % step == 0
  claim is_time_enough(job.tamper, trip.work, trip.low, trip.high, 36 * result.units)
  claim not is_time_enough(job.tamper, trip.work, trip.low, trip.high, 36 * (result.units - step))

  Hundredths.units(trip.hours(job.tamper).units.round_up(job.booking_step.units))
}

fn Request.can_take(self, job: Job, fault: Fault) -> Bool {
  (opens, trip) = (@date.start_of_day(), @trip.including(fault))

  // Most weekends in a long search are too full even for the exact hours, so skip their rounding.
  if opens + hundredth_of_an_hour * trip.hours(job.tamper).units > @free_until { return false }

  closes = opens + hundredth_of_an_hour * hours_to_book(job, trip).units
  closes <= @free_until and fault.is_within(job.limits, closes)
}

fn Request.add(edit self, job: Job, fault: Fault) {
  proved require @is_for(job) and @can_take(job, fault)
  claim @is_for(job) and @date == old @date and identical(@faults, old @faults + [fault])

  spec before = @free_until
  @trip = @trip.including(fault)
  @hours = hours_to_book(job, @trip)
  @free_until = min(@free_until, fault.deadline(job.limits) - 1s)
  @faults.push(fault)

  spec closes = @date.start_of_day() + 36s * @hours.units
  prove @hours > 0
  prove can_ask_for(@date, @hours, time.date(job.surveyed))
  prove closes < fault.deadline(job.limits)
  prove closes <= @free_until
  prove every other in @faults { other.is_within(job.limits, @free_until) } by {
    only_worsens(other, job.limits, @free_until, before)
  }

  prove every other in @faults { other.is_within(job.limits, closes) }
}

// Returns an empty request for each weekend from the survey until `last`.
fn weekends_until(job: Job, last: Date) -> List<Request> {
  claim every request in result { request.is_for(job) and request.faults.is_empty() }
  claim are_weekends_apart(result)

  surveyed = job.survey_day()
  var weekends = List<Request>()
  for at, date in surveyed.through(last) {
    invariant every request in weekends { request.date.day_number() < surveyed.day_number() + at }

    is_first_day = date.weekday() == 6 or date.weekday() == 7 and date == surveyed
    if is_first_day and Day.of(date) is some(day) { weekends.push(Request.new(job, day)) }
  }

  weekends
}

fn needed_day(job: Job, fault: Fault) -> Date? {
  if Need.of(job, fault).weekend is :open(date) { date } else { none }
}

fn last_with_room(weekends: [Request], job: Job, fault: Fault, needed: Date) -> Size? {
  claim if result is some(at) { at < weekends.size and weekends[at].can_take(job, fault) }

  weekends.find_last_where(request => request.date <= needed and request.can_take(job, fault))
}

// `unmet` has the most urgent first. Whether a fault joins a weekend depends only on the more
// urgent ones there, so each can be carried all the way back before the next has its turn.
pub fn Requests.of(job: Job, unmet: [Fault]) -> Requests {
  // The job would take any or all of the weekends, and each could treat its faults.
  claim every request in result.weekends { request.is_sound(job) }
  claim are_weekends_apart(result.weekends)

  // Each unmet fault is in just one of them, or else none was found for it.
  claim every fault: Fault {
    times_requested(result.weekends, fault) + result.none_found.count_of(fault)
      == unmet.count_of(fault)
  }

  needs = unmet.map(fault => needed_day(job, fault))
  last = needs.filter_map(need => need).max() else job.survey_day()
  var weekends = weekends_until(job, last), none_found = List<Fault>()
  for turn, fault in unmet {
    invariant every request in weekends { request.is_for(job) }
    invariant are_weekends_apart(weekends)

    if needs[turn] is some(day) and last_with_room(weekends, job, fault, day) is some(at) {
      weekends[at].add(job, fault)
    } else {
      none_found.push(fault)
    }
  }

  Requests { weekends: weekends.filter(request => not request.faults.is_empty()), none_found }
}
