// The weekends to ask for, so that the faults which the plan can't meet would be met.
import time { Date }
import ./fault { Fault }
import ./job { Day, Hundredths, Job, end_of_monday, hundredth_of_an_hour }
import ./need { Need }
import ./shift { Trip }

// A possession from 00:00 on its date, for these faults.
pub type Request {
  pub readonly date: Day,
  pub readonly hours: Hundredths,
  pub readonly faults: List<Fault>,
  trip: Trip,
  free_until: Moment,  // the end of Monday, unless a possession on offer comes first
}

pub data Requests {
  weekends: List<Request>,  // in order of date
  none_found: List<Fault>,
}

// Returns a request with no faults yet.
fn Request.new(job: Job, date: Day) -> Request {
  var free_until = end_of_monday(date)
  for possession in job.possessions {
    if possession.closes > date.start_of_day() { free_until = min(free_until, possession.opens) }
  }

  Request { date, hours: 0, faults: [], trip: Trip.idle(job.tamper), free_until }
}

fn Request.can_take(self, job: Job, fault: Fault) -> Bool {
  hours = @trip.including(fault).hours(job.tamper)
  closes = @date.start_of_day() + hundredth_of_an_hour * hours.units
  closes <= @free_until
    and fault.is_within(job.limits, closes)
    and @faults.all(other => other.is_within(job.limits, closes))
}

fn Request.add(edit self, job: Job, fault: Fault) {
  @trip = @trip.including(fault)
  @hours = @trip.hours(job.tamper)
  @faults.push(fault)
}

// Returns an empty request for each weekend from the survey until `last`.
fn weekends_until(job: Job, last: Date) -> List<Request> {
  surveyed = time.date(job.surveyed)
  var weekends = List<Request>()
  for date in surveyed.through(last) {
    is_first_day = date.weekday() == 6 or date.weekday() == 7 and date == surveyed
    if is_first_day and Day.of(date) is some(day) { weekends.push(Request.new(job, day)) }
  }

  weekends
}

fn needed_day(job: Job, fault: Fault) -> Date? {
  if Need.of(job, fault).weekend is :open(date) { date } else { none }
}

// `unmet` has the most urgent first. Whether a fault joins a weekend depends only on the more
// urgent ones there, so each can be carried all the way back before the next has its turn.
pub fn Requests.of(job: Job, unmet: [Fault]) -> Requests {
  needs = unmet.map(fault => needed_day(job, fault))
  last = needs.filter_map(need => need).max() else time.date(job.surveyed)
  var weekends = weekends_until(job, last), none_found = List<Fault>()
  for turn, fault in unmet {
    if needs[turn] is some(day)
        and weekends.find_last_where(
          request => request.date <= day and request.can_take(job, fault)
        ) is some(at) {
      weekends[at].add(job, fault)
    } else {
      none_found.push(fault)
    }
  }

  Requests { weekends: weekends.filter(request => not request.faults.is_empty()), none_found }
}
