import ./job { Possession }
import ./plan
import ./samples { crawling_job, fault_at, job_with, survey_day, weekend }
import ./survey

fn saturday_for(fault: Fault) -> Text {
  "{Need.of(job_with([]), fault).weekend.date() else panic("it has one")}"
}

fn date(text: Str) -> Date { Date.parse(text) else panic("that's a date") }

test "a fault needs the last weekend before its limit, for as long as its own trip" {
  expect Need.of(job_with([]), fault_at(4_750, 500, 16.0))
    == Need { weekend: :open(date("2027-01-16")), hours: 2, reason: :none_in_time }
}

test "a limit that's reached on a Saturday leaves that weekend only if the trip ends before it" {
  // The limit is reached at 03:00 on 16 January. The first trip takes 3 hours, and the second 2.98.
  expect saturday_for(fault_at(9_750, 500, 12.125)) == "2027-01-09"
  expect saturday_for(fault_at(9_650, 500, 12.125)) == "2027-01-16"
}

test "a fault that can't wait for the first weekend needed one that's past" {
  expect saturday_for(fault_at(0, 50, 3.0)) == "2027-01-02"
  expect saturday_for(fault_at(0, 50, -3.0)) == "2026-12-26"
  expect Need.of(job_with([]), fault_at(0, 50, each(3.0, -3.0))).weekend is :past(_)
}

test "after a survey on its Sunday, a weekend is past only if that Sunday wouldn't do" {
  surveyed = date("2027-01-10").start_of_day()
  job = Job { ..job_with([]), surveyed }

  // The limit is reached at 03:00. The first trip takes 3 hours, and the second 2.98.
  expect Need.of(job, Fault { ..fault_at(9_750, 500, 0.125), surveyed }).weekend
    == :past(date("2027-01-09"))
  expect Need.of(job, Fault { ..fault_at(9_650, 500, 0.125), surveyed }).weekend
    == :open(date("2027-01-10"))

  // At 1 km/h throughout, the first trip ends with Monday, and the second 7.2 s later.
  slow = Job { ..crawling_job, surveyed }
  expect Need.of(slow, Fault { ..fault_at(23_900, 100, 4.0), surveyed }).weekend
    == :open(date("2027-01-10"))
  expect Need.of(slow, Fault { ..fault_at(23_901, 100, 4.0), surveyed }).weekend
    == :past(date("2027-01-09"))
}

test "no weekend is named for a fault that takes longer than any possession may" {
  // At 1 km/h throughout, there and back is 72 hours for the first, and 7.2 s more for the second.
  expect Need.of(crawling_job, fault_at(35_900, 100, 30.0))
    == Need { weekend: :open(date("2027-01-30")), hours: 72, reason: :none_in_time }
  expect Need.of(crawling_job, fault_at(35_901, 100, 30.0))
    == Need { weekend: :none_long_enough, hours: 72.01, reason: :none_in_time }
}

test "a weekend after the last that a job file can name is marked" {
  surveyed = date("2999-12-23").start_of_day()
  job = Job { ..job_with([]), surveyed }
  expect Need.of(job, Fault { ..fault_at(0, 50, 12.0), surveyed }).weekend
    == :open(date("2999-12-28"))
  expect Need.of(job, Fault { ..fault_at(0, 50, 13.0), surveyed }).weekend
    == :far_off(date("3000-01-04"))
}

test "the reason says what's wrong with the possessions on offer" {
  fault = fault_at(4_750, 500, 16.0)
  expect Need.of(job_with([weekend(2, 8h)]), fault).reason == :none_in_time
  expect Need.of(job_with([weekend(1, 1h), weekend(2, 8h)]), fault).reason == :too_short
  expect Need.of(job_with([weekend(0, 1h), weekend(1, 2h)]), fault).reason == :full
}

fn is_met_by(fault: Fault, opens: Moment, length: Duration) -> Bool {
  plan.make(job_with([Possession { opens, closes: opens + length }]), [fault]).unmet.is_empty()
}

test "granting the need meets the fault, and a week later or a shorter time doesn't" (seed: u64) {
  for fault in survey.find_faults(5_000, seed, survey_day) {
    need = Need.of(job_with([]), fault)
    saturday = need.weekend.date() else panic("this line is short")
    (opens, length) = (saturday.start_of_day(), 36s * need.hours.units)
    expect saturday.weekday() == 6
    expect is_met_by(fault, opens, length)
    expect not is_met_by(fault, opens + 168h, length)
    expect not is_met_by(fault, opens, length - 36s)
  }
}
