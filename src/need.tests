import time
import ./job { Possession }
import ./plan
import ./samples { fault_at, job_with, survey_day, weekend }
import ./survey

fn saturday_for(fault: Fault) -> Text { "{time.date(Need.of(job_with([]), fault).saturday)}" }

test "a fault needs the last weekend before its limit, for as long as its own trip" {
  expect Need.of(job_with([]), fault_at(4_750, 500, 16.0))
    == Need { saturday: weekend(1, 2h).opens, length: 2h, is_past: false, reason: :none_in_time }
}

test "a limit that's reached on a Saturday leaves that weekend only if the trip ends before it" {
  // The limit is reached at 03:00 on 16 January. The first trip takes 3 hours, and the second 2.98.
  expect saturday_for(fault_at(9_750, 500, 12.125)) == "2027-01-09"
  expect saturday_for(fault_at(9_650, 500, 12.125)) == "2027-01-16"
}

test "a fault that can't wait for the first weekend needed one that's past" {
  expect saturday_for(fault_at(0, 50, 3.0)) == "2027-01-02"
  expect saturday_for(fault_at(0, 50, -3.0)) == "2026-12-26"
  expect Need.of(job_with([]), fault_at(0, 50, each(3.0, -3.0))).is_past
}

test "the reason says what's wrong with the possessions on offer" {
  fault = fault_at(4_750, 500, 16.0)
  expect Need.of(job_with([weekend(2, 8h)]), fault).reason == :none_in_time
  expect Need.of(job_with([weekend(1, 1h), weekend(2, 8h)]), fault).reason == :too_short
  expect Need.of(job_with([weekend(0, 1h), weekend(1, 2h)]), fault).reason == :full
}

fn is_met_by(fault: Fault, opens: Moment, length: Duration) -> Bool {
  plan.make(job_with([Possession { opens, closes: opens + length }]), [fault]).unmet.is_empty()
}

test "granting the need meets the fault, and a week later or a shorter time doesn't" (seed: u64) {
  for fault in survey.find_faults(5_000, seed, survey_day) {
    need = Need.of(job_with([]), fault)
    expect time.date(need.saturday).weekday() == 6
    expect is_met_by(fault, need.saturday, need.length)
    expect not is_met_by(fault, need.saturday + 168h, need.length)
    expect not is_met_by(fault, need.saturday, need.length - 36s)
  }
}
