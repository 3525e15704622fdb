import ./job { Possession, Tamper }
import ./samples { fault_at, job_with, survey_day, weekend }

// Returns each request as text, and then the faults for which none was found.
fn outline(job: Job, unmet: [Fault]) -> (List<Text>, List<Int>) {
  requests = Requests.of(job, unmet)
  (
    requests.weekends.map(request => {
      "{request.date} {request.hours} {request.faults.map(fault => fault.number)}"
    }),
    requests.none_found.map(fault => fault.number),
  )
}

// Alone, these take 2 hours and 1.05. Together they take 2.95.
fn far_fault(days: F64) -> Fault { fault_at(4_750, 500, days) }
fn near_fault(days: F64) -> Fault { fault_at(0, 500, days) }

test "faults that need one weekend share a trip" {
  expect outline(job_with([]), [far_fault(16.0), near_fault(17.0)])
    == (["2027-01-16 2.95 [4750, 0]"], [])
}

test "a fault is carried back if it would keep a more urgent one until its limit" {
  // The first is due at 02:15 on Saturday 16 January.
  expect outline(job_with([]), [far_fault(12.09375), near_fault(17.0)])
    == (["2027-01-09 1.05 [0]", "2027-01-16 2.00 [4750]"], [])
}

test "a carried fault takes its turn by urgency, and isn't carried to before the survey" {
  job = job_with([weekend(1, 1m)])
  expect outline(job, [far_fault(5.09375), near_fault(17.0)]) == (["2027-01-09 2.00 [4750]"], [0])
}

test "a request may close just as a possession on offer opens" {
  opens = weekend(1, 1h).opens + 2h
  expect outline(job_with([Possession { opens, closes: opens + 1h }]), [far_fault(16.0)])
    == (["2027-01-16 2.00 [4750]"], [])
  expect outline(job_with([Possession { opens: opens - 1s, closes: opens + 1h }]), [
    far_fault(16.0),
  ]) == (["2027-01-09 2.00 [4750]"], [])
}

// At 1 km/h throughout, there and back takes 72 hours to 36,000 m, and 48 to 24,000 m.
const slow_job = Job {
  ..job_with([]),
  length: 40_000,
  tamper: Tamper { working_speed: 1_000, travel_speed: 1_000, depot: 0 },
}

test "a request closes by the end of Monday" {
  expect outline(slow_job, [fault_at(35_900, 100, 16.0)]) == (["2027-01-16 72.00 [35900]"], [])
  expect outline(slow_job, [fault_at(35_901, 100, 16.0)]) == ([], [35_901])
}

test "after a survey on a Sunday, that weekend's request opens on the Sunday" {
  surveyed = survey_day + 24h * 6
  job = Job { ..slow_job, surveyed, possessions: [weekend(1, 1m)] }
  expect outline(job, [Fault { ..fault_at(23_900, 100, 11.0), surveyed }])
    == (["2027-01-10 48.00 [23900]"], [])
  expect outline(job, [Fault { ..fault_at(23_901, 100, 11.0), surveyed }]) == ([], [23_901])
}

test "a fault whose weekend is marked is no candidate" {
  expect outline(job_with([]), [near_fault(each(-3.0, 3.0))]) == ([], [0])

  surveyed = (Date.parse("2999-12-23") else panic("that's a date")).start_of_day()
  expect outline(Job { ..job_with([]), surveyed }, [Fault { ..near_fault(13.0), surveyed }])
    == ([], [0])
}
