import random
import ./job { BookingStep, Possession, Tamper }
import ./samples { crawling_job, fault_at, job_with, survey_day, weekend }

// Returns each request as text, and then the faults for which none was found.
fn outline(job: Job, unmet: [Fault]) -> (List<Text>, List<Int>) {
  requests = Requests.of(job, unmet)
  (
    requests.weekends.map(request => {
      "{request.date} {request.hours} {request.faults.map(fault => fault.number)}"
    }),
    requests.none_found.map(fault => fault.number),
  )
}

// Alone, these take 2 hours and 1.05. Together they take 2.95.
fn far_fault(days: F64) -> Fault { fault_at(4_750, 500, days) }
fn near_fault(days: F64) -> Fault { fault_at(0, 500, days) }

test "faults that need one weekend share a trip" {
  expect outline(job_with([]), [far_fault(16.0), near_fault(17.0)])
    == (["2027-01-16 2.95 [4750, 0]"], [])
}

test "a fault is carried back if it would keep a more urgent one until its limit" {
  // The first is due at 02:15 on Saturday 16 January.
  expect outline(job_with([]), [far_fault(12.09375), near_fault(17.0)])
    == (["2027-01-09 1.05 [0]", "2027-01-16 2.00 [4750]"], [])
}

test "a carried fault takes its turn by urgency, and isn't carried to before the survey" {
  job = job_with([weekend(1, 1m)])
  expect outline(job, [far_fault(5.09375), near_fault(17.0)]) == (["2027-01-09 2.00 [4750]"], [0])
}

test "a request may close just as a possession on offer opens" {
  opens = weekend(1, 1h).opens + 2h
  expect outline(job_with([Possession { opens, closes: opens + 1h }]), [far_fault(16.0)])
    == (["2027-01-16 2.00 [4750]"], [])
  expect outline(job_with([Possession { opens: opens - 1s, closes: opens + 1h }]), [
    far_fault(16.0),
  ]) == (["2027-01-09 2.00 [4750]"], [])
}

test "a request closes by the end of Monday" {
  expect outline(crawling_job, [fault_at(35_900, 100, 16.0)]) == (["2027-01-16 72.00 [35900]"], [])
  expect outline(crawling_job, [fault_at(35_901, 100, 16.0)]) == ([], [35_901])
}

test "after a survey on a Sunday, that weekend's request opens on the Sunday" {
  surveyed = survey_day + 24h * 6
  job = Job { ..crawling_job, surveyed, possessions: [weekend(1, 1m)] }
  expect outline(job, [Fault { ..fault_at(23_900, 100, 11.0), surveyed }])
    == (["2027-01-10 48.00 [23900]"], [])
  expect outline(job, [Fault { ..fault_at(23_901, 100, 11.0), surveyed }]) == ([], [23_901])
}

test "a fault whose weekend is marked is no candidate" {
  expect outline(job_with([]), [near_fault(each(-3.0, 3.0))]) == ([], [0])

  surveyed = (Date.parse("2999-12-23") else panic("that's a date")).start_of_day()
  expect outline(Job { ..job_with([]), surveyed }, [Fault { ..near_fault(13.0), surveyed }])
    == ([], [0])
}

fn in_steps(booking_step: BookingStep, job: Job) -> Job { Job { ..job, booking_step } }

test "a trip is rounded up to whole steps once, and not for each fault" {
  expect outline(in_steps(1, job_with([])), [far_fault(16.0), near_fault(17.0)])
    == (["2027-01-16 3.00 [4750, 0]"], [])
}

test "a trip of exactly 2 hours stays so, and one that's longer by however little takes 3" {
  job = in_steps(1, job_with([]))
  expect outline(job, [far_fault(16.0)]) == (["2027-01-16 2.00 [4750]"], [])

  // Tamping takes 1.998 hours, and the 2,001 m of travel take 0.002001.
  tamper = Tamper { working_speed: 500, travel_speed: 1_000_000, depot: 0 }
  expect outline(Job { ..job, tamper }, [fault_at(501, 999, 16.0)])
    == (["2027-01-16 3.00 [501]"], [])
}

test "a fault is carried back if its last step would run until its limit" {
  // They're due at 03:00 on Saturday 16 and Saturday 9 January.
  expect outline(in_steps(2.99, job_with([])), [far_fault(12.125)])
    == (["2027-01-16 2.99 [4750]"], [])
  expect outline(in_steps(3, job_with([])), [far_fault(12.125)]) == (["2027-01-09 3.00 [4750]"], [])
  expect outline(in_steps(3, job_with([])), [far_fault(5.125)]) == ([], [4_750])
}

test "a fault is carried back if the step that it adds would run until a more urgent one's limit" {
  expect outline(in_steps(1, job_with([])), [far_fault(12.125), near_fault(17.0)])
    == (["2027-01-09 2.00 [0]", "2027-01-16 2.00 [4750]"], [])
}

test "the last step doesn't overlap a possession on offer" {
  opens = weekend(1, 1h).opens + 3h
  job = job_with([Possession { opens, closes: opens + 1h }])
  expect outline(in_steps(1.5, job), [far_fault(16.0)]) == (["2027-01-16 3.00 [4750]"], [])
  expect outline(in_steps(1.51, job), [far_fault(16.0)]) == (["2027-01-09 3.02 [4750]"], [])
}

test "the last step ends by the end of Monday" {
  fault = fault_at(35_400, 100, 16.0)
  expect outline(in_steps(24, crawling_job), [fault]) == (["2027-01-16 72.00 [35400]"], [])
  expect outline(in_steps(5, crawling_job), [fault]) == ([], [35_400])

  surveyed = survey_day + 24h * 6
  job = Job { ..crawling_job, surveyed, possessions: [weekend(1, 1m)] }
  on_sunday = Fault { ..fault_at(23_400, 100, 11.0), surveyed }
  expect outline(in_steps(24, job), [on_sunday]) == (["2027-01-10 48.00 [23400]"], [])
  expect outline(in_steps(5, job), [on_sunday]) == ([], [23_400])
}

// Follows the tamper leg by leg, and returns the hundredths of an hour in the steps that it takes.
fn hundredths_to_tamp(job: Job, faults: [Fault]) -> Int {
  (tamper, step) = (job.tamper, job.booking_step.units)
  var position = Int(tamper.depot), work = 0, travel = 0
  for fault in faults.sorted_by(fault => fault.start) {
    travel += (fault.start - position).abs()
    work += fault.end - fault.start
    position = fault.end
  }

  travel += (position - tamper.depot).abs()
  step * (100 * (work * tamper.travel_speed + travel * tamper.working_speed)).ceil_div(
    step * tamper.working_speed * tamper.travel_speed
  )
}

// The rule in the owner's words, a weekend at a time, from one that's after every deadline.
fn model_outline(job: Job, unmet: [Fault]) -> (List<Text>, List<Int>) {
  var lines = List<Text>(), carried = List<Fault>(), placed = List<Fault>()
  var saturday = weekend(20, 1h).opens
  while saturday + 24h >= job.surveyed {
    opens = if saturday + 24h == job.surveyed { job.surveyed } else { saturday }
    candidates = unmet.filter(fault => {
      Need.of(job, fault).weekend == :open(time.date(opens)) or carried.has(fault)
    })

    var joined = List<Fault>()
    carried = []
    for candidate in candidates {
      faults = joined + [candidate]
      closes = opens + 36s * hundredths_to_tamp(job, faults)
      can_join = faults.all(fault => closes < fault.deadline(job.limits))
        and closes <= saturday + 72h
        and not job.possessions.any(other => other.opens < closes and opens < other.closes)
      if can_join { joined.push(candidate) } else { carried.push(candidate) }
    }

    if not joined.is_empty() {
      hours = Hundredths.units(hundredths_to_tamp(job, joined))
      lines.insert(0, "{time.date(opens)} {hours} {joined.map(fault => fault.number)}")
    }

    placed.append(joined)
    saturday -= 168h
  }

  (lines, unmet.filter(fault => not placed.has(fault)).map(fault => fault.number))
}

test "the requests are those that working back from the latest weekend gives" (seed: u64) {
  var rng = random.new(seed)
  var job = Job { ..job_with([]), surveyed: survey_day + 24h * rng.below(7) }
  job.tamper = Tamper { working_speed: 5 + rng.below(60), travel_speed: 5_000, depot: 4_000 }
  for week in 0..6 {
    opens = weekend(week, 1h).opens + 6h * rng.below(8)
    if opens >= job.surveyed and rng.below(2) == 0 {
      job.possessions.push(Possession { opens, closes: opens + 6h })
    }
  }

  faults = List.filled_by(20, at => Fault {
    ..fault_at(600 * at, 20 + rng.below(500), F64(rng.below(200)) / 4.0),
    surveyed: job.surveyed,
  })

  unmet = faults.sorted_by(fault => fault.deadline(job.limits))
  for step in [0.01, Hundredths.units(1 + rng.below(2_400))] {
    job.booking_step = step
    expect outline(job, unmet) == model_outline(job, unmet)
  }
}
