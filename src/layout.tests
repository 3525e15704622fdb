import ./samples { fault_at, job_with, survey_day, weekend }

test "the line fills the plot, which widens for many faults" {
  layout = Layout.new(job_with([]), 10)
  expect (layout.x(0), layout.x(10_000), layout.x(20_000)) == (150.0, 600.0, 1_050.0)
  expect Layout.new(job_with([]), 1_000).right > left + 1_000.0 * label_room
}

test "time runs down the chart, and what's off its ends goes in the margins" {
  layout = Layout.new(job_with([weekend(3, 8h)]), 0)
  expect layout.y(survey_day) == chart_top and layout.y(layout.end) == layout.chart_bottom
  expect layout.y(survey_day + 1s) < layout.y(weekend(3, 8h).opens) < layout.chart_bottom
  expect layout.y(survey_day - 1s) == chart_top - 11.0
  expect layout.y(layout.end + 10_000h) == layout.chart_bottom + 11.0
  expect layout.months().map(month => "{month}") == ["2027-02", "2027-03"]
}

// Returns the days that the chart covers, when unmet faults are due after these days.
fn days_charted(job: Job, deadlines: [F64]) -> F64 {
  layout = Layout.new(job, deadlines.size, deadlines.map(days => fault_at(0, 50, days)))
  (layout.end - layout.start).float_seconds() / 86_400.0
}

test "the chart runs on to the last unmet deadline, from 8 to 26 weeks past the last possession" {
  job = job_with([weekend(0, 1h), weekend(1, 48h)])  // The last closes after 14 days.
  expect days_charted(job, []) == 70.0 and days_charted(job, [-3.0, 69.0]) == 70.0
  expect days_charted(job, [100.0, 71.0]) == 100.0
  expect days_charted(job, [100.0, 197.0]) == 196.0
  expect days_charted(job_with([]), []) == 56.0 and days_charted(job_with([]), [300.0]) == 182.0
}

test "ticks are round numbers, on a line of any length" {
  expect Layout.new(Job { ..job_with([]), length: 1 }, 0).chainage_ticks() == [0, 1]
  expect Layout.new(job_with([]), 0).chainage_ticks()[..3] == [0, 2_000, 4_000]
  expect Layout.new(Job { ..job_with([]), length: 41_000 }, 0).chainage_ticks().last() == 40_000
}

test "crowded labels move apart about their middle, and others stay" {
  expect spread([100.0, 100.0, 100.0, 300.0], 10.0) == [90.0, 100.0, 110.0, 300.0]
}

test "no two labels are left touching" (wanted: List<u8>) {
  places = spread(wanted.sorted().map(place => F64(place)), 10.0)
  for at in 1..places.size { expect places[at] - places[at - 1] >= 10.0 }
}
