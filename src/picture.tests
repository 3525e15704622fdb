import random
import ./fault { Forecast }
import ./geometry { PerMeasure }
import ./job { AssumedGrowth, Possession, Recording }
import ./plan
import ./samples { fault_at, job_with, survey_day, weekend }
import ./survey
import ./trend { Trend }

fn drawn(job: Job, faults: [Fault]) -> Text { draw(job, plan.make(job, faults)) }

// Each group is on a line of its own.
fn group_for(svg: Str, number: Int) -> Text {
  svg.lines().first_where(line => line.contains("<title>F{number}, ")) else panic("it isn't drawn")
}

// This chart is 900 pixels for 20 km, and 420 pixels for 70 days: 6 a day, from 350.
const one_weekend = job_with([weekend(1, 48h)])

test "a planned fault is drawn on its weekend, in its colour, and hangs down to its deadline" {
  fault = group_for(drawn(one_weekend, [fault_at(9_900, 200, 20.0)]), 9_900)
  expect fault.contains("<g class='blue'>")
  expect fault.contains("<rect class='solid' x='595.5' y='429.0' width='9.0' height='10.0'/>")
  expect fault.contains("<line class='line' x1='600.0' y1='434.0' x2='600.0' y2='470.0'/>")
}

test "an unmet fault is red, with a ring on the weekend that it would need" {
  fault = group_for(drawn(one_weekend, [fault_at(9_900, 200, 10.0)]), 9_900)
  expect fault.contains("<g class='red'>") and fault.contains("needs Sat 2027-01-09.")
  expect fault.contains("<circle class='ring' cx='600.0' cy='380.0' r='4'/>")
  expect fault.contains("<line class='dashed' x1='600.0' y1='290.0' x2='600.0' y2='410.0'/>")
}

test "a measure's bar shows its share of the limit, at the survey and when it's treated" {
  // The twist is 6 mm of 12 at the survey, and 6.4375 mm two weeks later. A strip is 28 pixels
  // high.
  fault = group_for(drawn(one_weekend, [fault_at(9_900, 200, 192.0)]), 9_900)
  expect fault.contains("<rect class='solid' x='595.5' y='209.0' width='9.0' height='14.0'/>")
  expect fault.contains("<rect class='pale' x='595.5' y='208.0' width='9.0' height='15.0'/>")
}

test "a recorded fault has the same bars as a generated one that grows alike" {
  trend = Trend { parts_per_mm: 32, at_survey: 192, per_day: 1, is_assumed: false }
  forecast = Forecast.recorded(time.date(survey_day), PerMeasure<Trend>.by(_ => trend))
  recorded = Fault { ..fault_at(9_900, 200, 192.0), forecast }
  fault = group_for(drawn(one_weekend, [recorded]), 9_900)
  expect fault.contains("<rect class='solid' x='595.5' y='209.0' width='9.0' height='14.0'/>")
  expect fault.contains("<rect class='pale' x='595.5' y='208.0' width='9.0' height='15.0'/>")
}

test "unmet faults are listed under the chart, if there are any" {
  expect drawn(one_weekend, [fault_at(4_750, 500, 10.0)])
    .contains(">needs 2.00 h on Sat 2027-01-09<")
  expect not drawn(one_weekend, [fault_at(4_750, 500, 20.0)]).contains(">needs ")
}

test "a fault that takes more than a weekend has no ring, and is listed with none" {
  var job = job_with([])
  job.tamper.working_speed = 1
  svg = drawn(job, [fault_at(0, 100, 30.0)])
  expect group_for(svg, 0).contains("needs more than a weekend.")
  expect not group_for(svg, 0).contains("<circle")
  expect svg.contains(">needs 100.01 h, more than a weekend<")
}

test "every fault is drawn once, with or without weekends" (seed: u64, has_weekend: Bool) {
  faults = survey.find_faults(5_000, seed, survey_day)
  svg = drawn(if has_weekend { one_weekend } else { job_with([]) }, faults)
  for fault in faults { expect svg.count("<title>F{fault.number}, ") == 1 }
  expect not svg.contains("NaN")
}

test "the line's name can't add markup" {
  svg = drawn(Job { ..one_weekend, name: "<script>A & B" }, [])
  expect svg.contains("&lt;script&gt;A &amp; B") and not svg.contains("<script")
}

// Returns an attribute of the first shape in the text that has this tag.
fn attribute(shapes: Str, tag: Str, name: Str) -> F64 {
  shape = shapes.cut_text("{tag} class=").1 else panic("it's drawn")
  after = shape.cut_text(" {name}='").1 else panic("it has one")
  after.cut('\'').0.to_float() else panic("that's a number")
}

// Returns how many pixels below the middle of its band each possession's date is written.
fn label_drifts(job: Job) -> List<F64> {
  svg = drawn(job, [])
  groups = svg.lines().filter(line => line.contains(" h</title>"))
  groups.map(group => (attribute(group, "text", "y") - 4.0) - (attribute(group, "rect", "y") + 2.0))
}

test "with Saturday and Sunday nights all spring, each date stays beside its own weekend" {
  nights = List.filled_by(32, at => {
    opens = weekend(8 + at / 2, 4h).opens + 22h + 24h * (at % 2)
    Possession { opens, closes: opens + 4h }
  })

  drifts = label_drifts(job_with(nights))
  expect drifts.size == 32
  expect drifts[0].abs() < weekend_room and drifts[31].abs() < weekend_room
}

// Up to four possessions on each of up to twenty weekends, closing at any time until Monday's end.
fn busy_weekends(edit rng: random.Rng) -> List<Possession> {
  var possessions = List<Possession>()
  (first, busiest) = (rng.below(30), 1 + rng.below(4))
  for week in first..first + rng.below(21) {
    count = rng.below(busiest + 1)
    var opens = weekend(week, 1h).opens
    for at in 0..count {
      closes = opens + 1h * (1 + rng.below(if at == count - 1 { 72 - 15 * at } else { 15 }))
      possessions.push(Possession { opens, closes })
      opens = closes
    }
  }

  possessions
}

// Four days part one weekend from the next, so a date that's this near can't be taken for
// another's.
test "every date is written within two days of its band" (seed: u64) {
  var rng = random.new(seed)
  job = job_with(busy_weekends(edit rng))
  two_days = Layout.new(job, 0).y(survey_day + 48h) - chart_top
  drifts = label_drifts(job)
  expect drifts.size == job.possessions.size
  for drift in drifts { expect drift.abs() < two_days }
}

// Returns the `y` of the middle of an unmet fault's ring, and of its cross.
fn marks_of(group: Str) -> (F64, F64) {
  after_ring = group.cut_text("<circle").1 else panic("it has a ring")
  (top, bottom) = (attribute(after_ring, "line", "y1"), attribute(after_ring, "line", "y2"))
  (attribute(group, "circle", "cy"), (top + bottom) / 2.0)
}

// With their strokes, a ring and a cross each reach about five pixels from their middles.
const clear_gap = 10.0

test "a fault that's due on the Saturday that it needs has its ring clear of its cross" {
  (ring_y, cross_y) = marks_of(group_for(drawn(one_weekend, [fault_at(9_900, 200, 5.5)]), 9_900))
  expect cross_y - ring_y > clear_gap and cross_y == 383.0
}

type Part = top_margin | chart | bottom_margin

// A mark that's in a margin is wholly inside it.
fn part_at(layout: Layout, y: F64) -> Part? {
  if chart_top <= y <= layout.chart_bottom { return :chart }
  if chart_top - overflow_height + 5.0 <= y <= chart_top - 5.0 { return :top_margin }
  if 5.0 <= y - layout.chart_bottom <= overflow_height - 5.0 { :bottom_margin } else { none }
}

fn part_for(layout: Layout, moment: Moment) -> Part {
  if moment < layout.start {
    :top_margin
  } else if moment > layout.end {
    :bottom_margin
  } else {
    :chart
  }
}

test "every ring is clear of its cross, and each is by its own time" (seed: u64) {
  var rng = random.new(seed)
  surveyed = survey_day + 24h * rng.below(7)
  possessions = List.filled_by(rng.below(3), at => weekend(1 + 4 * at, 1s))
  job = Job { ..job_with(possessions), surveyed }

  // They're due about the survey, about the chart's latest end, or anywhere between.
  faults = List.filled_by(20, at => {
    days = F64([rng.below(60) - 30, 700 + rng.below(220), rng.below(700)][rng.below(3)]) / 4.0
    Fault { ..fault_at(900 * at, 50, days), surveyed }
  })

  (svg, layout) = (drawn(job, faults), Layout.new(job, faults.size, faults))
  for fault in faults {
    date = Need.of(job, fault).weekend.date() else panic("these faults are short")
    (needed, deadline) = (date.start_of_day(), fault.deadline(job.limits))
    (ring_y, cross_y) = marks_of(group_for(svg, fault.number))
    expect cross_y - ring_y > clear_gap
    for (y, moment) in [(ring_y, needed), (cross_y, deadline)] {
      expect part_at(layout, y) == part_for(layout, moment)
      expect (y - layout.y(moment)).abs() < 12.0
    }
  }
}

// Returns the faults' lines that pass through the depot's label, which is under 40 pixels wide.
fn lines_through_depot(svg: Str) -> List<Text> {
  before = svg.cut_text(">Depot<").0
  label = before.cut_last('<').1 else panic("it's drawn")
  (x, baseline) = (attribute(label, "text", "x"), attribute(label, "text", "y"))
  groups = svg.lines().filter(group => group.contains("<title>F"))
  lines = groups.flat_map(group => group.split('<').filter(tag => tag.starts_with("line ")))
  through = lines.filter(line => {
    (x1, x2) = (attribute(line, "line", "x1"), attribute(line, "line", "x2"))
    (y1, y2) = (attribute(line, "line", "y1"), attribute(line, "line", "y2"))
    min(x1, x2) < x + 20.0
      and max(x1, x2) > x - 20.0
      and min(y1, y2) < baseline + 3.0
      and max(y1, y2) > baseline - 11.0
  })

  through.map(line => copy line)
}

test "a fault that's beside the depot doesn't strike out its label" {
  expect lines_through_depot(drawn(one_weekend, [fault_at(200, 100, 20.0)])) == []
}

test "no fault's line runs through the depot's label, wherever that is" (seed: u64) {
  var rng = random.new(seed)
  var job = one_weekend
  job.tamper.depot = [0, 20_000, rng.below(20_001)][rng.below(3)]

  // Some are planned, some unmet, and some over their limits at the survey.
  faults = List.filled_by(80, at => fault_at(250 * at + rng.below(200), 20, F64(rng.below(40) - 9)))
  expect lines_through_depot(drawn(job, faults)) == []
}

test "a recording's labels stay apart and over the line, however its faults crowd" (seed: u64) {
  var rng = random.new(seed)
  recording = Recording { file: "runs.csv", assumed: PerMeasure<AssumedGrowth>.by(_ => 1) }
  starts = List.filled_by(rng.below(100), at => [0, 10_000, 19_900][rng.below(3)] + at).sorted()
  svg = drawn(Job { ..one_weekend, recording }, starts.map(start => fault_at(start, 1, 20.0)))

  // A label's leader is the first line in its group.
  xs = starts.map(start => attribute(group_for(svg, start), "line", "x1"))
  right = Layout.new(one_weekend, starts.size).right
  expect xs.all(x => left <= x <= right)
  for at in 1..xs.size { expect xs[at] - xs[at - 1] > label_room - 0.2 }
}
