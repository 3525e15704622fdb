import random
import ./geometry { Measure }
import ./job { Invalid, Possession, Tamper, parse }
import ./samples { fault_at, job_with, sample_tamper, survey_day, weekend }
import ./survey

// Returns the numbers of each shift's faults, and then those of the unmet ones.
fn outline(job: Job, faults: [Fault]) -> (List<List<Int>>, List<Int>) {
  plan = make(job, faults)
  (
    plan.shifts.map(shift => shift.route().map(fault => fault.number)),
    plan.unmet.map(fault => fault.number),
  )
}

test "with no weekends every fault is unmet, and with no faults every weekend is idle" {
  expect outline(job_with([]), [fault_at(0, 50, 40.0), fault_at(100, 50, 20.0)]) == ([], [100, 0])
  expect outline(job_with([weekend(0, 8h)]), []) == ([[]], [])
}

test "the more urgent fault gets the only room" {
  faults = [fault_at(0, 400, 60.0), fault_at(500, 400, 20.0)]
  expect outline(job_with([weekend(0, 1h)]), faults) == ([[500]], [0])
}

test "of two faults that are as urgent, the first on the line gets the room" {
  faults = [fault_at(0, 400, 20.0), fault_at(500, 400, 20.0)]
  expect outline(job_with([weekend(0, 1h)]), faults) == ([[0]], [500])
  expect outline(job_with([weekend(0, 1h)]), faults.reversed()) == ([[0]], [500])
}

test "a fault isn't put in a weekend that comes too late, however empty" {
  job = job_with([weekend(0, 10m), weekend(1, 48h)])
  expect outline(job, [fault_at(0, 400, 10.0), fault_at(500, 400, 20.0)]) == ([[], [500]], [0])
}

test "a fault joins the possession that passes it anyway" {
  job = job_with([weekend(0, 1h), weekend(1, 4h)])
  faults = [fault_at(1_000, 100, 40.0), fault_at(15_000, 100, 30.0)]
  expect outline(job, faults) == ([[], [1_000, 15_000]], [])
}

test "booked faults are moved when that makes room for another" {
  // Taken by urgency, the two short faults share a weekend, and leave no room for the last.
  faults = [
    fault_at(0, 200, 30.0),
    fault_at(200, 200, 31.0),
    fault_at(400, 300, 32.0),
    fault_at(700, 300, 33.0),
  ]
  (shifts, unmet) = outline(job_with([weekend(0, 70m), weekend(1, 70m)]), faults)
  expect unmet == [] and shifts.all(numbers => numbers.size == 2)
}

test "an urgent fault isn't dropped for two that can wait" {
  faults = [fault_at(0, 200, 40.0), fault_at(200, 200, 40.0), fault_at(400, 400, 20.0)]
  expect outline(job_with([weekend(0, 1h)]), faults) == ([[400]], [0, 200])
}

// Follows the tamper leg by leg, and returns the hours that it takes.
fn hours_to_tamp(tamper: Tamper, faults: [Fault]) -> F64 {
  var position = Int(tamper.depot), hours = 0.0
  for fault in faults.sorted_by(fault => fault.start) {
    hours += F64((fault.start - position).abs()) / F64(tamper.travel_speed)
    hours += F64(fault.end - fault.start) / F64(tamper.working_speed)
    position = fault.end
  }

  hours + F64((position - tamper.depot).abs()) / F64(tamper.travel_speed)
}

fn is_sound_at(job: Job, fault: Fault, moment: Moment) -> Bool {
  days = (moment - job.surveyed).float_seconds() / 86_400.0
  :generated(measures, growth) = fault.forecast else panic("these faults are generated")
  Measure.all.all(measure => {
    measures.get(measure) + days * growth.get(measure) < job.limits.mm.get(measure)
  })
}

type Depot = Int where 0 <= it <= 20_000

test "a plan for a generated line keeps the spec's rules, worked out afresh" (
  seed: u64,
  depot: Depot,
  lengths: [u8; 6],
) {
  var job = job_with([])
  job.tamper = Tamper { ..sample_tamper, depot }
  for at, length in lengths {
    job.possessions.push(weekend(3 * at, 2m * (Int(length) + 1)))
  }

  faults = survey.find_faults(job.length, seed, survey_day)
  plan = make(job, faults)
  listed = plan.shifts.flat_map(shift => copy shift.faults) + plan.unmet
  expect listed.sorted_by(fault => fault.number) == faults

  rounding = 1e-9
  for at, shift in plan.shifts {
    possession = job.possessions[at]
    hours = possession.length().float_seconds() / 3_600.0
    expect shift.faults.all(fault => is_sound_at(job, fault, possession.closes))
    expect hours_to_tamp(job.tamper, shift.faults) <= hours + rounding
    for fault in plan.unmet {
      if not is_sound_at(job, fault, possession.closes) { continue }
      expect hours_to_tamp(job.tamper, shift.faults + [fault]) > hours - rounding
    }
  }
}

// Whether the possession could treat just these faults, with time to spare.
fn is_easily_done(job: Job, possession: Possession, faults: [Fault]) -> Bool {
  rounding = 1e-9
  hours = possession.length().float_seconds() / 3_600.0
  faults.all(fault => is_sound_at(job, fault, possession.closes))
    and hours_to_tamp(job.tamper, faults) <= hours - rounding
}

// Returns the unmet faults that a possession could take in place of its less urgent ones, other
// than those that it names.
fn passed_over(job: Job, plan: Plan) -> List<Int> {
  wronged = plan.unmet.filter(fault => plan.shifts.any(shift => {
    deadline = fault.deadline(job.limits)
    kept = shift.faults.filter(other => {
      other.deadline(job.limits) <= deadline or shift.possession.named.has(other.number)
    })

    is_easily_done(job, shift.possession, kept + [fault])
  }))

  wronged.map(fault => fault.number)
}

// It has too little room for its faults, so it's repacked often.
const crowded_job = `
  {
    "length_m": 82000,
    "seed": 157,
    "surveyed": "2027-01-04",
    "tamper": {"working_m_per_hour": 300, "travel_km_per_hour": 30, "depot_m": 2152},
    "limits_mm": {"top": 20, "alignment": 16, "cant": 14, "twist": 12},
    "weekends": [
      {"date": "2027-02-06", "opens": "22:00", "hours": 5},
      {"date": "2027-02-20", "opens": "22:00", "hours": 5},
      {"date": "2027-03-13", "opens": "22:00", "hours": 6},
      {"date": "2027-04-03", "opens": "22:00", "hours": 5}
    ]
  }
  `

test "room that a later repacking opens up goes to the urgent fault that was left out" {
  // F2 was once unmet, while the last possession treated F6, F12 and F19, which could wait longer.
  job = parse(crowded_job)
  faults = survey.find_faults(job.length, job.seed, job.surveyed)
  plan = make(job, faults)
  expect passed_over(job, plan) == []
  expect plan.shifts[3].faults.any(fault => fault.number == 2)
  expect_none_dropped(job, faults)
}

// How many weekends and faults a line has, and the bounds below which the rest is drawn.
data LineKind {
  weekends: Size,
  extra_minutes: Int,  // beyond 90, in a possession
  depot: Int,
  faults: Size,
  spacing: Int,
  extra_metres: Int,  // beyond 20, in a fault
  extra_days: Int,    // beyond 6, until it's due
}

const crowded = LineKind {
  weekends: 3,
  extra_minutes: 120,
  depot: 8_000,
  faults: 14,
  spacing: 600,
  extra_metres: 500,
  extra_days: 40,
}

// Its faults are short and far apart, so most of a possession goes on travel.
const scattered = LineKind {
  weekends: 5,
  extra_minutes: 180,
  depot: 20_000,
  faults: 25,
  spacing: 800,
  extra_metres: 250,
  extra_days: 50,
}

// Noise is too slow to give the many plans that it takes to meet a late repacking.
fn drawn_line(kind: LineKind, edit rng: random.Rng) -> (Job, List<Fault>) {
  var job = job_with(List.filled_by(kind.weekends, week => {
    weekend(week, 1m * (90 + rng.below(kind.extra_minutes)))
  }))

  job.tamper = Tamper { ..sample_tamper, depot: rng.below(kind.depot) }
  faults = List.filled_by(kind.faults, at => {
    length = 20 + rng.below(kind.extra_metres)
    fault_at(kind.spacing * at, length, F64(6 + rng.below(kind.extra_days)))
  })

  (job, faults)
}

test "no fault on a crowded line is passed over for less urgent ones" (seed: u64) {
  var rng = random.new(seed)
  for _ in 0..10 {
    (job, faults) = drawn_line(crowded, edit rng)
    expect passed_over(job, make(job, faults)) == []
  }
}

// Less urgent faults may change which of the urgent ones are met, but the first change must be for
// the better.
fn expect_none_dropped(job: Job, faults: [Fault]) {
  by_urgency = faults.sorted_by(fault => fault.deadline(job.limits))
  unmet = make(job, faults).unmet
  for count in 0..faults.size {
    urgent = by_urgency[..count]
    unmet_alone = make(job, urgent).unmet
    expect urgent.map(fault => unmet.has(fault)) <= urgent.map(fault => unmet_alone.has(fault))
  }
}

test "a fault that has room loses it only to a more urgent one" (seed: u64) {
  var rng = random.new(seed)
  (job, faults) = drawn_line(crowded, edit rng)
  expect_none_dropped(job, faults)
}

const two_nights_job = `
  {
    "length_m": 50000,
    "seed": 47,
    "surveyed": "2027-01-04",
    "tamper": {"working_m_per_hour": 500, "travel_km_per_hour": 40, "depot_m": 29843},
    "limits_mm": {"top": 20, "alignment": 16, "cant": 14, "twist": 12},
    "weekends": [
      {"date": "2027-01-16", "opens": "22:00", "hours": 5},
      {"date": "2027-02-06", "opens": "22:00", "hours": 9}
    ]
  }
  `

test "a line is met in full when its last fault only needs one other moved aside" {
  // The second night has room for F5 once F29 has gone to the first.
  job = parse(two_nights_job)
  plan = make(job, survey.find_faults(job.length, job.seed, job.surveyed))
  expect plan.unmet.map(fault => fault.number) == []
}

// Returns the unmet faults that would fit if one unnamed fault went to another possession.
fn one_move_away(job: Job, plan: Plan) -> List<Int> {
  wronged = plan.unmet.filter(fault => plan.shifts.any(shift => shift.faults.any(moved => {
    if shift.possession.named.has(moved.number) { return false }
    kept = shift.faults.filter(other => other != moved)
    is_easily_done(job, shift.possession, kept + [fault]) and plan.shifts.any(other => {
      other.possession != shift.possession
        and is_easily_done(job, other.possession, other.faults + [moved])
    })
  })))

  wronged.map(fault => fault.number)
}

fn expect_none_one_move_away(seed: u64) {
  var rng = random.new(seed)
  for _ in 0..3 {
    (job, faults) = drawn_line(scattered, edit rng)
    plan = make(job, faults)
    expect one_move_away(job, plan) == [] and not plan.stopped_early
  }
}

test "no fault is unmet for want of moving one other" (seed: u64) {
  expect_none_one_move_away(seed)
}

// Few seeds draw this case.
test "no fault is unmet for want of a move that a later repacking allows" {
  expect_none_one_move_away(39)
}

test "wherever the budget runs out, a plan that leaves a fault one move away says so" (seed: u64) {
  var rng = random.new(seed)
  (job, faults) = drawn_line(scattered, edit rng)
  for most in [1, 100, 1_000, 10_000] {
    plan = make(job, faults, Budget { tries: rng.below(most) })
    expect plan.stopped_early or one_move_away(job, plan) == []
    expect not (plan.stopped_early and plan.unmet.is_empty())
    expect passed_over(job, plan) == []
  }
}

test "wherever the repackings stop, the moves go on to the end" (seed: u64) {
  var rng = random.new(seed)
  (job, faults) = drawn_line(scattered, edit rng)
  plan = make(job, faults, Budget { tries: kept_for_moves + rng.below(10_000) })
  expect one_move_away(job, plan) == [] and not plan.stopped_early
}

test "moving one fault aside never takes room from a more urgent one" (seed: u64) {
  var rng = random.new(seed)
  (job, faults) = drawn_line(scattered, edit rng)
  expect passed_over(job, make(job, faults)) == []
  expect_none_dropped(job, faults)
}

fn weekend_for(named: [Int], week: Int, length: Duration) -> Possession {
  Possession { ..weekend(week, length), named }
}

test "a named fault gets the only room, and the spare time goes to the most urgent that fits" {
  faults = [
    fault_at(0, 300, 60.0),
    fault_at(300, 100, 40.0),
    fault_at(400, 100, 30.0),
    fault_at(500, 400, 20.0),
  ]
  expect outline(job_with([weekend_for([0], 0, 1h)]), faults) == ([[0, 400]], [500, 300])
}

test "a named fault isn't moved, even where that would meet another" {
  faults = [fault_at(0, 400, 60.0), fault_at(500, 400, 10.0)]
  expect outline(job_with([weekend(0, 1h), weekend(1, 1h)]), faults) == ([[500], [0]], [])
  expect outline(job_with([weekend_for([0], 0, 1h), weekend(1, 1h)]), faults) == ([[0], []], [500])
}

test "a named fault may use every second of the hours, and of the time before its limit" {
  fault = fault_at(4_750, 500, 5.5)  // It takes two hours, and is due at noon on Saturday.
  expect outline(job_with([weekend_for([4_750], 0, each(2h, 12h - 1s))]), [fault])
    == ([[4_750]], [])
  expect make(job_with([weekend_for([4_750], 0, each(2h - 1s, 12h))]), [fault]) fails Invalid { .. }
}

test "named faults stay put, and the others are packed around them by the same rules" (seed: u64) {
  var rng = random.new(seed)
  var (job, faults) = drawn_line(scattered, edit rng)
  var named = List.filled(job.possessions.size, List<Fault>())
  for fault in faults {
    at = rng.below(3 * named.size)
    if at < named.size and is_easily_done(job, job.possessions[at], named[at] + [fault]) {
      named[at].push(fault)
      job.possessions[at].named.push(fault.number)
    }
  }

  plan = make(job, faults)
  for at, shift in plan.shifts { expect named[at].all(fault => shift.faults.has(fault)) }
  listed = plan.shifts.flat_map(shift => copy shift.faults) + plan.unmet
  expect listed.sorted_by(fault => fault.number) == faults
  expect passed_over(job, plan) == [] and one_move_away(job, plan) == []
}
