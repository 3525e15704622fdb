// Job files for the tests of the whole command.
import json { Json, RawJson }
import random
import time
import /src/geometry { Geometry }
import /src/samples { survey_day }

// What a planner writes. Unlike the program's own type, it can hold a job that's wrong.
pub data JobFile {
  name: Text? = none,
  length_m: Int,
  seed: Int? = none,
  surveyed: Text = "2027-01-04",
  recording: Text? = none,
  assumed_growth_mm_per_day: Geometry? = none,
  tamper: TamperEntry,
  limits_mm: Geometry = Geometry { top: 20.0, alignment: 16.0, cant: 14.0, twist: 12.0 },
  weekends: List<RawJson> = [],
  booking_step_hours: RawJson? = none,
}

pub data TamperEntry { working_m_per_hour: Int, travel_km_per_hour: Int, depot_m: Int? = none }

JobFile is Json

pub fn JobFile.read(source: Str) -> JobFile { json.decode_strict<JobFile>(source) }

pub fn JobFile.source(self) -> Text { json.encode(self) }

fn as_written(value: Str) -> RawJson { RawJson.read_json(value) else panic("that's JSON") }

// Returns the job with these entries added to its weekends, just as they're written.
pub fn JobFile.with_weekends(self, entries: [Text]) -> JobFile {
  JobFile { ..self, weekends: @weekends + entries.map(entry => as_written(entry)) }
}

pub fn JobFile.with_step(self, hours: Str) -> JobFile {
  JobFile { ..self, booking_step_hours: as_written(hours) }
}

pub const ashby_json: Str = embed "../../examples/ashby.json"
pub const kirkholm_json: Str = embed "../../examples/kirkholm.json"
pub const kirkholm_csv: Str = embed "../../examples/kirkholm.csv"

// Five faults on 6 km.
pub const short_job = JobFile {
  length_m: 6_000,
  seed: 190,
  tamper: TamperEntry { working_m_per_hour: 100, travel_km_per_hour: 20 },
  limits_mm: Geometry { top: 15.0, alignment: 12.0, cant: 11.0, twist: 9.0 },
}

pub const assumed_growth = Geometry { top: 0.06, alignment: 0.045, cant: 0.04, twist: 0.035 }

pub const recorded_job = JobFile {
  length_m: 12_000,
  recording: "runs.csv",
  assumed_growth_mm_per_day: assumed_growth,
  tamper: TamperEntry { working_m_per_hour: 200, travel_km_per_hour: 20, depot_m: 2_000 },
}

// A top that's read once reaches its limit in ten days for each millimetre that it's under.
pub const quick_top_job = JobFile {
  ..recorded_job,
  assumed_growth_mm_per_day: Geometry { ..assumed_growth, top: 0.1 },
}

// With the rows of kirkholm.csv, this meets two of the three faults.
pub const one_night_job =
  recorded_job.with_weekends([`{"date": "2027-01-23", "opens": "22:00", "hours": 1.85}`])

// The line of ashby.json, with the depot at one end and no weekends.
pub fn slow_job(surveyed: Str, travel_km_per_hour: Int) -> JobFile {
  tamper = TamperEntry { working_m_per_hour: 250, travel_km_per_hour }
  JobFile { length_m: 40_000, seed: 2, surveyed, tamper }
}

// A short line whose tamper is slow enough to leave faults unmet. It's surveyed on any day of the
// week, and some of its weekends have a possession on offer.
pub fn drawn_job(edit rng: random.Rng) -> JobFile {
  var weekends = List<Text>()
  for week in 0..rng.below(12) {
    if rng.below(2) == 0 { continue }
    date = time.date(survey_day + 24h * (12 + 7 * week + rng.below(2)))
    opens = "0{rng.below(5)}:00"
    weekends.push("\{\"date\": \"{date}\", \"opens\": \"{opens}\", \"hours\": {1 + rng.below(3)}}")
  }

  surveyed = "{time.date(survey_day + 24h * rng.below(7))}"
  working_m_per_hour = [4, 20, 100][rng.below(3)]
  JobFile {
    ..short_job.with_weekends(weekends),
    seed: rng.below(1_000),
    surveyed,
    tamper: TamperEntry { ..short_job.tamper, working_m_per_hour, depot_m: 2_000 },
    limits_mm: Geometry { top: 16.0, alignment: 13.0, cant: 11.0, twist: 9.0 },
  }
}
