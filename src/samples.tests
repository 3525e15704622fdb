// Small jobs and faults with round numbers, for the tests of several modules.
import ./fault { Chainage, Fault }
import ./geometry { Geometry, Limits }
import ./job { Job, Possession, Tamper }

// Monday, 4 January 2027.
pub const survey_day = Moment.from_seconds(1_799_020_800)
pub const sample_limits = Limits(Geometry { top: 20.0, alignment: 16.0, cant: 14.0, twist: 12.0 })

// It tamps 500 m or travels 10 km in an hour.
pub const sample_tamper = Tamper { working_speed: 500, travel_speed: 10_000, depot: 0 }

// Opens at 00:00 on a Saturday. Weekend 0 is five days after the survey.
pub fn weekend(week: Int, length: Duration) -> Possession {
  opens = survey_day + 24h * (5 + 7 * week)
  Possession { opens, closes: opens + length }
}

// The fault's twist reaches its limit `days` after the survey. Its number is its start.
pub fn fault_at(start: Chainage, length: Int, days: F64) -> Fault {
  Fault {
    number: start,
    start,
    end: start + length,
    surveyed: survey_day,
    forecast: :generated(
      Geometry { top: 1.0, alignment: 1.0, cant: 1.0, twist: 12.0 - days / 32.0 },
      Geometry.by(_ => 1.0 / 32.0),
    ),
  }
}

pub fn job_with(take possessions: List<Possession>) -> Job {
  Job {
    name: "Sample",
    length: 20_000,
    seed: 1,
    surveyed: survey_day,
    tamper: sample_tamper,
    limits: sample_limits,
    possessions,
    booking_step: 0.01,
  }
}

// At 1 km/h throughout, there and back takes 72 hours to 36,000 m, and 48 to 24,000 m.
pub const crawling_job = Job {
  ..job_with([]),
  length: 40_000,
  tamper: Tamper { working_speed: 1_000, travel_speed: 1_000, depot: 0 },
}
