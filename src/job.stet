// What the planner gives: the line, the tamper, the limits and the weekends.
import json { Json }
import time { Date, TimeOfDay }
import ./fault { Chainage, SurveyTime }
import ./geometry { Geometry, Limits, Measure, PerMeasure, largest_limit }

// These ranges are far wider than any real value. They keep every date that's worked out from them
// inside the calendar.
pub type MetresPerHour = Int where 1 <= it <= 1_000_000
type Kilometres = Decimal(3)
type KilometresPerHour = Kilometres where 1 <= it <= 1_000
pub type Day = Date where 1900 <= it.year <= 2999, "must be in the years 1900 to 2999"

pub type Hundredths = Decimal(2)
pub type Hours = Hundredths where 0 < it <= 72
pub const hundredth_of_an_hour = 36s

// Rounds up to what a job file can say, so that nothing looks shorter than it is, and the planner
// can ask for just that.
pub fn hours_in(seconds: Int) -> Hundredths {
  Hundredths.units(seconds.ceil_div(hundredth_of_an_hour.seconds()))
}

pub type BookingStep = Hundredths where 0.01 <= it <= 24  // in hours

pub type Thousandths = Decimal(3)
pub type AssumedGrowth = Thousandths where 0.001 <= it <= 10  // in millimetres a day

pub data Tamper { working_speed: MetresPerHour, travel_speed: MetresPerHour, depot: Chainage }
  where working_speed <= travel_speed

// The time for which the line is closed to trains and the tamper may be out.
pub data Possession {
  opens: Moment,
  closes: Moment,
  named: List<Int> = [],  // the numbers of the faults that it's for
} where opens < closes

pub fn Possession.length(self) -> Duration { @closes - @opens }

// The planner's own readings, whose faults replace the generated ones.
pub data Recording {
  file: Text,  // from the job file's folder
  assumed: PerMeasure<AssumedGrowth>,
}

pub data Job {
  name: Text,
  length: Chainage,
  seed: u64,
  recording: Recording? = none,
  surveyed: SurveyTime,
  tamper: Tamper,
  limits: Limits,
  possessions: List<Possession>,  // in order of time
  booking_step: BookingStep,      // of the weekends to ask for
}

pub fn Job.survey_day(self) -> Day {
  Day.of(time.date(@surveyed)) else panic("a job file's survey is on a Day")
}

// The shape of a job file.
data JobFile {
  name: Text = "Line",
  length_m: Chainage,
  seed: u64?,
  recording: Text?,
  assumed_growth_mm_per_day: PerMeasure<AssumedGrowth>?,
  surveyed: Day,
  tamper: TamperEntry,
  limits_mm: Geometry,
  weekends: List<WeekendEntry>,
  booking_step_hours: json.RawJson?,  // As a Decimal, it would be taken in quotes too.
}

data TamperEntry {
  working_m_per_hour: MetresPerHour,
  travel_km_per_hour: KilometresPerHour,
  depot_m: Chainage = 0,
}

data WeekendEntry { date: Day, opens: TimeOfDay?, hours: Hours, named: List<Int> = [] }

JobFile is Json { null_is_none = false }
WeekendEntry is Json { named as "for" }

pub type Invalid { pub message: Text }

pub Invalid is Shown {
  fn text(self) -> Text { @message }
}

fn read_tamper(entry: TamperEntry, length: Chainage) -> Tamper {
  travel_speed = entry.travel_km_per_hour.units
  if entry.depot_m > length {
    fail Invalid { message: "the depot is beyond the end of the line" }
  }

  if entry.working_m_per_hour > travel_speed {
    fail Invalid { message: "the tamper can't work faster than it travels" }
  }

  Tamper { working_speed: entry.working_m_per_hour, travel_speed, depot: entry.depot_m }
}

// When a possession that opens on this Saturday or Sunday has to be over.
pub fn end_of_monday(date: Day) -> Moment { date.start_of_day() + 24h * (9 - date.weekday()) }

fn read_possession(entry: WeekendEntry, surveyed: Date) -> Possession {
  // It opens on a Saturday or a Sunday, no earlier than the survey, and is over by Monday night.
  spec midnight = entry.date.start_of_day().micros()
  spec start = midnight + 1_000 * (entry.opens?.ms_since_midnight() else 0)
  spec end = start + 36_000_000 * entry.hours.units
  claim succeeds
    == (entry.date.weekday() >= 6
      and entry.date >= surveyed
      and end <= midnight + 86_400_000_000 * (9 - entry.date.weekday()))
  claim if succeeds {
    result.opens.micros() == start and result.closes.micros() == end and result.named == entry.named
  }

  date = entry.date
  if date.weekday() < 6 {
    fail Invalid { message: "{date} isn't a Saturday or a Sunday" }
  }

  if date < surveyed { fail Invalid { message: "{date} is before the survey" } }

  opens = if entry.opens is some(time_of_day) { date.at(time_of_day) } else { date.start_of_day() }
  closes = opens + hundredth_of_an_hour * entry.hours.units
  if closes > end_of_monday(date) {
    fail Invalid { message: "the possession on {date} runs past the end of Monday" }
  }

  Possession { opens, closes, named: entry.named }
}

// Whether a job file with this survey date takes `{"date": date, "hours": hours}` as a weekend.
pub spec fn can_ask_for(date: Date, hours: Hundredths, surveyed: Date) -> Bool {
  Day.of(date) is some(day)
    and Hours.of(hours) is some(allowed)
    and read_possession(
      WeekendEntry { date: day, opens: none, hours: allowed },
      surveyed,
    ) returns possession
    and possession.opens == date.start_of_day()
    and possession.closes.micros() == possession.opens.micros() + 36_000_000 * hours.units
}

fn read_possessions(entries: [WeekendEntry], surveyed: Date) -> List<Possession> {
  // There's one tamper, so it can't be in two possessions at once.
  claim if succeeds {
    result.size == entries.size
      and every at in 1..result.size { result[at - 1].closes <= result[at].opens }
  }

  var possessions = List<Possession>()
  for entry in entries { possessions.push(read_possession(entry, surveyed)) }
  possessions.sort_by(possession => possession.opens)
  for at in 1..possessions.size {
    opens = possessions[at].opens
    if opens < possessions[at - 1].closes {
      fail Invalid { message: "two possessions overlap on {time.date(opens)}" }
    }
  }

  possessions
}

fn read_recording_fields(file: JobFile) -> Recording? {
  name = file.recording else {
    if file.assumed_growth_mm_per_day is none { return none }
    fail Invalid { message: "assumed_growth_mm_per_day needs a recording" }
  }

  if file.seed is not none {
    fail Invalid { message: "a job with a recording can't have a seed" }
  }

  assumed = file.assumed_growth_mm_per_day
    else fail Invalid { message: "a job with a recording needs assumed_growth_mm_per_day" }
  Recording { file: name, assumed }
}

fn read_booking_step(given: json.RawJson?) -> BookingStep {
  text = given?.text() else return 0.01
  if not text.starts_with(`"`) and json.try_decode<BookingStep>(text) is some(step) { return step }
  fail Invalid {
    message: "booking_step_hours must be a number from 0.01 to 24, to two places at most",
  }
}

// Reads a job file's JSON.
pub fn parse(source: [u8]) -> Job uses nothing {
  file = json.decode_strict<JobFile>(source) catch e { fail Invalid { message: "{e}" } }
  if file.length_m == 0 { fail Invalid { message: "the line has no length" } }
  for measure in Measure.all {
    if not (0.0 < file.limits_mm.get(measure) <= largest_limit) {
      fail Invalid {
        message: "the limit for {measure.name} must be above 0 and at most {largest_limit} mm",
      }
    }
  }

  Job {
    name: file.name,
    length: file.length_m,
    seed: file.seed else 1,
    recording: read_recording_fields(file),
    surveyed: file.surveyed.start_of_day(),
    tamper: read_tamper(file.tamper, file.length_m),
    limits: Limits(file.limits_mm),
    possessions: read_possessions(file.weekends, file.surveyed),
    booking_step: read_booking_step(file.booking_step_hours),
  }
}
