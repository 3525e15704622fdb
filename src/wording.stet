// How times, totals and readings are written, in the report and the picture alike.
import time
import ./fault { Fault }
import ./geometry { Measure }
import ./job { Job, hours_in }
import ./need { Need, Weekend }
import ./plan { Plan }
import ./shift { Shift }

const weekdays = ["Mon", "Tue", "Wed", "Thu", "Fri", "Sat", "Sun"]

pub fn day(moment: Moment) -> Text {
  date = time.date(moment)
  "{weekdays[date.weekday() - 1]} {date}"
}

pub fn day_and_time(moment: Moment) -> Text {
  clock = time.time_of_day(moment)
  "{day(moment)} {clock.hour.zero_pad(2)}:{clock.minute.zero_pad(2)}"
}

// How much of its possession a shift uses, as in "1.82 of 1.85 h".
pub fn load(shift: Shift) -> Text {
  "{hours_in(shift.seconds())} of {hours_in(shift.possession.length().seconds())} h"
}

// Whether the text gives this weekend's date, with a mark unless a job file can ask for it.
pub spec fn names_weekend(text: [u8], weekend: Weekend) -> Bool {
  date = weekend.date() else return text == "more than a weekend"
  text.size >= 14
    and text[..4] == (if date.weekday() == 7 { "Sun " } else { "Sat " })
    and time.parsed_date(text[4..14]) == some(date)
    and (text.size == 14) == (weekend is :open(_))
}

fn weekend_day(date: time.Date) -> Text {
  if date.weekday() == 7 { "Sun {date}" } else { "Sat {date}" }
}

pub fn needed_weekend(need: Need) -> Text {
  claim names_weekend(result, need.weekend)

  match need.weekend {
    :open(date) => weekend_day(date)
    :past(date) => "{weekend_day(date)} (past)"
    :far_off(date) => "{weekend_day(date)} (after 2999)"
    :none_long_enough => "more than a weekend"
  }
}

pub const figures_key = "in mm at the survey and mm a day (* is assumed)"

// Returns none for a generated fault.
pub fn recorded_figures(fault: Fault) -> Text? {
  :recorded(last_read, trends) = fault.forecast else return none
  figures = Measure.all.map(measure => {
    trend = trends.get(measure)
    "{measure.name} {trend.size()} +{trend.growth()}{if trend.is_assumed { "*" } else { "" }}"
  })

  "last read {last_read}: {figures.join(", ")}"
}

pub fn summary(job: Job, plan: Plan) -> Text {
  planned = plan.shifts.sum(shift => shift.faults.size)
  faults = (planned + plan.unmet.size).with_noun("fault", "faults")
  survey = "{job.length.with_commas()} m surveyed on {day(job.surveyed)}"
  "{survey}. {faults}: {planned.with_commas()} planned, {plan.unmet.size.with_commas()} can't be met."
}
