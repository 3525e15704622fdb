// Draws the plan. At the top are the faults' measures, over the line itself. Below it is a chart of
// chainage against time, in which each fault hangs down past the weekend that treats it to its
// deadline.
import markup
import time
import ./fault { Fault }
import ./geometry { Measure }
import ./job { Job }
import ./layout { Layout, chart_top, label_room, left, overflow_height, spread, weekend_room }
import ./need { Need }
import ./plan { Plan }
import ./shapes { Colour, cross, group, label, line, rect, ring, upright_label }
import ./shift { Shift }
import ./wording

// Red is kept for the faults that can't be met.
const weekend_colours: List<Colour> = [:blue, :green, :amber, :violet, :teal, :brown, :olive]

const strips_top = 84.0
const strip_height = 28.0
const strip_pitch = 37.0
const track_y = 290.0
const depot_label_top = track_y + 15.0
const depot_label_bottom = track_y + 32.0
const depot_label_width = 44.0  // with room for a wide font
const row_height = 18.0
const right_margin = 190.0

// A fault, with the time by which it's treated if it's in the plan.
type Entry { fault: Fault, treated: Moment?, colour: Colour }

type Picture { job: read Job, layout: Layout }

fn weekend_colour(index: Int) -> Colour { weekend_colours[index % weekend_colours.size] }

fn entries_along_the_line(plan: Plan) -> List<Entry> {
  var entries = plan.unmet.map(fault => Entry { fault, treated: none, colour: :red })
  for at, shift in plan.shifts {
    for fault in shift.faults {
      entries.push(Entry { fault, treated: shift.possession.closes, colour: weekend_colour(at) })
    }
  }

  entries.sorted_by(entry => entry.fault.start)
}

// The chart's background, with its chainages and months.
fn Picture.grid(self) -> Html {
  (right, bottom) = (@layout.right, @layout.chart_bottom)
  var parts: List<Html> = [rect("panel", left, chart_top, right - left, bottom - chart_top)]
  for chainage in @layout.chainage_ticks() {
    x = @layout.x(chainage)
    parts.push(line("grid", x, chart_top, x, bottom))
    parts.push(
      label("quiet middle", x, bottom + overflow_height + 10.0, "{chainage.with_commas()} m")
    )
  }

  for month in @layout.months() {
    y = @layout.y(month.first_day().start_of_day())
    parts.push(line("grid", left, y, right + 5.0, y))
    parts.push(
      label("quiet", right + 8.0, y, "{time.month_names[month.month - 1][..3]} {month.year}")
    )
  }

  parts.push(
    label("quiet end", left - 10.0, chart_top - overflow_height / 2.0, "before the survey")
  )
  parts.push(
    label(
      "quiet end",
      left - 10.0,
      bottom + overflow_height / 2.0,
      "after {time.date(@layout.end)}",
    )
  )
  Html.join(parts)
}

fn strip_bottom(measure: Measure) -> F64 {
  strips_top + strip_pitch * F64(Int(measure)) + strip_height
}

// Each measure has a strip, whose top edge is its limit.
fn Picture.strip(self, measure: Measure) -> Html {
  top = strip_bottom(measure) - strip_height
  group(:ink, measure.meaning, [
    rect("panel", left, top, @layout.right - left, strip_height),
    line("faint", left, top, @layout.right + 5.0, top),
    label("end", left - 10.0, top + strip_height / 2.0, measure.name),
    label("quiet", @layout.right + 8.0, top, "limit {@job.limits.mm.get(measure)} mm"),
  ])
}

// Bars for the fault's measures at one time. One that's over its limit stops just above its strip.
fn Picture.bars(self, class: Str, fault: Fault, moment: Moment) -> List<Html> {
  shares = fault.measures_at(moment) / @job.limits.mm
  Measure.all.map(measure => {
    height = strip_height * min(shares.get(measure), 1.2)
    @block(class, fault, strip_bottom(measure) - height, height)
  })
}

fn Picture.track(self) -> Html {
  depot = @layout.x(@job.tamper.depot)
  group(:ink, "The line, and the tamper's depot at {@job.tamper.depot} m", [
    label("heading end", left - 10.0, track_y, "The line"),
    line("rail", left, track_y - 3.0, @layout.right, track_y - 3.0),
    line("rail", left, track_y + 3.0, @layout.right, track_y + 3.0),
    line("line", depot, track_y + 3.0, depot, depot_label_top),
    label("tinted middle", depot, track_y + 23.0, "Depot"),
    line("dashed", depot, depot_label_bottom, depot, @layout.chart_bottom),
  ])
}

// A band across the chart, which is bold where the tamper runs, with a gauge of the hours used.
fn Picture.weekend(self, shift: Shift, colour: Colour, label_y: F64) -> Html {
  possession = shift.possession
  y = @layout.y(possession.closes)
  load = wording.load(shift)
  share = F64(shift.seconds()) / possession.length().float_seconds()
  gauge = @layout.right + 72.0
  group(colour, "{wording.day_and_time(possession.opens)}: {load}", [
    rect("pale", left, y - 2.0, @layout.right - left, 4.0),
    line("bold", @layout.x(shift.trip.low), y, @layout.x(shift.trip.high), y),
    label("tinted end", left - 10.0, label_y, wording.day(possession.opens)),
    label("small", gauge, label_y - 4.0, load),
    rect("pale", gauge, label_y + 3.0, 90.0, 5.0),
    rect("solid", gauge, label_y + 3.0, 90.0 * share, 5.0),
  ])
}

// A block that covers the fault's chainages, and is never too thin to see.
fn Picture.block(self, class: Str, fault: Fault, y: F64, height: F64) -> Html {
  width = max(@layout.x(fault.end) - @layout.x(fault.start), 3.0)
  rect(class, @middle(fault) - width / 2.0, y, width, height)
}

fn Picture.middle(self, fault: Fault) -> F64 {
  (@layout.x(fault.start) + @layout.x(fault.end)) / 2.0
}

// A line from the track down to `y`, with a gap where it would run through the depot's label.
fn Picture.hanging_line(self, class: Str, x: F64, y: F64) -> Html {
  if (x - @layout.x(@job.tamper.depot)).abs() > depot_label_width / 2.0 {
    return line(class, x, track_y, x, y)
  }

  Html.join([line(class, x, track_y, x, depot_label_top), line(class, x, depot_label_bottom, x, y)])
}

fn limit_reached(job: Job, fault: Fault) -> Text {
  measure = fault.critical_measure(job.limits)
  "{measure.name} reaches its limit on {wording.day_and_time(fault.deadline(job.limits))}"
}

fn Picture.fault(self, entry: Entry, label_x: F64) -> Html {
  fault = entry.fault
  x = @middle(fault)
  deadline = fault.deadline(@job.limits)
  deadline_y = @layout.y(deadline)
  var parts: List<Html> = [
    upright_label("small tinted", label_x, track_y - 24.0, "F{fault.number}"),
    line("faint", label_x, track_y - 22.0, x, track_y - 8.0),
    @block("solid", fault, track_y - 7.0, 14.0),
  ]

  parts.append(@bars("pale", fault, entry.treated else max(deadline, fault.surveyed)))
  parts.append(@bars("solid", fault, fault.surveyed))

  var outcome = ""
  if entry.treated is some(treated) {
    y = @layout.y(treated)
    outcome = "Treated by {wording.day_and_time(treated)}."
    parts.push(@hanging_line("faint", x, y))
    parts.push(@block("solid", fault, y - 5.0, 10.0))
    parts.push(line("line", x, y, x, deadline_y))
    parts.push(line("bold", x - 4.0, deadline_y, x + 4.0, deadline_y))
  } else {
    need = Need.of(@job, fault)
    outcome = "Can't be met: needs {wording.needed_weekend(need)}."
    marks = need.weekend.date().map(date => @layout.mark_ys(date.start_of_day(), deadline))
    cross_y = marks?.1 else deadline_y
    parts.push(@hanging_line("dashed", x, cross_y))
    if marks is some((ring_y, _)) { parts.push(ring(x, ring_y)) }
    parts.push(cross(x, cross_y))
  }

  if wording.recorded_figures(fault) is some(figures) {
    outcome.add(" Recorded {wording.figures_key}, {figures}")
  }

  place = "F{fault.number}, {fault.start} to {fault.end} m"
  group(entry.colour, "{place}: {limit_reached(@job, fault)}. {outcome}", parts)
}

fn key(y: F64) -> Html {
  (below, second, third) = (y + 22.0, left + 230.0, left + 570.0)
  Html.join([
    group(:blue, "A planned fault", [
      rect("solid", left + 10.0, y - 5.0, 4.0, 10.0),
      label("", left + 32.0, y, "a measure at the survey"),
      rect("pale", left + 10.0, below - 5.0, 4.0, 10.0),
      label("", left + 32.0, below, "its growth until treated, or too late"),
      line("bold", second, y, second + 24.0, y),
      rect("solid", second + 10.0, y - 5.0, 4.0, 10.0),
      label("", second + 32.0, y, "the tamper's run, and a fault that it treats"),
      line("line", second + 12.0, below - 7.0, second + 12.0, below + 4.0),
      line("bold", second + 8.0, below + 4.0, second + 16.0, below + 4.0),
      label("", second + 32.0, below, "that fault's deadline"),
    ]),
    group(:red, "A fault that can't be met", [
      ring(third, y),
      label("", third + 16.0, y, "the weekend that an unmet fault would need"),
      cross(third, below),
      label("", third + 16.0, below, "that fault's deadline"),
    ]),
  ])
}

// Lists the faults that can't be met, a line for each from `top` down.
fn unmet_list(job: Job, unmet: [Fault], top: F64) -> Html {
  var parts: List<Html> = [label("heading tinted end", left - 10.0, top, "Can't be met")]
  for at, fault in unmet {
    y = top + row_height * F64(at)
    need = Need.of(job, fault)
    weekend = wording.needed_weekend(need)
    when = if need.weekend is :none_long_enough { ", {weekend}" } else { " on {weekend}" }
    parts.extend([
      label("tinted", left + 10.0, y, "F{fault.number}"),
      label("", left + 60.0, y, "{fault.start} to {fault.end} m"),
      label("", left + 210.0, y, limit_reached(job, fault)),
      label("tinted", left + 500.0, y, "needs {need.hours} h{when}"),
      label("quiet", left + 745.0, y, need.reason.text),
    ])
  }

  group(:red, "Faults that can't be met", parts)
}

pub fn draw(job: Job, plan: Plan) -> Text uses nothing {
  entries = entries_along_the_line(plan)
  layout = Layout.new(job, entries.size, plan.unmet)
  picture = Picture { job, layout }
  var parts: List<Html> = [
    label("title", 30.0, 34.0, job.name),
    label("summary", 30.0, 58.0, wording.summary(job, plan)),
    picture.grid(),
    picture.track(),
  ]

  for measure in Measure.all { parts.push(picture.strip(measure)) }

  label_ys = spread(job.possessions.map(possession => layout.y(possession.closes)), weekend_room)
  for at, shift in plan.shifts {
    parts.push(picture.weekend(shift, weekend_colour(at), label_ys[at]))
  }

  // Unlike generated faults, recorded ones can crowd an end of the line enough to push their labels
  // out of the picture.
  var label_xs = spread(entries.map(entry => picture.middle(entry.fault)), label_room)
  if job.recording is not none { label_xs = layout.within_plot(label_xs) }
  for at, entry in entries { parts.push(picture.fault(entry, label_xs[at])) }

  key_y = layout.chart_bottom + overflow_height + 40.0
  parts.push(key(key_y))

  list_top = key_y + 60.0
  if not plan.unmet.is_empty() { parts.push(unmet_list(job, plan.unmet, list_top)) }
  height = list_top + row_height * F64(plan.unmet.size) + 10.0
  shapes.document(job.name, layout.right + right_margin, height, parts)
}
