// Draws the plan. At the top is the line with its faults. Below it is a chart of chainage against
// time, in which each fault hangs down past the weekend that treats it to its deadline.
import markup
import time
import ./fault { Fault }
import ./job { Job }
import ./layout { Layout, chart_top, label_room, left, overflow_height, spread, weekend_room }
import ./need { Need }
import ./plan { Plan }
import ./shapes { Colour, cross, group, label, line, rect, ring, upright_label }
import ./shift { Shift }
import ./wording

// Red is kept for the faults that can't be met.
const weekend_colours: List<Colour> = [:blue, :green, :amber, :violet, :teal, :brown, :olive]

const track_y = 290.0
const right_margin = 190.0

// A fault, with the time by which it's treated if it's in the plan.
type Entry { fault: Fault, treated: Moment?, colour: Colour }

type Picture { job: read Job, layout: Layout }

fn weekend_colour(index: Int) -> Colour { weekend_colours[index % weekend_colours.size] }

fn entries_along_the_line(plan: Plan) -> List<Entry> {
  var entries = plan.unmet.map(fault => Entry { fault, treated: none, colour: :red })
  for at, shift in plan.shifts {
    for fault in shift.faults {
      entries.push(Entry { fault, treated: shift.possession.closes, colour: weekend_colour(at) })
    }
  }

  entries.sorted_by(entry => entry.fault.start)
}

// The chart's background, with its chainages and months.
fn Picture.grid(self) -> Html {
  (right, bottom) = (@layout.right, @layout.chart_bottom)
  var parts: List<Html> = [rect("panel", left, chart_top, right - left, bottom - chart_top)]
  for chainage in @layout.chainage_ticks() {
    x = @layout.x(chainage)
    parts.push(line("grid", x, chart_top, x, bottom))
    parts.push(
      label("quiet middle", x, bottom + overflow_height + 10.0, "{chainage.with_commas()} m")
    )
  }

  for month in @layout.months() {
    y = @layout.y(month.first_day().start_of_day())
    parts.push(line("grid", left, y, right + 5.0, y))
    parts.push(
      label("quiet", right + 8.0, y, "{time.month_names[month.month - 1][..3]} {month.year}")
    )
  }

  parts.push(
    label("quiet end", left - 10.0, chart_top - overflow_height / 2.0, "before the survey")
  )
  parts.push(
    label(
      "quiet end",
      left - 10.0,
      bottom + overflow_height / 2.0,
      "after {time.date(@layout.end)}",
    )
  )
  Html.join(parts)
}

fn Picture.track(self) -> Html {
  depot = @layout.x(@job.tamper.depot)
  group(:ink, "The line, and the tamper's depot at {@job.tamper.depot} m", [
    label("heading end", left - 10.0, track_y, "The line"),
    line("rail", left, track_y - 3.0, @layout.right, track_y - 3.0),
    line("rail", left, track_y + 3.0, @layout.right, track_y + 3.0),
    line("line", depot, track_y + 3.0, depot, track_y + 16.0),
    label("tinted middle", depot, track_y + 23.0, "Depot"),
    line("dashed", depot, track_y + 32.0, depot, @layout.chart_bottom),
  ])
}

// A band across the chart, which is bold where the tamper runs, with a gauge of the hours used.
fn Picture.weekend(self, shift: Shift, colour: Colour, label_y: F64) -> Html {
  possession = shift.possession
  y = @layout.y(possession.closes)
  used = Duration.from_seconds(shift.seconds())
  load = "{wording.hours(used)} of {wording.hours(possession.length())} h"
  share = used.float_seconds() / possession.length().float_seconds()
  gauge = @layout.right + 72.0
  group(colour, "{wording.day_and_time(possession.opens)}: {load}", [
    rect("pale", left, y - 2.0, @layout.right - left, 4.0),
    line("bold", @layout.x(shift.trip.low), y, @layout.x(shift.trip.high), y),
    label("tinted end", left - 10.0, label_y, wording.day(possession.opens)),
    label("small", gauge, label_y - 4.0, load),
    rect("pale", gauge, label_y + 3.0, 90.0, 5.0),
    rect("solid", gauge, label_y + 3.0, 90.0 * share, 5.0),
  ])
}

// A block that covers the fault's chainages, and is never too thin to see.
fn Picture.block(self, class: Str, fault: Fault, y: F64, height: F64) -> Html {
  width = max(@layout.x(fault.end) - @layout.x(fault.start), 3.0)
  rect(class, @middle(fault) - width / 2.0, y, width, height)
}

fn Picture.middle(self, fault: Fault) -> F64 {
  (@layout.x(fault.start) + @layout.x(fault.end)) / 2.0
}

fn Picture.fault(self, entry: Entry, label_x: F64) -> Html {
  fault = entry.fault
  x = @middle(fault)
  deadline = fault.deadline(@job.limits)
  deadline_y = @layout.y(deadline)
  var parts: List<Html> = [
    upright_label("small tinted", label_x, track_y - 24.0, "F{fault.number}"),
    line("faint", label_x, track_y - 22.0, x, track_y - 8.0),
    @block("solid", fault, track_y - 7.0, 14.0),
  ]

  var outcome = ""
  if entry.treated is some(treated) {
    y = @layout.y(treated)
    outcome = "Treated by {wording.day_and_time(treated)}."
    parts.push(line("faint", x, track_y, x, y))
    parts.push(@block("solid", fault, y - 5.0, 10.0))
    parts.push(line("line", x, y, x, deadline_y))
    parts.push(line("bold", x - 4.0, deadline_y, x + 4.0, deadline_y))
  } else {
    need = Need.of(@job, fault)
    outcome = "Can't be met: needs {wording.needed_weekend(need)}."
    parts.push(line("dashed", x, track_y, x, deadline_y))
    parts.push(ring(x, @layout.y(need.saturday)))
    parts.push(cross(x, deadline_y))
  }

  place = "F{fault.number}, {fault.start} to {fault.end} m"
  limit = "{fault.critical_measure(@job.limits).name} reaches its limit on {wording.day_and_time(deadline)}"
  group(entry.colour, "{place}: {limit}. {outcome}", parts)
}

fn key(y: F64) -> Html {
  colour = weekend_colours[0]
  Html.join([
    group(colour, "A planned fault", [
      line("bold", left, y, left + 24.0, y),
      label("", left + 30.0, y, "the tamper's run"),
      rect("solid", left + 150.0, y - 5.0, 5.0, 10.0),
      label("", left + 162.0, y, "fault treated"),
      line("line", left + 270.0, y - 7.0, left + 270.0, y + 4.0),
      line("bold", left + 266.0, y + 4.0, left + 274.0, y + 4.0),
      label("", left + 281.0, y, "its deadline"),
    ]),
    group(:red, "A fault that can't be met", [
      cross(left + 400.0, y),
      label("", left + 411.0, y, "deadline that can't be met"),
      ring(left + 590.0, y),
      label("", left + 601.0, y, "the weekend it would need"),
    ]),
  ])
}

pub fn draw(job: Job, plan: Plan) -> Text {
  entries = entries_along_the_line(plan)
  layout = Layout.new(job, entries.size)
  picture = Picture { job, layout }
  var parts: List<Html> = [
    label("title", 30.0, 34.0, job.name),
    label("summary", 30.0, 58.0, wording.summary(job, plan)),
    picture.grid(),
    picture.track(),
  ]

  label_ys = spread(job.possessions.map(possession => layout.y(possession.closes)), weekend_room)
  for at, shift in plan.shifts {
    parts.push(picture.weekend(shift, weekend_colour(at), label_ys[at]))
  }

  label_xs = spread(entries.map(entry => picture.middle(entry.fault)), label_room)
  for at, entry in entries { parts.push(picture.fault(entry, label_xs[at])) }

  key_y = layout.chart_bottom + overflow_height + 40.0
  parts.push(key(key_y))
  shapes.document(job.name, layout.right + right_margin, key_y + 30.0, parts)
}
