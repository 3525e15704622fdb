// Where things go in the picture. Chainage runs across it, and time runs down its chart.
import time
import ./fault { Fault }
import ./job { Job }

pub const left = 150.0
pub const chart_top = 350.0

// A label needs this much room, and the picture grows until every label has it.
pub const label_room = 13.0
pub const weekend_room = 22.0
const mark_room = 11.0  // from the middle of a ring to the middle of its cross
const tick_room = 70.0
const smallest_plot_width = 900.0
const smallest_chart_height = 420.0
const week = 168h
const days_between_weekends = 4.0  // from the end of Monday until Saturday

// The chart has a margin above and below it, for times that are off its ends.
pub const overflow_height = 22.0

pub type Layout {
  pub readonly right: F64,
  pub readonly chart_bottom: F64,
  pub readonly start: Moment,
  pub readonly end: Moment,
  length: Int,
}

// The chart runs on to the last unmet fault's deadline, but ends from 8 to 26 weeks after the last
// possession.
fn chart_end(job: Job, unmet: [Fault]) -> Moment {
  closes = job.possessions.last()?.closes else job.surveyed
  last_deadline = unmet.map(fault => fault.deadline(job.limits)).max() else closes
  min(max(last_deadline, closes + 8 * week), closes + 26 * week)
}

pub fn Layout.new(job: Job, fault_count: Int, unmet: [Fault] = []) -> Layout {
  end = chart_end(job, unmet)
  days = (end - job.surveyed).float_seconds() / 86_400.0

  // One weekend's labels fit in the gap before the next, so they never push that one's along.
  weekends = job.possessions.chunks_by(possession => time.date(possession.opens).iso_week())
  most_labels = weekends.map(possessions => possessions.size).max() else 0
  height = days * weekend_room * F64(most_labels) / days_between_weekends
  Layout {
    right: left + max(smallest_plot_width, 1.3 * label_room * F64(fault_count)).ceil(),
    chart_bottom: chart_top + max(smallest_chart_height, height).ceil(),
    start: job.surveyed,
    end,
    length: job.length,
  }
}

pub fn Layout.x(self, chainage: Int) -> F64 {
  left + (@right - left) * F64(chainage) / F64(@length)
}

pub fn Layout.y(self, moment: Moment) -> F64 {
  if moment < @start { return chart_top - overflow_height / 2.0 }
  if moment > @end { return @chart_bottom + overflow_height / 2.0 }

  share = (moment - @start).float_seconds() / (@end - @start).float_seconds()
  chart_top + (@chart_bottom - chart_top) * share
}

// Returns the `y` of an unmet fault's ring and of its cross. If they'd touch, it's the ring that
// moves where it can, so that a deadline doesn't look later than it is.
pub fn Layout.mark_ys(self, needed: Moment, deadline: Moment) -> (F64, F64) {
  (ring, cross) = (@y(needed), @y(deadline))
  if deadline < @start or needed > @end { return (ring - mark_room / 2.0, cross + mark_room / 2.0) }
  if cross - ring >= mark_room { return (ring, cross) }

  raised = max(cross - mark_room, chart_top)
  (raised, raised + mark_room)
}

// Returns round chainages that have room for their labels.
pub fn Layout.chainage_ticks(self) -> List<Int> {
  var decade = 1
  while @x(5 * decade) - left < tick_room { decade *= 10 }

  step = [decade, 2 * decade].first_where(step => @x(step) - left >= tick_room) else (5 * decade)
  List.filled_by(@length / step + 1, at => at * step)
}

// Returns the months that begin in the chart.
pub fn Layout.months(self) -> List<time.YearMonth> {
  all = time.date(@start).year_month().through(time.date(@end).year_month())
  all.filter(month => month.first_day().start_of_day() >= @start)
}

// Moves labels apart until each has `room`. `wanted` is in rising order.
pub fn spread(wanted: [F64], room: F64) -> List<F64> {
  // Pushing every crowded label forward, and then every one back, gives two spacings that lean
  // opposite ways. Halfway between them, a crowd is centred on what it labels.
  var forward = copy wanted, back = copy wanted
  for at in 1..wanted.size { forward[at] = max(forward[at], forward[at - 1] + room) }
  for at in reverse 1..wanted.size { back[at - 1] = min(back[at - 1], back[at] - room) }

  List.filled_by(wanted.size, at => (forward[at] + back[at]) / 2.0)
}

// Moves labels that `spread` has parted until none is beyond an end of the line.
pub fn Layout.within_plot(self, label_xs: [F64]) -> List<F64> {
  List.filled_by(label_xs.size, at => {
    (before, after) = (F64(at), F64(label_xs.size - 1 - at))
    label_xs[at].clamp(left + label_room * before, @right - label_room * after)
  })
}
