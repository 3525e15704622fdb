// The plan as text: any recorded faults, a table for each possession, one of the faults that can't
// be met, and the weekends to ask for.
import printf
import unicode { Align }
import ./fault { Fault, are_apart }
import ./job { Hundredths, Job }
import ./need { Need }
import ./plan { Plan }
import ./request { Request, Requests }
import ./shift { Shift }
import ./wording

const fault_headings: List<Text> = ["Fault", "From m", "To m", "Measure", "Reaches its limit"]
const need_headings: List<Text> = ["Weekend needed", "Hours", "Why it isn't met"]
const alignments: List<Align> = [:right, :right, :right, :left, :left, :left, :right]

fn fault_cells(job: Job, fault: Fault) -> List<Text> {
  [
    "F{fault.number}",
    "{fault.start}",
    "{fault.end}",
    fault.critical_measure(job.limits).name,
    wording.day_and_time(fault.deadline(job.limits)),
  ]
}

fn shift_section(job: Job, shift: Shift) -> Text {
  proved require are_apart(shift.faults)

  possession = shift.possession
  heading = "{wording.day_and_time(possession.opens)} to {wording.day_and_time(possession.closes)}"
  if shift.faults.is_empty() { return "{heading}: not used\n" }

  metres =
    "{shift.trip.work.with_commas()} m tamped, {shift.trip.travel().with_commas()} m travelled"
  var rows: List<List<Text>> = [fault_headings]
  for fault in shift.route() { rows.push(fault_cells(job, fault)) }
  "{heading}: {wording.load(shift)}, {metres}\n{unicode.format_table(rows, alignments)}"
}

fn need_cells(job: Job, fault: Fault) -> List<Text> {
  // The weekend and the hours read back as the ones that the fault needs.
  spec needed = Need.of(job, fault)
  claim result.size == 3
  claim wording.names_weekend(result[0], needed.weekend)
  claim Hundredths.read(result[1]) == needed.hours

  need = Need.of(job, fault)
  [wording.needed_weekend(need), "{need.hours}", need.reason.text]
}

fn unmet_section(job: Job, unmet: [Fault]) -> Text {
  var rows: List<List<Text>> = [fault_headings + need_headings]
  for fault in unmet { rows.push(fault_cells(job, fault) + need_cells(job, fault)) }
  "Can't be met (the hours are for that fault alone, from 00:00 on the day that's named)\n{unicode.format_table(rows, alignments)}"
}

fn numbers_of(faults: [Fault]) -> List<Int> { faults.map(fault => fault.number).sorted() }

fn names_of(numbers: [Int]) -> Text { numbers.map(number => "F{number}").join(", ") }

// An entry for a job file's weekends.
fn request_line(request: Request) -> Text {
  numbers = numbers_of(request.faults).map(number => "{number}").join(", ")
  "\{ \"date\": \"{request.date}\", \"hours\": {request.hours}, \"for\": [{numbers}] }\n"
}

fn request_section(requests: Requests) -> Text {
  var text = "Weekends to ask for, ready to add to the job file\n"
  for request in requests.weekends { text.add(request_line(request)) }
  if not requests.none_found.is_empty() {
    text.add("None found for: {names_of(numbers_of(requests.none_found))}\n")
  }

  text
}

fn recorded_section(plan: Plan, finished: [Int]) -> Text {
  var text = "Recorded faults, {wording.figures_key}\n"
  faults = plan.shifts.flat_map(shift => copy shift.faults) + plan.unmet
  for fault in faults.sorted_by(fault => fault.number) {
    figures = wording.recorded_figures(fault) else panic("a recording's faults are all recorded")
    text.add("F{fault.number}, {figures}\n")
  }

  if not finished.is_empty() {
    text.add("Tamped, and not read since: {names_of(finished)}\n")
  }

  text
}

pub fn write(job: Job, plan: Plan, finished: [Int] = []) -> Text uses nothing {
  proved require every shift in plan.shifts { are_apart(shift.faults) }

  var text = "{printf.replace_control_chars(job.name)}\n{wording.summary(job, plan)}\n"
  if job.recording is not none { text.add("\n{recorded_section(plan, finished)}") }
  for shift in plan.shifts { text.add("\n{shift_section(job, shift)}") }
  if not plan.unmet.is_empty() {
    text.add("\n{unmet_section(job, plan.unmet)}")
    if plan.stopped_early {
      text.add("The search stopped early, so moving one fault might make room for another.\n")
    }

    text.add("\n{request_section(Requests.of(job, plan.unmet))}")
  }

  text
}
