// Reads a recording's CSV, and checks each of its rows.
import csv
import time { Date }
import ./fault { Chainage }
import ./geometry { Measure, PerMeasure }
import ./job { Day, Hundredths, Invalid }

const header: List<Text> = ["fault", "date", "from_m", "to_m", "top", "alignment", "cant", "twist"]

pub type FaultNumber = Int where 1 <= it <= 99_999
pub type Millimetres = Hundredths where 0 <= it <= 100

pub data Reading {
  fault: FaultNumber,
  date: Day,
  start: Chainage,
  end: Chainage,
  sizes: PerMeasure<Millimetres>,
} where start < end

pub data Tamping { fault: FaultNumber, date: Day }

pub data Rows { readings: List<Reading> = [], tampings: List<Tamping> = [] }

fn read_number(cell: Str) -> FaultNumber? { FaultNumber.of(try cell.parse_digits(10)) }

fn read_day(cell: Str) -> Day? { Day.of(try Date.parse(cell)) }

fn read_chainage(cell: Str) -> Chainage? { Chainage.of(try cell.parse_digits(10)) }

fn read_size(cell: Str) -> Millimetres? { Millimetres.of(try Hundredths.read(cell)) }

fn wrong(message: Str) -> Invalid { Invalid { message } }

// `cells` are those from `from_m` on.
fn read_reading(fault: FaultNumber, date: Day, cells: [Text], length: Chainage) -> Reading {
  require cells.size == 6

  off_the_line = "from_m and to_m must be whole metres, from 0 to {length}"
  start = read_chainage(cells[0]) else fail wrong(off_the_line)
  end = read_chainage(cells[1]) else fail wrong(off_the_line)
  if end > length { fail wrong(off_the_line) }
  if start >= end { fail wrong("from_m must be less than to_m") }

  sizes = PerMeasure<Millimetres>.by(measure => {
    read_size(cells[2 + Int(measure)])
      else fail wrong("{measure.name} must be from 0 to 100 mm, to two places at most")
  })

  Reading { fault, date, start, end, sizes }
}

// `seen` has the fault and the date of each reading so far.
fn Rows.add(
  edit self,
  cells: [Text],
  length: Chainage,
  surveyed: Date,
  edit seen: Set<(Int, Date)>,
) {
  if cells.size != header.size { fail wrong("a row must have {header.size} cells") }

  fault = read_number(cells[0]) else fail wrong("the fault must be a number from 1 to 99,999")
  date = read_day(cells[1])
    else fail wrong("the date must be like 2026-09-06, and in the years 1900 to 2999")
  if date > surveyed { fail wrong("{date} is after the survey") }

  if cells[2] == "tamped" {
    if cells[3..].any(cell => not cell.is_empty()) {
      fail wrong("the cells after \"tamped\" must be empty")
    }

    @tampings.push(Tamping { fault, date })
  } else {
    reading = read_reading(fault, date, cells[2..], length)
    if not seen.add((fault, date)) { fail wrong("F{fault} already has a reading on {date}") }
    @readings.push(reading)
  }
}

// Moves to the next row that isn't blank, and returns whether there is one.
fn next_row(edit reader: csv.Reader) -> Bool {
  while reader.next() catch e { fail wrong("{e.kind.message()}") } {
    if reader.row.size != 1 or not reader.row[0].is_blank() { return true }
  }

  false
}

// Returns the number of the last line, if it isn't blank and has no line end.
fn unended_line(text: Str) -> Int? {
  last = text.cut_last('\n').1 else text.trim_prefix("\u{feff}")
  if last.is_blank() { none } else { text.count("\n") + 1 }
}

// Fails with the first line that's wrong.
pub fn parse(source: [u8], length: Chainage, surveyed: Date) -> Rows uses nothing {
  // No cell may hold what replaces a byte that isn't UTF-8, so such a line is wrong like any other.
  text = source.utf8_lossy()
  unended = unended_line(text)
  var reader = csv.reader(text, ','), rows = Rows {}, seen = Set<(Int, Date)>()
  {
    if not next_row(edit reader) or reader.row != header {
      fail wrong("the header must be {header.join(",")}")
    }

    while next_row(edit reader) { rows.add(reader.row, length, surveyed, edit seen) }
  } catch e {
    // A cut would explain whatever else is wrong with its line.
    if reader.line != unended { fail wrong("line {reader.line}: {e.message}") }
  }

  if unended is some(line) {
    fail wrong(
      "line {line}: the file may be cut short, as this line has no line end. Add one if the file is whole"
    )
  }

  rows
}
