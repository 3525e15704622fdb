const sample = `
  fault,date,from_m,to_m,top,alignment,cant,twist
  70,2026-09-06,5010,5090,11,8,6,5
  70,2026-12-05,5000,5080,15.5,7.9,6.9,5.91
  3,2026-11-14,tamped,,,,,

  `

fn day(text: Str) -> Day { read_day(text) else panic("that's a date") }

fn parsed(source: [u8]) -> Rows { parse(source, 12_000, day("2027-01-04")) }

fn verdict(source: [u8]) -> Text {
  _ = parsed(source) catch e { return e.message }
  "accepted"
}

// Returns why the sample is refused once one part of it is replaced.
fn refusal(part: Str, replacement: Str) -> Text { verdict(sample.replace(part, replacement)) }

test "readings and tampings are read" {
  rows = parsed(sample)
  expect rows.tampings == [Tamping { fault: 3, date: day("2026-11-14") }]
  expect rows.readings.size == 2
    and rows.readings[1] == Reading {
      fault: 70,
      date: day("2026-12-05"),
      start: 5_000,
      end: 5_080,
      sizes: PerMeasure { top: 15.5, alignment: 7.9, cant: 6.9, twist: 5.91 },
    }
}

test "blank lines, Windows line ends, a byte-order mark and quotes change nothing" {
  (mark, line_end) = (each("", "\u{feff}", "\u{feff}\r\n"), each("\r\n", "\n\n", "\r\n \t\r\n"))
  expect parsed("{mark}{sample.replace("\n", line_end)}{each("", line_end, " \t")}")
    == parsed(sample)
  expect parsed(sample.replace("15.5", `"15.5"`)) == parsed(sample)
}

test "the header is exact, and needs no rows after it" {
  wrong_header = "line 1: the header must be fault,date,from_m,to_m,top,alignment,cant,twist"
  expect refusal(
    "cant,twist",
    each("twist,cant", "cant", "cant,twist,", "cant, twist", "Cant,twist"),
  ) == wrong_header
  expect verdict(each("", "\u{feff}", "\n\n")) == wrong_header
  expect parsed("{sample.lines()[0]}\n") == Rows {}
}

test "a fault's number is from 1 to 99,999" {
  expect refusal("3,", each("1,", "99999,")) == "accepted"
  expect refusal("3,", each("0,", "100000,", "-3,", "F3,", ",", "3.0,", " 3,"))
    == "line 4: the fault must be a number from 1 to 99,999"
}

test "a date is in a job's years, and no later than the survey" {
  expect refusal("2026-11-14", each("1900-01-01", "2027-01-04")) == "accepted"
  expect refusal("2026-11-14", "2027-01-05") == "line 4: 2027-01-05 is after the survey"
  expect refusal("2026-12-05", "2027-01-05") == "line 3: 2027-01-05 is after the survey"
  expect refusal("2026-11-14", each("2026-02-30", "14/11/2026", "", "1899-12-31"))
    == "line 4: the date must be like 2026-09-06, and in the years 1900 to 2999"
}

test "a stretch is whole metres of the line, and isn't empty or backwards" {
  expect refusal("5010,5090", each("0,1", "11999,12000")) == "accepted"
  expect refusal("5010,5090", each("5,5", "6,5")) == "line 2: from_m must be less than to_m"
  expect refusal("5010,5090", each("-1,5", "5,12001", "5.5,9", "5,", "5,99999999999999999999"))
    == "line 2: from_m and to_m must be whole metres, from 0 to 12000"
}

test "a reading is from 0 to 100 mm, to two places" {
  expect refusal("7.9", each("0", "100", "100.00")) == "accepted"
  expect refusal("7.9", each("-0.01", "100.01", "7.901", "", "NaN", "7.9 "))
    == "line 3: alignment must be from 0 to 100 mm, to two places at most"
}

test "a row has eight cells, and a tamped one has nothing more to say" {
  expect refusal(",,,,,", each("", ",,,,", ",,,,,,")) == "line 4: a row must have 8 cells"
  expect refusal(",,,,,", each(",9,,,,", ",,,,,0"))
    == `line 4: the cells after "tamped" must be empty`
}

test "a fault is read once on a date, but may be tamped on it too, even twice" {
  expect refusal("12-05", "09-06") == "line 3: F70 already has a reading on 2026-09-06"
  expect refusal("70,2026-12-05", "71,2026-09-06") == "accepted"
  expect verdict("{sample}70,2026-12-05,tamped,,,,,\n70,2026-12-05,tamped,,,,,\n") == "accepted"
}

test "the first wrong line is the one that's given, counting blank ones" {
  wrong_row = each("70,2026-09-06,1,2,3,3,3,3", "x", "\"x", "\"x\ny\"z", "1,2\r3", ",,,,,,,")
  expect verdict("\u{feff}\r\n{sample}\n \n{wrong_row}\n0\n\"").starts_with("line 8: ")
  expect verdict(concat([sample, [u8(0xff)], "\n0"])).starts_with("line 5: ")
}

test "an earlier wrong line is given before a last one that may be cut" {
  expect verdict("{sample.replace("7.9", "x")}4,2026-12-05,1,2,3,3,3,3")
    .starts_with("line 3: alignment ")
  expect verdict("{sample}\"4\n4,2026-12-05,1,2,3,3,3,3").starts_with("line 5: ")
  expect verdict("\n\nfault,da").starts_with("line 3: the file may be cut short")
}

test "a damaged recording is read, or refused by the line of the damage" (at: u8, new_byte: u8) {
  var source = copy sample.bytes
  index = Int(at) % source.size
  line = 1 + source[..index].count(byte => byte == '\n')
  source[index] = new_byte
  message = verdict(source)
  expect message == "accepted"
    or message.starts_with("line {line}: ")
    or new_byte == '\n' and message.starts_with("line {line + 1}: ")
}

test "wherever a recording is cut, it's refused by that line, or its rows so far are whole" {
  line_end = each("\n", "\r\n")
  lines = sample.replace("5.91", each("5.91", `"5.91"`)).lines().map(line => copy line)
  whole = "\u{feff}{lines.join(line_end)}{line_end}"
  for size in 4..=whole.size {  // from the first byte after the mark
    cut = whole.bytes[..size]
    line_ends = cut.count(byte => byte == '\n')
    if cut.ends_with("\n") {
      rows = parsed(cut)
      expect rows.readings.size + rows.tampings.size == line_ends - 1
      expect rows.readings == parsed(whole).readings[..rows.readings.size]
    } else {
      expect verdict(cut).starts_with("line {line_ends + 1}: the file may be cut short")
    }
  }
}
