import ./command/jobs { ashby_json }

const sample = `
  {
    "length_m": 5000,
    "surveyed": "2027-01-04",
    "tamper": {"working_m_per_hour": 500, "travel_km_per_hour": 32.2, "depot_m": 1000},
    "limits_mm": {"top": 20, "alignment": 16, "cant": 14, "twist": 12.5},
    "weekends": [
      {"date": "2027-01-17", "hours": 6.25},
      {"date": "2027-01-09", "opens": "22:30", "hours": 8, "for": [3, 1]}
    ]
  }
  `

fn moment(text: Str) -> Moment { time.parse("{text}:00Z") else panic("that's a time") }

// Returns why the sample is refused once one part of it is replaced.
fn refusal(part: Str, replacement: Str) -> Text {
  _ = parse(sample.replace(part, replacement)) catch e { return e.message }
  "accepted"
}

test "a job is read, with its possessions in order" {
  expect parse(sample) == Job {
    name: "Line",
    length: 5000,
    seed: 1,
    surveyed: moment("2027-01-04T00:00"),
    tamper: Tamper { working_speed: 500, travel_speed: 32_200, depot: 1000 },
    limits: Limits(Geometry { top: 20.0, alignment: 16.0, cant: 14.0, twist: 12.5 }),
    possessions: [
      Possession {
        opens: moment("2027-01-09T22:30"),
        closes: moment("2027-01-10T06:30"),
        named: [3, 1],
      },
      Possession { opens: moment("2027-01-17T00:00"), closes: moment("2027-01-17T06:15") },
    ],
    booking_step: 0.01,
  }
}

test "possessions keep to weekends, and to one at a time" {
  expect refusal("01-17", "01-15") == "2027-01-15 isn't a Saturday or a Sunday"
  expect refusal("01-17", "01-03") == "2027-01-03 is before the survey"
  expect refusal("01-17", "01-10") == "two possessions overlap on 2027-01-10"
  expect refusal(`01-17"`, `01-10", "opens": "06:30"`) == "accepted"
  expect refusal("6.25", "48") == "accepted"
  expect refusal("6.25", "48.01") == "the possession on 2027-01-17 runs past the end of Monday"
}

test "the line, the tamper and the limits have to make sense" {
  expect refusal("5000", "0") == "the line has no length"
  expect refusal("5000", "999") == "the depot is beyond the end of the line"
  expect refusal("500,", "32201,") == "the tamper can't work faster than it travels"
  expect refusal("12.5", each("0", "-1", "1000.1", `"NaN"`))
    == "the limit for twist must be above 0 and at most 1000 mm"
}

test "a bad or misspelled field is named" {
  expect refusal("5000", each("5000.5", "-1", "10000001")).contains("length_m")
  expect refusal("6.25", each("0", "-2", "6.251")).contains("weekends[0].hours")
  expect refusal("[3, 1]", each("3", "[1.5]", `["F3"]`, "null")).contains("weekends[1].for")
  expect refusal("500,", "0,").contains("working_m_per_hour")
  expect refusal("32.2", "0").contains("travel_km_per_hour")
  expect refusal("2027-01-04", each("2027-02-30", "1899-12-31")).contains("surveyed")
  expect refusal("depot_m", "depot").contains("depot")
}

// Changes one byte of an example, or truncates it there.
test "a damaged job is read or refused, without a panic" (position: u16, new_byte: u8?) {
  var source = copy ashby_json.bytes
  index = Int(position) % source.size
  if new_byte is some(byte) { source[index] = byte } else { source.truncate(index) }
  _ = parse(source) catch e { expect not e.message.is_empty() }
}

test "hours are rounded up, and written to two places" {
  expect [8h, 1h + 1s, 0s].map(length => "{hours_in(length.seconds())}") == ["8.00", "1.01", "0.00"]
}

const with_recording = `
  "recording": "runs.csv",
  "assumed_growth_mm_per_day": {"top": 0.001, "alignment": 0.045, "cant": 1, "twist": 10},
  "weekends"
  `

test "a job may name a recording, with the growth to assume" {
  expect parse(sample.replace(`"weekends"`, with_recording)).recording == Recording {
    file: "runs.csv",
    assumed: PerMeasure { top: 0.001, alignment: 0.045, cant: 1, twist: 10 },
  }
}

test "a recording and assumed growth come together, and without a seed" {
  expect refusal(`"weekends"`, `"recording": "runs.csv", "weekends"`)
    == "a job with a recording needs assumed_growth_mm_per_day"
  expect refusal(`"weekends"`, with_recording.replace(`"recording": "runs.csv",`, ""))
    == "assumed_growth_mm_per_day needs a recording"
  expect refusal(`"weekends"`, `"seed": 1,` + with_recording)
    == "a job with a recording can't have a seed"
  expect refusal(`"weekends"`, `"seed": null, "weekends"`).contains("seed")
}

test "growth is assumed for every measure, from 0.001 to 10 and to three places" {
  cant = each("", `"cant": 0,`, `"cant": 10.001,`, `"cant": 0.0015,`, `"cant": -1,`)
  expect refusal(`"weekends"`, with_recording.replace(`"cant": 1,`, cant)).contains("cant")
}

fn with_step(hours: Str) -> Text { `"booking_step_hours": ` + hours + `, "weekends"` }

test "a booking step is from 0.01 to 24 hours, and needn't divide the possessions on offer" {
  hours = each("0.01", "0.7", "24")
  expect parse(sample.replace(`"weekends"`, with_step(hours))).booking_step
    == Hundredths.read(hours)
}

test "any other booking step is refused by name" {
  hours = each("0", "-1", "24.01", "0.125", "0.001", "1e30", `"1"`, "null", "true", "[1]", `{}`)
  expect refusal(`"weekends"`, with_step(hours))
    == "booking_step_hours must be a number from 0.01 to 24, to two places at most"
}
