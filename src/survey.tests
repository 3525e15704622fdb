import ./geometry { Measure }
import ./samples { survey_day }

test "a seed always gives the same faults, and another seed gives others" {
  expect find_faults(20_000, 7, survey_day) == find_faults(20_000, 7, survey_day)
  expect find_faults(20_000, 7, survey_day) != find_faults(20_000, 8, survey_day)
}

test "a line has a fault or so in each kilometre, and is mostly sound" {
  faults = find_faults(100_000, each(u64(0), 1, 2, u64.max_value()), survey_day)
  expect 50 <= faults.size <= 150
  expect 3_000 <= faults.sum(fault => fault.length()) <= 20_000
}

test "a fault that runs off the end of the line stops there" {
  first = find_faults(20_000, 7, survey_day).first_where(fault => fault.length() > 30)
    else panic("this line has a long fault")
  expect find_faults(first.end - 5, 7, survey_day).last()?.end == first.end - 5
}

test "a line that's shorter than any fault has none" (seed: u64) {
  expect find_faults(19, seed, survey_day).is_empty()
}

test "every measure starts above zero and grows" (seed: u64) {
  for fault in find_faults(5_000, seed, survey_day) {
    :generated(measures, growth) = fault.forecast else panic("these faults are generated")
    expect Geometry.by(_ => 2.9).is_below(measures)
    expect Geometry.by(_ => 0.003).is_below(growth)
  }
}

test "each measure is the fastest to grow somewhere" {
  measure = each(Measure.all)
  expect find_faults(100_000, 7, survey_day).any(fault => {
    fault.forecast is :generated(_, growth) and (-growth).smallest() == measure
  })
}
