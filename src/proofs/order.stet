// A lemma that lets a fault's readings be sorted before its forecast is worked out.
part of recording

proof fn true_in_any_order(
  fault: Fault,
  readings: [Reading],
  reordered: [Reading],
  assumed: PerMeasure<AssumedGrowth>,
  surveyed: Date,
) {
  require is_permutation(readings, reordered), is_true_to(fault, readings, assumed, surveyed)
  claim is_true_to(fault, reordered, assumed, surveyed)

  prove every latest in readings {
    every measure: Measure {
      every trend: Trend {
        takes_the_greater(trend, readings, latest, measure, assumed.get(measure))
          == takes_the_greater(trend, reordered, latest, measure, assumed.get(measure))
      }
    }
  }
}
