part of filing

proof fn filter_has_no_repeats(readings: [Reading], keep: fn(Reading) -> Bool) {
  require readings.all_distinct(next => next.identity())
  claim readings.filter(keep).all_distinct(next => next.identity())

  if readings.size > 0 { filter_has_no_repeats(readings[..readings.size - 1], keep) }
}
