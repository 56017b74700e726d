test "a value on a boundary takes the band above, and no chance at all is blank" {
  key = Legend.new(:chance(0, 1))
  values: List<F64?> = [none, 0.0, 0.1, 4.9, 5.0, 100.0]
  expect values.map(value => key.band_of(value)) == [none, none, 0, 0, 1, 5]
}

test "ash that arrives in the first minute is colored" {
  expect Legend.new(:measure(:earliest_arrival_minutes)).band_of(0.0) == 0
}
