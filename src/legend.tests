test "a value on a boundary takes the band above, and no chance at all is blank" {
  key = Legend.new(:chance(0, 1))
  values: List<F64?> = [none, 0.0, 0.1, 4.9, 5.0, 100.0]
  expect values.map(value => key.band_of(value)) == [none, none, 0, 0, 1, 5]
}

test "ash that arrives in the first minute is colored" {
  expect Legend.new(:measure(:earliest_arrival_minutes)).band_of(0.0) == 0
}

// The labels of the bands just below a value and at it.
fn labels_around(subject: Subject, value: F64) -> Text {
  key = Legend.new(subject)
  [value - 0.001, value].map(at => "{key.bands[key.band_of(at) else -1].label}").join(" | ")
}

test "each band of chances begins where its label says" {
  expect [5.0, 10.0, 25.0, 50.0, 75.0].map(value => labels_around(:chance(0, 1), value)) == [
    "under 5% | 5 to 10%",
    "5 to 10% | 10 to 25%",
    "10 to 25% | 25 to 50%",
    "25 to 50% | 50 to 75%",
    "50 to 75% | 75% or more",
  ]
}

test "each band of loads begins where its label says" {
  subject: Subject = each(:measure(:mean_load_kg_m2), :measure(:worst_load_kg_m2))
  expect [0.1, 1.0, 10.0, 100.0, 1000.0].map(value => labels_around(subject, value)) == [
    "under 0.1 | 0.1 to 1",
    "0.1 to 1 | 1 to 10",
    "1 to 10 | 10 to 100",
    "10 to 100 | 100 to 1000",
    "100 to 1000 | 1000 or more",
  ]
}

test "each band of arrival times begins where its label says" {
  subject: Subject = :measure(:earliest_arrival_minutes)
  expect [15.0, 30.0, 60.0, 120.0, 360.0].map(value => labels_around(subject, value)) == [
    "under 15 min | 15 to 30 min",
    "15 to 30 min | 30 to 60 min",
    "30 to 60 min | 1 to 2 h",
    "1 to 2 h | 2 to 6 h",
    "2 to 6 h | 6 h or more",
  ]
}
