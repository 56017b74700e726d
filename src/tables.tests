import ./samples

expect [0.0, 0.00001234, 0.5, 12.34, 98_765.4].map(load => load_text(load))
  == ["0", "0.0000123", "0.500", "12.3", "98765"]

expect threshold_text(0.5) == "0.5" and threshold_text(100) == "100"

test "the odds have a row for each place and threshold" {
  expect odds(samples.plan(1000), samples.results()) == """
    kind,name,threshold_kg_m2,status,chance_percent,low_percent,high_percent
    town,Eastby,1,exposed,75.0,75.0,75.0
    town,Eastby,200,clear,0.0,0.0,0.0
    town,Westby,1,uncertain,0.0,0.0,25.0
    town,Westby,200,clear,0.0,0.0,0.0
    town,Northby,1,clear,0.0,0.0,0.0
    town,Northby,200,clear,0.0,0.0,0.0
    road,Crossing,1,uncertain,75.0,75.0,100.0
    road,Crossing,200,clear,0.0,0.0,0.0

    """
}

test "each load and arrival time says whether it's uncertain" {
  expect measures(samples.plan(1000), samples.results()) == """
    kind,name,measure,value,status
    town,Eastby,mean_load_kg_m2,45.0,firm
    town,Eastby,worst_load_kg_m2,60.0,firm
    town,Eastby,earliest_arrival_minutes,15,firm
    town,Westby,mean_load_kg_m2,0.200,uncertain
    town,Westby,worst_load_kg_m2,0.800,uncertain
    town,Westby,earliest_arrival_minutes,66,uncertain
    town,Northby,mean_load_kg_m2,0,firm
    town,Northby,worst_load_kg_m2,0,firm
    town,Northby,earliest_arrival_minutes,,firm
    road,Crossing,mean_load_kg_m2,45.2,firm
    road,Crossing,worst_load_kg_m2,60.0,firm
    road,Crossing,earliest_arrival_minutes,15,firm

    """
}

test "each run's row accounts for its parcels" {
  expect runs(samples.plan(1000), samples.results().series) == """
    run,date,released,landed,airborne,off_map
    1,a,1000,600,0,400
    2,b,1000,600,0,400
    3,c,1000,600,0,400
    4,d,1000,8,0,992

    """
}

test "a name can't break a row or run as a formula" {
  var plan = samples.plan(1000)
  plan.places[0].name = "=1,2"
  expect odds(plan, samples.results()).lines()[1].starts_with(`"town","'=1,2","1",`)
}

test "a chance and the two ends of its range each have their own column" {
  expect odds(samples.lopsided_plan(), samples.lopsided_results()) == """
    kind,name,threshold_kg_m2,status,chance_percent,low_percent,high_percent
    town,Upton,5,exposed,19.0,14.3,23.8
    town,Upton,20,exposed,14.3,14.3,14.3
    town,Downham,5,uncertain,14.3,4.8,23.8
    town,Downham,20,clear,0.0,0.0,0.0

    """
}

test "a blend's tables have the combined figures" {
  (plan, found) = (samples.plan(1000), samples.weighted_results())
  expect odds(plan, found).lines()[7] == "road,Crossing,1,exposed,18.8,18.8,25.0"
  expect measures(plan, found).lines()[1..5] == [
    "town,Eastby,mean_load_kg_m2,11.3,firm",
    "town,Eastby,worst_load_kg_m2,60.0,firm",
    "town,Eastby,earliest_arrival_minutes,15,firm",
    "town,Westby,mean_load_kg_m2,0.0500,uncertain",
  ]
}

test "several eruptions' runs are listed in turn, each numbered from 1" {
  rows = runs(samples.plan(1000), samples.weighted_results().series).lines().map(row => "{row}")
  expect rows.size == 9 and rows[0] == "eruption,run,date,released,landed,airborne,off_map"
  expect rows[4..6] == ["rare,4,d,1000,8,0,992", "Usual,1,a,1000,0,0,1000"]
}
