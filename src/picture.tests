import ./places
import ./samples

fn draw_sample(plan: Plan) -> Text {
  draw([plan], Raster.new(plan, samples.results(), :chance(0, 1)))
}

test "a town's cell is colored by its chance, or hatched if that's uncertain" {
  svg = draw_sample(samples.plan(1000))
  expect svg.contains("<circle cx='520' cy='360'")  // Eastby
  expect svg.contains("<path d='M480 320H560V400H480Z' fill='#67001f'")
  expect svg.contains("<circle cx='280' cy='360'")  // Westby
  expect svg.contains("<path d='M240 320H320V400H240Z' fill='url(#hatch)'")
  expect svg.contains(`<polyline points="280,360 520,360"`)
}

test "the legend doesn't blame the hatching on few parcels, since airborne ash is a cause too" {
  expect draw_sample(samples.plan(1000)).contains(">uncertain</text>")
}

test "neighbors in a row are one rectangle, which ends with the row" {
  grid = Grid { west: 0.0, south: 0.0, cell_size: 1.0, columns: 4, rows: 2 }
  expect Frame.new(grid).outline(grid, cell => cell is 0 | 2 | 3 | 4)
    == "M0 0H200V200H0ZM400 0H800V200H400ZM0 200H200V400H0Z"
}

test "the scale bar is a round distance, at the map's scale" {
  bar = scale_bar(Frame.new(Grid { west: 0.0, south: 0.0, cell_size: 2e3, columns: 60, rows: 9 }))
  expect bar.text().contains(`width="133.3"`) and bar.text().contains(">20 km<")
}

test "a name can't add markup" {
  var plan = samples.plan(1000)
  plan.places[0].name = "<b>&"
  expect draw_sample(plan).contains(">&lt;b&gt;&amp;</text>")
}

test "on a lopsided map, everything is in its place, and a colored cell can be hatched too" {
  var plan = samples.lopsided_plan()
  parts = "name,x_m,y_m\nA,-7000,0\nA,-4000,0\nB,0,0\nB,0,3000\nA,2000,0\nA,5000,0\nA,5000,9000"
  plan.places += places.parse_roads(parts, plan.map)
  svg = draw([plan], Raster.new(plan, samples.lopsided_results(), :chance(0, 5)))
  expect svg.contains(">Chance of over 5 kg/m² of ash<")
  expect svg.contains("<circle cx='80' cy='80'")      // Upton
  expect svg.contains("<circle cx='720' cy='453.3'")  // Downham
  expect svg.contains("<path d='M266.7 266.7m")       // the vent
  expect svg.contains(`points="80,400 160,400"`)
    and svg.contains(`points="320,400 400,400 400,160"`)

  (upton, downham) = ("M0 0H266.67V266.67H0Z", "M533.33 266.67H800V533.33H533.33Z")
  expect svg.contains("<path d='{upton}{downham}' fill='#fd8d3c'")
  expect svg.contains("<path d='{downham}' fill='url(#hatch)'")
}

test "a picture of several eruptions marks every vent" {
  plans = samples.weighted_plans()
  svg = draw(plans, Raster.new(plans[0], samples.weighted_results(), :chance(0, 1)))
  expect svg.contains("<path d='M400 360m") and svg.contains("<path d='M760 360m")
  expect svg.contains(">2 eruptions, each with 4 runs of 1,000 parcels, seed 1,")
}
