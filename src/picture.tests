import ./places
import ./samples

fn draw_sample(plan: Plan) -> Text {
  found = samples.results()
  draw(plan, found.series, Raster.new(plan, found, :chance(0, 1)))
}

test "a town's cell is colored by its chance, or hatched if that's uncertain" {
  svg = draw_sample(samples.plan(1000))
  expect svg.contains("<circle cx='520' cy='360'")  // Eastby
  expect svg.contains("<path d='M480 320H560V400H480Z' fill='#67001f'")
  expect svg.contains("<circle cx='280' cy='360'")  // Westby
  expect svg.contains("<path d='M240 320H320V400H240Z' fill='url(#hatch)'")
  expect svg.contains(`<polyline points="280,360 520,360"`)
}

test "the legend doesn't blame the hatching on few parcels, since airborne ash is a cause too" {
  expect draw_sample(samples.plan(1000)).contains(">uncertain</text>")
}

test "neighbors in a row are one rectangle, which ends with the row" {
  grid = Grid { west: 0.0, south: 0.0, cell_size: 1.0, columns: 4, rows: 2 }
  expect Frame.new(grid).outline(grid, cell => cell is 0 | 2 | 3 | 4)
    == "M0 0H200V200H0ZM400 0H800V200H400ZM0 200H200V400H0Z"
}

test "the scale bar is a round distance, at the map's scale" {
  bar = scale_bar(Frame.new(Grid { west: 0.0, south: 0.0, cell_size: 2e3, columns: 60, rows: 9 }))
  expect bar.text().contains(`width="133.3"`) and bar.text().contains(">20 km<")
}

test "a name can't add markup" {
  var plan = samples.plan(1000)
  plan.places[0].name = "<b>&"
  expect draw_sample(plan).contains(">&lt;b&gt;&amp;</text>")
}

test "on a lopsided map, everything is in its place, and a colored cell can be hatched too" {
  var plan = samples.lopsided_plan()
  parts = "name,x_m,y_m\nA,-7000,0\nA,-4000,0\nB,0,0\nB,0,3000\nA,2000,0\nA,5000,0\nA,5000,9000"
  plan.places += places.parse_roads(parts, plan.map)
  found = samples.lopsided_results()
  svg = draw(plan, found.series, Raster.new(plan, found, :chance(0, 5)))
  expect svg.contains(">Chance of over 5 kg/m² of ash<")
  expect svg.contains("<circle cx='80' cy='80'")      // Upton
  expect svg.contains("<circle cx='720' cy='453.3'")  // Downham
  expect svg.contains("<path d='M266.7 266.7m")       // the vent
  expect svg.contains(`points="80,400 160,400"`)
    and svg.contains(`points="320,400 400,400 400,160"`)

  (upton, downham) = ("M0 0H266.67V266.67H0Z", "M533.33 266.67H800V533.33H533.33Z")
  expect svg.contains("<path d='{upton}{downham}' fill='#fd8d3c'")
  expect svg.contains("<path d='{downham}' fill='url(#hatch)'")
}

test "a picture of several eruptions marks every vent" {
  (plan, found) = (samples.plan(1000), samples.weighted_results())
  svg = draw(plan, found.series, Raster.new(plan, found, :chance(0, 1)))
  expect svg.contains("<path d='M400 360m") and svg.contains("<path d='M760 360m")
  expect svg.contains(">2 eruptions, each with 4 runs of 1,000 parcels, seed 1,")
}

// The sample's map is 100 km and 800 pixels each way, with 0, 0 in the middle.
fn draw_road(rows: Str) -> Text {
  plan = samples.plan(1000)
  draw_sample(Plan { ..plan, places: places.parse_roads("name,x_m,y_m\n{rows}", plan.map) })
}

test "a road is drawn only on the map, and named beside its longest line there" {
  svg = draw_road("A,-9e4,9e4\nA,0,9e4\nA,0,45000\nA,0,7e4\nA,9e7,7e4\nA,9e7,0\nA,-25000,0")
  expect svg.count("<polyline") == 4  // Each line is drawn in white and then in black.
  expect svg.count(`points="400,0 400,40 400,0"`) == 2
  expect svg.count(`points="800,400 200,400"`) == 2
  expect svg.contains(`<text x="500" y="400" dx="-8" dy="-6" text-anchor="end"`)
  expect svg.count(">A</text>") == 1
}

test "the name of a road that runs off along the north edge is below it, clear of the title" {
  expect draw_road("A,-60000,49500\nA,0,49500")
    .contains(`<text x="200" y="4" dx="8" dy="16" text-anchor="start"`)
}

test "a road that only touches the map is named at that point" {
  expect draw_road("A,-60000,0\nA,-50000,0").contains(`<text x="0" y="400" dx="8" dy="-6"`)
}

test "a road that's wholly on the map is named above its first part" {
  expect draw_road("A,0,49500\nA,1000,49500\nB,0,0\nB,1,1\nA,-40000,0\nA,40000,0")
    .contains(`<text x="404" y="4" dx="8" dy="-6" text-anchor="start"`)
}

test "a name goes to the left within 120 pixels of the east edge, or for a cut road past halfway" {
  (rows, placed) = each(
    ("A,35000,0\nA,35000,10000", `x="680" y="360" dx="8"`),
    ("A,35125,0\nA,35125,10000", `x="681" y="360" dx="-8"`),
    ("A,0,0\nA,0,-60000", `x="400" y="600" dx="8"`),
    ("A,125,0\nA,125,-60000", `x="401" y="600" dx="-8"`),
  )

  expect draw_road(rows).contains("<text {placed}")
}

test "a road is named beside its middle stretch, however short that is" {
  expect draw_road("A,-40000,0\nA,20000,0\nA,21000,0\nA,22000,0").contains(`<text x="564" y="400"`)
}

test "no road is drawn outside the map" (kilometers: List<(i8, i8)>) {
  map = Grid { west: -30_000.3, south: -20_000.7, cell_size: 10_000.0, columns: 8, rows: 5 }
  rows = kilometers.map(((x, y)) => "A,{x}e3,{y}e3\n").join("")
  for line in places.parse_roads("name,x_m,y_m\nA,0,0\n{rows}A,1e8,-3e7", map)[0].lines {
    for point in line {
      (x, y) = Frame.new(map).pixel(point)
      expect 0.0 <= x <= 800.0 and 0.0 <= y <= 500.0
    }
  }
}
