import ./eruption { Grain }
import ./samples

// The samples' ground, in cells that are small enough to show just where a parcel lands.
const fine_map = Grid {
  west: -50_000.0,
  south: -50_000.0,
  cell_size: 10.0,
  columns: 10_000,
  rows: 10_000,
}

data Landing { x: F64, y: F64, time: F64 }

fn landing(fate: Fate) -> Landing {
  :landed(cell, time) = fate else panic("the parcel didn't land")
  Landing { x: F64(cell % 10_000) * 10.0 - 49_995.0, y: 49_995.0 - F64(cell / 10_000) * 10.0, time }
}

// Drops parcels from a height above (0, 0).
fn drop_many(
  count: Size,
  height: F64,
  wind_rows: Str,
  source: Eruption = samples.blast(),
  land: Terrain = samples.plain(),
  hours: Hours = 48.0,
) -> List<Fate> {
  sky = Sky.new(source, land, fine_map, samples.profiles(wind_rows)[0], hours)
  parcel = Parcel { grain: 0, position: Point { x: 0.0, y: 0.0 }, height, time: 0.0 }
  var rng = random.new(1)
  List.filled_by(count, _ => sky.fly(parcel, edit rng))
}

// The slow and obvious flight, which falls a meter at a time and uses no tables.
fn model_landing(profile: Profile, millimeters: F64, height: Int) -> Landing {
  var x = 0.0, y = 0.0, time = 0.0
  for meter in 0..height {
    middle = F64(meter) + 0.5
    seconds = 1.0 / air.at_height(middle).settling_speed(millimeters / 1000.0, 2000.0)
    x += profile.wind_at(middle).east * seconds
    y += profile.wind_at(middle).north * seconds
    time += seconds
  }

  Landing { x, y, time }
}

test "a flight through layered winds matches a slow model" {
  millimeters = each(0.25, 1.0, 16.0)
  height = each(150, 4000, 25_000)
  rows = "a,0,2,90\na,3000,5,180\na,9000,12,270\na,15000,3,340"
  grain = Grain { diameter_mm: millimeters, density_kg_m3: 2000.0, percent: 100.0 }
  source = Eruption { ..samples.blast(), grains: [grain] }

  found = landing(drop_many(1, F64(height), rows, source)[0])
  expected = model_landing(samples.profiles(rows)[0], millimeters, height)
  expect (found.time / expected.time).is_near(1.0, 0.001)

  // That's half a map cell's diagonal, and half a percent of the way.
  miss = (found.x - expected.x).hypot(found.y - expected.y)
  expect miss < 7.1 + 0.005 * expected.x.hypot(expected.y)
}

test "a parcel falls at the speed of its own grain's size and density" {
  pumice = Grain { diameter_mm: 2.0, density_kg_m3: 600.0, percent: 50.0 }
  crystal = Grain { diameter_mm: 0.5, density_kg_m3: 3200.0, percent: 50.0 }
  (source, land) = (Eruption { ..samples.blast(), grains: [pumice, crystal] }, samples.plain())
  sky = Sky.new(source, land, fine_map, samples.profiles("a,0,0,0")[0], 48.0)
  (grain, diameter, density) = each((0, 0.002, 600.0), (1, 0.0005, 3200.0))
  parcel = Parcel { grain, position: Point { x: 0.0, y: 0.0 }, height: 100.0, time: 0.0 }
  var rng = random.new(1)
  speed = 100.0 / landing(sky.fly(parcel, edit rng)).time
  expect (speed / air.at_height(50.0).settling_speed(diameter, density)).is_near(1.0, 0.001)
}

test "a wind's height is above sea level, however high the ground is" {
  rows = "a,2000,30,270\na,2100,0,0"
  expect landing(drop_many(1, 4000.0, rows, land: samples.ground(_ => 2200))[0]).x.abs() < 10.0
}

test "turbulence spreads parcels as far as the diffusion equation says" {
  source = Eruption { ..samples.blast(), horizontal_diffusion_m2_s: 500.0 }
  landings = drop_many(4000, 3000.0, "a,0,0,0", source).map(fate => landing(fate))
  variance = 2.0 * 500.0 * landings[0].time
  expect (landings.sum(at => at.x * at.x) / 4000.0 / variance).is_near(1.0, 0.07)
  expect (landings.sum(at => at.y * at.y) / 4000.0 / variance).is_near(1.0, 0.07)
  expect (landings.sum(at => at.x * at.y) / 4000.0 / variance).is_near(0.0, 0.07)
}

test "vertical mixing spreads the landing times, and hardly moves their mean" {
  still = landing(drop_many(1, 3000.0, "a,0,0,0")[0]).time
  source = Eruption { ..samples.blast(), vertical_diffusion_m2_s: 20.0 }
  times = drop_many(4000, 3000.0, "a,0,0,0", source).map(fate => landing(fate).time)
  expect (times.sum() / 4000.0 / still).is_near(1.0, 0.01)

  deviation = (times.sum(time => (time - still).powi(2)) / 4000.0).sqrt()
  expect (deviation / ((2.0 * 20.0 * still).sqrt() / (3000.0 / still))).is_near(1.0, 0.1)
}

// Grains of a tenth of a millimeter, which fall slowly enough for long steps.
fn fine_ash() -> Eruption {
  grain = Grain { diameter_mm: 0.1, density_kg_m3: 2000.0, percent: 100.0 }
  Eruption { ..samples.blast(), grains: [grain] }
}

test "mixing bounces off the ground, and keeps fine ash up as long as diffusion says" {
  // Where only settling takes ash out of the air, it stays up for height / v + diffusion / v^2.
  source = Eruption { ..fine_ash(), vertical_diffusion_m2_s: 200.0 }
  speed = air.at_height(500.0).settling_speed(0.0001, 2000.0)
  times = drop_many(4000, 300.0, "a,0,0,0", source).map(fate => landing(fate).time)
  expect (times.sum() / 4000.0 / (300.0 / speed + 200.0 / (speed * speed))).is_near(1.0, 0.1)
}

test "a parcel follows all of a small change on the ground, half at 1,500 m and none at 3,000" {
  (clearance, share) = each((0.0, 1.0), (750.0, 0.75), (1500.0, 0.5), (3000.0, 0.0), (9000.0, 0.0))
  change = each(1.0, -1.0)
  moved = follow_ground(500.0 + clearance, 500.0, 500.0 + change) - (500.0 + clearance)
  expect moved.is_near(share * change, 0.001)
}

test "a cliff acts as a slope does, and going back undoes it" (from: u8, to: u8, clearance: u16) {
  (start, end) = (35.0 * F64(from), 35.0 * F64(to))
  (height, halfway) = (start + F64(clearance) / 4.0, (start + end) / 2.0)
  moved = follow_ground(height, start, end)
  expect (moved > end) == (clearance > 0)
  expect follow_ground(follow_ground(height, start, halfway), halfway, end).is_near(moved, 1e-6)
  expect follow_ground(moved, end, start).is_near(height, 1e-6)
}

test "fine ash near the ground doesn't step over a narrow ridge" {
  // Its clearance is halved on the crest, so that kilometer uses up as much as two on the plain.
  ridge = samples.ground(kilometer => if kilometer == 3 { 2000 } else { 0 })
  level = landing(drop_many(1, 500.0, "a,0,14,270", fine_ash())[0]).x
  over_ridge = landing(drop_many(1, 500.0, "a,0,14,270", fine_ash(), ridge)[0]).x
  expect (level - over_ridge).is_near(1000.0, 150.0)
}

test "a ridge lifts a parcel that would have flown into it" {
  ridge = samples.ground(kilometer => if kilometer == 8 { 2000 } else { 0 })
  expect landing(drop_many(1, 3000.0, "a,0,15,270", land: ridge)[0]).x > 15_000.0
}

test "a parcel that's blown off a plateau goes down with the ground" {
  // It's 140 m up at the edge and 270 m up at the foot, and falls from there at 2.2 m/s.
  plateau = samples.ground(kilometer => if kilometer < 1 { 2000 } else { 0 })
  expect landing(drop_many(1, 2300.0, "a,0,15,270", land: plateau)[0]).x.is_near(2840.0, 100.0)
}

type Elevation = Int where 0 <= it <= 3000
type Clearance = Int where 1 <= it <= 5000
type Offset = Int where 0 <= it <= 999

// Valleys, ridges and cliffs, which repeat every eight kilometers.
fn hills(elevations: [Elevation; 8]) -> Terrain {
  samples.ground(kilometer => elevations[kilometer.floor_mod(8)])
}

// The slow and obvious flight over hills, in a wind from the east or west. It falls a meter at a
// time, and takes a step between two cells as a slope that it goes up or down a meter at a time.
fn model_landing_on(land: Terrain, profile: Profile, clearance: F64) -> F64 {
  var x = 0.0, ground = land.elevation(Point { x: 0.0, y: 0.0 })
  var height = ground + clearance
  while height > ground {
    x += profile.wind_at(height).east / air.at_height(height).settling_speed(0.0005, 2000.0)
    height -= 1.0
    while height > ground and ground != land.elevation(Point { x, y: 0.0 }) {
      change = if land.elevation(Point { x, y: 0.0 }) > ground { 1.0 } else { -1.0 }
      height += change * max(1.0 - (height - ground) / 3000.0, 0.0)
      ground += change
    }
  }

  x
}

test "a flight over any hills matches a slow model of wind that follows the ground" (
  elevations: [Elevation; 8],
  clearance: Clearance,
) {
  bearing = each(90, 270)
  (land, rows) = (hills(elevations), "a,0,6,{bearing}\na,8000,18,{bearing}")
  found = landing(drop_many(1, F64(elevations[0] + clearance), rows, land: land)[0])
  expected = model_landing_on(land, samples.profiles(rows)[0], F64(clearance))

  // The step that crosses a cliff may be out by some 20 m of fall, or 100 m of the way.
  expect (found.x - expected).abs() < 100.0 + 0.03 * expected.abs()
}

// Flies a plume of 1,000 m. Each parcel leaves it at the same point, whatever the ground is.
fn drop_plume(count: Size, source: Eruption, land: Terrain, wind_rows: Str) -> List<Landing> {
  low = Eruption { ..source, plume_height_m: 1000.0, suzuki: 1.0 }
  sky = Sky.new(low, land, fine_map, samples.profiles(wind_rows)[0], 48.0)
  List.filled_by(count, parcel => {
    var rng = random.stream(1, parcel)
    landing(sky.release_and_fly(edit rng))
  })
}

test "no valley, ridge or cliff leaves a strip without ash under a falling plume" (
  elevations: [Elevation; 8],
  vent: Offset,
) {
  source = Eruption { ..samples.blast(), vent_x_m: F64(vent) }
  found = drop_plume(3000, source, hills(elevations), "a,0,20,270").map(at => at.x).sorted()

  // The plume's top has little ash, so its last tenth is left out.
  expect found[0] < F64(vent) + 200.0
  for at in 1..2700 { expect found[at] - found[at - 1] < 200.0 }
}

test "ash neither hits a slope nor is left high above one, whatever moves it sideways" (
  elevations: [Elevation; 8],
  vent: Offset,
) {
  // With neither wind nor turbulence, the plume's own width takes ash over the next cell.
  (speed, diffusion) = (each(0, 12), each(0.0, 5000.0))
  source = Eruption { ..samples.blast(), vent_x_m: F64(vent), horizontal_diffusion_m2_s: diffusion }
  level = drop_plume(50, source, samples.ground(_ => elevations[0]), "a,0,{speed},270")
  hilly = drop_plume(50, source, hills(elevations), "a,0,{speed},270")

  // A change of 3,000 m scales a parcel's clearance by e, and its speed by under a quarter.
  for at, found in hilly { expect 1.0 / 3.4 < found.time / level[at].time < 3.4 }
}

test "ash beyond the edge is airborne if rising ground will lift it into a wind that returns it" {
  land = samples.ground(kilometer => if kilometer < 1 { 0 } else { 2000 })
  (source, profile) = (samples.blast(), samples.profiles("a,1500,10,270\na,1600,10,180")[0])
  position = Point { x: 0.0, y: -51_000.0 }
  parcel = Parcel { grain: 0, position, height: 1400.0, time: 48.0 * 3600.0 }
  var rng = random.new(1)
  expect Sky.new(source, land, land.grid, profile, 49.0).fly(parcel, edit rng) is :landed(_, _)
  expect Sky.new(source, land, land.grid, profile, 48.0).fly(parcel, edit rng) == :airborne
}

test "a parcel is off the map past any edge, and airborne if the run ends first" {
  expect drop_many(1, 5000.0, "a,0,60,{each(0, 90, 180, 270)}") == [:off_map]
  expect drop_many(1, 5000.0, "a,0,5,270", hours: 0.1) == [:airborne]
}

test "a parcel that's over the map when the run ends is airborne, though it's about to leave" {
  // At 10 m/s, it crosses the map's edge after 5,000 seconds.
  hours = each(4000.0, 4900.0, 4999.0) / 3600.0
  expect drop_many(1, 9000.0, "a,0,10,270", fine_ash(), hours: hours) == [:airborne]
}

test "the map's edge decides what's off the map, and not the terrain's" {
  // The terrain ends 50 km to the east, and this parcel lands some 65 km away.
  (source, land, profile) = (samples.blast(), samples.plain(), samples.profiles("a,0,36,270")[0])
  wide = Grid { ..land.grid, columns: 150 }
  parcel = Parcel { grain: 0, position: Point { x: 0.0, y: 0.0 }, height: 5000.0, time: 0.0 }
  expected = model_landing(profile, 0.5, 5000)
  expect 51_000.0 < expected.x < 99_000.0

  var rng = random.new(1)
  expect Sky.new(source, land, land.grid, profile, 48.0).fly(parcel, edit rng) == :off_map
  expect Sky.new(source, land, wide, profile, 48.0).fly(parcel, edit rng) is :landed(cell, _)
    and (wide.center(cell).x - expected.x).abs() < 600.0

  // The same goes for a parcel that's still in the air there.
  hours = 0.98 * expected.time / 3600.0
  expect Sky.new(source, land, land.grid, profile, hours).fly(parcel, edit rng) == :off_map
  expect Sky.new(source, land, wide, profile, hours).fly(parcel, edit rng) == :airborne
}

test "a run ends the given hours after the eruption does" {
  fall_hours = landing(drop_many(1, 5000.0, "a,0,0,0")[0]).time / 3600.0
  source = Eruption { ..samples.blast(), duration_hours: 0.25 }
  expect drop_many(1, 5000.0, "a,0,0,0", source, hours: fall_hours - 0.249)[0] is :landed(_, _)
  expect drop_many(1, 5000.0, "a,0,0,0", source, hours: fall_hours - 0.251) == [:airborne]
}

test "every flight ends, whatever the eruption" (source: Eruption, seed: Int) {
  land = samples.ground(kilometer => 100 * kilometer.abs())
  centered = Eruption { ..source, vent_x_m: 0.0, vent_y_m: 0.0 }
  sky = Sky.new(centered, land, land.grid, samples.profiles("a,0,0,0\na,9000,30,45")[0], 1.0)
  var rng = random.new(seed)
  if sky.release_and_fly(edit rng) is :landed(cell, time) {
    expect cell < 10_000 and 0.0 <= time <= (source.duration_hours + 1.0) * 3600.0
  }
}

test "a parcel that leaves the map can be blown back onto it" {
  // It goes some 80 km east in the upper winds, and most of the way back in the lower ones.
  rows = "a,5000,40,90\na,5500,60,270"
  expected = model_landing(samples.profiles(rows)[0], 0.5, 10_000)
  expect landing(drop_many(1, 10_000.0, rows)[0]).x.is_near(expected.x, 400.0)
}

test "a parcel that would land on the map is never off it, whenever the run ends" {
  (there, back) = each((270, 90), (90, 270), (0, 180), (225, 45))
  rows = "a,5000,40,{back}\na,5500,60,{there}"
  hours = landing(drop_many(1, 10_000.0, rows)[0]).time / 3600.0
  for tenths in 0..10 {
    expect drop_many(1, 10_000.0, rows, hours: hours * F64(tenths) / 10.0) == [:airborne]
  }
}

type Speed = Int where 0 <= it <= 12
type Bearing = Int where 0 <= it <= 360
type Mixing = Int where 0 <= it <= 200
type Minutes = Int where 0 <= it <= 120

test "a short run loses no ash that the usual one lands on the map, in any wind and turbulence" (
  levels: [(Speed, Bearing); 3],
  horizontal: Mixing,
  vertical: Mixing,
  minutes: Minutes,
  seed: u64,
) {
  source = Eruption {
    ..fine_ash(),
    plume_height_m: 2000.0,
    duration_hours: 0.5,
    horizontal_diffusion_m2_s: 100.0 * F64(horizontal),
    vertical_diffusion_m2_s: F64(vertical),
  }

  rows = List.filled_by(3, at => "a,{1000 * at},{levels[at].0},{levels[at].1}\n").join("")
  (land, profile) = (samples.plain(), samples.profiles(rows)[0])
  small = Grid { west: -5000.0, south: -5000.0, cell_size: 1000.0, columns: 10, rows: 10 }
  usual = Sky.new(source, land, small, profile, 48.0)
  short = Sky.new(source, land, small, profile, F64(minutes) / 60.0)
  for parcel in 0..100 {
    var rng = random.stream(seed, parcel), same_rng = random.stream(seed, parcel)
    in_full = usual.release_and_fly(edit rng)
    cut_short = short.release_and_fly(edit same_rng)
    if in_full is :landed(_, _) { expect cut_short is :landed(_, _) | :airborne }
    if cut_short is :landed(_, _) { expect cut_short == in_full }
  }
}

test "a parcel beyond the edge is off the map if the winds below turn aside, or are too weak" {
  rows = "a,5000,{each("40,180", "5,90")}\na,5500,60,270"
  expect drop_many(1, 10_000.0, rows, hours: each(0.35, 48.0)) == [:off_map]
}

type Halvings = Int where 0 <= it <= 10
type FarKilometers = Int where 75 <= it <= 1000
type Height = Int where 1 <= it <= 12_000

// A blast whose grains are from 0.1 mm down to about the finest allowed.
fn dust(halvings: Halvings) -> Eruption {
  grain = Grain { diameter_mm: 0.11 / F64(1 << halvings), density_kg_m3: 2000.0, percent: 100.0 }
  Eruption { ..samples.blast(), grains: [grain] }
}

// A parcel that's beyond the samples' ground after 48 hours, on a bearing from its middle.
fn straggler(bearing: Bearing, kilometers: FarKilometers, height: Int) -> Parcel {
  (angle, meters) = (F64(bearing).to_radians(), F64(kilometers * 1000))
  position = Point { x: meters * angle.sin(), y: meters * angle.cos() }
  Parcel { grain: 0, position, height: F64(height), time: 48.0 * 3600.0 }
}

type Veer = Int where -90 <= it <= 90

test "ash of any size is off the map if the wind at every height takes it away" (
  halvings: Halvings,
  bearing: Bearing,
  kilometers: FarKilometers,
  height: Height,
  levels: [(Speed, Veer); 3],
) {
  var rows = ""
  for at, (speed, veer) in levels {
    rows.add("a,{4000 * at},{speed},{(bearing + 180 + veer) % 360}\n")
  }

  (source, land) = (dust(halvings), samples.plain())
  sky = Sky.new(source, land, land.grid, samples.profiles(rows)[0], 48.0)
  var rng = random.new(1)
  expect sky.fly(straggler(bearing, kilometers, height), edit rng) == :off_map
}

// The slow and obvious drift to the ground, a minute at a time. Returns how near it comes to the
// samples' ground, which is below 0 if it passes over that.
fn model_nearest(sky: Sky, parcel: Parcel) -> F64 {
  var x = parcel.position.x, y = parcel.position.y, height = parcel.height, nearest = F64.infinity()
  while height > 0.0 {
    layer = air.layer_at(height)
    x += 60.0 * sky.winds[layer].east
    y += 60.0 * sky.winds[layer].north
    height -= 60.0 * sky.settling_speeds[0][layer]
    nearest = min(nearest, max(x.abs(), y.abs()) - 50_000.0)
  }

  nearest
}

type LowHeight = Int where 1 <= it <= 200

test "low ash in a wind that turns is airborne just if a slow drift takes it over the map" (
  halvings: Halvings,
  bearing: Bearing,
  kilometers: FarKilometers,
  height: LowHeight,
  veer: Veer,
  at_ground: (Speed, Bearing),
) {
  // It sets out more or less toward the map.
  rows = "a,0,{at_ground.0},{at_ground.1}\na,{height},10,{(bearing + veer / 4).floor_mod(360)}"
  (source, land, parcel) = (dust(halvings), samples.plain(), straggler(bearing, kilometers, height))
  sky = Sky.new(source, land, land.grid, samples.profiles(rows)[0], 48.0)
  nearest = model_nearest(sky, parcel)
  var rng = random.new(1)

  // The model's own steps may put it a kilometer or two out.
  if nearest.abs() > 3000.0 {
    expect (sky.fly(parcel, edit rng) == :airborne) == (nearest < 0.0)
  }
}

test "very fine ash is airborne if lower winds would bring it back, however far it goes first" {
  (bearing, halvings) = (each(0, 45, 90, 200), each(4, 7, 10))
  rows = "a,4500,10,{bearing}\na,5000,10,{(bearing + 180) % 360}"
  (source, land) = (dust(halvings), samples.plain())
  sky = Sky.new(source, land, land.grid, samples.profiles(rows)[0], 48.0)
  var rng = random.new(1)
  expect sky.fly(straggler(bearing, 600, 8000), edit rng) == :airborne
  expect sky.fly(straggler(bearing, 600, 12_000), edit rng) == :off_map
}

test "a diffusion of -0 is the same as none" {
  source = Eruption { ..samples.blast(), vertical_diffusion_m2_s: -0.0 }
  expect drop_many(1, 3000.0, "a,0,5,270", source) == drop_many(1, 3000.0, "a,0,5,270")
}

// Surveys keep their seeds, so a change to the steps mustn't move these landings.
test "on level ground, a seed gives the flights that it always has" {
  source = Eruption {
    ..samples.blast(),
    duration_hours: 1.0,
    horizontal_diffusion_m2_s: 1000.0,
    vertical_diffusion_m2_s: 10.0,
  }

  (land, profile) = (samples.ground(_ => 837), samples.profiles("a,0,3,200\na,6000,14,290")[0])
  sky = Sky.new(source, land, fine_map, profile, 48.0)
  var rng = random.new(7)
  landings = List.filled_by(500, _ => landing(sky.release_and_fly(edit rng)))
  expect (landings.sum(at => at.x), landings.sum(at => at.y)) == (3_664_500.0, -265_370.0)
  expect landings.sum(at => at.time).is_near(604_987.772_264, 1e-6)
}
