// One parcel's flight through wind, turbulence and settling, from its release to its fate.
import random
import ./air
import ./eruption { Eruption, Hours, Parcel }
import ./grid { Grid, Point }
import ./terrain { Terrain }
import ./winds { Profile, Wind }

// A landing has a cell of the map, and the seconds that the flight took. Winds are steady, so
// that's when ash from the eruption's first moment gets there by the same path. The parcel's own
// landing time would add its wait to be released, which may be days where few parcels land.
pub type Fate = landed(cell: Size, flight_seconds: F64) | airborne | off_map

// No step takes longer than this, or falls or mixes through more of the air than this.
const max_step_seconds = 1800.0
const max_step_depth = 200.0

// The air follows the ground up to this far above it.
const following_depth = 3000.0

// A step looks at the ground ahead in this many places at most, so that a fine terrain isn't slow.
const max_looks = 8

// However short a run is, ash beyond the map's edge is followed for this long after the eruption,
// to see if it comes back. It can't be followed until it lands, since the finest stays up for
// years.
const min_watch_hours = 48.0

// All that the parcels of one run fly through.
pub type Sky {
  eruption: read Eruption,
  terrain: read Terrain,
  pub readonly map: Grid,
  winds: List<Wind>,                 // by layer
  settling_speeds: List<List<F64>>,  // by grain, and then by layer
  top_wind_speed: F64,
  run_end_time: F64,    // Ash that lands after this is in no load.
  watch_end_time: F64,  // No step begins after this. It's never before the run's end.
}

// The run goes on for `hours` after the eruption ends, so that every parcel gets released.
pub fn Sky.new(
  eruption: Eruption,
  terrain: Terrain,
  map: Grid,
  profile: Profile,
  hours: Hours,
) -> Sky {
  layers = air.by_layer(height => air.at_height(height))
  winds = air.by_layer(height => profile.wind_at(height))
  Sky {
    eruption,
    terrain,
    map,
    top_wind_speed: winds.max_by(wind => wind.speed())?.speed() else panic("there are layers"),
    winds,
    settling_speeds: eruption.grains.map(grain => {
      layers.map(layer => layer.settling_speed(grain.diameter_mm / 1000.0, grain.density_kg_m3))
    }),
    run_end_time: (eruption.duration_hours + hours) * 3600.0,
    watch_end_time: (eruption.duration_hours + max(hours, min_watch_hours)) * 3600.0,
  }
}

// The plume's own spread follows the ground too, so no parcel starts inside a slope by the vent.
pub fn Sky.release_and_fly(self, edit rng: random.Rng) -> Fate {
  at_vent = @terrain.elevation(@eruption.vent())
  var parcel = @eruption.release(at_vent, edit rng)
  parcel.height = follow_ground(parcel.height, at_vent, @terrain.elevation(parcel.position))
  @fly(parcel, edit rng)
}

// Returns a parcel's height once the ground under it has gone from one elevation to another. It
// gets all of each small change at ground level, and less in proportion, to none at
// `following_depth`. Over a whole slope that scales its clearance exponentially, so a cliff acts as
// any slope with the same two ends does, and a parcel in the air stays there.
fn follow_ground(height: F64, from: F64, to: F64) -> F64 {
  // Level ground changes no height, even by rounding.
  claim if from == to { identical(result, height) }

  if from == to or height - max(from, to) >= following_depth { return height }

  // Clearances are in units of `following_depth`. While one is over 1, the parcel stays level.
  (before, rise) = ((height - from) / following_depth, (to - from) / following_depth)
  scaled = if before < 1.0 { before * (-rise).exp() } else { (before - 1.0 - rise).exp() }
  after = if scaled < 1.0 { scaled } else { 1.0 + scaled.ln() }
  to + after * following_depth
}

// Why a parcel is followed no farther.
type Stop = on_ground | over_map_after_run | watch_ended

// Ash counts as landed only if it's down on the map when the run ends. Any that could still land
// there later is airborne, and the rest is off the map.
fn Sky.fly(self, released: Parcel, edit rng: random.Rng) -> Fate {
  var parcel = released
  match @follow(edit parcel, edit rng) {
    :on_ground if not @map.holds(parcel.position) => :off_map
    :on_ground if parcel.time > @run_end_time => :airborne
    :on_ground => :landed(@map.nearest_cell(parcel.position), parcel.time - released.time)
    :over_map_after_run => :airborne
    :watch_ended if @may_return(parcel) => :airborne
    :watch_ended => :off_map
  }
}

// Moves a parcel on until its fate can be told. That may be past the map's edge and after the run,
// since wind or turbulence may bring it back. It's inline for speed.
inline fn Sky.follow(self, edit parcel: Parcel, edit rng: random.Rng) -> Stop {
  var ground = @terrain.elevation(parcel.position), step_seconds = 0.0
  loop {
    if parcel.height <= ground { return :on_ground }
    if parcel.time >= @watch_end_time { return :watch_ended }

    // The last step's vertical mixing comes after the test for landing, and bounces off the
    // ground. So ash lands only by settling, at a rate that no step size affects.
    mixing = diffusion_distance(@eruption.vertical_diffusion_m2_s, step_seconds)
    parcel.height = ground + (parcel.height + mixing * rng.normal() - ground).abs()
    from = parcel.position
    step_seconds = @step(edit parcel, ground, edit rng)

    // The run's end doesn't cut a step short, so this goes by where the step began. The parcel was
    // over the map as the run ended, or has come back since, even if this step took it away.
    if parcel.time > @run_end_time and @map.holds(from) { return :over_map_after_run }

    next_ground = @terrain.elevation(parcel.position)
    parcel.height = follow_ground(parcel.height, ground, next_ground)
    ground = next_ground
  }
}

// Whether the winds below a parcel would carry it over the map as it settles to sea level. This
// leaves out turbulence, and ground that would catch it first.
fn Sky.may_return(self, straggler: Parcel) -> Bool {
  var parcel = straggler
  while parcel.height > 0.0 {
    // Fine ash drifts so far in one step that each layer's wind can take it onto the map or past
    // it. So a step that could reach the map is taken a layer at a time.
    depth = min(max_step_depth, parcel.height)
    crosses_map = if @could_reach_map(parcel, depth) {
      @sink_by_layers(edit parcel, depth)
    } else {
      @sink(edit parcel, depth)
    }

    if crosses_map { return true }
  }

  false
}

// Whether the strongest wind could take a parcel to the map while it sinks this far.
fn Sky.could_reach_map(self, parcel: Parcel, depth: F64) -> Bool {
  slowest = @settling_speeds[parcel.grain][air.layer_at(parcel.height - depth)]
  @map.gap_to(parcel.position) <= @top_wind_speed * depth / slowest
}

// Sinks a parcel through each layer in turn. It stops and returns true once it crosses the map.
fn Sky.sink_by_layers(self, edit parcel: Parcel, depth: F64) -> Bool {
  var remaining = depth
  while remaining > 0.0 {
    in_layer = min(air.drop_to_next_layer(parcel.height), remaining)
    if @sink(edit parcel, in_layer) { return true }
    remaining -= in_layer
  }

  false
}

// Sinks a parcel in the wind that's halfway down, and returns whether it crosses the map. It's
// inline since a call for each step adds 5% to the work of flying very fine ash.
inline fn Sky.sink(self, edit parcel: Parcel, depth: F64) -> Bool {
  layer = air.layer_at(parcel.height - depth / 2.0)
  from = parcel.position
  to = blown(from, @winds[layer], depth / @settling_speeds[parcel.grain][layer])
  parcel.position = to
  parcel.height =
    follow_ground(parcel.height - depth, @terrain.elevation(from), @terrain.elevation(to))
  @map.meets_line(from, to)
}

fn blown(from: Point, wind: Wind, seconds: F64) -> Point {
  Point { x: from.x + wind.east * seconds, y: from.y + wind.north * seconds }
}

// The standard deviation of a random walk along one axis.
fn diffusion_distance(diffusion: F64, seconds: F64) -> F64 { (2.0 * diffusion * seconds).sqrt() }

// Returns how long a parcel can fly before it needs another look at the air and the ground. The
// run's end doesn't cut a step short, so that a parcel takes the same path in a run of any length.
fn Sky.step_limit(self, parcel: Parcel, ground: F64) -> F64 {
  layer = air.layer_at(parcel.height)
  wind = @winds[layer]

  // A step goes no farther than the parcel's clearance, or one cell, so it can't jump a mountain.
  // Far from the map, it only mustn't jump onto it.
  reach = max(max(parcel.height - ground, @terrain.grid.cell_size), @map.gap_to(parcel.position))

  // With no wind or no mixing, a division gives infinity, which is no limit. The `abs` is for a
  // diffusion that was written as -0.
  to_drift = reach / wind.speed()
  to_mix = max_step_depth * max_step_depth / (2.0 * @eruption.vertical_diffusion_m2_s.abs())
  to_fall = max_step_depth / @settling_speeds[parcel.grain][layer]
  limit = min(min(max_step_seconds, to_fall), min(to_drift, to_mix))

  // A parcel settles as if over the ground where its step began, so the step is shorter the more
  // that the ground ahead differs. Otherwise a crest's ash would land in its lee.
  if parcel.height - @terrain.summit >= following_depth or not @map.holds(parcel.position) {
    return limit
  }

  relief = @relief_ahead(parcel, ground, wind, limit)
  if relief > max_step_depth { limit * max_step_depth / relief } else { limit }
}

// Returns the most that the ground rises or falls along the way that a wind takes a parcel, leaving
// out what's too far below to move it. It looks in between too, since a step may span a ridge.
fn Sky.relief_ahead(self, parcel: Parcel, ground: F64, wind: Wind, seconds: F64) -> F64 {
  cells = max(wind.east.abs(), wind.north.abs()) * seconds / @terrain.grid.cell_size
  looks = cells.ceil().to_int_clamped(1, max_looks)
  var relief = 0.0
  for look in 1..=looks {
    ahead = @terrain.elevation(blown(parcel.position, wind, seconds * F64(look) / F64(looks)))
    if parcel.height - max(ground, ahead) < following_depth {
      relief = max(relief, (ahead - ground).abs())
    }
  }

  relief
}

// Moves a parcel on by the wind and the settling speed halfway down the step, and returns the
// seconds that took. A step ends early at the height of the ground where it began.
fn Sky.step(self, edit parcel: Parcel, ground: F64, edit rng: random.Rng) -> F64 {
  speeds = @settling_speeds[parcel.grain]
  clearance = parcel.height - ground
  limit = @step_limit(parcel, ground)
  expected_drop = min(speeds[air.layer_at(parcel.height)] * limit, clearance)
  middle = air.layer_at(parcel.height - expected_drop / 2.0)
  reaches_ground = speeds[middle] * limit >= clearance
  seconds = if reaches_ground { clearance / speeds[middle] } else { limit }

  spread = diffusion_distance(@eruption.horizontal_diffusion_m2_s, seconds)
  (east, north) = rng.normal32_pair()
  parcel.position = Point {
    x: parcel.position.x + @winds[middle].east * seconds + spread * F64(east),
    y: parcel.position.y + @winds[middle].north * seconds + spread * F64(north),
  }

  parcel.height = if reaches_ground { ground } else { parcel.height - speeds[middle] * seconds }
  parcel.time += seconds
  seconds
}
