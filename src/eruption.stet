// An eruption as the survey describes it, and the release of parcels along its plume.
import json { Json }
import random
import ./grid { Point }
import ./input { BadInput, Coordinate }

// Each range is wider than any known eruption needs.
type Mass = F64 where 1.0 <= it <= 1e17, "must be 1 to 1e17"
type PlumeHeight = F64 where 100.0 <= it <= 60_000.0, "must be 100 to 60000"
pub type Hours = F64 where 0.0 <= it <= 10_000.0, "must be 0 to 10000"
type Diameter = F64 where 0.0001 <= it <= 1000.0, "must be 0.0001 to 1000"
type Density = F64 where 100.0 <= it <= 10_000.0, "must be 100 to 10000"
type Percent = F64 where 0.0 <= it <= 100.0, "must be 0 to 100"
type Suzuki = F64 where 1.0 <= it <= 100.0, "must be 1 to 100"
type HorizontalDiffusion = F64 where 0.0 <= it <= 1e6, "must be 0 to 1000000"
type VerticalDiffusion = F64 where 0.0 <= it <= 1000.0, "must be 0 to 1000"

// A name becomes a folder's. It has no dot, so it can't be that of a file of results.
const name_characters = ascii_set_where(c => c is 'a'..='z' | 'A'..='Z' | '0'..='9' | '-' | '_')

pub type Name = Text
  where 1 <= it.size <= 30 and it.bytes.all(byte => name_characters.has(byte)),
    "must be 1 to 30 ASCII letters, digits, hyphens or underscores"

pub type Weight = Decimal(3) where 0.001 <= it <= 1000, "must be 0.001 to 1000"

pub data Grain { diameter_mm: Diameter, density_kg_m3: Density, percent: Percent }

pub data Eruption {
  name: Name? = none,  // A lone eruption needs no name or weight.
  weight: Weight? = none,
  vent_x_m: Coordinate,
  vent_y_m: Coordinate,
  mass_kg: Mass,
  plume_height_m: PlumeHeight,  // above the vent
  duration_hours: Hours,
  grains: List<Grain>,
  suzuki: Suzuki = 4.0,  // The larger this is, the more of the ash leaves near the plume's top.
  horizontal_diffusion_m2_s: HorizontalDiffusion = 1000.0,
  vertical_diffusion_m2_s: VerticalDiffusion = 10.0,
} where 99.0 <= total_percent(grains) <= 101.0, "the grains' percents must add up to 100"

pub Eruption is Json { null_is_none = false }

fn total_percent(grains: [Grain]) -> F64 { grains.sum(grain => grain.percent) }

pub fn parse(text: Str) -> Eruption {
  decode(text) catch e { fail BadInput { reason: "{e}" } }
}

fn decode(text: Str) -> Eruption {
  eruption = json.decode_strict<Eruption>(text)

  // A Decimal is read even from a string, but a weight has to be a number, as the others are.
  _ = json.parse(text).at("weight").opt_float()
  eruption
}

// Returns why it can't be weighed as one of several, after the `earlier` ones, if it can't.
pub fn Eruption.refusal_among(self, earlier: [Eruption]) -> Text? {
  name = @name else return "each of several eruptions needs a name"
  if @weight is none { return "each of several eruptions needs a weight" }

  // Some disks don't tell folders apart by case.
  if earlier.any(other => other.given_name().equals_no_case_ascii(name)) {
    return "an earlier eruption has the name {name} too, ignoring case"
  }

  none
}

// These two are for an eruption that's one of several.
pub fn Eruption.given_name(self) -> Name {
  @name else panic("each of several eruptions has a name")
}

pub fn Eruption.given_weight(self) -> Weight {
  @weight else panic("each of several eruptions has a weight")
}

pub fn Eruption.vent(self) -> Point { Point { x: @vent_x_m, y: @vent_y_m } }

// A share of the erupted mass, all of one grain size. `grain` is an index into the eruption's
// grains, `height` is above sea level, and `time` is in seconds since the eruption began.
pub data Parcel { grain: Size, position: Point, height: F64, time: F64 }

// A plume's radius is about a third of the height above the vent, and is three standard deviations.
const spread_per_meter = 0.11

// Every parcel has the same mass, so a grain size is drawn as often as its share of the mass.
pub fn Eruption.release(self, vent_elevation: F64, edit rng: random.Rng) -> Parcel {
  rise = @plume_height_m * draw_plume_fraction(@suzuki, edit rng)
  (east, north) = rng.normal32_pair()
  spread = spread_per_meter * rise
  Parcel {
    grain: draw_grain(@grains, edit rng),
    position: Point { x: @vent_x_m + spread * F64(east), y: @vent_y_m + spread * F64(north) },
    height: vent_elevation + rise,
    time: @duration_hours * 3600.0 * rng.float(),
  }
}

fn draw_grain(grains: [Grain], edit rng: random.Rng) -> Size {
  var remaining = rng.float() * total_percent(grains)
  for at, grain in grains {
    remaining -= grain.percent
    if remaining < 0.0 { return at }
  }

  draw_grain(grains, edit rng)  // Only rounding can leave something over.
}

// In Suzuki's (1983) plume, the mass that leaves at a depth d below the top, as a fraction of the
// plume's height, goes as d * exp(-suzuki * d). That's a gamma distribution, cut off at the vent.
fn draw_plume_fraction(suzuki: Suzuki, edit rng: random.Rng) -> F64 {
  loop {
    depth = -((1.0 - rng.float()) * (1.0 - rng.float())).ln() / suzuki
    if depth <= 1.0 { return 1.0 - depth }
  }
}
