// The air that ash falls through, and how fast a grain falls in it. Heights are in meters above
// sea level, and all other units are SI too.

const gravity = 9.80665
const gas_constant = 287.053

// Wilson and Huang's shape factor for a typical shard of ash. A sphere's is 1.
const shape_factor = 0.44

pub data Air { density: F64, viscosity: F64 }

// The bands of the U.S. Standard Atmosphere (1976): each one's top, and its warming per meter.
const bands: List<(F64, F64)> = [
  (11_000.0, -0.0065),
  (20_000.0, 0.0),
  (32_000.0, 0.001),
  (47_000.0, 0.0028),
  (51_000.0, 0.0),
  (71_000.0, -0.0028),
]

// Returns the standard atmosphere at a height from 0 to 71 km.
pub fn at_height(height: F64) -> Air {
  require 0.0 <= height <= 71_000.0

  var base = 0.0, temperature = 288.15, pressure = 101_325.0
  for (top, warming) in bands {
    rise = min(height, top) - base
    next_temperature = temperature + warming * rise
    pressure *= if warming == 0.0 {
      (-gravity * rise / (gas_constant * temperature)).exp()
    } else {
      (temperature / next_temperature).pow(gravity / (gas_constant * warming))
    }

    temperature = next_temperature
    if height <= top { break }
    base = top
  }

  Air {
    density: pressure / (gas_constant * temperature),
    viscosity: 1.458e-6 * temperature.pow(1.5) / (temperature + 110.4),  // Sutherland's law
  }
}

// Returns the speed at which drag balances a grain's weight. Wilson and Huang's (1979) drag
// coefficient is `viscous / speed + inertial`, which makes that balance a quadratic in the speed.
pub fn Air.settling_speed(self, diameter: F64, grain_density: F64) -> F64 {
  require diameter > 0.0, grain_density > @density

  viscous = 24.0 * @viscosity / (@density * diameter) * shape_factor.pow(-0.828)
  inertial = 2.0 * (1.07 - shape_factor).sqrt()
  weight = 4.0 / 3.0 * gravity * diameter * (grain_density - @density) / @density

  // This form of the root keeps its precision for the finest grains.
  2.0 * weight / (viscous + (viscous * viscous + 4.0 * inertial * weight).sqrt())
}

// Flights look up the wind and the settling speed in thin layers, and don't work them out at each
// step. The layers reach well above the highest plume that has been seen, which rose to 57 km.
const layer_depth = 20.0
pub const layer_count = 3500

pub type Layer = Int where 0 <= it < layer_count

// The lowest and highest layers go on forever.
pub fn layer_at(height: F64) -> Layer { (height / layer_depth).to_int_clamped(0, layer_count - 1) }

// Returns how far it is down to the next boundary between layers, which is never 0.
pub fn drop_to_next_layer(height: F64) -> F64 {
  height - ((height / layer_depth).ceil() - 1.0) * layer_depth
}

// Returns a list with an item for each layer, made from the height of its middle.
pub fn by_layer<T>(at_middle: fn(F64) -> T) -> List<T> {
  List.filled_by(layer_count, layer => at_middle((F64(layer) + 0.5) * layer_depth))
}
