// Inputs that several modules' tests share.
import ./eruption { Eruption, Grain }
import ./terrain { Terrain }
import ./winds { Profile }

// Ground of 100 by 100 km with (0, 0) in the middle, whose height depends only on the kilometer
// east of there.
pub fn ground(elevation: fn(Int) -> Int) -> Terrain {
  row = List.filled_by(100, column => "{elevation(column - 50)} ").join("")
  header = "ncols 100\nnrows 100\nxllcorner -50000\nyllcorner -50000\ncellsize 1000\n"
  terrain.parse("{header}{"{row}\n".repeat(100)}") catch e { panic("{e.reason}") }
}

pub fn plain() -> Terrain { ground(_ => 0) }

// Each row has a date, a height, a speed and a bearing.
pub fn profiles(rows: Str) -> List<Profile> {
  winds.parse("date,height_m,speed_m_s,from_degrees\n{rows}") catch e { panic("{e.reason}") }
}

// A blast of half-millimeter grains, which fall at about 2.5 m/s, with no turbulence.
pub fn blast() -> Eruption {
  Eruption {
    vent_x_m: 0.0,
    vent_y_m: 0.0,
    mass_kg: 1e10,
    plume_height_m: 5000.0,
    duration_hours: 0.0,
    grains: [Grain { diameter_mm: 0.5, density_kg_m3: 2000.0, percent: 100.0 }],
    horizontal_diffusion_m2_s: 0.0,
    vertical_diffusion_m2_s: 0.0,
  }
}
