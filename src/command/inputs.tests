// Writes the input files of the tests that run the whole command.
import server/scenarios { write_file }

// An eruption's file, which leaves out each field that's none.
pub data Source {
  name: Text? = none,
  weight: F64? = none,
  vent: (Int, Int),
  mass: F64,
  height: Int,
  hours: F64 = 1.0,
  grains: List<(F64, Int)>,  // each a diameter and a density, with equal shares of the mass
  suzuki: Int? = none,
  horizontal_diffusion: Int? = none,
  vertical_diffusion: Int? = none,
}

pub fn Source.named(self, name: Str, weight: F64) -> Source { Source { ..self, name, weight } }

pub fn Source.json(self) -> Text {
  percent = 100 / @grains.size
  grains = @grains.map(((diameter, density)) => {
    "\{\"diameter_mm\": {diameter}, \"density_kg_m3\": {density}, \"percent\": {percent}}"
  })

  fields: List<(Text, Text?)> = [
    ("name", @name.map(name => "\"{name}\"")),
    ("weight", @weight.map(weight => "{weight}")),
    ("vent_x_m", "{@vent.0}"),
    ("vent_y_m", "{@vent.1}"),
    ("mass_kg", "{@mass}"),
    ("plume_height_m", "{@height}"),
    ("duration_hours", "{@hours}"),
    ("grains", "[{grains.join(", ")}]"),
    ("suzuki", @suzuki.map(number => "{number}")),
    ("horizontal_diffusion_m2_s", @horizontal_diffusion.map(number => "{number}")),
    ("vertical_diffusion_m2_s", @vertical_diffusion.map(number => "{number}")),
  ]

  given = fields.filter_map(((key, value)) => value.map(text => "\"{key}\": {text}"))
  "\{{given.join(", ")}}"
}

pub fn write_eruption(source: Source, file: Str = "e.json") { write_file(file, source.json()) }

// A terrain's file. Its rows of elevations go from north to south.
pub data Ground { rows: List<List<Int>>, cell_size: Int = 1000, west: F64 = 0.0, south: F64 = 0.0 }

pub fn level_ground(columns: Size, rows: Size, elevation: Int) -> Ground {
  Ground { rows: List.filled(rows, List.filled(columns, elevation)) }
}

pub fn Ground.asc(self) -> Text {
  lines = @rows.map(row => row.map(elevation => "{elevation}").join(" "))
  """
    ncols {@rows[0].size}
    nrows {@rows.size}
    xllcorner {@west}
    yllcorner {@south}
    cellsize {@cell_size}
    NODATA_value -9999
    {lines.join("\n")}

    """
}

pub fn write_terrain(ground: Ground) { write_file("t.asc", ground.asc()) }

// Each row has a date, a height, a speed and a bearing.
pub fn winds_csv(rows: Str) -> Text { "date,height_m,speed_m_s,from_degrees\n{rows}\n" }

pub fn write_winds(rows: Str, file: Str = "w.csv") { write_file(file, winds_csv(rows)) }

// In these two, each row has a name and a point.
pub fn write_towns(rows: Str, file: Str = "towns.csv") {
  write_file(file, "name,x_m,y_m\n{rows}\n")
}

pub fn write_roads(rows: Str) { write_file("roads.csv", "name,x_m,y_m\n{rows}\n") }
