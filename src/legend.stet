// How each kind of map is titled and colored.
import ./rasters { Subject }
import ./tables

// The values from `least` up to the next band's.
pub data Band { least: F64, label: Str, color: Str }

// The worse the ash, the darker the color. The ramps are ColorBrewer's.
const chance_bands: List<Band> = [
  Band { least: 0.0, label: "under 5%", color: "#ffeda0" },
  Band { least: 5.0, label: "5 to 10%", color: "#fec965" },
  Band { least: 10.0, label: "10 to 25%", color: "#fd8d3c" },
  Band { least: 25.0, label: "25 to 50%", color: "#f03b20" },
  Band { least: 50.0, label: "50 to 75%", color: "#bd0026" },
  Band { least: 75.0, label: "75% or more", color: "#67001f" },
]

const load_bands: List<Band> = [
  Band { least: 0.0, label: "under 0.1", color: "#fde0dd" },
  Band { least: 0.1, label: "0.1 to 1", color: "#fcb5b9" },
  Band { least: 1.0, label: "1 to 10", color: "#f768a1" },
  Band { least: 10.0, label: "10 to 100", color: "#cd238e" },
  Band { least: 100.0, label: "100 to 1000", color: "#7a0177" },
  Band { least: 1000.0, label: "1000 or more", color: "#49006a" },
]

const arrival_bands: List<Band> = [
  Band { least: 0.0, label: "under 15 min", color: "#0c2c84" },
  Band { least: 15.0, label: "15 to 30 min", color: "#225ea8" },
  Band { least: 30.0, label: "30 to 60 min", color: "#1d91c0" },
  Band { least: 60.0, label: "1 to 2 h", color: "#41b6c4" },
  Band { least: 120.0, label: "2 to 6 h", color: "#a1dab4" },
  Band { least: 360.0, label: "6 h or more", color: "#edf8b1" },
]

// `blank` says what a cell with no color and no hatching means.
pub data Legend { title: Text, bands: [Band], blank: Str, colors_zero: Bool = false }

pub fn Legend.new(subject: Subject) -> Legend {
  match subject {
    :chance(_, threshold) => Legend {
      title: "Chance of over {tables.threshold_text(threshold)} kg/m² of ash",
      bands: chance_bands,
      blank: "clear in every run",
    }
    :measure(:mean_load_kg_m2) => Legend {
      title: "Mean load of ash, in kg/m²",
      bands: load_bands,
      blank: "no parcels landed",
    }
    :measure(:worst_load_kg_m2) => Legend {
      title: "Worst load of ash in any run, in kg/m²",
      bands: load_bands,
      blank: "no parcels landed",
    }
    :measure(:earliest_arrival_minutes) => Legend {
      title: "Earliest arrival of ash, after the eruption begins",
      bands: arrival_bands,
      blank: "no parcels landed",
      colors_zero: true,
    }
  }
}

// Returns none for a cell that's left blank.
pub fn Legend.band_of(self, value: F64?) -> Int? {
  number = try value
  if number == 0.0 and not @colors_zero { return none }
  @bands.find_last_where(band => band.least <= number)
}
