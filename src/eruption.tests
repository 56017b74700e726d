const sample = """
  \{
    "vent_x_m": 500, "vent_y_m": -700, "mass_kg": 2e9, "plume_height_m": 10000, "duration_hours": 2,
    "grains": [
      \{"diameter_mm": 1, "density_kg_m3": 1000, "percent": 25},
      \{"diameter_mm": 0.5, "density_kg_m3": 1500, "percent": 0},
      \{"diameter_mm": 0.1, "density_kg_m3": 2000, "percent": 75}
    ]
  }
  """

fn refusal(from: Str, to: Str) -> Text {
  _ = parse(sample.replace(from, to)) catch e { return e.reason }
  "accepted"
}

test "a bad description is refused with the reason" {
  expect refusal("2e9", "0").contains("must be 1 to 1e17")
  expect refusal("10000", "10").contains("must be 100 to 60000")
  expect refusal("75", "65").contains("the grains' percents must add up to 100")
  expect refusal(`"duration_hours"`, `"suzki": 4, "duration_hours"`).contains("suzki")
  expect refusal(`"mass_kg": 2e9,`, "").contains("mass_kg")
  expect refusal("75", "74.5") == "accepted"
}

test "each number is accepted to the ends of its range, and refused beyond them" {
  (name, low, high) = each(
    ("vent_x_m", -1e8, 1e8),
    ("vent_y_m", -1e8, 1e8),
    ("mass_kg", 1.0, 1e17),
    ("plume_height_m", 100.0, 60_000.0),
    ("duration_hours", 0.0, 10_000.0),
    ("suzuki", 1.0, 100.0),
    ("horizontal_diffusion_m2_s", 0.0, 1e6),
    ("vertical_diffusion_m2_s", 0.0, 1000.0),
    ("diameter_mm", 0.0001, 1000.0),
    ("density_kg_m3", 100.0, 10_000.0),
  )

  expect refusal_of(name, each(low, high)) == "accepted"
  expect refusal_of(name, each(low - 0.00001, high * 1.00001)).contains("must be")
}

// Sets one field of a description that has them all.
fn refusal_of(name: Str, value: F64) -> Text {
  full = """
    \{"vent_x_m": 100, "vent_y_m": 100, "mass_kg": 100, "plume_height_m": 100, "duration_hours": 100,
    "suzuki": 100, "horizontal_diffusion_m2_s": 100, "vertical_diffusion_m2_s": 100,
    "grains": [\{"diameter_mm": 100, "density_kg_m3": 100, "percent": 100}]}
    """

  refusal(sample, full.replace("{name}\": 100", "{name}\": {value}"))
}

test "the percents add up to between 99 and 101, and none is negative" {
  expect refusal("75", each("74", "76")) == "accepted"
  expect refusal("75", each("73.9", "76.1")).contains("must add up to 100")
  expect refusal(`"percent": 0`, `"percent": -0.5`).contains("must be 0 to 100")
}

fn with_field(name: Str, value: Str) -> Text {
  sample.replace(`"grains"`, "\"{name}\": {value}, \"grains\"")
}

test "a name has 1 to 30 ASCII letters, digits, hyphens or underscores" {
  for name in ["a", "-", "East_flank-2", "AZaz09", "x".repeat(30)] {
    expect parse(with_field("name", json.quote(name))).name == name
  }

  for name in ["", "x".repeat(31), "a b", "a/b", "..", "runs.csv", "Hekla\n", "Öræfi"] {
    expect refusal(sample, with_field("name", json.quote(name))).contains("must be 1 to 30 ASCII")
  }

  expect refusal(sample, with_field("name", each("7", "null"))).contains("name")
}

test "a weight is read exactly" {
  (text, units) =
    each(("0.001", 1), ("1e-3", 1), ("0.29", 290), ("2.5000", 2500), ("1000", 1_000_000))
  expect parse(with_field("weight", text)).weight?.units == units
}

test "a weight is from 0.001 to 1000, to three places at most" {
  text = each("0", "-1", "0.0009", "0.0015", "1.0000001", "1000.001", "1e30", `"3"`, "null")
  expect refusal(sample, with_field("weight", text)).contains("weight")
}

const count = 40_000

fn released(description: Str = sample) -> List<Parcel> {
  eruption = parse(description)
  var rng = random.new(1)
  List.filled_by(count, _ => eruption.release(2000.0, edit rng))
}

fn share(parcels: [Parcel], passes: fn(Parcel) -> Bool) -> F64 {
  F64(parcels.count(passes)) / F64(parcels.size)
}

test "grain sizes are released in proportion to their mass" {
  parcels = released()
  expect share(parcels, parcel => parcel.grain == 0).is_near(0.25, 0.01)
  expect parcels.all(parcel => parcel.grain is 0 | 2)
}

test "parcels leave evenly for as long as the eruption lasts" {
  parcels = released()
  expect parcels.all(parcel => 0.0 <= parcel.time < 7200.0)
  expect share(parcels, parcel => parcel.time < 1800.0).is_near(0.25, 0.01)
}

test "parcels leave between the vent and the plume's top, as Suzuki's curve says" {
  parcels = released()
  expect parcels.all(parcel => 2000.0 <= parcel.height <= 12_000.0)
  for depth in [0.1, 0.25, 0.5, 0.9] {
    expected = (1.0 - (1.0 + 4.0 * depth) * (-4.0 * depth).exp()) / (1.0 - 5.0 * (-4.0).exp())
    found = share(parcels, parcel => parcel.height > 12_000.0 - depth * 10_000.0)
    expect found.is_near(expected, 0.01)
  }
}

test "the plume is a cone above the vent" {
  inside = share(released(), parcel => {
    (parcel.position.x - 500.0).hypot(parcel.position.y + 700.0) < 0.33 * (parcel.height - 2000.0)
  })

  expect inside.is_near(0.989, 0.003)
}

test "a larger suzuki puts more of the ash near the plume's top" {
  parcels = released(sample.replace(`"grains"`, `"suzuki": 20, "grains"`))
  expect share(parcels, parcel => parcel.height > 11_000.0).is_near(1.0 - 3.0 * (-2.0).exp(), 0.01)
}

test "percents that add up to a little over 100 are scaled, so the last grain keeps its share" {
  parcels = released(sample.replace("25", "100").replace("75", "1"))
  expect share(parcels, parcel => parcel.grain == 2).is_near(1.0 / 101.0, 0.002)
}

test "what's left out of a description has the values that README.md gives" {
  eruption = parse(sample)
  expect eruption.vent() == Point { x: 500.0, y: -700.0 } and eruption.suzuki == 4.0
  expect eruption.horizontal_diffusion_m2_s == 1000.0 and eruption.vertical_diffusion_m2_s == 10.0
}
