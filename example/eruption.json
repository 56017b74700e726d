{
  "name": "summit",
  "weight": 1,
  "vent_x_m": 445000,
  "vent_y_m": 4147000,
  "mass_kg": 4e10,
  "plume_height_m": 11000,
  "duration_hours": 3,
  "grains": [
    {"diameter_mm": 8, "density_kg_m3": 900, "percent": 6},
    {"diameter_mm": 4, "density_kg_m3": 1000, "percent": 9},
    {"diameter_mm": 2, "density_kg_m3": 1100, "percent": 13},
    {"diameter_mm": 1, "density_kg_m3": 1300, "percent": 17},
    {"diameter_mm": 0.5, "density_kg_m3": 1600, "percent": 18},
    {"diameter_mm": 0.25, "density_kg_m3": 1900, "percent": 15},
    {"diameter_mm": 0.125, "density_kg_m3": 2200, "percent": 11},
    {"diameter_mm": 0.063, "density_kg_m3": 2400, "percent": 7},
    {"diameter_mm": 0.031, "density_kg_m3": 2500, "percent": 4}
  ]
}
