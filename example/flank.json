{
  "name": "flank",
  "weight": 3,
  "vent_x_m": 451000,
  "vent_y_m": 4143000,
  "mass_kg": 5e9,
  "plume_height_m": 6000,
  "duration_hours": 8,
  "grains": [
    {"diameter_mm": 4, "density_kg_m3": 1200, "percent": 20},
    {"diameter_mm": 1, "density_kg_m3": 1500, "percent": 35},
    {"diameter_mm": 0.5, "density_kg_m3": 1800, "percent": 25},
    {"diameter_mm": 0.25, "density_kg_m3": 2100, "percent": 20}
  ]
}
