fn is_within(percent: F64, found: F64, expected: F64) -> Bool {
  (found / expected - 1.0).abs() <= percent / 100.0
}

test "the air matches the published standard atmosphere" {
  (height, density) = each(
    (0.0, 1.2250),
    (5000.0, 0.73612),
    (11_000.0, 0.36392),
    (20_000.0, 0.088035),
    (32_000.0, 0.013225),
    (47_000.0, 0.0014275),
    (71_000.0, 0.000064211),
  )

  expect is_within(0.1, at_height(height).density, density)
}

expect is_within(0.1, at_height(0.0).viscosity, 1.7894e-5)
expect is_within(0.1, at_height(15_000.0).viscosity, 1.4216e-5)

test "fine ash follows Stokes's law, slowed by its shape" {
  stokes = 2500.0 * 9.80665 * 1e-5 * 1e-5 / (18.0 * 1.7894e-5)
  expect is_within(1.0, at_height(0.0).settling_speed(1e-5, 2500.0), stokes * 0.5067)
}

test "a stone falls twice as fast in air that's a quarter as dense" {
  thick = Air { density: 1.2, viscosity: 1.8e-5 }
  thin = Air { ..thick, density: 0.3 }
  expect is_within(1.0, thick.settling_speed(0.05, 1000.0), 18.5)
  expect is_within(1.0, thin.settling_speed(0.05, 1000.0), 37.0)
}

test "a larger or denser grain falls faster" (layer: Layer, microns: u16) {
  air = at_height(F64(layer) * layer_depth)
  diameter = (F64(microns) + 1.0) * 1e-6
  speed = air.settling_speed(diameter, 1000.0)
  expect 0.0 < speed < air.settling_speed(diameter * 1.1, 1000.0)
  expect speed < air.settling_speed(diameter, 1100.0)
}

test "a height finds the layer that holds it" {
  middles = by_layer(height => height)
  expect middles[layer_at(0.0)] == 10.0
  expect middles[layer_at(1019.0)] == 1010.0
  expect middles[layer_at(1e9)] == 69_990.0
}
