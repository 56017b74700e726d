test millimeters {
  0.0004    => 0
  0.0005    => 1
  -0.0005   => -1
  1.0005    => 1001
  530_000.2 => 530_000_200
  5e-324    => 0
  -1e8      => -100_000_000_000
}
