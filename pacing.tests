test default_patience {
  100, 0      => 30
  20_000, 0   => 1000
  18_000, 10  => 600
  18_000, 430 => 40
}
