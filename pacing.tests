test default_patience {
  100, 0      => 30
  20_000, 0   => 1000
  18_000, 10  => 600
  18_000, 430 => 40
}

test suggests_many_left {
  Tally { frozen: 1100, drawn: 0, found: 0 }, 0    => false
  Tally { frozen: 1100, drawn: 100, found: 0 }, 0  => false
  Tally { frozen: 1100, drawn: 100, found: 1 }, 5  => false
  Tally { frozen: 1100, drawn: 100, found: 1 }, 4  => true
  Tally { frozen: 1100, drawn: 1100, found: 9 }, 0 => false
}
