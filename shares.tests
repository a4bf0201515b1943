test share_range {
  0, 0, 0      => ShareRange { low: 1, high: 1 }
  0, 0, 5      => ShareRange { low: 0, high: 1 }
  0, 1, 5      => ShareRange { low: 0, high: 0 }
  19, 0, 1     => ShareRange { low: 0.95, high: 1 }
  2, 1, 1      => ShareRange { low: 0.6666, high: 0.6667 }
  99_999, 1, 1 => ShareRange { low: 0.9999, high: 1 }
}

test allowed_misses {
  0, 0.95   => 0
  18, 0.95  => 0
  19, 0.95  => 1
  200, 0.95 => 10
  200, 1    => 0
  1, 0.0001 => 9999
}
