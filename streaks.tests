test in_batch_order {
  [], [3, 1]                 => []
  [2, 1], []                 => [2, 1]
  [5, 1, 3], [5, 1, 3]       => [5, 1, 3]
  [3, 5], [5, 1, 3]          => [5, 3]
  [3, 9, 1, 8, 5], [5, 1, 3] => [5, 9, 1, 8, 3]
}
