test baskets_in_stretch {
  [0, 1, 2], 4, 4          => 3
  [0, 1, 2], 5, 4          => 2
  [10, 12, 14, 15], 20, 4  => 2
  [0, 9, 10], 10, 4        => 1
  [0], 9, 4                => 1
  [0, 0, 0, 0, 0, 0], 0, 4 => 4
}
