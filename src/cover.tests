test rarest_cover {
  [7]               => [0]
  [9, 2]            => [1, 0]
  [1, 900, 2]       => [0, 2]
  [5, 1, 4]         => [1, 2, 0]
  [3, 3, 3]         => [0, 1, 2]
  [3, 80, 2, 90, 1] => [4, 2, 0]
}
