test numbered {
  [], 4                     => []
  [2, 4], 3                 => [2, 4]
  [2, 4, 6, 8, 26], 0       => [2, 4, 6]
  [2, 4, 6, 8, 26], 4       => [2, 4, 6]
  [2, 4, 6, 8, 26], 8       => [4, 6, 8]
  [2, 4, 6, 8, 26], 25      => [4, 6, 8]
  [2, 4, 6, 8, 26], 26      => [6, 8, 26]
  [997, 998, 999], 999      => [997, 998, 999]
  [998, 999, 1000], 1000    => [999, 1000]
  [5, 9999, 10_000], 10_000 => [10_000]
}
