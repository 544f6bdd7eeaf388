test rank_of {
  0.0, 10      => 1
  50.0, 10     => 5
  50.1, 10     => 6
  100.0, 10    => 10
  7.0, 100     => 7
  99.9, 1000   => 999
  0.07, 10_000 => 7
  99.0, 1      => 1
}
