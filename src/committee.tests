fn thresholds(size: NodeCount) -> (Int, Int, Int) {
  committee = Committee { size }
  (committee.max_liars(), committee.quorum(), committee.pieces_needed())
}

test thresholds {
  1   => (0, 1, 1)
  3   => (0, 3, 3)
  4   => (1, 3, 2)
  6   => (1, 5, 4)
  7   => (2, 5, 3)
  256 => (85, 171, 86)
}

expect Committee { size: 3 }.ids() == [0, 1, 2]
