// The most liars, the quorum and the veto for a committee of this size.
fn thresholds(size: Size) -> (Int, Int, Int) {
  committee = Committee.new(size)
  (committee.max_liars(), committee.quorum(), committee.veto())
}

test thresholds {
  5  => (0, 5, 1)
  6  => (1, 5, 3)
  10 => (1, 9, 3)
  11 => (2, 9, 5)
}
