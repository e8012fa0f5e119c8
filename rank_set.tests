test "every rank is found alone, and hides the ones after it" {
  var set = RankSet.new()
  for rank in reverse 0..rank_count {
    set.add(Rank(rank))
    expect set.lowest() == rank
  }

  for rank in 0..rank_count {
    set.remove_if(false, Rank(rank))
    expect set.lowest() == rank
    set.remove_if(true, Rank(rank))
  }

  expect set.lowest() is none
}
