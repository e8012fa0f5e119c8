test "every priority is found alone, and hides the ones below it" {
  var set = PrioritySet.new()
  for priority in 0..priority_count {
    set.add(priority)
    expect set.highest() == priority
  }

  for priority in reverse 0..priority_count {
    expect set.highest() == priority
    set.remove(priority)
  }

  expect set.highest() is none
}
