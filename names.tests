fn names_of(given: [Text]) -> Names {
  var names = Names.new()
  for index, name in given { expect names.push(name) == index }
  names
}

test "each name comes back as it was given" (given: List<Text>) {
  names = names_of(given)
  expect names.count() == given.size
  for index, name in given { expect names.at(index) == name }
}

test "a seal fits just the lists that have the same names up to its own" {
  seal = names_of(["a", "b"]).seal(1)
  expect names_of(["a", "b"]).has(1, seal) and names_of(["a", "b", "c"]).has(1, seal)
  other: List<Text> = each(["a"], ["a", "c"], ["c", "b"], ["b", "a"], ["ab", ""], ["", "ab"])
  expect not names_of(other).has(1, seal)
}
