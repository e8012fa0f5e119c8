test "each name comes back as it was given" (given: List<Text>) {
  var names = Names.new()
  for name in given { names.push(name) }
  expect names.count() == given.size
  for index, name in given { expect names.at(index) == name }
}
