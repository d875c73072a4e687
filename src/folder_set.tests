test "a set has just the numbers that were added, and not those added to a copy" (
  numbers: List<u16>,
  later: u16,
) {
  var set = FolderSet.new()
  for number in numbers { set.add(number) }
  var more = copy set
  more.add(later)
  expect more.has(later) and set.has(later) == numbers.has(later)
  for number in numbers {
    expect set.has(number)
    for other in [Int(number) + 1, Int(number) + 64, number / 2] {
      expect set.has(other) == numbers.any(added => added == other)
    }
  }
}
