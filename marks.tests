test "marks are found and counted as in a list of them" (stretches: List<(u8, Bool)>) {
  expected = stretches.flat_map(((size, is_marked)) => List.filled(size % 130, is_marked))
  var marks = Marks.new(expected.size)
  for cell, is_marked in expected {
    if is_marked { marks.add(cell, cell + 1) }
  }

  moves = Moves.new(marks)
  var count = 0
  for cell, is_marked in expected {
    expect marks.has(cell) == is_marked and moves.destination(cell) == count
    expect marks.find(cell, true) == expected[cell..].find(true).map(n => cell + n)
    expect marks.find(cell, false)
      == (expected[cell..].find(false).map(n => cell + n) else expected.size)
    count += Int(is_marked)
  }
}
