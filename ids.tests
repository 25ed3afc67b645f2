test "each cell has the id that it was given, and a removed one has no address" (kept: List<Bool>) {
  var ids = Ids.new(), expected = List<Int>()
  for id, is_kept in kept + [true] {
    if is_kept {
      ids.assign(u32(expected.size), id)
      expected.push(id)
    }
  }

  expect List.filled_by(expected.size, address => ids.at(u32(address))) == expected
  for id in 0..=kept.size {
    expect ids.address_of(id).map(found => Int(found)) == expected.find(id)
  }

  expect ids.at(u32(expected.size)) == kept.size + 1
}

test "ids don't repeat after 2^32 cells have come and gone" {
  var ids = Ids.new()
  ids.assign(1, (1 << 32) + 1)
  expect ids.at(1) == (1 << 32) + 1 and ids.address_of((1 << 32) + 1) == 1
  expect ids.address_of(0) == 0 and ids.address_of(1) is none and ids.address_of(1 << 32) is none
}
