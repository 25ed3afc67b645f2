// Gives each cell of a heap an id that it keeps when it moves, and that no other cell ever has.
//
// An id is the address that the cell would have if none had ever been removed. Cells stay in order,
// so all that's stored is where each range of consecutive ids begins.

type IdRange { address: u32, id: Int }

// The cells below the first range are where they began. The last range includes those yet to be
// made.
internal type Ids { ranges: List<IdRange> = [] }
  claim are_rising(@ranges)

// Whether the ranges are in order, and each skips some ids.
spec fn are_rising(ranges: [IdRange]) -> Bool {
  every j in 0..ranges.size {
    ranges[j].id > ranges[j].address and every i in 0..j {
      ranges[i].address < ranges[j].address
        and ranges[j].id - ranges[i].id > ranges[j].address - ranges[i].address
    }
  }
}

spec fn id_in(ranges: [IdRange], address: Int) -> Int {
  last = ranges.last() else return address
  if address < last.address { return id_in(ranges[..ranges.size - 1], address) }
  last.id + (address - last.address)
}

internal spec fn Ids.id(self, address: Int) -> Int { id_in(@ranges, address) }

internal fn Ids.new() -> Ids { Ids {} }

internal inline fn Ids.at(self, address: u32) -> Int {
  claim result == @id(address)

  range = @range_before(@ranges.partition_point(range => range.address <= address))
  range.id + (address - range.address)
}

// Returns none if that cell has been removed.
internal inline fn Ids.address_of(self, id: Int) -> u32? {
  // So no two cells have the same id.
  claim every address: u32 { (result == address) == (@id(address) == id) }

  next = @ranges.partition_point(range => range.id <= id)
  range = @range_before(next)
  address = try u32.of(range.address + (id - range.id))
  if next < @ranges.size and address >= @ranges[next].address { none } else { address }
}

inline fn Ids.range_before(self, next: Int) -> IdRange {
  if next == 0 { IdRange { address: 0, id: 0 } } else { @ranges[next - 1] }
}

// Gives this id to the cell at that address, and the ids that follow it to the cells above.
internal inline fn Ids.assign(edit self, address: u32, id: Int) {
  claim every a: u32 {
    @id(a) == if a < address { (old self).id(a) } else { id + a - address }
  }

  last = @range_before(@ranges.size)
  next_id = last.id + (address - last.address)
  if id < next_id or (not @ranges.is_empty() and address <= last.address) {
    panic("ids are given out in order")
  }

  if id > next_id { @ranges.push(IdRange { address, id }) }
}

// Gives the ids of the source's cells in `start..end` to the cells from `to` on.
internal fn Ids.copy_from(edit self, source: Ids, start: u32, end: u32, to: u32) {
  claim every a: u32 {
    if a < to { @id(a) == (old self).id(a) }
  }

  claim every a: u32 {
    if to <= a < to + end - start { @id(a) == source.id(start + a - to) }
  }

  @assign(to, source.at(start))
  first = source.ranges.partition_point(range => range.address <= start)

  for next in first..source.ranges.size {
    invariant every a: u32 {
      if to <= a and (next == source.ranges.size or start + a - to < source.ranges[next].address) {
        @id(a) == source.id(start + a - to)
      }
    }

    range = source.ranges[next]
    if range.address >= end { break }
    @assign(to + (range.address - start), range.id)
    prove every a: u32 {
      if is_in_range(source.ranges, next + 1, start + a - to) {
        @id(a) == source.id(start + a - to)
      }
    } by {
      id_by_range(source.ranges, start + a - to)
    }
  }
}

// Whether exactly that many ranges begin at or below the address.
spec fn is_in_range(ranges: [IdRange], count: Int, address: Int) -> Bool {
  0 <= count <= ranges.size
    and (count == 0 or ranges[count - 1].address <= address)
    and (count == ranges.size or address < ranges[count].address)
}

spec fn id_by(ranges: [IdRange], count: Int, address: Int) -> Int {
  if ranges.get(count - 1) is some(range) { range.id + (address - range.address) } else { address }
}

proof fn id_by_range(ranges: [IdRange], address: Int) {
  require are_rising(ranges)
  claim any count in 0..=ranges.size { is_in_range(ranges, count, address) }
  claim every count in 0..=ranges.size {
    if is_in_range(ranges, count, address) {
      id_in(ranges, address) == id_by(ranges, count, address)
    }
  }

  if ranges.size > 0 { id_by_range(ranges[..ranges.size - 1], address) }
}
