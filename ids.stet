// Gives each cell of a heap an id that it keeps when it moves, and that no other cell ever has.
//
// An id is the address that the cell would have if none had ever been removed. Cells stay in order,
// so all that's stored is where each run of consecutive ids begins.

type Run { address: u32, id: Int }

// The cells below the first run are where they began. The last run includes those yet to be made.
internal type Ids { runs: List<Run> = [] }
  claim are_rising(@runs)

// Whether the runs are in order, and each skips some ids.
spec fn are_rising(runs: [Run]) -> Bool {
  every j in 0..runs.size {
    runs[j].id > runs[j].address and every i in 0..j {
      runs[i].address < runs[j].address
        and runs[j].id - runs[i].id > runs[j].address - runs[i].address
    }
  }
}

spec fn id_in(runs: [Run], address: Int) -> Int {
  last = runs.last() else return address
  if address < last.address { return id_in(runs[..runs.size - 1], address) }
  last.id + (address - last.address)
}

internal spec fn Ids.id(self, address: Int) -> Int { id_in(@runs, address) }

internal fn Ids.new() -> Ids { Ids {} }

internal inline fn Ids.at(self, address: u32) -> Int {
  claim result == @id(address)

  run = @run_before(@runs.partition_point(run => run.address <= address))
  run.id + (address - run.address)
}

// Returns none if that cell has been removed.
internal inline fn Ids.address_of(self, id: Int) -> u32? {
  // So no two cells have the same id.
  claim every address: u32 { (result == address) == (@id(address) == id) }

  next = @runs.partition_point(run => run.id <= id)
  run = @run_before(next)
  address = try u32.of(run.address + (id - run.id))
  if next < @runs.size and address >= @runs[next].address { none } else { address }
}

inline fn Ids.run_before(self, next: Int) -> Run {
  if next == 0 { Run { address: 0, id: 0 } } else { @runs[next - 1] }
}

// Gives this id to the cell at that address, and the ids that follow it to the cells above.
internal inline fn Ids.assign(edit self, address: u32, id: Int) {
  claim every a: u32 {
    @id(a) == if a < address { (old self).id(a) } else { id + a - address }
  }

  last = @run_before(@runs.size)
  next_id = last.id + (address - last.address)
  if id < next_id or (not @runs.is_empty() and address <= last.address) {
    panic("ids are given out in order")
  }

  if id > next_id { @runs.push(Run { address, id }) }
}

// Gives the ids of the source's cells in `start..end` to the cells from `to` on.
internal fn Ids.copy_from(edit self, source: Ids, start: u32, end: u32, to: u32) {
  claim every a: u32 {
    if a < to { @id(a) == (old self).id(a) }
  }

  claim every a: u32 {
    if to <= a < to + end - start { @id(a) == source.id(start + a - to) }
  }

  @assign(to, source.at(start))
  first = source.runs.partition_point(run => run.address <= start)

  for next in first..source.runs.size {
    invariant every a: u32 {
      if to <= a and (next == source.runs.size or start + a - to < source.runs[next].address) {
        @id(a) == source.id(start + a - to)
      }
    }

    run = source.runs[next]
    if run.address >= end { break }
    @assign(to + (run.address - start), run.id)
    prove every a: u32 {
      if is_in_run(source.runs, next + 1, start + a - to) { @id(a) == source.id(start + a - to) }
    } by {
      id_by_run(source.runs, start + a - to)
    }
  }
}

// Whether exactly that many runs begin at or below the address.
spec fn is_in_run(runs: [Run], count: Int, address: Int) -> Bool {
  0 <= count <= runs.size
    and (count == 0 or runs[count - 1].address <= address)
    and (count == runs.size or address < runs[count].address)
}

spec fn id_by(runs: [Run], count: Int, address: Int) -> Int {
  if runs.get(count - 1) is some(run) { run.id + (address - run.address) } else { address }
}

proof fn id_by_run(runs: [Run], address: Int) {
  require are_rising(runs)
  claim any count in 0..=runs.size { is_in_run(runs, count, address) }
  claim every count in 0..=runs.size {
    if is_in_run(runs, count, address) { id_in(runs, address) == id_by(runs, count, address) }
  }

  if runs.size > 0 { id_by_run(runs[..runs.size - 1], address) }
}
