// Gives each cell of a heap an id that it keeps when it moves, and that no other cell ever has.
//
// An id is the address that the cell would have if none had ever been removed. Cells stay in order,
// so all that's stored is how many have been removed below each run of them.

// The cells from this address up to the next run's have consecutive ids.
type Run { address: u32, id: Int }

// The cells below the first run are where they began. The last run includes those yet to be made.
internal type Ids { runs: List<Run> = [] }

internal fn Ids.new() -> Ids { Ids {} }

internal inline fn Ids.at(self, address: u32) -> Int {
  run = @run_before(@runs.partition_point(run => run.address <= address))
  run.id + (address - run.address)
}

// Returns none if that cell has been removed.
internal inline fn Ids.address_of(self, id: Int) -> u32? {
  next = @runs.partition_point(run => run.id <= id)
  run = @run_before(next)
  address = try u32.of(run.address + (id - run.id))
  if next < @runs.size and address >= @runs[next].address { none } else { address }
}

inline fn Ids.run_before(self, next: Int) -> Run {
  if next == 0 { Run { address: 0, id: 0 } } else { @runs[next - 1] }
}

// Gives this id to the cell at that address, and the ids that follow it to the cells above.
internal inline fn Ids.assign(edit self, address: u32, id: Int) {
  last = @run_before(@runs.size)
  if id != last.id + (address - last.address) { @runs.push(Run { address, id }) }
}

// Gives the ids of the source's cells in `start..end` to the cells from `to` on.
internal fn Ids.copy_from(edit self, source: Ids, start: u32, end: u32, to: u32) {
  @assign(to, source.at(start))
  for run in source.runs[source.runs.partition_point(run => run.address <= start)..] {
    if run.address >= end { break }
    @assign(to + (run.address - start), run.id)
  }
}
