// Reclaims garbage, by marking the live objects and sliding them to the bottom of the heap.

part of dispatch

// However little is live, this many values can be created between collections.
const min_allowance = 4096

// Reclaims every object that isn't live, and frees its memory. It's safe during any kind of pause.
pub fn Program.collect(edit self, machine: Machine) {
  @reclaim(machine, none, [])
  @free_spare_memory()
}

// Makes an object, or returns none if it wouldn't fit beside the live ones. `host_values` are what
// the host gave in the request that's under way.
inline fn Program.allocate(
  edit self,
  machine: Machine,
  class: TypeId,
  field_count: Size,
  running: Run?,
  host_values: [Value],
) -> Pointer? {
  proved require has_objects(machine.types, class, field_count)
  claim if result is none {
    @collections > old @collections and @memory.used.values + 1 + field_count > @limits.max_heap
  } else {
    @memory.used.values <= @limits.max_heap
  }

  size = 1 + field_count
  if @memory.used.values + size > min(@collect_at, @limits.max_heap) {
    @reclaim(machine, running, host_values)
    if @memory.used.values + size > @limits.max_heap { return none }
    @collect_at += size
    if @peak_cells > 2 * (@memory.heap_start + @collect_at) { @free_spare_memory() }
  }

  edit memory = @memory
  memory.reserve_heap(memory.used.values + size, min(@collect_at, @limits.max_heap))
  types: ProofOnly<List<TypeInfo>> = proof_only(machine.types)
  place_object(edit memory.cells, memory.heap_start, edit memory.used, class, field_count, types)
}

fn Program.reclaim(edit self, machine: Machine, running: Run?, host_values: [Value]) {
  claim @collections == old @collections + 1 and @collect_at >= @memory.used.values

  var stack = StackScan {}
  if @paused is some(run) { stack.add(run, machine.code, @memory) }
  if running is some(run) { stack.add(run, machine.code, @memory) }

  var roots = stack.pointers.map(((_, object)) => object)
  for id, _ in @holds { roots.push(@memory.object_with(id)) }
  for value in host_values {
    if value is :object(object) { roots.push(@memory.object_with(object.id)) }
  }

  (marks, objects) = @memory.mark(roots, machine.types)
  moves = Moves.new(marks)
  for (register, object) in stack.pointers { @memory.cells[register] = moved(object, moves) }
  @memory.used = HeapUsage { objects, values: @memory.slide(moves) }
  @peak_cells = max(@peak_cells, @memory.cells.size)
  @memory.trim(stack.end)
  @collections += 1

  // The next collection waits until as much has been created as this one had to look at.
  @collect_at = @memory.used.values + max(min_allowance, @memory.used.values + stack.end)
}

fn Program.free_spare_memory(edit self) {
  @memory.cells.shrink_to_fit()
  @memory.links.shrink_to_fit()
  @holds.shrink_to_fit()
  @peak_cells = @memory.cells.size
}

// The objects that calls in progress have, each with its position in the cells, and where those
// calls' registers end. A position can be listed twice, since a caller and its callee share some.
type StackScan { pointers: List<(Int, Pointer)> = [], end: Size = constants.size }

fn StackScan.add(edit self, run: Run, code: Code, memory: Memory) {
  var base: Int = run.base, address = run.cursor.address, roots = code.roots_at(run.cursor)
  loop {
    @end = max(@end, base + code.method_around(address).1.frame_size)
    code.each_root(roots, register => {
      if memory.cells[base + register] is :object(object) {
        @pointers.push((base + register, object))
      }
    })

    if base == run.floor { return }

    link = memory.links[base]
    (base, address) = (base - link.distance, link.address)
    roots = code.roots_of_call(address - 1)
  }
}

fn Memory.object_with(self, id: Int) -> Pointer {
  address = @ids.address_of(id) else panic("the host's object is live")
  :object(object) = @cells[@heap_start + address] else panic("an object starts with its pointer")
  object
}

// Marks every cell of each object that the roots lead to, and counts those objects.
fn Memory.mark(self, take roots: List<Pointer>, types: [TypeInfo]) -> (Marks, Size) {
  var marks = Marks.new(@used.values), unvisited = roots, count = 0
  while unvisited.pop() is some(object) {
    if marks.has(object.address) { continue }

    fields = @fields(object, types)
    marks.add(object.address, object.address + 1 + fields.size)
    count += 1
    for field in fields {
      if field is :object(other) and not marks.has(other.address) { unvisited.push(other) }
    }
  }

  (marks, count)
}

// Moves the marked cells, with their ids, and returns how many there are.
fn Memory.slide(edit self, moves: Moves) -> Size {
  spec was = (old @cells)[(old @heap_start)..]
  spec old_ids = old @ids
  claim every to: u32 {
    if to < result {
      any from in 0..was.size {
        @ids.id(to) == old_ids.id(from) and is_moved(@cells[@heap_start + to], was[from])
      }
    } else {
      // New cells carry on from the last id that was given out.
      @ids.id(to) == old_ids.id(@used.values) + (to - result)
    }
  }

  edit heap = @cells[@heap_start..]
  var ids = Ids.new(), size = 0, end = 0
  spec var sources = List<Int>()
  while moves.marks.find(end, is_marked: true) is some(start) {
    invariant sources.size == size and size <= end and size <= was.size
    invariant every i in size..was.size { heap[i] == was[i] }
    invariant every i, from in sources { 0 <= from < was.size and is_moved(heap[i], was[from]) }
    invariant every to: u32 {
      if to < size { ids.id(to) == old_ids.id(sources[to]) }
    }

    end = moves.marks.find(start, is_marked: false) else panic("the last cell is never marked")
    ids.copy_from(@ids, u32(start), u32(end), to: u32(size))
    spec first = size
    for from in start..end {
      invariant sources.size == size and size == first + (from - start) and size <= was.size

      spec sources = sources + [from]
      word = heap[from]
      heap[size] = if word is :object(object) { moved(object, moves) } else { word }
      size += 1
    }
  }

  ids.assign(u32(size), @ids.at(u32(@used.values)))
  @ids = ids
  size
}

// Whether they differ in nothing but an object's address.
spec fn is_moved(new: Word, was: Word) -> Bool {
  if was is :object(object) {
    new is :object(other) and other.class == object.class
  } else {
    new == was
  }
}

inline fn moved(object: Pointer, moves: Moves) -> Word {
  :object(Pointer { ..object, address: moves.destination(object.address) })
}
