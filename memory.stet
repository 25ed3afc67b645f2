// A program's registers and objects, which share one list so that an index can stand for either.

part of dispatch

type Memory {
  // The constants, the stack and the heap. An object is a reference to itself, followed by its
  // fields.
  cells: List<Value> = constants,
  heap_start: Size = constants.size,
  // For each call in progress, the link at its first register leads back to its caller.
  links: List<Link> = [],
}

// The caller's next instruction, and how far below the callee's registers its own begin.
type Link { address: u32, distance: u32 }

// A fused call passes three arguments whatever its arity, so the stack has that many cells to
// spare.
const spare_cells = 3

const stack_margin = 64

inline fn Memory.stack_end(self) -> Size { @heap_start - spare_cells }

inline fn Memory.heap_size(self) -> Int { @cells.size - @heap_start }

inline fn Memory.first_field(self, object: Object) -> Int { @heap_start + object.address + 1 }

// Returns the first field of the object whose method has its registers at `base`.
inline fn Memory.receiver_fields(self, base: Int) -> Int {
  :object(object) = @cells[base] else panic("only an object has methods")
  @first_field(object)
}

inline fn Memory.allocate(edit self, class: TypeId, field_count: Int, limits: Limits) -> Object? {
  if field_count >= Int(limits.max_heap) - @heap_size() { return none }

  object = Object { class, address: u32(@heap_size()) }
  @cells.push(:object(object))
  @cells.grow_by(field_count, :nil)
  object
}

// Makes the stack reach as far as `end`, of a possible `ceiling`.
inline fn Memory.reserve_stack(edit self, end: Int, ceiling: Int) {
  if end > @stack_end() { @grow_stack(end, ceiling) }
}

// This moves the heap, so the larger that is, the more room is made at once.
fn Memory.grow_stack(edit self, end: Int, ceiling: Int) {
  heap_size = @heap_size()
  margin = max(stack_margin, max(end - constants.size, heap_size / 16))
  size = min(end + margin, ceiling) + spare_cells
  @cells.grow_to(size + heap_size, :nil)
  @cells.copy_items(@heap_start, size, heap_size)
  @heap_start = size
  @links.grow_to(size, Link { address: 0, distance: 0 })
}

inline fn Memory.owns(self, value: Value) -> Bool {
  if value is :object(object) { @cells.get(@heap_start + object.address) == value } else { true }
}
