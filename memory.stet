// A program's registers and objects, which share one list so that an index can stand for either.

part of dispatch

// A value as a program keeps it. The host never sees one, so an object is free to move.
type Word = nil | int(Int) | object(Pointer)

// It carries its object's class, so a call doesn't read the object.
type Pointer { class: TypeId, address: u32 }

type Memory {
  // The constants, the stack and the heap. An object is a pointer to itself, followed by its
  // fields.
  cells: List<Word> = constants,
  heap_start: Size = constants.size,
  // Any cells past those that are used are nil, and new objects can take them with no collection.
  used: HeapUsage = HeapUsage {},
  // For each call in progress, the link at its first register leads back to its caller.
  links: List<Link> = [],
  ids: Ids = Ids.new(),
}

type HeapUsage { objects: Size = 0, values: Size = 0 }

// The caller's next instruction, and how far below the callee's registers its own begin.
type Link { address: u32, distance: u32 }

// A fused call passes three arguments whatever its arity, so the stack has that many cells to
// spare.
const spare_cells = 3

const stack_margin = 64
const max_heap_margin = 4096

inline fn Memory.stack_end(self) -> Size { @heap_start - spare_cells }

inline fn Memory.first_field(self, object: Pointer) -> Int { @heap_start + object.address + 1 }

inline fn Memory.fields(self, object: Pointer, types: [TypeInfo]) -> [Word] {
  from self

  first = @first_field(object)
  @cells[first..first + types[object.class.index].field_count]
}

// Returns the first field of the object whose method has its registers at `base`.
inline fn Memory.receiver_fields(self, base: Int) -> Int {
  :object(object) = @cells[base] else panic("only an object has methods")
  @first_field(object)
}

// Makes the heap reach as far as `end`, of a possible `ceiling`.
inline fn Memory.reserve_heap(edit self, end: Int, ceiling: Int) {
  @cells.grow_to(@heap_start + min(end + min(end, max_heap_margin), ceiling), :nil)
}

// Makes an object out of the spare cells, or returns none if there aren't enough.
inline fn place_object(
  edit cells: [Word],
  heap_start: Size,
  edit used: HeapUsage,
  class: TypeId,
  field_count: Int,
  types: ProofOnly<List<TypeInfo>>,
) -> Pointer? {
  // Every object is made here, so each way of asking for one has to prove this.
  proved require has_objects(types, class, field_count)

  if field_count >= cells.size - heap_start - used.values { return none }

  object = Pointer { class, address: u32(used.values) }
  cells[heap_start + used.values] = :object(object)
  used.objects += 1
  used.values += 1 + field_count
  object
}

// Whether it's a class that isn't abstract, and has that many fields.
spec fn has_objects(types: [TypeInfo], class: TypeId, field_count: Int) -> Bool {
  types.get(class.index) is some(info) and info.kind == :class and info.field_count == field_count
}

// Makes the stack reach as far as `end`, of a possible `ceiling`.
inline fn Memory.reserve_stack(edit self, end: Int, ceiling: Int) {
  if end > @stack_end() { @grow_stack(end, ceiling) }
}

// Growing the stack moves the heap, so the larger that is, the more room is made at once.
fn roomy_stack_end(end: Int, heap_size: Size) -> Int {
  end + max(stack_margin, max(end - constants.size, heap_size / 16))
}

fn Memory.grow_stack(edit self, end: Int, ceiling: Int) {
  heap_size = @cells.size - @heap_start
  size = min(roomy_stack_end(end, heap_size), ceiling) + spare_cells
  @cells.grow_to(size + heap_size, :nil)
  @cells.copy_items(@heap_start, size, heap_size)
  @heap_start = size
  @links.grow_to(size, Link { address: 0, distance: 0 })
}

// Drops the heap's unused cells, and most of the stack's if it has far more than it needs.
fn Memory.trim(edit self, stack_end: Int) {
  @cells.truncate(@heap_start + @used.values)
  size = roomy_stack_end(stack_end, @used.values) + spare_cells
  if @heap_start > 2 * size {
    @cells.remove_range(size, @heap_start)
    @links.truncate(size)
    @heap_start = size
  }
}

// Returns none for a reference that leads to no object here.
inline fn Memory.word_of(self, value: Value) -> Word? {
  match value {
    :nil => :nil
    :int(n) => :int(n)
    :object(object) => {
      address = try @ids.address_of(object.id)
      word = Word.object(Pointer { class: object.class, address })
      if @cells.get(@heap_start + address) == word { word } else { none }
    }
  }
}

inline fn Memory.value_of(self, word: Word) -> Value {
  match word {
    :nil => :nil
    :int(n) => :int(n)
    :object(object) => :object(Object { class: object.class, id: @ids.at(object.address) })
  }
}

// Puts values from the host in the cells from `first` on.
inline fn Memory.write(edit self, first: Int, values: [Value]) {
  for i, value in values {
    @cells[first + i] = @word_of(value) else panic("the value was checked, and is still live")
  }
}
