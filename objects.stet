// Values, and the programs that hold objects.

part of dispatch

pub type Value = nil | int(Int) | object(Object)

Value is Shown {
  fn text(self) -> Text {
    match self {
      :nil => "nil"
      :int(n) => "{n}"
      :object(object) => "object #{object.id}"
    }
  }
}

// Refers to an object in one Program, which never gives its id to another.
pub type Object { pub readonly class: TypeId, id: Int }

Object is Equal

// Both are counted in values, which take 17 bytes each on the stack and 9 on the heap. At the peak,
// one can cost up to 80 on the stack and 32 on the heap. Memory is only taken as it's needed.
pub data Limits {
  // A call takes one for its receiver, and one for each local and each operand on its stack.
  max_stack: u32 = 1 << 20,
  // It bounds the live objects, each of which takes one more than it has fields. Collections are
  // frequent unless it's at least twice what will be live, plus `max_stack`.
  max_heap: u32 = 1 << 26,
}

// Owns the objects that its code and its host create, and reclaims those that nothing can reach.
// Always use it with the same machine, which can gain classes in between.
pub type Program {
  limits: Limits,
  memory: Memory = Memory {},
  paused: Run? = none,
  // How many holds the host has on each object that has any, by its id.
  holds: Map<Int, Int> = Map(),
  collections: Int = 0,
  // A creation that would take the heap past this size collects first, as does one past its limit.
  collect_at: Int = min_allowance,
  // The most cells that a collection has found, since spare memory was last freed.
  peak_cells: Size = 0,
}

pub data HeapReport {
  // The objects that aren't yet reclaimed, and what they take, counted as for `max_heap`.
  objects: Int,
  values: Int,
  // How many of those objects the host holds.
  held: Int,
  // How many have run, whether or not the host asked for them.
  collections: Int,
}

pub fn Program.new(limits: Limits = Limits {}) -> Program { Program { limits } }

// It takes constant time, and doesn't collect.
pub fn Program.report(self) -> HeapReport {
  HeapReport {
    objects: @memory.used.objects,
    values: @memory.used.values,
    held: @holds.size,
    collections: @collections,
  }
}

// Creates an object, given all its fields with the superclass's first. The host gets a hold on it.
pub fn Program.new_object(edit self, machine: Machine, class: TypeId, fields: [Value] = []) -> Value
    fails Fault {
  info = machine.types[class.index]
  if info.kind != :class { fail Fault { problem: machine.cannot_create(class) } }
  @check_values(fields, info.field_count)

  object = @allocate(machine, class, fields.size, running: none, host_values: fields)
    else fail Fault { problem: :heap_limit }
  @memory.write(@memory.first_field(object), fields)
  @hand_out(:object(object))
}

// Returns a copy of an object's fields, or none if the value leads to none of this program's
// objects. It gives no holds.
pub fn Program.fields(self, machine: Machine, value: Value) -> List<Value>? {
  :object(object) = (try @memory.word_of(value)) else return none
  @memory.fields(object, machine.types).map(word => @memory.value_of(word))
}

inline fn Program.check_values(self, values: [Value], expected: Int) fails Fault {
  if values.size != expected { fail Fault { problem: :wrong_count(expected) } }
  for value in values { _ = @accept(value) }
}

// The interpreter trusts every object's address, so each value from the host is checked here.
inline fn Program.accept(self, value: Value) -> Word fails Fault {
  @memory.word_of(value) else fail Fault { problem: :foreign_object }
}
