// Fills the heap to its limit, and checks the process's peak memory against README.md's figures.
// The peak never falls, so each heap needs a process of its own.
import dispatch { Class, Limits, Machine, Method, Op, Program, TypeId }
import random
import ./resident { memory }

const readme: [u8] = embed "../../README.md"

// Returns the bytes in the last column of the row of README.md's table that starts like this.
fn promised(row: Str) -> Int {
  text = readme.utf8_lossy()
  line = text.lines().first_where(line => line.starts_with("| {row} |"))
    else panic("README.md has no row for {row}")
  (number, unit) = line.trim_suffix(" |").cut_last('|').1?.trim().cut(' ') else panic("it's a row")
  count = number.to_int() else panic("{number} isn't a number")
  match unit {
    some("bytes") => count
    some("MB") => count * 1_000_000
    else => panic("the figure for {row} isn't in bytes or MB")
  }
}

// A heap is a chain of nodes. Each has the previous one in its last field, and these in its others.
type Filling = nils | own_objects | shared_object

data HeapShape {
  max_heap: Int,
  fields: Int = 1,
  filling: Filling = :nils,
  // Whether an object is dropped after each one that's kept.
  has_gaps: Bool = true,
  // Whether each node is made by a deeper call, so that the stack fills too.
  is_deep: Bool = false,
  // Whether the host collects too, which copies the heap to shrink it.
  is_collected: Bool = false,
}

// The first is a plain chain with gaps, and the others are drawn.
fn HeapShape.numbered(n: Int) -> HeapShape {
  if n == 0 { return HeapShape { max_heap: 10_000_000 } }

  var rng = random.new(n)
  HeapShape {
    max_heap: rng.between(1_000_000, 10_000_000),
    fields: [1, 2, 5, 1000][rng.below(4)],
    filling: Filling.all[rng.below(Filling.all.size)],
    has_gaps: rng.chance(0.8),
    is_deep: rng.chance(0.2),
    is_collected: rng.chance(0.5),
  }
}

// Returns a class whose `fill` adds nodes forever.
fn define_filler(edit machine: Machine, shape: HeapShape) -> TypeId {
  empty = machine.define_class("Empty", Class {})
  gap: List<Op> = if shape.has_gaps { [:new(empty), :drop] } else { [] }
  value: List<Op> = match shape.filling {
    :nils => [:nil]
    :own_objects => gap + [Op.new(empty)]
    :shared_object => [:load(1)]
  }

  link = machine.selector("link", 2)
  last = u32(shape.fields - 1)
  linking = List.filled_by(last, field => value + [Op.set_field(u32(field))]).flatten()
    + [Op.load(0), :set_field(last), :receiver, :return]
  methods: List<Method> = [Method { selector: link, code: linking }]
  node = machine.define_class("Node", Class { field_count: last + 1, methods })

  fill = machine.selector("fill")
  adding: List<Op> = [
    :new(empty),
    :store(0),
    :label(0),
    :new(node),
    :load(1),
    :load(0),
    :call(link),
  ]
  again: List<Op> = if shape.is_deep { [:receiver, :call(fill), :return] } else { [:jump(0)] }
  code = adding + [Op.store(1)] + gap + again
  machine.define_class("Filler", Class { methods: [Method { selector: fill, code }] })
}

fn main() -> u8 {
  [some(number)] = Env.args().map(arg => arg.to_int()) else {
    Log.line("usage: peak SHAPE_NUMBER")
    return 2
  }

  shape = HeapShape.numbered(number)
  max_stack = if shape.is_deep { shape.max_heap } else { 100 }
  var machine = Machine.new()
  var program = Program.new(Limits { max_stack: u32(max_stack), max_heap: u32(shape.max_heap) })
  (class, fill) = (define_filler(edit machine, shape), machine.selector("fill"))
  filler = program.new_object(machine, class)

  before = memory("VmHWM")
  program.start(machine, filler, fill)
  loop {
    _ = program.run(machine, stop_after_collection: true) catch fault {
      if fault.problem is not :heap_limit | :stack_limit { fail fault }
      break
    }

    if shape.is_collected { program.collect(machine) }
  }

  // The plain chain has to be within the figure even with what the allocator keeps.
  peak = memory("VmHWM") - before
  allowed = promised("Each value of `max_heap`") * shape.max_heap
    + promised("Each value of `max_stack`") * max_stack
    + if number == 0 { 0 } else { promised("Freed blocks that the allocator keeps") }
  Console.print("{peak.with_commas()} of {allowed.with_commas()} bytes for {shape}")
  u8(peak > allowed)
}
