// Fills the heap to its limit, and checks the process's peak memory against the documents' figure.
// The peak never falls, so each heap needs a process of its own.
import dispatch { Class, Limits, Machine, Method, Op, Program }
import ./resident { memory }

// What the allocator keeps, and what a program takes however small its heap is.
const fixed_bytes = 5_000_000

fn main() -> u8 {
  [some(bytes_per_value), some(max_heap)] = Env.args().map(arg => arg.to_int()) else {
    Log.line("usage: peak BYTES_PER_VALUE MAX_HEAP")
    return 2
  }

  var machine = Machine.new(), program = Program.new(Limits { max_heap: u32(max_heap) })
  (link, fill) = (machine.selector("link", 1), machine.selector("fill"))
  linking = Method { selector: link, code: [:load(0), :set_field(0), :receiver, :return] }
  cell = machine.define_class("Cell", Class { field_count: 1, methods: [linking] })
  empty = machine.define_class("Empty", Class {})
  code: List<Op> = [
    :label(0),
    :new(cell),
    :load(0),
    :call(link),
    :store(0),
    :new(empty),
    :drop,
    :jump(0),
  ]
  class = machine.define_class("Filler", Class { methods: [Method { selector: fill, code }] })
  filler = program.new_object(machine, class)

  before = memory("VmHWM")
  _ = program.call(machine, filler, fill) catch fault {
    if fault.problem != :heap_limit { fail fault }
  }

  peak = memory("VmHWM") - before
  Console.print("{(F64(peak) / F64(max_heap)).to_fixed(1)} bytes a value, under {max_heap}")
  u8(peak > bytes_per_value * max_heap + fixed_bytes)
}
