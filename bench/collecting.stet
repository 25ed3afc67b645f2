// Times collections, and creating objects with more or less room under the heap limit.
import dispatch { Class, Limits, Machine, Method, Op, Program, Value }
import random

const live_cells = 500_000

type Host { machine: Machine, program: Program, runner: Value }

// `churn` recurses as deep as its second argument, and there makes and drops as many Pairs as its
// first. `cell` returns a new Cell, and `link` sets a Cell's field.
fn Host.new(limits: Limits = Limits {}) -> Host {
  var machine = Machine.new(), program = Program.new(limits)
  (link, churn) = (machine.selector("link", 1), machine.selector("churn", 2))
  linking = Method { selector: link, code: [:load(0), :set_field(0), :nil, :return] }
  cell = machine.define_class("Cell", Class { field_count: 1, methods: [linking] })
  pair = machine.define_class("Pair", Class { field_count: 2 })

  descending: List<Op> = [:load(1), :jump_unless(0), :receiver, :load(0), :load(1), :int(1)]
    + [Op.subtract, :call(churn), :return]
  looping: List<Op> = [:label(0), :new(pair), :drop, :load(0), :int(1), :subtract, :store(0)]
    + [Op.load(0), :jump_if(0), :nil, :return]
  methods: List<Method> = [
    Method { selector: churn, code: descending + looping },
    Method { selector: machine.selector("cell"), code: [:new(cell), :return] },
  ]

  class = machine.define_class("Runner", Class { methods })
  runner = program.new_object(machine, class)
  Host { machine, program, runner }
}

fn Host.call(edit self, receiver: Value, name: Str, arguments: [Value] = []) -> Value {
  selector = @machine.selector(name, u16(arguments.size))
  @program.call(@machine, receiver, selector, arguments)
}

// Makes a chain of Cells, and holds only its head. A scattered one goes through the heap in a
// random order, and had garbage between its Cells.
fn Host.add_chain(edit self, size: Int, is_scattered: Bool = false) {
  var cells = List.filled_by(size, _ => {
    if is_scattered { @program.release(@call(@runner, "cell")) }
    @call(@runner, "cell")
  })

  var rng = random.new(1)
  if is_scattered { rng.shuffle(edit cells) }
  for i in 1..size {
    _ = @call(cells[i - 1], "link", [cells[i]])
    @program.release(cells[i])
  }
}

fn time_collection(size: Int, is_scattered: Bool) {
  var host = Host.new()
  host.add_chain(size, is_scattered)
  host.program.collect(host.machine)
  start = Clock.monotonic()
  host.program.collect(host.machine)
  order = if is_scattered { "scattered" } else { "in order" }
  Console.print("collecting {size.with_commas()} Cells, {order}: {Clock.monotonic() - start}")
}

fn Host.time_pairs(edit self, name: Str, count: Int, depth: Int = 0) {
  start = Clock.monotonic()
  _ = @call(@runner, "churn", [:int(count), :int(depth)])
  nanoseconds = (Clock.monotonic() - start).float_seconds() * 1e9 / F64(count)
  Console.print("a Pair, {name}: {nanoseconds.to_fixed(1)} ns")
}

fn main() {
  for size in [1, 5000, live_cells, 5_000_000] { time_collection(size, is_scattered: false) }
  time_collection(5_000_000, is_scattered: true)

  var host = Host.new()
  host.time_pairs("with nothing live", 50_000_000)
  host.time_pairs("under 300,000 calls", 50_000_000, depth: 300_000)

  live = 1 + 2 * live_cells
  for room in [1_000_000, 100_000, 10_000, 3] {
    host = Host.new(Limits { max_heap: u32(live + room) })
    host.add_chain(live_cells)
    host.time_pairs("with a million values live and room for {room.with_commas()}", room * 30)
  }
}
