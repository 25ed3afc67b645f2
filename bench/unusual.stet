// Times programs that are nothing like the load, so that tuning for it doesn't slow them unseen.
import dispatch { Class, Machine, Method, Op, Program }
import ./timing { time_each }

const rounds = 2_000_000

fn main() {
  counting: List<Op> = [:load(1), :int(3), :add, :store(1)]
  time_loop("counting", counting)
  time_loop("counting, a step at a time", counting, slice: 1)
  time_loop("counting, 20 steps at a time", counting, slice: 20)
  time_loop("counting near the largest Int", counting, first: Int.max_value() - 4 * rounds)
  time_loop("a field past the 256th", [:load(1), :set_field(299), :get_field(299), :store(1)])
  time_loop("dividing by a variable", [:int(1 << 40), :load(0), :divide, :store(1)])
  time_loop("comparing objects", [:receiver, :nil, :equal, :store(1)])
  time_loop("yielding", [:load(1), :yield, :drop])
  time_loop("a random number generator", [
    :load(1),
    :int(1_103_515_245),
    :multiply,
    :int(12_345),
    :add,
    :int(1 << 31),
    :remainder,
    :store(1),
  ])

  time_new_programs()
}

// Runs the body again and again, with a countdown in local 0 and a number in local 1.
fn time_loop(name: Str, body: [Op], first: Int = 1, slice: Int = Int.max_value()) {
  var machine = Machine.new(), program = Program.new()
  run = machine.selector("run", 2)
  again: List<Op> = [:load(0), :int(1), :subtract, :store(0), :load(0), :jump_if(0), :nil, :return]
  method = Method { selector: run, code: [Op.label(0)] + body + again }
  class = machine.define_class("Loop", Class { field_count: 300, methods: [method] })
  receiver = program.new_object(machine, class, List.filled(300, :nil))

  report(name, () => {
    program.start(machine, receiver, run, [:int(rounds), :int(first)])
    while program.run(machine, slice) is not :returned(_) {}
  })
}

fn time_new_programs() {
  var machine = Machine.new()
  (cell, twin) = (machine.declare("Cell"), machine.selector("twin"))
  method = Method { selector: twin, code: [:new(cell), :return] }
  _ = machine.define_class("Cell", Class { field_count: 2, methods: [method] })

  report("a new program for one call", () => {
    for _ in 0..rounds {
      var program = Program.new()
      receiver = program.new_object(machine, cell, [:nil, :nil])
      _ = program.call(machine, receiver, twin)
    }
  })
}

fn report<E>(name: Str, work: fn() fails E) fails E {
  taken = time_each(rounds, work)
  Console.print("{name}: {taken}")
}
