import dispatch {
  Class, Fault, Interface, Limits, Machine, Method, Op, Place, Program, TypeId, Value,
}
import sim
import ./model { returning }

// Adds a class Main whose method `run` has this code, and starts a program on it.
fn start(edit machine: Machine, code: [Op]) -> Program {
  selector = machine.selector("run")
  main = machine.define_class("Main", Class { methods: [Method { selector, code }] })
  var program = Program.new()
  receiver = program.new_object(machine, main)
  program.start(machine, receiver, selector)
  program
}

test "a program waits for a class that it needs, and then carries on" {
  var machine = Machine.new()
  (later, size) = (machine.declare("Later"), machine.selector("size"))
  var program = start(edit machine, [:int(2), :new(later), :call(size), :add, :return])
  for _ in 0..2 { expect program.run(machine) == :needs_class(later) }

  _ = machine.define_class("Later", Class { methods: [returning(size, 40)] })
  expect program.run(machine) == :returned(:int(42))
  expect program.run(machine) fails Fault { problem: :not_started, place: none }
}

test "a call in a loop reaches the right methods after a new class has moved their slots" {
  var machine = Machine.new()
  (size, weight) = (machine.selector("size"), machine.selector("weight"))
  small = machine.define_class("Small", Class { methods: [returning(size, 1)] })
  heavy = machine.define_interface("Heavy", Interface { defaults: [returning(weight, 99)] })
  _ = machine.define_class("Anvil", Class { implements: [heavy] })
  var program = start(edit machine, [:nil, :label(0), :yield, :call(size), :jump(0)])
  expect program.run(machine) == :yielded(:nil)

  old_object = program.new_object(machine, small)
  program.answer(old_object)
  expect program.run(machine) == :yielded(:int(1))

  both = machine.define_class("Both", Class { implements: [heavy], methods: [returning(size, 2)] })
  expect machine.space().methods.reassignments == 1
  new_object = program.new_object(machine, both)
  expect program.call(machine, new_object, weight) == :int(99)
  for (object, expected) in [(new_object, 2), (old_object, 1)] {
    program.answer(object)
    expect program.run(machine) == :yielded(:int(expected))
  }
}

test "an endless loop stops when its steps are used up" {
  var machine = Machine.new()
  var program = start(edit machine, [:label(0), :jump(0)])
  expect program.run(machine, each(0, 1, 1000)) == :out_of_steps
}

test "only a yield can be answered, and it gets nil if it isn't" {
  var machine = Machine.new()
  var program = start(edit machine, [:int(1), :yield, :yield, :return])
  expect program.answer(:nil) fails Fault { problem: :not_yielded, place: none }
  expect program.run(machine) == :yielded(:int(1))
  expect program.run(machine) == :yielded(:nil)
  expect program.run(machine, 0) == :out_of_steps
  expect program.answer(:int(5)) fails Fault { problem: :not_yielded, place: none }
  expect program.run(machine) == :returned(:nil)
  expect program.answer(:nil) fails Fault { problem: :not_yielded, place: none }
}

test "a type test is false until the type is defined, and doesn't wait for it" {
  var machine = Machine.new()
  later = machine.declare("Later")
  var program = start(edit machine, [:receiver, :label(0), :is_a(later), :yield, :jump(0)])
  expect program.run(machine) == :yielded(:int(0))

  _ = machine.define_interface("Later", Interface {})
  plugin = machine.define_class("Plugin", Class { implements: [later] })
  object = program.new_object(machine, plugin)
  program.answer(object)
  expect program.run(machine) == :yielded(:int(1))
}

test "starting a call abandons the one that's paused" {
  var machine = Machine.new()
  var program = start(edit machine, [:receiver, :yield, :return])
  :yielded(receiver) = program.run(machine) else panic("it yields first")
  run = machine.selector("run")
  program.start(machine, receiver, run)
  expect program.run(machine) == :yielded(receiver)
}

test "a fault ends the call" {
  var machine = Machine.new()
  var program = start(edit machine, [:nil, :nil, :add, :return])
  expect program.run(machine) fails Fault { problem: :not_an_int, place: _ }
  expect program.run(machine) fails Fault { problem: :not_started, place: none }
}

test "a plain call can't pause" {
  var machine = Machine.new(), program = Program.new()
  (run, later) = (machine.selector("run"), machine.declare("Later"))
  op = each(Op.yield, Op.new(later))
  main = machine.define_class("Main", Class {
    methods: [Method { selector: run, code: [:nil, op, :return] }],
  })

  receiver = program.new_object(machine, main)

  expected = Fault {
    problem: if op is :yield { :cannot_yield } else { :not_defined("Later") },
    place: Place { owner: "Main", selector: "run/0", at: 1 },
  }

  var found: Fault? = none
  _ = program.call(machine, receiver, run) catch fault { found = fault }
  expect found == expected
}

test "a host's call doesn't touch the paused method's receiver, locals or stack" {
  var machine = Machine.new()
  busy = machine.selector("busy", 3)
  other = machine.define_class("Other", Class { methods: [returning(busy, 0)] })
  before: List<Op> = [:int(1000), :store(0), :int(2000), :label(0), :nil, :yield, :drop]
  var program = start(edit machine, before + [Op.load(0), :add, :return])
  expect program.run(machine) == :yielded(:nil)

  object = program.new_object(machine, other)
  expect program.call(machine, object, busy, [:nil, :nil, :nil]) == :int(0)
  expect program.run(machine) == :returned(:int(3000))
}

test "a host's deep call leaves the paused run and the objects as they were" {
  var machine = Machine.new()
  (sum, run) = (machine.selector("sum", 1), machine.selector("run"))

  // if n == 0 { return yield field }; return n + sum(n - 1), where the plain one doesn't yield.
  ending: List<Op> = [:return, :label(0), :load(0), :receiver, :load(0), :int(1), :subtract]
  code = [Op.load(0), :jump_if(0), :get_field(0)] + ending + [Op.call(sum), :add, :return]
  yielding = code[..3] + [Op.yield] + code[3..]
  base = machine.define_class("Base", Class { field_count: 1 })
  plain = machine.define_class("Plain", Class {
    extends: base,
    methods: [Method { selector: sum, code }],
  })

  pausing = machine.define_class("Pausing", Class {
    extends: base,
    methods: [Method { selector: sum, code: yielding }],
  })

  // Each of the two calls needs nearly all of the limit.
  var program = Program.new(Limits { max_stack: 3100 })
  first = program.new_object(machine, pausing, [:int(7)])
  second = program.new_object(machine, plain, [:int(9)])
  program.start(machine, first, sum, [:int(1000)])
  expect program.run(machine) == :yielded(:int(7))
  expect program.call(machine, second, sum, [:int(1000)]) == :int(500_509)
  expect program.call(machine, second, sum, [:int(1100)]) fails Fault {
    problem: :stack_limit,
    place: some(_),
  }

  expect program.start(machine, first, run) fails Fault { problem: :not_understood(_), place: none }
  program.answer(:int(3))
  expect program.run(machine) == :returned(:int(500_503))
  expect program.fields(machine, first) is some(fields) and fields == [Value.int(7)]
}

test "a run keeps to its stack limit after a host's call has made the stack longer" {
  var machine = Machine.new()
  run = machine.selector("run")
  code: List<Op> = [:get_field(0), :int(1), :add, :set_field(0), :receiver, :call(run), :return]
  class = machine.define_class("Deep", Class {
    field_count: 1,
    methods: [Method { selector: run, code }],
  })

  var program = Program.new(Limits { max_stack: 50 })
  paused = program.new_object(machine, class, [:int(0)])
  called = program.new_object(machine, class, [:int(0)])
  program.start(machine, paused, run)
  expect program.call(machine, called, run) fails Fault { problem: :stack_limit, place: some(_) }
  expect program.run(machine) fails Fault { problem: :stack_limit, place: some(_) }

  // Each call starts one value higher, and the last needs three.
  for object in [paused, called] {
    expect program.fields(machine, object) is some(fields) and fields == [Value.int(48)]
  }
}

test "an answer in the last register of the paused method survives a host's call" {
  var machine = Machine.new()
  size = machine.selector("size")
  other = machine.define_class("Other", Class { methods: [returning(size, 1)] })
  var program = start(edit machine, [:nil, :yield, :return])
  expect program.run(machine) == :yielded(:nil)
  program.answer(:int(7))

  object = program.new_object(machine, other)
  expect program.call(machine, object, size) == :int(1)
  expect program.run(machine) == :returned(:int(7))
}

test "an answer can't be another program's object" {
  var machine = Machine.new(), other = Program.new()
  class = machine.define_class("Other", Class {})
  var program = start(edit machine, [:nil, :yield, :return])
  expect program.run(machine) == :yielded(:nil)
  expect program.answer(other.new_object(machine, class)) fails Fault {
    problem: :foreign_object,
    place: none,
  }

  expect program.run(machine) == :returned(:nil)
}

test "waiting for a class repeats none of the steps that came before" {
  var machine = Machine.new()
  later = machine.declare("Later")
  var program = start(edit machine, [:nil, :drop, :new(later), :store(0), :load(0), :return])
  expect program.run(machine) == :needs_class(later)
  _ = machine.define_class("Later", Class {})
  expect program.run(machine, 2) is :returned(:object(_))
}

test "a host's call keeps a paused program to its limits, though the machine has a huge method" {
  var machine = Machine.new(), program = Program.new(Limits { max_stack: 100, max_heap: 100 })
  (wait, size) = (machine.selector("wait"), machine.selector("size"))
  waiting = Method { selector: wait, code: [:nil, :yield, :return] }
  small = machine.define_class("Small", Class { methods: [waiting, returning(size, 1)] })
  huge = Method { selector: size, code: List.filled(60_000, Op.nil) + [Op.return] }
  _ = machine.define_class("Huge", Class { methods: [huge] })

  object = program.new_object(machine, small)
  program.start(machine, object, wait)
  expect program.run(machine) == :yielded(:nil)
  expect sim.bytes_allocated(() => { _ = program.call(machine, object, size) }) < 20_000
}

// Defines 40 unrelated interfaces, each with 50 defaults whose names are its own. Default j of
// interface i is called "i_j", and returns 100 * i + j.
fn define_mixins(edit machine: Machine) -> List<TypeId> {
  List.filled_by(40, i => {
    defaults = List.filled_by(50, j => returning(machine.selector("{i}_{j}"), 100 * i + j))
    machine.define_interface("I{i}", Interface { defaults })
  })
}

test "a paused run reaches the right defaults after the method table has become wide" {
  var machine = Machine.new(), program = Program.new()
  mixins = define_mixins(edit machine)
  (run, first, last) = (machine.selector("run"), machine.selector("0_7"), machine.selector("39_49"))
  code: List<Op> = [:nil, :yield, :drop, :receiver, :call(first), :receiver, :call(last), :add]
  method = Method { selector: run, code: code + [Op.return] }
  class = Class { implements: [mixins[0], mixins[39]], methods: [method] }
  main = machine.define_class("Main", class)
  receiver = program.new_object(machine, main)
  program.start(machine, receiver, run)
  expect program.run(machine) == :yielded(:nil)

  for j in 0..40 {
    for i in 0..j {
      _ = machine.define_class("C{i}_{j}", Class { implements: [mixins[i], mixins[j]] })
    }
  }

  expect program.run(machine) == :returned(:int(3956))

  machine.compact()
  program.start(machine, receiver, run)
  expect program.run(machine) == :yielded(:nil)
  expect program.run(machine) == :returned(:int(3956))

  pair = machine.declare("C3_20")
  expect machine.method_owner(pair, machine.selector("20_5")) == mixins[20]
  expect machine.method_owner(pair, machine.selector("21_5")) is none
}
