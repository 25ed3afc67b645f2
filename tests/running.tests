import dispatch {
  Class, Fault, Interface, Limits, Machine, Method, Op, Place, Problem, Program, Selector, Value,
}

// Adds a class Main with one field, whose method `run` has this code, and calls that.
fn run_in(edit machine: Machine, code: [Op], limits: Limits = Limits {}) -> Value {
  selector = machine.selector("run")
  main =
    machine.define_class("Main", Class { field_count: 1, methods: [Method { selector, code }] })
  var program = Program.new(limits)
  receiver = program.new_object(machine, main, [:int(40)])
  program.call(machine, receiver, selector)
}

fn result_of(code: [Op]) -> Value {
  var machine = Machine.new()
  run_in(edit machine, code + [Op.return])
}

fn problem_of(code: [Op]) -> Problem? {
  _ = result_of(code) catch Fault(fault) { return fault.problem }
  none
}

test result_of {
  [:int(7), :int(2), :subtract, :int(3), :multiply, :int(1), :add] => :int(16)
  [:int(0), :int(-(1 << 31)), :subtract]        => :int(0x8000_0000)
  [:int(0), :int(1 << 31), :add]                => :int(0x8000_0000)
  [:int(-7), :int(2), :divide]                  => :int(-3)
  [:int(-7), :int(2), :remainder]               => :int(-1)
  [:int(Int.min_value()), :int(-1), :remainder] => :int(0)
  [:int(2), :duplicate, :less]                  => :int(0)
  [:int(1), :int(2), :less, :nil, :drop]        => :int(1)
  [:nil, :int(0), :equal]                       => :int(0)
  [:receiver, :receiver, :equal]                => :int(1)
  [:load(65_535)]                               => :nil
  [:get_field(0), :int(2), :add, :set_field(0), :get_field(0)] => :int(42)
  [:int(1), :store(0), :load(0), :int(2), :store(0), :load(0), :subtract] => :int(-1)
  [:int(5), :int(-1), :jump_if(0), :drop, :int(6), :label(0)] => :int(5)
  [:int(5), :int(-1), :jump_unless(0), :drop, :int(6), :label(0)] => :int(6)
  [:int(1), :jump_if(0), :int(7), :int(8), :int(9), :return, :label(0), :nil] => :nil
}

test problem_of {
  [:int(Int.max_value()), :int(1), :add]                          => :overflow
  [:int(Int.min_value()), :int(1), :subtract]                     => :overflow
  [:int(Int.min_value()), :int(-1), each(Op.multiply, Op.divide)] => :overflow
  [:int(1), :int(0), each(Op.divide, Op.remainder)]               => :division_by_zero
  [:int(1), :nil, each(Op.add, Op.subtract, Op.multiply, Op.divide, Op.remainder, Op.less)] => :not_an_int
  [:nil, each(Op.jump_if(0), Op.jump_unless(0)), :label(0), :nil] => :not_an_int
}

test "a default calls back into the class, and an override calls its superclass" {
  var machine = Machine.new()
  (minus, twice) = (machine.selector("minus", 2), machine.selector("twice"))
  doubling = Method {
    selector: twice,
    code: [:receiver, :int(9), :int(4), :call(minus), :int(2), :multiply, :return],
  }

  interface = machine.define_interface("Doubling", Interface { defaults: [doubling] })
  plain = Method { selector: minus, code: [:load(0), :load(1), :subtract, :return] }
  base = machine.define_class("Base", Class { implements: [interface], methods: [plain] })
  swapped = Method { selector: minus, code: [:load(1), :load(0), :call_super(minus), :return] }
  derived = machine.define_class("Derived", Class { extends: base, methods: [swapped] })

  (code, expected): (List<Op>, Int) = each(
    ([:new(base), :call(twice), :return], 10),
    ([:new(derived), :call(twice), :return], -10),
    ([:new(derived), :is_a(interface), :return], 1),
    ([:new(base), :is_a(derived), :return], 0),
    ([:nil, :is_a(base), :return], 0),
  )

  expect run_in(edit machine, code) == :int(expected)
}

test "a super call leaves the values under its arguments alone" {
  var machine = Machine.new(), program = Program.new()
  minus = machine.selector("minus", 1)
  plain = Method { selector: minus, code: [:get_field(0), :load(0), :subtract, :return] }
  base = machine.define_class("Base", Class { field_count: 1, methods: [plain] })
  code: List<Op> = [:int(100), :load(0), :int(1), :call_super(minus), :add, :add, :return]
  class = Class { extends: base, methods: [Method { selector: minus, code }] }
  derived = machine.define_class("Derived", class)
  object = program.new_object(machine, derived, [:int(5)])
  expect program.call(machine, object, minus, [:int(20)]) == :int(124)
}

test "a call that the receiver doesn't understand is a fault, which says where it was" {
  var machine = Machine.new()
  quack = machine.selector("quack")  // It shares its slot with Main's `run`.
  _ = machine.define_class("Duck", Class {
    methods: [Method { selector: quack, code: [:nil, :return] }],
  })

  (push, name) = each((Op.receiver, "Main"), (Op.nil, "nil"), (Op.int(0), "an int"))
  _ = run_in(edit machine, [push, :call(quack), :return]) catch Fault(fault) {
    expect "{fault}" == "in Main.run/0 at 1, {name} doesn't understand quack/0"
    return
  }

  expect false
}

test "endless recursion or allocation stops at a limit" {
  var machine = Machine.new()
  (code, problem): (List<Op>, Problem) = each(
    ([:receiver, :call(machine.selector("run")), :return], :stack_limit),
    (
      [:label(0), :new(machine.declare("Main")), :call(machine.selector("run")), :return],
      :heap_limit,
    ),
  )

  place = Place { owner: "Main", selector: "run/0", at: 1 }
  expect run_in(edit machine, code, Limits { max_stack: 100, max_heap: 20 }) fails Fault {
    problem,
    place,
  }
}

test "the host's call is checked" {
  var machine = Machine.new(), program = Program.new(), other = Program.new()
  echo = machine.selector("echo", 1)
  class = machine.define_class("Echo", Class {
    methods: [Method { selector: echo, code: [:load(0), :return] }],
  })

  object = program.new_object(machine, class)

  expect program.call(machine, object, echo, [object]) == object
  expect program.call(machine, object, echo) fails Fault { problem: :wrong_count(1), place: none }
  expect program.call(machine, :nil, echo, [:nil]) fails Fault {
    problem: :not_understood(_),
    place: none,
  }

  expect other.call(machine, object, echo, [:nil]) fails Fault {
    problem: :foreign_object,
    place: none,
  }
}

test "a call of any kind needs room on the stack" {
  var machine = Machine.new(), program = Program.new(Limits { max_stack: 3 })
  (big, run) = (machine.selector("big"), machine.selector("run"))
  wide = Method { selector: big, code: [:nil, :nil, :nil, :return] }
  base = machine.define_class("Base", Class { methods: [wide] })
  calling = Method { selector: run, code: [:call_super(big), :return] }
  derived = machine.define_class("Derived", Class { extends: base, methods: [calling] })
  object = program.new_object(machine, derived)

  expect program.call(machine, object, big) fails Fault { problem: :stack_limit, place: none }
  expect program.call(machine, object, run) fails Fault { problem: :stack_limit, place: some(_) }
}

test "code can't create an object of an interface" {
  var machine = Machine.new()
  shape = machine.define_interface("Shape", Interface {})
  expect run_in(edit machine, [:new(shape), :return]) fails Fault {
    problem: :abstract_type("Shape"),
    place: some(_),
  }
}

test "code can't create an object of an abstract class" {
  var machine = Machine.new()
  base = machine.define_class("Base", Class { is_abstract: true })
  expect run_in(edit machine, [:new(base), :return]) fails Fault {
    problem: :abstract_type("Base"),
    place: some(_),
  }
}

test "by default, one huge object is a fault and doesn't exhaust the host's memory" {
  var machine = Machine.new()
  huge = machine.define_class("Huge", Class { field_count: 4_000_000_000 })
  expect run_in(edit machine, [:new(huge), :return]) fails Fault { problem: :heap_limit, place: _ }
}

test "a long run of straight code stops after exactly its steps" {
  var machine = Machine.new(), program = Program.new()
  run = machine.selector("run")
  counting: List<Op> = [:get_field(0), :int(1), :add, :set_field(0)]  // This is 3 steps.
  code = counting.repeat(30_000) + [Op.receiver, :return]
  class =
    machine.define_class("A", Class { field_count: 1, methods: [Method { selector: run, code }] })
  counter = program.new_object(machine, class, [:int(0)])
  program.start(machine, counter, run)

  steps = each(2, 3, 1001, 1002, 65_538, 90_000)
  expect program.run(machine, steps) == :out_of_steps
  expect program.fields(machine, counter) is some(fields) and fields == [Value.int(steps / 3)]
  expect program.run(machine, 90_001 - steps) == :returned(counter)
}

test "an overflow is found even if a later step would have undone it" {
  (large, steps): (Int, List<Op>) = each(
    (Int.max_value(), [:int(5), :add, :int(5), :subtract]),
    (Int.min_value(), [:int(5), :subtract, :int(5), :add]),
    (Int.max_value(), [:int(5), :add, :load(0), :subtract]),
    (1 << 62, [:int(2), :multiply, :int(0), :multiply]),
    (1 << 62, [:int(2), :multiply, :int(4), :remainder]),
    (1 << 32, [:load(0), :multiply, :int(4), :divide]),
  )

  // The label keeps the number from being known in advance, and a loop changes how it's fused.
  ending: List<Op> = each([], [:label(1), :int(0), :jump_if(1)])
  start: List<Op> = [:int(large), :store(0), :label(0), :load(0)]
  expect problem_of(start + steps + ending) == :overflow
}

test "each kind of call can use the stack up to its limit, and no further" {
  var machine = Machine.new()
  (leaf, run) = (machine.selector("leaf"), machine.selector("run"))
  base = machine.define_class("Base", Class {
    methods: [Method { selector: leaf, code: [:nil, :nil, :nil, :return] }],
  })

  call: List<Op> = each([:receiver, :call(leaf)], [:new(base), :call(leaf)], [:call_super(leaf)])
  calling = Method { selector: run, code: call + [Op.return] }
  derived = machine.define_class("Derived", Class { extends: base, methods: [calling] })

  // The callee's four values begin after the caller's receiver.
  max_stack = each(u32(4), u32(5))
  var program = Program.new(Limits { max_stack })
  object = program.new_object(machine, derived)
  if max_stack == 5 {
    expect program.call(machine, object, run) == :nil
  } else {
    expect program.call(machine, object, run) fails Fault { problem: :stack_limit, place: some(_) }
  }
}

test "a call can use the last of the stack, in a slice of any size" {
  var machine = Machine.new()
  (leaf, run) = (machine.selector("leaf"), machine.selector("run"))
  base = machine.define_class("Base", Class {
    methods: [Method { selector: leaf, code: [:nil, :return] }],
  })

  call: List<Op> = each([:receiver, :call(leaf)], [:new(base), :call(leaf)], [:call_super(leaf)])
  calling = Method { selector: run, code: call + [Op.return] }
  derived = machine.define_class("Derived", Class { extends: base, methods: [calling] })

  (selector, max_stack) = each((leaf, u32(2)), (run, u32(3)))
  var program = Program.new(Limits { max_stack })
  object = program.new_object(machine, derived)
  program.start(machine, object, selector)
  slice = each(1, 1000)
  var outcome = program.run(machine, slice)
  while outcome == :out_of_steps { outcome = program.run(machine, slice) }
  expect outcome == :returned(:nil)
}

// Returns the text of the fault that a call with no arguments ends in.
fn fault_text(edit program: Program, machine: Machine, object: Value, selector: Selector) -> Text {
  result = program.call(machine, object, selector) catch fault { return "{fault}" }
  panic("the call returned {result}")
}

test "one name with different numbers of arguments is different selectors" {
  var machine = Machine.new(), program = Program.new()
  add = List.filled_by(3, arity => machine.selector("add", u16(arity)))
  one = Method { selector: add[1], code: [:int(1), :return] }
  two = Method { selector: add[2], code: [:int(2), :return] }
  a = machine.define_interface("A", Interface { defaults: [one] })
  b = machine.define_interface("B", Interface { defaults: [two] })
  class = machine.define_class("C", Class { implements: [a, b] })
  object = program.new_object(machine, class)

  expect program.call(machine, object, add[1], [:nil]) == :int(1)
  expect program.call(machine, object, add[2], [:nil, :nil]) == :int(2)
  expect fault_text(edit program, machine, object, add[0]) == "C doesn't understand add/0"
  expect fault_text(edit program, machine, object, add[1]) == "expected 1 value"
}

test "endless recursion gets exactly as deep as the default stack allows" {
  var machine = Machine.new(), program = Program.new()
  run = machine.selector("run")
  code: List<Op> = [:get_field(0), :int(1), :add, :set_field(0), :receiver, :call(run), :return]
  methods: List<Method> = [Method { selector: run, code }]
  class = machine.define_class("D", Class { field_count: 1, methods })
  object = program.new_object(machine, class, [:int(0)])

  expect fault_text(edit program, machine, object, run)
    == "in D.run/0 at 5, the calls in progress would exceed max_stack"
  expect program.fields(machine, object) is some(fields) and fields == [Value.int(1_048_574)]
}
