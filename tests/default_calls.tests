// Methods that call an interface's default.
import dispatch {
  BadCode, CallSite, Class, CodeProblem, Conflict, Fault, Interface, Machine, Method, Op, Place,
  Program, Refusal, Selector, TypeId, Value,
}
import ./model { returning }

// Calls a method on a new object of a class that has no fields.
fn call(machine: Machine, class: TypeId, selector: Selector, numbers: [Int] = []) -> Value {
  var program = Program.new()
  object = program.new_object(machine, class)
  program.call(machine, object, selector, numbers.map(n => Value.int(n)))
}

// Walker's default for `move` returns 1, and Swimmer's returns 2.
type Pond { machine: Machine, move: Selector, walker: TypeId, swimmer: TypeId }

fn Pond.new() -> Pond {
  var machine = Machine.new()
  move = machine.selector("move")
  walker = machine.define_interface("Walker", Interface { defaults: [returning(move, 1)] })
  swimmer = machine.define_interface("Swimmer", Interface { defaults: [returning(move, 2)] })
  Pond { machine, move, walker, swimmer }
}

fn Pond.define_duck(edit self, code: [Op]) -> TypeId {
  methods: List<Method> = [Method { selector: @move, code }]
  @machine.define_class("Duck", Class { implements: [@walker, @swimmer], methods })
}

// Defines a class or an interface called New, with those interfaces and that code for `move`.
fn Pond.define(
  edit self,
  is_class: Bool,
  interfaces: [TypeId],
  code: [Op],
  others: [Method] = [],
) -> TypeId {
  methods = [Method { selector: @move, code }].list() + others
  if is_class {
    @machine.define_class("New", Class { implements: interfaces, methods })
  } else {
    @machine.define_interface("New", Interface { extends: interfaces, defaults: methods })
  }
}

test "a method can combine two defaults, and that takes no room in the tables" {
  var pond = Pond.new(), plain = Pond.new()
  (walk, swim) = (Op.call_default(pond.walker, pond.move), Op.call_default(pond.swimmer, pond.move))
  duck = pond.define_duck([walk, :int(10), :multiply, swim, :add, :return])
  _ = plain.define_duck([:int(12), :return])
  expect call(pond.machine, duck, pond.move) == :int(12)
  expect pond.machine.method_owner(duck, pond.move) == duck
  expect pond.machine.space() == plain.machine.space()

  mallard = pond.machine.define_class("Mallard", Class { extends: duck })
  expect call(pond.machine, mallard, pond.move) == :int(12)
  expect pond.machine.method_owner(mallard, pond.move) == duck
}

test "a default can refine another, whose calls go to the receiver's class" {
  var machine = Machine.new()
  (price, bonus) = (machine.selector("price", 2), machine.selector("bonus"))
  plain: List<Op> = [:load(0), :load(1), :subtract, :receiver, :call(bonus), :add, :return]
  pricing = machine.define_interface("Pricing", Interface {
    defaults: [Method { selector: price, code: plain }],
  })

  twice: List<Op> = [:int(2), :load(1), :load(0), :call_default(pricing, price), :multiply, :return]
  sale = machine.define_interface("Sale", Interface {
    extends: [pricing],
    defaults: [Method { selector: price, code: twice }],
  })

  shop =
    machine.define_class("Shop", Class { implements: [sale], methods: [returning(bonus, 100)] })
  outlet = machine.define_class("Outlet", Class { extends: shop, methods: [returning(bonus, 200)] })
  expect call(machine, shop, price, [3, 10]) == :int(214)
  expect call(machine, outlet, price, [3, 10]) == :int(414)
}

test "the interface and its default may both be inherited, and a class's method has no say" {
  var machine = Machine.new()
  (size, plain) = (machine.selector("size"), machine.selector("plain"))
  sized = machine.define_interface("Sized", Interface { defaults: [returning(size, 5)] })
  listed = machine.define_interface("Listed", Interface { extends: [sized] })
  base = machine.define_class("Base", Class { implements: [listed], methods: [returning(size, 9)] })
  method = Method { selector: plain, code: [:call_default(listed, size), :return] }
  sub = machine.define_class("Sub", Class { extends: base, methods: [method] })
  expect call(machine, sub, plain) == :int(5) and call(machine, sub, size) == :int(9)
}

test "an interface that overrides the named one has no say, even if it's called too" {
  var pond = Pond.new()
  refined = Interface { extends: [pond.walker], defaults: [returning(pond.move, 3)] }
  runner = pond.machine.define_interface("Runner", refined)
  (walk, run) = (Op.call_default(pond.walker, pond.move), Op.call_default(runner, pond.move))
  class = pond.define(true, [runner], [walk, :int(10), :multiply, run, :add, :return])
  expect call(pond.machine, class, pond.move) == :int(13)
}

test "naming any type but one's own interface is refused, unless no path reaches it" {
  var pond = Pond.new()
  _ = pond.define_duck([:nil, :return])
  named = pond.machine.declare(each("Swimmer", "Duck", "OnlyDeclared", "New"))
  (op, is_class) = (Op.call_default(named, pond.move), each(true, false))
  expect pond.define(is_class, [pond.walker], [:nil, op, :return]) fails :bad_code(BadCode {
    selector: "move/0",
    at: 1,
    problem: :not_own_interface,
  })

  expect pond.define(is_class, [pond.walker], [:nil, :return, op]) succeeds
}

test "a superclass can't be named, even if it runs a default" {
  var pond = Pond.new()
  base = pond.machine.define_class("Base", Class { implements: [pond.walker] })
  method = Method { selector: pond.move, code: [:call_default(base, pond.move), :return] }
  expect pond.machine.define_class("Sub", Class {
    extends: base,
    methods: [method],
  }) fails :bad_code(BadCode { selector: "move/0", at: 0, problem: :not_own_interface })
}

test "an interface that only requires a selector has no default for it" {
  var machine = Machine.new()
  name = machine.selector("name")
  named = machine.define_interface("Named", Interface { requires: [name] })
  op = Op.call_default(named, name)
  calling = Class { implements: [named], methods: [Method { selector: name, code: [op, :return] }] }
  expect machine.define_class("Pet", calling) fails :bad_code(BadCode {
    selector: "name/0",
    at: 0,
    problem: :no_default,
  })

  unreached = Method { selector: name, code: [:nil, :return, op] }
  expect machine.define_class("Pet", Class { ..calling, methods: [unreached] }) succeeds
}

test "requiring a selector doesn't cancel an inherited default" {
  var pond = Pond.new()
  mover = Interface { extends: [pond.walker], requires: [pond.move] }
  id = pond.machine.define_interface("Mover", mover)
  class = pond.define(true, [id], [:call_default(id, pond.move), :return])
  expect call(pond.machine, class, pond.move) == :int(1)
}

test "a call of a default needs each argument" {
  var pond = Pond.new()
  leap = pond.machine.selector("leap", 2)
  leaper = pond.machine.define_interface("Leaper", Interface { defaults: [returning(leap, 0)] })
  expect pond.define(true, [leaper], [:nil, :call_default(leaper, leap), :return]) fails :bad_code(
    BadCode { selector: "move/0", at: 1, problem: :stack_underflow }
  )
}

test "an interface that inherits two unrelated defaults is a conflict to call" {
  var pond = Pond.new()
  extends: List<TypeId> = each([pond.walker, pond.swimmer], [pond.swimmer, pond.walker])
  both = pond.machine.define_interface("Both", Interface { extends })
  (op, is_class) = (Op.call_default(both, pond.move), each(true, false))
  expect pond.define(is_class, [both], [op, :return]) fails :conflict(Conflict {
    selector: "move/0",
    first: "Walker",
    second: "Swimmer",
    caller: CallSite { selector: "move/0", at: 0 },
  })

  // It can still name one side, and code that no path reaches can name either or both.
  expect pond.define(
    is_class,
    [both],
    [:call_default(pond.swimmer, pond.move), :return, op],
  ) succeeds
}

test "a conflict from a call of a default says where the call is" {
  var pond = Pond.new()
  both = pond.machine.define_interface("Both", Interface { extends: [pond.walker, pond.swimmer] })
  code: List<Op> = [:int(1), :drop, :call_default(both, pond.move), :return]
  other = Method { selector: pond.machine.selector("other"), code }
  caller = CallSite { selector: "other/0", at: 2 }
  refusal =
    Refusal.conflict(Conflict { selector: "move/0", first: "Walker", second: "Swimmer", caller })

  // The type has its own `move`, so the only conflict is the call's.
  is_class = each(true, false)
  expect pond.define(is_class, [both], [:int(3), :return], others: [other]) fails refusal
  expect "{refusal}" == "in other/0 at 2, Walker and Swimmer have unrelated defaults for move/0"
  expect pond.define(is_class, [], [:nil, :return]) succeeds
}

test "a class's own conflict names no method or position" {
  var pond = Pond.new()
  both = pond.machine.define_interface("Both", Interface { extends: [pond.walker, pond.swimmer] })
  _ = pond.machine.define_class("New", Class { implements: [both] }) catch refusal {
    expect refusal is :conflict(Conflict { caller: none, .. })
    expect "{refusal}" == "Walker and Swimmer have unrelated defaults for move/0"
    return
  }

  expect false
}

// Meter's `of` calls Rate's default, which is inherited from Ratio and has this code.
fn meter_of(edit machine: Machine, code: [Op], n: Int) -> Value {
  of = machine.selector("of", 1)
  ratio = machine.define_interface("Ratio", Interface { defaults: [Method { selector: of, code }] })
  rate = machine.define_interface("Rate", Interface { extends: [ratio] })
  passing = Method { selector: of, code: [:load(0), :call_default(rate, of), :return] }
  meter = machine.define_class("Meter", Class { implements: [rate], methods: [passing] })
  call(machine, meter, of, [n])
}

test "a fault in a default names the interface whose code it is" {
  var machine = Machine.new(), other = Machine.new()
  code: List<Op> = [:int(10), :load(0), :divide, :return]
  expect meter_of(edit machine, code, 2) == :int(5)
  expect meter_of(edit other, code, 0) fails Fault {
    problem: :division_by_zero,
    place: Place { owner: "Ratio", selector: "of/1", at: 2 },
  }
}

test "a default that calls back the method that called it faults at the stack limit" {
  var machine = Machine.new()
  code: List<Op> = [:receiver, :load(0), :call(machine.selector("of", 1)), :return]
  expect meter_of(edit machine, code, 2) fails Fault { problem: :stack_limit, place: some(_) }
}

// Returns how many steps the method takes, and its result.
fn count_steps(machine: Machine, class: TypeId, selector: Selector) -> (Int, Value) {
  var program = Program.new(), steps = 0
  object = program.new_object(machine, class)
  program.start(machine, object, selector)
  loop {
    steps += 1
    if program.run(machine, 1) is :returned(value) { return (steps, value) }
  }
}

test "a call of a default takes as many steps as a super call" {
  var machine = Machine.new()
  arity = each(0..6)
  (first, run) = (machine.selector("first", u16(arity)), machine.selector("run"))
  methods: List<Method> = [Method { selector: first, code: [:load(0), :return] }]
  interface = machine.define_interface("Interface", Interface { defaults: methods })
  base = machine.define_class("Base", Class { implements: [interface], methods })

  // A number stays pending until the call, and a receiver's type test doesn't.
  argument: List<Op> = each([:int(7)], [:receiver, :is_a(base)])
  counts = [Op.call_super(first), :call_default(interface, first)].map(op => {
    method = Method { selector: run, code: argument.repeat(arity) + [op, :return] }
    class = machine.define_class(op.name, Class { extends: base, methods: [method] })
    count_steps(machine, class, run)
  })

  expect counts[0] == counts[1]
}

test "an operand outlives a pause in a default, while the tables change and objects move" {
  var machine = Machine.new(), program = Program.new()
  (get, set) = (machine.selector("get"), machine.selector("set", 1))
  (wait, run) = (machine.selector("wait"), machine.selector("run"))
  accessors: List<Method> = [
    Method { selector: get, code: [:get_field(0), :return] },
    Method { selector: set, code: [:load(0), :set_field(0), :nil, :return] },
  ]

  cell = machine.define_class("Cell", Class { field_count: 1, methods: accessors })
  waiter = machine.define_interface("Waiter", Interface {
    defaults: [Method { selector: wait, code: [:nil, :yield, :return] }],
  })

  code = [Op.new(cell), :duplicate, :int(7), :call(set), :drop, :call_default(waiter, wait)].list()
    + [Op.store(0), :call(get), :load(0), :add, :return]
  class = Class { implements: [waiter], methods: [Method { selector: run, code }] }
  main = machine.define_class("Main", class)

  // The first collection moves everything that comes after this.
  program.release(program.new_object(machine, main))
  receiver = program.new_object(machine, main)
  program.start(machine, receiver, run)

  slice = each(1, 1000)
  var outcome = program.run(machine, slice)
  while outcome == :out_of_steps { outcome = program.run(machine, slice) }
  expect outcome == :yielded(:nil)

  pair = machine.define_class("Pair", Class { extends: cell, implements: [waiter], field_count: 1 })
  machine.compact()
  for _ in 0..10_000 {
    program.release(program.new_object(machine, pair, [:int(1), :int(2)]))
  }

  expect program.report().collections > 0 and machine.space().methods.reassignments > 0

  program.answer(:int(3))
  outcome = program.run(machine, slice)
  while outcome == :out_of_steps { outcome = program.run(machine, slice) }
  expect outcome == :returned(:int(10))
}

test "a class's own conflict is reported ahead of one in its code, even if it's abstract" {
  var machine = Machine.new()
  go = machine.selector("go")
  sides = ["L", "R"].map(name => {
    machine.define_interface(name, Interface { defaults: [returning(go, 1)] })
  })

  both = machine.define_interface("Both", Interface { extends: sides })
  calling = Method { selector: machine.selector("run"), code: [:call_default(both, go), :return] }
  class = Class { implements: [both], methods: [calling], is_abstract: each(false, true) }
  _ = machine.define_class("New", class) catch refusal {
    expect refusal is :conflict(Conflict { caller: none, .. })
    expect "{refusal}" == "L and R have unrelated defaults for go/0"
    return
  }

  expect false
}

test "of a bad call and other bad code, the one that a path reaches first is reported" {
  var pond = Pond.new()
  both = pond.machine.define_interface("Both", Interface { extends: [pond.walker, pond.swimmer] })
  op = each(
    Op.call_default(both, pond.move),
    Op.call_default(both, pond.machine.selector("other")),
    Op.call_super(pond.move),
  )

  // The jump makes the path reach the later instruction first.
  (earlier, later) = each((op, Op.add), (Op.add, op))
  code: List<Op> = [:jump(1), :label(0), earlier, :return, :label(1), later, :drop, :jump(0)]
  _ = pond.define(true, [both], code) catch refusal {
    expect "{refusal}".starts_with("in move/0 at 5, ")
    return
  }

  expect false
}
