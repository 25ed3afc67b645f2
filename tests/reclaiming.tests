import dispatch { Class, Fault, Limits, Machine, Method, Op, Program, Selector, TypeId, Value }

// An Empty has no fields, a Cell one and a Pair two, so they take 1, 2 and 3 values.
type Host { machine: Machine, program: Program, empty: TypeId, cell: TypeId, pair: TypeId }

fn Host.new(limits: Limits = Limits {}) -> Host {
  var machine = Machine.new()
  methods: List<Method> = [
    Method { selector: machine.selector("itself"), code: [:receiver, :return] },
    Method { selector: machine.selector("echo", 1), code: [:load(0), :return] },
    Method { selector: machine.selector("wait", 1), code: [:load(0), :yield, :return] },
  ]

  accessors: List<Method> = [
    Method { selector: machine.selector("get"), code: [:get_field(0), :return] },
    Method { selector: machine.selector("set", 1), code: [:load(0), :set_field(0), :nil, :return] },
  ]

  empty = machine.define_class("Empty", Class { methods })
  cell = machine.define_class("Cell", Class { extends: empty, field_count: 1, methods: accessors })
  pair = machine.define_class("Pair", Class { extends: cell, field_count: 1 })
  Host { machine, program: Program.new(limits), empty, cell, pair }
}

fn Host.create(edit self, class: TypeId, fields: [Value] = []) -> Value {
  @program.new_object(@machine, class, fields)
}

fn Host.new_pair(edit self) -> Value { @create(@pair, [:nil, :nil]) }

fn Host.call(edit self, receiver: Value, name: Str, arguments: [Value] = []) -> Value {
  selector = @machine.selector(name, u16(arguments.size))
  @program.call(@machine, receiver, selector, arguments)
}

fn Host.start(edit self, receiver: Value, name: Str, arguments: [Value] = []) {
  selector = @machine.selector(name, u16(arguments.size))
  @program.start(@machine, receiver, selector, arguments)
}

fn Host.fields(self, object: Value) -> List<Value> {
  @program.fields(@machine, object) else panic("the object is still there")
}

// Returns the numbers of objects, of values and of held objects.
fn Host.counts(self) -> (Int, Int, Int) {
  report = @program.report()
  (report.objects, report.values, report.held)
}

test "the host gets a hold each time that it creates an object, or has it returned or yielded" {
  var host = Host.new()
  pair = host.new_pair()
  expect host.call(pair, "itself") == pair
  host.start(pair, "wait", [pair])
  expect host.program.run(host.machine, each(2, 100)) == :yielded(pair)
  host.program.answer(pair)
  expect host.program.run(host.machine) == :returned(pair)
  host.program.hold(pair)

  for _ in 0..5 {
    expect host.counts() == (1, 3, 1)
    host.program.release(pair)
  }

  expect host.counts() == (1, 3, 0)
  expect host.program.release(pair) fails Fault { problem: :not_held, place: none }
}

test "holding or releasing nil or an int does nothing" {
  var host = Host.new()
  _ = host.new_pair()
  value = each(Value.nil, Value.int(0))
  host.program.release(value)
  host.program.hold(value)
  expect host.counts() == (1, 3, 1)
}

test "a reference to another program's object can't be held or released" {
  var host = Host.new(), other = Host.new()
  _ = host.new_pair()
  foreign = other.create(other.empty)
  expect host.program.hold(foreign) fails Fault { problem: :foreign_object, place: none }
  expect host.program.release(foreign) fails Fault { problem: :foreign_object, place: none }
  expect host.counts() == (1, 3, 1)
}
