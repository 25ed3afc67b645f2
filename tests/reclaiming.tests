import bytes
import dispatch {
  Class, Fault, Limits, Machine, Method, Op, Outcome, Place, Program, Selector, TypeId, Value,
}
import sim

// An Empty has no fields, a Cell one and a Pair two, so they take 1, 2 and 3 values.
type Host { machine: Machine, program: Program, empty: TypeId, cell: TypeId, pair: TypeId }

fn Host.new(limits: Limits = Limits {}) -> Host {
  var machine = Machine.new()
  methods: List<Method> = [
    Method { selector: machine.selector("itself"), code: [:receiver, :return] },
    Method { selector: machine.selector("echo", 1), code: [:load(0), :return] },
    Method { selector: machine.selector("wait", 1), code: [:load(0), :yield, :return] },
  ]

  accessors: List<Method> = [
    Method { selector: machine.selector("get"), code: [:get_field(0), :return] },
    Method { selector: machine.selector("set", 1), code: [:load(0), :set_field(0), :nil, :return] },
  ]

  empty = machine.define_class("Empty", Class { methods })
  cell = machine.define_class("Cell", Class { extends: empty, field_count: 1, methods: accessors })
  pair = machine.define_class("Pair", Class { extends: cell, field_count: 1 })
  Host { machine, program: Program.new(limits), empty, cell, pair }
}

fn Host.create(edit self, class: TypeId, fields: [Value] = []) -> Value {
  @program.new_object(@machine, class, fields)
}

fn Host.new_pair(edit self) -> Value { @create(@pair, [:nil, :nil]) }

fn Host.call(edit self, receiver: Value, name: Str, arguments: [Value] = []) -> Value {
  selector = @machine.selector(name, u16(arguments.size))
  @program.call(@machine, receiver, selector, arguments)
}

fn Host.start(edit self, receiver: Value, name: Str, arguments: [Value] = []) {
  selector = @machine.selector(name, u16(arguments.size))
  @program.start(@machine, receiver, selector, arguments)
}

fn Host.fields(self, object: Value) -> List<Value> {
  @program.fields(@machine, object) else panic("the object is still there")
}

// Returns the numbers of objects, of values and of held objects.
fn Host.counts(self) -> (Int, Int, Int) {
  report = @program.report()
  (report.objects, report.values, report.held)
}

fn Host.collect(edit self) -> (Int, Int, Int) {
  @program.collect(@machine)
  @counts()
}

// Returns an object with no fields, whose method `run` has this code.
fn Host.runner(edit self, code: [Op]) -> Value {
  method = Method { selector: @machine.selector("run"), code }
  class = @machine.define_class("Runner", Class { extends: @empty, methods: [method] })
  @create(class)
}

// Returns code that runs the body that many times, with a countdown in local 1, and returns nil.
fn repeating(count: Int, body: [Op]) -> List<Op> {
  again: List<Op> = [:load(1), :int(1), :subtract, :store(1), :load(1), :jump_if(0), :nil, :return]
  [Op.int(count), :store(1), :label(0)].list() + body + again
}

test "the host gets a hold each time that it creates an object, or has it returned or yielded" {
  var host = Host.new()
  pair = host.new_pair()
  expect host.call(pair, "itself") == pair
  host.start(pair, "wait", [pair])
  expect host.program.run(host.machine, each(2, 100)) == :yielded(pair)
  host.program.answer(pair)
  expect host.program.run(host.machine) == :returned(pair)
  host.program.hold(pair)

  for _ in 0..5 {
    expect host.counts() == (1, 3, 1)
    host.program.release(pair)
  }

  expect host.counts() == (1, 3, 0)
  expect host.program.release(pair) fails Fault { problem: :not_held, place: none }
}

test "holding or releasing nil or an int does nothing" {
  var host = Host.new()
  _ = host.new_pair()
  value = each(Value.nil, Value.int(0))
  host.program.release(value)
  host.program.hold(value)
  expect host.counts() == (1, 3, 1)
}

test "a reference to another program's object can't be held or released" {
  var host = Host.new(), other = Host.new()
  _ = host.new_pair()
  foreign = other.create(other.empty)
  expect host.program.hold(foreign) fails Fault { problem: :foreign_object, place: none }
  expect host.program.release(foreign) fails Fault { problem: :foreign_object, place: none }
  expect host.counts() == (1, 3, 1)
}

test "a cycle is reclaimed once nothing holds it" {
  var host = Host.new()
  first = host.new_pair()
  second = host.create(host.pair, [first, :nil])
  _ = host.call(first, "set", [second])

  host.program.release(first)
  expect host.collect() == (2, 6, 1)
  host.program.release(second)
  expect host.counts() == (2, 6, 0) and host.program.report().collections == 1
  expect host.collect() == (0, 0, 0) and host.program.report().collections == 2
}

test "a reference to a reclaimed object equals no other, and is refused everywhere" {
  var host = Host.new()
  pair = host.new_pair()
  text = "{pair}"
  expect host.call(pair, "itself") == pair
  host.program.release(pair)
  expect host.collect() == (1, 3, 1) and host.fields(pair) == [Value.nil, Value.nil]

  host.program.release(pair)
  expect host.collect() == (0, 0, 0)
  others = List.filled_by(1000, _ => host.new_pair())
  expect "{pair}" == text and others.all(other => other != pair and "{other}" != text)
  expect host.program.fields(host.machine, pair) is none

  host.start(others[0], "wait", [:nil])
  expect host.program.run(host.machine) == :yielded(:nil)
  expect host.call(pair, "itself") fails Fault { problem: :foreign_object, place: none }
  expect host.call(others[0], "echo", [pair]) fails Fault { problem: :foreign_object, place: none }
  expect host.start(pair, "itself") fails Fault { problem: :foreign_object, place: none }
  expect host.start(others[0], "echo", [pair]) fails Fault { problem: :foreign_object, place: none }
  expect host.create(host.cell, [pair]) fails Fault { problem: :foreign_object, place: none }
  expect host.program.answer(pair) fails Fault { problem: :foreign_object, place: none }
  expect host.program.hold(pair) fails Fault { problem: :foreign_object, place: none }
  expect host.program.release(pair) fails Fault { problem: :foreign_object, place: none }
  expect host.program.run(host.machine) == :returned(:nil)
}

expect "{Fault { problem: :foreign_object }}"
  == "the object has been reclaimed, or belongs to another program"

test "reading a field gives no hold, and the reference stays the same when its object moves" {
  var host = Host.new()
  host.program.release(host.new_pair())
  made = host.create(host.cell, [:int(7)])
  pair = host.create(host.pair, [made, :nil])
  host.program.release(made)
  expect host.collect() == (2, 5, 1)

  cell = host.fields(pair)[0]
  expect cell == made and "{cell}" == "{made}"
  expect host.program.release(cell) fails Fault { problem: :not_held, place: none }
  host.program.hold(cell)
  host.program.release(pair)
  expect host.collect() == (1, 2, 1) and host.call(cell, "get") == :int(7)
}

test "an operand counts during a yield or a call, though all that's left is to drop it" {
  var host = Host.new()
  pause: List<Op> = each([:nil, :yield], [:receiver, :nil, :call(host.machine.selector("wait", 1))])
  host.start(host.runner([Op.new(host.pair)] + pause + [Op.drop, :drop, :nil, :return]), "run")
  expect host.program.run(host.machine) == :yielded(:nil)
  expect host.collect() == (2, 4, 1)
  expect host.program.run(host.machine) == :returned(:nil)
  expect host.collect() == (1, 1, 1)
}

test "an answer is live without a hold" {
  var host = Host.new()
  host.start(host.runner([:int(1), :yield, :return]), "run")
  expect host.program.run(host.machine) == :yielded(:int(1))
  host.program.release(host.new_pair())
  pair = host.new_pair()
  host.program.answer(pair)
  host.program.release(pair)
  expect host.collect() == (2, 4, 1)
  expect host.program.run(host.machine) == :returned(pair)
}

test "a run that needs a class keeps its locals and operands, until it faults" {
  var host = Host.new()
  later = host.machine.declare("Later")
  making: List<Op> = [:new(host.pair), :drop, :new(host.cell), :store(0), :new(host.pair)]
  host.start(host.runner(making + [Op.new(later), :return]), "run")
  expect host.program.run(host.machine) == :needs_class(later)
  expect host.collect() == (3, 6, 1)

  _ = host.machine.define_class("Later", Class { is_abstract: true })
  expect host.program.run(host.machine) fails Fault { problem: :abstract_type("Later"), place: _ }
  expect host.collect() == (1, 1, 1)
}

test "what an earlier call left in a register isn't taken for a local that's yet to be set" {
  var host = Host.new()
  looping: List<Op> = each([], [:label(0)])
  ending: List<Op> = if looping.is_empty() { [] } else { [:int(0), :jump_if(0)] }
  runner = host.runner(looping + [Op.nil, :yield, :store(0)] + ending + [Op.nil, :return])
  pair = host.new_pair()
  _ = host.call(runner, "echo", [pair])
  for _ in 0..2 { host.program.release(pair) }

  host.start(runner, "run")
  _ = host.program.run(host.machine, each(0, 1, 100))
  expect host.collect() == (1, 1, 1)
}

test "a loop that makes Pairs needs room for just those that are live, however it's sliced" {
  (keeping, fits, made): (Op, u32, Int) = each((Op.drop, 4, 0), (Op.store(0), 7, 1))
  max_heap = each(fits, fits - 1)
  var host = Host.new(Limits { max_heap })
  code = repeating(1000, [:new(host.pair), keeping, :nil, :yield, :drop])
  runner = host.runner(code)
  host.start(runner, "run")

  slice = each(1, 2, 3, 1000)
  var pairs = 0
  loop {
    outcome = host.program.run(host.machine, slice) catch fault {
      expect fault.problem == :heap_limit and fault.place?.at == 3
      break
    }

    if outcome is :returned(_) { break }
    pairs += Int(outcome is :yielded(_))
  }

  expect pairs == if max_heap == fits { 1000 } else { made }
  expect host.call(runner, "itself") == runner
}

test "a loop that never pauses needs room for just its live Pairs too" {
  (keeping, fits): (Op, u32) = each((Op.drop, 4), (Op.store(0), 7))
  max_heap = each(fits, fits - 1)
  var host = Host.new(Limits { max_heap })
  runner = host.runner(repeating(1000, [:new(host.pair), keeping]))
  if max_heap == fits {
    expect host.call(runner, "run") == :nil
  } else {
    expect host.call(runner, "run") fails Fault { problem: :heap_limit, place: some(_) }
  }
}

test "a paused run's operand outlasts collections, a new class and a host's call" {
  var host = Host.new()
  (set, get) = (host.machine.selector("set", 1), host.machine.selector("get"))
  making: List<Op> = [:new(host.cell), :duplicate, :int(7), :call(set), :drop]
  waiting: List<Op> = [:receiver, :nil, :call(host.machine.selector("wait", 1)), :drop]
  runner = host.runner(making + waiting + [Op.call(get), :return])
  host.start(runner, "run")
  expect host.program.run(host.machine) == :yielded(:nil)
  expect host.collect() == (2, 3, 1)

  if each(false, true) {
    host.start(runner, "itself")
    expect host.collect() == (1, 1, 1)
    return
  }

  code = repeating(1_000_000, [:new(host.pair), :drop])
  method = Method { selector: host.machine.selector("churn"), code }
  churner = host.machine.define_class("Churner", Class { methods: [method] })
  expect host.call(host.create(churner), "churn") == :nil
  expect host.program.report().collections > 1 and host.program.report().values < 10_000
  expect host.program.run(host.machine) == :returned(:int(7))
}

test "the room that small objects leave can be taken by a large one" {
  var host = Host.new(Limits { max_heap: 1000 })
  empties = List.filled_by(1000, _ => host.create(host.empty))
  for i in 0..1000 by 2 { host.program.release(empties[i]) }
  large = host.machine.define_class("Large", Class { field_count: 499 })
  _ = host.create(large, List.filled(499, Value.nil))
  expect host.create(host.empty) fails Fault { problem: :heap_limit, place: none }
  for i in 1..1000 by 2 { expect host.call(empties[i], "itself") == empties[i] }
}

test "a new object's fields are live while it's being created" {
  max_heap = each(u32(4), u32(5))
  var host = Host.new(Limits { max_heap })
  garbage = host.create(host.empty)
  pair = host.new_pair()
  for object in [garbage, pair] { host.program.release(object) }

  if max_heap == 5 {
    expect host.fields(host.create(host.cell, [pair])) == [pair]
  } else {
    expect host.create(host.cell, [pair]) fails Fault { problem: :heap_limit, place: none }
  }

  expect host.fields(pair) == [Value.nil, Value.nil]
}

test "an overwritten argument is live until `call` ends, but not after `start` does" {
  var host = Host.new(Limits { max_heap: 4 })
  code: List<Op> = [:nil, :store(0), :new(host.pair), :drop, :nil, :return]
  method = Method { selector: host.machine.selector("forget", 1), code }
  receiver = host.create(host.machine.define_class("Forgetful", Class { methods: [method] }))
  pair = host.new_pair()
  for object in [receiver, pair] { host.program.release(object) }

  expect host.call(receiver, "forget", [pair]) fails Fault { problem: :heap_limit, place: some(_) }
  host.start(receiver, "forget", [pair])
  expect host.program.run(host.machine) == :returned(:nil)
  expect host.program.fields(host.machine, pair) is none
}

test "collections get rarer as the live objects grow" {
  var host = Host.new()
  for _ in 0..100_000 { _ = host.new_pair() }
  expect host.program.report().collections <= 7
}

test "a collection shortens the stack, but leaves every caller room for its operands" {
  var host = Host.new()
  unused = List.filled(50_000, Op.nil) + [Op.return]
  method = Method { selector: host.machine.selector("wide"), code: unused }
  wide = host.machine.define_class("Wide", Class { methods: [method] })
  waiting: List<Op> = [:receiver, :nil, :call(host.machine.selector("wait", 1)), :drop]
  filling = List.filled(2000, Op.new(host.empty)) + List.filled(1999, Op.equal)
  runner = host.runner(waiting + filling + [Op.return])

  _ = host.call(host.create(wide), "wide")
  host.start(runner, "run")
  expect host.program.run(host.machine) == :yielded(:nil)
  before = bytes.memory_size(host.program) else panic("a program holds only plain data")
  expect host.collect() == (2, 2, 2)
  expect bytes.memory_size(host.program) is some(size) and size < before / 10
  expect host.program.run(host.machine) == :returned(:int(0))
  expect host.collect() == (2, 2, 2) and host.call(runner, "itself") == runner
}

test "a loop that makes large objects reuses their memory" {
  var host = Host.new()
  large = host.machine.define_class("Large", Class { field_count: 50_000 })
  runner = host.runner(repeating(100, [:new(large), :drop]))
  expect sim.bytes_allocated(() => { _ = host.call(runner, "run") }) < 5_000_000
}

// Runs a slice that stops after a collection, and also returns how many collections it ran.
fn Host.run_until_collection(edit self, steps: Int) -> (Outcome, Int) {
  before = @program.report().collections
  outcome = @program.run(@machine, steps, stop_after_collection: true)
  (outcome, @program.report().collections - before)
}

test "a slice next to the heap limit ends with its first collection" {
  var host = Host.new(Limits { max_heap: 1_000_003 })
  runner = host.runner([:label(0), :new(host.empty), :drop, :jump(0)])
  var head = Value.nil
  for _ in 0..500_000 {
    host.program.release(replace(edit head, host.create(host.cell, [head])))
  }

  host.start(runner, "run")
  for _ in 0..3 {
    expect host.run_until_collection(10_000) == (Outcome.out_of_steps, 1)
  }
}

// Starts `down(1000)`, which makes and drops a Pair in each call.
fn Host.start_descent(edit self) {
  down = @machine.selector("down", 1)
  code: List<Op> = [Op.new(@pair), :drop, :load(0), :jump_if(0), :int(0), :return, :label(0)]
    + [Op.receiver, :load(0), :int(1), :subtract, :call(down), :return]
  class = @machine.define_class("Diver", Class { methods: [Method { selector: down, code }] })
  @start(@create(class), "down", [:int(1000)])
}

test "deep calls under a small heap limit run one collection in a slice, if the host asks" {
  var host = Host.new(Limits { max_heap: 100 }), slices = List<(Outcome, Int)>()
  host.start_descent()
  while slices.last()?.0 is none | some(:out_of_steps) {
    slices.push(host.run_until_collection(1_000_000))
  }

  expect slices.size > 1 and slices.last()?.0 == Outcome.returned(:int(0))
  expect slices.all(((_, collections)) => collections <= 1)

  host = Host.new(Limits { max_heap: 100 })
  host.start_descent()
  expect host.program.run(host.machine, 1_000_000) == :returned(:int(0))
}

test "a creation that doesn't fit is a fault, whether or not the slice was to stop after it" {
  var host = Host.new(Limits { max_heap: 3 })
  host.start_descent()
  _ = {
    if each(true, false) {
      host.run_until_collection(1_000_000).0
    } else {
      host.program.run(host.machine, 1_000_000)
    }
  } catch fault {
    expect fault.problem == :heap_limit
    expect fault.place == Place { owner: "Diver", selector: "down/1", at: 0 }
    return
  }

  expect false
}

test "the object whose creation ended a slice outlasts the host's collection" {
  var host = Host.new(Limits { max_heap: 4 })
  host.start(host.runner([:new(host.pair), :drop, :new(host.pair), :return]), "run")
  expect host.run_until_collection(1000) == (Outcome.out_of_steps, 1)
  expect host.collect() == (2, 4, 1)
  expect host.run_until_collection(1000).0 is :returned(pair)
    and host.fields(pair) == [Value.nil, Value.nil]
}

test "the host's collection during a pause doesn't end the next slice" {
  var host = Host.new()
  host.start(host.runner([:nil, :yield, :drop, :new(host.pair), :drop, :int(7), :return]), "run")
  expect host.program.run(host.machine) == :yielded(:nil)
  _ = host.collect()
  expect host.run_until_collection(1000) == (Outcome.returned(:int(7)), 0)
  expect host.program.report().collections == 1
}

test "a slice that has waited for a class still ends with its first collection" {
  var host = Host.new(Limits { max_heap: 2 })
  later = host.machine.declare("Later")
  host.start(host.runner([:new(later), :drop, :new(later), :drop, :int(7), :return]), "run")
  expect host.run_until_collection(1000) == (Outcome.needs_class(later), 0)

  _ = host.machine.define_class("Later", Class {})
  expect host.run_until_collection(1000) == (Outcome.out_of_steps, 1)
  expect host.run_until_collection(1000) == (Outcome.returned(:int(7)), 0)
  expect host.program.report().collections == 1
}
