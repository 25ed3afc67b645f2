// Runs random programs on the machine and on the plain interpreter, and compares what they do.
import bytes
import dispatch { Class, Interface, Limits, Method, Op, Program, Selector, TypeId, Value }
import random
import ./events { events_of, record, start }
import ./model { stub }
import ./plain_interpreter { Event, plain_events }
import ./twins { Twins }

const numbers = [
  0,
  1,
  1,
  2,
  3,
  -1,
  -5,
  100,
  1 << 31,
  -(1 << 31) - 1,
  Int.min_value(),
  Int.max_value(),
]

// It keeps gaining types, whose methods have random code.
type Library {
  rng: random.Rng,
  twins: Twins,
  classes: List<TypeId> = [],
  interfaces: List<TypeId> = [],
  // The host calls this class's method to overwrite any registers that it's given.
  scribbler: TypeId,
  scribble: Selector,
}

fn Library.new(seed: u32) -> Library {
  var twins = Twins {}
  scribble = twins.machine.selector("scribble", 8)
  scribbler = twins.machine.define_class("Scribbler", Class { methods: [stub(scribble)] })
  for n in 0..10 { _ = twins.selector("m{n}", n % 3) }

  var library = Library { rng: random.new(seed), twins, scribbler, scribble }
  while library.classes.size < 6 { library.add_type() }
  library
}

fn Library.pick<T: Copy>(edit self, items: [T]) -> T { items[@rng.below(items.size)] }

fn Library.arity(self, selector: Selector) -> Int { @twins.model.arity(selector) }

// Tries to add a class or an interface. A class may be refused, for a conflict.
fn Library.add_type(edit self) {
  name = "T{@classes.size + @interfaces.size}"
  interfaces = @rng.sample(@interfaces, min(@rng.below(3), @interfaces.size))
  is_class = @rng.chance(0.7)
  extends = if is_class and @rng.chance(0.8) { @rng.choice(@classes) } else { none }
  selectors = @rng.sample(@twins.model.selectors(), 1 + @rng.below(5))
  methods = selectors.map(selector => {
    Method { selector, code: @some_code(is_class, extends, interfaces, selectors) }
  })

  if is_class {
    class = Class { extends, implements: interfaces, field_count: 2, methods }
    id = @twins.define_class(name, class) catch :conflict(_) { return }
    @classes.push(id)
  } else {
    interface = Interface { extends: interfaces, defaults: methods }
    @interfaces.push(@twins.define_interface(name, interface))
  }
}

// Returns valid code whose jumps go anywhere that the stack has the same depth. A label is named
// for that depth.
fn Library.some_code(
  edit self,
  is_class: Bool,
  parent: TypeId?,
  listed: [TypeId],
  siblings: [Selector],
) -> List<Op> {
  defaults = @default_calls(parent, listed)
  var code: List<Op> = [:int(7), :store(1), :int(2), :store(2)], depth = 0
  if @rng.chance(0.2) { code.clear() }
  for _ in 0..@rng.below(30) {
    (ops, change) = @some_ops(depth, is_class, parent, defaults, siblings)
    if ops[0] is :label(_) and code.has(ops[0]) { continue }
    code.extend(ops)
    depth += change
  }

  code.extend(ending(depth))
  for op in copy code {
    if op is :jump(label) | :jump_if(label) | :jump_unless(label) and not code.has(:label(label)) {
      code.push(:label(label))
      code.extend(ending(label))
    }
  }

  code
}

// Returns each interface and selector whose default a type with these parents can call.
fn Library.default_calls(self, parent: TypeId?, listed: [TypeId]) -> List<(TypeId, Selector)> {
  class = Class { extends: parent, implements: listed }
  @interfaces.filter(interface => @twins.model.implements(class, interface)).flat_map(interface => {
    @twins.model.selectors()
      .filter(selector => @twins.model.default_owners(interface, selector).size == 1)
      .map(selector => (interface, selector))
  })
}

// Shows the host what's on the stack and in the locals, and returns.
fn ending(depth: Int) -> List<Op> {
  shown: List<Op> = [:yield, :drop]
  shown.repeat(depth) + [Op.load(0), :yield, :load(1), :yield, :load(2), :return]
}

// Returns a few Ops that can run on a stack of that depth, and how much they deepen it.
fn Library.some_ops(
  edit self,
  depth: Int,
  is_class: Bool,
  parent: TypeId?,
  defaults: [(TypeId, Selector)],
  siblings: [Selector],
) -> (List<Op>, Int) {
  (local, field) = (u16(@rng.below(3)), u32(@rng.below(if parent is none { 2 } else { 4 })))
  match @rng.below(19) {
    0 | 1 if depth >= 2 =>
      ([@pick([Op.add, :subtract, :multiply, :divide, :remainder, :less, :equal])], -1)
    2 if depth >= 2 => ([@pick([Op.less, :equal]), @some_branch(depth - 2)], -2)
    3 if depth >= 1 => ([:int(@pick(numbers)), @pick([Op.add, :subtract, :less])], 0)
    4 if depth >= 1 => ([@some_branch(depth - 1)], -1)
    5 | 6 if depth >= 1 => ([@pick([Op.store(local), :store(local), :drop])], -1)
    7 if depth >= 1 => ([:duplicate], 1)
    8 if depth >= 1 => ([:yield], 0)
    9 => ([:label(depth)], 0)
    10 if is_class and depth >= 1 => ([:set_field(field)], -1)
    11 if is_class => ([:get_field(field), :yield], 1)
    12 if not @classes.is_empty() => ([@some_object(), :is_a(@pick(@classes + @interfaces))], 1)
    13 => {
      selector = if @rng.chance(0.7) { @pick(siblings) } else { @pick(@twins.model.selectors()) }
      arguments = List.filled_by(@arity(selector), n => @pick([Op.load(u16(n)), :int(n)]))
      ([@some_object()] + arguments + [Op.call(selector)], 1)
    }
    14 if parent is some(class) => {
      selector = @pick(@twins.model.selectors())
      arity = @arity(selector)
      is_valid = @twins.model.method_owner(class, selector) is not none and depth >= arity
      if is_valid { ([:call_super(selector)], 1 - arity) } else { ([:int(1)], 1) }
    }
    15 if @rng.chance(0.3) =>
      @pick([([Op.jump(depth)].list(), 0), ([Op.nil].list(), 1), ([Op.receiver].list(), 1)])
    16 if @rng.choice(defaults) is some((interface, selector)) and depth >= @arity(selector) =>
      ([:call_default(interface, selector)], 1 - @arity(selector))
    else => ([@pick([Op.load(local), :int(@pick(numbers[..8]))])], 1)
  }
}

fn Library.some_branch(edit self, label: Int) -> Op {
  @pick([Op.jump_if(label), :jump_unless(label)])
}

fn Library.some_object(edit self) -> Op {
  if @classes.is_empty() or @rng.chance(0.6) { :receiver } else { :new(@pick(@classes)) }
}

fn Library.interrupt(self, edit program: Program) {
  scribbler = program.new_object(@twins.machine, @scribbler)
  _ = program.call(@twins.machine, scribbler, @scribble, [Value.int(-99); 8])
  program.release(scribbler)
}

// Runs a call in short slices until it has that many events. In between, it changes the tables,
// collects garbage and makes calls of its own.
fn Library.events(edit self, class: TypeId, selector: Selector, count: Int) -> List<Event> {
  var started = start(@twins, class, selector)
  events_of(record(edit started, count, (edit program, _) => {
    if @rng.chance(0.02) and @classes.size < 20 {
      @add_type() catch refusal { panic("only a conflict should be refused, but {refusal}") }
    }

    if @rng.chance(0.01) { @twins.machine.compact() }
    if @rng.chance(0.5) { @interrupt(edit program) }
    if @rng.chance(0.2) { program.collect(@twins.machine) }
    program.run(@twins.machine, @rng.below(20))
  }))
}

test "a program does what the plain interpreter does, while classes are added" (seed: u32) {
  var library = Library.new(seed)
  for class in copy library.classes {
    for selector in library.twins.model.selectors() {
      if library.twins.model.method_owner(class, selector) is none { continue }
      expected = plain_events(library.twins.model, class, selector)
      expect library.events(class, selector, expected.size) == expected
    }
  }
}

// Returns the size of a program after its first slices, with a host's call after each.
fn Library.bytes_taken(self, class: TypeId, selector: Selector, limits: Limits) -> Int {
  var program = start(@twins, class, selector, limits)
  for _ in 0..20 {
    _ = program.run(@twins.machine, 7) catch _ { break }
    @interrupt(edit program)
  }

  bytes.memory_size(program) else panic("a program holds only plain lists")
}

test "a program takes no memory for methods that it doesn't run" (seed: u32) {
  var library = Library.new(seed)
  limits = library.pick([Limits {}, Limits { max_stack: 50 }])
  class = library.pick(copy library.classes)
  selectors = library.twins.model.selectors()
    .filter(s => library.twins.model.method_owner(class, s) is not none)
  before = selectors.map(selector => library.bytes_taken(class, selector, limits))

  size = u16(library.rng.below(2000))
  deep = List.filled(Int(size) + 1, Op.nil) + [Op.return]
  many_locals = List.filled_by(size, n => [Op.nil, :store(u16(n))].list()).flatten()
  method = Method {
    selector: library.twins.machine.selector("unused", library.pick([0, size])),
    code: library.pick([deep, many_locals + [Op.nil, :return]]),
  }

  _ = library.twins.machine.define_class("Unused", Class { methods: [method] })
  expect selectors.map(selector => library.bytes_taken(class, selector, limits)) == before
}

test "damaged code is refused, or runs without crashing the host" (seed: u32) {
  var library = Library.new(seed)
  (selector, parent) = (library.twins.model.selectors()[0], library.classes[0])
  for n in 0..30 {
    var code = library.some_code(true, parent, [], [selector])

    // The donor may call the defaults of interfaces that this class doesn't have.
    donor = library.some_code(true, parent, copy library.interfaces, [selector])
      + [Op.get_field(4), :new(library.twins.machine.declare("Missing"))]
    code[library.rng.below(code.size)] = library.pick(donor)
    class = Class { extends: parent, field_count: 2, methods: [Method { selector, code }] }
    id = library.twins.machine.define_class("Damaged{n}", class) catch :bad_code(_) { continue }

    var program = Program.new()
    receiver = program.new_object(library.twins.machine, id, [Value.int(1); 4])
    program.start(library.twins.machine, receiver, selector)
    for _ in 0..20 {
      outcome = program.run(library.twins.machine, 50) catch fault {
        expect fault.place is not none
        break
      }

      if outcome is :returned(_) { break }
    }
  }
}
