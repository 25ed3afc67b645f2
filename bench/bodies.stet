// Makes up method bodies that compute with ints, and never fault or recurse without end.
import dispatch { Op, Selector, TypeId }
import random

// A method calls only names of a lower level than its own, or its superclass's method.
pub data Name { selector: Selector, arity: Int, level: Int }

// A type to test for, and a name that its objects understand.
pub data Probe { id: TypeId, name: Name }

// What a body can refer to.
pub data Surroundings {
  // An interface's default has none.
  field_count: Int,
  // Every object understands the common names, and the receiver understands the known ones too.
  common: [Name],
  known: [Name],
  probes: [Probe],
  has_super: Bool,
  // A class that the body may create an object of.
  product: TypeId?,
}

// Every object starts with two links to others and a place for a new one. The rest hold ints.
pub const next_field: u32 = 0
pub const peer_field: u32 = 1
pub const spare_field: u32 = 2
pub const first_int_field = 3

// No field, argument or result is larger than this, and no other value is larger than the second.
const stored_bound = 1 << 20
const working_bound = 1 << 40

const moduli = [97, 251, 1000, 1009, 4096, 10_007, 65_521, 65_536, 1_000_003]

type Body {
  name: Name,
  code: List<Op> = [],
  // The largest that each local can be so far.
  bounds: List<Int>,
  label_count: Int = 0,
  may_call_super: Bool,
}

// Returns a body of 5 to 50 instructions.
pub fn generate(edit rng: random.Rng, name: Name, around: Surroundings) -> List<Op> {
  size = rng.between(5, 50)
  loop {
    bounds = List.filled(name.arity, stored_bound)
    var body = Body { name, bounds, may_call_super: around.has_super }
    while body.code.size + 9 < size { body.statement(edit rng, around, is_nested: false) }
    body.reduce(edit rng, body.expression(edit rng, around, 1))
    body.code.push(:return)
    if 5 <= body.code.size <= 50 { return body.code }
  }
}

// allow(may-not-terminate): a nested statement has none inside it.
fn Body.statement(edit self, edit rng: random.Rng, around: Surroundings, is_nested: Bool) {
  roll = rng.below(100)
  if roll < 28 and not is_nested {
    if roll < 13 { @type_test(edit rng, around) } else { @branch(edit rng, around) }
  } else if 28 <= roll < 30 and around.product is some(class) {
    is_new = @code.size % 4 == 1
    @code.extend([if is_new { :new(class) } else { :nil }, :set_field(spare_field)])
  } else if roll < 75 and @name.level > 0 {
    @keep(edit rng, around, @accumulated_call(edit rng, around), is_nested)
  } else {
    @keep(edit rng, around, @expression(edit rng, around, 1 + rng.below(2)), is_nested)
  }
}

// Stores the top of the stack. Only a statement that always runs can start a new local.
fn Body.keep(edit self, edit rng: random.Rng, around: Surroundings, bound: Int, is_nested: Bool) {
  if around.field_count > 0 and rng.chance(0.3) {
    @reduce(edit rng, bound)
    @code.push(:set_field(int_field(edit rng, around)))
  } else if not is_nested and (@bounds.is_empty() or rng.chance(0.3)) {
    @code.push(:store(u16(@bounds.size)))
    @bounds.push(bound)
  } else if @bounds.is_empty() {
    @code.push(:drop)
  } else {
    local = rng.below(@bounds.size)
    @code.push(:store(u16(local)))
    @bounds[local] = max(@bounds[local], bound)
  }
}

fn Body.branch(edit self, edit rng: random.Rng, around: Surroundings) {
  _ = @variable(edit rng, around)
  match rng.below(4) {
    0 => @code.extend([:int(rng.between(2, 5)), :remainder])
    1 => @code.extend([:int(rng.between(2, 5)), :remainder, :int(0), :equal])
    2 => @code.extend([:int(rng.below(5000)), :less])
    else => {
      _ = @variable(edit rng, around)
      @code.push(:less)
    }
  }

  skip = @new_label()
  @code.push(if rng.chance(0.7) { :jump_unless(skip) } else { :jump_if(skip) })
  @statement(edit rng, around, is_nested: true)
  if rng.chance(0.3) {
    end = @new_label()
    @code.extend([:jump(end), :label(skip)])
    @statement(edit rng, around, is_nested: true)
    @code.push(:label(end))
  } else {
    @code.push(:label(skip))
  }
}

// Tests an object, and then either calls it or uses the answer as a number.
fn Body.type_test(edit self, edit rng: random.Rng, around: Surroundings) {
  probe = around.probes[rng.below(around.probes.size)]
  object = some_object(edit rng, around)
  @code.extend([object, :is_a(probe.id)])
  if probe.name.level < @name.level {
    skip = @new_label()
    @code.extend([:jump_unless(skip), object])
    @call(edit rng, around, probe.name.arity, :call(probe.name.selector))
    @keep(edit rng, around, stored_bound, is_nested: true)
    @code.push(:label(skip))
  } else {
    bound = @combine(edit rng, :add, 1 + @variable(edit rng, around))
    @keep(edit rng, around, bound, is_nested: false)
  }
}

// Each of these pushes an int, and returns how large it can be.
fn Body.accumulated_call(edit self, edit rng: random.Rng, around: Surroundings) -> Int {
  if rng.chance(0.5) { return @some_call(edit rng, around) }
  bound = @variable(edit rng, around) + @some_call(edit rng, around)
  @combine(edit rng, :add, bound)
}

fn Body.some_call(edit self, edit rng: random.Rng, around: Surroundings) -> Int {
  known = around.known.filter(name => name.level < @name.level)
  if @may_call_super and rng.chance(0.4) {
    @may_call_super = false
    @call(edit rng, around, @name.arity, :call_super(@name.selector))
  } else if rng.chance(0.55) and rng.choice(known) is some(name) {
    @code.push(:receiver)
    @call(edit rng, around, name.arity, :call(name.selector))
  } else {
    common = around.common.filter(name => name.level < @name.level)
    name = common[rng.below(common.size)]
    @code.push(some_object(edit rng, around))
    @call(edit rng, around, name.arity, :call(name.selector))
  }

  stored_bound
}

fn Body.call(edit self, edit rng: random.Rng, around: Surroundings, arity: Int, op: Op) {
  for _ in 0..arity {
    @reduce(edit rng, @expression(edit rng, around, Int(rng.chance(0.2))))
  }

  @code.push(op)
}

fn Body.expression(edit self, edit rng: random.Rng, around: Surroundings, size: Int) -> Int {
  var bound = if size == 0 { @operand(edit rng, around) } else { @variable(edit rng, around) }
  for _ in 0..size {
    match rng.below(10) {
      0..=5 => {
        sum = bound + @operand(edit rng, around)
        bound = @combine(edit rng, if rng.chance(0.7) { :add } else { :subtract }, sum)
      }
      6 | 7 => {
        factor = rng.between(2, 40)
        @code.push(:int(factor))
        bound = @combine(edit rng, :multiply, bound * factor)
      }
      8 => {
        @reduce(edit rng, bound)
        bound = @combine(edit rng, :multiply, stored_bound * @operand(edit rng, around))
      }
      else => @code.extend([:int(rng.between(2, 9)), :divide])
    }
  }

  bound
}

fn Body.combine(edit self, edit rng: random.Rng, op: Op, bound: Int) -> Int {
  @code.push(op)
  if bound <= working_bound { return bound }
  @reduce(edit rng, bound)
  stored_bound
}

fn Body.operand(edit self, edit rng: random.Rng, around: Surroundings) -> Int {
  if rng.chance(0.35) { @constant(edit rng) } else { @variable(edit rng, around) }
}

fn Body.variable(edit self, edit rng: random.Rng, around: Surroundings) -> Int {
  if around.field_count > 0 and (@bounds.is_empty() or rng.chance(0.4)) {
    @code.push(:get_field(int_field(edit rng, around)))
    return stored_bound
  }

  if @bounds.is_empty() { return @constant(edit rng) }
  local = rng.below(@bounds.size)
  @code.push(:load(u16(local)))
  @bounds[local]
}

fn Body.constant(edit self, edit rng: random.Rng) -> Int {
  n = rng.between(1, 1000)
  @code.push(:int(n))
  n
}

// Makes the top of the stack small enough to store.
fn Body.reduce(edit self, edit rng: random.Rng, bound: Int) {
  if bound > stored_bound {
    @code.extend([:int(moduli[rng.below(moduli.size)]), :remainder])
  }
}

fn Body.new_label(edit self) -> Int {
  @label_count += 1
  @label_count
}

fn int_field(edit rng: random.Rng, around: Surroundings) -> u32 {
  u32(first_int_field + rng.below(around.field_count - first_int_field))
}

fn some_object(edit rng: random.Rng, around: Surroundings) -> Op {
  if around.field_count == 0 or rng.chance(0.4) { return :receiver }
  :get_field(if rng.chance(0.5) { next_field } else { peer_field })
}
