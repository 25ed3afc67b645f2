// Fuses each run of register instructions into one that has the same effect.
//
// Among thousands of methods, the processor mispredicts most of an interpreter's jumps from one
// instruction to the next, so what counts is to make fewer of them. A fused instruction reads
// fields and small numbers where they are, and skips the registers that they'd have passed through.

part of dispatch

// What a register would hold, in terms of the cells as they were before the group began.
type Symbol =
  | cell(Cell)
  | int(Int)
  | calculation(Operator, Cell, Cell)
  | formula(Formula)
  | is_a(Cell, TypeId)

// A write that hasn't been made. It can be skipped if the register dies, unless that would also
// skip a fault.
type Deferred { register: u32, symbol: Symbol, is_read: Bool }

type Group { deferred: List<Deferred> = [] }

// A group that's holding back more writes than this won't come down to one.
const max_deferred = 5
const max_group = 200

// Returns the longest fused instruction that starts at the first line.
fn Group.fuse(edit self, lines: [Line], edit divisions: Divisions) -> Fused {
  @deferred.clear()
  var longest = Fused { action: :plain }
  for i, line in lines.first_items(max_group) {
    if i > 0 and line.is_target { break }

    steps = u16(i + 1)
    if line.is_needless {
      if @deferred.is_empty() { longest = Fused { steps, action: :move(nil_cell) } }
      continue
    }

    (register, symbol) = @written_by(line.instruction, edit divisions) else {
      fused = @ending_with(line.instruction) else break
      return if @forget_dead(line.live) and @deferred.is_empty() {
        Fused { ..fused, steps }
      } else {
        longest
      }
    }

    if not (@defer(register, symbol) and @forget_dead(line.live)) { break }
    if @deferred.size > max_deferred { break }
    if @deferred.size == 1 and register_cell(register) is some(to) {
      longest = Fused { ..symbol.write_to(to), steps }
    }
  }

  longest
}

// Returns the register that the instruction sets and what it gets, if that's all that it does.
inline fn Group.written_by(
  edit self,
  instruction: Instruction,
  edit divisions: Divisions,
) -> (u32, Symbol)? {
  match instruction {
    :move(to, from) => (to, try @read(from))
    :set_nil(to) => (to, :cell(nil_cell))
    :set_int(to, n) => (to, :int(n))
    :get_field(to, field) => (to, :cell(try field_cell(field)))
    :calculate(to, operator, a, b) =>
      (to, try combined(operator, try @read(a), try @read(b), edit divisions))
    :add_int(to, a, n) => (to, try combined(:add, try @read(a), :int(n), edit divisions))
    :is_a(to, from, ancestor) => (to, :is_a(try @read_cell(from), ancestor))
    else => none
  }
}

// Fuses a group whose last instruction does more than set a register.
inline fn Group.ending_with(edit self, instruction: Instruction) -> Fused? {
  (source, action): (Cell, Action) = match instruction {
    :get_field(to, field) => (nil_cell, :get_field(try register_cell(to), field))
    :set_field(field, from) => {
      if field_cell(field) is some(to) { return (try @read(from)).write_to(to) }
      (try @read_cell(from), :set_field(field))
    }
    :new(to, class) => (nil_cell, :new(try register_cell(to), class))
    :jump(target) => (nil_cell, :jump(target))
    :branch(target, from, expected) => match try @read(from) {
      :cell(cell) => (cell, :branch(target, expected))
      :calculation(:equal, a, b) => (a, :branch_equal(target, b, expected))
      :is_a(cell, ancestor) => (cell, :branch_is_a(target, ancestor, expected))
      else => return none
    }
    :branch_less(target, a, b, expected) =>
      (try @read_cell(a), :branch_less(target, try @read_cell(b), expected))
    :branch_less_int(target, a, n, expected) =>
      (try @read_cell(a), :branch_less_int(target, n, expected))
    :call(first, selector) => {
      (receiver, register, arguments) = (try @read_cell(first), try u8.of(first), try @pass(first))
      if receiver == register_cell(0) {
        return Fused { source: receiver, action: :call_own(register, arguments, selector) }
      }

      (receiver, :call(register, arguments, selector))
    }
    :call_method(first, method) =>
      (try @read_cell(first), :call_method(try u8.of(first), try @pass(first), method))
    :return(from) => (try @read_cell(from), :return)
    else => return none
  }

  Fused { source, action }
}

fn combined(operator: Operator, left: Symbol, right: Symbol, edit divisions: Divisions) -> Symbol? {
  if left is :int(x) and right is :int(y) { return :int(try arithmetic(operator, x, y)) }
  if computed(operator, left, right, edit divisions) is some(both) { return :formula(both) }
  if operator is :add | :subtract | :multiply { return none }
  :calculation(operator, try left.as_cell(), try right.as_cell())
}

inline fn computed(
  operator: Operator,
  left: Symbol,
  right: Symbol,
  edit divisions: Divisions,
) -> Formula? {
  // It holds whatever divisions are added later.
  claim every inputs: Inputs {
    if result is some(formula) and divisions.items.is_prefix_of(inputs.divisions) {
      formula.replaces(operator, left, right, inputs)
    }
  }

  match (operator, left, right) {
    (:add, other, :int(n)) | (:add, :int(n), other) => (try other.as_formula()).plus_int(n)
    (:add, _, _) => (try left.as_formula()).plus(try right.as_formula())
    (:subtract, _, :int(n)) => (try left.as_formula()).plus_int(try n.checked_mul(-1))
    (:subtract, :int(n), _) => (try right.negated()).plus_int(n)
    (:subtract, _, _) => (try left.as_formula()).plus(try right.negated())
    (:multiply, other, :int(n)) | (:multiply, :int(n), other) =>
      (try other.as_formula()).times_int(n)
    (:multiply, :cell(x), :cell(y)) => Formula.product(x, y)
    (:divide | :remainder, _, :int(n)) =>
      (try left.as_formula()).divided(try divisions.position(n, operator == :remainder))
    else => none
  }
}

inline fn Symbol.as_cell(self) -> Cell? {
  match self {
    :cell(cell) => cell
    :int(n) => constant_cell(n)
    else => none
  }
}

inline fn Symbol.as_formula(self) -> Formula? {
  match self {
    :cell(cell) => Formula.of(cell)
    :formula(formula) => formula
    else => none
  }
}

fn Symbol.negated(self) -> Formula? { (try @as_formula()).times_int(-1) }

fn Symbol.write_to(self, to: Cell) -> Fused {
  match self {
    :cell(source) => Fused { source, action: :move(to) }
    :int(n) if Formula.of(zero_cell).plus_int(n) is some(sum) => sum.write_to(to)
    :int(n) => Fused { action: :set_int(to, i32(n >> 32), u32.wrap(n)) }
    :formula(formula) => formula.write_to(to)
    :calculation(:equal, source, b) => Fused { source, action: :equal(to, b) }
    :calculation(operator, source, b) => Fused { source, action: :calculate(to, operator, b) }
    :is_a(source, ancestor) => Fused { source, action: :is_a(to, ancestor) }
  }
}

// Hands over the deferred writes to a call whose receiver goes in `first`. A register past its last
// argument is dead, and is copied onto itself.
fn Group.pass(edit self, first: u32) -> Arguments? {
  var arguments = [nil_cell; 3]
  for i in 0..u32(3) { arguments[i] = try @read_cell(first + 1 + i) }
  if not @deferred.all(write => first <= write.register <= first + 3) { return none }

  @deferred.clear()
  arguments
}

inline fn Group.read(edit self, register: u32) -> Symbol? {
  for edit write in @deferred {
    if write.register == register {
      write.is_read = true
      return write.symbol
    }
  }

  :cell(try register_cell(register))
}

inline fn Group.read_cell(edit self, register: u32) -> Cell? { (try @read(register)).as_cell() }

// These two return false if they'd have to drop a write that can't be skipped.
inline fn Group.defer(edit self, register: u32, symbol: Symbol) -> Bool {
  if not @forget(held => held == register) { return false }
  @deferred.push(Deferred { register, symbol, is_read: false })
  true
}

inline fn Group.forget_dead(edit self, live: u32) -> Bool { @forget(register => register >= live) }

inline fn Group.forget(edit self, is_dead: fn(u32) -> Bool) -> Bool {
  for i in reverse 0..@deferred.size {
    if not is_dead(@deferred[i].register) { continue }
    write = @deferred.swap_remove(i)
    if not (write.is_read or write.symbol is :cell(_) | :int(_) | :is_a(_, _)) { return false }
  }

  true
}
