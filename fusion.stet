// Fuses each run of register instructions into one that has the same effect.
//
// Among thousands of methods, the processor mispredicts most of an interpreter's jumps from one
// instruction to the next, so what counts is to make fewer of them. A fused instruction reads
// fields and small numbers where they are, and skips the registers that they'd have passed through.

part of dispatch

// It stands for `steps` register instructions, none but the first of which is a jump's target.
type Fused { steps: u8, action: Action }

// The first operand is the cell or the address that the action goes to.
type Action =
  // It's left to the register instructions.
  | plain
  | move(Cell, Cell)
  | set_int(Cell, Int)
  | calculate(Cell, Operator, Cell, Cell)
  | calculate_int(Cell, Operator, Cell, Int)
  | is_a(Cell, Cell, TypeId)
  | jump(u32)
  // These jump if their test has the result that comes last.
  | branch(u32, Cell, Bool)
  | branch_less(u32, Cell, Cell, Bool)
  | branch_less_int(u32, Cell, i32, Bool)
  | branch_equal(u32, Cell, Cell, Bool)
  | branch_is_a(u32, Cell, TypeId, Bool)
  | call(u8, Passed, Selector)
  | call_method(u8, Passed, u32)
  | return(Cell)

// An operand. Every area is read in the same way, so that reading one takes no branch.
type Cell { area: Area, offset: u8 }
type Area = constants | registers | fields

// Where a call finds its receiver and its first three arguments. Any more are in place already.
type Passed = [Cell; 4]

// What a register would hold, in terms of the cells as they were before the group began.
type Symbol =
  | cell(Cell)
  | int(Int)
  | calculation(Operator, Cell, Cell)
  | calculation_with(Operator, Cell, Int)
  | is_a(Cell, TypeId)

// A write that hasn't been made. It can be skipped if the register dies, unless that would also
// skip a fault.
type Deferred { register: u32, symbol: Symbol, is_read: Bool }

type Group { deferred: List<Deferred> = [] }

// A group that's holding back more writes than this won't come down to one.
const max_deferred = 5

// Returns the longest fused instruction that starts at the first line.
fn Group.fuse(edit self, lines: [Line]) -> Fused {
  @deferred.clear()
  var longest = Fused { steps: 1, action: :plain }
  for i, line in lines.first_items(u8.max_value()) {
    if i > 0 and line.is_target { break }
    if line.is_needless { continue }

    steps = u8(i + 1)
    (register, symbol) = @written_by(line.instruction) else {
      action = @final_action(line.instruction) else break
      return if @forget_dead(line.live) and @deferred.is_empty() {
        Fused { steps, action }
      } else {
        longest
      }
    }

    if not (@defer(register, symbol) and @forget_dead(line.live)) { break }
    if @deferred.size > max_deferred { break }
    if @deferred.size == 1 and register_cell(register) is some(to) {
      longest = Fused { steps, action: symbol.write_to(to) }
    }
  }

  longest
}

// Returns the register that the instruction sets and what it gets, if that's all that it does.
inline fn Group.written_by(edit self, instruction: Instruction) -> (u32, Symbol)? {
  match instruction {
    :move(to, from) => (to, try @read(from))
    :set_nil(to) => (to, :cell(nil_cell))
    :set_int(to, n) => (to, if constant_cell(n) is some(cell) { :cell(cell) } else { :int(n) })
    :get_field(to, field) => (to, :cell(try field_cell(field)))
    :calculate(to, operator, a, b) => (to, try combined(operator, try @read(a), try @read(b)))
    :add_int(to, a, n) => (to, try combined(:add, try @read(a), :int(n)))
    :is_a(to, from, ancestor) => (to, :is_a(try @read_cell(from), ancestor))
    else => none
  }
}

// Returns the action for a group that ends with an instruction that does more than set a register.
inline fn Group.final_action(edit self, instruction: Instruction) -> Action? {
  match instruction {
    :set_field(field, from) => (try @read(from)).write_to(try field_cell(field))
    :jump(target) => :jump(target)
    :branch(target, from, expected) => match try @read(from) {
      :cell(cell) => :branch(target, cell, expected)
      :calculation(:equal, a, b) => :branch_equal(target, a, b, expected)
      :is_a(cell, ancestor) => :branch_is_a(target, cell, ancestor, expected)
      else => none
    }
    :branch_less(target, a, b, expected) =>
      :branch_less(target, try @read_cell(a), try @read_cell(b), expected)
    :branch_less_int(target, a, n, expected) =>
      :branch_less_int(target, try @read_cell(a), n, expected)
    :call(first, selector) => :call(try u8.of(first), try @pass(first), selector)
    :call_method(first, method) => :call_method(try u8.of(first), try @pass(first), method)
    :return(from) => :return(try @read_cell(from))
    else => none
  }
}

fn combined(operator: Operator, left: Symbol, right: Symbol) -> Symbol? {
  :cell(a) = left else return none
  match right {
    :cell(b) => :calculation(operator, a, b)
    :int(n) => :calculation_with(operator, a, n)
    else => none
  }
}

fn Symbol.write_to(self, to: Cell) -> Action {
  match self {
    :cell(from) => :move(to, from)
    :int(n) => :set_int(to, n)
    :calculation(operator, a, b) => :calculate(to, operator, a, b)
    :calculation_with(operator, a, n) => :calculate_int(to, operator, a, n)
    :is_a(from, ancestor) => :is_a(to, from, ancestor)
  }
}

// Hands over the deferred writes to the four registers from `first` on. One that isn't an argument
// is dead, and is copied onto itself.
fn Group.pass(edit self, first: u32) -> Passed? {
  var passed = [nil_cell; 4]
  for i in 0..u32(4) { passed[i] = try @read_cell(first + i) }
  if not @deferred.all(write => first <= write.register < first + 4) { return none }

  @deferred.clear()
  passed
}

inline fn Group.read(edit self, register: u32) -> Symbol? {
  for edit write in @deferred {
    if write.register == register {
      write.is_read = true
      return write.symbol
    }
  }

  :cell(try register_cell(register))
}

inline fn Group.read_cell(edit self, register: u32) -> Cell? {
  if (try @read(register)) is :cell(cell) { cell } else { none }
}

// These two return false if they'd have to drop a write that can't be skipped.
inline fn Group.defer(edit self, register: u32, symbol: Symbol) -> Bool {
  if not @forget(held => held == register) { return false }
  @deferred.push(Deferred { register, symbol, is_read: false })
  true
}

inline fn Group.forget_dead(edit self, live: u32) -> Bool { @forget(register => register >= live) }

inline fn Group.forget(edit self, is_dead: fn(u32) -> Bool) -> Bool {
  for i in reverse 0..@deferred.size {
    if not is_dead(@deferred[i].register) { continue }
    write = @deferred.swap_remove(i)
    if not (write.is_read or write.symbol is :cell(_) | :int(_) | :is_a(_, _)) { return false }
  }

  true
}

inline fn register_cell(register: u32) -> Cell? {
  Cell { area: :registers, offset: try u8.of(register) }
}

inline fn field_cell(field: u32) -> Cell? { Cell { area: :fields, offset: try u8.of(field) } }

// Every program's memory starts with these.
const lowest_constant = -2

const constants: List<Value> =
  List.filled_by(255, i => Value.int(lowest_constant + i)) + [Value.nil]

const nil_cell = Cell { area: :constants, offset: 255 }

inline fn constant_cell(n: Int) -> Cell? {
  if not (lowest_constant <= n < lowest_constant + 255) { return none }
  Cell { area: :constants, offset: u8(n - lowest_constant) }
}

// Adds a method's code in both forms. Each jump comes with the number of the line that it goes to,
// and is given the address of the fused instruction that starts there.
fn Machine.add_code(edit self, lines: [Line]) {
  (first_fused, first_plain) = (@fused.size, @code.size)
  var group = Group {}, addresses = List.filled(lines.size, u32(0)), at = 0
  while at < lines.size {
    fused = group.fuse(lines[at..])
    addresses[at] = u32(@fused.size)
    @fused.push(fused)
    @plain_starts.push(u32(first_plain + at))
    at += fused.steps
  }

  for edit fused in @fused[first_fused..] {
    match edit fused.action {
      :jump(to)
        | :branch(to, _, _)
        | :branch_less(to, _, _, _)
        | :branch_less_int(to, _, _, _)
        | :branch_equal(to, _, _, _)
        | :branch_is_a(to, _, _, _) => to = addresses[to]
      else => {}
    }
  }

  for line in lines {
    var instruction = line.instruction
    instruction.retarget(to => addresses[to])
    @code.push(instruction)
    @origins.push(line.origin)
  }
}
