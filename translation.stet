// Turns verified stack code into the register code that the interpreter runs.
//
// A call's registers are its receiver, its locals, and then one for each position on its stack. A
// callee's registers begin where the caller pushed the receiver, so arguments aren't copied, and
// the result is left in the same place.
//
// Pushing a local or a number emits nothing. It stays pending, and the instruction that pops it
// reads it from where it is.

part of dispatch

// The first operand is the register or the address that the instruction goes to.
type Instruction =
  | move(u32, u32)
  | set_nil(u32)
  | set_int(u32, Int)
  | get_field(u32, u32)
  | set_field(u32, u32)
  | calculate(u32, Operator, u32, u32)
  | add_int(u32, u32, i32)
  | jump(u32)
  // These jump if their test has the result that comes last.
  | branch(u32, u32, Bool)
  | branch_less(u32, u32, u32, Bool)
  | branch_less_int(u32, u32, i32, Bool)
  | new(u32, TypeId)
  | is_a(u32, u32, TypeId)
  // It holds the selector and not its color, so no code has to change when a color does.
  | call(u32, Selector)
  | call_method(u32, u32)
  | yield(u32)
  | return(u32)

type Operator = add | subtract | multiply | divide | remainder | less | equal
type Operand = register(u32) | int(Int)

// An instruction, with what it takes to fuse it with its neighbors.
type Line {
  instruction: Instruction,
  // The position of the Op that it came from.
  origin: u32,
  // The registers whose values are live just before it.
  roots: Roots,
  // No register from this one up is read afterward, until it's been set again.
  live: u32 = u32.max_value(),
  is_target: Bool = false,
  // It clears a local that's always set before it's read, and before it's among the roots.
  is_needless: Bool = false,
}

// One of these serves for all the methods of a type, so that its lists are only allocated once.
type Translation {
  lines: List<Line> = [],
  origin: u32 = 0,
  // The locals that are used, and each one's register. It's 0 for any other.
  locals: List<u16> = [],
  local_registers: List<u32> = [],
  label_lines: Map<Int, u32> = Map(),
  // Each jump's position in `lines`, and its label.
  jumps: List<(Int, Int)> = [],
  stack_start: Int = 0,
  depth: Int = 0,
  max_depth: Int = 0,
  // The top of the stack. Each value below these is in its own register.
  pending: List<Operand> = [],
  // The next Op, and whether its work has been merged into this one's instruction.
  upcoming: Op? = none,
  has_merged: Bool = false,
  root_sets: RootSets = RootSets {},
  // The roots of the next instruction, and those of them that aren't on the stack. The locals from
  // `locals_end` up can't have been set yet, so they may not have been cleared.
  roots: Roots = no_roots,
  local_roots: Roots = no_roots,
  locals_end: u32 = 0,
}

// Adds the method to the machine, and returns its address.
fn Machine.add_method(
  edit self,
  owner: TypeId,
  method: Method,
  verified: Verified,
  edit out: Translation,
) -> u32 {
  claim @code.has_methods_of(old @code)
  claim @code.header(result) == Header { owner, selector: method.selector }

  @translate_method(edit out, method, verified)
  address = @code.add_header(owner, method.selector, u32(out.stack_start + out.max_depth))
  @code.add_code(
    out.lines,
    out.root_sets,
    out.has_loop() or method.code.has(:call(method.selector)),
  )
  address
}

fn Machine.translate_method(self, edit out: Translation, method: Method, verified: Verified) {
  out.restart(@arity(method.selector))
  loop_start = first_loop(method.code, verified.labels)
  out.place_locals(method.code, verified.labels, loop_start)
  for at, op in method.code {
    if replace(edit out.has_merged, false) { continue }
    out.depth = verified.depths[at] else continue
    out.upcoming = method.code.get(at + 1)
    out.origin = u32(at)

    // Inside a loop, any local may have been set by code that comes later.
    if at >= loop_start { out.reach_locals(out.home(0)) }
    out.update_roots()
    line_count = out.lines.size
    @translate(edit out, op, verified.callees)
    if out.lines.size > line_count {
      out.lines[out.lines.size - 1].live = if op is :return { 0 } else { out.home(out.depth) }
    }
  }

  out.link_jumps()
}

inline fn Machine.translate(self, edit out: Translation, op: Op, callees: Callees) {
  match op {
    :nil => out.produce(to => :set_nil(to))
    :int(n) => out.push(:int(n))
    :receiver => out.push(:register(0))
    :load(local) => out.push(:register(out.local_registers[local]))
    :store(local) => {
      value = out.pop()
      out.assign(out.prepare_store(local), value)
    }
    :get_field(field) => out.produce(to => :get_field(to, field))
    :set_field(field) => out.emit(:set_field(field, out.pop_register()))
    :duplicate => {
      value = out.pop()
      for _ in 0..2 { out.push(value) }
    }
    :drop => _ = out.pop()
    :add | :subtract if out.small_int() is some(n) => {
      _ = out.pop()
      left = out.pop_register()
      out.produce(to => :add_int(to, left, if op is :add { n } else { -n }))
    }
    :add => out.combine(:add)
    :subtract => out.combine(:subtract)
    :multiply => out.combine(:multiply)
    :divide => out.combine(:divide)
    :remainder => out.combine(:remainder)
    :less => match out.upcoming {
      some(:jump_if(label)) => out.branch_on_less(label, true)
      some(:jump_unless(label)) => out.branch_on_less(label, false)
      else => out.combine(:less)
    }
    :equal => out.combine(:equal)
    :label(label) => {
      out.settle()
      out.label_lines[label] = u32(out.lines.size)
    }
    :jump(label) => out.emit_jump(:jump(0), label)
    :jump_if(label) => out.emit_jump(:branch(0, out.pop_register(), true), label)
    :jump_unless(label) => out.emit_jump(:branch(0, out.pop_register(), false), label)
    :new(class) => out.produce(to => :new(to, class))
    :is_a(ancestor) => {
      value = out.pop_register()
      out.produce(to => :is_a(to, value, ancestor))
    }
    :call(selector) => out.hand_over(@arity(selector) + 1, first => :call(first, selector))
    :call_super(selector) | :call_default(_, selector) =>
      out.call_method(callees[op], @arity(selector))
    :yield => out.hand_over(1, register => :yield(register))
    :return => {
      out.emit(:return(out.pop_register()))
      out.pending.clear()
    }
  }
}

fn Translation.restart(edit self, arity: Int) {
  for local in @locals { @local_registers[local] = 0 }
  @locals.clear()
  @lines.clear()
  @label_lines.clear()
  @jumps.clear()
  @pending.clear()
  (@stack_start, @origin, @max_depth, @has_merged) = (1 + arity, 0, 0, false)
  @root_sets.spans.clear()
  @locals_end = 0
  @reach_locals(@home(0))
  @roots = @local_roots
}

// Returns the first position that a jump goes back to, or the code's size if none does.
fn first_loop(code: [Op], labels: Map<Int, Int>) -> Int {
  var first = code.size
  for at, op in code {
    if op is :jump(label) | :jump_if(label) | :jump_unless(label)
        and labels.get(label) is some(target)
        and target < at {
      first = min(first, target)
    }
  }

  first
}

// Gives a register to each local that's used, and clears those that aren't arguments.
fn Translation.place_locals(edit self, code: [Op], labels: Map<Int, Int>, loop_start: Int) {
  arity = @stack_start - 1
  var farthest_target = 0
  for at, op in code {
    if op is :jump(label) | :jump_if(label) | :jump_unless(label)
        and labels.get(label) is some(target) {
      farthest_target = max(farthest_target, target)
    }

    local = match op {
      :load(local) | :store(local) => local
      else => continue
    }

    @local_registers.grow_to(Int(local) + 1, 0)
    if @local_registers[local] != 0 { continue }

    @locals.push(local)
    if local < arity {
      @local_registers[local] = u32(local) + 1
    } else {
      @local_registers[local] = u32(@stack_start)
      @emit(:set_nil(u32(@stack_start)))
      @lines[@lines.size - 1].is_needless = op is :store(_) and farthest_target < at < loop_start
      @stack_start += 1
    }
  }
}

// Returns the register for a position on the stack.
fn Translation.home(self, position: Int) -> u32 { u32(@stack_start + position) }

fn Translation.push(edit self, operand: Operand) {
  @pending.push(operand)
  @depth += 1
  @max_depth = max(@max_depth, @depth)
}

// Pushes what the last instruction left in the stack's next register, in place of its operands.
fn Translation.push_result(edit self) {
  register = @home(@depth)
  @roots = @root_sets.below(@roots, register)
  @add_root(register)
  @push(:register(register))
}

fn Translation.pop(edit self) -> Operand {
  @depth -= 1
  @pending.pop() else :register(@home(@depth))
}

// Pops a value, and returns a register that holds it.
fn Translation.pop_register(edit self) -> u32 {
  operand = @pop()
  if operand is :register(register) { return register }
  @assign(@home(@depth), operand)
  @home(@depth)
}

fn Translation.assign(edit self, to: u32, operand: Operand) {
  match operand {
    :register(from) if from == to => return
    :register(from) => @emit(:move(to, from))
    :int(n) => @emit(:set_int(to, n))
  }

  @add_root(to)
}

fn Translation.add_root(edit self, register: u32) {
  @roots = @root_sets.adding(@roots, register, register + 1)
}

// Finds the roots for the start of an Op. What it pops stays among them until it's done.
fn Translation.update_roots(edit self) {
  @roots = if @pending.is_empty() {
    @root_sets.adding(@local_roots, @home(0), @home(@depth))
  } else {
    @root_sets.below(@roots, @home(@depth))
  }
}

// Makes roots of the locals below that register, from the next Op that has nothing pending.
fn Translation.reach_locals(edit self, end: u32) {
  if end <= @locals_end { return }
  @locals_end = end
  @local_roots = @root_sets.adding(no_roots, 0, end)
}

// Returns the register of a local that's about to be set.
fn Translation.prepare_store(edit self, local: u16) -> u32 {
  @settle()
  register = @local_registers[local]
  @reach_locals(register + 1)
  register
}

// Puts each pending value in its own register. That's needed where paths part or meet, and before a
// local is changed.
fn Translation.settle(edit self) {
  first = @depth - @pending.size
  for i in 0..@pending.size { @assign(@home(first + i), @pending[i]) }
  @pending.clear()
}

// Returns the top of the stack, if it's a pending number that still fits in an i32 when negated.
fn Translation.small_int(self) -> i32? {
  :int(n) = (try @pending.last()) else return none
  if -(1 << 31) < n < 1 << 31 { i32(n) } else { none }
}

// Emits one instruction for a `less` and the jump that follows it.
fn Translation.branch_on_less(edit self, label: Int, expected: Bool) {
  @has_merged = true
  if @small_int() is some(n) {
    _ = @pop()
    @emit_jump(:branch_less_int(0, @pop_register(), n, expected), label)
  } else {
    right = @pop_register()
    @emit_jump(:branch_less(0, @pop_register(), right, expected), label)
  }
}

// Emits an instruction that pushes a value, or writes it straight to the local that it's bound for.
fn Translation.produce(edit self, instruction: fn(u32) -> Instruction) {
  if @upcoming is some(:store(local)) {
    @has_merged = true
    @emit(instruction(@prepare_store(local)))
    return
  }

  to = @home(@depth)
  @emit(instruction(to))
  @push_result()
}

// Emits an instruction that pops two values and pushes one.
fn Translation.combine(edit self, operator: Operator) {
  right = @pop_register()
  left = @pop_register()
  @produce(to => :calculate(to, operator, left, right))
}

// Pops values into their own registers, for an instruction that replaces them with one.
fn Translation.hand_over(edit self, count: Int, instruction: fn(u32) -> Instruction) {
  for _ in 0..count {
    operand = @pop()
    @assign(@home(@depth), operand)
  }

  first = @home(@depth)
  @emit(instruction(first))
  @push_result()
}

// Pops the arguments, and runs the method at that address on this method's receiver.
fn Translation.call_method(edit self, method: u32, arity: Int) {
  @insert_receiver(arity)
  @hand_over(arity + 1, first => :call_method(first, method))
}

// Puts this method's receiver under the arguments at the top of the stack. Each argument is then
// pending in the register below its own, so `hand_over` has to move the last one first.
fn Translation.insert_receiver(edit self, arity: Int) {
  arguments = List.filled_by(arity, _ => @pop())
  @push(:register(0))
  for argument in reverse arguments { @push(argument) }
}

fn Translation.emit(edit self, instruction: Instruction) {
  @lines.push(Line { instruction, origin: @origin, roots: @roots })
}

// The jump gets its address from `link_jumps`.
fn Translation.emit_jump(edit self, jump: Instruction, label: Int) {
  @settle()
  @jumps.push((@lines.size, label))
  @emit(jump)
}

fn Translation.has_loop(self) -> Bool { @jumps.any(((at, label)) => @label_lines[label] <= at) }

fn Translation.link_jumps(edit self) {
  for (at, label) in @jumps {
    target = @label_lines[label]
    @lines[at].instruction.retarget(_ => target)
    @lines[target].is_target = true
  }
}

// Changes where the instruction jumps to, if it's a jump.
inline fn Instruction.retarget(edit self, new_target: fn(u32) -> u32) {
  match edit self {
    :jump(to) | :branch(to, _, _) | :branch_less(to, _, _, _) | :branch_less_int(to, _, _, _) =>
      to = new_target(to)
    else => {}
  }
}
