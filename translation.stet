// Turns verified stack code into the register code that the interpreter runs.
//
// A call's registers are its receiver, its locals, and then one for each position on its stack. A
// callee's registers begin where the caller pushed the receiver, so arguments aren't copied, and
// the result is left in the same place.

part of dispatch

// The first operand is the register or the address that the instruction goes to.
type Instruction =
  | move(u32, u32)
  | set_nil(u32)
  | set_int(u32, Int)
  | get_field(u32, u32)
  | set_field(u32, u32)
  | add(u32, u32, u32)
  | subtract(u32, u32, u32)
  | multiply(u32, u32, u32)
  | divide(u32, u32, u32)
  | remainder(u32, u32, u32)
  | less(u32, u32, u32)
  | equal(u32, u32, u32)
  | jump(u32)
  | jump_if(u32, u32)
  | jump_unless(u32, u32)
  | new(u32, TypeId)
  | is_a(u32, u32, TypeId)
  // It holds the selector and not its color, so no code has to change when a color does.
  | call(u32, Selector)
  | call_method(u32, u32)
  | yield(u32)
  | return(u32)

type Translation {
  // Where the method will start in the machine's code.
  address: Int,
  instructions: List<Instruction> = [],
  // For each instruction, the position of the Op that it came from.
  origins: List<u32> = [],
  origin: u32 = 0,
  local_registers: Map<u16, u32> = Map(),
  label_addresses: Map<Int, u32> = Map(),
  // Each jump's position in `instructions`, and its label.
  jumps: List<(Int, Int)> = [],
  stack_start: Int,
  depth: Int = 0,
  max_depth: Int = 0,
}

// Adds the method to the machine, and returns its entry, which is also its position in `methods`.
fn Machine.add_method(
  edit self,
  owner: TypeId,
  method: Method,
  scope: Scope,
  depths: [Int?],
) -> u32 {
  var out = Translation { address: @code.size, stack_start: 1 + @arity(method.selector) }
  out.place_locals(method.code)
  for at, op in method.code {
    out.depth = depths[at] else continue
    out.origin = u32(at)
    @translate(edit out, op, scope)
  }

  out.link_jumps()
  frame_size = u32(out.stack_start + out.max_depth)
  @methods.push(MethodInfo {
    owner,
    selector: method.selector,
    address: u32(out.address),
    frame_size,
  })

  @code.extend(out.instructions)
  @origins.extend(out.origins)
  @method_table.add_entry(method.selector.index)
}

fn Machine.translate(self, edit out: Translation, op: Op, scope: Scope) {
  match op {
    :nil => out.produce(to => :set_nil(to))
    :int(n) => out.produce(to => :set_int(to, n))
    :receiver => out.push_copy(0)
    :load(local) => out.push_copy(out.local_registers[local])
    :store(local) => out.emit(:move(out.local_registers[local], out.pop()))
    :get_field(field) => out.produce(to => :get_field(to, field))
    :set_field(field) => out.emit(:set_field(field, out.pop()))
    :duplicate => out.push_copy(out.home(out.depth - 1))
    :drop => _ = out.pop()
    :add => out.combine((to, a, b) => :add(to, a, b))
    :subtract => out.combine((to, a, b) => :subtract(to, a, b))
    :multiply => out.combine((to, a, b) => :multiply(to, a, b))
    :divide => out.combine((to, a, b) => :divide(to, a, b))
    :remainder => out.combine((to, a, b) => :remainder(to, a, b))
    :less => out.combine((to, a, b) => :less(to, a, b))
    :equal => out.combine((to, a, b) => :equal(to, a, b))
    :label(label) => out.label_addresses[label] = u32(out.address + out.instructions.size)
    :jump(label) => out.emit_jump(:jump(0), label)
    :jump_if(label) => out.emit_jump(:jump_if(0, out.pop()), label)
    :jump_unless(label) => out.emit_jump(:jump_unless(0, out.pop()), label)
    :new(class) => out.produce(to => :new(to, class))
    :is_a(ancestor) => {
      value = out.pop()
      out.produce(to => :is_a(to, value, ancestor))
    }
    :call(selector) => {
      out.depth -= @arity(selector) + 1
      out.produce(to => :call(to, selector))
    }
    :call_super(selector) => {
      // The superclass never changes, so the method can be chosen now.
      method = @inherited_method(scope.parent, selector) else panic("verify found the method")
      out.insert_receiver(@arity(selector))
      out.depth -= @arity(selector) + 1
      out.produce(to => :call_method(to, method))
    }
    :yield => out.emit(:yield(out.home(out.depth - 1)))
    :return => out.emit(:return(out.pop()))
  }
}

// Gives a register to each local that's used, and clears those that aren't arguments.
fn Translation.place_locals(edit self, code: [Op]) {
  arity = @stack_start - 1
  for op in code {
    local = match op {
      :load(local) | :store(local) if not @local_registers.has(local) => local
      else => continue
    }

    if local < arity {
      @local_registers[local] = u32(local) + 1
    } else {
      @local_registers[local] = u32(@stack_start)
      @emit(:set_nil(u32(@stack_start)))
      @stack_start += 1
    }
  }
}

// Returns the register for a position on the stack.
fn Translation.home(self, position: Int) -> u32 { u32(@stack_start + position) }

fn Translation.pop(edit self) -> u32 {
  @depth -= 1
  @home(@depth)
}

fn Translation.push(edit self) -> u32 {
  @depth += 1
  @max_depth = max(@max_depth, @depth)
  @home(@depth - 1)
}

fn Translation.push_copy(edit self, from: u32) { @produce(to => :move(to, from)) }

// Emits an instruction that pushes a value.
fn Translation.produce(edit self, instruction: fn(u32) -> Instruction) {
  @emit(instruction(@push()))
}

// Emits an instruction that pops two values and pushes one.
fn Translation.combine(edit self, instruction: fn(u32, u32, u32) -> Instruction) {
  right = @pop()
  left = @pop()
  @produce(to => instruction(to, left, right))
}

// Puts this method's receiver under the arguments at the top of the stack.
fn Translation.insert_receiver(edit self, arity: Int) {
  top = @push()
  first = @home(@depth - 1 - arity)
  for from in reverse first..top { @emit(:move(from + 1, from)) }
  @emit(:move(first, 0))
}

fn Translation.emit(edit self, instruction: Instruction) {
  @instructions.push(instruction)
  @origins.push(@origin)
}

// The jump gets its address from `link_jumps`.
fn Translation.emit_jump(edit self, jump: Instruction, label: Int) {
  @jumps.push((@instructions.size, label))
  @emit(jump)
}

fn Translation.link_jumps(edit self) {
  for (at, label) in @jumps {
    match edit @instructions[at] {
      :jump(to) | :jump_if(to, _) | :jump_unless(to, _) => to = @label_addresses[label]
      else => panic("only jumps are listed")
    }
  }
}
