// Runs register code.

part of dispatch

// A call from the host that's in progress.
type Run {
  registers: List<Value>,
  callers: List<Frame> = [],
  current: Frame,
  // Where the host's answer goes, while the run is paused at a `yield`.
  answer_register: Int? = none,
}

// A method's next instruction, and its first register.
type Frame { address: u32, base: u32 }

inline fn Machine.dispatch(self, receiver: Value, selector: Selector) -> u32? {
  claim terminates
  claim never allocates

  :object(object) = receiver else return none
  @method_table.find(object.class.index, selector.index)
}

fn execute(
  machine: Machine,
  edit run: Run,
  edit heap: List<Value>,
  limits: Limits,
  steps: Steps,
) -> Outcome fails Fault {
  code = machine.code[..]
  var next = Int(run.current.address), base = Int(run.current.base)
  for _ in 0..steps {
    at = next
    next += 1
    edit registers = run.registers
    match code[at] {
      :move(to, from) => registers[base + to] = registers[base + from]
      :set_nil(to) => registers[base + to] = :nil
      :set_int(to, n) => registers[base + to] = :int(n)
      :get_field(to, field) => registers[base + to] = heap[field_address(registers[base], field)]
      :set_field(field, from) =>
        heap[field_address(registers[base], field)] = registers[base + from]
      :add(to, a, b) => {
        (x, y) =
          ints(registers[base + a], registers[base + b]) else fail machine.fault(at, :not_an_int)
        registers[base + to] = :int(x.checked_add(y) else fail machine.fault(at, :overflow))
      }
      :add_int(to, a, y) => {
        :int(x) = registers[base + a] else fail machine.fault(at, :not_an_int)
        registers[base + to] = :int(x.checked_add(y) else fail machine.fault(at, :overflow))
      }
      :subtract(to, a, b) => {
        (x, y) =
          ints(registers[base + a], registers[base + b]) else fail machine.fault(at, :not_an_int)
        registers[base + to] = :int(x.checked_sub(y) else fail machine.fault(at, :overflow))
      }
      :multiply(to, a, b) => {
        (x, y) =
          ints(registers[base + a], registers[base + b]) else fail machine.fault(at, :not_an_int)
        registers[base + to] = :int(x.checked_mul(y) else fail machine.fault(at, :overflow))
      }
      :divide(to, a, b) => {
        (x, y) =
          ints(registers[base + a], registers[base + b]) else fail machine.fault(at, :not_an_int)
        if y == 0 { fail machine.fault(at, :division_by_zero) }
        registers[base + to] = :int(x.checked_div(y) else fail machine.fault(at, :overflow))
      }
      :remainder(to, a, b) => {
        (x, y) =
          ints(registers[base + a], registers[base + b]) else fail machine.fault(at, :not_an_int)
        if y == 0 { fail machine.fault(at, :division_by_zero) }
        registers[base + to] = :int(if y == -1 { 0 } else { x % y })  // The lowest Int % -1 traps.
      }
      :less(to, a, b) => {
        (x, y) =
          ints(registers[base + a], registers[base + b]) else fail machine.fault(at, :not_an_int)
        registers[base + to] = :int(Int(x < y))
      }
      :equal(to, a, b) =>
        registers[base + to] = :int(Int(registers[base + a] == registers[base + b]))
      :jump(target) => next = target
      :branch(target, from, expected) => {
        :int(n) = registers[base + from] else fail machine.fault(at, :not_an_int)
        if (n != 0) == expected { next = target }
      }
      :branch_less(target, a, b, expected) => {
        (x, y) =
          ints(registers[base + a], registers[base + b]) else fail machine.fault(at, :not_an_int)
        if (x < y) == expected { next = target }
      }
      :branch_less_int(target, a, y, expected) => {
        :int(x) = registers[base + a] else fail machine.fault(at, :not_an_int)
        if (x < y) == expected { next = target }
      }
      :new(to, class) => {
        info = machine.types[class.index]
        if info.kind == :undefined {
          run.pause(at, base)
          return :needs_class(class)
        }

        if info.kind != :class { fail machine.fault(at, machine.cannot_create(class)) }
        object = allocate(edit heap, class, info.field_count, limits)
          else fail machine.fault(at, :heap_limit)
        registers[base + to] = :object(object)
      }
      :is_a(to, from, ancestor) => {
        passes =
          registers[base + from] is :object(object) and machine.is_subtype(object.class, ancestor)
        registers[base + to] = :int(Int(passes))
      }
      :call(first, selector) => {
        receiver = registers[base + first]
        entry = machine.dispatch(receiver, selector)
          else fail machine.fault(at, machine.not_understood(receiver, selector))
        method = machine.methods[entry]
        if not run.push_frame(next, base, first, method, limits) {
          fail machine.fault(at, :stack_limit)
        }

        (next, base) = (method.address, base + first)
      }
      :call_method(first, entry) => {
        method = machine.methods[entry]
        if not run.push_frame(next, base, first, method, limits) {
          fail machine.fault(at, :stack_limit)
        }

        (next, base) = (method.address, base + first)
      }
      :yield(register) => {
        value = replace(edit registers[base + register], :nil)
        run.answer_register = base + register
        run.pause(next, base)
        return :yielded(value)
      }
      :return(from) => {
        registers[base] = registers[base + from]
        caller = run.callers.pop() else return :returned(run.registers[0])
        (next, base) = (caller.address, caller.base)
      }
    }
  }

  run.pause(next, base)
  :out_of_steps
}

inline fn Run.pause(edit self, next: Int, base: Int) {
  @current = Frame { address: u32(next), base: u32(base) }
}

// Saves the caller's place and makes room for the callee. Returns false if the stack is too deep.
inline fn Run.push_frame(
  edit self,
  next: Int,
  base: Int,
  first: u32,
  callee: MethodInfo,
  limits: Limits,
) -> Bool {
  end = base + first + callee.frame_size
  if end > @registers.size {
    if end > limits.max_stack { return false }
    @registers.grow_to(end, :nil)
  }

  @callers.push(Frame { address: u32(next), base: u32(base) })
  true
}

inline fn ints(left: Value, right: Value) -> (Int, Int)? {
  if left is :int(x) and right is :int(y) { (x, y) } else { none }
}

inline fn field_address(receiver: Value, field: u32) -> Int {
  :object(object) = receiver else panic("only an object has methods")
  Int(object.address) + 1 + field
}
