// Runs register code.

part of dispatch

// A call from the host that's in progress.
type Run {
  // The first register of the method that the host called, and of the one that's running.
  floor: Size,
  base: Size,
  // Its registers have to stay below this, which is `max_stack` above the floor.
  ceiling: Size,
  // The first instruction that hasn't finished. A collection keeps what that one's roots lead to,
  // so the cursor stays on an instruction that's creating an object, or waiting for the host.
  cursor: Cursor,
  steps_left: Int = 0,
  may_pause: Bool,
  // Where the host's answer goes, while the run is paused at a `yield`.
  answer_register: Int? = none,
}

// Gets the run ready for another slice, which finishes any `yield` that it's paused at. That's
// never fused with its neighbors, so the next instruction is at the next address.
inline fn Run.resume(edit self, steps: Int) {
  if @answer_register is not none { @cursor.address += 1 }
  (@answer_register, @steps_left) = (none, steps)
}

inline fn Machine.dispatch(self, receiver: Word, selector: Selector) -> Callee? {
  claim result?.address
    == if receiver is :object(object) {
      @method_table.get(object.class.index, selector.index)
    } else {
      none
    }

  claim terminates
  claim never allocates

  :object(object) = receiver else return none
  @find_method(object.class, selector)
}

// Runs fused instructions where it can, and otherwise the register instructions that they stand
// for. The `host_values` stay live, even if the method overwrites those arguments.
fn Program.execute(
  edit self,
  machine: Machine,
  edit run: Run,
  host_values: [Value],
  stop_after_collection: Bool,
) -> Outcome fails Fault {
  claim if stop_after_collection { @collections <= old @collections + 1 }

  collections = @collections
  loop {
    invariant if stop_after_collection { @collections == collections }

    if run.can_run_fused(machine.code)
        and run_fused(machine, edit @memory, edit run) is some(result) {
      return :returned(@hand_out(result))
    }

    if run.steps_left == 0 { return :out_of_steps }
    if @take_step(machine, edit run, host_values) is some(outcome) { return outcome }
    if stop_after_collection and @collections != collections { return :out_of_steps }
  }
}

// Runs the register instruction at the cursor, and returns none unless the run has to stop.
inline fn Program.take_step(
  edit self,
  machine: Machine,
  edit run: Run,
  host_values: [Value],
) -> Outcome? fails Fault {
  step = machine.code.step_at(run.cursor)
  run.steps_left -= 1
  @perform(machine, edit run, step, host_values) catch problem {
    fail machine.fault(run.cursor.address, step.origin, problem)
  }
}

// Carries out the instruction, and moves the cursor on unless the run has to stop there.
inline fn Program.perform(
  edit self,
  machine: Machine,
  edit run: Run,
  step: Step,
  host_values: [Value],
) -> Outcome? fails Problem {
  var next = step.next
  base = run.base
  edit cells = @memory.cells
  match step.instruction {
    :move(to, from) => cells[base + to] = cells[base + from]
    :set_nil(to) => cells[base + to] = :nil
    :set_int(to, n) => cells[base + to] = :int(n)
    :get_field(to, field) => {
      value = @memory.cells[@memory.receiver_fields(base) + field]
      @memory.cells[base + to] = value
    }
    :set_field(field, from) => {
      to = @memory.receiver_fields(base) + field
      @memory.cells[to] = @memory.cells[base + from]
    }
    :calculate(to, operator, a, b) =>
      cells[base + to] = :int(calculate(operator, cells[base + a], cells[base + b]))
    :add_int(to, a, n) => cells[base + to] = :int(calculate(:add, cells[base + a], :int(n)))
    :jump(target) => next = Cursor { address: target }
    :branch(target, from, expected) => if (int_of(cells[base + from]) != 0) == expected {
      next = Cursor { address: target }
    }
    :branch_less(target, a, b, expected) => if (int_of(cells[base + a]) < int_of(cells[base + b]))
        == expected {
      next = Cursor { address: target }
    }
    :branch_less_int(target, a, n, expected) => if (int_of(cells[base + a]) < n) == expected {
      next = Cursor { address: target }
    }
    :new(to, class) => {
      info = machine.types[class.index]
      if info.kind == :undefined and run.may_pause { return :needs_class(class) }
      if info.kind != :class { fail machine.cannot_create(class) }
      object = @allocate(machine, class, info.field_count, run, host_values) else fail :heap_limit
      @memory.cells[base + to] = :object(object)
    }
    :is_a(to, from, ancestor) =>
      cells[base + to] = :int(Int(machine.is_instance(cells[base + from], ancestor)))
    :call(first, selector) => {
      receiver = cells[base + first]
      callee =
        machine.dispatch(receiver, selector) else fail machine.not_understood(receiver, selector)
      next = @push_frame(edit run, first, callee, return_to: next.address)
    }
    :call_method(first, address) => {
      (_, callee) = header_at(machine.code.fused, address)
      next = @push_frame(edit run, first, callee, return_to: next.address)
    }
    :yield(register) => {
      if not run.may_pause { fail :cannot_yield }
      run.answer_register = base + register
      word = replace(edit cells[base + register], :nil)
      return :yielded(@hand_out(word))
    }
    :return(from) => {
      if base == run.floor { return :returned(@hand_out(@memory.cells[base + from])) }

      cells[base] = cells[base + from]
      link = @memory.links[base]
      (next, run.base) = (Cursor { address: link.address }, base - link.distance)
    }
  }

  run.cursor = next
  none
}

// Moves on to the callee's registers, which begin at the caller's `first`, and returns its first
// instruction. A call is the last part of its fused instruction, so it returns to an address.
inline fn Program.push_frame(
  edit self,
  edit run: Run,
  first: u32,
  callee: Callee,
  return_to: u32,
) -> Cursor fails Problem {
  base = run.base + first
  if base + callee.frame_size > run.ceiling { fail :stack_limit }

  @memory.reserve_stack(base + callee.frame_size, run.ceiling)
  @memory.links[base] = Link { address: return_to, distance: first }
  run.base = base
  Cursor { address: callee.address + 1 }
}

inline fn Machine.is_instance(self, value: Word, ancestor: TypeId) -> Bool {
  claim result == (value is :object(object) and descends(@known, object.class, ancestor))

  value is :object(object) and @is_subtype(object.class, ancestor)
}

inline fn calculate(operator: Operator, left: Word, right: Word) -> Int fails Problem {
  if operator == :equal { return Int(left == right) }

  (x, y) = (int_of(left), int_of(right))
  arithmetic(operator, x, y) else fail if y == 0 { :division_by_zero } else { :overflow }
}

// Returns none if the result doesn't fit, or the divisor is 0.
inline fn arithmetic(operator: Operator, x: Int, y: Int) -> Int? {
  claim result == step_value(operator, x, y)

  match operator {
    :add => x.checked_add(y)
    :subtract => x.checked_sub(y)
    :multiply => x.checked_mul(y)
    :divide => x.checked_div(y)
    :remainder if y == 0 => none
    :remainder => if y == -1 { 0 } else { x % y }  // The lowest Int % -1 traps.
    :less => Int(x < y)
    :equal => Int(x == y)
  }
}

inline fn int_of(value: Word) -> Int fails Problem {
  :int(n) = value else fail :not_an_int
  n
}
