// Runs register code.

part of dispatch

// A call from the host that's in progress.
type Run {
  // The first register of the method that the host called, and of the one that's running.
  floor: Size,
  base: Size,
  // Its registers have to stay below this, which is `max_stack` above the floor.
  ceiling: Size,
  // The next fused instruction, and the next of its register instructions if some have been run.
  address: u32,
  partway: Int? = none,
  steps_left: Int = 0,
  may_pause: Bool,
  // Where the host's answer goes, while the run is paused at a `yield`.
  answer_register: Int? = none,
  // The roots of the instruction that the run has stopped in, or none if it's between two.
  roots: Roots? = none,
}

inline fn Machine.dispatch(self, receiver: Word, selector: Selector) -> Callee? {
  claim result?.address
    == if receiver is :object(object) {
      @method_table.get(object.class.index, selector.index)
    } else {
      none
    }

  claim terminates
  claim never allocates

  :object(object) = receiver else return none
  @find_method(object.class, selector)
}

// Runs fused instructions where it can, and otherwise the register instructions that they stand
// for. The values that were `passed` stay live, even if the method overwrites its arguments.
fn Program.execute(
  edit self,
  machine: Machine,
  edit run: Run,
  passed: [Value],
  stop_after_collection: Bool,
) -> Outcome fails Fault {
  claim if stop_after_collection { @collections <= old @collections + 1 }

  collections = @collections
  loop {
    invariant if stop_after_collection { @collections == collections }

    next = machine.code.fused[run.address]
    if run.partway is none and next.steps <= run.steps_left and next.action is not :plain {
      result = run_fused(machine, edit @memory, edit run)
      if result is some(word) { return :returned(@hand_out(word)) }
    }

    if run.steps_left == 0 { break }

    address = run.address
    at = run.partway else machine.code.packed_starts.at(address)
    var unpacker = Unpacker { bytes: machine.code.packed, at }
    (instruction, origin, roots) = unpacker.next()
    is_last = unpacker.at == machine.code.packed_end(address)
    (run.address, run.partway) = if is_last { (address + 1, none) } else { (address, unpacker.at) }
    run.steps_left -= 1
    run.roots = roots

    outcome = @perform(machine, edit run, instruction, passed) catch problem {
      fail machine.fault(address, origin, problem)
    }

    if outcome is some(:needs_class(_)) { (run.address, run.partway) = (address, at) }
    if outcome is some(reason) { return reason }
    if stop_after_collection and @collections != collections { break }
  }

  run.roots = none
  :out_of_steps
}

// Carries out one instruction, and returns none unless the run has to stop.
inline fn Program.perform(
  edit self,
  machine: Machine,
  edit run: Run,
  instruction: Instruction,
  passed: [Value],
) -> Outcome? fails Problem {
  base = run.base
  edit cells = @memory.cells
  match instruction {
    :move(to, from) => cells[base + to] = cells[base + from]
    :set_nil(to) => cells[base + to] = :nil
    :set_int(to, n) => cells[base + to] = :int(n)
    :get_field(to, field) => {
      value = @memory.cells[@memory.receiver_fields(base) + field]
      @memory.cells[base + to] = value
    }
    :set_field(field, from) => {
      to = @memory.receiver_fields(base) + field
      @memory.cells[to] = @memory.cells[base + from]
    }
    :calculate(to, operator, a, b) =>
      cells[base + to] = :int(calculate(operator, cells[base + a], cells[base + b]))
    :add_int(to, a, n) => cells[base + to] = :int(calculate(:add, cells[base + a], :int(n)))
    :jump(target) => run.address = target
    :branch(target, from, expected) => if (int_of(cells[base + from]) != 0) == expected {
      run.address = target
    }
    :branch_less(target, a, b, expected) => if (int_of(cells[base + a]) < int_of(cells[base + b]))
        == expected {
      run.address = target
    }
    :branch_less_int(target, a, n, expected) => if (int_of(cells[base + a]) < n) == expected {
      run.address = target
    }
    :new(to, class) => {
      info = machine.types[class.index]
      if info.kind == :undefined and run.may_pause { return :needs_class(class) }
      if info.kind != :class { fail machine.cannot_create(class) }
      object = @allocate(machine, class, info.field_count, run, passed) else fail :heap_limit
      @memory.cells[base + to] = :object(object)
    }
    :is_a(to, from, ancestor) =>
      cells[base + to] = :int(Int(machine.is_instance(cells[base + from], ancestor)))
    :call(first, selector) => {
      receiver = cells[base + first]
      callee =
        machine.dispatch(receiver, selector) else fail machine.not_understood(receiver, selector)
      @push_frame(edit run, first, callee)
    }
    :call_method(first, address) =>
      @push_frame(edit run, first, header_at(machine.code.fused, address).1)
    :yield(register) => {
      if not run.may_pause { fail :cannot_yield }
      run.answer_register = base + register
      word = replace(edit cells[base + register], :nil)
      return :yielded(@hand_out(word))
    }
    :return(from) => {
      if base == run.floor { return :returned(@hand_out(@memory.cells[base + from])) }

      cells[base] = cells[base + from]
      link = @memory.links[base]
      (run.address, run.base) = (link.address, base - link.distance)
    }
  }

  none
}

// Saves the caller's place, and enters the callee, whose registers begin at the caller's `first`.
inline fn Program.push_frame(edit self, edit run: Run, first: u32, callee: Callee) fails Problem {
  base = run.base + first
  if base + callee.frame_size > run.ceiling { fail :stack_limit }

  @memory.reserve_stack(base + callee.frame_size, run.ceiling)
  @memory.links[base] = Link { address: run.address, distance: first }
  (run.address, run.base) = (callee.address + 1, base)
}

inline fn Machine.is_instance(self, value: Word, ancestor: TypeId) -> Bool {
  claim result == (value is :object(object) and descends(@known, object.class, ancestor))

  value is :object(object) and @is_subtype(object.class, ancestor)
}

inline fn calculate(operator: Operator, left: Word, right: Word) -> Int fails Problem {
  if operator == :equal { return Int(left == right) }

  (x, y) = (int_of(left), int_of(right))
  arithmetic(operator, x, y) else fail if y == 0 { :division_by_zero } else { :overflow }
}

// Returns none if the result doesn't fit, or the divisor is 0.
inline fn arithmetic(operator: Operator, x: Int, y: Int) -> Int? {
  claim result == step_value(operator, x, y)

  match operator {
    :add => x.checked_add(y)
    :subtract => x.checked_sub(y)
    :multiply => x.checked_mul(y)
    :divide => x.checked_div(y)
    :remainder if y == 0 => none
    :remainder => if y == -1 { 0 } else { x % y }  // The lowest Int % -1 traps.
    :less => Int(x < y)
    :equal => Int(x == y)
  }
}

inline fn int_of(value: Word) -> Int fails Problem {
  :int(n) = value else fail :not_an_int
  n
}
