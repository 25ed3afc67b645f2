// The host's side of running code: calling a method, or running one a slice at a time.

part of dispatch

// Why `run` returned. After any but `returned`, the host can define more types and run again.
pub type Outcome =
  | returned(Value)
  // The program passed this to `yield`. The host can `answer` it.
  | yielded(Value)
  // The program wants an object of a class that's only declared. The next run will try again.
  | needs_class(TypeId)
  | out_of_steps

pub type Steps = Int where it >= 0

// Calls a method and runs it to its end, however long that takes. It's a fault if the method yields
// or needs a class. This doesn't disturb a run that's paused. The host gets a hold on the result.
pub fn Program.call(
  edit self,
  machine: Machine,
  receiver: Value,
  selector: Selector,
  arguments: [Value] = [],
) -> Value fails Fault {
  // Its registers go above any that the paused run is using.
  floor = if @paused is some(paused) {
    paused.base + machine.code.method_around(paused.cursor.address).1.frame_size
  } else {
    constants.size
  }

  var run = @enter(machine, receiver, selector, arguments, floor, may_pause: false)

  // It can't pause, so it stops early only if it has used 2^63 steps, and then it's given more.
  loop {
    run.resume(Int.max_value())
    if @execute(machine, edit run, host_values: arguments, stop_after_collection: false)
        is :returned(value) {
      return value
    }
  }
}

// Sets up a call for `run` to carry out, in place of any that's unfinished.
pub fn Program.start(
  edit self,
  machine: Machine,
  receiver: Value,
  selector: Selector,
  arguments: [Value] = [],
) fails Fault {
  @paused = @enter(machine, receiver, selector, arguments, floor: constants.size, may_pause: true)
}

// Continues the call that was started, for at most that many steps. A step is about one Op. A
// result or a fault ends the call. The host gets a hold on what's returned or yielded.
//
// Collections take no steps, so steps alone don't bound a slice's time. With
// `stop_after_collection`, it's out of steps right after the first creation that needs one.
pub fn Program.run(
  edit self,
  machine: Machine,
  steps: Steps = Int.max_value(),
  stop_after_collection: Bool = false,
) -> Outcome fails Fault {
  claim if stop_after_collection { @collections <= old @collections + 1 }

  var run = @paused.take() else fail Fault { problem: :not_started }
  run.resume(steps)
  outcome = @execute(machine, edit run, host_values: [], stop_after_collection)
  if outcome is not :returned(_) { @paused = run }
  outcome
}

// Sets what the program's `yield` will push, which is otherwise nil.
pub fn Program.answer(edit self, value: Value) fails Fault {
  word = @accept(value)
  run = @paused else fail Fault { problem: :not_yielded }
  register = run.answer_register else fail Fault { problem: :not_yielded }
  @memory.cells[register] = word
}

inline fn Program.enter(
  edit self,
  machine: Machine,
  receiver: Value,
  selector: Selector,
  arguments: [Value],
  floor: Size,
  may_pause: Bool,
) -> Run fails Fault {
  word = @accept(receiver)
  @check_values(arguments, machine.arity(selector))
  method = machine.dispatch(word, selector)
    else fail Fault { problem: machine.not_understood(word, selector) }
  ceiling = floor + @limits.max_stack
  if floor + method.frame_size > ceiling { fail Fault { problem: :stack_limit } }

  @memory.reserve_stack(floor + method.frame_size, ceiling)
  @memory.cells[floor] = word
  @memory.write(floor + 1, arguments)
  Run { floor, base: floor, ceiling, cursor: Cursor { address: method.address + 1 }, may_pause }
}
