// Runs a call on the real machine, and records it in the plain interpreter's terms.
import dispatch { Fault, Limits, Outcome, Program, Selector, TypeId, Value }
import ./plain_interpreter { Event, Seen }
import ./twins { Twins }

// A run that takes this many slices to reach its next event is taken to be stuck.
const max_slices = 100_000

// Each event, with the number of slices that it took to get there from the one before.
pub type Trace = List<(Event, Int)>

pub fn events_of(trace: Trace) -> List<Event> { trace.map(((event, _)) => event) }

// Starts the call that the plain interpreter makes, on a new object that the host holds.
pub fn start(
  twins: Twins,
  class: TypeId,
  selector: Selector,
  limits: Limits = Limits {},
) -> Program {
  var program = Program.new(limits)
  fields = List.filled(twins.model.field_count(class), Value.nil)
  arguments = List.filled_by(twins.model.arity(selector), n => Value.int(n + 3))
  receiver = program.new_object(twins.machine, class, fields)
  program.start(twins.machine, receiver, selector, arguments)
  program
}

// Runs slices until the call ends or has had `max_events`, and answers each yield as the plain
// interpreter does. `run_slice` is told how many events there have been so far.
pub fn record(
  edit program: Program,
  max_events: Int,
  run_slice: fn(edit Program, Int) -> Outcome fails Fault,
) -> Trace {
  var trace = Trace(), slices = 0
  while trace.size < max_events {
    slices += 1
    expect slices < max_slices
    outcome = run_slice(edit program, trace.size) catch fault {
      return trace + [(event_of(fault), slices)]
    }

    match outcome {
      :returned(value) => return trace + [(Event.returned(seen(value)), slices)]
      :yielded(value) => {
        trace.push((:yielded(seen(value)), replace(edit slices, 0)))
        program.answer(:int(trace.size))
      }
      :needs_class(_) => panic("every class is defined")
      :out_of_steps => {}
    }
  }

  trace
}

// Records a new call, in slices that all have that many steps.
pub fn record_in_slices(
  twins: Twins,
  class: TypeId,
  selector: Selector,
  steps: Int,
  max_events: Int = Int.max_value(),
) -> Trace {
  var started = start(twins, class, selector)
  record(edit started, max_events, (edit program, _) => program.run(twins.machine, steps))
}

// Returns what a trace of single steps would have been, in slices of that many.
pub fn resliced(trace: Trace, steps: Int) -> Trace {
  trace.map(((event, count)) => (event, count.ceil_div(steps)))
}

fn event_of(fault: Fault) -> Event {
  place = fault.place else panic("the fault is in a method")
  name = match fault.problem {
    :not_understood(_) => "not_understood"
    :not_an_int => "not_an_int"
    :overflow => "overflow"
    :division_by_zero => "division_by_zero"
    :abstract_type(_) => "abstract_type"
    :heap_limit => "heap_limit"
    else => "{fault}"
  }

  :fault(name, place.owner, place.at)
}

pub fn seen(value: Value) -> Seen {
  match value {
    :nil => :nil
    :int(n) => :int(n)
    :object(object) => :object(object.class)
  }
}
