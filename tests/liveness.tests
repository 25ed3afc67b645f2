// Runs random code that makes and passes around objects, and compares what's live with what the
// plain interpreter can reach.
import dispatch { Class, Limits, Method, Op, Outcome, Program, Selector, TypeId, Value }
import random
import ./events { events_of, record, seen }
import ./plain_interpreter { Census, Event, HeapHistory, outline, plain_run }
import ./twins { Twins }

const method_count = 6
const local_count = 5

// Writes one method, which can't fault or recurse.
type Writer {
  rng: random.Rng,
  // The selector at each position takes that many arguments.
  callees: [Selector],
  super_callees: [Selector],
  // All but the last understand every selector.
  classes: [TypeId],
  code: List<Op> = [],
  label_count: Int = 0,
}

fn Writer.local(edit self) -> u16 { u16(@rng.below(local_count)) }

fn Writer.expression(edit self, depth: Int) {
  match @rng.below(if depth == 0 { 8 } else { 18 }) {
    0..=2 => @code.push(:new(@classes[@rng.below(@classes.size)]))
    3 | 4 => @code.push(:load(@local()))
    5 => @code.push(:get_field(u32(@rng.below(2))))
    6 => @code.push([Op.nil, :receiver][@rng.below(2)])
    7 => @code.push(:int(@rng.below(1000)))
    8..=10 if not @callees.is_empty() => {
      @code.push([Op.receiver, :new(@classes[0]), :new(@classes[1])][@rng.below(3)])
      arity = @arguments(@callees.size, depth)
      @code.push(:call(@callees[arity]))
    }
    11 if not @super_callees.is_empty() => {
      arity = @arguments(@super_callees.size, depth)
      @code.push(:call_super(@super_callees[arity]))
    }
    12 | 13 => {
      @expression(depth - 1)
      @statement(depth - 1)
    }
    14 => {
      @expression(depth - 1)
      @code.push(:duplicate)
      @consume()
    }
    15 => {
      @expression(depth - 1)
      @code.push(:yield)
    }
    else => @condition(depth - 1)
  }
}

fn Writer.arguments(edit self, choices: Int, depth: Int) -> Int {
  arity = @rng.below(choices)
  for _ in 0..arity { @expression(@rng.below(depth)) }
  arity
}

fn Writer.condition(edit self, depth: Int) {
  @expression(depth)
  if @rng.chance(0.5) { return @code.push(:is_a(@classes[0])) }
  @expression(depth)
  @code.push(:equal)
}

fn Writer.consume(edit self) {
  match @rng.below(6) {
    0 | 1 => @code.push(:store(@local()))
    2 | 3 => @code.push(:set_field(u32(@rng.below(2))))
    4 => @code.push(:drop)
    else => @code.extend([:yield, :drop])
  }
}

fn Writer.statement(edit self, depth: Int) {
  @label_count += 1
  label = @label_count
  match if depth == 0 { 2 } else { @rng.below(8) } {
    0 => {
      @condition(depth - 1)
      @code.push(:jump_if(label))
      @statement(depth - 1)
      @code.push(:label(label))
    }
    1 => {
      count = u16(local_count + label)
      @code.extend([:int(2), :store(count), :label(label)])
      for _ in 0..2 { @statement(depth - 1) }
      @code.extend([:load(count), :int(1), :subtract, :duplicate, :store(count), :jump_if(label)])
    }
    else => {
      @expression(depth)
      @consume()
    }
  }
}

fn Writer.body(edit self) -> List<Op> {
  // With this many locals, the stack crosses the last register that can be fused.
  if @rng.chance(0.05) {
    @code.extend([:jump(0)] + List.filled_by(246, n => Op.load(u16(n + 1000))) + [Op.label(0)])
  }

  for _ in 0..1 + @rng.below(4) { @statement(@rng.below(4)) }
  @expression(@rng.below(3))
  @code.take() + [Op.return]
}

// `run` is the method of `class` that can call all the others.
type Workload { rng: random.Rng, twins: Twins, class: TypeId, run: Selector }

fn Workload.new(seed: Int) -> Workload {
  var twins = Twins {}, rng = random.new(seed)
  selectors = List.filled_by(method_count, arity => twins.selector("m", arity))
  classes = ["Base", "Derived", "Empty"].map(name => twins.machine.declare(name))
  for name in ["Base", "Derived"] {
    extends = if name == "Base" { none } else { classes[0] }
    methods = List.filled_by(method_count, arity => {
      var writer = Writer {
        rng: random.new(rng.below(1 << 40)),
        callees: selectors[..arity],
        super_callees: selectors[..if extends is none { 0 } else { arity + 1 }],
        classes,
      }

      Method { selector: selectors[arity], code: writer.body() }
    })

    _ = twins.define_class(name, Class { extends, field_count: 2, methods })
  }

  _ = twins.define_class("Empty", Class {})
  Workload { rng, twins, class: classes[1], run: selectors[method_count - 1] }
}

fn Workload.plain(self, max_heap: Int) -> (List<Event>, HeapHistory) {
  plain_run(@twins.model, @class, @run, max_heap)
}

fn Workload.collect(self, edit program: Program) -> Census {
  program.collect(@twins.machine)
  (program.report().objects, program.report().values)
}

// Starts the call that the plain interpreter makes.
fn Workload.start(self, max_heap: Int) -> Program {
  var program = Program.new(Limits { max_heap: u32(max_heap) })

  // The first collection moves everything that comes after this.
  program.release(program.new_object(@twins.machine, @class, [Value.nil; 4]))
  receiver = program.new_object(@twins.machine, @class, [Value.nil; 4])
  program.start(
    @twins.machine,
    receiver,
    @run,
    List.filled_by(method_count - 1, n => Value.int(n + 3)),
  )
  program.release(receiver)
  program
}

// Runs in slices of up to that many steps, and has to give the plain interpreter's events. If it's
// `collecting`, the live objects have to be the plain interpreter's at every pause too.
fn Workload.check(edit self, max_heap: Int, slice: Int, collecting: Bool) {
  (expected, history) = @plain(max_heap)
  var started = @start(max_heap), position = 0
  trace = record(edit started, expected.size, (edit program, event_count) => {
    outcome = program.run(@twins.machine, 1 + @rng.below(slice))
    if outcome is :returned(value) { program.release(value) }
    if outcome is :yielded(value) {
      (census, shown) = history.at_yields[event_count]
      expect outline(value, seen, found => program.fields(@twins.machine, found) else []) == shown
      program.release(value)
      if collecting { expect @collect(edit program) == census }
    }

    if outcome == :out_of_steps and collecting {
      // It has stopped before some Op, which can't be earlier than the last one.
      skipped = history.before_ops[position..].find((event_count, @collect(edit program)))
      position += skipped else panic("the plain interpreter never has that much live here")
    }

    outcome
  })

  expect events_of(trace) == expected
  if expected.last() is some(:returned(_) | :fault(_, _, _)) {
    expect @collect(edit started) == (0, 0)
  }
}

test "a collection at any pause keeps just the live objects, and changes nothing" (seed: u32) {
  for n in 0..5 {
    var workload = Workload.new(Int(seed) * 5 + n)
    for slice in [1, 4, 12, 1000] { workload.check(1_000_000, slice, collecting: true) }
  }
}

// Returns how many slices a run takes, up to its end or 200.
fn Workload.slices(self, max_heap: Int, slice: Int) -> Int {
  var program = Program.new(Limits { max_heap: u32(max_heap) })
  receiver = program.new_object(@twins.machine, @class, [Value.nil; 4])
  program.start(@twins.machine, receiver, @run, List.filled(method_count - 1, Value.nil))
  for count in 0..200 {
    match program.run(@twins.machine, slice) {
      :returned(_) => return count
      :yielded(value) => program.release(value)
      else => {}
    }
  }

  200
}

test "a collection takes no steps" (seed: u32) {
  workload = Workload.new(seed)
  roomy = [1, 7].map(slice => workload.slices(1_000_000, slice))

  // The lowest limit that the run fits in makes it collect the most.
  for max_heap in 5..10_000 {
    tight = [1, 7].map(slice => workload.slices(max_heap, slice)) catch _ { continue }
    expect tight == roomy
    return
  }

  expect false
}

test "a creation faults exactly when it doesn't fit beside the live objects" (seed: u32) {
  for n in 0..5 {
    var workload = Workload.new(Int(seed) * 5 + n)

    // The receiver takes 5 values.
    peak = max(workload.plain(1_000_000).1.peak, 6)
    for max_heap in [peak, peak - 1, workload.rng.between(5, peak)] {
      for slice in [3, 1000] { workload.check(max_heap, slice, collecting: false) }
    }
  }
}

// Runs a slice a step at a time, and stops once there has been a collection.
fn Workload.watched_slice(self, edit program: Program, steps: Int) -> Outcome {
  before = program.report().collections
  for _ in 0..steps {
    outcome = program.run(@twins.machine, 1)
    if outcome != :out_of_steps or program.report().collections > before { return outcome }
  }

  :out_of_steps
}

test "a slice can stop just after its first collection, and the run goes on as ever" (seed: u32) {
  var workload = Workload.new(seed)
  peak = max(workload.plain(1_000_000).1.peak, 6)
  for max_heap in [peak, peak - 1, peak + workload.rng.below(20)] {
    expected = workload.plain(max_heap).0
    var started = workload.start(max_heap)
    var watched = copy started
    trace = record(edit started, expected.size, (edit program, event_count) => {
      (steps, before) = (1 + workload.rng.below(200), program.report().collections)
      outcome = program.run(workload.twins.machine, steps, stop_after_collection: true)
      expect program.report().collections <= before + 1
      expect outcome == workload.watched_slice(edit watched, steps)
      expect program.report() == watched.report()
      if outcome is :yielded(value) {
        program.release(value)
        watched.release(value)
        watched.answer(:int(event_count + 1))
      }

      outcome
    })

    expect events_of(trace) == expected
  }
}
