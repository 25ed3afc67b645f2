// Times a host that loads a large application while it runs it, and then makes calls of its own.
// The answers go to standard output, so that two builds can be compared, and the times to the log.
import dispatch { Class, Machine, Method, Op, Program, Selector, TypeId, Value }
import random
import ./application { Application }
import ./bodies
import ./timing { time }

const batches = 100
const slice_steps = 100_000
const objects_per_class = 4

// A full run visits this many objects between batches, and the host makes this many of each
// request.
const full_visits = 30_000
const full_requests = 5_000_000

// The host goes through a list of this many requests again and again.
const distinct_requests = 250_000

type Host {
  machine: Machine,
  application: Application,
  program: Program = Program.new(),
  objects: List<Value> = [],
  rng: random.Rng = random.new(2),
}

fn main() -> u8 {
  numbers = Env.args().map(argument => argument.to_int() else 0)
  (class_count, percent) = (numbers.get(0) else 20_000, numbers.get(1) else 100)
  if class_count < 2 * batches or percent < 1 {
    Log.line("usage: load [CLASSES [PERCENT]], for at least 200 classes and a share of a full run")
    return 2
  }

  var machine = Machine.new()
  application = Application.new(edit machine, 1)
  var host = Host { machine, application }
  host.application.grow(edit host.machine, class_count / 2)
  host.run_and_load(class_count / 2 / batches, full_visits * percent / 100)
  host.make_requests(full_requests * percent / 100)
  space = host.machine.space()
  Log.line("the tables: {space.methods.bytes} and {space.ancestry.bytes} bytes")
  0
}

// The program yields after each stretch of its walk, and is answered with objects of the classes
// that arrived meanwhile. So its result doesn't depend on where the slices end.
fn Host.run_and_load(edit self, batch_size: Int, visits: Int) {
  walk = @machine.selector("walk", 1)
  code = @walk_code(visits)
  class = @machine.define_class("Walker", Class { methods: [Method { selector: walk, code }] })
  walker = @program.new_object(@machine, class)
  first = @add_objects(0)
  @program.start(@machine, walker, walk, [first])

  var running = 0s, reporting = 0s, slices = 0, filled_slots = 0
  for _ in 0..batches {
    first_new = @application.classes.size
    loop {
      start = Clock.monotonic()
      outcome = @program.run(@machine, slice_steps)
      running += Clock.monotonic() - start
      slices += 1
      if @application.classes.size == first_new {
        @application.grow(edit @machine, batch_size)
        reporting += time(() => { filled_slots += @machine.space().methods.filled_slots })
      }

      if outcome is not :out_of_steps { break }
    }

    @program.answer(@add_objects(first_new))
  }

  :yielded(total) = @program.run(@machine) else panic("the walk never ends")
  Console.print("the walk gave {total} in {slices} slices, and the reports {filled_slots}")
  Log.line("definitions: {@application.defining_time.ms()} ms")
  Log.line("space reports: {reporting.ms()} ms")
  Log.line("the program: {running.ms()} ms")
}

// Creates objects of a quarter of the classes from that position on, and links each into the ring
// at a random place. Returns the last.
fn Host.add_objects(edit self, first_class: Int) -> Value {
  var classes = List<Int>()
  for position in first_class..@application.classes.size by 4 {
    classes.grow_by(objects_per_class, position)
  }

  @rng.shuffle(edit classes)
  for position in classes {
    class = @application.classes[position]
    fields = List.filled_by(class.field_count, field => {
      if field < bodies.first_int_field { Value.nil } else { :int(@rng.below(10_000)) }
    })

    object = @program.new_object(@machine, class.id, fields)
    @objects.push(object)
    @link(object, object)
    before = @some_object()
    @link(object, @program.call(@machine, before, @application.next))
    @link(before, object)
  }

  @objects[@objects.size - 1]
}

fn Host.link(edit self, object: Value, next: Value) {
  peer = @some_object()
  _ = @program.call(@machine, object, @application.link, [next, peer])
}

fn Host.some_object(edit self) -> Value { @objects[@rng.below(@objects.size)] }

// Calls each of the higher common names on each object, and tests its type twice.
fn Host.walk_code(edit self, visits: Int) -> List<Op> {
  (node, total, left) = (u16(0), u16(1), u16(2))
  (stretch, visit) = (-1, -2)
  var code: List<Op> = [:int(0), :store(total), :label(stretch), :int(visits), :store(left)]
  code.push(:label(visit))
  for name in @application.common.filter(name => name.level >= 2) {
    code.extend([:load(total), :load(node)])
    code.extend([Op.load(total), :load(left), :int(7)][..name.arity])
    code.extend([:call(name.selector), :add, :int(1_000_003), :remainder, :store(total)])
  }

  for skip in 0..2 {
    probe = @application.probe()
    code.extend([:load(node), :is_a(probe.id), :jump_unless(skip), :load(node)])
    code.grow_by(probe.name.arity, :load(total))
    code.extend([:call(probe.name.selector), :store(total), :label(skip)])
  }

  code.extend([:load(node), :call(@application.next), :store(node)])
  code.extend([:load(left), :int(1), :subtract, :store(left), :load(left), :jump_if(visit)])
  code.extend([:load(total), :yield, :store(node), :jump(stretch)])
  code
}

fn Host.make_requests(edit self, count: Int) {
  short = @application.common.filter(name => name.level == 0)
  size = min(count, distinct_requests)
  calls = List.filled_by(size, _ => (@some_object(), short[@rng.below(short.size)]))
  arguments = [Value.int(1), :int(2), :int(3)]
  repeat_requests("host calls", count / size, () => {
    calls.sum(((object, name)) => {
      result = @program.call(@machine, object, name.selector, arguments[..name.arity])
      if result is :int(n) { n } else { panic("the method returns an int") }
    })
  })

  lookups = List.filled_by(size, _ => @some_lookup())
  repeat_requests("host lookups", count / size, () => {
    lookups.count(((class, selector)) => @machine.method_owner(class, selector) == class)
  })

  tests = lookups.map(((class, _)) => (class, @application.probe().id))
  repeat_requests("host type tests", count / size, () => {
    tests.count(((class, ancestor)) => @machine.is_subtype(class, ancestor))
  })
}

// One lookup in five is for a name of some other class.
fn Host.some_lookup(edit self) -> (TypeId, Selector) {
  class = @rng.below(@application.classes.size)
  source = if @rng.chance(0.8) { class } else { @rng.below(@application.classes.size) }
  (@application.classes[class].id, @application.understood_name(source).selector)
}

// Makes a list of requests that many times, and prints the sum of their answers.
fn repeat_requests<E>(name: Str, rounds: Int, requests: fn() -> Int fails E) fails E {
  var answer = 0
  taken = time(() => {
    for _ in 0..rounds { answer += requests() }
  })

  Log.line("{name}: {taken.ms()} ms")
  Console.print("{name} gave {answer}")
}
