// Checks that calls and type tests take no longer at the bottom of a deep hierarchy than in a tiny
// one. A search would take far longer there, so the limit leaves room for a busy machine.
import dispatch { Class, Interface, Machine, Method, Op, Program, Selector, TypeId }

const depth = 2000
const max_slowdown = 8
const rounds = 20_000
const tries = 15

// Each class extends the one before, and so does its interface. Each has a method of its own.
type Chain {
  machine: Machine = Machine.new(),
  classes: List<TypeId> = [],
  interfaces: List<TypeId> = [],
}

fn constant(selector: Selector) -> Method { Method { selector, code: [:int(1), :return] } }

fn Chain.new(length: Int) -> Chain {
  var chain = Chain {}
  for n in 0..length {
    defaults: List<Method> = [constant(chain.machine.selector("default{n}"))]
    interface = Interface { extends: chain.interfaces.last_items(1), defaults }
    chain.interfaces.push(chain.machine.define_interface("I{n}", interface))

    methods: List<Method> = [constant(chain.machine.selector("method{n}"))]
    class = Class { extends: chain.classes.last(), implements: [chain.interfaces[n]], methods }
    chain.classes.push(chain.machine.define_class("C{n}", class))
  }

  chain
}

// Returns the best of several times, since whatever else is running can only add to them.
fn best_time<E>(expected: Int, work: fn() -> Int fails E) -> Duration fails E {
  var best = 24h
  for _ in 0..tries {
    start = Clock.monotonic()
    answer = work()
    best = min(best, Clock.monotonic() - start)
    if answer != expected { panic("the answer is {answer}, and should be {expected}") }
  }

  best
}

// Asks the last class about the top and the middle of its chain, and about a stranger, so that a
// search would be slow from either end.
fn times(length: Int) -> Map<Text, Duration> {
  var chain = Chain.new(length), found = Map<Text, Duration>()
  (last, middle) = (chain.classes[length - 1], length / 2)
  names: List<Text> = ["method0", "default0", "method{middle}", "default{middle}", "strange"]
  edit machine = chain.machine
  selectors = names.map(name => machine.selector(name))
  stranger = machine.define_class("Stranger", Class { methods: [constant(selectors[4])] })
  types = [
    chain.classes[0],
    chain.interfaces[0],
    chain.classes[middle],
    chain.interfaces[middle],
    stranger,
  ].list()

  // Each try reverses the questions, so that the compiler can't reuse an earlier one's answer.
  var lookups = selectors.repeat(rounds), tests = types.repeat(rounds)
  found["a host's lookup"] = best_time(4 * rounds, () => {
    lookups.reverse()
    lookups.count(selector => machine.method_owner(last, selector) is not none)
  })

  found["a host's type test"] = best_time(4 * rounds, () => {
    tests.reverse()
    tests.count(id => machine.is_subtype(last, id))
  })

  bodies: List<(Text, List<Op>)> = [
    ("a call on the receiver", selectors[..4].flat_map(s => [Op.receiver, :call(s), :add].list())),
    ("a call on an argument", selectors[..4].flat_map(s => [Op.load(0), :call(s), :add].list())),
    ("a type test", types.flat_map(id => [Op.load(0), :is_a(id), :add].list())),
  ]

  run = machine.selector("run", 2)
  for (name, body) in bodies {
    methods: List<Method> = [Method { selector: run, code: summing_loop(body) }]
    class = machine.define_class(name, Class { extends: last, methods })
    found[name] = best_time(4 * rounds, () => total(machine, class, run, Int.max_value()))
    found["{name}, a step at a time"] = best_time(4 * rounds, () => total(machine, class, run, 1))
  }

  found
}

// Repeats a body that adds to the top of the stack, as many times as the second argument says.
fn summing_loop(body: [Op]) -> List<Op> {
  [Op.int(0), :label(0)].list()
    + body
    + [Op.load(1), :int(1), :subtract, :store(1), :load(1), :jump_if(0), :return]
}

fn total(machine: Machine, class: TypeId, run: Selector, slice: Int) -> Int {
  var program = Program.new()
  object = program.new_object(machine, class)
  program.start(machine, object, run, [object, :int(rounds)])
  loop {
    if program.run(machine, slice) is :returned(:int(n)) { return n }
  }
}

fn main() {
  (tiny, deep) = (times(1), times(depth))
  for name, time in deep {
    Console.print("{name}: {tiny[name]} in a tiny hierarchy, and {time} in a deep one")
    if time == 0s { panic("{name} was optimized away") }
    if time > tiny[name] * max_slowdown { panic("{name} is slower in a deep hierarchy") }
  }
}
