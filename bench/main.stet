// Times a machine with a made-up library of as many classes as the argument says.
import dispatch { Class, Machine, Method, Op, Program, Value }
import random
import ./library { Library }
import ./timing { time, time_each }

const rounds = 20_000_000

fn main() -> u8 {
  class_count = (Env.args().first()?.to_int() else 0)
  if class_count < 2 {
    Log.line("usage: bench CLASSES, which is at least 2")
    return 2
  }

  start = Clock.monotonic()
  var built = library.build(class_count)
  Console.print("defined {class_count} classes in {Clock.monotonic() - start}")
  Console.print("{built.machine.space()}")

  compacting = time(() => built.machine.compact())
  Console.print("compacted in {compacting}\n{built.machine.space()}")

  time_lookups(built)
  time_bytecode(edit built)
  0
}

// The answer is printed too, so that the work can't be optimized away.
fn report<E>(name: Str, count: Int, work: fn() -> Int fails E) fails E {
  var answer = 0
  taken = time_each(count, () => { answer = work() })
  Console.print("{name}: {taken} (answer {answer})")
}

fn time_lookups(built: Library) {
  var rng = random.new(2)
  calls = List.filled_by(2_000_000, _ => built.calls[rng.below(built.calls.size)])
  tests = calls.map(((class, _)) => (class, built.interfaces[rng.below(built.interfaces.size)]))

  report("lookup in a random class", calls.size, () => {
    calls.count(((class, selector)) => built.machine.method_owner(class, selector) == class)
  })

  report("type test of a random class", tests.size, () => {
    tests.count(((class, interface)) => built.machine.is_subtype(class, interface))
  })
}

fn time_bytecode(edit built: Library) {
  edit machine = built.machine
  (fibonacci, repeat) = (machine.selector("fibonacci", 1), machine.selector("repeat", 2))
  methods: List<Method> = [
    Method { selector: fibonacci, code: fibonacci_code(:call(fibonacci)) },
    Method { selector: repeat, code: repeat_code(:call(built.hash)) },
  ]

  main_class = machine.define_class("Main", Class { methods })
  var program = Program.new()
  main_object = program.new_object(machine, main_class)
  receiver = program.new_object(machine, built.classes[built.classes.size - 1])
  report("loop around a call", rounds, () => {
    int_of(program.call(machine, main_object, repeat, [:int(rounds), receiver]))
  })

  report("call in fibonacci(35)", 29_860_703, () => {
    int_of(program.call(machine, main_object, fibonacci, [:int(35)]))
  })
}

// if n < 2 { return n }; return fibonacci(n - 1) + fibonacci(n - 2)
fn fibonacci_code(recurse: Op) -> List<Op> {
  [Op.load(0), :int(2), :less, :jump_unless(0), :load(0), :return, :label(0)]
    + [Op.receiver, :load(0), :int(1), :subtract, recurse]
    + [Op.receiver, :load(0), :int(2), :subtract, recurse, :add, :return]
}

// total = 0; do { total += object.call(); n -= 1 } while 0 < n; return total
fn repeat_code(call: Op) -> List<Op> {
  [Op.int(0), :store(2), :label(0)]
    + [Op.load(2), :load(1), call, :add, :store(2)]
    + [Op.load(0), :int(1), :subtract, :store(0)]
    + [Op.int(0), :load(0), :less, :jump_if(0), :load(2), :return]
}

fn int_of(value: Value) -> Int {
  :int(n) = value else panic("the method returns an int")
  n
}
