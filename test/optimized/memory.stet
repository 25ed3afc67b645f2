// Checks the built program's real memory, while it makes garbage and after a large heap has died.
import dispatch { Class, Machine, Method, Op, Program, Value }
import ./resident { memory }

const megabyte = 1_000_000

type Host { machine: Machine, program: Program, runner: Value }

// The runner's methods take a count. `churn` makes and drops that many Pairs, `chain` returns the
// head of that many Cells, and `descend` recurses that deep.
fn Host.new() -> Host {
  var machine = Machine.new(), program = Program.new()
  (link, descend) = (machine.selector("link", 1), machine.selector("descend", 1))
  linking = Method { selector: link, code: [:load(0), :set_field(0), :receiver, :return] }
  cell = machine.define_class("Cell", Class { field_count: 1, methods: [linking] })
  pair = machine.define_class("Pair", Class { field_count: 2 })

  less_one: List<Op> = [:load(0), :int(1), :subtract]
  again = less_one + [Op.store(0), :load(0), :jump_if(0), :load(1), :return]
  methods: List<Method> = [
    Method {
      selector: machine.selector("churn", 1),
      code: [Op.label(0), :new(pair), :drop] + again,
    },
    Method {
      selector: machine.selector("chain", 1),
      code: [Op.label(0), :new(cell), :load(1), :call(link), :store(1)] + again,
    },
    Method {
      selector: descend,
      code: [Op.load(0), :jump_if(0), :nil, :return, :label(0), :receiver]
        + less_one
        + [Op.call(descend), :return],
    },
  ]

  class = machine.define_class("Runner", Class { methods })
  runner = program.new_object(machine, class)
  Host { machine, program, runner }
}

fn Host.call(edit self, name: Str, count: Int) -> Value {
  selector = @machine.selector(name, 1)
  @program.call(@machine, @runner, selector, [:int(count)])
}

fn Host.collect(edit self, expected: (Int, Int, Int)) {
  start = Clock.monotonic()
  @program.collect(@machine)
  report = @program.report()
  Console.print("collected in {Clock.monotonic() - start}, leaving {report}")
  if (report.objects, report.values, report.held) != expected { panic("expected {expected}") }
}

fn check(what: Str, bytes: Int, limit: Int) {
  Console.print("{what}: {bytes.with_commas()} bytes")
  if bytes >= limit { panic("that should be under {limit.with_commas()}") }
}

// The allocator keeps a few MB of freed blocks, so a program's own memory is what dropping it
// frees.
fn Host.check_kept(edit self, after: Str) {
  with_program = memory("VmRSS")
  check("the host after {after}", with_program, 20 * megabyte)
  @program = Program.new()
  check("the program's part of that", with_program - memory("VmRSS"), megabyte)
}

fn main() {
  var host = Host.new()
  _ = host.call("churn", 200_000_000)
  check("the host's peak after 200 million Pairs", memory("VmHWM"), 20 * megabyte)

  head = host.call("chain", 5_000_000)
  _ = host.call("descend", 300_000)
  host.program.release(host.runner)
  host.collect((5_000_000, 10_000_000, 1))
  host.program.release(head)
  host.collect((0, 0, 0))
  host.check_kept("a chain of 5 million Cells")

  // The host never asks for a collection here, and the object that survives is the newest.
  host = Host.new()
  held = List.filled_by(2_000_000, _ => host.call("chain", 1))
  _ = host.call("descend", 300_000)
  for object in held[..held.size - 1] { host.program.release(object) }
  _ = take held
  _ = host.call("churn", 2_000_000)
  host.check_kept("2 million holds")
}
