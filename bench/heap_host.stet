// A host whose program makes objects, for timing the collector and for measuring its memory.
import dispatch { Class, Limits, Machine, Method, Op, Program, Value }

// A Cell has one field, and a Pair has two.
pub data HeapHost { machine: Machine, program: Program, runner: Value }

pub fn HeapHost.new(limits: Limits = Limits {}) -> HeapHost {
  var machine = Machine.new(), program = Program.new(limits)
  (link, churn) = (machine.selector("link", 1), machine.selector("churn", 2))
  linking = Method { selector: link, code: [:load(0), :set_field(0), :receiver, :return] }
  cell = machine.define_class("Cell", Class { field_count: 1, methods: [linking] })
  pair = machine.define_class("Pair", Class { field_count: 2 })

  descend = machine.selector("descend", 1)
  descending: List<Op> = [:load(0), :jump_if(0), :nil, :return, :label(0), :receiver]
    + [Op.load(0), :int(1), :subtract, :call(descend), :return]
  churning: List<Op> = [:load(1), :jump_unless(0), :receiver, :load(0), :load(1), :int(1)]
    + [Op.subtract, :call(churn), :return]
    + counting_down([:new(pair), :drop])
  chaining = counting_down([:new(cell), :load(1), :call(link), :store(1)])
  methods: List<Method> = [
    Method { selector: descend, code: descending },
    Method { selector: churn, code: churning + [Op.nil, :return] },
    Method { selector: machine.selector("chain", 1), code: chaining + [Op.load(1), :return] },
  ]

  class = machine.define_class("Runner", Class { methods })
  runner = program.new_object(machine, class)
  HeapHost { machine, program, runner }
}

// Returns a loop at label 0, which runs the body as many times as the first argument says.
fn counting_down(body: [Op]) -> List<Op> {
  [Op.label(0)].list() + body + [Op.load(0), :int(1), :subtract, :store(0), :load(0), :jump_if(0)]
}

// Recurses that deep, and makes nothing.
pub fn HeapHost.descend(edit self, depth: Int) { _ = @call(@runner, "descend", [:int(depth)]) }

// Recurses that deep, and there makes and drops that many Pairs.
pub fn HeapHost.churn(edit self, count: Int, depth: Int = 0) {
  _ = @call(@runner, "churn", [:int(count), :int(depth)])
}

// Returns the head of that many new Cells, which the host then holds.
pub fn HeapHost.chain(edit self, count: Int) -> Value { @call(@runner, "chain", [:int(count)]) }

// Sets a Cell's field.
pub fn HeapHost.link(edit self, cell: Value, next: Value) {
  @program.release(@call(cell, "link", [next]))
}

fn HeapHost.call(edit self, receiver: Value, name: Str, arguments: [Value]) -> Value {
  selector = @machine.selector(name, u16(arguments.size))
  @program.call(@machine, receiver, selector, arguments)
}
