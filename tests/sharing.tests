import dispatch { Class, Machine, Method, Op, Program, Value }
import ./model { stub }

test "programs that take turns on one machine each keep their own state as it grows" {
  var machine = Machine.new()
  (sum, other) = (machine.selector("sum", 1), machine.selector("other"))

  // if n == 0 { return 0 }; return sum(n - 1) + n
  code: List<Op> = [Op.load(0), :jump_if(0), :int(0), :return, :label(0)]
    + [Op.receiver, :load(0), :int(1), :subtract, :call(sum), :load(0), :add, :return]
  main = machine.define_class("Main", Class { methods: [Method { selector: sum, code }] })

  var programs = List.filled_by(3, _ => Program.new()), results = Map<Int, Value>()
  for i in 0..3 {
    receiver = programs[i].new_object(machine, main)
    programs[i].start(machine, receiver, sum, [:int(10 * (i + 1))])
  }

  for turn in 0..100 {
    for i in 0..3 {
      if not results.has(i) and programs[i].run(machine, 3) is :returned(value) {
        results[i] = value
      }
    }

    // `other` begins in the same slot as `sum`, and then takes it.
    _ = machine.define_class("C{turn}", Class {
      extends: if turn == 5 { main } else { none },
      methods: [stub(other)],
    })
  }

  expect machine.space().methods.reassignments == 1
  expect results == Map.of_pairs([(0, Value.int(55)), (1, Value.int(210)), (2, Value.int(465))])
}
