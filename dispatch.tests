import random

// A number of any length, often right beside a power of two.
fn some_number(edit rng: random.Rng, bits: Int) -> Int {
  power = 1 << rng.between(1, bits)
  if rng.chance(0.5) { power + rng.between(-1, 1) } else { rng.between(1, power) }
}

test "dividing by a reciprocal gives the processor's quotient and remainder" (seed: u32) {
  var rng = random.new(seed)
  for _ in 0..200 {
    divisor = some_number(edit rng, 62).clamp(2, (1 << 62) - 1)
    (quotient, remainder) = (Division.new(divisor, false), Division.new(divisor, true))
    for size in [some_number(edit rng, 62), (1 << 62) - 1] {
      multiple = size - size % divisor
      for near in [size, multiple - 1, multiple, multiple + 1] {
        if near >= 1 << 62 { continue }
        for n in [near, -near] {
          expect (quotient.apply(n), remainder.apply(n)) == (n / divisor, n % divisor)
          expect no_division.apply(n) == n
        }
      }
    }
  }
}

test "a division keeps its position, and none is given out after the last" {
  var divisions = Divisions {}
  for divisor in 2..=65_536 { _ = divisions.position(divisor, true) }
  expect divisions.position(2, true) == 1 and divisions.position(65_536, true) == 65_535
  expect divisions.position(2, false) is none
}

test "a typical statement is one fused instruction" {
  var machine = Machine.new()
  code: List<Op> = [Op.get_field(0), :int(31), :multiply, :load(0), :subtract, :int(5), :add]
    + [Op.int(1_000_003), :remainder, :set_field(1), :nil, :return]
  method = Method { selector: machine.selector("mix", 1), code }
  _ = machine.define_class("Hash", Class { field_count: 2, methods: [method] })
  expect machine.code.fused.map(fused => fused.action.name)
    == ["owner", "header", "linear", "return"]
}

test "clearing locals that are set before they're read doesn't leave the fused code" {
  var machine = Machine.new()
  code: List<Op> = [:label(0), :int(1), :store(0), :int(2), :store(1), :jump(0)]
  method = Method { selector: machine.selector("spin"), code }
  _ = machine.define_class("Top", Class { methods: [method] })
  expect not machine.code.fused.any(fused => fused.action is :plain)
}

test "positions have room for the largest groups, however much code comes before them" {
  most = u32.max_value()
  var bytes = List<u8>(), positions = Positions {}
  pack(edit bytes, :branch_less(most, most, most, true), most, most)
  expected = List.filled_by(3 * block_size, n => (1 << 40) + n * max_group * 31)
  for position in expected { positions.push(position) }
  expect bytes.size <= 31 and List.filled_by(expected.size, i => positions.at(i)) == expected
}

test "instructions are unpacked as they were packed" (lines: List<(Instruction, u32, Roots)>) {
  var bytes = List<u8>()
  for (instruction, origin, roots) in lines { pack(edit bytes, instruction, origin, roots) }

  var unpacker = Unpacker { bytes, at: 0 }
  for line in lines { expect unpacker.next() == line }
  expect unpacker.at == bytes.size
}

// Returns the roots of each register instruction, in a method with one argument. Its receiver is in
// register 0, and that argument in register 1.
fn roots_in(code: [Op]) -> List<List<u32>> {
  var machine = Machine.new()
  method = Method { selector: machine.selector("run", 1), code }
  _ = machine.define_class("Main", Class { field_count: 1, methods: [method] })

  var unpacker = Unpacker { bytes: machine.code.packed, at: 0 }, found = List<List<u32>>()
  while unpacker.at < machine.code.packed.size {
    var registers = List<u32>()
    machine.code.each_root(unpacker.next().2, register => registers.push(register))
    found.push(registers.sorted())
  }

  found
}

test "an operand is a root from when it's in its register until it's popped" {
  expect roots_in([:get_field(0), :get_field(0), :drop, :return]) == [[0, 1], [0, 1, 2], [0, 1, 2]]

  // The number takes the place of the dropped operand, but is never written there.
  expect roots_in([:get_field(0), :drop, :int(1), :load(0), :yield, :return])
    == [[0, 1], [0, 1], [0, 1, 3], [0, 1, 3]]
}

test "a local is a root once it may have been set, which in a loop is from the start" {
  storing: List<Op> = [:get_field(0), :store(1), :load(0)]
  expect roots_in(storing + [Op.return]) == [[0, 1], [0, 1], [0, 1, 2]]
  expect roots_in([Op.label(0)] + storing + [Op.jump_if(0), :load(0), :return])
    == [[0, 1], [0, 1, 2], [0, 1, 2], [0, 1, 2]]
}

test "the roots of a deep stack take room in proportion to its code" {
  var machine = Machine.new()
  code = [Op.int(1), :get_field(0)].repeat(5000) + [Op.return]
  method = Method { selector: machine.selector("deep"), code }
  _ = machine.define_class("Deep", Class { field_count: 1, methods: [method] })
  expect machine.code.spans.size <= code.size
}
