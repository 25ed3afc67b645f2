// What formulas and divisions stand for, in exact arithmetic. Only claims use these.

part of dispatch

// All that a formula reads when it's run: the cells that hold ints, and the machine's divisions.
spec data Inputs { ints: Map<Cell, Int>, divisions: List<Division> }

spec fn fits(n: Int) -> Bool { Int.min_value() <= n <= Int.max_value() }

// Returns the result of one register instruction, or none if it's a fault.
spec fn step_value(operator: Operator, x: Int, y: Int) -> Int? {
  if y == 0 and operator is :divide | :remainder { return none }
  exact = match operator {
    :add => x + y
    :subtract => x - y
    :multiply => x * y
    :divide => x / y
    :remainder => x % y
    :less => Int(x < y)
    :equal => Int(x == y)
  }

  if fits(exact) { exact } else { none }
}

spec fn is_within(n: Int, limit: Int) -> Bool { -limit <= n <= limit }

spec fn sum_value(first: Int, second: Int, offset: Int) -> Int? {
  if is_within(first, 1 << 61) and is_within(second, 1 << 60) {
    first + second + offset
  } else {
    none
  }
}

// Returns none where the formula has to be left to the register instructions.
spec fn Formula.value(self, inputs: Inputs) -> Int? {
  n = try @dividend(inputs)
  if @division == 0 { return n }
  divided = (try inputs.divisions.get(@division)).value(n)
  if fits(divided) { divided } else { none }
}

spec fn Formula.dividend(self, inputs: Inputs) -> Int? {
  x = try inputs.ints.get(@x)
  if @x_factor == 0 { return sum_value(x * (try inputs.ints.get(@y)), 0, @offset) }
  if @y_factor == 0 { return sum_value(x * @x_factor, 0, @offset) }
  sum_value(x * @x_factor, (try inputs.ints.get(@y)) * @y_factor, @offset)
}

spec fn Symbol.value(self, inputs: Inputs) -> Int? {
  match self {
    :cell(cell) => inputs.ints.get(cell)
    :int(n) => n
    :formula(formula) => formula.value(inputs)
    :calculation(_, _, _) | :is_a(_, _) => none
  }
}

// Whether the formula has a value only if its operands do and the step on them has no fault, and
// then has that step's result.
spec fn Formula.replaces(
  self,
  operator: Operator,
  left: Symbol,
  right: Symbol,
  inputs: Inputs,
) -> Bool {
  n = @value(inputs) else return true
  left.value(inputs) is some(x)
    and right.value(inputs) is some(y)
    and step_value(operator, x, y) == n
}

spec fn Division.value(self, n: Int) -> Int {
  quotient = (((2 * n * @reciprocal) >> 64) >> @shift) + if n < 0 { 1 } else { 0 }
  (if @mask == 0 { 0 } else { n }) + quotient * @factor
}

spec fn Division.is_by(self, divisor: Int, wants_remainder: Bool) -> Bool {
  divisor > 0 and every n: Dividend {
    @value(n) == if wants_remainder { n % divisor } else { n / divisor }
  }
}
