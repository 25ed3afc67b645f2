// The one form that most arithmetic is fused into. Adding, subtracting, multiplying and dividing by
// a number then all take the same path, so the processor has no operator to predict.

part of dispatch

// It stands for `x * x_factor + y * y_factor + offset`, and then a division. If `x_factor` is 0, it
// has `x * y` in place of its first two terms.
type Formula {
  x: Cell,
  y: Cell,
  x_factor: i16 = 1,
  y_factor: i8 = 0,
  offset: i16 = 0,
  division: u16 = 0,
}

// An action has room for a formula only if it's split up like this.
type Numbers { x_factor: i16, offset: i16, division: u16 }

// These return none if a term is so large that one of the steps that were fused might overflow.
// None of those had a larger factor than the formula has, so otherwise none can.
inline fn Numbers.sum(self, x: Int, y: Int, y_factor: i8) -> Dividend? {
  claim result is none or result == sum_value(x * @x_factor, y * y_factor, @offset)

  second = (try y.checked_mul(8 * Int(y_factor))) >> 3
  first = (try x.checked_mul(4 * Int(@x_factor))) >> 2
  first + second + @offset
}

inline fn Numbers.product(self, x: Int, y: Int) -> Dividend? {
  claim result is none or result == sum_value(x * y, 0, @offset)

  ((try (try x.checked_mul(y)).checked_mul(4)) >> 2) + @offset
}

inline fn incremented(x: Int, offset: i16) -> Int? {
  claim result is none or result == sum_value(x, 0, offset)

  ((try x.checked_mul(4)) >> 2) + offset
}

fn Formula.of(x: Cell) -> Formula { Formula { x, y: x } }

fn Formula.product(x: Cell, y: Cell) -> Formula { Formula { x, y, x_factor: 0 } }

inline fn Formula.is_linear(self) -> Bool { @x_factor != 0 and @division == 0 }

inline fn Formula.has_one_term(self) -> Bool { @is_linear() and @y_factor == 0 }

// Each of these returns none if the result can't be written as a formula.
fn Formula.plus_int(self, n: Int) -> Formula? {
  claim every inputs: Inputs {
    if result is some(new) and new.value(inputs) is some(v) {
      @value(inputs) is some(x) and v == x + n
    }
  }

  if @division != 0 { return none }
  Formula { ..self, offset: try i16.of(try n.checked_add(@offset)) }
}

fn Formula.times_int(self, n: Int) -> Formula? {
  claim every inputs: Inputs {
    if result is some(new) and new.value(inputs) is some(v) {
      @value(inputs) is some(x) and v == x * n
    }
  }

  if n == 0 or not @is_linear() { return none }
  factor = Int(try i16.of(n))
  Formula {
    ..self,
    x_factor: try i16.of(factor * @x_factor),
    y_factor: try i8.of(factor * @y_factor),
    offset: try i16.of(factor * @offset),
  }
}

fn Formula.plus(self, other: Formula) -> Formula? {
  claim every inputs: Inputs {
    if result is some(new) and new.value(inputs) is some(v) {
      @value(inputs) is some(x) and other.value(inputs) is some(y) and v == x + y
    }
  }

  if not (@has_one_term() and other.has_one_term()) { return none }
  (first, second) = if i8.of(other.x_factor) is none { (other, self) } else { (self, other) }
  Formula { ..first, y: second.x, y_factor: try i8.of(second.x_factor) }.plus_int(second.offset)
}

fn Formula.divided(self, division: u16) -> Formula? {
  if @division == 0 { Formula { ..self, division } } else { none }
}

fn Formula.write_to(self, to: Cell) -> Fused {
  numbers = Numbers { x_factor: @x_factor, offset: @offset, division: @division }
  action: Action = if @x_factor == 0 {
    :product(to, @y, numbers)
  } else {
    :linear(to, @y, @y_factor, numbers)
  }

  Fused { source: @x, action }
}

// Finds a quotient by multiplying, and returns `(n & mask) + quotient * factor`. That can be the
// quotient, the remainder, or n itself.
type Division { reciprocal: Reciprocal, shift: Shift, mask: Int, factor: Int }
  claim @mask == 0 or @mask == -1

type Reciprocal = Int where it >= 0
type Shift = Int where 0 <= it < 64
type Dividend = Int where -(1 << 62) < it < 1 << 62

const no_division = Division { reciprocal: 0, shift: 0, mask: -1, factor: 0 }

claim every n: Dividend { no_division.value(n) == n }

// This is Granlund and Montgomery's method, from "Division by Invariant Integers using
// Multiplication", for numbers of 63 bits with their sign.
fn Division.new(divisor: Int, wants_remainder: Bool) -> Division {
  require 2 <= divisor < 1 << 62
  claim result.is_by(divisor, wants_remainder)

  bits = u64(divisor - 1).bit_width()
  reciprocal = Int((i128(1) << (62 + bits)) / divisor + 1)
  spec shift = bits - 1
  prove 0 <= shift < 62 and divisor <= 2 * (1 << shift)
  prove 1 << (62 + bits) == (1 << 63) * (1 << shift)
  prove every n: Dividend {
    (((2 * n * reciprocal) >> 64) >> shift) + (if n < 0 { 1 } else { 0 }) == n / divisor
  } by {
    reciprocal_divides(n, divisor, reciprocal, shift)
  }

  (mask, factor) = if wants_remainder { (-1, -divisor) } else { (0, 1) }
  Division { reciprocal, shift: bits - 1, mask, factor }
}

inline fn Division.apply(self, n: Dividend) -> Int {
  claim result == @value(n)

  quotient = (Int((i128(2 * n) * i128(@reciprocal)) >> 64) >> @shift) - (n >> 63)
  (n & @mask) + quotient * @factor
}

// The divisions that a machine's formulas use, which refer to them by position.
type Divisions { items: List<Division> = [no_division], positions: Map<(Int, Bool), u16> = Map() }
  claim @items.first() == no_division
  claim every key, position in @positions {
    position > 0 and @items.get(position) is some(division) and division.is_by(key.0, key.1)
  }

// Returns none for a divisor that's left to the processor's own division.
fn Divisions.position(edit self, divisor: Int, wants_remainder: Bool) -> u16? {
  claim (old @items).is_prefix_of(@items)
  claim if result is some(at) {
    0 < at < @items.size and @items[at].is_by(divisor, wants_remainder)
  }

  if not (2 <= divisor < 1 << 62) { return none }
  if @positions.get((divisor, wants_remainder)) is some(known) { return known }

  position = try u16.of(@items.size)
  @items.push(Division.new(divisor, wants_remainder))
  @positions[(divisor, wants_remainder)] = position
  position
}
