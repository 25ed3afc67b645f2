// Tries every short program, and every operation on every pair of awkward operands. Random programs
// seldom give each fused instruction each operand that it has to refuse.
import dispatch { Class, Interface, Method, Op, Selector, TypeId }
import ./events { events_of, record_in_slices, resliced }
import ./plain_interpreter { plain_events }
import ./twins { Twins }

// Each program is a method of a new subclass of `base`.
type Testbed {
  twins: Twins,
  shape: TypeId,
  base: TypeId,
  other: TypeId,
  run: Selector,
  // `base` and `other` each have their own `swap`. Only `other` understands `rare`.
  swap: Selector,
  rare: Selector,
  count: Int = 0,
}

fn Testbed.new() -> Testbed {
  var twins = Twins {}
  (run, swap, rare) = (twins.selector("run"), twins.selector("swap", 1), twins.selector("rare", 1))
  shape = twins.define_interface("Shape", Interface {})
  base = twins.define_class("Base", Class {
    implements: [shape],
    field_count: 2,
    methods: [swapping(swap, 0)],
    is_abstract: true,
  })

  unrelated = Class { field_count: 2, methods: [swapping(swap, 1), swapping(rare, 0)] }
  other = twins.define_class("Other", unrelated)
  Testbed { twins, shape, base, other, run, swap, rare }
}

// Puts its argument in the field, and returns what was there.
fn swapping(selector: Selector, field: u32) -> Method {
  Method { selector, code: [:get_field(field), :load(0), :set_field(field), :return] }
}

// Compares a run in long slices, and one in single steps, with the plain interpreter's. It returns
// false if the code is refused.
fn Testbed.check(edit self, code: [Op]) -> Bool {
  @count += 1
  main = Class { extends: @base, methods: [Method { selector: @run, code }] }
  class = @twins.define_class("Main{@count}", main) catch :bad_code(_) { return false }

  expected = plain_events(@twins.model, class, @run)
  stepped = record_in_slices(@twins, class, @run, 1, expected.size)
  expect (code, events_of(stepped)) == (code, expected)
  for slice in [3, 1000] {
    found = record_in_slices(@twins, class, @run, slice, expected.size)
    expect (code, found) == (code, resliced(stepped, slice))
  }

  true
}

// Runs code that has the two operands as its first locals, and leaves one value.
fn Testbed.check_on(edit self, x: Op, y: Op, body: [Op]) {
  // The label keeps the operands from being known in advance, and a loop changes how code is fused.
  code = [x, :store(0), y, :store(1), :label(8)].list() + body
  expect @check(code + [Op.return])
  expect @check(code + [Op.label(9), :int(0), :jump_if(9), :return])
}

const operators: List<Op> = [:add, :subtract, :multiply, :divide, :remainder, :less, :equal]

// A value can be returned, kept in a field, dropped or branched on.
const endings: List<List<Op>> = [
  [],
  [:set_field(1), :get_field(1)],
  [:drop, :nil],
  [:jump_if(0), :int(10), :return, :label(0), :int(20)],
  [:jump_unless(0), :int(10), :return, :label(0), :int(20)],
]

test "each operation treats each kind of operand as the plain interpreter does" {
  var testbed = Testbed.new()
  operands: List<Op> = [:nil, :receiver, :new(testbed.other), :int(0), :int(-7)]
  var bodies: List<List<Op>> = [
    [:load(0)],
    [:load(0), :call_super(testbed.swap), :drop, :get_field(0)],
  ]
  for op in operators + [Op.call(testbed.swap), :call(testbed.rare)] {
    bodies.push([:load(0), :load(1), op])
    bodies.push([:load(0), :int(-7), op])
    bodies.push([if op is :call(_) { :receiver } else { :int(3) }, :load(0), op])
  }

  for id in [testbed.shape, testbed.base, testbed.other] {
    bodies.push([:load(0), :is_a(id)])
    bodies.push([:new(id)])
  }

  ending = endings[each(0..endings.size)]
  for body in bodies {
    for x in operands {
      for y in operands.first_items(if body.has(:load(1)) { operands.size } else { 1 }) {
        testbed.check_on(x, y, body + ending)
      }
    }
  }
}

test "a method sees its own fields when it's called through a field, and so does its caller after" {
  var testbed = Testbed.new()
  calling: List<Op> = [:load(0), :set_field(0), :get_field(0), :load(1), :call(testbed.swap)]
  ending: List<Op> = each([], [:get_field(1)])
  testbed.check_on(:new(testbed.other), :int(4), calling + ending)
}

test "arithmetic is exact on both sides of each limit that a formula has" {
  var testbed = Testbed.new(), numbers: List<Int> = [-1, 0, Int.min_value(), Int.max_value()]
  for bits in [31, 60, 61, 62] { numbers.extend([(1 << bits) - 1, 1 << bits, -(1 << bits)]) }

  op = operators[each(0..operators.size)]
  rest: List<Op> =
    each([], [:int(9), :add, :int(7), :remainder], [:int(-2), :multiply, :int(3), :divide])
  for x in numbers {
    testbed.check_on(:int(x), :nil, [Op.load(0), :int(3), op].list() + rest)
    for y in numbers {
      testbed.check_on(:int(x), :int(y), [Op.load(0), :load(1), op].list() + rest)
    }
  }
}

test "every three instructions are refused, or do what the plain interpreter does" {
  var testbed = Testbed.new()
  ops = operators
    + [Op.nil, :int(2), :receiver, :load(0), :store(0), :load(1), :store(1), :duplicate, :drop]
    + [Op.get_field(0), :set_field(0), :get_field(2), :yield, :return]
    + [Op.label(0), :jump(0), :jump_if(0), :jump_unless(0), :is_a(testbed.shape)]
    + [Op.new(testbed.other), :new(testbed.base), :call(testbed.swap), :call_super(testbed.swap)]
  before: List<Op> = [:int(5), :store(0), :int(300), :receiver, :load(0), :int(3)]
  after: List<Op> = [:yield, :drop, :load(0), :yield, :load(1), :yield, :get_field(0), :return]

  first = ops[each(0..ops.size)]
  var accepted = 0
  for second in ops {
    for third in ops {
      accepted += Int(testbed.check(before + [first, second, third] + after))
    }
  }

  expect (accepted == 0) == (first == :get_field(2))
}
