import dispatch { BadCode, Class, CodeProblem, Interface, Machine, Method, Op, Program, Refusal }
import ./model { stub }

// Checks code as a method of a class with two fields, and returns what's wrong with it and where.
fn problem_in(code: [Op]) -> (Int, CodeProblem)? {
  var machine = Machine.new()
  base = machine.define_class("Base", Class { field_count: 1 })
  method = Method { selector: machine.selector("run"), code }
  class = Class { extends: base, field_count: 1, methods: [method] }
  _ = machine.define_class("Main", class) catch :bad_code(bad) { return (bad.at, bad.problem) }
  none
}

test problem_in {
  [:nil, :return]                      => none
  [:label(-7), :jump(-7)]              => none
  [:nil, :return, :add, :jump(9)]      => none
  [:get_field(1), :return]             => none
  []                                   => (0, :missing_return)
  [:int(1), :jump_if(0), :nil, :return, :label(0)] => (5, :missing_return)
  [:return]                            => (0, :stack_underflow)
  [:int(1), :add, :return]             => (1, :stack_underflow)
  [:label(0), :nil, :jump(0)]          => (0, :stack_mismatch)
  [:int(1), :jump_if(0), :nil, :label(0), :nil, :return] => (3, :stack_mismatch)
  [:jump(1)]                           => (0, :unknown_label)
  [:label(1), :label(1), :jump(1)]     => (1, :duplicate_label)
  [:get_field(2), :return]             => (0, :no_such_field)
  [:nil, :set_field(2), :nil, :return] => (1, :no_such_field)
}

test "a call needs its receiver and each argument, and a super call needs a method" {
  var machine = Machine.new()
  (selector, other) = (machine.selector("put", 1), machine.selector("other"))
  base = machine.define_class("Base", Class { methods: [stub(selector)] })
  (op, problem) = each(
    (Op.call(selector), CodeProblem.stack_underflow),
    (Op.call_super(other), CodeProblem.no_super_method),
  )

  class = Class { extends: base, methods: [Method { selector, code: [:nil, op, :return] }] }
  expect machine.define_class("Main", class) fails :bad_code(BadCode {
    selector: "put/1",
    at: 1,
    problem,
  })
}

test "a default can't use fields" {
  var machine = Machine.new()
  method = Method { selector: machine.selector("run"), code: [:get_field(0), :return] }
  expect machine.define_interface("I", Interface { defaults: [method] }) fails :bad_code(BadCode {
    selector: "run/0",
    at: 0,
    problem: :no_such_field,
  })
}

test "an id that the machine never gave out is refused" {
  var machine = Machine.new(), other = Machine.new()
  (selector, known) = (machine.selector("run"), machine.declare("Known"))
  _ = (other.selector("first"), other.declare("First"))
  (foreign_selector, foreign_type) = (other.selector("second"), other.declare("Other"))
  op = each(
    Op.new(foreign_type),
    Op.is_a(foreign_type),
    Op.call(foreign_selector),
    Op.call_super(foreign_selector),
    Op.call_default(foreign_type, selector),
    Op.call_default(known, foreign_selector),
  )
  code: List<Op> = each([:nil, op, :return], [:nil, :return, op])
  methods: List<Method> = [each(stub(foreign_selector), Method { selector, code })]

  for class in [
    Class { methods },
    Class { extends: foreign_type },
    Class { implements: [foreign_type] },
  ] {
    expect machine.define_class("C", class) fails :foreign_id
  }

  for interface in [
    Interface { defaults: methods },
    Interface { extends: [foreign_type] },
    Interface { requires: [foreign_selector] },
  ] {
    expect machine.define_interface("I", interface) fails :foreign_id
  }
}

test "code that no path reaches can't repeat a label, but can call a missing super method" {
  var machine = Machine.new(), program = Program.new()
  run = machine.selector("run")
  labeled = Method { selector: run, code: [:nil, :return, :label(0), :label(0)] }
  refusal = Refusal.bad_code(BadCode { selector: "run/0", at: 3, problem: :duplicate_label })
  expect machine.define_class("Main", Class { methods: [labeled] }) fails refusal
  expect "{refusal}" == "in run/0 at 3, the label is already in use"

  calling = Method { selector: run, code: [:nil, :return, :call_super(run)] }
  class = machine.define_class("Main", Class { methods: [calling] })
  object = program.new_object(machine, class)
  expect program.call(machine, object, run) == :nil
}
