import dispatch { Class, Fault, Interface, Limits, Machine, Method, Op, Program, Value }

test "an object has its superclass's fields and then its own, and is equal only to itself" {
  var machine = Machine.new(), program = Program.new()
  empty = machine.define_class("Empty", Class {})
  base = machine.define_class("Base", Class { field_count: 1 })
  pair = machine.define_class("Pair", Class { extends: base, field_count: 1 })

  first = program.new_object(machine, empty)
  expect program.new_object(machine, empty) != first
  value = program.new_object(machine, pair, [first, :int(7)])
  expect value is :object(object) and object.class == pair
  expect program.fields(machine, value) is some(fields) and fields == [first, Value.int(7)]
  expect program.fields(machine, :int(0)) is none
  expect program.new_object(machine, pair, [:nil]) fails Fault {
    problem: :wrong_count(2),
    place: none,
  }
}

test "only a class that's defined and isn't abstract has objects" {
  var machine = Machine.new(), program = Program.new()
  later = machine.declare("Later")
  interface = machine.define_interface("I", Interface {})
  base = machine.define_class("Base", Class { is_abstract: true })
  expect program.new_object(machine, later) fails Fault {
    problem: :not_defined("Later"),
    place: none,
  }

  expect program.new_object(machine, interface) fails Fault {
    problem: :abstract_type("I"),
    place: none,
  }

  expect program.new_object(machine, base) fails Fault {
    problem: :abstract_type("Base"),
    place: none,
  }
}

test "the heap holds exactly as much as its limit says" {
  var machine = Machine.new(), program = Program.new(Limits { max_heap: 4 })
  cell = machine.define_class("Cell", Class { field_count: 1 })
  for _ in 0..2 { _ = program.new_object(machine, cell, [:nil]) }
  empty = machine.define_class("Empty", Class {})
  expect program.new_object(machine, empty) fails Fault { problem: :heap_limit, place: none }
}

test "code can fill the heap exactly, with objects whose fields are nil" {
  var machine = Machine.new()
  (cell, fill) = (machine.declare("Cell"), machine.selector("fill"))
  link = machine.selector("link", 1)

  // Each new object is linked to the one before, so they all stay live.
  linking = Method { selector: link, code: [:load(0), :set_field(0), :receiver, :return] }
  counting = Method {
    selector: fill,
    code: [Op.label(0), :new(cell), :get_field(0), :call(link), :set_field(0)]
      + [Op.get_field(1), :int(1), :add, :set_field(1), :jump(0)],
  }

  _ = machine.define_class("Cell", Class { field_count: 2, methods: [counting, linking] })
  max_heap = each(u32(6), u32(8), u32(9), u32(20_000))
  var program = Program.new(Limits { max_heap })
  first = program.new_object(machine, cell, [:nil, :int(1)])
  expect program.call(machine, first, fill) fails Fault { problem: :heap_limit, place: some(_) }

  fields = program.fields(machine, first) else panic("it's this program's")
  expect fields[1] == :int(max_heap / 3)
  var last = fields
  for _ in 1..max_heap / 3 {
    last = program.fields(machine, last[0]) else panic("it's live")
    expect last[1] == :nil
  }

  expect last == [Value.nil, Value.nil]
}

test "a program doesn't accept a reference that leads to none of its objects" {
  var machine = Machine.new(), program = Program.new(), other = Program.new()
  empty = machine.define_class("Empty", Class {})
  cell = machine.define_class("Cell", Class { field_count: 1 })
  _ = program.new_object(machine, empty)
  foreign = other.new_object(machine, cell, [:nil])
  expect program.fields(machine, foreign) is none
  expect program.new_object(machine, cell, [foreign]) fails Fault {
    problem: :foreign_object,
    place: none,
  }
}
