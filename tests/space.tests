import dispatch { Class, Machine, TableSpace, TypeId }
import random
import sim
import ./model { stub }

test "the report counts what a small machine holds" {
  var machine = Machine.new()
  (a, b) = (machine.selector("a"), machine.selector("b"))
  _ = (machine.selector("unused"), machine.declare("Undefined"))
  first = machine.define_class("A", Class { methods: [stub(a)] })
  _ = machine.define_class("B", Class { methods: [stub(b)] })
  _ = machine.define_class("Both", Class { extends: first, methods: [stub(b)] })

  // There are 5 slots, a first one that's never used, and 2 that rows left when they grew. Then
  // there are 4 rows, 3 keys, and 3 places where a key is introduced.
  bytes = (5 + 1 + 2) * 4 + 4 * 20 + 3 * 12 + 3 * 8
  space = machine.space()
  expect space.methods == TableSpace {
    keys: 2,
    colors: 2,
    slots: 5,
    filled_slots: 4,
    bytes,
    full_bytes: 24,
    reassignments: 1,
  }

  expect "{space.methods}"
    == "172 bytes in place of 24, with 2 names in 2 colors and 4 of 5 slots filled"
  expect space.ancestry.filled_slots == 4 and space.ancestry.full_bytes == 2
  expect space.saved_bytes() == 24 + 2 - bytes - space.ancestry.bytes
}

test "a tree of classes with names of their own wastes no slot" (seed: u32) {
  var rng = random.new(seed), machine = Machine.new(), classes = List<TypeId>()
  for n in 0..100 {
    methods = List.filled_by(rng.below(5), i => stub(machine.selector("m{n}_{i}")))
    classes.push(machine.define_class("C{n}", Class { extends: rng.choice(classes), methods }))
  }

  space = machine.space()
  for table in [space.methods, space.ancestry] {
    expect table.filled_slots == table.slots and table.reassignments == 0
  }
}

test "compacting takes back the slots that an unlucky order wasted" {
  var machine = Machine.new()
  selectors = List.filled_by(20, n => machine.selector("m{n}"))
  _ = machine.define_class("Wide", Class { methods: selectors.map(stub) })
  for n in 0..10 {
    _ = machine.define_class("C{n}", Class { methods: [stub(selectors[19])] })
  }

  expect machine.space().methods.slots == 220

  machine.compact()
  expect machine.space().methods.slots == 30
}

test "a class that joins two large families takes memory in proportion to the tables" {
  var machine = Machine.new()
  (widget_methods, model_methods) = (
    List.filled_by(100, n => stub(machine.selector("widget{n}"))),
    List.filled_by(100, n => stub(machine.selector("model{n}"))),
  )

  widget = machine.define_class("Widget", Class { methods: widget_methods })
  model = machine.define_class("Model", Class { methods: model_methods })
  for n in 0..200 {
    _ = machine.define_class("Widget{n}", Class { extends: widget })
    _ = machine.define_class("Model{n}", Class { extends: model })
  }

  both = Class { extends: widget, methods: model_methods }
  allocated = sim.bytes_allocated(() => { _ = machine.define_class("Both", both) })
  expect allocated < 10 * machine.space().methods.bytes
}

test "a common name that meets a wide class doesn't make all its rows as wide" {
  var machine = Machine.new()
  (draw, save) = (stub(machine.selector("draw")), stub(machine.selector("save")))
  others = List.filled_by(500, n => stub(machine.selector("m{n}")))
  wide = machine.define_class("Wide", Class { methods: [draw] + others })
  for n in 0..500 {
    _ = machine.define_class("Drawn{n}", Class { methods: [draw] })
    _ = machine.define_class("Saved{n}", Class { methods: [save] })
  }

  both = Class { extends: wide, methods: [save] }
  allocated = sim.bytes_allocated(() => { _ = machine.define_class("Both", both) })
  expect allocated < 10 * machine.space().methods.bytes
}
