import dispatch { Class, Conflict, Interface, Machine, Method, Selector, TypeId }
import ./model { stub }

// Left and Right each override Top's default, and Both extends them without choosing.
type Diamond {
  machine: Machine,
  greet: Selector,
  top: TypeId,
  left: TypeId,
  right: TypeId,
  both: TypeId,
}

fn Diamond.new() -> Diamond {
  var machine = Machine.new()
  greet = machine.selector("greet")
  defaults: List<Method> = [stub(greet)]
  top = machine.define_interface("Top", Interface { defaults })
  left = machine.define_interface("Left", Interface { extends: [top], defaults })
  right = machine.define_interface("Right", Interface { extends: [top], defaults })
  both = machine.define_interface("Both", Interface { extends: [left, right] })
  Diamond { machine, greet, top, left, right, both }
}

// Defines the class, and returns the name of the type whose `greet` it gets.
fn Diamond.greeter(edit self, class: Class) -> Text {
  id = @machine.define_class("New", class)
  @machine.type_name(@machine.method_owner(id, @greet) else panic("it has no greet"))
}

test "a class's own method beats a default, and settles a conflict" {
  var diamond = Diamond.new()
  implements: List<TypeId> = [each(diamond.top, diamond.both)]
  expect diamond.greeter(Class { implements, methods: [stub(diamond.greet)] }) == "New"
}

test "a superclass's method beats a default, and settles a conflict" {
  var diamond = Diamond.new()
  base = diamond.machine.define_class("Base", Class { methods: [stub(diamond.greet)] })
  implements: List<TypeId> = [each(diamond.top, diamond.both)]
  expect diamond.greeter(Class { extends: base, implements }) == "Base"
}

test "a default beats one that it extends, in whatever order they arrive" {
  var diamond = Diamond.new()
  (first, second) = each((diamond.top, diamond.left), (diamond.left, diamond.top))
  base = diamond.machine.define_class("Base", Class { implements: [first] })
  class = each(Class { implements: [first, second] }, Class { extends: base, implements: [second] })
  expect diamond.greeter(class) == "Left"
}

test "one default that arrives by two paths isn't a conflict" {
  var diamond = Diamond.new()
  a = diamond.machine.define_interface("A", Interface { extends: [diamond.top] })
  b = diamond.machine.define_interface("B", Interface { extends: [diamond.top] })
  expect diamond.greeter(Class { implements: [a, b] }) == "Top"
}

test "two unrelated defaults are a conflict, however they arrive" {
  var diamond = Diamond.new()
  base = diamond.machine.define_class("Base", Class { implements: [diamond.right] })
  class = each(
    Class { implements: [diamond.right, diamond.left] },
    Class { implements: [diamond.both] },
    Class { extends: base, implements: [diamond.left] },
  )

  expect diamond.greeter(class) fails :conflict(Conflict {
    selector: "greet/0",
    first: "Left",
    second: "Right",
    caller: none,
  })
}

test "an interface that extends both sides can settle their conflict" {
  var diamond = Diamond.new()
  settled = Interface { extends: [diamond.both], defaults: [stub(diamond.greet)] }
  id = diamond.machine.define_interface("Settled", settled)
  expect diamond.greeter(Class { implements: [diamond.left, diamond.right, id] }) == "Settled"
}
