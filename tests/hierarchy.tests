import dispatch {
  BadCode, CallSite, Class, Conflict, Interface, Machine, Method, MissingMethod, Op, Program,
  Refusal, Selector, TypeId,
}
import random
import ./model { stub }
import ./twins { Twins }

test "a type test follows superclasses, interfaces and what they extend" {
  var machine = Machine.new()
  shape = machine.define_interface("Shape", Interface {})
  polygon = machine.define_interface("Polygon", Interface { extends: [shape] })
  rectangle = machine.define_class("Rectangle", Class { implements: [polygon, polygon] })
  square = machine.define_class("Square", Class { extends: rectangle, implements: [shape] })
  circle = machine.define_class("Circle", Class { implements: [shape] })

  expect [square, rectangle, polygon, shape].all(each_type => machine.is_subtype(square, each_type))
  expect not machine.is_subtype(rectangle, square) and not machine.is_subtype(circle, polygon)
  expect machine.is_subtype(polygon, shape) and not machine.is_subtype(shape, polygon)
}

test "a type keeps the id that it was declared with" {
  var machine = Machine.new()
  later = machine.declare("Later")
  expect machine.type_name(later) == "Later"
  expect not machine.is_defined(later) and not machine.is_subtype(later, later)
  expect machine.define_class("Later", Class {}) == later
  expect machine.is_defined(later) and machine.is_subtype(later, later)
}

test "a definition is refused unless its name is new and its parents are of the right kind" {
  var machine = Machine.new()
  class = machine.define_class("C", Class {})
  interface = machine.define_interface("I", Interface {})
  itself = machine.declare("X")

  expect machine.define_class("I", Class {}) fails :already_defined("I")
  expect machine.define_interface("C", Interface {}) fails :already_defined("C")
  expect machine.define_class("X", Class { extends: itself }) fails :not_defined("X")
  expect machine.define_interface("X", Interface { extends: [itself] }) fails :not_defined("X")
  expect machine.define_class("X", Class { extends: interface }) fails :not_a_class("I")
  expect machine.define_class("X", Class { implements: [class] }) fails :not_an_interface("C")
  expect machine.define_interface("X", Interface { extends: [class] }) fails :not_an_interface("C")
  expect not machine.is_defined(itself)
}

test "a class inherits methods, and can override them" {
  var machine = Machine.new()
  (eat, speak) = (machine.selector("eat"), machine.selector("speak"))
  animal = machine.define_class("Animal", Class { methods: [stub(eat), stub(speak)] })
  dog = machine.define_class("Dog", Class { extends: animal, methods: [stub(speak)] })

  expect machine.method_owner(dog, eat) == animal and machine.method_owner(dog, speak) == dog
  expect machine.method_owner(animal, speak) == animal
  expect machine.method_owner(dog, machine.selector("eat", 0)) == animal
  expect machine.method_owner(dog, machine.selector("eat", 1)) is none
}

test "a type can't have two methods for one selector" {
  var machine = Machine.new()
  eat = machine.selector("eat", 2)
  class = Class { methods: [stub(eat), stub(eat)] }
  expect machine.define_class("Animal", class) fails :duplicate_method("eat/2")
  interface = Interface { defaults: class.methods }
  expect machine.define_interface("Eater", interface) fails :duplicate_method("eat/2")
}

test "only an abstract class may lack a method that an interface requires" {
  var machine = Machine.new()
  area = machine.selector("area")
  shape = machine.define_interface("Shape", Interface { requires: [area] })
  base = machine.define_class("Base", Class { implements: [shape], is_abstract: true })

  incomplete = each(Class { implements: [shape] }, Class { extends: base })
  expect machine.define_class("Blob", incomplete) fails :missing_method(MissingMethod {
    selector: "area/0",
    interface: "Shape",
  })

  expect machine.define_class("Blob", Class { ..incomplete, methods: [stub(area)] }) succeeds
}

// It keeps gaining random classes and interfaces.
type Hierarchy {
  rng: random.Rng,
  twins: Twins = Twins {},
  classes: List<TypeId> = [],
  interfaces: List<TypeId> = [],
  selectors: List<Selector> = [],
}

fn Hierarchy.new(seed: u32) -> Hierarchy {
  var hierarchy = Hierarchy { rng: random.new(seed) }
  for n in 0..12 { hierarchy.selectors.push(hierarchy.twins.selector("m{n}")) }
  hierarchy
}

fn Hierarchy.some_methods(edit self) -> List<Method> {
  @rng.sample(@selectors, @rng.below(4)).map(stub)
}

fn Hierarchy.some_interfaces(edit self) -> List<TypeId> {
  @rng.sample(@interfaces, min(@rng.below(4), @interfaces.size))
}

fn Hierarchy.add_interface(edit self, name: Str) {
  requires = @rng.sample(@selectors, Int(@rng.chance(0.3)))
  extends = @some_interfaces()

  // Each default returns its interface's position.
  code: List<Op> = [:int(@interfaces.size), :return]
  defaults = @some_methods().map(method => Method { ..method, code })
  @interfaces.push(@twins.define_interface(name, Interface { extends, requires, defaults }))
}

fn Hierarchy.add_class(edit self, name: Str) {
  extends = if @rng.chance(0.7) { @rng.choice(@classes) } else { none }
  class = Class {
    extends,
    implements: @some_interfaces(),
    methods: @some_methods(),
    is_abstract: @rng.chance(0.3),
  }

  id = @twins.machine.declare(name)
  _ = @twins.define_class(name, class) catch refusal {
    expect @is_justified(refusal, class, id) and not @twins.machine.is_defined(id)
    return
  }

  @classes.push(id)
}

fn Hierarchy.names(self, ids: [TypeId]) -> List<Text> {
  ids.map(id => Text(@twins.machine.type_name(id)))
}

fn Hierarchy.is_justified(self, refusal: Refusal, class: Class, id: TypeId) -> Bool {
  @selectors.any(selector => {
    name = @twins.machine.selector_name(selector)
    owners = @names(@twins.model.search(class, id, selector))
    requirers = @names(@twins.model.requirers(class, selector))
    match refusal {
      :conflict(Conflict { selector: named, first, second, caller: none }) =>
        named == name and first != second and owners.has(first) and owners.has(second)
      :missing_method(MissingMethod { selector: named, interface }) =>
        named == name and requirers.has(interface) and owners.is_empty() and not class.is_abstract
      else => false
    }
  })
}

fn Hierarchy.expect_agreement(self) {
  types = @classes + @interfaces
  for id in types {
    for other in types {
      expect @twins.machine.is_subtype(id, other) == @twins.model.is_subtype(id, other)
    }
  }

  for class in @classes {
    for selector in @selectors {
      expect @twins.machine.method_owner(class, selector)
        == @twins.model.method_owner(class, selector)
    }
  }
}

test "after each definition, every answer is the one that a plain search finds" (seed: u32) {
  var hierarchy = Hierarchy.new(seed)
  for n in 0..24 {
    if hierarchy.rng.chance(0.35) {
      hierarchy.add_interface("I{n}")
    } else {
      hierarchy.add_class("C{n}")
    }

    if hierarchy.rng.chance(0.2) { hierarchy.twins.machine.compact() }
    hierarchy.expect_agreement()
  }
}

// Tries a type whose method `run` calls a default, and returns it if it's accepted.
fn Hierarchy.add_caller(
  edit self,
  name: Str,
  run: Selector,
  named: TypeId,
  selector: Selector,
) -> TypeId? {
  before = [Op.nil, :drop].repeat(@rng.below(3))
  code = before + [Op.call_default(named, selector), :return]
  methods: List<Method> = [Method { selector: run, code }]
  is_class = @rng.chance(0.6)
  extends = if is_class and @rng.chance(0.5) { @rng.choice(@classes) } else { none }
  class = Class { extends, implements: @some_interfaces(), methods: methods + @selectors.map(stub) }
  is_own = @interfaces.has(named) and @twins.model.implements(class, named)
  owners = @names(@twins.model.default_owners(named, selector))

  id = {
    if is_class {
      @twins.machine.define_class(name, class)
    } else {
      @twins.machine.define_interface(name, Interface {
        extends: class.implements,
        defaults: methods,
      })
    }
  } catch refusal {
    // Whatever is wrong with an instruction, the refusal says where it is.
    expect "{refusal}".starts_with("in run/0 at {before.size}, ")
    expect match refusal {
      :bad_code(BadCode { problem: :not_own_interface, at, .. }) => at == before.size and not is_own
      :bad_code(BadCode { problem: :no_default, at, .. }) =>
        at == before.size and is_own and owners.is_empty()
      :conflict(Conflict { first, second, caller, .. }) => caller
          == CallSite { selector: "run/0", at: before.size }
        and is_own
        and first != second
        and owners.has(first)
        and owners.has(second)
      else => false
    }

    return none
  }

  expect is_own and owners.size == 1
  id
}

test "a call of a default is refused or runs as a plain search says, whatever comes later" (
  seed: u32,
) {
  var hierarchy = Hierarchy.new(seed), callers = List<(TypeId, TypeId)>()
  run = hierarchy.twins.machine.selector("run")
  for n in 0..24 {
    if n == 0 or hierarchy.rng.chance(0.6) {
      hierarchy.add_interface("I{n}")
    } else {
      hierarchy.add_class("C{n}")
    }

    if hierarchy.rng.chance(0.2) { hierarchy.twins.machine.compact() }
    for i in 0..5 {
      named = hierarchy.rng.choice(hierarchy.interfaces + hierarchy.classes)
        else panic("there's an interface")
      selector = hierarchy.selectors[hierarchy.rng.below(hierarchy.selectors.size)]
      id = hierarchy.add_caller("Caller{n}_{i}", run, named, selector) else continue
      callers.push((id, hierarchy.twins.model.default_owners(named, selector)[0]))
    }
  }

  // The receiver's class overrides every default that may have been called.
  for n, (caller, owner) in callers {
    methods = hierarchy.selectors.map(stub)
    is_class = hierarchy.twins.machine.method_owner(caller, run) is not none
    class = if is_class {
      Class { extends: caller, methods }
    } else {
      Class { implements: [caller], methods }
    }

    id = hierarchy.twins.machine.define_class("Receiver{n}", class)
    var program = Program.new()
    receiver = program.new_object(hierarchy.twins.machine, id)
    expect program.call(hierarchy.twins.machine, receiver, run) is :int(position)
      and hierarchy.interfaces[position] == owner
  }
}
