// Makes up a class library, in which a few names are common and most are rare.
import dispatch { Class, Interface, Machine, Method, Selector, TypeId }
import random

pub data Library {
  machine: Machine,
  root: TypeId,
  // Every class understands this, and many override it.
  hash: Selector,
  classes: List<TypeId>,
  interfaces: List<TypeId>,
  class_definitions: Map<TypeId, Class>,
  interface_definitions: Map<TypeId, Interface>,
  // Pairs of a class and a selector that it has a method for.
  calls: List<(TypeId, Selector)>,
}

// There's one interface for every 10 classes. A class adds about 6 methods and inherits about 60.
pub fn build(class_count: Int) -> Library {
  var rng = random.new(1), machine = Machine.new()
  hash = machine.selector("hash")
  basics = List.filled_by(8, n => machine.selector("basic{n}")) + [hash]
  common = List.filled_by(class_count / 2 + 1, n => machine.selector("common{n}"))
  root_class = Class { methods: basics.map(constant) }
  root = machine.define_class("Object", root_class)
  var class_definitions = Map.of_pairs([(root, root_class)])
  var interface_definitions = Map<TypeId, Interface>()

  var interfaces = List<TypeId>(), classes: List<TypeId> = [root]
  var calls = basics.map(selector => (root, selector))
  for n in 1..class_count {
    if n % 10 == 1 {
      defaults = List.filled_by(2, i => constant(machine.selector("default{n}_{i}")))
      extends = rng.sample(interfaces, min(Int(rng.chance(0.3)), interfaces.size))
      interface = Interface { extends, defaults }
      id = machine.define_interface("Interface{n}", interface)
      interfaces.push(id)
      interface_definitions[id] = interface
    }

    var selectors = Set<Selector>()
    if rng.chance(0.5) { selectors.add(hash) }
    for _ in 0..rng.below(5) { selectors.add(common[skewed(edit rng, common.size)]) }
    for i in 0..rng.below(8) { selectors.add(machine.selector("own{n}_{i}")) }
    class = Class {
      extends: classes[rng.below(classes.size)],
      implements: List.filled_by(
        Int(rng.chance(0.4)),
        _ => interfaces[skewed(edit rng, interfaces.size)],
      ),
      methods: selectors.keys().map(constant),
    }

    id = machine.define_class("Class{n}", class)
    classes.push(id)
    class_definitions[id] = class
    for selector in selectors { calls.push((id, selector)) }
  }

  Library {
    machine,
    root,
    hash,
    classes,
    interfaces,
    class_definitions,
    interface_definitions,
    calls,
  }
}

fn constant(selector: Selector) -> Method { Method { selector, code: [:int(1), :return] } }

// Returns a number below n, and favors the low ones.
fn skewed(edit rng: random.Rng, n: Int) -> Int { rng.below(1 + rng.below(1 + rng.below(n))) }
