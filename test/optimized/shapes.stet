// Makes up libraries whose classes combine names freely, so that names keep having to move.
import dispatch { Class, Interface, Machine, Method, Selector, TypeId }
import random

pub data LibraryShape {
  classes: Int,
  // Each class has a random earlier superclass, or else none.
  has_superclass: Bool = false,
  own_names: Int = 0,
  // Each class implements `mixed` of these unrelated interfaces.
  interfaces: Int = 0,
  defaults_each: Int = 0,
  mixed: Int = 0,
  // Each class has methods for `picked` of these names.
  shared_names: Int = 0,
  picked: Int = 0,
}

// The definitions are made up first, so that adding them to the machine can be timed by itself.
pub data Draft { machine: Machine, interfaces: Map<TypeId, Interface>, classes: Map<TypeId, Class> }

pub fn Draft.new(shape: LibraryShape) -> Draft {
  var machine = Machine.new(), rng = random.new(1)
  interface_ids = List.filled_by(shape.interfaces, n => machine.declare("I{n}"))
  interfaces = Map.of(interface_ids, id => {
    (id, Interface { defaults: stubs(edit machine, id, shape.defaults_each) })
  })

  shared = List.filled_by(shape.shared_names, n => stub(machine.selector("shared{n}")))
  var class_ids = List<TypeId>(), classes = Map<TypeId, Class>()
  for n in 0..shape.classes {
    id = machine.declare("C{n}")
    var picked = Set<Int>()
    while picked.size < shape.picked { picked.add(rng.below(shared.size)) }
    classes[id] = Class {
      extends: if shape.has_superclass { rng.choice(class_ids) } else { none },
      implements: rng.sample(interface_ids, shape.mixed),
      methods: stubs(edit machine, id, shape.own_names) + picked.map(i => shared[i]),
    }

    class_ids.push(id)
  }

  Draft { machine, interfaces, classes }
}

fn stub(selector: Selector) -> Method { Method { selector, code: [:int(1), :return] } }

fn stubs(edit machine: Machine, owner: TypeId, count: Int) -> List<Method> {
  List.filled_by(count, n => stub(machine.selector("{machine.type_name(owner)}_{n}")))
}

pub fn Draft.define_all(edit self) {
  for id, interface in @interfaces {
    _ = @machine.define_interface(Text(@machine.type_name(id)), interface)
  }

  for id, class in @classes {
    _ = @machine.define_class(Text(@machine.type_name(id)), class)
  }
}

// Returns the owner of each name that the class understands. No two interfaces share a name.
pub fn Draft.owners(self, class: TypeId) -> Map<Selector, TypeId> {
  var found = Map<Selector, TypeId>(), id = class
  loop {
    definition = @classes[id]
    for method in definition.methods { _ = found.get_or_insert(method.selector, id) }
    for interface in definition.implements {
      for method in @interfaces[interface].defaults { found[method.selector] = interface }
    }

    id = definition.extends else return found
  }
}
