// The plain search of the hierarchy that the machine's answers are proved to agree with. It looks
// through the definitions as they were given, oldest first in the list, and it's never run.

part of dispatch

// What a type says about itself. An interface has no superclass, and its methods are defaults.
spec data Outline {
  is_interface: Bool,
  superclass: TypeId?,
  interfaces: List<TypeId>,
  selectors: List<Selector>,
}

spec data Definition { id: TypeId, outline: Outline }

spec fn Class.outline(self) -> Outline {
  selectors = @methods.map(method => method.selector)
  Outline { is_interface: false, superclass: @extends, interfaces: @implements, selectors }
}

spec fn Interface.outline(self) -> Outline {
  selectors = @defaults.map(method => method.selector)
  Outline { is_interface: true, superclass: none, interfaces: @extends, selectors }
}

// A class that implements the interface, and says nothing else.
spec fn implementer(interface: TypeId) -> Outline {
  Outline { is_interface: false, superclass: none, interfaces: [interface], selectors: [] }
}

// Whether `id` is defined, and is `ancestor` or inherits from it.
spec fn descends(known: [Definition], id: TypeId, ancestor: TypeId) -> Bool {
  decreases (known.size, 0)

  latest = known.last() else return false
  earlier = known[..known.size - 1]
  if latest.id != id { return descends(earlier, id, ancestor) }
  id == ancestor or inherits(earlier, latest.outline, ancestor)
}

spec fn inherits(known: [Definition], outline: Outline, ancestor: TypeId) -> Bool {
  decreases (known.size, 1)

  (outline.superclass is some(parent) and descends(known, parent, ancestor))
    or any interface in outline.interfaces { descends(known, interface, ancestor) }
}

spec fn defines_class(known: [Definition], id: TypeId) -> Bool {
  any definition in known { definition.id == id and not definition.outline.is_interface }
}

// Returns the nearest class, from this one up, that has a method of its own for the selector.
spec fn nearest_class(known: [Definition], id: TypeId, selector: Selector) -> TypeId? {
  latest = try known.last()
  earlier = known[..known.size - 1]
  if latest.id != id { return nearest_class(earlier, id, selector) }
  if latest.outline.is_interface { return none }
  if latest.outline.selectors.has(selector) { return id }
  nearest_class(earlier, try latest.outline.superclass, selector)
}

// Whether `id` is an interface that has a default of its own for the selector.
spec fn has_default(known: [Definition], id: TypeId, selector: Selector) -> Bool {
  latest = known.last() else return false
  if latest.id != id { return has_default(known[..known.size - 1], id, selector) }
  latest.outline.is_interface and latest.outline.selectors.has(selector)
}

// Whether a call on the class should run the method of `owner`, or with none, not be understood. A
// class's method beats every default, and a default has to extend all the others.
spec fn finds(known: [Definition], class: TypeId, selector: Selector, owner: TypeId?) -> Bool {
  opaque

  if nearest_class(known, class, selector) is some(nearest) { return owner == nearest }
  (if owner is some(best) {
    descends(known, class, best) and has_default(known, best, selector)
  } else {
    true
  })
    and every other: TypeId {
      if descends(known, class, other) and has_default(known, other, selector) {
        owner is some(best) and descends(known, best, other)
      }
    }
}

// The search never leaves a choice of two answers.
pub proof fn finds_one_answer(
  machine: Machine,
  class: TypeId,
  selector: Selector,
  a: TypeId?,
  b: TypeId?,
) {
  claim if finds(machine.known, class, selector, a) and finds(machine.known, class, selector, b) {
    a == b
  }
}

// Whether neither a new class nor any of its superclasses has a method of its own for the selector.
spec fn lacks_method(known: [Definition], class: Outline, selector: Selector) -> Bool {
  not class.selectors.has(selector)
    and not (class.superclass is some(parent)
      and nearest_class(known, parent, selector) is not none)
}

spec fn is_offered(
  known: [Definition],
  class: Outline,
  selector: Selector,
  interface: TypeId,
) -> Bool {
  inherits(known, class, interface) and has_default(known, interface, selector)
}

// Whether a new class is offered this interface's default, and none that overrides it.
spec fn is_unbeaten(
  known: [Definition],
  class: Outline,
  selector: Selector,
  interface: TypeId,
) -> Bool {
  is_offered(known, class, selector, interface) and every other: TypeId {
    if is_offered(known, class, selector, other) and descends(known, other, interface) {
      other == interface
    }
  }
}

// Whether the method calls the default of an interface that inherits two unrelated ones.
spec fn calls_conflict(known: [Definition], method: Method) -> Bool {
  any at in 0..method.code.size { calls_conflict_at(known, method, at) }
}

// Whether the instruction at that position is such a call.
spec fn calls_conflict_at(known: [Definition], method: Method, at: Int) -> Bool {
  method.code.get(at) is some(:call_default(interface, selector))
    and has_conflict(known, implementer(interface), selector)
}

// Whether a new class would have to pick between two unrelated defaults.
spec fn has_conflict(known: [Definition], class: Outline, selector: Selector) -> Bool {
  lacks_method(known, class, selector) and any a: TypeId {
    any b: TypeId {
      a != b and is_unbeaten(known, class, selector, a) and is_unbeaten(known, class, selector, b)
    }
  }
}
