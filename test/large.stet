// Checks a machine with thousands of classes against a plain search, and checks what it saves.
import dispatch { Selector, TypeId }
import ../bench/library { Library }

// Returns the type and its ancestors, with each class before its superclass.
// allow(may-not-terminate): a type's parents are defined before it, and this library is shallow.
fn ancestors(built: Library, id: TypeId) -> List<TypeId> {
  var found: List<TypeId> = [id]
  if built.class_definitions.get(id) is some(class) {
    if class.extends is some(parent) { found.append(ancestors(built, parent)) }
    for interface in class.implements { found.append(ancestors(built, interface)) }
  } else {
    for parent in built.interface_definitions[id].extends { found.append(ancestors(built, parent)) }
  }

  found
}

// In this library, no two interfaces have a default for the same name, and no class overrides one.
fn owners(built: Library, class: TypeId) -> Map<Selector, TypeId> {
  var found = Map<Selector, TypeId>()
  for id in ancestors(built, class) {
    methods = built.class_definitions.get(id)?.methods else built.interface_definitions[id].defaults
    for method in methods { _ = found.get_or_insert(method.selector, id) }
  }

  found
}

fn check_answers(built: Library) {
  types = built.classes + built.interfaces
  selectors = Set.of(built.classes.flat_map(class => owners(built, class).keys())).keys()
  for class in built.classes {
    expected = owners(built, class)
    above = Set.of(ancestors(built, class))
    is_right = expected.all(
      (selector, owner) => built.machine.method_owner(class, selector) == owner
    )
      and selectors.count(selector => built.machine.method_owner(class, selector) is not none)
        == expected.size
      and above.all(id => built.machine.is_subtype(class, id))
      and types.count(id => built.machine.is_subtype(class, id)) == above.size
    if not is_right { panic("{built.machine.type_name(class)} has a wrong answer") }
  }
}

fn main() {
  var built = library.build(10_000)
  check_answers(built)
  space = built.machine.space()
  Console.print("{space}")
  if space.methods.reassignments == 0 { panic("no slot was reassigned") }
  if space.methods.bytes * 100 > space.methods.full_bytes { panic("the method table is too large") }
  if space.ancestry.bytes * 8 > space.ancestry.full_bytes { panic("the ancestry is too large") }

  built.machine.compact()
  check_answers(built)
}
