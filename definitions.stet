// Defining classes and interfaces. Every check comes before the first edit, so a refusal changes
// nothing.

part of dispatch

pub data Method { selector: Selector, code: List<Op> }

pub data Class {
  extends: TypeId? = none,
  implements: List<TypeId> = [],
  // How many fields it adds to those of its superclass.
  field_count: u32 = 0,
  methods: List<Method> = [],
  // An abstract class has no objects of its own, so it may lack methods that its interfaces
  // require.
  is_abstract: Bool = false,
}

pub data Interface {
  extends: List<TypeId> = [],
  // A class has to have a method for each of these, though it may be inherited or a default.
  requires: List<Selector> = [],
  defaults: List<Method> = [],
}

pub data MissingMethod { selector: Text, interface: Text }

// Why a definition was refused.
pub type Refusal =
  | already_defined(Text)
  | not_defined(Text)
  | not_a_class(Text)
  | not_an_interface(Text)
  | duplicate_method(Text)
  | conflict(Conflict)
  | missing_method(MissingMethod)
  | bad_code(BadCode)
  | foreign_id

Refusal is Shown {
  fn text(self) -> Text {
    match self {
      :already_defined(name) => "{name} is already defined"
      :not_defined(name) => "{name} has to be defined before a type can inherit from it"
      :not_a_class(name) => "{name} is an interface, where a class is needed"
      :not_an_interface(name) => "{name} is a class, where an interface is needed"
      :duplicate_method(name) => "there are two methods for {name}"
      :conflict(both) => {
        problem = "{both.first} and {both.second} have unrelated defaults for {both.selector}"
        caller = both.caller else return problem
        "in {caller.selector} at {caller.at}, {problem}"
      }
      :missing_method(missing) => "{missing.interface} requires a method for {missing.selector}"
      :bad_code(bad) => "in {bad.selector} at {bad.at}, {bad.problem.description}"
      :foreign_id => "a type or a selector came from another machine"
    }
  }
}

// Defines an interface, whose parents have to be defined already.
pub fn Machine.define_interface(edit self, name: Str, interface: Interface) -> TypeId
    fails Refusal {
  claim if fails :conflict(_) {
    any method in interface.defaults { calls_conflict(old @known, method) }
  }

  claim if fails { identical(self, old self) }
  claim if succeeds {
    @known == old @known + [Definition { id: result, outline: interface.outline() }]
  }

  outline: ProofOnly<Outline> = proof_only(interface.outline())
  @check_is_new(name)
  @check_ids(interface.extends, interface.requires, interface.defaults)
  for parent in interface.extends { @check_is_interface(parent) }
  ancestors = @new_interfaces(none, interface.extends)
  _ = @selectors_of(interface.defaults)
  scope = Scope { interfaces: interface.extends, defaults: @callable_defaults(interface.defaults) }
  verified = interface.defaults.map(method => @verify(method, scope))

  id = @declare(name)
  defaults = @add_methods(id, interface.defaults, scope, verified)
  info = TypeInfo { kind: :interface, required: interface.requires, defaults }
  @record(id, info, none, ancestors, [], outline)
  id
}

// Defines a class, whose superclass and interfaces have to be defined already.
pub fn Machine.define_class(edit self, name: Str, class: Class) -> TypeId fails Refusal {
  spec conflicts = any s: Selector { has_conflict(old @known, class.outline(), s) }
  claim if succeeds { not conflicts }
  claim if fails :conflict(_) {
    conflicts or any method in class.methods { calls_conflict(old @known, method) }
  }

  claim if fails { identical(self, old self) }
  claim if succeeds {
    @known == old @known + [Definition { id: result, outline: class.outline() }]
  }

  outline: ProofOnly<Outline> = proof_only(class.outline())
  @check_is_new(name)
  @check_ids(class.implements, [], class.methods)
  if class.extends is some(parent) {
    @check_ids([parent], [], [])
    @check_is_class(parent)
  }

  for interface in class.implements { @check_is_interface(interface) }
  interfaces = @new_interfaces(class.extends, class.implements)
  prove are_new_ancestors(@known, outline, interfaces)
  own = @selectors_of(class.methods)
  defaults = @choose_defaults(class.extends, interfaces, own, outline)
  if not class.is_abstract {
    @check_is_complete(
      class.extends,
      interfaces,
      selector => own.has(selector) or defaults.has(selector),
    )
  }

  inherited_fields = class.extends.map(parent => @types[parent.index].field_count) else 0
  scope = Scope {
    parent: class.extends,
    field_count: inherited_fields + class.field_count,
    interfaces: class.implements,
    defaults: @callable_defaults(class.methods),
  }

  verified = class.methods.map(method => @verify(method, scope))

  id = @declare(name)
  kind: Kind = if class.is_abstract { :abstract_class } else { :class }
  info = TypeInfo { kind, field_count: scope.field_count }
  var entries = @add_methods(id, class.methods, scope, verified)
  spec added = entries
  entries.append(defaults.values())
  proof own_and_chosen_suffice(@code, @known, Definition { id, outline }, added, defaults, entries)
  @record(id, info, class.extends, interfaces, entries, outline)
  id
}

fn Machine.check_is_new(self, name: Str) fails Refusal {
  claim if succeeds and @type_ids.get(name) is some(id) { not descends(@known, id, id) }

  if @type_ids.get(name) is some(id) and @is_defined(id) { fail :already_defined(name) }
}

// An id that this machine never gave out would otherwise cause a panic, perhaps much later.
fn Machine.check_ids(self, types: [TypeId], selectors: [Selector], methods: [Method])
    fails Refusal {
  is_known = types.all(id => @has_type(id))
    and selectors.all(selector => @has_selector(selector))
    and methods.all(
      method => @has_selector(method.selector) and method.code.all(op => @has_ids_of(op))
    )
  if not is_known { fail :foreign_id }
}

fn Machine.has_type(self, id: TypeId) -> Bool { id.index < @types.size }

fn Machine.has_selector(self, selector: Selector) -> Bool { selector.index < @selector_ids.size }

fn Machine.has_ids_of(self, op: Op) -> Bool {
  match op {
    :new(id) | :is_a(id) => @has_type(id)
    :call(selector) | :call_super(selector) => @has_selector(selector)
    :call_default(id, selector) => @has_type(id) and @has_selector(selector)
    else => true
  }
}

fn Machine.check_is_class(self, id: TypeId) fails Refusal {
  match @types[id.index].kind {
    :class | :abstract_class => {}
    :interface => fail :not_a_class(@type_name(id))
    :undefined => fail :not_defined(@type_name(id))
  }
}

fn Machine.check_is_interface(self, id: TypeId) fails Refusal {
  match @types[id.index].kind {
    :interface => {}
    :class | :abstract_class => fail :not_an_interface(@type_name(id))
    :undefined => fail :not_defined(@type_name(id))
  }
}

// Checks that a new class inherits or `adds` every method that its interfaces require.
fn Machine.check_is_complete(
  self,
  parent: TypeId?,
  interfaces: [TypeId],
  adds: fn(Selector) -> Bool,
) fails Refusal {
  var unchecked = copy interfaces
  if parent is some(class) and @types[class.index].kind == :abstract_class {
    unchecked.append(@ancestors(class))
  }

  for interface in unchecked.sorted_by(id => id.index) {
    for required in @types[interface.index].required {
      if not adds(required) and @inherited_method(parent, required) is none {
        selector = @selector_name(required)
        fail :missing_method(MissingMethod { selector, interface: @type_name(interface) })
      }
    }
  }
}

fn Machine.selectors_of(self, methods: [Method]) -> Set<Selector> fails Refusal {
  spec listed = methods.map(method => method.selector)
  claim if succeeds {
    are_distinct(listed) and every s: Selector { result.has(s) == listed.has(s) }
  }

  var selectors = Set<Selector>()
  for done, method in methods {
    invariant are_distinct(listed[..done])
    invariant every s: Selector { selectors.has(s) == listed[..done].has(s) }

    if not selectors.add(method.selector) {
      fail :duplicate_method(@selector_name(method.selector))
    }
  }

  selectors
}

// Returns the listed interfaces and all that they extend, apart from those that the parent has.
fn Machine.new_interfaces(self, parent: TypeId?, listed: [TypeId]) -> List<TypeId> {
  claim every a: TypeId {
    result.has(a)
      == ((any i in listed { descends(@known, i, a) })
        and not (parent is some(p) and descends(@known, p, a)))
  }

  var found = Set<TypeId>()
  for done, interface in listed {
    invariant every a: TypeId {
      found.has(a) == any i in listed[..done] { descends(@known, i, a) }
    }

    found.extend(@ancestors(interface))
  }

  found.keys().filter(ancestor => not (parent is some(class) and @is_subtype(class, ancestor)))
}

// Includes the type itself.
fn Machine.ancestors(self, id: TypeId) -> List<TypeId> {
  claim every a: TypeId { result.has(a) == descends(@known, id, a) }

  @ancestry.entries(id.index).map(index => TypeId { index })
}

fn Machine.add_methods(
  edit self,
  owner: TypeId,
  methods: [Method],
  scope: Scope,
  verified: [Verified],
) -> List<u32> {
  // No code gets into the machine without passing the check.
  proved require verified.size == methods.size
    and every i, method in methods { @is_sound(method.code, scope, verified[i]) }

  spec selectors = methods.map(method => method.selector)
  claim @code.has_methods_of(old @code) and are_methods(@code, result, owner, selectors)

  var translation = Translation {}, addresses = List<u32>()
  for i, method in methods {
    addresses.push(@add_method(owner, method, verified[i], edit translation))
  }

  addresses
}
