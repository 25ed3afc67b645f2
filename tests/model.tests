// A plain version of the machine, written from the spec. It keeps the definitions as they were
// given, and searches them to answer each question.
import dispatch { Class, Interface, Method, Op, Selector, TypeId }

pub type Model {
  arities: Map<Selector, Int> = Map(),
  names: Map<TypeId, Text> = Map(),
  classes: Map<TypeId, Class> = Map(),
  interfaces: Map<TypeId, Interface> = Map(),
}

pub fn Model.new() -> Model { Model {} }

pub fn Model.add_selector(edit self, selector: Selector, arity: Int) { @arities[selector] = arity }

pub fn Model.add_class(edit self, id: TypeId, name: Str, take class: Class) {
  @names[id] = name
  @classes[id] = class
}

pub fn Model.add_interface(edit self, id: TypeId, name: Str, take interface: Interface) {
  @names[id] = name
  @interfaces[id] = interface
}

pub fn Model.selectors(self) -> List<Selector> { @arities.keys() }

pub fn Model.arity(self, selector: Selector) -> Int { @arities[selector] }

pub fn Model.name(self, id: TypeId) -> Text { @names[id] }

pub fn Model.is_subtype(self, id: TypeId, ancestor: TypeId) -> Bool {
  if @classes.get(id) is some(class) {
    return id == ancestor
      or (class.extends is some(parent) and @is_subtype(parent, ancestor))
      or class.implements.any(interface => @is_subtype(interface, ancestor))
  }

  interface = @interfaces.get(id) else return false
  id == ancestor or interface.extends.any(parent => @is_subtype(parent, ancestor))
}

// Returns the types whose methods could answer a call. Two or more are a conflict.
pub fn Model.search(self, class: Class, id: TypeId, selector: Selector) -> List<TypeId> {
  if @search_classes(class, id, selector) is some(owner) { return [owner] }

  @unbeaten(@interfaces.keys().filter(interface => @implements(class, interface)), selector)
}

// Returns the interfaces whose defaults this one has or inherits. Two or more are a conflict.
pub fn Model.default_owners(self, interface: TypeId, selector: Selector) -> List<TypeId> {
  @unbeaten(@interfaces.keys().filter(other => @is_subtype(interface, other)), selector)
}

// Returns those of the interfaces that have a default which none of the others overrides.
fn Model.unbeaten(self, interfaces: [TypeId], selector: Selector) -> List<TypeId> {
  offers = interfaces.filter(interface => has_method(@interfaces[interface].defaults, selector))
  offers.filter(offer => not offers.any(other => other != offer and @is_subtype(other, offer)))
}

// Returns the nearest class, from this one up, that has a method for the selector.
fn Model.search_classes(self, class: Class, id: TypeId, selector: Selector) -> TypeId? {
  if has_method(class.methods, selector) { return id }
  parent = try class.extends
  @search_classes(@classes[parent], parent, selector)
}

pub fn Model.implements(self, class: Class, interface: TypeId) -> Bool {
  class.implements.any(listed => @is_subtype(listed, interface))
    or (class.extends is some(parent) and @is_subtype(parent, interface))
}

// Returns the class's interfaces that require the selector.
pub fn Model.requirers(self, class: Class, selector: Selector) -> List<TypeId> {
  @interfaces.keys().filter(id => @implements(class, id) and @interfaces[id].requires.has(selector))
}

pub fn Model.method_owner(self, id: TypeId, selector: Selector) -> TypeId? {
  owners = @search(@classes[id], id, selector)
  expect owners.size <= 1
  expect owners.size == 1
    or @classes[id].is_abstract
    or @requirers(@classes[id], selector).is_empty()
  owners.first()
}

pub fn Model.super_owner(self, class: TypeId, selector: Selector) -> TypeId? {
  @method_owner(try @classes[class].extends, selector)
}

pub fn Model.code(self, owner: TypeId, selector: Selector) -> List<Op> {
  methods = if @classes.has(owner) { @classes[owner].methods } else { @interfaces[owner].defaults }
  methods.first_where(method => method.selector == selector)?.code else panic("it's the owner")
}

pub fn Model.has_objects(self, id: TypeId) -> Bool {
  @classes.get(id) is some(class) and not class.is_abstract
}

pub fn Model.field_count(self, id: TypeId) -> Int {
  class = @classes[id]
  class.field_count + if class.extends is some(parent) { @field_count(parent) } else { 0 }
}

fn has_method(methods: [Method], selector: Selector) -> Bool {
  methods.any(method => method.selector == selector)
}

// A method for tests that don't run it.
pub fn stub(selector: Selector) -> Method { Method { selector, code: [:nil, :return] } }

pub fn returning(selector: Selector, n: Int) -> Method {
  Method { selector, code: [:int(n), :return] }
}
