// A plain version of the machine, written from the spec. It keeps the definitions as they were
// given, and searches them to answer each question.
import dispatch { Class, Interface, Selector, TypeId }

pub type Model { classes: Map<TypeId, Class> = Map(), interfaces: Map<TypeId, Interface> = Map() }

pub fn Model.new() -> Model { Model {} }

pub fn Model.add_class(edit self, id: TypeId, take class: Class) { @classes[id] = class }

pub fn Model.add_interface(edit self, id: TypeId, take interface: Interface) {
  @interfaces[id] = interface
}

pub fn Model.is_subtype(self, id: TypeId, ancestor: TypeId) -> Bool {
  if @classes.get(id) is some(class) {
    return id == ancestor
      or (class.extends is some(parent) and @is_subtype(parent, ancestor))
      or class.implements.any(interface => @is_subtype(interface, ancestor))
  }

  interface = @interfaces.get(id) else return false
  id == ancestor or interface.extends.any(parent => @is_subtype(parent, ancestor))
}

// Returns the nearest class, from this one up, that has a method for the selector.
pub fn Model.search(self, id: TypeId, selector: Selector) -> TypeId? {
  class = @classes[id]
  if class.methods.any(method => method.selector == selector) { return id }
  @search(try class.extends, selector)
}
