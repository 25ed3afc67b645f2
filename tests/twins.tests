// A machine and the plain model of it, which are given the same definitions.
import dispatch { Class, Interface, Machine, Selector, TypeId }
import ./model { Model }

pub data Twins { machine: Machine = Machine.new(), model: Model = Model.new() }

pub fn Twins.selector(edit self, name: Str, arity: Int = 0) -> Selector {
  selector = @machine.selector(name, u16(arity))
  @model.add_selector(selector, arity)
  selector
}

// The model only gets a type that the machine has accepted.
pub fn Twins.define_class(edit self, name: Str, class: Class) -> TypeId {
  id = @machine.define_class(name, class)
  @model.add_class(id, name, class)
  id
}

pub fn Twins.define_interface(edit self, name: Str, interface: Interface) -> TypeId {
  id = @machine.define_interface(name, interface)
  @model.add_interface(id, name, interface)
  id
}
