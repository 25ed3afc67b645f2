// Runs stack code just as it's written, and searches the model's hierarchy at each call.
import dispatch { Fault, Machine, Op, Selector, TypeId, Value }
import ./model { Model }

// What the host can see of a run. A fault names its method's owner and its position.
pub type Event = yielded(Seen) | returned(Seen) | fault(Text, TypeId, Int)
pub type Seen = nil | int(Int) | object(TypeId)

type PlainValue = nil | int(Int) | object(Int)
type PlainObject { class: TypeId, fields: Map<u32, PlainValue> = Map() }
type Halt = fault(Text, TypeId, Int) | gave_up

type Plain {
  arities: Map<Selector, Int>,
  objects: List<PlainObject> = [],
  events: List<Event> = [],
  steps_left: Int = 400,
}

// Calls a method on a new object, and answers each yield with the number of yields so far. If the
// run is long, it returns just the first events.
pub fn plain_events(
  model: Model,
  arities: Map<Selector, Int>,
  class: TypeId,
  selector: Selector,
) -> List<Event> {
  var plain = Plain { arities, objects: [PlainObject { class }] }
  owner = model.method_owner(class, selector) else panic("the class understands the selector")
  arguments = List.filled_by(arities[selector], n => PlainValue.int(n + 3))
  value = plain.run(model, owner, selector, 0, arguments) catch halt {
    if halt is :fault(name, by_owner, at) { plain.events.push(:fault(name, by_owner, at)) }
    return plain.events
  }

  plain.events + [Event.returned(plain.seen(value))]
}

// These two show what the real machine did in the same terms.
pub fn event_of(edit machine: Machine, fault: Fault) -> Event {
  place = fault.place else panic("the fault is in a method")
  name = match fault.problem {
    :not_understood(_) => "not_understood"
    :not_an_int => "not_an_int"
    :overflow => "overflow"
    :division_by_zero => "division_by_zero"
    :abstract_type(_) => "abstract_type"
    else => "{fault}"
  }

  :fault(name, machine.declare(place.owner), place.at)
}

pub fn seen(value: Value) -> Seen {
  match value {
    :nil => :nil
    :int(n) => :int(n)
    :object(object) => :object(object.class)
  }
}

fn Plain.seen(self, value: PlainValue) -> Seen {
  match value {
    :nil => :nil
    :int(n) => :int(n)
    :object(id) => :object(@objects[id].class)
  }
}

fn Plain.run(
  edit self,
  model: Model,
  owner: TypeId,
  selector: Selector,
  receiver: Int,
  arguments: [PlainValue],
) -> PlainValue fails Halt {
  code = model.code(owner, selector)
  var stack = List<PlainValue>(), locals = Map<Int, PlainValue>(), at = 0
  for n, argument in arguments { locals[n] = argument }
  loop {
    if @steps_left == 0 { fail :gave_up }
    @steps_left -= 1
    op = code[at]
    match op {
      :nil => stack.push(:nil)
      :int(n) => stack.push(:int(n))
      :receiver => stack.push(:object(receiver))
      :load(local) => stack.push(locals.get(local) else :nil)
      :store(local) => locals[local] = pop(edit stack)
      :get_field(field) => stack.push(@objects[receiver].fields.get(field) else :nil)
      :set_field(field) => @objects[receiver].fields[field] = pop(edit stack)
      :duplicate => stack.push(stack[stack.size - 1])
      :drop => _ = pop(edit stack)
      :add | :subtract | :multiply | :divide | :remainder | :less => {
        [:int(x), :int(y)] =
          stack.split_off(stack.size - 2) else fail :fault("not_an_int", owner, at)
        if y == 0 and op is :divide | :remainder { fail :fault("division_by_zero", owner, at) }
        stack.push(:int(Int.of(calculate(op, x, y)) else fail :fault("overflow", owner, at)))
      }
      :equal => {
        operands = stack.split_off(stack.size - 2)
        stack.push(:int(Int(operands[0] == operands[1])))
      }
      :label(_) => {}
      :jump(label) => at = find_label(code, label)
      :jump_if(label) | :jump_unless(label) => {
        :int(n) = pop(edit stack) else fail :fault("not_an_int", owner, at)
        if (n != 0) == (op is :jump_if(_)) { at = find_label(code, label) }
      }
      :new(class) => {
        if not model.has_objects(class) { fail :fault("abstract_type", owner, at) }
        stack.push(:object(@objects.size))
        @objects.push(PlainObject { class })
      }
      :is_a(ancestor) => {
        passes = @seen(pop(edit stack)) is :object(class) and model.is_subtype(class, ancestor)
        stack.push(:int(Int(passes)))
      }
      :call(called) => {
        passed = stack.split_off(stack.size - @arities[called])
        :object(id) = pop(edit stack) else fail :fault("not_understood", owner, at)
        found = model.method_owner(@objects[id].class, called)
          else fail :fault("not_understood", owner, at)
        stack.push(@run(model, found, called, id, passed))
      }
      :call_super(called) => {
        passed = stack.split_off(stack.size - @arities[called])
        found = model.super_owner(owner, called) else panic("the class was accepted")
        stack.push(@run(model, found, called, receiver, passed))
      }
      :yield => {
        @events.push(:yielded(@seen(pop(edit stack))))
        stack.push(:int(@events.size))
      }
      :return => return pop(edit stack)
    }

    at += 1
  }
}

fn calculate(op: Op, x: i128, y: i128) -> i128 {
  match op {
    :add => x + y
    :subtract => x - y
    :multiply => x * y
    :divide => x / y
    :remainder => x % y
    :less => if x < y { 1 } else { 0 }
    else => panic("it isn't arithmetic")
  }
}

fn pop(edit stack: List<PlainValue>) -> PlainValue {
  stack.pop() else panic("the code was accepted")
}

fn find_label(code: [Op], label: Int) -> Int {
  code.find(:label(label)) else panic("the code was accepted")
}
