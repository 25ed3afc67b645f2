// Runs stack code just as it's written, and searches the model's hierarchy at each call.
import dispatch { Op, Selector, TypeId }
import ./model { Model }

// What the host can see of a run. A fault names its problem, its method's owner and its position.
pub type Event = yielded(Seen) | returned(Seen) | fault(Text, Text, Int)
pub type Seen = nil | int(Int) | object(TypeId)

type PlainValue = nil | int(Int) | object(Int)
type PlainObject { class: TypeId, fields: Map<u32, PlainValue> = Map() }
type Halt = fault(Text, TypeId, Int) | gave_up

type Plain {
  objects: List<PlainObject> = [],
  events: List<Event> = [],
  steps_left: Int = 400,
  // Live objects are only counted if there's a limit.
  max_heap: Int? = none,
  // The receiver, locals and operands of each call that's waiting for another.
  waiting: List<List<PlainValue>> = [],
  heap: HeapHistory = HeapHistory {},
}

// How many objects are live, and how many values they take.
pub type Census = (Int, Int)

pub data HeapHistory {
  // Each has the number of events so far.
  before_ops: List<(Int, Census)> = [],
  // Each has what was yielded and all that it leads to, as `outline` gives it.
  at_yields: List<(Census, Text)> = [],
  // The most that a creation has needed, with the objects that were live.
  peak: Int = 0,
}

// Calls a method on a new object, and answers each yield with the number of yields so far. If the
// run is long, it returns just the first events.
pub fn plain_events(model: Model, class: TypeId, selector: Selector) -> List<Event> {
  plain_run(model, class, selector, max_heap: none).0
}

// The same with a heap limit, for a host that releases each object once it has looked at it.
pub fn plain_run(
  model: Model,
  class: TypeId,
  selector: Selector,
  max_heap: Int?,
) -> (List<Event>, HeapHistory) {
  var plain = Plain { objects: [PlainObject { class }], max_heap }
  owner = model.method_owner(class, selector) else panic("the class understands the selector")
  arguments = List.filled_by(model.arity(selector), n => PlainValue.int(n + 3))
  value = plain.run(model, owner, selector, 0, arguments) catch halt {
    if halt is :fault(name, by_owner, at) {
      plain.events.push(:fault(name, model.name(by_owner), at))
    }

    return (plain.events, plain.heap)
  }

  (plain.events + [Event.returned(plain.seen(value))], plain.heap)
}

fn Plain.seen(self, value: PlainValue) -> Seen {
  match value {
    :nil => :nil
    :int(n) => :int(n)
    :object(id) => :object(@objects[id].class)
  }
}

fn Plain.run(
  edit self,
  model: Model,
  owner: TypeId,
  selector: Selector,
  receiver: Int,
  arguments: [PlainValue],
) -> PlainValue fails Halt {
  code = model.code(owner, selector)
  var stack = List<PlainValue>(), locals = Map<Int, PlainValue>(), at = 0
  for n, argument in arguments { locals[n] = argument }
  loop {
    if @steps_left == 0 { fail :gave_up }
    @steps_left -= 1
    op = code[at]
    frame = if @max_heap is none { [] } else { own_values(receiver, locals, stack) }
    census = @census(model, frame)
    @heap.before_ops.push((@events.size, census))
    match op {
      :nil => stack.push(:nil)
      :int(n) => stack.push(:int(n))
      :receiver => stack.push(:object(receiver))
      :load(local) => stack.push(locals.get(local) else :nil)
      :store(local) => locals[local] = pop(edit stack)
      :get_field(field) => stack.push(@objects[receiver].fields.get(field) else :nil)
      :set_field(field) => @objects[receiver].fields[field] = pop(edit stack)
      :duplicate => stack.push(stack[stack.size - 1])
      :drop => _ = pop(edit stack)
      :add | :subtract | :multiply | :divide | :remainder | :less => {
        [:int(x), :int(y)] =
          stack.split_off(stack.size - 2) else fail :fault("not_an_int", owner, at)
        if y == 0 and op is :divide | :remainder { fail :fault("division_by_zero", owner, at) }
        stack.push(:int(Int.of(calculate(op, x, y)) else fail :fault("overflow", owner, at)))
      }
      :equal => {
        operands = stack.split_off(stack.size - 2)
        stack.push(:int(Int(operands[0] == operands[1])))
      }
      :label(_) => {}
      :jump(label) => at = find_label(code, label)
      :jump_if(label) | :jump_unless(label) => {
        :int(n) = pop(edit stack) else fail :fault("not_an_int", owner, at)
        if (n != 0) == (op is :jump_if(_)) { at = find_label(code, label) }
      }
      :new(class) => {
        if not model.has_objects(class) { fail :fault("abstract_type", owner, at) }
        needed = census.1 + 1 + model.field_count(class)
        if @max_heap is some(limit) and needed > limit { fail :fault("heap_limit", owner, at) }
        @heap.peak = max(@heap.peak, needed)
        stack.push(:object(@objects.size))
        @objects.push(PlainObject { class })
      }
      :is_a(ancestor) => {
        passes = @seen(pop(edit stack)) is :object(class) and model.is_subtype(class, ancestor)
        stack.push(:int(Int(passes)))
      }
      :call(called) => {
        passed = stack.split_off(stack.size - model.arity(called))
        :object(id) = pop(edit stack) else fail :fault("not_understood", owner, at)
        found = model.method_owner(@objects[id].class, called)
          else fail :fault("not_understood", owner, at)
        @waiting.push(own_values(receiver, locals, stack))
        stack.push(@run(model, found, called, id, passed))
        @waiting.pop()
      }
      :call_super(called) => {
        passed = stack.split_off(stack.size - model.arity(called))
        found = model.super_owner(owner, called) else panic("the class was accepted")
        @waiting.push(own_values(receiver, locals, stack))
        stack.push(@run(model, found, called, receiver, passed))
        @waiting.pop()
      }
      :call_default(interface, called) => {
        passed = stack.split_off(stack.size - model.arity(called))
        expect model.is_subtype(@objects[receiver].class, interface)
        [found] = model.default_owners(interface, called) else panic("the type was accepted")
        @waiting.push(own_values(receiver, locals, stack))
        stack.push(@run(model, found, called, receiver, passed))
        @waiting.pop()
      }
      :yield => {
        value = pop(edit stack)
        @events.push(:yielded(@seen(value)))
        if @max_heap is not none {
          shown = outline(value, found => @seen(found), found => @fields(model, found))
          @heap.at_yields.push((@census(model, own_values(receiver, locals, stack)), shown))
        }

        stack.push(:int(@events.size))
      }
      :return => return pop(edit stack)
    }

    at += 1
  }
}

fn own_values(
  receiver: Int,
  locals: Map<Int, PlainValue>,
  stack: [PlainValue],
) -> List<PlainValue> {
  [PlainValue.object(receiver)] + locals.values() + stack
}

fn Plain.fields(self, model: Model, value: PlainValue) -> List<PlainValue> {
  :object(id) = value else return []
  object = @objects[id]
  List.filled_by(model.field_count(object.class), n => object.fields.get(u32(n)) else :nil)
}

fn Plain.census(self, model: Model, frame: [PlainValue]) -> Census {
  if @max_heap is none { return (0, 0) }

  found = reachable(@waiting.flatten() + frame, value => @fields(model, value))
  live = found.filter(value => value is :object(_))
  (live.size, live.sum(object => 1 + @fields(model, object).size))
}

// Returns the roots and every value that they lead to, once each.
fn reachable<T: Copy + Equal + Owned>(roots: [T], fields: fn(T) -> List<T>) -> List<T> {
  var found = List<T>(), next = 0
  for root in roots { found.push_unique(root) }
  while next < found.size {
    current = copy found[next]
    for field in fields(current) { found.push_unique(field) }
    next += 1
  }

  found
}

// Describes a value and all that it leads to, with each field as a position in that description.
pub fn outline<T: Copy + Equal + Owned>(
  root: T,
  see: fn(T) -> Seen,
  fields: fn(T) -> List<T>,
) -> Text {
  found = reachable([root], fields)
  lines = found.map(value => {
    name = match see(value) {
      :nil => "nil"
      :int(n) => "{n}"
      :object(_) => "object"
    }

    "{name} {fields(value).filter_map(field => found.find(field))}"
  })

  lines.join(", ")
}

fn calculate(op: Op, x: i128, y: i128) -> i128 {
  match op {
    :add => x + y
    :subtract => x - y
    :multiply => x * y
    :divide => x / y
    :remainder => x % y
    :less => if x < y { 1 } else { 0 }
    else => panic("it isn't arithmetic")
  }
}

fn pop(edit stack: List<PlainValue>) -> PlainValue {
  stack.pop() else panic("the code was accepted")
}

fn find_label(code: [Op], label: Int) -> Int {
  code.find(:label(label)) else panic("the code was accepted")
}
