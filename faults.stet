// What can go wrong in a program.

part of dispatch

// `place` is none if the fault was in the host's own request.
pub data Fault { problem: Problem, place: Place? = none }

// `at` is a position in the code of the method that `owner` has for `selector`.
pub data Place { owner: Text, selector: Text, at: Int }

// `receiver` is a class's name, "nil" or "an int".
pub data NotUnderstood { receiver: Text, selector: Text }

pub type Problem =
  | not_understood(NotUnderstood)
  | not_an_int
  | overflow
  | division_by_zero
  | not_defined(Text)
  // It's an interface or an abstract class.
  | abstract_type(Text)
  | stack_limit
  | heap_limit
  // The host should have passed this many values.
  | wrong_count(Int)
  // The reference leads to none of this program's objects, though it may once have.
  | foreign_object
  // The host released an object that it has no hold on.
  | not_held
  | cannot_yield
  | not_started
  | not_yielded

Fault is Shown {
  fn text(self) -> Text {
    problem = describe(@problem)
    place = @place else return problem
    "in {place.owner}.{place.selector} at {place.at}, {problem}"
  }
}

fn describe(problem: Problem) -> Text {
  match problem {
    :not_understood(call) => "{call.receiver} doesn't understand {call.selector}"
    :not_an_int => "an operand isn't an int"
    :overflow => "the result doesn't fit in 64 bits"
    :division_by_zero => "the divisor is 0"
    :not_defined(name) => "{name} isn't defined"
    :abstract_type(name) => "{name} is abstract, so it can't have objects of its own"
    :stack_limit => "the calls in progress would exceed max_stack"
    :heap_limit => "the program's live objects would exceed max_heap"
    :wrong_count(expected) => "expected {expected.with_noun("value", "values")}"
    :foreign_object => "the object has been reclaimed, or belongs to another program"
    :not_held => "the host has no hold on the object"
    :cannot_yield => "a method can yield only if it was begun with start"
    :not_started => "the program has no call to run"
    :not_yielded => "the program isn't waiting for an answer"
  }
}

fn Machine.cannot_create(self, class: TypeId) -> Problem {
  name = @type_name(class)
  if @is_defined(class) { :abstract_type(name) } else { :not_defined(name) }
}

fn Machine.not_understood(self, receiver: Word, selector: Selector) -> Problem {
  name = match receiver {
    :nil => "nil"
    :int(_) => "an int"
    :object(object) => @type_name(object.class)
  }

  :not_understood(NotUnderstood { receiver: name, selector: @selector_name(selector) })
}

// Returns a fault at a position in the method that has that address.
fn Machine.fault(self, address: u32, at: Int, take problem: Problem) -> Fault {
  (selector, method) = @code.method_around(address)
  owner = @type_name(@owner_of(method.address))
  Fault { problem, place: Place { owner, selector: @selector_name(selector), at } }
}
