// What can go wrong in a program.

part of dispatch

// `place` is none if the fault was in the host's own request.
pub data Fault { problem: Problem, place: Place? = none }

// `at` is a position in the code of the method that `owner` has for `selector`.
pub data Place { owner: Text, selector: Text, at: Int }

pub type Problem =
  | not_defined(Text)
  // It's an interface or an abstract class.
  | abstract_type(Text)
  | heap_limit
  // The host should have passed this many values.
  | wrong_count(Int)
  | foreign_object

Fault is Shown {
  fn text(self) -> Text {
    problem = describe(@problem)
    place = @place else return problem
    "in {place.owner}.{place.selector} at {place.at}, {problem}"
  }
}

fn describe(problem: Problem) -> Text {
  match problem {
    :not_defined(name) => "{name} isn't defined"
    :abstract_type(name) => "{name} is abstract, so it can't have objects of its own"
    :heap_limit => "the program's objects would exceed max_heap"
    :wrong_count(expected) => "expected {expected.with_noun("value", "values")}"
    :foreign_object => "the object belongs to another program"
  }
}

fn Machine.cannot_create(self, class: TypeId) -> Problem {
  name = @type_name(class)
  if @is_defined(class) { :abstract_type(name) } else { :not_defined(name) }
}
