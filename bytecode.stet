// The instructions that a host writes, and the check that each method passes before it's accepted.

part of dispatch

// An instruction for a stack machine. An operation's left operand is pushed first.
pub type Op =
  | nil
  | int(Int)
  // Pushes the object that the method was called on.
  | receiver
  // Locals are numbered from 0. The arguments come first, and the rest start as nil.
  | load(u16)
  | store(u16)
  // A method can reach only its receiver's fields. The superclass's are numbered first.
  | get_field(u32)
  | set_field(u32)
  | duplicate
  | drop
  // These take two ints. Division rounds toward 0, and a result that doesn't fit is a fault.
  | add
  | subtract
  | multiply
  | divide
  | remainder
  // The comparisons push 1 or 0. `less` takes two ints, and an object is equal only to itself.
  | less
  | equal
  // Marks a place to jump to, with any number that the method has no other label for.
  | label(Int)
  | jump(Int)
  // These pop an int, and take any but 0 as true.
  | jump_if(Int)
  | jump_unless(Int)
  // Pushes a new object of the class, whose fields are nil. If the class isn't defined yet, the
  // program pauses to ask the host for it.
  | new(TypeId)
  // Pops a value, and pushes 1 if it's an object of that class or interface, or else 0.
  | is_a(TypeId)
  // Pops a receiver and the arguments that were pushed after it, and pushes the method's result.
  | call(Selector)
  // Pops only the arguments, and runs the superclass's method on this method's receiver.
  | call_super(Selector)
  // The same for an interface's default, which is its own or one that it inherits. This method's
  // type has to implement or extend that interface, at any distance.
  | call_default(TypeId, Selector)
  // Pops a value, pauses to give it to the host, and pushes the host's answer.
  | yield
  // Pops the method's result.
  | return

// `at` is a position in the method's code.
pub data BadCode { selector: Text, at: Int, problem: CodeProblem }

pub table CodeProblem | description: Str {
  stack_underflow     | "the stack has too few values"
  stack_mismatch      | "two paths arrive with stacks of different depths"
  missing_return      | "the code runs past its end"
  unknown_label       | "there's no such label"
  duplicate_label     | "the label is already in use"
  no_such_field       | "there's no such field"
  no_super_method     | "there's no such method in a superclass"
  not_own_interface   | "that isn't an interface that this type implements or extends"
  no_default          | "the interface has no such default"
}

// What a method's code can refer to in the type that has it.
type Scope {
  parent: TypeId? = none,
  field_count: Int = 0,
  // The interfaces that its definition lists.
  interfaces: [TypeId],
  // The defaults that a `call_default` in its code may have to choose from.
  defaults: Map<Selector, List<u32>>,
}

// What checking a method has found out.
type Verified {
  // The depth of the stack before each instruction, or none for one that no path reaches.
  depths: List<Int?>,
  // Each label's position.
  labels: Map<Int, Int>,
  // These are for the calls that a path reaches.
  callees: Callees,
}

// What following a method's paths has found so far.
type Paths {
  depths: List<Int?>,
  // The positions of the fixed calls, in the order that they were reached.
  fixed_calls: List<Int> = [],
}

// Whether code that starts with an empty stack can only reach instructions that are safe to run.
spec fn Machine.is_sound(self, code: [Op], scope: Scope, verified: Verified) -> Bool {
  verified.depths.size == code.size
    and has_depth(verified.depths, [], 0, 0)
    and (every label, at in verified.labels { code.get(at) == Op.label(label) })
    and @are_safe(code, scope, verified.labels, verified.depths, [])
    and (every op, method in verified.callees { @is_callee(op, scope, method) })
    and every at, op in code {
      if verified.depths[at] is not none and op is :call_super(_) | :call_default(_, _) {
        verified.callees.has(op)
      }
    }
}

// Whether each fixed call that has a depth is listed.
spec fn Paths.lists_fixed_calls(self, code: [Op]) -> Bool {
  @depths.size == code.size and every at, op in code {
    if @depths[at] is not none and op is :call_super(_) | :call_default(_, _) {
      @fixed_calls.has(at)
    }
  }
}

// Whether each instruction that has a depth finds its operands, uses only what its type has, and
// leads to instructions that have the depth that it leaves. Those may be among the `unvisited`.
spec fn Machine.are_safe(
  self,
  code: [Op],
  scope: Scope,
  labels: Map<Int, Int>,
  depths: [Int?],
  unvisited: [(Int, Int)],
) -> Bool {
  depths.size == code.size and every at, op in code {
    if depths[at] is some(depth) {
      // An unknown selector has no arity, so `stack_effect` wouldn't return.
      is_known =
        not (op is :call(s) | :call_super(s) | :call_default(_, s) and not @has_selector(s))
      (popped, pushed) = if is_known { @stack_effect(op) } else { (0, 0) }
      next = depth + pushed - popped
      is_known
        and popped <= depth
        and @is_in_scope(op, scope)
        and (op is :jump(_) | :return or has_depth(depths, unvisited, at + 1, next))
        and if op is :jump(label) | :jump_if(label) | :jump_unless(label) {
          labels.get(label) is some(target) and has_depth(depths, unvisited, target, next)
        }
    }
  }
}

spec fn Machine.is_in_scope(self, op: Op, scope: Scope) -> Bool {
  match op {
    :get_field(field) | :set_field(field) => field < scope.field_count
    :call_default(interface, _) => not defines_class(@known, interface)
      and ((scope.parent is some(parent) and descends(@known, parent, interface))
        or any listed in scope.interfaces { descends(@known, listed, interface) })
    else => true
  }
}

spec fn has_depth(depths: [Int?], unvisited: [(Int, Int)], at: Int, depth: Int) -> Bool {
  (0 <= at < depths.size and depths[at] is some(known) and known == depth)
    or any place in unvisited { place.0 == at and place.1 == depth }
}

fn Machine.verify(self, method: Method, scope: Scope) -> Verified fails Refusal {
  proved require @can_choose_from(scope.defaults, method)
  claim if succeeds { @is_sound(method.code, scope, result) }
  claim if fails { fails :bad_code(_) or fails :conflict(_) }
  claim if fails :conflict(both) {
    both.caller is some(caller) and calls_conflict_at(@known, method, caller.at)
  }

  labels = @find_labels(method)
  var paths = Paths { depths: List<Int?>.filled(method.code.size, none) }
  flaw = @follow_paths(method.code, scope, labels, edit paths)

  // A method is refused for the first thing that a path meets, and these came before any flaw.
  callees = @choose_callees(method, paths.fixed_calls, scope)
  if flaw is some((at, problem)) { fail @bad_code(method, at, problem) }
  Verified { depths: paths.depths, labels, callees }
}

// Returns each label's position.
fn Machine.find_labels(self, method: Method) -> Map<Int, Int> fails Refusal {
  claim if succeeds {
    every label, at in result { method.code.get(at) == Op.label(label) }
  }

  claim if fails { fails :bad_code(_) }

  var labels = Map<Int, Int>()
  for at, op in method.code {
    if op is :label(label) and labels.put(label, at) is not none {
      fail @bad_code(method, at, :duplicate_label)
    }
  }

  labels
}

// Follows each path as far as it goes, and then the last jump that was passed. It stops at the
// first flaw, and returns that with its position.
fn Machine.follow_paths(
  self,
  code: [Op],
  scope: Scope,
  labels: Map<Int, Int>,
  edit paths: Paths,
) -> (Int, CodeProblem)? {
  proved require paths.depths.size == code.size and every depth in paths.depths { depth is none }
  claim if result is none {
    has_depth(paths.depths, [], 0, 0)
      and @are_safe(code, scope, labels, paths.depths, [])
      and paths.lists_fixed_calls(code)
  }

  var jumps = List<(Int, Int)>(), at = 0, depth = 0
  loop {
    invariant has_depth(paths.depths, jumps + [(at, depth)], 0, 0)
    invariant @are_safe(code, scope, labels, paths.depths, jumps + [(at, depth)])
    invariant paths.lists_fixed_calls(code)

    op = code.get(at) else return (at, :missing_return)
    if paths.depths[at] is some(known) {
      if known != depth { return (at, :stack_mismatch) }
      (at, depth) = jumps.pop() else return none
      continue
    }

    paths.depths[at] = depth
    (popped, pushed) = @stack_effect(op)
    if popped > depth { return (at, :stack_underflow) }
    if @scope_problem(op, scope) is some(problem) { return (at, problem) }
    if op is :call_super(_) | :call_default(_, _) { paths.fixed_calls.push(at) }

    depth += pushed - popped
    if op is :jump(label) | :jump_if(label) | :jump_unless(label) {
      target = labels.get(label) else return (at, :unknown_label)
      jumps.push((target, depth))
    }

    at += 1
    if op is :jump(_) | :return { (at, depth) = jumps.pop() else return none }
  }
}

// Returns how many values an instruction pops, and how many it then pushes.
inline fn Machine.stack_effect(self, op: Op) -> (Int, Int) {
  match op {
    :label(_) | :jump(_) => (0, 0)
    :nil | :int(_) | :receiver | :load(_) | :get_field(_) | :new(_) => (0, 1)
    :store(_) | :set_field(_) | :drop | :jump_if(_) | :jump_unless(_) | :return => (1, 0)
    :is_a(_) | :yield => (1, 1)
    :duplicate => (1, 2)
    :add | :subtract | :multiply | :divide | :remainder | :less | :equal => (2, 1)
    :call(selector) => (@arity(selector) + 1, 1)
    :call_super(selector) | :call_default(_, selector) => (@arity(selector), 1)
  }
}

inline fn Machine.scope_problem(self, op: Op, scope: Scope) -> CodeProblem? {
  match op {
    :get_field(field) | :set_field(field) if field >= scope.field_count => :no_such_field
    :call_default(interface, _) if not @has_interface(scope, interface) => :not_own_interface
    else => none
  }
}

// The type that's being defined isn't in the ancestry yet, so this asks about its parents.
fn Machine.has_interface(self, scope: Scope, id: TypeId) -> Bool {
  @types[id.index].kind == :interface
    and (scope.interfaces.any(listed => @is_subtype(listed, id))
      or (scope.parent is some(parent) and @is_subtype(parent, id)))
}

fn Machine.bad_code(self, method: Method, at: Int, problem: CodeProblem) -> Refusal {
  :bad_code(BadCode { selector: @selector_name(method.selector), at, problem })
}
