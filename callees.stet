// Chooses the method that each `call_super` and `call_default` runs. These are *fixed* calls, since
// the receiver's class has no say, and the choice is made when the caller's type is defined.

part of dispatch

// The address of the method that each fixed call runs.
type Callees = Map<Op, u32>

// Whether that's the method which the superclass has, or the default that the plain search finds.
spec fn Machine.is_callee(self, op: Op, scope: Scope, method: u32) -> Bool {
  match op {
    :call_super(selector) =>
      scope.parent is some(parent) and @method_table.get(parent.index, selector.index) == method
    :call_default(interface, selector) =>
      is_right_choice(@code, @known, implementer(interface), selector, method)
    else => false
  }
}

// Whether the instructions at those positions all have callees, and every callee is right.
spec fn Machine.has_callees(
  self,
  code: [Op],
  calls: [Int],
  scope: Scope,
  callees: Callees,
) -> Bool {
  (every op, method in callees { @is_callee(op, scope, method) })
    and every at in calls { code.get(at) is some(op) and callees.has(op) }
}

// Chooses for the calls at those positions, in order, and fails at the first that has no method.
fn Machine.choose_callees(self, method: Method, calls: [Int], scope: Scope) -> Callees
    fails Refusal {
  proved require @can_choose_from(scope.defaults, method)
  claim if succeeds { @has_callees(method.code, calls, scope, result) }
  claim if fails { fails :bad_code(_) or fails :conflict(_) }
  claim if fails :conflict(both) {
    both.caller is some(caller) and calls_conflict_at(@known, method, caller.at)
  }

  var callees = Callees()
  for done, at in calls {
    invariant @has_callees(method.code, calls[..done], scope, callees)

    op = method.code[at]
    _ = callees.get_or_insert_by(op, () => @choose_callee(method, at, scope))
  }

  callees
}

fn Machine.choose_callee(self, method: Method, at: Int, scope: Scope) -> u32 fails Refusal {
  proved require @can_choose_from(scope.defaults, method)

  match method.code[at] {
    :call_super(selector) =>
      @inherited_method(scope.parent, selector) else fail @bad_code(method, at, :no_super_method)
    :call_default(interface, selector) => {
      caller = Caller { selector: method.selector, at }
      @interface_default(interface, selector, scope.defaults, caller)
        else fail @bad_code(method, at, :no_default)
    }
    else => panic("only a fixed call has a callee")
  }
}
