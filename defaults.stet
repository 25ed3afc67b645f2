// Decides which interface defaults a new class gets. A method is named by its address.

part of dispatch

// Two interfaces have a default for the selector, and neither extends the other.
pub data Conflict { selector: Text, first: Text, second: Text }

// Returns the defaults that go in the row of a class that has the `own` selectors, and adds
// `interfaces` to those of its parent.
fn Machine.choose_defaults(
  self,
  parent: TypeId?,
  interfaces: [TypeId],
  own: Set<Selector>,
) -> Map<Selector, u32> fails Refusal {
  var offers = Map<Selector, List<u32>>()
  for interface in interfaces {
    for method in @types[interface.index].defaults {
      selector = selector_at(@code.fused, method)
      if not own.has(selector) { offers.get_or_insert(selector, []).push(method) }
    }
  }

  var chosen = Map<Selector, u32>()
  for selector, offered in offers {
    var candidates = copy offered
    if @inherited_method(parent, selector) is some(inherited) {
      if not @is_default(inherited) { continue }

      // This one overrides all the parent's other defaults, or the parent would have been refused.
      candidates.insert(0, inherited)
    }

    best = @most_specific(candidates)
    rivals = candidates.filter(other => not @overrides(best, other))
    if not rivals.is_empty() { fail :conflict(@conflict(best, @most_specific(rivals))) }
    chosen[selector] = best
  }

  chosen
}

fn Machine.inherited_method(self, parent: TypeId?, selector: Selector) -> u32? {
  @find_method(try parent, selector)?.address
}

fn Machine.is_default(self, method: u32) -> Bool {
  @types[@owner_of(method).index].kind == :interface
}

// A method counts as overriding itself.
fn Machine.overrides(self, method: u32, other: u32) -> Bool {
  @is_subtype(@owner_of(method), @owner_of(other))
}

// Returns a candidate that no other one overrides.
fn Machine.most_specific(self, candidates: [u32]) -> u32 {
  require not candidates.is_empty()

  var best = candidates[0]
  for method in candidates {
    if @overrides(method, best) { best = method }
  }

  best
}

// The interface that was defined first is named first.
fn Machine.conflict(self, method: u32, rival: u32) -> Conflict {
  Conflict {
    selector: @selector_name(selector_at(@code.fused, method)),
    first: @type_name(@owner_of(min(method, rival))),
    second: @type_name(@owner_of(max(method, rival))),
  }
}
