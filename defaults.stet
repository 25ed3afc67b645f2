// Decides which interface defaults a new class gets, and which one a `call_default` runs. A method
// is named by its address.

part of dispatch

// Two interfaces have a default for the selector, and neither extends the other. `caller` is none
// unless it's a `call_default` that would have to pick between them.
pub data Conflict { selector: Text, first: Text, second: Text, caller: CallSite? = none }

// `at` is a position in the code of the refused type's method for `selector`.
pub data CallSite { selector: Text, at: Int }

// A CallSite before its selector's name has been looked up, which only a conflict needs.
type Caller { selector: Selector, at: Int }

// Returns the defaults that go in the row of a class that has the `own` selectors, and adds
// `interfaces` to those of its parent.
fn Machine.choose_defaults(
  self,
  parent: TypeId?,
  interfaces: [TypeId],
  own: Set<Selector>,
  class: ProofOnly<Outline>,
) -> Map<Selector, u32> fails Refusal {
  proved require parent == class.superclass and if parent is some(p) { is_class(@types, p) }
  proved require are_new_ancestors(@known, class, interfaces)
  proved require every s: Selector { own.has(s) == class.selectors.has(s) }
  claim if fails {
    fails :conflict(_) and any s: Selector { has_conflict(@known, class, s) }
  }

  claim if succeeds {
    every s: Selector { is_right_choice(@code, @known, class, s, result.get(s)) }
  }

  claim if succeeds {
    every s: Selector { not has_conflict(@known, class, s) }
  }

  offers = @defaults_of(interfaces)
  var chosen = Map<Selector, u32>()
  for selector, offered in offers {
    invariant every s: Selector {
      if _rest.has(s) {
        not chosen.has(s)
      } else {
        is_right_choice(@code, @known, class, s, chosen.get(s))
      }
    }

    if own.has(selector) { continue }
    prove offers.get(selector) == offered
    if @choose_default(parent, selector, offered, class) is some(best) { chosen[selector] = best }
  }

  prove every s: Selector { not has_conflict(@known, class, s) } by {
    settles_conflict(self, class, s, chosen.get(s))
  }

  chosen
}

// Returns the defaults of each interface that a `call_default` in these methods names, and of all
// that it extends. Interfaces have no rows in the method table, so they're gathered for each
// definition, and only once however many calls it has.
fn Machine.callable_defaults(self, methods: [Method]) -> Map<Selector, List<u32>> {
  claim every method in methods { @can_choose_from(result, method) }

  @defaults_of(@new_interfaces(none, named_interfaces(methods)))
}

fn named_interfaces(methods: [Method]) -> List<TypeId> {
  claim every method in methods { names_only(method.code, result) }

  var named = Set<TypeId>()
  for done, method in methods {
    for at, op in method.code {
      invariant every earlier in methods[..done] { names_only(earlier.code, named.keys()) }
      invariant names_only(method.code[..at], named.keys())

      if op is :call_default(interface, _) { named.add(interface) }
    }
  }

  named.keys()
}

spec fn names_only(code: [Op], interfaces: [TypeId]) -> Bool {
  every op in code {
    if op is :call_default(interface, _) { interfaces.has(interface) }
  }
}

spec fn Machine.can_choose_from(self, defaults: Map<Selector, List<u32>>, method: Method) -> Bool {
  every op in method.code {
    if op is :call_default(interface, selector) { @lists_defaults(defaults, interface, selector) }
  }
}

// Whether the selector's list has only its defaults, and all that the interface has or inherits.
spec fn Machine.lists_defaults(
  self,
  defaults: Map<Selector, List<u32>>,
  interface: TypeId,
  selector: Selector,
) -> Bool {
  (if defaults.get(selector) is some(methods) {
    every m in methods {
      @code.header(m) is some(h)
        and h.selector == selector
        and has_default(@known, h.owner, selector)
    }
  })
    and every i: TypeId {
      if descends(@known, interface, i) and has_default(@known, i, selector) {
        defaults.get(selector) is some(methods) and any m in methods { @code.header(m)?.owner == i }
      }
    }
}

// Returns the default that the interface has or inherits, which is the one that a class would get
// from it alone. It fails if that class would have a conflict.
fn Machine.interface_default(
  self,
  interface: TypeId,
  selector: Selector,
  defaults: Map<Selector, List<u32>>,
  caller: Caller,
) -> u32? fails Refusal {
  spec class = implementer(interface)
  proved require @lists_defaults(defaults, interface, selector)
  claim if succeeds { is_right_choice(@code, @known, class, selector, result) }
  claim if fails { fails :conflict(_) and has_conflict(@known, class, selector) }
  claim if fails :conflict(both) { both.caller?.at == caller.at }

  offered = (try defaults.get(selector)).filter(method => @is_subtype(interface, @owner_of(method)))
  if offered.is_empty() { return none }
  @winner(offered, caller, proof_only(implementer(interface)), proof_only(selector))
}

// Returns all the defaults that these interfaces have for each selector.
fn Machine.defaults_of(self, interfaces: [TypeId]) -> Map<Selector, List<u32>> {
  claim every s: Selector {
    if result.get(s) is some(methods) {
      methods.size > 0 and every m in methods {
        @code.header(m) is some(h)
          and h.selector == s
          and interfaces.has(h.owner)
          and has_default(@known, h.owner, s)
      }
    }
  }

  claim every s: Selector {
    every i in interfaces {
      if has_default(@known, i, s) {
        result.get(s) is some(methods) and any m in methods { @code.header(m)?.owner == i }
      }
    }
  }

  var all = List<u32>()
  for done, interface in interfaces {
    invariant every m in all {
      @code.header(m) is some(h)
        and interfaces.has(h.owner)
        and has_default(@known, h.owner, h.selector)
    }

    invariant every i in interfaces[..done] {
      i.index < @types.size and every m in @types[i.index].defaults { all.has(m) }
    }

    all.extend(@types[interface.index].defaults)
  }

  @code.by_selector(all)
}

fn Code.by_selector(self, methods: [u32]) -> Map<Selector, List<u32>> {
  proved require every m in methods { @header(m) is not none }
  claim @are_grouped(methods, result)

  var groups = Map<Selector, List<u32>>()
  for done, method in methods {
    invariant @are_grouped(methods[..done], groups)

    groups.get_or_insert(selector_at(@fused, method), []).push(method)
  }

  groups
}

spec fn Code.are_grouped(self, methods: [u32], groups: Map<Selector, List<u32>>) -> Bool {
  (every m in methods {
    @header(m) is some(h) and groups.get(h.selector) is some(group) and group.has(m)
  })
    and every s: Selector {
      if groups.get(s) is some(group) {
        group.size > 0 and every m in group { methods.has(m) and @header(m)?.selector == s }
      }
    }
}

// Returns the best of the parent's default and those that are newly offered, or none if a
// superclass has a method of its own.
fn Machine.choose_default(
  self,
  parent: TypeId?,
  selector: Selector,
  offered: [u32],
  class: ProofOnly<Outline>,
) -> u32? fails Refusal {
  proved require parent == class.superclass and if parent is some(p) { is_class(@types, p) }
  proved require not class.selectors.has(selector) and @are_offered(class, selector, offered)
  proved require every i: TypeId {
    if is_offered(@known, class, selector, i) {
      (parent is some(p) and descends(@known, p, i))
        or any m in offered { @code.header(m)?.owner == i }
    }
  }

  claim if succeeds { is_right_choice(@code, @known, class, selector, result) }
  claim if fails { fails :conflict(_) and has_conflict(@known, class, selector) }

  prove if parent is some(p) {
    finds(@known, p, selector, owner_in(@method_table, @code, p, selector))
  }

  var candidates = copy offered
  if @inherited_method(parent, selector) is some(inherited) {
    if not @is_default(inherited) { return none }

    // This one overrides all the parent's other defaults, or the parent would have been refused.
    candidates.insert(0, inherited)
  }

  @winner(candidates, caller: none, class, proof_only(selector))
}

spec fn Machine.are_offered(self, class: Outline, selector: Selector, methods: [u32]) -> Bool {
  every m in methods {
    @code.header(m) is some(h)
      and h.selector == selector
      and is_offered(@known, class, selector, h.owner)
  }
}

// Whether each default that the class is offered is one of these, or is overridden by one.
spec fn Machine.cover_offers(self, class: Outline, selector: Selector, methods: [u32]) -> Bool {
  every i: TypeId {
    if is_offered(@known, class, selector, i) {
      any m in methods { @code.header(m) is some(h) and descends(@known, h.owner, i) }
    }
  }
}

// Returns the candidate that overrides all the others, or fails with two that nothing overrides.
fn Machine.winner(
  self,
  candidates: [u32],
  caller: Caller?,
  class: ProofOnly<Outline>,
  selector: ProofOnly<Selector>,
) -> u32 fails Refusal {
  proved require lacks_method(@known, class, selector)
  proved require @are_offered(class, selector, candidates)
  proved require @cover_offers(class, selector, candidates)
  claim if succeeds { is_right_choice(@code, @known, class, selector, result) }
  claim if fails { fails :conflict(_) and has_conflict(@known, class, selector) }
  claim if fails :conflict(both) { both.caller?.at == caller?.at }

  best = @most_specific(candidates)
  rivals = candidates.filter(other => not @overrides(best, other))
  prove every m: u32 { rivals.has(m) == (candidates.has(m) and not @beats(best, m)) }
  if rivals.is_empty() { return best }

  rival = @most_specific(rivals)
  prove @is_most_specific(rival, candidates)
  proof rivals_conflict(self, class, selector, candidates, best, rival)
  fail :conflict(@conflict(best, rival, caller))
}

spec fn Machine.beats(self, method: u32, other: u32) -> Bool {
  @code.header(method) is some(a)
    and @code.header(other) is some(b)
    and descends(@known, a.owner, b.owner)
}

spec fn Machine.is_most_specific(self, method: u32, candidates: [u32]) -> Bool {
  every other in candidates {
    if @beats(other, method) { @beats(method, other) }
  }
}

fn Machine.inherited_method(self, parent: TypeId?, selector: Selector) -> u32? {
  @find_method(try parent, selector)?.address
}

fn Machine.is_default(self, method: u32) -> Bool {
  @types[@owner_of(method).index].kind == :interface
}

// A method counts as overriding itself.
fn Machine.overrides(self, method: u32, other: u32) -> Bool {
  claim if @code.header(method) is not none and @code.header(other) is not none {
    result == @beats(method, other)
  }

  @is_subtype(@owner_of(method), @owner_of(other))
}

// Returns a candidate that no other one overrides.
fn Machine.most_specific(self, candidates: [u32]) -> u32 {
  require not candidates.is_empty()
  proved require every m in candidates { @code.header(m) is not none }
  claim candidates.has(result) and @is_most_specific(result, candidates)

  var best = candidates[0]
  for done, method in candidates {
    // One pass is enough, since whatever overrides a later best overrides the earlier ones too.
    invariant candidates.has(best) and @is_most_specific(best, candidates[..done])

    if @overrides(method, best) { best = method }
  }

  best
}

// The interface that was defined first is named first.
fn Machine.conflict(self, method: u32, rival: u32, caller: Caller?) -> Conflict {
  Conflict {
    selector: @selector_name(selector_at(@code.fused, method)),
    first: @type_name(@owner_of(min(method, rival))),
    second: @type_name(@owner_of(max(method, rival))),
    caller: caller.map(site => CallSite { selector: @selector_name(site.selector), at: site.at }),
  }
}
