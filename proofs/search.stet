// How one more definition changes what the plain search finds.

part of dispatch

// `descends` is a partial order on the defined types.
spec fn is_ordered(known: [Definition]) -> Bool {
  every a: TypeId {
    every b: TypeId {
      if descends(known, a, b) {
        descends(known, a, a)
          and descends(known, b, b)
          and (a == b or not descends(known, b, a))
          and every c: TypeId {
            if descends(known, b, c) { descends(known, a, c) }
          }
      }
    }
  }
}

proof fn descent_after(known: [Definition], new: Definition) {
  claim every t: TypeId {
    every a: TypeId {
      descends(known + [new], t, a)
        == if t == new.id {
          a == t or inherits(known, new.outline, a)
        } else {
          descends(known, t, a)
        }
    }
  }
}

proof fn stays_ordered(known: [Definition], new: Definition) {
  require is_ordered(known) and not descends(known, new.id, new.id)
  claim is_ordered(known + [new])
}

// Whether these are the types that the outline inherits from, and its superclass doesn't.
spec fn are_new_ancestors(known: [Definition], outline: Outline, added: [TypeId]) -> Bool {
  every a: TypeId {
    added.has(a)
      == (inherits(known, outline, a)
        and not (outline.superclass is some(p) and descends(known, p, a)))
  }
}

spec fn encodes_ancestry(ancestry: ColoredTable, known: [Definition]) -> Bool {
  (every entry: u32 {
    if ancestry.keys.get(entry) is some(key) { key == entry }
  })
    and every t: TypeId {
      every a: TypeId {
        (ancestry.get(t.index, a.index) is not none) == descends(known, t, a)
      }
    }
}

proof fn defaults_after(known: [Definition], new: Definition) {
  claim every t: TypeId {
    every s: Selector {
      has_default(known + [new], t, s)
        == if t == new.id {
          new.outline.is_interface and new.outline.selectors.has(s)
        } else {
          has_default(known, t, s)
        }
    }
  }
}

// Whether the class should get this interface's default.
spec fn is_best(known: [Definition], class: Outline, selector: Selector, best: TypeId) -> Bool {
  lacks_method(known, class, selector)
    and is_offered(known, class, selector, best)
    and every other: TypeId {
      if is_offered(known, class, selector, other) { descends(known, best, other) }
    }
}

// Whether the class has no use for a default, or is offered none that its superclass wasn't.
spec fn needs_no_choice(known: [Definition], class: Outline, selector: Selector) -> Bool {
  not lacks_method(known, class, selector) or every i: TypeId {
    if is_offered(known, class, selector, i) {
      class.superclass is some(p) and descends(known, p, i)
    }
  }
}

// Whether the class's row should get an entry for this method, in place of its superclass's.
spec fn belongs(known: [Definition], new: Definition, method: Header) -> Bool {
  if new.outline.selectors.has(method.selector) {
    method.owner == new.id
  } else {
    is_best(known, new.outline, method.selector, method.owner)
  }
}

proof fn new_answer(known: [Definition], new: Definition, method: Header) {
  require is_ordered(known) and not descends(known, new.id, new.id)
  require not new.outline.is_interface and belongs(known, new, method)
  claim finds(known + [new], new.id, method.selector, method.owner)
}

proof fn inherited_answer(
  known: [Definition],
  new: Definition,
  selector: Selector,
  owner: TypeId?,
) {
  require is_ordered(known) and not descends(known, new.id, new.id)
  require not new.outline.is_interface and not new.outline.selectors.has(selector)
  require needs_no_choice(known, new.outline, selector)
  require if new.outline.superclass is some(p) {
    finds(known, p, selector, owner)
  } else {
    owner is none
  }

  claim finds(known + [new], new.id, selector, owner)
}

spec fn is_class(types: [TypeInfo], id: TypeId) -> Bool {
  id.index < types.size and types[id.index].kind is :class | :abstract_class
}

spec fn owner_in(methods: ColoredTable, code: Code, class: TypeId, selector: Selector) -> TypeId? {
  code.header(try methods.get(class.index, selector.index))?.owner
}

spec fn leads_to_headers(methods: ColoredTable, code: Code) -> Bool {
  every address: u32 {
    if methods.keys.get(address) is some(key) {
      code.header(address) is some(header) and header.selector.index == key
    }
  }
}

spec fn is_right_row(
  methods: ColoredTable,
  code: Code,
  known: [Definition],
  class: TypeId,
) -> Bool {
  every s: Selector { finds(known, class, s, owner_in(methods, code, class, s)) }
}

spec fn encodes_methods(
  methods: ColoredTable,
  code: Code,
  types: [TypeInfo],
  known: [Definition],
) -> Bool {
  every t: TypeId {
    every s: Selector {
      if is_class(types, t) {
        finds(known, t, s, owner_in(methods, code, t, s))
      } else {
        methods.get(t.index, s.index) is none
      }
    }
  }
}

// Whether these are the owner's methods for those selectors, in the same order.
spec fn are_methods(code: Code, addresses: [u32], owner: TypeId, selectors: [Selector]) -> Bool {
  addresses.size == selectors.size and every i in 0..addresses.size {
    code.header(addresses[i]) == Header { owner, selector: selectors[i] }
  }
}

spec fn are_defaults(code: Code, known: [Definition], owner: TypeId, addresses: [u32]) -> Bool {
  (every m in addresses {
    code.header(m) is some(h) and h.owner == owner and has_default(known, owner, h.selector)
  })
    and every s: Selector {
      if has_default(known, owner, s) {
        any m in addresses { code.header(m)?.selector == s }
      }
    }
}

// Whether these are all the entries that a new class needs, apart from those that it inherits.
spec fn are_new_entries(code: Code, known: [Definition], new: Definition, entries: [u32]) -> Bool {
  (every m in entries {
    code.header(m) is some(header) and belongs(known, new, header)
  })
    and (every a in entries {
      every b in entries {
        a == b or code.header(a)?.selector != code.header(b)?.selector
      }
    })
    and every s: Selector {
      (any m in entries { code.header(m)?.selector == s })
        or (not new.outline.selectors.has(s) and needs_no_choice(known, new.outline, s))
    }
}

spec fn is_right_choice(
  code: Code,
  known: [Definition],
  class: Outline,
  selector: Selector,
  choice: u32?,
) -> Bool {
  match choice {
    some(m) => code.header(m) is some(h)
      and h.selector == selector
      and is_best(known, class, selector, h.owner)
    none => needs_no_choice(known, class, selector)
  }
}

proof fn own_and_chosen_suffice(
  code: Code,
  known: [Definition],
  new: Definition,
  own: [u32],
  chosen: Map<Selector, u32>,
  entries: [u32],
) {
  require are_methods(code, own, new.id, new.outline.selectors)
    and are_distinct(new.outline.selectors)
  require every s: Selector { is_right_choice(code, known, new.outline, s, chosen.get(s)) }
  require every m: u32 {
    entries.has(m) == (own.has(m) or any _, value in chosen { value == m })
  }

  claim are_new_entries(code, known, new, entries)

  prove every s: Selector {
    if chosen.get(s) is some(m) { entries.has(m) }
  }
}

spec fn are_distinct(selectors: [Selector]) -> Bool {
  every j in 0..selectors.size {
    every i in 0..j { selectors[i] != selectors[j] }
  }
}

proof fn rivals_conflict(
  machine: Machine,
  class: Outline,
  selector: Selector,
  candidates: [u32],
  best: u32,
  rival: u32,
) {
  require lacks_method(machine.known, class, selector)
  require machine.are_offered(class, selector, candidates)
    and machine.cover_offers(class, selector, candidates)
  require candidates.has(best) and machine.is_most_specific(best, candidates)
  require candidates.has(rival) and machine.is_most_specific(rival, candidates)
  require not machine.beats(best, rival)
  claim has_conflict(machine.known, class, selector)

  if machine.code.header(best) is some(a) and machine.code.header(rival) is some(b) {
    prove is_unbeaten(machine.known, class, selector, a.owner)
    prove is_unbeaten(machine.known, class, selector, b.owner)
  }
}

proof fn settles_conflict(machine: Machine, class: Outline, selector: Selector, choice: u32?) {
  require if class.superclass is some(p) { is_class(machine.types, p) }
  require is_right_choice(machine.code, machine.known, class, selector, choice)
  claim not has_conflict(machine.known, class, selector)

  prove if class.superclass is some(p) {
    finds(machine.known, p, selector, owner_in(machine.method_table, machine.code, p, selector))
  }
}
