// Enters an accepted type in the machine's tables.

part of dispatch

// Enters a type in the tables, given the interfaces and the methods that it adds to its parent's.
fn Machine.record(
  edit self,
  id: TypeId,
  take info: TypeInfo,
  parent: TypeId?,
  interfaces: [TypeId],
  methods: [u32],
  outline: ProofOnly<Outline>,
) {
  proved require id.index < @types.size and not descends(@known, id, id)
  proved require info.kind != :undefined and outline.is_interface == (info.kind == :interface)
  proved require parent == outline.superclass and if parent is some(p) { is_class(@types, p) }
  proved require are_new_ancestors(@known, outline, interfaces)
  proved require if outline.is_interface {
    are_methods(@code, info.defaults, id, outline.selectors)
  } else {
    info.defaults.is_empty() and are_new_entries(@code, @known, Definition { id, outline }, methods)
  }

  claim @known == old @known + [Definition { id, outline }]
  claim @keeps_answers_of(old self)

  spec new = Definition { id, outline }
  proof descent_after(@known, new)
  proof stays_ordered(@known, new)
  proof defaults_after(@known, new)
  prove every t: TypeId {
    every s: Selector {
      if is_class(@types, t) {
        finds(@known + [new], t, s, owner_in(@method_table, @code, t, s))
      }
    }
  }

  prove every t: TypeId {
    every s: Selector {
      if nearest_class(@known + [new], t, s) is some(owner) {
        is_class(@types, owner) or (owner == id and not outline.is_interface)
      }
    }
  }

  prove are_defaults(@code, @known + [new], id, info.defaults)

  record_ancestry(edit @ancestry, id, parent, interfaces, @known, outline)
  if info.kind != :interface {
    record_methods(edit @method_table, @code, id, parent, methods, @known, outline)
  }

  @types[id.index] = info
  @known = proof_only(@known + [new])
}

// These two can't take the machine, since its claims don't hold until both are done.
fn record_ancestry(
  edit ancestry: ColoredTable,
  id: TypeId,
  parent: TypeId?,
  interfaces: [TypeId],
  known: ProofOnly<List<Definition>>,
  outline: ProofOnly<Outline>,
) {
  proved require encodes_ancestry(ancestry, known) and ancestry.is_blank(id.index)
  proved require id.index != nothing and every i in interfaces { i.index != nothing }
  proved require parent == outline.superclass and if parent is some(p) { descends(known, p, p) }
  proved require are_new_ancestors(known, outline, interfaces)
  claim encodes_ancestry(ancestry, known + [Definition { id, outline }])
  claim ancestry.has_filled_only(old ancestry, id.index, parent?.index)

  proof descent_after(known, Definition { id, outline })
  var entries = interfaces.map(interface => interface.index)
  entries.push(id.index)
  ancestry.fill_row(id.index, parent?.index, entries, entry => entry)
}

fn record_methods(
  edit methods: ColoredTable,
  code: Code,
  id: TypeId,
  parent: TypeId?,
  entries: [u32],
  known: ProofOnly<List<Definition>>,
  outline: ProofOnly<Outline>,
) {
  spec new = Definition { id, outline }
  proved require is_ordered(known) and not descends(known, id, id) and not outline.is_interface
  proved require leads_to_headers(methods, code) and methods.is_blank(id.index)
  proved require parent == outline.superclass and are_new_entries(code, known, new, entries)
  proved require if parent is some(p) {
    p != id and p.index < methods.row_count() and is_right_row(methods, code, known, p)
  }

  claim leads_to_headers(methods, code) and is_right_row(methods, code, known + [new], id)
  claim methods.has_filled_only(old methods, id.index, parent?.index)

  methods.fill_row(id.index, parent?.index, entries, address => key_at(code.fused, address))
  prove every m in entries {
    code.header(m) is some(h) and methods.get(id.index, h.selector.index) == m
  }

  prove every s: Selector { finds(known + [new], id, s, owner_in(methods, code, id, s)) } by {
    if entries.first_where(m => code.header(m)?.selector == s) is some(m)
        and code.header(m) is some(header) {
      new_answer(known, new, header)
    } else {
      inherited_answer(known, new, s, owner_in(methods, code, id, s))
    }
  }
}
