// A class-based bytecode machine, with constant-time calls and type tests in little memory.
//
// A Machine holds the types and their code, and a Program holds objects and runs methods on them.
// README.md has an example.

pub module

part definitions, recording, defaults, bytecode, callees
part translation, packing, fusion, formulas, fused_code
part objects, holds, memory, roots, collector, running, interpreter, fast_path, faults, space
part search, formula_values, proofs/search, proofs/division

import leb128
import ./coloring { ColoredTable }
import ./grid { nothing }
import ./ids { Ids }
import ./marks { Marks, Moves }

// Stands for a class or an interface, which may not be defined yet. Use it only with the machine
// that it came from.
pub type TypeId { index: u32 }

TypeId is Equal

// Stands for a method's name and its number of arguments. Use it only with the machine that it came
// from.
pub type Selector { index: u32 }

Selector is Equal

// Holds classes and interfaces. More can be added at any time, but none is changed or removed.
pub type Machine {
  type_ids: Map<Text, TypeId> = Map(),
  types: List<TypeInfo> = [],
  selector_ids: Map<Signature, Selector> = Map(),
  code: Code = Code {},
  // The rows are types, the keys are selectors, and the entries are methods' addresses.
  method_table: ColoredTable = ColoredTable.new(),
  // A type's index is its row, its key and its one entry. Its row has itself and all its ancestors.
  ancestry: ColoredTable = ColoredTable.new(),
  // Each definition that has been accepted, in order.
  known: ProofOnly<List<Definition>> = proof_only([]),
}
  claim @types.size == @method_table.row_count() == @ancestry.row_count() == @ancestry.key_count()
  claim every _, id in @type_ids { id.index < @types.size }
  claim @types.size <= nothing
  // The defined types are those in `known`, and the others' rows are untouched.
  claim is_ordered(@known)
  claim every t: TypeId { defines_class(@known, t) == is_class(@types, t) }
  claim every t: TypeId {
    descends(@known, t, t) == (t.index < @types.size and @types[t.index].kind != :undefined)
  }
  claim every r: u32 {
    if r < @types.size and @types[r].kind == :undefined {
      @ancestry.is_blank(r) and @method_table.is_blank(r)
    }
  }
  // The tables hold what the plain search finds.
  claim encodes_ancestry(@ancestry, @known)
  claim leads_to_headers(@method_table, @code)
  claim encodes_methods(@method_table, @code, @types, @known)
  // Only interfaces have defaults, and `types` lists them all.
  claim every t: TypeId {
    if t.index < @types.size { are_defaults(@code, @known, t, @types[t.index].defaults) }
  }
  claim every t: TypeId {
    every s: Selector {
      (if has_default(@known, t, s) {
        t.index < @types.size and @types[t.index].kind == :interface
      }) and if nearest_class(@known, t, s) is some(owner) { is_class(@types, owner) }
    }
  }
  claim every pub method { @keeps_answers_of(old self) }

// Whether each type that was defined earlier still has the same ancestors and the same methods.
spec fn Machine.keeps_answers_of(self, earlier: Machine) -> Bool {
  @code.has_methods_of(earlier.code) and every t: TypeId {
    if descends(earlier.known, t, t) {
      (every a: TypeId { descends(@known, t, a) == descends(earlier.known, t, a) })
        and every key: u32 {
          @method_table.get(t.index, key) == earlier.method_table.get(t.index, key)
        }
    }
  }
}

type TypeInfo {
  kind: Kind = :undefined,
  field_count: Int = 0,
  required: List<Selector> = [],
  defaults: List<u32> = [],
}

type Kind = undefined | interface | abstract_class | class
type Signature { name: Text, arity: u16 }

pub fn Machine.new() -> Machine { Machine {} }

// Returns the id for a class's or an interface's name, which is the same each time. The type can be
// defined later, so that classes can refer to each other.
pub fn Machine.declare(edit self, name: Str) -> TypeId {
  claim result.index < @types.size
  claim match (old @type_ids).get(name) {
    some(id) => result == id
    none => not descends(@known, result, result)
  }

  claim @method_table.has_entries_of(old @method_table)

  if @type_ids.get(name) is some(known) { return known }

  id = TypeId { index: @ancestry.add_key() }
  _ = @ancestry.add_row()
  _ = @method_table.add_row()
  @types.push(TypeInfo {})
  @type_ids[name] = id
  id
}

// Returns the selector for a name and a number of arguments, which is the same each time. The
// receiver doesn't count as an argument.
pub fn Machine.selector(edit self, name: Str, arity: u16 = 0) -> Selector {
  signature = Signature { name, arity }
  if @selector_ids.get(signature) is some(known) { return known }

  selector = Selector { index: @method_table.add_key() }
  @selector_ids[signature] = selector
  selector
}

// Returns the name and the number of arguments, as in "add/2".
pub fn Machine.selector_name(self, selector: Selector) -> Text {
  signature = @selector_ids.key_at(selector.index)
  "{signature.name}/{signature.arity}"
}

fn Machine.arity(self, selector: Selector) -> Int { @selector_ids.key_at(selector.index).arity }

pub fn Machine.type_name(self, id: TypeId) -> Str { @type_ids.key_at(id.index) }

pub fn Machine.is_defined(self, id: TypeId) -> Bool { @types[id.index].kind != :undefined }

// Whether `id` is `ancestor`, or extends or implements it at any distance. It's false if either one
// isn't defined yet.
pub inline fn Machine.is_subtype(self, id: TypeId, ancestor: TypeId) -> Bool {
  claim result == descends(@known, id, ancestor)
  claim terminates
  claim never allocates

  @ancestry.slot(id.index, ancestor.index) == ancestor.index
}

// Returns the type whose method a call on an object of this class would run, or none if the class
// doesn't understand the selector.
pub inline fn Machine.method_owner(self, class: TypeId, selector: Selector) -> TypeId? {
  claim if defines_class(@known, class) {
    finds(@known, class, selector, result)
  } else {
    result is none
  }

  claim terminates
  claim never allocates

  @owner_of((try @find_method(class, selector)).address)
}

// Where a method's header is, and how many registers it needs.
type Callee { address: u32, frame_size: u32 }

// A slot leads straight to a method's code, whose header says whether it's the one that's wanted.
inline fn Machine.find_method(self, class: TypeId, selector: Selector) -> Callee? {
  claim result?.address == @method_table.get(class.index, selector.index)
  claim if result is some(callee) {
    @code.fused[callee.address].action == :header(selector, callee.frame_size)
  }

  address = @method_table.slot(class.index, selector.index)
  :header(found, frame_size) = (try @code.fused.get(address)).action else return none
  if found == selector { Callee { address, frame_size } } else { none }
}

inline fn header_at(code: [Fused], address: u32) -> (Selector, Callee) {
  :header(selector, frame_size) = code[address].action else panic("a method starts there")
  (selector, Callee { address, frame_size })
}

inline fn selector_at(code: [Fused], address: u32) -> Selector { header_at(code, address).0 }

// Returns the method table's key for an entry. It can't panic, so proofs needn't assume that it
// returns, and they show that it's only given methods' addresses.
inline fn key_at(code: [Fused], address: u32) -> u32 {
  if code.get(address)?.action is some(:header(selector, _)) { selector.index } else { nothing }
}

inline fn Machine.owner_of(self, address: u32) -> TypeId {
  :owner(owner) =
    @code.fused[address - 1].action else panic("a method's owner comes before its header")
  owner
}
