// Checks the time that libraries take to define, and the size of their tables.
import random
import ../../bench/timing { time }
import ./shapes { Draft, LibraryShape }

const megabyte = 1_000_000

// Compacting colors the finished tables once, so it's a measure that suits any computer.
const max_compactions = 50

// Whatever else is running can only add to a time, so a slow one is tried again.
const tries = 3

type Measured { draft: Draft, bytes: Int, compacted_bytes: Int }

fn define(shape: LibraryShape) -> Measured {
  Console.print("{shape}")
  for _ in 0..tries {
    var draft = Draft.new(shape)
    defining = time(() => draft.define_all())
    bytes = draft.machine.space().methods.bytes
    Console.print("  defined in {defining}, with {bytes.with_commas()} bytes")
    check_answers(draft)

    compacting = time(() => draft.machine.compact())
    compacted_bytes = draft.machine.space().methods.bytes
    Console.print("  compacted in {compacting}, to {compacted_bytes.with_commas()}")
    if defining <= compacting * max_compactions {
      return Measured { draft, bytes, compacted_bytes }
    }
  }

  panic("defining took too long")
}

// Each class has all its names, and they fill every slot that's filled, so it has no others.
fn check_answers(draft: Draft) {
  var understood = 0
  for class, _ in draft.classes {
    owners = draft.owners(class)
    understood += owners.size
    if owners.any((selector, owner) => draft.machine.method_owner(class, selector) != owner) {
      panic("{draft.machine.type_name(class)} has a wrong answer")
    }
  }

  if draft.machine.space().methods.filled_slots != understood { panic("there's a stray entry") }
}

fn check_size(bytes: Int, limit: Int) {
  if bytes > limit {
    panic("{bytes.with_commas()} bytes should be under {limit.with_commas()}")
  }
}

fn check_name_counts(draft: Draft, expected: Int) {
  selectors = Set.of(draft.classes.keys().flat_map(class => draft.owners(class).keys())).keys()
  for class, _ in draft.classes {
    count = selectors.count(selector => draft.machine.method_owner(class, selector) is not none)
    if count != expected {
      panic("{draft.machine.type_name(class)} understands {count} names")
    }
  }
}

// Its classes mix interfaces, share names or do both, with superclasses or without.
fn some_shape(edit rng: random.Rng) -> LibraryShape {
  has_superclass = rng.chance(0.5)
  (mixes, shares) = [(true, false), (false, true), (true, true)][rng.below(3)]

  // A class inherits from about eight others, so each can add fewer names.
  scale = if has_superclass { 1 } else { 3 }
  LibraryShape {
    classes: rng.between(6000, 12_000),
    has_superclass,
    own_names: rng.below(6),
    interfaces: if mixes { rng.between(100, 400) } else { 0 },
    defaults_each: if mixes { rng.between(10, 35) * scale } else { 0 },
    mixed: if mixes { rng.between(1, 3) + scale - 1 } else { 0 },
    shared_names: if shares { rng.between(3000, 30_000) } else { 0 },
    picked: if shares { rng.between(20, 40) * scale } else { 0 },
  }
}

fn main() {
  mixing = LibraryShape {
    classes: 5000,
    own_names: 3,
    interfaces: 200,
    defaults_each: 50,
    mixed: 4,
  }

  mixed = define(mixing)
  check_size(mixed.bytes, 66 * megabyte)
  check_size(mixed.compacted_bytes, 65 * megabyte)
  check_name_counts(mixed.draft, 203)

  larger = define(LibraryShape { ..mixing, classes: 20_000 })
  check_size(max(larger.bytes, larger.compacted_bytes), 682 * megabyte)

  sharing = LibraryShape { classes: 20_000, has_superclass: true, shared_names: 20_000, picked: 30 }
  shared = define(sharing)
  check_size(shared.bytes, 176 * megabyte)
  check_size(shared.compacted_bytes, 148 * megabyte)

  // No shape may buy its speed with space, which compacting would take back.
  var rng = random.new(1)
  for _ in 0..8 {
    drawn = define(some_shape(edit rng))
    check_size(drawn.bytes, drawn.compacted_bytes * 3 / 2)
  }
}
