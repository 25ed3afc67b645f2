// Which registers hold a receiver, a local or an operand before each instruction.
//
// Nothing clears a register when its operand is popped or its method ends, and a pending operand
// never reaches its own. So any other register may still point to where an object used to be.

part of dispatch

// A set of registers is a number. Set 0 is empty, and set n is the nth Span in a list.
type Roots = u32

// The registers from `start` up to `end`, and those of an earlier set. Sharing that keeps a deep
// stack from taking room again at each instruction.
type Span { start: u32, end: u32, rest: Roots }

const no_roots: Roots = 0

// One method's sets, while it's being translated.
type RootSets { spans: List<Span> = [] }

fn RootSets.adding(edit self, rest: Roots, start: u32, end: u32) -> Roots {
  if start == end { return rest }
  @spans.push(Span { start, end, rest })
  u32(@spans.size)
}

// Leaves out the registers from `limit` up, which have to be the last that were added.
fn RootSets.below(edit self, roots: Roots, limit: u32) -> Roots {
  var rest = roots
  while rest != no_roots {
    span = @spans[rest - 1]
    if span.end <= limit { break }
    if span.start < limit { return @adding(span.rest, span.start, limit) }
    rest = span.rest
  }

  rest
}

// Adds a method's sets to the machine's, which has most of them already, and returns the number
// that each has there.
fn share_roots(edit known: Set<Span>, sets: RootSets) -> List<Roots> {
  var numbers = List.filled(sets.spans.size + 1, no_roots)
  for i, span in sets.spans {
    key = Span { ..span, rest: numbers[span.rest] }
    position = known.position(key) else known.size
    if position == known.size { known.add(key) }
    numbers[i + 1] = u32(position + 1)
  }

  numbers
}

// A register can be visited twice, if a call of a super method or a default is moving its
// arguments.
inline fn Code.each_root(self, roots: Roots, visit: fn(u32)) {
  var rest = roots
  while rest != no_roots {
    span = @spans.key_at(rest - 1)
    for register in span.start..span.end { visit(register) }
    rest = span.rest
  }
}

fn Code.roots_at(self, cursor: Cursor) -> Roots {
  var unpacker = @unpacker_at(cursor)
  unpacker.next().2
}

// Returns the roots of the call that ends the fused instruction at that address. Those of the next
// instruction wouldn't do, since operands may be dropped in between.
fn Code.roots_of_call(self, address: u32) -> Roots {
  var unpacker = @unpacker_at(Cursor { address })
  loop {
    (instruction, _, roots) = unpacker.next()
    if instruction is :call(_, _) | :call_method(_, _) { return roots }
  }
}
