// The instructions that the fast path runs, and how a method's are laid out in the machine.

part of dispatch

// The code of all a machine's methods, which is only ever added to.
type Code {
  // The methods' register instructions, packed.
  packed: List<u8> = [],
  // The same code in fewer instructions, and where each one's work starts in `packed`. An address
  // is a position here.
  fused: List<Fused> = [],
  packed_starts: Positions = Positions {},
  divisions: Divisions = Divisions {},
  // The sets of roots that `packed` refers to.
  spans: Set<Span> = Set(),
  // The methods' addresses, in order.
  methods: List<u32> = [],
}
  // An empty slot leads to no code.
  claim @fused.size <= nothing

type Header { owner: TypeId, selector: Selector }

// Whose method is at that address, and for which selector.
spec fn Code.header(self, address: u32) -> Header? {
  if not (0 < address < @fused.size) { return none }
  :header(selector, _) = @fused[address].action else return none
  :owner(owner) = @fused[address - 1].action else return none
  Header { owner, selector }
}

spec fn Code.has_methods_of(self, earlier: Code) -> Bool {
  every address: u32 {
    earlier.header(address) is none or @header(address) == earlier.header(address)
  }
}

// It stands for one or more register instructions, none but the first of which is a jump's target.
type Fused {
  // Steps are paid for a stretch at a time, so this counts on to the first action that ends one.
  steps: u16 = 1,
  // Nearly every action starts by reading this.
  source: Cell = nil_cell,
  action: Action,
}

// The first operand is the cell or the address that the action goes to.
type Action =
  // Each method begins with these two, which never run. The number is its count of registers.
  | owner(TypeId)
  | header(Selector, u32)
  // It's left to the register instructions.
  | plain
  | move(Cell)
  // The number's halves are kept apart, or a Fused wouldn't fit in 16 bytes.
  | set_int(Cell, i32, u32)
  // These two have the parts of a Formula, whose x is the source.
  | linear(Cell, Cell, i8, Numbers)
  | product(Cell, Cell, Numbers)
  // These two are cheaper forms of `linear`, for code that the processor can predict.
  | sum(Cell, Cell, i8, Numbers)
  | add_int(Cell, i16)
  | calculate(Cell, Operator, Cell)
  | equal(Cell, Cell)
  // These are for a field that a Cell can't reach.
  | get_field(Cell, u32)
  | set_field(u32)
  | is_a(Cell, TypeId)
  | new(Cell, TypeId)
  | jump(u32)
  // These jump if their test has the result that comes last.
  | branch(u32, Bool)
  | branch_less(u32, Cell, Bool)
  | branch_less_int(u32, i32, Bool)
  | branch_equal(u32, Cell, Bool)
  | branch_is_a(u32, TypeId, Bool)
  | call(u8, Arguments, Selector)
  // The source is this method's own receiver.
  | call_own(u8, Arguments, Selector)
  | call_method(u8, Arguments, u32)
  | return

// An operand. Every area is read in the same way, so that reading one takes no branch.
type Cell { area: Area, offset: u8 }
type Area = constants | registers | fields

// Where a call finds its first three arguments. Any more are in place already.
type Arguments = [Cell; 3]

// A slice that's shorter than a stretch takes it a step at a time, so stretches are kept short.
const max_stretch = 1000

fn Action.ends_stretch(self) -> Bool {
  match self {
    :move(_) | :set_int(_, _, _) | :linear(_, _, _, _) | :product(_, _, _) => false
    :sum(_, _, _, _) | :add_int(_, _) | :calculate(_, _, _) | :is_a(_, _) | :new(_, _) => false
    :equal(_, _) | :get_field(_, _) | :set_field(_) => false
    else => true
  }
}

inline fn register_cell(register: u32) -> Cell? {
  Cell { area: :registers, offset: try u8.of(register) }
}

inline fn field_cell(field: u32) -> Cell? { Cell { area: :fields, offset: try u8.of(field) } }

// Every program's memory starts with these.
const lowest_constant = -2

const constants: List<Word> = List.filled_by(255, i => Word.int(lowest_constant + i)) + [Word.nil]

const zero_cell = Cell { area: :constants, offset: u8(-lowest_constant) }
const nil_cell = Cell { area: :constants, offset: 255 }

inline fn constant_cell(n: Int) -> Cell? {
  if not (lowest_constant <= n < lowest_constant + 255) { return none }
  Cell { area: :constants, offset: u8(n - lowest_constant) }
}

// In a loop or a recursion, the processor soon learns which action comes next, so the cheapest is
// the best.
fn Fused.specialized(self) -> Fused {
  :linear(to, y, y_factor, numbers) = @action else return self
  if numbers.division != 0 { return self }

  is_increment = numbers.x_factor == 1 and y_factor == 0
  action: Action = if is_increment {
    :add_int(to, numbers.offset)
  } else {
    :sum(to, y, y_factor, numbers)
  }

  Fused { ..self, action }
}

// Elsewhere it tends to guess `linear`, so it pays to move an int in that way too.
fn Fused.generalized(self) -> Fused {
  :move(to) = @action else return self
  if @source == nil_cell { return self }
  Fused { ..Formula { x: @source, y: move_marker }.write_to(to), steps: @steps }
}

// No other formula has this as its y. It lets the source be any value.
const move_marker = Cell { area: :constants, offset: 0 }

// Returns the instruction's address.
inline fn Code.push(edit self, fused: Fused) -> u32 {
  if @fused.size >= nothing { panic("the code has run out of 32-bit addresses") }
  @fused.push(fused)
  u32(@fused.size - 1)
}

fn Code.add_header(edit self, owner: TypeId, selector: Selector, frame_size: u32) -> u32 {
  claim @has_methods_of(old self) and @header(result) == Header { owner, selector }

  _ = @push(Fused { action: :owner(owner) })
  for _ in 0..2 { @packed_starts.push(@packed.size) }
  address = @push(Fused { action: :header(selector, frame_size) })
  @methods.push(address)
  address
}

// Returns the selector and the header of the method that an instruction is in.
inline fn Code.method_around(self, address: u32) -> (Selector, Callee) {
  header_at(@fused, @methods[@methods.partition_point(method => method < address) - 1])
}

// Adds a method's code in both forms. Each jump comes with the number of the line that it goes to,
// and is given the address of the fused instruction that starts there.
fn Code.add_code(edit self, lines: [Line], root_sets: RootSets, is_repetitive: Bool) {
  claim @has_methods_of(old self)

  first_fused = @fused.size
  var group = Group {}
  group.deferred.reserve(max_deferred + 1)
  var addresses = List<u32?>.filled(lines.size, none), at = 0, stretch = 0
  while at < lines.size {
    fused = if stretch < max_stretch {
      group.fuse(lines[at..], edit @divisions)
    } else {
      Fused { action: :plain }
    }

    stretch = if fused.action.ends_stretch() { 0 } else { stretch + fused.steps }
    addresses[at] = @push(if is_repetitive { fused.specialized() } else { fused.generalized() })
    at += fused.steps
  }

  var steps_after: u16 = 0
  for address in reverse first_fused..@fused.size {
    invariant every i in 0..first_fused { @fused[i] == (old @fused)[i] }

    edit fused = @fused[address]
    if not fused.action.ends_stretch() { fused.steps += steps_after }
    steps_after = fused.steps
    match edit fused.action {
      :jump(to)
        | :branch(to, _)
        | :branch_less(to, _, _)
        | :branch_less_int(to, _, _)
        | :branch_equal(to, _, _)
        | :branch_is_a(to, _, _) => to = address_of(addresses, to)
      else => {}
    }
  }

  roots = share_roots(edit @spans, root_sets)
  for i, line in lines {
    if addresses[i] is not none { @packed_starts.push(@packed.size) }
    var instruction = line.instruction
    instruction.retarget(to => address_of(addresses, to))
    pack(edit @packed, instruction, line.origin, roots[line.roots])
  }
}

inline fn address_of(addresses: [u32?], line: u32) -> u32 {
  addresses[line] else panic("a jump's target starts a fused instruction")
}
