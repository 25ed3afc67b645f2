// Keeps register code in a few bytes for each instruction, since it's seldom run.

part of dispatch

// A method's instructions follow each other, each as a kind, its operands, its origin and its
// roots.
fn pack(edit bytes: List<u8>, instruction: Instruction, origin: u32, roots: Roots) {
  match instruction {
    :move(to, from) => put(edit bytes, 0, [to, from])
    :set_nil(to) => put(edit bytes, 1, [to])
    :set_int(to, n) => {
      put(edit bytes, 2, [to])
      leb128.put_signed(edit bytes, n)
    }
    :get_field(to, field) => put(edit bytes, 3, [to, field])
    :set_field(field, from) => put(edit bytes, 4, [field, from])
    :add_int(to, a, n) => {
      put(edit bytes, 5, [to, a])
      leb128.put_signed(edit bytes, n)
    }
    :jump(target) => put(edit bytes, 6, [target])
    :branch(target, from, expected) => put(edit bytes, 7, [target, from, u32(expected)])
    :branch_less(target, a, b, expected) => put(edit bytes, 8, [target, a, b, u32(expected)])
    :branch_less_int(target, a, n, expected) => {
      put(edit bytes, 9, [target, a, u32(expected)])
      leb128.put_signed(edit bytes, n)
    }
    :new(to, class) => put(edit bytes, 10, [to, class.index])
    :is_a(to, from, ancestor) => put(edit bytes, 11, [to, from, ancestor.index])
    :call(first, selector) => put(edit bytes, 12, [first, selector.index])
    :call_method(first, method) => put(edit bytes, 13, [first, method])
    :yield(register) => put(edit bytes, 14, [register])
    :return(from) => put(edit bytes, 15, [from])
    :calculate(to, operator, a, b) => put(edit bytes, first_operator + u8(operator), [to, a, b])
  }

  put_number(edit bytes, origin)
  put_number(edit bytes, roots)
}

// Each operator is a kind of its own, from this one on.
const first_operator: u8 = 16

inline fn put<n>(edit bytes: List<u8>, kind: u8, operands: [u32; n]) {
  bytes.push(kind)
  for operand in operands { put_number(edit bytes, operand) }
}

inline fn put_number(edit bytes: List<u8>, n: u32) {
  if n < 0x80 { bytes.push(u8(n)) } else { leb128.put(edit bytes, n) }
}

// A list of rising positions, each kept as its distance from the first in its block. An instruction
// packs into 31 bytes at most, and a group has at most `max_group` of them, so a distance fits.
type Positions { block_starts: List<Size> = [], distances: List<u16> = [] }

const block_size = 8

fn Positions.push(edit self, position: Size) {
  if @distances.size % block_size == 0 { @block_starts.push(position) }
  @distances.push(u16(position - @block_starts[@distances.size / block_size]))
}

inline fn Positions.at(self, i: Size) -> Int { @block_starts[i / block_size] + @distances[i] }

// Points at a register instruction, by the fused one that it's part of and how many bytes into that
// one's packed code it is.
type Cursor { address: u32, offset: u32 = 0 }

// A register instruction, as it's run. `origin` is the position of the Op that it came from.
type Step { instruction: Instruction, origin: u32, next: Cursor }

inline fn Code.step_at(self, cursor: Cursor) -> Step {
  var unpacker = @unpacker_at(cursor)
  start = unpacker.at
  (instruction, origin, _) = unpacker.next()
  next = if unpacker.at == @packed_end(cursor.address) {
    Cursor { address: cursor.address + 1 }
  } else {
    Cursor { ..cursor, offset: u32(cursor.offset + unpacker.at - start) }
  }

  Step { instruction, origin, next }
}

inline fn Code.unpacker_at(self, cursor: Cursor) -> Unpacker {
  Unpacker { bytes: @packed, at: @packed_starts.at(cursor.address) + cursor.offset }
}

// Returns where the register instructions of the fused one at that address end.
inline fn Code.packed_end(self, address: u32) -> Int {
  next = Int(address) + 1
  if next < @fused.size { @packed_starts.at(next) } else { @packed.size }
}

type Unpacker { bytes: [u8], at: Int }

// Returns the next instruction, its origin and its roots.
inline fn Unpacker.next(edit self) -> (Instruction, u32, Roots) {
  kind = @bytes[@at]
  @at += 1
  first = @number()
  instruction: Instruction = match kind {
    0 => :move(first, @number())
    1 => :set_nil(first)
    2 => :set_int(first, @signed())
    3 => :get_field(first, @number())
    4 => :set_field(first, @number())
    5 => :add_int(first, @number(), i32(@signed()))
    6 => :jump(first)
    7 => :branch(first, @number(), @number() == 1)
    8 => :branch_less(first, @number(), @number(), @number() == 1)
    9 => {
      (a, expected) = (@number(), @number() == 1)
      :branch_less_int(first, a, i32(@signed()), expected)
    }
    10 => :new(first, TypeId { index: @number() })
    11 => :is_a(first, @number(), TypeId { index: @number() })
    12 => :call(first, Selector { index: @number() })
    13 => :call_method(first, @number())
    14 => :yield(first)
    15 => :return(first)
    else => :calculate(first, Operator.all[kind - first_operator], @number(), @number())
  }

  (instruction, @number(), @number())
}

inline fn Unpacker.number(edit self) -> u32 {
  u32(leb128.read(@bytes, edit @at) else panic("pack wrote a number here"))
}

inline fn Unpacker.signed(edit self) -> Int {
  leb128.read_signed(@bytes, edit @at) else panic("pack wrote a number here")
}
