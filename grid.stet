// Rows of slots that can each be lengthened, kept together in one list.

import ./row_bits { bits_of, clear_bit, lowest_clear_bit, set_bit }

// Marks an empty slot, a key with no color, and the end of a linked list.
internal const nothing: u32 = 0xffff_ffff

const slots_per_line = 16
const prefetched_lines = 4

// Rows are numbered from 0, in the order that they were added.
internal type Grid {
  starts: List<Size> = [],
  internal readonly sizes: List<u32> = [],
  internal readonly slots: List<u32> = [nothing],
  // The total of the rows' sizes.
  internal readonly slot_count: Int = 0,
  // The size of the longest row.
  internal readonly width: u32 = 0,
  // A bit for each slot that's filled. They're kept from `first_free_column` until memory is freed.
  filled: List<List<u64>>? = none,
}
  claim @starts.size == @sizes.size and @slots.size > 0
  // Empty rows start at the first slot, and no others do.
  claim every r in 0..@sizes.size {
    (@sizes[r] == 0) == (@starts[r] == 0) and @starts[r] + @sizes[r] <= @slots.size
  }
  // No two rows overlap.
  claim every r in 0..@sizes.size {
    every other in 0..@sizes.size { r == other or are_apart(@starts, @sizes, r, other) }
  }
  // The first slot is empty, as are the gaps that rows leave by moving.
  claim every i in 0..@slots.size { @slots[i] == nothing or is_in_a_row(@starts, @sizes, i) }

spec fn are_apart(starts: [Size], sizes: [u32], a: Int, b: Int) -> Bool {
  require starts.size == sizes.size, 0 <= a < sizes.size, 0 <= b < sizes.size

  starts[a] + sizes[a] <= starts[b] or starts[b] + sizes[b] <= starts[a]
}

spec fn is_in_a_row(starts: [Size], sizes: [u32], i: Int) -> Bool {
  require starts.size == sizes.size

  any r in 0..sizes.size { starts[r] <= i < starts[r] + sizes[r] }
}

// What a row has in a column, which is nothing past its end.
internal spec fn Grid.at(self, row: Int, column: Int) -> u32 {
  if 0 <= row < @sizes.size and 0 <= column < @sizes[row] {
    @slots[@starts[row] + column]
  } else {
    nothing
  }
}

// Whether the two have the same rows, apart from empty slots at their ends.
internal spec fn Grid.has_slots_of(self, other: Grid) -> Bool {
  @sizes.size == other.sizes.size and every r: u32 {
    every c: u32 { @at(r, c) == other.at(r, c) }
  }
}

internal fn Grid.new() -> Grid {
  claim result.sizes.is_empty()

  Grid {}
}

internal fn Grid.add_row(edit self) {
  claim @sizes == old @sizes + [0]
  claim every r: u32 {
    every c: u32 { @at(r, c) == (old self).at(r, c) }
  }

  @starts.push(0)
  @sizes.push(0)
  if edit @filled is some(bits) { bits.push([]) }
}

// Reads a slot without looking at the row's size. Past the end of its row it finds another's slot,
// which is in a different column, because no two rows start together.
internal inline fn Grid.peek(self, row: u32, column: u32) -> u32 {
  claim result == @at(row, column)
    or (@at(row, column) == nothing and any r in 0..@sizes.size {
      any c in 0..@sizes[r] { c != column and @at(r, c) == result }
    })

  @slots.get(@starts[row] + column) else nothing
}

// Starts to load the row's first columns.
internal inline fn Grid.prefetch(self, row: u32) {
  start = @starts[row]
  for line in 0..prefetched_lines { @slots.prefetch(start + line * slots_per_line) }
}

internal inline fn Grid.slots_of(self, row: u32) -> [u32] {
  claim result.size == @sizes[row]
  claim every c in 0..result.size { result[c] == @at(row, c) }

  @slots[@starts[row]..@starts[row] + @sizes[row]]
}

internal inline fn Grid.is_free(self, row: u32, column: u32) -> Bool {
  claim result == (@at(row, column) == nothing)

  column >= @sizes[row] or @slots[@starts[row] + column] == nothing
}

// Returns the lowest column that's free in all those rows. The first call has to read every slot.
internal fn Grid.first_free_column(edit self, rows: [u32]) -> u32 {
  claim @has_slots_of(old self)

  if @filled is some(bits) { return lowest_clear_bit(bits, rows) }

  bits = List.filled_by(@sizes.size, row => bits_of(@slots_of(u32(row)), nothing))
  column = lowest_clear_bit(bits, rows)
  @filled = bits
  column
}

// Sets a slot, and lengthens the row if it's too short to have it.
internal inline fn Grid.set(edit self, row: u32, column: u32, value: u32) {
  claim @sizes.size == old @sizes.size
  claim column != nothing
  claim every r: u32 {
    every c: u32 {
      @at(r, c) == if r == row and c == column { value } else { (old self).at(r, c) }
    }
  }

  if column >= @sizes[row] { @lengthen(row, column + 1) }
  @slots[@starts[row] + column] = value
  if edit @filled is some(bits) {
    if value == nothing {
      clear_bit(edit bits[row], column)
    } else {
      set_bit(edit bits[row], column)
    }
  }
}

// Sets a slot that has to be empty.
internal fn Grid.put(edit self, row: u32, column: u32, value: u32) {
  require @is_free(row, column)

  @set(row, column, value)
}

// In each of those rows, moves a slot's value to another slot, which has to be empty.
internal fn Grid.move_slots(edit self, rows: [u32], from: u32, to: u32) {
  claim @has_moved(old self, rows, from, to)

  // The rows are far apart, and this way their waits for memory overlap.
  for row in rows {
    @slots.prefetch(@starts[row] + from)
    @slots.prefetch(@starts[row] + to)
  }

  for done, row in rows {
    invariant @has_moved(old self, rows[..done], from, to)

    @put(row, to, @slots_of(row)[from])
    @set(row, from, nothing)
  }
}

spec fn Grid.has_moved(self, was: Grid, rows: [u32], from: u32, to: u32) -> Bool {
  @sizes.size == was.sizes.size
    and (every r in rows { was.at(r, to) == nothing })
    and every r: u32 {
      every c: u32 {
        @at(r, c)
          == if rows.has(r) and c == from {
            nothing
          } else {
            was.at(r, if rows.has(r) and c == to { from } else { c })
          }
      }
    }
}

// Makes an empty row a copy of another.
internal fn Grid.copy_row(edit self, from: u32, to: u32) {
  proved require to < @sizes.size and @sizes[to] == 0
  claim @sizes.size == old @sizes.size
  claim every r: u32 {
    every c: u32 {
      @at(r, c) == (old self).at(if r == to { from } else { r }, c)
    }
  }

  size = @sizes[from]
  @lengthen(to, size)
  @slots.copy_items(@starts[from], @starts[to], size)
  if edit @filled is some(bits) { bits[to] = bits[from] }
}

// Makes the row at least that long. Unless it's the last one, it has to move to the end first.
internal fn Grid.lengthen(edit self, row: u32, size: u32) {
  claim @sizes == (old @sizes).with_item_at(row, max(size, (old @sizes)[row]))
  claim every r: u32 {
    every c: u32 { @at(r, c) == (old self).at(r, c) }
  }

  (start, old_size) = (@starts[row], @sizes[row])
  if size <= old_size { return }

  if start + old_size != @slots.size {
    @starts[row] = @slots.size
    @slots.grow_by(old_size, nothing)
    @slots.copy_items(start, @starts[row], old_size)
    @slots[start..start + old_size].fill(nothing)
  }

  @slots.grow_by(size - old_size, nothing)
  @slot_count += size - old_size
  @sizes[row] = size
  @width = max(@width, size)
}

// Lengthens each row that has at least `least` slots to `size`, in one pass that leaves no new gap.
internal fn Grid.widen(edit self, least: u32, size: u32) {
  claim @has_slots_of(old self)

  order = @rows_in_order()
  sizes = order.map(row => if @sizes[row] >= least { max(@sizes[row], size) } else { @sizes[row] })
  starts = spread(order.map(row => @starts[row]), sizes)
  @slots.grow_to(starts[order.size], nothing)

  // No row moves down, so in this order none overwrites one that has yet to move.
  spec before = @slots
  var end = @slots.size
  for at, row in reverse order {
    invariant @slots.size == before.size
      and end == if at == order.size { before.size } else { starts[at] }
    invariant every r in 0..@sizes.size {
      order[at..].has(r) or (@starts[r] == (old @starts)[r] and @sizes[r] == (old @sizes)[r])
    }

    invariant every j in at..order.size {
      @starts[order[j]] == starts[j] and @sizes[order[j]] == sizes[j]
    }

    invariant every i in 0..end { @slots[i] == before[i] }
    invariant every j in at..order.size {
      every c in 0..sizes[j] { @slots[starts[j] + c] == (old self).at(order[j], c) }
    }

    invariant every i in end..@slots.size {
      @slots[i] == nothing or any j in at..order.size { starts[j] <= i < starts[j] + sizes[j] }
    }

    @slots.copy_items(@starts[row], starts[at], @sizes[row])
    @slots[starts[at] + @sizes[row]..end].fill(nothing)
    @slot_count += sizes[at] - @sizes[row]
    @width = max(@width, sizes[at])
    (@starts[row], @sizes[row], end) = (starts[at], sizes[at], starts[at])
  }

  prove every j in 0..order.size {
    every i in 0..order.size { i == j or are_apart(@starts, @sizes, order[i], order[j]) }
  }
}

// Moves each start up as far as it takes to make room for those sizes, and adds where the last
// ends.
fn spread(starts: [Size], sizes: [u32]) -> List<Size> {
  require starts.size == sizes.size
  claim result.size == starts.size + 1 and if starts.size > 0 { result[0] == starts[0] }
  claim every j in 0..starts.size { result[j] >= starts[j] }
  claim every j in 0..result.size {
    every i in 0..j { result[i] + sizes[i] <= result[j] }
  }

  var moved = List<Size>(), end: Size = 0
  for at, start in starts {
    invariant moved.size == at and if at == 0 { end == 0 } else { moved[0] == starts[0] }

    moved.push(max(start, end))
    end = moved[at] + sizes[at]
  }

  moved + [end]
}

// Returns the rows that aren't empty, in the order of their slots.
fn Grid.rows_in_order(self) -> List<u32> {
  claim every r: u32 { result.has(r) == (r < @sizes.size and @sizes[r] > 0) }
  claim every j in 0..result.size {
    every i in 0..j { @starts[result[i]] + @sizes[result[i]] <= @starts[result[j]] }
  }

  var order = List.filled_by(@sizes.size, row => u32(row))
  order.retain(row => @sizes[row] > 0)
  order.sort_by_int(row => @starts[row])
  order
}

// Moves the rows down over the slots that others have left.
internal fn Grid.close_gaps(edit self) {
  claim @sizes.size == old @sizes.size
  claim every r: u32 {
    every c: u32 { @at(r, c) == (old self).at(r, c) }
  }

  order = @rows_in_order()
  var end = 1

  // In this order, moving a row down never overwrites one that has yet to move.
  for done, row in order {
    invariant every j in done..order.size {
      end <= @starts[order[j]] and @starts[order[j]] == (old @starts)[order[j]]
    }

    invariant every i in end..@slots.size { @slots[i] == (old @slots)[i] }
    invariant every j in 0..done {
      1 <= @starts[order[j]] and @starts[order[j]] + @sizes[order[j]] <= end
    }

    invariant every j in 0..done {
      every c in 0..@sizes[order[j]] { @slots[@starts[order[j]] + c] == (old self).at(order[j], c) }
    }

    @slots.copy_items(@starts[row], end, @sizes[row])
    @starts[row] = end
    end += @sizes[row]
  }

  @slots.truncate(end)
}

// Frees the memory that no slot is using.
internal fn Grid.shrink(edit self) {
  @slots.shrink_to_fit()
  @filled = none
}

// Empties every row, and keeps memory for just that many slots.
internal fn Grid.clear(edit self, room: Int) {
  claim @sizes.size == old @sizes.size
  claim every r: u32 {
    every c: u32 { @at(r, c) == nothing }
  }

  @starts.fill(0)
  @sizes.fill(0)
  @slots = [nothing]
  @slots.reserve_exact(room)
  @slot_count = 0
  @width = 0
  @filled = none
}

// Counts the slots in the rows that have at least that many.
internal fn Grid.slots_in_rows_of(self, least: u32) -> Int {
  @sizes.sum(size => if size >= least { Int(size) } else { 0 })
}

// Counts the slots that are in no row, which include the first one.
internal fn Grid.unused_slots(self) -> Int { @slots.size - @slot_count }

internal fn Grid.bytes(self) -> Int {
  bit_bytes = @filled.map(bits => bits.sum(words => 24 + 8 * words.size)) else 0
  4 * (@slots.size + @sizes.size) + 8 * @starts.size + bit_bytes
}
