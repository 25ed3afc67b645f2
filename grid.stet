// Rows of slots that can each be lengthened, kept together in one list.

// Marks an empty slot, a key with no color, and the end of a linked list.
internal const nothing: u32 = 0xffff_ffff

const slots_per_line = 16
const prefetched_lines = 4

// Rows are numbered from 0, in the order that they were added.
internal type Grid {
  starts: List<Size> = [],
  internal readonly sizes: List<u32> = [],
  // Empty rows start at the first slot. It's kept empty, as are the gaps that rows leave by moving.
  internal readonly slots: List<u32> = [nothing],
  // The total of the rows' sizes.
  internal readonly slot_count: Int = 0,
}

internal fn Grid.new() -> Grid { Grid {} }

internal fn Grid.add_row(edit self) {
  @starts.push(0)
  @sizes.push(0)
}

// Reads a slot without looking at the row's size. Past the end of its row it finds another's slot,
// which is in a different column, because no two rows start together.
internal inline fn Grid.peek(self, row: u32, column: u32) -> u32 {
  @slots.get(@starts[row] + column) else nothing
}

// Starts to load the row's first columns.
internal inline fn Grid.prefetch(self, row: u32) {
  start = @starts[row]
  for line in 0..prefetched_lines { @slots.prefetch(start + line * slots_per_line) }
}

internal inline fn Grid.slots_of(self, row: u32) -> [u32] {
  @slots[@starts[row]..@starts[row] + @sizes[row]]
}

internal inline fn Grid.is_free(self, row: u32, column: u32) -> Bool {
  column >= @sizes[row] or @slots[@starts[row] + column] == nothing
}

// Sets a slot, and lengthens the row if it's too short to have it.
internal inline fn Grid.set(edit self, row: u32, column: u32, value: u32) {
  if column >= @sizes[row] { @lengthen(row, column + 1) }
  @slots[@starts[row] + column] = value
}

// Makes an empty row a copy of another.
internal fn Grid.copy_row(edit self, from: u32, to: u32) {
  size = @sizes[from]
  @lengthen(to, size)
  @slots.copy_items(@starts[from], @starts[to], size)
}

// Makes the row at least that long. Unless it's the last one, it has to move to the end first.
internal fn Grid.lengthen(edit self, row: u32, size: u32) {
  (start, old_size) = (@starts[row], @sizes[row])
  if size <= old_size { return }

  if start + old_size != @slots.size {
    @starts[row] = @slots.size
    @slots.grow_by(old_size, nothing)
    @slots.copy_items(start, @starts[row], old_size)
    @slots[start..start + old_size].fill(nothing)
  }

  @slots.grow_by(size - old_size, nothing)
  @slot_count += size - old_size
  @sizes[row] = size
}

// Moves the rows down over the slots that others have left.
internal fn Grid.close_gaps(edit self) {
  var order = List.filled_by(@sizes.size, row => u32(row)), end = 1
  order.retain(row => @sizes[row] > 0)
  order.sort_by_int(row => @starts[row])
  for row in order {
    @slots.copy_items(@starts[row], end, @sizes[row])
    @starts[row] = end
    end += @sizes[row]
  }

  @slots.truncate(end)
}

// Empties every row, and keeps the memory.
internal fn Grid.clear(edit self) {
  @starts.fill(0)
  @sizes.fill(0)
  @slots.truncate(1)
  @slot_count = 0
}

// Counts the slots that are in no row, which include the first one.
internal fn Grid.unused_slots(self) -> Int { @slots.size - @slot_count }

internal fn Grid.bytes(self) -> Int { 4 * (@slots.size + @sizes.size) + 8 * @starts.size }
