// A sparse table of rows by keys, in which keys that no row uses together share a column.
//
// Each key has a color, which is its slot in every row that has it, and a row is only as long as
// its highest color. The machine keeps two such tables, one from classes and selectors to methods,
// and one from types to their ancestors.

import ./grid { Grid, nothing }
import ./lineage { Lineage }

// A smaller table isn't worth recoloring unless the host asks.
const min_slots_to_recolor = 1024

// Keys and rows are each numbered from 0, in the order that they were added. An entry is any number
// that its key can be told from, by the `key_of` that the methods are given.
internal type ColoredTable {
  // These two are all that a lookup reads.
  colors: List<u32> = [],
  grid: Grid = Grid.new(),
  lineage: Lineage = Lineage.new(),
  next_recolor_at: Int = min_slots_to_recolor,
  // How many times a key that was in use has been given another color.
  internal readonly reassignments: Int = 0,
}

internal fn ColoredTable.new() -> ColoredTable { ColoredTable {} }

internal fn ColoredTable.add_key(edit self) -> u32 {
  @colors.push(nothing)
  @lineage.add_key()
}

// Adds a row with no entries. `fill_row` can give it some, until another row inherits from it.
internal fn ColoredTable.add_row(edit self) -> u32 {
  @grid.add_row()
  @lineage.add_row()
}

// Returns what the row has in the key's slot, which may be no entry, or one for another key.
internal inline fn ColoredTable.slot(self, row: u32, key: u32) -> u32 {
  @grid.peek(row, @colors[key])
}

// Returns the row's entry for the key.
internal inline fn ColoredTable.find(
  self,
  row: u32,
  key: u32,
  key_of: pure fn(u32) -> u32,
) -> u32? {
  entry = @slot(row, key)
  if entry != nothing and key_of(entry) == key { entry } else { none }
}

// Starts to load the row's lowest colors, which the most widely used keys have.
internal inline fn ColoredTable.prefetch(self, row: u32) { @grid.prefetch(row) }

internal fn ColoredTable.entries(self, row: u32) -> List<u32> {
  @grid.slots_of(row).filter(entry => entry != nothing)
}

// Gives an empty row its parent's entries and then these, which replace any for the same keys.
// Keys that meet here for the first time may have the same color, and then one of them moves.
internal fn ColoredTable.fill_row(
  edit self,
  row: u32,
  parent: u32?,
  entries: [u32],
  key_of: pure fn(u32) -> u32,
) {
  require @grid.sizes[row] == 0 and @lineage.is_childless(row)

  if parent is some(source) { @inherit(row, source, key_of) }

  // Keys that can keep their colors go first, so that the others don't take their slots.
  var waiting = List<u32>()
  for entry in entries {
    key = key_of(entry)
    if @find(row, key, key_of) is not none {
      @grid.set(row, @colors[key], entry)
    } else if @colors[key] != nothing and @grid.is_free(row, @colors[key]) {
      @introduce(row, key, entry)
    } else {
      waiting.push(entry)
    }
  }

  // The most widely used keys get the lowest colors, since that lengthens the fewest rows.
  waiting.sort_by_int(entry => -Int(@lineage.use_count(key_of(entry))))
  var first_free: u32 = 0
  for entry in waiting {
    while not @grid.is_free(row, first_free) { first_free += 1 }
    @make_room(row, key_of(entry), first_free, key_of)
    @introduce(row, key_of(entry), entry)
  }

  if @grid.slot_count >= @next_recolor_at { @recolor(key_of) }
  if @grid.unused_slots() > @grid.slot_count / 8 + min_slots_to_recolor { @grid.close_gaps() }
}

fn ColoredTable.inherit(edit self, row: u32, parent: u32, key_of: pure fn(u32) -> u32) {
  @grid.copy_row(parent, row)
  @lineage.inherit(row, parent)
  for entry in @grid.slots_of(row) {
    if entry != nothing { @lineage.count_use(key_of(entry)) }
  }
}

// Arranges for the key to have a color that's free in the row, where all below `first_free` are
// taken. Of two keys that want one slot, the one that fewer rows have is moved.
fn ColoredTable.make_room(
  edit self,
  row: u32,
  key: u32,
  first_free: u32,
  key_of: pure fn(u32) -> u32,
) {
  color = @colors[key]
  if color == nothing {
    @colors[key] = first_free
    return
  }

  rival = key_of(@grid.slots_of(row)[color])
  mover = if @lineage.use_count(rival) < @lineage.use_count(key) { rival } else { key }
  @move_key(mover, row, first_free)
}

// Gives the key the lowest color from `lowest` up that's free in `new_row` and wherever it's used.
fn ColoredTable.move_key(edit self, key: u32, new_row: u32, lowest: u32) {
  users = @lineage.rows_with(key)
  var color = lowest
  while not (@grid.is_free(new_row, color) and users.all(row => @grid.is_free(row, color))) {
    color += 1
  }

  old_color = @colors[key]
  for row in users {
    @put(row, color, @grid.peek(row, old_color))
    @grid.set(row, old_color, nothing)
  }

  @colors[key] = color
  @reassignments += 1
}

fn ColoredTable.introduce(edit self, row: u32, key: u32, entry: u32) {
  @put(row, @colors[key], entry)
  @lineage.introduce(row, key)
}

fn ColoredTable.put(edit self, row: u32, color: u32, entry: u32) {
  require @grid.is_free(row, color)

  @grid.set(row, color, entry)
}

// Colors all the keys afresh, now that it's known how widely each is used, and keeps the result if
// it's smaller. This also happens whenever the table has grown by half, which spreads its cost.
internal fn ColoredTable.recolor(edit self, key_of: pure fn(u32) -> u32) {
  plan = @plan_colors()
  if plan.row_sizes.sum() >= @grid.slot_count {
    @grid.close_gaps()
  } else {
    @rearrange(plan, key_of)
    for key, color in plan.colors { @reassignments += Int(color != @colors[key]) }
    @colors = plan.colors
  }

  @next_recolor_at = max(min_slots_to_recolor, @grid.slot_count + @grid.slot_count / 2)
}

// Only the entries are set aside meanwhile, since a second table would take far more memory.
fn ColoredTable.rearrange(edit self, plan: Plan, key_of: pure fn(u32) -> u32) {
  var entries = List<u32>(), ends = List<Int>()
  entries.reserve_exact(@filled_slots())
  for row in 0..u32(@grid.sizes.size) {
    for entry in @grid.slots_of(row) {
      if entry != nothing { entries.push(entry) }
    }

    ends.push(entries.size)
  }

  @grid.clear()
  var first = 0
  for row, size in plan.row_sizes {
    @grid.lengthen(u32(row), u32(size))
    for entry in entries[first..ends[row]] {
      @grid.set(u32(row), plan.colors[key_of(entry)], entry)
    }

    first = ends[row]
  }
}

type Plan { colors: List<u32>, row_sizes: List<Int> }

// Gives each key in turn, the most widely used first, the lowest color that all its rows have free.
fn ColoredTable.plan_colors(self) -> Plan {
  var colors = List.filled(@colors.size, nothing), row_sizes = List.filled(@grid.sizes.size, 0)
  var taken = List.filled(@grid.sizes.size, List<u64>())  // Each row has a bit for each color.
  var keys = List.filled_by(@colors.size, key => u32(key))
  keys.retain(key => @lineage.use_count(key) > 0)
  keys.sort_by_int(key => -Int(@lineage.use_count(key)))

  for key in keys {
    users = @lineage.rows_with(key)
    color = lowest_free_color(taken, users)
    colors[key] = u32(color)
    for row in users {
      taken[row].grow_to(color / 64 + 1, 0)
      taken[row][color / 64] |= u64(1) << (color % 64)
      row_sizes[row] = max(row_sizes[row], color + 1)
    }
  }

  Plan { colors, row_sizes }
}

fn lowest_free_color(taken: [List<u64>], rows: [u32]) -> Int {
  var word = 0
  loop {
    var bits: u64 = 0
    for row in rows {
      if word < taken[row].size { bits |= taken[row][word] }
      if bits == u64.max_value() { break }
    }

    if bits != u64.max_value() { return word * 64 + (~bits).trailing_zeros() }
    word += 1
  }
}

internal fn ColoredTable.keys_in_use(self) -> Int { @lineage.keys_in_use() }

internal fn ColoredTable.color_count(self) -> Int {
  var is_used = List<Bool>()
  for color in @colors {
    if color == nothing { continue }
    is_used.grow_to(Int(color) + 1, false)
    is_used[color] = true
  }

  is_used.count(used => used)
}

internal fn ColoredTable.slot_count(self) -> Int { @grid.slot_count }

internal fn ColoredTable.filled_slots(self) -> Int { @lineage.total_uses() }

// Adds up the items of every list, which includes the gaps between rows.
internal fn ColoredTable.bytes(self) -> Int { @grid.bytes() + 4 * @colors.size + @lineage.bytes() }
