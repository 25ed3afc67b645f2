// A sparse table of rows by keys, in which keys that no row uses together share a column.
//
// Each key has a color, which is its slot in every row that has it, and a row is only as long as
// its highest color. The machine keeps two such tables, one from classes and selectors to methods,
// and one from types to their ancestors.

import ./grid { Grid, nothing }

// A smaller table isn't worth recoloring unless the host asks.
const min_slots_to_recolor = 1024

// Keys and rows are each numbered from 0, in the order that they were added. An entry is any number
// that its key can be told from, by the `key_of` that the methods are given.
internal type ColoredTable {
  // These two are all that a lookup reads.
  colors: List<u32> = [],
  grid: Grid = Grid.new(),
  rows: List<Row> = [],
  // These find the rows that have a key, without keeping a list of them as large as the table.
  usages: List<Usage> = [],
  introductions: List<Introduction> = [],
  next_recolor_at: Int = min_slots_to_recolor,
  // How many times a key that was in use has been given another color.
  internal readonly reassignments: Int = 0,
}

type Usage { row_count: u32 = 0, last_introduction: u32 = nothing }

// A row that has a key although its parent doesn't. All the rows below it have that key too.
type Introduction { row: u32, previous: u32 }

type Row { first_child: u32 = nothing, next_sibling: u32 = nothing }

internal fn ColoredTable.new() -> ColoredTable { ColoredTable {} }

internal fn ColoredTable.add_key(edit self) -> u32 {
  key = next_number(@colors.size)
  @colors.push(nothing)
  @usages.push(Usage {})
  key
}

// Adds a row with no entries. `fill_row` can give it some, until another row inherits from it.
internal fn ColoredTable.add_row(edit self) -> u32 {
  row = next_number(@rows.size)
  @grid.add_row()
  @rows.push(Row {})
  row
}

fn next_number(count: Size) -> u32 {
  if count >= nothing { panic("a table has run out of 32-bit numbers") }
  u32(count)
}

// Returns what the row has in the key's slot, which may be no entry, or one for another key.
internal inline fn ColoredTable.slot(self, row: u32, key: u32) -> u32 {
  @grid.peek(row, @colors[key])
}

// Returns the row's entry for the key.
internal inline fn ColoredTable.find(
  self,
  row: u32,
  key: u32,
  key_of: pure fn(u32) -> u32,
) -> u32? {
  entry = @slot(row, key)
  if entry != nothing and key_of(entry) == key { entry } else { none }
}

// Starts to load the row's lowest colors, which the most widely used keys have.
internal inline fn ColoredTable.prefetch(self, row: u32) { @grid.prefetch(row) }

internal fn ColoredTable.entries(self, row: u32) -> List<u32> {
  @grid.slots_of(row).filter(entry => entry != nothing)
}

// Gives an empty row its parent's entries and then these, which replace any for the same keys.
// Keys that meet here for the first time may have the same color, and then one of them moves.
internal fn ColoredTable.fill_row(
  edit self,
  row: u32,
  parent: u32?,
  entries: [u32],
  key_of: pure fn(u32) -> u32,
) {
  require @grid.sizes[row] == 0 and @rows[row].first_child == nothing

  if parent is some(source) { @inherit(row, source, key_of) }

  // Keys that can keep their colors go first, so that the others don't take their slots.
  var waiting = List<u32>()
  for entry in entries {
    key = key_of(entry)
    if @find(row, key, key_of) is not none {
      @grid.set(row, @colors[key], entry)
    } else if @colors[key] != nothing and @grid.is_free(row, @colors[key]) {
      @introduce(row, key, entry)
    } else {
      waiting.push(entry)
    }
  }

  // The most widely used keys get the lowest colors, since that lengthens the fewest rows.
  waiting.sort_by_int(entry => -Int(@usages[key_of(entry)].row_count))
  var first_free: u32 = 0
  for entry in waiting {
    while not @grid.is_free(row, first_free) { first_free += 1 }
    @make_room(row, key_of(entry), first_free, key_of)
    @introduce(row, key_of(entry), entry)
  }

  if @grid.slot_count >= @next_recolor_at { @recolor(key_of) }
  if @grid.unused_slots() > @grid.slot_count / 8 + min_slots_to_recolor { @grid.close_gaps() }
}

fn ColoredTable.inherit(edit self, row: u32, parent: u32, key_of: pure fn(u32) -> u32) {
  @grid.copy_row(parent, row)
  for entry in @grid.slots_of(row) {
    if entry != nothing { @usages[key_of(entry)].row_count += 1 }
  }

  @rows[row].next_sibling = @rows[parent].first_child
  @rows[parent].first_child = row
}

// Arranges for the key to have a color that's free in the row, where all below `first_free` are
// taken. Of two keys that want one slot, the one that fewer rows have is moved.
fn ColoredTable.make_room(
  edit self,
  row: u32,
  key: u32,
  first_free: u32,
  key_of: pure fn(u32) -> u32,
) {
  color = @colors[key]
  if color == nothing {
    @colors[key] = first_free
    return
  }

  rival = key_of(@grid.slots_of(row)[color])
  mover = if @usages[rival].row_count < @usages[key].row_count { rival } else { key }
  @move_key(mover, row, first_free)
}

// Gives the key the lowest color from `lowest` up that's free in `new_row` and wherever it's used.
fn ColoredTable.move_key(edit self, key: u32, new_row: u32, lowest: u32) {
  users = @rows_with(key)
  var color = lowest
  while not (@grid.is_free(new_row, color) and users.all(row => @grid.is_free(row, color))) {
    color += 1
  }

  old_color = @colors[key]
  for row in users {
    @put(row, color, @grid.peek(row, old_color))
    @grid.set(row, old_color, nothing)
  }

  @colors[key] = color
  @reassignments += 1
}

fn ColoredTable.introduce(edit self, row: u32, key: u32, entry: u32) {
  @put(row, @colors[key], entry)

  edit usage = @usages[key]
  previous = replace(edit usage.last_introduction, next_number(@introductions.size))
  usage.row_count += 1
  @introductions.push(Introduction { row, previous })
}

fn ColoredTable.put(edit self, row: u32, color: u32, entry: u32) {
  require @grid.is_free(row, color)

  @grid.set(row, color, entry)
}

// Returns the rows that introduced the key, and all that descend from them.
fn ColoredTable.rows_with(self, key: u32) -> List<u32> {
  var found = List<u32>(), link = @usages[key].last_introduction
  found.reserve_exact(@usages[key].row_count)
  while link != nothing {
    found.push(@introductions[link].row)
    link = @introductions[link].previous
  }

  var visited = 0
  while visited < found.size {
    var child = @rows[found[visited]].first_child
    while child != nothing {
      found.push(child)
      child = @rows[child].next_sibling
    }

    visited += 1
  }

  found
}

// Colors all the keys afresh, now that it's known how widely each is used, and keeps the result if
// it's smaller. This also happens whenever the table has grown by half, which spreads its cost.
internal fn ColoredTable.recolor(edit self, key_of: pure fn(u32) -> u32) {
  plan = @plan_colors()
  if plan.row_sizes.sum() >= @grid.slot_count {
    @grid.close_gaps()
  } else {
    @rearrange(plan, key_of)
    for key, color in plan.colors { @reassignments += Int(color != @colors[key]) }
    @colors = plan.colors
  }

  @next_recolor_at = max(min_slots_to_recolor, @grid.slot_count + @grid.slot_count / 2)
}

// Only the entries are set aside meanwhile, since a second table would take far more memory.
fn ColoredTable.rearrange(edit self, plan: Plan, key_of: pure fn(u32) -> u32) {
  var entries = List<u32>(), ends = List<Int>()
  entries.reserve_exact(@filled_slots())
  for row in 0..u32(@rows.size) {
    for entry in @grid.slots_of(row) {
      if entry != nothing { entries.push(entry) }
    }

    ends.push(entries.size)
  }

  @grid.clear()
  var first = 0
  for row, size in plan.row_sizes {
    @grid.lengthen(u32(row), u32(size))
    for entry in entries[first..ends[row]] {
      @grid.set(u32(row), plan.colors[key_of(entry)], entry)
    }

    first = ends[row]
  }
}

type Plan { colors: List<u32>, row_sizes: List<Int> }

// Gives each key in turn, the most widely used first, the lowest color that all its rows have free.
fn ColoredTable.plan_colors(self) -> Plan {
  var colors = List.filled(@colors.size, nothing), row_sizes = List.filled(@rows.size, 0)
  var taken = List.filled(@rows.size, List<u64>())  // Each row has a bit for each color.
  var keys = List.filled_by(@colors.size, key => u32(key))
  keys.retain(key => @usages[key].row_count > 0)
  keys.sort_by_int(key => -Int(@usages[key].row_count))

  for key in keys {
    users = @rows_with(key)
    color = lowest_free_color(taken, users)
    colors[key] = u32(color)
    for row in users {
      taken[row].grow_to(color / 64 + 1, 0)
      taken[row][color / 64] |= u64(1) << (color % 64)
      row_sizes[row] = max(row_sizes[row], color + 1)
    }
  }

  Plan { colors, row_sizes }
}

fn lowest_free_color(taken: [List<u64>], rows: [u32]) -> Int {
  var word = 0
  loop {
    var bits: u64 = 0
    for row in rows {
      if word < taken[row].size { bits |= taken[row][word] }
      if bits == u64.max_value() { break }
    }

    if bits != u64.max_value() { return word * 64 + (~bits).trailing_zeros() }
    word += 1
  }
}

internal fn ColoredTable.keys_in_use(self) -> Int { @usages.count(usage => usage.row_count > 0) }

internal fn ColoredTable.color_count(self) -> Int {
  var is_used = List<Bool>()
  for color in @colors {
    if color == nothing { continue }
    is_used.grow_to(Int(color) + 1, false)
    is_used[color] = true
  }

  is_used.count(used => used)
}

internal fn ColoredTable.slot_count(self) -> Int { @grid.slot_count }

internal fn ColoredTable.filled_slots(self) -> Int { @usages.sum(usage => Int(usage.row_count)) }

// Adds up the items of every list, which includes the gaps between rows.
internal fn ColoredTable.bytes(self) -> Int {
  @grid.bytes() + 4 * @colors.size + 8 * (@rows.size + @usages.size + @introductions.size)
}
