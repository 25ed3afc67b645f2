// A sparse table of rows by keys, in which keys that no row uses together share a column.
//
// Each key has a color, which is its slot in every row that has it, and a row is only as long as
// its highest color. The machine keeps two such tables, one from classes and selectors to methods,
// and one from types to their ancestors.

// Marks an empty slot, a key with no color, and the end of a linked list.
const nothing: u32 = 0xffff_ffff

// A smaller table isn't worth recoloring unless the host asks.
const min_slots_to_recolor = 1024

// Keys, entries and rows are each numbered from 0, in the order that they were added.
internal type ColoredTable {
  // These three are all that a lookup reads.
  colors: List<u32> = [],
  rows: List<List<u32>> = [],
  entry_keys: List<u32> = [],
  // These find the rows that have a key, without keeping a list of them as large as the table.
  usages: List<Usage> = [],
  introductions: List<Introduction> = [],
  families: List<Family> = [],
  internal readonly slot_count: Int = 0,
  next_recolor_at: Int = min_slots_to_recolor,
  // How many times a key that was in use has been given another color.
  internal readonly reassignments: Int = 0,
}

type Usage { row_count: u32 = 0, last_introduction: u32 = nothing }

// A row that has a key although its parent doesn't. All the rows below it have that key too.
type Introduction { row: u32, previous: u32 }

type Family { first_child: u32 = nothing, next_sibling: u32 = nothing }

internal fn ColoredTable.new() -> ColoredTable { ColoredTable {} }

internal fn ColoredTable.add_key(edit self) -> u32 {
  key = next_number(@colors.size)
  @colors.push(nothing)
  @usages.push(Usage {})
  key
}

// An entry is a value that rows can hold under one key.
internal fn ColoredTable.add_entry(edit self, key: u32) -> u32 {
  require key < @colors.size

  entry = next_number(@entry_keys.size)
  @entry_keys.push(key)
  entry
}

// Adds a row with no entries. `fill_row` can give it some, until another row inherits from it.
internal fn ColoredTable.add_row(edit self) -> u32 {
  row = next_number(@rows.size)
  @rows.push([])
  @families.push(Family {})
  row
}

fn next_number(count: Size) -> u32 {
  if count >= nothing { panic("a table has run out of 32-bit numbers") }
  u32(count)
}

// Returns what the row has in the key's slot, which may be no entry, or one for another key.
internal inline fn ColoredTable.slot(self, row: u32, key: u32) -> u32 {
  @rows[row].get(@colors[key]) else nothing
}

// Returns the row's entry for the key.
internal inline fn ColoredTable.find(self, row: u32, key: u32) -> u32? {
  claim if result is some(entry) { @entry_keys.get(entry) == key }

  entry = @slot(row, key)
  if (try @entry_keys.get(entry)) == key { entry } else { none }
}

internal fn ColoredTable.entries(self, row: u32) -> List<u32> {
  @rows[row].filter(entry => entry != nothing)
}

// Gives an empty row its parent's entries and then these, which replace any for the same keys.
// Keys that meet here for the first time may have the same color, and then one of them moves.
internal fn ColoredTable.fill_row(edit self, row: u32, parent: u32?, entries: [u32]) {
  require @rows[row].is_empty() and @families[row].first_child == nothing

  if parent is some(source) { @inherit(row, source) }

  // Keys that can keep their colors go first, so that the others don't take their slots.
  var waiting = List<u32>()
  for entry in entries {
    key = @entry_keys[entry]
    if @find(row, key) is not none {
      @rows[row][@colors[key]] = entry
    } else if @colors[key] != nothing and @is_free(row, @colors[key]) {
      @introduce(row, entry)
    } else {
      waiting.push(entry)
    }
  }

  // The most widely used keys get the lowest colors, since that lengthens the fewest rows.
  waiting.sort_by_int(entry => -Int(@usages[@entry_keys[entry]].row_count))
  var first_free: u32 = 0
  for entry in waiting {
    while not @is_free(row, first_free) { first_free += 1 }
    @make_room(row, @entry_keys[entry], first_free)
    @introduce(row, entry)
  }

  @rows[row].shrink_to_fit()
  if @slot_count >= @next_recolor_at { @recolor() }
}

fn ColoredTable.inherit(edit self, row: u32, parent: u32) {
  @rows[row] = @rows[parent]
  @slot_count += @rows[row].size
  for entry in @rows[row] {
    if entry != nothing { @usages[@entry_keys[entry]].row_count += 1 }
  }

  @families[row].next_sibling = @families[parent].first_child
  @families[parent].first_child = row
}

// Arranges for the key to have a color that's free in the row, where all below `first_free` are
// taken. Of two keys that want one slot, the one that fewer rows have is moved.
fn ColoredTable.make_room(edit self, row: u32, key: u32, first_free: u32) {
  color = @colors[key]
  if color == nothing {
    @colors[key] = first_free
    return
  }

  rival = @entry_keys[@rows[row][color]]
  mover = if @usages[rival].row_count < @usages[key].row_count { rival } else { key }
  @move_key(mover, row, first_free)
}

// Gives the key the lowest color from `lowest` up that's free in `new_row` and wherever it's used.
fn ColoredTable.move_key(edit self, key: u32, new_row: u32, lowest: u32) {
  users = @rows_with(key)
  var color = lowest
  while not (@is_free(new_row, color) and users.all(row => @is_free(row, color))) { color += 1 }

  old_color = @colors[key]
  for row in users {
    entry = replace(edit @rows[row][old_color], nothing)
    @rows[row].reserve_exact(max(0, Int(color) + 1 - @rows[row].size))
    @put(row, color, entry)
  }

  @colors[key] = color
  @reassignments += 1
}

fn ColoredTable.introduce(edit self, row: u32, entry: u32) {
  key = @entry_keys[entry]
  @put(row, @colors[key], entry)

  edit usage = @usages[key]
  previous = replace(edit usage.last_introduction, next_number(@introductions.size))
  usage.row_count += 1
  @introductions.push(Introduction { row, previous })
}

fn ColoredTable.put(edit self, row: u32, color: u32, entry: u32) {
  require @is_free(row, color)

  edit slots = @rows[row]
  if color >= slots.size {
    @slot_count += Int(color) + 1 - slots.size
    slots.grow_to(Int(color) + 1, nothing)
  }

  slots[color] = entry
}

fn ColoredTable.is_free(self, row: u32, color: u32) -> Bool {
  color >= @rows[row].size or @rows[row][color] == nothing
}

// Returns the rows that introduced the key, and all that descend from them.
fn ColoredTable.rows_with(self, key: u32) -> List<u32> {
  var found = List<u32>(), link = @usages[key].last_introduction
  found.reserve_exact(@usages[key].row_count)
  while link != nothing {
    found.push(@introductions[link].row)
    link = @introductions[link].previous
  }

  var visited = 0
  while visited < found.size {
    var child = @families[found[visited]].first_child
    while child != nothing {
      found.push(child)
      child = @families[child].next_sibling
    }

    visited += 1
  }

  found
}

// Colors all the keys afresh, now that it's known how widely each is used, and keeps the result if
// it's smaller. This also happens whenever the table has grown by half, which spreads its cost.
internal fn ColoredTable.recolor(edit self) {
  plan = @plan_colors()
  slot_count = plan.row_sizes.sum()
  if slot_count < @slot_count {
    for row, size in plan.row_sizes {
      var slots = List.filled(size, nothing)
      for entry in @rows[row] {
        if entry != nothing { slots[plan.colors[@entry_keys[entry]]] = entry }
      }

      @rows[row] = slots
    }

    for key, color in plan.colors { @reassignments += Int(color != @colors[key]) }
    @colors = plan.colors
    @slot_count = slot_count
  }

  @next_recolor_at = max(min_slots_to_recolor, @slot_count + @slot_count / 2)
}

type Plan { colors: List<u32>, row_sizes: List<Int> }

// Gives each key in turn, the most widely used first, the lowest color that all its rows have free.
fn ColoredTable.plan_colors(self) -> Plan {
  var colors = List.filled(@colors.size, nothing), row_sizes = List.filled(@rows.size, 0)
  var taken = List.filled(@rows.size, List<u64>())  // Each row has a bit for each color.
  var keys = List.filled_by(@colors.size, key => u32(key))
  keys.retain(key => @usages[key].row_count > 0)
  keys.sort_by_int(key => -Int(@usages[key].row_count))

  for key in keys {
    users = @rows_with(key)
    color = lowest_free_color(taken, users)
    colors[key] = u32(color)
    for row in users {
      taken[row].grow_to(color / 64 + 1, 0)
      taken[row][color / 64] |= u64(1) << (color % 64)
      row_sizes[row] = max(row_sizes[row], color + 1)
    }
  }

  Plan { colors, row_sizes }
}

fn lowest_free_color(taken: [List<u64>], rows: [u32]) -> Int {
  var word = 0
  loop {
    var bits: u64 = 0
    for row in rows {
      if word < taken[row].size { bits |= taken[row][word] }
      if bits == u64.max_value() { break }
    }

    if bits != u64.max_value() { return word * 64 + (~bits).trailing_zeros() }
    word += 1
  }
}

internal fn ColoredTable.keys_in_use(self) -> Int { @usages.count(usage => usage.row_count > 0) }

internal fn ColoredTable.color_count(self) -> Int {
  Set.of(@colors).count(color => color != nothing)
}

internal fn ColoredTable.filled_slots(self) -> Int { @usages.sum(usage => Int(usage.row_count)) }

// Adds up the items of every list. A row's own List takes 24 bytes.
internal fn ColoredTable.bytes(self) -> Int {
  numbers = @slot_count + @colors.size + @entry_keys.size
  pairs = @usages.size + @introductions.size + @families.size
  4 * numbers + 8 * pairs + 24 * @rows.size
}
