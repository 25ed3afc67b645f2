// A sparse table of rows by keys, in which keys that no row uses together share a column.
//
// Each key has a color, which is its slot in every row that has it. A row reaches as far as its
// highest color, and may have room past that to grow into, as policy.stet decides.
//
// The machine keeps two such tables, one from classes and selectors to methods, and one from types
// to their ancestors.

part recoloring, proofs/coloring

import ./grid { Grid, nothing }
import ./lineage { Lineage }
import ./policy { Policy, max_slots_for_moves }
import ./row_bits { has_bit, lowest_clear_bit, set_bit }

// Keys and rows are each numbered from 0, in the order that they were added. An entry is any number
// that its key can be told from, by the `key_of` that the methods are given.
internal type ColoredTable {
  // These two are all that a lookup reads.
  colors: List<u32> = [],
  grid: Grid = Grid.new(),
  lineage: Lineage = Lineage.new(),
  policy: Policy = Policy.initial(),
  // How many times a key that was in use has been given another color.
  internal readonly reassignments: Int = 0,
  // The key of each entry that the table has been given.
  internal readonly keys: ProofOnly<SpecMap<u32, u32>> = proof_only(SpecMap<u32, u32>()),
}
  claim @colors.size == @lineage.key_count() and @grid.sizes.size == @lineage.row_count()
  claim not @keys.has(nothing)
  // Each entry is in the column of its key's color, in a row that's known to have that key.
  claim every r: u32 {
    every c: u32 {
      entry = @grid.at(r, c)
      entry == nothing
        or (@keys.get(entry) is some(k) and @lineage.has(r, k) and @colors.get(k) == c)
    }
  }
  // A row has an entry for each of its keys.
  claim every r: u32 {
    every k: u32 {
      if @lineage.has(r, k) { k < @colors.size and @keys.get(@grid.at(r, @colors[k])) == k }
    }
  }

// The row's entry for the key. The claims below say what each call does to it.
internal spec fn ColoredTable.get(self, row: u32, key: u32) -> u32? {
  claim if result is some(entry) {
    @keys.get(entry) == key and row < @row_count() and key < @key_count()
  }

  if @lineage.has(row, key) { @grid.at(row, @colors[key]) } else { none }
}

internal spec fn ColoredTable.row_count(self) -> Int { @grid.sizes.size }

internal spec fn ColoredTable.key_count(self) -> Int { @colors.size }

// Whether the row has no entries, no parent and no children.
internal spec fn ColoredTable.is_blank(self, row: u32) -> Bool {
  @lineage.is_alone(row) and every k: u32 { not @lineage.has(row, k) }
}

internal spec fn ColoredTable.has_entries_of(self, other: ColoredTable) -> Bool {
  every r: u32 {
    every k: u32 { @get(r, k) == other.get(r, k) }
  }
}

// Whether these are just the entries that the row has.
internal spec fn ColoredTable.is_row(self, row: u32, entries: [u32]) -> Bool {
  every entry: u32 {
    entries.has(entry) == (@keys.get(entry) is some(k) and @get(row, k) == entry)
  }
}

// Whether the other rows are as they were, except that the parent is no longer blank.
internal spec fn ColoredTable.has_filled_only(
  self,
  before: ColoredTable,
  row: u32,
  parent: u32?,
) -> Bool {
  @row_count() == before.row_count()
    and @key_count() == before.key_count()
    and @has_other_rows_of(before, row)
    and every r: u32 {
      r == row or parent == r or @is_blank(r) == before.is_blank(r)
    }
}

// Whether `key_of` gives each of these entries its key.
internal spec fn tells(key_of: pure fn(u32) -> u32, keys: SpecMap<u32, u32>) -> Bool {
  every entry: u32 {
    if keys.get(entry) is some(key) { key_of(entry) == key }
  }
}

internal fn ColoredTable.new() -> ColoredTable {
  claim result.row_count() == 0 and result.key_count() == 0 and result.keys.is_empty()

  ColoredTable {}
}

internal fn ColoredTable.add_key(edit self) -> u32 {
  claim result == (old self).key_count() and @key_count() == result + 1
  claim @has_entries_of(old self)
  claim every r: u32 { @is_blank(r) == (old self).is_blank(r) }

  @colors.push(nothing)
  @lineage.add_key()
}

// Adds a row with no entries. `fill_row` can give it some, until another row inherits from it.
internal fn ColoredTable.add_row(edit self) -> u32 {
  claim result == (old self).row_count() and @row_count() == result + 1
  claim @has_entries_of(old self)
  claim every r: u32 { @is_blank(r) == (r == result or (old self).is_blank(r)) }

  @grid.add_row()
  @lineage.add_row()
}

// Returns what the row has in the key's slot, which may be no entry, or one for another key.
internal inline fn ColoredTable.slot(self, row: u32, key: u32) -> u32 {
  claim match @get(row, key) {
    some(entry) => result == entry
    none => result == nothing or (@keys.get(result) is some(other) and other != key)
  }

  @grid.peek(row, @colors[key])
}

// Returns the row's entry for the key.
internal inline fn ColoredTable.find(
  self,
  row: u32,
  key: u32,
  key_of: pure fn(u32) -> u32,
) -> u32? {
  proved require tells(key_of, @keys)
  claim result == @get(row, key)

  entry = @slot(row, key)
  if entry != nothing and key_of(entry) == key { entry } else { none }
}

// Starts to load the row's lowest colors, which the most widely used keys have.
internal inline fn ColoredTable.prefetch(self, row: u32) { @grid.prefetch(row) }

internal fn ColoredTable.entries(self, row: u32) -> List<u32> {
  claim @is_row(row, result)

  @grid.slots_of(row).filter(entry => entry != nothing)
}

// Gives an empty row its parent's entries and then these, which replace any for the same keys.
// Keys that meet here for the first time may have the same color, and then one of them moves.
internal fn ColoredTable.fill_row(
  edit self,
  row: u32,
  parent: u32?,
  entries: [u32],
  key_of: pure fn(u32) -> u32,
) {
  require @grid.sizes[row] == 0 and @lineage.is_childless(row)
  proved require @is_blank(row) and if parent is some(p) { p != row and p < @row_count() }
  proved require tells(key_of, @keys)
  proved require not entries.has(nothing)
  proved require every a in entries {
    every b in entries { a == b or key_of(a) != key_of(b) }
  }

  claim every entry in entries { @get(row, key_of(entry)) == entry }
  claim every k: u32 {
    (any entry in entries { key_of(entry) == k })
      or @get(row, k) == if parent is some(p) { (old self).get(p, k) } else { none }
  }

  claim @has_filled_only(old self, row, parent)

  claim every e: u32 {
    @keys.get(e) == if entries.has(e) { key_of(e) } else { (old @keys).get(e) }
  }

  @note_keys(entries, key_of)
  prove @has_entries_of(old self)
  if parent is some(source) { @inherit(row, source, key_of) }
  prove @has_other_rows_of(old self, row)

  @place(row, entries, key_of)
  @tidy(key_of)
  prove @has_other_rows_of(old self, row)
  prove every r: u32 {
    every k: u32 { r == row or @lineage.has(r, k) == (old @lineage).has(r, k) }
  }
}

// Puts the entries in the row, in place of any that it has for the same keys.
fn ColoredTable.place(edit self, row: u32, entries: [u32], key_of: pure fn(u32) -> u32) {
  proved require tells(key_of, @keys) and have_own_keys(entries, @keys) and @lineage.is_leaf(row)
  claim @has_shape_of(old self) and @has_placed(old self, row, entries)

  // Keys that can keep their colors go first, so that the others don't take their slots.
  var waiting = @place_where_free(row, entries, key_of)

  // The most widely used keys get the lowest colors, since that lengthens the fewest rows.
  waiting.sort_by_int(entry => -Int(@lineage.use_count(key_of(entry))))
  placed = @place_by_moving(row, waiting, key_of)
  if placed < waiting.size { @place_by_recoloring(row, waiting[placed..], key_of) }
}

// Takes back wasted slots, once there may be enough of them to be worth it.
fn ColoredTable.tidy(edit self, key_of: pure fn(u32) -> u32) {
  proved require tells(key_of, @keys)
  claim @has_entries_of(old self)

  if @grid.slot_count >= @policy.recolor_at { @recolor(key_of) }
  if @grid.unused_slots() > @policy.max_gaps(@grid) { @grid.close_gaps() }
}

// Records the entries' keys, which only the proofs read.
inline fn ColoredTable.note_keys(edit self, entries: [u32], key_of: pure fn(u32) -> u32) {
  proved require tells(key_of, @keys) and not entries.has(nothing)
  claim every e: u32 {
    @keys.get(e) == if entries.has(e) { key_of(e) } else { (old @keys).get(e) }
  }

  for done, entry in entries {
    invariant every e: u32 {
      @keys.get(e) == if entries[..done].has(e) { key_of(e) } else { (old @keys).get(e) }
    }

    key = key_of(entry)
    @keys = proof_only(@keys.with_entry(entry, key))
  }
}

// Puts in each entry whose key has a slot in the row, or can have one. It returns the others.
fn ColoredTable.place_where_free(
  edit self,
  row: u32,
  entries: [u32],
  key_of: pure fn(u32) -> u32,
) -> List<u32> {
  proved require tells(key_of, @keys) and have_own_keys(entries, @keys) and @lineage.is_leaf(row)
  claim @has_shape_of(old self) and @differs_only_in(old self, row, entries)
  claim every entry in result { entries.has(entry) }
  claim every entry in entries {
    result.has(entry) or (@keys.get(entry) is some(k) and @get(row, k) == entry)
  }

  var waiting = List<u32>()
  for entry in entries {
    key = key_of(entry)
    if @find(row, key, key_of) is not none {
      @override(row, key, entry)
    } else if @colors[key] != nothing and @grid.is_free(row, @colors[key]) {
      @introduce(row, key, entry)
    } else {
      waiting.push(entry)
    }
  }

  waiting
}

// Puts in entries whose keys have no color yet, or one that's taken in this row, and returns how
// many it got through before the moves would have taken too much memory.
fn ColoredTable.place_by_moving(
  edit self,
  row: u32,
  entries: [u32],
  key_of: pure fn(u32) -> u32,
) -> Size {
  proved require tells(key_of, @keys) and have_own_keys(entries, @keys) and @lineage.is_leaf(row)
  claim @has_shape_of(old self) and @differs_only_in(old self, row, entries)
  claim result <= entries.size and @has_all(row, entries[..result])

  max_slots = max_slots_for_moves(@grid)
  var first_free: u32 = 0
  for done, entry in entries {
    invariant @has_shape_of(old self) and @differs_only_in(old self, row, entries)
    invariant @has_all(row, entries[..done])

    while not @grid.is_free(row, first_free) { first_free += 1 }
    if not @make_room(row, key_of(entry), first_free, max_slots, key_of) { return done }
    @introduce(row, key_of(entry), entry)
  }

  entries.size
}

// Puts in entries whose keys the row doesn't have yet, by laying the whole table out just once.
fn ColoredTable.place_by_recoloring(
  edit self,
  row: u32,
  entries: [u32],
  key_of: pure fn(u32) -> u32,
) {
  proved require tells(key_of, @keys) and have_own_keys(entries, @keys) and @lineage.is_leaf(row)
  claim @has_shape_of(old self) and @has_placed(old self, row, entries)

  @rearrange(@plan_colors(joining: Map.of(entries, entry => (key_of(entry), row))), key_of)
  @policy = Policy.choose(@grid, @lineage)
  for entry in entries {
    invariant @has_shape_of(old self) and @differs_only_in(old self, row, entries)

    @introduce(row, key_of(entry), entry)
  }
}

fn ColoredTable.inherit(edit self, row: u32, parent: u32, key_of: pure fn(u32) -> u32) {
  proved require @is_blank(row)
    and @grid.sizes[row] == 0
    and parent != row
    and parent < @row_count()
  claim every r: u32 {
    every k: u32 {
      @get(r, k) == (old self).get(if r == row { parent } else { r }, k)
    }
  }

  claim @lineage.is_leaf(row)
  claim every r: u32 {
    r == row or r == parent or @lineage.is_alone(r) == (old @lineage).is_alone(r)
  }

  claim @row_count() == (old self).row_count() and @key_count() == (old self).key_count()

  @grid.copy_row(parent, row)
  @lineage.inherit(row, parent)
  for entry in @grid.slots_of(row) {
    if entry != nothing { @lineage.count_use(key_of(entry)) }
  }
}

// Arranges for the key to have a color that's free in the row, where all below `first_free` are
// taken. Of two keys that want one slot, the one that fewer rows have is moved. It returns false if
// that can't be done within `max_slots`.
fn ColoredTable.make_room(
  edit self,
  row: u32,
  key: u32,
  first_free: u32,
  max_slots: Int,
  key_of: pure fn(u32) -> u32,
) -> Bool {
  claim @has_entries_of(old self)
  claim @row_count() == (old self).row_count() and @key_count() == (old self).key_count()

  color = @colors[key]
  if color == nothing {
    @colors[key] = first_free
    return true
  }

  rival = key_of(@grid.slots_of(row)[color])
  mover = if @lineage.use_count(rival) < @lineage.use_count(key) { rival } else { key }
  @move_key(mover, row, first_free, max_slots)
}

// Gives the key the lowest color that's free in `new_row` and wherever it's used. If that could
// take the grid past `max_slots`, it returns false and changes nothing.
fn ColoredTable.move_key(
  edit self,
  key: u32,
  new_row: u32,
  first_free: u32,
  max_slots: Int,
) -> Bool {
  claim @has_entries_of(old self)
  claim @row_count() == (old self).row_count() and @key_count() == (old self).key_count()

  users = @lineage.rows_with(key)
  color = @find_color(users, new_row, first_free)
  if not @lengthen_for(users, color, max_slots) { return false }

  @grid.move_slots(users, from: @colors[key], to: color)
  @colors[key] = color
  @reassignments += 1
  true
}

// Makes those rows long enough to have the color. If that could take the grid past `max_slots`, it
// returns false and changes nothing.
fn ColoredTable.lengthen_for(edit self, rows: [u32], color: u32, max_slots: Int) -> Bool {
  claim @grid.has_slots_of(old @grid)

  size = @policy.lengthened_size(@grid, color)
  if @grid.slots.size + rows.count(row => @grid.sizes[row] <= color) * Int(size) > max_slots {
    return false
  }

  if @policy.rows_to_widen(@grid, color) is some(least) { @grid.widen(least, size) }
  for row in rows {
    if @grid.sizes[row] <= color { @grid.lengthen(row, size) }
  }

  true
}

// Returns the lowest color that's free in all those rows. `new_row` has none below `first_free`, so
// starting there only saves time, and the search by bits finds the same color without it.
fn ColoredTable.find_color(edit self, users: [u32], new_row: u32, first_free: u32) -> u32 {
  claim @grid.has_slots_of(old @grid)

  if @policy.searches_bits() { return @grid.first_free_column(users + [new_row]) }

  var color = first_free
  while not (@grid.is_free(new_row, color) and users.all(row => @grid.is_free(row, color))) {
    color += 1
  }

  color
}

inline fn ColoredTable.override(edit self, row: u32, key: u32, entry: u32) {
  proved require @lineage.has(row, key) and @keys.get(entry) == key
  claim every r: u32 {
    every k: u32 {
      @get(r, k) == if r == row and k == key { entry } else { (old self).get(r, k) }
    }
  }

  claim @has_shape_of(old self)

  @grid.set(row, @colors[key], entry)
}

fn ColoredTable.introduce(edit self, row: u32, key: u32, entry: u32) {
  proved require @lineage.is_leaf(row) and @keys.get(entry) == key
  claim every r: u32 {
    every k: u32 {
      @get(r, k) == if r == row and k == key { entry } else { (old self).get(r, k) }
    }
  }

  claim @has_shape_of(old self)

  @grid.put(row, @colors[key], entry)
  @lineage.introduce(row, key)
}

internal fn ColoredTable.keys_in_use(self) -> Int { @lineage.keys_in_use() }

internal fn ColoredTable.color_count(self) -> Int {
  var is_used = List<Bool>()
  for color in @colors {
    if color == nothing { continue }
    is_used.grow_to(Int(color) + 1, false)
    is_used[color] = true
  }

  is_used.count(used => used)
}

internal fn ColoredTable.slot_count(self) -> Int { @grid.slot_count }

internal fn ColoredTable.filled_slots(self) -> Int { @lineage.total_uses() }

// Adds up the items of every list, which includes the gaps between rows.
internal fn ColoredTable.bytes(self) -> Int { @grid.bytes() + 4 * @colors.size + @lineage.bytes() }
