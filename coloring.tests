import random
import sim
import ./policy { few_slots, long_row }

// A table beside a plain version, which has a Map from keys to entries for each row.
type Pair {
  table: ColoredTable,
  plain: List<Map<u32, u32>> = [],
  entry_keys: List<u32> = [],
  // The bytes that the table asked for, as it filled the latest row.
  allocated: Int = 0,
}

fn Pair.new(key_count: Size) -> Pair {
  var table = ColoredTable.new()
  for _ in 0..key_count { _ = table.add_key() }
  Pair { table }
}

fn Pair.add(edit self, parent: u32?, keys: [u32]) {
  var entries = List<u32>(), plain_row = Map<u32, u32>()
  if parent is some(row) { plain_row = @plain[row] }
  for key in keys {
    entry = u32(@entry_keys.size)
    @entry_keys.push(key)
    entries.push(entry)
    plain_row[key] = entry
  }

  row = @table.add_row()
  @allocated =
    sim.bytes_allocated(() => @table.fill_row(row, parent, entries, entry => @entry_keys[entry]))
  @plain.push(plain_row)
}

fn Pair.recolor(edit self) { @table.recolor(entry => @entry_keys[entry]) }

fn Pair.add_random(edit self, edit rng: random.Rng) {
  parent = if @plain.size > 0 and rng.chance(0.7) { u32(rng.below(@plain.size)) } else { none }
  keys = List.filled_by(rng.below(6), _ => u32(rng.below(@table.colors.size)))
  @add(parent, Set.of(keys).keys())
}

// Returns a parent and keys for a row, and how many rows are to be like it. Some rows are wide, and
// some have many copies, so that whole families have to move when they meet.
fn Pair.some_rows(self, edit rng: random.Rng) -> (u32?, List<u32>, Int) {
  parent = if @plain.size > 0 and rng.chance(0.5) { u32(rng.below(@plain.size)) } else { none }
  size = rng.below(if rng.chance(0.7) { @table.colors.size / 2 } else { 3 })
  first = rng.below(@table.colors.size - size)
  count = if rng.chance(0.5) { 1 + rng.below(60) } else { 1 }
  (parent, List.filled_by(size, n => u32(first + n)), count)
}

fn Pair.expect_agreement(self) {
  for key in 0..u32(@table.colors.size) {
    var users = List<u32>()
    for row in 0..u32(@plain.size) {
      expect @table.find(row, key, entry => @entry_keys[entry]) == @plain[row].get(key)
      if @plain[row].has(key) { users.push(row) }
    }

    expect @table.lineage.rows_with(key).sorted() == users
    expect @table.lineage.use_count(key) == users.size
  }

  expect @table.slot_count() == @table.grid.sizes.sum(size => Int(size))
  filled = List.filled_by(@plain.size, row => @table.entries(u32(row)).size)
  expect filled.sum() == @table.filled_slots()
  expect @table.grid.slots.count(entry => entry != nothing) == @table.filled_slots()
}

test "keys that no row uses together share a slot, and aren't mistaken for each other" {
  var pair = Pair.new(3)
  pair.add(none, [0])
  pair.add(none, [1])
  expect pair.table.colors == [0, 0, nothing] and pair.table.slot_count() == 2
  pair.expect_agreement()
}

test "when two keys of one color meet, the one in fewer rows moves" {
  popular = each(u32(0), u32(1))
  var pair = Pair.new(2)
  pair.add(none, [0])
  pair.add(none, [1])
  for _ in 0..3 { pair.add(popular, []) }

  pair.add(0, [1])
  expect pair.table.colors[popular] == 0 and pair.table.colors[1 - popular] == 1
  expect pair.table.reassignments == 1
  pair.expect_agreement()
}

test "a table agrees with a Map for each row" (seed: u32) {
  var rng = random.new(seed), pair = Pair.new(16)
  for _ in 0..25 {
    pair.add_random(edit rng)
    if rng.chance(0.2) {
      before = pair.table.slot_count()
      pair.recolor()
      expect pair.table.slot_count() <= before
    }

    pair.expect_agreement()
  }
}

test "recoloring gives the first slot to a key that turned out to be popular" {
  var pair = Pair.new(4)
  pair.add(none, [0, 1, 2, 3])
  for _ in 0..10 { pair.add(none, [3]) }
  expect pair.table.slot_count() == 44

  pair.recolor()
  expect pair.table.slot_count() == 14 and pair.table.colors == [1, 2, 3, 0]
  pair.expect_agreement()
}

test "a growing table recolors itself, with more colors than fit in a word" {
  var pair = Pair.new(200)
  pair.add(none, List.filled_by(200, key => u32(key)))
  for _ in 0..20 { pair.add(none, [198, 199]) }
  expect pair.table.slot_count() == 200 + 20 * 2
  pair.expect_agreement()
}

test "the gaps that lengthened rows leave behind are closed before they're much of the table" {
  var pair = Pair.new(80)
  pair.add(none, List.filled_by(40, key => u32(key)))
  for _ in 0..40 { pair.add(0, []) }
  for key in 40..u32(44) {
    // Two families meet, so that every row of the smaller has to take a new color.
    pair.add(none, [key])
    for _ in 0..45 { pair.add(u32(pair.plain.size - 1), []) }
    pair.add(0, [key])
    expect pair.table.grid.slots.size <= pair.table.slot_count() * 9 / 8 + few_slots
  }

  pair.expect_agreement()
  pair.recolor()
  expect pair.table.grid.slots.size == 1 + pair.table.slot_count()
  pair.expect_agreement()
}

test "a table's size in bytes is what a copy of it allocates" (seed: u32) {
  var rng = random.new(seed), pair = Pair.new(16), duplicate = ColoredTable.new()
  for _ in 0..25 { pair.add_random(edit rng) }
  expect sim.bytes_allocated(() => { duplicate = pair.table }) == pair.table.bytes()
  expect duplicate.bytes() == pair.table.bytes()
}

// Returns how many slots the table holds memory for and doesn't report, by adding slots until it
// has to allocate.
fn spare_slots(take table: ColoredTable) -> Int {
  row = table.add_row()
  var spare: u32 = 0
  while sim.bytes_allocated(() => table.grid.lengthen(row, spare + 1)) == 0 { spare += 1 }
  spare
}

test "the slots that recoloring saves are freed" {
  var pair = Pair.new(20)
  pair.add(none, List.filled_by(20, key => u32(key)))
  for _ in 0..10 { pair.add(none, [19]) }
  expect pair.table.slot_count() == 220

  pair.recolor()
  expect pair.table.slot_count() == 30
  expect spare_slots(take pair.table) == 0
}

test "after any recoloring, a table holds memory for just the slots that it reports" (seed: u32) {
  var rng = random.new(seed), pair = Pair.new(100)
  for _ in 0..12 {
    (parent, keys, count) = pair.some_rows(edit rng)
    for _ in 0..count {
      (is_asked, was_due_at) = (rng.chance(0.05), pair.table.policy.recolor_at)
      if is_asked { pair.recolor() } else { pair.add(parent, keys) }
      if is_asked or pair.table.policy.recolor_at != was_due_at {
        duplicate = copy pair.table
        expect spare_slots(replace(edit pair.table, duplicate)) == 0
      }
    }
  }
}

test "filling a row takes memory in proportion to the table, however much has to move" (seed: u32) {
  var rng = random.new(seed), pair = Pair.new(400)
  for _ in 0..8 {
    (parent, keys, count) = pair.some_rows(edit rng)
    for _ in 0..count {
      before = pair.table.bytes()
      pair.add(parent, keys)

      // A list that doubles as it grows asks for up to four times its final size in all.
      expect pair.allocated < 12 * max(before, pair.table.bytes())
    }
  }

  pair.expect_agreement()
}

// Returns a table of long rows, which has just been recolored.
fn wide_pair(edit rng: random.Rng) -> Pair {
  var pair = Pair.new(600)
  pair.add(none, List.filled_by(long_row + 1, key => u32(key)))
  for _ in 0..15 { pair.add_wide(edit rng, has_parent: true) }
  pair.recolor()
  expect pair.table.policy.is_wide
  pair
}

// These rows pick from the keys that the first one lacks.
fn Pair.add_wide(edit self, edit rng: random.Rng, has_parent: Bool) {
  parent = if has_parent { u32(rng.below(@plain.size)) } else { none }
  keys = List.filled_by(rng.below(25), _ => u32(rng.between(long_row, @table.colors.size - 1)))
  @add(parent, Set.of(keys).keys())
}

test "a wide table agrees with a Map for each row, and reports all its bytes" (seed: u32) {
  var rng = random.new(seed), pair = wide_pair(edit rng), duplicate = ColoredTable.new()
  for _ in 0..25 {
    pair.add_wide(edit rng, has_parent: rng.chance(0.9))
    expect sim.bytes_allocated(() => { duplicate = pair.table }) == pair.table.bytes()
    expect duplicate.bytes() == pair.table.bytes()
    expect pair.table.grid.sizes.max() == pair.table.grid.width
  }

  pair.expect_agreement()
}

test "a new color lengthens all the longest rows, with room for more, and leaves no gap" {
  var pair = Pair.new(482)
  pair.add(none, List.filled_by(480, key => u32(key)))
  pair.add(none, [0])
  for key in [u32(480), 481, 480, 481] { pair.add(0, [key]) }
  pair.recolor()
  expect pair.table.grid.sizes == [480, 1, 481, 481, 481, 481]

  pair.add(2, [481])
  expect pair.table.grid.sizes == [512, 1, 512, 512, 512, 512, 512]
  expect pair.table.grid.unused_slots() == 1
  pair.expect_agreement()
}

test "the bits give the color that a scan of the slots does, as rows change" (seed: u32) {
  var rng = random.new(seed), pair = wide_pair(edit rng)
  for _ in 0..25 {
    pair.add_wide(edit rng, has_parent: rng.chance(0.9))
    rows = List.filled_by(1 + rng.below(4), _ => u32(rng.below(pair.plain.size)))
    var column: u32 = 0
    while rows.any(row => not pair.table.grid.is_free(row, column)) { column += 1 }
    expect pair.table.grid.first_free_column(rows) == column
  }
}
