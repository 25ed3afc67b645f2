// Chooses new colors for all of a table's keys, and moves its entries to them.

part of coloring

// Colors all the keys afresh, now that it's known how widely each is used, and keeps the result if
// it's smaller.
internal fn ColoredTable.recolor(edit self, key_of: pure fn(u32) -> u32) {
  proved require tells(key_of, @keys)
  claim @has_entries_of(old self)
  claim @row_count() == (old self).row_count() and @key_count() == (old self).key_count()

  if @policy.regroups_lineage() { @lineage.regroup() }
  plan = @plan_colors()
  if plan.row_sizes.sum() >= @grid.slot_count {
    @grid.close_gaps()
    @grid.shrink()
  } else {
    @rearrange(plan, key_of)
  }

  @policy = Policy.choose(@grid, @lineage)
}

// Only the entries are set aside meanwhile, since a second table would take far more memory.
fn ColoredTable.rearrange(edit self, take plan: Plan, key_of: pure fn(u32) -> u32) {
  proved require tells(key_of, @keys) and keeps_apart(plan.colors, @lineage)
  claim @has_entries_of(old self)
  claim @row_count() == (old self).row_count() and @key_count() == (old self).key_count()

  spec was = self
  (entries, bounds) = @all_entries()
  @grid.clear(room: plan.row_sizes.sum())
  for row in 0..u32(@grid.sizes.size) {
    invariant @grid.sizes.size == was.row_count()
    invariant every r: u32 {
      every k: u32 {
        if r < row and was.get(r, k) is some(e) { @grid.at(r, plan.colors[k]) == e }
      }
    }

    @grid.lengthen(row, u32(plan.row_sizes[row]))
    own = entries[bounds[row]..bounds[row + 1]]
    prove was.is_row(row, own)

    lay_out(edit @grid, row, own, plan.colors, key_of, @keys)
  }

  for key, color in @colors {
    @reassignments += Int(color != nothing and color != plan.colors[key])
  }

  @colors = plan.colors
}

// Puts each of a row's entries in the column of its key's color.
inline fn lay_out(
  edit into: Grid,
  row: u32,
  entries: [u32],
  colors: [u32],
  key_of: pure fn(u32) -> u32,
  keys: ProofOnly<SpecMap<u32, u32>>,
) {
  proved require tells(key_of, keys) and every e in entries { keys.has(e) }
  proved require every a in entries {
    every b in entries {
      a == b or color_of(a, keys, colors) != color_of(b, keys, colors)
    }
  }

  claim into.sizes.size == old into.sizes.size
  claim every e in entries { into.at(row, color_of(e, keys, colors)) == e }
  claim every r: u32 {
    every c: u32 {
      e = into.at(r, c)
      e == (old into).at(r, c) or (r == row and entries.has(e) and color_of(e, keys, colors) == c)
    }
  }

  for entry in entries { into.set(row, colors[key_of(entry)], entry) }
}

// Returns every row's entries, and the position where each row's begin, followed by their end.
fn ColoredTable.all_entries(self) -> (List<u32>, List<Size>) {
  claim result.1.size == @row_count() + 1 and @are_rows(result.0, result.1)

  var entries = List<u32>(), bounds: List<Size> = [0]
  entries.reserve_exact(@filled_slots())
  for row in 0..u32(@grid.sizes.size) {
    invariant bounds.size == row + 1 and bounds[row] == entries.size and @are_rows(entries, bounds)

    spec earlier = entries
    slots = @grid.slots_of(row)
    for done, entry in slots {
      invariant entries == earlier + slots[..done].filter(e => e != nothing)

      if entry != nothing { entries.push(entry) }
    }

    prove @is_row(row, slots.filter(e => e != nothing))
    bounds.push(entries.size)
  }

  (entries, bounds)
}

// Whether no two keys of any row have the same color.
spec fn keeps_apart(colors: [u32], lineage: Lineage) -> Bool {
  colors.size == lineage.key_count() and every r: u32 {
    every a: u32 {
      every b: u32 {
        if a != b and lineage.has(r, a) and lineage.has(r, b) { colors[a] != colors[b] }
      }
    }
  }
}

type Plan { colors: List<u32>, row_sizes: List<Int> }

// Gives each key in turn, the most widely used first, the lowest color that all its rows have free.
// For each key in `joining`, those include a row that's about to be given it.
fn ColoredTable.plan_colors(self, joining: Map<u32, u32> = Map()) -> Plan {
  claim keeps_apart(result.colors, @lineage)

  var colors = List.filled(@colors.size, nothing), row_sizes = List.filled(@grid.sizes.size, 0)
  var taken = List.filled(@grid.sizes.size, List<u64>())  // Each row has a bit for each color.
  var keys = List.filled_by(@colors.size, key => u32(key))
  keys.retain(key => @lineage.use_count(key) > 0 or joining.has(key))
  keys.sort_by_int(key => -Int(@lineage.use_count(key)))

  prove every r: u32 {
    every k: u32 {
      if @lineage.has(r, k) { keys.has(k) }
    }
  }

  for done, key in keys {
    invariant every r: u32 {
      every k in keys[..done] {
        if @lineage.has(r, k) { has_bit(taken[r], colors[k]) }
      }
    }

    invariant every r: u32 {
      every a in keys[..done] {
        every b in keys[..done] {
          if a != b and @lineage.has(r, a) and @lineage.has(r, b) { colors[a] != colors[b] }
        }
      }
    }

    var users = @lineage.rows_with(key)
    if joining.get(key) is some(row) { users.push(row) }
    color = lowest_clear_bit(taken, users)
    colors[key] = color
    spec before = taken
    for marked, row in users {
      invariant every r in users[..marked] { has_bit(taken[r], color) }
      invariant every r in 0..taken.size {
        every c: u32 {
          if has_bit(before[r], c) { has_bit(taken[r], c) }
        }
      }

      set_bit(edit taken[row], color)
      row_sizes[row] = max(row_sizes[row], Int(color) + 1)
    }
  }

  Plan { colors, row_sizes }
}
