// Terms that the proofs of a table's private steps use.

part of coloring

internal spec fn ColoredTable.has_other_rows_of(self, other: ColoredTable, row: u32) -> Bool {
  every r: u32 {
    every k: u32 { r == row or @get(r, k) == other.get(r, k) }
  }
}

// Whether the two have the same rows and keys, with the same parents and children.
spec fn ColoredTable.has_shape_of(self, other: ColoredTable) -> Bool {
  @row_count() == other.row_count() and @key_count() == other.key_count() and every r: u32 {
    @lineage.is_leaf(r) == other.lineage.is_leaf(r)
      and @lineage.is_alone(r) == other.lineage.is_alone(r)
  }
}

// Whether each entry has a key, and no two have the same one.
spec fn have_own_keys(entries: [u32], keys: SpecMap<u32, u32>) -> Bool {
  every a in entries {
    keys.has(a) and every b in entries { a == b or keys.get(a) != keys.get(b) }
  }
}

spec fn ColoredTable.has_all(self, row: u32, entries: [u32]) -> Bool {
  every entry in entries { @keys.get(entry) is some(k) and @get(row, k) == entry }
}

// Whether the row has each of these entries, and all else is as it was.
spec fn ColoredTable.has_placed(self, before: ColoredTable, row: u32, entries: [u32]) -> Bool {
  @has_all(row, entries) and @differs_only_in(before, row, entries)
}

spec fn ColoredTable.differs_only_in(self, before: ColoredTable, row: u32, entries: [u32]) -> Bool {
  every r: u32 {
    every k: u32 {
      @get(r, k) == before.get(r, k) or (r == row and @get(r, k) is some(e) and entries.has(e))
    }
  }
}

spec fn color_of(entry: u32, keys: SpecMap<u32, u32>, colors: [u32]) -> u32 {
  if keys.get(entry) is some(key) and key < colors.size { colors[key] } else { nothing }
}

spec fn ColoredTable.are_rows(self, entries: [u32], bounds: [Size]) -> Bool {
  every r: u32 {
    if r + 1 < bounds.size {
      bounds[r] <= bounds[r + 1] <= entries.size and @is_row(r, entries[bounds[r]..bounds[r + 1]])
    }
  }
}
