// Finds the rows of a table that have a key, without keeping a list of them as large as the table.

import ./grid { nothing }

internal type Lineage {
  rows: List<Row> = [],
  usages: List<Usage> = [],
  introductions: List<Introduction> = [],
}

type Row { first_child: u32 = nothing, next_sibling: u32 = nothing }
type Usage { row_count: u32 = 0, last_introduction: u32 = nothing }

// A row that has a key although its parent doesn't. All the rows below it have that key too.
type Introduction { row: u32, previous: u32 }

internal fn Lineage.new() -> Lineage { Lineage {} }

internal fn Lineage.add_key(edit self) -> u32 {
  key = next_number(@usages.size)
  @usages.push(Usage {})
  key
}

internal fn Lineage.add_row(edit self) -> u32 {
  row = next_number(@rows.size)
  @rows.push(Row {})
  row
}

fn next_number(count: Size) -> u32 {
  if count >= nothing { panic("a table has run out of 32-bit numbers") }
  u32(count)
}

// Gives a new row all of its parent's keys. The caller has to `count_use` each of them.
internal fn Lineage.inherit(edit self, row: u32, parent: u32) {
  @rows[row].next_sibling = @rows[parent].first_child
  @rows[parent].first_child = row
}

internal inline fn Lineage.count_use(edit self, key: u32) { @usages[key].row_count += 1 }

// Gives a key to a row that has no children yet.
internal fn Lineage.introduce(edit self, row: u32, key: u32) {
  edit usage = @usages[key]
  previous = replace(edit usage.last_introduction, next_number(@introductions.size))
  usage.row_count += 1
  @introductions.push(Introduction { row, previous })
}

internal inline fn Lineage.is_childless(self, row: u32) -> Bool {
  @rows[row].first_child == nothing
}

// Returns how many rows have the key.
internal inline fn Lineage.use_count(self, key: u32) -> u32 { @usages[key].row_count }

// Returns the rows that introduced the key, and all that descend from them.
internal fn Lineage.rows_with(self, key: u32) -> List<u32> {
  var found = List<u32>(), link = @usages[key].last_introduction
  found.reserve_exact(@usages[key].row_count)
  while link != nothing {
    found.push(@introductions[link].row)
    link = @introductions[link].previous
  }

  var visited = 0
  while visited < found.size {
    var child = @rows[found[visited]].first_child
    while child != nothing {
      found.push(child)
      child = @rows[child].next_sibling
    }

    visited += 1
  }

  found
}

internal fn Lineage.keys_in_use(self) -> Int { @usages.count(usage => usage.row_count > 0) }

internal fn Lineage.total_uses(self) -> Int { @usages.sum(usage => Int(usage.row_count)) }

internal fn Lineage.bytes(self) -> Int { 8 * (@rows.size + @usages.size + @introductions.size) }
