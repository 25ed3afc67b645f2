// Finds the rows of a table that have a key, without keeping a list of them as large as the table.

import ./grid { nothing }

internal type Lineage {
  rows: List<Row> = [],
  usages: List<KeyUsage> = [],
  introductions: List<Introduction> = [],
  // What each row has been given, and the rows that each introduction's list leads to.
  histories: ProofOnly<List<History>> = proof_only([]),
  introducers: ProofOnly<List<SpecSet<u32>>> = proof_only([]),
}
  claim @histories.size == @rows.size <= nothing
    and @introducers.size == @introductions.size <= nothing
  // A row has all of its parent's keys, and isn't its own ancestor.
  claim every r in 0..@rows.size {
    if @histories[r].parent is some(p) {
      p < @rows.size and 0 <= @histories[p].depth < @histories[r].depth and every k: u32 {
        if @histories[p].keys.has(k) { @histories[r].keys.has(k) }
      }
    } else {
      @histories[r].depth == 0
    }
  }
  // A row's list of children has just those rows whose parent it is.
  claim every r in 0..@rows.size {
    is_child_or_end(@histories, @rows[r].first_child)
      and is_child_or_end(@histories, @rows[r].next_sibling)
  }
  claim every r in 0..@rows.size {
    every c: u32 {
      leads_to_child(@histories, @rows[r].first_child, c)
        == (c < @rows.size and @histories[c].parent is some(p) and p == r)
    }
  }
  claim every r in 0..@rows.size {
    if @histories[r].parent is not none {
      every c: u32 {
        @histories[r].siblings.has(c)
          == (c == r or leads_to_child(@histories, @rows[r].next_sibling, c))
      }
    }
  }
  // A key's list has only rows that have the key, and all of those that didn't inherit it.
  claim every i in 0..@introductions.size {
    Introduction { row, previous } = @introductions[i]
    (previous == nothing or previous < i) and every r: u32 {
      @introducers[i].has(r) == (r == row or leads_to(@introducers, previous, r))
    }
  }
  claim every usage in @usages {
    usage.last_introduction == nothing
      or (usage.last_introduction < @introductions.size and usage.row_count > 0)
  }
  claim every k: u32 {
    every r: u32 {
      is_listed = k < @usages.size and leads_to(@introducers, @usages[k].last_introduction, r)
      if r < @rows.size and @histories[r].keys.has(k) {
        k < @usages.size
          and @usages[k].row_count > 0
          and (is_listed or (@histories[r].parent is some(p) and @histories[p].keys.has(k)))
      } else {
        not is_listed
      }
    }
  }

// `siblings` has the rows that its list leads to, starting with itself.
spec data History { keys: SpecSet<u32>, parent: u32?, depth: Int, siblings: SpecSet<u32> }

spec fn is_child_or_end(histories: [History], link: u32) -> Bool {
  link == nothing or (link < histories.size and histories[link].parent is not none)
}

spec fn leads_to_child(histories: [History], link: u32, row: u32) -> Bool {
  link < histories.size and histories[link].siblings.has(row)
}

spec fn leads_to(introducers: [SpecSet<u32>], link: u32, row: u32) -> Bool {
  link < introducers.size and introducers[link].has(row)
}

internal spec fn Lineage.has(self, row: u32, key: u32) -> Bool {
  row < @rows.size and @histories[row].keys.has(key)
}

internal spec fn Lineage.row_count(self) -> Int { @rows.size }

internal spec fn Lineage.key_count(self) -> Int { @usages.size }

internal spec fn Lineage.is_leaf(self, row: u32) -> Bool {
  row < @rows.size and @rows[row].first_child == nothing
}

// Whether the row has neither a parent nor a child.
internal spec fn Lineage.is_alone(self, row: u32) -> Bool {
  @is_leaf(row) and @histories[row].parent is none
}

type Row { first_child: u32 = nothing, next_sibling: u32 = nothing }
type KeyUsage { row_count: u32 = 0, last_introduction: u32 = nothing }

// A row that has a key although its parent doesn't. All the rows below it have that key too.
type Introduction { row: u32, previous: u32 }

internal fn Lineage.new() -> Lineage {
  claim result.row_count() == 0 and result.key_count() == 0

  Lineage {}
}

internal fn Lineage.add_key(edit self) -> u32 {
  claim result == (old self).key_count()
    and @key_count() == result + 1
    and @row_count() == (old self).row_count()
  claim every r: u32 {
    every k: u32 { @has(r, k) == (old self).has(r, k) }
  }

  claim every r: u32 { @is_alone(r) == (old self).is_alone(r) }

  key = next_number(@usages.size)
  @usages.push(KeyUsage {})
  key
}

internal fn Lineage.add_row(edit self) -> u32 {
  claim result == (old self).row_count()
    and @row_count() == result + 1
    and @key_count() == (old self).key_count()
  claim every r: u32 {
    every k: u32 { @has(r, k) == (old self).has(r, k) }
  }

  claim every r: u32 { @is_alone(r) == (r == result or (old self).is_alone(r)) }

  row = next_number(@rows.size)
  @rows.push(Row {})
  @histories = proof_only(
    @histories
      + [History { keys: SpecSet<u32>(), parent: none, depth: 0, siblings: SpecSet<u32>() }]
  )
  row
}

fn next_number(count: Size) -> u32 {
  if count >= nothing { panic("a table has run out of 32-bit numbers") }
  u32(count)
}

// Gives a new row all of its parent's keys. The caller has to `count_use` each of them.
internal fn Lineage.inherit(edit self, row: u32, parent: u32) {
  proved require @is_alone(row)
    and row != parent
    and parent < @row_count()
    and every k: u32 { not @has(row, k) }
  claim @row_count() == (old self).row_count() and @key_count() == (old self).key_count()
  claim every r: u32 {
    every k: u32 {
      @has(r, k) == (old self).has(if r == row { parent } else { r }, k)
    }
  }

  claim @is_leaf(row)
  claim every r: u32 {
    r == row or r == parent or @is_alone(r) == (old self).is_alone(r)
  }

  spec next = @rows[parent].first_child
  spec others = if next == nothing { SpecSet<u32>() } else { @histories[next].siblings }
  spec History { keys, depth, .. } = @histories[parent]
  spec history = History { keys, parent, depth: depth + 1, siblings: others.with_key(row) }
  @histories = proof_only(@histories.with_item_at(row, history))

  @rows[row].next_sibling = @rows[parent].first_child
  @rows[parent].first_child = row
}

internal inline fn Lineage.count_use(edit self, key: u32) { @usages[key].row_count += 1 }

// Gives a key to a row that has no children yet.
internal fn Lineage.introduce(edit self, row: u32, key: u32) {
  proved require @is_leaf(row)
  claim @row_count() == (old self).row_count() and @key_count() == (old self).key_count()
  claim every r: u32 {
    every k: u32 {
      @has(r, k) == ((r == row and k == key) or (old self).has(r, k))
    }
  }

  claim every r: u32 {
    @is_leaf(r) == (old self).is_leaf(r) and @is_alone(r) == (old self).is_alone(r)
  }

  edit usage = @usages[key]
  previous = replace(edit usage.last_introduction, next_number(@introductions.size))
  usage.row_count += 1
  @introductions.push(Introduction { row, previous })

  spec others = if previous == nothing { SpecSet<u32>() } else { @introducers[previous] }
  spec history = History { ..@histories[row], keys: @histories[row].keys.with_key(key) }
  @introducers = proof_only(@introducers + [others.with_key(row)])
  @histories = proof_only(@histories.with_item_at(row, history))
}

// Puts each key's introductions side by side, so that following its list seldom waits for memory.
internal fn Lineage.regroup(edit self) {
  claim @rows == old @rows and @histories == old @histories and @usages.size == old @usages.size
  claim every k, usage in @usages { usage.row_count == (old @usages)[k].row_count }

  var grouped = List<Introduction>()
  spec var sets = List<SpecSet<u32>>()
  grouped.reserve_exact(@introductions.size)
  for key in 0..@usages.size {
    var link = @usages[key].last_introduction, last = nothing
    spec first = link
    while link != nothing {
      invariant are_linked(grouped, sets)
      invariant every k in 0..key {
        is_relinked(@usages[k], sets, (old @usages)[k], @introducers)
      }

      invariant (link == nothing or link < @introductions.size)
        and (last == nothing or last < grouped.size)
        and (first != nothing or (link == nothing and last == nothing))
      invariant every r: u32 {
        leads_to(@introducers, first, r)
          == (leads_to(sets, last, r) or leads_to(@introducers, link, r))
      }

      Introduction { row, previous } = @introductions[link]
      spec others = if last == nothing { SpecSet<u32>() } else { sets[last] }
      spec sets = sets + [others.with_key(row)]
      grouped.push(Introduction { row, previous: replace(edit last, next_number(grouped.size)) })
      link = previous
    }

    @usages[key].last_introduction = last
  }

  @introductions = grouped
  @introducers = proof_only(sets)
}

// Whether a key's new list leads to the same rows as its old one.
spec fn is_relinked(
  usage: KeyUsage,
  introducers: [SpecSet<u32>],
  was: KeyUsage,
  old_introducers: [SpecSet<u32>],
) -> Bool {
  usage.row_count == was.row_count
    and (usage.last_introduction == nothing
      or (usage.last_introduction < introducers.size and usage.row_count > 0))
    and every r: u32 {
      leads_to(introducers, usage.last_introduction, r)
        == leads_to(old_introducers, was.last_introduction, r)
    }
}

// Whether each introduction leads to its own row, and to those that the previous one leads to.
spec fn are_linked(introductions: [Introduction], introducers: [SpecSet<u32>]) -> Bool {
  introducers.size == introductions.size <= nothing and every i in 0..introductions.size {
    Introduction { row, previous } = introductions[i]
    (previous == nothing or previous < i) and every r: u32 {
      introducers[i].has(r) == (r == row or leads_to(introducers, previous, r))
    }
  }
}

internal inline fn Lineage.is_childless(self, row: u32) -> Bool {
  @rows[row].first_child == nothing
}

// Returns how many rows have the key.
internal inline fn Lineage.use_count(self, key: u32) -> u32 { @usages[key].row_count }

// Returns the rows that introduced the key, and all that descend from them.
internal fn Lineage.rows_with(self, key: u32) -> List<u32> {
  claim every r: u32 { result.has(r) == @has(r, key) }

  var found = List<u32>(), link = @usages[key].last_introduction
  spec first = link
  found.reserve_exact(@usages[key].row_count)
  while link != nothing {
    invariant every r: u32 {
      leads_to(@introducers, first, r) == (found.has(r) or leads_to(@introducers, link, r))
    }

    found.push(@introductions[link].row)
    link = @introductions[link].previous
  }

  var visited = 0
  while visited < found.size {
    invariant every r in found { @has(r, key) }

    spec parent = found[visited]
    var child = @rows[found[visited]].first_child
    while child != nothing {
      invariant every i in 0..visited {
        every c: u32 {
          if @is_child(c, found[i]) { found.has(c) }
        }
      }

      invariant every c: u32 {
        if leads_to_child(@histories, child, c) { @is_child(c, parent) }
      }

      invariant every c: u32 {
        if @is_child(c, parent) { found.has(c) or leads_to_child(@histories, child, c) }
      }

      invariant is_child_or_end(@histories, child)

      found.push(child)
      child = @rows[child].next_sibling
    }

    visited += 1
  }

  prove every r: u32 {
    if @has(r, key) { found.has(r) }
  } by {
    descends_from_an_introducer(self, key, found, r)
  }

  found
}

spec fn Lineage.is_child(self, row: u32, parent: u32) -> Bool {
  row < @rows.size and @histories[row].parent == parent
}

proof fn descends_from_an_introducer(lineage: Lineage, key: u32, found: [u32], row: u32) {
  require key < lineage.usages.size and lineage.has(row, key)
  require every r: u32 {
    if leads_to(lineage.introducers, lineage.usages[key].last_introduction, r) { found.has(r) }
  }

  require every p in found {
    every c: u32 {
      if lineage.is_child(c, p) { found.has(c) }
    }
  }

  decreases lineage.histories[row].depth
  claim found.has(row)

  if lineage.histories[row].parent is some(parent) and lineage.has(parent, key) {
    descends_from_an_introducer(lineage, key, found, parent)
  }
}

internal fn Lineage.keys_in_use(self) -> Int { @usages.count(usage => usage.row_count > 0) }

internal fn Lineage.total_uses(self) -> Int { @usages.sum(usage => Int(usage.row_count)) }

internal fn Lineage.bytes(self) -> Int { 8 * (@rows.size + @usages.size + @introductions.size) }
