// When a colored table spends space to save time, and when it takes that space back. Nothing that's
// decided here changes what a lookup finds.
//
// Most tables have short rows, which are cheap to search and to copy, so they're kept tight. A
// table is *wide* if most of its slots are in long rows, as they are when classes mix names freely.
// Its keys keep having to move, so it spends some space to make those moves faster.

import ./grid { Grid }
import ./lineage { Lineage }

// A table isn't recolored until it has this many slots, unless the host asks. It may also waste
// this many beyond each of the shares below.
internal const few_slots = 1024

// Rows of at least this many slots take long to search and to copy.
internal const long_row = 384

// It's chosen at each recoloring, and lasts until the next.
internal type Policy {
  internal readonly is_wide: Bool = false,
  // The table is next recolored when it has this many slots.
  internal readonly recolor_at: Int = few_slots,
}

internal fn Policy.initial() -> Policy { Policy {} }

// Returns the policy that suits a table which has just been recolored.
internal fn Policy.choose(grid: Grid, lineage: Lineage) -> Policy {
  slots = grid.slot_count
  is_wide = grid.slots_in_rows_of(long_row) > slots / 2

  // Recoloring whenever a table has grown by half spreads the cost. Most of that cost is in its
  // entries, so a wide one grows by 5 slots for every 2 entries. A dense one may then double. A
  // sparse one, whose rows a few moves can lengthen a lot, may grow by only a quarter.
  growth = if is_wide { (lineage.total_uses() * 5 / 2).clamp(slots / 4, slots) } else { slots / 2 }
  Policy { is_wide, recolor_at: max(few_slots, slots + growth) }
}

// Whether to find a free color by keeping a bit for each slot, and not by reading the slots.
internal fn Policy.searches_bits(self) -> Bool { @is_wide }

// Whether a recoloring also regroups the lineage, which is read each time that a key moves.
internal fn Policy.regroups_lineage(self) -> Bool { @is_wide }

// Returns the size to give a row that's too short for the color. Lengthening copies a row, so a
// wide table adds a sixteenth for the next moves. Only a new color makes the grid any wider.
internal fn Policy.lengthened_size(self, grid: Grid, color: u32) -> u32 {
  roomy = color + 1 + if @is_wide { color / 16 } else { 0 }
  if color >= grid.width { roomy } else { min(roomy, grid.width) }
}

// Returns a size if all the rows that are at least that long should be lengthened for the color,
// whether or not they need it yet.
//
// Rows that are within an eighth of a new color will soon need it too. If they have two thirds of
// the slots, shifting them together is far cheaper than moving each one and closing the gaps.
internal fn Policy.rows_to_widen(self, grid: Grid, color: u32) -> u32? {
  if not @is_wide or color < grid.width { return none }

  least = color - color / 8
  if grid.slots_in_rows_of(least) > grid.slot_count * 2 / 3 { least } else { none }
}

// Returns how many slots may lie in the gaps between rows, before those are closed. It's an eighth
// of the table, or a sixteenth of a wide one, which has put the other sixteenth in its rows.
internal fn Policy.max_gaps(self, grid: Grid) -> Int {
  few_slots + grid.slot_count / if @is_wide { 16 } else { 8 }
}

// Returns how large the grid may get while one row is filled. A move copies each row that it
// lengthens, so once those copies would double any table, it's recolored instead.
internal fn max_slots_for_moves(grid: Grid) -> Int { few_slots + 2 * grid.slots.size }
