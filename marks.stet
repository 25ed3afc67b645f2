// One bit for each cell of a heap, which says that it's to be kept.

internal type Marks { words: List<u64> }

// It has room for one cell more, which is never marked, so a search for an unmarked one ends.
internal fn Marks.new(size: Size) -> Marks { Marks { words: List.filled(size / 64 + 1, u64(0)) } }

internal inline fn Marks.has(self, cell: Size) -> Bool { (@words[cell / 64] & bit(cell)) != 0 }

internal inline fn Marks.add(edit self, start: Size, end: Size) {
  for cell in start..end { @words[cell / 64] |= bit(cell) }
}

// Returns the first cell from `start` on that is marked, or that isn't.
internal inline fn Marks.find(self, start: Size, is_marked: Bool) -> Size? {
  claim if result is some(cell) { cell >= start }

  flip: u64 = if is_marked { 0 } else { u64.max_value() }
  var at = start / 64
  var word = (@words[at] ^ flip) & ~(bit(start) - 1)
  while word == 0 {
    invariant at > start / 64 or (at == start / 64 and (word & (bit(start) - 1)) == 0)

    at += 1
    word = (try @words.get(at)) ^ flip
  }

  at * 64 + word.trailing_zeros()
}

inline fn bit(cell: Size) -> u64 { u64(1) << (cell % 64) }

// Says where each marked cell goes, if they're all slid to the bottom in order.
internal type Moves { internal readonly marks: Marks, counts_below: List<u32> }

internal fn Moves.new(take marks: Marks) -> Moves {
  var count = 0
  counts_below = marks.words.map(word => u32(replace(edit count, count + word.count_ones())))
  Moves { marks, counts_below }
}

internal inline fn Moves.destination(self, cell: Size) -> u32 {
  @counts_below[cell / 64] + u32((@marks.words[cell / 64] & (bit(cell) - 1)).count_ones())
}
