// Keeps a bit for each column of each row, to find a column that many rows have free.

const words_per_line = 8

internal spec fn has_bit(words: [u64], n: u32) -> Bool {
  n / 64 < words.size and (words[n / 64] >> (n % 64)) & 1 == 1
}

internal inline fn set_bit(edit words: List<u64>, n: u32) {
  claim has_bit(words, n)
  claim every other: u32 {
    if has_bit(old words, other) { has_bit(words, other) }
  }

  words.grow_to(n / 64 + 1, 0)
  words[n / 64] |= u64(1) << (n % 64)
}

internal inline fn clear_bit(edit words: [u64], n: u32) {
  if n / 64 < words.size { words[n / 64] &= ~(u64(1) << (n % 64)) }
}

// Returns a bit for each item, which is set unless the item is `blank`.
internal simd fn bits_of(items: [u32], blank: u32) -> List<u64> {
  var words = List.filled(items.size.ceil_div(64), u64(0))
  for at in 0..words.size {
    var word: u64 = 0
    for n, item in items[64 * at..].first_items(64) { word |= u64(item != blank) << (n % 64) }
    words[at] = word
  }

  words
}

// Returns the lowest bit that's clear in all those rows.
internal simd fn lowest_clear_bit(bits: [List<u64>], rows: [u32]) -> u32 {
  claim every row in rows { row < bits.size and not has_bit(bits[row], result) }

  // A base class's names fill the first words of every row below it, so those needn't be read.
  first = rows.first() else return 0
  skipped = count_full(bits[first])

  // The rows are far apart, and this way their waits for memory overlap.
  for row in rows {
    for at in skipped..bits[row].size by words_per_line { bits[row].prefetch(at) }
  }

  var union = List.filled(skipped, u64.max_value())
  for done, row in rows {
    invariant every r in rows[..done] { r < bits.size and covers(union, bits[r]) }
    invariant is_full(union, skipped)

    add_bits(edit union, bits[row], skipped)
  }

  at = count_full(union)
  u32(64 * at + if at < union.size { (~union[at]).trailing_zeros() } else { 0 })
}

// Counts the words at the start that have every bit set.
inline fn count_full(words: [u64]) -> Size {
  words.find_where(word => word != u64.max_value()) else words.size
}

inline fn add_bits(edit union: List<u64>, words: [u64], skipped: Size) {
  proved require is_full(union, skipped)
  claim covers(union, words) and covers(union, old union) and is_full(union, skipped)

  union.grow_to(words.size, 0)
  edit shared = union[..words.size]
  for at in skipped..words.size { shared[at] |= words[at] }
}

spec fn is_full(words: [u64], count: Int) -> Bool {
  count <= words.size and every at in 0..count { words[at] == u64.max_value() }
}

spec fn covers(union: [u64], words: [u64]) -> Bool {
  words.size <= union.size and every at, word in words { word & ~union[at] == 0 }
}
