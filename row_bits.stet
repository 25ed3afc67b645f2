// Keeps a bit for each column of each row, to find a column that many rows have free.

const words_per_line = 8

internal spec fn has_bit(words: [u64], n: u32) -> Bool {
  n / 64 < words.size and (words[n / 64] >> (n % 64)) & 1 == 1
}

internal inline fn set_bit(edit words: List<u64>, n: u32) {
  claim has_bit(words, n)
  claim every other: u32 {
    if has_bit(old words, other) { has_bit(words, other) }
  }

  words.grow_to(n / 64 + 1, 0)
  words[n / 64] |= u64(1) << (n % 64)
}

internal inline fn clear_bit(edit words: [u64], n: u32) {
  if n / 64 < words.size { words[n / 64] &= ~(u64(1) << (n % 64)) }
}

// Returns a bit for each item, which is set unless the item is `blank`.
internal simd fn bits_of(items: [u32], blank: u32) -> List<u64> {
  var words = List.filled(items.size.ceil_div(64), u64(0))
  for at in 0..words.size {
    var word: u64 = 0
    for n, item in items[64 * at..].first_items(64) { word |= u64(item != blank) << (n % 64) }
    words[at] = word
  }

  words
}

// Returns the lowest bit that's clear in all those rows.
internal simd fn lowest_clear_bit(bits: [List<u64>], rows: [u32]) -> u32 {
  claim every row in rows { row < bits.size and not has_bit(bits[row], result) }

  // The rows are far apart, and this way their waits for memory overlap.
  for row in rows {
    for at in 0..bits[row].size by words_per_line { bits[row].prefetch(at) }
  }

  var union = List<u64>()
  for done, row in rows {
    invariant every r in rows[..done] { r < bits.size and covers(union, bits[r]) }

    add_bits(edit union, bits[row])
  }

  at = union.find_where(word => word != u64.max_value()) else return u32(64 * union.size)
  u32(64 * at + (~union[at]).trailing_zeros())
}

inline fn add_bits(edit union: List<u64>, words: [u64]) {
  claim covers(union, words) and covers(union, old union)

  union.grow_to(words.size, 0)
  edit shared = union[..words.size]
  for at, word in words { shared[at] |= word }
}

spec fn covers(union: [u64], words: [u64]) -> Bool {
  words.size <= union.size and every at, word in words { word & ~union[at] == 0 }
}
