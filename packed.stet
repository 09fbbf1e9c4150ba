// Masks with 64 cells in each word, for comparing one with thousands of others.

import ./mask { Cell, Mask, only_equal_masks_are_0_apart }

// The cells are in reading order, from the lowest bit of the first word.
internal type Packed { words: List<u64> }

pub Packed is Equal

type Bit = Int where 0 <= it < 64

internal fn Packed.of(mask: Mask) -> Packed {
  proved require mask.is_countable()
  claim result.packs(mask)

  var words = List<u64>(), word: u64 = 0, bit: Bit = 0
  words.reserve(mask.area().ceil_div(64))
  for y, row in mask.rows {
    invariant 64 * words.size + bit == mask.width * y and is_packed_so_far(words, word, bit, mask)

    for x, is_set in row {
      invariant 64 * words.size + bit == mask.width * y + x

      proof nth_cell(mask, Cell { x, y })
      word |= if is_set { u64(1) << bit } else { 0 }
      if bit < 63 {
        bit += 1
      } else {
        words.push(word)
        (word, bit) = (0, 0)
      }
    }
  }

  if bit > 0 { words.push(word) }
  Packed { words }
}

// Counts the cells that are in just one of the masks. Callers compare many with one other, and
// going by that one's size keeps their loops quick.
internal fn Packed.count_differences(self, other: Packed) -> Int {
  proved require @is_sized_like(other)
  claim result == @bits_apart(other) and result >= 0

  var total = 0
  for at, word in other.words { total += (@words[at] ^ word).count_ones() }

  total
}

// Whether the masks differ in fewer than this many cells.
internal fn Packed.is_nearer_than(self, least: Size, other: Packed) -> Bool {
  proved require @is_sized_like(other)
  claim result == (@bits_apart(other) < least)

  if other.words.size <= few_words { return @count_differences(other) < least }

  var total = 0
  for at, word in @words {
    invariant total == range_list(0, at).sum(i => (@words[i] ^ other.words[i]).count_ones())

    total += (word ^ other.words[at]).count_ones()
    if total >= least { return false }
  }

  total < least
}

// It's quicker to count all of this many words than to test the total after each.
const few_words = 8

// Packed masks are exactly as far apart as the masks themselves.
internal proof fn packing_keeps_distance(ours: Packed, theirs: Packed, a: Mask, b: Mask) {
  require ours.packs(a) and theirs.packs(b) and a.is_sized_like(b)
  claim ours.is_sized_like(theirs) and ours.bits_apart(theirs) == a.cells_apart(b)

  whole_words(ours, theirs, a, b, ours.words.size)
  all_cells_are_counted(a, b, 64 * ours.words.size)
}

internal proof fn packing_keeps_equality(ours: Packed, theirs: Packed, a: Mask, b: Mask) {
  require ours.packs(a) and theirs.packs(b) and a.is_sized_like(b)
  claim (ours == theirs) == (a == b)

  packing_keeps_distance(ours, theirs, a, b)
  only_equals_are_0_apart(ours, theirs)
  only_equal_masks_are_0_apart(a, b)
}

proof fn only_equals_are_0_apart(ours: Packed, theirs: Packed) {
  require ours.is_sized_like(theirs)
  claim (ours.bits_apart(theirs) == 0) == (ours == theirs)

  if ours.bits_apart(theirs) == 0 {
    prove every i in 0..ours.words.size { (ours.words[i] ^ theirs.words[i]).count_ones() == 0 }
    prove every i in 0..ours.words.size { ours.words[i] == theirs.words[i] }
  }
}

internal spec fn Packed.packs(self, mask: Mask) -> Bool {
  opaque

  @words.size == (mask.width * mask.height).ceil_div(64)
    and every at, word in @words { holds_cells(word, mask, 64 * at) }
}

internal spec fn Packed.is_sized_like(self, other: Packed) -> Bool {
  @words.size == other.words.size
}

internal spec fn Packed.bits_apart(self, other: Packed) -> Int {
  require @is_sized_like(other)

  range_list(0, @words.size).sum(i => (@words[i] ^ other.words[i]).count_ones())
}

// Whether a mask has its grid's nth cell, in reading order. It has none past the end.
spec fn has_nth(mask: Mask, n: Int) -> Bool {
  opaque

  mask.width > 0
    and 0 <= n
    and n / mask.width < mask.height
    and mask.has(Cell { x: n % mask.width, y: n / mask.width })
}

spec fn holds_cells(word: u64, mask: Mask, first: Int) -> Bool {
  every bit in 0..64 { has_bit(word, bit) == has_nth(mask, first + bit) }
}

// Whether the full words, and the bits of the next word below this one, hold a mask's first cells.
spec fn is_packed_so_far(words: [u64], next: u64, bit: Int, mask: Mask) -> Bool {
  (every at, word in words { holds_cells(word, mask, 64 * at) }) and every i in 0..64 {
    has_bit(next, i) == (i < bit and has_nth(mask, 64 * words.size + i))
  }
}

// How many of the first n cells are in one mask and not in the other.
spec fn apart_before(a: Mask, b: Mask, n: Int) -> Int {
  if n <= 0 { return 0 }
  apart_before(a, b, n - 1) + Int(has_nth(a, n - 1) != has_nth(b, n - 1))
}

proof fn whole_words(ours: Packed, theirs: Packed, a: Mask, b: Mask, n: Int) {
  require ours.packs(a) and theirs.packs(b) and ours.is_sized_like(theirs)
  require 0 <= n <= ours.words.size
  claim apart_before(a, b, 64 * n)
    == range_list(0, n).sum(i => (ours.words[i] ^ theirs.words[i]).count_ones())

  if n > 0 {
    whole_words(ours, theirs, a, b, n - 1)
    one_more_word(a, b, 64 * (n - 1), ours.words[n - 1], theirs.words[n - 1])
  }
}

proof fn one_more_word(a: Mask, b: Mask, first: Int, ours: u64, theirs: u64) {
  require first >= 0 and holds_cells(ours, a, first) and holds_cells(theirs, b, first)
  claim apart_before(a, b, first + 64) == apart_before(a, b, first) + (ours ^ theirs).count_ones()

  xor_counts_unequal_bits(ours, theirs)
  part_of_word(a, b, first, ours, theirs, 64)
}

proof fn xor_counts_unequal_bits(ours: u64, theirs: u64) {
  claim (ours ^ theirs).count_ones()
    == range_list(0, 64).count(bit => has_bit(ours, bit) != has_bit(theirs, bit))
}

proof fn part_of_word(a: Mask, b: Mask, first: Int, ours: u64, theirs: u64, n: Int) {
  require first >= 0 and holds_cells(ours, a, first) and holds_cells(theirs, b, first)
  require 0 <= n <= 64
  claim apart_before(a, b, first + n)
    == apart_before(a, b, first)
      + range_list(0, n).count(bit => has_bit(ours, bit) != has_bit(theirs, bit))

  if n > 0 { part_of_word(a, b, first, ours, theirs, n - 1) }
}

proof fn all_cells_are_counted(a: Mask, b: Mask, n: Int) {
  require a.is_sized_like(b) and n >= a.width * a.height
  claim apart_before(a, b, n) == a.cells_apart(b)
  decreases n

  if n > a.width * a.height {
    all_cells_are_counted(a, b, n - 1)
  } else {
    whole_rows(a, b, a.height)
  }
}

proof fn whole_rows(a: Mask, b: Mask, rows: Int) {
  require a.is_sized_like(b) and 0 <= rows <= a.height
  claim apart_before(a, b, a.width * rows)
    == range_list(0, rows).sum(y => a.cells_apart_in_row(b, y))

  if rows > 0 {
    whole_rows(a, b, rows - 1)
    part_of_row(a, b, rows - 1, a.width)
  }
}

proof fn part_of_row(a: Mask, b: Mask, y: Int, n: Int) {
  require a.is_sized_like(b) and 0 <= y < a.height and 0 <= n <= a.width
  claim apart_before(a, b, a.width * y + n)
    == apart_before(a, b, a.width * y)
      + range_list(0, n).count(x => a.has(Cell { x, y }) != b.has(Cell { x, y }))

  if n > 0 {
    part_of_row(a, b, y, n - 1)
    nth_cell(a, Cell { x: n - 1, y })
    nth_cell(b, Cell { x: n - 1, y })  // The widths are equal, so both number this cell alike.
  }
}

proof fn nth_cell(mask: Mask, cell: Cell) {
  require mask.is_on_grid(cell)
  claim has_nth(mask, mask.width * cell.y + cell.x) == mask.has(cell)
}
