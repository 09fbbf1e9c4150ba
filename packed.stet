// Masks with 64 cells in each word, for comparing one with thousands of others.

import ./mask { Cell, Mask }

// The cells are in reading order, from the lowest bit of the first word.
internal type Packed { words: List<u64> }

pub Packed is Equal

internal fn Packed.of(mask: Mask) -> Packed {
  proved require mask.is_countable()

  Packed { words: List.filled_by(mask.area().ceil_div(64), at => word_from(mask, 64 * at)) }
}

fn word_from(mask: Mask, first: Size) -> u64 {
  var word: u64 = 0
  for bit in 0..64 {
    if has_nth(mask, first + bit) { word |= u64(1) << bit }
  }

  word
}

// Whether a mask has its grid's nth cell, in reading order. It has none past the end.
fn has_nth(mask: Mask, n: Int) -> Bool {
  mask.width > 0 and mask.has(Cell { x: n % mask.width, y: n / mask.width })
}

// Counts the cells that are in just one of the masks.
internal fn Packed.count_differences(self, other: Packed) -> Int {
  var total = 0
  for at, word in @words { total += (word ^ other.words[at]).count_ones() }
  total
}
