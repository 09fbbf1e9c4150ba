// The lemmas of search.stet.

part of search

// Whether met has just the bodies that are held and have been tried.
spec fn has_met(met: Set<Packed>, held: [Mask], tried: [Mask], grid: Mask) -> Bool {
  every packed: Packed {
    every body: Mask {
      if packed.packs(body) and body.is_sized_like(grid) {
        met.has(packed) == (held.has(body) and tried.has(body))
      }
    }
  }
}

// A packed body stands for just one of the bodies on its grid.
proof fn packs_no_other(key: Packed, body: Mask) {
  require key.packs(body)
  claim every packed: Packed {
    every other: Mask {
      if packed.packs(other) and other.is_sized_like(body) { (packed == key) == (other == body) }
    }
  } by {
    packing_keeps_equality(packed, key, other, body)
  }
}

proof fn one_more_try(held: [Mask], min_distance: Int, tried: [Mask], body: Mask) {
  spec kept = clear_tries(held, min_distance, tried)
  spec is_kept = is_clear_of(held + kept, body, min_distance)
  claim clear_tries(held, min_distance, tried + [body])
    == if is_kept { kept + [body] } else { kept }
  claim misses_at_end(held, min_distance, tried + [body])
    == if is_kept or (held.has(body) and not tried.has(body)) {
      0
    } else {
      misses_at_end(held, min_distance, tried) + 1
    }
}

// No try that would fit is thrown away: each clashes with a body that's held in the end, if only
// with itself.
internal proof fn no_try_is_wasted(held: [Mask], min_distance: Int, tried: [Mask]) {
  claim every body in tried {
    not is_clear_of(held + clear_tries(held, min_distance, tried), body, min_distance)
  }

  if tried.size > 0 {
    no_try_is_wasted(held, min_distance, tried[..tried.size - 1])
  }
}

// Patience never runs out early: none of the tries that are counted as misses was kept.
internal proof fn misses_were_refused(held: [Mask], min_distance: Int, tried: [Mask]) {
  spec misses = misses_at_end(held, min_distance, tried)
  claim 0 <= misses <= tried.size
  claim clear_tries(held, min_distance, tried[..tried.size - misses])
    == clear_tries(held, min_distance, tried)

  if tried.size > 0 {
    misses_were_refused(held, min_distance, tried[..tried.size - 1])
  }
}
