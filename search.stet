// Keeps the tries that clash with nothing, until there are enough or patience runs out.

part proofs/search

import random { Rng }

import ./bodies { Percent, is_child, is_topped_up, is_topped_up_child }
import ./clashes { are_clear, is_clear_of }
import ./held { Held }
import ./layout { Layout }
import ./mask { Mask }
import ./packed { Packed, packing_keeps_equality }

pub type Tries = Int where it >= 1

// Where a search's tries come from.
internal type Origin =
  | grown(fill: Percent, min_size: Size)
  | bred(mother: Mask, father: Mask, mutation: Percent, min_size: Size)

// Adds up to count tries to the held bodies, and returns them.
internal fn search(
  edit held: Held,
  count: Size,
  min_distance: Size,
  origin: Origin,
  layout: Layout,
  patience: Tries,
  edit rng: Rng,
) -> List<Mask> {
  proved require origin.suits(layout) and held.is_sized_like(layout.fullest)
  claim result.size <= count and held.bodies == old held.bodies + result
  claim every body in result { layout.allows(body) and origin.could_give(body, layout) }
  claim are_clear(result, old held.bodies, min_distance)
  claim is_end_of_search(result, old held.bodies, count, min_distance, patience)

  // No try is made once patience has run out.
  claim before Origin.next_try {
    misses_at_end(old held.bodies, min_distance, tries()) < patience
  }

  var kept = List<Mask>(), misses = 0
  var met = Set<Packed>()  // The held bodies that this search has tried.
  while kept.size < count and misses < patience {
    decreases (count - kept.size, Size.largest() - met.size, patience - misses)
    invariant held.bodies == old held.bodies + kept and held.is_sized_like(layout.fullest)
    invariant every body in kept { layout.allows(body) and origin.could_give(body, layout) }
    invariant are_clear(kept, old held.bodies, min_distance)
    invariant kept == clear_tries(old held.bodies, min_distance, tries())
    invariant misses == misses_at_end(old held.bodies, min_distance, tries()) and misses <= patience
    invariant every body in kept { tries().has(body) }
    invariant has_met(met, held.bodies, tries(), layout.fullest)

    // Only one kind of try is made, so tries() lists them in order.
    invariant bodies.grow.calls.size == 0 or origin is :grown(_, _)
    invariant bodies.breed.calls.size == 0 or origin is :bred(_, _, _, _)

    spec earlier = tries()
    body = origin.next_try(layout, edit rng)
    prove tries() == earlier + [body]
    proof one_more_try(old held.bodies, min_distance, earlier, body)
    outcome = held.offer(body, min_distance)
    proof {
      if outcome is :joined(key) | :already_held(key) { packs_no_other(key, body) }
    }

    match outcome {
      :joined(packed) => {
        met.put(packed)
        kept.push(body)
        misses = 0
      }
      // This body may have joined in an earlier search with the same seed. The misses started again
      // then, so they do now, or this search would give up before it got as far.
      :already_held(packed) => {
        is_first_meeting = met.put(packed)
        misses = if is_first_meeting { 0 } else { misses + 1 }
      }
      :too_near => misses += 1
    }
  }

  kept
}

fn Origin.next_try(self, layout: Layout, edit rng: Rng) -> Mask {
  proved require @suits(layout)
  claim layout.allows(result) and @could_give(result, layout)

  match self {
    :grown(fill, min_size) => bodies.grow(layout, fill, min_size, edit rng)
    :bred(mother, father, mutation, min_size) =>
      bodies.breed(layout, mother, father, mutation, min_size, edit rng)
  }
}

internal spec fn Origin.suits(self, layout: Layout) -> Bool {
  match self {
    :grown(_, _) => true
    :bred(mother, father, _, _) => layout.allows(mother) and layout.allows(father)
  }
}

internal spec fn Origin.could_give(self, body: Mask, layout: Layout) -> Bool {
  match self {
    :grown(_, min_size) => is_topped_up(body, min_size, layout)
    :bred(mother, father, mutation, min_size) => is_child(body, mother, father, mutation)
      and is_topped_up_child(body, min_size, layout, mother, father, mutation)
  }
}

// Whether this call has kept just the tries that are clear, and has fewer than count only because
// its patience ran out.
internal spec fn is_end_of_search(
  kept: [Mask],
  held: [Mask],
  count: Int,
  min_distance: Int,
  patience: Int,
) -> Bool {
  kept == clear_tries(held, min_distance, tries())
    and (kept.size == count or misses_at_end(held, min_distance, tries()) == patience)
}

// The bodies that have been grown or bred so far in this call. No call does both.
internal spec fn tries() -> [Mask] {
  bodies.grow.calls.filter_map(call => call.result)
    + bodies.breed.calls.filter_map(call => call.result)
}

// The tries that clash with nothing that was held at the start, or was kept before them.
internal spec fn clear_tries(held: [Mask], min_distance: Int, tried: [Mask]) -> [Mask] {
  latest = tried.last() else return []
  kept = clear_tries(held, min_distance, tried[..tried.size - 1])
  if is_clear_of(held + kept, latest, min_distance) { kept + [latest] } else { kept }
}

// The rule on patience. The count of misses starts again when a try is kept, or is the first to
// meet a body that was held at the start.
internal spec fn misses_at_end(held: [Mask], min_distance: Int, tried: [Mask]) -> Int {
  latest = tried.last() else return 0
  earlier = tried[..tried.size - 1]
  is_kept = is_clear_of(held + clear_tries(held, min_distance, earlier), latest, min_distance)
  is_first_meeting = held.has(latest) and not earlier.has(latest)
  if is_kept or is_first_meeting { 0 } else { misses_at_end(held, min_distance, earlier) + 1 }
}
