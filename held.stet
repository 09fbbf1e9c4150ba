// The bodies that a set or a roster holds, kept so that another is quickly compared with them all.

import ./clashes { clashes, clear_distance, is_clear_of }
import ./mask { Mask }
import ./packed { Packed, packing_keeps_distance, packing_keeps_equality }

// An index into these lists is called a slot.
internal type Held {
  // Only claims read these. The code works on the packed copies.
  internal readonly bodies: ProofOnly<List<Mask>>,
  packed_bodies: List<Packed>,
  // The same bodies, so that one which is already held needn't be compared with any.
  lookup: Set<Packed>,
}
  claim @packed_bodies.size == @bodies.size
  claim every slot, packed in @packed_bodies { packed.packs(@bodies[slot]) }
  claim every packed: Packed { @lookup.has(packed) == @packed_bodies.has(packed) }

pub Held is Equal {
  fn equals(self, other: Held) -> Bool { @packed_bodies == other.packed_bodies }
}

internal fn Held.new() -> Held {
  claim result.bodies == []

  Held { bodies: proof_only([]), packed_bodies: [], lookup: Set() }
}

// Puts a body in a slot, whether or not it clashes. Those from that slot on move up by one.
internal fn Held.insert(edit self, slot: Size, body: Mask) {
  proved require slot <= @bodies.size and body.is_countable()
  claim @bodies == (old @bodies)[..slot] + [body] + (old @bodies)[slot..]

  packed = Packed.of(body)
  @lookup.add(packed)
  @packed_bodies.insert(slot, packed)
  @bodies = proof_only(@bodies[..slot] + [body] + @bodies[slot..])
}

internal fn Held.remove(edit self, slot: Size) {
  proved require slot < @bodies.size and @is_sized_like(@bodies[slot])

  // The body leaves the lookup, so no other slot may have it.
  proved require every other, body in @bodies { other == slot or body != @bodies[slot] }
  claim @bodies == (old @bodies).without(slot)

  proof packing_tells_clashes(self, @bodies[slot], @packed_bodies[slot], 0)
  @lookup.swap_remove(@packed_bodies.remove(slot))
  @bodies = proof_only(@bodies.without(slot))
}

// What became of a body that was offered. If it's now held, this has its packed form.
internal type Outcome = joined(Packed) | already_held(Packed) | too_near

// Adds a body at the end, unless it clashes. A full roster is offered many times more bodies than
// it holds, so this stops at the first clash and doesn't look for the nearest.
internal fn Held.offer(edit self, body: Mask, min_distance: Size) -> Outcome {
  proved require @is_sized_like(body) and body.is_countable()
  claim (result is :joined(_)) == is_clear_of(old @bodies, body, min_distance)
  claim (result is :already_held(_)) == (old @bodies).has(body)
  claim if result is :joined(key) | :already_held(key) { key.packs(body) }
  claim @bodies == if result is :joined(_) { old @bodies + [body] } else { old @bodies }

  packed = Packed.of(body)
  proof packing_tells_clashes(self, body, packed, min_distance)
  if @lookup.has(packed) { return :already_held(packed) }

  least = clear_distance(min_distance)
  if @packed_bodies.any(other => other.is_nearer_than(least, packed)) { return :too_near }

  @lookup.add(packed)
  @packed_bodies.push(packed)
  @bodies = proof_only(@bodies + [body])
  :joined(packed)
}

internal data Near { slot: Size, distance: Int }

// Finds the nearest body that this one clashes with, or the first on a tie.
internal fn Held.nearest_clash(self, body: Mask, min_distance: Size) -> Near? {
  proved require @is_sized_like(body) and body.is_countable()
  claim (result is none) == is_clear_of(@bodies, body, min_distance)
  claim if result is some(near) {
    is_first_nearest(@bodies, near.slot, body)
      and near.distance == @bodies[near.slot].cells_apart(body)
      and clashes(@bodies[near.slot], body, min_distance)
  }

  packed = Packed.of(body)
  proof packing_tells_clashes(self, body, packed, min_distance)
  least = clear_distance(min_distance)
  var nearest = Near { slot: 0, distance: least }
  for slot, other in @packed_bodies {
    invariant every i in 0..slot { @bodies[i].cells_apart(body) >= nearest.distance }
    invariant nearest.distance == least
      or (nearest.distance < least
        and nearest.slot < slot
        and nearest.distance == @bodies[nearest.slot].cells_apart(body)
        and every i in 0..nearest.slot { @bodies[i].cells_apart(body) > nearest.distance })

    distance = other.count_differences(packed)
    if distance < nearest.distance { nearest = Near { slot, distance } }
  }

  if nearest.distance < least { nearest } else { none }
}

internal spec fn is_first_nearest(others: [Mask], slot: Int, body: Mask) -> Bool {
  0 <= slot < others.size and every i, other in others {
    least = others[slot].cells_apart(body)
    if i < slot { other.cells_apart(body) > least } else { other.cells_apart(body) >= least }
  }
}

internal spec fn Held.is_sized_like(self, body: Mask) -> Bool {
  every other in @bodies { other.is_sized_like(body) }
}

// Comparing packed bodies gives the same answers as comparing the bodies themselves.
proof fn packing_tells_clashes(held: Held, body: Mask, packed: Packed, min_distance: Size) {
  require held.is_sized_like(body) and packed.packs(body)
  claim every slot, other in held.bodies {
    held.packed_bodies[slot].is_sized_like(packed)
      and held.packed_bodies[slot].bits_apart(packed) == other.cells_apart(body)
      and (held.packed_bodies[slot] == packed) == (other == body)
      and clashes(other, body, min_distance)
        == (other.cells_apart(body) < clear_distance(min_distance))
  } by {
    packing_keeps_distance(held.packed_bodies[slot], packed, other, body)
    packing_keeps_equality(held.packed_bodies[slot], packed, other, body)
  }
}
