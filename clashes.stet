// Says when two bodies are too alike to be in one set or roster.

import ./mask { Mask }

// Two bodies clash if they differ in fewer than min_distance cells. Equal ones clash even at 0.
internal spec fn clashes(a: Mask, b: Mask, min_distance: Int) -> Bool {
  a == b or a.cells_apart(b) < min_distance
}

internal spec fn is_clear_of(others: [Mask], body: Mask, min_distance: Int) -> Bool {
  every other in others { not clashes(other, body, min_distance) }
}

// Whether no member clashes with a reserved body, or with an earlier member.
internal spec fn are_clear(members: [Mask], reserved: [Mask], min_distance: Int) -> Bool {
  every j, member in members {
    is_clear_of(reserved, member, min_distance)
      and every i in 0..j { not clashes(members[i], member, min_distance) }
  }
}

// The fewest cells that two bodies can differ in without clashing. Only equal bodies are 0 apart,
// so code can tell any clash by comparing a distance with this.
internal fn clear_distance(min_distance: Size) -> Size { max(min_distance, 1) }
