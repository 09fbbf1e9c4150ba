// A collection of emblems that changes, and stays easy to tell apart.

part of emblems

// Two emblems clash if they're equal, or differ in fewer than min_distance body cells. What a
// roster does depends only on its public fields, so that saving those saves all of it.
pub type Roster {
  pub readonly template: Template,
  pub readonly min_distance: Size,
  // Members keep clear of these, though they may clash with each other.
  pub readonly reserved: List<Emblem>,
  // These are in the order they joined.
  pub readonly members: List<Emblem>,
  // The bodies of the reserved emblems, and then of the members.
  held: Held,
}
  // No member ever clashes with another member or with a reserved emblem.
  claim are_clear(bodies_of(@members), bodies_of(@reserved), @min_distance)
  claim are_of(@template, @reserved) and are_of(@template, @members)
  claim @held.bodies == bodies_of(@reserved) + bodies_of(@members)

pub Roster is Equal

// Starts a roster with these reserved emblems, and admits the members in order.
pub fn Roster.start(
  template: Template,
  min_distance: Size,
  reserved: [Emblem] = [],
  members: [Emblem] = [],
) -> Roster fails StartError {
  claim succeeds
    == (are_of(template, reserved)
      and are_of(template, members)
      and are_clear(bodies_of(members), bodies_of(reserved), min_distance))
  claim if succeeds {
    result.template == template
      and result.min_distance == min_distance
      and result.reserved == reserved
      and result.members == members
  }

  if reserved.find_where(emblem => emblem.template != template) is some(position) {
    fail :reserved_of_another_template(position)
  }

  var held = Held.new()
  for position, emblem in reserved {
    invariant held.bodies == bodies_of(reserved[..position])

    held.insert(position, emblem.body)
  }

  var roster = Roster { template, min_distance, reserved, members: [], held }
  for position, member in members {
    invariant roster.reserved == reserved and roster.members == members[..position]

    roster.admit(member) catch refusal {
      match refusal {
        DifferentTemplates(_) => fail :member_of_another_template(position)
        Clash(clash) => fail :member_clashes(position, clash)
      }
    }
  }

  roster
}

pub proof fn starting_again_gives_the_same_roster(roster: Roster) {
  claim Roster.start(
    roster.template, roster.min_distance, roster.reserved, roster.members,
  ) returns again
    and again.has_rules_of(roster)
    and again.reserved == roster.reserved
    and again.members == roster.members
}

// Adds an emblem to the end of the members, unless it clashes.
pub fn Roster.admit(edit self, emblem: Emblem) fails DifferentTemplates | Clash {
  spec others = old @reserved + old @members
  claim (fails DifferentTemplates) == (emblem.template != @template)
  claim succeeds
    == (emblem.template == @template and is_clear_of(bodies_of(others), emblem.body, @min_distance))
  claim if succeeds { @has_gained([emblem], old self) } else { self == old self }

  // A refusal names the nearest emblem. On a tie, reserved comes first, and then the earlier one.
  claim if fails Clash { nearest, distance, is_reserved, position } {
    slot = if is_reserved { position } else { @reserved.size + position }
    is_first_nearest(bodies_of(others), slot, emblem.body)
      and is_reserved == (slot < @reserved.size)
      and nearest == others[slot]
      and distance == nearest.body.cells_apart(emblem.body)
      and clashes(nearest.body, emblem.body, @min_distance)
  }

  if emblem.template != @template { fail DifferentTemplates {} }
  Near { slot, distance } = @held.nearest_clash(emblem.body, @min_distance) else {
    @held.insert(@reserved.size + @members.size, emblem.body)
    @members.push(emblem)
    return
  }

  is_reserved = slot < @reserved.size
  position = if is_reserved { slot } else { slot - @reserved.size }
  nearest = if is_reserved { @reserved[position] } else { @members[position] }
  fail Clash { nearest, distance, is_reserved, position }
}

// Takes a member out, which frees its place. Returns false if the emblem wasn't a member.
pub fn Roster.remove(edit self, emblem: Emblem) -> Bool fails DifferentTemplates {
  claim fails == (emblem.template != @template)
  claim if succeeds { result == (old @members).has(emblem) }
  claim if succeeds and result {
    @has_lost(emblem, old self) and @reserved == old @reserved
  } else {
    self == old self
  }

  if emblem.template != @template { fail DifferentTemplates {} }
  position = @members.find(emblem) else return false
  @held.remove(@reserved.size + position)
  @members.remove(position)
  true
}

// Moves a member to the end of the reserved list. Returns false if the emblem wasn't a member.
pub fn Roster.retire(edit self, take emblem: Emblem) -> Bool fails DifferentTemplates {
  claim fails == (emblem.template != @template)
  claim if succeeds { result == (old @members).has(emblem) }
  claim if succeeds and result {
    @has_lost(emblem, old self) and @reserved == old @reserved + [emblem]
  } else {
    self == old self
  }

  if not @remove(emblem) { return false }
  prove every member in @members { not clashes(emblem.body, member.body, @min_distance) } by {
    mask.distance_is_symmetric(emblem.body, member.body)
  }

  @held.insert(@reserved.size, emblem.body)
  @reserved.push(emblem)
  true
}

// Grows up to count new members, and returns them. It comes back short once patience tries in a row
// have clashed. Asking again with the same seed carries on, but first repeats the earlier tries, so
// a fresh seed is quicker. Each try is topped up to min_size before it's compared.
pub fn Roster.grow(
  edit self,
  count: Size,
  seed: i128,
  fill: Percent = 50,
  patience: Tries = 1000,
  min_size: Size = 0,
) -> List<Emblem> {
  claim result.size <= count and @has_gained(result, old self)
  claim is_end_of_search(bodies_of(result), old @held.bodies, count, @min_distance, patience)
  claim every newcomer in result {
    is_topped_up(newcomer.body, min_size, @template.layout.value)
  }

  claim before bodies.grow(_, chance, size, _) { chance == fill and size == min_size }

  var rng = random.stream(seed, growing_stream)
  @recruit(count, :grown(fill, min_size), patience, edit rng)
}

// Breeds up to count children, which join the members, and returns them. The parents needn't be in
// the roster. It comes back short, and carries on, as grow does, and tops up each try as breed
// does.
pub fn Roster.breed_litter(
  edit self,
  mother: Emblem,
  father: Emblem,
  count: Size,
  seed: i128,
  mutation: Percent = 5,
  patience: Tries = 1000,
  min_size: Size = 0,
) -> List<Emblem> fails DifferentTemplates {
  claim fails == (mother.template != @template or father.template != @template)
  claim if succeeds {
    result.size <= count and @has_gained(result, old self)
  } else {
    self == old self
  }

  claim if succeeds {
    every child in result { is_child(child.body, mother.body, father.body, mutation) }
  }

  claim if succeeds {
    every child in result {
      is_topped_up_child(
        child.body, min_size, @template.layout.value, mother.body, father.body, mutation,
      )
    }
  }

  claim if succeeds {
    is_end_of_search(bodies_of(result), old @held.bodies, count, @min_distance, patience)
  }

  // Mutation is never raised to fill a litter.
  claim before bodies.breed(_, _, _, chance, size, _) { chance == mutation and size == min_size }

  if mother.template != @template or father.template != @template { fail DifferentTemplates {} }
  var rng = random.stream(seed, breeding_stream)
  @recruit(count, :bred(mother.body, father.body, mutation, min_size), patience, edit rng)
}

// Admits the tries that a search keeps, and returns them.
fn Roster.recruit(
  edit self,
  count: Size,
  origin: Origin,
  patience: Tries,
  edit rng: random.Rng,
) -> List<Emblem> {
  proved require origin.suits(@template.layout.value)
  claim result.size <= count and @has_gained(result, old self)
  claim every newcomer in result { origin.could_give(newcomer.body, @template.layout.value) }
  claim is_end_of_search(bodies_of(result), old @held.bodies, count, @min_distance, patience)

  kept =
    search(edit @held, count, @min_distance, origin, @template.layout.value, patience, edit rng)
  newcomers = @template.emblems_of(kept)
  @members.extend(newcomers)
  newcomers
}

// Whether these have joined at the end, and nothing else has changed.
spec fn Roster.has_gained(self, newcomers: [Emblem], earlier: Roster) -> Bool {
  @has_rules_of(earlier)
    and @reserved == earlier.reserved
    and @members == earlier.members + newcomers
}

// Whether this member has gone, and the others have kept their order.
spec fn Roster.has_lost(self, member: Emblem, earlier: Roster) -> Bool {
  @has_rules_of(earlier)
    and earlier.members.find(member) is some(position)
    and @members == earlier.members.without(position)
}

spec fn Roster.has_rules_of(self, other: Roster) -> Bool {
  @template == other.template and @min_distance == other.min_distance
}
