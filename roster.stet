// A collection of emblems that changes, and stays easy to tell apart.

part of emblems

// Two emblems clash if they're equal, or differ in fewer than min_distance body cells. What a
// roster does depends only on its public fields, so that saving those saves all of it.
pub type Roster {
  pub readonly template: Template,
  pub readonly min_distance: Size,
  // Members keep clear of these, though they may clash with each other.
  pub readonly reserved: List<Emblem>,
  // These are in the order they joined.
  pub readonly members: List<Emblem>,
  // The bodies of the reserved emblems and then the members. An index into this is called a slot.
  packed_bodies: List<Packed>,
}

pub Roster is Equal

// Names the nearest emblem that a refused one clashes with. Its position counts from 0, in the
// reserved list if is_reserved, and otherwise among the members.
pub data Clash { nearest: Emblem, distance: Int, is_reserved: Bool, position: Size }

pub Clash is Shown {
  fn text(self) -> Text {
    kind = if @is_reserved { "reserved emblem" } else { "member" }
    "the emblem clashes at distance {@distance} with {kind} {@position + 1}:\n{@nearest}"
  }
}

// Each position is that of the refused emblem, in the list that it was given in.
pub type StartError =
  | reserved_of_another_template(position: Size)
  | member_of_another_template(position: Size)
  | member_clashes(position: Size, clash: Clash)

pub StartError is Shown {
  fn text(self) -> Text {
    match self {
      :reserved_of_another_template(at) =>
        "reserved emblem {at + 1} comes from a different template"
      :member_of_another_template(at) => "member {at + 1} comes from a different template"
      :member_clashes(at, clash) => "member {at + 1} is refused, since {clash}"
    }
  }
}

// Starts a roster with these reserved emblems, and admits the members in order.
pub fn Roster.start(
  template: Template,
  min_distance: Size,
  reserved: [Emblem] = [],
  members: [Emblem] = [],
) -> Roster fails StartError {
  if reserved.find_where(emblem => emblem.template != template) is some(position) {
    fail :reserved_of_another_template(position)
  }

  packed_bodies = reserved.map(emblem => Packed.of(emblem.body))
  var roster = Roster { template, min_distance, reserved, members: [], packed_bodies }
  for position, member in members {
    roster.admit(member) catch refusal {
      match refusal {
        DifferentTemplates(_) => fail :member_of_another_template(position)
        Clash(clash) => fail :member_clashes(position, clash)
      }
    }
  }

  roster
}

// Adds an emblem to the end of the members, unless it clashes.
pub fn Roster.admit(edit self, emblem: Emblem) fails DifferentTemplates | Clash {
  if emblem.template != @template { fail DifferentTemplates {} }
  Near { slot, distance } = @admit_unless_near(emblem) else return
  is_reserved = slot < @reserved.size
  position = if is_reserved { slot } else { slot - @reserved.size }
  nearest = if is_reserved { @reserved[position] } else { @members[position] }
  fail Clash { nearest, distance, is_reserved, position }
}

// Takes a member out, which frees its place. Returns false if the emblem wasn't a member.
pub fn Roster.remove(edit self, emblem: Emblem) -> Bool fails DifferentTemplates {
  if emblem.template != @template { fail DifferentTemplates {} }
  position = @members.find(emblem) else return false
  @members.remove(position)
  @packed_bodies.remove(@reserved.size + position)
  true
}

// Moves a member to the end of the reserved list. Returns false if the emblem wasn't a member.
pub fn Roster.retire(edit self, take emblem: Emblem) -> Bool fails DifferentTemplates {
  if not @remove(emblem) { return false }
  @packed_bodies.insert(@reserved.size, Packed.of(emblem.body))
  @reserved.push(emblem)
  true
}

// Grows up to count new members, and returns them. It comes back short once patience tries in a row
// have clashed. Asking again with the same seed carries on, but first repeats the earlier tries, so
// a fresh seed is quicker.
pub fn Roster.grow(
  edit self,
  count: Size,
  seed: i128,
  fill: Percent = 50,
  patience: Tries = 1000,
) -> List<Emblem> {
  var rng = random.stream(seed, growing_stream)
  @recruit(count, :grown(fill), edit rng, patience)
}

// Breeds up to count children, which join the members, and returns them. The parents needn't be in
// the roster. It comes back short, and carries on, as grow does.
pub fn Roster.breed_litter(
  edit self,
  mother: Emblem,
  father: Emblem,
  count: Size,
  seed: i128,
  mutation: Percent = 5,
  patience: Tries = 1000,
) -> List<Emblem> fails DifferentTemplates {
  if mother.template != @template or father.template != @template { fail DifferentTemplates {} }
  var rng = random.stream(seed, breeding_stream)
  @recruit(count, :bred(mother.body, father.body, mutation), edit rng, patience)
}

// Where a call's tries come from.
type Origin = grown(fill: Percent) | bred(mother: Mask, father: Mask, mutation: Percent)

fn Origin.next_try(self, template: Template, edit rng: random.Rng) -> Emblem {
  body = match self {
    :grown(fill) => bodies.grow(template.layout.value, fill, edit rng)
    :bred(mother, father, mutation) =>
      bodies.breed(template.layout.value, mother, father, mutation, edit rng)
  }

  Emblem { body, template }
}

// Admits each try that doesn't clash, until count have joined or patience in a row have missed.
fn Roster.recruit(
  edit self,
  count: Size,
  origin: Origin,
  edit rng: random.Rng,
  patience: Tries,
) -> List<Emblem> {
  var newcomers = List<Emblem>(), misses = 0

  // Whether this call has tried the emblem in each slot.
  var was_tried = List.filled(@packed_bodies.size, false)
  while newcomers.size < count and misses < patience {
    decreases (count - newcomers.size, was_tried.count(tried => not tried), patience - misses)

    candidate = origin.next_try(@template, edit rng)
    match @admit_unless_near(candidate) {
      none => {
        newcomers.push(candidate)
        was_tried.push(true)
        misses = 0
      }
      // An emblem that's already here may have joined in an earlier call with this seed. The misses
      // started again then, so they do now, or this call would give up before it got as far.
      some(Near { slot, distance: 0 }) if not was_tried[slot] => {
        was_tried[slot] = true
        misses = 0
      }
      some(_) => misses += 1
    }
  }

  newcomers
}

data Near { slot: Size, distance: Int }

// Adds an emblem to the members, or else returns the nearest one that it clashes with.
fn Roster.admit_unless_near(edit self, emblem: Emblem) -> Near? {
  body = Packed.of(emblem.body)
  if nearest_below(max(@min_distance, 1), body, @packed_bodies) is some(near) { return near }
  @members.push(emblem)
  @packed_bodies.push(body)
  none
}

// Finds the first of the others that's nearest to a body, if its distance is below the limit.
fn nearest_below(limit: Int, body: Packed, others: [Packed]) -> Near? {
  var nearest = Near { slot: 0, distance: limit }
  for slot, other in others {
    distance = other.count_differences(body)
    if distance < nearest.distance { nearest = Near { slot, distance } }
  }

  if nearest.distance < limit { nearest } else { none }
}
