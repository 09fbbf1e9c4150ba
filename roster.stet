// A collection of emblems that changes, and stays easy to tell apart.

part of emblems

// Two emblems clash if they're equal, or differ in fewer than min_distance body cells. A roster has
// no state but these four fields, so that saving them saves all of its behavior.
pub type Roster {
  pub readonly template: Template,
  pub readonly min_distance: Size,
  // Members keep clear of these, though they may clash with each other.
  pub readonly reserved: List<Emblem>,
  // These are in the order they joined.
  pub readonly members: List<Emblem>,
}

pub Roster is Equal

// Names the nearest emblem that a refused one clashes with. Its position counts from 0, in the
// reserved list if is_reserved, and otherwise among the members.
pub data Clash { nearest: Emblem, distance: Int, is_reserved: Bool, position: Size }

pub Clash is Shown {
  fn text(self) -> Text {
    kind = if @is_reserved { "reserved emblem" } else { "member" }
    "the emblem clashes at distance {@distance} with {kind} {@position + 1}:\n{@nearest}"
  }
}

// Each position is that of the refused emblem, in the list that it was given in.
pub type StartError =
  | reserved_of_another_template(position: Size)
  | member_of_another_template(position: Size)
  | member_clashes(position: Size, clash: Clash)

pub StartError is Shown {
  fn text(self) -> Text {
    match self {
      :reserved_of_another_template(at) =>
        "reserved emblem {at + 1} comes from a different template"
      :member_of_another_template(at) => "member {at + 1} comes from a different template"
      :member_clashes(at, clash) => "member {at + 1} is refused, since {clash}"
    }
  }
}

// Starts a roster with these reserved emblems, and admits the members in order.
pub fn Roster.start(
  template: Template,
  min_distance: Size,
  reserved: [Emblem] = [],
  members: [Emblem] = [],
) -> Roster fails StartError {
  if reserved.find_where(emblem => emblem.template != template) is some(position) {
    fail :reserved_of_another_template(position)
  }

  var roster = Roster { template, min_distance, reserved, members: [] }
  for position, member in members {
    if member.template != template { fail :member_of_another_template(position) }
    if roster.nearest_clash(member) is some(clash) { fail :member_clashes(position, clash) }
    roster.members.push(member)
  }

  roster
}

// Adds an emblem to the end of the members, unless it clashes.
pub fn Roster.admit(edit self, take emblem: Emblem) fails DifferentTemplates | Clash {
  if emblem.template != @template { fail DifferentTemplates {} }
  if @nearest_clash(emblem) is some(clash) { fail clash }
  @members.push(emblem)
}

// Takes a member out, which frees its place. Returns false if the emblem wasn't a member.
pub fn Roster.remove(edit self, emblem: Emblem) -> Bool fails DifferentTemplates {
  if emblem.template != @template { fail DifferentTemplates {} }
  position = @members.find(emblem) else return false
  @members.remove(position)
  true
}

// Moves a member to the end of the reserved list. Returns false if the emblem wasn't a member.
pub fn Roster.retire(edit self, take emblem: Emblem) -> Bool fails DifferentTemplates {
  if not @remove(emblem) { return false }
  @reserved.push(emblem)
  true
}

// Grows up to count new members, and returns them. It comes back short once patience tries in a row
// have clashed. Asking again with the same seed carries on, but first repeats the earlier tries, so
// a fresh seed is quicker.
pub fn Roster.grow(
  edit self,
  count: Size,
  seed: i128,
  fill: Percent = 50,
  patience: Tries = 1000,
) -> List<Emblem> {
  var rng = random.stream(seed, growing_stream)
  @recruit(count, :grown(fill), edit rng, patience)
}

// Breeds up to count children, which join the members, and returns them. The parents needn't be in
// the roster. It comes back short, and carries on, as grow does.
pub fn Roster.breed_litter(
  edit self,
  mother: Emblem,
  father: Emblem,
  count: Size,
  seed: i128,
  mutation: Percent = 5,
  patience: Tries = 1000,
) -> List<Emblem> fails DifferentTemplates {
  if mother.template != @template or father.template != @template { fail DifferentTemplates {} }
  var rng = random.stream(seed, breeding_stream)
  @recruit(count, :bred(mother.body, father.body, mutation), edit rng, patience)
}

// Where a call's tries come from.
type Origin = grown(fill: Percent) | bred(mother: Mask, father: Mask, mutation: Percent)

fn Origin.next_try(self, template: Template, edit rng: random.Rng) -> Emblem {
  body = match self {
    :grown(fill) => bodies.grow(template.layout.value, fill, edit rng)
    :bred(mother, father, mutation) =>
      bodies.breed(template.layout.value, mother, father, mutation, edit rng)
  }

  Emblem { body, template }
}

// Admits each try that doesn't clash, until count have joined or patience in a row have missed.
fn Roster.recruit(
  edit self,
  count: Size,
  origin: Origin,
  edit rng: random.Rng,
  patience: Tries,
) -> List<Emblem> {
  var newcomers = List<Emblem>(), misses = 0

  // Whether this call has tried each reserved emblem, and then each member.
  var was_tried = List.filled(@reserved.size + @members.size, false)
  while newcomers.size < count and misses < patience {
    decreases (count - newcomers.size, was_tried.count(tried => not tried), patience - misses)

    candidate = origin.next_try(@template, edit rng)
    clash = @nearest_clash(candidate) else {
      @members.push(candidate)
      newcomers.push(candidate)
      was_tried.push(true)
      misses = 0
      continue
    }

    // An emblem that's already here may have joined in an earlier call with this seed. The misses
    // started again then, so they do now, or this call would give up before it got as far.
    at = if clash.is_reserved { clash.position } else { @reserved.size + clash.position }
    if clash.distance == 0 and not was_tried[at] {
      was_tried[at] = true
      misses = 0
    } else {
      misses += 1
    }
  }

  newcomers
}

// On a tie, a reserved emblem comes before a member, and then the earlier one.
fn Roster.nearest_clash(self, emblem: Emblem) -> Clash? {
  least = max(@min_distance, 1)
  reserved = nearest_below(least, emblem, @reserved)
  if nearest_below(reserved?.distance else least, emblem, @members)
      is some(Near { position, distance }) {
    return Clash { nearest: @members[position], distance, is_reserved: false, position }
  }

  Near { position, distance } = try reserved
  Clash { nearest: @reserved[position], distance, is_reserved: true, position }
}

data Near { position: Size, distance: Int }

// Finds the first of the others that's nearest to an emblem, if its distance is below the limit.
fn nearest_below(limit: Int, emblem: Emblem, others: [Emblem]) -> Near? {
  var nearest: Near? = none
  for position, other in others {
    enough = nearest?.distance else limit
    distance = other.body.count_differences(emblem.body, enough)
    if distance < enough { nearest = Near { position, distance } }
    if distance == 0 { break }
  }

  nearest
}
