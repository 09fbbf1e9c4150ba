import ./helpers { cells_of, model_is_one_piece }
import ./tests/fixtures { beetle, beetles, combs, fringes }
import ./tests/models { Drawing, model_distance, random_drawing, sample_drawings }

test "a small emblem is topped up in a way that a plain model allows" {
  (fill, min_size) = (each(0, 40), each(1, 3, 6, 20))
  var rng = random.new(6)
  for seed in 0..150 {
    drawing = random_drawing(3, edit rng)
    template = drawing.parse() catch _ { continue }
    open = template.grow(1, fill: 100).body_cells()
    outcomes = drawing.every_top_up(template.grow(seed, fill).body_cells(), min_size, open)
    expect outcomes.has(template.grow(seed, fill, min_size).body_cells())
  }
}

test "every way to top up a body is taken by some seed" {
  drawing = Drawing {
    rows: ["???", "?#?", "???"],
    symmetries: Symmetry.all.first_items(each(0, 1)),
  }

  template = drawing.parse()
  grown = Set.of(List.filled_by(1000, seed => template.grow(seed, 0, min_size: 4).body_cells()))
  outcomes = drawing.every_top_up(cells_of(".../.#./..."), 4, drawing.grid())
  expect grown == outcomes
}

test "a topped-up emblem obeys the drawing, and is small only if the template is" {
  (fill, min_size) = (each(0, 40), each(4, 20, 100))
  for seed, drawing in sample_drawings(200) {
    template = drawing.parse()
    emblem = template.grow(seed, fill, min_size)
    cells = emblem.body_cells()
    expect drawing.allows(cells)
    expect template.grow(seed, fill).body_cells().all(cell => cells.has(cell))
    expect cells.size >= min_size or emblem == template.grow(1, fill: 100)
  }
}

test "every generation keeps what its parents share, and obeys the drawing" {
  (mutation, min_size) = (each(0, 10, 100), each(0, 12))
  for seed, drawing in sample_drawings(200) {
    template = drawing.parse()
    var mother = template.grow(seed, fill: 20), father = template.grow(-seed - 1)
    for generation in 0..3 {
      child = mother.breed(father, seed + generation, mutation, min_size)
      cells = child.body_cells()
      expect drawing.allows(child.body_cells())
      expect mother.body_cells().all(cell => cells.has(cell) or not father.body_cells().has(cell))
      if mutation == 0 {
        expect cells.all(cell => mother.body_cells().has(cell) or father.body_cells().has(cell))
      }

      (mother, father) = (father, child)
    }
  }
}

test "a small child is topped up in a way that a plain model allows" {
  (mutation, min_size) = (each(0, 5), each(2, 4, 6, 20))
  var rng = random.new(7)
  for seed in 0..150 {
    drawing = random_drawing(3, edit rng)
    template = drawing.parse() catch _ { continue }
    (mother, father) = (template.grow(seed, fill: 20), template.grow(-seed - 1))
    inherited = mother.body_cells() + father.body_cells()
    open = if mutation == 0 { inherited } else { template.grow(1, fill: 100).body_cells() }
    plain = mother.breed(father, seed, mutation)
    child = mother.breed(father, seed, mutation, min_size)
    expect drawing.every_top_up(plain.body_cells(), min_size, open, inherited)
      .has(child.body_cells())
    expect child == father.breed(mother, seed, mutation, min_size)
  }
}

test "parents that share no cell still have a child" {
  template = Template.parse("?????")
  mother = template.restore(cells_of("#...."))
  father = template.restore(cells_of("....#"))
  expect [mother, father].has(mother.breed(father, each(0..20), mutation: 0))
}

test "a child takes about half of each parent's own cells, even with a parent's seed" {
  (mother, father) = (fringes().grow(1), fringes().grow(2))
  child = mother.breed(father, each(1, 2, 3))
  for (parent, other) in [(mother, father), (father, mother)] {
    own = parent.body_cells().filter(cell => not other.body_cells().has(cell))
    expect 30 <= 100 * own.count(cell => child.body_cells().has(cell)) / own.size <= 70
  }
}

test "mutation adds cells that neither parent has" {
  bare = fringes().grow(1, fill: 0)
  expect bare.breed(bare, 1, mutation: 0) == bare
  expect 420 <= bare.breed(bare, 1, mutation: 10).body_cells().size <= 460
  expect bare.breed(bare, 1, mutation: 100) == fringes().grow(1, fill: 100)
}

test "a seed gives the same child, whichever parent is first" (a: Int, b: Int, seed: i128) {
  (mother, father) = (beetles().grow(a), beetles().grow(b))
  expect mother.breed(father, seed) == father.breed(mother, seed)
}

test "emblems of different templates can't breed" {
  stranger = Template.parse(each("#", beetle)).grow(1)
  expect beetles().grow(1).breed(stranger, 1) fails DifferentTemplates {}
}

test "the members of a set are distinct, and as far apart as requested" {
  min_distance = each(0, 1, 5, 12)
  for seed, drawing in sample_drawings(60) {
    members = drawing.parse().grow_set(6, min_distance, seed, patience: 20)
    expect 1 <= members.size <= 6
    for j, member in members {
      expect drawing.allows(member.body_cells())
      for earlier in members[..j] {
        expect earlier != member and model_distance(earlier, member) >= min_distance
        expect member.distance(earlier) == model_distance(earlier, member)
      }
    }
  }
}

// Grows more tries than the set could need, and then picks its members out of them by position.
fn model_set(
  template: Template,
  count: Size,
  least: Size,
  seed: Int,
  fill: Percent,
  patience: Tries,
  min_size: Size,
) -> List<Emblem> {
  var rng = random.new(seed), members = List<Emblem>(), last_kept = 0
  tries = List.filled_by(count * patience, _ => {
    Emblem { body: bodies.grow(template.layout.value, fill, min_size, edit rng), template }
  })

  for at, candidate in tries {
    is_far =
      members.all(member => member != candidate and model_distance(member, candidate) >= least)
    if is_far and at <= last_kept + patience {
      members.push(candidate)
      last_kept = at
    }
  }

  members.first_items(count)
}

test "a set keeps each try that's far enough, and gives up only after patience misses in a row" {
  (min_distance, fill, patience, min_size) =
    (each(0, 3, 4), each(30, 80), each(1, 2, 5), each(0, 8))
  template = combs(4)
  for seed in 0..10 {
    expect template.grow_set(8, min_distance, seed, fill, patience, min_size)
      == model_set(template, 8, min_distance, seed, fill, patience, min_size)
  }
}

// Follows the rule on patience in NOTES.md, one try at a time.
fn model_newcomers(
  roster: Roster,
  count: Size,
  patience: Tries,
  next_body: fn() -> Mask,
) -> List<Emblem> {
  held = roster.reserved + roster.members
  var unmet = copy held, newcomers = List<Emblem>(), misses = 0
  while newcomers.size < count and misses < patience {
    tried = Emblem { body: next_body(), template: roster.template }
    is_clear = (held + newcomers).all(other => {
      other != tried and model_distance(other, tried) >= roster.min_distance
    })

    misses = if is_clear or unmet.has(tried) { 0 } else { misses + 1 }
    unmet.retain(other => other != tried)
    if is_clear { newcomers.push(tried) }
  }

  newcomers
}

test "a roster's patience starts again just when a try joins, or first meets one that's held" {
  (min_distance, patience) = (each(0, 1, 2), each(1, 2, 3, 6))
  template = combs(2)
  (layout, mother, father) = (template.layout.value, template.grow(1, 0), template.grow(1, 100))

  // Each reserved emblem is listed twice, and members leave, so that positions shift.
  var roster = Roster.start(template, min_distance, [mother, mother, father, father])
  for seed in 0..40 {
    var growing = random.stream(seed, growing_stream)
    grown = model_newcomers(roster, 3, patience, () => bodies.grow(layout, 50, 0, edit growing))
    expect roster.grow(3, seed, patience: patience) == grown
    if roster.members.first() is some(eldest) {
      expect if seed % 16 == 5 { roster.retire(eldest) } else { roster.remove(eldest) }
    }

    var breeding = random.stream(seed, breeding_stream)
    bred = model_newcomers(roster, 3, patience, () => {
      bodies.breed(layout, mother.body, father.body, 5, 0, edit breeding)
    })

    expect roster.breed_litter(mother, father, 3, seed, patience: patience) == bred
    if roster.members.last() is some(youngest) { expect roster.remove(youngest) }
  }
}

test "a set starts with the emblem of its seed and fill" (seed: i128, fill: Percent) {
  expect beetles().grow_set(3, 1, seed, fill, patience: 5)[0] == beetles().grow(seed, fill)
}

test "every member of a set has about the fill that was asked for" {
  fill = each(10, 50, 85)
  members = fringes().grow_set(5, min_distance: 1, seed: 1, fill: fill)
  expect members.size == 5
  for member in members {
    teeth = member.body_cells().size - 400
    expect (100 * teeth / 400 - fill).abs() <= 7
  }
}

test "by default a set is half filled, and waits for 1000 misses" {
  template = combs(5)
  expect template.grow_set(2000, 1, seed: 1)
    == template.grow_set(2000, 1, 1, fill: 50, patience: 1000)

  // These seeds find a second member after exactly 999 and 1000 misses.
  rare = Template.parse("?#?")
  expect rare.grow_set(2, min_distance: 2, seed: 729, fill: 3).size == 2
  expect rare.grow_set(2, min_distance: 2, seed: 2269, fill: 3).size == 1
  expect rare.grow_set(2, min_distance: 2, seed: 2269, fill: 3, patience: 1001).size == 2
}

test "a set is full when there's plenty of room" {
  expect beetles().grow_set(100, min_distance: 8, seed: 1).size == 100
}

test "a set comes back short when the template runs out" {
  template = Template.parse("?#?")
  expect [0, 1, 2, 3].map(distance => template.grow_set(9, distance, seed: 1).size) == [4, 4, 2, 1]
  expect template.grow_set(0, min_distance: 1, seed: 1).is_empty()
  expect template.grow_set(1 << 56, min_distance: 1 << 56, seed: 1).size == 1
}

test "asking for more, or trying longer, keeps the members that a set had" {
  many = beetles().grow_set(40, min_distance: 12, seed: 7)
  hasty = beetles().grow_set(40, min_distance: 12, seed: 7, patience: 1)
  expect beetles().grow_set(5, min_distance: 12, seed: 7) == many[..5]
  expect hasty.size < many.size and hasty == many[..hasty.size]
}

test "emblems of different templates have no distance" {
  expect beetles().grow(1).distance(Template.parse("#").grow(1)) fails DifferentTemplates {}
}

test "a saved child comes back the same" (a: Int, b: Int, seed: Int) {
  child = beetles().grow(a).breed(beetles().grow(b), seed)
  cells = child.body_cells()
  expect beetles().restore(cells) == child
  expect beetles().restore(cells.reversed() + cells) == child
}

test "just the bodies that obey the drawing are restored" {
  drawing = Drawing { rows: [each("???", "?#?"), "?.?", "???"], symmetries: [:left_right] }
  template = drawing.parse()
  for body in drawing.every_choice() {
    if drawing.allows(body) {
      expect template.restore(body).body_cells() == body
    } else {
      expect template.restore(body) fails InvalidBody {}
    }
  }
}

test "with no solid cell, a body outside the chosen area isn't restored" {
  template = Template.parse("?.??")
  expect template.restore([Cell { x: 2, y: 0 }]).body_cells() == cells_of("..#.")
  expect template.restore([Cell { x: 0, y: 0 }]) fails InvalidBody {}
}

// The message that restore gives for a body, or none if it accepts it.
fn refusal_of(template: Template, body: [Cell]) -> Text? {
  _ = template.restore(body) catch e { return "{e}" }
  none
}

test "a body that's only in the wrong area is told so" {
  expect refusal_of(Template.parse("???.???"), cells_of("....###")) is some(message)
    and message.contains("area")
}

test "a refused body is told of a rule that it does break" {
  var rng = random.new(4)
  for _ in 0..200 {
    drawing = random_drawing(3, edit rng)
    template = drawing.parse() catch _ { continue }
    area = template.grow(1, fill: 100).body_cells()
    for body in drawing.every_choice() {
      message = refusal_of(template, body) else continue
      expect (message.contains("one piece") and not model_is_one_piece(body))
        or (message.contains("obeys the template") and not drawing.matches_marks(body))
        or (message.contains("symmetries") and not drawing.matches_symmetries(body))
        or (message.contains("area") and not body.all(cell => area.has(cell)))
    }
  }
}

fn message_of<T, E: Shown>(call: fn() -> T fails E) -> Text? {
  _ = call() catch e { return "{e}" }
  none
}

test "a refused drawing, body or mate is told why in words" {
  (plain, accented) = (Template.parse("#?"), Template.parse("#a"))
  expect message_of(() => Template.parse("#.#"))
    == "no connected body fits this template and its symmetries"
  expect message_of(() => plain.restore([Cell { x: 1, y: 0 }]))
    == "the cells aren't one piece that obeys the template and its symmetries, in the area it uses"
  expect message_of(() => plain.grow(1).breed(accented.grow(1), seed: 1))
    == "the emblems come from different templates"
}

test "a cell that's off the grid is refused" {
  stray = Cell { x: each(-1, 1, Int.min_value(), Int.max_value()), y: 0 }
  expect Template.parse("#").restore([Cell { x: 0, y: 0 }, stray]) fails InvalidBody {}
}
