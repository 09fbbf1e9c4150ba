// Checks that a roster carries on, and stays quick, with thousands of members, that a full one is
// quick to say so, and that a huge body is topped up quickly.

import emblems { Cell, Emblem, Roster, Template, Tries }

import ../tests/fixtures { combs, creatures, reloaded, row, squares }

data Unmet { expectation: Text }

Unmet is Shown {
  fn text(self) -> Text { "expected that {@expectation}" }
}

fn confirm(is_met: Bool, expectation: Str) {
  if not is_met { fail Unmet { expectation } }
  Console.print(expectation)
}

fn check_growing_again(template: Template) {
  var roster = Roster.start(template, 10)
  _ = roster.grow(3000, seed: 1)
  var loaded = reloaded(roster)
  confirm(loaded.grow(5, seed: 1).size == 5, "5 more grow after 3,000")
  confirm(loaded.members == template.grow_set(3005, 10, seed: 1), "they make the set of 3,005")
}

fn check_breeding_again(template: Template) {
  (mother, father) = (template.grow(1), template.grow(2))
  var roster = Roster.start(template, 10)
  litter = roster.breed_litter(mother, father, 3005, seed: 1)
  confirm(litter.size == 3005, "a litter has 3,005 children")

  var loaded = reloaded(Roster.start(template, 10, members: litter[..3000]))
  confirm(loaded.breed_litter(mother, father, 5, seed: 1) == litter[3000..], "it carries on")
}

fn check_speed(template: Template, min_distance: Size) {
  var roster = Roster.start(template, min_distance)
  confirm(roster.grow(10_000, seed: 1).size == 10_000, "10,000 grow at distance {min_distance}")

  var growing = List<Duration>(), admitting = List<Duration>()
  for seed in 100..200 {
    began_growing = Clock.monotonic()
    [newcomer] = roster.grow(1, seed) else fail Unmet { expectation: "one more grows" }
    growing.push(Clock.monotonic() - began_growing)

    _ = roster.remove(newcomer)
    began_admitting = Clock.monotonic()
    roster.admit(newcomer)
    admitting.push(Clock.monotonic() - began_admitting)
  }

  confirm(median(growing) < 10ms, "growing one takes under 10 ms: {median(growing)}")
  confirm(median(admitting) < 10ms, "admitting one takes under 10 ms: {median(admitting)}")
}

// Lists the combs that fill a roster at a distance of up to 2. At 2, those are the ones that have
// an even number of teeth.
fn full_house(width: Size, min_distance: Size) -> List<Emblem> {
  template = combs(width)
  var house = List<Emblem>()
  for teeth in 0..(1 << (2 * width)) {
    if min_distance == 2 and u64(teeth).count_ones() % 2 == 1 { continue }
    var cells = row(1, width)
    for tooth in 0..2 * width {
      if (teeth >> tooth) & 1 == 1 {
        cells.push(Cell { x: tooth % width, y: 2 * (tooth / width) })
      }
    }

    house.push(template.restore(cells))
  }

  house
}

// Confirms that a call finds no room, in under a limit. A busy machine can hold up any one call, so
// it has five chances.
fn confirm_refusal<E>(name: Str, limit_now: fn() -> Duration, call: fn() -> List<Emblem> fails E) {
  for chance in 1..=5 {
    limit = limit_now()
    began = Clock.monotonic()
    if not call().is_empty() { fail Unmet { expectation: "{name} gives none" } }
    took = Clock.monotonic() - began
    if took < limit or chance == 5 {
      return confirm(took < limit, "{name} gives none in under {limit}: {took}")
    }
  }
}

// Times this many tries, which are compared with just one emblem.
fn time_tries(template: Template, count: Tries) -> Duration {
  began = Clock.monotonic()
  set = template.grow_set(2, min_distance: 1000, seed: 1, patience: count)
  if set.size != 1 { panic("no two bodies are that far apart") }
  Clock.monotonic() - began
}

fn check_full_combs(min_distance: Size, limit: Duration) {
  members = full_house(8, min_distance)
  var roster = Roster.start(combs(8), min_distance, members: members)
  confirm_refusal("a roster of {members.size}", () => limit, () => roster.grow(1, seed: 1))
  confirm(roster.members == members, "its members are unchanged")
}

// A full roster of combs makes up to about six tries for each body that there is. Comparing them
// with what it holds shouldn't take many times as long as making them.
fn check_that_refusals_keep_pace(width: Size, min_distance: Size) {
  template = combs(width)
  (bare, full) = (template.grow(1, fill: 0), template.grow(1, fill: 100))
  house = full_house(width, min_distance)
  tries = 1000 + 6 * (1 << (2 * width))
  for reserved in [0, house.size / 2, house.size] {
    var roster = Roster.start(template, min_distance, house[..reserved], house[reserved..])
    name = "at distance {min_distance}, holding {house.size} with {reserved} reserved,"
    confirm_refusal(
      "{name} growing",
      () => time_tries(template, tries) * 8,
      () => { roster.grow(1, seed: reserved) },
    )

    confirm_refusal(
      "{name} breeding",
      () => time_tries(template, tries) * 8,
      () => { roster.breed_litter(bare, full, 1, seed: reserved) },
    )
  }
}

fn check_signing_up() {
  template = creatures()
  var roster = Roster.start(template, 1)
  for seed in 1..=5472 { _ = roster.grow(1, seed) }
  confirm(roster.members.size == 5472, "5,472 seeds each give a newcomer")

  // The rule on patience calls for about 50,000 tries, so a slow machine is given longer.
  confirm_refusal(
    "seed 5,473",
    () => max(250ms, time_tries(template, 70_000)),
    () => { roster.grow(1, seed: 5473) },
  )
}

fn check_growing_again_when_nearly_full() {
  template = combs(6)
  var roster = Roster.start(template, 1)
  confirm(roster.grow(4000, seed: 1).size == 4000, "4,000 of 4,096 bodies grow")

  var loaded = reloaded(roster)
  confirm(loaded.grow(5, seed: 1).size == 5, "5 more grow after those")
  confirm(loaded.members == template.grow_set(4005, 1, seed: 1), "they make the set of 4,005")
}

fn check_topping_up() {
  template = squares(1000)
  began = Clock.monotonic()
  mother = template.grow(1, fill: 0, min_size: 500_000)
  child = mother.breed(template.grow(2, fill: 0), seed: 3, min_size: 1 << 56)
  took = Clock.monotonic() - began
  confirm(mother.body_cells().size == 500_000, "a speck is topped up to 500,000 cells")
  confirm(child.body_cells().size == 1_000_000, "its child fills the template")
  confirm(took < 10s, "that takes under 10 s: {took}")
}

// A busy machine can hold up any one call.
fn median(times: [Duration]) -> Duration { times.sorted()[times.size / 2] }

fn main() {
  template = squares(16, [:left_right])
  check_growing_again(template)
  check_breeding_again(template)
  check_speed(template, 10)
  check_speed(template, 64)  // This one is so crowded that most tries miss.
  check_growing_again_when_nearly_full()
  for width in [3, 5, 7] {
    for min_distance in 0..=2 { check_that_refusals_keep_pace(width, min_distance) }
  }

  check_signing_up()
  check_full_combs(1, limit: 2s)
  check_full_combs(2, limit: 5s)
  check_topping_up()
}
