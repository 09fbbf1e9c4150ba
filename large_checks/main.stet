// Checks that the package stays right and quick at sizes that are too large for a test, and stops
// at the first check that fails. test/large_checks.sh runs it.

import emblems { Cell, Emblem, Roster, Template }

import ../tests/fixtures { combs, creatures, reloaded, row, squares }

fn main() {
  roomy = squares(16, [:left_right])
  check_growing_again(roomy, min_distance: 10, count: 3000)
  check_growing_again(combs(6), min_distance: 1, count: 4000)  // There are only 4,096 of these.
  check_breeding_again(roomy)

  check_joining_speed(roomy, min_distance: 10)
  check_joining_speed(roomy, min_distance: 64)  // This one is so crowded that most tries miss.

  for width in [3, 5, 7] {
    for min_distance in 0..=2 { check_that_refusals_keep_pace(width, min_distance) }
  }

  check_refusal_after_signing_up()
  check_refusal_of_full_roster(min_distance: 1, limit: 2s)
  check_refusal_of_full_roster(min_distance: 2, limit: 5s)

  check_topping_up_speed()
}

fn check_growing_again(template: Template, min_distance: Size, count: Size) {
  var roster = Roster.start(template, min_distance)
  confirm(roster.grow(count, seed: 1).size == count, "{count} grow at distance {min_distance}")

  var loaded = reloaded(roster)
  confirm(loaded.grow(5, seed: 1).size == 5, "5 more grow after a save and a load")
  set = template.grow_set(count + 5, min_distance, seed: 1)
  confirm(loaded.members == set, "they make the set of {count + 5}")
}

fn check_breeding_again(template: Template) {
  (mother, father) = (template.grow(1), template.grow(2))
  var roster = Roster.start(template, 10)
  litter = roster.breed_litter(mother, father, 3005, seed: 1)
  confirm(litter.size == 3005, "a litter has 3,005 children")

  var loaded = reloaded(Roster.start(template, 10, members: litter[..3000]))
  confirm(loaded.breed_litter(mother, father, 5, seed: 1) == litter[3000..], "it carries on")
}

fn check_joining_speed(template: Template, min_distance: Size) {
  var roster = Roster.start(template, min_distance)
  confirm(roster.grow(10_000, seed: 1).size == 10_000, "10,000 grow at distance {min_distance}")

  var growing = List<Duration>(), admitting = List<Duration>()
  for seed in 100..200 {
    began_growing = Clock.monotonic()
    [newcomer] = roster.grow(1, seed) else fail Unmet { expectation: "one more grows" }
    growing.push(Clock.monotonic() - began_growing)

    _ = roster.remove(newcomer)
    began_admitting = Clock.monotonic()
    roster.admit(newcomer)
    admitting.push(Clock.monotonic() - began_admitting)
  }

  confirm(median(growing) < 10ms, "growing one takes under 10 ms: {median(growing)}")
  confirm(median(admitting) < 10ms, "admitting one takes under 10 ms: {median(admitting)}")
}

// A full roster of combs makes up to about six tries for each body that there is. Comparing them
// with what it holds shouldn't take many times as long as making them.
fn check_that_refusals_keep_pace(width: Size, min_distance: Size) {
  template = combs(width)
  (bare, full) = (template.grow(1, fill: 0), template.grow(1, fill: 100))
  held = combs_that_fill_roster(width, min_distance)
  tries = 1000 + 6 * (1 << (2 * width))
  for reserved in [0, held.size / 2, held.size] {
    var roster = Roster.start(template, min_distance, held[..reserved], held[reserved..])
    name = "at distance {min_distance}, holding {held.size} with {reserved} reserved,"
    confirm_refusal(
      "{name} growing",
      () => time_to_grow(template, tries) * 8,
      () => { roster.grow(1, seed: reserved) },
    )

    confirm_refusal(
      "{name} breeding",
      () => time_to_grow(template, tries) * 8,
      () => { roster.breed_litter(bare, full, 1, seed: reserved) },
    )
  }
}

// Each user asks for an emblem with their own seed, until one is turned away.
fn check_refusal_after_signing_up() {
  template = creatures()
  var roster = Roster.start(template, 1)
  for seed in 1..=5472 { _ = roster.grow(1, seed) }
  confirm(roster.members.size == 5472, "5,472 seeds each give a newcomer")

  // The rule on patience calls for about 50,000 tries, so a slow machine is given longer.
  confirm_refusal(
    "seed 5,473",
    () => max(250ms, time_to_grow(template, 70_000)),
    () => { roster.grow(1, seed: 5473) },
  )
}

fn check_refusal_of_full_roster(min_distance: Size, limit: Duration) {
  members = combs_that_fill_roster(8, min_distance)
  var roster = Roster.start(combs(8), min_distance, members: members)
  confirm_refusal("a roster of {members.size}", () => limit, () => roster.grow(1, seed: 1))
  confirm(roster.members == members, "its members are unchanged")
}

fn check_topping_up_speed() {
  template = squares(1000)
  began = Clock.monotonic()
  mother = template.grow(1, fill: 0, min_size: 500_000)
  child = mother.breed(template.grow(2, fill: 0), seed: 3, min_size: 1 << 56)
  took = Clock.monotonic() - began
  confirm(mother.body_cells().size == 500_000, "a speck is topped up to 500,000 cells")
  confirm(child.body_cells().size == 1_000_000, "its child fills the template")
  confirm(took < 10s, "that takes under 10 s: {took}")
}

// Lists combs that leave a roster no room. At a distance of 0 or 1, that's every comb of this
// width. At 2, it's those that have an even number of teeth.
fn combs_that_fill_roster(width: Size, min_distance: Size) -> List<Emblem> {
  template = combs(width)
  var found = List<Emblem>()
  for teeth in 0..(1 << (2 * width)) {
    if min_distance == 2 and u64(teeth).count_ones() % 2 == 1 { continue }
    var cells = row(1, width)
    for tooth in 0..2 * width {
      if (teeth >> tooth) & 1 == 1 {
        cells.push(Cell { x: tooth % width, y: 2 * (tooth / width) })
      }
    }

    found.push(template.restore(cells))
  }

  found
}

// Times growing this many emblems and comparing them with nothing, which is the least that as many
// tries can cost on this machine.
fn time_to_grow(template: Template, count: Size) -> Duration {
  began = Clock.monotonic()
  for seed in 0..count { _ = template.grow(seed) }
  Clock.monotonic() - began
}

// A busy machine can hold up any one call.
fn median(times: [Duration]) -> Duration { times.sorted()[times.size / 2] }

// Confirms that a call finds no room, in under a limit. A busy machine can hold up any one call, so
// it has five chances.
fn confirm_refusal<E>(name: Str, limit_now: fn() -> Duration, call: fn() -> List<Emblem> fails E) {
  for chance in 1..=5 {
    limit = limit_now()
    began = Clock.monotonic()
    if not call().is_empty() { fail Unmet { expectation: "{name} gives none" } }
    took = Clock.monotonic() - began
    if took < limit or chance == 5 {
      return confirm(took < limit, "{name} gives none in under {limit}: {took}")
    }
  }
}

data Unmet { expectation: Text }

Unmet is Shown {
  fn text(self) -> Text { "expected that {@expectation}" }
}

fn confirm(is_met: Bool, expectation: Str) {
  if not is_met { fail Unmet { expectation } }
  Console.print(expectation)
}
