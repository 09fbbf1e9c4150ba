// Checks that a roster carries on, and stays quick, with thousands of members, and that a huge body
// is topped up quickly.

import emblems { Emblem, Roster, Template }

data Unmet { expectation: Text }

Unmet is Shown {
  fn text(self) -> Text { "expected that {@expectation}" }
}

fn confirm(is_met: Bool, expectation: Str) {
  if not is_met { fail Unmet { expectation } }
  Console.print(expectation)
}

fn load(template: Template, members: [Emblem]) -> Roster {
  Roster.start(template, 10, members: members.map(member => template.restore(member.body_cells())))
}

// This is the owner's case 8.
fn check_growing_again(template: Template) {
  var roster = Roster.start(template, 10)
  var loaded = load(template, roster.grow(3000, seed: 1))
  confirm(loaded.grow(5, seed: 1).size == 5, "5 more grow after 3,000")
  confirm(loaded.members == template.grow_set(3005, 10, seed: 1), "they make the set of 3,005")
}

fn check_breeding_again(template: Template) {
  (mother, father) = (template.grow(1), template.grow(2))
  var roster = Roster.start(template, 10)
  litter = roster.breed_litter(mother, father, 3005, seed: 1)
  confirm(litter.size == 3005, "a litter has 3,005 children")

  var loaded = load(template, litter[..3000])
  confirm(loaded.breed_litter(mother, father, 5, seed: 1) == litter[3000..], "it carries on")
}

fn check_speed(template: Template, min_distance: Size) {
  var roster = Roster.start(template, min_distance)
  confirm(roster.grow(10_000, seed: 1).size == 10_000, "10,000 grow at distance {min_distance}")

  var growing = List<Duration>(), admitting = List<Duration>()
  for seed in 100..200 {
    began_growing = Clock.monotonic()
    [newcomer] = roster.grow(1, seed) else fail Unmet { expectation: "one more grows" }
    growing.push(Clock.monotonic() - began_growing)

    _ = roster.remove(newcomer)
    began_admitting = Clock.monotonic()
    roster.admit(newcomer)
    admitting.push(Clock.monotonic() - began_admitting)
  }

  confirm(median(growing) < 10ms, "growing one takes under 10 ms: {median(growing)}")
  confirm(median(admitting) < 10ms, "admitting one takes under 10 ms: {median(admitting)}")
}

fn check_topping_up() {
  template = Template.parse(("?".repeat(1000) + "\n").repeat(1000))
  began = Clock.monotonic()
  mother = template.grow(1, fill: 0, min_size: 500_000)
  child = mother.breed(template.grow(2, fill: 0), seed: 3, min_size: 1 << 56)
  took = Clock.monotonic() - began
  confirm(mother.body_cells().size == 500_000, "a speck is topped up to 500,000 cells")
  confirm(child.body_cells().size == 1_000_000, "its child fills the template")
  confirm(took < 10s, "that takes under 10 s: {took}")
}

// A busy machine can hold up any one call.
fn median(times: [Duration]) -> Duration { times.sorted()[times.size / 2] }

fn main() {
  template = Template.parse(("?".repeat(16) + "\n").repeat(16), [:left_right])
  check_growing_again(template)
  check_breeding_again(template)
  check_speed(template, 10)
  check_speed(template, 64)  // This one is so crowded that most tries miss.
  check_topping_up()
}
