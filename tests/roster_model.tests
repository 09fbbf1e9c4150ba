// Runs a roster beside two slow models: one of its calls, and one of its patience.

import emblems { Clash, Emblem, Roster, Tries, breeding_rng, growing_rng, next_bred, next_grown }

import ./fixtures { combs }
import ./models { model_distance }

data Model { min_distance: Int, reserved: List<Emblem>, members: List<Emblem> = [] }

fn Model.admit(edit self, emblem: Emblem) -> Clash? {
  var clashes = List<Clash>()
  for (is_reserved, list) in [(false, @members), (true, @reserved)] {
    for position, nearest in list {
      distance = model_distance(nearest, emblem)
      if nearest == emblem or distance < @min_distance {
        clashes.push(Clash { nearest, distance, is_reserved, position })
      }
    }
  }

  if clashes.is_empty() { @members.push(emblem) }
  clashes.min_by(clash => (clash.distance, not clash.is_reserved, clash.position))
}

fn Model.remove(edit self, emblem: Emblem) -> Bool {
  was_member = @members.has(emblem)
  @members.retain(member => member != emblem)
  was_member
}

// With so few seeds, steps often name the same emblem, or ask the same seed again.
type Few = Int where 0 <= it < 6
type Step = admit(Few) | remove(Few) | retire(Few) | grow(Few) | breed(Few, Few) | reload
type Steps = List<Step> where it.size <= 40
type Seeds = List<Few> where it.size <= 4

test "a roster agrees with a plain model" (min_distance: Few, reserved: Seeds, steps: Steps) {
  template = combs(4)
  var model = Model { min_distance, reserved: reserved.map(seed => template.grow(seed)) }
  var roster = Roster.start(template, min_distance, model.reserved)
  for step in steps {
    match step {
      :admit(seed) => {
        refusal: Clash? = {
          roster.admit(template.grow(seed))
          none
        } catch Clash(clash) {
          clash
        }

        expect refusal == model.admit(template.grow(seed))
      }
      :remove(seed) =>
        expect roster.remove(template.grow(seed)) == model.remove(template.grow(seed))
      :retire(seed) => {
        was_member = model.remove(template.grow(seed))
        if was_member { model.reserved.push(template.grow(seed)) }
        expect roster.retire(template.grow(seed)) == was_member
      }
      :grow(seed) => {
        // A set at distance 0 lists its seed's tries, without the repeats.
        tries = template.grow_set(30, 0, seed)
        newcomers = roster.grow(2, seed, patience: 100)
        model.follow(tries, newcomers)
      }
      :breed(a, b) => {
        (mother, father) = (template.grow(a), template.grow(b))
        var lenient = Roster.start(template, 0)
        tries = lenient.breed_litter(mother, father, 10, seed: 1, patience: 10)
        model.follow(tries, roster.breed_litter(mother, father, 2, seed: 1, patience: 100))
      }
      :reload => roster = Roster.start(template, min_distance, roster.reserved, roster.members)
    }

    expect roster.members == model.members and roster.reserved == model.reserved
  }
}

// Checks the newcomers of a call that asked for two, given the tries that it began with.
fn Model.follow(edit self, first_tries: [Emblem], newcomers: [Emblem]) {
  var kept = List<Emblem>()
  for candidate in first_tries {
    if kept.size < 2 and @admit(candidate) is none { kept.push(candidate) }
  }

  expect newcomers.size <= 2 and newcomers.first_items(kept.size) == kept
  for later in newcomers[kept.size..] { expect @admit(later) is none }
}

// Follows the rule on patience in README.md, one try at a time.
fn model_newcomers(
  roster: Roster,
  count: Size,
  patience: Tries,
  next_try: fn() -> Emblem,
) -> List<Emblem> {
  held = roster.reserved + roster.members
  var unmet = copy held, newcomers = List<Emblem>(), misses = 0
  while newcomers.size < count and misses < patience {
    tried = next_try()
    is_clear = (held + newcomers).all(other => {
      other != tried and model_distance(other, tried) >= roster.min_distance
    })

    misses = if is_clear or unmet.has(tried) { 0 } else { misses + 1 }
    unmet.retain(other => other != tried)
    if is_clear { newcomers.push(tried) }
  }

  newcomers
}

test "a roster's patience starts again just when a try joins, or first meets one that's held" {
  (min_distance, patience) = (each(0, 1, 2), each(1, 2, 3, 6))
  template = combs(2)
  (mother, father) = (template.grow(1, 0), template.grow(1, 100))

  // Each reserved emblem is listed twice, and members leave, so that positions shift.
  var roster = Roster.start(template, min_distance, [mother, mother, father, father])
  for seed in 0..40 {
    var growing = growing_rng(seed)
    grown = model_newcomers(roster, 3, patience, () => next_grown(template, 50, 0, edit growing))
    expect roster.grow(3, seed, patience: patience) == grown
    if roster.members.first() is some(eldest) {
      expect if seed % 16 == 5 { roster.retire(eldest) } else { roster.remove(eldest) }
    }

    var breeding = breeding_rng(seed)
    bred = model_newcomers(roster, 3, patience, () => next_bred(mother, father, 5, edit breeding))

    expect roster.breed_litter(mother, father, 3, seed, patience: patience) == bred
    if roster.members.last() is some(youngest) { expect roster.remove(youngest) }
  }
}
