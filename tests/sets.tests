// Growing a set whose members are easy to tell apart.

import emblems { DifferentTemplates, Emblem, Percent, Template, Tries, next_grown }
import random

import ./fixtures { beetles, combs, fringes }
import ./models { model_distance, sample_drawings }

test "the members of a set are distinct, and as far apart as requested" {
  min_distance = each(0, 1, 5, 12)
  for seed, drawing in sample_drawings(60) {
    members = drawing.parse().grow_set(6, min_distance, seed, patience: 20)
    expect 1 <= members.size <= 6
    for j, member in members {
      expect drawing.allows(member.body_cells())
      for earlier in members[..j] {
        expect earlier != member and model_distance(earlier, member) >= min_distance
        expect member.distance(earlier) == model_distance(earlier, member)
      }
    }
  }
}

// Grows more tries than the set could need, and then picks its members out of them by position.
fn model_set(
  template: Template,
  count: Size,
  least: Size,
  seed: Int,
  fill: Percent,
  patience: Tries,
  min_size: Size,
) -> List<Emblem> {
  var rng = random.new(seed), members = List<Emblem>(), last_kept = 0
  tries = List.filled_by(count * patience, _ => next_grown(template, fill, min_size, edit rng))

  for at, candidate in tries {
    is_far =
      members.all(member => member != candidate and model_distance(member, candidate) >= least)
    if is_far and at <= last_kept + patience {
      members.push(candidate)
      last_kept = at
    }
  }

  members.first_items(count)
}

test "a set keeps each try that's far enough, and gives up only after patience misses in a row" {
  (min_distance, fill, patience, min_size) =
    (each(0, 3, 4), each(30, 80), each(1, 2, 5), each(0, 8))
  template = combs(4)
  for seed in 0..10 {
    expect template.grow_set(8, min_distance, seed, fill, patience, min_size)
      == model_set(template, 8, min_distance, seed, fill, patience, min_size)
  }
}

test "a set starts with the emblem of its seed and fill" (seed: i128, fill: Percent) {
  expect beetles().grow_set(3, 1, seed, fill, patience: 5)[0] == beetles().grow(seed, fill)
}

test "every member of a set has about the fill that was asked for" {
  fill = each(10, 50, 85)
  members = fringes().grow_set(5, min_distance: 1, seed: 1, fill: fill)
  expect members.size == 5
  for member in members {
    teeth = member.body_cells().size - 400
    expect (100 * teeth / 400 - fill).abs() <= 7
  }
}

test "by default a set is half filled, and waits for 1000 misses" {
  template = combs(5)
  expect template.grow_set(2000, 1, seed: 1)
    == template.grow_set(2000, 1, 1, fill: 50, patience: 1000)

  // These seeds find a second member after exactly 999 and 1000 misses.
  rare = Template.parse("?#?")
  expect rare.grow_set(2, min_distance: 2, seed: 729, fill: 3).size == 2
  expect rare.grow_set(2, min_distance: 2, seed: 2269, fill: 3).size == 1
  expect rare.grow_set(2, min_distance: 2, seed: 2269, fill: 3, patience: 1001).size == 2
}

test "a set is full when there's plenty of room" {
  expect beetles().grow_set(100, min_distance: 8, seed: 1).size == 100
}

test "a set comes back short when the template runs out" {
  template = Template.parse("?#?")
  expect [0, 1, 2, 3].map(distance => template.grow_set(9, distance, seed: 1).size) == [4, 4, 2, 1]
  expect template.grow_set(0, min_distance: 1, seed: 1).is_empty()
  expect template.grow_set(1 << 56, min_distance: 1 << 56, seed: 1).size == 1
}

test "asking for more, or trying longer, keeps the members that a set had" {
  many = beetles().grow_set(40, min_distance: 12, seed: 7)
  hasty = beetles().grow_set(40, min_distance: 12, seed: 7, patience: 1)
  expect beetles().grow_set(5, min_distance: 12, seed: 7) == many[..5]
  expect hasty.size < many.size and hasty == many[..hasty.size]
}

test "emblems of different templates have no distance" {
  expect beetles().grow(1).distance(Template.parse("#").grow(1)) fails DifferentTemplates {}
}
