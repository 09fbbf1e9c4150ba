// A roster's calls, by example.

import emblems { Clash, DifferentTemplates, Emblem, Roster, StartError, Template }

import ./fixtures { bar, bars, combs, creatures, reloaded, row, size_of }

fn lengths(list: [Emblem]) -> List<Int> { list.map(size_of) }

fn bar_roster(min_distance: Size, reserved: [Size] = [], members: [Size] = []) -> Roster {
  Roster.start(bars(), min_distance, reserved.map(bar), members.map(bar))
}

fn with_member(length: Size, distance: Int, position: Size) -> Clash {
  Clash { nearest: bar(length), distance, is_reserved: false, position }
}

fn with_reserved(length: Size, distance: Int, position: Size) -> Clash {
  Clash { nearest: bar(length), distance, is_reserved: true, position }
}

// Admits an emblem, or returns the clash that it's refused for.
fn try_admit(edit roster: Roster, emblem: Emblem) -> Clash? {
  roster.admit(emblem) catch Clash(clash) { return clash }
  none
}

// The second of these has the same bodies as the bars.
fn strangers() -> List<Emblem> {
  ["#???", "#???a"].map(drawing => Template.parse(drawing).grow(1))
}

test "an emblem joins at the end, unless it clashes" {
  var roster = bar_roster(2, members: [1, 5])
  expect try_admit(edit roster, bar(2)) == with_member(1, distance: 1, position: 0)
  roster.admit(bar(3))
  expect try_admit(edit roster, bar(4)) == with_member(5, distance: 1, position: 1)
  expect lengths(roster.members) == [1, 5, 3] and roster.reserved.is_empty()
}

test "reserved emblems may clash with each other, and win a tie with a member" {
  expect lengths(bar_roster(2, reserved: [1, 2, 1]).reserved) == [1, 2, 1]

  var roster = bar_roster(2, reserved: [1], members: [3])
  expect try_admit(edit roster, bar(2)) == with_reserved(1, distance: 1, position: 0)
}

test "a refusal names the nearest clash, and not the first" {
  var roster = bar_roster(3, reserved: [1, 2, 2], members: [5])
  expect try_admit(edit roster, bar(3)) == with_reserved(2, distance: 1, position: 1)
  expect try_admit(edit roster, bar(4)) == with_member(5, distance: 1, position: 0)
}

fn start_error(min_distance: Size, reserved: [Emblem], members: [Emblem]) -> StartError? {
  _ = Roster.start(bars(), min_distance, reserved, members) catch StartError(e) { return e }
  none
}

test "a start fails at the first member that's refused" {
  expect start_error(2, [], [bar(1), bar(4), bar(5)])
    == :member_clashes(2, with_member(4, distance: 1, position: 1))
  expect start_error(0, [], [bar(2), bar(2)])
    == :member_clashes(1, with_member(2, distance: 0, position: 0))
  expect start_error(2, [], [bar(1), bar(2)] + strangers()) is some(:member_clashes(1, _))
}

test "an emblem of another template can't start in a roster or be admitted" {
  stranger = each(strangers())
  mixed = [bar(1), stranger, bar(1)]
  expect Roster.start(bars(), 2, reserved: mixed) fails :reserved_of_another_template(1)
  expect Roster.start(bars(), 2, members: mixed) fails :member_of_another_template(1)
  expect Roster.start(bars(), 2, mixed, [stranger]) fails :reserved_of_another_template(1)

  var roster = bar_roster(2)
  expect roster.admit(stranger) fails DifferentTemplates {}
  expect roster == bar_roster(2)
}

fn start_message(reserved: [Emblem], members: [Emblem]) -> Text? {
  start_error(3, reserved, members).map(error => "{error}")
}

test "a refusal says in words what its data does, counting from 1" {
  expect start_message([], [bar(1), bar(5), bar(5)])
    == "member 3 is refused, since the emblem clashes at distance 0 with member 2:\n{bar(5)}"
  expect start_message([bar(1)], [bar(3)])
    == "member 1 is refused, since the emblem clashes at distance 2 with reserved emblem 1:\n{bar(1)}"
  expect start_message(strangers(), []) == "reserved emblem 1 comes from a different template"
  expect start_message([], [bar(1)] + strangers()) == "member 2 comes from a different template"
}

test "a removed member frees its place, and a retired one doesn't" {
  var roster = bar_roster(1, reserved: [5], members: [1, 2, 3, 4])
  expect roster.remove(bar(1)) and lengths(roster.members) == [2, 3, 4]
  roster.admit(bar(1))
  expect roster.retire(bar(2))
  expect try_admit(edit roster, bar(2)) == with_reserved(2, distance: 0, position: 1)
  expect roster == bar_roster(1, reserved: [5, 2], members: [3, 4, 1])
}

test "removing or retiring what isn't a member says so, and changes nothing" {
  var roster = bar_roster(2, reserved: [1], members: [3])
  outsider = bar(each(1, 2, 5))
  expect not roster.remove(outsider)
  expect not roster.retire(outsider)
  expect roster == bar_roster(2, reserved: [1], members: [3])
}

test "an emblem of another template can't be removed or retired" {
  stranger = each(strangers())
  var roster = bar_roster(1, members: [1, 2, 3, 4, 5])
  expect roster.remove(stranger) fails DifferentTemplates {}
  expect roster.retire(stranger) fails DifferentTemplates {}
  expect roster == bar_roster(1, members: [1, 2, 3, 4, 5])
}

test "growing keeps clear of the reserved emblems" {
  var roster = bar_roster(2, reserved: [1, 2])
  newcomers = roster.grow(3, seed: 1)
  expect lengths(newcomers) is [4 | 5] and roster.members == newcomers
}

test "growing fills a removed member's place, but not a retired one's" {
  var roster = bar_roster(2, members: [1, 3, 5])
  expect roster.grow(1, seed: 1).is_empty()
  expect roster.remove(bar(3))
  expect roster.grow(1, seed: 1) == [bar(3)]
  expect lengths(roster.members) == [1, 5, 3]
  expect roster.retire(bar(3))
  expect roster.grow(1, seed: 1).is_empty()
  expect try_admit(edit roster, bar(3)) == with_reserved(3, distance: 0, position: 0)
  expect not roster.remove(bar(3))
  expect roster == bar_roster(2, reserved: [3], members: [1, 5])
}

test "a second seed's emblems keep clear of the first's" {
  var roster = Roster.start(creatures(), 10)
  first = roster.grow(8, seed: 1)
  expect first.size == 8 and first == creatures().grow_set(8, 10, seed: 1)
  second = roster.grow(20, seed: 2)
  expect second.size > 0 and roster.members == first + second
  for j, member in roster.members {
    expect roster.members[..j].all(earlier => earlier.distance(member) >= 10)
  }
}

test "a roster that holds nothing grows exactly the set for the same numbers" {
  (min_distance, fill, patience) = (each(0, 1, 3), each(10, 80), each(1, 2, 5))
  (template, min_size) = (each(bars(), combs(5)), each(0, 3, 8))
  for seed in 0..10 {
    var roster = Roster.start(template, min_distance)
    expect roster.grow(12, seed, fill, patience, min_size)
      == template.grow_set(12, min_distance, seed, fill, patience, min_size)
  }
}

test "by default a roster waits for 1000 misses" {
  // These seeds find a second member after exactly 999 and 1000 misses.
  (seed, size) = each((729, 2), (2269, 1))
  var roster = Roster.start(Template.parse("?#?"), 2)
  expect roster.grow(2, seed, fill: 3).size == size
}

test "growing again carries on, even with little patience and a reload in between" {
  (min_distance, fill, patience, first) = (each(1, 2, 3), each(15, 50), each(1, 2, 4), each(1, 5))
  min_size = each(0, 9)
  for seed in 0..10 {
    var at_once =
      Roster.start(combs(5), min_distance, reserved: combs(5).grow_set(2, 1, seed + 20, fill))
    _ = at_once.grow(3, seed + 10, fill)

    var in_parts = copy at_once
    earlier = in_parts.grow(first, seed, fill, patience, min_size)
    in_parts = reloaded(in_parts)
    later = in_parts.grow(8 - first, seed, fill, patience, min_size)
    expect earlier + later == at_once.grow(8, seed, fill, patience, min_size)
    expect in_parts == at_once
  }
}

test "retiring members doesn't stall their seed" {
  var roster = Roster.start(creatures(), 1)
  for member in roster.grow(5, seed: 1, patience: 1) { expect roster.retire(member) }
  expect roster.grow(3, seed: 1, patience: 1) == creatures().grow_set(8, 1, seed: 1)[5..]
}

test "growing passes over what's reserved twice or retired, and a refusal names the first" {
  var roster = bar_roster(0, reserved: [1, 1], members: [2])
  expect roster.retire(bar(2))
  expect lengths(roster.grow(9, seed: 1)).sorted() == [3, 4, 5]
  expect try_admit(edit roster, bar(1)) == with_reserved(1, distance: 0, position: 0)
  expect try_admit(edit roster, bar(2)) == with_reserved(2, distance: 0, position: 2)
}

test "growing ends, even with the largest numbers" {
  var roster = bar_roster(1 << 56)
  expect roster.grow(0, seed: 1).is_empty()
  expect roster.grow(1 << 56, seed: 1).size == 1
}

test "a litter comes back short, and its mutation isn't raised" {
  var roster = bar_roster(1, members: [2, 5])
  litter = roster.breed_litter(bar(2), bar(5), 5, seed: 1, mutation: 0)
  expect lengths(litter).sorted() == [3, 4] and roster.members == [bar(2), bar(5)] + litter
  expect roster.breed_litter(bar(3), bar(3), 5, seed: 1, mutation: 0).is_empty()

  var empty = bar_roster(1)
  expect empty.breed_litter(bar(3), bar(3), 5, seed: 1, mutation: 0) == [bar(3)]
}

test "a litter starts with its seed's child, and is the same however it's asked for" {
  (top, bottom) = (combs(5).restore(row(0, 5) + row(1, 5)), combs(5).restore(row(1, 5) + row(2, 5)))
  var roster = Roster.start(combs(5), 3), swapped = copy roster, in_parts = copy roster
  litter = roster.breed_litter(top, bottom, 4, seed: 7)
  expect litter.size == 4 and litter[0] == top.breed(bottom, seed: 7)
  for child in litter { expect row(1, 5).all(cell => child.body_cells().has(cell)) }
  expect swapped.breed_litter(bottom, top, 4, seed: 7) == litter
  expect in_parts.breed_litter(top, bottom, 1, seed: 7) == litter[..1]
  expect in_parts.breed_litter(top, bottom, 3, seed: 7) == litter[1..]
}

test "a parent of another template is refused, even for a litter of 0" {
  stranger = each(strangers())
  (mother, father) = each((stranger, bar(3)), (bar(3), stranger), (stranger, stranger))
  var roster = bar_roster(1, members: [5])
  expect roster.breed_litter(mother, father, each(0, 3), seed: 1) fails DifferentTemplates {}
  expect roster == bar_roster(1, members: [5])
}

test "any litter starts with its seed's child, whichever parent is first" (
  a: Int,
  b: Int,
  seed: i128,
  mutation: emblems.Percent,
) {
  (mother, father) = (creatures().grow(a), creatures().grow(b))
  var roster = Roster.start(creatures(), 3), swapped = copy roster
  litter = roster.breed_litter(mother, father, 4, seed, mutation, patience: 3)
  expect litter[0] == mother.breed(father, seed, mutation)
  expect swapped.breed_litter(father, mother, 4, seed, mutation, patience: 3) == litter
}

test "by default a litter has a mutation of 5, and waits for 1000 misses" {
  bare = combs(5).restore(row(1, 5))
  var roster = Roster.start(combs(5), 1), spelled_out = copy roster
  expect roster.breed_litter(bare, bare, 2000, seed: 1)
    == spelled_out.breed_litter(bare, bare, 2000, seed: 1, mutation: 5, patience: 1000)
}

test "breeding again carries on, even with little patience and a reload in between" {
  (min_distance, mutation, patience, first) = (each(1, 2), each(0, 20), each(1, 2, 4), each(1, 5))

  // With no solid cell, the parents may share nothing.
  template = each(combs(5), Template.parse("????\n????\n????"))
  min_size = each(0, 9)
  for seed in 0..10 {
    var at_once = Roster.start(template, min_distance)
    parents = at_once.grow(2, seed, fill: 35)
    (mother, father) = (parents[0], parents[1])

    var in_parts = copy at_once
    earlier = in_parts.breed_litter(mother, father, first, seed, mutation, patience, min_size)
    in_parts = reloaded(in_parts)
    later = in_parts.breed_litter(father, mother, 8 - first, seed, mutation, patience, min_size)
    expect earlier + later
      == at_once.breed_litter(mother, father, 8, seed, mutation, patience, min_size)
    expect in_parts == at_once
  }
}
