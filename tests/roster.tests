// Tries rosters as a user would. The numbered cases are the owner's.

import emblems { Cell, Clash, DifferentTemplates, Emblem, Roster, StartError, Template }

fn bars() -> Template { Template.parse("#????") }

// The distance between two bars is the difference in their lengths.
fn bar(length: Size) -> Emblem {
  bars().restore(List.filled_by(length, x => Cell { x, y: 0 }))
}

fn lengths(list: [Emblem]) -> List<Int> { list.map(emblem => emblem.body_cells().size) }

fn bar_roster(min_distance: Size, reserved: [Size] = [], members: [Size] = []) -> Roster {
  Roster.start(bars(), min_distance, reserved.map(bar), members.map(bar))
}

fn with_member(length: Size, distance: Int, position: Size) -> Clash {
  Clash { nearest: bar(length), distance, is_reserved: false, position }
}

fn with_reserved(length: Size, distance: Int, position: Size) -> Clash {
  Clash { nearest: bar(length), distance, is_reserved: true, position }
}

// Admits an emblem, or returns the clash that it's refused for.
fn try_admit(edit roster: Roster, emblem: Emblem) -> Clash? {
  roster.admit(emblem) catch Clash(clash) { return clash }
  none
}

// The second of these has the same bodies as the bars.
fn strangers() -> List<Emblem> {
  ["#???", "#???a"].map(drawing => Template.parse(drawing).grow(1))
}

test "case 1: an emblem joins at the end, unless it clashes" {
  var roster = bar_roster(2, members: [1, 5])
  expect try_admit(edit roster, bar(2)) == with_member(1, distance: 1, position: 0)
  roster.admit(bar(3))
  expect try_admit(edit roster, bar(4)) == with_member(5, distance: 1, position: 1)
  expect lengths(roster.members) == [1, 5, 3] and roster.reserved.is_empty()
}

test "case 2: reserved emblems may clash with each other, and win a tie with a member" {
  expect lengths(bar_roster(2, reserved: [1, 2, 1]).reserved) == [1, 2, 1]

  var roster = bar_roster(2, reserved: [1], members: [3])
  expect try_admit(edit roster, bar(2)) == with_reserved(1, distance: 1, position: 0)
}

test "a refusal names the nearest clash, and not the first" {
  var roster = bar_roster(3, reserved: [1, 2, 2], members: [5])
  expect try_admit(edit roster, bar(3)) == with_reserved(2, distance: 1, position: 1)
  expect try_admit(edit roster, bar(4)) == with_member(5, distance: 1, position: 0)
}

fn start_error(min_distance: Size, reserved: [Emblem], members: [Emblem]) -> StartError? {
  _ = Roster.start(bars(), min_distance, reserved, members) catch StartError(e) { return e }
  none
}

test "case 4: a start fails at the first member that's refused" {
  expect start_error(2, [], [bar(1), bar(4), bar(5)])
    == :member_clashes(2, with_member(4, distance: 1, position: 1))
  expect start_error(0, [], [bar(2), bar(2)])
    == :member_clashes(1, with_member(2, distance: 0, position: 0))
  expect start_error(2, [], [bar(1), bar(2)] + strangers()) is some(:member_clashes(1, _))
}

test "case 4: an emblem of another template can't start in a roster or be admitted" {
  stranger = each(strangers())
  mixed = [bar(1), stranger, bar(1)]
  expect Roster.start(bars(), 2, reserved: mixed) fails :reserved_of_another_template(1)
  expect Roster.start(bars(), 2, members: mixed) fails :member_of_another_template(1)
  expect Roster.start(bars(), 2, mixed, [stranger]) fails :reserved_of_another_template(1)

  var roster = bar_roster(2)
  expect roster.admit(stranger) fails DifferentTemplates {}
  expect roster == bar_roster(2)
}

fn start_message(reserved: [Emblem], members: [Emblem]) -> Text? {
  start_error(3, reserved, members).map(error => "{error}")
}

test "a refusal says in words what its data does, counting from 1" {
  expect start_message([], [bar(1), bar(5), bar(5)])
    == "member 3 is refused, since the emblem clashes at distance 0 with member 2:\n{bar(5)}"
  expect start_message([bar(1)], [bar(3)])
    == "member 1 is refused, since the emblem clashes at distance 2 with reserved emblem 1:\n{bar(1)}"
  expect start_message(strangers(), []) == "reserved emblem 1 comes from a different template"
  expect start_message([], [bar(1)] + strangers()) == "member 2 comes from a different template"
}

test "a removed member frees its place, and a retired one doesn't" {
  var roster = bar_roster(1, reserved: [5], members: [1, 2, 3, 4])
  expect roster.remove(bar(1)) and lengths(roster.members) == [2, 3, 4]
  roster.admit(bar(1))
  expect roster.retire(bar(2))
  expect try_admit(edit roster, bar(2)) == with_reserved(2, distance: 0, position: 1)
  expect roster == bar_roster(1, reserved: [5, 2], members: [3, 4, 1])
}

test "removing or retiring what isn't a member says so, and changes nothing" {
  var roster = bar_roster(2, reserved: [1], members: [3])
  outsider = bar(each(1, 2, 5))
  expect not roster.remove(outsider)
  expect not roster.retire(outsider)
  expect roster == bar_roster(2, reserved: [1], members: [3])
}

test "case 4: an emblem of another template can't be removed or retired" {
  stranger = each(strangers())
  var roster = bar_roster(1, members: [1, 2, 3, 4, 5])
  expect roster.remove(stranger) fails DifferentTemplates {}
  expect roster.retire(stranger) fails DifferentTemplates {}
  expect roster == bar_roster(1, members: [1, 2, 3, 4, 5])
}
