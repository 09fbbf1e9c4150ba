// The templates and helpers that tests share. This isn't a .tests file, so that a program can use
// them too.

import emblems { Cell, Emblem, Roster, Symmetry, Template }

// This is README.md's first template.
pub fn creatures() -> Template {
  drawing = ".a?????a.\n??#####??\n?#D###D#?\n???###???\n.??aAa??.\n.?#...#?."
  Template.parse(drawing, [:left_right])
}

// These have more optional cells than the creatures, and solid feet that need joining.
pub fn beetles() -> Template { Template.parse(beetle, [:left_right]) }

pub const beetle = """
  ..????..
  .??????.
  ??D??D??
  ???##???
  ?aa??aa?
  .??????.
  #?....?#
  """

// A square of optional cells.
pub fn squares(side: Size, symmetries: [Symmetry] = []) -> Template {
  Template.parse(("?".repeat(side) + "\n").repeat(side), symmetries)
}

// A solid row between two optional ones, which are its teeth. Any choice of teeth is a body.
pub fn combs(width: Size, symmetries: [Symmetry] = []) -> Template {
  Template.parse(["?", "#", "?"].map(mark => mark.repeat(width)).join("\n"), symmetries)
}

// A row of 400 solid cells over 400 optional ones, which are enough to measure a chance by.
pub fn fringes() -> Template { Template.parse("#".repeat(400) + "\n" + "?".repeat(400)) }

// A bar is known by its length, and the distance between two is the difference in their lengths.
pub fn bars() -> Template { Template.parse("#????") }

pub fn bar(length: Size) -> Emblem { bars().restore(row(0, length)) }

pub fn row(y: Int, length: Size) -> List<Cell> { List.filled_by(length, x => Cell { x, y }) }

pub fn size_of(emblem: Emblem) -> Int { emblem.body_cells().size }

// The roster that a user gets back after saving the cells of this one's emblems.
pub fn reloaded(roster: Roster) -> Roster {
  template = roster.template
  reserved = roster.reserved.map(emblem => template.restore(emblem.body_cells()))
  members = roster.members.map(emblem => template.restore(emblem.body_cells()))
  Roster.start(template, roster.min_distance, reserved, members)
}

// What a call's failure says, or none if it succeeds.
pub fn message_of<T, E: Shown>(call: fn() -> T fails E) -> Text? {
  _ = call() catch e { return "{e}" }
  none
}
