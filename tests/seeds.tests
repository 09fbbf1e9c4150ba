// Users store seeds, so a change to anything that's pinned here would change their emblems too. If
// one of these tests fails, mend the code and leave the pin.

import codec
import emblems { Cell, Emblem, Percent, Roster, Symmetry, Template }
import sha256

import ./fixtures { bar, bars, combs, creatures, row }

const dotted = "?????\n?#???\n??#??\n?????\n?????"
const blank = "?????\n?????\n?????\n?????\n?????"

// Writes a body as rows such as "#./##".
fn shape(emblem: Emblem) -> Text {
  rows = emblem.roles()
  rows[1..rows.size - 1]
    .map(row => row[1..row.size - 1].map(role => if role.is_body { "#" } else { "." }).join(""))
    .join("/")
}

fn grown(drawing: Str, symmetries: [Symmetry]) -> Text {
  shape(Template.parse(drawing, symmetries).grow(5))
}

test grown {
  dotted, []                         => "...../.##.#/..###/...../....."
  dotted, [:left_right]              => "...../.###./..#../.###./.###."
  dotted, [:top_bottom]              => "...../.##.#/#####/.##.#/....."
  dotted, [:half_turn]               => "...../.##.#/#####/#.##./....."
  dotted, [:quarter_turn]            => "...../.###./.###./.###./....."
  dotted, [:diagonal]                => "...../.##../.####/..#.#/..###"
  dotted, [:antidiagonal]            => "...../.#.../###../.###./..#.."
  dotted, [:left_right, :top_bottom] => "...../.###./..#../.###./....."
  blank, []                          => "...../...../...../...../###.."
  blank, [:left_right]               => "...../...../..#../..#../....."
  blank, [:top_bottom]               => "...../...##/.###./...##/....."
  blank, [:half_turn]                => "...../...##/.###./##.../....."
  blank, [:quarter_turn]             => "#####/#...#/#...#/#...#/#####"
  blank, [:diagonal]                 => "...../....#/..###/..##./.##.."
  blank, [:antidiagonal]             => "...../...../#..../##.../.##.."
  blank, [:left_right, :top_bottom]  => "#####/..#../..#../..#../#####"
}

test "other fills and seeds still give the same emblems" {
  template = Template.parse(blank)
  expect shape(template.grow(5, fill: 0)) == "...../...../...../...../.#..."
  expect shape(template.grow(5, fill: 80)) == "###.#/##.##/.####/.#.##/###.#"
  expect shape(template.grow(0)) == "...../.#.../###../#.#../###.."
  expect shape(template.grow(-1)) == "...../.#.../#####/.#.##/...#."
  expect shape(template.grow(Int.max_value())) == "#####/..#.#/..#.#/....#/....."
  expect shape(template.grow(Int.min_value())) == ".##../.###./.##../.####/.#.#."
}

test "a seed still gives the same set" {
  template = Template.parse(blank)
  expect template.grow_set(5, min_distance: 12, seed: 5, fill: 70).map(shape) == [
    "###../.#.../.##../.#.../###..",
    ".###./##.##/#####/####./#.#..",
    "....#/#.###/#####/#..##/#####",
    "..##./..##./..###/..#../..###",
    "..###/####./#.#../#..../##...",
  ]

  short = template.grow_set(1000, min_distance: 13, seed: 5)
  expect short.size == 6 and shape(short[5]) == "##.##/.#.##/.####/##.#./##..."
}

test "a seed still gives the same child, whether or not its parents share a cell" {
  template = Template.parse(blank)
  expect shape(template.grow(1).breed(template.grow(2), 3)) == "...../...../...../.#.../###.."

  left = template.restore(List.filled_by(5, y => Cell { x: 0, y }))
  right = template.restore(List.filled_by(5, y => Cell { x: 4, y }))
  expect shape(left.breed(right, 3)) == "...../#..../#..../...../....."
}

test "only a seed's low 64 bits count" (seed: Int, high: i32) {
  template = Template.parse(blank)
  wide = i128(seed) + i128(high) * (i128(u64.max_value()) + 1)
  (mother, father) = (template.grow(1, fill: 70), template.grow(2, fill: 70))
  expect template.grow(wide) == template.grow(seed)
  expect template.grow_set(3, 1, wide) == template.grow_set(3, 1, seed)
  expect mother.breed(father, wide) == mother.breed(father, seed)
}

// Hashes some hundreds of a drawing's pictures, which reach the ties that a few examples miss, such
// as which cell a body is built around and which way a bridge goes. It tries no symmetry, these
// pairs and each single one, with a seed for each.
fn fingerprint<E>(
  drawing: Str,
  pairs: [List<Symmetry>],
  pictures: fn(Template, Int) -> Text fails E,
) -> Text {
  var hash = sha256.Sha256.new(), lists: List<List<Symmetry>> = [[]]
  lists.extend(pairs)
  for kind in Symmetry.all { lists.push([kind]) }
  for seed, symmetries in lists {
    hash.add(pictures(Template.parse(drawing, symmetries), seed))
  }

  codec.hex(hash.digest()[..8])
}

// Prints each member, and then its child with the stranger at each mutation.
fn families(members: [Emblem], stranger: Emblem, mutations: [Percent], min_size: Size) -> Text {
  var text = ""
  for i, member in members {
    text.add("{member}")
    for mutation in mutations { text.add("{member.breed(stranger, i, mutation, min_size)}") }
  }

  text
}

test "seeds still give the same hundreds of sets and children" {
  (drawing, pin) = each(
    (blank, "c0cb64ba58b36670"),
    (dotted, "31bd904dcbe5fc9e"),
    ("???????\n?a???a?\n??...??\n?d...d?\n??...??\n?a???a?\n???????", "a20f971c1a3d7c1e"),
    ("#??????\n???????\n??.????\n???D???\n???????\n?aa??A?\n???????", "124bcbe63b30950f"),
  )

  pairs: List<List<Symmetry>> = [[:left_right, :top_bottom], [:left_right, :diagonal]]
  expect pin == fingerprint(drawing, pairs, (template, seed) => {
    var text = ""
    for fill in 0..=60 by 20 {
      members = template.grow_set(5, min_distance: 4, seed: seed, fill: fill, patience: 10)
      text.add(families(members, template.grow(-seed - 1, fill), [5, 40], min_size: 0))
    }

    text
  })
}

test "seeds still give the same topped-up sets and children" {
  (drawing, pin) = each((blank, "524d40d2950f5d25"), (dotted, "94cc4121ce091a50"))
  expect pin == fingerprint(drawing, [[:left_right, :diagonal]], (template, seed) => {
    members = template.grow_set(5, 4, seed, fill: 20, patience: 10, min_size: 10)
    families(members, template.grow(-seed - 1), [0, 5], min_size: 16)
  })
}

test "a seed still gives the same litter" {
  template = combs(5)
  top = template.restore(row(0, 5) + row(1, 5))
  bottom = template.restore(row(1, 5) + row(2, 5))
  var roster = Roster.start(template, min_distance: 3)
  expect roster.breed_litter(top, bottom, 4, seed: 7).map(shape)
    == ["...#./#####/...#.", "#.#../#####/.#..#", "###.#/#####/#..#.", ".##../#####/.####"]
}

test "a symmetry still passes a smallest size for the same share of seeds" {
  template = Template.parse("???\n?#?\n???", [:left_right])
  sizes = List.filled_by(100, i => template.grow(i + 1, fill: 0, min_size: 2).body_cells().size)
  expect sizes.count(size => size == 3) == 52 and sizes.count(size => size == 2) == 48
}

test "the seeds in the README still give the same emblems" {
  template = creatures()
  child = template.grow(1).breed(template.grow(2), 3)
  expect "{child}".lines() == [
    "     .     ",
    "  ...+...  ",
    " .+++#+++. ",
    ".#=@###@=#.",
    " ..#=#=#.. ",
    " .##.0.##. ",
    "  .=...=.  ",
    "   .   .   ",
  ]

  team = template.grow_set(count: 8, min_distance: 10, seed: 1)
  expect team.size == 8 and team[0] == template.grow(1)
}

test "a seed still gives the same newcomers, past those that are reserved twice or retired" {
  var roster = Roster.start(bars(), 0, reserved: [bar(1), bar(1)], members: [bar(2)])
  expect roster.retire(bar(2))
  expect roster.grow(9, seed: 1) == [bar(5), bar(3), bar(4)]
}

test "5,472 seeds still give the same newcomers, as they fill a roster" {
  set_time_limit(120s)
  var roster = Roster.start(creatures(), 1), checksum = 0
  for seed in 1..=5472 {
    newcomers = roster.grow(1, seed)
    expect newcomers.size == 1
    for byte in "{newcomers[0]}".bytes { checksum = (31 * checksum + byte) % 1_000_000_007 }
  }

  expect checksum == 878_173_985
}
