import ./helpers { mask_of }

fn grid_of(drawing: Str) -> (Size, Size) { (mask_of(drawing).width, mask_of(drawing).height) }

fn topped_up(
  drawing: Str,
  min_size: Size,
  favored: Str,
  limit: Str,
  seed: Int,
  symmetries: [Symmetry] = [],
) -> Mask {
  // The package's own calls of top_up are proved to meet this.
  require grid_of(drawing) == grid_of(limit)

  var body = mask_of(drawing)
  top_up(edit body, min_size, mask_of(favored), mask_of(limit), symmetries, random.new(seed))
  body
}

test "a body that's large enough is left alone" {
  expect topped_up(".##.", each(0, 1, 2), "####", "####", each(0..5)) == mask_of(".##.")
}

test "a body stops when no cell of the limit is beside it" {
  expect topped_up("#..../.....", 9, "##.##/#.#..", "##.##/#.#..", each(0..5))
    == mask_of("##.../#....")
}

test "favored cells come first" {
  expect topped_up("..#..", 3, "###..", "#####", each(0..20)) == mask_of("###..")
  expect topped_up("..#..", 4, "###..", "#####", each(0..20)) == mask_of("####.")
}

test "favored cells come first again, once another cell has reached them" {
  body = topped_up("#../...", 4, "#.#/..#", "###/.##", each(0..20))
  expect body == mask_of("###/..#")
}

test "a cell's twins come with it, even past the size" {
  (centre, all) = (".../.#./...", "###/###/###")
  expect topped_up(centre, each(2, 5), all, all, each(0..5), [:quarter_turn])
    == mask_of(".#./###/.#.")
  expect topped_up(centre, 6, all, all, each(0..5), [:quarter_turn]) == mask_of(all)
}
