import ./helpers { mask_of }

fn joined(required: Str, wanted: Str, symmetries: [Symmetry] = []) -> Mask {
  // The package's own calls of join are proved to meet this.
  require not mask_of(required).is_empty() and mask_of(wanted).has_all(mask_of(required))

  cells = mask_of(wanted)
  join(mask_of(required), cells, Mask.of(cells.width, cells.height, _ => true), symmetries)
}

test "a speck is dropped, and a limb is kept" {
  expect joined("#.../....", "##.#/.#..") == mask_of("##../.#..")
}

test "a bridge goes the long way if that adds fewer cells" {
  expect joined("#...#/...../.....", "#...#/#...#/##.##") == mask_of("#...#/#...#/#####")
}

test "a mirror doesn't double a bridge" {
  required = "..#../...../#...#"
  expect joined(required, required, [:left_right]).cells().size <= 9
}
