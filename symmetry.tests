import ./helpers { mask_of, model_image }

fn twins_of_one_cell(symmetries: [Symmetry]) -> Mask {
  with_twins(mask_of(".#../..../..../...."), symmetries)
}

test "each symmetry gives a cell its own twins" {
  expect twins_of_one_cell([]) == mask_of(".#../..../..../....")
  expect twins_of_one_cell([:left_right]) == mask_of(".##./..../..../....")
  expect twins_of_one_cell([:top_bottom]) == mask_of(".#../..../..../.#..")
  expect twins_of_one_cell([:half_turn]) == mask_of(".#../..../..../..#.")
  expect twins_of_one_cell([:quarter_turn]) == mask_of(".#../...#/#.../..#.")
  expect twins_of_one_cell([:diagonal]) == mask_of(".#../#.../..../....")
  expect twins_of_one_cell([:antidiagonal]) == mask_of(".#../..../...#/....")
}

test "symmetries combine" {
  expect twins_of_one_cell([:left_right, :top_bottom]) == mask_of(".##./..../..../.##.")
  expect twins_of_one_cell([:left_right, :diagonal]) == mask_of(".##./#..#/#..#/.##.")
  expect twins_of_one_cell(Symmetry.all) == mask_of(".##./#..#/#..#/.##.")
}

fn model_has_symmetry(mask: Mask, kind: Symmetry) -> Bool {
  model_image(mask.cells(), mask.width, mask.height, kind) == mask.cells()
}

test "symmetry agrees with flipping the rows" (rows: [[Bool; 3]; 3], symmetries: List<Symmetry>) {
  mask = Mask.of(3, 3, cell => rows[cell.y][cell.x])
  expect has_symmetries(mask, symmetries) == symmetries.all(one => model_has_symmetry(mask, one))
  expect symmetries.all(one => model_has_symmetry(with_twins(mask, symmetries), one))
}
