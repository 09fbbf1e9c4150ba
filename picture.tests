// Paints the fullest body of a drawing.
fn painted(drawing: Str, light: Light = :top) -> List<Text> {
  layout = Layout.parse(drawing)
  as_text(paint(layout.fullest, layout, light)).lines().map(line => copy line)
}

test "a body at the template's edge still has its whole outline" {
  expect painted("#") == [" . ", ".#.", " . "]
}

test "a hole is outlined too" {
  expect painted("###\n#.#\n###", :flat) == [" ... ", ".###.", ".#.#.", ".###.", " ... "]
}

test "the top is lit and the bottom is shaded, apart from details and thin limbs" {
  expect painted("#AD.\n#AD#\n#AD.") == [" ...  ", ".+o@. ", ".#O@#.", ".=0@. ", " ...  "]
}

test "optional cells have the colors of their solid marks" {
  expect painted("?ad\n?ad\n?ad") == painted("#AD\n#AD\n#AD")
}

test "light can come from a corner" {
  expect painted("###\n###\n###", :top_left)[1..4] == [".++#.", ".+#=.", ".#==."]
  expect painted("###\n###\n###", :top_right)[1..4] == [".#++.", ".=#+.", ".==#."]
}
