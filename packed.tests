import random

test "packed masks differ in as many cells as the masks do, wherever a row meets a word's end" {
  (width, height) = (each(0, 1, 7, 16, 63, 64, 65, 130), each(1, 2, 9, 16))
  var rng = random.new(1)
  masks = [0, 10, 50, 50, 100].map(fill => {
    cells = List.filled_by(width * height, _ => rng.below(100) < fill)
    Mask.of(width, height, cell => cells[cell.y * width + cell.x])
  })

  for a in masks {
    for b in masks {
      expect Packed.of(a).count_differences(Packed.of(b)) == a.count_differences(b)
    }
  }
}
