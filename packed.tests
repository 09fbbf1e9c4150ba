import random

test "packed masks differ in as many cells as the masks do, wherever a row meets a word's end" {
  (width, height) = (each(0, 1, 7, 16, 63, 64, 65, 130), each(1, 2, 9, 16))
  var rng = random.new(1)
  masks = [0, 10, 50, 50, 100].map(fill => {
    cells = List.filled_by(width * height, _ => rng.below(100) < fill)
    Mask.of(width, height, cell => cells[cell.y * width + cell.x])
  })

  for a in masks {
    for b in masks {
      (ours, theirs, distance) = (Packed.of(a), Packed.of(b), a.count_differences(b))
      expect ours.count_differences(theirs) == distance
      for least in [0, 1, distance, distance + 1] {
        expect ours.is_nearer_than(least, theirs) == (distance < least)
      }
    }
  }
}
