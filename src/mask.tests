import random

type Side = Int where 1 <= it <= 7

test "a square is shown if all of its pixels are" (seed: u16, side: Side) {
  var rng = random.new(seed)
  mask = Mask.of(40, List.filled_by(40 * 9, _ => rng.chance(0.98)))
  squares = mask.squares(side)
  for at, value in squares.values {
    (x, y) = (at % squares.width, at / squares.width)
    pixels = List.filled_by(side * side, i => mask.row(y + i / side)[x + i % side])
    expect value == pixels.min()
  }
}

test "a block is shown if all four of its pixels are" {
  mask = Mask { width: 5, height: 2, values: [1, 1, 1, 1, 0, 1, 1, 0, 1, 0] }
  expect mask.halved().values == [1, 0]
}
