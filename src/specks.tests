import ./microscope { Spot, frame_of, sample }

type Left = Int where 1 <= it < 111
type Top = Int where 1 <= it < 99

test "a speck is hidden wherever it is, and most of the sample isn't" (seed: u8, x: Left, y: Top) {
  frame = frame_of(sample(seed) + [Spot { x: F64(x), y: F64(y), brightness: 20_000.0 }], seed)
  shown = frame.dim().plane.mask else panic("there's a speck")
  expect shown.row(y - 1)[x - 1] == 0
  expect frame.dim().plane.shown_share() > 0.7
}

test "a sample of many like spots is rich, and has no speck" {
  frame = frame_of(sample(each(0..10)).map(spot => Spot { x: spot.x, y: spot.y }), 1)
  expect frame.is_rich() and frame.without_specks is none
}

test "noise isn't rich, with a bead or without" (seed: u8) {
  spots = List.filled(each(0, 1), Spot { x: 50.0, y: 40.0, brightness: 20_000.0 })
  expect not frame_of(spots, seed).is_rich()
}
