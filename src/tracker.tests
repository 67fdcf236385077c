import ./microscope { Spot, doubled, expose, light, marker, pattern, sample, smeared, width }

// Returns what becomes of each exposure, in a new tracker. The stack is closed for those whose
// numbers are in `closed`.
fn outcomes(
  exposures: [List<F64>],
  noise: F64 = 20.0,
  max_step: Int = 4,
  settle_frames: Int = 3,
  closed: List<Int> = [],
) -> List<Outcome> {
  var tracker = Tracker.new(max_step, settle_frames), all = List<Outcome>()
  for seed, levels in exposures {
    cleaned = cleaning.clean(expose(levels, noise, seed), width)
    all.push(tracker.follow(cleaned, is_open: not closed.has(seed)))
  }

  all
}

fn view(seed: Int, x: Int = 0) -> List<F64> { light(sample(seed), F64(x)) }

fn added(x: Int) -> Outcome { :added(Shift { x }) }

fn jolted(x: Int) -> Outcome { :rejected(:jolted(Shift { x })) }

const blank = Outcome.rejected(:too_little_detail)
const different = Outcome.rejected(:different_view)
const blurred = Outcome.rejected(:blurred)

test "a stack begins with the first frame that can be aligned" {
  lattice = pattern((x, y) => 300.0 * (x / 1.5).sin() * (y / 1.5).sin())
  expect outcomes([light([]), lattice, view(1)]) == [blank, :rejected(:ambiguous), :started]
}

test "a step of the limit is drift, and one more pixel is a jolt" {
  expect outcomes([view(1), view(1, 4), view(1, 9), view(1, 5)])
    == [:started, added(4), jolted(9), added(5)]
}

test "a sample that stays where it was jolted to goes on in the same stack" {
  expect outcomes([view(1), view(1, 12), view(1, 12), view(1, 13), view(1, 13)])
    == [:started, jolted(12), jolted(12), added(13), added(13)]
}

test "other settings move the limit, and how long a jump takes to be believed" {
  (max_step, settle_frames) = each((1, 2), (2, 5), (9, 4))
  jump = 2 * max_step + 1
  exposures = [view(1), view(1, max_step)] + List.filled(settle_frames, view(1, jump))
  expect outcomes(exposures, max_step: max_step, settle_frames: settle_frames)
    == [Outcome.started, added(max_step)]
      + List.filled(settle_frames - 1, jolted(jump))
      + [added(jump)]
}

test "a jolt along y is one too" {
  expect outcomes([view(1), light(sample(1), 0.0, -5.0)])
    == [:started, :rejected(:jolted(Shift { y: -5 }))]
}

test "shaking never settles" {
  expect outcomes([view(1), view(1, 9), view(1, -9), view(1, 9), view(1, -9), view(1, 1)])
    == [:started, jolted(9), jolted(-9), jolted(9), jolted(-9), added(1)]
}

test "a new view starts afresh at its third frame, even with a blank among them" {
  expect outcomes([view(1), view(2), light([]), view(2, 1), view(2, 2), view(2, 3)])
    == [:started, different, blank, different, :started, added(1)]
}

test "a jump starts afresh unless three spots show in both views" {
  beads = [Spot { x: 20.0, y: 25.0 }, Spot { x: 75.0, y: 40.0 }, Spot { x: 35.0, y: 75.0 }]
  shown = beads[..each(1, 2, 3)]
  all = outcomes([light(shown)] + List.filled(3, light(shown, 12.0)), 5.0)
  expect all
    == [:started, jolted(12), jolted(12), if shown.size < 3 { :started } else { added(12) }]
}

test "a bright speck in each of two views doesn't make them one that moved" {
  speck = Spot { x: 50.0, y: 50.0, brightness: 6000.0 }
  (here, there) = (sample(1) + [speck], sample(2) + [speck])
  expect outcomes([light(here)] + List.filled(3, light(here, 12.0)))[3] == added(12)
  expect outcomes([light(here)] + List.filled(3, light(there, 12.0)))[3] == :started
}

test "a marker that has bleached along with the sample can take over from it" {
  exposures = List.filled_by(70, i => {
    rest = sample(1).map(spot => Spot { ..spot, brightness: spot.brightness * (0.96).powi(i) })
    light(rest + marker).map(level => level * (0.97).powi(i))
  })

  expect outcomes(exposures, 5.0)[1..] == List.filled(69, added(0))
}

test "behind a marker, a sample that's replaced is a new view once it has held for five frames" {
  (first, second) = (light(sample(1) + marker), light(sample(2) + marker))
  expect outcomes(List.filled(4, first) + [second], 5.0)[4] == added(0)
  expect outcomes(List.filled(5, first) + [second], 5.0)[5] == different
}

test "behind a marker that stays put, the frames after an odd one go where the sample is" {
  moved = List.filled_by(4, x => sample(1).map(spot => Spot { ..spot, x: spot.x + F64(2 * x) }))
  odd = each(List<Spot>(), sample(2))
  exposures = [moved[0], odd, moved[1], moved[2], moved[3]].map(spots => light(spots + marker))
  expect outcomes(exposures, 5.0) == [:started, added(0), added(2), added(4), added(6)]
  expect outcomes(exposures, 5.0, closed: [1])[1..] == [:started, added(2), added(4), added(6)]
}

test "a marker places a lattice" {
  lattice = List.filled_by(100, i => Spot { x: F64(12 * (i % 10)), y: F64(12 * (i / 10)) })
  expect outcomes(List.filled_by(8, x => light(lattice + marker, F64(x))), 5.0)
    == [Outcome.started] + List.filled_by(7, i => added(i + 1))
}

test "views that pass by, or don't stay, leave the stack open" {
  expect outcomes([view(1), view(2), view(3), view(4), view(4), view(1, 1), view(4), view(1, 2)])
    == [:started, different, different, different, different, added(1), different, added(2)]
}

test "a smeared frame is rejected" {
  expect outcomes([view(1), smeared(sample(1), 0.0, 8.0), view(1)]) == [:started, blurred, added(0)]
}

test "sharp frames aren't added to a first frame that was smeared" {
  expect outcomes([smeared(sample(1), 8.0, 0.0), view(1), view(1), view(1)])
    == [:started, different, different, :started]
}

test "in a clear sample, knocks in a row don't settle, and one that's first is left alone" {
  knocks = [(12.0, 0.0), (0.0, 15.0), (-9.0, 9.0)].map(((x, y)) => doubled(sample(1), 0.3, x, y))
  expect outcomes([view(1)] + knocks + [view(1)], 5.0)
    == [:started, blurred, blurred, blurred, added(0)]
  expect outcomes([knocks[0], view(1), view(1), view(1)], 5.0)
    == [:started, different, different, :started]
}

test "drifting past a quarter of the frame starts afresh, and loses no frame" {
  all = outcomes(List.filled_by(10, i => view(1, 4 * i)))
  expect all[6..] == [added(24), added(28), :started, added(4)]
}

test "a creep of a fiftieth of a pixel per frame is followed to the nearest pixel" {
  for i, outcome in outcomes(List.filled_by(150, i => light(sample(1), F64(i) / 50.0)))[1..] {
    expect outcome is :added(shift) and (F64(shift.x) - F64(i + 1) / 50.0).abs() <= 0.6
  }
}

test "a sample that bleaches to a fifth stays in one stack" {
  exposures = List.filled_by(40, i => view(1, i / 4).map(level => level * (0.96).powi(i)))
  expect outcomes(exposures, 10.0)[1..] == List.filled_by(39, i => added((i + 1) / 4))
}

test "a frame that suits a closed stack starts the next, and shifts are counted from it" {
  expect outcomes([view(1), view(1, 3), view(1, 6), view(1, 8)], closed: [2])
    == [:started, added(3), :started, added(2)]
}

test "a bad frame can't follow a closed stack" {
  (bad, outcome) = each(
    (light([]), blank),
    (view(1, 9), jolted(9)),
    (smeared(sample(1), 0.0, 8.0), blurred),
    (doubled(sample(1), 0.3, 12.0, 0.0), blurred),
    (view(2), different),
  )

  expect outcomes([view(1), bad, view(1, 1), view(1, 2)], 5.0, closed: [1, 2])
    == [:started, outcome, :started, added(1)]
}

test "a lasting jump or a new view follows one once it has settled" {
  (next, outcome) = each((view(1, 12), jolted(12)), (view(2), different))
  expect outcomes([view(1)] + List.filled(4, next), closed: [1, 2, 3])
    == [:started, outcome, outcome, :started, added(0)]
}

test "behind a marker, the five frames that a sample has to hold run on across closed stacks" {
  (first, second) = (light(sample(1) + marker), light(sample(2) + marker))
  closed = each([3], [2, 4], [1, 2, 3, 4, 5])
  expect outcomes(List.filled(4, first) + [second], 5.0, closed: closed)[4] is not :rejected(_)
  expect outcomes(List.filled(5, first) + [second], 5.0, closed: closed)[5] == different
}

test "and a sample that's new in every frame never holds" {
  exposures = List.filled_by(8, i => light(sample(i) + marker))
  expect outcomes(exposures, 5.0, closed: List.filled_by(8, i => i))
    == List.filled(8, Outcome.started)
}
