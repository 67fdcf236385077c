import random

const side = 64
const size = side * side

// A frame whose top row begins with `first`.
fn frame_of(usual: u16, first: [u16] = []) -> List<u16> {
  List.filled_by(size, at => first.get(at) else usual)
}

// Ten frames of each kind, from a camera whose first few pixels try each rule. Pixels 1 and 8 have
// one wild reading, 2 and 3 are on each side of the hot margin, and 4 to 7 are on each side of the
// limits on sensitivity.
fn dark_frame(i: Int) -> List<u16> {
  frame_of(100, [100, if i == 9 { 5000 } else { u16(100 + i) }, 300, 301])
}

fn flat_frame(i: Int) -> List<u16> {
  frame_of(1100, [1100, 1100, 1100, 1100, 350, 349, 4100, 4101, if i == 9 { 60_000 } else { 1100 }])
}

fn calibrator_with(darks: Int, flats: Int) -> Calibrator {
  var calibrator = Calibrator(side, side)
  for i in 0..darks { calibrator.add_dark(dark_frame(i)) }
  for i in 0..flats { calibrator.add_flat(flat_frame(i)) }
  calibrator
}

fn in_top_row(columns: [Int]) -> List<Pixel> { columns.map(x => Pixel { x, y: 0 }) }

fn expect_known_camera(made: Calibration) {
  expect made.dark_levels()[..4] == [100.0, 104.5, 300.0, 301.0]
  expect made.dark_levels()[4..].all(level => level == 100.0)
  expect made.sensitivities()[..8] == [1.0, 0.9955, 0.8, 0.799, 0.25, 0.249, 4.0, 4.001]
  expect made.sensitivities()[8..].all(sensitivity => sensitivity == 1.0)
  expect made.found() == in_top_row([3, 5, 7])
}

test "twenty frames give the camera's calibration in any order" (seed: u8) {
  var order = List.filled_by(20, i => i), rng = random.new(seed)
  rng.shuffle(edit order)
  var calibrator = Calibrator(side, side)
  for i in order {
    if i < 10 {
      calibrator.add_dark(dark_frame(i))
    } else {
      calibrator.add_flat(flat_frame(i - 10))
    }
  }

  expect_known_camera(calibrator.calibration())
}

test "with no flat frames every sensitivity is 1, and only a hot pixel is found" {
  made = calibrator_with(10, 0).calibration()
  expect made.sensitivities().all(sensitivity => sensitivity == 1.0)
  expect made.found() == in_top_row([3])
}

test "the hot margin can be set, from 0 to 65,535" {
  calibrator = calibrator_with(10, 10)
  expect calibrator.calibration(199).found() == in_top_row([2, 3, 5, 7])
  expect calibrator.calibration(0).found() == in_top_row([2, 3, 5, 7])
  expect calibrator.calibration(65_535).found() == in_top_row([5, 7])
  expect calibrator.calibration(each(-1, 65_536)) fails :hot_margin
}

test "nine dark frames are refused until a tenth of the right size is added" {
  var calibrator = calibrator_with(9, 10)
  expect calibrator.add_dark(dark_frame(9)[1..]) fails WrongSize { expected: 4096, given: 4095 }
  expect calibrator.calibration() fails :too_few_dark_frames
  calibrator.add_dark(dark_frame(9))
  expect_known_camera(calibrator.calibration())
}

test "so are one to nine flat frames" {
  flats = each(1, 9)
  var calibrator = calibrator_with(10, flats)
  expect calibrator.add_flat(flat_frame(9) + [0]) fails WrongSize { expected: 4096, given: 4097 }
  expect calibrator.calibration() fails :too_few_flat_frames
  for i in flats..10 { calibrator.add_flat(flat_frame(i)) }
  expect_known_camera(calibrator.calibration())
}

test "flat frames have to be 100 counts above the dark" {
  var dim = calibrator_with(10, 0), enough = calibrator_with(10, 0)
  reading = each(0, 100, 199)
  for _ in 0..10 {
    dim.add_flat(frame_of(u16(reading)))
    enough.add_flat(frame_of(200))
  }

  expect dim.calibration() fails :flats_too_dim
  expect enough.calibration().sensitivities()[0] == 1.0
}

// As floats, 212.2 less 112.2 is under 100, and 512.2 less 112.2 is over 400.
test "a response that's just on a limit passes, though its means aren't whole" {
  var calibrator = Calibrator(side, side)
  for i in 0..12 {
    more = u16(Int(i < 3))
    calibrator.add_dark(frame_of(112 + more))
    calibrator.add_flat(frame_of(212 + more, [137 + more, 512 + more]))
  }

  made = calibrator.calibration()
  expect made.sensitivities()[..3] == [0.25, 4.0, 1.0] and made.found().is_empty()
}

test "a size out of range is refused" {
  (width, height) = each((63, 64), (64, 65_536), (Int.min_value(), 64))
  expect Calibrator(width, height) fails :frame_size
}

// The plain model keeps every frame, and sorts each pixel's readings.
fn trimmed_means(frames: [List<u16>]) -> List<F64> {
  List.filled_by(frames[0].size, at => {
    readings = frames.map(frame => Int(frame[at])).sorted()
    F64(readings[1..readings.size - 1].sum()) / F64(readings.size - 2)
  })
}

type Frames = Int where 10 <= it <= 14
type Margin = Int where 0 <= it <= 3000

test "a drawn camera's calibration is that of a plain model" (
  seed: u8,
  dark_count: Frames,
  flat_count: Frames,
  margin: Margin,
) {
  (width, height) = (67, 65)
  var rng = random.new(seed), calibrator = Calibrator(width, height)
  offsets = List.filled_by(width * height, _ => rng.below(5000))
  lights = offsets.map(_ => rng.below(if rng.chance(0.02) { 60_000 } else { 8000 }))
  darks = List.filled_by(dark_count, _ => offsets.map(offset => u16(offset + rng.below(500))))
  flats = List.filled_by(flat_count, _ => {
    List.filled_by(offsets.size, at => u16(offsets[at] + lights[at] + rng.below(500)))
  })

  for frame in flats { calibrator.add_flat(frame) }
  for frame in darks { calibrator.add_dark(frame) }
  made = calibrator.calibration(margin)

  (levels, lit) = (trimmed_means(darks), trimmed_means(flats))
  responses = List.filled_by(levels.size, at => lit[at] - levels[at])
  usual = responses.sorted_by(it => it)[9 * levels.size / 10]
  median = levels.sorted_by(it => it)[levels.size / 2]
  expect made.dark_levels() == levels

  var found = List<Pixel>()
  for at, sensitivity in made.sensitivities() {
    expect sensitivity.is_near(responses[at] / usual, 1e-12)
    is_hot = darks.all(frame => F64(Int(frame[at]) - margin) > median)
    if is_hot or sensitivity < 0.25 or sensitivity > 4.0 {
      found.push(Pixel { x: at % width, y: at / width })
    }
  }

  expect made.found() == found
  expect Calibration(width, height, levels, made.sensitivities(), found).works == made.works
}
