import random
import ./src/microscope { Sensor, expose, height, light, sample, smeared, width }

const settings = Settings { width, height }

fn frame_of(view: Int, x: Int, y: Int, seed: Int) -> List<u16> {
  expose(light(sample(view), F64(x), F64(y)), 30.0, seed)
}

test "settings are checked" {
  expect Stacker(Settings { width: 63, height: 64 }, []) fails :frame_size
  expect Stacker(Settings { width: 64, height: 65_536 }, []) fails :frame_size
  expect Stacker(Settings { ..settings, max_step: each(0, 65_536) }, []) fails :max_step
  expect Stacker(Settings { ..settings, settle_frames: 1 }, []) fails :settle_frames
  too_few_or_many = Settings { ..settings, frames_per_picture: each(-1, 65_536) }
  expect Stacker(too_few_or_many, []) fails :frames_per_picture
  outside = each(Pixel { x: width, y: 0 }, Pixel { x: 0, y: height }, Pixel { x: -1, y: 1 })
  expect Stacker(settings, [outside]) fails :stuck_pixel_outside_frame
}

test "a frame of the wrong size is refused, and isn't given a number" {
  var stacker = Stacker(settings, [])
  expect stacker.push([1, 2, 3]) fails WrongSize { given: 3, .. }
  expect stacker.picture() is none
  expect stacker.push(frame_of(1, 0, 0, 0)) == :started
  expect stacker.picture()?.drift == [DriftPoint { frame: 0, shift: Shift {} }]
}

test "sixteen drifting frames have a quarter of the noise of one" {
  var stacker = Stacker(settings, [])
  for i in 0..16 { _ = stacker.push(frame_of(1, i, -i / 2, i)) }
  picture = stacker.picture() else panic("frames were accepted")
  truth = light(sample(1))
  errors = fully_covered(picture, 16).map(at => F64(picture.mean[at]) - 2000.0 - truth[at])
  expect errors.size == (width - 15) * (height - 7)
  expect (errors.sum(error => error * error) / F64(errors.size)).sqrt().is_near(7.5, 0.3)
}

fn fully_covered(picture: Picture, frames: Int) -> List<Int> {
  List.filled_by(picture.counts.size, at => at).filter(at => picture.counts[at] == frames)
}

// Expects an empty frame to be rejected, and then a sample to start a stack and be followed. The
// camera makes each frame what `flawed` returns.
fn expect_followed(take fresh: Stacker, view: Int, seed: Int, flawed: fn([u16]) -> List<u16>) {
  var stacker = fresh
  expect stacker.push(flawed(expose(light([]), 30.0, seed))) == :rejected(:too_little_detail)
  expect stacker.push(flawed(frame_of(view, 0, 0, 1))) == :started
  expect stacker.push(flawed(frame_of(view, 3, -2, 2))) == :added(Shift { x: 3, y: -2 })
}

fn with_stuck(frame: [u16], stuck: [(Pixel, u16)]) -> List<u16> {
  var pixels = copy frame
  for (pixel, reading) in stuck { pixels[pixel.y * width + pixel.x] = reading }
  pixels
}

test "a listed block of stuck pixels isn't detail, and doesn't pin the sample" (seed: u8) {
  block = List.filled_by(100, i => Pixel { x: 40 + i % 10, y: 30 + i / 10 })
  stuck = block.map(pixel => (pixel, u16(65_535)))
  expect_followed(Stacker(settings, block), seed, seed, frame => with_stuck(frame, stuck))
}

test "nor does one on a camera whose rows and columns have offsets" {
  block = List.filled_by(30 * 30, i => Pixel { x: 40 + i % 30, y: 30 + i / 30 })
  var stacker = Stacker(settings, block), rng = random.new(each(1..4))
  offsets = List.filled_by(width + height, _ => 90.0 * rng.normal())
  views = [light([])]
    + List.filled_by(3, i => light(sample(1), F64(i), F64(-i)).map(level => level / 2.0))
  for i, view in views {
    levels =
      List.filled_by(view.size, at => view[at] + offsets[at % width] + offsets[width + at / width])
    outcome = stacker.push(expose(levels, 30.0, i))
    expect outcome == match i {
      0 => :rejected(:too_little_detail)
      1 => :started
      else => :added(Shift { x: i - 1, y: 1 - i })
    }
  }
}

fn pixels_where(is_listed: fn(Int, Int) -> Bool) -> List<Pixel> {
  all = List.filled_by(width * height, at => Pixel { x: at % width, y: at / width })
  all.filter(pixel => is_listed(pixel.x, pixel.y))
}

type Inset = Int where 0 <= it <= 18

test "a listed border gives the outcomes that cropping it does" (
  seed: u8,
  left: Inset,
  top: Inset,
) {
  border = pixels_where((x, y) => not (left <= x < left + 80 and top <= y < top + 70))
  var listed = Stacker(settings, border), cropped = Stacker(Settings { width: 80, height: 70 }, [])
  for i in 0..8 {
    pixels = expose(light(sample(seed), F64(3 * i)), 90.0, i)
    crop = List.filled_by(80 * 70, at => pixels[(top + at / 80) * width + left + at % 80])
    expect listed.push(pixels) == cropped.push(crop)
  }
}

test "an empty frame has no detail if next to nothing works" (seed: u8) {
  listed = each(
    pixels_where((_, _) => true),
    pixels_where((x, y) => (x, y) != (30, 40)),
    pixels_where((x, y) => 0 < x < width - 1 and 0 < y < height - 1),
    pixels_where((x, y) => x % 9 != 0 or y % 9 != 0),
  )

  var stacker = Stacker(settings, listed)
  expect stacker.push(expose(light([]), 30.0, seed)) == :rejected(:too_little_detail)
}

test "a listed pixel that flickers changes neither an outcome nor the picture" (seed: u8) {
  var rng = random.new(seed)
  column = rng.below(width)
  stuck = List.filled_by(height, y => Pixel { x: column, y })
    + List.filled_by(200, _ => Pixel { x: rng.below(width), y: rng.below(height) })
  var steady = Stacker(settings, stuck), flickering = copy steady
  for i in 0..3 {
    var pixels = frame_of(seed, i, -i, i)
    outcome = steady.push(pixels)
    expect outcome == if i == 0 { :started } else { :added(Shift { x: i, y: -i }) }
    for pixel in stuck { pixels[pixel.y * width + pixel.x] = u16(rng.below(65_536)) }
    expect flickering.push(pixels) == outcome
  }

  [one, other] = [steady, flickering].filter_map(stacker => stacker.picture()) else {
    panic("frames were accepted")
  }

  expect one.mean.map(value => value.bits()) == other.mean.map(value => value.bits())
}

// Expects a good sample to be followed although these pixels are stuck, and nobody has listed them.
fn expect_ignored(stuck: [(Pixel, u16)], seed: Int) {
  expect_followed(Stacker(settings, []), seed, seed, frame => with_stuck(frame, stuck))
}

test "an unlisted patch in a corner isn't detail, and doesn't hide or pin the sample" {
  size = each(3, 4)
  (left, top) = (each(0, 1, width - size), each(0, 1, height - size))
  patch = List.filled_by(size * size, i => Pixel { x: left + i % size, y: top + i / size })
  expect_ignored(patch.map(pixel => (pixel, u16(65_535))), 1)
}

type Left = Int where 0 <= it <= width - 4
type Top = Int where 0 <= it <= height - 4

// The least of these readings is 50 times the noise above the background.
test "nor does an uneven one, wherever it is" (seed: u8, left: Left, top: Top) {
  var rng = random.new(seed)
  greatest = each(7000, 65_535)
  patch = List.filled_by(16, i => Pixel { x: left + i % 4, y: top + i / 4 })
  expect_ignored(patch.map(pixel => (pixel, u16(rng.between(3500, greatest)))), seed)
}

test "even if it rises toward its middle, as a bead does" {
  var rng = random.new(208)
  patch = List.filled_by(16, i => Pixel { x: 65 + i % 4, y: 16 + i / 4 })
  expect_ignored(patch.map(pixel => (pixel, u16(rng.between(3500, 7000)))), 208)
}

test "nor do several, though their low pixels look like the gaps between photons" (seed: u8) {
  var rng = random.new(seed)
  patches = List.filled_by(12 * 16, i => {
    (patch, inside) = (i / 16, i % 16)
    Pixel { x: 10 + 28 * (patch % 4) + inside % 4, y: 12 + 35 * (patch / 4) + inside / 4 }
  })

  expect_ignored(patches.map(pixel => (pixel, u16(rng.between(5000, 65_535)))), seed)
}

// Frames that no microscope gives: hard edges, black and white, and no noise at all.
type Place = Int where 0 <= it < 64
type Tile = Int where 1 <= it <= 12
data Patch { left: Place, top: Place, right: Place, bottom: Place, tile: Tile, level: u16 }
type Patches = List<Patch> where it.size <= 5
type Slides = List<(Place, Place)> where it.size <= 5

test "any frame is either rejected without a trace or stacked" (patches: Patches, slides: Slides) {
  var stacker = Stacker(Settings { width: 64, height: 64, max_step: 64, settle_frames: 2 }, [])
  for (right, down) in [(0, 0)] + slides {
    pixels = List.filled_by(64 * 64, at => {
      (x, y) = ((at + right) % 64, (at / 64 + down) % 64)
      top = patches.last_where(patch => {
        patch.left <= x <= patch.right
          and patch.top <= y <= patch.bottom
          and (x / patch.tile + y / patch.tile) % 2 == 0
      })

      top?.level else 65_535
    })

    before = stacker.picture()
    outcome = stacker.push(pixels)
    expect (outcome is :rejected(_)) == (stacker.picture() == before)
  }
}

// What happens at the microscope.
type Creep = Int where -2 <= it <= 2
type Event = creep(Creep, Creep) | jolt | smear | shutter | move_stage
type Session = List<Event> where it.size <= 10

// The plain model keeps each accepted frame, with where the sample really was.
data Shot { frame: Int, pixels: List<u16>, x: Int, y: Int }

fn expect_average_of(picture: Picture, shots: [Shot], stuck: Set<Pixel>) {
  shifts = shots.map(shot => Shift { x: shot.x - shots[0].x, y: shot.y - shots[0].y })
  expect picture.drift.map(point => point.shift) == shifts
  expect picture.drift.map(point => point.frame) == shots.map(shot => shot.frame)
  for at in 0..width * height {
    var sum = 0, count = 0
    for i, shot in shots {
      (x, y) = (at % width + shifts[i].x, at / width + shifts[i].y)
      if 0 <= x < width and 0 <= y < height and not stuck.has(Pixel { x, y }) {
        (sum, count) = (sum + shot.pixels[y * width + x], count + 1)
      }
    }

    expect picture.counts[at] == count
    expect picture.mean[at].bits() == F32(F64(sum) / F64(count)).bits()
  }
}

test "a session's pictures are those of a model that knows the truth" (seed: u8, events: Session) {
  set_time_limit(120s)
  expect_the_model(seed, events, frames_per_picture: 0)
}

type FewFrames = Int where 1 <= it <= 4

test "and so they are with a set number of frames" (seed: u8, events: Session, limit: FewFrames) {
  set_time_limit(120s)
  expect_the_model(seed, events, frames_per_picture: limit)
}

fn expect_the_model(seed: u8, events: Session, frames_per_picture: Int) {
  var rng = random.new(seed)
  stuck = List.filled_by(20, _ => Pixel { x: rng.below(width), y: rng.below(height) })
  var stacker = Stacker(Settings { ..settings, frames_per_picture }, stuck)
  var stacks = List<List<Shot>>(), rejected = List<Int>(), pictures = List<Picture>()
  var is_full = false
  var view = Int(seed), x = 0, y = 0, frame = 0

  // Each event gives some frames that must be rejected, and then one that must be accepted.
  for index, event in [Event.creep(0, 0)] + events {
    spoiled: List<List<F64>> = match event {
      :creep(right, down) => {
        (x, y) = (x + right, y + down)
        []
      }
      :jolt => [light(sample(view), F64(x + 7), F64(y - 5))]
      :smear => [smeared(sample(view), 0.0, 9.0)]
      :shutter => [light([])]
      :move_stage => {
        (view, x, y) = (view + 1, 0, 0)
        [light(sample(view)), light(sample(view))]
      }
    }

    for levels in spoiled {
      expect stacker.push(expose(levels, 30.0, frame)) is :rejected(_)
      rejected.push(frame)
      frame += 1
    }

    pixels = frame_of(view, x, y, frame)
    starts = index == 0 or is_full or event is :move_stage
    expect (stacker.push(pixels) == :started) == starts
    if starts { stacks.push([]) }
    stacks[stacks.size - 1].push(Shot { frame, pixels, x, y })
    is_full = stacks[stacks.size - 1].size == frames_per_picture
    expect (stacker.picture() is none) == is_full
    frame += 1

    // Pictures are taken at once, or left to wait.
    if rng.below(3) == 0 {
      pictures += stacker.take_finished()
      expect pictures.size == if is_full { stacks.size } else { stacks.size - 1 }
    }
  }

  pictures += stacker.take_finished()
  if stacker.picture() is some(current) { pictures.push(current) }
  expect pictures.size == stacks.size and stacker.take_finished().is_empty()
  for i, picture in pictures { expect_average_of(picture, stacks[i], Set.of(stuck)) }
  expect stacker.rejections().map(rejection => rejection.frame) == rejected
}

// Ten dark frames and ten flat ones that have no noise.
fn calibration_of(
  across: Int,
  down: Int,
  dark: fn(Pixel) -> Int,
  flat: fn(Pixel) -> Int,
) -> Calibration {
  pixels = List.filled_by(across * down, at => Pixel { x: at % across, y: at / across })
  var calibrator = Calibrator(across, down)
  for _ in 0..10 {
    calibrator.add_dark(pixels.map(pixel => u16(dark(pixel))))
    calibrator.add_flat(pixels.map(pixel => u16(flat(pixel))))
  }

  calibrator.calibration()
}

fn bits_of(stacker: Stacker) -> List<u32> {
  picture = stacker.picture() else panic("frames were accepted")
  picture.mean.map(value => value.bits()) + picture.counts
}

test "a stacker refuses a calibration of another size, and still checks its settings" {
  known = calibration_of(64, 65, _ => 100, _ => 1100)
  (across, down) = each((64, 64), (65, 65), (65, 64))
  expect Stacker.calibrated(
    Settings { width: across, height: down },
    [],
    known,
  ) fails :calibration_size

  fitting = Settings { width: 64, height: 65 }
  expect Stacker.calibrated(Settings { ..fitting, max_step: 0 }, [], known) fails :max_step
  expect Stacker.calibrated(
    fitting,
    [Pixel { x: 64, y: 0 }],
    known,
  ) fails :stuck_pixel_outside_frame
}

test "each reading is corrected for the camera pixel that took it" {
  (weak, found, listed) = (Pixel { x: 10, y: 10 }, Pixel { x: 20, y: 10 }, Pixel { x: 30, y: 10 })
  known = calibration_of(
    width,
    height,
    pixel => if pixel == weak { 140 } else { 100 },
    pixel => if pixel == weak { 640 } else if pixel == found { 349 } else { 1100 },
  )

  row = 10 * width
  frames = List.filled_by(2, i => {
    var pixels =
      Sensor.counting.expose(light(sample(1), F64(2 * i)), 2.0, 1.0, i).map(it => it + 100)
    pixels[row + 10] = 130
    pixels
  })

  var stacker = Stacker.calibrated(settings, [listed], known)
  expect stacker.push(frames[0]) == :started
  first = stacker.picture() else panic("a frame was accepted")
  for at, mean in first.mean {
    if at == row + 20 or at == row + 30 {
      expect mean.is_nan() and first.counts[at] == 0
    } else {
      expect mean == if at == row + 10 { -20.0 } else { F32(frames[0][at]) - 100.0 }
    }
  }

  expect stacker.push(frames[1]) == :added(Shift { x: 2, y: 0 })
  second = stacker.picture() else panic("frames were accepted")
  expect second.mean[row + 8] == (first.mean[row + 8] - 20.0) / 2.0
  for at, count in second.counts {
    expect count == if at % width >= width - 2 or at - row is (18 | 20 | 28 | 30) { 1 } else { 2 }
  }
}

// Its pixels differ by more than a sample's spots do, and one in fifty is found stuck.
fn uneven_camera(seed: Int) -> Calibration {
  var rng = random.new(seed)
  dark = List.filled_by(width * height, _ => 1000.0 * rng.float())
  found = List.filled_by(dark.size / 50, _ => Pixel { x: rng.below(width), y: rng.below(height) })
  var sensitivity = dark.map(_ => 0.6 + 0.5 * rng.float())
  for i, pixel in found {
    sensitivity[pixel.y * width + pixel.x] = [0.0, F64.nan(), -1.0, 1.0][i % 4]
  }

  Calibration(width, height, dark, sensitivity, found)
}

// Returns the raw frame that has these corrected readings.
fn marked_by(camera: Calibration, pixels: [u16]) -> List<u16> {
  List.filled_by(pixels.size, at => {
    reading = camera.dark_levels()[at] + camera.sensitivities()[at] * F64(pixels[at])
    u16(reading.to_int_clamped(0, 65_535))
  })
}

test "a calibration that's made again gives the same pictures, whatever found pixels read" {
  seed = each(0..16)
  camera = uneven_camera(seed)
  kept = Calibration(width, height, camera.dark_levels(), camera.sensitivities(), camera.found())
  var first = Stacker.calibrated(settings, [], camera)
  var again = Stacker.calibrated(settings, [], kept)
  var rng = random.new(seed)
  for i in 0..3 {
    var pixels = marked_by(camera, frame_of(seed, 2 * i, -i, i))
    outcome = first.push(pixels)
    expect outcome == if i == 0 { :started } else { :added(Shift { x: 2 * i, y: -i }) }
    for pixel in camera.found() { pixels[pixel.y * width + pixel.x] = u16(rng.below(65_536)) }
    expect again.push(pixels) == outcome
  }

  expect bits_of(first) == bits_of(again)
}

test "a new stack keeps the calibration" {
  camera = uneven_camera(1)
  var moved = Stacker.calibrated(settings, [], camera), fresh = copy moved
  expect moved.push(marked_by(camera, frame_of(1, 0, 0, 0))) == :started
  pixels = marked_by(camera, frame_of(2, 0, 0, 1))
  for _ in 0..2 { expect moved.push(pixels) == :rejected(:different_view) }
  expect moved.push(pixels) == :started and fresh.push(pixels) == :started
  expect bits_of(moved) == bits_of(fresh)
}

test "a sample is followed though its corrected readings are all negative, or far above 65,535" {
  (dark, sensitivity) = each((65_535.0, 0.25), (0.0, 0.25), (60_000.0, 4.0))
  size = width * height
  known = Calibration(width, height, List.filled(size, dark), List.filled(size, sensitivity), [])
  stacker = Stacker.calibrated(settings, [], known)
  expect_followed(stacker, view: 1, seed: 0, flawed: frame => frame.map(pixel => pixel + 50_000))
}

test "a frame that's all black or all saturated isn't given a calibration's marks" {
  dust = light(sample(1))
  found = Pixel { x: 0, y: 0 }
  known = Calibration(width, height, dust, dust.map(it => 1.0 / (1.0 + it / 1000.0)), [found])
  var pixels = List.filled(width * height, u16(each(0, 4095, 65_535)))
  pixels[0] = 7
  var stacker = Stacker.calibrated(settings, [], known)
  expect stacker.push(pixels) == :rejected(:too_little_detail)
}

test "each full picture is what a new stacker gives, with the same list and calibration" {
  (camera, listed) = (uneven_camera(1), [Pixel { x: 30, y: 10 }])
  limit = each(1, 3)
  var stacker =
    Stacker.calibrated(Settings { ..settings, frames_per_picture: limit }, listed, camera)
  for first in 0..3 * limit by limit {
    var fresh = Stacker.calibrated(settings, listed, camera)
    for i in first..first + limit {
      pixels = marked_by(camera, expose(light(sample(1), 0.7 * F64(i), -0.4 * F64(i)), 30.0, i))
      expect stacker.push(pixels) == fresh.push(pixels)
    }

    [picture] = stacker.take_finished() else panic("one stack has been filled")
    expect picture.mean.map(value => value.bits()) + picture.counts == bits_of(fresh)
  }
}

test "drift is counted afresh in each picture, and can still end one early" {
  (limit, sizes) = each((5, [5, 5, 2]), (9, [8, 4]))
  var stacker = Stacker(Settings { ..settings, frames_per_picture: limit }, [])
  for i in 0..12 { _ = stacker.push(frame_of(1, 4 * i, 0, i)) }
  pictures = stacker.take_finished() + [stacker.picture() else panic("the last stack has room")]
  expect pictures.map(picture => picture.drift.size) == sizes
}
