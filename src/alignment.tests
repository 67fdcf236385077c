import random
import ./microscope {
  Sensor, Spot, doubled, expose, fibers, light, pattern, pyramid, sample, smeared, width,
}

type Distance = Int where -15 <= it <= 15

fn fit_of(frame: [u16], reference: [u16]) -> Fit fails Rejection {
  align(pyramid(frame), pyramid(reference), Fit {}, 0)
}

fn fit_to_sample(levels: [F64], seed: Int, noise: F64 = 10.0) -> Fit fails Rejection {
  fit_of(expose(levels, noise, seed + 1), expose(light(sample(seed)), noise, seed))
}

test "a noisy frame is placed exactly" (seed: u16, x: Distance, y: Distance) {
  fit = fit_to_sample(light(sample(seed), F64(x), F64(y)), seed, each(0.0, 10.0, 60.0))
  expect fit.shift() == Shift { x, y }
}

test "a frame is placed by a coarse band when the fine one barely clears the noise" {
  expect fit_to_sample(light(sample(17)), 17, 60.0).shift() == Shift {}
}

test "at any noise, a shift is right to a pixel or isn't given" (
  seed: u16,
  x: Distance,
  y: Distance,
) {
  noise = each(90.0, 120.0, 150.0, 200.0, 400.0)
  fit = fit_to_sample(light(sample(seed), F64(x), F64(y)), seed, noise) catch _ { return }
  expect fit.shift().distance_to(Shift { x, y }) <= 1
}

test "fibers that lie side by side are placed along their length too" {
  spots = fibers(each(5, 8, 3), 35.0)
  reference = expose(light(spots), 10.0, 1)
  (x, y) = (F64(each(0..5)) / 5.0, F64(each(0..5)) / 5.0)
  offset = fit_of(expose(light(spots, x, y), 10.0, 2), reference).offset
  expect offset.x.is_near(x, 0.5) and offset.y.is_near(y, 0.5)
}

test "hot pixels that outshine the sample don't pin it in place" (seed: u16) {
  var frame = expose(light(sample(seed), 2.0, -1.0), 40.0, seed + 1)
  var reference = expose(light(sample(seed)), 40.0, seed)
  var rng = random.new(seed)
  for _ in 0..100 {
    at = rng.below(frame.size)
    (frame[at], reference[at]) = (65_535, 65_535)
  }

  expect fit_of(frame, reference).shift() == Shift { x: 2, y: -1 }
}

test "a hot clump that nobody listed doesn't either" {
  var frames = [expose(light(sample(1), 2.0, -1.0), 40.0, 1), expose(light(sample(1)), 40.0, 2)]
  for edit frame in frames {
    for i in 0..9 { frame[(50 + i / 3) * width + 40 + i % 3] = 65_535 }
  }

  expect fit_of(frames[0], frames[1]).shift() == Shift { x: 2, y: -1 }
}

test "another sample is a different view" (seed: u16) {
  expect fit_to_sample(light(sample(seed + 1)), seed, each(0.0, 60.0)) fails :different_view
}

test "a view that's mostly new is different, even though part of it fits" {
  before = sample(1).filter(spot => spot.x < 40.0)
  after = sample(2).filter(spot => spot.x >= 40.0)
  expect fit_to_sample(light(before + after), 1) fails :different_view
}

test "a frame that was smeared or went out of focus is blurred" (seed: u16) {
  soft = sample(seed).map(spot => {
    Spot { ..spot, radius: 1.5 * spot.radius, brightness: spot.brightness / 2.25 }
  })

  levels = each(smeared(sample(seed), 7.0, 0.0), smeared(sample(seed), 5.0, -5.0), light(soft))
  expect fit_to_sample(levels, seed) fails :blurred
}

test "a pixel of creep during the exposure isn't blur" (seed: u16) {
  expect fit_to_sample(smeared(sample(seed), 1.0, 1.0), seed).shift() == Shift {}
}

// These frames are too small to show a twin that's much further away.
type Along = Int where 8 <= it <= 24
type Aside = Int where -24 <= it <= 24
type Percent = Int where 30 <= it <= 70

test "a double image never fits a single one, whichever came first" (
  seed: u16,
  percent: Percent,
  along: Along,
  aside: Aside,
) {
  (x, y) = each((along, aside), (aside, -along))
  double = expose(doubled(sample(seed), F64(percent) / 100.0, F64(x), F64(y)), 10.0, seed + 1)
  single = expose(light(sample(seed)), 10.0, seed)
  expect fit_of(double, single) fails :blurred
  expect fit_of(single, double) fails _
}

type Brightness = Int where 80 <= it <= 130

test "features in pairs aren't a double image, even if the lamp flickers" (
  seed: u16,
  along: Along,
  aside: Aside,
  brightness: Brightness,
) {
  spots = sample(seed)
  pairs = spots + spots.map(spot => {
    Spot {
      ..spot,
      x: spot.x + F64(along),
      y: spot.y + F64(aside),
      brightness: spot.brightness / 2.0,
    }
  })

  levels = light(pairs, 1.3, -0.3).map(level => level * F64(brightness) / 100.0)
  fit = fit_of(expose(levels, 10.0, seed + 1), expose(light(pairs), 10.0, seed))
  expect fit.shift() == Shift { x: 1 }
}

test "a few spots that blink aren't a double image" (seed: u16) {
  spots = sample(seed)
  fit = fit_of(expose(light(spots[20..]), 10.0, seed + 1), expose(light(spots[..280]), 10.0, seed))
  expect fit.shift() == Shift {}
}

type Period = Int where 4 <= it <= 20

test "a lattice is never given a shift" (period: Period, slide: Distance) {
  lattice = List.filled_by(2, i => pattern((x, y) => {
    turns = 6.2832 / F64(period)
    400.0 * ((x + F64(i * slide)) * turns).sin() * (y * turns).sin()
  }))

  (frame, reference) = (expose(lattice[1], 10.0, 1), expose(lattice[0], 10.0, 2))
  if period == 4 {
    // This is so close to a checkerboard that it's counted as noise.
    expect fit_of(frame, reference) fails :too_little_detail
  } else {
    expect fit_of(frame, reference) fails :ambiguous
  }
}

test "one bright bead is enough" {
  bead = [Spot { x: F64(width / 2), y: 40.0, brightness: 1000.0 }]
  fit = fit_of(expose(light(bead, -7.0, 4.0), 10.0, 1), expose(light(bead), 10.0, 2))
  expect fit.shift() == Shift { x: -7, y: 4 }
}

fn expect_sharp_beads_placed(seed: Int, brightness: F64) {
  beads = sample(seed).first_items(60).map(spot => Spot { ..spot, radius: 0.8, brightness })
  frame = Sensor.counting.expose(light(beads, 2.2, -0.9), 2.0, 1.0, seed + 1)
  reference = Sensor.counting.expose(light(beads), 2.0, 1.0, seed)
  expect fit_of(frame, reference).shift() == Shift { x: 2, y: -1 }
}

test "beads that are hardly wider than a pixel aren't taken for stuck patches" (seed: u16) {
  expect_sharp_beads_placed(seed, each(300.0, 3000.0))
}

test "even where noise makes the ground beside one look flat" {
  expect_sharp_beads_placed(each(425, 895, 2419), 300.0)
}

test "a frame with more detail than the reference is still compared with it" (seed: u16) {
  reference = pyramid(expose(light(sample(seed)), 10.0, seed))
  frame = pyramid(expose(light(sample(seed), 2.0, -1.0), 60.0, seed + 1))

  // Recent frames have had far too little for any band.
  level = most_precise_level(frame, reference, 0.01)
  expect frame.bands[level].detail.can_align()
}
