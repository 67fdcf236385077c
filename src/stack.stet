// Adds up aligned frames. The sums are integers, so adding to them rounds nothing.

import ./calibration { Calibration, steps_per_count }
import ./geometry { Shift, Side }
import ./level { Level }
import ./stuck { read_alike }

// Where the sample was in one accepted frame, compared with the first frame of its stack.
pub data DriftPoint { frame: Int, shift: Shift }

// The average of a stack, in the view of its first frame. Pixels are listed row by row.
pub data Picture {
  width: Int,
  height: Int,

  // A pixel that no frame covered is NaN, so that it can't be taken for a dark one.
  mean: List<F32>,

  // How many frames each pixel averages.
  counts: List<u32>,
  drift: List<DriftPoint>,
}

// An accepted frame, as the claims remember it.
pub spec data Exposure { pixels: List<u16>, shift: Shift }

pub type Stack {
  pub readonly width: Side,
  pub readonly height: Side,

  // Which of the camera's pixels work.
  pub readonly works: List<Bool>,

  // If there is one, the sums are of corrected readings, in steps.
  pub readonly calibration: Frozen<Calibration>?,
  sums: List<Int>,
  counts: List<u32>,
  pub readonly drift: List<DriftPoint> = [],
  pub readonly exposures: ProofOnly<List<Exposure>> = proof_only([]),
} where works.size == width * height and sums.size == works.size and counts.size == works.size
  claim every at in 0..@sums.size {
    @sums[at] == total(@exposures, @width, @works, @calibration, at)
      and @counts[at] == coverage(@exposures, @width, @works, at)
  }

// Returns the camera's pixel that saw the picture's pixel `at`, or none if the frame didn't cover
// it.
pub spec fn seen_by(exposure: Exposure, width: Side, works: [Bool], at: Int) -> Int? {
  x = at % width + exposure.shift.x
  y = at / width + exposure.shift.y
  source = y * width + x
  if 0 <= x < width and works.get(source) == true and source < exposure.pixels.size {
    source
  } else {
    none
  }
}

// Returns what a frame read for the picture's pixel `at`, or 0 if it didn't cover that pixel. With
// a calibration, that's corrected for the camera pixel that took it.
pub spec fn reading(
  exposure: Exposure,
  width: Side,
  works: [Bool],
  calibration: Frozen<Calibration>?,
  at: Int,
) -> Int {
  source = seen_by(exposure, width, works, at) else return 0
  known = calibration else return exposure.pixels[source]
  if source < known.dark.size { known.corrected(source, exposure.pixels[source]) } else { 0 }
}

pub spec fn total(
  exposures: [Exposure],
  width: Side,
  works: [Bool],
  calibration: Frozen<Calibration>?,
  at: Int,
) -> Int {
  exposures.sum(exposure => reading(exposure, width, works, calibration, at))
}

pub spec fn coverage(exposures: [Exposure], width: Side, works: [Bool], at: Int) -> Int {
  exposures.count(exposure => seen_by(exposure, width, works, at) is not none)
}

pub fn Stack.new(
  width: Side,
  height: Side,
  works: [Bool],
  take calibration: Frozen<Calibration>? = none,
) -> Stack {
  require works.size == width * height
  claim result.width == width and result.height == height and result.works == works
  claim identical(result.calibration, old calibration)
  claim result.exposures.size == 0 and result.drift.is_empty()

  Stack {
    width,
    height,
    works,
    calibration,
    sums: List.filled(works.size, 0),
    counts: List.filled(works.size, u32(0)),
  }
}

pub fn Stack.add(edit self, frame: Int, pixels: [u16], shift: Shift) {
  require pixels.size == @works.size
  claim @exposures == old @exposures + [Exposure { pixels, shift }]
  claim @drift == old @drift + [DriftPoint { frame, shift }]

  // A shift keeps pixels in order, so each row is one run of the frame added to one of the stack.
  spec exposure = Exposure { pixels, shift }
  (left, right) = (max(0, -shift.x), min(@width, @width - shift.x))
  var corrected = List.filled(max(0, right - left), i32(0))
  for y in 0..@height {
    invariant every at in 0..@sums.size {
      is_seen = at < y * @width and seen_by(exposure, @width, @works, at) is not none
      level = if is_seen { reading(exposure, @width, @works, @calibration, at) } else { 0 }
      @sums[at] == (old @sums)[at] + level and @counts[at] == (old @counts)[at] + Int(is_seen)
    }

    prove every at in y * @width..(y + 1) * @width {
      at / @width == y and at % @width == at - y * @width
    }

    if left >= right or not 0 <= y + shift.y < @height { continue }
    (start, end) = (y * @width + left, y * @width + right)
    offset = shift.y * @width + shift.x
    (raw, works) = (pixels[start + offset..end + offset], @works[start + offset..end + offset])
    if @calibration is some(known) {
      known.correct(start + offset, raw, edit corrected)
      add_run(edit @sums[start..end], edit @counts[start..end], corrected, works)
    } else {
      add_run(edit @sums[start..end], edit @counts[start..end], raw, works)
    }
  }

  @drift.push(DriftPoint { frame, shift })
  @exposures = proof_only(@exposures + [Exposure { pixels, shift }])
}

simd fn add_run<T: Level>(edit sums: [Int], edit counts: [u32], pixels: [T], works: [Bool]) {
  require counts.size == sums.size, pixels.size == sums.size, works.size == sums.size
  claim every i in 0..sums.size {
    sums[i] == (old sums)[i] + if works[i] { pixels[i].steps() } else { 0 }
      and counts[i] == (old counts)[i] + Int(works[i])
  }

  for i in 0..sums.size {
    sums[i] += if works[i] { pixels[i].steps() } else { 0 }
    counts[i] += if works[i] { 1 } else { 0 }
  }
}

pub fn Stack.picture(self) -> Picture {
  claim @is_shown_by(result)

  per_count = if @calibration is none { 1 } else { steps_per_count }
  mean = List.filled_by(@sums.size, at => average(@sums[at], @counts[at], per_count))
  Picture { width: @width, height: @height, mean, counts: @counts, drift: @drift }
}

// Says that each pixel is the average of exactly the frames that covered it.
pub spec fn Stack.is_shown_by(self, picture: Picture) -> Bool {
  @would_give(@exposures, @drift, picture)
}

// Says the same of any frames from this stack's camera.
pub spec fn Stack.would_give(
  self,
  exposures: [Exposure],
  drift: [DriftPoint],
  picture: Picture,
) -> Bool {
  picture.width == @width
    and picture.height == @height
    and picture.drift == drift
    and picture.mean.size == @works.size
    and picture.counts.size == @works.size
    and every at in 0..@works.size {
      count = coverage(exposures, @width, @works, at)
      sum = total(exposures, @width, @works, @calibration, at)
      divisor = if @calibration is none { count } else { count * steps_per_count }
      picture.counts[at] == count
        and Int.min_value() <= sum <= Int.max_value()
        and identical(
          picture.mean[at],
          if count == 0 { F32.nan() } else { F32(F64(sum) / F64(divisor)) },
        )
    }
}

fn average(sum: Int, count: u32, per_count: Int) -> F32 {
  if count == 0 { F32.nan() } else { F32(F64(sum) / F64(count * per_count)) }
}

// The edges never darken. If no frame read less than `least` for a pixel, then its exact average
// is at least that, however few of the frames covered it.
pub proof fn never_darkens(
  exposures: [Exposure],
  width: Side,
  works: [Bool],
  calibration: Frozen<Calibration>?,
  at: Int,
  least: Int,
) {
  require every exposure in exposures {
    if seen_by(exposure, width, works, at) is not none {
      reading(exposure, width, works, calibration, at) >= least
    }
  }

  claim total(exposures, width, works, calibration, at)
    >= least * coverage(exposures, width, works, at)
}

// Two stacks give one picture if they differ only in what stuck pixels read in their last frames.
pub proof fn pictures_alike(a: Stack, b: Stack) {
  last = a.exposures.size - 1

  require a.width == b.width, a.height == b.height, a.works == b.works, a.drift == b.drift
  require identical(a.calibration, b.calibration), last >= 0, b.exposures.size == last + 1
  require a.exposures[..last] == b.exposures[..last]
  require a.exposures[last].shift == b.exposures[last].shift
  require read_alike(a.exposures[last].pixels, b.exposures[last].pixels, a.works)

  claim identical(a.picture(), b.picture())

  prove every at in 0..a.sums.size { a.sums[at] == b.sums[at] and a.counts[at] == b.counts[at] }
}

// The same goes for the pictures that they've finished, whose last frames were `from_a` and
// `from_b`.
pub proof fn finished_alike(
  a: Stack,
  b: Stack,
  earlier: [Exposure],
  from_a: Exposure,
  from_b: Exposure,
  one: Picture,
  other: Picture,
) {
  require a.width == b.width, a.height == b.height, a.works == b.works
  require identical(a.calibration, b.calibration)
  require from_a.shift == from_b.shift, read_alike(from_a.pixels, from_b.pixels, a.works)
  require a.would_give(earlier + [from_a], one.drift, one)
  require b.would_give(earlier + [from_b], one.drift, other)

  claim identical(one, other)
}
