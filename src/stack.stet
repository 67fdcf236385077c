// Adds up aligned frames. The sums are integers, so nothing is rounded until a picture is made.

import ./geometry { Shift, Side }

// Where the sample was in one accepted frame, compared with the first frame of its stack.
pub data DriftPoint { frame: Int, shift: Shift }

// The average of a stack, in the view of its first frame. Pixels are listed row by row.
pub data Picture {
  width: Int,
  height: Int,

  // A pixel that no frame covered is NaN, so that it can't be taken for a dark one.
  mean: List<F32>,

  // How many frames each pixel averages.
  counts: List<u32>,
  drift: List<DriftPoint>,
}

// An accepted frame, as the claims remember it.
pub spec data Exposure { pixels: List<u16>, shift: Shift }

pub type Stack {
  pub readonly width: Side,
  pub readonly height: Side,

  // Which of the camera's pixels work.
  pub readonly usable: List<Bool>,
  sums: List<Int>,
  counts: List<u32>,
  pub readonly drift: List<DriftPoint> = [],
  pub readonly exposures: ProofOnly<List<Exposure>> = proof_only([]),
} where usable.size == width * height and sums.size == usable.size and counts.size == usable.size
  claim every at in 0..@sums.size {
    @sums[at] == total(@exposures, @width, @usable, at)
      and @counts[at] == coverage(@exposures, @width, @usable, at)
  }

// Returns what a frame read for the picture's pixel `at`, or none if it didn't cover that pixel.
pub spec fn reading(exposure: Exposure, width: Side, usable: [Bool], at: Int) -> u16? {
  x = at % width + exposure.shift.x
  y = at / width + exposure.shift.y
  if 0 <= x < width and usable.get(y * width + x) == true {
    exposure.pixels.get(y * width + x)
  } else {
    none
  }
}

pub spec fn total(exposures: [Exposure], width: Side, usable: [Bool], at: Int) -> Int {
  exposures.sum(exposure => Int(reading(exposure, width, usable, at) else 0))
}

pub spec fn coverage(exposures: [Exposure], width: Side, usable: [Bool], at: Int) -> Int {
  exposures.count(exposure => reading(exposure, width, usable, at) is not none)
}

pub fn Stack.new(width: Side, height: Side, usable: [Bool]) -> Stack {
  require usable.size == width * height
  claim result.width == width and result.height == height and result.usable == usable
  claim result.exposures.size == 0 and result.drift.is_empty()

  Stack {
    width,
    height,
    usable,
    sums: List.filled(usable.size, 0),
    counts: List.filled(usable.size, u32(0)),
  }
}

pub fn Stack.add(edit self, frame: Int, pixels: [u16], shift: Shift) {
  require pixels.size == @usable.size
  claim @exposures == old @exposures + [Exposure { pixels, shift }]
  claim @drift == old @drift + [DriftPoint { frame, shift }]

  // A shift keeps pixels in order, so each row is one run of the frame added to one of the stack.
  spec exposure = Exposure { pixels, shift }
  (left, right) = (max(0, -shift.x), min(@width, @width - shift.x))
  for y in 0..@height {
    invariant every at in 0..@sums.size {
      seen = if at < y * @width { reading(exposure, @width, @usable, at) } else { none }
      @sums[at] == (old @sums)[at] + Int(seen else 0)
        and @counts[at] == (old @counts)[at] + Int(seen is not none)
    }

    prove every at in y * @width..(y + 1) * @width {
      at / @width == y and at % @width == at - y * @width
    }

    if left >= right or not 0 <= y + shift.y < @height { continue }
    (start, end) = (y * @width + left, y * @width + right)
    offset = shift.y * @width + shift.x
    add_run(
      edit @sums[start..end],
      edit @counts[start..end],
      pixels[start + offset..end + offset],
      @usable[start + offset..end + offset],
    )
  }

  @drift.push(DriftPoint { frame, shift })
  @exposures = proof_only(@exposures + [Exposure { pixels, shift }])
}

simd fn add_run(edit sums: [Int], edit counts: [u32], pixels: [u16], usable: [Bool]) {
  require counts.size == sums.size, pixels.size == sums.size, usable.size == sums.size
  claim every i in 0..sums.size {
    sums[i] == (old sums)[i] + if usable[i] { Int(pixels[i]) } else { 0 }
      and counts[i] == (old counts)[i] + Int(usable[i])
  }

  for i in 0..sums.size {
    sums[i] += if usable[i] { Int(pixels[i]) } else { 0 }
    counts[i] += if usable[i] { 1 } else { 0 }
  }
}

pub fn Stack.picture(self) -> Picture {
  claim @is_shown_by(result)

  mean = List.filled_by(@sums.size, at => average(@sums[at], @counts[at]))
  Picture { width: @width, height: @height, mean, counts: @counts, drift: @drift }
}

// Says that each pixel is the average of exactly the frames that covered it.
pub spec fn Stack.is_shown_by(self, picture: Picture) -> Bool {
  picture.width == @width
    and picture.height == @height
    and picture.drift == @drift
    and picture.mean.size == @usable.size
    and picture.counts.size == @usable.size
    and every at in 0..@usable.size {
      count = coverage(@exposures, @width, @usable, at)
      sum = total(@exposures, @width, @usable, at)
      picture.counts[at] == count
        and identical(
          picture.mean[at],
          if count == 0 { F32.nan() } else { F32(F64(sum) / F64(count)) },
        )
    }
}

fn average(sum: Int, count: u32) -> F32 {
  if count == 0 { F32.nan() } else { F32(F64(sum) / F64(count)) }
}

// The edges never darken. If no frame read less than `least` for a pixel, then its exact average
// is at least that, however few of the frames covered it.
pub proof fn never_darkens(
  exposures: [Exposure],
  width: Side,
  usable: [Bool],
  at: Int,
  least: u16,
) {
  require every exposure in exposures {
    if reading(exposure, width, usable, at) is some(value) { value >= least }
  }

  claim total(exposures, width, usable, at) >= least * coverage(exposures, width, usable, at)
}
