// What's known of each of a camera's pixels: its dark level, its sensitivity and whether it works.

import ./geometry { Pixel, Side }

// Why a calibration wasn't made.
pub type BadCalibration =
  // The width or the height isn't from 64 to 65,535.
  | frame_size
  // The hot margin isn't from 0 to 65,535.
  | hot_margin
  // There are fewer than 10.
  | too_few_dark_frames
  // There are from 1 to 9.
  | too_few_flat_frames
  // The 90th percentile of the responses is under 100 counts.
  | flats_too_dim
  // There aren't width times height dark levels, or as many sensitivities.
  | wrong_length
  | found_pixel_outside_frame
  // A dark level isn't a number from 0 to 65,535.
  | dark_level
  // The sensitivity of a pixel that isn't found stuck isn't a number from 0.25 to 4.
  | sensitivity

pub type Calibration {
  pub readonly width: Side,
  pub readonly height: Side,
  pub readonly dark: List<F64>,
  pub readonly sensitivity: List<F64>,
  pub readonly works: List<Bool>,
} where dark.size == width * height and sensitivity.size == dark.size and works.size == dark.size
  claim every at in 0..@dark.size {
    0.0 <= @dark[at] <= 65_535.0 and (not @works[at] or 0.25 <= @sensitivity[at] <= 4.0)
  }

pub fn is_workable(sensitivity: F64) -> Bool { 0.25 <= sensitivity <= 4.0 }

pub spec fn is_among(pixels: [Pixel], width: Int, at: Int) -> Bool {
  pixels.any(pixel => pixel.y * width + pixel.x == at)
}

// Makes a calibration from the values that were read back from one. They're listed row by row.
export fn Calibration.new(
  width: Int,
  height: Int,
  take dark_levels: List<F64>,
  take sensitivities: List<F64>,
  found: [Pixel],
) -> Calibration fails BadCalibration {
  spec levels = old dark_levels
  spec shares = old sensitivities

  claim succeeds
    == (64 <= width <= 65_535
      and 64 <= height <= 65_535
      and levels.size == width * height
      and shares.size == width * height
      and found.all(pixel => 0 <= pixel.x < width and 0 <= pixel.y < height)
      and every at in 0..levels.size {
        0.0 <= levels[at] <= 65_535.0 and (0.25 <= shares[at] <= 4.0 or is_among(found, width, at))
      })

  claim if succeeds {
    result.width == width
      and result.height == height
      and identical(result.dark, levels)
      and identical(result.sensitivity, shares)
      and every at, pixel_works in result.works { pixel_works == not is_among(found, width, at) }
  }

  across = Side.of(width) else fail :frame_size
  down = Side.of(height) else fail :frame_size
  size = across * down
  if dark_levels.size != size or sensitivities.size != size { fail :wrong_length }

  var works = List.filled(size, true)
  for pixel in found {
    if not (0 <= pixel.x < across and 0 <= pixel.y < down) { fail :found_pixel_outside_frame }
    works[pixel.y * across + pixel.x] = false
  }

  for at in 0..size {
    if not 0.0 <= dark_levels[at] <= 65_535.0 { fail :dark_level }
    if works[at] and not is_workable(sensitivities[at]) { fail :sensitivity }
  }

  Calibration { width: across, height: down, dark: dark_levels, sensitivity: sensitivities, works }
}

// Returns the width and the height of its frames.
export fn Calibration.size(self) -> (Int, Int) { (@width, @height) }

// Returns what each pixel reads in the dark, row by row.
export fn Calibration.dark_levels(self) -> [F64] { @dark }

// Returns each pixel's response to light as a part of the 90th percentile of all, row by row.
export fn Calibration.sensitivities(self) -> [F64] { @sensitivity }

// Returns the pixels that were found stuck, row by row.
export fn Calibration.found(self) -> List<Pixel> {
  claim result.all(pixel => 0 <= pixel.x < @width and 0 <= pixel.y < @height)
  claim every at, pixel_works in @works { pixel_works == not is_among(result, @width, at) }

  var found = List<Pixel>()
  for at, pixel_works in @works {
    if not pixel_works { found.push(Pixel { x: at % @width, y: at / @width }) }
  }

  found
}

// A corrected reading is a whole number of steps, so that adding them up rounds nothing.
pub const steps_per_count = 1024

// No working pixel's corrected reading is this far from zero.
const max_steps = 4 * 65_536 * steps_per_count

// Returns the corrected reading of the camera's pixel `at`, in steps. A found pixel has none, and
// what's returned for it means nothing.
pub inline fn Calibration.corrected(self, at: Int, reading: u16) -> i32 {
  in_steps(reading, @dark[at], @sensitivity[at])
}

inline fn in_steps(reading: u16, dark: F64, sensitivity: F64) -> i32 {
  steps = (F64(reading) - dark) / sensitivity * F64(steps_per_count)
  i32(steps.round().to_int_clamped(-max_steps, max_steps))
}

// Corrects a run of readings that begins at the camera's pixel `first`.
pub simd fn Calibration.correct(self, first: Int, readings: [u16], edit out: [i32]) {
  require out.size == readings.size, 0 <= first <= @dark.size - readings.size
  claim every i, reading in readings { out[i] == @corrected(first + i, reading) }

  (dark, sensitivity) = (@dark[first..first + out.size], @sensitivity[first..first + out.size])
  for i in 0..out.size { out[i] = in_steps(readings[i], dark[i], sensitivity[i]) }
}

pub fn Calibration.corrected_frame(self, pixels: [u16]) -> List<i32> {
  require pixels.size == @dark.size
  claim result.size == pixels.size
  claim every at, pixel in pixels { result[at] == @corrected(at, pixel) }

  var out = List.filled(pixels.size, i32(0))
  @correct(0, pixels, edit out)
  out
}

// A working pixel's corrected reading is never clipped, and is right to half a step.
pub proof fn corrects_closely(known: Calibration, at: Int, reading: u16) {
  require 0 <= at < known.works.size, known.works[at]

  spec exact = (F64(reading) - known.dark[at]) / known.sensitivity[at]
  claim (F64(known.corrected(at, reading)) / 1024.0 - exact).abs() <= 0.0005

  rounds_closely(reading, known.dark[at], known.sensitivity[at])
}

proof fn rounds_closely(reading: u16, dark: F64, sensitivity: F64) {
  require 0.0 <= dark <= 65_535.0, 0.25 <= sensitivity <= 4.0

  spec exact = (F64(reading) - dark) / sensitivity
  claim (F64(in_steps(reading, dark, sensitivity)) / 1024.0 - exact).abs() <= 0.0005
}

// What's read back from a calibration makes the very same one again.
pub proof fn can_be_kept(known: Calibration) {
  (width, height) = (known.size().0, known.size().1)
  claim Calibration.new(
    width,
    height,
    known.dark_levels(),
    known.sensitivities(),
    known.found(),
  ) returns again and identical(again, known)
}
