// Measures a camera from dark and flat frames. Levels are compared as whole numbers, so that
// rounding can't tip a pixel that's just on a limit.

import sorted
import ./calibration { BadCalibration, Calibration, is_workable }
import ./geometry { Pixel, Side, WrongSize }

pub const default_hot_margin = 200

const min_frames = 10

// In counts.
const min_response = 100

// What each pixel has read in the frames of one kind.
type Tally { sums: List<Int>, lowest: List<u16>, highest: List<u16>, frames: Size = 0 }
  where lowest.size == sums.size and highest.size == sums.size

fn Tally.new(size: Size) -> Tally {
  Tally {
    sums: List.filled(size, 0),
    lowest: List.filled(size, u16.max_value()),
    highest: List.filled(size, u16(0)),
  }
}

fn Tally.add(edit self, pixels: [u16]) fails WrongSize {
  if pixels.size != @sums.size { fail WrongSize { expected: @sums.size, given: pixels.size } }

  for at, pixel in pixels {
    @sums[at] += pixel
    @lowest[at] = min(@lowest[at], pixel)
    @highest[at] = max(@highest[at], pixel)
  }

  @frames += 1
}

// A pixel's mean leaves out its highest and lowest readings. It's this sum over `kept_frames`.
fn Tally.kept_sum(self, at: Int) -> Int { @sums[at] - @lowest[at] - @highest[at] }

fn Tally.kept_frames(self) -> Int { @frames - 2 }

// Takes in frames for a calibration, in any order. Its memory doesn't grow with their number.
pub type Calibrator { width: Side, height: Side, darks: Tally, flats: Tally }
  claim @darks.sums.size == @width * @height and @flats.sums.size == @width * @height

// Makes a calibrator for frames of this size, from 64 to 65,535 pixels each way.
export fn Calibrator.new(width: Int, height: Int) -> Calibrator fails BadCalibration {
  across = Side.of(width) else fail :frame_size
  down = Side.of(height) else fail :frame_size
  Calibrator {
    width: across,
    height: down,
    darks: Tally.new(across * down),
    flats: Tally.new(across * down),
  }
}

// Adds a frame that was taken with the shutter closed. Its pixels are listed row by row.
export fn Calibrator.add_dark(edit self, pixels: [u16]) fails WrongSize {
  claim fails == (pixels.size != @width * @height)
  claim if fails { identical(self, old self) } else { @darks.frames == old @darks.frames + 1 }
  claim identical(@flats, old @flats)

  @darks.add(pixels)
}

// Adds a frame that was taken in even light.
export fn Calibrator.add_flat(edit self, pixels: [u16]) fails WrongSize {
  claim fails == (pixels.size != @width * @height)
  claim if fails { identical(self, old self) } else { @flats.frames == old @flats.frames + 1 }
  claim identical(@darks, old @darks)

  @flats.add(pixels)
}

// Makes a calibration from the frames so far. A pixel is found stuck if all its dark readings are
// more than `hot_margin` counts above the median dark level, or if its sensitivity is under 0.25 or
// over 4.
export fn Calibrator.calibration(self, hot_margin: Int = default_hot_margin) -> Calibration
    fails BadCalibration {
  claim if succeeds {
    0 <= hot_margin <= 65_535
      and @darks.frames >= 10
      and (@flats.frames == 0 or @flats.frames >= 10)
  }

  if not 0 <= hot_margin <= 65_535 { fail :hot_margin }
  if @darks.frames < min_frames { fail :too_few_dark_frames }
  if 0 < @flats.frames < min_frames { fail :too_few_flat_frames }

  size = @width * @height
  sensitivities = if @flats.frames == 0 { List.filled(size, 1.0) } else { @sensitivities() }

  frames = @darks.kept_frames()
  dark_sums = List.filled_by(size, at => @darks.kept_sum(at))
  hot_above = ranked(dark_sums, size / 2) + hot_margin * frames
  var found = List<Pixel>()
  for at, lowest in @darks.lowest {
    if lowest * frames > hot_above or not is_workable(sensitivities[at]) {
      found.push(Pixel { x: at % @width, y: at / @width })
    }
  }

  dark_levels = dark_sums.map(sum => F64(sum) / F64(frames))
  Calibration.new(@width, @height, dark_levels, sensitivities, found)
}

fn Calibrator.sensitivities(self) -> List<F64> fails BadCalibration {
  // Each is multiplied by both numbers of frames.
  (darks, flats) = (@darks.kept_frames(), @flats.kept_frames())
  responses = List.filled_by(@width * @height, at => {
    @flats.kept_sum(at) * darks - @darks.kept_sum(at) * flats
  })

  usual = ranked(responses, 9 * responses.size / 10)
  if usual < min_response * darks * flats { fail :flats_too_dim }
  responses.map(response => F64(response) / F64(usual))
}

// Returns the value that's number `rank`, counting from 0 in rising order.
fn ranked(values: [Int], rank: Int) -> Int {
  var arranged = copy values
  sorted.select_nth(edit arranged, rank, (a, b) => a < b)
  arranged[rank]
}
