// Follows the sample from frame to frame, and decides what becomes of each one.

import ./alignment { Fit, Rejection, align }
import ./cleaning { Cleaned }
import ./detail { Pyramid }
import ./geometry { Offset, Shift }
import ./plane { Plane }

// What became of a frame.
pub type Outcome =
  // It's the first frame of a new stack.
  | started
  // It was added to the stack at this shift.
  | added(Shift)
  | rejected(Rejection)

// The mean of a stack's cleaned frames. It never forgets the early ones, since with a mean of
// only recent frames, small errors would add up without limit.
type Reference {
  mean: Plane,
  counts: Plane,
  pyramid: Pyramid,
  frames: Int = 1,
  recent: Fit = Fit {},

  // How far the mean lies from the first frame, because each frame's shift was rounded.
  bias: Offset = Offset {},
}

fn Reference.new(take cleaned: Plane, take pyramid: Pyramid) -> Reference {
  counts = Plane { ..cleaned, values: List.filled(cleaned.values.size, F32(1)) }
  Reference { mean: cleaned, counts, pyramid }
}

// Finds where a frame lies compared with the stack's first frame.
fn Reference.locate(self, frame: Pyramid, reach: Int) -> Fit fails Rejection {
  fit = align(frame, @pyramid, @recent, reach)
  Fit { ..fit, offset: fit.offset.plus(@bias) }
}

fn Reference.add(edit self, cleaned: Plane, fit: Fit) {
  area = @mean.overlap(fit.shift())
  for y in 0..area.height {
    row = cleaned.row_in(area.moved(fit.shift()), y)
    blend(row, edit @mean.row_in(area, y), edit @counts.row_in(area, y))
  }

  @pyramid = Pyramid.of(@mean)
  @frames += 1
  rounding = fit.offset.minus(Offset.of(fit.shift()))
  @bias = @bias.plus(rounding.minus(@bias).times(1.0 / F64(@frames)))

  // One frame's contrast is noisy, so this is an average of the last few.
  @recent = Fit { ..fit, contrast: 0.75 * @recent.contrast + 0.25 * fit.contrast }
}

simd fn blend(values: [F32], edit means: [F32], edit counts: [F32]) {
  require means.size == values.size, counts.size == values.size

  for x in 0..values.size {
    counts[x] += 1.0
    means[x] += (values[x] - means[x]) / counts[x]
  }
}

// Returns whether so little of the first frame's view is left that it's time for a new stack.
fn Reference.is_left_behind(self, shift: Shift) -> Bool {
  // A cleaned frame has lost a pixel at each edge.
  4 * shift.x.abs() > @mean.width + 2 or 4 * shift.y.abs() > @mean.height + 2
}

// The latest of a run of frames that agree with each other, and not with the stack.
type Challenger { pyramid: Pyramid, frames: Int }

pub type Tracker {
  max_step: Int,
  settle_frames: Int,
  reference: Reference? = none,
  challenger: Challenger? = none,
}

pub fn Tracker.new(max_step: Int, settle_frames: Int) -> Tracker {
  Tracker { max_step, settle_frames }
}

pub fn Tracker.follow(edit self, take cleaned: Cleaned) -> Outcome {
  claim if not cleaned.pyramid().has_detail() { result == :rejected(:too_little_detail) }

  // A blank frame says nothing about the view, so it neither extends nor ends a challenger's run.
  frame = cleaned.pyramid()
  if not frame.has_detail() { return :rejected(:too_little_detail) }

  reference = @reference else return @start(cleaned.plane, frame)
  fit = reference.locate(frame, 2 * @max_step) catch reason {
    return if @has_settled(frame) { @start(cleaned.plane, frame) } else { :rejected(reason) }
  }

  is_jolted = fit.shift().distance_to(reference.recent.shift()) > @max_step
  is_left_behind = reference.is_left_behind(fit.shift())
  if is_jolted and not @has_settled(frame) { return :rejected(:jolted(fit.shift())) }
  if is_left_behind { return @start(cleaned.plane, frame) }

  if edit @reference is some(kept) { kept.add(cleaned.plane, fit) }
  @challenger = none
  :added(fit.shift())
}

// Makes a frame the new reference, unless it can't even be aligned with itself.
fn Tracker.start(edit self, take cleaned: Plane, take frame: Pyramid) -> Outcome {
  _ = align(frame, frame, Fit {}, 2 * @max_step) catch reason { return :rejected(reason) }

  @reference = Reference.new(cleaned, frame)
  @challenger = none
  :started
}

// Notes a frame that doesn't suit the stack, and returns whether enough in a row have agreed.
fn Tracker.has_settled(edit self, frame: Pyramid) -> Bool {
  frames = if @challenger is some(last) and @is_steady(frame, last.pyramid) {
    last.frames + 1
  } else {
    1
  }

  @challenger = Challenger { pyramid: frame, frames }
  frames >= @settle_frames
}

fn Tracker.is_steady(self, frame: Pyramid, previous: Pyramid) -> Bool {
  fit = align(frame, previous, Fit {}, 2 * @max_step) catch _ { return false }
  fit.shift().distance_to(Shift {}) <= @max_step
}
