// Follows the sample from frame to frame, and decides what becomes of each one.

import ./alignment { Fit, Rejection, align }
import ./cleaning { Cleaned }
import ./detail { Pyramid }
import ./geometry { Offset, Shift }
import ./plane { Plane }
import ./scenery

// What became of a frame.
pub type Outcome =
  // It's the first frame of a new stack.
  | started
  // It was added to the stack at this shift.
  | added(Shift)
  | rejected(Rejection)

// The mean of a stack's cleaned frames. It never forgets the early ones, since with a mean of
// only recent frames, small errors would add up without limit. It hides what the first frame does.
type Reference {
  mean: Plane,
  counts: Plane,
  pyramid: Pyramid,
  frames: Int = 1,
  recent: Fit = Fit {},

  // The shift that was reported for the last frame.
  shift: Shift = Shift {},

  // How far the mean lies from the first frame, because each frame's shift was rounded.
  bias: Offset = Offset {},
}

fn Reference.new(take cleaned: Plane, take pyramid: Pyramid) -> Reference {
  counts = Plane { ..cleaned, values: List.filled(cleaned.values.size, F32(1)), mask: none }
  Reference { mean: cleaned, counts, pyramid }
}

// Finds where a frame lies compared with the stack's first frame.
fn Reference.locate(self, frame: Pyramid, reach: Int) -> Fit fails Rejection {
  fit = align(frame, @pyramid, @recent, reach)
  Fit { ..fit, offset: fit.offset.plus(@bias) }
}

fn Reference.add(edit self, cleaned: Plane, fit: Fit) {
  claim @shift == fit.shift()

  @shift = fit.shift()
  area = @mean.overlap(@shift)
  all = List.filled(area.width, u8(1))
  for y in 0..area.height {
    row = cleaned.row_in(area.moved(@shift), y)
    weights = if cleaned.mask is some(shown) {
      shown.row_in(area.moved(@shift), y)
    } else {
      all[..]
    }

    blend(row, weights, edit @mean.row_in(area, y), edit @counts.row_in(area, y))
  }

  @pyramid = Pyramid.of(@mean, @pyramid.filling)
  @frames += 1
  rounding = fit.offset.minus(Offset.of(@shift))
  @bias = @bias.plus(rounding.minus(@bias).times(1.0 / F64(@frames)))

  // One frame's contrast is noisy, so this is an average of the last few.
  @recent = Fit { ..fit, contrast: 0.75 * @recent.contrast + 0.25 * fit.contrast }
}

simd fn blend(values: [F32], weights: [u8], edit means: [F32], edit counts: [F32]) {
  require weights.size == values.size, means.size == values.size, counts.size == values.size

  for x in 0..values.size {
    counts[x] += F32(weights[x])
    means[x] += F32(weights[x]) * (values[x] - means[x]) / counts[x]
  }
}

// Returns whether so little of the first frame's view is left that it's time for a new stack.
fn Reference.is_left_behind(self, shift: Shift) -> Bool {
  // A cleaned frame has lost a pixel at each edge.
  4 * shift.x.abs() > @mean.width + 2 or 4 * shift.y.abs() > @mean.height + 2
}

// Returns whether a frame only fits because of its brightest features.
fn Reference.has_other_scenery(self, frame: Pyramid, fit: Fit) -> Bool {
  scenery.differs(frame, @pyramid, fit.offset.minus(@bias), fit.contrast)
}

// The latest of a run of frames that agree with each other, and not with the stack.
type Challenger { pyramid: Pyramid, frames: Int }

pub type Tracker {
  pub readonly max_step: Int,
  pub readonly settle_frames: Int,
  reference: Reference? = none,
  challenger: Challenger? = none,

  // The frames with detail that haven't suited the stack since one last did, oldest first.
  pub readonly misfits: ProofOnly<List<Pyramid>> = proof_only([]),
}
  claim if @challenger is some(last) {
    last.frames >= 1
      and ends_steadily(@misfits, last.frames, @max_step)
      and not ends_steadily(@misfits, last.frames + 1, @max_step)
      and identical(last.pyramid, @misfits[@misfits.size - 1])
  } else {
    @misfits.size == 0
  }

  claim every method {
    @max_step == old @max_step and @settle_frames == old @settle_frames
  }

pub spec fn is_within(shift: Shift, other: Shift, step: Int) -> Bool {
  -step <= shift.x - other.x <= step and -step <= shift.y - other.y <= step
}

// Says that a frame can be aligned with the one before it, and has only crept since then.
pub spec fn agrees(frame: Pyramid, previous: Pyramid, max_step: Int) -> Bool {
  drift_between(frame, previous, max_step) is some(shift) and is_within(shift, Shift {}, max_step)
}

// Says that the last `count` frames agree, each with the one before.
pub spec fn ends_steadily(frames: [Pyramid], count: Int, max_step: Int) -> Bool {
  count <= frames.size and every i in frames.size - count + 1..frames.size {
    agrees(frames[i], frames[i - 1], max_step)
  }
}

// Says that this frame would be the last of enough in a row that agree with each other.
pub spec fn Tracker.is_convinced_by(self, frame: Pyramid) -> Bool {
  ends_steadily(@misfits + [frame], @settle_frames, @max_step)
}

// Returns the shift of the last accepted frame.
pub spec fn Tracker.position(self) -> Shift? {
  if @reference is some(reference) { reference.shift } else { none }
}

// Returns what becomes of a frame that's to start a stack.
spec fn fresh_start(frame: Pyramid, max_step: Int) -> Outcome {
  _ = align(frame, frame, Fit {}, 2 * max_step) catch reason { return :rejected(reason) }
  :started
}

// Returns what `follow` would, and the tracker that it would leave.
pub spec fn Tracker.after(self, cleaned: Cleaned) -> (Outcome, Tracker) {
  var tracker = copy self
  outcome = tracker.follow(cleaned)
  (outcome, tracker)
}

pub fn Tracker.new(max_step: Int, settle_frames: Int) -> Tracker {
  Tracker { max_step, settle_frames }
}

pub fn Tracker.follow(edit self, take cleaned: Cleaned) -> Outcome {
  spec seen = (old cleaned).pyramid()

  claim if not seen.has_detail() {
    result == :rejected(:too_little_detail) and identical(self, old self)
  }

  // A jump is only believed once enough frames in a row have agreed on it.
  claim if result is :added(shift) {
    (old self).position() is some(last)
      and (is_within(shift, last, @max_step) or (old self).is_convinced_by(seen))
  }

  // The first frame that can be aligned with itself starts a stack.
  spec afresh = fresh_start(seen, old @max_step)
  claim if seen.has_detail() and old @reference is none { result == afresh }

  // Until a change has settled, a frame that has jumped or can't be aligned is rejected. Any other
  // is added, unless it has left the first frame's view behind or jumped to other scenery.
  claim if seen.has_detail() and old @reference is some(reference) {
    is_settled = (old self).is_convinced_by(seen)
    if reference.locate(seen, 2 * @max_step) returns fit {
      has_jumped = not is_within(fit.shift(), reference.shift, @max_step)
      if has_jumped and not is_settled {
        result == :rejected(:jolted(fit.shift()))
      } else if reference.is_left_behind(fit.shift())
          or (has_jumped and reference.has_other_scenery(seen, fit)) {
        result == afresh
      } else {
        result == :added(fit.shift())
      }
    } else if is_settled {
      result == afresh
    } else {
      result is :rejected(reason) and reference.locate(seen, 2 * @max_step) fails reason
    }
  }

  // A rejected frame isn't blended into what later ones are aligned with.
  claim match result {
    :started => @position() == Shift {} and @misfits.size == 0
    :added(shift) => @position() == shift and @misfits.size == 0
    :rejected(_) => identical(@reference, old @reference)
  }

  // Only a blank frame can come between those of a run. A rejected one always counts toward it,
  // unless it was to start a stack and couldn't.
  claim if result is :rejected(_) and seen.has_detail() and @position() is not none {
    identical(@misfits, old @misfits + [seen]) or (@misfits.size == 0 and result == afresh)
  }

  // A blank frame says nothing about the view, so it neither extends nor ends a challenger's run.
  frame = cleaned.pyramid()
  if not frame.has_detail() { return :rejected(:too_little_detail) }

  reference = @reference else return @start(cleaned.plane, frame)
  fit = reference.locate(frame, 2 * @max_step) catch reason {
    return if @has_settled(frame) { @start(cleaned.plane, frame) } else { :rejected(reason) }
  }

  is_jolted = fit.shift().distance_to(reference.shift) > @max_step
  if is_jolted and not @has_settled(frame) { return :rejected(:jolted(fit.shift())) }

  // A jump may have been a move to another view, so then the dimmer features have to agree too.
  @forget_misfits()
  if edit @reference is some(kept)
      and not kept.is_left_behind(fit.shift())
      and not (is_jolted and kept.has_other_scenery(frame, fit)) {
    kept.add(cleaned.plane, fit)
    return :added(fit.shift())
  }

  @start(cleaned.plane, frame)
}

// Makes a frame the new reference, unless it can't even be aligned with itself.
fn Tracker.start(edit self, take cleaned: Plane, take frame: Pyramid) -> Outcome {
  _ = align(frame, frame, Fit {}, 2 * @max_step) catch reason { return :rejected(reason) }

  @reference = Reference.new(cleaned, frame)
  @forget_misfits()
  :started
}

fn Tracker.forget_misfits(edit self) {
  @challenger = none
  @misfits = proof_only([])
}

// Notes a frame that doesn't suit the stack, and returns whether enough in a row have agreed.
fn Tracker.has_settled(edit self, frame: Pyramid) -> Bool {
  claim result == (old self).is_convinced_by(frame)
  claim identical(@misfits, old @misfits + [frame]) and identical(@reference, old @reference)

  frames = if @challenger is some(last) and @is_steady(frame, last.pyramid) {
    last.frames + 1
  } else {
    1
  }

  @challenger = Challenger { pyramid: frame, frames }
  @misfits = proof_only(@misfits + [frame])
  frames >= @settle_frames
}

fn Tracker.is_steady(self, frame: Pyramid, previous: Pyramid) -> Bool {
  drift_between(frame, previous, @max_step) is some(shift)
    and shift.distance_to(Shift {}) <= @max_step
}

fn drift_between(frame: Pyramid, previous: Pyramid, max_step: Int) -> Shift? {
  fit = align(frame, previous, Fit {}, 2 * max_step) catch _ { return none }
  fit.shift()
}
