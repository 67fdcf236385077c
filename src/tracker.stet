// Follows the sample from frame to frame, and decides what becomes of each one.

import ./alignment { Rejection }
import ./cleaning { Cleaned }
import ./geometry { Shift }
import ./placement { Placement }
import ./reference { Reference }
import ./specks { Frame }

// What became of a frame.
pub type Outcome =
  // It's the first frame of a new stack.
  | started
  // It was added to the stack at this shift.
  | added(Shift)
  | rejected(Rejection)

// The latest of a run of frames that agree with each other, and not with the stack.
type Challenger { frame: Frame, frames: Int }

pub type Tracker {
  pub readonly max_step: Int,
  pub readonly settle_frames: Int,
  reference: Reference? = none,
  challenger: Challenger? = none,

  // The frames with detail that haven't suited the stack since one last did, oldest first.
  pub readonly misfits: ProofOnly<List<Frame>> = proof_only([]),
}
  claim if @challenger is some(last) {
    last.frames >= 1
      and ends_steadily(@misfits, last.frames, @max_step)
      and not ends_steadily(@misfits, last.frames + 1, @max_step)
      and identical(last.frame, @misfits[@misfits.size - 1])
  } else {
    @misfits.size == 0
  }

  claim every method {
    @max_step == old @max_step and @settle_frames == old @settle_frames
  }

pub spec fn is_within(shift: Shift, other: Shift, step: Int) -> Bool {
  -step <= shift.x - other.x <= step and -step <= shift.y - other.y <= step
}

// Says that a frame can be aligned with the one before it, and has only crept since then.
pub spec fn agrees(frame: Frame, previous: Frame, max_step: Int) -> Bool {
  drift_between(frame, previous, max_step) is some(shift) and is_within(shift, Shift {}, max_step)
}

// Says that the last `count` frames agree, each with the one before.
pub spec fn ends_steadily(frames: [Frame], count: Int, max_step: Int) -> Bool {
  count <= frames.size and every i in frames.size - count + 1..frames.size {
    agrees(frames[i], frames[i - 1], max_step)
  }
}

// Says that this frame would be the last of enough in a row that agree with each other.
pub spec fn Tracker.is_convinced_by(self, frame: Frame) -> Bool {
  ends_steadily(@misfits + [frame], @settle_frames, @max_step)
}

// Returns the shift of the last accepted frame.
pub spec fn Tracker.position(self) -> Shift? {
  if @reference is some(reference) { reference.shift } else { none }
}

// Returns what becomes of a frame that's to start a stack.
spec fn fresh_start(frame: Frame, max_step: Int) -> Outcome {
  _ = Reference.new(frame).locate(frame, 2 * max_step) catch reason { return :rejected(reason) }
  :started
}

// Returns what `follow` would, and the tracker that it would leave.
pub spec fn Tracker.after(self, cleaned: Cleaned, is_open: Bool) -> (Outcome, Tracker) {
  var tracker = copy self
  outcome = tracker.follow(cleaned, is_open)
  (outcome, tracker)
}

pub fn Tracker.new(max_step: Int, settle_frames: Int) -> Tracker {
  Tracker { max_step, settle_frames }
}

// A stack that isn't open takes no more frames. They're still judged against it, so that a bad one
// can't start the next stack, and the first that suits it does.
pub fn Tracker.follow(edit self, take cleaned: Cleaned, is_open: Bool) -> Outcome {
  spec seen = Frame.of(old cleaned)

  claim if not seen.has_detail() {
    result == :rejected(:too_little_detail) and identical(self, old self)
  }

  // A jump is only believed once enough frames in a row have agreed on it.
  claim if result is :added(shift) {
    (old self).position() is some(last)
      and (is_within(shift, last, @max_step) or (old self).is_convinced_by(seen))
  }

  // The first frame that can be aligned with itself starts a stack.
  spec afresh = fresh_start(seen, old @max_step)
  claim if seen.has_detail() and old @reference is none { result == afresh }

  // Until a change has settled, a frame that has jumped or can't be aligned is rejected. Any other
  // is added, unless the stack is closed, or the frame has left the first one's view behind or may
  // have jumped to another.
  claim if seen.has_detail() and old @reference is some(reference) {
    is_settled = (old self).is_convinced_by(seen)
    if reference.locate(seen, 2 * @max_step) returns placement {
      has_jumped = not is_within(placement.shift(), reference.shift, @max_step)
      if has_jumped and not is_settled {
        result == :rejected(:jolted(placement.shift()))
      } else if not is_open
          or reference.is_left_behind(placement.shift())
          or (has_jumped and reference.may_be_another_view(seen, placement)) {
        result == afresh
      } else {
        result == :added(placement.shift())
      }
    } else if is_settled {
      result == afresh
    } else {
      result is :rejected(reason) and reference.locate(seen, 2 * @max_step) fails reason
    }
  }

  // A rejected frame isn't blended into what later ones are aligned with.
  claim match result {
    :started => @position() == Shift {} and @misfits.size == 0
    :added(shift) => @position() == shift and @misfits.size == 0
    :rejected(_) => identical(@reference, old @reference)
  }

  // Only a blank frame can come between those of a run. A rejected one always counts toward it,
  // unless it was to start a stack and couldn't.
  claim if result is :rejected(_) and seen.has_detail() and @position() is not none {
    identical(@misfits, old @misfits + [seen]) or (@misfits.size == 0 and result == afresh)
  }

  // A blank frame says nothing about the view, so it neither extends nor ends a challenger's run.
  frame = Frame.of(cleaned)
  if not frame.has_detail() { return :rejected(:too_little_detail) }

  reference = @reference else return @start_afresh(frame)
  placement = reference.locate(frame, 2 * @max_step) catch reason {
    return if @has_settled(frame) { @start_afresh(frame) } else { :rejected(reason) }
  }

  shift = placement.shift()
  is_jolted = shift.distance_to(reference.shift) > @max_step
  if is_jolted and not @has_settled(frame) { return :rejected(:jolted(shift)) }

  // A jump may have been a move to another view, so then enough features have to agree.
  @forget_misfits()
  if edit @reference is some(kept)
      and not (is_jolted and kept.may_be_another_view(frame, placement)) {
    if not is_open or kept.is_left_behind(shift) {
      return start_next_stack(edit kept, frame, placement, @max_step)
    }

    kept.add(frame, placement)
    return :added(shift)
  }

  @start_afresh(frame)
}

// Makes a frame the first of a new view, and forgets all that came before it.
fn Tracker.start_afresh(edit self, frame: Frame) -> Outcome {
  @reference = checked_reference(frame, @max_step) catch reason { return :rejected(reason) }
  @forget_misfits()
  :started
}

// Makes a frame that suits the stack the first of the next, which goes on with the same view.
fn start_next_stack(
  edit reference: Reference,
  frame: Frame,
  placement: Placement,
  max_step: Int,
) -> Outcome {
  _ = checked_reference(frame, max_step) catch reason { return :rejected(reason) }
  reference.start_again(frame, placement)
  :started
}

// No frame may start a stack if it can't even be aligned with itself.
fn checked_reference(frame: Frame, max_step: Int) -> Reference fails Rejection {
  fresh = Reference.new(frame)
  _ = fresh.locate(frame, 2 * max_step)
  fresh
}

fn Tracker.forget_misfits(edit self) {
  @challenger = none
  @misfits = proof_only([])
}

// Notes a frame that doesn't suit the stack, and returns whether enough in a row have agreed.
fn Tracker.has_settled(edit self, frame: Frame) -> Bool {
  claim result == (old self).is_convinced_by(frame)
  claim identical(@misfits, old @misfits + [frame]) and identical(@reference, old @reference)

  frames = if @challenger is some(last) and @is_steady(frame, last.frame) {
    last.frames + 1
  } else {
    1
  }

  @challenger = Challenger { frame, frames }
  @misfits = proof_only(@misfits + [frame])
  frames >= @settle_frames
}

fn Tracker.is_steady(self, frame: Frame, previous: Frame) -> Bool {
  drift_between(frame, previous, @max_step) is some(shift)
    and shift.distance_to(Shift {}) <= @max_step
}

fn drift_between(frame: Frame, previous: Frame, max_step: Int) -> Shift? {
  placement = Reference.new(previous).locate(frame, 2 * max_step) catch _ { return none }
  placement.shift()
}
