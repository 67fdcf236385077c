// What a stack's frames are aligned with. If they have specks, the dimmer features get the first
// say.

import ./alignment { Fit, Rejection }
import ./dim { DimFeatures }
import ./geometry { Offset, Shift }
import ./mean { Mean }
import ./placement { Placement }
import ./specks { Frame }

pub type Reference {
  // The mean of the first frame, and of those that were placed as a whole.
  whole: Mean,
  dim: DimFeatures,

  // The shift that was reported for the last frame.
  pub readonly shift: Shift,
}

pub fn Reference.new(take frame: Frame) -> Reference {
  claim result.shift == Shift {}

  dim = DimFeatures.new(frame)
  Reference { whole: Mean.new(take frame.whole, Offset {}), dim, shift: Shift {} }
}

// Returns where a frame lies, if it has the dimmer features that the last one lacked.
fn Reference.fit_to_earlier(self, frame: Frame, reach: Int) -> Fit? {
  if not frame.is_rich() { return none }

  (seen, known) = (frame.dim().pyramid, try @dim.earlier_mean())
  known.judge(seen, known.match_dim(seen, reach)) catch _ { none }
}

pub fn Reference.locate(self, frame: Frame, reach: Int) -> Placement fails Rejection {
  if @fit_to_earlier(frame, reach) is some(fit) { return Placement { fit, by: :earlier } }
  if not @dim.can_judge(frame) { return @locate_whole(frame, reach) }

  (seen, known) = (frame.dim().pyramid, @dim.mean(@whole))
  (has_held, may_have_twins) = (@dim.have_held(), not @dim.are_gone())
  found = known.match_dim(seen, reach) catch _ {
    // If the frame's specks are all that there ever was, nothing has been replaced.
    if (has_held or @dim.have_left_specks) and known.would_show_in(seen) { fail :different_view }

    if @dim.have_left_specks { fail :too_little_detail }

    // In a small frame, most of a double image may lie beyond the search.
    if may_have_twins and known.has_twin_in_place(seen) { fail :different_view }

    return @locate_whole(frame, reach)
  }

  fit = known.judge(seen, found) catch reason {
    // Blinking can't make a twin of every feature, so no speck can vouch for that.
    if may_have_twins and reason is (:blurred | :different_view) {
      found.refuse_twins(seen, known.image.pyramid, none)
    }

    // A speck can place a lattice, a sample that's too faint, or one that only matched by chance.
    is_real = has_held or found.likeness() >= if frame.is_crowded() { 0.55 } else { 0.75 }
    if not is_real or reason is (:ambiguous | :too_little_detail) {
      if @dim.have_left_specks { fail reason }
      return @locate_whole(frame, reach)
    }

    // Among a few features, one that blinks can pass for a double image.
    if frame.is_crowded() and known.is_suddenly_blurred(seen, found) { fail :blurred }

    // Features may blink or bleach. So a speck can vouch for the frame, though it can't move it.
    placement = @locate_whole(frame, reach) catch _ { fail reason }
    apart = placement.fit.offset.minus(known.offset_of(found))
    if apart.x.hypot(apart.y) > 1.0 { fail reason }
    return placement
  }

  Placement { fit, by: :dim }
}

fn Reference.locate_whole(self, frame: Frame, reach: Int) -> Placement fails Rejection {
  Placement { fit: @whole.locate(frame.whole.pyramid, reach), by: :whole }
}

pub fn Reference.add(edit self, take frame: Frame, placement: Placement) {
  claim @shift == placement.shift()

  fit = placement.fit
  @dim.add(frame, placement, @whole)
  match placement.by {
    :whole => @whole.add(frame.whole.plane, fit)

    // A speck may have moved, so it isn't blended in. But it may have to place a later frame, by
    // which time it may have bleached.
    :dim | :earlier => @whole.keep_up_with(frame.whole.pyramid, fit.offset)
  }

  @shift = placement.shift()
}

// Makes a frame that suits this stack the first of the next.
pub fn Reference.start_again(edit self, take frame: Frame, placement: Placement) {
  claim @shift == Shift {}

  @dim.start_again(frame, placement, @whole)
  (@whole, @shift) = (Mean.new(frame.whole, Offset {}), Shift {})
}

// Returns whether so little of the first frame's view is left that it's time for a new stack.
pub fn Reference.is_left_behind(self, shift: Shift) -> Bool {
  // A cleaned frame has lost a pixel at each edge.
  plane = @whole.image.plane
  4 * shift.x.abs() > plane.width + 2 or 4 * shift.y.abs() > plane.height + 2
}

// Returns whether a frame only fits because of its brightest features, or of a spot or two.
pub fn Reference.may_be_another_view(self, frame: Frame, placement: Placement) -> Bool {
  fit = placement.fit
  (whole, dim) = (frame.whole.pyramid, frame.dim().pyramid)
  match placement.by {
    :whole => @whole.differs(whole, fit, frame.is_crowded()) or @whole.shares_little(whole, fit)

    // Specks that moved with the rest count as spots, and those that didn't mustn't drown it.
    :dim | :earlier => {
      known = if placement.by is :earlier and @dim.earlier_mean() is some(mean) {
        mean
      } else {
        @dim.mean(@whole)
      }

      known.differs(dim, fit, true)
        or (known.shares_little(dim, fit) and @whole.shares_little(whole, fit))
    }
  }
}
