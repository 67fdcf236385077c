// What a stack's frames are aligned with. If they have specks, the dimmer features get the first
// say.

import ./alignment { Fit, Match, Rejection }
import ./dim { DimFeatures }
import ./geometry { Offset, Shift }
import ./mean { Mean }
import ./placement { Placement }
import ./specks { Frame }

pub type Reference {
  // The mean of the first frame, and of those that were placed as a whole.
  whole: Mean,
  dim: DimFeatures,

  // The shift that was reported for the last frame.
  pub readonly shift: Shift,
}

pub fn Reference.new(take frame: Frame) -> Reference {
  claim result.shift == Shift {}

  dim = DimFeatures.new(frame)
  Reference { whole: Mean.new(take frame.whole, Offset {}), dim, shift: Shift {} }
}

// What the dimmer features make of a frame.
type Verdict =
  | placed(Placement)
  | rejected(Rejection)
  // They can't tell, so the whole frame decides.
  | undecided
  // They'd reject it, but they may only have blinked or bleached. So a speck can vouch for the
  // frame, though it can't move it.
  | doubtful(Doubt)

// Why the dimmer features would reject a frame, and where they'd put it otherwise.
type Doubt { reason: Rejection, offset: Offset }

// A speck that vouches for a frame has to put it within this many pixels of where they would.
const max_disagreement = 1.0

pub fn Reference.locate(self, frame: Frame, reach: Int) -> Placement fails Rejection {
  match @verdict_on(frame, reach) {
    :placed(placement) => placement
    :rejected(reason) => fail reason
    :undecided => @locate_whole(frame, reach)
    :doubtful(doubt) => {
      placement = @locate_whole(frame, reach) catch _ { fail doubt.reason }
      apart = placement.fit.offset.minus(doubt.offset)
      if apart.x.hypot(apart.y) > max_disagreement { fail doubt.reason }
      placement
    }
  }
}

fn Reference.locate_whole(self, frame: Frame, reach: Int) -> Placement fails Rejection {
  Placement { fit: @whole.locate(frame.whole.pyramid, reach), by: :whole }
}

fn Reference.verdict_on(self, frame: Frame, reach: Int) -> Verdict {
  if @fit_to_earlier(frame, reach) is some(fit) { return :placed(Placement { fit, by: :earlier }) }
  if not @dim.can_judge(frame) { return :undecided }

  (seen, known) = (frame.dim().pyramid, @dim.mean(@whole))
  found = known.match_dim(seen, reach) catch _ { return @verdict_without_match(frame) }
  fit = known.judge(seen, found) catch why { return @verdict_on_poor_match(frame, found, why) }
  :placed(Placement { fit, by: :dim })
}

// Returns where a frame lies, if it has the dimmer features that the last one lacked.
fn Reference.fit_to_earlier(self, frame: Frame, reach: Int) -> Fit? {
  if not frame.is_rich() { return none }

  (seen, known) = (frame.dim().pyramid, try @dim.earlier_mean())
  known.judge(seen, known.match_dim(seen, reach)) catch _ { none }
}

// The frame's dimmer features fit the known ones nowhere.
fn Reference.verdict_without_match(self, frame: Frame) -> Verdict {
  (seen, known) = (frame.dim().pyramid, @dim.mean(@whole))

  // If the frame's specks are all that there ever was, nothing has been replaced.
  if (@dim.have_held() or @dim.have_left_specks) and known.would_show_in(seen) {
    :rejected(:different_view)
  } else if @dim.have_left_specks {
    :rejected(:too_little_detail)
  } else if not @dim.are_gone() and known.has_twin_in_place(seen) {
    // In a small frame, most of a double image may lie beyond the search.
    :rejected(:different_view)
  } else {
    :undecided
  }
}

// Until the dimmer features have held, a match may be by chance unless it has this likeness. That's
// less likely among many.
const real_likeness = 0.75
const real_likeness_among_many = 0.55

// The frame's dimmer features fit the known ones somewhere, but aren't trusted for `reason`.
fn Reference.verdict_on_poor_match(self, frame: Frame, found: Match, reason: Rejection) -> Verdict {
  (seen, known) = (frame.dim().pyramid, @dim.mean(@whole))
  has_changed = reason is (:blurred | :different_view)

  // Blinking can't make a twin of every feature, so no speck can vouch for that.
  may_have_twins = has_changed and not @dim.are_gone()
  if may_have_twins and found.plain_twin(seen, known.image.pyramid) is some(why) {
    return :rejected(why)
  }

  least = if frame.has_many_features() { real_likeness_among_many } else { real_likeness }
  is_real = @dim.have_held() or found.likeness() >= least
  if not (has_changed and is_real) {
    // A speck can place a lattice, a sample that's too faint, or one that only matched by chance.
    if @dim.have_left_specks { :rejected(reason) } else { :undecided }
  } else if frame.has_many_features() and known.is_suddenly_blurred(seen, found) {
    // It takes many features, since among a few, one that blinks can pass for a double image.
    :rejected(:blurred)
  } else {
    :doubtful(Doubt { reason, offset: known.offset_of(found) })
  }
}

pub fn Reference.add(edit self, take frame: Frame, placement: Placement) {
  claim @shift == placement.shift()

  fit = placement.fit
  @dim.add(frame, placement, @whole)
  match placement.by {
    :whole => @whole.add(frame.whole.plane, fit)

    // A speck may have moved, so it isn't blended in. But it may have to place a later frame, by
    // which time it may have bleached.
    :dim | :earlier => @whole.keep_up_with(frame.whole.pyramid, fit.offset)
  }

  @shift = placement.shift()
}

// Makes a frame that suits this stack the first of the next.
pub fn Reference.start_again(edit self, take frame: Frame, placement: Placement) {
  claim @shift == Shift {}

  @dim.start_again(frame, placement, @whole)
  (@whole, @shift) = (Mean.new(frame.whole, Offset {}), Shift {})
}

// Returns whether so little of the first frame's view is left that it's time for a new stack.
pub fn Reference.is_left_behind(self, shift: Shift) -> Bool {
  // A cleaned frame has lost a pixel at each edge.
  plane = @whole.image.plane
  4 * shift.x.abs() > plane.width + 2 or 4 * shift.y.abs() > plane.height + 2
}

// Returns whether a frame only fits because of its brightest features, or of a spot or two.
pub fn Reference.may_be_another_view(self, frame: Frame, placement: Placement) -> Bool {
  fit = placement.fit
  (whole, dim) = (frame.whole.pyramid, frame.dim().pyramid)
  match placement.by {
    :whole =>
      @whole.differs(whole, fit, frame.has_many_features()) or @whole.shares_little(whole, fit)

    // Specks that moved with the rest count as spots, and those that didn't mustn't drown it.
    :dim | :earlier => {
      known = if placement.by is :earlier and @dim.earlier_mean() is some(mean) {
        mean
      } else {
        @dim.mean(@whole)
      }

      known.differs(dim, fit, true)
        or (known.shares_little(dim, fit) and @whole.shares_little(whole, fit))
    }
  }
}
