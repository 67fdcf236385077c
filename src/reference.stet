// What a stack's frames are aligned with. If they have specks, the dimmer features get the first
// say.

import ./alignment { Fit, Rejection }
import ./geometry { Offset, Shift }
import ./mean { Mean }
import ./specks { Frame }

pub type Reference {
  // The mean of the first frame, and of those that were placed as a whole.
  whole: Mean,

  // The mean without specks, since the dimmer features last changed. It's none if no speck has come
  // to set it apart from the whole, or if `steady` is 0.
  without_specks: Mean? = none,

  // How many rich frames in a row have been accepted with the same dimmer features. It runs on
  // across stacks, or a speck could hide a change of view early in each of them.
  steady: Int = 0,

  // How many accepted frames in a row have lacked the dimmer features that came before.
  unseen: Int = 0,

  // The variance of a pixel in the last rich frame.
  noise: F64,

  // The dimmer features that the last accepted frame lacked. It may just have been a bad frame.
  earlier: Replaced? = none,

  // Whether the dimmer features have moved apart from the specks, which then can't place a frame.
  specks_stray: Bool = false,

  // The shift that was reported for the last frame.
  pub readonly shift: Shift,
}

type Replaced { mean: Mean, steady: Int }

fn Replaced.fit(self, frame: Frame, reach: Int) -> Fit? {
  seen = frame.dim().pyramid
  @mean.judge(seen, @mean.match_dim(seen, reach)) catch _ { none }
}

// Where a frame lies compared with the stack's first frame, and which of its features say so.
pub data Placement { fit: Fit, by: Voters }
pub type Voters = whole | dim | earlier

pub fn Placement.shift(self) -> Shift { @fit.shift() }

pub fn Reference.new(take frame: Frame) -> Reference {
  claim result.shift == Shift {}

  (is_rich, noise) = (frame.is_rich(), frame.noise())
  Frame { whole, without_specks, .. } = take frame
  var fresh = Reference { whole: Mean.new(whole, Offset {}), noise, shift: Shift {} }
  rest = without_specks.map(image => Mean.new(image, Offset {}))
  if is_rich {
    (fresh.without_specks, fresh.steady) = (rest, 1)
  } else if rest is some(mean) {
    // It may be a flash, whose dimmer features can still place the next frame.
    var stopgap = mean
    stopgap.is_stopgap = true
    fresh.earlier = Replaced { mean: stopgap, steady: 0 }
  }

  fresh
}

fn Reference.dim(self) -> read Mean {
  if @without_specks is some(rest) { rest } else { @whole }
}

// Without specks in either, a frame's dimmer features are the whole of it.
fn Reference.has_specks(self, frame: Frame) -> Bool {
  @without_specks is not none or frame.without_specks is not none
}

// Dimmer features that have been steady for this many frames are the view, and aren't just
// blinking.
const held_frames = 5

// A bad frame or a flash only hides them briefly. After this many frames they're gone, or they're
// new in every frame, and it would waste time to look for earlier ones or for twins.
const gone_frames = 5

// A flash multiplies the variance by more than this.
const flash_noise = 2.0

pub fn Reference.locate(self, frame: Frame, reach: Int) -> Placement fails Rejection {
  seen = frame.dim().pyramid
  if frame.is_rich() and @earlier is some(before) and before.fit(frame, reach) is some(fit) {
    return Placement { fit, by: :earlier }
  }

  if @steady == 0 or not @has_specks(frame) { return @locate_whole(frame, reach) }

  has_held = max(@steady, @earlier?.steady else 0) >= held_frames
  may_have_twins = @unseen < gone_frames
  found = @dim().match_dim(seen, reach) catch _ {
    // If the frame's specks are all that there ever was, nothing has been replaced.
    if (has_held or @specks_stray) and @dim().would_show_in(seen) { fail :different_view }

    if @specks_stray { fail :too_little_detail }

    // In a small frame, most of a double image may lie beyond the search.
    if may_have_twins and @dim().has_twin_in_place(seen) { fail :different_view }

    return @locate_whole(frame, reach)
  }

  fit = @dim().judge(seen, found) catch reason {
    // Blinking can't make a twin of every feature, so no speck can vouch for that.
    if may_have_twins and reason is (:blurred | :different_view) {
      found.refuse_twins(seen, @dim().image.pyramid, none)
    }

    // A speck can place a lattice, a sample that's too faint, or one that only matched by chance.
    is_real = has_held or found.likeness() >= if frame.is_crowded() { 0.55 } else { 0.75 }
    if not is_real or reason is (:ambiguous | :too_little_detail) {
      if @specks_stray { fail reason }
      return @locate_whole(frame, reach)
    }

    // Among a few features, one that blinks can pass for a double image.
    if frame.is_crowded() and @dim().is_suddenly_blurred(seen, found) { fail :blurred }

    // Features may blink or bleach. So a speck can vouch for the frame, though it can't move it.
    placement = @locate_whole(frame, reach) catch _ { fail reason }
    apart = placement.fit.offset.minus(@dim().offset_of(found))
    if apart.x.hypot(apart.y) > 1.0 { fail reason }
    return placement
  }

  Placement { fit, by: :dim }
}

fn Reference.locate_whole(self, frame: Frame, reach: Int) -> Placement fails Rejection {
  Placement { fit: @whole.locate(frame.whole.pyramid, reach), by: :whole }
}

pub fn Reference.add(edit self, take frame: Frame, placement: Placement) {
  claim @shift == placement.shift()

  fit = placement.fit
  if @follow_dim(frame, placement) and edit @without_specks is some(rest) {
    if rest.is_stopgap {
      rest = Mean.new(frame.dim(), fit.offset)
    } else {
      rest.add(frame.dim().plane, fit)
    }
  }

  match placement.by {
    :whole => @whole.add(frame.whole.plane, fit)

    // A speck may have moved, so it isn't blended in. But it may have to place a later frame, by
    // which time it may have bleached.
    :dim | :earlier => @whole.keep_up_with(frame.whole.pyramid, fit.offset)
  }

  @shift = placement.shift()
}

// Makes a frame that suits this stack the first of the next.
pub fn Reference.start_again(edit self, take frame: Frame, placement: Placement) {
  claim @shift == Shift {}

  _ = @follow_dim(frame, placement)
  start = placement.fit.offset
  if edit @earlier is some(before) { before.mean.count_from(start) }
  if frame.is_rich() {
    @without_specks = frame.without_specks.map(rest => Mean.new(rest, Offset {}))
  } else if edit @without_specks is some(rest) {
    rest.count_from(start)
  }

  (@whole, @shift) = (Mean.new(frame.whole, Offset {}), Shift {})
}

// Notes whether an accepted frame has the same dimmer features as those before it, and returns
// whether it should be blended with them. No one frame makes them forgotten, since a speck would
// then place the next, and the sample may have moved apart from it.
fn Reference.follow_dim(edit self, frame: Frame, placement: Placement) -> Bool {
  if placement.by is :earlier and @earlier.take() is some(before) {
    (@without_specks, @steady) = (before.mean, before.steady)
  }

  has_specks = @has_specks(frame)
  if has_specks and @steady > 0 and @without_specks is none { @without_specks = copy @whole }

  if not frame.is_rich() {
    @unseen += 1

    // Frames after a flash are judged as before. But as features fade, the brightest pass for
    // specks, and what's left would seem another view.
    is_flash = frame.noise() > flash_noise * @noise and @unseen < gone_frames
    if not is_flash { @set_aside() }
    return false
  }

  @noise = frame.noise()
  if has_specks and placement.by is :whole {
    @unseen = if @steady == 0 { 0 } else { @unseen + 1 }
    @set_aside()
    (@without_specks, @steady) = (Mean.new(frame.dim(), placement.fit.offset), 1)
    return false
  }

  if has_specks and not @specks_stray {
    @specks_stray = @whole.disputes(frame.whole.pyramid, placement.fit)
  }

  (@steady, @unseen, @earlier) = (@steady + 1, 0, none)
  true
}

fn Reference.set_aside(edit self) {
  if @without_specks.take() is some(mean) { @earlier = Replaced { mean, steady: @steady } }
  if @unseen >= gone_frames { (@earlier, @specks_stray) = (none, false) }
  @steady = 0
}

// Returns whether so little of the first frame's view is left that it's time for a new stack.
pub fn Reference.is_left_behind(self, shift: Shift) -> Bool {
  // A cleaned frame has lost a pixel at each edge.
  plane = @whole.image.plane
  4 * shift.x.abs() > plane.width + 2 or 4 * shift.y.abs() > plane.height + 2
}

// Returns whether a frame only fits because of its brightest features, or of a spot or two.
pub fn Reference.may_be_another_view(self, frame: Frame, placement: Placement) -> Bool {
  fit = placement.fit
  (whole, dim) = (frame.whole.pyramid, frame.dim().pyramid)
  match placement.by {
    :whole => @whole.differs(whole, fit, frame.is_crowded()) or @whole.shares_little(whole, fit)

    // Specks that moved with the rest count as spots, and those that didn't mustn't drown it.
    :dim | :earlier => {
      known = if placement.by is :earlier and @earlier is some(before) {
        before.mean
      } else {
        @dim()
      }

      known.differs(dim, fit, true)
        or (known.shares_little(dim, fit) and @whole.shares_little(whole, fit))
    }
  }
}
