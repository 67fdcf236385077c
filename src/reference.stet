// What a stack's frames are aligned with. If they have specks, the dimmer features get the first
// say.

import ./alignment { Fit, Match, Rejection }
import ./detail { Pyramid }
import ./geometry { Offset, Shift }
import ./plane { Plane }
import ./scenery
import ./search
import ./specks { Frame, Image }
import ./twins

// The mean of some cleaned frames. It never forgets the early ones, since with a mean of only
// recent frames, small errors would add up without limit. It hides what the first of them does.
type Mean {
  image: Frozen<Image>,

  // It has no values until there's a second frame, which there often never is.
  counts: Plane,
  frames: Int = 1,

  // How the last frames fitted it.
  recent: Fit = Fit {},
  last_contrast: F64 = 1.0,

  // The shift of its first frame in the stack.
  origin: Shift,

  // How far it lies from there, because each frame's shift was rounded.
  bias: Offset,

  // Whether it's only to place the next rich frame. It's of a flash, or of an earlier stack, whose
  // view the sample will soon have left.
  is_stopgap: Bool = false,
}

// Begins with an image that lies at `offset` in the stack.
fn Mean.new(take image: Frozen<Image>, offset: Offset) -> Mean {
  (width, height, origin) = (image.plane.width, image.plane.height, offset.rounded())
  counts = Plane { width, height, values: [] }
  Mean { image, counts, origin, bias: offset.minus(Offset.of(origin)) }
}

// Returns where the mean lies in the stack.
fn Mean.offset(self) -> Offset { Offset.of(@origin).plus(@bias) }

// Counts its place from `start`, which is where a new stack begins in the old one.
fn Mean.count_from(edit self, start: Offset) {
  offset = @offset().minus(start)
  (@origin, @bias) = (offset.rounded(), offset.minus(Offset.of(offset.rounded())))
  @is_stopgap = true
}

fn Mean.in_stack(self, fit: Fit) -> Fit { Fit { ..fit, offset: fit.offset.plus(@offset()) } }

fn Mean.locate(self, frame: Pyramid, reach: Int) -> Fit fails Rejection {
  @in_stack(alignment.align(frame, @image.pyramid, @recent, reach))
}

fn Mean.match_dim(self, frame: Pyramid, reach: Int) -> Match fails Rejection {
  alignment.best_match(frame, @image.pyramid, @recent, reach, avoids_noise: true)
}

fn Mean.fit_dim(self, frame: Pyramid, reach: Int) -> Fit? {
  @in_stack(@match_dim(frame, reach).judged(frame, @image.pyramid, @recent)) catch _ { none }
}

fn Mean.add(edit self, cleaned: Plane, fit: Fit) {
  shift = Shift { x: fit.shift().x - @origin.x, y: fit.shift().y - @origin.y }
  if @frames == 1 {
    @counts.values = List.filled(@image.plane.values.size, F32(1))
  }

  @image.edit_value(image => {
    blend_in(cleaned, shift, edit image.plane, edit @counts)
    image.pyramid = Pyramid.of(image.plane, image.pyramid.filling)
  })

  @frames += 1
  rounding = fit.offset.minus(Offset.of(fit.shift()))
  @bias = @bias.plus(rounding.minus(@bias).times(1.0 / F64(@frames)))
  @note(fit)
}

// Remembers how the latest frame fitted.
fn Mean.note(edit self, fit: Fit) {
  // One frame's contrast is noisy, so this is an average of the last few.
  contrast = 0.75 * @recent.contrast + 0.25 * fit.contrast
  @recent = Fit { offset: fit.offset.minus(Offset.of(@origin)), contrast }
  @last_contrast = fit.contrast
}

fn blend_in(cleaned: Plane, shift: Shift, edit mean: Plane, edit counts: Plane) {
  area = mean.overlap(shift)
  all = List.filled(area.width, u8(1))
  for y in 0..area.height {
    row = cleaned.row_in(area.moved(shift), y)
    weights = if cleaned.mask is some(shown) { shown.row_in(area.moved(shift), y) } else { all[..] }
    blend(row, weights, edit mean.row_in(area, y), edit counts.row_in(area, y))
  }
}

simd fn blend(values: [F32], weights: [u8], edit means: [F32], edit counts: [F32]) {
  require weights.size == values.size, means.size == values.size, counts.size == values.size

  for x in 0..values.size {
    counts[x] += F32(weights[x])
    means[x] += F32(weights[x]) * (values[x] - means[x]) / counts[x]
  }
}

pub type Reference {
  // The mean of the first frame, and of those that were placed as a whole.
  whole: Mean,

  // The mean without specks, since the dimmer features last changed. It's none if no speck has come
  // to set it apart from the whole, or if `steady` is 0.
  without_specks: Mean? = none,

  // How many rich frames in a row have been accepted with the same dimmer features. It runs on
  // across stacks, or a speck could hide a change of view early in each of them.
  steady: Int = 0,

  // How many accepted frames in a row have lacked the dimmer features that came before.
  unseen: Int = 0,

  // The variance of a pixel in the last rich frame.
  noise: F64,

  // The dimmer features that the last accepted frame lacked. It may just have been a bad frame.
  earlier: Replaced? = none,

  // Whether the dimmer features have moved apart from the specks, which then can't place a frame.
  specks_stray: Bool = false,

  // The shift that was reported for the last frame.
  pub readonly shift: Shift,
}

type Replaced { mean: Mean, steady: Int }

// Where a frame lies compared with the stack's first frame, and which of its features say so.
pub data Placement { fit: Fit, by: Voters }
pub type Voters = whole | dim | earlier

pub fn Placement.shift(self) -> Shift { @fit.shift() }

pub fn Reference.new(take frame: Frame) -> Reference {
  claim result.shift == Shift {}

  (is_rich, noise) = (frame.is_rich(), frame.noise())
  Frame { whole, without_specks, .. } = take frame
  var fresh = Reference { whole: Mean.new(whole, Offset {}), noise, shift: Shift {} }
  rest = without_specks.map(image => Mean.new(image, Offset {}))
  if is_rich {
    (fresh.without_specks, fresh.steady) = (rest, 1)
  } else {
    // It may be a flash, whose dimmer features can still place the next frame.
    fresh.earlier =
      rest.map(mean => Replaced { mean: Mean { ..mean, is_stopgap: true }, steady: 0 })
  }

  fresh
}

fn Reference.dim(self) -> read Mean {
  if @without_specks is some(rest) { rest } else { @whole }
}

// Without specks in either, a frame's dimmer features are the whole of it.
fn Reference.has_specks(self, frame: Frame) -> Bool {
  @without_specks is not none or frame.without_specks is not none
}

// Dimmer features that have been steady for this many frames are the view, and aren't just
// blinking.
const held_frames = 5

// A bad frame or a flash only hides them briefly. After this many frames they're gone, or they're
// new in every frame, and it would waste time to look for earlier ones or for twins.
const gone_frames = 5

// A flash multiplies the variance by more than this.
const flash_noise = 2.0

pub fn Reference.locate(self, frame: Frame, reach: Int) -> Placement fails Rejection {
  seen = frame.dim().pyramid
  if frame.is_rich()
      and @earlier is some(before)
      and before.mean.fit_dim(seen, reach) is some(fit) {
    return Placement { fit, by: :earlier }
  }

  if @steady == 0 or not @has_specks(frame) { return @locate_whole(frame, reach) }

  (known, recent) = (@dim().image.pyramid, @dim().recent)
  has_held = max(@steady, @earlier?.steady else 0) >= held_frames
  may_have_twins = @unseen < gone_frames
  found = @dim().match_dim(seen, reach) catch _ {
    // If the frame's specks are all that there ever was, nothing has been replaced.
    if (has_held or @specks_stray) and alignment.would_show(seen, known, recent) {
      fail :different_view
    }

    if @specks_stray { fail :too_little_detail }

    // In a small frame, most of a double image may lie beyond the search.
    if may_have_twins
        and twins.which_is_doubled(seen, known, 0, recent.offset, none) is not :neither {
      fail :different_view
    }

    return @locate_whole(frame, reach)
  }

  fit = found.judged(seen, known, recent) catch reason {
    // Blinking can't make a twin of every feature, so no speck can vouch for that.
    if may_have_twins and reason is (:blurred | :different_view) {
      found.refuse_twins(seen, known, none)
    }

    // A speck can place a lattice, a sample that's too faint, or one that only matched by chance.
    is_real = has_held or found.likeness() >= if frame.is_crowded() { 0.55 } else { 0.75 }
    if not is_real or reason is (:ambiguous | :too_little_detail) {
      if @specks_stray { fail reason }
      return @locate_whole(frame, reach)
    }

    // Among a few features, one that blinks can pass for a double image.
    if frame.is_crowded() and @dim().is_suddenly_blurred(seen, found) { fail :blurred }

    // Features may blink or bleach. So a speck can vouch for the frame, though it can't move it.
    placement = @locate_whole(frame, reach) catch _ { fail reason }
    apart = placement.fit.offset.minus(found.offset().plus(@dim().offset()))
    if apart.x.hypot(apart.y) > 1.0 { fail reason }
    return placement
  }

  Placement { fit: @dim().in_stack(fit), by: :dim }
}

// Compares the frame's contrast with the very last one's, so that quick bleaching doesn't count.
fn Mean.is_suddenly_blurred(self, frame: Pyramid, found: Match) -> Bool {
  last = Fit { ..@recent, contrast: @last_contrast }
  _ = found.judged(frame, @image.pyramid, last) catch reason { return reason is :blurred }
  false
}

fn Reference.locate_whole(self, frame: Frame, reach: Int) -> Placement fails Rejection {
  Placement { fit: @whole.locate(frame.whole.pyramid, reach), by: :whole }
}

pub fn Reference.add(edit self, take frame: Frame, placement: Placement) {
  claim @shift == placement.shift()

  fit = placement.fit
  if @follow_dim(frame, placement) and edit @without_specks is some(rest) {
    if rest.is_stopgap {
      rest = Mean.new(frame.dim(), fit.offset)
    } else {
      rest.add(frame.dim().plane, fit)
    }
  }

  match placement.by {
    :whole => @whole.add(frame.whole.plane, fit)

    // A speck may have moved, so it isn't blended in. But it may have to place a later frame, by
    // which time it may have bleached.
    :dim | :earlier => {
      contrast = alignment.rough_contrast(frame.whole.pyramid, @whole.image.pyramid, @whole.recent)
      @whole.note(Fit { ..fit, contrast })
    }
  }

  @shift = placement.shift()
}

// Makes a frame that suits this stack the first of the next.
pub fn Reference.start_again(edit self, take frame: Frame, placement: Placement) {
  claim @shift == Shift {}

  _ = @follow_dim(frame, placement)
  start = placement.fit.offset
  if edit @earlier is some(before) { before.mean.count_from(start) }
  if frame.is_rich() {
    @without_specks = frame.without_specks.map(rest => Mean.new(rest, Offset {}))
  } else if edit @without_specks is some(rest) {
    rest.count_from(start)
  }

  (@whole, @shift) = (Mean.new(frame.whole, Offset {}), Shift {})
}

// Notes whether an accepted frame has the same dimmer features as those before it, and returns
// whether it should be blended with them. No one frame makes them forgotten, since a speck would
// then place the next, and the sample may have moved apart from it.
fn Reference.follow_dim(edit self, frame: Frame, placement: Placement) -> Bool {
  if placement.by is :earlier and @earlier.take() is some(before) {
    (@without_specks, @steady) = (before.mean, before.steady)
  }

  has_specks = @has_specks(frame)
  if has_specks and @steady > 0 and @without_specks is none { @without_specks = copy @whole }

  if not frame.is_rich() {
    @unseen += 1

    // Frames after a flash are judged as before. But as features fade, the brightest pass for
    // specks, and what's left would seem another view.
    is_flash = frame.noise() > flash_noise * @noise and @unseen < gone_frames
    if not is_flash { @set_aside() }
    return false
  }

  @noise = frame.noise()
  if has_specks and placement.by is :whole {
    @unseen = if @steady == 0 { 0 } else { @unseen + 1 }
    @set_aside()
    (@without_specks, @steady) = (Mean.new(frame.dim(), placement.fit.offset), 1)
    return false
  }

  if has_specks and not @specks_stray {
    @specks_stray = @whole.disputes(frame.whole.pyramid, placement.fit)
  }

  (@steady, @unseen, @earlier) = (@steady + 1, 0, none)
  true
}

fn Reference.set_aside(edit self) {
  if @without_specks.take() is some(mean) { @earlier = Replaced { mean, steady: @steady } }
  if @unseen >= gone_frames { (@earlier, @specks_stray) = (none, false) }
  @steady = 0
}

// Returns whether so little of the first frame's view is left that it's time for a new stack.
pub fn Reference.is_left_behind(self, shift: Shift) -> Bool {
  // A cleaned frame has lost a pixel at each edge.
  plane = @whole.image.plane
  4 * shift.x.abs() > plane.width + 2 or 4 * shift.y.abs() > plane.height + 2
}

// Returns whether a frame only fits because of its brightest features, or of a spot or two.
pub fn Reference.may_be_another_view(self, frame: Frame, placement: Placement) -> Bool {
  fit = placement.fit
  (whole, dim) = (frame.whole.pyramid, frame.dim().pyramid)
  match placement.by {
    :whole => @whole.differs(whole, fit, frame.is_crowded()) or @whole.shares_little(whole, fit)

    // Specks that moved with the rest count as spots, and those that didn't mustn't drown it.
    :dim | :earlier => {
      known = if placement.by is :earlier and @earlier is some(before) {
        before.mean
      } else {
        @dim()
      }

      known.differs(dim, fit, true)
        or (known.shares_little(dim, fit) and @whole.shares_little(whole, fit))
    }
  }
}

// Returns whether this would put a frame over half a pixel from `fit`. To save time, it only looks
// from there, and from where a speck that stays put would be.
fn Mean.disputes(self, frame: Pyramid, fit: Fit) -> Bool {
  level = min(1, frame.bands.size - 1)
  (seen, known) = (frame.bands[level], @image.pyramid.bands[level])
  (offset, cell) = (fit.offset.minus(@offset()), F64(seen.detail.cell))
  starts = [offset.times(1.0 / cell).rounded(), Shift {}]
  best = search.climb(seen.plane, known.plane, starts).first() else return false
  apart = best.top.times(cell).minus(offset)
  best.score >= 0.5 and max(apart.x.abs(), apart.y.abs()) > 0.5
}

fn Mean.differs(self, frame: Pyramid, fit: Fit, many_fit: Bool) -> Bool {
  scenery.differs(frame, @image.pyramid, fit.offset.minus(@offset()), fit.contrast, many_fit)
}

fn Mean.shares_little(self, frame: Pyramid, fit: Fit) -> Bool {
  not scenery.shares_three_spots(frame, @image.pyramid, fit.offset.minus(@offset()))
}
