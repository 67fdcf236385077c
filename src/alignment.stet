// Decides whether the best shift that the search found can be trusted.

import ./detail { Detail, Pyramid, significance }
import ./geometry { Offset, Shift }
import ./search { Peak }
import ./twins { Doubled }

// Why a frame was left out.
pub type Rejection =
  // It's blank, too noisy, or has only stripes, so its shift can't be told to about a pixel.
  | too_little_detail
  // Several shifts fit it about equally well, as they do for a lattice.
  | ambiguous
  // It's further from the last accepted frame than the sample can creep.
  | jolted(Shift)
  // It has suddenly lost contrast or shows everything twice, as when it's jolted during the
  // exposure or goes out of focus.
  | blurred
  // It doesn't show what the stack does.
  | different_view

// Where a frame lies, and how strong its detail is compared with the reference's.
pub data Fit { offset: Offset = Offset {}, contrast: F64 = 1.0 }

pub fn Fit.shift(self) -> Shift { @offset.rounded() }

// Likeness is the correlation that two images would have without noise. Below the first of these
// they're unrelated. Below the second, either the frame is blurred or the view has partly changed.
const related_likeness = 0.4
const same_likeness = 0.75

// How far the contrast may fall or rise from one frame to the next. Bleaching is far slower.
const max_fall = 0.5
const max_rise = 2.5

// Finds where a frame lies in the reference. `recent` is how the last accepted frames fitted it.
pub fn align(frame: Pyramid, reference: Pyramid, recent: Fit, reach: Int) -> Fit fails Rejection {
  claim if not frame.has_detail() { fails :too_little_detail }

  level = most_precise_level(frame, reference, recent.contrast)
  best_match(frame, reference, level, recent, reach).judged(frame, reference, recent)
}

// The shift at which two related images fit best, and what each shows there, in band `level`.
pub type Match { level: Int, best: Peak, has_rival: Bool, seen: Detail, known: Detail }

pub fn best_match(frame: Pyramid, reference: Pyramid, level: Int, recent: Fit, reach: Int) -> Match
    fails Rejection {
  claim if not frame.has_detail() { fails :too_little_detail }

  if not frame.has_detail() { fail :too_little_detail }
  peaks = search.find_peaks(frame, reference, level, recent.shift(), reach)
  best = peaks.first() else fail :different_view

  // Only what both images show can support the shift.
  (seen, known) = detail.in_overlap(frame.bands[level], reference.bands[level], best.cell)
  found = Match { level, best, has_rival: peaks.size > 1, seen, known }
  is_related =
    best.score * seen.samples.sqrt() >= significance and found.likeness() >= related_likeness
  if not is_related { fail :different_view }
  found
}

pub fn Match.offset(self) -> Offset { @best.top.in_pixels(@seen.cell) }

pub fn Match.likeness(self) -> F64 {
  share = @seen.signal_share() * @known.signal_share()
  if share > 0.0 { @best.score / share.sqrt() } else { 0.0 }
}

// Decides whether a match of these two images can be trusted.
pub fn Match.judged(self, frame: Pyramid, reference: Pyramid, recent: Fit) -> Fit fails Rejection {
  if not @known.is_clear() { fail :too_little_detail }

  (weakest, strongest) = @seen.contrast_against(@known)
  if weakest < max_fall * recent.contrast { fail :blurred }
  if not @seen.can_align() { fail :too_little_detail }

  doubled = twins.which_is_doubled(frame, reference, @level, @offset(), recent.contrast)
  if rejection_for(doubled) is some(reason) { fail reason }
  if strongest > max_rise * recent.contrast or @likeness() < same_likeness { fail :different_view }

  if @has_rival { fail :ambiguous }
  Fit { offset: @offset(), contrast: (weakest + strongest) / 2.0 }
}

// Returns why a frame has to be rejected, if either image has a twin that's plain to see.
pub fn Match.plain_twin(self, frame: Pyramid, reference: Pyramid) -> Rejection? {
  rejection_for(twins.which_is_plainly_doubled(frame, reference, @level, @offset()))
}

fn rejection_for(doubled: Doubled) -> Rejection? {
  match doubled {
    :frame => :blurred

    // The stack began with a jolted frame, so good ones need a stack of their own.
    :reference => :different_view
    :neither => none
  }
}

// Returns whether the reference's detail would be plain to see in this frame, if it were still
// there.
pub fn would_show(frame: Pyramid, reference: Pyramid, recent: Fit) -> Bool {
  for level, band in frame.bands {
    shift = recent.offset.in_cells(band.detail.cell).rounded()
    (seen, known) = detail.in_overlap(band, reference.bands[level], shift)
    signal = known.signal.scaled(max_fall * max_fall * recent.contrast)
    faded = Detail { ..seen, signal }
    if faded.can_align() { return true }
  }

  false
}

// Returns about the contrast that `align` would, without finding where the frame lies.
pub fn rough_contrast(frame: Pyramid, reference: Pyramid, recent: Fit) -> F64 {
  level = most_precise_level(frame, reference, recent.contrast)
  (seen, known) = (frame.bands[level].detail, reference.bands[level].detail)
  if not seen.is_clear() or not known.is_clear() { return recent.contrast }

  (weakest, strongest) = seen.contrast_against(known)
  (weakest + strongest) / 2.0
}

// Returns the band that would place a good frame best, given this frame's noise. Going by the
// frame's own detail would let a blurred one choose a band that's too coarse to show the blur.
fn most_precise_level(frame: Pyramid, reference: Pyramid, contrast: F64) -> Int {
  level_with_least_error(frame, (level, share) => {
    error_of_good_frame(frame.bands[level].detail, reference.bands[level].detail, contrast, share)
  })
}

// Does the same among the bands in which the reference is clear. It may not be in all of them, if
// it began with a flash.
pub fn most_precise_clear_level(frame: Pyramid, reference: Pyramid, contrast: F64) -> Int {
  level_with_least_error(frame, (level, share) => {
    (seen, known) = (frame.bands[level].detail, reference.bands[level].detail)
    if not known.faded(share).is_clear() { return F64.infinity() }
    error_of_good_frame(seen, known, contrast, share)
  })
}

// `error` predicts a band's error if only a share of its detail were left.
fn level_with_least_error(frame: Pyramid, error: fn(Int, F64) -> F64) -> Int {
  // A band that barely clears the noise would reject good frames, so prefer one with a margin.
  for share in [max_fall, 1.0] {
    errors = List.filled_by(frame.bands.size, level => error(level, share))
    if errors.find_min_by(it => it) is some(best) and errors[best].is_finite() { return best }
  }

  // This frame has more detail than a good one. At the limit, noise alone can do that.
  frame.bands.find_min_by(band => band.detail.shift_error()) else panic("a pyramid has a band")
}

// A good frame has the noise of `seen`, and the detail of `known` at this contrast.
fn error_of_good_frame(seen: Detail, known: Detail, contrast: F64, share: F64) -> F64 {
  good = Detail { ..seen, signal: known.signal.scaled(contrast) }

  // A coarse band may have a margin, and yet be unable to place even a good frame.
  if good.can_align() { good.faded(share).shift_error() } else { F64.infinity() }
}
