// The running mean of some cleaned frames, and how a new frame compares with it. The offsets that
// go in and come out are counted from the stack's first frame.

import ./alignment { Fit, Match, Rejection }
import ./detail { Pyramid }
import ./geometry { Offset, Shift }
import ./plane { Plane }
import ./scenery
import ./search
import ./specks { Image }
import ./twins

// It never forgets the early frames, since with a mean of only recent ones, small errors would add
// up without limit. It hides what the first of them does.
pub type Mean {
  pub readonly image: Frozen<Image>,

  // It has no values until there's a second frame, which there often never is.
  counts: Plane,
  frames: Int = 1,

  // How the last frames fitted it.
  recent: Fit = Fit {},
  last_contrast: F64 = 1.0,

  // The shift of its first frame in the stack.
  origin: Shift,

  // How far it lies from there, because each frame's shift was rounded.
  bias: Offset,
}

// Begins with an image that lies at `offset` in the stack.
pub fn Mean.new(take image: Frozen<Image>, offset: Offset) -> Mean {
  (width, height, origin) = (image.plane.width, image.plane.height, offset.rounded())
  counts = Plane { width, height, values: [] }
  Mean { image, counts, origin, bias: offset.minus(Offset.of(origin)) }
}

// Returns where the mean lies in the stack.
fn Mean.offset(self) -> Offset { Offset.of(@origin).plus(@bias) }

// Counts its place from `start`, which is where a new stack begins in the old one.
pub fn Mean.count_from(edit self, start: Offset) {
  offset = @offset().minus(start)
  (@origin, @bias) = (offset.rounded(), offset.minus(Offset.of(offset.rounded())))
}

pub fn Mean.add(edit self, cleaned: Plane, fit: Fit) {
  shift = Shift { x: fit.shift().x - @origin.x, y: fit.shift().y - @origin.y }
  if @frames == 1 {
    @counts.values = List.filled(@image.plane.values.size, F32(1))
  }

  @image.edit_value(image => {
    blend_in(cleaned, shift, edit image.plane, edit @counts)
    image.pyramid = Pyramid.of(image.plane, image.pyramid.filling)
  })

  @frames += 1
  rounding = fit.offset.minus(Offset.of(fit.shift()))
  @bias = @bias.plus(rounding.minus(@bias).times(1.0 / F64(@frames)))
  @note(fit)
}

// Keeps up with where a frame lies and how far it has bleached, without blending it in.
pub fn Mean.keep_up_with(edit self, frame: Pyramid, offset: Offset) {
  @note(Fit { offset, contrast: alignment.rough_contrast(frame, @image.pyramid, @recent) })
}

// Remembers how the latest frame fitted.
fn Mean.note(edit self, fit: Fit) {
  // One frame's contrast is noisy, so this is an average of the last few.
  contrast = 0.75 * @recent.contrast + 0.25 * fit.contrast
  @recent = Fit { offset: fit.offset.minus(Offset.of(@origin)), contrast }
  @last_contrast = fit.contrast
}

fn blend_in(cleaned: Plane, shift: Shift, edit mean: Plane, edit counts: Plane) {
  area = mean.overlap(shift)
  all = List.filled(area.width, u8(1))
  for y in 0..area.height {
    row = cleaned.row_in(area.moved(shift), y)
    weights = if cleaned.mask is some(shown) { shown.row_in(area.moved(shift), y) } else { all[..] }
    blend(row, weights, edit mean.row_in(area, y), edit counts.row_in(area, y))
  }
}

simd fn blend(values: [F32], weights: [u8], edit means: [F32], edit counts: [F32]) {
  require weights.size == values.size, means.size == values.size, counts.size == values.size

  for x in 0..values.size {
    counts[x] += F32(weights[x])
    means[x] += F32(weights[x]) * (values[x] - means[x]) / counts[x]
  }
}

// Returns where a frame lies, if that can be trusted.
pub fn Mean.locate(self, frame: Pyramid, reach: Int) -> Fit fails Rejection {
  @in_stack(alignment.align(frame, @image.pyramid, @recent, reach))
}

fn Mean.in_stack(self, fit: Fit) -> Fit { Fit { ..fit, offset: fit.offset.plus(@offset()) } }

// Returns where a frame's dimmer features fit best, which `judge` may not trust.
pub fn Mean.match_dim(self, frame: Pyramid, reach: Int) -> Match fails Rejection {
  level = alignment.most_precise_clear_level(frame, @image.pyramid, @recent.contrast)
  alignment.best_match(frame, @image.pyramid, level, @recent, reach)
}

pub fn Mean.judge(self, frame: Pyramid, found: Match) -> Fit fails Rejection {
  @in_stack(found.judged(frame, @image.pyramid, @recent))
}

pub fn Mean.offset_of(self, found: Match) -> Offset { found.offset().plus(@offset()) }

// Compares the frame's contrast with the very last one's, so that quick bleaching doesn't count.
pub fn Mean.is_suddenly_blurred(self, frame: Pyramid, found: Match) -> Bool {
  last = Fit { ..@recent, contrast: @last_contrast }
  _ = found.judged(frame, @image.pyramid, last) catch reason { return reason is :blurred }
  false
}

// Returns whether its detail would be plain to see in this frame, if it were still there.
pub fn Mean.would_show_in(self, frame: Pyramid) -> Bool {
  alignment.would_show(frame, @image.pyramid, @recent)
}

// Returns whether either plainly has a twin, if the frame lies where the last one did.
pub fn Mean.has_twin_in_place(self, frame: Pyramid) -> Bool {
  twins.which_is_plainly_doubled(frame, @image.pyramid, 0, @recent.offset) is not :neither
}

// A poorer peak than this is no evidence of where the frame lies.
const min_disputing_score = 0.5

// Returns whether this would put a frame over half a pixel from `fit`. To save time, it only looks
// from there, and from where a speck that stays put would be.
pub fn Mean.disputes(self, frame: Pyramid, fit: Fit) -> Bool {
  level = min(1, frame.bands.size - 1)
  (seen, known) = (frame.bands[level], @image.pyramid.bands[level])
  (offset, cell) = (fit.offset.minus(@offset()), seen.detail.cell)
  starts = [offset.in_cells(cell).rounded(), Shift {}]
  best = search.climb(seen.plane, known.plane, starts).first() else return false
  apart = best.top.in_pixels(cell).minus(offset)
  best.score >= min_disputing_score and apart.longest_side() > 0.5
}

pub fn Mean.differs(self, frame: Pyramid, fit: Fit, many_fit: Bool) -> Bool {
  scenery.differs(frame, @image.pyramid, fit.offset.minus(@offset()), fit.contrast, many_fit)
}

pub fn Mean.shares_little(self, frame: Pyramid, fit: Fit) -> Bool {
  not scenery.shares_three_spots(frame, @image.pyramid, fit.offset.minus(@offset()))
}
