// Finds the shifts at which a frame looks most like a reference, from coarse bands to fine ones.

import ./detail { Pyramid }
import ./geometry { Offset, Shift }
import ./plane { Plane, lane_sums }

// A shift that fits better than the eight around it.
pub data Peak {
  // The shift in whole cells, and then as closely as it can be told, in cells.
  cell: Shift,
  top: Offset,

  // The correlation at the top. A perfect fit is 1.
  score: F64,
}

// The coarsest band is searched at least this many cells each way.
const min_reach = 12

// A coarse band can favor the wrong peak, so several are followed down. Two that are still close
// at the end show that the sample repeats itself.
const max_peaks = 4
const rival_share = 0.7

// Until then a rival needs less, since a band that's too coarse for a lattice scores it unevenly.
const early_rival_share = 0.35

// A peak isn't followed down if it would score less than this even without noise.
const min_likeness = 0.1

// Returns the best peaks in band `finest`, best first. It looks at least `reach` camera pixels
// from `expected`, as long as half of the frame still overlaps the reference each way.
pub fn find_peaks(
  frame: Pyramid,
  reference: Pyramid,
  finest: Int,
  expected: Shift,
  reach: Int,
) -> List<Peak> {
  var coarsest = finest
  for level in finest..frame.bands.size {
    if frame.bands[level].detail.is_clear() and reference.bands[level].detail.is_clear() {
      coarsest = level
    }
  }

  cell = frame.bands[coarsest].detail.cell
  var peaks = scan(
    frame.bands[coarsest].plane,
    reference.bands[coarsest].plane,
    Shift { x: expected.x / cell, y: expected.y / cell },
    max(min_reach, reach / cell + 2),
  )

  for level in reverse finest..coarsest {
    (seen, known) = (frame.bands[level + 1].detail, reference.bands[level + 1].detail)
    least = min_likeness * (seen.signal_share() * known.signal_share()).sqrt()
    peaks.retain(peak => peak.score >= least)

    // Coarse bands can miss the peak where the sample is expected, so each band tries there too.
    resting = Offset.of(expected).in_cells(frame.bands[level].detail.cell)
    starts = peaks.map(peak => peak.top.times(2.0).rounded()) + [resting.rounded()]
    peaks = climb(frame.bands[level].plane, reference.bands[level].plane, starts)
  }

  rivals = peaks.filter(peak => peak.score >= rival_share * peaks[0].score)
  (seen, known) = (frame.bands[finest], reference.bands[finest])
  if known.detail.runs_one_way() { along_ridges(seen.plane, known.plane, rivals) } else { rivals }
}

// The correlations that have been worked out so far, for one pair of planes. They're of one row in
// every `row_step`.
type Surface {
  frame: read Plane,
  reference: read Plane,
  row_step: Int = 1,
  scores: Map<Shift, F64> = Map(),
}

fn Surface.score(edit self, shift: Shift) -> F64 {
  @scores.get_or_insert_by(shift, () => correlation(@frame, @reference, shift, @row_step))
}

// A small overlap can fit well by chance.
fn Surface.allows(self, shift: Shift) -> Bool {
  shift.x.abs() <= @frame.width / 2 and shift.y.abs() <= @frame.height / 2
}

// A scan that skips rows still looks at this many cells, and at one row in this many.
const min_scanned_cells = 32_768
const max_row_step = 32

// Tries every shift within `reach` of `center`.
fn scan(frame: Plane, reference: Plane, center: Shift, reach: Int) -> List<Peak> {
  // A wide scan of a large band could take minutes, so it skips rows and then checks what it found.
  row_step =
    min((reach / min_reach).pow(2), frame.values.size / min_scanned_cells).clamp(1, max_row_step)
  var surface = Surface { frame, reference, row_step }, peaks = List<Peak>()
  (across, down) = (min(reach, frame.width), min(reach, frame.height))
  for y in center.y - down..=center.y + down {
    for x in center.x - across..=center.x + across {
      shift = Shift { x, y }
      if surface.allows(shift) and surface.best_around(shift) == shift {
        peaks.push(surface.peak_at(shift))
      }
    }
  }

  best = strongest(peaks)
  if row_step == 1 {
    best
  } else {
    climb(frame, reference, best.map(peak => peak.cell) + [center])
  }
}

// Goes uphill from each start. That ends, since each step scores higher and shifts are limited.
pub fn climb(frame: Plane, reference: Plane, starts: [Shift]) -> List<Peak> {
  var surface = Surface { frame, reference }, peaks = List<Peak>()
  for start in starts {
    var shift = start
    while surface.allows(shift) {
      next = surface.best_around(shift)
      if next == shift {
        if not peaks.any(peak => peak.cell == shift) { peaks.push(surface.peak_at(shift)) }
        break
      }

      shift = next
    }
  }

  strongest(peaks)
}

fn strongest(peaks: [Peak]) -> List<Peak> {
  ranked = peaks.filter(peak => peak.score > 0.0).sorted_by(peak => -peak.score)
  ranked.first_items(max_peaks).filter(peak => peak.score >= early_rival_share * ranked[0].score)
}

// Returns the best of a shift and its eight neighbors. The shift itself wins a tie.
fn Surface.best_around(edit self, center: Shift) -> Shift {
  var best = center
  for y in center.y - 1..=center.y + 1 {
    for x in center.x - 1..=center.x + 1 {
      if @score(Shift { x, y }) > @score(best) { best = Shift { x, y } }
    }
  }

  best
}

// Fits a quadratic to the nine scores around a cell, and returns its top.
fn Surface.peak_at(edit self, cell: Shift) -> Peak {
  var around = [0.0; 9]
  for i in 0..9 {
    around[i] = @score(Shift { x: cell.x + i % 3 - 1, y: cell.y + i / 3 - 1 })
  }

  [up_left, up, up_right, left, middle, right, down_left, down, down_right] = around

  (slope_x, slope_y) = ((right - left) / 2.0, (down - up) / 2.0)
  (bend_x, bend_y) = (2.0 * middle - left - right, 2.0 * middle - up - down)
  twist = (up_right + down_left - up_left - down_right) / 4.0
  determinant = bend_x * bend_y - twist * twist
  x = (bend_y * slope_x - twist * slope_y) / determinant
  y = (bend_x * slope_y - twist * slope_x) / determinant

  // On a ridge, the quadratic has no top among the scores that it was fitted to.
  if not (determinant > 0.0 and x.abs() <= 1.0 and y.abs() <= 1.0) {
    return Peak { cell, top: Offset.of(cell), score: middle }
  }

  score = middle + (slope_x * x + slope_y * y) / 2.0
  Peak { cell, top: Offset.of(cell).plus(Offset { x, y }), score }
}

// Detail that mostly runs one way makes a peak into a long ridge. The best cell is then just the
// nearest to its crest, and may be several cells from its top. This moves each peak to its top, and
// drops those that share one.
fn along_ridges(frame: Plane, reference: Plane, peaks: [Peak]) -> List<Peak> {
  var surface = Surface { frame, reference }, tops = List<Peak>()
  for peak in peaks {
    top = surface.smooth_top(peak.top)
    if not tops.any(other => other.top.minus(top).rounded() == Shift {}) {
      tops.push(Peak { ..peak, cell: top.rounded(), top })
    }
  }

  tops
}

// Goes uphill between the cells, in ever smaller steps.
fn Surface.smooth_top(edit self, start: Offset) -> Offset {
  var top = start, height = @smooth_score(start)
  for step in [1.0 / 4.0, 1.0 / 16.0, 1.0 / 64.0] {
    loop {
      center = top
      for i in 0..9 {
        next = center.plus(Offset.of(Shift { x: i % 3 - 1, y: i / 3 - 1 }).times(step))
        if not @allows(next.rounded()) { continue }
        score = @smooth_score(next)
        if score > height { (top, height) = (next, score) }
      }

      if top == center { break }
    }
  }

  top
}

// A narrower blur would leave ripples from cell to cell, which are steeper than a ridge's crest.
const blur = 0.75
const blur_reach = 3

// Returns a Gaussian average of the scores around a point. Blurring a peak doesn't move it.
fn Surface.smooth_score(edit self, at: Offset) -> F64 {
  center = at.rounded()
  var sum = 0.0
  for y in center.y - blur_reach..=center.y + blur_reach {
    for x in center.x - blur_reach..=center.x + blur_reach {
      squared = (F64(x) - at.x).powi(2) + (F64(y) - at.y).powi(2)
      sum += @score(Shift { x, y }) * (-squared / (2.0 * blur * blur)).exp()
    }
  }

  sum
}

// Returns how alike the two planes are where they overlap, from -1 to 1. A blank is like nothing.
fn correlation(frame: Plane, reference: Plane, shift: Shift, row_step: Int) -> F64 {
  area = reference.overlap(shift)
  has_gaps = frame.has_gaps() or reference.has_gaps()
  var sums = [0.0; 3]
  for y in 0..area.height by row_step {
    (a, b) = (frame.row_in(area.moved(shift), y), reference.row_in(area, y))
    row = if has_gaps { shown_products(a, b) } else { row_products(a, b) }
    for i, sum in row { sums[i] += sum }
  }

  [product, frame_energy, reference_energy] = sums
  scale = (frame_energy * reference_energy).sqrt()
  if scale == 0.0 { 0.0 } else { product / scale }
}

// Leaves out the cells that either row hides, which are zero. Otherwise the shift that lines up the
// gaps would have an advantage.
simd fn shown_products(a: [F32], b: [F32]) -> [F32; 3] {
  require a.size == b.size

  lane_sums(a.size, x => {
    (first, second) = (a[x], b[x])
    (in_first, in_second) =
      (if second == 0.0 { second } else { first }, if first == 0.0 { first } else { second })
    [first * second, in_first * in_first, in_second * in_second]
  })
}

pub simd fn row_products(a: [F32], b: [F32]) -> [F32; 3] {
  require a.size == b.size

  lane_sums(a.size, x => [a[x] * b[x], a[x] * a[x], b[x] * b[x]])
}
