// Keeps the stuck pixels that the caller has listed out of the alignment. A listed border is
// cropped off, a wide gap is hidden, and straight lines are drawn across the rest.

import random
import ./cleaning { Cleaned }
import ./detail { Filling, Texture }
import ./geometry { min_side }
import ./level { Level }
import ./mask { Mask }
import ./noise { Noise }
import ./plane { Area, Plane }

// Says how to replace the pixel `at`. It lies `before` steps after `from`, and `after` steps short
// of `to`. At the edge of the frame, `from` and `to` are the same.
type Bridge { at: Int, from: Footing, to: Footing, before: Int, after: Int }

// One end of a bridge. It rests on the pixel `at`, and on `reach` more each way, `step` apart. A
// long bridge that rested on one pixel would stretch a stray photon into a streak, which looks like
// detail.
type Footing { at: Int, step: Int, reach: Int }

const max_reach = 2

// Makes the footing for a gap of `gap` pixels, from the pixel `edge` beside it. The line goes on
// from there for `room` more pixels, `step` apart.
fn Footing.new(known: [Bool], edge: Int, step: Int, room: Int, gap: Int) -> Footing {
  var reach = 0
  while reach < min(max_reach, min(gap, room) / 2) {
    if not (known[edge + (2 * reach + 1) * step] and known[edge + (2 * reach + 2) * step]) { break }
    reach += 1
  }

  Footing { at: edge + reach * step, step, reach }
}

// Returns the median of the footing's pixels.
fn Footing.level(self, reading: fn(Int) -> F64) -> F64 {
  if @reach == 0 { return reading(@at) }

  var levels = [0.0; 2 * max_reach + 1]
  for i in 0..=2 * @reach { levels[i] = reading(@at + (i - @reach) * @step) }
  levels[..2 * @reach + 1].sort_by(level => level)
  levels[@reach]
}

// Returns the level of the bridge's pixel.
fn Bridge.level(self, reading: fn(Int) -> F64) -> F64 {
  weighted = F64(@after) * @from.level(reading) + F64(@before) * @to.level(reading)
  weighted / F64(@before + @after)
}

pub type Repairs {
  stuck: List<Int>,
  width: Int,
  window: Window,
  filling: Filling,
  pub readonly works: ProofOnly<List<Bool>>,
}
  claim every at in @stuck { 0 <= at < @works.size and not @works[at] }
  claim every at, pixel_works in @works { pixel_works or @stuck.has(at) }

// If readings are corrected, `sensitivity` has what each pixel's is divided by.
pub fn Repairs.new(width: Int, works: [Bool], sensitivity: [F64] = []) -> Repairs {
  claim result.works == works

  var stuck = List<Int>()
  for at, pixel_works in works {
    if not pixel_works { stuck.push(at) }
  }

  window = Window.new(width, works, sensitivity)
  Repairs { stuck, width, filling: window.measure_filling(), window, works: proof_only(works) }
}

// The part of a frame that's aligned. Its pixels are counted from its own corner.
type Window {
  area: Area,
  works: List<Bool>,
  bridges: List<Bridge>,
  noise: Noise,

  // The rest are for a cleaned plane, which has lost its outermost pixels.
  mask: Mask?,
  redrawn: List<Bridge>,

  // Whether over one shown pixel in a hundred is filled in, or pixels with as much of the noise.
  // Fewer hardly change it.
  is_much_filled: Bool,
}

fn Window.new(width: Int, frame_works: [Bool], sensitivity: [F64]) -> Window {
  area = working_area(width, frame_works)
  works = cropped(frame_works, width, area)
  bridges = choose_bridges(area.width, works)
  noise = if sensitivity.is_empty() {
    Noise {}
  } else {
    filled_in(Noise.of(area.width, cropped(sensitivity, width, area), works), bridges)
  }

  inner = Area { left: 1, top: 1, width: area.width - 2, height: area.height - 2 }
  inner_works = cropped(works, area.width, inner)
  measured = Mask.of(inner.width, inner_works)
  var shown = copy measured, redrawn = List<Bridge>()
  if shown.shown() < detail.min_cells {
    // Among so few pixels, one stray photon would be drawn out into a feature.
    shown.values.fill(0)
  } else {
    redrawn = choose_bridges(inner.width, inner_works).filter(bridge => not bridge.is_too_long())
    for bridge in redrawn { shown.values[bridge.at] = 1 }
  }

  is_much_filled = not redrawn.is_empty() and noise.share(measured, shown) < 0.99
  if not is_much_filled { redrawn.retain(bridge => bridge.is_long()) }

  mask = if shown.values.has(0) { some(shown) } else { none }
  Window { area, works, bridges, noise, mask, redrawn, is_much_filled }
}

// A filled pixel lies among noise like that at the ends of its bridge.
fn filled_in(take noise: Noise, bridges: [Bridge]) -> Noise {
  var filled = noise
  if edit filled.variances is some(plane) { redraw(bridges, edit plane) }
  filled
}

fn redraw(bridges: [Bridge], edit plane: Plane) {
  for bridge in bridges {
    plane.values[bridge.at] = F32(bridge.level(at => F64(plane.values[at])))
  }
}

// Returns the least area that holds every working pixel, and is large enough to be a frame.
fn working_area(width: Int, works: [Bool]) -> Area {
  rows = works.chunks(width).map(row => row.has(true))
  var columns = List.filled(width, false)
  for row in works.chunks(width) {
    for x, pixel_works in row { columns[x] = columns[x] or pixel_works }
  }

  ((left, across), (top, down)) = (working_span(columns), working_span(rows))
  Area { left, top, width: across, height: down }
}

// Returns the first line to keep, and how many.
fn working_span(has_working: [Bool]) -> (Int, Int) {
  first = has_working.find(true) else 0
  last = has_working.find_last_where(it => it) else 0
  size = min(max(last + 1 - first, min_side), has_working.size)
  (min(first, has_working.size - size), size)
}

fn cropped<T: Copy + Owned>(pixels: [T], width: Int, area: Area) -> List<T> {
  var kept = List<T>()
  kept.reserve(area.size())
  for y in area.top..area.top + area.height {
    kept.extend(pixels[y * width + area.left..y * width + area.left + area.width])
  }

  kept
}

// This many pixels of noise give a texture far more closely than one frame's detail is known.
const texture_pixels = 1_000_000
const max_texture_frames = 16

// A filled pixel repeats its neighbors' noise, which would pass for detail. How much so depends on
// the whole list, so this cleans some made-up empty frames to see.
fn Window.measure_filling(self) -> Filling {
  shown = @mask else Mask.new(@area.width - 2, @area.height - 2)
  evenness = @noise.evenness(shown)
  var filling = Filling.new(evenness)
  if not @is_much_filled { return filling }

  var measured = copy shown, narrow = Mask.new(shown.width, shown.height), used = copy shown
  for bridge in @redrawn {
    measured.values[bridge.at] = 0
    if bridge.is_broad() { (narrow.values[bridge.at], used.values[bridge.at]) = (0, 0) }
  }

  working_share = @noise.share(measured, used)
  if narrow.values.has(0) { filling.narrow = Frozen.of(narrow) }

  var rng = random.new(0)
  frames = List.filled_by(min(texture_pixels.ceil_div(@area.size()), max_texture_frames), _ => {
    noise = List.filled_by(@works.size, at => {
      u16((30_000.0 + 100.0 * @noise.deviation(at) * rng.normal()).to_int_clamped(0, 65_535))
    })

    @cleaned(bridged(noise, @bridges), filling).pyramid().bands.map(band => band.detail)
  })

  for level in 0..frames[0].size {
    filling.textures[level] = Texture.of(frames.map(bands => bands[level]), working_share, evenness)
  }

  filling
}

// Chooses a bridge for each stuck pixel, along its row or its column.
fn choose_bridges(width: Int, works: [Bool]) -> List<Bridge> {
  var known = copy works, bridges = List<Bridge>()

  // A pixel whose whole row and column are stuck has to wait until its neighbors are repaired.
  for _ in 0..2 {
    var best = Map<Int, Bridge>()
    height = works.size / width
    for y in 0..height { bridge_line(known, y * width, 1, width, edit best) }
    for x in 0..width { bridge_line(known, x, width, height, edit best) }
    for at, bridge in best {
      known[at] = true
      bridges.push(bridge)
    }
  }

  bridges
}

// Offers a bridge for each unknown pixel in one row or column.
fn bridge_line(known: [Bool], start: Int, step: Int, size: Int, edit best: Map<Int, Bridge>) {
  var gap_start = 0
  for gap_end in 0..=size {
    if gap_end < size and not known[start + gap_end * step] { continue }
    if gap_start == 0 and gap_end == size { return }

    gap = gap_end - gap_start
    if gap > 0 {
      first = Footing(known, start + (gap_start - 1) * step, -step, gap_start - 1, gap)
      last = Footing(known, start + gap_end * step, step, size - gap_end - 1, gap)
      from = if gap_start > 0 { first } else { last }
      to = if gap_end < size { last } else { first }
      for i in gap_start..gap_end {
        at = start + i * step
        (before, after) = (i - gap_start + 1 + from.reach, gap_end - i + to.reach)
        bridge = Bridge { at, from, to, before, after }
        edit chosen = best.get_or_insert(at, bridge)
        if bridge.cost() < chosen.cost() { chosen = bridge }
      }
    }

    gap_start = gap_end + 1
  }
}

// Only a bridge with two ends can follow a slope. After that, the shorter one is better.
fn Bridge.cost(self) -> (Bool, Int) { (@from == @to, @before + @after) }

// Returns the part of a frame that's aligned, in which nothing depends on what stuck pixels read.
pub fn Repairs.apply<T: Level>(self, take pixels: List<T>) -> List<T> {
  proved require pixels.size == @works.size

  var kept = @blanked(pixels)
  if @window.works.size < kept.size { kept = cropped(kept, @width, @window.area) }
  bridged(kept, @window.bridges)
}

// Cleans what `apply` returned.
pub fn Repairs.cleaned<T: Level>(self, take repaired: List<T>) -> Cleaned {
  @window.cleaned(repaired, @filling)
}

fn Window.cleaned<T: Level>(self, take repaired: List<T>, filling: Filling) -> Cleaned {
  var cleaned = cleaning.clean(repaired, @area.width, @works)
  @mend_stripes(edit cleaned.plane)
  Cleaned { ..cleaned, filling }
}

// The stuck readings are wiped first, so they can't get through even if a bridge is misplaced.
fn Repairs.blanked<T: Level>(self, take pixels: List<T>) -> List<T> {
  proved require pixels.size == @works.size
  claim result.size == (old pixels).size
  claim every at, pixel in old pixels {
    result[at] == if @works[at] { pixel } else { 0 }
  }

  var blank = pixels
  for done, stuck_at in @stuck {
    invariant every at, pixel in old pixels {
      blank[at] == if @stuck[..done].has(at) { 0 } else { pixel }
    }

    blank[stuck_at] = 0
  }

  blank
}

fn bridged<T: Level>(take pixels: List<T>, bridges: [Bridge]) -> List<T> {
  var repaired = pixels
  for bridge in bridges {
    level = bridge.level(at => F64(repaired[at])).round()
    repaired[bridge.at] = T.of_steps(level.to_int() else panic("it's between two readings"))
  }

  repaired
}

// A gap of up to three pixels is too short to disturb the stripes, unless there are many.
fn Bridge.is_long(self) -> Bool { @before + @after > 6 }

// A gap of eight pixels or more could hold a whole feature.
fn Bridge.is_broad(self) -> Bool { @before + @after > 12 }

// A bridge this long leaves an edge where the light is uneven, as does one with only one end.
fn Bridge.is_too_long(self) -> Bool { @before + @after > 60 or (@from == @to and @is_long()) }

// Each round shrinks what's left of a stripe, by the share of its line that's stuck.
const mending_rounds = 3

// A bridge along a row lacks the offsets of the columns that it crosses, so removing those leaves
// stripes in the gap and beyond it, which stay put. This redraws the bridges from pixels that have
// lost their stripes, and removes what's left.
fn Window.mend_stripes(self, edit plane: Plane) {
  for round in 0..if @redrawn.is_empty() { 1 } else { mending_rounds } {
    if @mask is some(shown) {
      plane.hide_and_level(shown)
    } else if round > 0 {
      cleaning.remove_stripes(edit plane)
    }

    redraw(@redrawn, edit plane)
  }
}

// Says that two frames differ only in what the stuck pixels read.
pub spec fn read_alike<T: Exact + Equal>(a: [T], b: [T], works: [Bool]) -> Bool {
  a.size == works.size and b.size == works.size and every at, pixel_works in works {
    if pixel_works { a[at] == b[at] }
  }
}

pub proof fn repairs_alike<T: Level>(repairs: Repairs, a: [T], b: [T]) {
  require read_alike(a, b, repairs.works), a.size <= Size.max_items()
  claim repairs.apply(a) == repairs.apply(b)
}
