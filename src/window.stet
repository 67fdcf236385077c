// Decides which part of a frame is aligned when pixels are listed, and how its gaps are filled in.

import random
import ./bridge { Bridge, bridged, choose_bridges, redraw }
import ./cleaning { Cleaned }
import ./detail { Filling, Texture }
import ./geometry { min_side }
import ./level { Level }
import ./mask { Mask }
import ./noise { Noise }
import ./plane { Area, Plane }

// The part of a frame that's aligned. Its pixels are counted from its own corner.
pub type Window {
  area: Area,
  works: List<Bool>,
  bridges: List<Bridge>,
  noise: Noise,

  // The rest are for a cleaned plane, which has lost its outermost pixels.
  mask: Mask?,
  redrawn: List<Bridge>,

  // Whether over one shown pixel in a hundred is filled in, or pixels with as much of the noise.
  // Fewer hardly change it.
  is_much_filled: Bool,
}

pub fn Window.new(width: Int, frame_works: [Bool], sensitivity: [F64]) -> Window {
  area = working_area(width, frame_works)
  works = cropped(frame_works, width, area)
  bridges = choose_bridges(area.width, works)
  noise = if sensitivity.is_empty() {
    Noise {}
  } else {
    filled_in(Noise.of(area.width, cropped(sensitivity, width, area), works), bridges)
  }

  inner = Area { left: 1, top: 1, width: area.width - 2, height: area.height - 2 }
  inner_works = cropped(works, area.width, inner)
  measured = Mask.of(inner.width, inner_works)
  var shown = copy measured, redrawn = List<Bridge>()
  if shown.shown() < detail.min_cells {
    // Among so few pixels, one stray photon would be drawn out into a feature.
    shown.values.fill(0)
  } else {
    redrawn = choose_bridges(inner.width, inner_works).filter(bridge => not bridge.is_too_long())
    for bridge in redrawn { shown.values[bridge.at] = 1 }
  }

  is_much_filled = not redrawn.is_empty() and noise.share(measured, shown) < 0.99
  if not is_much_filled { redrawn.retain(bridge => bridge.is_long()) }

  mask = if shown.values.has(0) { some(shown) } else { none }
  Window { area, works, bridges, noise, mask, redrawn, is_much_filled }
}

// Returns its part of a frame that's `width` pixels wide, with the gaps bridged.
pub fn Window.repaired<T: Level>(self, take pixels: List<T>, width: Int) -> List<T> {
  var kept = pixels
  if @works.size < kept.size { kept = cropped(kept, width, @area) }
  bridged(kept, @bridges)
}

pub fn Window.cleaned<T: Level>(self, take repaired: List<T>, filling: Filling) -> Cleaned {
  var cleaned = cleaning.clean(repaired, @area.width, @works)
  @mend_stripes(edit cleaned.plane)
  Cleaned { ..cleaned, filling }
}

// Each round shrinks what's left of a stripe, by the share of its line that's stuck.
const mending_rounds = 3

// A bridge along a row lacks the offsets of the columns that it crosses, so removing those leaves
// stripes in the gap and beyond it, which stay put. This redraws the bridges from pixels that have
// lost their stripes, and removes what's left.
fn Window.mend_stripes(self, edit plane: Plane) {
  for round in 0..if @redrawn.is_empty() { 1 } else { mending_rounds } {
    if @mask is some(shown) {
      plane.hide_and_level(shown)
    } else if round > 0 {
      cleaning.remove_stripes(edit plane)
    }

    redraw(@redrawn, edit plane)
  }
}

// This many pixels of noise give a texture far more closely than one frame's detail is known.
const texture_pixels = 1_000_000
const max_texture_frames = 16

// A filled pixel repeats its neighbors' noise, which would pass for detail. How much so depends on
// the whole list, so this cleans some made-up empty frames to see.
pub fn Window.measure_filling(self) -> Filling {
  shown = @mask else Mask.new(@area.width - 2, @area.height - 2)
  evenness = @noise.evenness(shown)
  var filling = Filling.new(evenness)
  if not @is_much_filled { return filling }

  var measured = copy shown, narrow = Mask.new(shown.width, shown.height), used = copy shown
  for bridge in @redrawn {
    measured.values[bridge.at] = 0
    if bridge.is_broad() { (narrow.values[bridge.at], used.values[bridge.at]) = (0, 0) }
  }

  working_share = @noise.share(measured, used)
  if narrow.values.has(0) { filling.narrow = Frozen.of(narrow) }

  var rng = random.new(0)
  frames = List.filled_by(min(texture_pixels.ceil_div(@area.size()), max_texture_frames), _ => {
    noise = List.filled_by(@works.size, at => {
      u16((30_000.0 + 100.0 * @noise.deviation(at) * rng.normal()).to_int_clamped(0, 65_535))
    })

    @cleaned(bridged(noise, @bridges), filling).pyramid().bands.map(band => band.detail)
  })

  for level in 0..frames[0].size {
    filling.textures[level] = Texture.of(frames.map(bands => bands[level]), working_share, evenness)
  }

  filling
}

// A filled pixel lies among noise like that at the ends of its bridge.
fn filled_in(take noise: Noise, bridges: [Bridge]) -> Noise {
  var filled = noise
  if edit filled.variances is some(plane) { redraw(bridges, edit plane) }
  filled
}

// Returns the least area that holds every working pixel, and is large enough to be a frame.
fn working_area(width: Int, works: [Bool]) -> Area {
  rows = works.chunks(width).map(row => row.has(true))
  var columns = List.filled(width, false)
  for row in works.chunks(width) {
    for x, pixel_works in row { columns[x] = columns[x] or pixel_works }
  }

  ((left, across), (top, down)) = (working_span(columns), working_span(rows))
  Area { left, top, width: across, height: down }
}

// Returns the first line to keep, and how many.
fn working_span(has_working: [Bool]) -> (Int, Int) {
  first = has_working.find(true) else 0
  last = has_working.find_last_where(it => it) else 0
  size = min(max(last + 1 - first, min_side), has_working.size)
  (min(first, has_working.size - size), size)
}

fn cropped<T: Copy + Owned>(pixels: [T], width: Int, area: Area) -> List<T> {
  var kept = List<T>()
  kept.reserve(area.size())
  for y in area.top..area.top + area.height {
    kept.extend(pixels[y * width + area.left..y * width + area.left + area.width])
  }

  kept
}
