// Hides the stuck pixels that the caller has listed, by drawing straight lines across them.

import ./cleaning
import ./plane { Plane }

// Says how to replace the pixel `at`. It lies `before` steps after `from`, and `after` steps short
// of `to`. At the edge of the frame, `from` and `to` are the same.
type Bridge { at: Int, from: Footing, to: Footing, before: Int, after: Int }

// One end of a bridge. It rests on the pixel `at`, and on `reach` more each way, `step` apart. A
// long bridge that rested on one pixel would stretch a stray photon into a streak, which looks like
// detail.
type Footing { at: Int, step: Int, reach: Int }

const max_reach = 2

// Makes the footing for a gap of `gap` pixels, from the pixel `edge` beside it. The line goes on
// from there for `room` more pixels, `step` apart.
fn Footing.new(known: [Bool], edge: Int, step: Int, room: Int, gap: Int) -> Footing {
  var reach = 0
  while reach < min(max_reach, min(gap, room) / 2) {
    if not (known[edge + (2 * reach + 1) * step] and known[edge + (2 * reach + 2) * step]) { break }
    reach += 1
  }

  Footing { at: edge + reach * step, step, reach }
}

// Returns the median of the footing's pixels.
fn Footing.level(self, reading: fn(Int) -> F64) -> F64 {
  var levels = [0.0; 2 * max_reach + 1]
  for i in 0..=2 * @reach { levels[i] = reading(@at + (i - @reach) * @step) }
  levels[..2 * @reach + 1].sort_by(level => level)
  levels[@reach]
}

// Returns the level of the bridge's pixel.
fn Bridge.level(self, reading: fn(Int) -> F64) -> F64 {
  weighted = F64(@after) * @from.level(reading) + F64(@before) * @to.level(reading)
  weighted / F64(@before + @after)
}

pub type Repairs {
  stuck: List<Int>,
  bridges: List<Bridge>,

  // The long bridges of a cleaned plane, which has lost its outermost pixels.
  long_bridges: List<Bridge>,
  pub readonly usable: ProofOnly<List<Bool>>,
}
  claim every at in @stuck { 0 <= at < @usable.size and not @usable[at] }
  claim every at, works in @usable { works or @stuck.has(at) }

pub fn Repairs.new(width: Int, usable: [Bool]) -> Repairs {
  claim result.usable == usable

  var stuck = List<Int>()
  for at, works in usable {
    if not works { stuck.push(at) }
  }

  inner = List.filled_by((width - 2) * (usable.size / width - 2), at => {
    usable[(at / (width - 2) + 1) * width + at % (width - 2) + 1]
  })

  Repairs {
    stuck,
    bridges: choose_bridges(width, usable),
    long_bridges: choose_bridges(width - 2, inner).filter(bridge => bridge.is_long()),
    usable: proof_only(usable),
  }
}

// Chooses a bridge for each stuck pixel, along its row or its column.
fn choose_bridges(width: Int, usable: [Bool]) -> List<Bridge> {
  var known = copy usable, bridges = List<Bridge>()

  // A pixel whose whole row and column are stuck has to wait until its neighbors are repaired.
  for _ in 0..2 {
    var best = Map<Int, Bridge>()
    height = usable.size / width
    for y in 0..height { bridge_line(known, y * width, 1, width, edit best) }
    for x in 0..width { bridge_line(known, x, width, height, edit best) }
    for at, bridge in best {
      known[at] = true
      bridges.push(bridge)
    }
  }

  bridges
}

// Offers a bridge for each unknown pixel in one row or column.
fn bridge_line(known: [Bool], start: Int, step: Int, size: Int, edit best: Map<Int, Bridge>) {
  var gap_start = 0
  for gap_end in 0..=size {
    if gap_end < size and not known[start + gap_end * step] { continue }
    if gap_start == 0 and gap_end == size { return }

    gap = gap_end - gap_start
    if gap > 0 {
      first = Footing(known, start + (gap_start - 1) * step, -step, gap_start - 1, gap)
      last = Footing(known, start + gap_end * step, step, size - gap_end - 1, gap)
      from = if gap_start > 0 { first } else { last }
      to = if gap_end < size { last } else { first }
      for i in gap_start..gap_end {
        at = start + i * step
        (before, after) = (i - gap_start + 1 + from.reach, gap_end - i + to.reach)
        bridge = Bridge { at, from, to, before, after }
        edit chosen = best.get_or_insert(at, bridge)
        if bridge.cost() < chosen.cost() { chosen = bridge }
      }
    }

    gap_start = gap_end + 1
  }
}

// Only a bridge with two ends can follow a slope. After that, the shorter one is better.
fn Bridge.cost(self) -> (Bool, Int) { (@from == @to, @before + @after) }

// Returns a copy of a frame in which nothing depends on what the stuck pixels read.
pub fn Repairs.apply(self, pixels: [u16]) -> List<u16> {
  proved require pixels.size == @usable.size

  bridged(@blanked(pixels), @bridges)
}

// The stuck readings are wiped first, so they can't get through even if a bridge is misplaced.
fn Repairs.blanked(self, pixels: [u16]) -> List<u16> {
  proved require pixels.size == @usable.size
  claim result.size == pixels.size
  claim every at, pixel in pixels {
    result[at] == if @usable[at] { pixel } else { 0 }
  }

  var blank = copy pixels
  for done, stuck_at in @stuck {
    invariant every at, pixel in pixels {
      blank[at] == if @stuck[..done].has(at) { 0 } else { pixel }
    }

    blank[stuck_at] = 0
  }

  blank
}

fn bridged(take pixels: List<u16>, bridges: [Bridge]) -> List<u16> {
  var repaired = pixels
  for bridge in bridges {
    level = bridge.level(at => F64(repaired[at])).round()
    repaired[bridge.at] = u16(level.to_int() else panic("it's between two readings"))
  }

  repaired
}

// A gap of up to three pixels is too short to disturb the stripes.
fn Bridge.is_long(self) -> Bool { @before + @after > 6 }

// Each round shrinks what's left of a stripe, by the share of its line that's stuck.
const mending_rounds = 3

// A bridge along a row lacks the offsets of the columns that it crosses, so removing those leaves
// stripes in the gap and beyond it, which stay put. This redraws the bridges from pixels that have
// lost their stripes, and removes what's left.
pub fn Repairs.mend_stripes(self, edit plane: Plane) {
  if @long_bridges.is_empty() { return }

  for round in 0..mending_rounds {
    if round > 0 { cleaning.remove_stripes(edit plane) }
    for bridge in @long_bridges {
      plane.values[bridge.at] = F32(bridge.level(at => F64(plane.values[at])))
    }
  }
}

// Says that two frames differ only in what the stuck pixels read.
pub spec fn read_alike(a: [u16], b: [u16], usable: [Bool]) -> Bool {
  a.size == usable.size and b.size == usable.size and every at, works in usable {
    if works { a[at] == b[at] }
  }
}

pub proof fn repairs_alike(repairs: Repairs, a: [u16], b: [u16]) {
  require read_alike(a, b, repairs.usable), a.size <= Size.max_items()
  claim repairs.apply(a) == repairs.apply(b)
}
