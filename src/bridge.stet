// Fills in a stuck pixel from a straight line between working ones, along its row or its column.

import ./level { Level }
import ./plane { Plane }

// Says how to replace the pixel `at`. It lies `before` steps after `from`, and `after` steps short
// of `to`. At the edge of the frame, `from` and `to` are the same.
pub type Bridge { pub readonly at: Int, from: Footing, to: Footing, before: Int, after: Int }

// Returns the level of the bridge's pixel.
fn Bridge.level(self, reading: fn(Int) -> F64) -> F64 {
  weighted = F64(@after) * @from.level(reading) + F64(@before) * @to.level(reading)
  weighted / F64(@before + @after)
}

// Only a bridge with two ends can follow a slope. After that, the shorter one is better.
fn Bridge.cost(self) -> (Bool, Int) { (@from == @to, @before + @after) }

// A gap of up to three pixels is too short to disturb the stripes, unless there are many.
pub fn Bridge.is_long(self) -> Bool { @before + @after > 6 }

// A gap of eight pixels or more could hold a whole feature.
pub fn Bridge.is_broad(self) -> Bool { @before + @after > 12 }

// A bridge this long leaves an edge where the light is uneven, as does one with only one end.
pub fn Bridge.is_too_long(self) -> Bool { @before + @after > 60 or (@from == @to and @is_long()) }

// One end of a bridge. It rests on the pixel `at`, and on `reach` more each way, `step` apart. A
// long bridge that rested on one pixel would stretch a stray photon into a streak, which looks like
// detail.
type Footing { at: Int, step: Int, reach: Int }

const max_reach = 2

// Makes the footing for a gap of `gap` pixels, from the pixel `edge` beside it. The line goes on
// from there for `room` more pixels, `step` apart.
fn Footing.new(known: [Bool], edge: Int, step: Int, room: Int, gap: Int) -> Footing {
  var reach = 0
  while reach < min(max_reach, min(gap, room) / 2) {
    if not (known[edge + (2 * reach + 1) * step] and known[edge + (2 * reach + 2) * step]) { break }
    reach += 1
  }

  Footing { at: edge + reach * step, step, reach }
}

// Returns the median of the footing's pixels.
fn Footing.level(self, reading: fn(Int) -> F64) -> F64 {
  if @reach == 0 { return reading(@at) }

  var levels = [0.0; 2 * max_reach + 1]
  for i in 0..=2 * @reach { levels[i] = reading(@at + (i - @reach) * @step) }
  levels[..2 * @reach + 1].sort_by(level => level)
  levels[@reach]
}

// Chooses a bridge for each stuck pixel, along its row or its column.
pub fn choose_bridges(width: Int, works: [Bool]) -> List<Bridge> {
  var known = copy works, bridges = List<Bridge>()

  // A pixel whose whole row and column are stuck has to wait until its neighbors are repaired.
  for _ in 0..2 {
    var best = Map<Int, Bridge>()
    height = works.size / width
    for y in 0..height { bridge_line(known, y * width, 1, width, edit best) }
    for x in 0..width { bridge_line(known, x, width, height, edit best) }
    for at, bridge in best {
      known[at] = true
      bridges.push(bridge)
    }
  }

  bridges
}

// Offers a bridge for each unknown pixel in one row or column.
fn bridge_line(known: [Bool], start: Int, step: Int, size: Int, edit best: Map<Int, Bridge>) {
  var gap_start = 0
  for gap_end in 0..=size {
    if gap_end < size and not known[start + gap_end * step] { continue }
    if gap_start == 0 and gap_end == size { return }

    gap = gap_end - gap_start
    if gap > 0 {
      first = Footing(known, start + (gap_start - 1) * step, -step, gap_start - 1, gap)
      last = Footing(known, start + gap_end * step, step, size - gap_end - 1, gap)
      from = if gap_start > 0 { first } else { last }
      to = if gap_end < size { last } else { first }
      for i in gap_start..gap_end {
        at = start + i * step
        (before, after) = (i - gap_start + 1 + from.reach, gap_end - i + to.reach)
        bridge = Bridge { at, from, to, before, after }
        edit chosen = best.get_or_insert(at, bridge)
        if bridge.cost() < chosen.cost() { chosen = bridge }
      }
    }

    gap_start = gap_end + 1
  }
}

// Returns the readings with each bridge drawn in.
pub fn bridged<T: Level>(take pixels: List<T>, bridges: [Bridge]) -> List<T> {
  var repaired = pixels
  for bridge in bridges {
    level = bridge.level(at => F64(repaired[at])).round()
    repaired[bridge.at] = T.of_steps(level.to_int() else panic("it's between two readings"))
  }

  repaired
}

// Does the same for a plane, whose values aren't rounded.
pub fn redraw(bridges: [Bridge], edit plane: Plane) {
  for bridge in bridges {
    plane.values[bridge.at] = F32(bridge.level(at => F64(plane.values[at])))
  }
}
