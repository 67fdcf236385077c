// Hides the stuck pixels that the caller has listed, by drawing straight lines across them.

// Says how to replace the pixel `at`. It lies `before` steps after `from`, and `after` steps short
// of `to`. At the edge of the frame, `from` and `to` are the same.
type Bridge { at: Int, from: Footing, to: Footing, before: Int, after: Int }

// One end of a bridge. It rests on the pixel `at`, and on `reach` more each way, `step` apart. A
// long bridge that rested on one pixel would stretch a stray photon into a streak, which looks like
// detail.
type Footing { at: Int, step: Int, reach: Int }

const max_reach = 2

// Makes the footing for a gap of `gap` pixels, from the pixel `edge` beside it. The line goes on
// from there for `room` more pixels, `step` apart.
fn Footing.new(known: [Bool], edge: Int, step: Int, room: Int, gap: Int) -> Footing {
  var reach = 0
  while reach < min(max_reach, min(gap, room) / 2) {
    if not (known[edge + (2 * reach + 1) * step] and known[edge + (2 * reach + 2) * step]) { break }
    reach += 1
  }

  Footing { at: edge + reach * step, step, reach }
}

// Returns the median of the footing's pixels.
fn Footing.level(self, pixels: [u16]) -> Int {
  var levels = [u16(0); 2 * max_reach + 1]
  for i in 0..=2 * @reach { levels[i] = pixels[@at + (i - @reach) * @step] }
  levels[..2 * @reach + 1].sort()
  levels[@reach]
}

pub type Repairs { bridges: List<Bridge>, is_all_stuck: Bool }

// Chooses a bridge for each stuck pixel, along its row or its column.
pub fn Repairs.new(width: Int, usable: [Bool]) -> Repairs {
  var known = copy usable, bridges = List<Bridge>()

  // A pixel whose whole row and column are stuck has to wait until its neighbors are repaired.
  for _ in 0..2 {
    var best = Map<Int, Bridge>()
    height = usable.size / width
    for y in 0..height { bridge_line(known, y * width, 1, width, edit best) }
    for x in 0..width { bridge_line(known, x, width, height, edit best) }
    for at, bridge in best {
      known[at] = true
      bridges.push(bridge)
    }
  }

  Repairs { bridges, is_all_stuck: not usable.has(true) }
}

// Offers a bridge for each unknown pixel in one row or column.
fn bridge_line(known: [Bool], start: Int, step: Int, size: Int, edit best: Map<Int, Bridge>) {
  var gap_start = 0
  for gap_end in 0..=size {
    if gap_end < size and not known[start + gap_end * step] { continue }
    if gap_start == 0 and gap_end == size { return }

    gap = gap_end - gap_start
    if gap > 0 {
      first = Footing(known, start + (gap_start - 1) * step, -step, gap_start - 1, gap)
      last = Footing(known, start + gap_end * step, step, size - gap_end - 1, gap)
      from = if gap_start > 0 { first } else { last }
      to = if gap_end < size { last } else { first }
      for i in gap_start..gap_end {
        at = start + i * step
        (before, after) = (i - gap_start + 1 + from.reach, gap_end - i + to.reach)
        bridge = Bridge { at, from, to, before, after }
        edit chosen = best.get_or_insert(at, bridge)
        if bridge.cost() < chosen.cost() { chosen = bridge }
      }
    }

    gap_start = gap_end + 1
  }
}

// Only a bridge with two ends can follow a slope. After that, the shorter one is better.
fn Bridge.cost(self) -> (Bool, Int) { (@from == @to, @before + @after) }

// Returns a copy of a frame in which nothing depends on what the stuck pixels read.
pub fn Repairs.apply(self, pixels: [u16]) -> List<u16> {
  if @is_all_stuck { return List.filled(pixels.size, u16(0)) }

  var repaired = copy pixels
  for bridge in @bridges {
    span = bridge.before + bridge.after
    (from, to) = (bridge.from.level(repaired), bridge.to.level(repaired))
    weighted = bridge.after * from + bridge.before * to
    repaired[bridge.at] = u16((weighted + span / 2) / span)
  }

  repaired
}
