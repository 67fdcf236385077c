// Hides the stuck pixels that the caller has listed, by drawing straight lines across them.

// Says how to replace the pixel `at`. It lies `before` steps after `from`, and `after` steps short
// of `to`. At the edge of the frame, `from` and `to` are the same pixel.
type Bridge { at: Int, from: Int, to: Int, before: Int, after: Int }

pub type Repairs { bridges: List<Bridge>, is_all_stuck: Bool }

// Chooses a bridge for each stuck pixel, along its row or its column.
pub fn Repairs.new(width: Int, usable: [Bool]) -> Repairs {
  var known = copy usable, bridges = List<Bridge>()

  // A pixel whose whole row and column are stuck has to wait until its neighbors are repaired.
  for _ in 0..2 {
    var best = Map<Int, Bridge>()
    height = usable.size / width
    for y in 0..height { bridge_line(known, y * width, 1, width, edit best) }
    for x in 0..width { bridge_line(known, x, width, height, edit best) }
    for at, bridge in best {
      known[at] = true
      bridges.push(bridge)
    }
  }

  Repairs { bridges, is_all_stuck: not usable.has(true) }
}

// Offers a bridge for each unknown pixel in one row or column.
fn bridge_line(known: [Bool], start: Int, step: Int, size: Int, edit best: Map<Int, Bridge>) {
  var gap_start = 0
  for gap_end in 0..=size {
    if gap_end < size and not known[start + gap_end * step] { continue }
    if gap_start == 0 and gap_end == size { return }

    from = start + step * if gap_start > 0 { gap_start - 1 } else { gap_end }
    to = start + step * if gap_end < size { gap_end } else { gap_start - 1 }
    for i in gap_start..gap_end {
      at = start + i * step
      bridge = Bridge { at, from, to, before: i - gap_start + 1, after: gap_end - i }
      edit chosen = best.get_or_insert(at, bridge)
      if bridge.cost() < chosen.cost() { chosen = bridge }
    }

    gap_start = gap_end + 1
  }
}

// Only a bridge with two ends can follow a slope. After that, the shorter one is better.
fn Bridge.cost(self) -> (Bool, Int) { (@from == @to, @before + @after) }

// Returns a copy of a frame in which nothing depends on what the stuck pixels read.
pub fn Repairs.apply(self, pixels: [u16]) -> List<u16> {
  if @is_all_stuck { return List.filled(pixels.size, u16(0)) }

  var repaired = copy pixels
  for bridge in @bridges {
    span = bridge.before + bridge.after
    weighted = bridge.after * repaired[bridge.from] + bridge.before * repaired[bridge.to]
    repaired[bridge.at] = u16((weighted + span / 2) / span)
  }

  repaired
}
