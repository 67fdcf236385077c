// Keeps the stuck pixels that the caller has listed out of the alignment. A listed border is
// cropped off, a wide gap is hidden, and straight lines are drawn across the rest.

import ./cleaning { Cleaned }
import ./detail { Filling }
import ./level { Level }
import ./window { Window }

pub type Repairs {
  stuck: List<Int>,
  width: Int,
  window: Window,
  filling: Filling,
  pub readonly works: ProofOnly<List<Bool>>,
}
  claim every at in @stuck { 0 <= at < @works.size and not @works[at] }
  claim every at, pixel_works in @works { pixel_works or @stuck.has(at) }

// If readings are corrected, `sensitivity` has what each pixel's is divided by.
pub fn Repairs.new(width: Int, works: [Bool], sensitivity: [F64] = []) -> Repairs {
  claim result.works == works

  var stuck = List<Int>()
  for at, pixel_works in works {
    if not pixel_works { stuck.push(at) }
  }

  window = Window.new(width, works, sensitivity)
  Repairs { stuck, width, filling: window.measure_filling(), window, works: proof_only(works) }
}

// Returns the part of a frame that's aligned, in which nothing depends on what stuck pixels read.
pub fn Repairs.apply<T: Level>(self, take pixels: List<T>) -> List<T> {
  proved require pixels.size == @works.size

  @window.repaired(@blanked(pixels), @width)
}

// Cleans what `apply` returned.
pub fn Repairs.cleaned<T: Level>(self, take repaired: List<T>) -> Cleaned {
  @window.cleaned(repaired, @filling)
}

// The stuck readings are wiped first, so they can't get through even if a bridge is misplaced.
fn Repairs.blanked<T: Level>(self, take pixels: List<T>) -> List<T> {
  proved require pixels.size == @works.size
  claim result.size == (old pixels).size
  claim every at, pixel in old pixels {
    result[at] == if @works[at] { pixel } else { 0 }
  }

  var blank = pixels
  for done, stuck_at in @stuck {
    invariant every at, pixel in old pixels {
      blank[at] == if @stuck[..done].has(at) { 0 } else { pixel }
    }

    blank[stuck_at] = 0
  }

  blank
}

// Says that two frames differ only in what the stuck pixels read.
pub spec fn read_alike<T: Exact + Equal>(a: [T], b: [T], works: [Bool]) -> Bool {
  a.size == works.size and b.size == works.size and every at, pixel_works in works {
    if pixel_works { a[at] == b[at] }
  }
}

pub proof fn repairs_alike<T: Level>(repairs: Repairs, a: [T], b: [T]) {
  require read_alike(a, b, repairs.works), a.size <= Size.max_items()
  claim repairs.apply(a) == repairs.apply(b)
}
