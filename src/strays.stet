// Removes stray pixels, which stand out from those around them alone or in twos and threes.

import ./level { Level }
import ./medians { find_medians, inner_row }
import ./plane { Plane }

// Where stray pixels are common, a few meet by chance and outvote a median, and what's left of them
// looks like a bead. This first takes away those that lie on flat ground, as a bead's top doesn't.
pub fn thin_out_strays<T: Level>(edit pixels: [T], width: Int, limit: Int) {
  var medians = List.filled(width - 2, T.of_steps(0))
  for y in 0..pixels.size / width - 2 {
    find_medians(pixels[y * width..(y + 3) * width], edit medians)
    for x, usual in medians {
      at = (y + 1) * width + x + 1
      if pixels[at].counts() - usual.counts() <= limit { continue }
      corners = [at - width - 1, at - width + 1, at + width - 1, at + width + 1]
      if corners.all(corner => usual.counts() - pixels[corner].counts() <= limit) {
        pixels[at] = usual
      }
    }
  }
}

// Replaces each stray pixel, which is one that's far from the median of the nine around it. The
// others are kept, since in a faint frame a median would lose most of the photons.
pub fn without_strays<T: Level>(pixels: [T], width: Int, limit: Int) -> Plane {
  var plane = Plane.new(width - 2, pixels.size / width - 2)
  var medians = List.filled(plane.width, T.of_steps(0))
  for y in 0..plane.height {
    find_medians(pixels[y * width..(y + 3) * width], edit medians)
    replace_strays(inner_row(pixels, width, y), medians, F32(limit), edit plane.row(y))
  }

  plane
}

simd fn replace_strays<T: Level>(pixels: [T], medians: [T], limit: F32, edit out: [F32]) {
  require pixels.size == out.size, medians.size == out.size

  for x in 0..out.size {
    (pixel, usual) = (F32(pixels[x]) / F32(T.per_count), F32(medians[x]) / F32(T.per_count))
    out[x] = if (pixel - usual).abs() > limit + 0.5 { usual } else { pixel }
  }
}
