// Removes the marks that a camera leaves on a frame. They stay put while the sample moves, so they
// would pull every shift toward zero. Only alignment uses a cleaned frame.

import math
import ./clumps { flatten_clumps }
import ./detail { Filling, Pyramid }
import ./grain { Grain }
import ./level { Level }
import ./plane { Plane, add_scaled }
import ./strays { thin_out_strays, without_strays }

pub data Cleaned {
  plane: Plane,

  // What cleaning has left behind could pass for noise with this variance. It only matters if the
  // stripes were far stronger than the noise, since a median then mixes them into what it repairs.
  residue: F64,

  // The same, for where a median has smoothed the sample's own light. That only shows as the finest
  // detail. It grows with the light, so in other bands it would lose a sample for being brighter.
  fine_residue: F64,

  // About how many counts a photon reads, if single ones stand out from the dark, and otherwise 1.
  photon: Int,
  filling: Filling = Filling {},
}

pub fn Cleaned.pyramid(self) -> Pyramid {
  Pyramid.of(@plane, @filling, @residue, @fine_residue, @photon)
}

// Returns the frame without stray pixels or stripes, and without its outermost pixels. If any
// pixels have been filled in, `works` says which haven't. Marks are found in whole counts, since
// a camera reads nothing finer, but the other pixels aren't rounded.
pub fn clean<T: Level>(take pixels: List<T>, width: Int, works: [Bool] = []) -> Cleaned {
  Grain { limit, background_limit, photon, has_many_strays } = Grain.of(pixels, width, works)
  var flattened = pixels
  for y in 0..flattened.size / width {
    flatten_clumps(edit flattened[y * width..(y + 1) * width], 1, limit)
  }

  flatten_clumps(edit flattened, width, limit)
  if has_many_strays { thin_out_strays(edit flattened, width, limit) }
  var plane = without_strays(flattened, width, limit)
  remove_stripes(edit plane)
  Cleaned { plane, residue: residue_of(background_limit), fine_residue: residue_of(limit), photon }
}

fn residue_of(limit: Int) -> F64 { (F64(limit) / 8.0).powi(2) }

// Subtracts each row's mean and each column's, since a camera gives every one its own offset.
pub simd fn remove_stripes(edit plane: Plane) {
  var columns = List.filled(plane.width, F32(0))
  for y in 0..plane.height {
    edit row = plane.row(y)
    mean = math.sum(row) / F32(row.size)
    for edit value in row { value -= mean }
    add_scaled(row, 1.0, edit columns)
  }

  for y in 0..plane.height {
    add_scaled(columns, -1.0 / F32(plane.height), edit plane.row(y))
  }
}
