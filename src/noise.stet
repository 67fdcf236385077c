// Says where correcting a frame has raised its noise. Dividing by a low sensitivity takes a shadow
// out of the light, but leaves it in the noise, where it could still pass for detail.

import math
import ./mask { Mask }
import ./plane { Area, Plane }

// Without variances it's even, as a raw frame's is. Its methods take a cleaned frame's masks, which
// lack the outermost pixels.
pub data Noise { variances: Plane? = none }

// It goes by the camera's own noise, which is raised more than the light's. A pixel that doesn't
// work gets none.
pub fn Noise.of(width: Int, sensitivity: [F64], works: [Bool]) -> Noise {
  values = List.filled_by(works.size, at => {
    if works[at] { F32(1.0 / (sensitivity[at] * sensitivity[at])) } else { 0.0 }
  })

  Noise { variances: Plane { width, height: values.size / width, values } }
}

pub fn Noise.deviation(self, at: Int) -> F64 {
  if @variances is some(plane) { F64(plane.values[at]).sqrt() } else { 1.0 }
}

// Returns what `part` has of the pixels in `whole`, or of their noise if that's less.
pub fn Noise.share(self, part: Mask, whole: Mask) -> F64 {
  by_number = F64(part.shown()) / F64(whole.shown())
  plane = @variances else return by_number
  min(by_number, sum_under(plane, part, it => it) / sum_under(plane, whole, it => it))
}

// A sum over the shown pixels scatters as much as one over this part of them would if they were
// even.
pub fn Noise.evenness(self, shown: Mask) -> F64 {
  plane = @variances else return 1.0
  squares = F64(shown.shown()) * sum_under(plane, shown, it => it * it)
  if squares > 0.0 { sum_under(plane, shown, it => it).powi(2) / squares } else { 1.0 }
}

fn sum_under(plane: Plane, shown: Mask, term: fn(F64) -> F64) -> F64 {
  inner = Area { left: 1, top: 1, width: shown.width, height: shown.height }
  var sum = 0.0
  for y in 0..shown.height {
    sum += math.sum_of_pairs(plane.row_in(inner, y), shown.row(y), (variance, weight) => {
      F64(weight) * term(F64(variance))
    })
  }

  sum
}
