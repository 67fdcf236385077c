import ./microscope { frame_of, marker, sample }
import ./placement { Voters }

// Returns the frames of `current` and of `earlier`, and `unseen`, after a sample behind a marker
// has been in two frames and then these have been added.
fn state_after(frames: [(Frame, Voters)]) -> (Int, Int?, Int) {
  first = frame_of(sample(1) + marker)
  var dim = DimFeatures.new(first)
  for (frame, by) in [(first, Voters.dim)] + frames {
    dim.add(frame, Placement { fit: Fit {}, by }, Mean.new(first.whole, Offset {}))
  }

  (dim.current.frames(), dim.earlier?.frames, dim.unseen)
}

test "each sighting makes the move that the table gives" {
  (same, others) = (frame_of(sample(1) + marker), frame_of(sample(2) + marker))
  expect state_after([(same, :dim)]) == (3, none, 0)
  expect state_after([(others, :whole)]) == (1, 2, 1)
  expect state_after([(others, :whole), (same, :earlier)]) == (3, none, 0)
  expect state_after([(frame_of(marker), :whole)]) == (0, 2, 1)
  expect state_after([(frame_of(marker, noise: 200.0), :whole)]) == (2, none, 1)
}

test "the features are gone at the fifth frame in a row that lacks them, even in glare" {
  (noise, before) = each((5.0, (0, some(2), 4)), (200.0, (2, none, 4)))
  lacking = (frame_of(marker, noise: noise), Voters.whole)
  expect state_after(List.filled(4, lacking)) == before
  expect state_after(List.filled(5, lacking)) == (0, none, 5)
}
