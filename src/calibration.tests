const width = 70
const height = 64
const dark_levels = List.filled(width * height, 100.0)
const sensitivities = List.filled(width * height, 1.0)

fn with_ninth(values: [F64], value: F64) -> List<F64> {
  List.filled_by(values.size, at => if at == 9 { value } else { values[at] })
}

test "the values are read back as they were given, and found pixels once each, row by row" {
  (levels, shares) = (
    with_ninth(dark_levels, each(0.0, 104.5, 65_535.0)),
    with_ninth(sensitivities, each(0.25, 4.0)),
  )
  (early, late) = (Pixel { x: 69, y: 1 }, Pixel { x: 0, y: 63 })
  kept = Calibration(width, height, levels, shares, [late, early, late])
  expect kept.size() == (width, height)
  expect kept.dark_levels() == levels and kept.sensitivities() == shares
  expect kept.found() == [early, late]
}

test "a size out of range is refused" {
  (across, down) = each((63, 64), (64, 63), (65_536, 64), (64, Int.max_value()), (-70, -64))
  expect Calibration(across, down, dark_levels, sensitivities, []) fails :frame_size
}

test "values of the wrong length are refused" {
  wrong = List.filled(width * height + each(-1, 1), 1.0)
  expect Calibration(width, height, wrong, sensitivities, []) fails :wrong_length
  expect Calibration(width, height, dark_levels, wrong, []) fails :wrong_length
}

test "a found pixel outside the frame is refused" {
  (x, y) = each((width, 0), (0, height), (-1, 1), (1, -1))
  expect Calibration(width, height, dark_levels, sensitivities, [
    Pixel { x, y },
  ]) fails :found_pixel_outside_frame
}

test "a dark level out of range is refused, even a found pixel's" {
  levels = with_ninth(dark_levels, each(-0.001, 65_535.001, F64.nan(), F64.infinity()))
  found = [Pixel { x: 9, y: each(0, 1) }]
  expect Calibration(width, height, levels, sensitivities, found) fails :dark_level
}

test "a sensitivity out of range is refused, unless its pixel was found stuck" {
  shares = with_ninth(sensitivities, each(0.0, 0.2499, 4.001, -1.0, F64.nan(), F64.infinity()))
  expect Calibration(width, height, dark_levels, shares, []) fails :sensitivity
  expect Calibration(width, height, dark_levels, shares, [Pixel { x: 9, y: 0 }]).found().size == 1
}
