fn counting(width: Int, height: Int) -> Plane {
  Plane { width, height, values: List.filled_by(width * height, at => F32(at)) }
}

test "halving averages blocks of four" {
  half = counting(5, 3).halved()
  expect half == Plane { width: 2, height: 1, values: [3.0, 5.0] }
}

test "a filter keeps only the pixels that it fully covers" {
  var dot = Plane.new(5, 4)
  dot.row(1)[2] = 16.0
  blurred = dot.filtered([F32(0.25), 0.5, 0.25])
  expect blurred == Plane { width: 3, height: 2, values: [2.0, 4.0, 2.0, 1.0, 2.0, 1.0] }
}

test "an overlap and its moved copy both lie in the plane" {
  plane = counting(5, 4)
  shift = Shift { x: 2, y: -1 }
  area = plane.overlap(shift)
  expect area.size() == 9
  expect plane.row_in(area, 0) == [5.0, 6.0, 7.0]
  expect plane.row_in(area.moved(shift), 0) == [2.0, 3.0, 4.0]
  expect plane.overlap(Shift { x: 9 }).size() == 0
}

type Width = Int where 3 <= it <= 100

test "a filter matches a plain sum over each block, at any width" (width: Width) {
  plane = Plane { width, height: 4, values: List.filled_by(4 * width, at => F32(at * at % 17)) }
  taps = [F32(1), 2.0, 5.0]
  for at, value in plane.filtered(taps).values {
    (x, y) = (at % (width - 2), at / (width - 2))
    var sum = F32(0)
    for i in 0..9 {
      sum += taps[i / 3] * taps[i % 3] * plane.row(y + i / 3)[x + i % 3]
    }

    expect value == sum
  }
}

test "leveling removes stripes whatever the hidden pixels held" {
  var plane = Plane.new(6, 5), shown = Mask.new(6, 5)
  for at, edit value in plane.values { value = F32(7 * (at % 6) + (at / 6).pow(2)) }
  for y in 0..5 { (plane.row(y)[2], shown.row(y)[2]) = (F32(1000 * y), 0) }
  plane.hide_and_level(shown)
  expect plane.values.all(value => value.abs() < 0.001)
}

test "two planes have in common what neither hides" {
  var holed = counting(3, 1)
  holed.hide(Mask.of(3, [true, true, false]))
  area = Area { left: 1, top: 0, width: 2, height: 1 }
  (a, b) = in_common(holed, area, counting(3, 1), area.moved(Shift { x: -1 }))
  expect a.values == [1.0, 0.0] and b.values == [0.0, 0.0] and a.mask == b.mask
}
