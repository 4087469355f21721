fn slope(a: F64, b: F64, c: F64) -> Triangle {
  Triangle {
    a: Corner { point: Point {}, height: a },
    b: Corner { point: Point { x: 4.0 }, height: b },
    c: Corner { point: Point { y: 4.0 }, height: c },
  }
}

test "a contour cuts off the high corner" {
  peak = slope(1.0, 0.0, 0.0)
  expect peak.contour(0.75) == some((Point { x: 1.0 }, Point { y: 1.0 }))
  expect area(peak.above(0.75)) == 0.5
  expect area(slope(0.0, 1.0, 1.0).above(0.25)) == 7.5
}

test "level ground has no contour, and is all above or all below" {
  flat = slope(0.5, 0.499_999_999_999_9, 0.5)
  expect flat.contour(0.5) is none
  expect area(flat.above(0.5)) == 8.0 and flat.above(0.6).is_empty()
}

test "the parts above and below a level make up the triangle" (a: u8, b: u8, c: u8, step: u8) {
  level = F64(step) + 0.5
  above = slope(F64(a), F64(b), F64(c)).above(level)
  below = slope(-F64(a), -F64(b), -F64(c)).above(-level)
  expect (area(above) + area(below)).is_near(8.0, 0.000_001)
}
