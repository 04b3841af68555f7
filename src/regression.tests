fn line_through(points: [Point]) -> Line { fit_line(points) else panic("these points have a line") }

test "a line that was worked out by hand" {
  line = line_through([Point { x: 1, y: 1 }, Point { x: 2, y: 3 }, Point { x: 3, y: 2 }])
  expect line.slope == 0.5
  expect line.height_at(0) == 1.0
  expect line.misfit == 1.5
  expect line.span == 2.0
  expect line.slope_variance == 0.5
  expect line.variance_at(0).is_near(7.0 / 3.0, 1e-15)
}

test "there is no line without two different x's" {
  expect fit_line([]) is none
  expect fit_line([Point { x: 1, y: 1 }]) is none

  // The mean of these x's rounds to something other than 0.1.
  expect fit_line([1.0, 2.0, 4.0].map(y => Point { x: 0.1, y })) is none
}

test "there is no line if the sums overflow or vanish" {
  expect fit_line([Point { x: 0, y: 1 }, Point { x: each(1e200, 1e-200), y: 2 }]) is none
}

type Weight = Int where 1 <= it <= 20

// The model inverts the normal equations, which gives the whole covariance matrix.
test "agrees with the textbook's covariance matrix" (drawn: List<(i8, i8, Weight)>, far: i16) {
  var points: List<Point> = [Point { x: -50, y: 3 }, Point { x: 50, y: 7 }]
  for (x, y, weight) in drawn {
    points.push(Point { x: F64(x), y: F64(y), weight: F64(weight) })
  }

  var w = 0.0, wx = 0.0, wy = 0.0, wxx = 0.0, wxy = 0.0
  for point in points {
    w += point.weight
    wx += point.weight * point.x
    wy += point.weight * point.y
    wxx += point.weight * point.x * point.x
    wxy += point.weight * point.x * point.y
  }

  determinant = w * wxx - wx * wx
  intercept = (wxx * wy - wx * wxy) / determinant
  slope = (w * wxy - wx * wy) / determinant
  intercept_variance = wxx / determinant
  slope_variance = w / determinant
  covariance = -wx / determinant

  line = line_through(points)
  x = F64(far)
  variance = intercept_variance + 2.0 * x * covariance + x * x * slope_variance
  expect line.height_at(x).is_near(intercept + slope * x, 1e-7)
  expect line.variance_at(x).is_near(variance, variance * 1e-9)
  expect line.correlation().is_near(covariance / (intercept_variance * slope_variance).sqrt(), 1e-9)
}
