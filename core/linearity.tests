// Corrects one level for each of two pixels.
fn correct_both(level: F64, bias: [F32], nonlinearity: [F32]) -> (F64, F64) {
  calibration = Calibration { saturation: [], gain: [], read_noise: [], bias, nonlinearity }
  var curves = Curves.new(calibration, 2)
  curves.load(calibration, 2, Span { first: 0, size: 2 })
  corrected = curves.correct([level; lanes])
  (corrected[0], corrected[1])
}

test "with no coefficients, a level is unchanged" {
  expect correct_both(1234.5, [], []) == (1234.5, 1234.5)
}

test "each pixel has its own polynomial in the counts above its bias" {
  squares_then_cubes: List<F32> = [0.5, 0.25, 2.0, -1.0]
  expect correct_both(110.0, [100.0, 106.0], squares_then_cubes)
    == (10.0 + 50.0 + 2000.0, 4.0 + 4.0 - 64.0)
}
