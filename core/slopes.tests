import ./block { blank }

// Returns the slope and the variance of one pixel.
fn fit_one(rises: [F64], read_noise: F64, gain: F64) -> (F64, F64) {
  noise = Noise {
    read_variance: [read_noise * read_noise; lanes],
    counts_per_electron: [1.0 / gain; lanes],
  }

  slopes = fit(rises.map(rise => [rise; lanes]), noise)
  (slopes.rise[0], slopes.variance[0])
}

test "a single rise has the noise of two readings and of its photons" {
  (rise, variance) = fit_one([100.0], 10.0, 2.0)
  expect rise.is_near(100.0, 1e-9)
  expect variance.is_near(2.0 * 100.0 + 50.0, 1e-9)
}

test "with read noise alone, it's the least-squares line through the readings" {
  // The readings are 0, 10, 30 and 30.
  (rise, variance) = fit_one([10.0, 20.0, 0.0], 3.0, 1e30)
  expect rise.is_near(11.0, 1e-9)
  expect variance.is_near(9.0 / 5.0, 1e-9)
}

test "with photon noise alone, it's the line from the first reading to the last" {
  (rise, variance) = fit_one([10.0, 20.0, 0.0], 1e-9, 2.0)
  expect rise.is_near(10.0, 1e-9)
  expect variance.is_near(5.0 / 3.0, 1e-9)
}

test "segments are weighted by their own variances" {
  // A segment of two readings has a weight of 1/2, and one of three has a weight of 2.
  (rise, variance) = fit_one([blank, 10.0, blank, 20.0, 20.0, blank], 1.0, 1e30)
  expect rise.is_near((0.5 * 10.0 + 2.0 * 20.0) / 2.5, 1e-9)
  expect variance.is_near(1.0 / 2.5, 1e-9)
}

test "a falling ramp has no photon noise" {
  (rise, variance) = fit_one([-1000.0], 1.0, 1.0)
  expect rise.is_near(-1000.0, 1e-9)
  expect variance.is_near(2.0, 1e-9)
}

test "a ramp with no rises has no slope" {
  expect fit_one([], 1.0, 1.0).0.is_nan()
  expect fit_one([blank, blank], 1.0, 1.0).0.is_nan()
}
