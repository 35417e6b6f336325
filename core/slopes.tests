import ./block { blank }

// Returns the slope and the variance of one pixel, whose rises each took a frame.
fn fit_one(rises: [F64], read_noise: F64, gain: F64) -> (F64, F64) {
  fit_across(rises, List.filled(rises.size, 1.0), read_noise, gain)
}

fn fit_across(rises: [F64], lengths: [F64], read_noise: F64, gain: F64) -> (F64, F64) {
  noise = Noise {
    read_variance: [read_noise * read_noise; lanes],
    counts_per_electron: [1.0 / gain; lanes],
  }

  gaps = Gaps {
    frames: lengths.size,
    has_any: lengths.any(length => length != 1.0),
    lengths: lengths.map(length => [length; lanes]),
  }

  slopes = fit(rises.map(rise => [rise; lanes]), gaps, noise)
  (slopes.rise[0], slopes.variance[0])
}

test "a single rise has the noise of two readings and of its photons" {
  (rise, variance) = fit_one([100.0], 10.0, 2.0)
  expect rise.is_near(100.0, 1e-9)
  expect variance.is_near(2.0 * 100.0 + 50.0, 1e-9)
}

test "with read noise alone, it's the least-squares line through the readings" {
  // The readings are 0, 10, 30 and 30.
  (rise, variance) = fit_one([10.0, 20.0, 0.0], 3.0, 1e30)
  expect rise.is_near(11.0, 1e-9)
  expect variance.is_near(9.0 / 5.0, 1e-9)
}

test "with photon noise alone, it's the line from the first reading to the last" {
  (rise, variance) = fit_one([10.0, 20.0, 0.0], 1e-9, 2.0)
  expect rise.is_near(10.0, 1e-9)
  expect variance.is_near(5.0 / 3.0, 1e-9)
}

test "segments are weighted by their own variances" {
  // A segment of two readings has a weight of 1/2, and one of three has a weight of 2.
  (rise, variance) = fit_one([blank, 10.0, blank, 20.0, 20.0, blank], 1.0, 1e30)
  expect rise.is_near((0.5 * 10.0 + 2.0 * 20.0) / 2.5, 1e-9)
  expect variance.is_near(1.0 / 2.5, 1e-9)
}

test "a falling ramp has no photon noise" {
  (rise, variance) = fit_one([-1000.0], 1.0, 1.0)
  expect rise.is_near(-1000.0, 1e-9)
  expect variance.is_near(2.0, 1e-9)
}

test "a ramp with no rises has no slope" {
  expect fit_one([], 1.0, 1.0).0.is_nan()
  expect fit_one([blank, blank], 1.0, 1.0).0.is_nan()
}

test "across a gap, it's still the least-squares line, or the line from first to last" {
  // The readings are 0, 10 and 50, in frames 0, 1 and 4.
  (rises, lengths) = ([blank, 10.0, blank, blank, 40.0], [blank, 1.0, blank, blank, 3.0])
  (rise, variance) = fit_across(rises, lengths, 3.0, 1e30)
  expect rise.is_near(110.0 / (26.0 / 3.0), 1e-9)
  expect variance.is_near(9.0 / (26.0 / 3.0), 1e-9)

  (bright_rise, bright_variance) = fit_across(rises, lengths, 1e-9, 2.0)
  expect bright_rise.is_near(12.5, 1e-9)
  expect bright_variance.is_near(25.0 / 16.0, 1e-9)
}
