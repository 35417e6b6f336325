// Finds the rises that cosmic rays have spoiled, and blanks them.

import ./block { Noise, Numbers, blank, lanes, photon_variance }

// Blanks each pixel's outliers, the worst first, since a large jump pulls the mean far enough to
// make clean rises look wrong, or to hide a small jump. Returns which pixels had any.
pub simd fn cut(edit rises: [Numbers], noise: Noise, threshold: F64) -> [Bool; lanes] {
  var has_jump = [false; lanes]

  // Each round blanks at least one rise of every pixel that still has an outlier.
  for _ in 0..rises.size {
    outliers = worst_outliers(rises, noise, threshold)
    if outliers.all(outlier => outlier.is_nan()) { break }

    for frame in 0..rises.size {
      for lane in 0..lanes {
        rises[frame][lane] = if rises[frame][lane] == outliers[lane] {
          blank
        } else {
          rises[frame][lane]
        }
      }
    }

    for lane in 0..lanes { has_jump[lane] |= not outliers[lane].is_nan() }
  }

  has_jump
}

// Returns each pixel's rise that's furthest from its mean, if that's more than `threshold` standard
// deviations away, and otherwise a blank.
inline fn worst_outliers(rises: [Numbers], noise: Noise, threshold: F64) -> Numbers {
  var counts = [0.0; lanes], totals = [0.0; lanes]
  var lows = [F64.infinity(); lanes], highs = [-F64.infinity(); lanes]
  for rise in rises {
    for lane in 0..lanes {
      counts[lane] += if rise[lane].is_nan() { 0.0 } else { 1.0 }
      totals[lane] += if rise[lane].is_nan() { 0.0 } else { rise[lane] }
      lows[lane] = if rise[lane] < lows[lane] { rise[lane] } else { lows[lane] }
      highs[lane] = if rise[lane] > highs[lane] { rise[lane] } else { highs[lane] }
    }
  }

  var outliers = [blank; lanes]
  for lane in 0..lanes {
    (count, total, low, high) = (counts[lane], totals[lane], lows[lane], highs[lane])
    mean = total / count

    // Two rises are equally far from their mean, so the one that's further from zero is blamed.
    center = if count == 2.0 { 0.0 } else { mean }
    suspect = if high - center >= center - low { high } else { low }

    // The photon noise comes from the other rises, or a jump would widen its own limit.
    photons = photon_variance((total - suspect) / (count - 1.0), noise.counts_per_electron[lane])
    variance = 2.0 * noise.read_variance[lane] + photons * (count - 1.0) / count

    // Equal rises are blanked together, so `low < high` is what leaves the pixel at least one.
    is_outlier = (low < high) & ((suspect - mean).abs() > threshold * variance.sqrt())
    outliers[lane] = if is_outlier { suspect } else { blank }
  }

  outliers
}
