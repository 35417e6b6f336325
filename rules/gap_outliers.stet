// What a jump is in a ramp that has a rise across a gap, as terms for claims. None of this is
// built.
//
// It rounds just as core/gap_jumps does, so it follows the same steps. That they blame the right
// rise is only tested.

import ../core/block { PixelNoise, blank }
import ./outliers { Rise, kept, length_at, time, total }

pub spec fn spans_gap(ramp: [F64], lengths: [F64]) -> Bool {
  any frame, rise in ramp { not rise.is_nan() and length_at(lengths, frame) > 1.0 }
}

// The suspect, if it's over `threshold` deviations from what the mean gives for its length, and
// some other rise would be left. Otherwise its counts are blank.
pub spec fn outlier(ramp: [F64], lengths: [F64], noise: PixelNoise, threshold: F64) -> Rise {
  opaque

  claim result.counts.is_nan() or (result.is_in(ramp, lengths) and result.spares_one(ramp, lengths))

  mean = total(ramp) / time(ramp, lengths)
  scale = Scale { read: 2.0 * noise.read_variance, photons: noise.photons(mean) }
  judge = Judge { scale, trend: trend(ramp, lengths, scale), is_pair: kept(ramp) == 2.0 }
  rise = suspect(ramp, lengths, judge).rise
  is_outlier = rise.spares_one(ramp, lengths)
    and (rise.counts - rise.length * mean).abs() > threshold * deviation(ramp, lengths, noise, rise)
  Rise { counts: if is_outlier { rise.counts } else { blank }, length: rise.length }
}

// The standard deviation that the suspect is judged by. Its light is that of the others.
pub spec fn deviation(ramp: [F64], lengths: [F64], noise: PixelNoise, rise: Rise) -> F64 {
  whole = time(ramp, lengths)
  others = whole - rise.length
  photons = noise.photons((total(ramp) - rise.counts) / others) * rise.length * others / whole
  share = if kept(ramp) == 2.0 { 0.0 } else { (rise.length * rise.length - 1.0) / (whole * whole) }
  (2.0 * noise.read_variance * (1.0 + share) + photons).sqrt()
}

// A rise's variance is `read`, plus `photons` for each frame of its length.
pub spec data Scale { read: F64, photons: F64 }

pub spec fn Scale.variance(self, length: F64) -> F64 { @read + @photons * length }

// The sums for a mean rise per frame that's weighted by those variances.
pub spec data Trend { total: F64, weight: F64 }

pub spec fn trend(ramp: [F64], lengths: [F64], scale: Scale) -> Trend {
  rise = ramp.last() else return Trend { total: 0.0, weight: 0.0 }
  earlier = trend(ramp[..ramp.size - 1], lengths, scale)
  if rise.is_nan() { return earlier }

  length = length_at(lengths, ramp.size - 1)
  share = length / scale.variance(length)
  Trend { total: earlier.total + share * rise, weight: earlier.weight + share * length }
}

pub spec data Judge { scale: Scale, trend: Trend, is_pair: Bool }

// The square of how many deviations a rise is from the trend, or if there are just two, of how far
// it's from zero per frame.
pub spec fn Judge.score(self, rise: F64, length: F64) -> F64 {
  distance = if @is_pair { rise } else { rise - length * (@trend.total / @trend.weight) }
  variance = if @is_pair {
    length * length
  } else {
    @scale.variance(length) - length * length * (1.0 / @trend.weight)
  }

  distance * distance / variance
}

pub spec data Suspect { rise: Rise, score: F64 }

// The rise with the highest score. A tie, to within rounding, goes to the larger one.
pub spec fn suspect(ramp: [F64], lengths: [F64], judge: Judge) -> Suspect {
  claim result.rise.counts.is_nan() or result.rise.is_in(ramp, lengths)

  counts = ramp.last()
    else return Suspect { rise: Rise { counts: blank, length: blank }, score: -1.0 }
  earlier = suspect(ramp[..ramp.size - 1], lengths, judge)
  length = length_at(lengths, ramp.size - 1)
  score = judge.score(counts, length)
  margin = if counts > earlier.rise.counts { 1.0 - 1e-9 } else { 1.0 + 1e-9 }
  if score > margin * earlier.score {
    Suspect { rise: Rise { counts, length }, score }
  } else {
    earlier
  }
}
