// What a jump is, for one pixel's rises, as terms for claims. None of this is built, and it calls
// none of the search's code.

import ../core/block { PixelNoise, blank }
import ./gap_outliers { spans_gap }

// How many rises aren't blank.
pub spec fn kept(ramp: [F64]) -> F64 {
  last = ramp.last() else return 0.0
  kept(ramp[..ramp.size - 1]) + if last.is_nan() { 0.0 } else { 1.0 }
}

pub spec fn total(ramp: [F64]) -> F64 {
  last = ramp.last() else return 0.0
  total(ramp[..ramp.size - 1]) + if last.is_nan() { 0.0 } else { last }
}

pub spec fn length_at(lengths: [F64], frame: Int) -> F64 { lengths.get(frame) else blank }

// How many frames the rises that aren't blank took.
pub spec fn time(ramp: [F64], lengths: [F64]) -> F64 {
  last = ramp.last() else return 0.0
  time(ramp[..ramp.size - 1], lengths)
    + if last.is_nan() { 0.0 } else { length_at(lengths, ramp.size - 1) }
}

pub spec fn mean(ramp: [F64]) -> F64 { total(ramp) / kept(ramp) }

pub spec fn lowest(ramp: [F64]) -> F64 {
  claim every rise in ramp { rise.is_nan() or result <= rise }
  claim result == F64.infinity() or any rise in ramp { rise == result }

  last = ramp.last() else return F64.infinity()
  earlier = lowest(ramp[..ramp.size - 1])
  if last < earlier { last } else { earlier }
}

pub spec fn highest(ramp: [F64]) -> F64 {
  claim every rise in ramp { rise.is_nan() or rise <= result }
  claim result == -F64.infinity() or any rise in ramp { rise == result }

  last = ramp.last() else return -F64.infinity()
  earlier = highest(ramp[..ramp.size - 1])
  if last > earlier { last } else { earlier }
}

// The rise that's furthest from the mean, or if there are just two, from zero.
pub spec fn furthest(ramp: [F64]) -> F64 {
  center = if kept(ramp) == 2.0 { 0.0 } else { mean(ramp) }
  further(lowest(ramp), highest(ramp), center)
}

spec fn further(low: F64, high: F64, center: F64) -> F64 {
  if (high - center).abs() >= (low - center).abs() { high } else { low }
}

// The standard deviation that the furthest rise is judged by. Its light is that of the others.
pub spec fn deviation(ramp: [F64], noise: PixelNoise) -> F64 {
  others = kept(ramp) - 1.0
  photons = noise.photons((total(ramp) - furthest(ramp)) / others)
  (2.0 * noise.read_variance + photons * others / kept(ramp)).sqrt()
}

// Whether the rises differ, and the furthest is over `threshold` deviations from their mean.
pub spec fn has_outlier(ramp: [F64], noise: PixelNoise, threshold: F64) -> Bool {
  lowest(ramp) < highest(ramp)
    and (furthest(ramp) - mean(ramp)).abs() > threshold * deviation(ramp, noise)
}

// Looking only at the furthest rise misses nothing: with no outlier, no rise at all is over the
// limit.
pub proof fn no_rise_stands_out(ramp: [F64], noise: PixelNoise, threshold: F64) {
  require not has_outlier(ramp, noise, threshold), lowest(ramp) < highest(ramp)
  require kept(ramp) != 2.0, mean(ramp).is_finite()
  claim every rise in ramp {
    not ((rise - mean(ramp)).abs() > threshold * deviation(ramp, noise))
  } by {
    if not rise.is_nan() {
      distance_is_bounded(lowest(ramp), rise, highest(ramp), mean(ramp))
    }
  }
}

proof fn distance_is_bounded(low: F64, rise: F64, high: F64, center: F64) {
  require low <= rise <= high, center.is_finite()
  claim (rise - center).abs() <= (further(low, high, center) - center).abs()

  prove low - center <= rise - center
  prove rise - center <= high - center
}

// Stands for the rises that have these counts and this length, or any length if that's blank.
pub spec data Rise { counts: F64, length: F64 }

pub spec fn Rise.stands_for(self, counts: F64, length: F64) -> Bool {
  counts == @counts and (@length.is_nan() or length == @length)
}

pub spec fn Rise.is_in(self, ramp: [F64], lengths: [F64]) -> Bool {
  any frame, rise in ramp { @stands_for(rise, length_at(lengths, frame)) }
}

pub spec fn Rise.spares_one(self, ramp: [F64], lengths: [F64]) -> Bool {
  any frame, rise in ramp {
    not rise.is_nan() and not @stands_for(rise, length_at(lengths, frame))
  }
}

// Its counts are blank if the ramp has no jump.
pub spec fn worst_jump(ramp: [F64], lengths: [F64], noise: PixelNoise, threshold: F64) -> Rise {
  opaque

  claim result.counts.is_nan() or (result.is_in(ramp, lengths) and result.spares_one(ramp, lengths))

  if spans_gap(ramp, lengths) { return gap_outliers.outlier(ramp, lengths, noise, threshold) }
  Rise {
    counts: if has_outlier(ramp, noise, threshold) { furthest(ramp) } else { blank },
    length: blank,
  }
}

pub spec fn has_jump(ramp: [F64], lengths: [F64], noise: PixelNoise, threshold: F64) -> Bool {
  not worst_jump(ramp, lengths, noise, threshold).counts.is_nan()
}

// A ramp that has no rise across a gap is judged by its outliers alone.
pub proof fn jump_is_outlier(ramp: [F64], lengths: [F64], noise: PixelNoise, threshold: F64) {
  require not spans_gap(ramp, lengths)
  claim has_jump(ramp, lengths, noise, threshold) == has_outlier(ramp, noise, threshold)
}

pub spec fn erased(ramp: [F64], lengths: [F64], jump: Rise) -> [F64] {
  claim result.size == ramp.size
  claim every frame, rise in ramp {
    identical(
      result[frame],
      if jump.stands_for(rise, length_at(lengths, frame)) { blank } else { rise },
    )
  }

  rise = ramp.last() else return []
  is_jump = jump.stands_for(rise, length_at(lengths, ramp.size - 1))
  erased(ramp[..ramp.size - 1], lengths, jump) + [if is_jump { blank } else { rise }]
}

pub spec fn rises_left(ramp: [F64]) -> Int { ramp.count(rise => not rise.is_nan()) }

// What's left when jumps are erased, the worst first, until there are none.
pub spec fn without_jumps(ramp: [F64], lengths: [F64], noise: PixelNoise, threshold: F64) -> [F64] {
  decreases rises_left(ramp)
  claim not has_jump(result, lengths, noise, threshold)
  claim result.size == ramp.size
  claim every frame, rise in ramp { result[frame].is_nan() or identical(result[frame], rise) }

  // The search never leaves a pixel with nothing to fit.
  claim if any rise in ramp { not rise.is_nan() } {
    any rise in result { not rise.is_nan() }
  }

  if not has_jump(ramp, lengths, noise, threshold) { return ramp }

  jump = worst_jump(ramp, lengths, noise, threshold)
  proof erasing_shortens(ramp, lengths, jump)
  without_jumps(erased(ramp, lengths, jump), lengths, noise, threshold)
}

pub proof fn erasing_shortens(ramp: [F64], lengths: [F64], jump: Rise) {
  claim rises_left(erased(ramp, lengths, jump)) <= rises_left(ramp)
  claim if jump.is_in(ramp, lengths) { rises_left(erased(ramp, lengths, jump)) < rises_left(ramp) }
}

pub proof fn one_round(ramp: [F64], lengths: [F64], noise: PixelNoise, threshold: F64) {
  spec after = erased(ramp, lengths, worst_jump(ramp, lengths, noise, threshold))

  claim identical(
    without_jumps(after, lengths, noise, threshold),
    without_jumps(ramp, lengths, noise, threshold),
  )

  if not has_jump(ramp, lengths, noise, threshold) { prove identical(after, ramp) }
}
