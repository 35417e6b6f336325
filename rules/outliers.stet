// What a jump is, for one pixel's rises, as terms for claims. None of this is built, and it calls
// none of the search's code.

import ../core/block { PixelNoise, blank }

// How many rises aren't blank.
pub spec fn kept(ramp: [F64]) -> F64 {
  last = ramp.last() else return 0.0
  kept(ramp[..ramp.size - 1]) + if last.is_nan() { 0.0 } else { 1.0 }
}

pub spec fn total(ramp: [F64]) -> F64 {
  last = ramp.last() else return 0.0
  total(ramp[..ramp.size - 1]) + if last.is_nan() { 0.0 } else { last }
}

pub spec fn length_at(lengths: [F64], frame: Int) -> F64 { lengths.get(frame) else blank }

// How many frames the rises that aren't blank took.
pub spec fn time(ramp: [F64], lengths: [F64]) -> F64 {
  last = ramp.last() else return 0.0
  time(ramp[..ramp.size - 1], lengths)
    + if last.is_nan() { 0.0 } else { length_at(lengths, ramp.size - 1) }
}

pub spec fn mean(ramp: [F64]) -> F64 { total(ramp) / kept(ramp) }

pub spec fn lowest(ramp: [F64]) -> F64 {
  claim every rise in ramp { rise.is_nan() or result <= rise }
  claim result == F64.infinity() or any rise in ramp { rise == result }

  last = ramp.last() else return F64.infinity()
  earlier = lowest(ramp[..ramp.size - 1])
  if last < earlier { last } else { earlier }
}

pub spec fn highest(ramp: [F64]) -> F64 {
  claim every rise in ramp { rise.is_nan() or rise <= result }
  claim result == -F64.infinity() or any rise in ramp { rise == result }

  last = ramp.last() else return -F64.infinity()
  earlier = highest(ramp[..ramp.size - 1])
  if last > earlier { last } else { earlier }
}

// The rise that's furthest from the mean, or if there are just two, from zero.
pub spec fn furthest(ramp: [F64]) -> F64 {
  center = if kept(ramp) == 2.0 { 0.0 } else { mean(ramp) }
  further(lowest(ramp), highest(ramp), center)
}

spec fn further(low: F64, high: F64, center: F64) -> F64 {
  if (high - center).abs() >= (low - center).abs() { high } else { low }
}

// The standard deviation that the furthest rise is judged by. Its light is that of the others.
pub spec fn deviation(ramp: [F64], noise: PixelNoise) -> F64 {
  others = kept(ramp) - 1.0
  photons = noise.photons((total(ramp) - furthest(ramp)) / others)
  (2.0 * noise.read_variance + photons * others / kept(ramp)).sqrt()
}

// Whether the rises differ, and the furthest is over `threshold` deviations from their mean.
pub spec fn has_jump(ramp: [F64], noise: PixelNoise, threshold: F64) -> Bool {
  lowest(ramp) < highest(ramp)
    and (furthest(ramp) - mean(ramp)).abs() > threshold * deviation(ramp, noise)
}

// Looking only at the furthest rise misses nothing: with no jump, no rise at all is over the limit.
pub proof fn no_rise_stands_out(ramp: [F64], noise: PixelNoise, threshold: F64) {
  require not has_jump(ramp, noise, threshold), lowest(ramp) < highest(ramp)
  require kept(ramp) != 2.0, mean(ramp).is_finite()
  claim every rise in ramp {
    not ((rise - mean(ramp)).abs() > threshold * deviation(ramp, noise))
  } by {
    if not rise.is_nan() {
      distance_is_bounded(lowest(ramp), rise, highest(ramp), mean(ramp))
    }
  }
}

proof fn distance_is_bounded(low: F64, rise: F64, high: F64, center: F64) {
  require low <= rise <= high, center.is_finite()
  claim (rise - center).abs() <= (further(low, high, center) - center).abs()

  prove low - center <= rise - center
  prove rise - center <= high - center
}

pub spec fn erased(ramp: [F64], jump: F64) -> [F64] {
  claim result.size == ramp.size
  claim every frame, rise in ramp {
    identical(result[frame], if rise == jump { blank } else { rise })
  }

  ramp.map(rise => if rise == jump { blank } else { rise })
}

pub spec fn rises_left(ramp: [F64]) -> Int { ramp.count(rise => not rise.is_nan()) }

// What's left when jumps are erased, the worst first, until there are none.
pub spec fn without_jumps(ramp: [F64], noise: PixelNoise, threshold: F64) -> [F64] {
  decreases rises_left(ramp)
  claim not has_jump(result, noise, threshold)
  claim result.size == ramp.size
  claim every frame, rise in ramp { result[frame].is_nan() or identical(result[frame], rise) }

  // The search never leaves a pixel with nothing to fit.
  claim if any rise in ramp { not rise.is_nan() } {
    any rise in result { not rise.is_nan() }
  }

  if not has_jump(ramp, noise, threshold) { return ramp }

  proof erasing_shortens(ramp, furthest(ramp))
  without_jumps(erased(ramp, furthest(ramp)), noise, threshold)
}

pub proof fn erasing_shortens(ramp: [F64], jump: F64) {
  claim rises_left(erased(ramp, jump)) <= rises_left(ramp)
  claim if any rise in ramp { rise == jump } { rises_left(erased(ramp, jump)) < rises_left(ramp) }
}
