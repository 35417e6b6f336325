// Finds the rises that cosmic rays have spoiled, and blanks them.

import ./block { Noise, Numbers, blank, lanes, photon_variance, ramp_of }
import ./gap_jumps { Outliers }
import ./gaps { Gaps }
import ../rules/outliers as rule

// Blanks each pixel's outliers, the worst first, since a large jump pulls the mean far enough to
// make clean rises look wrong, or to hide a small jump. Returns which pixels had any.
pub simd fn cut(edit rises: [Numbers], gaps: Gaps, noise: Noise, threshold: F64) -> [Bool; lanes] {
  proved require gaps.frames == rises.size
  claim every lane in 0..lanes {
    identical(
      ramp_of(rises, lane),
      rule.without_jumps(
        ramp_of(old rises, lane),
        gaps.of_lane(lane),
        noise.of_lane(lane),
        threshold,
      ),
    )
  }

  claim every lane in 0..lanes {
    result[lane]
      == rule.has_jump(ramp_of(old rises, lane), gaps.of_lane(lane), noise.of_lane(lane), threshold)
  }

  claim is_clean(rises, gaps, noise, threshold)
  claim only_blanked(old rises, rises)
  claim every lane in 0..lanes { result[lane] == lost_a_rise(old rises, rises, lane) }

  var has_jump = [false; lanes]

  // Each round blanks at least one rise of every pixel that still has an outlier.
  loop {
    decreases rises_left(rises, lanes)
    invariant every lane in 0..lanes {
      identical(
        rule.without_jumps(
          ramp_of(rises, lane),
          gaps.of_lane(lane),
          noise.of_lane(lane),
          threshold,
        ),
        rule.without_jumps(
          ramp_of(old rises, lane),
          gaps.of_lane(lane),
          noise.of_lane(lane),
          threshold,
        ),
      )
    }

    invariant every lane in 0..lanes {
      if has_jump[lane] {
        rule.has_jump(ramp_of(old rises, lane), gaps.of_lane(lane), noise.of_lane(lane), threshold)
      } else {
        identical(ramp_of(rises, lane), ramp_of(old rises, lane))
      }
    }

    outliers = worst_jumps(rises, gaps, noise, threshold)
    if outliers.counts.all(outlier => outlier.is_nan()) { break }

    spec before = rises
    if gaps.has_any {
      blank_equal(edit rises, gaps, true, outliers)
    } else {
      blank_equal(edit rises, gaps, false, outliers)
    }

    prove every lane in 0..lanes {
      identical(
        ramp_of(rises, lane),
        rule.erased(ramp_of(before, lane), gaps.of_lane(lane), outliers.of_lane(lane)),
      )
    }

    prove every lane in 0..lanes {
      identical(
        rule.without_jumps(
          ramp_of(rises, lane),
          gaps.of_lane(lane),
          noise.of_lane(lane),
          threshold,
        ),
        rule.without_jumps(
          ramp_of(before, lane),
          gaps.of_lane(lane),
          noise.of_lane(lane),
          threshold,
        ),
      )
    } by {
      rule.one_round(ramp_of(before, lane), gaps.of_lane(lane), noise.of_lane(lane), threshold)
    }

    proof round_makes_progress(before, rises, gaps, outliers, lanes)

    for lane in 0..lanes { has_jump[lane] |= not outliers.counts[lane].is_nan() }
  }

  has_jump
}

// The frames in which a pixel whose ramp stops at `end` has a rise, but it's blank.
pub fn cut_frames(rises: [Numbers], gaps: Gaps, lane: Size, end: Int) -> List<Size> {
  proved require lane < lanes and end <= rises.size and gaps.frames == rises.size
  claim every frame in result { 1 <= frame < end }
  claim every frame in 1..end {
    result.has(frame) == (rises[frame][lane].is_nan() and not gaps.of_lane(lane)[frame].is_nan())
  }

  var frames = List<Size>()
  for frame in 1..end {
    if rises[frame][lane].is_nan() and not gaps.at(frame, gaps.has_any)[lane].is_nan() {
      frames.push(frame)
    }
  }

  frames
}

// How many rises the first `count` lanes have.
spec fn rises_left(rises: [Numbers], count: Int) -> Int {
  claim result >= 0

  if not (0 < count <= lanes) { return 0 }
  rises_left(rises, count - 1) + rule.rises_left(ramp_of(rises, count - 1))
}

proof fn round_makes_progress(
  before: [Numbers],
  after: [Numbers],
  gaps: Gaps,
  outliers: Outliers,
  count: Int,
) {
  require 0 <= count <= lanes
  require every lane in 0..lanes {
    (ramp, lengths, jump) = (ramp_of(before, lane), gaps.of_lane(lane), outliers.of_lane(lane))
    identical(ramp_of(after, lane), rule.erased(ramp, lengths, jump))
      and (jump.counts.is_nan() or jump.is_in(ramp, lengths))
  }

  claim rises_left(after, count) <= rises_left(before, count)
  claim if any lane in 0..count { not outliers.counts[lane].is_nan() } {
    rises_left(after, count) < rises_left(before, count)
  }

  if count == 0 { return }
  lane = count - 1
  round_makes_progress(before, after, gaps, outliers, lane)
  rule.erasing_shortens(ramp_of(before, lane), gaps.of_lane(lane), outliers.of_lane(lane))
}

inline fn blank_equal(edit rises: [Numbers], gaps: Gaps, has_gaps: Bool, outliers: Outliers) {
  proved require gaps.frames == rises.size and has_gaps == gaps.has_any
  proved require has_gaps or every length in outliers.lengths { length.is_nan() }
  claim every frame in 0..rises.size {
    every lane in 0..lanes {
      if outliers.of_lane(lane).stands_for((old rises)[frame][lane], gaps.of_lane(lane)[frame]) {
        rises[frame][lane].is_nan()
      } else {
        identical(rises[frame][lane], (old rises)[frame][lane])
      }
    }
  }

  for frame, edit rise in rises {
    length = gaps.at(frame, has_gaps)
    for lane in 0..lanes {
      is_jump = if has_gaps {
        outliers.includes(lane, rise[lane], length[lane])
      } else {
        rise[lane] == outliers.counts[lane]
      }

      rise[lane] = if is_jump { blank } else { rise[lane] }
    }
  }
}

// Whether no pixel has a jump, by the rule and not by the search.
pub spec fn is_clean(rises: [Numbers], gaps: Gaps, noise: Noise, threshold: F64) -> Bool {
  every lane in 0..lanes {
    not rule.has_jump(ramp_of(rises, lane), gaps.of_lane(lane), noise.of_lane(lane), threshold)
  }
}

pub spec fn only_blanked(before: [Numbers], after: [Numbers]) -> Bool {
  before.size == after.size and every frame in 0..after.size {
    every lane in 0..lanes {
      after[frame][lane].is_nan() or identical(after[frame][lane], before[frame][lane])
    }
  }
}

spec fn lost_a_rise(before: [Numbers], after: [Numbers], lane: Int) -> Bool {
  any frame in 0..after.size {
    after[frame][lane].is_nan() and not before[frame][lane].is_nan()
  }
}

inline fn worst_jumps(rises: [Numbers], gaps: Gaps, noise: Noise, threshold: F64) -> Outliers {
  proved require gaps.frames == rises.size
  claim gaps.has_any or every length in result.lengths { length.is_nan() }
  claim every lane in 0..lanes {
    identical(
      result.of_lane(lane),
      rule.worst_jump(ramp_of(rises, lane), gaps.of_lane(lane), noise.of_lane(lane), threshold),
    )
  }

  even = Outliers { counts: worst_outliers(rises, noise, threshold), lengths: [blank; lanes] }
  if gaps.has_any {
    gap_jumps.worst_outliers(rises, gaps, noise, threshold, even)
  } else {
    even
  }
}

// Returns each pixel's rise that's furthest from its mean, if that's more than `threshold` standard
// deviations away, and otherwise a blank. It takes each rise to be one frame long.
inline fn worst_outliers(rises: [Numbers], noise: Noise, threshold: F64) -> Numbers {
  claim every lane in 0..lanes {
    result[lane].is_nan() or any rise in rises { rise[lane] == result[lane] }
  }

  claim every lane in 0..lanes {
    ramp = ramp_of(rises, lane)
    if rule.has_outlier(ramp, noise.of_lane(lane), threshold) {
      identical(result[lane], rule.furthest(ramp)) and not result[lane].is_nan()
    } else {
      result[lane].is_nan()
    }
  }

  var counts = [0.0; lanes], totals = [0.0; lanes]
  var lows = [F64.infinity(); lanes], highs = [-F64.infinity(); lanes]
  for done, rise in rises {
    invariant every lane in 0..lanes {
      ramp = ramp_of(rises, lane)[..done]
      identical(counts[lane], rule.kept(ramp))
        and identical(totals[lane], rule.total(ramp))
        and identical(lows[lane], rule.lowest(ramp))
        and identical(highs[lane], rule.highest(ramp))
    }

    for lane in 0..lanes {
      counts[lane] += if rise[lane].is_nan() { 0.0 } else { 1.0 }
      totals[lane] += if rise[lane].is_nan() { 0.0 } else { rise[lane] }
      lows[lane] = if rise[lane] < lows[lane] { rise[lane] } else { lows[lane] }
      highs[lane] = if rise[lane] > highs[lane] { rise[lane] } else { highs[lane] }
    }
  }

  var outliers = [blank; lanes]
  for lane in 0..lanes {
    (count, total, low, high) = (counts[lane], totals[lane], lows[lane], highs[lane])
    mean = total / count

    // Two rises are equally far from their mean, so the one that's further from zero is blamed.
    center = if count == 2.0 { 0.0 } else { mean }
    suspect = if (high - center).abs() >= (low - center).abs() { high } else { low }

    // The photon noise comes from the other rises, or a jump would widen its own limit.
    photons = photon_variance((total - suspect) / (count - 1.0), noise.counts_per_electron[lane])
    variance = 2.0 * noise.read_variance[lane] + photons * (count - 1.0) / count

    // Equal rises are blanked together, so `low < high` is what leaves the pixel at least one.
    is_outlier = (low < high) & ((suspect - mean).abs() > threshold * variance.sqrt())
    outliers[lane] = if is_outlier { suspect } else { blank }
  }

  outliers
}
