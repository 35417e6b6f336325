// Finds the worst jump of each pixel that has a rise across a gap.

import ../rules/gap_outliers as rule { Judge, Scale, Suspect, Trend }
import ../rules/outliers { Rise, kept, time, total }
import ./block { Noise, Numbers, blank, lanes, photon_variance, ramp_of }
import ./gaps { Gaps }

// A rise of each pixel, or a blank. It stands for all of those that have its counts and its length,
// or any length if that's blank.
pub data Outliers { counts: Numbers, lengths: Numbers }

pub spec fn Outliers.of_lane(self, lane: Int) -> Rise {
  require 0 <= lane < lanes

  Rise { counts: @counts[lane], length: @lengths[lane] }
}

pub inline fn Outliers.includes(self, lane: Size, counts: F64, length: F64) -> Bool {
  proved require lane < lanes
  claim result == @of_lane(lane).stands_for(counts, length)

  (counts == @counts[lane]) & (@lengths[lane].is_nan() | (length == @lengths[lane]))
}

// Returns `others` for the pixels that have no rise across a gap.
pub inline fn worst_outliers(
  rises: [Numbers],
  gaps: Gaps,
  noise: Noise,
  threshold: F64,
  others: Outliers,
) -> Outliers {
  proved require gaps.has_any and gaps.frames == rises.size
  claim every lane in 0..lanes {
    (ramp, lengths) = (ramp_of(rises, lane), gaps.of_lane(lane))
    identical(
      result.of_lane(lane),
      if rule.spans_gap(ramp, lengths) {
        rule.outlier(ramp, lengths, noise.of_lane(lane), threshold)
      } else {
        others.of_lane(lane)
      },
    )
  }

  sums = add_up(rises, gaps)
  var scales = Scales { read: [0.0; lanes], photons: [0.0; lanes] }
  for lane in 0..lanes {
    scales.read[lane] = 2.0 * noise.read_variance[lane]
    scales.photons[lane] =
      photon_variance(sums.counts[lane] / sums.time[lane], noise.counts_per_electron[lane])
  }

  suspects = find_suspects(rises, gaps, scales, weigh(rises, gaps, scales), sums.rises)
  spared = find_spared(rises, gaps, suspects)

  var outliers = others
  for lane in 0..lanes {
    (counts, length) = (suspects.counts[lane], suspects.lengths[lane])
    (whole, rest) = (sums.time[lane], sums.time[lane] - length)

    // The photon noise comes from the other rises, or a jump would widen its own limit.
    photons = photon_variance((sums.counts[lane] - counts) / rest, noise.counts_per_electron[lane])

    // A long rise is compared with much of the whole ramp, and so gets some of the read noise of
    // that ramp's ends. Each of a pair has one of those ends already.
    share = if sums.rises[lane] == 2.0 { 0.0 } else { (length * length - 1.0) / (whole * whole) }
    variance = scales.read[lane] * (1.0 + share) + photons * length * rest / whole
    distance = (counts - length * (sums.counts[lane] / whole)).abs()
    is_outlier = (spared[lane] > 0.0) & (distance > threshold * variance.sqrt())

    spans_gap = sums.longest[lane] > 1.0
    outlier = if is_outlier { counts } else { blank }
    outliers.counts[lane] = if spans_gap { outlier } else { others.counts[lane] }
    outliers.lengths[lane] = if spans_gap { length } else { others.lengths[lane] }
  }

  outliers
}

// How many rises each pixel has left, their total counts and time, and their greatest length.
data Sums { rises: Numbers, counts: Numbers, time: Numbers, longest: Numbers }

inline fn add_up(rises: [Numbers], gaps: Gaps) -> Sums {
  proved require gaps.has_any and gaps.frames == rises.size
  claim every lane in 0..lanes {
    result.are_of(lane, ramp_of(rises, lane), gaps.of_lane(lane))
  }

  zeros = [0.0; lanes]
  var sums = Sums { rises: zeros, counts: zeros, time: zeros, longest: zeros }
  for done, rise in rises {
    invariant every lane in 0..lanes {
      sums.are_of(lane, ramp_of(rises, lane)[..done], gaps.of_lane(lane))
    }

    length = gaps.at(done, true)
    for lane in 0..lanes {
      frames = if rise[lane].is_nan() { 0.0 } else { length[lane] }
      sums.rises[lane] += if rise[lane].is_nan() { 0.0 } else { 1.0 }
      sums.counts[lane] += if rise[lane].is_nan() { 0.0 } else { rise[lane] }
      sums.time[lane] += frames
      sums.longest[lane] = if frames > sums.longest[lane] { frames } else { sums.longest[lane] }
    }
  }

  sums
}

spec fn Sums.are_of(self, lane: Int, ramp: [F64], lengths: [F64]) -> Bool {
  require 0 <= lane < lanes

  identical(@rises[lane], kept(ramp))
    and identical(@counts[lane], total(ramp))
    and identical(@time[lane], time(ramp, lengths))
    and @longest[lane] >= 0.0
    and (@longest[lane] > 1.0) == rule.spans_gap(ramp, lengths)
}

// A rise's variance is `read`, plus `photons` for each frame of its length.
data Scales { read: Numbers, photons: Numbers }

spec fn Scales.of_lane(self, lane: Int) -> Scale {
  require 0 <= lane < lanes

  Scale { read: @read[lane], photons: @photons[lane] }
}

// The sums for a mean rise per frame that's weighted by those variances.
data Trends { total: Numbers, weight: Numbers }

spec fn Trends.of_lane(self, lane: Int) -> Trend {
  require 0 <= lane < lanes

  Trend { total: @total[lane], weight: @weight[lane] }
}

inline fn weigh(rises: [Numbers], gaps: Gaps, scales: Scales) -> Trends {
  proved require gaps.has_any and gaps.frames == rises.size
  claim every lane in 0..lanes {
    identical(
      result.of_lane(lane),
      rule.trend(ramp_of(rises, lane), gaps.of_lane(lane), scales.of_lane(lane)),
    )
  }

  var trends = Trends { total: [0.0; lanes], weight: [0.0; lanes] }
  for done, rise in rises {
    invariant every lane in 0..lanes {
      identical(
        trends.of_lane(lane),
        rule.trend(ramp_of(rises, lane)[..done], gaps.of_lane(lane), scales.of_lane(lane)),
      )
    }

    length = gaps.at(done, true)
    for lane in 0..lanes {
      (counts, weight) = (trends.total[lane], trends.weight[lane])
      share = length[lane] / (scales.read[lane] + scales.photons[lane] * length[lane])
      trends.total[lane] = if rise[lane].is_nan() { counts } else { counts + share * rise[lane] }
      trends.weight[lane] = if rise[lane].is_nan() { weight } else { weight + share * length[lane] }
    }
  }

  trends
}

// Readings are whole counts, so scores can be equal but for rounding. The larger rise is then
// blamed.
const tie = 1e-9

// Finds each pixel's rise that's the most deviations from its trend. A hit in a long rise pulls the
// mean so far that, by counts or by counts per frame, a clean rise could be further from it.
inline fn find_suspects(
  rises: [Numbers],
  gaps: Gaps,
  scales: Scales,
  trends: Trends,
  rises_left: Numbers,
) -> Outliers {
  proved require gaps.has_any and gaps.frames == rises.size
  claim every lane in 0..lanes {
    judge = judge_of(scales, trends, rises_left, lane)
    identical(
      result.of_lane(lane),
      rule.suspect(ramp_of(rises, lane), gaps.of_lane(lane), judge).rise,
    )
  }

  var slopes = [0.0; lanes], variances = [0.0; lanes]
  for lane in 0..lanes {
    slopes[lane] = trends.total[lane] / trends.weight[lane]
    variances[lane] = 1.0 / trends.weight[lane]
  }

  var suspects = Outliers { counts: [blank; lanes], lengths: [blank; lanes] }
  var scores = [-1.0; lanes]
  for done, rise in rises {
    invariant every lane in 0..lanes {
      judge = judge_of(scales, trends, rises_left, lane)
      identical(
        Suspect { rise: suspects.of_lane(lane), score: scores[lane] },
        rule.suspect(ramp_of(rises, lane)[..done], gaps.of_lane(lane), judge),
      )
    }

    lengths = gaps.at(done, true)
    for lane in 0..lanes {
      (counts, length) = (rise[lane], lengths[lane])

      // Two rises are equally far from their trend, so the one that's further from zero is blamed.
      is_pair = rises_left[lane] == 2.0
      own = scales.read[lane] + scales.photons[lane] * length
      distance = if is_pair { counts } else { counts - length * slopes[lane] }
      variance = if is_pair { length * length } else { own - length * length * variances[lane] }
      score = distance * distance / variance

      margin = if counts > suspects.counts[lane] { 1.0 - tie } else { 1.0 + tie }
      is_worse = score > margin * scores[lane]
      scores[lane] = if is_worse { score } else { scores[lane] }
      suspects.counts[lane] = if is_worse { counts } else { suspects.counts[lane] }
      suspects.lengths[lane] = if is_worse { length } else { suspects.lengths[lane] }
    }
  }

  suspects
}

spec fn judge_of(scales: Scales, trends: Trends, rises_left: Numbers, lane: Int) -> Judge {
  require 0 <= lane < lanes

  Judge {
    scale: scales.of_lane(lane),
    trend: trends.of_lane(lane),
    is_pair: rises_left[lane] == 2.0,
  }
}

// Equal rises are blanked together. This is 1 for each pixel that would still have a rise, or
// else 0.
inline fn find_spared(rises: [Numbers], gaps: Gaps, suspects: Outliers) -> Numbers {
  proved require gaps.has_any and gaps.frames == rises.size
  claim every lane in 0..lanes {
    (result[lane] > 0.0)
      == suspects.of_lane(lane).spares_one(ramp_of(rises, lane), gaps.of_lane(lane))
  }

  var spared = [0.0; lanes]
  for done, rise in rises {
    invariant every lane in 0..lanes {
      (spared[lane] > 0.0)
        == suspects.of_lane(lane).spares_one(ramp_of(rises, lane)[..done], gaps.of_lane(lane))
    }

    length = gaps.at(done, true)
    for lane in 0..lanes {
      is_gone = rise[lane].is_nan() | suspects.includes(lane, rise[lane], length[lane])
      spared[lane] = if is_gone { spared[lane] } else { 1.0 }
    }
  }

  spared
}
