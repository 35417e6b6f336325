// Sums up a pool of border pixels' rises.

import sorted/numbers

import ./inputs { is_positive }

// Readings are whole counts, so ties are common. Numbers of counts that are this close are a tie.
pub const rounding = 1e-6

// A border pixel's rise, with the pixel's read noise, and how much it counts for in a mean.
pub data Sample { rise: F64, read_noise: F64, weight: F64 }

// A noisy pixel counts for less, by its variance. A quiet one counts for no more than usual, since
// a dead pixel is the quietest of all.
pub fn Sample.new(rise: F64, own: F64, usual: F64) -> Sample {
  read_noise = if is_positive(own) { own } else { 0.0 }
  weight = if read_noise > usual { (usual / read_noise).powi(2) } else { 1.0 }
  Sample { rise, read_noise, weight }
}

pub fn Sample.less(self, drift: F64) -> Sample { Sample { ..self, rise: @rise - drift } }

// One frame's samples, laid out like its `Rises`.
pub type Samples = List<List<Sample?>>

// A median moves in whole counts, and its errors add up from frame to frame where a mean's cancel.
// So it's only for a first look. Either mean leaves out far outliers: `mean` if they're under a
// quarter of the pool, and `wary_mean` if they're under half.
pub type Average = median | mean | wary_mean

pub fn Average.of(self, pool: [Sample]) -> F64? {
  claim if pool.is_empty() { result is none }

  if self is :median { return median(pool.map(sample => sample.rise)) }
  (try @fence(pool)).tally(pool).mean()
}

pub fn Average.fence(self, pool: [Sample]) -> Fence? {
  claim if pool.is_empty() { result is none }

  if self is :mean { Fence.of(pool) } else { Fence.around_median(pool) }
}

pub fn median(take values: List<F64>) -> F64? {
  if values.is_empty() { return none }

  numbers.sort_floats(edit values)
  (values[(values.size - 1) / 2] + values[values.size / 2]) / 2.0
}

// The weighted sum of some rises, and how many they count for.
pub data Tally { total: F64 = 0.0, weight: F64 = 0.0 }

pub fn Tally.add(edit self, rise: F64, weight: F64) {
  @total += weight * rise
  @weight += weight
}

pub fn Tally.mean(self) -> F64? {
  if @weight > 0.0 { @total / @weight } else { none }
}

// A pool's quartiles, which its outliers are judged by.
pub type Fence { lower: F64, upper: F64 }

fn Fence.of(pool: [Sample]) -> Fence? {
  var rises = pool.map(sample => sample.rise)
  if rises.is_empty() { return none }

  numbers.sort_floats(edit rises)
  quarter = (rises.size - 1) / 4
  Fence { lower: rises[quarter], upper: rises[rises.size - 1 - quarter] }
}

// Half of the rises are between these too, but it takes half of them to move one far.
fn Fence.around_median(pool: [Sample]) -> Fence? {
  center = try median(pool.map(sample => sample.rise))
  distance = try median(pool.map(sample => (sample.rise - center).abs()))
  Fence { lower: center - distance, upper: center + distance }
}

// Tukey's limit for far outliers, in interquartile ranges. It's 4.7 standard deviations from the
// mean of normal noise.
const far = 3.0

// The interquartile range of a pixel's rises, for each count of its read noise.
const range_per_noise = 1.9

// Whether a rise is further from `center` than its pixel's read noise accounts for.
pub fn Sample.is_far_from(self, center: F64) -> Bool {
  (@rise - center).abs() > far * range_per_noise * @read_noise + rounding
}

// Adds up the rises that aren't far outliers.
pub fn Fence.tally(self, samples: [Sample]) -> Tally {
  // Readings are whole counts, so a quiet border's quartiles can be equal.
  pools_range = max(@upper - @lower, 1.0)
  var tally = Tally {}
  for sample in samples {
    // A reading's noise is in two rises, and only cancels if both count. So a rise isn't left out
    // for being as noisy as its pixel is known to be.
    reach = far * max(pools_range, range_per_noise * sample.read_noise) + rounding
    if @lower - reach <= sample.rise <= @upper + reach { tally.add(sample.rise, sample.weight) }
  }

  tally
}
