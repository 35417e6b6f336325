// Measures the read noise of the border pixels whose calibration gives none.
//
// If it's taken to be too low, ordinary rises are left out of the drift as jumps or outliers. Each
// then leaves its readings' noise behind, which adds up instead of canceling.

import parallel

import ./border { Reference }
import ./drift { Drift }
import ./gaps { frame_before }
import ./inputs { Exposure, is_positive }
import ./pool { ReadNoise, median, rounding }
import ./step { Step }

// A pixel needs three rises to tell a hit from its noise, and eight to show that it's noisier than
// its neighbors. It takes thirty in all to show the noise that some pixels share.
const fewest_rises = 3
const fewest_alone = 8
const fewest_together = 30

// A rise is taken for a hit if it's more than this many standard deviations from its pixel's
// median.
const far = 4.0

// The standard deviation of normal noise, for each count of its median distance from its median.
const deviation_per_distance = 1.48

// Returns the noise of each such pixel that's noisier than usual. It goes by the rises that `drift`
// was measured from, once that's taken off them.
pub fn noise_shown(exposure: Exposure, given: ReadNoise, drift: Drift) -> Map<Int, F64> {
  proved require exposure.is_valid() and drift.covers(exposure)
  proved require given.own.size == exposure.area()

  settle(exposure.layout(), given.usual, spreads(exposure, given, drift))
}

// How many rises a pixel has, and the read noise that they show, if there are enough of them.
pub data Spread { pixel: Size, rises: Int, noise: F64? }

// Has an item for each reference, which is none if its read noise was given.
pub fn spreads(exposure: Exposure, given: ReadNoise, drift: Drift) -> List<List<Spread?>> {
  proved require exposure.is_valid() and drift.covers(exposure)
  proved require given.own.size == exposure.area()

  earlier = List.filled_by(exposure.frames, frame => frame_before(exposure, frame))
  parallel.filled_by(exposure.height, y => drift.references[y].map(reference => {
    if is_positive(F64(given.own[reference.pixel])) { return none }

    rises =
      List.filled_by(exposure.frames, frame => reference.rise(exposure, try earlier[frame], frame))
    Spread.of(exposure.layout(), given.usual, drift.steps, reference.pixel, rises)
  }))
}

fn Spread.of(layout: Exposure, usual: F64, steps: [Step], pixel: Size, rises: [F64?]) -> Spread {
  proved require layout.is_valid()
    and pixel < layout.area()
    and steps.size == max(rises.size - 1, 0)
  proved require every step in steps {
    step.channels.size == layout.channels and step.rows.size == layout.height
  }

  (channel, y) = (layout.channel_of(pixel % layout.width), pixel / layout.width)
  var left = List<F64>()
  for before, step in steps {
    drift = (step.channels[channel] else continue) + (step.rows[y] else continue)
    left.push((rises[before + 1] else continue) - drift - step.tilt * F64(y))
  }

  Spread { pixel, rises: left.size, noise: noise_of(left, usual) }
}

// The standard deviation of a reading, from the rises that aren't hits.
fn noise_of(rises: [F64], usual: F64) -> F64? {
  if rises.size < fewest_rises { return none }

  center = try median(copy rises)
  distance = try median(rises.map(rise => (rise - center).abs()))
  reach = far * max(deviation_per_distance * distance, 2.0.sqrt() * usual) + rounding
  var count = 0.0, total = 0.0, squares = 0.0
  for rise in rises {
    if (rise - center).abs() > reach { continue }

    count += 1.0
    total += rise - center
    squares += (rise - center).powi(2)
  }

  // A rise has the noise of two readings.
  ((squares - total * total / count) / (count - 1.0) / 2.0).sqrt()
}

// A pixel's own rises are too few to rely on, and it does far more harm to take its noise too low
// than too high. So it has at least that of its part of the border, or failing that, of the whole.
fn settle(layout: Exposure, usual: F64, by_row: [List<Spread?>]) -> Map<Int, F64> {
  proved require layout.is_valid()

  pixels = by_row.flat_map(row => row.filter_map(spread => spread))
  var shown = Map<Int, F64>()
  whole = shared_noise(pixels) else return shown
  for _, part in pixels.group_by(spread => part_of(layout, spread.pixel)) {
    shared = shared_noise(part) else whole
    for Spread { pixel, rises, noise } in part {
      most = if rises >= fewest_alone { max(noise else shared, shared) } else { shared }
      if most > usual { shown[pixel] = most }
    }
  }

  shown
}

fn shared_noise(pixels: [Spread]) -> F64? {
  rises = pixels.sum(spread => if spread.noise is none { 0 } else { spread.rises })
  if rises < fewest_together { return none }

  median(pixels.filter_map(spread => spread.noise))
}

type Edge = top | bottom | left | right

// A part of the border is one channel's pixels along one edge.
fn part_of(layout: Exposure, pixel: Size) -> (Int, Edge) {
  proved require layout.is_valid()

  (x, y) = (pixel % layout.width, pixel / layout.width)
  edge: Edge = if layout.is_end(y) {
    if y < layout.border.top { :top } else { :bottom }
  } else if x < layout.border.left {
    :left
  } else {
    :right
  }

  (layout.channel_of(x), edge)
}
