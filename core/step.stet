// Works out one frame's drift from the border's rises. Each readout channel has its own, which the
// top and bottom rows show, or in a stripe its side columns. What's left in the side columns is a
// drift that a whole row shares. The tilt is taken off before either is measured.
//
// `layout` is an exposure with no readings, so a rise that was left out can't reach this module.

import ./border { Rises, fills, is_unseen }
import ./inputs { Exposure, Options }
import ./pass { Pass }
import ./pool { Average, ReadNoise, Sample, Samples, Tally, median, rounding }
import ./shares
import ./tilts

// How far each channel and each row drifted since the frame before. It's zero if the detector has
// no border to show any channel's, or any row's, and otherwise none where a pool has no usable
// rise. `stand_in` is taken off a channel that has none. Every row, measured or not, also drifted
// by `tilt` for each row that's above it.
pub data Step { channels: List<F64?>, rows: List<F64?>, stand_in: F64, tilt: F64 }

// The step of a frame that has no drift to measure.
pub fn Step.still(layout: Exposure) -> Step {
  proved require layout.is_valid()
  claim result.channels.size == layout.channels and result.rows.size == layout.height

  Step {
    channels: List<F64?>.filled(layout.channels, 0.0),
    rows: List<F64?>.filled(layout.height, 0.0),
    stand_in: 0.0,
    tilt: 0.0,
  }
}

// With only side columns, a channel's drift is never taken as known unless its own pixels show it.
// The rows have all of a lone channel's.
pub spec fn Step.shows_no_more_than(self, rises: Rises, layout: Exposure) -> Bool {
  every channel, step in @channels {
    not is_unseen(rises, layout, channel) or step is none or every row in @rows { row is none }
  }
}

pub fn Step.measure(
  layout: Exposure,
  options: Options,
  noise: ReadNoise,
  rises: Rises,
  pass: Pass,
) -> Step {
  proved require layout.is_valid() and options.is_valid() and fills(rises, layout)
  proved require noise.own.size == layout.area()
  claim result.channels.size == layout.channels and result.rows.size == layout.height

  claim if layout.has_only_sides() and pass is not :first_look {
    result.shows_no_more_than(rises, layout)
  }

  var samples = noise.samples(layout, rises)
  tilt = tilts.measure(layout, samples, pass)
  tilts.take_off(edit samples, tilt)

  channels = if layout.is_stripe() and pass is not :first_look {
    stripe_means(layout, options, samples, pass.rows)
  } else {
    channel_steps(layout, options, samples, pass)
  }

  rows = row_steps(layout, options, samples, channels, pass.rows, 0, layout.height)
  stand_in = if layout.is_stripe() { mean_of_known(channels) } else { 0.0 }
  Step { channels, rows, stand_in, tilt }
}

fn mean_of_known(steps: [F64?]) -> F64 {
  var tally = Tally {}
  for known in steps {
    if known is some(step) { tally.add(step, 1.0) }
  }

  tally.mean() else 0.0
}

// The top and bottom rows have their rows' drift too. That does no harm while each channel takes
// the same share of it, but a median takes one row's or another's, and a missing rise leaves a row
// short of pixels. So then the channels are measured again, with the rows' drift taken off. The
// same goes for a stripe's medians.
fn channel_steps(layout: Exposure, options: Options, samples: Samples, pass: Pass) -> List<F64?> {
  proved require layout.is_valid() and options.is_valid() and fills(samples, layout)
  claim result.size == layout.channels

  (height, top, bottom) = (layout.height, layout.border.top, layout.border.bottom)
  if top + bottom == 0 and not layout.is_stripe() { return List<F64?>.filled(layout.channels, 0.0) }

  // Every row shares a lone channel's drift, so the side columns can measure all of it.
  (level, has_sides) =
    (List<F64?>.filled(height, 0.0), layout.border.left + layout.border.right > 0)
  if layout.channels == 1 {
    steps = measure_pools(layout, samples, level, pass.lone_channel).steps
    return if has_sides { [steps[0] else 0.0] } else { steps }
  }

  unleveled = measure_pools(layout, samples, level, pass.untangling)
  is_uneven =
    pass.has_hits or lacks_a_rise(samples[..top]) or lacks_a_rise(samples[height - bottom..])
  best = if is_uneven and has_sides {
    best_leveled(layout, options, samples, pass, unleveled)
  } else {
    unleveled
  }

  // That leaves any drift that's under the noise. Even with no gap, weights make the shares differ.
  if pass is :first_look { best.steps } else { shares.even_out(layout, samples, best.rows) }
}

// The rows' drift is measured against a guess at the channels'. If that puts the left and right
// sides far apart, as when their medians come from different rows, no round may bring them
// together. A guess that's lined up row by row can't do that, but many hits can mislead it. So it
// comes second, and has to do much better.
fn best_leveled(
  layout: Exposure,
  options: Options,
  samples: Samples,
  pass: Pass,
  unleveled: Pools,
) -> Pools {
  proved require layout.is_valid() and options.is_valid() and fills(samples, layout)
  proved require unleveled.suit(layout)
  claim result.suit(layout)

  // A stripe's channels may share too few rows to move a median, so they start out compared in
  // those.
  guess = if layout.is_stripe() {
    shares.link_up(layout, samples, unleveled.rows, :wary_mean)
  } else {
    unleveled.steps
  }

  first = leveled(layout, options, samples, pass, unleveled, guess)
  if first.strays == 0.0 { return first }

  second = leveled(layout, options, samples, pass, unleveled, shares.line_up(layout, samples))
  if 2.0 * second.strays <= first.strays { second } else { first }
}

// Where rows have different side pixels, a round may only halve the error. Most frames stop after
// one or two.
const max_levelings = 6

// Measures the rows and the channels in turn, for as long as that helps.
fn leveled(
  layout: Exposure,
  options: Options,
  samples: Samples,
  pass: Pass,
  take unleveled: Pools,
  take first_guess: List<F64?>,
) -> Pools {
  proved require layout.is_valid() and options.is_valid() and fills(samples, layout)
  proved require unleveled.suit(layout) and first_guess.size == layout.channels
  claim result.suit(layout)

  // What looks like the rows' drift may be a hit in a corner, or noise, so it has to explain the
  // channels' pools better. A median's scatter includes the hits, which nothing would halve.
  margin = if pass.has_hits { 1.0 } else { 2.0 }
  var best = unleveled, guess = first_guess
  for _ in 0..max_levelings {
    rows = pooled_row_steps(layout, options, samples, guess, pass.untangling)
    next = measure_pools(layout, samples, rows, pass.untangling)
    if not (margin * next.scatter + rounding < best.scatter) { break }
    guess = next.steps
    best = next
  }

  best
}

// The steps of the rows that the channels' pools are in.
fn pooled_row_steps(
  layout: Exposure,
  options: Options,
  samples: Samples,
  channels: [F64?],
  average: Average,
) -> List<F64?> {
  proved require layout.is_valid() and options.is_valid() and fills(samples, layout)
  proved require channels.size == layout.channels
  claim result.size == layout.height

  (height, top, bottom) = (layout.height, layout.border.top, layout.border.bottom)
  if layout.is_stripe() {
    return row_steps(layout, options, samples, channels, average, 0, height)
  }

  var rows = row_steps(layout, options, samples, channels, average, 0, top)
    + List<F64?>.filled(height - top - bottom, none)
    + row_steps(layout, options, samples, channels, average, height - bottom, height)

  // A top or bottom row that has lost its side pixels still shows its drift in the others.
  for y, row in samples {
    if not layout.is_end(y) or rows[y] is not none { continue }

    var rises = List<F64>()
    for x, known in row {
      rises.push((known else continue).rise - (channels[layout.channel_of(x)] else continue))
    }

    rows[y] = median(rises)
  }

  rows
}

// Comparing channels within a row cancels the rows' drift, but that can still hide an outlier, or
// make a good row look like one. So it's taken off, until no channel moves by a whole count.
fn stripe_means(
  layout: Exposure,
  options: Options,
  samples: Samples,
  rows_average: Average,
) -> List<F64?> {
  proved require layout.is_valid() and options.is_valid() and fills(samples, layout)
  claim result.size == layout.channels
  claim every channel, step in result { step is none or not is_unseen(samples, layout, channel) }

  var steps = shares.link_up(layout, samples, List<F64?>.filled(layout.height, none), :mean)
  for _ in 0..max_levelings {
    rows = row_steps(layout, options, samples, steps, rows_average, 0, layout.height)
    before = replace(edit steps, shares.link_up(layout, samples, rows, :mean))
    var moved = 0.0
    for channel, step in steps {
      moved = max(moved, ((step else 0.0) - (before[channel] else 0.0)).abs())
    }

    if moved + rounding < 1.0 { break }
  }

  steps
}

fn lacks_a_rise(rows: [List<Sample?>]) -> Bool { rows.any(row => row.any(known => known is none)) }

// Each channel's step, once `rows` is taken off. `scatter` is the total distance of the rises from
// their channels' steps, and `strays` is how many are further than their noise accounts for.
data Pools { rows: List<F64?>, steps: List<F64?>, scatter: F64 = 0.0, strays: F64 = 0.0 }

spec fn Pools.suit(self, layout: Exposure) -> Bool {
  @rows.size == layout.height and @steps.size == layout.channels
}

// Averages the rises of each channel's pool, less `rows`.
fn measure_pools(layout: Exposure, samples: Samples, rows: [F64?], average: Average) -> Pools {
  proved require layout.is_valid() and fills(samples, layout) and rows.size == layout.height
  claim result.suit(layout)

  var pools = Pools { rows: copy rows, steps: [] }, pool = List<Sample>()
  for channel in 0..layout.channels {
    pool.clear()
    for y, row in samples {
      if not layout.measures_channels(y) { continue }

      (start, end) = layout.border_in_channel(y, channel)
      for known in row[start..end] {
        if known is some(sample) { pool.push(sample.less(rows[y] else 0.0)) }
      }
    }

    step = average.of(pool)
    if step is some(center) {
      for sample in pool { pools.scatter += (sample.rise - center).abs() }
      pools.strays += F64(pool.count(sample => sample.is_far_from(center)))
    }

    pools.steps.push(step)
  }

  pools
}

// Returns the steps of the rows `first..end`. A row has only a few side pixels, so it pools them
// with those of the rows around it.
fn row_steps(
  layout: Exposure,
  options: Options,
  samples: Samples,
  channels: [F64?],
  average: Average,
  first: Size,
  end: Size,
) -> List<F64?> {
  proved require layout.is_valid() and options.is_valid() and first <= end <= layout.height
  proved require fills(samples, layout) and channels.size == layout.channels
  claim result.size == end - first
  claim if layout.has_only_sides() and layout.channels == 1 and is_unseen(samples, layout, 0) {
    every step in result { step is none }
  }

  (left, right) = (layout.border.left, layout.border.right)
  if left + right == 0 { return List<F64?>.filled(end - first, 0.0) }

  spec is_blank = every row in samples {
    every known in row { known is none }
  }

  prove if layout.channels == 1 and is_unseen(samples, layout, 0) { is_blank }

  reach = min(options.row_smoothing, samples.size)
  skipped = max(first - reach, 0)
  near = samples[skipped..min(end + reach, samples.size)]

  channel_drifts = List.filled_by(left + right, at => {
    channels[layout.channel_of(if at < left { at } else { layout.width - (left + right) + at })]
  })

  // The rises of `near[y]` are `sides[starts[y]..starts[y + 1]]`.
  var sides = List<Sample>(), starts: List<Size> = [0]
  for y, row in near {
    invariant starts.size == y + 1
      and starts.is_sorted()
      and every start in starts { start <= sides.size }
    invariant sides.is_empty() or not is_blank

    for at in 0..left + right {
      invariant sides.is_empty() or not is_blank

      // If a channel's drift isn't known, its pixels are left out, or that drift would be taken for
      // the row's, and reach the other channels.
      channel_drift = channel_drifts[at] else continue
      sample = row[layout.side_index(skipped + y, at)] else continue
      sides.push(sample.less(channel_drift))
    }

    starts.push(sides.size)
  }

  var steps = List<F64?>()
  for y in first - skipped..end - skipped {
    invariant if sides.is_empty() {
      every step in steps { step is none }
    }

    steps.push(average.of(sides[starts[max(y - reach, 0)]..starts[min(y + reach + 1, near.size)]]))
  }

  steps
}
