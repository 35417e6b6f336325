// A channel's pool has its rows' drift in it, and a row's pool has its channels'. This tells the
// two apart, by measuring each in turn with the other taken off.

import ./border { fills }
import ./inputs { Options }
import ./layout { Layout }
import ./pass { Pass }
import ./pool { Average, Sample, Samples, median, rounding }
import ./row_steps { row_steps }
import ./shares

// Each channel's step, once `rows` is taken off. `scatter` is the total distance of the rises from
// their channels' steps, and `strays` is how many are further than their noise accounts for.
pub data Pools { rows: List<F64?>, steps: List<F64?>, scatter: F64 = 0.0, strays: F64 = 0.0 }

pub spec fn Pools.suit(self, layout: Layout) -> Bool {
  @rows.size == layout.height and @steps.size == layout.channels
}

// Averages the rises of each channel's pool, with the rows' drift left in.
pub fn Pools.as_read(layout: Layout, samples: Samples, average: Average) -> Pools {
  proved require layout.is_valid() and fills(samples, layout)
  claim result.suit(layout)

  Pools.less_rows(layout, samples, List<F64?>.filled(layout.height, 0.0), average)
}

fn Pools.less_rows(
  layout: Layout,
  samples: Samples,
  take rows: List<F64?>,
  average: Average,
) -> Pools {
  proved require layout.is_valid() and fills(samples, layout) and rows.size == layout.height
  claim result.suit(layout)

  var pools = Pools { rows, steps: [] }, pool = List<Sample>()
  for channel in 0..layout.channels {
    pool.clear()
    for y, row in samples {
      if not layout.measures_channels(y) { continue }

      (start, end) = layout.border_in_channel(y, channel)
      for known in row[start..end] {
        if known is some(sample) { pool.push(sample.less(pools.rows[y] else 0.0)) }
      }
    }

    step = average.of(pool)
    if step is some(center) {
      for sample in pool { pools.scatter += (sample.rise - center).abs() }
      pools.strays += F64(pool.count(sample => sample.is_far_from(center)))
    }

    pools.steps.push(step)
  }

  pools
}

// Returns the channels' pools with the rows' drift taken off, or `as_read` if that doesn't help.
//
// The rows' drift is measured against a `guess` at the channels'. If that puts the left and right
// sides far apart, as when their medians come from different rows, no round may bring them
// together. A guess that's lined up row by row can't do that, but many hits can mislead it. So it
// comes second, and has to do much better.
pub fn untangle(
  layout: Layout,
  options: Options,
  samples: Samples,
  pass: Pass,
  as_read: Pools,
  guess: List<F64?>,
) -> Pools {
  proved require layout.is_valid() and options.is_valid() and fills(samples, layout)
  proved require as_read.suit(layout) and guess.size == layout.channels
  claim result.suit(layout)

  first = refine_guess(layout, options, samples, pass, as_read, guess)
  if first.strays == 0.0 { return first }

  second_guess = shares.chain_by_medians(layout, samples)
  second = refine_guess(layout, options, samples, pass, as_read, second_guess)
  if 2.0 * second.strays <= first.strays { second } else { first }
}

// Where rows have different side pixels, a round may only halve the error. Most frames stop after
// one or two.
pub const max_rounds = 6

// Measures the rows and the channels in turn, for as long as that helps.
fn refine_guess(
  layout: Layout,
  options: Options,
  samples: Samples,
  pass: Pass,
  take as_read: Pools,
  take first_guess: List<F64?>,
) -> Pools {
  proved require layout.is_valid() and options.is_valid() and fills(samples, layout)
  proved require as_read.suit(layout) and first_guess.size == layout.channels
  claim result.suit(layout)

  // What looks like the rows' drift may be a hit in a corner, or noise, so it has to explain the
  // channels' pools better. But nothing would halve a scatter that includes the hits.
  margin = if pass.has_hits { 1.0 } else { 2.0 }
  var best = as_read, guess = first_guess
  for _ in 0..max_rounds {
    rows = pooled_row_steps(layout, options, samples, guess, pass.untangling)
    next = Pools.less_rows(layout, samples, rows, pass.untangling)
    if not (margin * next.scatter + rounding < best.scatter) { break }
    guess = next.steps
    best = next
  }

  best
}

// The steps of the rows that the channels' pools are in.
fn pooled_row_steps(
  layout: Layout,
  options: Options,
  samples: Samples,
  channels: [F64?],
  average: Average,
) -> List<F64?> {
  proved require layout.is_valid() and options.is_valid() and fills(samples, layout)
  proved require channels.size == layout.channels
  claim result.size == layout.height

  (height, top, bottom) = (layout.height, layout.border.top, layout.border.bottom)
  if layout.is_stripe() {
    return row_steps(layout, options, samples, channels, average, 0, height)
  }

  var rows = row_steps(layout, options, samples, channels, average, 0, top)
    + List<F64?>.filled(height - top - bottom, none)
    + row_steps(layout, options, samples, channels, average, height - bottom, height)

  // A top or bottom row that has lost its side pixels still shows its drift in the others.
  for y, row in samples {
    if not layout.is_end(y) or rows[y] is not none { continue }

    var rises = List<F64>()
    for x, known in row {
      rises.push((known else continue).rise - (channels[layout.channel_of(x)] else continue))
    }

    rows[y] = median(rises)
  }

  rows
}
