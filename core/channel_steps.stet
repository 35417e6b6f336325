// Measures each readout channel's drift in one frame, in the way that suits the detector's border.

import ./border { fills, is_unseen }
import ./inputs { Options }
import ./layout { Layout }
import ./pass { Pass }
import ./pool { Sample, Samples, rounding }
import ./row_steps { row_steps }
import ./shares
import ./untangle { Pools, max_rounds, untangle }

pub fn channel_steps(layout: Layout, options: Options, samples: Samples, pass: Pass) -> List<F64?> {
  proved require layout.is_valid() and options.is_valid() and fills(samples, layout)
  claim result.size == layout.channels
  claim if layout.is_stripe() and pass is not :first_look {
    every channel, step in result { step is none or not is_unseen(samples, layout, channel) }
  }

  if layout.is_stripe() {
    if pass is :first_look {
      stripe_medians(layout, options, samples)
    } else {
      stripe_means(layout, options, samples, pass)
    }
  } else if layout.border.top + layout.border.bottom == 0 {
    // There's no border, or just the side columns of one channel, whose rows take all of the drift.
    List<F64?>.filled(layout.channels, 0.0)
  } else if layout.channels == 1 {
    lone_channel(layout, samples, pass)
  } else {
    several_channels(layout, options, samples, pass)
  }
}

// One channel, with top or bottom rows. Every row shares its drift, so if those show none of it,
// the side columns can measure it all.
fn lone_channel(layout: Layout, samples: Samples, pass: Pass) -> List<F64?> {
  proved require layout.is_valid() and fills(samples, layout) and layout.channels == 1
  claim result.size == 1

  steps = Pools.as_read(layout, samples, pass.lone_channel).steps
  if layout.has_sides() { [steps[0] else 0.0] } else { steps }
}

// Several channels, with top or bottom rows. Those have their rows' drift too. That does no harm
// while each channel takes the same share of it, but a median takes one row's or another's, and a
// missing rise leaves a row short of pixels. So then the rows' drift is taken off first.
fn several_channels(layout: Layout, options: Options, samples: Samples, pass: Pass) -> List<F64?> {
  proved require layout.is_valid() and options.is_valid() and fills(samples, layout)
  claim result.size == layout.channels

  as_read = Pools.as_read(layout, samples, pass.untangling)
  is_uneven = pass.has_hits
    or lacks_a_rise(samples[..layout.border.top])
    or lacks_a_rise(samples[layout.height - layout.border.bottom..])
  pools = if is_uneven and layout.has_sides() {
    untangle(layout, options, samples, pass, as_read, as_read.steps)
  } else {
    as_read
  }

  // That leaves any drift that's under the noise. Even with no gap, weights make the shares differ.
  if pass is :first_look { pools.steps } else { shares.even_out(layout, samples, pools.rows) }
}

fn lacks_a_rise(rows: [List<Sample?>]) -> Bool { rows.any(row => row.any(known => known is none)) }

// A stripe's first look. Its channels may share too few rows to move a median, so they start out
// compared in those.
fn stripe_medians(layout: Layout, options: Options, samples: Samples) -> List<F64?> {
  proved require layout.is_valid() and options.is_valid() and fills(samples, layout)
  claim result.size == layout.channels

  as_read = Pools.as_read(layout, samples, :median)
  guess = shares.chain_by_means(layout, samples, as_read.rows, :wary_mean)
  untangle(layout, options, samples, :first_look, as_read, guess).steps
}

// A stripe's later passes. Comparing channels within a row cancels the rows' drift, but that can
// still hide an outlier, or make a good row look like one. So it's taken off, until no channel
// moves by a whole count.
fn stripe_means(layout: Layout, options: Options, samples: Samples, pass: Pass) -> List<F64?> {
  proved require layout.is_valid() and options.is_valid() and fills(samples, layout)
  claim result.size == layout.channels
  claim every channel, step in result { step is none or not is_unseen(samples, layout, channel) }

  var steps = shares.chain_by_means(layout, samples, List<F64?>.filled(layout.height, none), :mean)
  for _ in 0..max_rounds {
    rows = row_steps(layout, options, samples, steps, pass.rows, 0, layout.height)
    before = replace(edit steps, shares.chain_by_means(layout, samples, rows, :mean))
    var moved = 0.0
    for channel, step in steps {
      moved = max(moved, ((step else 0.0) - (before[channel] else 0.0)).abs())
    }

    if moved + rounding < 1.0 { break }
  }

  steps
}
