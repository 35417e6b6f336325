// Measures the drift that a whole row shares in one frame. It's what's left in the side columns
// once their channels' drift is taken off.

import ./border { fills, is_unseen }
import ./inputs { Options }
import ./layout { Layout }
import ./pool { Average, Sample, Samples }

// Returns the steps of the rows `first..end`. A row has only a few side pixels, so it pools them
// with those of the rows around it.
pub fn row_steps(
  layout: Layout,
  options: Options,
  samples: Samples,
  channels: [F64?],
  average: Average,
  first: Size,
  end: Size,
) -> List<F64?> {
  proved require layout.is_valid() and options.is_valid() and first <= end <= layout.height
  proved require fills(samples, layout) and channels.size == layout.channels
  claim result.size == end - first
  claim if layout.has_only_sides() and layout.channels == 1 and is_unseen(samples, layout, 0) {
    every step in result { step is none }
  }

  (left, right) = (layout.border.left, layout.border.right)
  if left + right == 0 { return List<F64?>.filled(end - first, 0.0) }

  spec is_blank = every row in samples {
    every known in row { known is none }
  }

  prove if layout.channels == 1 and is_unseen(samples, layout, 0) { is_blank }

  reach = min(options.row_smoothing, samples.size)
  skipped = max(first - reach, 0)
  near = samples[skipped..min(end + reach, samples.size)]

  channel_drifts = List.filled_by(left + right, at => {
    channels[layout.channel_of(if at < left { at } else { layout.width - (left + right) + at })]
  })

  // The rises of `near[y]` are `sides[starts[y]..starts[y + 1]]`.
  var sides = List<Sample>(), starts: List<Size> = [0]
  for y, row in near {
    invariant starts.size == y + 1
      and starts.is_sorted()
      and every start in starts { start <= sides.size }
    invariant sides.is_empty() or not is_blank

    for at in 0..left + right {
      invariant sides.is_empty() or not is_blank

      // If a channel's drift isn't known, its pixels are left out, or that drift would be taken for
      // the row's, and reach the other channels.
      channel_drift = channel_drifts[at] else continue
      sample = row[layout.side_index(skipped + y, at)] else continue
      sides.push(sample.less(channel_drift))
    }

    starts.push(sides.size)
  }

  var steps = List<F64?>()
  for y in first - skipped..end - skipped {
    invariant if sides.is_empty() {
      every step in steps { step is none }
    }

    steps.push(average.of(sides[starts[max(y - reach, 0)]..starts[min(y + reach + 1, near.size)]]))
  }

  steps
}
