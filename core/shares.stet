// Gives every channel the same share of the drift of the rows that it's measured in.
//
// A channel that's short of pixels in one row, or has noisy ones, takes less of that row's drift
// than the others do, which the side columns can't put right. So each rise is fitted as its
// channel's step plus its row's, and channels are then only compared within a row.

import ../rules/offsets { channel_at }
import ./border { column_of, fills, is_unseen }
import ./layout { Layout }
import ./pool { Average, Sample, Samples, Tally, median }

// A round leaves at most 7/8 of the error if one row in eight is whole, and usually far less.
const rounds = 64

// Returns each channel's step. `rows` is as much of the rows' drift as is known already.
pub fn even_out(layout: Layout, samples: Samples, rows: [F64?]) -> List<F64?> {
  proved require layout.is_valid() and fills(samples, layout) and rows.size == layout.height
  claim result.size == layout.channels

  ends = List.filled_by(layout.height, y => y).filter(y => layout.is_end(y))
  by_channel = List.filled_by(
    layout.channels,
    channel => tally_rows(layout, samples, rows, ends, channel, :mean),
  )
  by_row = List.filled_by(ends.size, at => column(by_channel, at))

  var shifts = List<F64?>.filled(ends.size, 0.0)
  for _ in 0..rounds { shifts = means_less(by_row, means_less(by_channel, shifts)) }
  means_less(by_channel, shifts)
}

// The same for a stripe. It has so many rows that `even_out` could need thousands of rounds, so its
// channels are chained. A row's drift is the mean of what the earlier channels show of it.
pub fn chain_by_means(
  layout: Layout,
  samples: Samples,
  rows: [F64?],
  average: Average,
) -> List<F64?> {
  proved require layout.is_valid() and fills(samples, layout) and rows.size == layout.height
  claim result.size == layout.channels
  claim every channel, step in result { step is none or not is_unseen(samples, layout, channel) }

  all_rows = List.filled_by(layout.height, y => y)
  by_channel = List.filled_by(
    layout.channels,
    channel => tally_rows(layout, samples, rows, all_rows, channel, average),
  )
  means = means_less(by_channel, List<F64?>.filled(layout.height, none))
  chain(
    by_channel,
    means,
    List.filled(layout.height, Tally {}),
    mean_difference,
    (shown, own, step) => {
      var sum = shown
      if own.mean() is some(rise) { sum.add(rise - step, own.weight) }
      sum
    },
  )
}

// A guess at each channel's step that no drift of rows can move. It goes by medians, so no row has
// to be left out as an outlier, and a few hits do no harm. A row's drift is what the first channel
// to have that row shows of it.
pub fn chain_by_medians(layout: Layout, samples: Samples) -> List<F64?> {
  proved require layout.is_valid() and fills(samples, layout)
  claim result.size == layout.channels

  pooled = List.filled_by(layout.height, y => y).filter(y => layout.measures_channels(y))
  by_channel =
    List.filled_by(layout.channels, channel => row_medians(layout, samples, pooled, channel))
  medians = by_channel.map(rises => median(rises.filter_map(rise => rise)))
  unknown = List<F64?>.filled(pooled.size, none)
  chain(by_channel, medians, unknown, median_difference, (shown, own, step) => {
    shown else own.map(rise => rise - step)
  })
}

// Takes the channels one at a time, and gives each its `difference` from what the earlier ones have
// `shown` of the rows' drift. `learn` then adds what it shows of a row, less its step.
//
// `by_channel` has each channel's rise in each row, and `alone` has its step if it's not compared.
fn chain<Row: Plain>(
  by_channel: [List<Row>],
  alone: [F64?],
  take shown: List<Row>,
  difference: fn([Row], [Row]) -> F64?,
  learn: fn(Row, Row, F64) -> Row,
) -> List<F64?> {
  proved require by_channel.size == alone.size
  proved require every rises in by_channel { rises.size == shown.size }
  claim result.size == alone.size
  claim every channel, step in result { step is none or alone[channel] is not none }

  var steps = copy alone
  var waiting =
    List.filled_by(alone.size, channel => channel).filter(channel => alone[channel] is not none)
  while not waiting.is_empty() {
    decreases waiting.size
    invariant every other in waiting { 0 <= other < alone.size and alone[other] is not none }

    // If none has a row in common with the earlier ones, the first keeps the step that it has
    // alone.
    next = waiting.find_where(channel => difference(by_channel[channel], shown) is not none)
    channel = waiting.remove(next else 0)
    steps[channel] = difference(by_channel[channel], shown) else alone[channel]
    step = steps[channel] else continue
    for at, own in by_channel[channel] { shown[at] = learn(shown[at], own, step) }
  }

  steps
}

// How far a channel's rises are above the others', in the rows that both have.
fn mean_difference(channel: [Tally], others: [Tally]) -> F64? {
  proved require channel.size == others.size

  var differences = Tally {}
  for y, own in channel {
    other = others[y]
    difference = (own.mean() else continue) - (other.mean() else continue)

    // A difference counts by the inverse of its variance.
    differences.add(difference, 1.0 / (1.0 / own.weight + 1.0 / other.weight))
  }

  differences.mean()
}

fn median_difference(channel: [F64?], others: [F64?]) -> F64? {
  proved require channel.size == others.size

  var differences = List<F64>()
  for at, own in channel {
    differences.push((own else continue) - (others[at] else continue))
  }

  median(differences)
}

// A channel's median rise in each of the rows `pooled`.
fn row_medians(layout: Layout, samples: Samples, pooled: [Int], channel: Size) -> List<F64?> {
  proved require layout.is_valid() and fills(samples, layout) and channel < layout.channels
  proved require every y in pooled { 0 <= y < layout.height }
  claim result.size == pooled.size

  pooled.map(y => {
    (first, end) = layout.border_in_channel(y, channel)
    median(samples[y][first..end].filter_map(known => known?.rise))
  })
}

// Adds up a channel's rises in each of the rows `pooled`, without the channel's far outliers.
fn tally_rows(
  layout: Layout,
  samples: Samples,
  rows: [F64?],
  pooled: [Int],
  channel: Size,
  average: Average,
) -> List<Tally> {
  proved require layout.is_valid() and fills(samples, layout) and rows.size == layout.height
  proved require channel < layout.channels
  proved require every y in pooled { 0 <= y < layout.height }
  claim result.size == pooled.size
  claim if is_unseen(samples, layout, channel) {
    every tally in result { tally.weight == 0.0 }
  }

  var strips = List<List<Sample>>(), pool = List<Sample>()
  for y in pooled {
    invariant pool.is_empty() or not is_unseen(samples, layout, channel)

    start = pool.size
    (first, end) = layout.border_in_channel(y, channel)
    prove every at in first..end { channel_at(layout, column_of(layout, y, at)) == channel }
    for known in samples[y][first..end] {
      invariant pool.is_empty() or not is_unseen(samples, layout, channel)

      if known is some(sample) { pool.push(sample.less(rows[y] else 0.0)) }
    }

    strips.push(copy pool[start..])
  }

  fence = average.fence(pool) else return List.filled(pooled.size, Tally {})
  strips.map(strip => fence.tally(strip))
}

fn column(lines: [List<Tally>], at: Size) -> List<Tally> {
  proved require every line in lines { at < line.size }
  claim result.size == lines.size

  lines.map(line => line[at])
}

// The mean rise of each line, once `shifts` are taken off its tallies.
fn means_less(lines: [List<Tally>], shifts: [F64?]) -> List<F64?> {
  proved require every line in lines { line.size == shifts.size }
  claim result.size == lines.size
  claim every at, line in lines {
    result[at] is none or any tally in line { tally.weight != 0.0 }
  }

  lines.map(line => {
    var sum = Tally {}
    for at, tally in line {
      sum.total += tally.total - tally.weight * (shifts[at] else 0.0)
      sum.weight += tally.weight
    }

    sum.mean()
  })
}
