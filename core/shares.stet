// Gives every channel the same share of the top and bottom rows' own drift.
//
// A channel that's short of pixels in one row, or has noisy ones, takes less of that row's drift
// than the others do, which the side columns can't put right. So each rise is fitted as its
// channel's step plus its row's, and channels are then only compared within a row.

import ./border { fills }
import ./inputs { Exposure }
import ./pool { Fence, Sample, Samples, Tally }

// A round leaves at most 7/8 of the error if one row in eight is whole, and usually far less.
const rounds = 64

// Returns each channel's step. `rows` is as much of the rows' drift as is known already.
pub fn even_out(layout: Exposure, samples: Samples, rows: [F64?]) -> List<F64?> {
  proved require layout.is_valid() and fills(samples, layout) and rows.size == layout.height
  claim result.size == layout.channels

  ends = List.filled_by(layout.height, y => y).filter(y => layout.is_end(y))
  by_channel =
    List.filled_by(layout.channels, channel => tally_rows(layout, samples, rows, ends, channel))
  by_row = List.filled_by(ends.size, at => column(by_channel, at))

  var shifts = List<F64?>.filled(ends.size, 0.0)
  for _ in 0..rounds { shifts = means_less(by_row, means_less(by_channel, shifts)) }
  means_less(by_channel, shifts)
}

// Adds up a channel's rises in each of the rows `ends`, without the channel's far outliers.
fn tally_rows(
  layout: Exposure,
  samples: Samples,
  rows: [F64?],
  ends: [Int],
  channel: Size,
) -> List<Tally> {
  proved require layout.is_valid() and fills(samples, layout) and rows.size == layout.height
  proved require channel < layout.channels
  proved require every y in ends { 0 <= y < layout.height and layout.is_end(y) }
  claim result.size == ends.size

  var strips = List<List<Sample>>(), pool = List<Sample>()
  for y in ends {
    start = pool.size
    for known in samples[y].chunk(channel, layout.channel_width()) {
      if known is some(sample) { pool.push(sample.less(rows[y] else 0.0)) }
    }

    strips.push(copy pool[start..])
  }

  fence = Fence.of(pool) else return List.filled(ends.size, Tally {})
  strips.map(strip => fence.tally(strip))
}

fn column(lines: [List<Tally>], at: Size) -> List<Tally> {
  proved require every line in lines { at < line.size }
  claim result.size == lines.size

  lines.map(line => line[at])
}

// The mean rise of each line, once `shifts` are taken off its tallies.
fn means_less(lines: [List<Tally>], shifts: [F64?]) -> List<F64?> {
  proved require every line in lines { line.size == shifts.size }
  claim result.size == lines.size

  lines.map(line => {
    var sum = Tally {}
    for at, tally in line {
      sum.total += tally.total - tally.weight * (shifts[at] else 0.0)
      sum.weight += tally.weight
    }

    sum.mean()
  })
}
