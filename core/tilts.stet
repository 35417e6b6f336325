// Measures the tilt: how much more each row drifted than the one above it.
//
// A pool at the frame's edge, or beside a gap, isn't centered on its row, so under a tilt it shows
// another row's drift. The tilt is therefore measured first, and taken off the whole border. Side
// pixels are only compared within a column, so that their channels' drift cancels.

import sorted/numbers

import ./border { fills }
import ./layout { Layout }
import ./pass { Pass }
import ./pool { Sample, Samples, Tally, rounding }

// A pair's pixels are an eighth of their column apart. Further ones would be less noisy, but more
// of them would straddle a drift that starts partway down the frame.
const parts = 8

// A pair is left out if it's further from the rough tilt than this many times its read noise.
// That's 4.7 standard deviations, as for a pool's far outliers.
const reach_per_noise = 6.6

// Two side pixels in one column. The second is `rows` further down, and rose by `counts` more.
data Pair { counts: F64, rows: F64, read_noise: F64, weight: F64 }

fn Pair.new(upper: (Size, Sample), lower: (Size, Sample)) -> Pair {
  (first, second) = (upper.1, lower.1)
  Pair {
    counts: second.rise - first.rise,
    rows: F64(lower.0 - upper.0),
    read_noise: (first.read_noise.powi(2) + second.read_noise.powi(2)).sqrt(),
    weight: 1.0 / (1.0 / first.weight + 1.0 / second.weight),
  }
}

fn Pair.tilt(self) -> F64 { @counts / @rows }

// Returns zero if the side columns don't show a tilt.
pub fn measure(layout: Layout, samples: Samples, pass: Pass) -> F64 {
  proved require layout.is_valid() and fills(samples, layout)

  var pairs = List<Pair>(), column = List<(Size, Sample)>(), paired = 0, is_long = false
  for side in 0..layout.border.left + layout.border.right {
    invariant 0 <= paired <= 2 * pairs.size

    column.clear()
    for y, row in samples {
      if row[layout.side_index(y, side)] is some(sample) { column.push((y, sample)) }
    }

    if column.size < 2 { continue }

    apart = column.size.ceil_div(parts)
    for at in apart..column.size { pairs.push(Pair.new(column[at - apart], column[at])) }
    paired += column.size
    is_long |= 4 * (column[column.size - 1].0 - column[0].0 + 1) > layout.height
  }

  // Carried across the frame, the noise of a few rows' tilt would be far more than a pixel's.
  if not is_long { return 0.0 }

  // Where the hits haven't been cut, they can leave too few pairs to tell a tilt from noise.
  rough = shown_by_half(pairs, paired)
  if pass.has_hits and not is_clear(rough, pairs) { return 0.0 }

  // A mean's errors cancel from frame to frame, where the rough tilt's would add up.
  var tally = Tally {}
  for pair in pairs {
    reach = max(reach_per_noise * pair.read_noise, 3.0) + rounding
    if (pair.counts - rough * pair.rows).abs() <= reach {
      tally.add(pair.tilt(), pair.weight * pair.rows)
    }
  }

  tally.mean() else rough
}

// The steepest tilt that's reached by half as many pairs as there are pixels. Each hit tips at most
// one pair each way, so hits on under half of the pixels can't make a tilt up.
fn shown_by_half(pairs: [Pair], pixels: Int) -> F64 {
  half = pixels.ceil_div(2)
  if not (0 < half <= pairs.size) { return 0.0 }

  var tilts = pairs.map(pair => pair.tilt())
  numbers.sort_floats(edit tilts)
  max(tilts[tilts.size - half], 0.0) + min(tilts[half - 1], 0.0)
}

// Whether a tilt is over about four times its error, going by the half of the pairs nearest to it.
fn is_clear(tilt: F64, pairs: [Pair]) -> Bool {
  limit = tilt.abs() * F64(pairs.size).sqrt() / 8.0
  2 * pairs.count(pair => (pair.tilt() - tilt).abs() < limit) >= pairs.size
}

// What's left of the samples without the tilt, which is zero in the first row.
pub fn take_off(edit samples: Samples, tilt: F64) {
  claim samples.size == (old samples).size
  claim every y, row in samples {
    row.size == (old samples)[y].size
      and every at, known in row { (known is none) == ((old samples)[y][at] is none) }
  }

  for y, edit row in samples {
    for edit known in row { known = known.map(sample => sample.less(tilt * F64(y))) }
  }
}
