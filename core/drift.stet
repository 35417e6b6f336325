// Works out the electronics' drift from the border. Each readout channel has its own, which the top
// and bottom rows show. What's left in the side columns is a drift that a whole row shares.

import parallel

import ./border { Average, Reference, References, covers }
import ./inputs { Exposure, Options }

// How far each channel and each row drifted since the frame before. It's zero where the detector
// has no border to show it, and none where the border has no usable rise.
data Step { channels: List<F64?>, rows: List<F64?> }

// `steps` has an item for each frame after the first. The drift keeps the references that it was
// measured from, so that the jumps that the fit cuts from them are the ones that it left out.
pub type Drift { steps: List<Step>, pub readonly references: References }

pub spec fn Drift.covers(self, exposure: Exposure) -> Bool {
  covers(@references, exposure)
    and @steps.size == max(exposure.frames - 1, 0)
    and every step in @steps {
      step.channels.size == exposure.channels and step.rows.size == exposure.height
    }
}

pub fn Drift.measure(
  exposure: Exposure,
  options: Options,
  take references: References,
  average: Average,
) -> Drift {
  proved require exposure.is_valid() and options.is_valid() and covers(references, exposure)
  claim result.covers(exposure)

  steps = parallel.filled_by(
    max(exposure.frames - 1, 0),
    before => measure_step(exposure, options, references, before + 1, average),
  )
  Drift { steps, references }
}

fn measure_step(
  exposure: Exposure,
  options: Options,
  references: References,
  frame: Size,
  average: Average,
) -> Step {
  proved require exposure.is_valid() and options.is_valid() and covers(references, exposure)
  claim result.channels.size == exposure.channels and result.rows.size == exposure.height

  channels = channel_steps(exposure, options, references, frame, average)
  rows = row_steps(exposure, options, references, channels, frame, average, 0, exposure.height)
  Step { channels, rows }
}

// The rows' drift is itself measured against the channels', so where rows have different side
// pixels, a round may only halve the error. Most frames stop after one or two.
const max_levelings = 6

// The top and bottom rows have their rows' drift too. That does no harm while each channel takes
// the same share of it, but a median takes one row's or another's, and a missing rise leaves a row
// short of pixels. So then the channels are measured again, with the rows' drift taken off.
fn channel_steps(
  exposure: Exposure,
  options: Options,
  references: References,
  frame: Size,
  average: Average,
) -> List<F64?> {
  proved require exposure.is_valid() and options.is_valid() and covers(references, exposure)
  claim result.size == exposure.channels

  (height, top, bottom) = (exposure.height, exposure.border.top, exposure.border.bottom)
  if top + bottom == 0 { return List<F64?>.filled(exposure.channels, 0.0) }

  var best = measure_ends(exposure, references, List<F64?>.filled(height, 0.0), frame, average)
  is_uneven = average is :median
    or lacks_a_rise(references[..top], exposure, frame)
    or lacks_a_rise(references[height - bottom..], exposure, frame)
  if exposure.channels == 1 or not is_uneven { return best.steps }

  // What looks like the rows' drift may be a hit in a corner, or noise, so it has to explain the
  // top and bottom rows better. A median's scatter includes the hits, which nothing would halve.
  margin = if average is :median { 1.0 } else { 2.0 }
  for _ in 0..max_levelings {
    rows = row_steps(exposure, options, references, best.steps, frame, average, 0, top)
      + List<F64?>.filled(height - top - bottom, none)
      + row_steps(
        exposure,
        options,
        references,
        best.steps,
        frame,
        average,
        height - bottom,
        height,
      )
    leveled = measure_ends(exposure, references, rows, frame, average)
    if not (margin * leveled.scatter < best.scatter) { break }
    best = leveled
  }

  best.steps
}

fn lacks_a_rise(rows: [List<Reference>], exposure: Exposure, frame: Size) -> Bool {
  proved require exposure.is_valid()
  proved require every row in rows {
    every reference in row { reference.is_in(exposure) }
  }

  rows.any(row => row.any(reference => reference.rise(exposure, frame) is none))
}

// Each channel's step, and the total distance of the rises from their channels' steps.
data Ends { steps: List<F64?>, scatter: F64 }

// Averages the rises of the top and bottom rows, less `rows`.
fn measure_ends(
  exposure: Exposure,
  references: References,
  rows: [F64?],
  frame: Size,
  average: Average,
) -> Ends {
  proved require exposure.is_valid()
    and covers(references, exposure)
    and rows.size == exposure.height
  claim result.steps.size == exposure.channels

  var ends = Ends { steps: [], scatter: 0.0 }, rises = List<F64>()
  for channel in 0..exposure.channels {
    rises.clear()
    for y, row in references {
      if not exposure.is_end(y) { continue }

      for reference in row.chunk(channel, exposure.channel_width()) {
        if reference.rise(exposure, frame) is some(rise) { rises.push(rise - (rows[y] else 0.0)) }
      }
    }

    step = average.of(edit rises)
    if step is some(center) {
      for rise in rises { ends.scatter += (rise - center).abs() }
    }

    ends.steps.push(step)
  }

  ends
}

// Returns the steps of the rows `first..end`. A row has only a few side pixels, so it pools them
// with those of the rows around it.
fn row_steps(
  exposure: Exposure,
  options: Options,
  references: References,
  channels: [F64?],
  frame: Size,
  average: Average,
  first: Size,
  end: Size,
) -> List<F64?> {
  proved require exposure.is_valid() and options.is_valid() and first <= end <= exposure.height
  proved require covers(references, exposure) and channels.size == exposure.channels
  claim result.size == end - first

  (left, right) = (exposure.border.left, exposure.border.right)
  if left + right == 0 { return List<F64?>.filled(end - first, 0.0) }

  reach = min(options.row_smoothing, references.size)
  skipped = max(first - reach, 0)
  near = references[skipped..min(end + reach, references.size)]

  channel_drifts = List.filled_by(left + right, at => {
    channels[exposure.channel_of(if at < left { at } else { exposure.width - (left + right) + at })]
  })

  // The rises of `near[y]` are `rises[starts[y]..starts[y + 1]]`.
  var rises = List<F64>(), starts: List<Size> = [0]
  for y, row in near {
    invariant starts.size == y + 1
      and starts.is_sorted()
      and every start in starts { start <= rises.size }

    for at in 0..left + right {
      // If a channel's drift isn't known, its pixels are left out, or that drift would be taken for
      // the row's, and reach the other channels.
      channel_drift = channel_drifts[at] else continue
      reference = row[if at < left { at } else { row.size - (left + right) + at }]
      if reference.rise(exposure, frame) is some(rise) { rises.push(rise - channel_drift) }
    }

    starts.push(rises.size)
  }

  var steps = List<F64?>(), pool = List<F64>()
  for y in first - skipped..end - skipped {
    pool.clear()
    pool.extend(rises[starts[max(y - reach, 0)]..starts[min(y + reach + 1, near.size)]])
    steps.push(average.of(edit pool))
  }

  steps
}

// Sets `offsets[frame]` to the drift since the first frame, in one channel of one row. Returns
// false if any of it couldn't be measured. That part is left out.
pub fn Drift.offsets_into(self, edit offsets: [F64], channel: Size, y: Size) -> Bool {
  proved require @steps.size == max(offsets.size - 1, 0)
  proved require every step in @steps { channel < step.channels.size and y < step.rows.size }

  offsets.fill(0.0)
  var is_measured = true
  for before, step in @steps {
    offsets[before + 1] =
      offsets[before] + (step.channels[channel] else 0.0) + (step.rows[y] else 0.0)
    if step.channels[channel] is none or step.rows[y] is none { is_measured = false }
  }

  is_measured
}
