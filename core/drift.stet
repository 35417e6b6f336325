// Works out the electronics' drift from the border. Each readout channel has its own, which the top
// and bottom rows show. What's left in the side columns is a drift that a whole row shares.

import parallel

import ./border { Reference, common_rise }
import ./inputs { Calibration, Exposure, Options }

// How far each channel and each row drifted since the frame before. It's zero where the detector
// has no border to show it, and none where the border has no usable pixel.
data Step { channels: List<F64?>, rows: List<F64?> }

// `steps` has an item for each frame after the first.
pub type Drift { steps: List<Step> }

pub fn Drift.measure(
  exposure: Exposure,
  calibration: Calibration,
  options: Options,
  flags: [u32],
) -> Drift {
  (width, height, border) = (exposure.width, exposure.height, exposure.border)

  var ends = List.filled(exposure.channels, List<Reference>())
  var sides = List.filled(height, List<Reference>())
  for y in 0..height {
    if y < border.top or y >= height - border.bottom {
      for x in 0..width {
        ends[exposure.channel_of(x)].push(
          Reference.new(exposure, calibration, flags, y * width + x)
        )
      }
    }

    for x in 0..border.left {
      sides[y].push(Reference.new(exposure, calibration, flags, y * width + x))
    }

    for x in width - border.right..width {
      sides[y].push(Reference.new(exposure, calibration, flags, y * width + x))
    }
  }

  steps = parallel.filled_by(max(exposure.frames - 1, 0), before => {
    channels = ends.map(references => channel_step(exposure, references, before + 1))
    Step { channels, rows: row_steps(exposure, options, sides, channels, before + 1) }
  })

  Drift { steps }
}

fn channel_step(exposure: Exposure, references: [Reference], frame: Size) -> F64? {
  if references.is_empty() { return 0.0 }

  var rises = references.filter_map(reference => reference.rise(exposure, frame))
  common_rise(edit rises)
}

// A row has only a few side pixels, so it pools them with those of the rows around it.
fn row_steps(
  exposure: Exposure,
  options: Options,
  sides: [List<Reference>],
  channels: [F64?],
  frame: Size,
) -> List<F64?> {
  if sides.all(references => references.is_empty()) { return List<F64?>.filled(sides.size, 0.0) }

  // Row y's rises are `rises[starts[y]..starts[y + 1]]`.
  var rises = List<F64>(), starts: List<Size> = [0]
  for references in sides {
    for reference in references {
      rise = reference.rise(exposure, frame) else continue

      // Where a channel's drift isn't known, it would be taken for the row's, and reach the others.
      channel = channels[exposure.channel_of(reference.pixel % exposure.width)] else continue
      rises.push(rise - channel)
    }

    starts.push(rises.size)
  }

  reach = min(options.row_smoothing, sides.size)
  var steps = List<F64?>(), pool = List<F64>()
  for y in 0..sides.size {
    pool.clear()
    pool.extend(rises[starts[max(y - reach, 0)]..starts[min(y + reach + 1, sides.size)]])
    steps.push(common_rise(edit pool))
  }

  steps
}

// Sets `offsets[frame]` to the drift since the first frame, in one channel of one row. Returns
// false if any of it couldn't be measured. That part is left out.
pub fn Drift.offsets_into(self, edit offsets: [F64], channel: Size, y: Size) -> Bool {
  offsets.fill(0.0)
  var is_measured = true
  for before, step in @steps {
    offsets[before + 1] =
      offsets[before] + (step.channels[channel] else 0.0) + (step.rows[y] else 0.0)
    if step.channels[channel] is none or step.rows[y] is none { is_measured = false }
  }

  is_measured
}
