// Works out the electronics' drift from the border. Each readout channel has its own, which the top
// and bottom rows show. What's left in the side columns is a drift that a whole row shares.

import parallel

import ./border { Reference, common_rise }
import ./inputs { Calibration, Exposure, Options }

// How far each channel and each row drifted since the frame before. It's zero where the detector
// has no border to show it, and none where the border has no usable pixel.
data Step { channels: List<F64?>, rows: List<F64?> }

// `steps` has an item for each frame after the first.
pub type Drift { steps: List<Step> }

pub spec fn Drift.covers(self, exposure: Exposure) -> Bool {
  @steps.size == max(exposure.frames - 1, 0) and every step in @steps {
    step.channels.size == exposure.channels and step.rows.size == exposure.height
  }
}

// The top and bottom rows' pixels by channel, and the side columns' by row. A corner is in both.
data References { ends: List<List<Reference>>, sides: List<List<Reference>> }

spec fn References.cover(self, exposure: Exposure) -> Bool {
  @ends.size == exposure.channels
    and all_in(@ends, exposure)
    and @sides.size == exposure.height
    and all_in(@sides, exposure)
}

spec fn all_in(groups: [List<Reference>], exposure: Exposure) -> Bool {
  every group in groups {
    every reference in group { reference.is_in(exposure) }
  }
}

pub fn Drift.measure(
  exposure: Exposure,
  calibration: Calibration,
  options: Options,
  flags: [u32],
) -> Drift {
  proved require exposure.is_valid()
    and calibration.is_valid(exposure.area())
    and options.is_valid()
  proved require flags.size == exposure.area()
  claim result.covers(exposure)

  references = find_references(exposure, calibration, flags)
  steps = parallel.filled_by(
    max(exposure.frames - 1, 0),
    before => measure_step(exposure, options, references, before + 1),
  )
  Drift { steps }
}

fn find_references(exposure: Exposure, calibration: Calibration, flags: [u32]) -> References {
  proved require exposure.is_valid() and calibration.is_valid(exposure.area())
  proved require flags.size == exposure.area()
  claim result.cover(exposure)

  (width, height, border) = (exposure.width, exposure.height, exposure.border)
  var found = References {
    ends: List.filled(exposure.channels, List<Reference>()),
    sides: List.filled(height, List<Reference>()),
  }

  for y in 0..height {
    invariant found.cover(exposure)

    is_end = y < border.top or y >= height - border.bottom
    for x in 0..width {
      is_side = x < border.left or x >= width - border.right
      if not (is_end or is_side) { continue }

      reference = Reference.new(exposure, calibration, flags, y * width + x)
      if is_end { found.ends[exposure.channel_of(x)].push(reference) }
      if is_side { found.sides[y].push(reference) }
    }
  }

  found
}

fn measure_step(exposure: Exposure, options: Options, references: References, frame: Size) -> Step {
  proved require exposure.is_valid() and options.is_valid() and references.cover(exposure)
  claim result.channels.size == exposure.channels and result.rows.size == exposure.height

  var channels = List<F64?>()
  for ends in references.ends { channels.push(channel_step(exposure, ends, frame)) }
  Step { channels, rows: row_steps(exposure, options, references.sides, channels, frame) }
}

fn channel_step(exposure: Exposure, references: [Reference], frame: Size) -> F64? {
  proved require exposure.is_valid() and every reference in references { reference.is_in(exposure) }

  if references.is_empty() { return 0.0 }

  var rises = references.filter_map(reference => reference.rise(exposure, frame))
  common_rise(edit rises)
}

// A row has only a few side pixels, so it pools them with those of the rows around it.
fn row_steps(
  exposure: Exposure,
  options: Options,
  sides: [List<Reference>],
  channels: [F64?],
  frame: Size,
) -> List<F64?> {
  proved require exposure.is_valid() and options.is_valid()
  proved require all_in(sides, exposure) and channels.size == exposure.channels
  claim result.size == sides.size

  if sides.all(references => references.is_empty()) { return List<F64?>.filled(sides.size, 0.0) }

  // Row y's rises are `rises[starts[y]..starts[y + 1]]`.
  var rises = List<F64>(), starts: List<Size> = [0]
  for y, references in sides {
    invariant starts.size == y + 1
      and starts.is_sorted()
      and every start in starts { start <= rises.size }

    rises.append(
      references.filter_map(reference => side_rise(exposure, reference, channels, frame))
    )
    starts.push(rises.size)
  }

  reach = min(options.row_smoothing, sides.size)
  var steps = List<F64?>(), pool = List<F64>()
  for y in 0..sides.size {
    pool.clear()
    pool.extend(rises[starts[max(y - reach, 0)]..starts[min(y + reach + 1, sides.size)]])
    steps.push(common_rise(edit pool))
  }

  steps
}

// A side pixel's rise, less its channel's drift. If that isn't known, the pixel is left out, or its
// channel's drift would be taken for the row's, and reach the other channels.
fn side_rise(exposure: Exposure, reference: Reference, channels: [F64?], frame: Size) -> F64? {
  proved require exposure.is_valid()
    and reference.is_in(exposure)
    and channels.size == exposure.channels

  rise = try reference.rise(exposure, frame)
  rise - (try channels[exposure.channel_of(reference.pixel % exposure.width)])
}

// Sets `offsets[frame]` to the drift since the first frame, in one channel of one row. Returns
// false if any of it couldn't be measured. That part is left out.
pub fn Drift.offsets_into(self, edit offsets: [F64], channel: Size, y: Size) -> Bool {
  proved require @steps.size == max(offsets.size - 1, 0)
  proved require every step in @steps { channel < step.channels.size and y < step.rows.size }

  offsets.fill(0.0)
  var is_measured = true
  for before, step in @steps {
    offsets[before + 1] =
      offsets[before] + (step.channels[channel] else 0.0) + (step.rows[y] else 0.0)
    if step.channels[channel] is none or step.rows[y] is none { is_measured = false }
  }

  is_measured
}
