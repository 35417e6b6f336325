// Works out one frame's drift from the border's rises. Each readout channel has its own, which the
// top and bottom rows show, or in a stripe its side columns. What's left in the side columns is a
// drift that a whole row shares. The tilt is taken off before either is measured.
//
// It's given no readings, so a rise that was left out can't reach this module.

import ./border { Rises, fills, is_unseen }
import ./channel_steps { channel_steps }
import ./inputs { Options }
import ./layout { Layout }
import ./pass { Pass }
import ./pool { Tally }
import ./read_noise { ReadNoise }
import ./row_steps { row_steps }
import ./tilts

// How far each channel and each row drifted since the frame before. It's zero if the detector has
// no border to show any channel's, or any row's, and otherwise none where a pool has no usable
// rise. `fallback_drift` is taken off a channel that has none. Every row, measured or not, also
// drifted by `tilt` for each row that's above it.
pub data Step { channels: List<F64?>, rows: List<F64?>, fallback_drift: F64, tilt: F64 }

// The step of a frame that has no drift to measure.
pub fn Step.still(layout: Layout) -> Step {
  proved require layout.is_valid()
  claim result.channels.size == layout.channels and result.rows.size == layout.height

  Step {
    channels: List<F64?>.filled(layout.channels, 0.0),
    rows: List<F64?>.filled(layout.height, 0.0),
    fallback_drift: 0.0,
    tilt: 0.0,
  }
}

// With only side columns, a channel's drift is never taken as known unless its own pixels show it.
// The rows have all of a lone channel's.
pub spec fn Step.shows_no_more_than(self, rises: Rises, layout: Layout) -> Bool {
  every channel, step in @channels {
    not is_unseen(rises, layout, channel) or step is none or every row in @rows { row is none }
  }
}

pub fn Step.measure(
  layout: Layout,
  options: Options,
  noise: ReadNoise,
  rises: Rises,
  pass: Pass,
) -> Step {
  proved require layout.is_valid() and options.is_valid() and fills(rises, layout)
  proved require noise.suits(layout)
  claim result.channels.size == layout.channels and result.rows.size == layout.height

  claim if layout.has_only_sides() and pass is not :first_look {
    result.shows_no_more_than(rises, layout)
  }

  var samples = noise.samples(layout, rises)
  tilt = tilts.measure(layout, samples, pass)
  tilts.take_off(edit samples, tilt)

  channels = channel_steps(layout, options, samples, pass)
  rows = row_steps(layout, options, samples, channels, pass.rows, 0, layout.height)
  fallback_drift = if layout.is_stripe() { mean_of_known(channels) } else { 0.0 }
  Step { channels, rows, fallback_drift, tilt }
}

fn mean_of_known(steps: [F64?]) -> F64 {
  var tally = Tally {}
  for known in steps {
    if known is some(step) { tally.add(step, 1.0) }
  }

  tally.mean() else 0.0
}
