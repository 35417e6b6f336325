// How the drift's steps add up for one pixel, as terms for claims. None of this is built.

import ../core/layout { Layout }
import ../core/step { Step }

pub spec fn channel_at(layout: Layout, x: Int) -> Int {
  x / max(layout.width / max(layout.channels, 1), 1)
}

spec fn measured(drifts: [F64?], at: Int) -> F64? {
  if 0 <= at < drifts.size { drifts[at] } else { none }
}

spec fn tilt_at(step: Step, y: Int) -> F64 {
  if 0 <= y < step.rows.size { step.tilt * F64(y) } else { 0.0 }
}

// The drift from the first frame to this one. A channel that wasn't measured takes the fallback.
pub spec fn offset(steps: [Step], channel: Int, y: Int, frame: Int) -> F64 {
  if not (1 <= frame <= steps.size) { return 0.0 }

  offset(steps, channel, y, frame - 1)
    + (measured(steps[frame - 1].channels, channel) else steps[frame - 1].fallback_drift)
    + (measured(steps[frame - 1].rows, y) else 0.0)
    + tilt_at(steps[frame - 1], y)
}

pub spec fn offsets_of(steps: [Step], channel: Int, y: Int, frames: Int) -> [F64] {
  opaque

  claim result.size == max(frames, 0)
  claim every frame in 0..result.size { identical(result[frame], offset(steps, channel, y, frame)) }

  range_list(0, frames).map(frame => offset(steps, channel, y, frame))
}

pub spec fn is_all_measured(steps: [Step], channel: Int, y: Int) -> Bool {
  every step in steps {
    measured(step.channels, channel) is not none and measured(step.rows, y) is not none
  }
}
