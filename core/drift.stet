// The electronics' drift through a whole exposure, as the border shows it.

import parallel

import ../rules/offsets { is_all_measured, offsets_of }
import ../rules/references { Search }
import ./border { References, are_counted, covers, find_references, rises_at }
import ./border_jumps { lists_jumps }
import ./gaps { frame_before, frames_left }
import ./inputs { Calibration, Options, Stack }
import ./pass { Pass }
import ./read_noise { ReadNoise }
import ./step { Step }

// `steps` has an item for each frame after the first. The drift across skipped frames is in the
// step of the frame that follows them. The drift keeps the references that it was measured from, so
// that the jumps that the fit cuts from them are the ones that it left out, and the read noise that
// they were taken to have.
pub type Drift {
  pub readonly steps: List<Step>,
  pub readonly references: References,
  pub readonly noise: ReadNoise,
}

pub spec fn Drift.covers(self, stack: Stack) -> Bool {
  covers(@references, stack)
    and @noise.suits(stack.layout)
    and @steps.size == max(stack.frames - 1, 0)
    and every step in @steps {
      step.channels.size == stack.layout.channels and step.rows.size == stack.layout.height
    }
}

// Measures an exposure's drift, without the border's jumps. A fit starts here.
//
// A jump only shows once the drift is gone, so the search starts from the median, which hits on
// under half of a pool can't move far. They do move it to the edge of the noise, where unharmed
// pixels can look hit, so the search is made afresh with the mean of what the first one kept.
//
// That second search is final. If it were repeated until nothing changed, then under a drift that
// bends sharply, each row that was cut would skew the next one's pool, all the way down the
// frame.
pub fn measure_drift(
  stack: Stack,
  calibration: Calibration,
  options: Options,
  flags: [u32],
) -> Drift {
  from calibration
  proved require stack.is_valid() and calibration.is_valid(stack.area())
  proved require options.is_valid() and flags.size == stack.area()

  spec calibrated = ReadNoise.given(stack.layout, calibration, flags)
  spec estimated = estimate_drift(stack, calibration, options, flags, calibrated)

  claim result.covers(stack) and are_counted(result.references, stack, calibration, flags)

  // The references list just the jumps that show against the estimate, and the drift is made from
  // the rises that they have left.
  claim lists_jumps(result.references, stack, calibration, Search {
    estimate: estimated.steps,
    usual_noise: calibrated.usual,
    shown_noise: estimated.noise.shown,
    threshold: options.jump_threshold,
  })

  claim identical(result, mean_drift(stack, options, calibrated, result.references))

  // If the second search changed nothing, the estimate is the final drift, so no jump shows against
  // that either.
  claim result.references != estimated.references or identical(result.steps, estimated.steps)

  given = ReadNoise.given(stack.layout, calibration, flags)
  estimate = estimate_drift(stack, calibration, options, flags, given)
  references = border_jumps.search(stack, calibration, options, estimate, estimate.noise)
  mean_drift(stack, options, given, references)
}

// The drift that the border's jumps are settled against.
pub fn estimate_drift(
  stack: Stack,
  calibration: Calibration,
  options: Options,
  flags: [u32],
  given: ReadNoise,
) -> Drift {
  from given
  proved require stack.is_valid() and calibration.is_valid(stack.area())
  proved require options.is_valid() and flags.size == stack.area()
  proved require given.suits(stack.layout) and identical(given.own, calibration.read_noise)
  claim result.covers(stack) and are_counted(result.references, stack, calibration, flags)
  claim identical(result.noise.own, given.own) and identical(result.noise.usual, given.usual)
  claim identical(result, mean_drift(stack, options, given, result.references))

  uncut = find_references(stack, calibration, flags)
  rough = Drift.measure(stack, options, given, uncut, :first_look)
  references = border_jumps.search(stack, calibration, options, rough, given.measured(stack, rough))
  mean_drift(stack, options, given, references)
}

// The read noise that wasn't given is measured afresh from just these references' rises, or a jump
// that was cut from them could reach the drift through the pools' weights.
pub fn mean_drift(
  stack: Stack,
  options: Options,
  take given: ReadNoise,
  references: References,
) -> Drift {
  from given
  proved require stack.is_valid() and options.is_valid() and covers(references, stack)
  proved require given.suits(stack.layout)
  claim result.covers(stack) and result.references == references
  claim identical(result.noise.own, given.own) and identical(result.noise.usual, given.usual)
  claim every before, step in result.steps {
    if stack.layout.has_only_sides() and frame_before(stack, before + 1) is some(earlier) {
      step.shows_no_more_than(rises_at(references, stack, earlier, before + 1), stack.layout)
    }
  }

  pass = Pass.after_search(frames_left(stack))
  first = Drift.measure(stack, options, given, references, pass)
  noise = given.measured(stack, first)
  if noise.shown is none { return first }

  Drift.measure(stack, options, noise, references, pass)
}

// One pass over every frame.
pub fn Drift.measure(
  stack: Stack,
  options: Options,
  take noise: ReadNoise,
  take references: References,
  pass: Pass,
) -> Drift {
  from noise
  proved require stack.is_valid() and options.is_valid() and covers(references, stack)
  proved require noise.suits(stack.layout)
  claim result.covers(stack) and result.references == references
  claim identical(result.noise, noise)

  // A step is made from nothing but the rises that those references give for its frame.
  claim every before, step in result.steps {
    if frame_before(stack, before + 1) is some(earlier) {
      rises = rises_at(references, stack, earlier, before + 1)
      identical(step, Step.measure(stack.layout, options, noise, rises, pass))
        and (not stack.layout.has_only_sides()
          or pass is :first_look
          or step.shows_no_more_than(rises, stack.layout))
    } else {
      identical(step, Step.still(stack.layout))
    }
  }

  steps = parallel.filled_by(max(stack.frames - 1, 0), before => {
    earlier = frame_before(stack, before + 1) else return Step.still(stack.layout)
    rises = rises_at(references, stack, earlier, before + 1)
    Step.measure(stack.layout, options, noise, rises, pass)
  })

  Drift { steps, references, noise }
}

// Sets `offsets[frame]` to the drift since the first frame, in one channel of one row. Returns
// false if any of it couldn't be measured.
pub fn Drift.offsets_into(self, edit offsets: [F64], channel: Size, y: Size) -> Bool {
  proved require @steps.size == max(offsets.size - 1, 0)
  proved require every step in @steps { channel < step.channels.size and y < step.rows.size }
  claim identical(offsets, offsets_of(@steps, channel, y, offsets.size))
  claim result == is_all_measured(@steps, channel, y)

  offsets.fill(0.0)
  var is_measured = true
  for before, step in @steps {
    offsets[before + 1] = offsets[before]
      + (step.channels[channel] else step.fallback_drift)
      + (step.rows[y] else 0.0)
      + step.tilt * F64(y)
    if step.channels[channel] is none or step.rows[y] is none { is_measured = false }
  }

  is_measured
}
