// The electronics' drift through a whole exposure, as the border shows it.

import parallel

import ../rules/offsets { is_all_measured, offset, offsets_of }
import ./border { References, covers, rises_at }
import ./gaps { frame_before }
import ./inputs { Exposure, Options }
import ./pass { Pass }
import ./read_noise { ReadNoise }
import ./step { Step }

// `steps` has an item for each frame after the first. The drift across skipped frames is in the
// step of the frame that follows them. The drift keeps the references that it was measured from, so
// that the jumps that the fit cuts from them are the ones that it left out, and the read noise that
// they were taken to have.
pub type Drift {
  pub readonly steps: List<Step>,
  pub readonly references: References,
  pub readonly noise: ReadNoise,
}

pub spec fn Drift.covers(self, exposure: Exposure) -> Bool {
  covers(@references, exposure)
    and @noise.suits(exposure)
    and @steps.size == max(exposure.frames - 1, 0)
    and every step in @steps {
      step.channels.size == exposure.channels and step.rows.size == exposure.height
    }
}

pub fn Drift.measure(
  exposure: Exposure,
  options: Options,
  take noise: ReadNoise,
  take references: References,
  pass: Pass,
) -> Drift {
  from noise
  proved require exposure.is_valid() and options.is_valid() and covers(references, exposure)
  proved require noise.suits(exposure)
  claim result.covers(exposure) and result.references == references
  claim identical(result.noise, noise)

  // A step is made from nothing but the rises that those references give for its frame.
  claim every before, step in result.steps {
    if frame_before(exposure, before + 1) is some(earlier) {
      rises = rises_at(references, exposure, earlier, before + 1)
      identical(step, Step.measure(exposure.layout(), options, noise, rises, pass))
        and (not exposure.has_only_sides()
          or pass is :first_look
          or step.shows_no_more_than(rises, exposure.layout()))
    } else {
      identical(step, Step.still(exposure.layout()))
    }
  }

  steps = parallel.filled_by(max(exposure.frames - 1, 0), before => {
    earlier = frame_before(exposure, before + 1) else return Step.still(exposure.layout())
    rises = rises_at(references, exposure, earlier, before + 1)
    Step.measure(exposure.layout(), options, noise, rises, pass)
  })

  Drift { steps, references, noise }
}

// Sets `offsets[frame]` to the drift since the first frame, in one channel of one row. Returns
// false if any of it couldn't be measured.
pub fn Drift.offsets_into(self, edit offsets: [F64], channel: Size, y: Size) -> Bool {
  proved require @steps.size == max(offsets.size - 1, 0)
  proved require every step in @steps { channel < step.channels.size and y < step.rows.size }
  claim identical(offsets, offsets_of(@steps, channel, y, offsets.size))
  claim result == is_all_measured(@steps, channel, y)

  offsets.fill(0.0)
  var is_measured = true
  for before, step in @steps {
    offsets[before + 1] = offsets[before]
      + (step.channels[channel] else step.stand_in)
      + (step.rows[y] else 0.0)
      + step.tilt * F64(y)
    if step.channels[channel] is none or step.rows[y] is none { is_measured = false }
  }

  is_measured
}
