// The border's jumps are settled against an estimate of the drift. These tests look at the rises
// that it keeps once the final drift is taken off instead.

import random

import ../core/border { Reference }
import ../core/drift { Drift, estimate_drift, measure_drift }
import ../core/layout { Border }
import ../core/read_noise { ReadNoise }
import ./drawing { FrameKind, random_scene, usual_frame }
import ./scene { Scene }

fn final_drift(scene: Scene) -> Drift {
  measure_drift(scene.stack(), scene.calibration(), scene.options, scene.flags)
}

fn step_at(scene: Scene, drift: Drift, pixel: Int, frame: Int) -> F64 {
  step = drift.steps[frame - 1]
  (step.channels[scene.channel_of(pixel % scene.width)] else 0.0)
    + (step.rows[pixel / scene.width] else 0.0)
    + step.tilt * F64(pixel / scene.width)
}

// How many counts the pixel's furthest kept rise is from their mean.
fn furthest_kept(scene: Scene, drift: Drift, reference: Reference) -> F64 {
  var rises = List<F64>(), total = 0.0
  for frame in 1..scene.frames {
    raw = reference.rise(scene.stack(), frame - 1, frame) else continue
    rise = raw - step_at(scene, drift, reference.pixel, frame)
    rises.push(rise)
    total += rise
  }

  var furthest = 0.0
  for rise in rises {
    furthest = max(furthest, (rise - total / F64(rises.size)).abs())
  }

  furthest
}

// The threshold in counts, for a pixel with no photon noise.
fn limit(scene: Scene, pixel: Int) -> F64 {
  scene.options.jump_threshold * 2.0.sqrt() * F64(scene.read_noise[pixel])
}

// One reading in a hundred is hit, and many of the hits are close to the threshold.
fn ordinary_scene(seed: u64) -> Scene {
  var rng = random.new(seed)
  var scene = usual_frame(edit rng)
  scene.gain.fill(1e9)  // So that `limit` is exact, even in a pixel whose every rise is hit.
  var levels = List.filled(scene.flags.size, 5000.0)
  for frame in 0..scene.frames {
    channels = List.filled_by(scene.channels, _ => 100.0 * rng.normal())
    phase = 7.0 * rng.float()
    for pixel in 0..levels.size {
      (x, y) = (pixel % scene.width, pixel / scene.width)
      if rng.chance(0.01) { levels[pixel] += 30.0 * 100.0.pow(rng.float()) }
      drift = channels[x * scene.channels / scene.width] + 15.0 * (phase + F64(y) / 30.0).sin()
      reading = levels[pixel] + drift + 10.0 * rng.normal()
      scene.set(frame, x, y, u16(reading.to_int_clamped(0, 65_535)))
    }
  }

  scene
}

test "in an ordinary exposure, the border keeps no rise that's 5% over the threshold" (seed: u64) {
  set_time_limit(120s)
  scene = ordinary_scene(seed)
  drift = final_drift(scene)
  for row in drift.references {
    for reference in row {
      expect furthest_kept(scene, drift, reference) < 1.05 * limit(scene, reference.pixel)
    }
  }
}

test "however many hits there are, a kept rise is only as far over as the estimate was off" (
  seed: u64,
) {
  set_time_limit(120s)
  var scene = random_scene(each(FrameKind.all), seed)

  // With no curve and no photon noise, a change in the drift moves a rise and not its limit.
  scene.nonlinearity = []
  scene.gain.fill(0.0)

  drift = final_drift(scene)
  (stack, calibration) = (scene.stack(), scene.calibration())
  given = ReadNoise.given(stack.layout, calibration, scene.flags)
  estimate = estimate_drift(stack, calibration, scene.options, scene.flags, given)
  for row in drift.references {
    for reference in row.filter(reference => scene.read_noise[reference.pixel] > 0.0) {
      pixel = reference.pixel
      var error = 0.0
      for frame in 1..scene.frames {
        error = max(
          error,
          (step_at(scene, drift, pixel, frame) - step_at(scene, estimate, pixel, frame)).abs(),
        )
      }

      // The rise and the mean can each move by that much.
      expect furthest_kept(scene, drift, reference) <= limit(scene, pixel) + 2.0 * error + 1e-6
    }
  }
}

// README.md gives this limit. The second search takes back a cut, which moves the drift far.
test "where half of a pool is hit, a kept rise can be ten times the threshold" {
  var scene =
    Scene.new(3, 1, 4, (frame, x, _) => if x == 0 { [0, 1000, 3000, 5000][frame] } else { 0 })
  scene.border = Border { left: 2 }
  drift = final_drift(scene)
  expect (furthest_kept(scene, drift, drift.references[0][0]) / limit(scene, 0)).is_near(10.5, 0.1)
}
