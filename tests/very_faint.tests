// Pixels that collect only a few electrons in all.

import random

import ./scene { Scene }

fn poisson(mean: F64, edit rng: random.Rng) -> Int {
  var count = 0, product = rng.float()
  while product > (-mean).exp() {
    count += 1
    product *= rng.float()
  }

  count
}

// README.md gives these sizes.
test "very faint slopes are right in a plain mean, but not weighted by their own uncertainties" {
  set_time_limit(120s)
  (pixels, light) = (20_000, 0.04)
  var rng = random.new(1), scene = Scene.new(pixels, 1, 100, (_, _, _) => 0)
  scene.frame_seconds = 1.0
  scene.gain.fill(1.0)
  scene.read_noise.fill(3.01)
  for x in 0..pixels {
    var level = 5000
    for frame in 0..100 {
      level += poisson(light, edit rng)
      scene.set(frame, x, 0, u16(level + (3.0 * rng.normal()).round().to_int_clamped(-99, 99)))
    }
  }

  images = scene.fit()
  fits = List.filled_by(pixels, x => (F64(images.slope[x]), F64(images.uncertainty[x])))
  expect mean(fits.map(((slope, own)) => (slope - light) / own)).is_near(-0.3, 0.05)
  expect rms(fits.map(((slope, own)) => (slope - light) / own)).is_near(1.3, 0.05)

  weighted = mean(fits.map(((slope, own)) => slope / (own * own)))
  expect (weighted / mean(fits.map(((_, own)) => 1.0 / (own * own)))).is_near(0.026, 0.001)

  expect mean(fits.map(fit => fit.0)).is_near(light, 0.001)
  expect (rms(fits.map(fit => fit.0 - light)) / rms(fits.map(fit => fit.1))).is_near(1.0, 0.05)
}

fn mean(values: [F64]) -> F64 {
  var total = 0.0
  for value in values { total += value }
  total / F64(values.size)
}

fn rms(values: [F64]) -> F64 { mean(values.map(value => value * value)).sqrt() }
