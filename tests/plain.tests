// A slow version of the fit, a pixel at a time, that calls none of the library's code.

import ./scene { Scene }

// A slope and its uncertainty, if there are any, and the flags.
pub data Answer { fit: (F64, F64)?, flags: u32 }

pub fn answer(scene: Scene, x: Int, y: Int) -> Answer {
  pixel = y * scene.width + x
  var flags = scene.flags[pixel]
  raw = usable_readings(scene, x, y)
  if raw.size < scene.frames { flags |= 2 }

  var levels = List<F64>(), drift = 0.0
  for frame in 0..scene.frames {
    if frame > 0 {
      steps = [channel_step(scene, frame, x), row_step(scene, frame, y)]
      for step in steps {
        if step is some(counts) { drift += counts } else { flags |= 32 }
      }
    }

    if frame < raw.size { levels.push(linear(scene, pixel, raw[frame] - drift)) }
  }

  (gain, noise) = (F64(scene.gain[pixel]), F64(scene.read_noise[pixel]))
  if not (gain > 0.0 and noise > 0.0) { return Answer { fit: none, flags: flags | 16 | 8 } }
  if levels.size < 2 { return Answer { fit: none, flags: flags | 8 } }

  rises = List.filled_by(levels.size - 1, at => levels[at + 1] - levels[at])
  clean = clean_positions(rises, gain, noise, scene.options.jump_threshold)
  if clean.size < rises.size { flags |= 4 }
  if (flags & 1) != 0 { return Answer { fit: none, flags: flags | 8 } }

  (first, _) = weighted_fit(rises, clean, mean(clean.map(at => rises[at])), gain, noise)
  (rise, variance) = weighted_fit(rises, clean, first, gain, noise)
  Answer { fit: (rise / scene.frame_seconds, variance.sqrt() / scene.frame_seconds), flags }
}

fn usable_readings(scene: Scene, x: Int, y: Int) -> List<F64> {
  var usable = List<F64>()
  for frame in 0..scene.frames {
    reading = scene.readings[(frame * scene.height + y) * scene.width + x]
    if reading >= scene.saturation[y * scene.width + x] { break }
    usable.push(F64(reading))
  }

  usable
}

fn border_rise(scene: Scene, frame: Int, x: Int, y: Int) -> F64? {
  if (scene.flags[y * scene.width + x] & 1) != 0 { return none }

  readings = usable_readings(scene, x, y)
  (try readings.get(frame)) - readings[frame - 1]
}

fn channel_step(scene: Scene, frame: Int, x: Int) -> F64? {
  if scene.border.top + scene.border.bottom == 0 { return 0.0 }

  var rises = List<F64>()
  for y in 0..scene.height {
    if scene.border.top <= y < scene.height - scene.border.bottom { continue }
    for other in 0..scene.width {
      if other * scene.channels / scene.width != x * scene.channels / scene.width { continue }
      if border_rise(scene, frame, other, y) is some(rise) { rises.push(rise) }
    }
  }

  mean_without_outliers(rises)
}

fn row_step(scene: Scene, frame: Int, y: Int) -> F64? {
  if scene.border.left + scene.border.right == 0 { return 0.0 }

  var rises = List<F64>()
  for x in 0..scene.width {
    if scene.border.left <= x < scene.width - scene.border.right { continue }
    channel = channel_step(scene, frame, x) else continue
    for other in 0..scene.height {
      if (other - y).abs() > scene.options.row_smoothing { continue }
      if border_rise(scene, frame, x, other) is some(rise) { rises.push(rise - channel) }
    }
  }

  mean_without_outliers(rises)
}

fn mean_without_outliers(values: [F64]) -> F64? {
  if values.is_empty() { return none }

  lower = values.sorted_by(value => value)[(values.size - 1) / 4]
  upper = values.sorted_by(value => -value)[(values.size - 1) / 4]
  reach = 3.0 * max(upper - lower, 1.0)
  mean(values.sorted_by(value => value).filter(value => lower - reach <= value <= upper + reach))
}

fn mean(values: [F64]) -> F64 {
  var total = 0.0
  for value in values { total += value }
  total / F64(values.size)
}

fn linear(scene: Scene, pixel: Int, level: F64) -> F64 {
  pixels = scene.width * scene.height
  signal = level - F64(scene.bias[pixel])
  var total = signal
  for term in 0..scene.nonlinearity.size / pixels {
    total += F64(scene.nonlinearity[term * pixels + pixel]) * signal.powi(term + 2)
  }

  total
}

fn clean_positions(rises: [F64], gain: F64, noise: F64, threshold: F64) -> List<Int> {
  var clean = List.filled_by(rises.size, at => at)
  while clean.size >= 2 {
    average = mean(clean.map(at => rises[at]))
    center = if clean.size == 2 { 0.0 } else { average }
    worst = clean.max_by(at => ((rises[at] - center).abs(), rises[at])) else panic("there are two")
    others = clean.filter(at => at != worst)
    photons = max(mean(others.map(at => rises[at])), 0.0) / gain
    variance = 2.0 * noise * noise + photons * F64(others.size) / F64(clean.size)
    if (rises[worst] - average).abs() <= threshold * variance.sqrt() { break }
    clean = others
  }

  clean
}

// Writes out the whole covariance matrix of the clean rises, and solves it for their weights by
// Gauss-Jordan elimination. Returns the weighted mean and its variance.
fn weighted_fit(rises: [F64], clean: [Int], expected: F64, gain: F64, noise: F64) -> (F64, F64) {
  var rows = clean.map(a => {
    covariances = clean.map(b => match (a - b).abs() {
      0 => 2.0 * noise * noise + max(expected, 0.0) / gain
      1 => -noise * noise
      else => 0.0
    })

    covariances + [1.0]
  })

  for pivot in 0..clean.size {
    scaled = rows[pivot].map(value => value / rows[pivot][pivot])
    rows = rows.map(row => List.filled_by(row.size, at => row[at] - row[pivot] * scaled[at]))
    rows[pivot] = scaled
  }

  var total = 0.0, weight = 0.0
  for index, at in clean {
    total += rows[index][clean.size] * rises[at]
    weight += rows[index][clean.size]
  }

  (total / weight, 1.0 / weight)
}
