// A slow version of the fit, a pixel at a time, that calls none of the library's code.

import ../core/layout { Border }
import ./scene { Scene }

// A slope and its uncertainty, if there are any, the flags, and what's added to each reading's.
pub data Answer { fit: (F64, F64)?, flags: u32, added: List<u8> }

// A way to measure drift: between which frames, by medians or by means, and without each pixel's
// rises into some of them.
data Method {
  frames: List<Int>,
  is_median: Bool,
  cut: List<List<Int>>,
  usual_noise: F64?,
  shown_noise: Map<Int, F64> = Map(),
  is_wary: Bool = false,
  tilt: F64 = 0.0,
}

// The border is searched with the medians' drift, and then again with the means of what that kept.
pub fn answers(scene: Scene) -> List<Answer> {
  pixels = scene.width * scene.height
  frames = List.filled_by(scene.frames, frame => frame).filter(frame => {
    List.filled_by(pixels, pixel => is_reading_ruled_out(scene, pixel, frame)).has(false)
  })

  usual_noise = usual_read_noise(scene)
  var method = Method {
    frames,
    is_median: true,
    cut: List.filled(pixels, List<Int>()),
    usual_noise,
  }

  for _ in 0..2 {
    rough = drift_steps(scene, method)
    shown = if method.is_median { shown_noise(scene, method, rough) } else { method.shown_noise }
    cut = List.filled_by(pixels, pixel => border_jumps(scene, rough, shown, pixel))
    method = Method { frames, is_median: false, cut, usual_noise }
    method.shown_noise = shown_noise(scene, method, drift_steps(scene, method))
  }

  steps = drift_steps(scene, method)
  List.filled_by(pixels, pixel => answer(scene, method, steps, pixel))
}

// How far each channel and each row drifted from the last frame that wasn't skipped to this one.
data Step { frame: Int, tilt: F64, channels: List<F64?>, rows: List<F64?> }

fn drift_steps(scene: Scene, method: Method) -> List<Step> {
  method.frames[min(1, method.frames.size)..].map(frame => {
    tilt = tilt_of(scene, method, frame)
    channels = channel_steps(scene, Method { ..method, tilt }, frame)
    for_rows = Method { ..method, tilt, is_wary: method.frames.size == 2 }
    rows = List.filled_by(scene.height, y => row_step(scene, for_rows, frame, channels, y))
    Step { frame, tilt, channels, rows }
  })
}

fn tilt_of(scene: Scene, method: Method, frame: Int) -> F64 {
  columns = List
    .filled_by(scene.width, x => x)
    .filter(x => not (scene.border.left <= x < scene.width - scene.border.right))
    .map(
      x => List
        .filled_by(scene.height, y => y)
        .filter_map(y => border_rise(scene, method, frame, x, y))
    )
    .filter(column => column.size > 1)
  if columns.all(column => column[column.size - 1].y - column[0].y + 1 <= scene.height / 4) {
    return 0.0
  }

  // Each of these has what a pixel gained on one further up, and `y` is how much further.
  pairs = columns.flat_map(column => {
    apart = (column.size + 7) / 8
    List.filled_by(column.size - apart, at => {
      (upper, lower) = (column[at], column[at + apart])
      Point {
        ..lower.less(upper.rise),
        y: lower.y - upper.y,
        noise: (upper.noise * upper.noise + lower.noise * lower.noise).sqrt(),
        weight: upper.weight * lower.weight / (upper.weight + lower.weight),
      }
    })
  })

  tilts = pairs.map(pair => pair.rise / F64(pair.y))
  pixels = columns.sum(column => column.size)
  rough = tilts
      .filter(tilt => 2 * tilts.count(other => other * tilt >= tilt * tilt) >= pixels)
      .max_by(tilt => tilt.abs())
    else 0.0
  distance = tilts.map(tilt => (tilt - rough).abs()).sorted_by(own => own)[(tilts.size - 1) / 2]
  has_hits = method.is_median or method.frames.size == 2
  if has_hits and 8.0 * distance >= rough.abs() * F64(tilts.size).sqrt() { return 0.0 }

  near = pairs.filter(
    pair => (pair.rise - rough * F64(pair.y)).abs() <= max(6.6 * pair.noise, 3.0) + 1e-6
  )
  if near.is_empty() { return rough }
  weighted_mean(near) / weighted_mean(near.map(pair => Point { ..pair, rise: F64(pair.y) }))
}

// What a pixel gained between its readings in two frames.
data Rise { from: Int, to: Int, counts: F64 }

fn Rise.length(self) -> F64 { F64(@to - @from) }

fn border_jumps(scene: Scene, steps: [Step], shown: Map<Int, F64>, pixel: Int) -> List<Int> {
  if scene.is_lit(pixel % scene.width, pixel / scene.width) { return [] }

  gain = if scene.gain[pixel] > 0.0 { F64(scene.gain[pixel]) } else { F64.infinity() }
  own = F64(scene.read_noise[pixel])
  noise = if own > 0.0 { own } else { shown.get(pixel) else usual_read_noise(scene) else return [] }
  (rises, _) = corrected_rises(scene, steps, pixel)
  clean = clean_rises(rises, gain, noise, scene.options.jump_threshold)
  rises.filter(rise => not clean.has(rise)).map(rise => rise.to)
}

fn usual_read_noise(scene: Scene) -> F64? {
  rows = List.filled_by(scene.height, y => {
    List
      .filled_by(scene.width, x => y * scene.width + x)
      .filter(pixel => (scene.flags[pixel] & 1) == 0 and scene.read_noise[pixel] > 0.0)
      .map(pixel => F64(scene.read_noise[pixel]))
  })

  middle = scene.height / 2
  median(try (rows[middle..] + rows[..middle]).first_where(row => not row.is_empty()))
}

// A border pixel with no read noise: its channel and edge, and its rises once the drift is off
// them.
data Unrated { pixel: Int, part: (Int, Text), rises: List<F64> }

fn shown_noise(scene: Scene, method: Method, steps: [Step]) -> Map<Int, F64> {
  usual = method.usual_noise else return Map()
  var all = List<Unrated>()
  for pixel, given in scene.read_noise {
    (x, y) = (pixel % scene.width, pixel / scene.width)
    if given > 0.0 or scene.is_lit(x, y) { continue }

    rises = steps.filter_map(step => {
      point = try border_rise(scene, method, step.frame, x, y)
      point.rise - (try step.channels[point.channel]) - (try step.rows[y]) - step.tilt * F64(y)
    })

    end = if y < scene.border.top { "top" } else { "bottom" }
    side = if x < scene.border.left { "left" } else { "right" }
    all.push(Unrated {
      pixel,
      part: (channel_of(scene, x), if is_end(scene, y) { end } else { side }),
      rises,
    })
  }

  whole = common_noise(all, usual) else return Map()
  Map.of(all, own => {
    common = common_noise(all.filter(other => other.part == own.part), usual) else whole
    alone = if own.rises.size >= 8 { reading_noise(own.rises, usual) } else { 0.0 }
    (own.pixel, max(max(common, alone), usual))
  })
}

fn common_noise(pixels: [Unrated], usual: F64) -> F64? {
  long = pixels.filter(pixel => pixel.rises.size >= 3)
  if long.sum(pixel => pixel.rises.size) < 30 { return none }
  median(long.map(pixel => reading_noise(pixel.rises, usual)))
}

fn reading_noise(rises: [F64], usual: F64) -> F64 {
  center = median(rises)
  deviation = max(1.48 * median(rises.map(rise => (rise - center).abs())), 2.0.sqrt() * usual)
  clean = rises.filter(rise => (rise - center).abs() <= 4.0 * deviation + 1e-6)
  variance = mean(clean.map(rise => (rise - mean(clean)).powi(2)))
  (variance * F64(clean.size) / F64(clean.size - 1) / 2.0).sqrt()
}

fn answer(scene: Scene, method: Method, steps: [Step], pixel: Int) -> Answer {
  end = first_saturated(scene, pixel)
  var added = List.filled_by(scene.frames, frame => if frame >= end { u8(2) } else { 0 })
  var flags = scene.flags[pixel]
  if end < scene.frames { flags |= 2 }

  (rises, is_measured) = corrected_rises(scene, steps, pixel)
  if not is_measured { flags |= 32 }

  (gain, noise) = (F64(scene.gain[pixel]), F64(scene.read_noise[pixel]))
  if not (gain > 0.0 and noise > 0.0) { return Answer { fit: none, flags: flags | 16 | 8, added } }

  clean = if scene.is_lit(pixel % scene.width, pixel / scene.width) {
    clean_rises(rises, gain, noise, scene.options.jump_threshold)
  } else {
    rises.filter(rise => not method.cut[pixel].has(rise.to))
  }

  for rise in rises.filter(rise => not clean.has(rise)) {
    flags |= 4
    added[rise.to] |= 4
  }

  has_pair = rises.any(rise => rise.to == rise.from + 1)
  if (flags & 1) != 0 or not has_pair { return Answer { fit: none, flags: flags | 8, added } }

  (first, _) = weighted_fit(clean, per_frame(clean), gain, noise)
  (rise, variance) = weighted_fit(clean, first, gain, noise)
  Answer { fit: (rise / scene.frame_seconds, variance.sqrt() / scene.frame_seconds), flags, added }
}

// Also returns whether all of the pixel's drift was measured.
fn corrected_rises(scene: Scene, steps: [Step], pixel: Int) -> (List<Rise>, Bool) {
  (x, y) = (pixel % scene.width, pixel / scene.width)
  var levels = List<(Int, F64)>(), drift = 0.0, is_measured = true
  for frame, reading in usable_readings(scene, pixel) {
    if steps.first_where(step => step.frame == frame) is some(Step { tilt, channels, rows, .. }) {
      drift += tilt * F64(y)
      for step in [channels[channel_of(scene, x)], rows[y]] {
        if step is some(counts) { drift += counts } else { is_measured = false }
      }

      measured = channels.filter_map(step => step)
      if is_stripe(scene) and channels[channel_of(scene, x)] is none and not measured.is_empty() {
        drift += mean(measured)
      }
    }

    if reading is some(raw) { levels.push((frame, linear(scene, pixel, raw - drift))) }
  }

  rises = List.filled_by(max(levels.size - 1, 0), at => {
    Rise { from: levels[at].0, to: levels[at + 1].0, counts: levels[at + 1].1 - levels[at].1 }
  })

  (rises, is_measured)
}

pub fn is_reading_ruled_out(scene: Scene, pixel: Int, frame: Int) -> Bool {
  (scene.lost_frames.get(frame) else false)
    or (scene.reading_flags.get(frame * scene.flags.size + pixel) else 0) % 2 == 1
}

fn first_saturated(scene: Scene, pixel: Int) -> Int {
  for frame in 0..scene.frames {
    is_high = scene.readings[frame * scene.flags.size + pixel] >= scene.saturation[pixel]
    if is_high and not is_reading_ruled_out(scene, pixel, frame) { return frame }
  }

  scene.frames
}

fn usable_readings(scene: Scene, pixel: Int) -> List<F64?> {
  end = first_saturated(scene, pixel)
  List<F64?>.filled_by(scene.frames, frame => {
    if frame >= end or is_reading_ruled_out(scene, pixel, frame) { return none }
    F64(scene.readings[frame * scene.flags.size + pixel])
  })
}

pub fn fullness(scene: Scene, pixel: Int) -> F64? {
  (bias, saturation) = (F64(scene.bias[pixel]), F64(scene.saturation[pixel]))
  if not bias.is_finite() or bias >= saturation { return none }
  if first_saturated(scene, pixel) < scene.frames { return 1.0 }

  levels = usable_readings(scene, pixel).filter_map(reading => reading)
  highest = try levels.max_by(level => level)
  (highest - bias) / (saturation - bias)
}

// A border pixel's rise, with where it's from and how noisy it is.
data Point { channel: Int, y: Int, rise: F64, noise: F64, weight: F64 }

fn Point.less(self, drift: F64) -> Point { Point { ..self, rise: @rise - drift } }

fn border_rise(scene: Scene, method: Method, frame: Int, x: Int, y: Int) -> Point? {
  pixel = y * scene.width + x
  if (scene.flags[pixel] & 1) != 0 or method.cut[pixel].has(frame) { return none }

  readings = usable_readings(scene, pixel)
  earlier = try method.frames.last_where(other => other < frame)
  rise = (try readings[frame]) - (try readings[earlier]) - method.tilt * F64(y)
  (own, usual) = (F64(scene.read_noise[pixel]), method.usual_noise else 0.0)
  noise = if own > 0.0 { own } else { method.shown_noise.get(pixel) else usual }
  weight = if noise > 0.0 { min(usual * usual / (noise * noise), 1.0) } else { 1.0 }
  Point { channel: channel_of(scene, x), y, rise, noise, weight }
}

fn channel_of(scene: Scene, x: Int) -> Int { x * scene.channels / scene.width }

fn channel_steps(scene: Scene, method: Method, frame: Int) -> List<F64?> {
  if is_stripe(scene) and not method.is_median { return stripe_steps(scene, method, frame) }
  if scene.border.top + scene.border.bottom == 0 and not is_stripe(scene) {
    return List<F64?>.filled(scene.channels, 0.0)
  }

  var pools = channel_pools(scene, method, frame, _ => 0.0)
  has_sides = scene.border.left + scene.border.right > 0
  if pools.size == 1 and pools[0].is_empty() and has_sides { return [0.0] }

  is_short = List
    .filled_by(method.cut.size, pixel => (pixel % scene.width, pixel / scene.width))
    .any(((x, y)) => is_end(scene, y) and border_rise(scene, method, frame, x, y) is none)
  leveling = Method { ..method, is_median: method.is_median or method.frames.size == 2 }
  if scene.channels > 1 and has_sides and (leveling.is_median or is_short) {
    guess = if is_stripe(scene) {
      compare_in_rows(Method { ..method, is_wary: true }, pools)
    } else {
      pools.map(rises => average(leveling, rises))
    }

    first = level_pools(scene, leveling, frame, pools, guess)
    second = level_pools(scene, leveling, frame, pools, compare_row_medians(pools))
    (before, after) = (strays(leveling, first), strays(leveling, second))
    pools = if before > 0 and 2 * after <= before { second } else { first }
  }

  if method.is_median or scene.channels == 1 { return pools.map(rises => average(method, rises)) }
  fit_channels_and_rows(scene, pools.flat_map(rises => without_outliers(method, rises)))
}

// Takes the rows' drift off the channels' pools, while that brings each closer together.
fn level_pools(
  scene: Scene,
  method: Method,
  frame: Int,
  given: [List<Point>],
  guess: [F64?],
) -> List<List<Point>> {
  var pools = copy given, steps = copy guess
  for _ in 0..6 {
    leveled = channel_pools(scene, method, frame, y => {
      if row_step(scene, method, frame, steps, y) is some(step) { return step }

      row = given.flat_map(pool => pool.filter(point => point.y == y))
      if row.is_empty() {
        0.0
      } else {
        median(row.map(point => point.rise - (steps[point.channel] else 0.0)))
      }
    })

    limit = (scatter(method, pools) - 1e-6) / if method.is_median { 1.0 } else { 2.0 }
    if scatter(method, leveled) >= limit { break }
    pools = leveled
    steps = pools.map(rises => average(method, rises))
  }

  pools
}

fn strays(method: Method, pools: [List<Point>]) -> Int {
  pools.sum(pool => {
    center = average(method, pool) else return 0
    pool.count(point => (point.rise - center).abs() > 5.7 * point.noise + 1e-6)
  })
}

// Compares each channel's median in a row with that of the first channel to be known there.
fn compare_row_medians(pools: [List<Point>]) -> List<F64?> {
  var steps = List<F64?>.filled(pools.size, none), known = Map<Int, F64>()
  var left = pools.filter(pool => not pool.is_empty())
  while not left.is_empty() {
    linked = left.find_where(pool => pool.any(point => known.has(point.y)))
    own = left.remove(linked else 0)
    rows = own.group_by(point => point.y).map((y, row) => (y, median(row.map(point => point.rise))))
    gaps = rows.filter_map(((y, rise)) => rise - (try known.get(y)))
    step = median(if linked is none { rows.map(row => row.1) } else { gaps })
    steps[own[0].channel] = step
    for (y, rise) in rows { _ = known.get_or_insert(y, rise - step) }
  }

  steps
}

// Fits the channels to what the rows leave, and the rows to what the channels leave, in turn.
fn fit_channels_and_rows(scene: Scene, points: [Point]) -> List<F64?> {
  (by_channel, by_row) =
    (points.group_by(point => point.channel), points.group_by(point => point.y))
  var channels = List.filled(scene.channels, 0.0), rows = List.filled(scene.height, 0.0)
  for _ in 0..=64 {
    for channel, own in by_channel {
      channels[channel] = weighted_mean(own.map(point => point.less(rows[point.y])))
    }

    for y, own in by_row {
      rows[y] = weighted_mean(own.map(point => point.less(channels[point.channel])))
    }
  }

  List<F64?>.filled_by(scene.channels, at => if by_channel.has(at) { channels[at] } else { none })
}

fn is_stripe(scene: Scene) -> Bool {
  Border { top, bottom, left, right } = scene.border
  scene.channels > 1 and (top, bottom) == (0, 0) and (left, right) != (0, 0)
}

fn stripe_steps(scene: Scene, method: Method, frame: Int) -> List<F64?> {
  var steps = compare_in_rows(method, channel_pools(scene, method, frame, _ => 0.0))
  for_rows = Method { ..method, is_wary: method.frames.size == 2 }
  for _ in 0..6 {
    pools =
      channel_pools(scene, method, frame, y => row_step(scene, for_rows, frame, steps, y) else 0.0)
    next = compare_in_rows(method, pools)
    moves = List.filled_by(next.size, at => ((next[at] else 0.0) - (steps[at] else 0.0)).abs())
    steps = next
    if moves.all(move => move < 1.0 - 1e-6) { break }
  }

  steps
}

// Compares each of a channel's pixels with each in its row whose channel is already known.
fn compare_in_rows(method: Method, pools: [List<Point>]) -> List<F64?> {
  var steps = List<F64?>.filled(pools.size, none), known = List<Point>()
  var left = pools.map(pool => without_outliers(method, pool)).filter(pool => not pool.is_empty())
  while not left.is_empty() {
    linked = left.find_where(pool => pool.any(point => known.any(other => other.y == point.y)))
    own = left.remove(linked else 0)
    var gaps = List<Point>()
    for point in own {
      var row_weight = 0.0
      for other in own + known {
        if other.y == point.y { row_weight += other.weight }
      }

      for other in known.filter(other => other.y == point.y) {
        gaps.push(Point {
          ..point.less(other.rise),
          weight: point.weight * other.weight / row_weight,
        })
      }
    }

    step = weighted_mean(if linked is none { own } else { gaps })
    steps[own[0].channel] = step
    known += own.map(point => point.less(step))
  }

  steps
}

fn is_end(scene: Scene, y: Int) -> Bool {
  not (scene.border.top <= y < scene.height - scene.border.bottom)
}

fn channel_pools(
  scene: Scene,
  method: Method,
  frame: Int,
  row_drift: fn(Int) -> F64,
) -> List<List<Point>> {
  var pools = List.filled(scene.channels, List<Point>())
  for y in 0..scene.height {
    if not (is_end(scene, y) or is_stripe(scene)) { continue }
    drift = row_drift(y)
    for x in 0..scene.width {
      if scene.is_lit(x, y) { continue }
      point = border_rise(scene, method, frame, x, y) else continue
      pools[point.channel].push(point.less(drift))
    }
  }

  pools
}

fn scatter(method: Method, pools: [List<Point>]) -> F64 {
  var total = 0.0
  for rises in pools {
    center = average(method, rises) else continue
    for point in rises { total += (point.rise - center).abs() }
  }

  total
}

fn row_step(scene: Scene, method: Method, frame: Int, channels: [F64?], y: Int) -> F64? {
  if scene.border.left + scene.border.right == 0 { return 0.0 }

  var rises = List<Point>()
  for x in 0..scene.width {
    if scene.border.left <= x < scene.width - scene.border.right { continue }
    channel = channels[channel_of(scene, x)] else continue
    for other in 0..scene.height {
      if (other - y).abs() > scene.options.row_smoothing { continue }
      if border_rise(scene, method, frame, x, other) is some(point) {
        rises.push(point.less(channel))
      }
    }
  }

  average(method, rises)
}

fn average(method: Method, points: [Point]) -> F64? {
  if points.is_empty() { return none }
  if method.is_median { return median(points.map(point => point.rise)) }
  weighted_mean(without_outliers(method, points))
}

fn median(values: [F64]) -> F64 {
  outer = (values.size - 1) / 2
  mean(values.sorted_by(value => value)[outer..values.size - outer])
}

fn without_outliers(method: Method, points: [Point]) -> List<Point> {
  if points.is_empty() { return [] }

  rises = points.map(point => point.rise)
  (lower, upper) = if method.is_wary {
    center = median(rises)
    distance = median(rises.map(rise => (rise - center).abs()))
    (center - distance, center + distance)
  } else {
    quarter = (rises.size - 1) / 4
    (rises.sorted_by(rise => rise)[quarter], rises.sorted_by(rise => -rise)[quarter])
  }

  points.filter(point => {
    reach = 3.0 * max(max(upper - lower, 1.0), 1.9 * point.noise) + 1e-6
    lower - reach <= point.rise <= upper + reach
  })
}

fn weighted_mean(points: [Point]) -> F64 {
  mean(points.map(point => point.weight * point.rise)) / mean(points.map(point => point.weight))
}

fn mean(values: [F64]) -> F64 {
  var total = 0.0
  for value in values { total += value }
  total / F64(values.size)
}

fn linear(scene: Scene, pixel: Int, level: F64) -> F64 {
  pixels = scene.width * scene.height
  signal = level - F64(scene.bias[pixel])
  var total = signal
  for term in 0..scene.nonlinearity.size / pixels {
    total += F64(scene.nonlinearity[term * pixels + pixel]) * signal.powi(term + 2)
  }

  total
}

fn time(rises: [Rise]) -> F64 { F64(rises.sum(rise => rise.to - rise.from)) }

fn per_frame(rises: [Rise]) -> F64 {
  mean(rises.map(rise => rise.counts)) / mean(rises.map(rise => rise.length()))
}

fn clean_rises(rises: [Rise], gain: F64, noise: F64, threshold: F64) -> List<Rise> {
  var clean = copy rises
  while clean.size >= 2 {
    blames = clean.map(rise => (rise, blame(rise, clean, gain, noise)))
    (_, most) = blames.max_by(((_, own)) => own) else panic("there are two")
    rounding = if time(clean) > F64(clean.size) { 1e-9 * most.abs() } else { 0.0 }
    (worst, _) = blames
        .filter(((_, own)) => own >= most - rounding)
        .min_by(((rise, _)) => (-rise.counts, rise.to))
      else panic("one has the most")
    others = clean.filter(rise => rise != worst)
    (length, whole) = (worst.length(), time(clean))
    photons = max(per_frame(others), 0.0) / gain * length * time(others) / whole
    ends = if clean.size == 2 { 0.0 } else { (length.powi(2) - 1.0) / whole.powi(2) }
    variance = 2.0 * noise * noise * (1.0 + ends) + photons
    if (worst.counts - length * per_frame(clean)).abs() <= threshold * variance.sqrt() { break }
    clean = others.filter(rise => (rise.counts, rise.length()) != (worst.counts, length))
  }

  clean
}

// Across a gap, the worst rise is the one that leaves the others agreeing best.
fn blame(rise: Rise, all: [Rise], gain: F64, noise: F64) -> F64 {
  if all.size == 2 { return (rise.counts / rise.length()).abs() }
  if all.all(other => other.length() == 1.0) { return (rise.counts - per_frame(all)).abs() }

  photons = max(per_frame(all), 0.0) / gain
  disagreement(all, noise, photons)
    - disagreement(all.filter(other => other != rise), noise, photons)
}

// Chi squared, if the rises were independent.
fn disagreement(rises: [Rise], noise: F64, photons: F64) -> F64 {
  rates = rises.map(rise => {
    variance = (2.0 * noise * noise + photons * rise.length()) / rise.length().powi(2)
    (rise.counts / rise.length(), 1.0 / variance)
  })

  center =
    mean(rates.map(((rate, weight)) => weight * rate)) / mean(rates.map(((_, weight)) => weight))
  F64(rates.size) * mean(rates.map(((rate, weight)) => weight * (rate - center).powi(2)))
}

// Writes out the whole covariance matrix of the clean rises, and solves it for their weights by
// Gauss-Jordan elimination. Returns the best rise per frame and its variance.
fn weighted_fit(clean: [Rise], expected: F64, gain: F64, noise: F64) -> (F64, F64) {
  var rows = clean.map(a => {
    covariances = clean.map(b => {
      if a == b {
        return 2.0 * noise * noise + max(expected, 0.0) * a.length() / gain
      }

      if a.to == b.from or b.to == a.from { -noise * noise } else { 0.0 }
    })

    covariances + [a.length()]
  })

  for pivot in 0..clean.size {
    scaled = rows[pivot].map(value => value / rows[pivot][pivot])
    rows = rows.map(row => List.filled_by(row.size, at => row[at] - row[pivot] * scaled[at]))
    rows[pivot] = scaled
  }

  var total = 0.0, weight = 0.0
  for index, rise in clean {
    total += rows[index][clean.size] * rise.counts
    weight += rows[index][clean.size] * rise.length()
  }

  (total / weight, 1.0 / weight)
}
