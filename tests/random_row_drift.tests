// Draws a drift of rows, with a few border pixels lost, and compares the fit with what was put in.

import random

import ../core/layout { Border, Layout }
import ../core/quality { flag_do_not_use, flag_drift_unmeasured }
import ./drawing { lit_scene, true_slope }
import ./scene { Hit, Images, Loss, Scene, all_round }

// A frame with side columns, in which each channel has a pool. Only the channels drift so far, and
// there's no noise.
fn level_scene(height: Size, edit rng: random.Rng) -> Scene {
  has_ends = rng.chance(0.7)
  channels = rng.between(1, if has_ends { 4 } else { 2 })
  width = channels * rng.between(6, 10)
  widest = min(4, width / 2 - 1)
  (left, right) = (rng.between(1, widest), rng.between(if has_ends { 0 } else { 1 }, widest))
  top = if has_ends { rng.between(1, min(4, height / 2)) } else { 0 }
  bottom = if has_ends { rng.between(0, min(4, (height - 1) / 2)) } else { 0 }

  // With neither, the rows carry the channel's drift, and one that's unmeasured would keep it.
  (frames, most) = (rng.between(2, 6), if has_ends or channels > 1 { 1000 } else { 0 })
  by_channel = List.filled_by(frames * channels, _ => rng.between(-most, most))
  border = Border { top, bottom, left, right }
  var scene = lit_scene(Layout { width, height, border, channels }, frames, 30_000)
  scene.add((frame, x, _) => by_channel[frame * channels + x * channels / width])
  scene
}

fn pixels_where(scene: Scene, is_wanted: fn(Int, Int) -> Bool) -> List<Int> {
  List
    .filled_by(scene.flags.size, pixel => pixel)
    .filter(pixel => is_wanted(pixel % scene.width, pixel / scene.width))
}

fn side_pixels(scene: Scene) -> List<Int> {
  pixels_where(scene, (x, _) => not scene.is_lit(x, scene.border.top))
}

fn row_pools(scene: Scene) -> List<List<Int>> {
  sides = side_pixels(scene)
  List.filled_by(scene.height, y => {
    sides.filter(pixel => (pixel / scene.width - y).abs() <= scene.options.row_smoothing)
  })
}

// Picks up to a fifth of the side pixels, and of each channel's pool, and favors the corners.
fn a_few(scene: Scene, edit rng: random.Rng) -> List<Int> {
  (width, size, sides) = (scene.width, scene.flags.size, side_pixels(scene))
  ends = pixels_where(scene, (_, y) => not scene.is_lit(scene.border.left, y))
  var pools = List.filled_by(scene.channels, channel => {
    (if ends.is_empty() { sides } else { ends }).filter(
      pixel => scene.channel_of(pixel % width) == channel
    )
  })

  pools.push(sides)
  corners: List<Int> = [0, width - 1, size - width, size - 1]
  var picked = List<Int>()
  for _ in 0..rng.between(0, 12) {
    choices = if rng.chance(0.3) { corners } else { pools[rng.below(pools.size)] }
    pixel = choices[rng.below(choices.size)]
    if picked.has(pixel) or scene.is_lit(pixel % width, pixel / width) { continue }

    picked.push(pixel)
    if pools.any(pool => 5 * pool.count(other => picked.has(other)) > pool.size) {
      _ = picked.pop()
    }
  }

  picked
}

// Each pixel is ruled out, loses a reading or saturates, or it's hit if half of a row's pool isn't
// lost.
fn lose_in_any_way(edit scene: Scene, pixels: [Int], edit rng: random.Rng) {
  crowded = row_pools(scene).filter(pool => 2 * pool.count(pixel => pixels.has(pixel)) >= pool.size)
  for pixel in pixels {
    at = rng.between(1, scene.frames - 1)
    loss: Loss = match rng.below(if crowded.any(pool => pool.has(pixel)) { 3 } else { 5 }) {
      0 => :pixel_ruled_out
      1 => :reading_ruled_out(at)
      2 => :saturated(at)
      else => {
        // Two hits that differed by less than the noise could move the tilt by as little.
        counts = 1000 * rng.between(3, 9) * if rng.chance(0.7) { 1 } else { -1 }
        :hit(Hit { frame: at, counts })
      }
    }

    scene.lose(pixel, loss)
  }
}

// Expects the row's other pixels to have their true slopes, and no flag but `allowed`.
fn expect_row_right(scene: Scene, images: Images, y: Int, lost: [Int], allowed: u32) {
  for x in 0..scene.width {
    pixel = y * scene.width + x
    if lost.has(pixel) { continue }

    expect (images.flags[pixel] & ~allowed) == 0
    expect F64(images.slope[pixel]).is_near(true_slope(scene, pixel), 0.001)
  }
}

test "a tilt is subtracted in every row, and isn't a jump, though a few border pixels are lost" (
  seed: u64,
) {
  set_time_limit(120s)
  var rng = random.new(seed)
  var scene = level_scene(rng.between(3, 30), edit rng)
  scene.options.row_smoothing = [0, 1, 2, 5, 5, 5, 100][rng.below(7)]
  steepest = [3, 40, 500][rng.below(3)]
  tilts = List.filled_by(scene.frames, _ => rng.between(-steepest, steepest))
  scene.add((frame, _, y) => tilts[frame] * y)
  lost = a_few(scene, edit rng)
  lose_in_any_way(edit scene, lost, edit rng)

  images = scene.fit()
  for y, pool in row_pools(scene) {
    allowed = if pool.all(pixel => lost.has(pixel)) { flag_drift_unmeasured } else { 0 }
    expect_row_right(scene, images, y, lost, allowed)
  }
}

// Each row has its own drift, which takes no smoothing to follow.
fn ragged_scene(edit rng: random.Rng) -> Scene {
  var scene = level_scene(rng.between(2, 16), edit rng)
  scene.options.row_smoothing = 0
  (height, most) = (scene.height, if rng.chance(0.5) { 50 } else { 500 })
  by_row = List.filled_by(scene.frames * height, _ => rng.between(-most, most))
  scene.add((frame, _, y) => by_row[frame * height + y])
  scene
}

fn expect_measured_rows_right(scene: Scene, lost: [Int]) {
  // README.md gives this limit: the top and bottom rows' drift has to be measured in one of them.
  corners =
    side_pixels(scene).filter(pixel => not scene.is_lit(scene.border.left, pixel / scene.width))
  if not corners.is_empty() and corners.all(pixel => lost.has(pixel)) { return }

  images = scene.fit()
  for y, pool in row_pools(scene) {
    if pool.any(pixel => not lost.has(pixel)) { expect_row_right(scene, images, y, lost, 0) }
  }
}

test "however the rows drift, losing a few border pixels spoils no row that has any left" (
  seed: u64,
) {
  set_time_limit(120s)
  var rng = random.new(seed)
  for _ in 0..10 {
    var scene = ragged_scene(edit rng)
    lost = a_few(scene, edit rng)
    lose_in_any_way(edit scene, lost, edit rng)
    expect_measured_rows_right(scene, lost)
  }
}

test "nor does ruling out many, so long as the channels have one whole row in common" (seed: u64) {
  set_time_limit(120s)
  var rng = random.new(seed)
  for _ in 0..10 {
    var scene = ragged_scene(edit rng)
    (share, whole) =
      (0.6 * rng.float(), if scene.border.top > 0 { 0 } else { rng.below(scene.height) })
    lost =
      pixels_where(scene, (x, y) => y != whole and not scene.is_lit(x, y) and rng.chance(share))
    for pixel in lost { scene.flags[pixel] = flag_do_not_use }
    expect_measured_rows_right(scene, lost)
  }
}

test "with noise, and some of the border ruled out, tilts add no scatter and no flags" {
  set_time_limit(120s)
  (frames, steepness) = (each(2, 10), each(2.0, 60.0))
  var rng = random.new(1), lit = 0.0, squares = 0.0, flagged = 0.0
  for _ in 0..30 {
    tilts = List.filled_by(frames, _ => steepness * rng.normal())
    noise = List.filled_by(frames * 48 * 48, _ => 10.0 * rng.normal())
    var scene = Scene.new(48, 48, frames, (frame, x, y) => {
      reading = 30_000.0 + tilts[frame] * F64(y) + noise[(frame * 48 + y) * 48 + x]
      reading.round().to_int_clamped(0, 65_535)
    })

    scene = Scene { ..scene, border: all_round, channels: 4 }
    for pixel in pixels_where(scene, (x, y) => not scene.is_lit(x, y)) {
      if rng.chance(0.05) { scene.flags[pixel] = flag_do_not_use }
    }

    images = scene.fit()
    for pixel in pixels_where(scene, (x, y) => scene.is_lit(x, y)) {
      lit += 1.0
      squares += F64(images.slope[pixel] / images.uncertainty[pixel]).powi(2)
      if images.flags[pixel] != 0 { flagged += 1.0 }
    }
  }

  expect (squares / lit).sqrt() < 1.03
  expect flagged / lit < 0.0003
}
