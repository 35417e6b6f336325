// Stripes: frames with several channels and side columns, but no top or bottom border.

import ../core/layout { Border, Layout }
import ../core/quality { flag_do_not_use, flag_drift_unmeasured, flag_jump, flag_unknown }
import ./scene { Scene }

// Each channel is eight columns wide, and lit pixels gain 100 counts a second.
fn stripe(
  channels: Size,
  drift: fn(Int, Int, Int) -> Int,
  border: Border = sides,
  height: Size = 4,
  frames: Size = 6,
) -> Scene {
  layout = Layout { width: 8 * channels, height, border, channels }
  var scene = Scene.steady(layout, frames, 100, 1000)
  scene.add((frame, x, y) => drift(frame, x / 8, y))
  scene
}

const sides = Border { left: 2, right: 2 }

fn left_creeps(frame: Int, channel: Int, _y: Int) -> Int {
  if channel == 0 { 20 * frame } else { 0 }
}

// Expects each strip of eight columns to have these flags, and its lit pixels to have this slope.
// `others` gives the flags that some pixels have as well.
fn expect_strips(scene: Scene, slopes: [F32], flags: [u32], others: [(Int, u32)] = []) {
  images = scene.fit()
  for pixel, slope in images.slope {
    (x, y) = (pixel % scene.width, pixel / scene.width)
    if scene.is_lit(x, y) {
      expect slope.is_near(slopes[x / 8], 0.005)
      expect slopes[x / 8] != 100.0 or images.uncertainty[pixel].is_near(4.02, 0.005)
    }

    own = others.first_where(other => other.0 == pixel).map(other => other.1) else 0
    ruled_out = if scene.flags[pixel] == 0 { 0 } else { flag_do_not_use | flag_unknown }
    expect images.flags[pixel] == (flags[x / 8] | own | ruled_out)
  }
}

const inner_unmeasured = [0, flag_drift_unmeasured, flag_drift_unmeasured, 0]

test "a channel's steady drift is measured in its own side columns" {
  scene = stripe(2, left_creeps)
  expect_strips(scene, [100.0, 100.0], [0, 0])
  for pixel, slope in scene.fit().slope {
    expect scene.is_lit(pixel % 16, pixel / 16) or slope.abs() < 0.005
  }
}

test "a channel's sudden drift isn't a jump, if its own side columns show it" {
  scene = stripe(2, (frame, channel, _) => if channel == 0 and frame >= 3 { 500 } else { 0 })
  expect_strips(scene, [100.0, 100.0], [0, 0])
  for pixel, slope in scene.fit().slope {
    expect scene.is_lit(pixel % 16, pixel / 16) or slope.abs() < 0.005
  }
}

test "a channel with no side columns is flagged, and takes the mean of the others' drift" {
  scene = stripe(4, (frame, channel, _) => [20, 30, 0, -10][channel] * frame)
  expect_strips(scene, [100.0, 125.0, 95.0, 100.0], inner_unmeasured)
}

test "drift that the whole detector or a whole row shares is subtracted from every channel" {
  var scene = stripe(4, (frame, _, y) => [0, 40, -30, 500, 480, 0][frame] + 3 * y * frame)
  scene.options.row_smoothing = 0
  expect_strips(scene, [100.0; 4], inner_unmeasured)
}

test "a hit on a side pixel is left out of its channel's drift" {
  var scene = stripe(2, left_creeps)
  scene.add((frame, x, y) => if frame >= 3 and (x, y) == (0, 1) { 3000 } else { 0 })
  expect_strips(scene, [100.0, 100.0], [0, 0], [(16, flag_jump)])
}

test "a gap in one side doesn't turn the rows' drift into a channel's" {
  var scene = stripe(2, (frame, channel, y) => left_creeps(frame, channel, y) + 3 * y * frame)
  scene.options.row_smoothing = 0
  for x in 0..2 { scene.flags[x] = flag_do_not_use }
  expect_strips(scene, [100.0, 100.0], [0, 0])
}

test "a channel whose side columns are ruled out is flagged, like one that has none" {
  var scene = stripe(2, left_creeps)
  for y in 0..4 {
    for x in 14..16 { scene.flags[y * 16 + x] = flag_do_not_use }
  }

  expect_strips(scene, [100.0, 80.0], [0, flag_drift_unmeasured])
  expect_strips(
    stripe(2, left_creeps, Border { left: 2 }),
    [100.0, 80.0],
    [0, flag_drift_unmeasured],
  )
}

test "a channel whose side pixels saturate uses them until then, and is flagged" {
  var scene = stripe(2, (frame, channel, _) => if channel == 1 { 30 * min(frame, 3) } else { 0 })
  for y in 0..4 {
    for x in 14..16 { scene.set(4, x, y, 65_535) }
  }

  images = scene.fit()
  expect images.slope[4].is_near(100.0, 0.005) and images.flags[4] == 0
  expect images.slope[12].is_near(100.0, 0.005) and images.flags[12] == flag_drift_unmeasured
}

test "a channel whose side pixels are all cut in one frame is flagged" {
  var scene = stripe(2, (_, _, _) => 0)
  scene.add((frame, x, _) => if frame >= 3 and x < 2 { [3500, 500][x] } else { 0 })
  struck = List.filled_by(8, at => (at / 2 * 16 + at % 2, flag_jump))
  expect_strips(scene, [100.0, 100.0], [flag_drift_unmeasured, 0], struck)
}

test "if no channel is measured, the drift is left in" {
  var scene = stripe(2, left_creeps)
  for pixel in 0..scene.flags.size {
    if not scene.is_lit(pixel % 16, pixel / 16) { scene.flags[pixel] = flag_do_not_use }
  }

  expect_strips(scene, [120.0, 100.0], [flag_drift_unmeasured; 2])
}

test "channels are compared in their only common row, though it drifts far from the others" {
  var scene = stripe(
    2,
    (frame, channel, y) => left_creeps(frame, channel, y) + if y == 3 { 900 * frame } else { 0 },
    height: 12,
  )
  scene.options.row_smoothing = 0
  for y in 0..12 {
    for x in 14..16 {
      scene.flags[y * 16 + x] = if y == 3 { 0 } else { flag_do_not_use }
    }
  }

  expect_strips(scene, [100.0, 100.0], [0, 0])
}

test "in two frames, the rows' drift doesn't hide a hit from its channel's pool" {
  var scene = stripe(2, (frame, _, y) => if y < 6 { 900 * frame } else { 0 }, height: 12, frames: 2)
  scene.options.row_smoothing = 0
  scene.add((frame, x, y) => if frame == 1 and x == 0 and y > 8 { 3000 } else { 0 })
  images = scene.fit()
  for y in 0..12 {
    for x in 2..14 { expect images.slope[y * 16 + x].is_near(100.0, 0.005) }
  }
}

test "a noisy side pixel counts for less in its channel's drift" {
  var scene = stripe(2, left_creeps)
  scene.read_noise[0] = 9999.0
  scene.add((frame, x, y) => if (x, y) == (0, 0) { 40 * frame } else { 0 })
  expect_strips(scene, [100.0, 100.0], [0, 0])
}

test "one channel has one drift, and with no border none is subtracted" {
  expect_strips(Scene { ..stripe(2, left_creeps), channels: 1 }, [110.0, 90.0], [0, 0])
  expect_strips(stripe(2, left_creeps, Border {}), [120.0, 100.0], [0, 0])
}
