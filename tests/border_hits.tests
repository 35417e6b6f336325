// Cosmic rays that strike the unlit border.

import ../core/layout { Border, Layout }
import ../core/quality {
  flag_bad_calibration, flag_do_not_use, flag_drift_unmeasured, flag_jump, flag_unknown,
}
import ./checks { shown }
import ./scene { Scene, square }

fn faint_square() -> Scene { Scene.steady(square, 10, 5, 1000) }

fn one_row(side: Size) -> Scene {
  border = Border { left: side, right: side }
  Scene.steady(Layout { width: 2 * side + 2, height: 1, border }, 4, 100, 1000)
}

// Adds a hit, and expects it to flag the struck pixels and to change nothing else.
fn expect_harmless(
  take scene: Scene,
  counts: Int,
  at: Int,
  is_struck: fn(Int, Int) -> Bool,
  lit: Str,
) {
  scene.add((frame, x, y) => if frame >= at and is_struck(x, y) { counts } else { 0 })
  images = scene.fit()
  for pixel, flags in images.flags {
    (x, y) = (pixel % scene.width, pixel / scene.width)
    if scene.is_lit(x, y) {
      expect shown(images, pixel).0 == lit
    } else {
      expect images.slope[pixel].abs() < 0.005
    }

    expect flags == if is_struck(x, y) { flag_jump } else { 0 }
  }
}

test "a hit on six rows of the left border leaves no stripe" {
  expect_harmless(
    faint_square(),
    each(150, 3000),
    5,
    (x, y) => x < 4 and 20 <= y <= 25,
    "5.00 ± 1.23",
  )
}

test "a hit on six rows of the left border leaves no stripe in an exposure of two frames" {
  var scene = Scene.steady(square, 2, 100, 1000)
  scene.add((frame, x, y) => if frame == 1 and x < 4 and 20 <= y <= 25 { 3000 } else { 0 })
  images = scene.fit()
  for y in 4..44 { expect shown(images, y * 48 + 24) == ("100.00 ± 15.81", 0) }
}

test "a hit on two of a row's eight border pixels is left out of its drift" {
  expect_harmless(one_row(4), each(200, 3000), 2, (x, _) => x < 2, "100.00 ± 6.08")
}

test "a hit on one of a row's four border pixels is left out of its drift" {
  expect_harmless(one_row(2), 200, 2, (x, _) => x == 0, "100.00 ± 6.08")
}

test "a hit is left out of a channel's drift, in the frame where that's most sudden" {
  layout = Layout { width: 16, height: 4, border: Border { top: 2 }, channels: 2 }
  var scene = Scene.steady(layout, 6, 100, 1000)
  scene.add((frame, x, _) => if x < 8 { [0, 40, -30, 500, 480, 0][frame] } else { -20 * frame })
  expect_harmless(scene, 200, 3, (x, y) => x < 5 and y == 0, "100.00 ± 4.02")
}

test "a sudden drift of the whole frame isn't a jump" {
  var scene = faint_square()
  scene.add((frame, _, _) => if frame >= 5 { 500 } else { 0 })
  expect_harmless(scene, 0, 0, (_, _) => false, "5.00 ± 1.23")
}

test "a border with no gain measures drift, without its far outliers" {
  var scene = one_row(4)
  for x in [0, 1, 2, 3, 6, 7, 8, 9] { scene.gain[x] = 0.0 }
  scene.add(
    (frame, x, _) => [0, 40, -30, 500][frame] + if x == 0 and frame >= 2 { 3000 } else { 0 }
  )
  images = scene.fit()
  expect shown(images, 4) == ("100.00 ± 6.08", 0) and shown(images, 5) == ("100.00 ± 6.08", 0)
  for x, flags in images.flags {
    expect flags == if scene.is_lit(x, 0) { 0 } else { flag_unknown | flag_bad_calibration }
  }
}

test "a hit on just under half of a noisy pool doesn't get the rest flagged" {
  // The median is then at the top of the noise, and the last pixel is a jump's distance below it.
  var scene =
    Scene.steady(Layout { width: 11, height: 1, border: Border { left: 9 } }, 10, 100, 1000)
  scene.add((frame, x, _) => if frame >= 5 {
    [900, 900, 900, 900, 40, 0, 0, 0, -40, 0, 0][x]
  } else {
    0
  })

  images = scene.fit()
  expect images.flags == [flag_jump, flag_jump, flag_jump, flag_jump, 0, 0, 0, 0, 0, 0, 0]
  expect images.slope[10] == 100.0
}

test "a hit on half of a pool is cut, if the other half shows no drift" {
  expect_harmless(one_row(2), each(200, 3000), 2, (x, _) => x < 2, "100.00 ± 6.08")
}

test "if cutting leaves no border pixel, the drift is flagged as unmeasured" {
  var scene = one_row(2)
  scene.add((frame, x, _) => if frame < 2 { 0 } else if x < 2 { 3500 } else { 500 })
  expect scene.fit().flags == List.filled(6, flag_jump | flag_drift_unmeasured)
}

test "a hit on most of a pool is taken for drift" {
  var scene = one_row(2)
  scene.add((frame, x, _) => if frame >= 2 and x is 0 | 1 | 4 { 3000 } else { 0 })
  images = scene.fit()
  expect images.flags == [0, 0, flag_jump, flag_jump, 0, flag_jump]
  expect images.slope == [0.0, 0.0, 100.0, 100.0, 0.0, 0.0]
}

test "a steep drift from row to row costs no row, even at the frame's edge" {
  var scene = faint_square()
  steepness = each(30, 40, 300)
  scene.add((frame, _, y) => if frame >= 5 { steepness * y } else { 0 })
  expect_harmless(scene, 0, 0, (_, _) => false, "5.00 ± 1.23")
}

// Three channels, in which the top of the frame suddenly drifts away from the bottom.
fn torn() -> Scene {
  border = Border { top: 2, bottom: 2, left: 4, right: 4 }
  var scene = Scene.steady(Layout { width: 24, height: 10, border, channels: 3 }, 4, 100, 1000)
  scene.options.row_smoothing = 0
  scene.add((frame, x, y) => if frame >= 2 {
    70 * (x / 8) + if y < 5 { 900 } else { 0 }
  } else {
    0
  })

  scene
}

test "a hit in the top or bottom border doesn't turn the rows' drift into a channel's" {
  (first, last) = each((4, 4), (9, 9), (8, 10), (13, 18))
  rows = each(0, 4)
  is_struck_row = List.filled_by(10, y => y / 2 == rows)
  expect_harmless(
    torn(),
    each(200, 3000),
    2,
    (x, y) => first <= x <= last and is_struck_row[y],
    "100.00 ± 6.08",
  )
}

test "saturated or ruled-out top or bottom pixels don't turn the rows' drift into a channel's" {
  var scene = torn()
  (is_ruled_out, y) = (each(true, false), each(0, 1, 8, 9))
  for x in 9..each(10, 14) {
    if is_ruled_out {
      scene.flags[y * 24 + x] = flag_do_not_use
    } else {
      scene.set(2, x, y, 65_535)
    }
  }

  images = scene.fit()
  expect shown(images, 4 * 24 + 12) == ("100.00 ± 6.08", 0)
}

test "in two frames, gaps don't make one channel follow the top rows and another the bottom" {
  layout = Layout { width: 24, height: 10, border: Border { top: 2, bottom: 2 }, channels: 2 }
  var scene = Scene.steady(layout, 2, 100, 1000)
  scene.add((frame, _, y) => if y < 2 { 900 * frame } else { 0 })
  for pixel in [5, 9 * 24 + 17] { scene.flags[pixel] = flag_do_not_use }
  images = scene.fit()
  expect images.slope[5 * 24 + 5].is_near(images.slope[5 * 24 + 17], 1e-3)
}

test "a hit on a top pixel that's ruled out changes no other pixel" {
  var scene = torn()
  scene.flags[9] = flag_do_not_use
  before = scene.fit()
  scene.add((frame, x, y) => if frame >= 2 and (x, y) == (9, 0) { 3000 } else { 0 })
  after = scene.fit()
  for pixel in 0..scene.flags.size {
    if pixel != 9 { expect after.slope[pixel] == before.slope[pixel] }
  }
}

test "a sudden drift of rows isn't a jump where a border pixel is ruled out" {
  var scene = torn()
  scene.flags[each(9, 9 * 24 + 9)] = flag_do_not_use
  expect scene.fit().flags.all(flags => (flags & flag_jump) == 0)
}

test "a sudden drift of the top rows isn't a jump where they have different side pixels" {
  layout = Layout {
    width: 24,
    height: 6,
    border: Border { top: 2, left: 2, right: 1 },
    channels: 3,
  }

  var scene = Scene.steady(layout, 8, 100, 1000)
  scene.options.row_smoothing = 0
  scene.add((frame, _, y) => if frame >= 2 and y == 0 { 400 } else { 0 })
  for pixel in [22, 24] { scene.flags[pixel] = flag_do_not_use }
  expect scene.fit().flags.all(flags => (flags & flag_jump) == 0)
}

test "a hit on half of the top rows' side pixels doesn't spoil the channels" {
  var scene = Scene { ..faint_square(), channels: 3 }
  scene.add((frame, x, y) => if frame >= 5 and x < 4 and y < 9 { 3000 } else { 0 })
  images = scene.fit()
  for y in 9..44 {
    for x in 4..44 { expect shown(images, y * 48 + x) == ("5.00 ± 1.23", 0) }
  }
}

test "a hit on border pixels with no calibration doesn't reach the lit pixels, in a small pool" {
  var scene = Scene { ..one_row(2), bias: [1000.0; 6], nonlinearity: [0.0; 6] }
  bad = each(F32(0), F32.nan())
  for x in [0, 1, 4, 5].first_items(each(1, 4)) {
    match each(0..3) {
      0 => scene.gain[x] = bad
      1 => scene.read_noise[x] = bad
      else => scene.nonlinearity[x] = F32.nan()
    }
  }

  hit = each(200, 3000)
  scene.add((frame, x, _) => [0, 40, -30, 500][frame] + if x == 0 and frame >= 2 { hit } else { 0 })
  images = scene.fit()
  expect images.flags[0] == (flag_unknown | flag_bad_calibration)
  expect images.flags.all(flags => (flags & flag_jump) == 0)
  expect shown(images, 2) == ("100.00 ± 6.08", 0)
}

test "a border with no read noise doesn't borrow that of a row that's ruled out" {
  var scene = faint_square()
  for pixel in 0..scene.flags.size {
    if not scene.is_lit(pixel % 48, pixel / 48) { scene.read_noise[pixel] = 0.0 }
  }

  for pixel in 24 * 48..25 * 48 {
    scene.flags[pixel] = flag_do_not_use
    scene.read_noise[pixel] = 9999.0
  }

  scene.add((frame, x, y) => if frame >= 5 and x < 4 and 8 <= y < 16 { 100 } else { 0 })
  images = scene.fit()
  expect shown(images, 12 * 48 + 24) == ("5.00 ± 1.23", 0)
}

test "a sudden drift of rows isn't a jump where two opposite corners are lost" {
  // The bottom half steps away from the top, so there's no tilt to take off.
  var scene = Scene.steady(Layout { ..square, width: 128, height: 128, channels: 4 }, 10, 100, 1000)
  scene.options.row_smoothing = each(0, 5)
  scene.add((frame, _, y) => if frame >= 5 and y >= 64 { 1000 } else { 0 })
  for pixel in [127, 127 * 128] { scene.flags[pixel] = flag_do_not_use }
  images = scene.fit()
  for y in 4..124 {
    if scene.options.row_smoothing > 0 and y is 63 | 64 { continue }
    for x in 4..124 {
      expect images.flags[y * 128 + x] == 0 and images.slope[y * 128 + x].is_near(100.0, 0.005)
    }
  }
}
