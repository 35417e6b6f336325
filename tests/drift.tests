import ../core/layout { Border, Layout }
import ../core/quality { flag_do_not_use, flag_drift_unmeasured, flag_jump }
import ./checks { Expected, expect_each_lit, expect_lit }
import ./scene { Images, Scene, square }

const width = 40
const height = 12

fn is_lit(x: Int, y: Int) -> Bool { 2 <= x < width - 4 and 1 <= y < height - 2 }

// Two channels, whose lit pixels gain 50 counts a second.
fn drifting(drift: fn(Int, Int, Int) -> Int) -> Scene {
  border = Border { top: 1, bottom: 2, left: 2, right: 4 }
  var scene = Scene.steady(Layout { width, height, border, channels: 2 }, 5, 100)
  scene.frame_seconds = 2.0
  scene.add((frame, x, y) => 7 * x + drift(frame, x, y))
  scene
}

fn by_channel(frame: Int, x: Int, _y: Int) -> Int {
  if x < 20 { [0, 400, -300, 20, 900][frame] } else { -60 * frame }
}

const right = Expected { slope: 50.0, within: 1e-4 }

fn is_right(images: Images, x: Int, y: Int) -> Bool {
  pixel = y * width + x
  images.flags[pixel] == 0 and F64(images.slope[pixel]).is_near(right.slope, right.within)
}

test "each channel's drift is subtracted" {
  var scene = drifting(by_channel)
  expect_lit(scene, right)

  scene.border = Border { top: 1 }
  expect_each_lit(scene, (x, y) => if is_lit(x, y) { right } else { none })

  scene.border = Border {}
  expect scene.fit().flags[5 * width + 10] == flag_jump
  expect scene.fit().slope[5 * width + 30] == 20.0
}

test "each row's drift is subtracted, on top of its channel's" {
  var scene = drifting((frame, x, y) => by_channel(frame, x, y) + frame * frame * (y * 5 % 7))
  scene.options.row_smoothing = 0
  expect_lit(scene, right)
}

test "smoothing pools a row with its neighbors" {
  var scene = drifting((frame, _, y) => if y == 5 { 60 * frame } else { 0 })
  scene.options.row_smoothing = 1
  images = scene.fit()
  for at, slope in [F32(50), 40.0, 70.0, 40.0, 50.0] {
    expect images.slope[(3 + at) * width + 10].is_near(slope, 1e-4)
  }

  scene.options.row_smoothing = Int.max_value()
  expect is_right(scene.fit(), 10, 4)
}

test "a cosmic ray in the border doesn't reach the lit pixels" {
  hit = each((10, 0), (1, 6), (39, 11))
  scene = drifting(
    (frame, x, y) => by_channel(frame, x, y) + if (x, y) == hit and frame >= 2 { 3000 } else { 0 }
  )
  expect_lit(scene, right)
}

test "drift is subtracted before the nonlinearity is corrected" {
  bias = List.filled(width * height, F32(5000))
  nonlinearity = List.filled(width * height, F32(1e-4))
  steady = Scene { ..drifting((_, _, _) => 0), bias, nonlinearity }
  expect Scene { ..drifting(by_channel), bias, nonlinearity }.fit().slope == steady.fit().slope
}

test "a channel whose border saturates is flagged, and the other is still right" {
  var scene = drifting(by_channel)
  for y in [0, 10, 11] {
    for x in 20..width { scene.set(3, x, y, 65_535) }
  }

  images = scene.fit()
  expect (images.flags[5 * width + 20] & flag_drift_unmeasured) != 0
  expect is_right(images, 19, 5)
}

test "a row whose side pixels are all ruled out is flagged" {
  var scene = drifting(by_channel)
  scene.options.row_smoothing = 0
  for x in [0, 1, 36, 37, 38, 39] { scene.flags[5 * width + x] = flag_do_not_use }
  images = scene.fit()
  expect images.flags[5 * width + 10] == flag_drift_unmeasured
  expect images.slope[5 * width + 10].is_near(50.0, 1e-4)
  expect is_right(images, 10, 4) and is_right(images, 10, 6)
}

test "a lone channel whose top and bottom are ruled out takes its drift from the sides" {
  var scene = Scene { ..drifting((frame, _, _) => 20 * frame), channels: 1 }
  for y in [0, 10, 11] {
    for x in 0..width { scene.flags[y * width + x] = flag_do_not_use }
  }

  expect scene.fit().slope[5 * width + 10] == 50.0
  expect_lit(scene, right)
}

test "a channel with no top rows isn't biased by a drift of rows that's under the noise" {
  // The top of the frame creeps away from the bottom. The noise cancels in every pool.
  var scene = drifting((frame, x, y) => {
    (if y < 6 { 12 * frame } else { 0 }) + if (frame + x) % 2 == 0 { 10 } else { -10 }
  })

  scene.options.row_smoothing = 0
  whole = scene.fit()
  for x in 20..width { scene.flags[x] = flag_do_not_use }
  images = scene.fit()
  for pixel in [5 * width + 10, 5 * width + 30] {
    expect images.flags[pixel] == 0
    expect images.slope[pixel].is_near(whole.slope[pixel], 1e-4)
  }
}

test "a noisy border pixel leaves no stripe, if its read noise says that it's noisy" {
  var scene = Scene.new(10, 1, 100, (frame, x, _) => match x {
    0 => 5000 + [0, 100, 50][frame % 3]
    4 | 5 => 5000 + 100 * frame
    else => 5000 + if (frame + x) % 2 == 0 { 5 } else { -5 }
  })

  scene.border = Border { left: 4, right: 4 }
  scene.read_noise[0] = 50.0
  images = scene.fit()
  expect images.flags.all(flags => flags == 0)
  expect images.slope[4].is_near(50.0, 0.1 * images.uncertainty[4])
}

// README.md gives these sizes.
test "a hot border pixel is taken for drift until it's ruled out, and shows in its own slope" {
  var scene = Scene.steady(square, 100, 0, 1000)
  scene.add((frame, x, y) => if (x, y) == (1, 24) { 50 * frame } else { 0 })
  images = scene.fit()
  expect images.flags.all(flags => flags == 0)
  expect images.slope[24 * 48 + 1].is_near(49.4, 0.05)
  for y in 4..44 {
    expect images.slope[y * 48 + 24].is_near(if 19 <= y <= 29 { -0.568 } else { 0.0 }, 0.0005)
    expect images.uncertainty[y * 48 + 24].is_near(0.035, 0.0005)
  }

  scene.flags[24 * 48 + 1] = flag_do_not_use
  expect scene.fit().slope[24 * 48 + 24] == 0.0
}

// README.md gives this limit.
test "with nonlinearity, an offset in the first frame stays in unless it's in the bias" {
  ramp = [5500, 10_381, 15_045, 19_518, 23_822, 27_974, 31_991, 35_884, 39_664, 43_340]
  (bias, slope, uncertainty) = each((F32(5000), 5020.95, 16.77), (5500.0, 4999.93, 16.74))
  scene = Scene {
    ..Scene.new(2, 1, 10, (frame, x, _) => if x == 0 { 5500 } else { ramp[frame] }),
    border: Border { left: 1 },
    frame_seconds: 1.0,
    bias: [bias, bias],
    nonlinearity: [0.000005, 0.000005],
  }

  images = scene.fit()
  expect images.flags == [0, 0]
  expect F64(images.slope[1]).is_near(slope, 0.005)
  expect F64(images.uncertainty[1]).is_near(uncertainty, 0.005)
}
