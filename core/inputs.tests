import ./layout { Border }

const twelve = [u16(0); 12]

fn stack(width: Int, height: Int, frames: Int, frame_seconds: F64 = 1.0) -> Stack {
  Stack { layout: Layout { width, height }, frames, frame_seconds, readings: twelve }
}

fn check_layout(layout: Layout) -> Size { Stack { ..stack(3, 2, 2), layout }.check() }

test "an exposure's readings have to fill its shape" {
  expect stack(3, 2, 2).check() == 6
  expect stack(3, 2, each(0, 1, 3)).check() fails :bad_readings_size
  expect stack(each(0, -3), 2, 2).check() fails :bad_shape
  expect stack(3, each(0, -2), 2).check() fails :bad_shape
  expect stack(3, 2, -2).check() fails :bad_shape
}

test "a shape whose size would wrap around to the right one is refused" {
  expect stack((1 << 62) + 3, 4, 1).check() fails :bad_shape
  expect stack(2, 2, (1 << 62) + 3).check() fails :bad_readings_size
}

test "the time between frames has to be positive and finite" {
  seconds = each(0.0, -1.0, F64.nan(), F64.infinity())
  expect stack(3, 2, 2, seconds).check() fails :bad_frame_seconds
}

test "each calibration array needs an item for each pixel" {
  ones = [F32(1); 12]
  good = Calibration { saturation: twelve, gain: ones, read_noise: ones }
  expect good.check(12) succeeds
  expect Calibration { ..good, saturation: twelve[1..] }.check(12) fails :bad_calibration_size
  expect Calibration { ..good, gain: ones[1..] }.check(12) fails :bad_calibration_size
  expect Calibration { ..good, read_noise: [] }.check(12) fails :bad_calibration_size
}

test "nonlinearity has to be whole images, and needs a bias" {
  ones = [F32(1); 12]
  good = Calibration {
    saturation: twelve[..4],
    gain: ones[..4],
    read_noise: ones[..4],
    bias: ones[..4],
    nonlinearity: ones,
  }

  expect good.check(4) succeeds
  expect Calibration { ..good, nonlinearity: [] }.check(4) succeeds
  expect Calibration { ..good, nonlinearity: ones[1..] }.check(4) fails :bad_calibration_size
  expect Calibration { ..good, bias: ones[..each(0, 3, 5)] }.check(4) fails :bad_calibration_size
}

test "the jump threshold has to be positive" {
  expect Options { jump_threshold: each(0.1, F64.infinity()) }.check() succeeds
  expect Options { jump_threshold: each(0.0, -4.0, F64.nan()) }.check() fails :bad_jump_threshold
}

test "the border has to fit in the frame" {
  good = Layout { width: 3, height: 2 }
  expect check_layout(Layout { ..good, border: Border { top: 1, bottom: 1, left: 3 } }) succeeds

  border = each(
    Border { top: 2, bottom: 1 },
    Border { left: 2, right: 2 },
    Border { top: -1 },
    Border { right: -1 },
    Border { left: Int.max_value(), right: Int.max_value() },
  )
  expect check_layout(Layout { ..good, border }) fails :bad_border
}

test "the channels have to share the width equally" {
  expect check_layout(Layout { width: 6, height: 1, channels: each(1, 2, 3, 6) }) succeeds
  expect check_layout(Layout {
    width: 6,
    height: 1,
    channels: each(0, -2, 4, 12),
  }) fails :bad_channels
}

test "row smoothing can't be negative" {
  expect Options { row_smoothing: each(0, Int.max_value()) }.check() succeeds
  expect Options { row_smoothing: -1 }.check() fails :bad_row_smoothing
}

test "lost frames and reading flags are each left out, or have the right size" {
  (good, lost, flags) = (stack(3, 2, 2), [false; 3], [u8(0); 13])
  expect Stack {
    ..good,
    lost_frames: lost[..each(0, 2)],
    reading_flags: flags[..each(0, 12)],
  }.check() succeeds

  expect Stack { ..good, lost_frames: lost[..each(1, 3)] }.check() fails :bad_lost_frames_size
  expect Stack {
    ..good,
    reading_flags: flags[..each(6, 11, 13)],
  }.check() fails :bad_reading_flags_size
}
