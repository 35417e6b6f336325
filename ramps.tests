import ./core/quality {
  flag_bad_calibration, flag_do_not_use, flag_jump, flag_saturated, flag_unknown,
}
import ./tests/scene { Scene }

test "each pixel gets its own slope, in counts per second, whatever the width" {
  width = each(1, 15, 16, 17, 40)
  images = Scene.new(width, 3, 4, (frame, x, y) => 1000 + 2 * frame * (y * width + x)).fit()
  for pixel, slope in images.slope { expect slope.is_near(F32(pixel), 1e-4) }
  expect images.flags.all(flags => flags == 0)
}

test "two readings are enough for a slope and an uncertainty" {
  images = Scene.of_ramp([1000, 1400]).fit()
  expect images.slope == [200.0]
  expect images.uncertainty == [10.0]  // The variance of the rise is 2 * 10 * 10 + 400 / 2.
}

test "a ramp that saturates is fitted as if it had ended there" {
  images = Scene.of_ramp([1000, 1100, 1210, 60_000, 1300, 1400]).fit()
  short = Scene.of_ramp([1000, 1100, 1210]).fit()
  expect images.slope == short.slope and images.uncertainty == short.uncertainty
  expect images.flags == [flag_saturated]
}

test "a pixel that saturates in its first two readings is unknown" {
  images = Scene.of_ramp(each([60_000, 10, 20, 30], [10, 60_000, 20, 30])).fit()
  expect images.flags == [flag_saturated | flag_unknown]
  expect images.has_no_number(0)
}

test "with fewer than two frames, every pixel is unknown" {
  images = Scene.new(2, 1, each(0, 1), (_, _, _) => 1000).fit()
  expect images.flags == [flag_unknown, flag_unknown]
  expect images.has_no_number(0) and images.has_no_number(1)
}

test "a pixel that the caller ruled out is unknown" {
  images = Scene { ..Scene.of_ramp([10, 20, 30]), flags: [flag_do_not_use] }.fit()
  expect images.flags == [flag_do_not_use | flag_unknown]
  expect images.has_no_number(0)
}

test "the caller's other flags are kept, and don't stop the fit" {
  images = Scene { ..Scene.of_ramp([10, 20, 30]), flags: [~flag_do_not_use] }.fit()
  expect images.flags == [~flag_do_not_use]
  expect images.slope == [5.0]
}

test "a bad gain or read noise spoils only its own pixel" {
  var scene = Scene.new(2, 1, 3, (frame, _, _) => 10 * frame)
  bad = each(F32(0), F32(-1), F32.nan(), F32.infinity())
  if each(true, false) { scene.gain[0] = bad } else { scene.read_noise[0] = bad }
  images = scene.fit()
  expect images.flags == [flag_bad_calibration | flag_unknown, 0]
  expect images.has_no_number(0) and images.slope[1] == 5.0
}

test "a slope that a float can't hold is unknown" {
  images = Scene { ..Scene.of_ramp([10, 20]), frame_seconds: 1e-40 }.fit()
  expect images.flags == [flag_bad_calibration | flag_unknown]
  expect images.has_no_number(0)
}

test "a jump is flagged, and its size makes no difference to the slope" {
  hit = each(300, 5000, 50_000)
  images = Scene.of_ramp([1000, 1100, 1200 + hit, 1310 + hit]).fit()
  expect images.flags == [flag_jump]
  expect images.slope == [52.5]
  expect images.uncertainty[0].is_near(5.6181, 1e-4)  // Each rise has a variance of 200 + 105 / 2.
}

// README.md gives this limit.
test "a pixel that's hit in most of its rises keeps a slope, which can be a jump's" {
  images = Scene { ..Scene.of_ramp([0, 100, 3100, 6500]), frame_seconds: 1.0 }.fit()
  expect images.slope == [3000.0] and images.flags == [flag_jump]
}

test "a jump into saturation is just saturation" {
  images = Scene.of_ramp([1000, 1100, 1200, 65_535]).fit()
  expect images.flags == [flag_saturated]
  expect images.slope == [50.0]
}

test "an infinite threshold turns the search for jumps off" {
  var scene = Scene.of_ramp([1000, 1100, 5000])
  scene.options.jump_threshold = F64.infinity()
  expect scene.fit().flags == [0]
  expect scene.fit().slope == [1000.0]
}

test "a bent ramp is straightened before it's searched for jumps" {
  // s + s^2 / 100,000 is 0, 11,000, 22,000 and 33,000, to the nearest count.
  var scene = Scene.of_ramp([5000, 15_000, 23_557, 31_158])
  expect scene.fit().flags == [flag_jump]

  scene.bias = [5000.0]
  scene.nonlinearity = [1e-5]
  expect scene.fit().flags == [0]
  expect scene.fit().slope[0].is_near(5500.0, 0.2)
}

test "saturation is judged on the raw reading" {
  scene = Scene { ..Scene.of_ramp([0, 59_999]), bias: [0.0], nonlinearity: [1e-5] }
  expect scene.fit().flags == [0]
}

test "a bias or a coefficient that isn't finite makes its pixel unknown" {
  var scene = Scene { ..Scene.of_ramp([0, 10, 20, 30]), bias: [0.0], nonlinearity: [0.0, 0.0] }
  bad = each(F32.nan(), F32.infinity(), -F32.infinity())
  if each(true, false) { scene.bias[0] = bad } else { scene.nonlinearity[each(0, 1)] = bad }
  expect scene.fit().flags == [flag_bad_calibration | flag_unknown]
  expect scene.fit().has_no_number(0)
}

test "an image of the wrong size is refused, and nothing is written" {
  scene = Scene.of_ramp([60_000, 20])
  var images = scene.unfitted()
  match each(0..3) {
    0 => images.slope.push(0.0)
    1 => images.uncertainty.clear()
    else => images.flags.push(0)
  }

  before = copy images
  expect scene.fit_into(edit images) fails :bad_image_size
  expect images == before
}
