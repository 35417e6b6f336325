// How full each pixel got.

import ../core/inputs { Problem }
import ../core/layout { Border }
import ../core/quality {
  flag_bad_calibration, flag_do_not_use, flag_jump, flag_saturated, flag_unknown,
}
import ./checks { shown }
import ./scene { Scene }

// A row of pixels with these ramps. Frames are a second apart, and a well holds 50,000 counts.
fn row(ramps: [List<Int>]) -> Scene {
  Scene {
    ..Scene.new(ramps.size, 1, ramps[0].size, (frame, x, _) => ramps[x][frame]),
    frame_seconds: 1.0,
    bias: List.filled(ramps.size, F32(1000)),
    saturation: List.filled(ramps.size, u16(51_000)),
  }
}

fn pixel(ramp: [Int]) -> Scene { row([copy ramp]) }

// A pixel's fullness to four decimals, its slope and uncertainty to two, and its flags.
fn fullness_and_fit(scene: Scene, at: Int = 0) -> (Text, Text, u32) {
  (images, fullness) = scene.fit_with_fullness()
  (fit, flags) = shown(images, at)
  (F64(fullness[at]).to_fixed(4), fit, flags)
}

fn fullness_of(scene: Scene) -> List<F32> { scene.fit_with_fullness().1 }

const steady = [2000, 12_000, 22_000, 32_000]

test "fullness is the share of the range from bias to saturation that was reached" {
  expect fullness_and_fit(pixel(steady)) == ("0.6200", "10000.00 ± 41.09", 0)
}

test "a cosmic ray's charge counts" {
  expect fullness_and_fit(pixel([1100, 1200, 31_200, 31_300, 31_400]))
    == ("0.6080", "100.00 ± 7.60", flag_jump)
}

test "it's the highest reading that counts, and not the last" {
  expect fullness_and_fit(pixel([21_000, 21_100, 21_200, 6000, 6100]))
    == ("0.4040", "100.00 ± 7.60", flag_jump)
}

test "a dark pixel can be below zero" {
  expect fullness_and_fit(pixel([990, 995, 985])) == ("-0.0001", "-2.50 ± 7.07", 0)
  expect fullness_and_fit(pixel([0, 0])).0 == "-0.0200"
}

test "no drift is subtracted, and a border pixel has a fullness too" {
  var scene =
    row([[1000, 1500, 1500, 1500], [1000, 6500, 11_500, 16_500], [3000, 8500, 13_500, 18_500]])
  scene.border = Border { left: 1 }
  scene.bias[2] = 3000.0
  scene.saturation[2] = 23_000
  expect fullness_and_fit(scene, 0).0 == "0.0100" and fullness_and_fit(scene, 0).2 == 0
  expect fullness_and_fit(scene, 1) == ("0.3100", "5000.00 ± 29.25", 0)
  expect fullness_and_fit(scene, 2) == ("0.7750", "5000.00 ± 29.25", 0)
}

test "no nonlinearity is corrected" {
  expect fullness_and_fit(Scene { ..pixel(steady), nonlinearity: [1e-6] })
    == ("0.6200", "10320.00 ± 41.74", 0)
}

test "a pixel that gets no slope still has a fullness" {
  no_slope = "NaN ± NaN"
  expect fullness_and_fit(
    each(Scene { ..pixel(steady), gain: [0.0] }, Scene { ..pixel(steady), read_noise: [0.0] })
  ) == ("0.6200", no_slope, flag_bad_calibration | flag_unknown)
  expect fullness_and_fit(Scene { ..pixel(steady), flags: [flag_do_not_use] })
    == ("0.6200", no_slope, flag_do_not_use | flag_unknown)
  expect fullness_and_fit(pixel([32_000])) == ("0.6200", no_slope, flag_unknown)
}

test "a bias that isn't finite, or isn't below saturation, gives NaN and no flag" {
  bias = each(F32.nan(), F32.infinity(), -F32.infinity(), F32(51_000), F32(60_000))
  expect fullness_and_fit(Scene { ..pixel(steady), bias: [bias] }) == ("NaN", "10000.00 ± 41.09", 0)
  expect fullness_of(Scene { ..pixel([2000, 65_535]), bias: [bias] })[0].is_nan()
}

test "an exposure of no frames has no fullness" {
  expect fullness_and_fit(pixel([])) == ("NaN", "NaN ± NaN", flag_unknown)
}

test "a pixel that saturated is exactly full, whatever it read from then on" {
  (first, later) = (each(51_000, 51_001, 65_535), each(0, 40_000, 65_535))
  for ramp in [[2000, 3000, first, later], [2000, first, later, later], [first, later, 0, 0]] {
    (images, fullness) = pixel(ramp).fit_with_fullness()
    expect fullness == [1.0] and (images.flags[0] & flag_saturated) != 0
  }

  expect fullness_of(pixel([2000, 50_999]))[0] < 1.0
}

test "a reading that's ruled out doesn't count, whatever it holds" {
  var scene = pixel(steady)
  scene.rule_out(each(u16(0), 40_000, 65_535), (frame, _, _) => frame == 3)
  expect fullness_and_fit(scene).0 == "0.4200"

  scene.reading_flags = []
  scene.lost_frames = [false, false, false, true]
  expect fullness_and_fit(scene).0 == "0.4200"
}

test "a reading's other flags don't rule it out" {
  expect fullness_and_fit(Scene { ..pixel(steady), reading_flags: [0xfe, 0xfe, 0xfe, 0xfe] }).0
    == "0.6200"
}

test "a pixel whose readings are all ruled out has no fullness" {
  scene = Scene {
    ..row([[2000, 65_535], [2000, 3000]]),
    lost_frames: [true, false],
    reading_flags: [0, 0, 1, 0],
  }

  expect fullness_and_fit(scene, 0) == ("NaN", "NaN ± NaN", flag_unknown)
  expect fullness_and_fit(scene, 1) == ("0.0400", "NaN ± NaN", flag_unknown)
}

test "a refused call leaves all four images, and the reading flags, as they were" {
  var scene = pixel(each(steady, [2000, 65_535, 0, 0])), fullness: List<F32> = [-1.0]
  scene.reading_flags.grow_to(each(0, 4), 0)
  problem: Problem = match each(0..6) {
    0 => {
      scene.bias = []
      :bad_bias_size
    }
    1 => {
      fullness.push(-1.0)
      :bad_fullness_size
    }
    2 => {
      fullness.clear()
      :bad_fullness_size
    }
    3 => {
      scene.flags.push(0)
      :bad_image_size
    }
    4 => {
      scene.options.row_smoothing = -1
      :bad_row_smoothing
    }
    else => {
      scene.lost_frames = [true]
      :bad_lost_frames_size
    }
  }

  var images = scene.unfitted()
  expect scene.fit_with_fullness_into(edit images, edit fullness) fails problem
  expect images == scene.unfitted() and fullness.all(share => share == -1.0)
}

test "a fit that doesn't ask for fullness needs no bias" {
  expect Scene { ..pixel(steady), bias: [] }.fit() == pixel(steady).fit_with_fullness().0
}

// README.md gives this limit.
test "a saturation level that's too high can turn a bright pixel dark" {
  var scene = pixel([1000, 11_000, 21_000, 21_000, 21_000, 21_000])
  scene.reading_flags.grow_to(6, 0)
  expect fullness_and_fit(scene) == ("0.4000", "0.00 ± 4.47", flag_jump)
  expect scene.fit_with_fullness().0.reading_flags == [0, 4, 4, 0, 0, 0]
}

test "a call with several mistakes is refused for each in turn, as they're mended" {
  var scene = Scene { ..pixel([1000, 2000]), frame_seconds: 0.0, bias: [], gain: [], flags: [0, 0] }
  scene.options.jump_threshold = 0.0
  var images = scene.unfitted(), fullness: List<F32> = [-1.0, -1.0]
  expect scene.fit_with_fullness_into(edit images, edit fullness) fails :bad_frame_seconds

  scene.frame_seconds = 1.0
  expect scene.fit_with_fullness_into(edit images, edit fullness) fails :bad_bias_size

  scene.bias = [1000.0]
  expect scene.fit_with_fullness_into(edit images, edit fullness) fails :bad_fullness_size

  fullness.truncate(1)
  expect scene.fit_with_fullness_into(edit images, edit fullness) fails :bad_calibration_size

  scene.gain = [2.0]
  expect scene.fit_with_fullness_into(edit images, edit fullness) fails :bad_jump_threshold

  scene.options.jump_threshold = 4.5
  expect scene.fit_with_fullness_into(edit images, edit fullness) fails :bad_image_size

  scene.flags = [0]
  images = scene.unfitted()
  expect scene.fit_with_fullness_into(edit images, edit fullness) succeeds
}
