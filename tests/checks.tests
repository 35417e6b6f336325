// Checks on a fit's images, for the tests to share.

import ./plain
import ./scene { Images, Scene }

// A pixel's slope and uncertainty to two decimals, and its flags.
pub fn shown(images: Images, pixel: Int = 0) -> (Text, u32) {
  (slope, uncertainty) = (F64(images.slope[pixel]), F64(images.uncertainty[pixel]))
  ("{slope.to_fixed(2)} ± {uncertainty.to_fixed(2)}", images.flags[pixel])
}

// A pixel's answer. Its numbers can be off by `within`, which is two decimals unless it's given.
pub data Expected { slope: F64, uncertainty: F64? = none, flags: u32 = 0, within: F64 = 0.005 }

// Fits a scene, and expects the same answer for all of its lit pixels.
pub fn expect_lit(scene: Scene, expected: Expected) { expect_each_lit(scene, (_, _) => expected) }

// The same, with `expected_at(x, y)` for each. A pixel is passed over if that's none.
pub fn expect_each_lit(scene: Scene, expected_at: fn(Int, Int) -> Expected?) {
  images = scene.fit()
  for pixel in 0..images.flags.size {
    (x, y) = (pixel % scene.width, pixel / scene.width)
    if not scene.is_lit(x, y) { continue }

    Expected { slope, uncertainty, flags, within } = expected_at(x, y) else continue
    expect images.flags[pixel] == flags
    expect F64(images.slope[pixel]).is_near(slope, within)
    if uncertainty is some(wanted) {
      expect F64(images.uncertainty[pixel]).is_near(wanted, within)
    }
  }
}

// Fits a scene, and expects `flags_at(x, y)` on each pixel, lit or border.
pub fn expect_flags(scene: Scene, flags_at: fn(Int, Int) -> u32) {
  for pixel, flags in scene.fit().flags {
    expect flags == flags_at(pixel % scene.width, pixel / scene.width)
  }
}

pub fn bits(image: [F32]) -> List<u32> { image.map(value => value.bits()) }

pub fn expect_same_images(first: Images, second: Images) {
  expect bits(first.slope) == bits(second.slope)
  expect bits(first.uncertainty) == bits(second.uncertainty)
  expect first.flags == second.flags
}

pub fn expect_plain_answers(scene: Scene) {
  images = scene.fit()
  for pixel, expected in plain.answers(scene) {
    expect images.flags[pixel] == expected.flags
    for at in pixel..images.reading_flags.size by images.flags.size {
      expect images.reading_flags[at]
        == (scene.reading_flags[at] | expected.added[at / images.flags.size])
    }

    if expected.fit is some((slope, uncertainty)) {
      expect F64(images.slope[pixel]).is_near(slope, 1e-6 * (slope.abs() + uncertainty))
      expect F64(images.uncertainty[pixel]).is_near(uncertainty, 1e-6 * uncertainty)
    } else {
      expect images.has_no_number(pixel)
    }
  }
}
