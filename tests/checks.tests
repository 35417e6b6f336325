// Checks on a fit's images, for the tests to share.

import ./plain
import ./scene { Images, Scene }

pub fn bits(image: [F32]) -> List<u32> { image.map(value => value.bits()) }

pub fn expect_same_images(first: Images, second: Images) {
  expect bits(first.slope) == bits(second.slope)
  expect bits(first.uncertainty) == bits(second.uncertainty)
  expect first.flags == second.flags
}

pub fn expect_plain_answers(scene: Scene) {
  images = scene.fit()
  for pixel, expected in plain.answers(scene) {
    expect images.flags[pixel] == expected.flags
    for at in pixel..images.reading_flags.size by images.flags.size {
      expect images.reading_flags[at]
        == (scene.reading_flags[at] | expected.added[at / images.flags.size])
    }

    if expected.fit is some((slope, uncertainty)) {
      expect F64(images.slope[pixel]).is_near(slope, 1e-6 * (slope.abs() + uncertainty))
      expect F64(images.uncertainty[pixel]).is_near(uncertainty, 1e-6 * uncertainty)
    } else {
      expect images.has_no_number(pixel)
    }
  }
}
