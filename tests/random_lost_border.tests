// Draws the loss of top and bottom pixels, and checks that the rest of the border still measures
// the drift.

import random

import ../core/layout { Border, Layout }
import ./checks { Expected, expect_lit }
import ./drawing { light, lit_scene }
import ./scene { Loss, Scene }

// Each channel and each row has its own drift. There's no noise, so the right slope is exact.
fn exact_scene(channels: Int, channel_width: Int, edit rng: random.Rng) -> Scene {
  (width, height, frames) = (channels * channel_width, rng.between(8, 14), rng.between(2, 7))
  border = Border {
    top: rng.between(1, 3),
    bottom: rng.between(0, 3),
    left: rng.between(1, 3),
    right: rng.between(0, 3),
  }

  var scene = lit_scene(Layout { width, height, border, channels }, frames)
  scene.options.row_smoothing = 0
  for frame in 0..frames {
    by_channel = List.filled_by(channels, _ => rng.between(-1000, 1000))
    by_row = List.filled_by(height, _ => rng.between(-10, 10))
    scene.add_in(frame, (x, y) => by_channel[x / channel_width] + by_row[y])
  }

  scene
}

// A loss that leaves a pixel no more rises.
fn lasting_loss(scene: Scene, edit rng: random.Rng) -> Loss {
  if rng.chance(0.5) { :pixel_ruled_out } else { :saturated(rng.between(0, scene.frames - 1)) }
}

fn end_rows(scene: Scene) -> List<Int> {
  List.filled_by(scene.height, y => y).filter(y => not scene.is_lit(scene.border.left, y))
}

test "one channel needs nothing from its top and bottom rows" (seed: u64) {
  var rng = random.new(seed)
  var scene = exact_scene(1, rng.between(7, 12), edit rng)
  share = each(0.5, 1.0)
  for y in end_rows(scene) {
    for x in 0..scene.width {
      if rng.chance(share) {
        scene.lose(y * scene.width + x, lasting_loss(scene, edit rng))
      }
    }
  }

  expect_lit(scene, Expected { slope: F64(light) / scene.frame_seconds, within: 0.001 })
}

test "gaps in the top and bottom rows bias no channel, so long as one of those rows is whole" (
  seed: u64,
) {
  var rng = random.new(seed)
  var scene = exact_scene(rng.between(2, 4), 2 * rng.between(6, 8), edit rng)
  (width, ends) = (scene.width, end_rows(scene))
  whole = rng.choice(ends) else panic("there's a top row")
  for y in ends {
    shares = List.filled_by(scene.channels, _ => if y == whole { 0.0 } else { 1.5 * rng.float() })

    // Pixels go in pairs, whose noise hides the rows' drift but cancels in a mean.
    for x in 0..width by 2 {
      noise = List.filled_by(scene.frames, frame => rng.between(8, 10) * (frame % 2 * 2 - 1))
      is_in_sides = x < scene.border.left or x + 1 >= width - scene.border.right
      if not is_in_sides {
        scene.add((frame, column, row) => {
          if row == y and column / 2 == x / 2 { noise[frame] * (column % 2 * 2 - 1) } else { 0 }
        })
      }

      if rng.chance(shares[x * scene.channels / width]) {
        loss = lasting_loss(scene, edit rng)
        for column in [x, x + 1] { scene.lose(y * width + column, loss) }
      }
    }
  }

  expect_lit(scene, Expected { slope: F64(light) / scene.frame_seconds, within: 0.001 })
}
