// Drift that grows evenly down the frame.

import ../core/inputs { Border }
import ../core/quality { flag_do_not_use, flag_drift_unmeasured, flag_jump }
import ./scene { Scene }

const all_round = Border { top: 4, bottom: 4, left: 4, right: 4 }

// Ten frames a second apart. From frame 5 on, row y reads `drift(y)` more.
fn tilted(side: Size, border: Border, light: Int, drift: fn(Int) -> Int) -> Scene {
  dark = Scene { ..Scene.new(side, side, 10, (_, _, _) => 5000), border, frame_seconds: 1.0 }
  var scene = copy dark
  scene.add((frame, x, y) => {
    (if dark.is_lit(x, y) { light * frame } else { 0 }) + if frame >= 5 { drift(y) } else { 0 }
  })

  scene
}

fn expect_lit(scene: Scene, slope: F32, flags: u32 = 0) {
  images = scene.fit()
  for pixel in 0..scene.flags.size {
    if not scene.is_lit(pixel % scene.width, pixel / scene.width) { continue }
    expect images.flags[pixel] == flags
    expect images.slope[pixel].is_near(slope, 0.005)
  }
}

test "a tilt is subtracted in the outermost rows too" {
  expect_lit(tilted(48, each(all_round, Border { left: 4, right: 4 }), 5, y => 40 * y), 5.0)
}

test "a tilt is subtracted around rows whose side pixels are ruled out" {
  var scene = tilted(48, all_round, 5, y => 40 * y)
  for y in 20..=23 {
    for x in [0, 1, 2, 3, 44, 45, 46, 47] { scene.flags[y * 48 + x] = flag_do_not_use }
  }

  expect_lit(scene, 5.0)
}

type Loss = ruled_out | one_reading | hit

test "under a tilt, losing two opposite corners spoils nothing else" {
  (tilt, loss) = (each(8, 2), each(Loss.all))
  var scene = Scene { ..tilted(128, all_round, 100, y => tilt * y), channels: 4 }
  corners = [127, 127 * 128]
  match loss {
    :ruled_out => for pixel in corners { scene.flags[pixel] = flag_do_not_use }
    :one_reading => scene.rule_out(0, (frame, x, y) => frame == 5 and corners.has(y * 128 + x))
    :hit => scene.add((frame, x, y) => {
      if frame < 5 or not corners.has(y * 128 + x) { 0 } else if y == 0 { 5000 } else { -3000 }
    })
  }

  expect_lit(scene, 100.0)
  for pixel, flags in scene.fit().flags {
    expect ((flags & flag_jump) != 0) == (loss is :hit and corners.has(pixel))
  }
}

// README.md gives this limit.
test "with no side columns, a tilt is left in, or is taken for jumps" {
  ends = Border { top: 4, bottom: 4 }
  images = tilted(48, ends, 5, y => 500 + y).fit()
  expect images.flags.all(flags => flags == 0)
  expect images.slope[4 * 48].is_near(2.06, 0.005) and images.slope[43 * 48].is_near(7.91, 0.005)

  expect_lit(tilted(48, ends, 5, y => 500 + 4 * y), 5.0, flag_jump | flag_drift_unmeasured)
}
