// Drift that grows evenly down the frame.

import ../core/layout { Border, Layout }
import ../core/quality {
  flag_bad_calibration, flag_do_not_use, flag_drift_unmeasured, flag_jump, flag_unknown,
}
import ./checks { Expected, expect_each_lit, expect_flags, expect_lit }
import ./scene { Hit, Loss, Scene, square }

// Ten frames. From frame 5 on, row y reads `drift(y)` more.
fn tilted(layout: Layout, drift: fn(Int) -> Int, light: Int = 5) -> Scene {
  var scene = Scene.steady(layout, 10, light)
  scene.add((frame, _, y) => if frame >= 5 { drift(y) } else { 0 })
  scene
}

const only_sides = Layout { ..square, border: Border { left: 4, right: 4 } }

const faint = Expected { slope: 5.0, uncertainty: 1.23 }

test "a tilt is subtracted in the outermost rows too" {
  expect_lit(tilted(each(square, only_sides), y => 40 * y), faint)
}

test "a tilt is subtracted around rows whose side pixels are ruled out" {
  var scene = tilted(square, y => 40 * y)
  for y in 20..=23 {
    for x in [0, 1, 2, 3, 44, 45, 46, 47] { scene.flags[y * 48 + x] = flag_do_not_use }
  }

  expect_lit(scene, faint)
}

test "a tilt that comes in a lost frame is subtracted" {
  var scene = tilted(square, y => 40 * y)
  scene.readings[5 * 48 * 48..6 * 48 * 48].fill(65_535)
  scene.lost_frames = List.filled_by(10, frame => frame == 5)
  expect_lit(scene, faint)
}

test "a row whose whole pool is ruled out is flagged, and still has the tilt subtracted" {
  var scene = tilted(square, y => 40 * y)
  for y in 20..=30 {
    for x in [0, 1, 2, 3, 44, 45, 46, 47] { scene.flags[y * 48 + x] = flag_do_not_use }
  }

  expect_each_lit(scene, (_, y) => {
    Expected { ..faint, flags: if y == 25 { flag_drift_unmeasured } else { 0 } }
  })
}

test "a tilt is subtracted in a stripe, whose inner channels take the mean of the others' drift" {
  var scene = tilted(Layout { ..only_sides, channels: 4 }, y => 40 * y)
  scene.add((frame, x, _) => [20, 30, 0, -10][x / 12] * frame)
  expect_each_lit(scene, (x, _) => match x / 12 {
    1 => Expected { slope: 30.0, uncertainty: 1.74, flags: flag_drift_unmeasured }
    2 => Expected { slope: 0.0, uncertainty: 1.10, flags: flag_drift_unmeasured }
    else => faint
  })
}

test "a tilt is subtracted in an exposure of two frames" {
  var scene = Scene.steady(square, 2, 100)
  scene.add((frame, _, y) => 40 * y * frame)
  expect_lit(scene, Expected { slope: 100.0, uncertainty: 15.81 })
}

test "under a tilt, a hit on a border with no read noise is cut, and marks no reading" {
  var scene = tilted(square, y => 40 * y)
  scene.reading_flags.grow_to(scene.readings.size, 0)
  scene.add((frame, x, y) => if frame >= 5 and x < 4 and 20 <= y <= 22 { 3000 } else { 0 })
  for pixel in 0..48 * 48 {
    if not scene.is_lit(pixel % 48, pixel / 48) { scene.read_noise[pixel] = F32.nan() }
  }

  expect_lit(scene, faint)
  expect_flags(scene, (x, y) => if scene.is_lit(x, y) {
    0
  } else {
    flag_bad_calibration | flag_unknown
  })

  expect scene.fit().reading_flags.all(flags => flags == 0)
}

test "under a tilt, losing two opposite corners spoils nothing else" {
  tilt = each(8, 2)
  (upper, lower) = each(
    (Loss.pixel_ruled_out, Loss.pixel_ruled_out),
    (:reading_ruled_out(5), :reading_ruled_out(5)),
    (:hit(Hit { frame: 5, counts: 5000 }), :hit(Hit { frame: 5, counts: -3000 })),
  )

  var scene = tilted(Layout { ..square, width: 128, height: 128, channels: 4 }, y => tilt * y, 100)
  corners = [127, 127 * 128]
  scene.lose(corners[0], upper)
  scene.lose(corners[1], lower)
  expect_lit(scene, Expected { slope: 100.0 })
  for pixel, flags in scene.fit().flags {
    expect ((flags & flag_jump) != 0) == (upper is :hit(_) and corners.has(pixel))
  }
}

// README.md gives this limit.
test "with no side columns, a tilt is left in, or is taken for jumps" {
  ends = Layout { ..square, border: Border { top: 4, bottom: 4 } }
  images = tilted(ends, y => 500 + y).fit()
  expect images.flags.all(flags => flags == 0)
  expect images.slope[4 * 48].is_near(2.06, 0.005) and images.slope[43 * 48].is_near(7.91, 0.005)

  steep = tilted(ends, y => 500 + 4 * y)
  expect_lit(steep, Expected { slope: 5.0, flags: flag_jump | flag_drift_unmeasured })
}

// The slope and flags of the middle of each lit row.
fn lit_rows(scene: Scene) -> (List<F32>, List<u32>) {
  (images, pixels) = (scene.fit(), List.filled_by(40, at => (4 + at) * 48 + 24))
  (pixels.map(pixel => images.slope[pixel]), pixels.map(pixel => images.flags[pixel]))
}

test "a drift that starts partway down the frame isn't taken for a tilt, and doesn't hide one" {
  tilt = each(0, 300, -40)
  scene = tilted(square, y => tilt * y + if y >= 24 { 1000 } else { 0 })
  (slopes, flags) = lit_rows(scene)
  for at, slope in slopes {
    expect slope.is_near(5.0, 0.005)
    expect flags[at] == if 4 + at is 23 | 24 { flag_jump } else { 0 }
  }
}

// README.md gives these sizes.
test "drift that bends faster than the smoothing can follow is partly left in" {
  (is_step, lowest, highest, jumps) = each((true, -1.89, 11.74, 0), (false, -4.09, 13.86, 13))
  scene = tilted(square, y => if is_step { 100 * (y / 24) } else { 40 * (y - 24).abs() })
  (slopes, flags) = lit_rows(scene)
  sorted = slopes.map(slope => F64(slope)).sorted_by(slope => slope)
  expect sorted[0].is_near(lowest, 0.005) and sorted[39].is_near(highest, 0.005)
  expect flags.count(own => own == flag_jump) == jumps
}

// README.md gives this limit.
test "side pixels have to span over a quarter of the frame to show a tilt" {
  (rows, slope) = each((13, F32(5)), (12, 4.25))
  var scene = tilted(Layout { ..square, border: Border { left: 4 } }, y => 2 * y)
  for pixel in rows * 48..48 * 48 {
    if pixel % 48 < 4 { scene.flags[pixel] = flag_do_not_use }
  }

  expect scene.fit().slope[24].is_near(slope, 0.005)
}
