// Single readings and whole frames that the caller rules out.

import ../core/layout { Border, Layout }
import ../core/quality { flag_drift_unmeasured, flag_jump, flag_saturated, flag_unknown }
import ./checks { Expected, expect_flags, expect_lit, shown }
import ./scene { Images, Scene, square }

// Stands for a reading that's ruled out by its own flag.
const gap = -1

// One pixel, with frames a second apart. Its readings that are ruled out have `holds` in them.
fn pixel(ramp: [Int], holds: u16 = 0) -> Scene {
  var scene = Scene { ..Scene.of_ramp(ramp.map(reading => max(reading, 0))), frame_seconds: 1.0 }
  scene.rule_out(holds, (frame, _, _) => ramp[frame] == gap)
  scene
}

const faint = [1000, 1005, gap, 1015, 1020, 1025, 1030]

test "a reading that's ruled out makes no jump and ends no ramp, whatever it holds" {
  var scene = pixel(faint, each(u16(0), 1050, 65_535))
  expect shown(scene.fit()) == ("5.00 ± 2.04", 0)
  expect scene.fit().reading_flags == [0, 0, 1, 0, 0, 0, 0]

  scene.reading_flags = []
  scene.lost_frames = faint.map(reading => reading == gap)
  expect shown(scene.fit()) == ("5.00 ± 2.04", 0)
}

test "the same readings count if they aren't ruled out" {
  expect shown(Scene { ..pixel(faint, 0), reading_flags: [] }.fit()) == ("5.00 ± 4.35", flag_jump)
  expect shown(Scene { ..pixel(faint, 1050), reading_flags: [] }.fit()) == ("3.60 ± 1.97", 0)
  expect shown(Scene { ..pixel(faint, 65_535), reading_flags: [] }.fit())
    == ("5.00 ± 14.23", flag_saturated)
}

test "the rise across a gap counts, over the time that it took" {
  expect shown(pixel([1000, 1031, 1037, gap, gap, 1094, 1128, 1135]).fit()) == ("19.29 ± 1.97", 0)
  expect shown(pixel([1000, 6000, gap, gap, gap, 26_000, 31_000]).fit()) == ("5000.00 ± 20.54", 0)
}

test "a jump in a gap is cut" {
  images = pixel([1000, 1100, 1200, gap, 4400, 4500, 4600]).fit()
  expect shown(images) == ("100.00 ± 6.12", flag_jump)
  expect images.reading_flags == [0, 0, 0, 1, 4, 0, 0]
}

test "a pixel can keep just the rise across its gap" {
  images = pixel([1000, 1500, gap, gap, gap, gap, gap, gap, 2200]).fit()
  expect shown(images) == ("100.00 ± 3.35", flag_jump)
  expect images.reading_flags == [0, 4, 1, 1, 1, 1, 1, 1, 0]
}

test "every reading from saturation onward is marked, and a second call changes nothing" {
  var scene = pixel([1000, 21_000, 41_000, 60_000, 0, 59_000])
  scene.reading_flags = [0, 128, 4, 0, 1, 0]
  var images = scene.fit()
  expect shown(images) == ("20000.00 ± 71.06", flag_saturated)
  expect images.reading_flags == [0, 128, 4, 2, 3, 2]

  scene.fit_into(edit images)
  expect images == scene.fit()
}

test "a lost frame's readings get no flag for being lost" {
  var scene = pixel([1000, 0, 1200, 1300, 60_000, 0])
  scene.lost_frames = [false, true, false, false, false, true]
  expect scene.fit().reading_flags == [0, 0, 0, 0, 2, 2]
}

test "a badly calibrated pixel's readings get no jump, lit or border" {
  var scene =
    Scene.new(5, 1, 5, (frame, x, _) => if x % 4 == 0 and frame >= 2 { 4000 } else { 1000 })
  scene.border = Border { left: 4 }
  scene.rule_out(0, (_, _, _) => false)
  expect scene.fit().reading_flags[10..15] == [4, 0, 0, 0, 4]

  scene.gain.fill(0.0)
  expect scene.fit().reading_flags == scene.reading_flags
}

test "a pixel that's unknown for its gaps is still searched" {
  images = pixel([1000, gap, 1200, gap, 4400, gap, 4600]).fit()
  expect images.flags == [flag_unknown | flag_jump]
  expect images.reading_flags == [0, 1, 0, 1, 4, 1, 0]
}

// README.md gives this limit.
test "a hit in a long gap has to be large to be found" {
  (hit, flags) = each((440, u32(0)), (470, flag_jump))
  expect pixel([1000, 1000] + List.filled(8, gap) + [1000 + hit, 1000 + hit]).fit().flags == [flags]
}

test "a pixel still needs usable readings in two neighboring frames" {
  images = pixel([1000, gap, 1200, gap, 1400]).fit()
  expect images.flags == [flag_unknown] and images.has_no_number(0)
  expect shown(pixel([gap, 1100, 1200, gap]).fit()) == ("100.00 ± 15.81", 0)
}

// Two channels, with a border of four. The left one steps up in frame 5.
fn field() -> Scene {
  var scene = Scene.steady(Layout { ..square, channels: 2 }, 10, 5, 1000)
  scene.add((frame, x, _) => if x < 24 and frame >= 5 { 500 } else { 0 })
  scene
}

fn losing(lost: Int) -> Scene {
  var scene = field()
  scene.rule_out(0, (frame, _, _) => frame == lost)
  Scene { ..scene, reading_flags: [], lost_frames: List.filled_by(10, frame => frame == lost) }
}

const right = Expected { slope: 5.0, uncertainty: 1.23 }

test "drift is measured across a frame that's ruled out, by either means or both" {
  lost = losing(5)
  expect_lit(lost, right)
  expect_flags(lost, (_, _) => 0)
  images = lost.fit()
  for at in 0..48 * 48 {
    expect lost.is_lit(at % 48, at / 48) or shown(images, at).0 == "0.00 ± 1.10"
  }

  var flagged = if each(true, false) { field() } else { losing(5) }
  flagged.rule_out(0, (frame, _, _) => frame == 5)
  expect Images { ..flagged.fit(), reading_flags: [] } == images
}

test "a lost first frame leaves no drift unmeasured" {
  expect_lit(losing(0), Expected { ..right, uncertainty: 1.42 })
  expect_flags(losing(0), (_, _) => 0)
}

test "the rest of a pool measures the drift that a packet of its rows missed" {
  var scene = field()
  scene.rule_out(0, (frame, _, y) => frame == 5 and y < 4)
  expect_lit(scene, right)
  expect_flags(scene, (_, _) => 0)
}

// README.md gives this limit.
test "a pool that's all ruled out in a frame that isn't skipped is unmeasured" {
  var scene = field()
  scene.rule_out(0, (frame, x, _) => frame == 5 and not (4 <= x < 44))
  expect_lit(scene, Expected { ..right, flags: flag_drift_unmeasured })
  expect_flags(scene, (_, _) => flag_drift_unmeasured)
}

test "a packet of rows leaves just those unmeasured whose whole pool it has" {
  var scene = field()
  scene.rule_out(0, (frame, _, y) => frame == 5 and 20 <= y <= 30)
  expect_flags(scene, (_, y) => if y == 25 { flag_drift_unmeasured } else { 0 })
}

test "a hit on the border during a lost frame is cut, and stays out of the drift" {
  // The track has just under half of a row's pool, which is too many to pass for outliers.
  var scene = losing(5)
  scene.add((frame, x, y) => if frame > 5 and x < 4 and 15 <= y < 25 { 300 } else { 0 })
  expect_lit(scene, right)
  expect_flags(scene, (x, y) => if x < 4 and 15 <= y < 25 { flag_jump } else { 0 })
}

test "reading flags or lost frames of the wrong size are refused, and nothing is written" {
  scene = pixel(faint)
  (short, long) = (
    Scene { ..scene, reading_flags: List.filled(6, u8(128)) },
    Scene { ..scene, lost_frames: List.filled(8, false) },
  )

  var images = short.unfitted()
  expect short.fit_into(edit images) fails :bad_reading_flags_size
  expect images == short.unfitted()

  images = long.unfitted()
  expect long.fit_into(edit images) fails :bad_lost_frames_size
  expect images == long.unfitted()
}
