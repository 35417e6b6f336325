// Returns a lone border pixel's rise at each frame.
fn rises_of(readings: [u16], flags: u32) -> List<F64?> {
  exposure = Exposure { width: 1, height: 1, frames: readings.size, frame_seconds: 1.0, readings }
  levels = [u16(100)]
  calibration = Calibration { saturation: levels, gain: [], read_noise: [] }
  reference = Reference.new(exposure, calibration, [flags], 0)
  List.filled_by(readings.size, frame => reference.rise(exposure, frame))
}

test "a border pixel is used until it first saturates" {
  expect rises_of([10, 15, 12], 0) == [none, 5.0, -3.0]
  expect rises_of([10, 15, 100, 12, 13], 0) == [none, 5.0, none, none, none]
}

test "a border pixel's jump is left out, and its other rises still count" {
  readings = [u16(10), 15, 90, 92]
  exposure = Exposure { width: 1, height: 1, frames: 4, frame_seconds: 1.0, readings }
  reference = Reference { pixel: 0, usable: 4, jumps: [2] }
  expect List.filled_by(4, frame => reference.rise(exposure, frame)) == [none, 5.0, none, 2.0]
}

test "a border pixel that the caller ruled out isn't used" {
  expect rises_of([10, 15, 12], flag_do_not_use) == [none, none, none]
  expect rises_of([10, 15, 12], ~flag_do_not_use) == [none, 5.0, -3.0]
}
