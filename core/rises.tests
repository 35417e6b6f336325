// Returns a single pixel's number of usable readings, and its rises, with none for a blank.
fn read_one(readings: [u16], saturation: u16) -> (Int, List<F64?>) {
  exposure = Exposure { width: 1, height: 1, frames: readings.size, frame_seconds: 1.0, readings }
  levels = [saturation]
  calibration = Calibration { saturation: levels, gain: [], read_noise: [] }
  var rises = List.filled(readings.size, [0.0; lanes])
  usable = read_into(
    edit rises,
    exposure,
    calibration,
    Curves.new(calibration, 1),
    List.filled(readings.size, 0.0),
    Span { first: 0, size: 1 },
  )

  (usable[0], rises.map(rise => if rise[0].is_nan() { none } else { some(rise[0]) }))
}

test "a rise is the difference between two readings in a row" {
  expect read_one([10, 30, 25], 100) == (3, [none, 20.0, -5.0])
  expect read_one([], 100) == (0, [])
}

test "a reading at the saturation level is saturated" {
  expect read_one([10, 99, 100], 100) == (2, [none, 89.0, none])
  expect read_one([65534, 65535], 65535) == (1, [none, none])
}

test "readings that fall back after saturation stay unusable" {
  expect read_one([10, 30, 200, 40, 50], 100) == (2, [none, 20.0, none, none, none])
  expect read_one([100, 10, 20], 100) == (0, [none, none, none])
}
