import ./layout { Layout }

fn known(ramp: [Numbers]) -> List<F64?> {
  ramp.map(item => if item[0].is_nan() { none } else { some(item[0]) })
}

// What's read from a single pixel, with none for a blank.
data Read { end: Int, has_pair: Bool, rises: List<F64?>, lengths: List<F64?> }

fn read_with(readings: [u16], saturation: u16, lost_frames: [Bool], reading_flags: [u8]) -> Read {
  frames = readings.size
  stack = Stack {
    layout: Layout { width: 1, height: 1 },
    frames,
    frame_seconds: 1.0,
    readings,
    lost_frames,
    reading_flags,
  }

  _ = stack.check()
  levels = [saturation]
  calibration = Calibration { saturation: levels, gain: [], read_noise: [] }
  var rises = List.filled(frames, [0.0; lanes]), gaps = Gaps { frames }
  span = Span { first: 0, size: 1 }
  gaps.load(stack, span)
  ends = read_into(
    edit rises,
    stack,
    calibration,
    Curves.new(calibration, 1),
    List.filled(frames, 0.0),
    span,
    gaps,
  )

  Read {
    end: ends[0],
    has_pair: gaps.first_pairs[0] < ends[0],
    rises: known(rises),
    lengths: known(gaps.lengths),
  }
}

// Returns a single pixel's number of usable readings, and its rises.
fn read_one(readings: [u16], saturation: u16) -> (Int, List<F64?>) {
  found = read_with(readings, saturation, [], [])
  (found.end, found.rises)
}

test "a rise is the difference between two readings in a row" {
  expect read_one([10, 30, 25], 100) == (3, [none, 20.0, -5.0])
  expect read_one([], 100) == (0, [])
}

test "a reading at the saturation level is saturated" {
  expect read_one([10, 99, 100], 100) == (2, [none, 89.0, none])
  expect read_one([65534, 65535], 65535) == (1, [none, none])
}

test "readings that fall back after saturation stay unusable" {
  expect read_one([10, 30, 200, 40, 50], 100) == (2, [none, 20.0, none, none, none])
  expect read_one([100, 10, 20], 100) == (0, [none, none, none])
}

test "a rise spans the readings that are ruled out, by either means, whatever they hold" {
  x = each(u16(0), 20, 65_535)
  lost = [false, false, false, true, false, false]
  expect read_with([x, 10, x, x, 40, 45], 100, lost, [1, 0xfe, 0xff, 0, 0, 0]) == Read {
    end: 6,
    has_pair: true,
    rises: [none, none, none, none, 30.0, 5.0],
    lengths: [1.0, none, none, none, 3.0, 1.0],
  }
}

test "readings on the two sides of a gap aren't a pair" {
  expect not read_with([10, 0, 20, 0, 30, 100], 100, [], [0, 1, 0, 1, 0, 0]).has_pair
}
