import ./gaps { frame_before }

// Returns a lone border pixel's rise at each frame.
fn rises_of(readings: [u16], flags: u32) -> List<F64?> {
  stack = Stack {
    layout: Layout { width: 1, height: 1 },
    frames: readings.size,
    frame_seconds: 1.0,
    readings,
  }

  levels = [u16(100)]
  calibration = Calibration { saturation: levels, gain: [], read_noise: [] }
  reference = Reference.new(stack, calibration, [flags], 0)
  each_rise(reference, stack)
}

fn each_rise(reference: Reference, stack: Stack) -> List<F64?> {
  List.filled_by(stack.frames, frame => {
    reference.rise(stack, try frame_before(stack, frame), frame)
  })
}

test "a border pixel is used until it first saturates" {
  expect rises_of([10, 15, 12], 0) == [none, 5.0, -3.0]
  expect rises_of([10, 15, 100, 12, 13], 0) == [none, 5.0, none, none, none]
}

test "a border pixel's jump is left out, and its other rises still count" {
  readings = [u16(10), 15, 90, 92]
  stack = Stack { layout: Layout { width: 1, height: 1 }, frames: 4, frame_seconds: 1.0, readings }

  reference = Reference { pixel: 0, end: 4, jumps: [2] }
  expect each_rise(reference, stack) == [none, 5.0, none, 2.0]
}

test "a border pixel that the caller ruled out isn't used" {
  expect rises_of([10, 15, 12], flag_do_not_use) == [none, none, none]
  expect rises_of([10, 15, 12], ~flag_do_not_use) == [none, 5.0, -3.0]
}

test "a border pixel's rise counts across a skipped frame, and across no other gap" {
  // Frame 1 is skipped, and in frame 3 just the first of two pixels is ruled out.
  readings = [u16(10), 0, 999, 0, 15, 0, 999, 0, 17, 0, 20, 0]
  reading_flags = [u8(0), 0, 1, 1, 0, 0, 1, 0, 0, 0, 0, 0]
  stack = Stack {
    layout: Layout { width: 2, height: 1 },
    frames: 6,
    frame_seconds: 1.0,
    readings,
    reading_flags,
  }

  levels = [u16(100), 100]
  calibration = Calibration { saturation: levels, gain: [], read_noise: [] }
  reference = Reference.new(stack, calibration, [0, 0], 0)
  expect each_rise(reference, stack) == [none, none, 5.0, none, none, 3.0]
}
