// What the caller passes in, and the checks on it. They fail instead of being `where` clauses, so
// that C gets an error for a mistake, and not an abort.

import ./layout { Layout }

// An exposure as the stages see it: what's in C's `Exposure`, and which readings are ruled out.
pub data Stack {
  layout: Layout,
  frames: Int,
  frame_seconds: F64,
  readings: [u16],
  // An item for each frame, and one for each reading. Either is empty if it wasn't given.
  lost_frames: [Bool] = [],
  reading_flags: [u8] = [],
}

// What's known of each pixel. Each array is an image, laid out like one frame.
pub data Calibration {
  // A raw reading at or above this is saturated.
  saturation: [u16],
  // Electrons per count.
  gain: [F32],
  // The standard deviation of a single reading, in counts.
  read_noise: [F32],
  // What an empty pixel reads. It may be left empty if `nonlinearity` is, and fullness isn't asked
  // for.
  bias: [F32] = [],
  // Any number of images, one after another, which hold the coefficients c2, c3 and so on. A signal
  // of s counts above the bias is corrected to s + c2 * s^2 + c3 * s^3 + ...
  nonlinearity: [F32] = [],
}

// The choices that a pipeline may want to tune. Start from `default_options`.
pub data Options {
  // A rise is a jump if it's more than this many standard deviations from its pixel's mean rise.
  // Infinity turns the search off.
  jump_threshold: F64 = 4.5,
  // A row's drift is measured in its side columns, and in those of this many rows above and below.
  row_smoothing: Int = 5,
}

// Why a call was refused.
pub table Problem        | message: Str {
  bad_shape              | "width and height must be at least 1, and frames can't be negative"
  bad_border             | "the border must fit in the frame, and no side of it can be negative"
  bad_channels           | "channels must be at least 1, and divide the width"
  bad_frame_seconds      | "frame_seconds must be positive and finite"
  bad_readings_size      | "readings must have width * height * frames items"
  bad_calibration_size   | "a calibration array doesn't have an item for each pixel"
  bad_jump_threshold     | "jump_threshold must be positive"
  bad_row_smoothing      | "row_smoothing can't be negative"
  bad_image_size         | "slope, uncertainty and flags must each have width * height items"
  bad_lost_frames_size   | "lost_frames must be empty, or have an item for each frame"
  bad_reading_flags_size | "reading_flags must be empty, or have width * height * frames items"
  bad_bias_size          | "fullness needs a bias for each pixel"
  bad_fullness_size      | "fullness must have width * height items"
}

pub spec fn Stack.is_valid(self) -> Bool {
  @layout.is_valid()
    and @frames >= 0
    and @readings.size == @area() * @frames
    and (@lost_frames.size == 0 or @lost_frames.size == @frames)
    and (@reading_flags.size == 0 or @reading_flags.size == @readings.size)
    and @frame_seconds > 0.0
    and @frame_seconds.is_finite()
}

pub spec fn Calibration.is_valid(self, pixels: Int) -> Bool {
  pixels > 0
    and @saturation.size == pixels
    and @gain.size == pixels
    and @read_noise.size == pixels
    and @nonlinearity.size % pixels == 0
    and (@bias.size == pixels or (@bias.size == 0 and @nonlinearity.size == 0))
}

pub spec fn Options.is_valid(self) -> Bool { @jump_threshold > 0.0 and @row_smoothing >= 0 }

// Returns the number of pixels in a frame.
pub fn Stack.check(self) -> Size fails Problem {
  claim succeeds == @is_valid()
  claim if succeeds { result > 0 and result == @area() }

  Layout { width, height, border, channels } = @layout
  if width < 1 or height < 1 or @frames < 0 { fail :bad_shape }
  if not fits(border.top, border.bottom, height) { fail :bad_border }
  if not fits(border.left, border.right, width) { fail :bad_border }
  if channels < 1 or width % channels != 0 { fail :bad_channels }
  if not is_positive(@frame_seconds) { fail :bad_frame_seconds }

  pixels = width.checked_mul(height) else fail :bad_shape
  if pixels.checked_mul(@frames) != @readings.size { fail :bad_readings_size }
  if not @lost_frames.is_empty() and @lost_frames.size != @frames { fail :bad_lost_frames_size }
  if not @reading_flags.is_empty() and @reading_flags.size != @readings.size {
    fail :bad_reading_flags_size
  }

  Size.of(pixels) else fail :bad_shape
}

fn fits(near: Int, far: Int, length: Int) -> Bool {
  0 <= near <= length and 0 <= far <= length - near
}

pub spec fn Stack.area(self) -> Int { @layout.area() }

// One frame's readings.
pub inline fn Stack.frame(self, frame: Size) -> [u16] {
  proved require @is_valid() and frame < @frames

  @readings.chunk(frame, @layout.width * @layout.height)
}

pub fn Calibration.check(self, pixels: Size) fails Problem {
  require pixels > 0
  claim succeeds == @is_valid(pixels)

  if @saturation.size != pixels or @gain.size != pixels or @read_noise.size != pixels {
    fail :bad_calibration_size
  }

  has_enough_bias = @bias.size == pixels or (@bias.is_empty() and @nonlinearity.is_empty())
  if not has_enough_bias or @nonlinearity.size % pixels != 0 { fail :bad_calibration_size }
}

pub fn Options.check(self) fails Problem {
  claim succeeds == @is_valid()

  if not (@jump_threshold > 0.0) { fail :bad_jump_threshold }
  if @row_smoothing < 0 { fail :bad_row_smoothing }
}

// Whether a number is above zero and finite.
pub inline fn is_positive(number: F64) -> Bool { 0.0 < number < F64.infinity() }
