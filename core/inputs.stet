// What the caller passes in, and the checks on it. They fail instead of being `where` clauses, so
// that C gets an error for a mistake, and not an abort.

import ./block { lanes }

// How many unlit rows or columns a frame has on each side. `top` is the side where y is 0.
pub data Border { top: Int = 0, bottom: Int = 0, left: Int = 0, right: Int = 0 }

// The fields of ramps.stet's `Exposure`, and which of its readings are ruled out.
pub data Exposure {
  width: Int,
  height: Int,
  frames: Int,
  frame_seconds: F64,
  readings: [u16],
  border: Border = Border {},
  channels: Int = 1,
  // An item for each frame, and one for each reading. Either is empty if it wasn't given.
  lost_frames: [Bool] = [],
  reading_flags: [u8] = [],
}

// What's known of each pixel. Each array is an image, laid out like one frame.
pub data Calibration {
  // A raw reading at or above this is saturated.
  saturation: [u16],
  // Electrons per count.
  gain: [F32],
  // The standard deviation of a single reading, in counts.
  read_noise: [F32],
  // What an empty pixel reads. It may be left empty if `nonlinearity` is, and fullness isn't asked
  // for.
  bias: [F32] = [],
  // Any number of images, one after another, which hold the coefficients c2, c3 and so on. A signal
  // of s counts above the bias is corrected to s + c2 * s^2 + c3 * s^3 + ...
  nonlinearity: [F32] = [],
}

// The choices that a pipeline may want to tune. Start from `default_options`.
pub data Options {
  // A rise is a jump if it's more than this many standard deviations from its pixel's mean rise.
  // Infinity turns the search off.
  jump_threshold: F64 = 4.5,
  // A row's drift is measured in its side columns, and in those of this many rows above and below.
  row_smoothing: Int = 5,
}

// Why a call was refused.
pub table Problem        | message: Str {
  bad_shape              | "width and height must be at least 1, and frames can't be negative"
  bad_border             | "the border must fit in the frame, and no side of it can be negative"
  bad_channels           | "channels must be at least 1, and divide the width"
  bad_frame_seconds      | "frame_seconds must be positive and finite"
  bad_readings_size      | "readings must have width * height * frames items"
  bad_calibration_size   | "a calibration array doesn't have an item for each pixel"
  bad_jump_threshold     | "jump_threshold must be positive"
  bad_row_smoothing      | "row_smoothing can't be negative"
  bad_image_size         | "slope, uncertainty and flags must each have width * height items"
  bad_lost_frames_size   | "lost_frames must be empty, or have an item for each frame"
  bad_reading_flags_size | "reading_flags must be empty, or have width * height * frames items"
  bad_bias_size          | "fullness needs a bias for each pixel"
  bad_fullness_size      | "fullness must have width * height items"
}

pub spec fn Exposure.is_valid(self) -> Bool {
  @width >= 1
    and @height >= 1
    and @frames >= 0
    and @width * @height <= Size.largest()
    and @readings.size == @width * @height * @frames
    and (@lost_frames.size == 0 or @lost_frames.size == @frames)
    and (@reading_flags.size == 0 or @reading_flags.size == @readings.size)
    and @border.top >= 0
    and @border.bottom >= 0
    and @border.top + @border.bottom <= @height
    and @border.left >= 0
    and @border.right >= 0
    and @border.left + @border.right <= @width
    and @channels >= 1
    and @width % @channels == 0
    and @frame_seconds > 0.0
    and @frame_seconds.is_finite()
}

pub spec fn Calibration.is_valid(self, pixels: Int) -> Bool {
  pixels > 0
    and @saturation.size == pixels
    and @gain.size == pixels
    and @read_noise.size == pixels
    and @nonlinearity.size % pixels == 0
    and (@bias.size == pixels or (@bias.size == 0 and @nonlinearity.size == 0))
}

pub spec fn Options.is_valid(self) -> Bool { @jump_threshold > 0.0 and @row_smoothing >= 0 }

// Returns the number of pixels in a frame.
pub fn Exposure.check(self) -> Size fails Problem {
  claim succeeds == @is_valid()
  claim if succeeds { result > 0 and result == @area() }

  if @width < 1 or @height < 1 or @frames < 0 { fail :bad_shape }
  if not fits(@border.top, @border.bottom, @height) { fail :bad_border }
  if not fits(@border.left, @border.right, @width) { fail :bad_border }
  if @channels < 1 or @width % @channels != 0 { fail :bad_channels }
  if not is_positive(@frame_seconds) { fail :bad_frame_seconds }

  pixels = @width.checked_mul(@height) else fail :bad_shape
  if pixels.checked_mul(@frames) != @readings.size { fail :bad_readings_size }
  if not @lost_frames.is_empty() and @lost_frames.size != @frames { fail :bad_lost_frames_size }
  if not @reading_flags.is_empty() and @reading_flags.size != @readings.size {
    fail :bad_reading_flags_size
  }

  Size.of(pixels) else fail :bad_shape
}

fn fits(near: Int, far: Int, length: Int) -> Bool {
  0 <= near <= length and 0 <= far <= length - near
}

pub spec fn Exposure.area(self) -> Int { @width * @height }

// The same frame, border and channels, with no readings.
pub fn Exposure.layout(self) -> Exposure {
  Exposure { ..self, frames: 0, readings: [], lost_frames: [], reading_flags: [] }
}

pub inline fn Exposure.channel_width(self) -> Int {
  proved require @is_valid()
  claim result >= 1 and result * @channels == @width

  @width / @channels
}

pub inline fn Exposure.channel_of(self, x: Int) -> Int {
  proved require @is_valid() and 0 <= x < @width
  claim 0 <= result < @channels

  x / @channel_width()
}

pub spec fn Exposure.is_lit(self, x: Int, y: Int) -> Bool {
  @border.left <= x < @width - @border.right and @border.top <= y < @height - @border.bottom
}

// Whether row `y` is in the top or the bottom border.
pub inline fn Exposure.is_end(self, y: Int) -> Bool {
  proved require @is_valid()

  y < @border.top or y >= @height - @border.bottom
}

pub inline fn Exposure.has_sides(self) -> Bool {
  proved require @is_valid()

  @border.left + @border.right > 0
}

pub inline fn Exposure.has_only_sides(self) -> Bool {
  proved require @is_valid()

  @border.top + @border.bottom == 0 and @has_sides()
}

// A stripe has several channels, and only side columns to tell them apart by.
pub inline fn Exposure.is_stripe(self) -> Bool {
  proved require @is_valid()

  @channels > 1 and @has_only_sides()
}

// Whether row `y`'s border pixels are in their channels' pools.
pub inline fn Exposure.measures_channels(self, y: Int) -> Bool {
  proved require @is_valid()

  @is_end(y) or @is_stripe()
}

// Where row `y`'s lit pixels start and end.
pub inline fn Exposure.lit_columns(self, y: Int) -> (Int, Int) {
  proved require @is_valid()

  (@border.left, if @is_end(y) { @border.left } else { @width - @border.right })
}

// The column of row `y`'s border pixel number `at`, counting from the left.
pub inline fn Exposure.border_column(self, y: Int, at: Size) -> Int {
  proved require @is_valid()

  (start, end) = @lit_columns(y)
  if at < start { at } else { at + (end - start) }
}

// Which of row `y`'s border pixels is in side column number `side`, counting from the left.
pub inline fn Exposure.side_index(self, y: Int, side: Size) -> Int {
  proved require @is_valid() and side < @border.left + @border.right

  between = @width - @border.left - @border.right
  if side >= @border.left and @is_end(y) { side + between } else { side }
}

// Where a channel's pixels start and end among row `y`'s border pixels.
pub inline fn Exposure.border_in_channel(self, y: Int, channel: Size) -> (Int, Int) {
  proved require @is_valid() and channel < @channels

  (start, end) = @lit_columns(y)
  first = channel * @channel_width()
  (references_before(first, start, end), references_before(first + @channel_width(), start, end))
}

// How many of a row's border pixels are to the left of column `x`.
pub inline fn references_before(x: Size, lit_start: Size, lit_end: Size) -> Int {
  min(x, lit_start) + max(x - lit_end, 0)
}

// Where a block that starts at column `x` ends. It stays inside one channel, so that its pixels
// share their drift, and they're either all lit or all in the border.
pub inline fn Exposure.block_end(self, x: Int, y: Int) -> Int {
  proved require @is_valid() and 0 <= x < @width
  claim x < result <= min(x + lanes, @width)
  claim every other in x..result { @channel_of(other) == @channel_of(x) }

  (start, end) = @lit_columns(y)
  edge = if x < start { start } else if x < end { end } else { @width }
  min(min(x + lanes, edge), (@channel_of(x) + 1) * @channel_width())
}

// One frame's readings.
pub inline fn Exposure.frame(self, frame: Size) -> [u16] {
  proved require @is_valid() and frame < @frames

  @readings.chunk(frame, @width * @height)
}

pub fn Calibration.check(self, pixels: Size) fails Problem {
  require pixels > 0
  claim succeeds == @is_valid(pixels)

  if @saturation.size != pixels or @gain.size != pixels or @read_noise.size != pixels {
    fail :bad_calibration_size
  }

  has_enough_bias = @bias.size == pixels or (@bias.is_empty() and @nonlinearity.is_empty())
  if not has_enough_bias or @nonlinearity.size % pixels != 0 { fail :bad_calibration_size }
}

pub fn Options.check(self) fails Problem {
  claim succeeds == @is_valid()

  if not (@jump_threshold > 0.0) { fail :bad_jump_threshold }
  if @row_smoothing < 0 { fail :bad_row_smoothing }
}

// Whether a number is above zero and finite.
pub inline fn is_positive(number: F64) -> Bool { 0.0 < number < F64.infinity() }
