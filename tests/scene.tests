// A made-up detector and exposure, which owns its arrays so that a test can edit them.

import ../core/inputs { Calibration, Options, Stack }
import ../core/layout { Border, Layout }
import ../core/quality { flag_do_not_use }
import ../ramps

pub data Scene {
  width: Size,
  height: Size,
  frames: Size,
  frame_seconds: F64,
  readings: List<u16>,
  saturation: List<u16>,
  gain: List<F32>,
  read_noise: List<F32>,
  flags: List<u32>,
  border: Border = Border {},
  channels: Int = 1,
  bias: List<F32> = [],
  nonlinearity: List<F32> = [],
  options: Options = Options {},
  lost_frames: List<Bool> = [],
  reading_flags: List<u8> = [],
}

pub data Images {
  slope: List<F32>,
  uncertainty: List<F32>,
  flags: List<u32>,
  reading_flags: List<u8>,
}

// A scene whose readings are `reading(frame, x, y)`, with a frame every two seconds.
pub fn Scene.new(
  width: Size,
  height: Size,
  frames: Size,
  reading: fn(Int, Int, Int) -> Int,
) -> Scene {
  pixels = width * height
  Scene {
    width,
    height,
    frames,
    frame_seconds: 2.0,
    readings: List.filled_by(
      pixels * frames,
      i => u16(reading(i / pixels, i % width, i % pixels / width)),
    ),
    saturation: List.filled(pixels, u16(60_000)),
    gain: List.filled(pixels, F32(2)),
    read_noise: List.filled(pixels, F32(10)),
    flags: List.filled(pixels, u32(0)),
  }
}

// A frame each second. Every pixel starts at `start`, and the lit ones gain `light` in each frame.
pub fn Scene.steady(layout: Layout, frames: Size, light: Int, start: Int = 5000) -> Scene {
  Layout { width, height, border, channels } = layout
  dark = Scene { ..Scene.new(width, height, frames, (_, _, _) => start), border, channels }
  var scene = Scene { ..dark, frame_seconds: 1.0 }
  scene.add((frame, x, y) => if dark.is_lit(x, y) { light * frame } else { 0 })
  scene
}

pub const all_round = Border { top: 4, bottom: 4, left: 4, right: 4 }

// The frame that most of README.md's sizes are for.
pub const square = Layout { width: 48, height: 48, border: all_round }

// A detector with just one pixel.
pub fn Scene.of_ramp(ramp: [Int]) -> Scene {
  Scene.new(1, 1, ramp.size, (frame, _, _) => ramp[frame])
}

pub fn Scene.set(edit self, frame: Int, x: Int, y: Int, reading: u16) {
  @readings[(frame * @height + y) * @width + x] = reading
}

// Adds `counts(frame, x, y)` to each reading.
pub fn Scene.add(edit self, counts: fn(Int, Int, Int) -> Int) {
  for frame in 0..@frames { @add_in(frame, (x, y) => counts(frame, x, y)) }
}

// Adds `counts(x, y)` to each reading of one frame, a row at a time.
pub fn Scene.add_in(edit self, frame: Int, counts: fn(Int, Int) -> Int) {
  for pixel in 0..@width * @height {
    at = frame * @width * @height + pixel
    @readings[at] = u16(Int(@readings[at]) + counts(pixel % @width, pixel / @width))
  }
}

// Rules out each reading that `is_out(frame, x, y)` picks, by its own flag, and puts `holds` in it.
pub fn Scene.rule_out(edit self, holds: u16, is_out: fn(Int, Int, Int) -> Bool) {
  (width, pixels) = (@width, @width * @height)
  @reading_flags.grow_to(@readings.size, 0)
  for i in 0..@readings.size {
    if is_out(i / pixels, i % width, i % pixels / width) {
      @readings[i] = holds
      @reading_flags[i] |= 1
    }
  }
}

// How a border pixel can be lost to the drift, and in which frame.
pub type Loss = pixel_ruled_out | reading_ruled_out(Int) | saturated(Int) | hit(Hit)
pub data Hit { frame: Int, counts: Int }

pub fn Scene.lose(edit self, pixel: Int, loss: Loss) {
  place = (pixel % @width, pixel / @width)
  match loss {
    :pixel_ruled_out => @flags[pixel] = flag_do_not_use
    :reading_ruled_out(at) => @rule_out(0, (frame, x, y) => frame == at and (x, y) == place)
    :saturated(at) => @set(at, place.0, place.1, 65_535)
    :hit(hit) =>
      @add((frame, x, y) => if frame >= hit.frame and (x, y) == place { hit.counts } else { 0 })
  }
}

pub fn Scene.is_lit(self, x: Int, y: Int) -> Bool {
  @border.left <= x < @width - @border.right and @border.top <= y < @height - @border.bottom
}

pub fn Scene.channel_of(self, x: Int) -> Int { x * @channels / @width }

fn Scene.exposure(self) -> ramps.Exposure {
  ramps.Exposure {
    width: @width,
    height: @height,
    frames: @frames,
    frame_seconds: @frame_seconds,
    readings: @readings,
    border: @border,
    channels: @channels,
  }
}

pub fn Scene.stack(self) -> Stack {
  Stack {
    layout: Layout { width: @width, height: @height, border: @border, channels: @channels },
    frames: @frames,
    frame_seconds: @frame_seconds,
    readings: @readings,
    lost_frames: @lost_frames,
    reading_flags: @reading_flags,
  }
}

pub fn Scene.calibration(self) -> Calibration {
  Calibration {
    saturation: @saturation,
    gain: @gain,
    read_noise: @read_noise,
    bias: @bias,
    nonlinearity: @nonlinearity,
  }
}

pub fn Scene.fit_into(self, edit images: Images) {
  if not @lost_frames.is_empty() or not images.reading_flags.is_empty() {
    ramps.fit_readings(
      @exposure(),
      @calibration(),
      @options,
      @lost_frames,
      edit images.reading_flags,
      edit images.slope,
      edit images.uncertainty,
      edit images.flags,
    )
    return
  }

  ramps.fit(
    @exposure(),
    @calibration(),
    @options,
    edit images.slope,
    edit images.uncertainty,
    edit images.flags,
  )
}

pub fn Scene.fit_with_fullness_into(self, edit images: Images, edit fullness: [F32]) {
  ramps.fit_with_fullness(
    @exposure(),
    @calibration(),
    @options,
    @lost_frames,
    edit images.reading_flags,
    edit images.slope,
    edit images.uncertainty,
    edit images.flags,
    edit fullness,
  )
}

// The images before a fit. No test expects a result of -1.
pub fn Scene.unfitted(self) -> Images {
  stale = List.filled(@flags.size, F32(-1))
  Images { slope: stale, uncertainty: stale, flags: @flags, reading_flags: @reading_flags }
}

pub fn Scene.fit(self) -> Images {
  var images = @unfitted()
  @fit_into(edit images)
  images
}

pub fn Scene.fit_with_fullness(self) -> (Images, List<F32>) {
  var images = @unfitted(), fullness = List.filled(@flags.size, F32(-1))
  @fit_with_fullness_into(edit images, edit fullness)
  (images, fullness)
}

pub fn Images.has_no_number(self, pixel: Int) -> Bool {
  @slope[pixel].is_nan() and @uncertainty[pixel].is_nan()
}
