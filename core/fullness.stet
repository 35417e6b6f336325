// Measures how full each pixel got. It goes by raw counts, so it needs nothing from the fit.

import parallel

import ../rules/fullness as rule { fullness_at, peak_before }
import ./gaps { is_present }
import ./inputs { Calibration, Stack }

// Stands for the highest reading of a pixel that has none.
const no_reading: i32 = -1

pub fn measure_fullness(stack: Stack, calibration: Calibration, edit fullness: [F32]) {
  proved require stack.is_valid() and calibration.is_valid(stack.area())
  proved require calibration.bias.size == stack.area() and fullness.size == stack.area()
  claim every pixel in 0..fullness.size {
    identical(fullness[pixel], fullness_at(stack, calibration, pixel))
  }

  width = stack.layout.width
  parallel.each_index(stack.layout.height, y => {
    measure_row(stack, calibration, y * width, edit fullness.chunk(y, width))
  })
}

// `first` is the row's first pixel.
simd fn measure_row(stack: Stack, calibration: Calibration, first: Size, edit fullness: [F32]) {
  proved require stack.is_valid() and calibration.is_valid(stack.area())
  proved require calibration.bias.size == stack.area()
  proved require first + fullness.size <= stack.area()
  claim every x in 0..fullness.size {
    identical(fullness[x], fullness_at(stack, calibration, first + x))
  }

  var peaks = List.filled(fullness.size, no_reading)
  for frame in 0..stack.frames {
    invariant every x in 0..peaks.size { peaks[x] == peak_before(stack, first + x, frame) }

    raise(edit peaks, stack, first, frame)
  }

  for x in 0..fullness.size {
    fullness[x] = share(peaks[x], calibration.bias[first + x], calibration.saturation[first + x])
  }
}

// Raises each pixel's peak to its reading in this frame, unless that's ruled out.
inline fn raise(edit peaks: [i32], stack: Stack, first: Size, frame: Size) {
  proved require stack.is_valid() and frame < stack.frames
  proved require first + peaks.size <= stack.area()
  proved require every x in 0..peaks.size { peaks[x] == peak_before(stack, first + x, frame) }
  claim every x in 0..peaks.size { peaks[x] == peak_before(stack, first + x, frame + 1) }

  readings = stack.frame(frame)
  for x in 0..peaks.size {
    reading = i32(readings[first + x])
    peaks[x] = max(peaks[x], if is_present(stack, first + x, frame) { reading } else { no_reading })
  }
}

// A pixel that saturated is just full, so nothing that it read from then on makes a difference.
inline fn share(peak: i32, bias: F32, saturation: u16) -> F32 {
  (empty, full) = (F64(bias), F64(saturation))
  if peak == no_reading or not (empty.is_finite() and empty < full) { return F32.nan() }
  if peak >= i32(saturation) { 1.0 } else { F32((F64(peak) - empty) / (full - empty)) }
}
