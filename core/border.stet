// Measures how much the unlit border pixels moved from one frame to another.

import parallel

import ../rules/levels { reading_of }
import ../rules/offsets { channel_at }
import ./gaps { is_present }
import ./inputs { Calibration, Stack }
import ./layout { Layout }
import ./quality { flag_do_not_use, has }
import ./usable { ends_at, is_reading_ruled_out, is_saturated }

// A border pixel, with the frame of its first saturated reading, or the number of frames if it has
// none, and the frames whose rises were cut from it as jumps.
pub data Reference { pixel: Size, end: Size, jumps: List<Size> = [] }

pub fn Reference.new(
  stack: Stack,
  calibration: Calibration,
  flags: [u32],
  pixel: Size,
) -> Reference {
  proved require stack.is_valid() and pixel < stack.area()
  proved require calibration.saturation.size == stack.area() and flags.size == stack.area()
  claim result.is_in(stack) and result.pixel == pixel
  claim every frame in 0..result.end { not is_saturated(stack, calibration, pixel, frame) }
  claim result.is_counted(stack, calibration, flags) and result.jumps.is_empty()

  if (flags[pixel] & flag_do_not_use) != 0 { return Reference { pixel, end: 0 } }

  for frame in 0..stack.frames {
    if stack.frame(frame)[pixel] >= calibration.saturation[pixel]
        and is_present(stack, pixel, frame) {
      return Reference { pixel, end: frame }
    }
  }

  Reference { pixel, end: stack.frames }
}

pub spec fn Reference.is_in(self, stack: Stack) -> Bool {
  @pixel < stack.area() and @end <= stack.frames and every frame in @jumps { frame < stack.frames }
}

// Whether `end` is right. It's zero for a pixel that the caller ruled out.
pub spec fn Reference.is_counted(
  self,
  stack: Stack,
  calibration: Calibration,
  flags: [u32],
) -> Bool {
  if is_pixel_ruled_out(flags, @pixel) {
    @end == 0
  } else {
    ends_at(stack, calibration, @pixel, @end)
  }
}

pub spec fn is_pixel_ruled_out(flags: [u32], pixel: Int) -> Bool {
  0 <= pixel < flags.size and has(flags[pixel], flag_do_not_use)
}

pub spec fn are_counted(
  references: References,
  stack: Stack,
  calibration: Calibration,
  flags: [u32],
) -> Bool {
  every row in references {
    every reference in row { reference.is_counted(stack, calibration, flags) }
  }
}

// Each row's border pixels, from left to right. A top or bottom row has one in every column.
pub type References = List<List<Reference>>

pub spec fn covers(references: References, stack: Stack) -> Bool {
  references.size == stack.layout.height
    and every y in 0..references.size { covers_row(references[y], stack, y) }
}

pub spec fn lit_width(layout: Layout, y: Int) -> Int {
  is_end = y < layout.border.top or y >= layout.height - layout.border.bottom
  if is_end { 0 } else { layout.width - layout.border.left - layout.border.right }
}

// The column of row `y`'s reference number `at`.
pub spec fn column_of(layout: Layout, y: Int, at: Int) -> Int {
  if at < layout.border.left { at } else { at + lit_width(layout, y) }
}

pub spec fn covers_row(row: [Reference], stack: Stack, y: Int) -> Bool {
  lit = lit_width(stack.layout, y)
  row.size == stack.layout.width - lit and every at in 0..row.size {
    row[at].is_in(stack)
      and row[at].pixel
        == y * stack.layout.width + at + if at < stack.layout.border.left { 0 } else { lit }
  }
}

// The jumps that are listed for a border pixel. A lit pixel has no list.
pub spec fn jumps_at(references: References, layout: Layout, x: Int, y: Int) -> List<Size>? {
  if layout.is_lit(x, y) { return none }

  row = try references.get(y)
  row.get(if x < layout.border.left { x } else { x - lit_width(layout, y) })?.jumps
}

pub fn find_references(stack: Stack, calibration: Calibration, flags: [u32]) -> References {
  proved require stack.is_valid() and calibration.is_valid(stack.area())
  proved require flags.size == stack.area()
  claim covers(result, stack) and are_counted(result, stack, calibration, flags)
  claim every row in result {
    every reference in row { reference.jumps.is_empty() }
  }

  parallel.filled_by(stack.layout.height, y => find_in_row(stack, calibration, flags, y))
}

fn find_in_row(stack: Stack, calibration: Calibration, flags: [u32], y: Size) -> List<Reference> {
  proved require stack.is_valid() and calibration.is_valid(stack.area())
  proved require flags.size == stack.area() and y < stack.layout.height
  claim covers_row(result, stack, y)
  claim every reference in result {
    reference.is_counted(stack, calibration, flags) and reference.jumps.is_empty()
  }

  (start, end) = stack.layout.lit_columns(y)
  first = y * stack.layout.width
  List.filled_by(
    stack.layout.width - (end - start),
    at => Reference.new(stack, calibration, flags, first + stack.layout.border_column(y, at)),
  )
}

// What the pixel gained from the `earlier` frame to this one, if both readings are usable and it's
// no jump.
pub fn Reference.rise(self, stack: Stack, earlier: Size, frame: Size) -> F64? {
  proved require stack.is_valid() and @is_in(stack) and earlier < frame
  claim (result is not none)
    == (frame < @end
      and not is_reading_ruled_out(stack, @pixel, earlier)
      and not is_reading_ruled_out(stack, @pixel, frame)
      and not @jumps.has(frame))
  claim if result is some(rise) {
    identical(rise, F64(reading_of(stack, @pixel, frame)) - F64(reading_of(stack, @pixel, earlier)))
  }

  if frame >= @end or @jumps.has(frame) { return none }
  if not is_present(stack, @pixel, earlier) or not is_present(stack, @pixel, frame) { return none }

  F64(stack.frame(frame)[@pixel]) - F64(stack.frame(earlier)[@pixel])
}

// Whether two exposures' border pixels give the same rise between any two frames.
pub spec fn have_same_rises(a: Stack, b: Stack, first: Reference, second: Reference) -> Bool {
  require a.is_valid(), b.is_valid(), first.is_in(a), second.is_in(b)

  every frame in 0..a.frames {
    every earlier in 0..frame {
      identical(first.rise(a, earlier, frame), second.rise(b, earlier, frame))
    }
  }
}

// One frame's rise for each border pixel that has one, laid out like `References`.
pub type Rises = List<List<F64?>>

pub spec fn fills<T>(rises: [List<T>], layout: Layout) -> Bool {
  rises.size == layout.height
    and every y in 0..rises.size { rises[y].size == layout.width - lit_width(layout, y) }
}

// Whether none of a channel's border pixels has a rise.
pub spec fn is_unseen<T>(rises: [List<T?>], layout: Layout, channel: Int) -> Bool {
  every y, row in rises {
    every at, rise in row {
      rise is none or channel_at(layout, column_of(layout, y, at)) != channel
    }
  }
}

pub fn rises_at(references: References, stack: Stack, earlier: Size, frame: Size) -> Rises {
  proved require stack.is_valid() and covers(references, stack) and earlier < frame
  claim fills(result, stack.layout)
  claim every y, row in references {
    every at, reference in row {
      identical(result[y][at], reference.rise(stack, earlier, frame))
    }
  }

  references.map(row => rises_in_row(row, stack, earlier, frame))
}

fn rises_in_row(row: [Reference], stack: Stack, earlier: Size, frame: Size) -> List<F64?> {
  proved require stack.is_valid() and every reference in row { reference.is_in(stack) }
  proved require earlier < frame
  claim result.size == row.size
  claim every at, reference in row { identical(result[at], reference.rise(stack, earlier, frame)) }

  row.map(reference => reference.rise(stack, earlier, frame))
}
