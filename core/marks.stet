// The flags that a row's readings are to get. Those readings are spread over the whole stack, and
// their flags are still being read while other rows are fitted, so they're listed until all are
// done.

import parallel

import ./quality { flag_jump, flag_saturated }

// A pixel's first saturated reading.
data Saturation { x: Size, frame: Size }

// `jumps` has the columns that were cut in each frame.
pub type Marks {
  pub readonly width: Size,
  pub readonly frames: Size,
  saturations: List<Saturation>,
  jumps: List<List<Size>>,
}
  claim @jumps.size == @frames
  claim every saturation in @saturations { saturation.x < @width }
  claim every columns in @jumps {
    every x in columns { x < @width }
  }

// What's added to a reading's flags.
pub spec data Mark { is_saturated: Bool = false, is_cut: Bool = false }

pub spec fn Mark.flags(self) -> u8 {
  (if @is_saturated { u8(flag_saturated) } else { 0 }) | if @is_cut { u8(flag_jump) } else { 0 }
}

pub spec fn Marks.at(self, x: Int, frame: Int) -> Mark {
  opaque

  Mark {
    is_saturated: any saturation in @saturations {
      saturation.x == x and saturation.frame <= frame
    },
    is_cut: @jumps.get(frame) is some(columns) and any column in columns { column == x },
  }
}

pub fn Marks.new(width: Size, frames: Size) -> Marks {
  claim result.width == width and result.frames == frames
  claim every x in 0..width {
    every frame in 0..frames { result.at(x, frame) == Mark {} }
  }

  Marks { width, frames, saturations: [], jumps: List.filled(frames, List<Size>()) }
}

// Lists a pixel whose ramp stops at `end`, and whose rises into the frames `cut` were jumps.
pub fn Marks.add(edit self, x: Size, end: Size, cut: [Size]) {
  proved require x < @width and every frame in cut { frame < @frames }
  claim @width == old @width and @frames == old @frames
  claim every column in 0..@width {
    every frame in 0..@frames {
      before = (old self).at(column, frame)
      @at(column, frame) == Mark {
        is_saturated: before.is_saturated or (column == x and end <= frame),
        is_cut: before.is_cut or (column == x and any listed in cut { listed == frame }),
      }
    }
  }

  if end < @frames { @saturations.push(Saturation { x, frame: end }) }
  for frame in cut { @jumps[frame].push(x) }
}

// Adds every row's marks to the flags of a stack of this size.
pub fn write(rows: [Marks], width: Size, frames: Size, edit reading_flags: [u8]) {
  proved require width > 0 and rows.size > 0 and reading_flags.size == width * rows.size * frames
  proved require every row in rows { row.width == width and row.frames == frames }
  claim every at in 0..reading_flags.size {
    line = at / width
    mark = rows[line % rows.size].at(at % width, line / rows.size)
    reading_flags[at] == ((old reading_flags)[at] | mark.flags())
  }

  parallel.each_index(frames * rows.size, line => {
    rows[line % rows.size].write_line(line / rows.size, edit reading_flags.chunk(line, width))
  })
}

fn Marks.write_line(self, frame: Size, edit flags: [u8]) {
  proved require frame < @frames and flags.size == @width
  claim every x in 0..flags.size { flags[x] == ((old flags)[x] | @at(x, frame).flags()) }

  for done, saturation in @saturations {
    invariant every x in 0..flags.size {
      is_saturated = any earlier in @saturations[..done] {
        earlier.x == x and earlier.frame <= frame
      }

      flags[x] == ((old flags)[x] | Mark { is_saturated }.flags())
    }

    if saturation.frame <= frame { flags[saturation.x] |= u8(flag_saturated) }
  }

  for done, column in @jumps[frame] {
    invariant every x in 0..flags.size {
      is_cut = any earlier in @jumps[frame][..done] { earlier == x }
      flags[x] == ((old flags)[x] | Mark { ..@at(x, frame), is_cut }.flags())
    }

    flags[column] |= u8(flag_jump)
  }
}
