// Pixels are fitted in blocks, side by side, so that a loop over a block's lanes becomes a few
// vector instructions.

// How many pixels a block has.
pub const lanes = 16

// A number for each pixel of a block.
pub type Numbers = [F64; lanes]

// A rise is how many counts a pixel gained from one usable reading to the next, and a ramp is kept
// as a list of them, by the frames that they end in. It has this where none ends. A rise that
// mustn't be used is overwritten with it too, so no later stage can see it.
pub const blank = F64.nan()

// One pixel's rises.
pub spec fn ramp_of(rises: [Numbers], lane: Int) -> [F64] {
  require 0 <= lane < lanes
  claim result.size == rises.size
  claim every frame in 0..rises.size { identical(result[frame], rises[frame][lane]) }

  rises.map(rise => rise[lane])
}

// What each pixel's noise is made of.
pub data Noise {
  // The variance of a single reading, in counts squared.
  read_variance: Numbers,
  // One over the gain. Photons add this much variance for each count that they add.
  counts_per_electron: Numbers,
}

// One pixel's part of a `Noise`.
pub spec data PixelNoise { read_variance: F64, counts_per_electron: F64 }

pub spec fn Noise.of_lane(self, lane: Int) -> PixelNoise {
  require 0 <= lane < lanes

  PixelNoise {
    read_variance: @read_variance[lane],
    counts_per_electron: @counts_per_electron[lane],
  }
}

// The claims' own `photon_variance`, so that a slip in that doesn't change them too.
pub spec fn PixelNoise.photons(self, rise: F64) -> F64 {
  if rise > 0.0 { rise * @counts_per_electron } else { 0.0 }
}

// The variance that photons add to a rise. A ramp that falls has collected none.
pub inline fn photon_variance(rise: F64, counts_per_electron: F64) -> F64 {
  if rise > 0.0 { rise * counts_per_electron } else { 0.0 }
}

// The pixels of a block, which are next to each other in a row. `first` is an index into an image.
pub data Span { first: Size, size: Int } where 1 <= size <= lanes

// Reads a block's items from an image. Spare lanes repeat the last pixel, so they need no care.
pub inline fn Span.load<T: Plain>(self, image: [T]) -> [T; lanes] {
  require @first + @size <= image.size
  claim every lane in 0..@size { identical(result[lane], image[@first + lane]) }

  var items = [image[@first + @size - 1]; lanes]
  if @size == lanes {
    for lane in 0..lanes { items[lane] = image[@first + lane] }
  } else {
    for lane in 0..@size { items[lane] = image[@first + lane] }
  }

  items
}

pub inline fn widen(narrow: [F32; lanes]) -> Numbers {
  claim every lane in 0..lanes { identical(result[lane], F64(narrow[lane])) }

  var wide = [0.0; lanes]
  for lane in 0..lanes { wide[lane] = F64(narrow[lane]) }
  wide
}
