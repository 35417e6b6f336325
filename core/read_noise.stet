// The read noise that each border pixel is taken to have. Where the calibration gives none, it's
// measured from the border's own readings.
//
// If it's taken to be too low, ordinary rises are left out of the drift as jumps or outliers. Each
// then leaves its readings' noise behind, which adds up instead of canceling.

import parallel

import ./border { Reference, Rises, fills, have_same_rises, lit_width }
import ./drift { Drift }
import ./gaps { frame_before }
import ./inputs { Calibration, Stack, is_positive }
import ./layout { Layout }
import ./pool { Sample, Samples, median, rounding }
import ./quality { flag_do_not_use }
import ./step { Step }

pub data ReadNoise {
  // The calibration's image. A pixel's item is trusted if it's positive and finite.
  own: [F32],
  // What the other pixels take while `shown` is none. It's NaN if no pixel has a read noise.
  usual: F64,
  // What they take once any has shown itself to be noisier than that, laid out like `References`.
  shown: List<List<F64>>? = none,
}

pub spec fn ReadNoise.suits(self, layout: Layout) -> Bool {
  @own.size == layout.area() and if @shown is some(shown) { fills(shown, layout) }
}

// All that's known before any readings are looked at.
pub fn ReadNoise.given(layout: Layout, calibration: Calibration, flags: [u32]) -> ReadNoise {
  from calibration
  proved require layout.is_valid() and calibration.is_valid(layout.area())
  proved require flags.size == layout.area()
  claim result.suits(layout)

  ReadNoise { own: calibration.read_noise, usual: usual_read_noise(layout, calibration, flags) }
}

// The median read noise of the middle row, or of the next that has any, without the pixels that
// are ruled out. If no pixel has one, it's NaN, and no jump is found.
fn usual_read_noise(layout: Layout, calibration: Calibration, flags: [u32]) -> F64 {
  proved require layout.is_valid() and calibration.is_valid(layout.area())
  proved require flags.size == layout.area()

  for step in 0..layout.height {
    y = (layout.height / 2 + step) % layout.height
    given = flags.chunk(y, layout.width)
    var known = List<F64>()
    for x, noise in calibration.read_noise.chunk(y, layout.width) {
      if is_positive(F64(noise)) and (given[x] & flag_do_not_use) == 0 { known.push(F64(noise)) }
    }

    if median(known) is some(noise) { return noise }
  }

  F64.nan()
}

// `pixel` is row `y`'s border pixel number `at`.
pub inline fn ReadNoise.of(self, pixel: Size, y: Size, at: Size) -> F64 {
  proved require pixel < @own.size
  proved require if @shown is some(shown) { y < shown.size and at < shown[y].size }

  own = F64(@own[pixel])
  if is_positive(own) { own } else if @shown is some(shown) { shown[y][at] } else { @usual }
}

pub fn ReadNoise.samples(self, layout: Layout, rises: Rises) -> Samples {
  proved require layout.is_valid() and @suits(layout) and fills(rises, layout)
  claim fills(result, layout)
  claim every y, row in result {
    every at, known in row { (known is none) == (rises[y][at] is none) }
  }

  List.filled_by(layout.height, y => {
    List.filled_by(rises[y].size, at => {
      pixel = y * layout.width + layout.border_column(y, at)
      rises[y][at].map(rise => Sample.new(rise, @of(pixel, y, at), @usual))
    })
  })
}

// Measures `shown` afresh, from the rises that `drift` was measured from, once that's taken off
// them.
pub fn ReadNoise.measured(take self, stack: Stack, drift: Drift) -> ReadNoise {
  from self
  proved require stack.is_valid() and drift.covers(stack) and @suits(stack.layout)
  claim result.suits(stack.layout)
    and identical(result.own, @own)
    and identical(result.usual, @usual)

  shown = settle(stack.layout, @usual, spreads(stack, self, drift))
  ReadNoise { ..self, shown }
}

// A pixel needs three rises to tell a hit from its noise, and eight to show that it's noisier than
// its neighbors. It takes thirty in all to show the noise that some pixels share.
const fewest_rises = 3
const fewest_alone = 8
const fewest_together = 30

// A rise is taken for a hit if it's more than this many standard deviations from its pixel's
// median.
const far = 4.0

// The standard deviation of normal noise, for each count of its median distance from its median.
const deviation_per_distance = 1.48

// How many rises a pixel has, and the read noise that they show, if there are enough of them.
data Spread { rises: Size, noise: F64? }

// Has an item for each reference.
fn spreads(stack: Stack, given: ReadNoise, drift: Drift) -> List<List<Spread?>> {
  proved require stack.is_valid() and drift.covers(stack)
  proved require given.own.size == stack.area()
  claim fills(result, stack.layout)
  claim every y, row in drift.references {
    identical(result[y], row_spreads(stack, given, drift.steps, frames_before(stack), row))
  }

  earlier = frames_before(stack)
  parallel.filled_by(
    stack.layout.height,
    y => row_spreads(stack, given, drift.steps, earlier, drift.references[y]),
  )
}

// The frame that each one's drift is measured from. Finding it can take a pass over a frame's
// flags, so it isn't done for each pixel.
fn frames_before(stack: Stack) -> List<Size?> {
  proved require stack.is_valid()
  claim result.size == stack.frames
  claim every frame, earlier in result { earlier == frame_before(stack, frame) }

  List.filled_by(stack.frames, frame => frame_before(stack, frame))
}

spec fn suit(steps: [Step], earlier: [Size?], stack: Stack) -> Bool {
  steps.size == max(stack.frames - 1, 0)
    and earlier.size == stack.frames
    and every step in steps {
      step.channels.size == stack.layout.channels and step.rows.size == stack.layout.height
    }
    and every frame, known in earlier {
      if known is some(before) { before < frame }
    }
}

fn row_spreads(
  stack: Stack,
  given: ReadNoise,
  steps: [Step],
  earlier: [Size?],
  row: [Reference],
) -> List<Spread?> {
  proved require stack.is_valid() and given.own.size == stack.area() and suit(steps, earlier, stack)
  proved require every reference in row { reference.is_in(stack) }
  claim result.size == row.size
  claim every at, reference in row {
    identical(result[at], spread_of(stack, given, steps, earlier, reference))
  }

  row.map(reference => spread_of(stack, given, steps, earlier, reference))
}

// It's none if the pixel's read noise was given.
fn spread_of(
  stack: Stack,
  given: ReadNoise,
  steps: [Step],
  earlier: [Size?],
  reference: Reference,
) -> Spread? {
  proved require stack.is_valid() and given.own.size == stack.area()
  proved require suit(steps, earlier, stack) and reference.is_in(stack)

  if is_positive(F64(given.own[reference.pixel])) { return none }

  rises = rises_of(reference, stack, earlier)
  Spread.of(stack.layout, given.usual, steps, reference.pixel, rises)
}

fn rises_of(reference: Reference, stack: Stack, earlier: [Size?]) -> List<F64?> {
  proved require stack.is_valid() and reference.is_in(stack)
  proved require every frame, known in earlier {
    if known is some(before) { before < frame }
  }

  claim result.size == earlier.size
  claim every frame, known in earlier {
    identical(
      result[frame],
      if known is some(before) { reference.rise(stack, before, frame) } else { none },
    )
  }

  List.filled_by(earlier.size, frame => reference.rise(stack, try earlier[frame], frame))
}

fn Spread.of(layout: Layout, usual: F64, steps: [Step], pixel: Size, rises: [F64?]) -> Spread {
  proved require layout.is_valid() and pixel < layout.area()
  proved require steps.size == max(rises.size - 1, 0)
  proved require every step in steps {
    step.channels.size == layout.channels and step.rows.size == layout.height
  }

  (channel, y) = (layout.channel_of(pixel % layout.width), pixel / layout.width)
  var left = List<F64>()
  for before, step in steps {
    drift = (step.channels[channel] else continue) + (step.rows[y] else continue)
    left.push((rises[before + 1] else continue) - drift - step.tilt * F64(y))
  }

  Spread { rises: left.size, noise: noise_of(left, usual) }
}

// The standard deviation of a reading, from the rises that aren't hits.
fn noise_of(rises: [F64], usual: F64) -> F64? {
  if rises.size < fewest_rises { return none }

  center = try median(copy rises)
  distance = try median(rises.map(rise => (rise - center).abs()))
  reach = far * max(deviation_per_distance * distance, 2.0.sqrt() * usual) + rounding
  var count = 0.0, total = 0.0, squares = 0.0
  for rise in rises {
    if (rise - center).abs() > reach { continue }

    count += 1.0
    total += rise - center
    squares += (rise - center).powi(2)
  }

  // A rise has the noise of two readings.
  ((squares - total * total / count) / (count - 1.0) / 2.0).sqrt()
}

// A pixel's own rises are too few to rely on, and it does far more harm to take its noise too low
// than too high. So it has at least that of its part of the border, or failing that, of the whole.
// Returns none if no pixel is then noisier than usual.
fn settle(layout: Layout, usual: F64, by_row: [List<Spread?>]) -> List<List<F64>>? {
  proved require layout.is_valid() and fills(by_row, layout)
  claim if result is some(shown) { fills(shown, layout) }

  whole = try shared_noise(by_row.flat_map(row => row.filter_map(spread => spread)))

  // A part is one channel's pixels along one edge.
  var parts = List.filled(layout.channels, List.filled(Edge.all.size, List<Spread>()))
  for y, row in by_row {
    for at, known in row {
      (channel, edge) = part_of(layout, y, at)
      parts[channel][edge].push(known else continue)
    }
  }

  shared = parts.map(channel => channel.map(part => shared_noise(part) else whole))
  shown = List.filled_by(by_row.size, y => List.filled_by(by_row[y].size, at => {
    Spread { rises, noise } = by_row[y][at] else return usual
    (channel, edge) = part_of(layout, y, at)
    most = max(shared[channel][edge], if rises >= fewest_alone { noise else 0.0 } else { 0.0 })
    if most > usual { most } else { usual }
  }))

  if shown.any(row => row.any(noise => noise > usual)) { shown } else { none }
}

fn shared_noise(pixels: [Spread]) -> F64? {
  var rises = 0
  for spread in pixels {
    if spread.noise is not none { rises += spread.rises }
    if rises >= fewest_together { return median(pixels.filter_map(pixel => pixel.noise)) }
  }

  none
}

type Edge = top | bottom | left | right

// The channel of row `y`'s border pixel number `at`, and the position of its `Edge`.
inline fn part_of(layout: Layout, y: Size, at: Size) -> (Int, Int) {
  proved require layout.is_valid() and at < layout.width - lit_width(layout, y)

  end = if y < layout.border.top { Edge.top } else { Edge.bottom }
  side = if at < layout.border.left { Edge.left } else { Edge.right }
  (layout.channel_of(layout.border_column(y, at)), Int(if layout.is_end(y) { end } else { side }))
}

// The noise that a border shows depends on its readings only by way of `Reference.rise`. That's one
// step of the laws in proved.stet, which is here so that the functions above can be private.
pub proof fn same_noise(a: Stack, b: Stack, given: ReadNoise, first: Drift, second: Drift) {
  require a.is_valid(), b.is_valid(), a.layout == b.layout, a.frames == b.frames
  require every frame in 0..a.frames { frame_before(a, frame) == frame_before(b, frame) }
  require given.suits(a.layout),
    first.covers(a),
    second.covers(b),
    identical(first.steps, second.steps)
  require every y, row in first.references {
    every at, reference in row { have_same_rises(a, b, reference, second.references[y][at]) }
  }

  claim identical(given.measured(a, first), given.measured(b, second))

  earlier = frames_before(a)
  prove every y, row in first.references {
    identical(
      row_spreads(a, given, first.steps, earlier, row),
      row_spreads(b, given, first.steps, earlier, second.references[y]),
    )
  } by {
    same_spreads(a, b, given, first.steps, earlier, row, second.references[y])
  }
}

proof fn same_spreads(
  a: Stack,
  b: Stack,
  given: ReadNoise,
  steps: [Step],
  earlier: [Size?],
  first: [Reference],
  second: [Reference],
) {
  require a.is_valid(), b.is_valid(), a.layout == b.layout, a.frames == b.frames
  require given.suits(a.layout), suit(steps, earlier, a), first.size == second.size
  require every at, reference in first {
    reference.is_in(a)
      and second[at].is_in(b)
      and reference.pixel == second[at].pixel
      and have_same_rises(a, b, reference, second[at])
  }

  claim identical(
    row_spreads(a, given, steps, earlier, first),
    row_spreads(b, given, steps, earlier, second),
  )

  // These are all that a spread takes from the readings.
  prove every at, reference in first {
    identical(rises_of(reference, a, earlier), rises_of(second[at], b, earlier))
  }
}
