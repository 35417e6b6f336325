// Corrects for a pixel's falling response as it fills up.

import ./block { Numbers, Span, lanes, widen }
import ./inputs { Calibration }

// A block's polynomials. `terms` has the coefficients of the square, the cube and so on.
pub type Curves { bias: Numbers, terms: List<Numbers> }

pub spec fn Curves.suit(self, calibration: Calibration, pixels: Int) -> Bool {
  @terms.size * pixels == calibration.nonlinearity.size
    and (@terms.is_empty() or calibration.bias.size == pixels)
}

// Makes room for the curves of a detector with this many pixels. Each block then loads its own.
pub fn Curves.new(calibration: Calibration, pixels: Size) -> Curves {
  require pixels > 0

  zeros = [0.0; lanes]
  Curves { bias: zeros, terms: List.filled(calibration.nonlinearity.size / pixels, zeros) }
}

pub inline fn Curves.load(edit self, calibration: Calibration, pixels: Size, span: Span) {
  proved require @suit(calibration, pixels) and span.first + span.size <= pixels
  claim @suit(calibration, pixels)

  if @terms.is_empty() { return }  // Without a polynomial, the bias would cancel in every rise.

  @bias = widen(span.load(calibration.bias))
  for term in 0..@terms.size {
    @terms[term] = widen(span.load(calibration.nonlinearity.chunk(term, pixels)))
  }
}

// Takes each bias or coefficient that isn't finite to be zero.
pub inline fn Curves.drop_unknown_terms(edit self) {
  claim @terms.size == (old @terms).size

  @bias = finite_or_zero(@bias)
  for edit term in @terms { term = finite_or_zero(term) }
}

inline fn finite_or_zero(numbers: Numbers) -> Numbers {
  var known = [0.0; lanes]
  for lane in 0..lanes {
    known[lane] = if numbers[lane].is_finite() { numbers[lane] } else { 0.0 }
  }

  known
}

// Returns the counts above the bias that a linear detector would have read.
pub inline fn Curves.correct(self, levels: Numbers) -> Numbers {
  var signal = [0.0; lanes], excess = [0.0; lanes]
  for lane in 0..lanes { signal[lane] = levels[lane] - @bias[lane] }
  for term in reverse @terms {
    for lane in 0..lanes { excess[lane] = (excess[lane] + term[lane]) * signal[lane] }
  }

  for lane in 0..lanes { signal[lane] *= 1.0 + excess[lane] }
  signal
}
