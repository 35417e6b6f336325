// Corrects for a pixel's falling response as it fills up.

import ./block { Numbers, Span, lanes, widen }
import ./inputs { Calibration }
import ../rules/levels as rule { Curve, curve_of }

// A block's polynomials. `terms` has the coefficients of the square, the cube and so on.
pub type Curves { bias: Numbers, terms: List<Numbers> }

pub spec fn Curves.suit(self, calibration: Calibration, pixels: Int) -> Bool {
  @terms.size * pixels == calibration.nonlinearity.size
    and (@terms.is_empty() or calibration.bias.size == pixels)
    and (not @terms.is_empty() or every lane in 0..lanes { identical(@bias[lane], 0.0) })
}

pub spec fn Curves.of_lane(self, lane: Int) -> Curve {
  require 0 <= lane < lanes

  Curve { bias: @bias[lane], terms: @terms.map(term => term[lane]) }
}

// Makes room for the curves of a detector with this many pixels. Each block then loads its own.
pub fn Curves.new(calibration: Calibration, pixels: Size) -> Curves {
  require pixels > 0

  zeros = [0.0; lanes]
  Curves { bias: zeros, terms: List.filled(calibration.nonlinearity.size / pixels, zeros) }
}

pub inline fn Curves.load(edit self, calibration: Calibration, pixels: Size, span: Span) {
  proved require @suit(calibration, pixels) and span.first + span.size <= pixels
  proved require pixels == calibration.gain.size
  claim @suit(calibration, pixels)
  claim every lane in 0..span.size {
    identical(@of_lane(lane), curve_of(calibration, span.first + lane))
  }

  if @terms.is_empty() { return }  // Without a polynomial, the bias would cancel in every rise.

  @bias = widen(span.load(calibration.bias))
  for term in 0..@terms.size {
    invariant every done in 0..term {
      every lane in 0..span.size {
        identical(
          @terms[done][lane],
          rule.item(calibration.nonlinearity, done * pixels + span.first + lane),
        )
      }
    }

    @terms[term] = widen(span.load(calibration.nonlinearity.chunk(term, pixels)))
  }
}

// Takes each bias or coefficient that isn't finite to be zero.
pub inline fn Curves.drop_unknown_terms(edit self) {
  claim @terms.size == (old @terms).size
  claim every lane in 0..lanes {
    identical(@of_lane(lane), (old self).of_lane(lane).known_part())
  }

  claim every lane in 0..lanes { identical(@bias[lane], rule.known((old @bias)[lane])) }

  @bias = finite_or_zero(@bias)
  for term in 0..@terms.size { @terms[term] = finite_or_zero(@terms[term]) }
  prove every term in 0..@terms.size {
    every lane in 0..lanes {
      identical(@terms[term][lane], rule.known((old @terms)[term][lane]))
    }
  }
}

inline fn finite_or_zero(numbers: Numbers) -> Numbers {
  claim every lane in 0..lanes { identical(result[lane], rule.known(numbers[lane])) }

  var known = [0.0; lanes]
  for lane in 0..lanes {
    known[lane] = if numbers[lane].is_finite() { numbers[lane] } else { 0.0 }
  }

  known
}

// Returns the counts above the bias that a linear detector would have read.
pub inline fn Curves.correct(self, levels: Numbers) -> Numbers {
  claim every lane in 0..lanes {
    identical(result[lane], @of_lane(lane).correct(levels[lane]))
  }

  var signal = [0.0; lanes], excess = [0.0; lanes]
  for lane in 0..lanes { signal[lane] = levels[lane] - @bias[lane] }
  for at, term in reverse @terms {
    invariant every lane in 0..lanes {
      identical(excess[lane], rule.excess(@of_lane(lane).terms[at..], signal[lane]))
    }

    for lane in 0..lanes { excess[lane] = (excess[lane] + term[lane]) * signal[lane] }
  }

  for lane in 0..lanes { signal[lane] *= 1.0 + excess[lane] }
  signal
}
