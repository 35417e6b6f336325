// The gaps that the caller makes by ruling readings out, with their own flags or as a lost frame.

import ../rules/levels { frames_since, length_of, lengths_of }
import ./block { Numbers, Span, blank, lanes, ramp_of }
import ./inputs { Stack }
import ./quality { flag_do_not_use }
import ./usable { is_first_pair, is_reading_ruled_out, is_whole, skips }

// A block's gaps. `lengths` has how many frames each rise took, and is blank in a gap. It's only
// read if there are any. `first_pairs` has the frame where each pixel first has a second reading in
// a row.
pub data Gaps {
  frames: Size,
  has_any: Bool = false,
  lengths: List<Numbers> = [],
  first_pairs: [Int; lanes] = [1; lanes],
} where not has_any or lengths.size == frames

// One pixel's lengths.
pub spec fn Gaps.of_lane(self, lane: Int) -> [F64] {
  require 0 <= lane < lanes
  claim result.size == @frames
  claim every frame in 0..@frames {
    identical(result[frame], if @has_any { @lengths[frame][lane] } else { 1.0 })
  }

  if @has_any { @lengths.map(length => length[lane]) } else { range_list(0, @frames).map(_ => 1.0) }
}

// A hot loop is inlined twice, with a constant for `has_gaps`, so that a block with none doesn't
// pay for them.
pub inline fn Gaps.at(self, frame: Size, has_gaps: Bool) -> Numbers {
  proved require frame < @frames and has_gaps == @has_any
  claim every lane in 0..lanes { identical(result[lane], @of_lane(lane)[frame]) }

  if has_gaps { @lengths[frame] } else { [1.0; lanes] }
}

pub spec fn Gaps.are_of(self, stack: Stack, span: Span) -> Bool {
  @frames == stack.frames and every lane in 0..span.size {
    identical(@of_lane(lane), lengths_of(stack, span.first + lane))
      and is_first_pair(stack, span.first + lane, @first_pairs[lane])
      and (@has_any or is_whole(stack, span.first + lane))
  }
}

pub inline fn Gaps.load(edit self, stack: Stack, span: Span) {
  proved require stack.is_valid() and span.first + span.size <= stack.area()
  proved require @frames == stack.frames
  claim @are_of(stack, span)

  @has_any = false
  @first_pairs = [1; lanes]
  if stack.lost_frames.is_empty() and stack.reading_flags.is_empty() { return }

  if @lengths.size != @frames { @lengths = List.filled(@frames, [1.0; lanes]) }
  (has_any, first_pairs) = measure_into(edit @lengths, stack, span)
  @has_any = has_any
  @first_pairs = first_pairs
}

// Returns whether there are any gaps, and each pixel's first pair.
simd fn measure_into(edit lengths: [Numbers], stack: Stack, span: Span) -> (Bool, [Int; lanes]) {
  proved require stack.is_valid() and span.first + span.size <= stack.area()
  proved require lengths.size == stack.frames
  claim every lane in 0..span.size {
    identical(ramp_of(lengths, lane), lengths_of(stack, span.first + lane))
      and is_first_pair(stack, span.first + lane, result.1[lane])
      and (result.0 or is_whole(stack, span.first + lane))
  }

  var since = [blank; lanes], last_absent = [-1; lanes], first_pairs = [1; lanes]
  for frame in 0..lengths.size {
    invariant every lane in 0..span.size {
      pixel = span.first + lane
      identical(since[lane], frames_since(stack, pixel, frame)) and every done in 1..frame {
        identical(lengths[done][lane], length_of(stack, pixel, done))
      }
    }

    // No earlier frame has a pair, and nothing so far has spoiled this one.
    invariant every lane in 0..span.size {
      (pixel, first) = (span.first + lane, first_pairs[lane])
      1 <= first <= frame + 1
        and every earlier in 1..first {
          is_reading_ruled_out(stack, pixel, earlier - 1)
            or is_reading_ruled_out(stack, pixel, earlier)
        }
        and (first > frame or not is_reading_ruled_out(stack, pixel, first - 1))
        and (first >= frame or not is_reading_ruled_out(stack, pixel, first))
    }

    present = present_in(stack, span, frame)
    for lane in 0..lanes {
      lengths[frame][lane] = if present[lane] { since[lane] } else { blank }
      since[lane] = if present[lane] { 1.0 } else { since[lane] + 1.0 }
      last_absent[lane] = if present[lane] { last_absent[lane] } else { frame }
      spoils_pair = (not present[lane]) & (first_pairs[lane] >= frame)
      first_pairs[lane] = if spoils_pair { frame + 2 } else { first_pairs[lane] }
    }
  }

  if not lengths.is_empty() { lengths[0] = [1.0; lanes] }
  (last_absent.any(frame => frame >= 0), first_pairs)
}

// Which pixels of a block have a reading in this frame that isn't ruled out.
pub inline fn present_in(stack: Stack, span: Span, frame: Size) -> [Bool; lanes] {
  proved require stack.is_valid() and frame < stack.frames
  proved require span.first + span.size <= stack.area()
  claim every lane in 0..span.size {
    result[lane] != is_reading_ruled_out(stack, span.first + lane, frame)
  }

  if is_lost(stack, frame) { return [false; lanes] }

  var present = [true; lanes]
  if stack.reading_flags.is_empty() { return present }

  flags = span.load(flags_of(stack, frame))
  for lane in 0..lanes { present[lane] = allows(flags[lane]) }
  present
}

pub inline fn is_present(stack: Stack, pixel: Size, frame: Size) -> Bool {
  proved require stack.is_valid() and pixel < stack.area() and frame < stack.frames
  claim result != is_reading_ruled_out(stack, pixel, frame)

  not is_lost(stack, frame)
    and (stack.reading_flags.is_empty() or allows(flags_of(stack, frame)[pixel]))
}

// The frame that this one's drift is measured from. There's none for a frame that's skipped, or for
// the first that isn't.
pub fn frame_before(stack: Stack, frame: Size) -> Size? {
  proved require stack.is_valid() and frame < stack.frames
  claim if result is some(earlier) {
    earlier < frame
      and not skips(stack, earlier)
      and not skips(stack, frame)
      and every between in earlier + 1..frame { skips(stack, between) }
  } else {
    skips(stack, frame) or every earlier in 0..frame { skips(stack, earlier) }
  }

  if is_skipped(stack, frame) { return none }
  for earlier in reverse 0..frame {
    if not is_skipped(stack, earlier) { return earlier }
  }

  none
}

// How many frames aren't skipped.
pub fn frames_left(stack: Stack) -> Int {
  proved require stack.is_valid()
  claim result == range_list(0, stack.frames).count(frame => not skips(stack, frame))

  var count = 0
  for frame in 0..stack.frames {
    if not is_skipped(stack, frame) { count += 1 }
  }

  count
}

simd fn is_skipped(stack: Stack, frame: Size) -> Bool {
  proved require stack.is_valid() and frame < stack.frames
  claim result == skips(stack, frame)

  if is_lost(stack, frame) { return true }
  if stack.reading_flags.is_empty() { return false }

  for flags in flags_of(stack, frame) {
    if allows(flags) { return false }
  }

  true
}

inline fn is_lost(stack: Stack, frame: Size) -> Bool {
  proved require stack.is_valid() and frame < stack.frames

  not stack.lost_frames.is_empty() and stack.lost_frames[frame]
}

inline fn flags_of(stack: Stack, frame: Size) -> [u8] {
  proved require stack.is_valid() and frame < stack.frames
  proved require not stack.reading_flags.is_empty()

  stack.reading_flags.chunk(frame, stack.layout.width * stack.layout.height)
}

inline fn allows(flags: u8) -> Bool { (flags & u8(flag_do_not_use)) == 0 }
