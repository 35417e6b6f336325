// The steps that take two exposures through each stage side by side.

part of proved

proof fn same_estimate(
  a: Stack,
  b: Stack,
  calibration: Calibration,
  options: Options,
  flags: [u32],
  given: ReadNoise,
) {
  require are_alike(a, b),
    calibration.is_valid(a.area()),
    options.is_valid(),
    flags.size == a.area()
  require given.suits(a.layout), identical(given.own, calibration.read_noise)
  require borders_agree(a, b, calibration, flags)
  claim identical(
    estimate_drift(a, calibration, options, flags, given).steps,
    estimate_drift(b, calibration, options, flags, given).steps,
  )

  claim identical(
    estimate_drift(a, calibration, options, flags, given).noise,
    estimate_drift(b, calibration, options, flags, given).noise,
  )

  (first, second) = (find_references(a, calibration, flags), find_references(b, calibration, flags))
  same_before_search(a, b, calibration, flags, first, second)
  same_steps(a, b, options, given, first, second, :first_look)
  (rough_a, rough_b) = (
    Drift.measure(a, options, given, first, :first_look),
    Drift.measure(b, options, given, second, :first_look),
  )
  same_frames(a, b)
  same_noise(a, b, given, rough_a, rough_b)
  noise = given.measured(a, rough_a)
  method = Search {
    estimate: rough_a.steps,
    usual_noise: noise.usual,
    shown_noise: noise.shown,
    threshold: options.jump_threshold,
  }

  (cut_a, cut_b) = (
    search(a, calibration, options, rough_a, noise),
    search(b, calibration, options, rough_b, given.measured(b, rough_b)),
  )
  same_after_search(a, b, calibration, flags, method, cut_a, cut_b)
  same_mean_drift(a, b, options, given, cut_a, cut_b)
}

proof fn same_frames(a: Stack, b: Stack) {
  require are_alike(a, b)
  claim frames_left(a) == frames_left(b)
  claim every frame in 0..a.frames { frame_before(a, frame) == frame_before(b, frame) }

  prove every frame in 0..a.frames { skips(a, frame) == skips(b, frame) }
}

proof fn same_before_search(
  a: Stack,
  b: Stack,
  calibration: Calibration,
  flags: [u32],
  first: References,
  second: References,
) {
  require are_alike(a, b),
    borders_agree(a, b, calibration, flags),
    covers(first, a),
    covers(second, b)
  require are_counted(first, a, calibration, flags), are_counted(second, b, calibration, flags)
  require every row in first {
    every reference in row { reference.jumps.is_empty() }
  }

  require every row in second {
    every reference in row { reference.jumps.is_empty() }
  }

  claim give_same_rises(a, b, first, second)

  prove every y, row in first {
    every at, reference in row { have_same_rises(a, b, reference, second[y][at]) }
  } by {
    same_rise(a, b, calibration, flags, reference, second[y][at])
  }
}

proof fn same_after_search(
  a: Stack,
  b: Stack,
  calibration: Calibration,
  flags: [u32],
  method: Search,
  first: References,
  second: References,
) {
  require are_alike(a, b),
    borders_agree(a, b, calibration, flags),
    covers(first, a),
    covers(second, b)
  require are_counted(first, a, calibration, flags), are_counted(second, b, calibration, flags)
  require lists_jumps(first, a, calibration, method), lists_jumps(second, b, calibration, method)
  claim give_same_rises(a, b, first, second)

  prove every y, row in first {
    every at, reference in row { have_same_rises(a, b, reference, second[y][at]) }
  } by {
    if not is_pixel_ruled_out(flags, reference.pixel) {
      same_jumps(
        a,
        b,
        calibration,
        method,
        column_of(a.layout, y, at),
        y,
        reference.jumps,
        second[y][at].jumps,
      )
    }

    same_rise(a, b, calibration, flags, reference, second[y][at])
  }
}

spec fn list_same_frames(first: [Size], second: [Size], frames: Int) -> Bool {
  every frame in 0..frames { is_listed(first, frame) == is_listed(second, frame) }
}

proof fn same_rise(
  a: Stack,
  b: Stack,
  calibration: Calibration,
  flags: [u32],
  first: Reference,
  second: Reference,
) {
  require are_alike(a, b), first.is_in(a), second.is_in(b), first.pixel == second.pixel
  require first.is_counted(a, calibration, flags), second.is_counted(b, calibration, flags)
  require is_pixel_ruled_out(flags, first.pixel)
    or (agree_at(a, b, calibration, first.pixel)
      and list_same_frames(first.jumps, second.jumps, a.frames))
  claim have_same_rises(a, b, first, second)
}

proof fn same_rises(
  a: Stack,
  b: Stack,
  calibration: Calibration,
  curve: Curve,
  offsets: [F64],
  pixel: Int,
) {
  require a.frames == b.frames, agree_at(a, b, calibration, pixel)
  claim identical(
    rises_of(a, calibration, curve, offsets, pixel),
    rises_of(b, calibration, curve, offsets, pixel),
  )

  claim identical(lengths_of(a, pixel), lengths_of(b, pixel))
  claim every frame in 0..a.frames {
    ends_rise(a, calibration, pixel, frame) == ends_rise(b, calibration, pixel, frame)
  }

  prove every frame in 0..a.frames {
    last = last_present(a, pixel, frame)
    not ends_rise(a, calibration, pixel, frame) or is_usable(a, calibration, pixel, last)
  }
}

proof fn alike_readings_agree(a: Stack, b: Stack, calibration: Calibration, pixel: Int) {
  require are_alike(a, b), 0 <= pixel < a.area(), reads_alike(a, b, pixel)
  claim agree_at(a, b, calibration, pixel)

  prove have_same_gaps_at(a, b, pixel)
}

proof fn same_jumps(
  a: Stack,
  b: Stack,
  calibration: Calibration,
  method: Search,
  x: Int,
  y: Int,
  first: [Size],
  second: [Size],
) {
  require are_alike(a, b), agree_at(a, b, calibration, y * a.layout.width + x)
  require method.finds(a, calibration, x, y, first), method.finds(b, calibration, x, y, second)
  claim list_same_frames(first, second, a.frames)

  offsets = offsets_of(method.estimate, channel_at(a.layout, x), y, a.frames)
  same_rises(
    a,
    b,
    calibration,
    curve_of(calibration, y * a.layout.width + x).known_part(),
    offsets,
    y * a.layout.width + x,
  )
}

proof fn same_lists(
  a: Stack,
  b: Stack,
  calibration: Calibration,
  method: Search,
  first: References,
  second: References,
  x: Size,
  y: Size,
) {
  require are_alike(a, b),
    x < a.layout.width,
    y < a.layout.height,
    agree_at(a, b, calibration, y * a.layout.width + x)
  require covers(first, a), covers(second, b)
  require lists_jumps(first, a, calibration, method), lists_jumps(second, b, calibration, method)
  claim a.layout.is_lit(x, y)
    or (jumps_at(first, a.layout, x, y) is some(of_a)
      and jumps_at(second, b.layout, x, y) is some(of_b)
      and list_same_frames(of_a, of_b, a.frames)
      and of_a.is_empty() == of_b.is_empty())

  if a.layout.is_lit(x, y) { return }

  at = if x < a.layout.border.left { x } else { x - lit_width(a.layout, y) }
  same_jumps(a, b, calibration, method, x, y, first[y][at].jumps, second[y][at].jumps)
  if first[y][at].jumps.first() is some(frame) { prove is_listed(second[y][at].jumps, frame) }
  if second[y][at].jumps.first() is some(frame) { prove is_listed(first[y][at].jumps, frame) }
}

proof fn same_answer(
  a: Stack,
  b: Stack,
  calibration: Calibration,
  options: Options,
  first: Drift,
  second: Drift,
  x: Size,
  y: Size,
  given: u32,
) {
  require are_alike(a, b),
    agree_at(a, b, calibration, y * a.layout.width + x),
    identical(first.steps, second.steps)
  require a.layout.is_lit(x, y)
    or (jumps_at(first.references, a.layout, x, y) is some(of_a)
      and jumps_at(second.references, b.layout, x, y) is some(of_b)
      and list_same_frames(of_a, of_b, a.frames)
      and of_a.is_empty() == of_b.is_empty())
  claim identical(
    answer_at(a, calibration, options, first, x, y, given),
    answer_at(b, calibration, options, second, x, y, given),
  )

  claim every frame in 0..a.frames {
    mark_at(a, calibration, options, first, x, y, frame)
      == mark_at(b, calibration, options, second, x, y, frame)
  }

  pixel = y * a.layout.width + x
  offsets = offsets_of(first.steps, channel_at(a.layout, x), y, a.frames)
  same_rises(a, b, calibration, curve_of(calibration, pixel), offsets, pixel)
  (listed_a, listed_b) =
    (jumps_at(first.references, a.layout, x, y), jumps_at(second.references, b.layout, x, y))
  kept = kept_of(a, calibration, options, pixel, offsets, listed_a)
  prove identical(kept, kept_of(b, calibration, options, pixel, offsets, listed_b))

  same_saturation(a, b, calibration, pixel)
  prove identical(finding(a, calibration, pixel, kept), finding(b, calibration, pixel, kept))
}

proof fn same_saturation(a: Stack, b: Stack, calibration: Calibration, pixel: Int) {
  require a.frames == b.frames, agree_at(a, b, calibration, pixel)
  claim saturates(a, calibration, pixel) == saturates(b, calibration, pixel)
  claim has_usable_pair(a, calibration, pixel) == has_usable_pair(b, calibration, pixel)
  claim every frame in 0..a.frames {
    has_saturated(a, calibration, pixel, frame) == has_saturated(b, calibration, pixel, frame)
  }
}
