# Notes

## Open questions about the spec
None.

## Rules that must always hold
1. A jump that was detected, in a lit pixel or a border pixel, contributes to no pixel's slope, even
   if it's in a rise across a gap. So a rise that's cut from a border pixel plays no part in any
   channel's or row's drift, however small its pool is, or in the noise that the drift is measured
   with. The pixel's other rises still count.
2. Nothing from a pixel's first saturated reading onward is used, whether the pixel is lit or in the
   border. Only the fact that it saturated shows, in its flags and its fullness.
3. A pixel without usable readings in two neighboring frames is flagged as unknown, and isn't given a
   slope or an uncertainty.
4. A flag bit that I set, on a pixel or on a reading, is never cleared.
5. A call that's refused leaves my images and my reading flags as they were, and no reading or
   calibration value crashes my pipeline.
6. Slopes aren't biased, and they scatter by as much as their uncertainties say, across gaps too, and
   even if the border has no read noise, except within the limits that README.md gives.
7. If my detector has side columns but no top or bottom border, a channel's steady or sudden drift
   that its own side columns show is subtracted, and isn't flagged as a jump in that channel. A channel
   whose own border didn't show its drift is always flagged `drift_unmeasured`.
8. What a ruled-out reading holds changes nothing that the library writes, for any pixel, lit or
   border.
9. The library gives a pixel `saturated` or `jump` exactly when it gives that flag to one of the
   pixel's readings, if I pass reading flags. It adds no other bit to a reading.
10. Asking for fullness changes nothing else that the library writes.
11. No pixel's readings change another pixel's fullness.
12. A drift that grows evenly down the frame, and that the side columns show, is subtracted and isn't a
    jump, even if a few border pixels are hit or ruled out.

## Other rules
**Readings and flags**
- A reading of zero counts like any other.
- Saturation is judged on the raw reading. Gain and read noise are taken to describe the corrected
  counts.
- The uncertainty leaves out the error of the calibration, as it does that of the drift. So read noise
  should be measured on frames whose drift was subtracted.
- An `unknown` flag that the caller set doesn't stop a pixel from being fitted. Only `do_not_use` does.
- `do_not_use` on a whole pixel doesn't count toward skipping a frame. Where a rule counts an exposure's
  frames, it leaves out the skipped ones.

**Jumps**
- Jumps are cut one at a time, the worst first, and may go up or down. A tie goes against the larger
  rise, and rises of the same counts and length are cut together. Of two rises that disagree, the one
  nearer to zero per second is kept.
- A pixel whose rises were all hit alike isn't flagged for a jump. One with just two usable readings
  can't be searched, and is fitted as it is.
- Neighboring readings are counted before jumps are cut, so a pixel may be fitted from just a rise
  across a gap. One that's unknown for lack of them is still searched, and flagged for its jumps.

**A border pixel's part in the drift**
- A border pixel needs no gain or read noise to count. One with a bad calibration is still searched for
  jumps, though it isn't flagged for them.
- The usual read noise is the median of the middle row, or of the next that has any, without pixels
  that are flagged `do_not_use`. A border pixel that has none takes the most of these: the usual noise,
  the median that such pixels show along its edge of its channel, and, if it has eight rises, what it
  shows itself. A pixel needs three rises to count in a median, and a median needs thirty in all, or
  that of the whole border stands in for it.
- A border pixel that's noisier than usual counts for less, by its variance. One that's quieter counts
  for no more.
- A rise that isn't cut is still left out of the drift if it's a far outlier: over three interquartile
  ranges outside the quartiles of its pool's uncut rises, and over 5.7 times its pixel's read noise
  outside them. That takes five or more of those, with under a quarter of them that far out. In an
  exposure of two frames, a row's pool instead takes its quartiles to be its median, plus and minus the
  median distance from that, which keeps out hits on under half of it.

**The drift of channels and rows**
- A frame has one tilt, which is measured from pairs of pixels in the same side column. Hits on under
  half of the side pixels can't make one up. In an exposure of two frames, a tilt is only subtracted if
  it's over about four times its own error.
- Each channel takes the same share of the drift of the rows that it's measured in. What the side
  columns show of that drift is taken off first in these cases:
  - In a stripe, it always is, before far outliers are judged.
  - With top or bottom rows, it is in a frame where a pixel of those gives no rise, because it's cut,
    saturated or ruled out, if that more than halves their scatter. In an exposure of two frames, it
    only has to lessen it.
- If there's just one channel, and its top and bottom rows give no rise, the side columns measure all
  of the drift, and it isn't flagged as unmeasured.
- A row that's flagged `drift_unmeasured` still takes its channel's drift, and the tilt, counting from
  row 0. With fewer than two frames there's no drift to measure, so no pixel gets that flag.
