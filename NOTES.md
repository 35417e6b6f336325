# Notes

## Open questions about the spec
None.

## Rules that must always hold
1. A jump that was detected, in a lit pixel or a border pixel, contributes to no pixel's slope, even
   if it's in a rise across a gap.
2. Nothing from a pixel's first saturated reading onward is used, whether the pixel is lit or in the
   border. Only the fact that it saturated shows, in its flags and its fullness.
3. A pixel without usable readings in two neighboring frames is flagged as unknown, and isn't given a
   slope or an uncertainty.
4. A flag bit that I set, on a pixel or on a reading, is never cleared.
5. A call that's refused leaves my images and my reading flags as they were, and no reading or
   calibration value crashes my pipeline.
6. Slopes aren't biased, and they scatter by as much as their uncertainties say, across gaps too, and
   even if the border has no read noise, except within the limits that README.md gives.
7. If my detector has side columns but no top or bottom border, a channel whose own border didn't show
   its drift is always flagged `drift_unmeasured`.
8. There, a channel's steady or sudden drift that its own side columns show is subtracted, and isn't
   flagged as a jump in that channel.
9. What a ruled-out reading holds changes nothing that the library writes, for any pixel, lit or
   border.
10. The library gives a pixel `saturated` or `jump` exactly when it gives that flag to one of the
    pixel's readings, if I pass reading flags. It adds no other bit to a reading.
11. Asking for fullness changes nothing else that the library writes.
12. No pixel's readings change another pixel's fullness.
13. A drift that grows evenly down the frame, and that the side columns show, is subtracted and isn't a
    jump, even if a few border pixels are hit or ruled out.

## Other rules
- Frames are evenly spaced. A single reading is unusable only from saturation onward, or if the caller
  rules it out, by its own flag or as part of a lost frame. A reading of zero counts like any other.
- A reading that's ruled out isn't saturated, whatever it holds. The rise from the usable reading
  before a gap to the one after it counts, over the time between them.
- Each pixel is judged by its own ramp. A hit's neighbors lose nothing.
- Jumps are cut one at a time, the worst first, and may go up or down. A tie goes against the larger
  rise, and rises of the same counts and length are cut together. Of two rises that disagree, the one
  nearer to zero per second is kept. A pixel always keeps at least one rise, and one that loses half or
  more of them keeps its slope. It's flagged as having a jump, unless all were hit alike.
- Neighboring readings are counted before jumps are cut, so a pixel may be fitted from just a rise
  across a gap. One that's unknown for lack of them is still searched, and flagged for its jumps.
- A pixel with just two usable readings can't be searched for jumps, and is fitted as it is.
- Saturation is judged on the raw reading. Gain and read noise are taken to describe the corrected
  counts.
- A frame whose readings are all ruled out is skipped, and drift is measured across it. `do_not_use`
  on a whole pixel doesn't count toward that. Where a rule here counts an exposure's frames, it leaves
  out the skipped ones.
- Drift is what the border has gained since the first frame that isn't skipped. A border pixel counts
  until it first saturates, unless the caller flags it `do_not_use`, and it needs no gain or read
  noise. Its rise across any gap but skipped frames is left out.
- A hot or dead border pixel is for the caller to rule out.
- Hits on half of a pool or more are a limit, and add no further flag.
- A rise that's cut from a border pixel as a jump plays no part in any channel's or row's drift,
  however small its pool is. The pixel's other rises still count.
- A border pixel with a bad calibration is still searched for jumps, though it isn't flagged for them.
- The usual read noise is the median of the middle row, or of the next that has any, without pixels
  that are flagged `do_not_use`. A border pixel that has none takes the most of these: the usual noise,
  the median that such pixels show along its edge of its channel, and, if it has eight rises, what it
  shows itself. A pixel needs three rises to count in a median, and a median needs thirty in all, or
  that of the whole border stands in for it. A rise that's cut as a jump doesn't count toward the noise
  that the drift is measured with.
- A border pixel that's noisier than usual counts for less in the drift, by its variance. One
  that's quieter counts for no more.
- A frame has one tilt, which is measured from pairs of pixels in the same side column. Hits on under
  half of the side pixels can't make one up. In an exposure of two frames, a tilt is only subtracted if
  it's over about four times its own error.
- A row that's flagged `drift_unmeasured` still has the tilt subtracted, counting from row 0.
- Losing a few border pixels, to flags or to hits, leaves the drift measured while their pools are
  nearly whole, however far apart the rows have drifted.
- Channels are only compared within a row, so that each takes the same share of the top and bottom rows'
  own drift. In a frame where a pixel of those gives no rise, because it's cut, saturated or ruled out,
  what the side columns show of that drift is taken off first, if that more than halves their scatter,
  or in an exposure of two frames, if it lessens it. Channels that have no usable row in common, even by
  way of other channels, can still take different shares, with no flag.
- A stripe's channels are only compared within a row too, with the same exception. What the side columns
  show of the rows' drift is always taken off before its far outliers are judged. If the only rows
  that two channels share drift far from all the rest, those can still be taken for outliers.
- A stripe's row whose pool gives no rise is flagged `drift_unmeasured`, and still takes its channel's
  drift. With fewer than two frames there's no drift to measure, so no pixel gets that flag.
- If there's just one channel, and its top and bottom rows give no rise, the side columns measure all
  of the drift, and it isn't flagged as unmeasured.
- A rise that isn't cut is still left out of the drift if it's over three interquartile ranges outside
  the quartiles of its pool's uncut rises, and over 5.7 times its pixel's read noise outside them.
  That takes five or more of those, with under a quarter of them that far out. In an exposure of two
  frames, a row's pool instead takes its quartiles to be its median, plus and minus the median
  distance from that, which keeps out hits on under half of it.
- The uncertainty has read noise and photon noise. It leaves out the error of the drift and of the
  calibration, so read noise should be measured on frames whose drift was subtracted.
- Border pixels are fitted and flagged like any others, except that their jumps are settled before
  the final drift is measured, against an estimate of it.
- An `unknown` flag that the caller set is kept, but only `do_not_use` stops a pixel from being fitted.
- A pixel that saturated has a fullness of exactly 1, even if its first reading is saturated.
- A reading that's ruled out plays no part in fullness, by rule 9. A pixel with no others gets NaN.
- A bias that isn't finite, or isn't below the saturation level, gives a fullness of NaN even if the
  pixel saturated.
- Calling `ramps_fit_with_fullness` is asking for fullness, so an empty image is of the wrong size.
