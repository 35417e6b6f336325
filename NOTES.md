# Notes

## Open questions about the spec
- **Can a single reading be unusable?** The spec names only saturation, so a pixel's usable readings
  are those before its first saturated one. The caller can rule out a whole pixel, but not one
  reading or a frame in the middle of the stack. Frames are taken to be evenly spaced.
- **Which flag bits does the pipeline use?** The spec doesn't say. The library gives a meaning to
  the lowest six bits of 32, and leaves the others to the caller.

## Rules that must always hold
1. A jump that was detected never contributes to its pixel's slope.
2. Nothing from a pixel's first saturated reading onward is used, whether the pixel is lit or in the
   border.
3. A pixel without two consecutive usable readings is flagged as unknown, and isn't given a number.
4. A flag bit that I set is never cleared.
5. A call that's refused leaves my images as they were, and no reading or calibration value crashes
   my pipeline.
6. Slopes aren't biased, and they scatter by as much as their uncertainties say.

## Other rules
- Jumps are cut one at a time, the worst first, and may go up or down. Of two rises that disagree,
  the one nearer to zero is kept. A pixel always keeps at least one rise, so if most of its rises
  were hit, the slope can be a jump's. It's still flagged as having a jump.
- A pixel with just two usable readings can't be searched for jumps, and is fitted as it is.
- Saturation is judged on the raw reading. Gain and read noise are taken to describe the corrected
  counts.
- Drift is what the border has gained since the first frame. A border pixel counts until it first
  saturates, unless the caller flags it `do_not_use`, and it needs no gain or read noise.
- A border pixel's rise is left out of the drift if it's over three interquartile ranges outside the
  quartiles of the rises that it's pooled with. That takes a pool of five or more, with under a
  quarter of it hit. A smaller hit is averaged in, even if the border pixel's own fit flags it.
- The uncertainty has read noise and photon noise. It leaves out the error of the drift and of the
  calibration, so read noise should be measured on frames whose drift was subtracted.
- Border pixels are fitted and flagged like any others.
- An `unknown` flag that the caller set is kept, but only `do_not_use` stops a pixel from being fitted.
