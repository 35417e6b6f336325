# ramps

A library for C that turns a stack of infrared detector readings into a brightness for each pixel.
One call, `ramps_fit`, does all of this, and writes images of slope, uncertainty and quality flags:

1. It ends each pixel's ramp at its first saturated reading.
2. It subtracts the drift of each readout channel and each row, as seen in the unlit border, whose own
   jumps are left out.
3. It corrects nonlinearity, with a polynomial for each pixel.
4. It cuts out cosmic ray jumps: rises, from one frame to the next, that are too far from the mean.
5. It fits one slope to the clean segments, with the best weights for read noise and photon noise.

## Build it and try it

    stet release ramps.stet --lib c -o out
    cc -O2 -iquote out hosts/c/first.c out/ramps_rt.c out/libramps.a -pthread -o out/first
    out/first

That prints:

    10.00 +- 0.48 counts/s
    10.00 +- 0.76 counts/s, jump
    2000.00 +- 7.11 counts/s, saturated
    unknown, saturated

[hosts/c/first.c](hosts/c/first.c) is the caller to copy, and out/ramps.h documents each field.
[hosts/c/observe.c](hosts/c/observe.c) uses the rest of the interface. It simulates a star field,
checks the fit against the true sky, and saves a picture of before and after:

    cc -O2 -iquote out hosts/c/observe.c out/ramps_rt.c out/libramps.a -pthread -lm -o out/observe
    out/observe 1024 10 out/sky.pgm

## What goes in and out

| Argument | What it holds |
|-|-|
| `ramps_Exposure` | 16-bit readings, frame after frame; the frame's size and border; the number of channels, at least 1; and the seconds between frames |
| `ramps_Calibration` | For each pixel, its saturation level, gain and read noise, and optionally its bias and nonlinearity coefficients |
| `ramps_Options` | The jump threshold (4.5 standard deviations) and the rows to smooth drift over (5 on each side). Start from `ramps_default_options()` |
| `slope`, `uncertainty` | Float images that are overwritten, in counts per second |
| `flags` | A 32-bit image that you initialize, and the library adds to. Bits 6 to 31 are yours |

| `ramps_flag_…` | Value | Meaning |
|-|-:|-|
| `do_not_use` | 1 | You set this to rule a pixel out. It's then unknown, and isn't used for drift |
| `saturated` | 2 | The ramp was ended early |
| `jump` | 4 | A jump was cut out |
| `unknown` | 8 | There's no slope. Slope and uncertainty are NaN |
| `bad_calibration` | 16 | Gain or read noise isn't positive and finite, or the result isn't a finite float. The pixel is unknown |
| `drift_unmeasured` | 32 | For some frame, this pixel's part of the border had no usable pixel, or only jumps, so that drift was left in |

A wrong size or option is refused with a `ramps_Problem`, which `ramps_explain` puts in words. The
three images mustn't overlap each other or an input, and the call aborts if they do. It also aborts
if memory runs out, unless you make it inside `ramps_TRY`, as
[hosts/c/boundary.c](hosts/c/boundary.c) does.

The stack isn't copied. A call uses every core unless you call `ramps_limit_threads`, and several
threads may call at once. On four cores with AVX-512, 2048 x 2048 x 10 readings took 0.1 s, and
4096 x 4096 x 100 took about 3 s. Each jump in a pixel costs another pass over its ramp, so a
threshold or read noise that's far too low is slow: cutting nearly every rise of 1,000 took at least
45 times as long.

## Cosmic rays in the border
A channel's drift is measured by a pool of pixels, those in its top and bottom border. A row's pool is
the side pixels of that row, and of the rows that it's smoothed with. A rise that's cut from a border
pixel as a jump is left out of every pool. If clear hits strike fewer than half of a pool in one
frame, only the struck pixels are flagged.

**Half of a pool is the limit.** From there on, the readings can't tell a hit from drift, and the
pool's median is taken for the drift:
- If most of the pool is hit alike, the hit is subtracted as drift. It's then the unharmed pixels,
  lit or border, that seem to jump. They lose that rise and are flagged, or if the hit is too small
  for that, their slopes are too low.
- If the median agrees with no pixel, as when exactly half are hit hard, those that show no drift are
  kept. If there are none, the drift is flagged as unmeasured.

A hit is clear if it stands out from the rest of its pool, so the limit comes sooner where those
disagree among themselves: if some glow, or if rows drift apart faster than their pools can follow.
A hit is also missed in a pixel that has no clean rises to outnumber it, and then only the limit on
far outliers in [NOTES.md](NOTES.md) keeps it out of the drift.

## What's proved
For every input:
- No flag bit that you set is cleared.
- A pixel without two consecutive usable readings is flagged unknown, and gets NaNs. Any pixel that
  isn't flagged unknown has a finite slope and uncertainty.
- Every rise from a pixel's first saturated reading onward is erased before the slope is fitted, and
  a border pixel gives no such rise to the drift.
- The search for jumps finds nothing in the rises that a lit pixel's slope is fitted to. It changes a
  ramp only by erasing rises.
- A border pixel gives the drift none of the rises that are listed as its jumps. They're erased before
  its own slope is fitted, and the fit doesn't search it for more.
- A call is refused exactly when a size, the frame's layout, the frame time or an option is invalid,
  and a refused call changes nothing.
- No index or integer overflow can crash a call.

## What's only tested
- That the search recognizes real jumps, that every call ends, and that good pixels aren't flagged.
- That the border's jumps are listed rightly, so that hits on under half of a pool flag no other
  pixel. They're found before the final drift is known, so a rise that's close to the threshold may
  be judged otherwise than it would be with that drift.
- That erased readings have no effect at all. Rewriting everything after saturation changes no bit of
  the images, and making a jump larger changes nothing but the rounding of that pixel's own fit.
- The arithmetic of drift, nonlinearity, slope and uncertainty, and the other flags. Random exposures
  are compared with a plain version that solves each pixel's whole covariance matrix.
- That slopes are unbiased and scatter by their uncertainties, to within 5% of an uncertainty and 3%,
  on simulated exposures. No real detector's data has been tried.
- That the images are the same on one thread or several.

[NOTES.md](NOTES.md) has the open questions, and the finer rules.
