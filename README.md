# ramps

A library for C that turns a stack of infrared detector readings into a brightness for each pixel.
One call, `ramps_fit`, does all of this, and writes images of slope, uncertainty and quality flags:

1. It ends each pixel's ramp at its first saturated reading.
2. It subtracts the drift of each readout channel and each row, and any tilt from top to bottom, as seen
   in the unlit border, whose own jumps are left out.
3. It corrects nonlinearity, with a polynomial for each pixel.
4. It cuts out cosmic ray jumps: rises, from one frame to the next, that are too far from the mean.
5. It fits one slope to the clean segments, with the best weights for read noise and photon noise.

`ramps_fit_readings` does the same, but lets you [rule out single readings](#ruling-out-readings), and
shows which were cut. `ramps_fit_with_fullness` does all that, and also tells you
[how full each pixel got](#fullness).

## Build it and try it

    stet release ramps.stet --lib c -o out
    cc -O2 -iquote out hosts/c/first.c out/ramps_rt.c out/libramps.a -pthread -o out/first
    out/first

That prints:

    10.00 +- 0.48 counts/s
    10.00 +- 0.76 counts/s, jump
    2000.00 +- 7.11 counts/s, saturated
    unknown, saturated
    how full each pixel got:
    0.0068
    0.0576
    1.0000, so mask it in the next exposure
    1.0000, so mask it in the next exposure
    without frame 3, and with each reading's flags:
    0 0 0 0 1  10.00 +- 0.87 counts/s
    0 0 4 0 0  10.00 +- 0.76 counts/s, jump
    0 0 0 0 2  2000.00 +- 7.11 counts/s, saturated
    0 2 2 2 2  unknown, saturated

[hosts/c/first.c](hosts/c/first.c) is the caller to copy, and out/ramps.h documents each field.
[hosts/c/observe.c](hosts/c/observe.c) uses the rest of the interface. It simulates a star field,
checks the fit against the true sky, and saves a picture of before and after:

    cc -O2 -iquote out hosts/c/observe.c out/ramps_rt.c out/libramps.a -pthread -lm -o out/observe
    out/observe 1024 10 out/sky.pgm

## What goes in and out

| Argument | What it holds |
|-|-|
| `ramps_Exposure` | 16-bit readings, frame after frame; the frame's size and border; the number of channels, at least 1; and the seconds between frames |
| `ramps_Calibration` | For each pixel, its saturation level, gain and read noise, and optionally its bias and nonlinearity coefficients |
| `ramps_Options` | The jump threshold (4.5 standard deviations) and the rows to smooth drift over (5 on each side). Start from `ramps_default_options()` |
| `slope`, `uncertainty` | Float images that are overwritten, in counts per second |
| `flags` | A 32-bit image that you initialize, and the library adds to. Bits 6 to 31 are yours |

| `ramps_flag_…` | Value | Meaning |
|-|-:|-|
| `do_not_use` | 1 | You set this to rule a pixel out. It's then unknown, and isn't used for drift |
| `saturated` | 2 | The ramp was ended early |
| `jump` | 4 | A jump was cut out |
| `unknown` | 8 | There's no slope. Slope and uncertainty are NaN |
| `bad_calibration` | 16 | Gain or read noise isn't positive and finite, or the result isn't a finite float. The pixel is unknown |
| `drift_unmeasured` | 32 | For some frame, the border had no usable pixel, or only jumps, to show the drift of this pixel's channel or row. The pixel is still fitted, with that drift left in, apart from any [tilt](#drift-that-changes-down-the-frame). In a [stripe](#stripes), a channel with no side columns has it too, and an unmeasured channel takes the mean drift of the others |

A wrong size or option is refused with a `ramps_Problem`, which `ramps_explain` puts in words. The
images and any reading flags mustn't overlap each other or an input, and the call aborts if they
do. It also aborts if memory runs out, unless you make it inside `ramps_TRY`, as
[hosts/c/boundary.c](hosts/c/boundary.c) does.

The stack isn't copied. A call uses every core unless you call `ramps_limit_threads`, and several
threads may call at once. On four cores with AVX-512, 2048 x 2048 x 10 readings took 0.1 s, and
4096 x 4096 x 100 took about 3 s. Each jump in a pixel costs another pass over its ramp, so a
threshold or read noise that's far too low is slow: cutting nearly every rise of 1,000 took at least
45 times as long. Time also grows with `row_smoothing`: over all 2048 rows, it took 20 times as long.

## Ruling out readings
`ramps_fit_readings` takes two more arrays. Pass `{NULL, 0}` for one that you don't have.

| Argument | What it holds |
|-|-|
| `lost_frames` | A `bool` for each frame. True rules out all of its readings |
| `reading_flags` | A byte for each reading, laid out like the stack. You initialize it, and the library adds to it |

| In a reading's flags | Value | Meaning |
|-|-:|-|
| `do_not_use` | 1 | You set this to rule the reading out. It's never added, even in a lost frame |
| `saturated` | 2 | Added to a pixel's first saturated reading and all later ones, ruled out or not |
| `jump` | 4 | Added to the reading that ends each rise that was cut, unless the pixel is badly calibrated |

Other bits that you set change no answer, and nor do 2 and 4, so you can call again with the flags that
came back.

What a ruled-out reading holds doesn't matter. The rise from the usable reading before a gap to the one
after it is searched for jumps and fitted, over the time between them. A pixel is still unknown unless
it has usable readings in two neighboring frames.

A frame whose readings are all ruled out, by either means, is skipped, and drift is measured from the
frame before it to the frame after. **Across any other gap, a border pixel's rise is left out of the
drift.** The rest of its pool measures that, and a pool with no rise left is flagged
`drift_unmeasured`. So with the default `row_smoothing`, losing the side pixels of eleven rows in one
frame flags the middle row, and losing all of one frame's side columns flags every pixel. [Errors in
the drift](#errors-in-the-drift) and [Hits across a gap](#hits-across-a-gap) have the other limits.

`ramps_fit` pays nothing for gaps. Against it, on the same four cores:

| What's passed | 2048 x 2048 x 10 | 4096 x 4096 x 100 |
|-|-|-|
| Reading flags that rule nothing out | 1.2 times as long | 1.5 times |
| One lost frame, and no reading flags | 1.5 times | 1.9 times |
| Reading flags that rule out one reading in a hundred | 1.6 times | 2.5 times |

With reading flags, a call also holds a list of the jumps and saturated pixels until it has fitted
every row.

## Fullness
A pixel that was filled past about half of its well glows in the next exposure. To find those, call
`ramps_fit_with_fullness`. It takes the arguments of `ramps_fit_readings`, whose two arrays can still be
`{NULL, 0}`, and then a fourth image of floats, which it overwrites with:

    fullness = (highest reading - bias) / (saturation level - bias)

- So 0 is empty, and 1 is full. Noise can put a dark pixel a little below 0.
- It goes by raw counts, with no drift subtracted and no nonlinearity corrected. A cosmic ray's charge
  counts.
- **A pixel that saturated gets exactly 1,** whatever it read from then on.
- **A reading that's ruled out doesn't count.** So if a pixel's last readings are, it may have got
  fuller than this shows.
- Border pixels have one, and so do pixels that are unknown or flagged `do_not_use`. It needs no gain or
  read noise, and one reading is enough.
- It's NaN if the pixel has no reading that isn't ruled out, or if its bias isn't finite or isn't below
  its saturation level. That adds no flag, and a test such as `fullness > 0.5` doesn't pick it.

The call needs a bias for each pixel, even with no nonlinearity. It's refused without one, or if the
fullness image is of the wrong size, or empty. It reads the stack once more, and took up to about 1.1
times as long as the same fit without fullness, at both of the sizes above.

## Stripes
A stripe is a frame with several channels and some side columns, but no top or bottom border. A channel
that has side columns takes its drift from those, in all rows. The drift that a whole row shares is
still measured from both sides.

A channel that has no side columns, or whose side pixels give no usable rise in some frame, is flagged
`drift_unmeasured` on every pixel, and is still fitted. For that frame it takes the rows' drift and the
plain mean of the channels that were measured, so only what it doesn't share with them is left in. If
none was measured, all of the drift is.

## Drift that changes down the frame
A tilt is a drift that grows evenly from row to row. If there are side columns, it's subtracted in every
row, however steep it is, and it isn't a jump. Those pixels have to span over a quarter of the frame's
height, and no more than a sixth of them can be hit in one frame, or none if it has just two rows.

These limits remain. The sizes are for 48 x 48 pixels with a border of four, a read noise of 10, and ten
frames a second apart. Lit pixels gain 5 ± 1.23 counts a second, and the drift comes in the sixth frame.

- **Drift that bends faster than the smoothing can follow is partly left in.** Apart from the tilt, a
  row takes the mean drift of its pool, which by default has eleven rows. If the lower half of the frame
  steps by 100 counts, the six nearest rows read from -1.89 to 11.74, with no flag. Rows at the frame's
  edge suffer too, if the tilt there isn't the whole frame's. If the drift grows by 40 counts a row both
  ways from the middle, 13 of the 40 lit rows are flagged `jump`, and the rest read from -4.09 to 13.86.
  A lower `row_smoothing` follows more, but is [noisier](#errors-in-the-drift).
- **With no side columns, a tilt is left in.** At 1 count a row, slopes run from 2.06 to 7.91, with no
  flag. At 4, the top and bottom rows are so far apart that both are cut, and every lit pixel is flagged
  `jump` and `drift_unmeasured`. Any other drift between top and bottom does the same if none of their
  rows has a side pixel left in its pool.

## A border with no read noise
If a border pixel's read noise isn't positive and finite, its noise is measured from the border's own
readings, without their hits. Lit slopes are then about as good as if you had given it. The pixel is
still flagged `bad_calibration` and `unknown`. A read noise that you do give is always trusted.

Measuring it takes time. With a border twice as noisy as the lit pixels, 2048 x 2048 x 10 readings took
1.8 times as long as with its noise given, and 4096 x 4096 x 100 took 1.3 times.

The noise is never taken to be under the usual one, which is the median of the frame's middle row. So
a hit in a quieter border has to be as large to be found as it would in a lit pixel.

**It takes four frames, and thirty rises in all** from the pixels that have no read noise. With fewer,
they take the usual noise. In three frames, that did no harm with a border twice as noisy as the lit
pixels. With one five times as noisy, slopes scattered by 1.4 times their uncertainties, against 1.15
with its noise given. It takes nine frames to tell that a single pixel is noisier than its neighbors.

## Cosmic rays in the border
A channel's drift is measured by a pool of pixels: those in its top and bottom border, or in a stripe,
its side pixels. A row's pool is the side pixels of that row, and of the rows that it's smoothed with.
A rise that's cut from a border pixel as a jump is left out of every pool. If clear hits strike fewer
than half of a pool in one frame, only the struck pixels are flagged for jumps.

**Half of a pool is the limit.** From there on, the readings can't tell a hit from drift, and the
pool's median is taken for the drift:
- If most of the pool is hit alike, the hit is subtracted as drift. It's then the unharmed pixels,
  lit or border, that seem to jump. They lose that rise and are flagged, or if the hit is too small
  for that, their slopes are too low.
- If the median agrees with no pixel, as when exactly half are hit hard, those that show no drift are
  kept, or in a stripe's channel, those that follow the other channels. If there are none, the drift
  is flagged as unmeasured.

A hit is clear if it stands out from the rest of its pool, so the limit comes sooner where those
disagree among themselves: if some glow, or if the rows' drift bends faster than their pools can follow.
A hit is also missed in a pixel that has no clean rises to outnumber it, and then only the limit on far
outliers in [NOTES.md](NOTES.md) keeps it out of the drift. In an exposure of two frames, that's every
hit: none is flagged, and the limit is half of a row's pool but a quarter of a channel's.

**The border's jumps are settled against an estimate of the drift,** and the final drift is then
measured without them. A rise that was kept can be over the threshold against that, by up to twice
the most that the two differ in a frame. In 100,000 drawn exposures with a border of four and one
reading in a hundred hit, the worst was 1% over. Where small pools take many hits, a kept rise can be
over ten times the threshold, with no flag.

## Hits on half of a ramp
A pixel that loses half or more of its rises keeps its slope, and that can be a jump's. Readings of 0,
100, 3100 and 6500, a second apart, give 3000, flagged only as a jump.

## Hits that are too faint to find
Each pixel is searched by itself, so the faint edge of a wide hit is missed like any faint hit. In
simulated exposures of 10 to 100 frames, with the default threshold:

| Hit, in units of a rise's noise | Found | Those pixels' mean error, in uncertainties |
|-|-|-|
| under 3 | about 1% or less | +1.2 to +1.9 |
| 3 to 6 | 30% to 41% | +1.7 to +2.7 |
| 6 to 10 | over 96% | under +0.2 |

In the border, a missed hit is taken for drift, so the rest of its channel or rows read low. Where
about 5% of all pixels took a faint hit, the unharmed dim ones were low by 0.1 to 0.3 of an
uncertainty. No flag shows either error.

## Hits across a gap
The light of a gap has to be judged from the other rises, so a hit there has to be larger to be found,
in the border too. These are from a simulated faint field. Each dot is a frame, and each X a lost one:

| Frames | Roughly the hit that's found nine times in ten, in units of a one-frame rise's noise |
|-|-|
| `..........` | 7 |
| `.....X....` | 8 |
| `...XXXXXX...` | 20 |
| `..XXXXXXXX..` | 45 |

**If two long gaps take up most of a ramp,** a hit in one looks much like a fall in the other. Near the
threshold, the wrong rise can then be cut, and the hit is left in a slope that's flagged `jump`. In
`..XXX.XXX.`, that happened to 6% of hits of 12 times the noise, 1% at 20, and under 0.1% at 30. With one
gap, it happened to under 1% at any size that was tried.

## Errors in the drift
The uncertainty leaves these out, and no flag shows them. The sizes are from simulated dark fields,
where they matter most.

- **A small pool is noisy.** With four pixels in a row's pool, slopes scattered by 1.1 times their
  uncertainties, and with one, by 1.4 times. So is the tilt of a small frame: with eight rows and one
  side column, it was 1.06 times.
- **A rise that's cut from the border leaves its noise behind,** which adds up over a long exposure.
  With one reading in 500 hit, slopes scattered by 1.01 times their uncertainties at 100 frames, and
  1.3 times at 400. With no hits, but `row_smoothing` at 0, it was 1.5 times at 400.
- **So does a border reading that's ruled out,** unless its whole frame is. With one reading in a
  hundred ruled out, slopes scattered by 1.07 times their uncertainties at 100 frames, and 2.2 times at
  400. With a packet of four rows lost from every frame, it was 1.1 and 1.8 times. At 10 frames,
  neither showed.
- **A hot or dead border pixel is taken for drift,** so flag it `do_not_use`. With a border of four and
  100 frames a second apart, a side pixel that gains 50 counts a frame puts eleven rows 16 uncertainties
  low, at -0.568 ± 0.035. Such a pixel shows in its own slope, which is 49.4 there, so look for border
  pixels whose slopes are far from zero, rule them out, and fit again. In a stripe, it also moves the
  channels apart, in every row.
- **Channels are only compared within a row.** If their pools have no usable row in common, or only rows
  that are far outliers, the rows' drift is taken for a difference between the channels.

## Very faint pixels
A pixel's photon noise goes by its own slope, since one ramp can't tell a few electrons from none. So a
very faint pixel that happens to read low also gets an uncertainty that's too small, with no flag.

That matters when a pixel collects only a few electrons in all, and the ramp is long or quiet enough for
their noise to rival the read noise. These are from simulated light:

| Frames | Read noise | Gain | Counts a frame | Scatter, in uncertainties | Weighted mean / truth |
|-:|-:|-:|-:|-:|-:|
| 100 | 3 | 1 | 0.04 | 1.3 | 0.65 |
| 100 | 1 | 1 | 0.04 | 1.9 | 0.50 |
| 1,000 | 10 | 2 | 0.003 | 1.1 | 0.80 |
| 100 | 10 | 2 | 0.05 | 1.0 | 0.90 |
| 100 | 3 | 1 | 1 | 1.0 | 0.99 |

The slopes themselves aren't biased. **So combine faint slopes by a plain mean, and don't weight each by
its own uncertainty.** The uncertainty of that mean is the rms of theirs, over the square root of their
number. If exposures differ in length or noise, use weights that don't depend on the slope that's being
weighted, such as one over the mean squared uncertainty of many similar pixels in that exposure.

## An offset in the first frame
Drift counts from the first frame that isn't skipped, so an offset that's already there isn't subtracted.
That includes drift that came during lost frames at the start. It does no harm to a linear pixel, but
nonlinearity is corrected as if the offset were charge. With a square term of 0.000005, an offset of 500
counts makes a slope of 5000 read 5021, which is 0.4% high, with no flag.

**Put such an offset into the bias,** so that the bias is what an empty pixel reads in that first frame.

## What's proved
For every input, the following holds of what all three fits write. The main claims are in
[ramps.stet](ramps.stet) and [proved.stet](proved.stet), and their terms are in [rules/](rules).

The proofs don't show that a slope is the true brightness, or that the drift is measured well, and a
wrong drift can make a good rise look like a jump. Nor do they cover the first step of a call, which
gathers your exposure, lost frames and reading flags into one record. All of that is
[only tested](#whats-only-tested).

**Flags**
- No flag bit that you set is cleared, and `do_not_use` and bits 6 to 31 are never set for you.
- `saturated` is added exactly when the pixel has a saturated reading that isn't ruled out.
- A pixel is flagged unknown, and its slope and uncertainty are NaN, if it lacks usable readings in two
  neighboring frames, if you ruled it out, if its gain or read noise is bad, or if its result isn't a
  finite float. Every other pixel gets a finite slope and uncertainty, and isn't given that flag.
- `jump` is added exactly when a rise was cut from a pixel that isn't badly calibrated.
- With side columns but no top or bottom border, `drift_unmeasured` is added to all of a channel's
  pixels if none of its side pixels has a usable, uncut rise into some frame. Skipped frames don't
  count, and nor does the first of the rest. That the flag isn't added needlessly is only tested.

**Readings that are ruled out, and reading flags**
- What a ruled-out reading holds changes no pixel's slope, uncertainty or flags, and no reading's flags,
  whether it's lit or in the border. Nor does which means ruled it out, or a reading's other bits.
- No bit of a reading's flags is cleared, and only `saturated` and `jump` are added.
- `saturated` is added to exactly the readings from a pixel's first saturated one onward, and `jump` to
  exactly those that end a rise that was cut from a pixel that isn't badly calibrated.
- A pixel is given either flag exactly when one of its readings is.

**Saturation**
- What a pixel reads from its first saturated reading onward changes no pixel's slope, uncertainty or
  flags, whether it's lit or in the border. Only when it saturated matters.
- What a lit pixel reads changes no other pixel's slope, uncertainty or flags. The same goes for a
  border pixel that you flagged `do_not_use`.

**Jumps**
- A slope and its uncertainty are worked out from just the pixel's kept rises, their lengths, its
  noise and the frame time. A rise that was cut isn't among them.
- A lit pixel loses exactly the rises that [rules/outliers.stet](rules/outliers.stet) calls jumps,
  and never all of them. Unless the rises that it keeps are all equal, the furthest from their mean
  is within the threshold.
- If a kept rise spans a gap, less is proved: just the one rise that
  [looks most like a jump](rules/gap_outliers.stet) has to be within the threshold.
- Those two rules hold for a border pixel too, but against an estimate of the drift. Against the final
  drift, it can [keep a rise that's over the threshold](#cosmic-rays-in-the-border).
- The final drift is made only from the rises that border pixels keep, so from none that's cut as a
  jump. The same goes for the noise that it takes them to have, where you gave none. A jump's size can
  still sway the searches, and so which other rises are cut.
- A border pixel whose read noise you gave is searched with that.

**Fullness**
- It's NaN if the bias isn't finite or isn't below the saturation level, or if the pixel has no reading
  that isn't ruled out. Otherwise it's 1 if the pixel saturated, and if not, it's the formula above, for
  the highest reading that isn't ruled out.
- If a reading that isn't ruled out is halfway from bias to saturation or more, fullness is at least
  0.499999. That's for a bias from -65535 to one count under the saturation level.
- No other pixel's readings change it. Nor does what a ruled-out reading holds, or anything that the
  pixel read once it had saturated.
- Asking for it changes no slope, uncertainty or flag, on a pixel or on a reading.

**Calls**
- A call is refused exactly when a size, the frame's layout, the frame time or an option is invalid,
  or it asks for fullness with no bias. A refused call changes nothing, in the images or the reading
  flags.
- Every call ends, and no index or integer overflow can crash one.

## What's checked at run time
That the images and the reading flags don't overlap each other or an input, and that there's enough
memory.

## What's only tested
- That your exposure, lost frames and reading flags reach the proved code as you passed them.
- How the border's kept rises are pooled, weighted and averaged into drift, and when else that's
  unmeasured. The proofs would still hold if no drift were subtracted at all.
- That a tilt is subtracted in every row and isn't a jump, and that losing a few border pixels leaves
  the drift measured, however the rows drift.
- That a stripe's channel whose side columns show its drift has it subtracted, and isn't flagged, and
  that the others take the mean.
- That clear hits on under half of a pool flag no other pixel, that the border's noise cancels from
  frame to frame, and that gaps in the top and bottom rows bias no channel while one of those is whole.
- That a skipped frame leaves no drift in and adds no flag, that ruling out the first or last frames
  gives the images of a stack without them, and that a second call with the flags that came back changes
  nothing.
- That across gaps, a clear hit is blamed on its own rise, and false jumps stay about as rare.
- The read noise that a border pixel takes if it has none, and that lit slopes are then about as good
  as with it given.
- That a ruled-out pixel's calibration changes no other pixel.
- That the formulas for nonlinearity, a jump's threshold, slope and uncertainty are the right ones.
  The proofs only show that the code follows those in rules/. Random exposures, with tiny, lopsided,
  side-only and realistic borders, with gaps and without, are compared with a plain version that solves
  each pixel's whole covariance matrix.
- How far a border pixel's kept rises can be over the threshold against the final drift.
- That real hits are found, whether they're single pixels, streaks or blobs, that faint ones are
  found as often as the threshold says, and that good pixels are seldom flagged.
- That slopes are unbiased and scatter by their uncertainties, to within 5% of an uncertainty and 3%,
  on simulated exposures, apart from the limits above. That includes a stripe's outer channels, and
  exposures with gaps. No real detector's data has been tried.
- That the images and reading flags are the same on one thread or several.

[NOTES.md](NOTES.md) has the rules that must always hold, and the finer ones.
