# ramps

An infrared detector is read many times during one exposure, so each pixel's count climbs like a ramp.
This library, which you call from C, turns that stack of frames into a brightness for each pixel: the
slope of its ramp. It subtracts the drift of the electronics, corrects nonlinearity, and leaves out
cosmic rays and readings past saturation. It writes images of slope, uncertainty and quality flags.

This page shows [how to fit an exposure](#fit-an-exposure) and [how the fit works](#how-the-fit-works).
It then covers [ruling out readings](#ruling-out-readings) and [how full each pixel got](#fullness), and
ends with [the limits](#limits), [what's proved](#whats-proved) and
[what's only tested](#whats-only-tested).

## Fit an exposure
This program fits two pixels that were each read five times, ten seconds apart. A cosmic ray hit the
second one. Save it as `example.c`, in this folder:

```c
#include "ramps.h"
#include <stdio.h>

enum { PIXELS = 2, FRAMES = 5 };

int main(void) {
  const uint16_t readings[FRAMES * PIXELS] = {
    1000, 1000,
    1100, 1100,
    1200, 4200,
    1300, 4300,
    1400, 4400,
  };
  const uint16_t saturation[PIXELS] = {60000, 60000};
  const float gain[PIXELS] = {2, 2}, read_noise[PIXELS] = {10, 10};

  ramps_Exposure exposure = {
    .width = PIXELS, .height = 1, .frames = FRAMES, .frame_seconds = 10,
    .readings = {readings, FRAMES * PIXELS}, .channels = 1,
  };
  ramps_Calibration calibration = {
    .saturation = {saturation, PIXELS}, .gain = {gain, PIXELS}, .read_noise = {read_noise, PIXELS},
  };
  ramps_Options options = ramps_default_options();

  float slope[PIXELS], uncertainty[PIXELS];
  uint32_t flags[PIXELS] = {0};
  ramps_NothingOrProblem result = ramps_fit(
    &exposure, &calibration, &options, (ramps_MutableF32Slice){slope, PIXELS},
    (ramps_MutableF32Slice){uncertainty, PIXELS}, (ramps_MutableU32Slice){flags, PIXELS});
  if (result.kind == ramps_NothingOrProblem_failed) {
    ramps_Str why = ramps_explain(result.failed);
    fprintf(stderr, "can't fit: %.*s\n", (int)why.size, why.data);
    return 1;
  }

  for (int i = 0; i < PIXELS; i++) {
    const char *note = flags[i] & ramps_flag_jump ? ", jump" : "";
    printf("%.2f +- %.2f counts/s%s\n", slope[i], uncertainty[i], note);
  }
}
```

Then build the library, which takes a few minutes the first time, and run the program:

```sh
stet release ramps.stet --lib c -o out
cc -O2 -iquote out example.c out/ramps_rt.c out/libramps.a -pthread -o out/example
out/example
```

Both pixels get the same slope. The second lost part of its ramp, so it's less certain, and is flagged:

```text
10.00 +- 0.48 counts/s
10.00 +- 0.76 counts/s, jump
```

A real detector has an unlit border and several readout channels. Describe those in the exposure too,
as in `.border = {.top = 4, .bottom = 4, .left = 4, .right = 4}, .channels = 4`, since no drift is
subtracted without a border.

### The arguments
The header, out/ramps.h, documents each field.

| Argument | What it holds |
|-|-|
| `ramps_Exposure` | The 16-bit readings, frame after frame; the frame's size and border; the number of channels, at least 1; and the seconds between frames, which are evenly spaced |
| `ramps_Calibration` | For each pixel, its saturation level, gain and read noise, and optionally its bias and nonlinearity coefficients |
| `ramps_Options` | The jump threshold (4.5 standard deviations) and the rows to smooth drift over (5 on each side). Start from `ramps_default_options()` |
| `slope`, `uncertainty` | Float images that are overwritten, in counts per second |
| `flags` | A 32-bit image that you initialize, and the library adds to. Bits 6 to 31 are yours |

These are the flags, whose names in C begin with `ramps_flag_`:

| Flag | Value | Meaning |
|-|-:|-|
| `do_not_use` | 1 | You set this to rule a pixel out. It's then unknown, and isn't used for drift |
| `saturated` | 2 | The ramp was ended early |
| `jump` | 4 | A jump was cut out |
| `unknown` | 8 | There's no slope. Slope and uncertainty are NaN |
| `bad_calibration` | 16 | Gain or read noise isn't positive and finite, or the result isn't a finite float. The pixel is unknown |
| `drift_unmeasured` | 32 | For some frame, the border had no usable pixel, or only jumps, to show the drift of this pixel's channel or row. The pixel is still fitted, with [some drift left in](#drift) |

A wrong size or option is refused with a `ramps_Problem`, which `ramps_explain` puts in words. The
images and any reading flags mustn't overlap each other or an input, and the call aborts if they
do. It also aborts if memory runs out, unless you make it inside `ramps_TRY`, as
[hosts/c/boundary.c](hosts/c/boundary.c) does.

The stack isn't copied. A call uses every core unless you call `ramps_limit_threads`, and several
threads may call at once. On four cores with AVX-512, 2048 x 2048 x 10 readings took 0.1 s, and
4096 x 4096 x 100 took about 3 s.

### Longer examples
[hosts/c/first.c](hosts/c/first.c) also rules out readings and asks for fullness.
[hosts/c/observe.c](hosts/c/observe.c) simulates a star field, checks the fit against the true sky, and
saves a picture of before and after:

    cc -O2 -iquote out hosts/c/observe.c out/ramps_rt.c out/libramps.a -pthread -lm -o out/observe
    out/observe 1024 10 out/sky.pgm

## How the fit works
A *rise* is what a pixel gained from one usable reading to the next. For each pixel, in the border too,
the library does this:

1. It ends the ramp at the first saturated reading.
2. It subtracts the drift that the border shows.
3. It corrects nonlinearity, with the pixel's own polynomial.
4. It cuts out *jumps*, which are rises that are too far from the pixel's mean rise. A cosmic ray that
   strikes a pixel, which this page calls a *hit*, makes one. Each pixel is judged by its own ramp, so
   a hit's neighbors lose nothing, and a pixel always keeps at least one rise.
5. It fits one slope to the rises that are left, with the best weights for read noise and photon noise.
   The uncertainty is one standard deviation, from those two kinds of noise.

### Drift
The border sees no light, so whatever it has gained since the first frame is drift. The library measures
three kinds in each frame. A *pool* is the set of border pixels whose rises are averaged to measure one
channel or one row.

- **A tilt** is a drift that grows evenly from row to row. If there are side columns, it's subtracted in
  every row, however steep it is, and it isn't a jump.
- **Each channel** has its own drift. Its pool is its pixels in the top and bottom border.
- **Each row** has a drift that all of its channels share. Its pool is its own side pixels, and those of
  `row_smoothing` rows above and below it, which makes eleven rows by default.

A border pixel counts until it first saturates, unless you flag it `do_not_use`. The border is searched
for jumps before the drift is settled, and a rise that's cut is left out of every pool. If
[clear hits](#hits-in-the-border) strike fewer than half of a pool in one frame, only the struck pixels
are flagged for jumps.

Losing a few border pixels, to flags or to hits, leaves the drift measured while their pools are nearly
whole, however far apart the rows have drifted. If a pool has no rise left in some frame, its channel or
row is flagged `drift_unmeasured`. That part of the drift is left in, but the tilt is still subtracted.

### Stripes
A *stripe* is a frame with several channels and some side columns, but no top or bottom border. There, a
channel's pool is its side pixels, in all rows. The drift that a whole row shares is still measured from
both sides.

A channel that has no side columns, or whose side pixels give no usable rise in some frame, is flagged
`drift_unmeasured` on every pixel, and is still fitted. For that frame it takes the rows' drift and the
plain mean of the channels that were measured, so only what it doesn't share with them is left in. If
none was measured, all of the drift is.

### A border with no read noise
If a border pixel's read noise isn't positive and finite, its noise is measured from the border's own
readings, without their hits. Lit slopes are then about as good as if you had given it. The pixel is
still flagged `bad_calibration` and `unknown`. A read noise that you do give is always trusted.

The noise is never taken to be under the *usual* one, which is the median of the frame's middle row. So
a hit in a quieter border has to be as large to be found as it would in a lit pixel.

## Ruling out readings
If you lost a frame, or know that some readings are spoiled, call `ramps_fit_readings`. It also shows
which readings were cut. It takes the arguments of `ramps_fit`, with two more arrays before the images.
Pass `{NULL, 0}` for one that you don't have.

| Argument | What it holds |
|-|-|
| `lost_frames` | A `bool` for each frame. True rules out all of its readings |
| `reading_flags` | A byte for each reading, laid out like the stack. You initialize it, and the library adds to it |

| In a reading's flags | Value | Meaning |
|-|-:|-|
| `do_not_use` | 1 | You set this to rule the reading out. It's never added, even in a lost frame |
| `saturated` | 2 | Added to a pixel's first saturated reading and all later ones, ruled out or not |
| `jump` | 4 | Added to the reading that ends each rise that was cut, unless the pixel is badly calibrated |

Other bits that you set change no answer, and nor do 2 and 4, so you can call again with the flags that
came back.

What a ruled-out reading holds doesn't matter, so it's never saturated. It leaves a *gap* in its
pixel's ramp. The rise from the usable reading before a gap to the one after it is searched for jumps
and fitted, over the time between them. A pixel is still unknown unless it has usable readings in two
neighboring frames.

A frame whose readings are all ruled out, by either means, is *skipped*, and drift is measured from
the frame before it to the frame after. Across any other gap, a border pixel's rise is left out of the
drift, and the rest of its pool measures that.

## Fullness
A pixel that was filled past about half of its well glows in the next exposure. To find those, call
`ramps_fit_with_fullness`. It takes the arguments of `ramps_fit_readings`, whose two arrays can still be
`{NULL, 0}`, and then a fourth image of floats, which it overwrites with:

    fullness = (highest reading - bias) / (saturation level - bias)

- So 0 is empty, and 1 is full. Noise can put a dark pixel a little below 0.
- It goes by raw counts, with no drift subtracted and no nonlinearity corrected. A cosmic ray's charge
  counts.
- **A pixel that saturated gets exactly 1,** even in its first reading, and whatever it read from then
  on.
- **A reading that's ruled out doesn't count.** So if a pixel's last readings are, it may have got
  fuller than this shows.
- Border pixels have one, and so do pixels that are unknown or flagged `do_not_use`. It needs no gain or
  read noise, and one reading is enough.
- It's NaN if the pixel has no reading that isn't ruled out, or if its bias isn't finite or isn't below
  its saturation level, even if it saturated. That adds no flag, and a test such as `fullness > 0.5`
  doesn't pick it.

The call needs a bias for each pixel, even with no nonlinearity. It's refused without one, or if the
fullness image is of the wrong size, or empty. It reads the stack once more, and took up to about 1.1
times as long as the same fit without fullness, at both of the sizes above.

## Limits
Each limit below comes with its size, and with what to do about it. The sizes are from simulations.
Where slopes "scatter by 1.4 times their uncertainties", their real errors are that much larger than
the library says. No flag shows a limit unless one is named.

### Hits and saturation
**A faint hit is missed.** That includes the faint edge of a wide hit. These are for exposures of 10 to
100 frames, with the default threshold:

| Hit, in units of a rise's noise | Found | Those pixels' mean error, in uncertainties |
|-|-|-|
| under 3 | about 1% or less | +1.2 to +1.9 |
| 3 to 6 | 30% to 41% | +1.7 to +2.7 |
| 6 to 10 | over 96% | under +0.2 |

In the border, a missed hit is taken for drift, so the rest of its channel or rows read low. Where
about 5% of all pixels took a faint hit, the unharmed dim ones were low by 0.1 to 0.3 of an
uncertainty. If that matters, mask the neighbors of pixels that are flagged `jump`, or compare several
exposures. A lower threshold finds more, but
[spoils the uncertainties](#uncertainties-that-are-too-small).

**A hit in a gap has to be larger to be found,** in the border too, since the light of the gap has to be
judged from the other rises. These are for a faint field. Each dot is a frame, and each X a lost one:

| Frames | Roughly the hit that's found nine times in ten, in units of a one-frame rise's noise |
|-|-|
| `..........` | 7 |
| `.....X....` | 8 |
| `...XXXXXX...` | 20 |
| `..XXXXXXXX..` | 45 |

If two long gaps take up most of a ramp, a hit in one looks much like a fall in the other. Near the
threshold, the wrong rise can then be cut, and the hit is left in a slope that's flagged `jump`. In
`..XXX.XXX.`, that happened to 6% of hits of 12 times the noise, 1% at 20, and under 0.1% at 30. With
one gap, it happened to under 1% at any size that was tried. So rule out no more than you have to, and
distrust a pixel that has two long gaps and a jump.

**A pixel that loses half or more of its rises keeps a slope, which can be a jump's.** Readings of 0,
100, 3100 and 6500, a second apart, give 3000, flagged only `jump`. To find such pixels, pass reading
flags, and count how many of each pixel's readings get `jump`.

**A saturation level that's too high can turn a bright pixel dark,** because the flat top of its ramp
can outnumber its real rises. With a bias of 1000 and a level of 51000, readings of 1000, 11000,
21000, 21000, 21000 and 21000 give 0.00 ± 4.47 and a fullness of 0.40, flagged only `jump`. Set each
pixel's level below the count at which it stops rising.

### Hits in the border
**Hits on half of a pool can't be told from drift.** From there on, the pool's median is taken for the
drift:
- If most of the pool is hit alike, the hit is subtracted as drift. It's then the unharmed pixels,
  lit or border, that seem to jump. They lose that rise and are flagged, or if the hit is too small
  for that, their slopes are too low.
- If the median agrees with no pixel, as when exactly half are hit hard, those that show no drift are
  kept, or in a stripe's channel, those that follow the other channels. If there are none, the drift
  is flagged as unmeasured.

A hit is clear if it stands out from the rest of its pool, so the limit comes sooner where those
disagree among themselves: if some glow, or if the rows' drift bends faster than their pools can follow.
A hit is also missed in a pixel that has no clean rises to outnumber it, and then only the limit on far
outliers in [NOTES.md](NOTES.md) keeps it out of the drift. In an exposure of two frames, that's every
hit: none is flagged, and the limit is half of a row's pool but a quarter of a channel's.

If whole rows or channels are flagged `jump`, look for the hit in the border, flag the struck pixels
`do_not_use`, and fit again. A higher `row_smoothing` gives the rows larger pools.

**A border pixel can keep a rise that's over the threshold.** Its jumps are settled against an
estimate of the drift, and the final drift is then measured without them. Against that, a kept rise
can be over by up to twice the most that the two differ in a frame. In 100,000 drawn exposures with a
border of four and one reading in a hundred hit, the worst was 1% over. Where small pools take many
hits, it can be over ten times the threshold, so keep the pools large.

### Drift that's left in, or wrongly subtracted
The sizes of the first two limits here are for 48 x 48 pixels with a border of four, a read noise of
10, and ten frames a second apart. Lit pixels gain 5 ± 1.23 counts a second, and the drift comes in
the sixth frame.

**Drift that bends faster than the smoothing can follow is partly left in.** Apart from the tilt, a
row takes the mean drift of its pool. If the lower half of the frame steps by 100 counts, the six
nearest rows read from -1.89 to 11.74. Rows at the frame's edge suffer too, if the tilt there isn't
the whole frame's. If the drift grows by 40 counts a row both ways from the middle, 13 of the 40 lit
rows are flagged `jump`, and the rest read from -4.09 to 13.86. A lower `row_smoothing` follows more,
but is [noisier](#uncertainties-that-are-too-small).

**A tilt is left in unless side columns show it.** Their pixels have to span over a quarter of the
frame's height, and no more than a sixth of them can be hit in one frame, or none if it has just two
rows. With no side columns, at 1 count a row, slopes run from 2.06 to 7.91. At 4, the top and bottom
rows are so far apart that both are cut, and every lit pixel is flagged `jump` and `drift_unmeasured`.
Any other drift between top and bottom does the same if none of their rows has a side pixel left in
its pool. So read out the side columns, and include them in the border.

**Ruling out a whole pool in a frame that isn't skipped leaves its drift unmeasured.** With the
default `row_smoothing`, losing the side pixels of eleven rows in one frame flags the middle row
`drift_unmeasured`, and losing all of one frame's side columns flags every pixel. If a frame has lost
much of its border, rule out all of that frame.

**A step in an outer channel, partway through a frame, reaches the other channels,** since that
channel has half of each row's pool. At 200 counts, with a read noise of 10, a quarter or more of
their pixels are flagged `jump`, and they scatter by about two to four times their uncertainties. Rule
out the frame that the step came in, with `lost_frames`, and fit again.

**A hot or dead border pixel is taken for drift.** With a border of four and 100 frames a second
apart, a side pixel that gains 50 counts a frame puts eleven rows 16 uncertainties low, at
-0.568 ± 0.035. In a stripe, it also moves the channels apart, in every row. Such a pixel shows in its
own slope, which is 49.4 there. So look for border pixels whose slopes are far from zero, flag them
`do_not_use`, and fit again.

**Channels are only compared within a row.** If their pools have no usable row in common, even by way of
other channels, or only rows that are far outliers, the rows' drift is taken for a difference between the
channels. When you rule out border pixels, leave some rows whole.

**An offset that's already in the first frame isn't subtracted,** because drift counts from the first
frame that isn't skipped. That includes drift that came during lost frames at the start. It does no
harm to a linear pixel, but nonlinearity is corrected as if the offset were charge. With a square term
of 0.000005, an offset of 500 counts makes a slope of 5000 read 5021, which is 0.4% high. Put such an
offset into the bias, so that the bias is what an empty pixel reads in that first frame.

### Uncertainties that are too small
The uncertainty leaves out the error of the drift, which matters most in dark fields. These sizes are
from those:

| Cause | Scatter, in uncertainties | What to do |
|-|-|-|
| A row's pool is small | 1.1 with four pixels in it, and 1.4 with one | Raise `row_smoothing` |
| A small frame's tilt is noisy | 1.06 with eight rows and one side column | Read out more rows or side columns |
| The exposure is very long, even with no hits | 1.4 to 1.8 at 3,000 frames | Scale the uncertainties |
| The jump threshold is low, even with no hits | About 2.4 at 400 frames, with a threshold of 3 | Keep the default threshold |
| A rise that's cut from the border leaves its noise behind, which adds up | With one reading in 500 hit, 1.01 at 100 frames and 1.3 at 400. With no hits, but `row_smoothing` at 0, 1.5 at 400 | Keep some smoothing, and scale the uncertainties |
| So does a border reading that's ruled out, unless its whole frame is | With one reading in a hundred ruled out, 1.07 at 100 frames and 2.2 at 400. With a packet of four rows lost from every frame, 1.1 and 1.8. At 10 frames, neither showed | Rule out whole frames or whole border pixels where you can |

To scale the uncertainties, fit a dark exposure of the same length, and see how far its slopes scatter.

**Measuring a border's read noise takes four frames, and thirty rises in all** from the pixels that
have none. With fewer, they take the usual noise. In three frames, that did no harm with a border
twice as noisy as the lit pixels. With one five times as noisy, slopes scattered by 1.4 times their
uncertainties, against 1.15 with its noise given. It takes nine frames to tell that a single pixel is
noisier than its neighbors. So for short exposures, give the border's read noise.

**A very faint pixel that happens to read low gets too small an uncertainty.** Its photon noise goes
by its own slope, since one ramp can't tell a few electrons from none. That matters when a pixel
collects only a few electrons in all, and the ramp is long or quiet enough for their noise to rival
the read noise:

| Frames | Read noise | Gain | Counts a frame | Scatter, in uncertainties | Weighted mean / truth |
|-:|-:|-:|-:|-:|-:|
| 100 | 3 | 1 | 0.04 | 1.3 | 0.65 |
| 100 | 1 | 1 | 0.04 | 1.9 | 0.50 |
| 1,000 | 10 | 2 | 0.003 | 1.1 | 0.80 |
| 100 | 10 | 2 | 0.05 | 1.0 | 0.90 |
| 100 | 3 | 1 | 1 | 1.0 | 0.99 |

The slopes themselves aren't biased. So combine faint slopes by a plain mean, and don't weight each by
its own uncertainty. The uncertainty of that mean is the rms of theirs, over the square root of their
number. If exposures differ in length or noise, use weights that don't depend on the slope that's being
weighted, such as one over the mean squared uncertainty of many similar pixels in that exposure.

### Slow calls
These times are from the same four cores as above.

**Each jump costs another pass over its pixel's ramp,** so a threshold or a read noise that's far too
low is slow. Cutting nearly every rise of 1,000 took at least 45 times as long. Check both if most
pixels are flagged `jump`.

**Noisy pixels that are flagged `do_not_use` slow a long call several times over,** since they're still
searched for jumps. At 2048 x 2048 x 1000, with 1% of pixels like that, a call took 75 s instead of 12.
Give them a read noise of NaN, which brings the time back.

**Time grows with `row_smoothing`.** Over all 2048 rows, it took 20 times as long, so keep it small.

**Gaps, and measuring the border's noise, cost time too.** `ramps_fit` pays nothing for gaps, so pass
only the arrays that you need, and give the border's read noise if you know it. With reading flags, a
call also holds a list of the jumps and saturated pixels until it has fitted every row.

| What's passed, against a plain `ramps_fit` | 2048 x 2048 x 10 | 4096 x 4096 x 100 |
|-|-|-|
| Reading flags that rule nothing out | 1.2 times as long | 1.5 times |
| One lost frame, and no reading flags | 1.5 times | 1.9 times |
| Reading flags that rule out one reading in a hundred | 1.6 times | 2.5 times |
| No read noise for a border that's twice as noisy as the lit pixels | 1.8 times | 1.3 times |

## What's proved
For every input, the following holds of what all three fits write. The main claims are in
[ramps.stet](ramps.stet) and [proved.stet](proved.stet), and their terms are in [rules/](rules).

The proofs don't show that a slope is the true brightness, or that the drift is measured well, and a
wrong drift can make a good rise look like a jump. Nor do they cover the first step of a call, which
gathers your exposure, lost frames and reading flags into one record. All of that is
[only tested](#whats-only-tested).

**Flags**
- No flag bit that you set is cleared, and `do_not_use` and bits 6 to 31 are never set for you.
- `saturated` is added exactly when the pixel has a saturated reading that isn't ruled out.
- A pixel is flagged unknown, and its slope and uncertainty are NaN, if it lacks usable readings in two
  neighboring frames, if you ruled it out, if its gain or read noise is bad, or if its result isn't a
  finite float. Every other pixel gets a finite slope and uncertainty, and isn't given that flag.
- `jump` is added exactly when a rise was cut from a pixel that isn't badly calibrated.
- With side columns but no top or bottom border, `drift_unmeasured` is added to all of a channel's
  pixels if none of its side pixels has a usable, uncut rise into some frame. Skipped frames don't
  count, and nor does the first of the rest. That the flag isn't added needlessly is only tested.

**Readings that are ruled out, and reading flags**
- What a ruled-out reading holds changes no pixel's slope, uncertainty or flags, and no reading's flags,
  whether it's lit or in the border. Nor does which means ruled it out, or a reading's other bits.
- No bit of a reading's flags is cleared, and only `saturated` and `jump` are added.
- `saturated` is added to exactly the readings from a pixel's first saturated one onward, and `jump` to
  exactly those that end a rise that was cut from a pixel that isn't badly calibrated.
- A pixel is given either flag exactly when one of its readings is.

**Saturation**
- What a pixel reads from its first saturated reading onward changes no pixel's slope, uncertainty or
  flags, whether it's lit or in the border. Only when it saturated matters.
- What a lit pixel reads changes no other pixel's slope, uncertainty or flags. The same goes for a
  border pixel that you flagged `do_not_use`.

**Jumps**
- A slope and its uncertainty are worked out from just the pixel's kept rises, their lengths, its
  noise and the frame time. A rise that was cut isn't among them.
- A lit pixel loses exactly the rises that [rules/outliers.stet](rules/outliers.stet) calls jumps,
  and never all of them. Unless the rises that it keeps are all equal, the furthest from their mean
  is within the threshold.
- If a kept rise spans a gap, less is proved: just the one rise that
  [looks most like a jump](rules/gap_outliers.stet) has to be within the threshold.
- Those two rules hold for a border pixel too, but against an estimate of the drift. Against the final
  drift, it can [keep a rise that's over the threshold](#hits-in-the-border).
- The final drift is made only from the rises that border pixels keep, so from none that's cut as a
  jump. The same goes for the noise that it takes them to have, where you gave none. A jump's size can
  still sway the searches, and so which other rises are cut.
- A border pixel whose read noise you gave is searched with that.

**Fullness**
- It's NaN if the bias isn't finite or isn't below the saturation level, or if the pixel has no reading
  that isn't ruled out. Otherwise it's 1 if the pixel saturated, and if not, it's the formula above, for
  the highest reading that isn't ruled out.
- If a reading that isn't ruled out is halfway from bias to saturation or more, fullness is at least
  0.499999. That's for a bias from -65535 to one count under the saturation level.
- No other pixel's readings change it. Nor does what a ruled-out reading holds, or anything that the
  pixel read once it had saturated.
- Asking for it changes no slope, uncertainty or flag, on a pixel or on a reading.

**Calls**
- A call is refused exactly when a size, the frame's layout, the frame time or an option is invalid,
  or it asks for fullness with no bias. A refused call changes nothing, in the images or the reading
  flags.
- Every call ends, and no index or integer overflow can crash one.

## What's checked at run time
Each call checks that the images and the reading flags don't overlap each other or an input, and that
there's enough memory.

## What's only tested
Tests check the following, but no proof does.
- That your exposure, lost frames and reading flags reach the proved code as you passed them.
- How the border's kept rises are pooled, weighted and averaged into drift, and when else that's
  unmeasured. The proofs would still hold if no drift were subtracted at all.
- That a tilt is subtracted in every row and isn't a jump, and that losing a few border pixels leaves
  the drift measured, however the rows drift.
- That a stripe's channel whose side columns show its drift has it subtracted, and isn't flagged, and
  that the others take the mean.
- That clear hits on under half of a pool flag no other pixel, that the border's noise cancels from
  frame to frame, and that gaps in the top and bottom rows bias no channel while one of those is whole.
- That a skipped frame leaves no drift in and adds no flag, that ruling out the first or last frames
  gives the images of a stack without them, and that a second call with the flags that came back changes
  nothing.
- That across gaps, a clear hit is blamed on its own rise, and false jumps stay about as rare.
- The read noise that a border pixel takes if it has none, and that lit slopes are then about as good
  as with it given.
- That a ruled-out pixel's calibration changes no other pixel.
- That the formulas for nonlinearity, a jump's threshold, slope and uncertainty are the right ones.
  The proofs only show that the code follows those in rules/. Random exposures, with tiny, lopsided,
  side-only and realistic borders, with gaps and without, are compared with a plain version that solves
  each pixel's whole covariance matrix.
- How far a border pixel's kept rises can be over the threshold against the final drift.
- That real hits are found, whether they're single pixels, streaks or blobs, that faint ones are
  found as often as the threshold says, and that good pixels are seldom flagged.
- That slopes are unbiased and scatter by their uncertainties, to within 5% of an uncertainty and 3%,
  on simulated exposures, apart from the limits above. That includes a stripe's outer channels, and
  exposures with gaps. No real detector's data has been tried.
- That the images and reading flags are the same on one thread or several.

[NOTES.md](NOTES.md) has the rules that must always hold, and the finer ones that this page leaves out.
[AGENTS.md](AGENTS.md) says where each part of the code is.
