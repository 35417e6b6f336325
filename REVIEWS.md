# Reviews

## 2027-01-07, of b0fa73f
I called the released library from C and Python, and found one bug, in the drift. Fullness had none.

### Bug: two ruled-out corner pixels can spoil the drift of most of the frame
**Input.** 128 x 128 pixels, a border of 4 on each side, 4 channels, and 10 frames a second apart.
Saturation is 51000, gain 2 and read noise 10, with default options, and no noise or hits. Border pixels
read 5000, and lit ones 5000 + 100 * frame. From frame 5 on, counting from 0, every pixel in row y reads
8 * y more, so the rows have drifted smoothly from top to bottom. The pixels (127, 0) and (0, 127) are
flagged `do_not_use`.

**Right answer.** All 14,400 lit pixels have a slope of about 100 and no flag. Nothing jumped, every pool
has nearly all of its pixels, and six of the eight top and bottom rows are whole. By README.md,
`drift_unmeasured` means that a pool had no usable pixel, or only jumps, and gaps in those rows bias no
channel while one is whole. Rule 6 in NOTES.md applies too. With neither pixel ruled out, or just the
first, the library does give 99.4 to 100.6, with no flag.

**What it did.**

| Lit pixels | Flags | Slopes |
|-:|-|-|
| 11,520 | `jump` and `drift_unmeasured` | 100.00 ± 3.39 |
| 1,440 | `jump` | 100.00 ± 3.39 |
| 1,440 | none | 94.62 to 105.33, ± 2.67 |

- With 2 * y in place of 8 * y, 9,720 are still flagged `jump`. With 3 frames, and the drift from frame 1
  on, unflagged slopes run from 80 to 120, ± 8.63, and flagged ones go down to -96.
- It's the same if just those two pixels' readings in frame 5 are ruled out. It's also the same if
  nothing is, but they jump there by +5000 and -3000, though only struck pixels should then be flagged.
- With noise, it takes a large drift, and more pixels ruled out. In a dark 2048 x 2048 x 10 exposure with
  4 or 32 channels, noise of 10, a sudden drift of 1000 counts from top to bottom, and those two 4 x 4
  corners ruled out, it failed in all 8 runs. Up to 80% of lit pixels were `drift_unmeasured`, and the
  unflagged ones were off by 2.0 uncertainties rms, against 0.99 with nothing ruled out.
- At 256 x 256, with 2% of the border ruled out at random, and each frame tilted by a random 400 counts
  rms, 5 exposures of 400 failed, with up to 63% of lit pixels flagged `jump`. None did with nothing ruled
  out, or with a tilt of 200 and 5% ruled out.
- With `row_smoothing` at 0, and each row drifting by up to 50 or 500 counts, about 1% of small noiseless
  exposures with random gaps in the border got false jumps too, stripes of two rows among them. In the
  worst, a slope without `drift_unmeasured` was 54 uncertainties off.

### For the owner to decide
README.md or NOTES.md names each of these, but they could hurt.
- **A pixel that will glow can go unmasked, with no flag.** With bias 1000 and saturation 51000, readings
  of 1000, 11000, 21000, 31000, 41000 give a fullness of 0.4 if the last two frames are lost, though the
  slope says 0.8. A pixel that saturated, but whose bias is NaN, gets NaN, which the sample caller's
  `fullness > 0.5` doesn't pick.
- **Very long exposures get uncertainties that are too small, even with no hits and default options.**
  In dark 128 x 128 exposures with a border of 4, slopes scattered by 0.95 times their uncertainties at
  400 frames, 1.1 at 1,000 and 1.8 at 3,000. README.md's examples all have hits, gaps or no smoothing, so a
  reader may think this case safe. With the search for jumps off, it was still 1.15 at 3,000.
- **A saturation level that's set too high can turn a bright pixel dark.** Readings of 1000, 11000, 21000,
  21000, 21000, 21000, with saturation 51000, give 0.00 ± 4.47 and a fullness of 0.4, flagged only `jump`.
  No flag tells a pixel that lost most of a good ramp from one that took a single hit.

### What else I tried, and found right
- The ticket's one-pixel cases, and fullness against a model of my own, in 6,000 random exposures with
  odd calibrations, flags and gaps. Asking for it changed nothing else, and nor did a second call with
  the flags that came back.
- Thousands of small exposures built from a known sky, with each kind of border, drift of channels and
  rows, hits, gaps and saturation. The few that failed had a large drift of rows, with gaps in the border
  as above, or a hit on a whole pool.
- Faint Poisson light with read noise down to 0.3 electrons, where mean slopes were within 4% of the truth.
- 4096 x 4096 x 260 readings, which is over 2^32, with reading flags and fullness (6 s). Also 5 million
  frames, 4 million rows or columns, 2,048 channels, 100,000 skipped frames, and a call after `fork`.

### What's called proved
The claims see a call's arguments through `Exposure.stack`, which the code uses too. In a scratch copy
where that dropped `lost_frames`, all 296 claims were still proved, and 14 tests failed. README.md now
says that this step is only tested.

## 2027-01-07, of b4ac62c
The code is as it was for the review above, so its bug is still open. I called the released library from
C, and looked at the uncertainties, at uneven calibrations, and at the boundary with C. I found one more
bug, a smaller one.

### Bug: very faint pixels miss by more than their uncertainties say, and mostly low
**Input.** 400 x 250 pixels with no border, drift, hits or gaps, 100 frames a second apart, and default
options. Gain is 1, and the readings have normal noise of 3 counts, which the calibration gives as 3.01 to
allow for rounding. Each pixel collects Poisson light of 0.04 counts a second.

**Right answer.** Each pixel's error, divided by its own uncertainty, has a mean of about 0 and an rms of
about 1, which is how hosts/c/observe.c measures the scatter. Rule 6 in NOTES.md asks for that except
within README.md's limits, and none of those is about faint light.

**What it did.** The mean was -0.31 and the rms 1.32. Of 100,000 pixels, 508 with no flag were over 5
uncertainties off, where normal errors would give none. The plain mean of the slopes is right, and so is
the rms of the uncertainties, but a mean that's weighted by the uncertainties, as when exposures are
stacked, came to 0.65 of the true light.

| Frames | Read noise | Gain | Counts a second | Rms | Over 3 uncertainties off | Weighted mean / truth |
|-:|-:|-:|-:|-:|-:|-:|
| 100 | 3 | 1 | 0.04 | 1.32 | 4.8% | 0.65 |
| 100 | 1 | 1 | 0.04 | 1.90 | 4.9% | 0.50 |
| 300 | 6 | 1 | 0.01 | 1.24 | 3.8% | 0.60 |
| 1,000 | 10 | 2 | 0.003 | 1.12 | 2.1% | 0.80 |
| 100 | 10 | 2 | 0.05 | 1.01 | 0.35% | 0.90 |
| 100 | 3 | 1 | 1 | 1.01 | 0.42% | 0.99 |

So it takes a quiet detector or a long ramp, and just a few electrons in all. The last two rows are for
comparison. With no light, the first row's rms is about 0.8 instead. Turning the search for jumps off
made no difference, at 0.02 counts a second.

### For the owner to decide
README.md or NOTES.md names the rule behind each of these, but not how much it can cost. Unless one says
otherwise, the frame is dark and 128 x 128, with a border of 4, 4 channels, gain 2 and read noise 10.
- **A border with no read noise of its own can spoil every slope.** If its calibration is 0 and its real
  noise is 20, lit slopes scattered by 4.0 times their uncertainties at 100 frames, and up to 21, with
  almost none flagged. It was 1.6 times if its noise is 15, and 0.98 with a noise of 20 that's calibrated.
- **A lower jump threshold makes the uncertainties too small, even with no hits.** At 3, slopes scattered
  by 1.3 times their uncertainties at 100 frames, and 2.4 times at 400. With no border it was 0.99 at 100.
- **A step in an outer channel, partway through a frame, reaches the other channels.** That's half of the
  rows' pools, so it's at README.md's limit, but it needs no cosmic ray. At 256 x 256 x 10, when channel 0
  rose by 200 counts from row 128 of one frame on, 26% to 36% of the other channels' pixels were flagged
  `jump`, and they scattered by 2.2 times their uncertainties. With the step at other rows, it was up to
  89% and 4.2 times. A step of 1000 did no harm, and nor did one in an inner channel or in all four.
- **With nonlinearity, an offset that's already in the first frame isn't subtracted.** Take one lit pixel
  and one border pixel, 10 frames, a bias of 5000, a square term of 0.000005, and light of 5000 a second.
  If both read 500 high from frame 1 on, the slope is 4999.93. If they do in frame 0 too, or that frame is
  lost, it's about 5021 ± 17, with no flag. The error is the same way in every such pixel.
- **Pixels that are flagged `do_not_use` still cost a search for jumps.** At 2048 x 2048 x 1000, when 1% of
  pixels were so flagged and had noise of 300, a call took 75 s, against 12 s without them. Giving them a
  read noise of NaN brought it back to 11 s.

### What else I tried, and found right
- 30,000 small exposures with each kind of border, uneven read noise, hits, gaps and lost packets, each
  fitted again with one thing changed, comparing the lit pixels whose drift was measured. Mirroring it left
  to right, or adding an offset to each pixel, changed no slope, and adding drift to each channel moved
  none by over 0.2 uncertainties. Turning it upside down can move them by several, if read noise is uneven
  and there's an even number of rows, which makes another row the middle one. With an odd number it
  changed none, in 4,000 more.
- A step of 50 to 1000 counts in all channels, partway through a frame, with hits or ruled-out pixels, in
  stripes, and in two or three frames. With side columns, rows over 11 away from the step were right.
- Scatter and bias in ramps of 2 to 100 frames, bright ones, and ones with noisy pixels, a noisy channel or
  most frames lost.
- The same bits came back with floating-point traps on, with another rounding mode, with subnormals
  flushed, on a thread with a 96 KB stack, and under valgrind, which has no AVX-512 and saw no bad access.
- Each image, and the reading flags, overlapping either end of each other array stopped the call, and
  just touching it didn't. No call went past the end of an array that lay against an unreadable page.
- 3,000 limits on memory inside `ramps_TRY`, and 3,000 calls in a row, leaked nothing. The sample caller
  gives the same output with `-std=c99`, `-static` or `-ffast-math -flto`.
