# Reviews

## 2027-01-07, of b0fa73f
I called the released library from C and Python, and found one bug, in the drift. Fullness had none.

### Bug: two ruled-out corner pixels can spoil the drift of most of the frame
**Input.** 128 x 128 pixels, a border of 4 on each side, 4 channels, and 10 frames a second apart.
Saturation is 51000, gain 2 and read noise 10, with default options, and no noise or hits. Border pixels
read 5000, and lit ones 5000 + 100 * frame. From frame 5 on, counting from 0, every pixel in row y reads
8 * y more, so the rows have drifted smoothly from top to bottom. The pixels (127, 0) and (0, 127) are
flagged `do_not_use`.

**Right answer.** All 14,400 lit pixels have a slope of about 100 and no flag. Nothing jumped, every pool
has nearly all of its pixels, and six of the eight top and bottom rows are whole. By README.md,
`drift_unmeasured` means that a pool had no usable pixel, or only jumps, and gaps in those rows bias no
channel while one is whole. Rule 6 in NOTES.md applies too. With neither pixel ruled out, or just the
first, the library does give 99.4 to 100.6, with no flag.

**What it did.**

| Lit pixels | Flags | Slopes |
|-:|-|-|
| 11,520 | `jump` and `drift_unmeasured` | 100.00 ± 3.39 |
| 1,440 | `jump` | 100.00 ± 3.39 |
| 1,440 | none | 94.62 to 105.33, ± 2.67 |

- With 2 * y in place of 8 * y, 9,720 are still flagged `jump`. With 3 frames, and the drift from frame 1
  on, unflagged slopes run from 80 to 120, ± 8.63, and flagged ones go down to -96.
- It's the same if just those two pixels' readings in frame 5 are ruled out. It's also the same if
  nothing is, but they jump there by +5000 and -3000, though only struck pixels should then be flagged.
- With noise, it takes a large drift, and more pixels ruled out. In a dark 2048 x 2048 x 10 exposure with
  4 or 32 channels, noise of 10, a sudden drift of 1000 counts from top to bottom, and those two 4 x 4
  corners ruled out, it failed in all 8 runs. Up to 80% of lit pixels were `drift_unmeasured`, and the
  unflagged ones were off by 2.0 uncertainties rms, against 0.99 with nothing ruled out.
- At 256 x 256, with 2% of the border ruled out at random, and each frame tilted by a random 400 counts
  rms, 5 exposures of 400 failed, with up to 63% of lit pixels flagged `jump`. None did with nothing ruled
  out, or with a tilt of 200 and 5% ruled out.
- With `row_smoothing` at 0, and each row drifting by up to 50 or 500 counts, about 1% of small noiseless
  exposures with random gaps in the border got false jumps too, stripes of two rows among them. In the
  worst, a slope without `drift_unmeasured` was 54 uncertainties off.

### For the owner to decide
README.md or NOTES.md names each of these, but they could hurt.
- **A pixel that will glow can go unmasked, with no flag.** With bias 1000 and saturation 51000, readings
  of 1000, 11000, 21000, 31000, 41000 give a fullness of 0.4 if the last two frames are lost, though the
  slope says 0.8. A pixel that saturated, but whose bias is NaN, gets NaN, which the sample caller's
  `fullness > 0.5` doesn't pick.
- **Very long exposures get uncertainties that are too small, even with no hits and default options.**
  In dark 128 x 128 exposures with a border of 4, slopes scattered by 0.95 times their uncertainties at
  400 frames, 1.1 at 1,000 and 1.8 at 3,000. README.md's examples all have hits, gaps or no smoothing, so a
  reader may think this case safe. With the search for jumps off, it was still 1.15 at 3,000.
- **A saturation level that's set too high can turn a bright pixel dark.** Readings of 1000, 11000, 21000,
  21000, 21000, 21000, with saturation 51000, give 0.00 ± 4.47 and a fullness of 0.4, flagged only `jump`.
  No flag tells a pixel that lost most of a good ramp from one that took a single hit.

### What else I tried, and found right
- The ticket's one-pixel cases, and fullness against a model of my own, in 6,000 random exposures with
  odd calibrations, flags and gaps. Asking for it changed nothing else, and nor did a second call with
  the flags that came back.
- Thousands of small exposures built from a known sky, with each kind of border, drift of channels and
  rows, hits, gaps and saturation. The few that failed had a large drift of rows, with gaps in the border
  as above, or a hit on a whole pool.
- Faint Poisson light with read noise down to 0.3 electrons, where mean slopes were within 4% of the truth.
- 4096 x 4096 x 260 readings, which is over 2^32, with reading flags and fullness (6 s). Also 5 million
  frames, 4 million rows or columns, 2,048 channels, 100,000 skipped frames, and a call after `fork`.

### What's called proved
The claims see a call's arguments through `Exposure.stack`, which the code uses too. In a scratch copy
where that dropped `lost_frames`, all 296 claims were still proved, and 14 tests failed. README.md now
says that this step is only tested.
