// Simulates flat fields that lose some of their frames. It exits with 1 if the slopes are biased,
// their uncertainties are wrong, false jumps are common, or a hit is marked on the wrong reading.
#include "ramps.h"
#include <math.h>
#include <stdio.h>
#include <stdlib.h>
#include <string.h>

enum { SIDE = 400, PIXELS = SIDE * SIDE, MOST_FRAMES = 20, READ_NOISE = 10, GAIN = 2 };

static uint16_t readings[MOST_FRAMES * PIXELS], saturation[PIXELS];
static uint8_t reading_flags[MOST_FRAMES * PIXELS];
static float gain[PIXELS], read_noise[PIXELS], slope[PIXELS], uncertainty[PIXELS];
static uint32_t flags[PIXELS];
static int hit_frame[PIXELS];  // The reading that ends the rise that was hit.

static double normal(void) { return sqrt(-2 * log(1 - drand48())) * cos(2 * M_PI * drand48()); }

// `pattern` has an X for each lost frame, and doesn't end with one. Each pixel takes one hit of `hit`
// counts, in any frame after the first.
static void observe(const char *pattern, double light, double hit) {
  int frames = strlen(pattern);
  bool lost[MOST_FRAMES];
  for (int frame = 0; frame < frames; frame++) lost[frame] = pattern[frame] == 'X';

  for (int i = 0; i < PIXELS; i++) {
    int struck = 1 + drand48() * (frames - 1);
    double level = 1000;
    for (int frame = 0; frame < frames; frame++) {
      level += light + sqrt(light / GAIN) * normal() + (frame == struck ? hit : 0);
      readings[frame * PIXELS + i] = lost[frame] ? 0 : round(level + READ_NOISE * normal());
    }
    for (hit_frame[i] = struck; lost[hit_frame[i]];) hit_frame[i]++;
  }

  size_t size = (size_t)frames * PIXELS;
  ramps_Exposure exposure = {
    .width = SIDE, .height = SIDE, .frames = frames, .frame_seconds = 1,
    .readings = {readings, size}, .channels = 1,
  };
  ramps_Calibration calibration = {
    .saturation = {saturation, PIXELS}, .gain = {gain, PIXELS}, .read_noise = {read_noise, PIXELS},
  };
  ramps_Options options = ramps_default_options();
  memset(flags, 0, sizeof flags);
  memset(reading_flags, 0, size);
  ramps_NothingOrProblem result = ramps_fit_readings(
    &exposure, &calibration, &options, (ramps_BoolSlice){lost, frames},
    (ramps_MutableBytes){reading_flags, size}, (ramps_MutableF32Slice){slope, PIXELS},
    (ramps_MutableF32Slice){uncertainty, PIXELS}, (ramps_MutableU32Slice){flags, PIXELS});
  if (result.kind == ramps_NothingOrProblem_failed) exit(2);
}

static bool check(const char *what, double value, double low, double high) {
  bool is_good = low <= value && value <= high;
  printf("  %s %.4f%s", what, value, is_good ? "" : " OUT OF RANGE");
  return is_good;
}

static bool check_errors(double light) {
  double errors = 0, uncertainties = 0, squares = 0;
  for (int i = 0; i < PIXELS; i++) {
    errors += slope[i] - light;
    uncertainties += uncertainty[i];
    squares += pow((slope[i] - light) / uncertainty[i], 2);
  }
  return check("bias", errors / uncertainties, -0.05, 0.05)
       & check("spread", sqrt(squares / PIXELS), 0.97, 1.03);
}

// The limit is the one that observe.c has for an exposure with no gaps.
static bool check_false_jumps(const char *pattern) {
  double jumps = 0, kept = 0;
  for (int i = 0; i < PIXELS; i++) jumps += (flags[i] & ramps_flag_jump) != 0;
  for (const char *frame = pattern; *frame; frame++) kept += *frame != 'X';
  return check("false jumps per thousand readings", 1000 * jumps / PIXELS / kept, 0, 0.03);
}

static bool check_marks(void) {
  double missed = 0;
  for (int i = 0; i < PIXELS; i++) missed += reading_flags[hit_frame[i] * PIXELS + i] != ramps_flag_jump;
  return check("hits unmarked", missed / PIXELS, 0, 0);
}

int main(void) {
  for (int i = 0; i < PIXELS; i++) saturation[i] = 60000, gain[i] = GAIN, read_noise[i] = READ_NOISE;

  const char *patterns[] = {
    "..........", ".....X....", "..X..", "..XXXXXX.", "..XXXXXXXX..", ".XXXXXXXXXX...", "..XXX.XXX.X.XXXXX..",
  };
  const double lights[] = {5, 200, 2500};
  bool is_good = true;
  for (size_t p = 0; p < sizeof patterns / sizeof *patterns; p++) {
    for (size_t l = 0; l < sizeof lights / sizeof *lights; l++) {
      printf("%-20s %4.0f counts:", patterns[p], lights[l]);
      observe(patterns[p], lights[l], 0);
      is_good &= check_errors(lights[l]) & check_false_jumps(patterns[p]);

      printf("\n%32s", "hit:");
      observe(patterns[p], lights[l], 5000);
      is_good &= check_errors(lights[l]) & check_marks();
      printf("\n");
    }
  }
  return !is_good;
}
