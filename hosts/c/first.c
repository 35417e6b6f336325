// A small caller: four pixels, each read five times. It fits them as they are, again to see how
// full they got, and once more after losing a frame and one more reading.
#include "ramps.h"
#include <stdio.h>
#include <string.h>

enum { PIXELS = 4, FRAMES = 5 };

static bool is_refused(ramps_NothingOrProblem result) {
  if (result.kind == ramps_NothingOrProblem_ok) return false;
  ramps_Str why = ramps_explain(result.failed);
  fprintf(stderr, "can't fit: %.*s\n", (int)why.size, why.data);
  return true;
}

static void print_pixel(float slope, float uncertainty, uint32_t flags) {
  if (flags & ramps_flag_unknown) printf("unknown");
  else printf("%.2f +- %.2f counts/s", slope, uncertainty);
  if (flags & ramps_flag_jump) printf(", jump");
  if (flags & ramps_flag_saturated) printf(", saturated");
}

int main(void) {
  uint16_t readings[FRAMES * PIXELS] = {
    // steady, hit by a cosmic ray, saturates, saturates at once
    1000, 1000, 1000,  1000,
    1100, 1100, 21000, 65535,
    1200, 4200, 41000, 65535,
    1300, 4300, 61000, 65535,
    1400, 4400, 65535, 65535,
  };
  const uint16_t saturation[PIXELS] = {60000, 60000, 60000, 60000};
  const float gain[PIXELS] = {2, 2, 2, 2}, read_noise[PIXELS] = {10, 10, 10, 10};

  ramps_Exposure exposure = {
    .width = PIXELS, .height = 1, .frames = FRAMES, .frame_seconds = 10,
    .readings = {readings, FRAMES * PIXELS}, .channels = 1,
  };
  ramps_Calibration calibration = {
    .saturation = {saturation, PIXELS}, .gain = {gain, PIXELS}, .read_noise = {read_noise, PIXELS},
  };
  ramps_Options options = ramps_default_options();

  float slope[PIXELS], uncertainty[PIXELS];
  uint32_t flags[PIXELS] = {0};
  ramps_NothingOrProblem result = ramps_fit(
    &exposure, &calibration, &options, (ramps_MutableF32Slice){slope, PIXELS},
    (ramps_MutableF32Slice){uncertainty, PIXELS}, (ramps_MutableU32Slice){flags, PIXELS});
  if (is_refused(result)) return 1;

  for (int i = 0; i < PIXELS; i++) {
    print_pixel(slope[i], uncertainty[i], flags[i]);
    printf("\n");
  }

  // Fullness needs a bias. This call can rule readings out too, in the same way as the next.
  const float bias[PIXELS] = {1000, 1000, 1000, 1000};
  calibration.bias = (ramps_F32Slice){bias, PIXELS};

  float fullness[PIXELS];
  memset(flags, 0, sizeof flags);
  result = ramps_fit_with_fullness(
    &exposure, &calibration, &options, (ramps_BoolSlice){NULL, 0}, (ramps_MutableBytes){NULL, 0},
    (ramps_MutableF32Slice){slope, PIXELS}, (ramps_MutableF32Slice){uncertainty, PIXELS},
    (ramps_MutableU32Slice){flags, PIXELS}, (ramps_MutableF32Slice){fullness, PIXELS});
  if (is_refused(result)) return 1;

  printf("how full each pixel got:\n");
  for (int i = 0; i < PIXELS; i++) {
    printf("%.4f%s\n", fullness[i], fullness[i] > 0.5f ? ", so mask it in the next exposure" : "");
  }

  // Frame 3 is lost, and the first pixel's last reading is spoiled. Either array can be {NULL, 0}.
  bool lost_frames[FRAMES] = {[3] = true};
  uint8_t reading_flags[FRAMES * PIXELS] = {[4 * PIXELS] = ramps_flag_do_not_use};
  memset(&readings[3 * PIXELS], 0, PIXELS * sizeof *readings);
  readings[4 * PIXELS] = 65535;

  memset(flags, 0, sizeof flags);
  result = ramps_fit_readings(
    &exposure, &calibration, &options, (ramps_BoolSlice){lost_frames, FRAMES},
    (ramps_MutableBytes){reading_flags, FRAMES * PIXELS}, (ramps_MutableF32Slice){slope, PIXELS},
    (ramps_MutableF32Slice){uncertainty, PIXELS}, (ramps_MutableU32Slice){flags, PIXELS});
  if (is_refused(result)) return 1;

  printf("without frame 3, and with each reading's flags:\n");
  for (int i = 0; i < PIXELS; i++) {
    for (int frame = 0; frame < FRAMES; frame++) printf("%d ", reading_flags[frame * PIXELS + i]);
    printf(" ");
    print_pixel(slope[i], uncertainty[i], flags[i]);
    printf("\n");
  }
}
