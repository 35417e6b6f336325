// The smallest caller: four pixels, each read five times.
#include "ramps.h"
#include <stdio.h>

enum { PIXELS = 4, FRAMES = 5 };

int main(void) {
  const uint16_t readings[FRAMES * PIXELS] = {
    // steady, hit by a cosmic ray, saturates, saturates at once
    1000, 1000, 1000,  1000,
    1100, 1100, 21000, 65535,
    1200, 4200, 41000, 65535,
    1300, 4300, 61000, 65535,
    1400, 4400, 65535, 65535,
  };
  const uint16_t saturation[PIXELS] = {60000, 60000, 60000, 60000};
  const float gain[PIXELS] = {2, 2, 2, 2}, read_noise[PIXELS] = {10, 10, 10, 10};

  ramps_Exposure exposure = {
    .width = PIXELS, .height = 1, .frames = FRAMES, .frame_seconds = 10,
    .readings = {readings, FRAMES * PIXELS}, .channels = 1,
  };
  ramps_Calibration calibration = {
    .saturation = {saturation, PIXELS}, .gain = {gain, PIXELS}, .read_noise = {read_noise, PIXELS},
  };
  ramps_Options options = ramps_default_options();

  float slope[PIXELS], uncertainty[PIXELS];
  uint32_t flags[PIXELS] = {0};
  ramps_NothingOrProblem result = ramps_fit(
    &exposure, &calibration, &options, (ramps_MutableF32Slice){slope, PIXELS},
    (ramps_MutableF32Slice){uncertainty, PIXELS}, (ramps_MutableU32Slice){flags, PIXELS});
  if (result.kind == ramps_NothingOrProblem_failed) {
    ramps_Str why = ramps_explain(result.failed);
    fprintf(stderr, "can't fit: %.*s\n", (int)why.size, why.data);
    return 1;
  }

  for (int i = 0; i < PIXELS; i++) {
    if (flags[i] & ramps_flag_unknown) printf("unknown");
    else printf("%.2f +- %.2f counts/s", slope[i], uncertainty[i]);
    if (flags[i] & ramps_flag_jump) printf(", jump");
    if (flags[i] & ramps_flag_saturated) printf(", saturated");
    printf("\n");
  }
}
