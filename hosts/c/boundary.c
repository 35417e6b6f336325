// Tests what only a caller in C can see: refusals, threads, and running out of memory.
#include "ramps.h"
#include <assert.h>
#include <math.h>
#include <pthread.h>
#include <stdlib.h>
#include <string.h>

enum { WIDTH = 300, HEIGHT = 200, FRAMES = 12, PIXELS = WIDTH * HEIGHT, CALLERS = 4 };

typedef struct { float slope[PIXELS], uncertainty[PIXELS]; uint32_t flags[PIXELS]; } Images;

static uint16_t readings[FRAMES * PIXELS], saturation[PIXELS];
static float gain[PIXELS], read_noise[PIXELS];

static const ramps_Exposure exposure = {
  .width = WIDTH, .height = HEIGHT, .frames = FRAMES, .frame_seconds = 1, .channels = 3,
  .readings = {readings, FRAMES * PIXELS}, .border = {.top = 4, .left = 4},
};
static const ramps_Calibration calibration = {
  .saturation = {saturation, PIXELS}, .gain = {gain, PIXELS}, .read_noise = {read_noise, PIXELS},
};

static ramps_NothingOrProblem fit(const ramps_Exposure *stack, Images *images) {
  ramps_Options options = ramps_default_options();
  return ramps_fit(
    stack, &calibration, &options, (ramps_MutableF32Slice){images->slope, PIXELS},
    (ramps_MutableF32Slice){images->uncertainty, PIXELS}, (ramps_MutableU32Slice){images->flags, PIXELS});
}

static void *fit_exposure(void *images) {
  assert(fit(&exposure, images).kind == ramps_NothingOrProblem_ok);
  return NULL;
}

static void a_refusal_is_explained_and_changes_nothing(void) {
  static Images images, untouched;
  ramps_Exposure too_long = exposure;
  too_long.frames++;
  ramps_NothingOrProblem result = fit(&too_long, &images);
  assert(result.kind == ramps_NothingOrProblem_failed);
  assert(result.failed == ramps_Problem_bad_readings_size);
  assert(memcmp(&images, &untouched, sizeof images) == 0);

  const char *expected = "readings must have width * height * frames items";
  ramps_Str why = ramps_explain(result.failed);
  assert(why.size == strlen(expected) && memcmp(why.data, expected, why.size) == 0);
}

static void no_frames_need_no_pointer(void) {
  static Images images;
  ramps_Exposure empty = exposure;
  empty.frames = 0;
  empty.readings = (ramps_U16Slice){NULL, 0};
  assert(fit(&empty, &images).kind == ramps_NothingOrProblem_ok);
  for (int i = 0; i < PIXELS; i++) assert(images.flags[i] == ramps_flag_unknown && isnan(images.slope[i]));
}

static void callers_at_once_match_a_single_thread(void) {
  static Images alone, together[CALLERS];
  ramps_limit_threads(1);
  fit_exposure(&alone);

  ramps_limit_threads(4);
  pthread_t threads[CALLERS];
  for (int i = 0; i < CALLERS; i++) assert(pthread_create(&threads[i], NULL, fit_exposure, &together[i]) == 0);
  for (int i = 0; i < CALLERS; i++) {
    assert(pthread_join(threads[i], NULL) == 0);
    assert(memcmp(&together[i], &alone, sizeof alone) == 0);
  }
}

static void running_out_of_memory_can_be_survived(void) {
  static Images images;
  static ramps_Heap small = {.limit = 4096}, large = {.limit = 64 << 20};
  assert(ramps_TRY(&small, fit(&exposure, &images)) != ramps_RETURNED);
  assert(ramps_TRY(&large, fit(&exposure, &images)) == ramps_RETURNED);
}

int main(void) {
  for (int i = 0; i < PIXELS; i++) {
    saturation[i] = 60000, gain[i] = 2, read_noise[i] = 10;
    int level = 1000, rise = i % WIDTH < 4 || i / WIDTH < 4 ? 0 : rand() % 8000;
    for (int frame = 0; frame < FRAMES; frame++) {
      level += rise + (rand() % 50 == 0 ? 2000 : 0);
      readings[frame * PIXELS + i] = fmin(level + rand() % 30, 65535);
    }
  }

  a_refusal_is_explained_and_changes_nothing();
  no_frames_need_no_pointer();
  callers_at_once_match_a_single_thread();
  running_out_of_memory_can_be_survived();
}
