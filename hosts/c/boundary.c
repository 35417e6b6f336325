// Tests what only a caller in C can see: refusals, threads, and running out of memory.
#include "ramps.h"
#include <assert.h>
#include <math.h>
#include <pthread.h>
#include <stdlib.h>
#include <string.h>

enum { WIDTH = 300, HEIGHT = 200, FRAMES = 12, PIXELS = WIDTH * HEIGHT, CALLERS = 4 };

typedef struct { float slope[PIXELS], uncertainty[PIXELS]; uint32_t flags[PIXELS]; } Images;

static uint16_t readings[FRAMES * PIXELS], saturation[PIXELS];
static float gain[PIXELS], read_noise[PIXELS], bias[PIXELS];

static const ramps_Exposure exposure = {
  .width = WIDTH, .height = HEIGHT, .frames = FRAMES, .frame_seconds = 1, .channels = 3,
  .readings = {readings, FRAMES * PIXELS}, .border = {.top = 4, .left = 4},
};
static const ramps_Calibration calibration = {
  .saturation = {saturation, PIXELS}, .gain = {gain, PIXELS}, .read_noise = {read_noise, PIXELS},
};

static ramps_NothingOrProblem fit(const ramps_Exposure *stack, Images *images) {
  ramps_Options options = ramps_default_options();
  return ramps_fit(
    stack, &calibration, &options, (ramps_MutableF32Slice){images->slope, PIXELS},
    (ramps_MutableF32Slice){images->uncertainty, PIXELS}, (ramps_MutableU32Slice){images->flags, PIXELS});
}

static void *fit_exposure(void *images) {
  assert(fit(&exposure, images).kind == ramps_NothingOrProblem_ok);
  return NULL;
}

static void a_refusal_is_explained_and_changes_nothing(void) {
  static Images images, untouched;
  ramps_Exposure too_long = exposure;
  too_long.frames++;
  ramps_NothingOrProblem result = fit(&too_long, &images);
  assert(result.kind == ramps_NothingOrProblem_failed);
  assert(result.failed == ramps_Problem_bad_readings_size);
  assert(memcmp(&images, &untouched, sizeof images) == 0);

  const char *expected = "readings must have width * height * frames items";
  ramps_Str why = ramps_explain(result.failed);
  assert(why.size == strlen(expected) && memcmp(why.data, expected, why.size) == 0);
}

static void no_frames_need_no_pointer(void) {
  static Images images;
  ramps_Exposure empty = exposure;
  empty.frames = 0;
  empty.readings = (ramps_U16Slice){NULL, 0};
  assert(fit(&empty, &images).kind == ramps_NothingOrProblem_ok);
  for (int i = 0; i < PIXELS; i++) assert(images.flags[i] == ramps_flag_unknown && isnan(images.slope[i]));
}

static void callers_at_once_match_a_single_thread(void) {
  static Images alone, together[CALLERS];
  ramps_limit_threads(1);
  fit_exposure(&alone);

  ramps_limit_threads(4);
  pthread_t threads[CALLERS];
  for (int i = 0; i < CALLERS; i++) assert(pthread_create(&threads[i], NULL, fit_exposure, &together[i]) == 0);
  for (int i = 0; i < CALLERS; i++) {
    assert(pthread_join(threads[i], NULL) == 0);
    assert(memcmp(&together[i], &alone, sizeof alone) == 0);
  }
}

static ramps_NothingOrProblem fit_readings(ramps_MutableBytes reading_flags, Images *images) {
  static const bool lost[FRAMES] = {[5] = true};
  ramps_Options options = ramps_default_options();
  return ramps_fit_readings(
    &exposure, &calibration, &options, (ramps_BoolSlice){lost, FRAMES}, reading_flags,
    (ramps_MutableF32Slice){images->slope, PIXELS}, (ramps_MutableF32Slice){images->uncertainty, PIXELS},
    (ramps_MutableU32Slice){images->flags, PIXELS});
}

static void reading_flags_match_a_single_thread(void) {
  static Images images[2];
  static uint8_t flags[2][FRAMES * PIXELS];
  for (int i = 0; i < FRAMES * PIXELS; i++) flags[0][i] = flags[1][i] = rand() % 20 == 0;
  for (int run = 0; run < 2; run++) {
    ramps_limit_threads(run ? 4 : 1);
    ramps_MutableBytes given = {flags[run], FRAMES * PIXELS};
    assert(fit_readings(given, &images[run]).kind == ramps_NothingOrProblem_ok);
  }
  assert(memcmp(&images[0], &images[1], sizeof *images) == 0);
  assert(memcmp(flags[0], flags[1], sizeof *flags) == 0);
}

static void reading_flags_that_overlap_the_stack_stop_the_call(void) {
  static Images images;
  ramps_MutableBytes overlapping = {(uint8_t *)readings, FRAMES * PIXELS};
  assert(ramps_TRY(NULL, fit_readings(overlapping, &images)) != ramps_RETURNED);
}

typedef struct { Images images; float fullness[PIXELS]; } FourImages;

static ramps_NothingOrProblem fit_with_fullness(Images *images, float *fullness) {
  ramps_Calibration with_bias = calibration;
  with_bias.bias = (ramps_F32Slice){bias, PIXELS};
  ramps_Options options = ramps_default_options();
  return ramps_fit_with_fullness(
    &exposure, &with_bias, &options, (ramps_BoolSlice){NULL, 0}, (ramps_MutableBytes){NULL, 0},
    (ramps_MutableF32Slice){images->slope, PIXELS}, (ramps_MutableF32Slice){images->uncertainty, PIXELS},
    (ramps_MutableU32Slice){images->flags, PIXELS}, (ramps_MutableF32Slice){fullness, PIXELS});
}

static void *fit_four_images(void *argument) {
  FourImages *four = argument;
  assert(fit_with_fullness(&four->images, four->fullness).kind == ramps_NothingOrProblem_ok);
  return NULL;
}

static void fullness_matches_a_single_thread_and_changes_no_other_image(void) {
  static Images unasked;
  static FourImages alone, together[CALLERS];
  ramps_limit_threads(1);
  fit_exposure(&unasked);
  fit_four_images(&alone);
  assert(memcmp(&alone.images, &unasked, sizeof unasked) == 0);

  ramps_limit_threads(4);
  pthread_t threads[CALLERS];
  for (int i = 0; i < CALLERS; i++) assert(pthread_create(&threads[i], NULL, fit_four_images, &together[i]) == 0);
  for (int i = 0; i < CALLERS; i++) {
    assert(pthread_join(threads[i], NULL) == 0);
    assert(memcmp(&together[i], &alone, sizeof alone) == 0);
  }
}

static void fullness_that_overlaps_another_argument_stops_the_call(void) {
  static Images images, untouched;
  float *others[] = {images.slope, images.uncertainty + 1, (float *)images.flags, (float *)readings, bias};
  for (size_t i = 0; i < sizeof others / sizeof *others; i++) {
    assert(ramps_TRY(NULL, fit_with_fullness(&images, others[i])) != ramps_RETURNED);
    assert(memcmp(&images, &untouched, sizeof images) == 0);
  }
}

static void running_out_of_memory_can_be_survived(void) {
  static Images images;
  static ramps_Heap small = {.limit = 4096}, large = {.limit = 64 << 20};
  assert(ramps_TRY(&small, fit(&exposure, &images)) != ramps_RETURNED);
  assert(ramps_TRY(&large, fit(&exposure, &images)) == ramps_RETURNED);
}

int main(void) {
  for (int i = 0; i < PIXELS; i++) {
    saturation[i] = 60000, gain[i] = 2, read_noise[i] = 10, bias[i] = 1000;
    int level = 1000, rise = i % WIDTH < 4 || i / WIDTH < 4 ? 0 : rand() % 8000;
    for (int frame = 0; frame < FRAMES; frame++) {
      level += rise + (rand() % 50 == 0 ? 2000 : 0);
      readings[frame * PIXELS + i] = fmin(level + rand() % 30, 65535);
    }
  }

  a_refusal_is_explained_and_changes_nothing();
  no_frames_need_no_pointer();
  callers_at_once_match_a_single_thread();
  reading_flags_match_a_single_thread();
  reading_flags_that_overlap_the_stack_stop_the_call();
  fullness_matches_a_single_thread_and_changes_no_other_image();
  fullness_that_overlaps_another_argument_stops_the_call();
  running_out_of_memory_can_be_survived();
}
