// Simulates an exposure of a star field, fits it, and compares the result with the true sky. It
// exits with 1 if the slopes are biased, their uncertainties are wrong, or jumps are misjudged.
//
//     observe [SIDE [FRAMES [PICTURE.pgm]]]
//
// The picture has the last frame minus the first on the left, and the fitted slope on the right.
#include "ramps.h"
#include <math.h>
#include <stdio.h>
#include <stdlib.h>
#include <time.h>

enum { BORDER = 4, CHANNELS = 4, SATURATION = 60000 };
static const double frame_seconds = 10, hit_chance = 0.002;

typedef struct {
  size_t side, frames, pixels;
  uint16_t *readings, *saturation;
  float *gain, *read_noise, *bias, *nonlinearity;
  float *sky;    // The true slope.
  bool *is_hit;  // Whether a cosmic ray struck before the pixel saturated.
  float *slope, *uncertainty;
  uint32_t *flags;
} Observation;

static void *zeros(size_t count, size_t size) {
  void *memory = calloc(count, size);
  if (!memory) { perror("observe"); exit(2); }
  return memory;
}

static double uniform(void) {  // SplitMix64, so that every run is the same.
  static uint64_t state;
  uint64_t z = state += 0x9e3779b97f4a7c15;
  z = (z ^ z >> 30) * 0xbf58476d1ce4e5b9;
  z = (z ^ z >> 27) * 0x94d049bb133111eb;
  return (((z ^ z >> 31) >> 11) + 0.5) * 0x1p-53;
}

static double normal(void) { return sqrt(-2 * log(uniform())) * cos(2 * M_PI * uniform()); }

static double poisson(double mean) {
  if (mean > 30) return round(mean + sqrt(mean) * normal());
  double count = 0, limit = exp(-mean);
  for (double product = uniform(); product > limit; product *= uniform()) count++;
  return count;
}

static bool is_lit(const Observation *o, size_t pixel) {
  size_t x = pixel % o->side, y = pixel / o->side;
  return x >= BORDER && x < o->side - BORDER && y >= BORDER && y < o->side - BORDER;
}

static void draw_sky(Observation *o) {
  for (size_t i = 0; i < o->pixels; i++) o->sky[i] = is_lit(o, i) ? 0.5 : 0;
  for (size_t star = 0; star < o->pixels / 2000; star++) {
    size_t x = 8 + uniform() * (o->side - 16), y = 8 + uniform() * (o->side - 16);
    double peak = 2 * pow(5000, pow(uniform(), 2));
    for (int dy = -8; dy <= 8; dy++) {
      for (int dx = -8; dx <= 8; dx++) {
        size_t i = (y + dy) * o->side + x + dx;
        if (is_lit(o, i)) o->sky[i] += peak * exp(-(dx * dx + dy * dy) / 6.0);
      }
    }
  }
}

static void calibrate(Observation *o) {
  for (size_t i = 0; i < o->pixels; i++) {
    o->saturation[i] = SATURATION;
    o->gain[i] = 1.8 + 0.4 * uniform();
    o->read_noise[i] = 8 + 4 * uniform();
    o->bias[i] = 10000 + 2000 * uniform();
    o->nonlinearity[i] = (1 + uniform()) * 1e-6;
  }
}

// In each frame, a cosmic ray runs along ten rows of the left border, at a different height. That's
// nearly half of the side pixels that those rows' drift is measured from.
static bool is_on_track(const Observation *o, size_t frame, size_t x, size_t y) {
  size_t first = frame * 97 % (o->side - 10);
  return frame > 0 && x < BORDER && y >= first && y < first + 10;
}

static void expose(Observation *o) {
  double *collected = zeros(o->pixels, sizeof *collected);
  for (size_t frame = 0; frame < o->frames; frame++) {
    double channel_drift[CHANNELS], band_phase = 2 * M_PI * uniform(), row_drift = 0;
    for (int channel = 0; channel < CHANNELS; channel++) channel_drift[channel] = 30 * normal();

    for (size_t i = 0; i < o->pixels; i++) {
      size_t x = i % o->side, y = i / o->side;
      if (x == 0) row_drift = 15 * sin(band_phase + y / 30.0);
      bool is_struck = frame > 0 && uniform() < hit_chance;
      if (is_struck) collected[i] += 500 + 5000 * uniform();
      if (is_on_track(o, frame, x, y)) is_struck = true, collected[i] += 300;
      collected[i] += poisson(o->sky[i] * frame_seconds * o->gain[i]) / o->gain[i];

      // This solves s + c2 * s^2 = linear.
      double linear = collected[i] + o->read_noise[i] * normal();
      double signal = 2 * linear / (1 + sqrt(1 + 4 * o->nonlinearity[i] * linear));
      double reading = o->bias[i] + signal + channel_drift[x * CHANNELS / o->side] + row_drift;
      uint16_t raw = fmin(round(reading), 65535);
      o->readings[frame * o->pixels + i] = raw;
      o->is_hit[i] |= is_struck && raw < SATURATION;
    }
  }
  free(collected);
}

static void fit(Observation *o) {
  size_t n = o->pixels;
  ramps_Exposure exposure = {
    .width = o->side, .height = o->side, .frames = o->frames, .frame_seconds = frame_seconds,
    .readings = {o->readings, n * o->frames}, .channels = CHANNELS,
    .border = {.top = BORDER, .bottom = BORDER, .left = BORDER, .right = BORDER},
  };
  ramps_Calibration calibration = {
    .saturation = {o->saturation, n}, .gain = {o->gain, n}, .read_noise = {o->read_noise, n},
    .bias = {o->bias, n}, .nonlinearity = {o->nonlinearity, n},
  };
  ramps_Options options = ramps_default_options();

  struct timespec start, end;
  clock_gettime(CLOCK_MONOTONIC, &start);
  ramps_NothingOrProblem result = ramps_fit(
    &exposure, &calibration, &options, (ramps_MutableF32Slice){o->slope, n},
    (ramps_MutableF32Slice){o->uncertainty, n}, (ramps_MutableU32Slice){o->flags, n});
  clock_gettime(CLOCK_MONOTONIC, &end);
  if (result.kind == ramps_NothingOrProblem_failed) {
    ramps_Str why = ramps_explain(result.failed);
    fprintf(stderr, "can't fit: %.*s\n", (int)why.size, why.data);
    exit(2);
  }

  double seconds = end.tv_sec - start.tv_sec + (end.tv_nsec - start.tv_nsec) * 1e-9;
  printf("fitted %zu x %zu x %zu readings in %.3f s\n", o->side, o->side, o->frames, seconds);
}

static bool check(const char *what, double value, double low, double high) {
  bool is_good = low <= value && value <= high;
  printf("%-44s %9.5f%s\n", what, value, is_good ? "" : "  OUT OF RANGE");
  return is_good;
}

// In units of each pixel's own uncertainty, errors should spread by 1. Their mean isn't taken in
// those units, since a slope that comes out high also gets a larger uncertainty, which would show
// a bias where there's none.
static bool check_errors(const Observation *o, const char *group, double faintest, double brightest) {
  double count = 0, errors = 0, uncertainties = 0, squares = 0;
  for (size_t i = 0; i < o->pixels; i++) {
    if (o->flags[i] & ramps_flag_unknown || o->sky[i] < faintest || o->sky[i] >= brightest) continue;

    // With just two usable readings, a hit looks like light. `check_jumps` counts it as missed.
    if (o->is_hit[i] && o->readings[2 * o->pixels + i] >= SATURATION) continue;

    double error = o->slope[i] - o->sky[i];
    count++;
    errors += error;
    uncertainties += o->uncertainty[i];
    squares += pow(error / o->uncertainty[i], 2);
  }
  printf("%.0f %s pixels\n", count, group);
  return check("  mean error, in uncertainties", errors / uncertainties, -0.05, 0.05)
       & check("  spread of errors, in uncertainties", sqrt(squares / count), 0.97, 1.03);
}

static bool check_jumps(const Observation *o) {
  double hits = 0, missed = 0, invented = 0;
  for (size_t i = 0; i < o->pixels; i++) {
    bool is_flagged = o->flags[i] & ramps_flag_jump;
    hits += o->is_hit[i];
    missed += o->is_hit[i] && !is_flagged;
    invented += is_flagged && !o->is_hit[i];
  }
  printf("%.0f pixels hit by cosmic rays\n", hits);
  return check("  share of those that were missed", missed / hits, 0, 0.005)
       & check("  false jumps per thousand readings", 1000 * invented / o->pixels / o->frames, 0, 0.03);
}

static void save_picture(const Observation *o, const char *path) {
  FILE *file = fopen(path, "wb");
  if (!file) { perror(path); exit(2); }
  const uint16_t *last = o->readings + (o->frames - 1) * o->pixels;
  fprintf(file, "P5 %zu %zu 255\n", 2 * o->side, o->side);
  for (size_t y = 0; y < o->side; y++) {
    for (size_t x = 0; x < 2 * o->side; x++) {
      size_t i = y * o->side + x % o->side;
      double plain = (last[i] - o->readings[i]) / (frame_seconds * (o->frames - 1));
      double slope = x < o->side ? plain : o->slope[i];
      fputc(isnan(slope) ? 0 : fmin(fmax(50 + 30 * asinh(slope), 0), 255), file);
    }
  }
  if (fclose(file)) { perror(path); exit(2); }
}

int main(int argc, char **argv) {
  int side = argc > 1 ? atoi(argv[1]) : 512, frames = argc > 2 ? atoi(argv[2]) : 10;
  if (side < 512 || side > 65536 || frames < 3) {
    fputs("usage: observe [SIDE (512 to 65536) [FRAMES (3 or more) [PICTURE.pgm]]]\n", stderr);
    return 2;
  }

  size_t n = (size_t)side * side;
  Observation o = {
    .side = side, .frames = frames, .pixels = n,
    .readings = zeros(n * frames, sizeof(uint16_t)), .saturation = zeros(n, sizeof(uint16_t)),
    .gain = zeros(n, sizeof(float)), .read_noise = zeros(n, sizeof(float)),
    .bias = zeros(n, sizeof(float)), .nonlinearity = zeros(n, sizeof(float)),
    .sky = zeros(n, sizeof(float)), .is_hit = zeros(n, sizeof(bool)),
    .slope = zeros(n, sizeof(float)), .uncertainty = zeros(n, sizeof(float)),
    .flags = zeros(n, sizeof(uint32_t)),
  };
  draw_sky(&o);
  calibrate(&o);
  expose(&o);
  fit(&o);
  if (argc > 3) save_picture(&o, argv[3]);

  bool is_good = check_errors(&o, "faint", 0.1, 2);
  is_good &= check_errors(&o, "bright", 2, INFINITY);
  is_good &= check_jumps(&o);
  return !is_good;
}
