// Simulates an exposure of a star field, fits it, and compares the result with the true sky. It
// exits with 1 if the slopes are biased, their uncertainties are wrong, or jumps are misjudged.
//
//     observe [--faint-border | --stripe | --gaps] [SIDE [FRAMES [PICTURE.pgm]]]
//
// The picture has the last frame minus the first on the left, and the fitted slope on the right.
//
// A hit in the border that's too faint to find is taken for drift, which does bias the slopes. Only
// --faint-border has those, and it checks that the bias is what they account for.
//
// --stripe has no top or bottom border. The inner channels have to be flagged, and the outer ones right.
//
// --gaps loses a frame, a packet of rows from each of the others, and one reading in a hundred.
#include "ramps.h"
#include <math.h>
#include <stdio.h>
#include <stdlib.h>
#include <string.h>
#include <time.h>

enum { BORDER = 4, CHANNELS = 4, SATURATION = 60000 };
static const double frame_seconds = 10, hit_chance = 0.002;
static const double clear_hit = 10;  // In units of the noise of a rise. A smaller hit is faint.

// What struck a pixel before it saturated.
typedef struct {
  float counts;   // Of all its hits together.
  uint16_t times;
  bool is_wide;   // Whether one of them covered many pixels.
  bool is_faint;  // Whether one of them may be too small to find.
} Hits;

typedef struct {
  size_t side, frames, pixels;
  uint16_t *readings, *saturation;
  float *gain, *read_noise, *bias, *nonlinearity;
  float *sky;  // The true slope.
  Hits *hits;
  bool has_faint_border, is_stripe;
  double false_drift;  // What the border's missed hits should take from the average slope.
  float *slope, *uncertainty;
  uint32_t *flags;
  bool *lost_frames;  // This and the next are only for --gaps.
  uint8_t *reading_flags;
} Observation;

static void *zeros(size_t count, size_t size) {
  void *memory = calloc(count, size);
  if (!memory) { perror("observe"); exit(2); }
  return memory;
}

static double draw(uint64_t *state) {  // SplitMix64, so that every run is the same.
  uint64_t z = *state += 0x9e3779b97f4a7c15;
  z = (z ^ z >> 30) * 0xbf58476d1ce4e5b9;
  z = (z ^ z >> 27) * 0x94d049bb133111eb;
  return (((z ^ z >> 31) >> 11) + 0.5) * 0x1p-53;
}

static uint64_t noise_state, wide_state;

static double uniform(void) { return draw(&noise_state); }

static double normal(void) { return sqrt(-2 * log(uniform())) * cos(2 * M_PI * uniform()); }

static double poisson(double mean) {
  if (mean > 30) return round(mean + sqrt(mean) * normal());
  double count = 0, limit = exp(-mean);
  for (double product = uniform(); product > limit; product *= uniform()) count++;
  return count;
}

static bool is_lit(const Observation *o, size_t pixel) {
  size_t x = pixel % o->side, y = pixel / o->side;
  return x >= BORDER && x < o->side - BORDER && (o->is_stripe || (y >= BORDER && y < o->side - BORDER));
}

// Whether the pixel's channel has any border.
static bool is_measured(const Observation *o, size_t pixel) {
  size_t channel = pixel % o->side * CHANNELS / o->side;
  return !o->is_stripe || channel == 0 || channel == CHANNELS - 1;
}

static void draw_sky(Observation *o) {
  for (size_t i = 0; i < o->pixels; i++) o->sky[i] = is_lit(o, i) ? 0.5 : 0;
  for (size_t star = 0; star < o->pixels / 2000; star++) {
    size_t x = 8 + uniform() * (o->side - 16), y = 8 + uniform() * (o->side - 16);
    double peak = 2 * pow(5000, pow(uniform(), 2));
    for (int dy = -8; dy <= 8; dy++) {
      for (int dx = -8; dx <= 8; dx++) {
        size_t i = (y + dy) * o->side + x + dx;
        if (is_lit(o, i)) o->sky[i] += peak * exp(-(dx * dx + dy * dy) / 6.0);
      }
    }
  }
}

static void calibrate(Observation *o) {
  for (size_t i = 0; i < o->pixels; i++) {
    o->saturation[i] = SATURATION;
    o->gain[i] = 1.8 + 0.4 * uniform();
    o->read_noise[i] = 8 + 4 * uniform();
    o->bias[i] = 10000 + 2000 * uniform();
    o->nonlinearity[i] = (1 + uniform()) * 1e-6;
  }
}

// In each frame, a cosmic ray runs along ten rows of the left border, at a different height. That's
// nearly half of the side pixels that those rows' drift is measured from.
static bool is_on_track(const Observation *o, size_t frame, size_t x, size_t y) {
  size_t first = frame * 97 % (o->side - 10);
  return frame > 0 && x < BORDER && y >= first && y < first + 10;
}

// The standard deviation of one of a pixel's rises.
static double rise_noise(const Observation *o, size_t i) {
  return sqrt(2 * pow(o->read_noise[i], 2) + o->sky[i] * frame_seconds / o->gain[i]);
}

// The chance that normal noise leaves a hit of this many times `rise_noise` over the threshold.
static double chance_found(const Observation *o, double size) {
  double from_mean = size * (1 - 1.0 / (o->frames - 1));
  return erfc((ramps_default_options().jump_threshold - from_mean) / M_SQRT2) / 2;
}

// How much of a count that a border pixel gains in this frame comes off the average slope. What the
// outer channels take is given back, since the rows' drift is measured against them.
static double share_of_drift(const Observation *o, size_t frame, size_t x, size_t y) {
  size_t channel = x * CHANNELS / o->side;
  double n = o->frames, share = x < BORDER || x >= o->side - BORDER;
  if (y < BORDER || y >= o->side - BORDER) {
    share += channel == 0 || channel == CHANNELS - 1 ? 1 - CHANNELS / 2.0 : 1;
  }
  double weight = 6 * frame * (n - frame) / (n * (n * n - 1));  // In a least-squares line.
  return share / (2 * BORDER * o->side) * weight / frame_seconds;
}

// Sets `counts` to one frame's wide hits. Each is a streak or a blob, whose edges fade to under
// the noise, and the first runs in from the right-hand border. About a tenth of the pixels get one.
static void draw_wide_hits(const Observation *o, float *counts) {
  uint64_t *state = &wide_state;
  memset(counts, 0, o->pixels * sizeof *counts);
  for (size_t hit = 0; hit <= o->pixels / 2000 / o->frames; hit++) {
    int side = o->side, x = hit ? draw(state) * side : side - 1, y = draw(state) * side;
    double angle = hit ? M_PI * draw(state) : 0, peak = 100 * pow(50, draw(state));
    double length = 2 + 10 * draw(state), width = hit ? 0.7 + 3 * draw(state) : 0.7;
    for (int dy = -30; dy <= 30; dy++) {
      for (int dx = -30; dx <= 30; dx++) {
        if (x + dx < 0 || x + dx >= side || y + dy < 0 || y + dy >= side) continue;
        double along = dx * cos(angle) + dy * sin(angle), across = dy * cos(angle) - dx * sin(angle);
        double added = peak * exp(-pow(along / length, 2) - pow(across / width, 2));
        if (added >= 10) counts[(y + dy) * o->side + x + dx] += added;
      }
    }
  }
}

static void expose(Observation *o) {
  double *collected = zeros(o->pixels, sizeof *collected);
  float *wide = zeros(o->pixels, sizeof *wide);
  for (size_t frame = 0; frame < o->frames; frame++) {
    if (frame > 0) draw_wide_hits(o, wide);
    double channel_drift[CHANNELS], band_phase = 2 * M_PI * uniform(), row_drift = 0;
    for (int channel = 0; channel < CHANNELS; channel++) channel_drift[channel] = 30 * normal();

    for (size_t i = 0; i < o->pixels; i++) {
      size_t x = i % o->side, y = i / o->side;
      if (x == 0) row_drift = 15 * sin(band_phase + y / 30.0);
      if (wide[i] > 0 && !is_lit(o, i) && wide[i] < clear_hit * rise_noise(o, i)) {
        if (!o->has_faint_border) wide[i] = 0;
        double missed = wide[i] * (1 - chance_found(o, wide[i] / rise_noise(o, i)));
        o->false_drift += missed * share_of_drift(o, frame, x, y);
      }

      double hit = wide[i];
      if (frame > 0 && uniform() < hit_chance) hit += 500 + 5000 * uniform();
      if (is_on_track(o, frame, x, y)) hit += 300;
      collected[i] += hit + poisson(o->sky[i] * frame_seconds * o->gain[i]) / o->gain[i];

      // This solves s + c2 * s^2 = linear.
      double linear = collected[i] + o->read_noise[i] * normal();
      double signal = 2 * linear / (1 + sqrt(1 + 4 * o->nonlinearity[i] * linear));
      double reading = o->bias[i] + signal + channel_drift[x * CHANNELS / o->side] + row_drift;
      uint16_t raw = fmin(round(reading), 65535);
      o->readings[frame * o->pixels + i] = raw;
      if (hit > 0 && raw < SATURATION) {
        o->hits[i].counts += hit;
        o->hits[i].times++;
        o->hits[i].is_wide |= wide[i] > 0;
        o->hits[i].is_faint |= wide[i] > 0 && hit < clear_hit * rise_noise(o, i);
      }
    }
  }
  free(wide);
  free(collected);
}

// The first two frames and the last are left whole, so that every hit is between two readings.
static void lose_readings(Observation *o) {
  o->lost_frames = zeros(o->frames, sizeof(bool));
  o->reading_flags = zeros(o->frames, o->pixels);
  for (size_t frame = 2; frame < o->frames - 1; frame++) {
    o->lost_frames[frame] = frame == o->frames / 2;
    size_t packet = uniform() * (o->side / 4);
    for (size_t i = 0; i < o->pixels; i++) {
      size_t at = frame * o->pixels + i;
      if (i / o->side / 4 == packet || uniform() < 0.01) o->reading_flags[at] = ramps_flag_do_not_use;
      if (o->lost_frames[frame] || o->reading_flags[at]) o->readings[at] = i % 2 ? 0 : 65535;
    }
  }
}

static void fit(Observation *o) {
  size_t n = o->pixels;
  int ends = o->is_stripe ? 0 : BORDER;
  ramps_Exposure exposure = {
    .width = o->side, .height = o->side, .frames = o->frames, .frame_seconds = frame_seconds,
    .readings = {o->readings, n * o->frames}, .channels = CHANNELS,
    .border = {.top = ends, .bottom = ends, .left = BORDER, .right = BORDER},
  };
  ramps_Calibration calibration = {
    .saturation = {o->saturation, n}, .gain = {o->gain, n}, .read_noise = {o->read_noise, n},
    .bias = {o->bias, n}, .nonlinearity = {o->nonlinearity, n},
  };
  ramps_Options options = ramps_default_options();

  struct timespec start, end;
  clock_gettime(CLOCK_MONOTONIC, &start);
  ramps_MutableF32Slice slope = {o->slope, n}, uncertainty = {o->uncertainty, n};
  ramps_MutableU32Slice flags = {o->flags, n};
  ramps_NothingOrProblem result = o->reading_flags
    ? ramps_fit_readings(&exposure, &calibration, &options, (ramps_BoolSlice){o->lost_frames, o->frames},
                         (ramps_MutableBytes){o->reading_flags, n * o->frames}, slope, uncertainty, flags)
    : ramps_fit(&exposure, &calibration, &options, slope, uncertainty, flags);
  clock_gettime(CLOCK_MONOTONIC, &end);
  if (result.kind == ramps_NothingOrProblem_failed) {
    ramps_Str why = ramps_explain(result.failed);
    fprintf(stderr, "can't fit: %.*s\n", (int)why.size, why.data);
    exit(2);
  }

  double seconds = end.tv_sec - start.tv_sec + (end.tv_nsec - start.tv_nsec) * 1e-9;
  printf("fitted %zu x %zu x %zu readings in %.3f s\n", o->side, o->side, o->frames, seconds);
}

static bool check(const char *what, double value, double low, double high) {
  bool is_good = low <= value && value <= high;
  printf("%-44s %9.5f%s\n", what, value, is_good ? "" : "  OUT OF RANGE");
  return is_good;
}

static bool is_dim(const Observation *o, size_t i) { return o->sky[i] >= 0.1 && o->sky[i] < 2; }
static bool is_bright(const Observation *o, size_t i) { return o->sky[i] >= 2; }
static bool is_widely_hit(const Observation *o, size_t i) { return is_lit(o, i) && o->hits[i].is_wide; }

static size_t usable_readings(const Observation *o, size_t i) {
  size_t count = 0;
  for (size_t frame = 0; frame < o->frames; frame++) {
    size_t at = frame * o->pixels + i;
    if (o->reading_flags && (o->lost_frames[frame] || o->reading_flags[at] & ramps_flag_do_not_use)) continue;
    if (o->readings[at] >= SATURATION) break;
    count++;
  }
  return count;
}

// In units of each pixel's own uncertainty, errors should spread by 1. Their mean isn't taken in
// those units, since a slope that comes out high also gets a larger uncertainty, which would show
// a bias where there's none.
static bool check_errors(const Observation *o, const char *group, bool is_member(const Observation *, size_t)) {
  double count = 0, errors = 0, uncertainties = 0, squares = 0;
  for (size_t i = 0; i < o->pixels; i++) {
    if (o->flags[i] & ramps_flag_unknown || !is_measured(o, i) || !is_member(o, i)) continue;
    if (o->hits[i].is_faint) continue;  // `check_faint_hits` has these.

    // With just two usable readings, a hit looks like light. `check_jumps` counts it as missed.
    if (o->hits[i].times && usable_readings(o, i) < 3) continue;

    double error = o->slope[i] - o->sky[i];
    count++;
    errors += error;
    uncertainties += o->uncertainty[i];
    squares += pow(error / o->uncertainty[i], 2);
  }
  printf("%.0f %s pixels\n", count, group);
  return check("  mean error, in uncertainties", errors / uncertainties, -0.05, 0.05)
       & check("  spread of errors, in uncertainties", sqrt(squares / count), 0.97, 1.03);
}

static bool check_jumps(const Observation *o) {
  double pixels = 0, hits = 0, missed = 0, invented = 0;
  for (size_t i = 0; i < o->pixels; i++) {
    if (o->hits[i].is_faint || !is_measured(o, i)) continue;
    bool is_hit = o->hits[i].times, is_flagged = o->flags[i] & ramps_flag_jump;
    pixels++;
    hits += is_hit;
    missed += is_hit && !is_flagged;
    invented += is_flagged && !is_hit;
  }
  printf("%.0f pixels hit by cosmic rays\n", hits);
  return check("  share of those that were missed", missed / hits, 0, 0.005)
       & check("  false jumps per thousand readings", 1000 * invented / pixels / o->frames, 0, 0.03);
}

static bool check_unmeasured(const Observation *o) {
  double wrong = 0;
  for (size_t i = 0; i < o->pixels; i++) {
    wrong += is_measured(o, i) != !(o->flags[i] & ramps_flag_drift_unmeasured);
  }
  return check("pixels whose drift is wrongly flagged", wrong, 0, 0);
}

// Takes the dim pixels whose only hit is from `least` to `most` times the noise of a rise. The share
// that's found should be the share that normal noise puts over the threshold. A hit that's missed
// counts as light, so the slopes should be high by no more than the missed hits' counts.
static bool check_faint_hits(const Observation *o, double least, double most) {
  double rises = o->frames - 1;
  double count = 0, found = 0, expected = 0, errors = 0, missed = 0, uncertainties = 0;
  for (size_t i = 0; i < o->pixels; i++) {
    double size = o->hits[i].counts / rise_noise(o, i);
    if (!is_dim(o, i) || o->hits[i].times != 1 || size < least || size >= most) continue;
    bool is_flagged = o->flags[i] & ramps_flag_jump;
    count++;
    found += is_flagged;
    expected += chance_found(o, size);
    errors += o->slope[i] - o->sky[i];
    missed += is_flagged ? 0 : o->hits[i].counts / (rises * frame_seconds);
    uncertainties += o->uncertainty[i];
  }
  printf("%.0f hits of %.0f to %.0f times the noise\n", count, least, most);
  return check("  share that were found", found / count, expected / count - 0.03, expected / count + 0.03)
       & check("  mean error, in uncertainties", errors / uncertainties, -0.1, missed / uncertainties + 0.1);
}

// `clear` is the same exposure without the border's faint hits, so the drift's noise cancels.
static bool check_false_drift(const Observation *o, const Observation *clear) {
  double moved = 0, expected = 0, uncertainties = 0;
  for (size_t i = 0; i < o->pixels; i++) {
    if (!is_dim(o, i) || o->hits[i].times) continue;
    moved += o->slope[i] - clear->slope[i];
    expected -= o->false_drift;
    uncertainties += o->uncertainty[i];
  }
  moved /= uncertainties, expected /= uncertainties;
  printf("the border's missed hits should move dim pixels by %.5f uncertainties\n", expected);
  return check("  they moved by", moved, expected - 0.03, expected + 0.03);
}

static void save_picture(const Observation *o, const char *path) {
  FILE *file = fopen(path, "wb");
  if (!file) { perror(path); exit(2); }
  const uint16_t *last = o->readings + (o->frames - 1) * o->pixels;
  fprintf(file, "P5 %zu %zu 255\n", 2 * o->side, o->side);
  for (size_t y = 0; y < o->side; y++) {
    for (size_t x = 0; x < 2 * o->side; x++) {
      size_t i = y * o->side + x % o->side;
      double plain = (last[i] - o->readings[i]) / (frame_seconds * (o->frames - 1));
      double slope = x < o->side ? plain : o->slope[i];
      fputc(isnan(slope) ? 0 : fmin(fmax(50 + 30 * asinh(slope), 0), 255), file);
    }
  }
  if (fclose(file)) { perror(path); exit(2); }
}

// Every call has the same sky and the same noise.
static Observation observe(int side, int frames, bool has_faint_border, bool is_stripe, bool has_gaps) {
  noise_state = 0, wide_state = 1;
  size_t n = (size_t)side * side;
  Observation o = {
    .side = side, .frames = frames, .pixels = n, .has_faint_border = has_faint_border,
    .is_stripe = is_stripe,
    .readings = zeros(n * frames, sizeof(uint16_t)), .saturation = zeros(n, sizeof(uint16_t)),
    .gain = zeros(n, sizeof(float)), .read_noise = zeros(n, sizeof(float)),
    .bias = zeros(n, sizeof(float)), .nonlinearity = zeros(n, sizeof(float)),
    .sky = zeros(n, sizeof(float)), .hits = zeros(n, sizeof(Hits)),
    .slope = zeros(n, sizeof(float)), .uncertainty = zeros(n, sizeof(float)),
    .flags = zeros(n, sizeof(uint32_t)),
  };
  draw_sky(&o);
  calibrate(&o);
  expose(&o);
  if (has_gaps) lose_readings(&o);
  fit(&o);
  return o;
}

int main(int argc, char **argv) {
  bool has_faint_border = argc > 1 && strcmp(argv[1], "--faint-border") == 0;
  bool is_stripe = argc > 1 && strcmp(argv[1], "--stripe") == 0;
  bool has_gaps = argc > 1 && strcmp(argv[1], "--gaps") == 0;
  if (has_faint_border || is_stripe || has_gaps) argc--, argv++;
  int side = argc > 1 ? atoi(argv[1]) : 512, frames = argc > 2 ? atoi(argv[2]) : 10;
  if (side < 512 || side > 65536 || frames < 3) {
    fputs("usage: observe [--faint-border | --stripe | --gaps] "
          "[SIDE (512 to 65536) [FRAMES (3 or more) [PICTURE.pgm]]]\n", stderr);
    return 2;
  }

  Observation o = observe(side, frames, has_faint_border, is_stripe, has_gaps);
  if (argc > 3) save_picture(&o, argv[3]);

  if (has_faint_border) {
    Observation clear = observe(side, frames, false, false, false);
    bool is_explained = check_false_drift(&o, &clear);
    return !(check_jumps(&o) && is_explained);
  }

  bool is_good = check_errors(&o, "dim", is_dim);
  is_good &= check_errors(&o, "bright", is_bright);
  is_good &= check_unmeasured(&o);
  if (is_stripe || has_gaps) return !(check_jumps(&o) && is_good);

  // A wide hit's pixels share their rows' error in the drift. A smaller frame has so few such hits
  // that their mean error varies by half of its tolerance.
  if (side >= 1024) is_good &= check_errors(&o, "widely hit", is_widely_hit);

  is_good &= check_jumps(&o);
  is_good &= check_faint_hits(&o, 0, 3);
  is_good &= check_faint_hits(&o, 3, 6);
  is_good &= check_faint_hits(&o, 6, clear_hit);
  return !is_good;
}
