// Tests the library through its C header, as the daemon sees it.
#undef NDEBUG
#include "leveler.h"
#include <assert.h>
#include <math.h>
#include <stdlib.h>
#include <string.h>

enum { RATE = 48000, FRAMES = 20 * RATE };

static leveler_Frame input[FRAMES], output[FRAMES];
static leveler_AppliedGain gains[FRAMES];

static leveler_Leveler new_leveler(leveler_Settings settings) {
  leveler_LevelerOrBadSetting made = leveler_Leveler_new(&settings);
  assert(made.kind == leveler_LevelerOrBadSetting_ok);
  return made.ok;
}

static leveler_MutableFrameSlice output_from(size_t at) {
  return (leveler_MutableFrameSlice){output + at, FRAMES - at};
}

static leveler_MutableAppliedGainSlice gains_from(size_t at) {
  return (leveler_MutableAppliedGainSlice){gains + at, FRAMES - at};
}

static size_t count_of(leveler_IntOrNoRoom result) {
  assert(result.kind == leveler_IntOrNoRoom_ok);
  return (size_t)result.ok;
}

// Noise whose level jumps about between full scale and nothing.
static void fill_input(void) {
  int divisor = 1;
  for (size_t i = 0; i < FRAMES; i++) {
    if (rand() % 5000 == 0) divisor = 1 << rand() % 17;
    input[i].left = (int16_t)((rand() % 65536 - 32768) / divisor);
    input[i].right = (int16_t)((rand() % 65536 - 32768) / divisor);
  }
}

static int64_t energy_of(leveler_Frame frame) {
  return (int64_t)frame.left * frame.left + (int64_t)frame.right * frame.right;
}

// With cues, a changeover may lower the gain in silence.
static void check_that_silence_holds_the_slow_gain(int64_t threshold, size_t window, bool is_cued) {
  int64_t energy = 0, rises = 0, silent = 0;
  for (size_t i = 0; i < FRAMES; i++) {
    energy += energy_of(input[i]) - (i < window ? 0 : energy_of(input[i - window]));
    bool is_small = abs(input[i].left) <= threshold && abs(input[i].right) <= threshold;
    uint32_t before = i == 0 ? leveler_unity : gains[i - 1].slow;
    rises += gains[i].slow > before;
    if (is_small || energy <= 2 * (int64_t)window * threshold * threshold) {
      assert(is_cued ? gains[i].slow <= before : gains[i].slow == before);
      silent++;
    }
  }

  assert(rises > RATE && silent > RATE);
}

// Each gain is rounded down, so a step can be 1 over its rate.
static void check_the_slow_gains_rates(leveler_Settings settings) {
  double rise = pow(10, settings.rise_db_per_second / settings.sample_rate / 20);
  double fall = pow(10, -settings.fall_db_per_second / settings.sample_rate / 20);
  size_t full_rises = 0, full_falls = 0;
  for (size_t i = 1; i < FRAMES; i++) {
    double before = gains[i - 1].slow, now = gains[i].slow;
    assert(before * fall - 1 <= now && now <= before * rise + 1);
    full_rises += now > before && now >= before * rise - 3;
    full_falls += now < before && now <= before * fall + 3;
  }

  assert(full_rises > 1000 && full_falls > 1000);
}

// What some settings should come to, in frames and sample values.
typedef struct { int64_t delay, ceiling, threshold; } Expected;

static void test_a_stream_in_uneven_chunks(leveler_Settings settings, Expected expected) {
  fill_input();

  // A caller needn't initialize what it lends for the results.
  memset(output, 0xff, sizeof output);
  memset(gains, 0xff, sizeof gains);

  leveler_Leveler leveler = new_leveler(settings);
  assert(leveler_Leveler_delay(&leveler) == expected.delay);
  assert(leveler_Leveler_ceiling(&leveler) == expected.ceiling);

  size_t written = 0;
  for (size_t at = 0, size; at < FRAMES; at += size) {
    size = (size_t)rand() % 600;
    if (size > FRAMES - at) size = FRAMES - at;
    leveler_FrameSlice chunk = {input + at, size};
    written += count_of(
        leveler_Leveler_push(&leveler, chunk, output_from(written), gains_from(written)));
  }

  assert(written == FRAMES - (size_t)expected.delay);
  written += count_of(leveler_Leveler_flush(&leveler, output_from(written), gains_from(written)));
  assert(written == FRAMES);
  leveler_drop_Leveler(&leveler);

  for (size_t i = 0; i < FRAMES; i++) {
    double factor = (double)gains[i].total / leveler_unity;
    assert(abs(output[i].left) <= expected.ceiling && abs(output[i].right) <= expected.ceiling);
    assert(output[i].left == lround(input[i].left * factor));
    assert(output[i].right == lround(input[i].right * factor));
    assert(gains[i].total == (uint64_t)gains[i].slow * gains[i].fast / leveler_unity);
    if (i == 0) continue;

    assert(gains[i - 1].fast <= gains[i].fast + leveler_unity / expected.delay + 1);
  }

  check_that_silence_holds_the_slow_gain(expected.threshold, (size_t)settings.sample_rate / 50,
                                         false);
  check_the_slow_gains_rates(settings);
}

static void test_streams_with_various_settings(void) {
  test_a_stream_in_uneven_chunks(leveler_default_settings(RATE), (Expected){240, 29203, 103});

  leveler_Settings brisk = {
      .sample_rate = 8000, .ceiling_db = -12, .lookahead_ms = 2, .release_ms = 10,
      .target_db = -14, .silence_db = -70, .max_boost_db = 42, .max_cut_db = 42,
      .rise_db_per_second = 20, .fall_db_per_second = 40, .average_ms = 100, .pause_ms = 0,
      .changeover_db_per_second = 1000};
  test_a_stream_in_uneven_chunks(brisk, (Expected){16, 8230, 10});

  leveler_Settings gentle = {
      .sample_rate = 44100, .ceiling_db = -6, .lookahead_ms = 50, .release_ms = 2000,
      .target_db = -12, .silence_db = -40, .max_boost_db = 6, .max_cut_db = 3,
      .rise_db_per_second = 1, .fall_db_per_second = 0.5, .average_ms = 400, .pause_ms = 200,
      .changeover_db_per_second = 10};
  test_a_stream_in_uneven_chunks(gentle, (Expected){2205, 16422, 327});
}

// Gives a cue of any kind, which may be out of range, and checks its result.
static void cue_at_random(leveler_Leveler *leveler) {
  static const int64_t sources[] = {0, 1, 15, -1, 16, INT64_MIN, INT64_MAX};
  static const double levels[] = {-90, -20, 0, -90.1, 0.1, NAN, INFINITY};
  int kind = rand() % 3, choice = rand() % 7;
  if (kind == 0) {
    leveler_Leveler_cue_hold(leveler);
    return;
  }

  leveler_NothingOrBadCue cued = kind == 1
      ? leveler_Leveler_cue_live(leveler, sources[choice], rand() % 2)
      : leveler_Leveler_cue_measured(leveler, levels[choice]);
  assert(cued.kind == (choice < 3 ? leveler_NothingOrBadCue_ok : leveler_NothingOrBadCue_failed));
  if (choice >= 3) {
    assert(cued.failed == (kind == 1 ? leveler_BadCue_source : leveler_BadCue_level_db));
  }
}

static void test_a_stream_with_cues(void) {
  fill_input();
  leveler_Settings settings = leveler_default_settings(RATE);
  leveler_Leveler leveler = new_leveler(settings);
  size_t written = 0;
  for (size_t at = 0; at < FRAMES; at += RATE / 100) {
    cue_at_random(&leveler);
    leveler_FrameSlice chunk = {input + at, RATE / 100};
    written += count_of(
        leveler_Leveler_push(&leveler, chunk, output_from(written), gains_from(written)));
  }

  written += count_of(leveler_Leveler_flush(&leveler, output_from(written), gains_from(written)));
  assert(written == FRAMES);
  leveler_drop_Leveler(&leveler);

  for (size_t i = 0; i < FRAMES; i++) {
    assert(abs(output[i].left) <= 29203 && abs(output[i].right) <= 29203);
  }

  check_that_silence_holds_the_slow_gain(103, RATE / 50, true);
  settings.rise_db_per_second = settings.fall_db_per_second = settings.changeover_db_per_second;
  check_the_slow_gains_rates(settings);
}

// A quiet guest talks for 10 s, and then the feed goes dead.
static void test_dead_air(void) {
  for (size_t i = 0; i < FRAMES; i++) {
    int16_t sample = i >= 10 * RATE ? 0 : i % 240 < 120 ? 1040 : -1040;
    input[i] = (leveler_Frame){sample, sample};
  }

  leveler_Settings settings = leveler_default_settings(RATE);
  settings.dead_air_ms = 999;
  leveler_LevelerOrBadSetting made = leveler_Leveler_new(&settings);
  assert(made.kind == leveler_LevelerOrBadSetting_failed);
  assert(made.failed == leveler_BadSetting_dead_air_ms);

  settings.dead_air_ms = 5000;
  leveler_Leveler leveler = new_leveler(settings);
  leveler_FrameSlice all = {input, FRAMES};
  count_of(leveler_Leveler_push(&leveler, all, output_from(0), gains_from(0)));
  leveler_drop_Leveler(&leveler);

  uint32_t guest = gains[10 * RATE - 1].slow;
  assert(gains[15 * RATE - 1].slow == guest && gains[15 * RATE].slow < guest);
  assert(gains[15 * RATE + RATE / 20].slow == leveler_unity);
}

static void test_the_longest_delay_in_one_chunk(void) {
  fill_input();
  leveler_Settings settings = leveler_default_settings(768000);
  settings.lookahead_ms = 1000;
  leveler_LevelerOrBadSetting made = leveler_Leveler_new(&settings);
  assert(made.kind == leveler_LevelerOrBadSetting_ok);

  leveler_FrameSlice all = {input, FRAMES};
  size_t ready = count_of(leveler_Leveler_push(&made.ok, all, output_from(0), gains_from(0)));
  size_t tail = count_of(leveler_Leveler_flush(&made.ok, output_from(ready), gains_from(ready)));
  assert(tail == 768000 && ready + tail == FRAMES);
  leveler_drop_Leveler(&made.ok);
}

static void test_a_bad_setting_is_named(void) {
  leveler_Settings settings = leveler_default_settings(RATE);
  settings.ceiling_db = NAN;
  leveler_LevelerOrBadSetting made = leveler_Leveler_new(&settings);
  assert(made.kind == leveler_LevelerOrBadSetting_failed);
  assert(made.failed == leveler_BadSetting_ceiling_db);
}

static void test_missing_buffers(void) {
  leveler_Leveler leveler = new_leveler(leveler_default_settings(RATE));
  leveler_FrameSlice no_input = {NULL, 0}, chunk = {input, 250};
  leveler_MutableFrameSlice no_output = {NULL, 0};
  leveler_MutableAppliedGainSlice no_gains = {NULL, 0};
  assert(count_of(leveler_Leveler_push(&leveler, no_input, no_output, no_gains)) == 0);

  leveler_IntOrNoRoom refused = leveler_Leveler_push(&leveler, chunk, output_from(0), no_gains);
  assert(refused.kind == leveler_IntOrNoRoom_failed && refused.failed.needed == 10);
  assert(count_of(leveler_Leveler_flush(&leveler, no_output, no_gains)) == 0);
  leveler_drop_Leveler(&leveler);
}

int main(void) {
  test_streams_with_various_settings();
  test_a_stream_with_cues();
  test_dead_air();
  test_the_longest_delay_in_one_chunk();
  test_a_bad_setting_is_named();
  test_missing_buffers();
}
