// A stand-in for the playout daemon. It levels raw 16-bit stereo PCM from standard input to standard
// output, in the machine's byte order, and logs each second's levels and gains to standard error.
#include "leveler.h"
#include <math.h>
#include <stdio.h>
#include <stdlib.h>

// This also has room for a flush of the default 5 ms, at any sample rate.
enum { CHUNK = 4096 };

static leveler_Frame input[CHUNK], output[CHUNK];
static leveler_AppliedGain gains[CHUNK];

// What has been broadcast since the last line of the log.
typedef struct {
  int64_t second, frames;
  double energy;
  int peak;
  uint32_t last_slow, lowest_fast;
} Summary;

static void die(const char *why) {
  fprintf(stderr, "playout: %s\n", why);
  exit(1);
}

static double decibels(double value, double reference) { return 20 * log10(value / reference); }

static void log_second(Summary *summary) {
  if (summary->second == 0) fputs("second  out dBFS   peak  slow dB  fast dB\n", stderr);
  fprintf(stderr, "%6lld %9.1f %6d %8.1f %8.1f\n", (long long)summary->second,
          decibels(sqrt(summary->energy / (2 * summary->frames)), 32767), summary->peak,
          decibels(summary->last_slow, leveler_unity),
          decibels(summary->lowest_fast, leveler_unity));
  *summary = (Summary){.second = summary->second + 1};
}

// Sends on what a push or a flush wrote.
static void broadcast(leveler_IntOrNoRoom written, Summary *summary, int64_t rate) {
  if (written.kind != leveler_IntOrNoRoom_ok) die("the buffers are too short");
  size_t count = (size_t)written.ok;
  if (fwrite(output, sizeof *output, count, stdout) != count || fflush(stdout) != 0) {
    die("can't write the output");
  }

  for (size_t i = 0; i < count; i++) {
    int left = output[i].left, right = output[i].right;
    summary->energy += (double)left * left + (double)right * right;
    if (abs(left) > summary->peak) summary->peak = abs(left);
    if (abs(right) > summary->peak) summary->peak = abs(right);
    summary->last_slow = gains[i].slow;
    if (summary->frames == 0 || gains[i].fast < summary->lowest_fast) {
      summary->lowest_fast = gains[i].fast;
    }

    if (++summary->frames == rate) log_second(summary);
  }
}

int main(int argc, char **argv) {
  if (argc != 2) die("usage: playout SAMPLE_RATE < in.raw > out.raw");
  char *end;
  int64_t rate = strtoll(argv[1], &end, 10);
  if (*end != '\0') die("the sample rate isn't a whole number");

  leveler_Settings settings = leveler_default_settings(rate);
  leveler_LevelerOrBadSetting made = leveler_Leveler_new(&settings);
  if (made.kind != leveler_LevelerOrBadSetting_ok) die("the sample rate is out of range");
  leveler_Leveler *leveler = &made.ok;

  leveler_MutableFrameSlice to_output = {output, CHUNK};
  leveler_MutableAppliedGainSlice to_gains = {gains, CHUNK};
  Summary summary = {0};
  size_t bytes;
  do {
    bytes = fread(input, 1, sizeof input, stdin);
    leveler_FrameSlice chunk = {input, bytes / sizeof *input};
    broadcast(leveler_Leveler_push(leveler, chunk, to_output, to_gains), &summary, rate);
  } while (bytes == sizeof input);

  broadcast(leveler_Leveler_flush(leveler, to_output, to_gains), &summary, rate);
  leveler_drop_Leveler(leveler);
  if (summary.frames > 0) log_second(&summary);

  if (ferror(stdin)) die("can't read the input");
  if (bytes % sizeof *input != 0) die("the input ends partway through a frame");
}
