// Writes a badly mixed 40-second show to standard output, as raw 16-bit stereo PCM at 48 kHz.
#include <math.h>
#include <stdint.h>
#include <stdio.h>
#include <stdlib.h>

enum { RATE = 48000 };

// Plucked notes over hiss. Both sizes are peaks, as sample values.
static const struct { double seconds, notes, hiss; } scenes[] = {
    {8, 3500, 60},      // a quiet guest
    {3, 0, 250},        // a pause in a noisy room
    {3, 3500, 60},      // the guest again
    {0.05, 32000, 60},  // a knock on the microphone
    {4.95, 3500, 60},   // the guest again
    {6, 0, 60},         // dead air
    {7, 32000, 60},     // a loud advertisement
    {8, 9000, 60},      // the host
};

static int16_t with_hiss(double sample, double hiss) {
  return (int16_t)lround(sample + hiss * (2.0 * rand() / RAND_MAX - 1));
}

int main(void) {
  static const double pitches[] = {220, 262, 330, 294, 392};
  long at = 0;
  for (size_t scene = 0; scene < sizeof scenes / sizeof *scenes; scene++) {
    for (long end = at + lround(scenes[scene].seconds * RATE); at < end; at++) {
      double pitch = pitches[at / (RATE / 4) % 5], age = (double)(at % (RATE / 4)) / RATE;
      double note = scenes[scene].notes * exp(-8 * age) * sin(2 * M_PI * pitch * age);
      double hiss = scenes[scene].hiss;
      int16_t frame[2] = {with_hiss(note, hiss), with_hiss(0.8 * note, hiss)};
      if (fwrite(frame, sizeof frame, 1, stdout) != 1) return 1;
    }
  }

  return fflush(stdout) != 0;
}
