# Notes

## Rules that must always hold
1. No output sample exceeds the ceiling.
2. Both channels always get the same gain, and it's the gain in the record.
3. The slow stage never raises its gain during silence.
4. After the flush, exactly as many samples have come out as went in, in the same order.
5. The gain eases down ahead of a peak. It never jumps down.
6. A program that's too loud or too quiet is steered to the target.
7. No audio can crash or stall the daemon.
8. A quieter program that goes on past the pause time is steered to the target, though its level is
   uneven, and no faster than the rise rate.
9. Background noise isn't pumped up in a pause that's no longer than the pause time. README.md says
   how a pause is told from a quieter program.

## Other rules
- Samples are signed and 16 bits wide.
- A frame is silent if neither of its samples is over a threshold that the caller sets, or if the
  RMS level of the 20 ms that end with it isn't. So hiss whose level is under the threshold, but
  whose peaks are over it, takes up to 20 ms to be recognized.
- A level is plain RMS over both channels, and not LUFS.
- The ceiling covers the samples alone, and not the peaks between them.
- The slow gain starts at 0 dB. In silence it doesn't fall either.
- The slow gain moves only on frames that are over the silence threshold, so for a program that's
  barely over it, it moves more slowly than the rates that were set.
- The rise and fall rates are rounded down, by up to 0.4% at 48 kHz and 6% at 768 kHz. That's for
  the slowest rates, and faster ones lose less.
- Silence and pauses aren't part of the average level, and silence doesn't use up a pause's time.
- A burst counts toward the average as at most 9 dB over it, so a knock doesn't duck what follows.
- The fast gain stays down for 25 ms after a peak, or for up to twice that plus the lookahead if a
  higher one came just before. It may recover during silence.
- The output has no leading padding. The first pushes write fewer frames, until the delay has filled.
- The output doesn't depend on how the input is cut into chunks.
- A leveler can be used again after a flush, and keeps its slow gain and its average. What follows
  is a new stream, so if it opens on a peak, its fast gain is already down on its first frame.
