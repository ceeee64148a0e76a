# Notes

## Open questions
- **How wide is a sample?** SPEC.md says only "integer". They're taken to be signed and 16 bits wide.
- **What is silence?** A frame is taken to be silent if neither of its samples is over a threshold
  that the caller sets, or if the RMS level of the 20 ms that end with it isn't. So hiss whose level
  is under the threshold, but whose peaks are over it, takes up to 20 ms to be recognized.
- **What is the average level?** It's taken to be plain RMS over both channels, and not LUFS.
- **Does the ceiling cover peaks between samples?** It's taken to cover only the samples, as SPEC.md
  words it.

## Rules that must always hold
1. No output sample exceeds the ceiling.
2. Both channels always get the same gain, and it's the gain in the record.
3. The slow stage never raises its gain during silence.
4. After the flush, exactly as many samples have come out as went in, in the same order.
5. The gain eases down ahead of a peak. It never jumps down.
6. A program that's too loud or too quiet is steered to the target.
7. No audio can crash or stall the daemon.
