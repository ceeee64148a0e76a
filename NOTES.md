# Notes

## Open questions
The figures are for the default settings.

1. **Should a short, loud sound count as a word or as a knock?** Level can't tell them apart, and
   the pause rule errs both ways, against rules 9 and 8.
   - After 7 s of noise that's 20 dB under the program, one word doesn't earn a new pause, and the
     noise rises 6.5 dB in the next 3 s.
   - After a song, a guest at -30 dBFS with a loud knock every 2 s stays 13 dB down.

   Trusting such sounds more would mend the first and spread the second to any guest, and trusting
   them less would pump up more pauses. For now the rule stands, and README.md gives both limits.
2. **Should the slow gain hold during a fade-out?** It rises against one: by 8 dB if the song loses
   25 dB in 4 s, and by the whole 15 dB if it takes 8 s. Holding would also delay the help for a
   speaker who drifts away from the microphone.
3. **Should a new leveler start out assuming that the program is on target?** It assumes nothing, so
   a knock that's its very first sound is taken for the program. A guest at -30 dBFS is then cut by
   up to 5 dB, and takes 11 s to come within 3 dB of the target, rather than 3 s. Assuming would
   mend that, but slow the start of any program that's far from the target.
4. **Will the daemon flush between tracks?** The spec only flushes at the end. A flush can't see
   what follows, so the fast gain jumps down if the next track opens on a peak, against rule 5.
   Pushing straight on avoids that.
5. **Does the daemon need to level in place?** Passing one buffer as both input and output aborts
   the process. The alternative is another call that takes a single buffer.

## Rules that must always hold
1. No output sample exceeds the ceiling.
2. Both channels always get the same gain, and it's the gain in the record.
3. The slow stage never raises its gain during silence.
4. After the flush, exactly as many samples have come out as went in, in the same order.
5. The gain eases down ahead of a peak. It never jumps down.
6. A program that's too loud or too quiet is steered to the target.
7. No audio can crash or stall the daemon.
8. A quieter program that goes on past the pause time is steered to the target, though its level is
   uneven, and no faster than the rise rate.
9. Background noise isn't pumped up in a pause that's no longer than the pause time. README.md says
   how a pause is told from a quieter program.

## Other rules
- Samples are signed and 16 bits wide.
- A frame is silent if neither of its samples is over a threshold that the caller sets, or if the
  RMS level of the 20 ms that end with it isn't. So hiss whose level is under the threshold, but
  whose peaks are over it, takes up to 20 ms to be recognized.
- A level is plain RMS over both channels, and not LUFS.
- The ceiling covers the samples alone, and not the peaks between them.
- The slow gain starts at 0 dB. In silence it doesn't fall either.
- The slow gain moves only on frames that are over the silence threshold, so for a program that's
  barely over it, it moves more slowly than the rates that were set.
- The rise and fall rates are rounded down, by up to 0.4% at 48 kHz and 6% at 768 kHz. That's for
  the slowest rates, and faster ones lose less.
- Silence and pauses aren't part of the average level, and silence doesn't use up a pause's time.
- A burst counts toward the average as at most 9 dB over it, so a knock doesn't duck what follows,
  unless it's in a leveler's first 300 ms of sound. So the average climbs by at most 30 dB in each
  `average_ms`, and short, sparse hits over a quiet bed can come out over the target.
- The fast gain stays down for 25 ms after a peak, or for up to twice that plus the lookahead if a
  higher one came just before. It may recover during silence.
- The output has no leading padding. The first pushes write fewer frames, until the delay has
  filled.
- The output doesn't depend on how the input is cut into chunks.
- A leveler can be used again after a flush, and keeps its slow gain and its average. Its fast gain
  goes on recovering from the last peak. What follows is a new stream, so if it opens on a peak, its
  fast gain is already down on its first frame.
