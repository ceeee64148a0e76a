# Notes

## Rules that must always hold
1. No output sample exceeds the ceiling.
2. Both channels always get the same gain, and it's the gain in the record.
3. The slow stage never raises its gain during silence.
4. After the flush, exactly as many samples have come out as went in, in the same order.
5. The gain eases down ahead of a peak. It never jumps down in the course of a stream.
6. The slow gain never moves faster than the rate in force. That's the changeover rate during a
   changeover, and the rise or fall rate otherwise.
7. No audio and no cue can crash or stall the daemon, or allocate memory.
8. A live source that's too loud or too quiet is steered to the target, unless it's held. That
   includes a quieter program that goes on past the pause time, though its level is uneven.
9. On the source that's being steered, background noise isn't pumped up in a pause that's no longer
   than the pause time. A lull spends none of that time, and a source learns nothing in one. Noise
   that follows dead air isn't a pause, since the source is fresh.
10. Knocks don't keep turning down a guest who was on target, however short the average, unless
    they're long or frequent enough to be a loud program.
11. Once its changeover is done, a source's slow gain doesn't depend on what played between its
    turns, or on anything that it learned before its dead air.
12. Once its changeover is done, a measured or held item's slow gain doesn't move until the next
    cue, whatever the audio does.
13. A cue that's refused changes nothing, and no cue changes a frame that's already been pushed.
14. Until there's dead air, `dead_air_ms` has no effect on the output or the record.

README.md says how a pause is told from a quieter program, and knocks from a loud one. The limits
that it gives apply to rules 8 to 10.

## Other rules
- The ceiling covers the samples alone, and not the peaks between them.
- A source's gain holds on each silent frame, even one that's only a wave crossing zero. So for a
  program that's barely over the threshold, the gain moves more slowly than the rates that were set.
- A frame that's silent by its own samples, but is in no lull and has a 20 ms level over the
  threshold, holds the gain and counts toward dead air. Yet a source learns from it, and spends
  pause time on it, as on any sound.
- The rise, fall and changeover rates are rounded down, by up to 0.4% at 48 kHz and 6% at 768 kHz.
  That's for the slowest rates, and faster ones lose less.
- A changeover is also over if the source's gain is steered past the slow gain. From that frame on,
  the slow gain is the source's, and the rise and fall rates are in force.
- The 200 ms that a source waits after its cue count every frame that's pushed, silent or not.
  Cueing something else and then the source starts them again, even with no frame between the cues.
- A hold during a measured item, or during another hold, changes nothing.
- A source is forgotten as the frame that completes its dead air ends, so a cue that comes before
  the next frame doesn't save it. A hold at that point changes over to 0 dB.
- If the count of silent frames starts again, as it does after a hold, the same silence can make
  dead air again.
- Once a source has learned from `average_ms` of sound, its average climbs by at most 30 dB in each
  `average_ms`, since bursts are limited. So short, sparse hits over a quiet bed can come out over
  the target.
- The fast gain stays down for 25 ms after a peak, or for up to twice that plus the lookahead if a
  higher one came just before. It may recover during silence.
- A leveler can be used again after a flush. Its slow gain carries on, and its fast gain goes on
  recovering from the last peak. What follows is a new stream, so if it opens on a peak, its fast
  gain is already down on its first frame.
