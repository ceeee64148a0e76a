# Reviews

## 2027-01-06, at ff25681, after dead air was added

**No bug found.**

### What was tried

All of it was through the built library, from C.

- The ticket's eight cases, and settings of `dead_air_ms` up to the ends of a 64-bit integer.
- 3,000 drawn shows with 6,514 runs of dead air, and with cues, refused cues and flushes. Half had
  drawn settings, often at the ends of their ranges. Each frame was checked for the ceiling, the
  shared gain, no rise in silence and the changeover after dead air, against a separate count of
  silent frames. Each show was replayed in other chunks, and with the setting off. On the default
  settings, what followed its last dead air was compared with a new leveler.
- The longest times at 768 kHz, where dead air came on the exact frame. Hiss from -56 to -50 dBFS,
  sound in one channel, channels in opposite phase, and empty pushes with null buffers.
- README.md's first example under valgrind, and `playout` on no input, on input cut short, on an
  hour of audio and piped into itself.

### For the owner to decide

Each of these follows the written rules, but a listener could notice it. They use the ticket's
notation and settings, with `dead_air_ms` of 5,000 unless another is given.

1. **Should dead air use a changeover rate that's slower than the fall or rise rate?** It then makes
   the ticket's problem worse. With a changeover rate of 1, case 1's song ends at +4.0 dB, which is
   13 dB over the target, against -8.8 dB with dead air off. With 0.1, a longer song is still at
   +5.7 dB after a minute. The default rate is fine, and so is 10.
2. **Should a feed that's dead, but not quite silent, count?** After 10 s at 1040, a minute at 30
   with one frame at 1400 in every 4 s is never dead air, so a song after it starts at +12 dB. A
   feed that sticks at a sample value of 120 can't be heard, but isn't silent either. After 10 s at
   4125, 20 s of that raises the gain from 0 to +15 dB.
3. **Should room noise be turned up when a feed comes back before its speaker does?** Case 6 asks
   for this, and here is its cost. 10 s at 4125, 8 s at 30 and 4 s at 260 end at +12 dB, so the same
   speaker comes back 12 dB over the target. With dead air off, the gain stays at 0 dB.
4. **Should a pop as the feed reconnects be taken for the program?** Dead air has no 200 ms wait to
   hide one. After 10 s at 1040, 8 s at 30 and 20 ms at 30000, the same guest is at -0.2 dB after
   4 s, and +7 dB after 8 s. Without the pop, or with dead air off, they're at +12 dB after 4 s.
5. **Should README.md warn against a short `dead_air_ms` on a gated microphone?** With 1,000, a
   guest who repeats 1 s at 1040 and 1.2 s at 30 starts each phrase at 0 dB, and ends it at +3 dB.
   With dead air off, they settle at +12 dB.
6. **Should a gain under 0 dB rise during dead air?** This is NOTES.md's open question. After 10 s
   at 11600 it stays at -9 dB through the silence, and is at 0 dB by 20 ms into the next sound. That
   only matters with a slow changeover, as in the first item.

Three limits that earlier tickets settled are still as described. A guest with a knock every 2 s
stays turned down after a song, a fade with no cue is ridden up to +15 dB, and the fast gain can
jump across a flush.
