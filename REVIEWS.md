# Reviews

## 2027-01-06, at ff25681, after dead air was added

**No bug found.**

### What was tried

All of it was through the built library, from C.

- The ticket's eight cases, and settings of `dead_air_ms` up to the ends of a 64-bit integer.
- 3,000 drawn shows with 6,514 runs of dead air, and with cues, refused cues and flushes. Half had
  drawn settings, often at the ends of their ranges. Each frame was checked for the ceiling, the
  shared gain, no rise in silence and the changeover after dead air, against a separate count of
  silent frames. Each show was replayed in other chunks, and with the setting off. On the default
  settings, what followed its last dead air was compared with a new leveler.
- The longest times at 768 kHz, where dead air came on the exact frame. Hiss from -56 to -50 dBFS,
  sound in one channel, channels in opposite phase, and empty pushes with null buffers.
- README.md's first example under valgrind, and `playout` on no input, on input cut short, on an
  hour of audio and piped into itself.

### For the owner to decide

Each of these follows the written rules, but a listener could notice it. They use the ticket's
notation and settings, with `dead_air_ms` of 5,000 unless another is given.

1. **Should dead air use a changeover rate that's slower than the fall or rise rate?** It then makes
   the ticket's problem worse. With a changeover rate of 1, case 1's song ends at +4.0 dB, which is
   13 dB over the target, against -8.8 dB with dead air off. With 0.1, a longer song is still at
   +5.7 dB after a minute. The default rate is fine, and so is 10.
2. **Should a feed that's dead, but not quite silent, count?** After 10 s at 1040, a minute at 30
   with one frame at 1400 in every 4 s is never dead air, so a song after it starts at +12 dB. A
   feed that sticks at a sample value of 120 can't be heard, but isn't silent either. After 10 s at
   4125, 20 s of that raises the gain from 0 to +15 dB.
3. **Should room noise be turned up when a feed comes back before its speaker does?** Case 6 asks
   for this, and here is its cost. 10 s at 4125, 8 s at 30 and 4 s at 260 end at +12 dB, so the same
   speaker comes back 12 dB over the target. With dead air off, the gain stays at 0 dB.
4. **Should a pop as the feed reconnects be taken for the program?** Dead air has no 200 ms wait to
   hide one. After 10 s at 1040, 8 s at 30 and 20 ms at 30000, the same guest is at -0.2 dB after
   4 s, and +7 dB after 8 s. Without the pop, or with dead air off, they're at +12 dB after 4 s.
5. **Should README.md warn against a short `dead_air_ms` on a gated microphone?** With 1,000, a
   guest who repeats 1 s at 1040 and 1.2 s at 30 starts each phrase at 0 dB, and ends it at +3 dB.
   With dead air off, they settle at +12 dB.
6. **Should a gain under 0 dB rise during dead air?** This is NOTES.md's open question. After 10 s
   at 11600 it stays at -9 dB through the silence, and is at 0 dB by 20 ms into the next sound. That
   only matters with a slow changeover, as in the first item.

Three limits that earlier tickets settled are still as described. A guest with a knock every 2 s
stays turned down after a song, a fade with no cue is ridden up to +15 dB, and the fast gain can
jump across a flush.

## 2027-01-06, at c4118a1, where the first review didn't look

**Three bugs found.** None breaks SPEC.md's promises about the ceiling, the channels, silence or the
count of samples. The inputs use the ticket's notation, at 8,000 frames a second. The settings are
the defaults unless one is given, so dead air is off.

### Bugs

1. **Knocks duck a guest who was on target, and by 25 dB with a short average.**
   - Input: `average_ms` of 100, 10 s at 1040, and then 60 times 50 ms at 30000 and 1,950 ms at 1040.
   - Right: the gain stays near +12 dB, as it does with the default average. NOTES.md says that a
     knock doesn't duck what follows, after a source's first 300 ms. README.md's limit is that a
     guest who follows a song isn't brought up, and not that one who's on target is turned down.
   - Seen: +5.7 dB after 30 s of knocks, -0.6 dB after 60 s and -13.1 dB at the end, where the guest
     comes out at -43 dBFS. Averages of 10 and 50 do the same, and 150 recovers between knocks.
   - A milder case needs no setting. 400 ms at 4125, 100 ms at 32767 and 10 s at 4125 dip by 4.7 dB,
     and are over 1 dB down for 3.6 s. The same knock at 10 s dips by 2.1 dB. The early dip also
     follows a fresh cue or dead air.
2. **Silence between faint ticks uses up the pause time, and is learned as the program's level.**
   - Input: 10 s at 2067, 20 s of crackle, and a pause of 3 s at 260. The crackle repeats 799 frames
     at 30 and one at 1400, so by NOTES.md all but 25 ms of it is silent.
   - Right: the gain holds at +6 dB, since about 3 s of the pause's 4 s are spent. README.md says
     that the pause time "leaves out silence", and NOTES.md that silence isn't in the average.
   - Seen: the noise is pumped up to +14.2 dB. With ticks at 1200, or none, it holds at +6 dB.
   - Likewise after 10 s at 4125 and 60 s of crackle, 8 s more at 4125 rise to 3.9 dB over the
     target. With no ticks they stay on it.
   - The owner may prefer to reword this rule. Gaussian hiss at -47 dBFS is held for 4 s today,
     though half of its frames are silent, and the rule as written would hold it for about 8 s.
3. **A 50 ms stress does slow a guest's rise, if it comes often.** This one is minor.
   - Input: 10 s at 11600, and then a guest who repeats 50 ms at 7000 and 450 ms at 700.
   - Right: +4.6 dB at 8 s after the song, as for a steady sound of the same level. README.md says
     that such a stress "can be 20 dB over the rest without slowing anything".
   - Seen: +0.5 dB. With one stress in each second, there's no lag.

### For the owner to decide

These follow the written rules.

1. **Should the quiet between beats count as a pause?** A live song that repeats 100 ms at 11600 and
   400 ms at 1040 settles at -24.1 dBFS, 6 dB under the target. Cued as measured, it's on target.
2. **Should a measured item that's under the silence threshold get its gain?** After 10 s at 11600,
   a measured cue of -51 and 5 s at 92 stay at the song's -9 dB, and never get their +15 dB.
3. **Should the gain go on rising once a speaker is over the target?** After a fresh cue, 3 s of
   room noise at 260 reach +8.4 dB. A speaker at 4125 needs 0 dB, but is first taken to +10.4 dB.
4. **Should README.md warn against a short average with a fast rise?** With `average_ms` of 1 and a
   rise rate of 1,000, 10 s at 4125 and 3 s at 260 gain 9.4 dB before the pause is recognized, and
   keep it. With 10 and 100, that's 1.7 dB.

### What else was tried

All of it was through the library from `stet release`, from C and C++, and showed nothing wrong.

- The fast stage, on 4,000 drawn streams of spikes, ramps and samples of -32768, with lookaheads from
  one frame to 1 s. Each frame was checked for the ceiling, the hold and ducking too far. Each
  stream had pushes refused for a buffer one frame short, and was replayed in one push.
- One leveler for 4.4 billion frames, which is 25 hours at 48 kHz, with no drift. One show at nine
  sample rates from 1,000 to 768,000. Six sets of settings, which took 17 to 63 ns a frame.
- Eight levelers on eight threads, 100,000 made and dropped, and a host that changes the rounding
  mode or traps floating-point exceptions.
- `playout` with bad rates, a full disk, unreadable input and input written 7 bytes at a time.
