# Lookahead audio leveler

This library saves an internet radio station's listeners from reaching for the volume knob. A
playout daemon, written in C, pushes its live program through it. The library evens out the volume,
and eases it down ahead of sudden peaks, without pumping up the background noise in pauses.

Audio goes in and comes out as *frames*, each of which is a left and a right sample, signed and
16 bits wide. Both samples get the same gain, which is the product of two stages' gains:

- The **slow stage** steers the average level toward a target, by default -18 dBFS. It holds its
  gain through silence, and for up to 4 s of a pause that's too noisy to count as silence.
- The **fast stage** looks 5 ms ahead, and ramps down in time for each peak to fit under the
  ceiling, by default -1 dBFS. Nothing is clipped, and the output is delayed by those 5 ms.

Along with each frame, the daemon gets the slow, fast and total gains that were applied to it. Those
make up **the record**.

## Build it, and level a stream

You need `stet` and a C compiler. From this folder, build out/libleveler.a and out/leveler.h:

```sh
stet release leveler.stet --lib c -o out
```

This program levels raw 48 kHz audio from its standard input to its standard output. Save it as
out/level.c.

```c
#include "leveler.h"
#include <stdio.h>

int main(void) {
  leveler_Settings settings = leveler_default_settings(48000);
  settings.target_db = -16;
  leveler_LevelerOrBadSetting made = leveler_Leveler_new(&settings);
  if (made.kind != leveler_LevelerOrBadSetting_ok) return 1;  // made.failed names the setting.

  leveler_Frame in[1024], out[1024];
  leveler_AppliedGain gains[1024];  // This is the record, with an entry for each frame of out.
  leveler_MutableFrameSlice to_out = {out, 1024};
  leveler_MutableAppliedGainSlice to_gains = {gains, 1024};

  size_t count;
  do {
    count = fread(in, sizeof *in, 1024, stdin);
    leveler_IntOrNoRoom written = count > 0
        ? leveler_Leveler_push(&made.ok, (leveler_FrameSlice){in, count}, to_out, to_gains)
        : leveler_Leveler_flush(&made.ok, to_out, to_gains);
    if (written.kind != leveler_IntOrNoRoom_ok) return 1;
    fwrite(out, sizeof *out, written.ok, stdout);
  } while (count > 0);

  leveler_drop_Leveler(&made.ok);
}
```

Compile it, and give it a made-up show that has a quiet guest, a noisy pause, a knock on the
microphone, a long silence and a loud advertisement:

```sh
cc -O2 -iquote out out/level.c out/libleveler.a -lm -o out/level
cc -O2 hosts/c/sample_show.c -lm -o out/sample_show
out/sample_show | out/level > out/leveled.raw
```

To see what the gains do, use `playout`, a fuller caller that logs each second's level and gains. It
takes any raw 16-bit stereo PCM, and gets through an hour at 48 kHz in about 6 seconds.

```sh
cc -O2 -iquote out hosts/c/playout.c out/libleveler.a -lm -o out/playout
out/sample_show | out/playout 48000 > out/leveled.raw
```

When you write your own caller, keep these in mind:

- A push writes at most as many frames as it's given. The output has no leading padding, so the
  first pushes write fewer, until the delay has filled. A flush writes the rest, which is at most
  `leveler_Leveler_delay` frames. The output doesn't depend on how you cut the input into chunks.
- Each entry in the record has the fields `slow`, `fast` and `total`. Divide one by
  `(double)leveler_unity` to get a plain factor.
- **The buffers must not overlap,** so you can't level in place. That aborts the process.
- Use a leveler from one thread at a time.
- out/leveler.h describes each setting and its range, and src/settings.stet has the defaults.

## Levels and silence

A level is plain RMS over both channels, and not LUFS.

**A frame is silent if neither of its samples is over the silence threshold, or if the level of the
20 ms that end with it isn't.** So hiss whose level is under the threshold, but whose peaks are over
it, takes up to 20 ms to be recognized. The slow gain never rises on a silent frame, and it only
falls on one during a changeover, which the next section describes.

The threshold is `silence_db`, by default -50. Set it above your noise floor. Noise that's over it
for longer than a pause is taken for a quiet program, and turned up.

## Cues

A cue tells the slow stage where a recording or a live source starts, so that each gets its own gain
at once, and fades survive. Cues are optional. Without them, the whole program is live source 0.

Give a cue between two pushes. It takes effect from the next frame that's pushed, writes nothing,
and outlasts a flush. In this sketch, `play` stands for the daemon's pushes.

```c
enum { HOST = 0, CALLER = 1, RECORDS = 2 };

static void run_show(leveler_Leveler *leveler, double ad_level_db) {
  play(leveler, "host");  // A new leveler has source 0 on the air.
  leveler_Leveler_cue_live(leveler, CALLER, true);  // Fresh, since it's a new caller.
  play(leveler, "caller");

  // If the recording's level is out of range or NaN, steer it instead.
  if (leveler_Leveler_cue_measured(leveler, ad_level_db).kind != leveler_NothingOrBadCue_ok) {
    leveler_Leveler_cue_live(leveler, RECORDS, true);
  }
  play(leveler, "advertisement");

  leveler_Leveler_cue_live(leveler, RECORDS, true);
  play(leveler, "unmeasured song");
  leveler_Leveler_cue_hold(leveler);
  play(leveler, "its fade");

  leveler_Leveler_cue_live(leveler, CALLER, false);  // The caller has their own gain back.
  play(leveler, "caller");
}
```

- **A measured item** is a recording whose level you know, from -90 to 0 dBFS. Its gain is the
  target minus that level, within the boost and cut limits, and isn't steered.
- **A live source** has a number from 0 to 15, and its own gain. It also has its own averages,
  recent words and pause time, which "Pauses" explains. All of those wait while it's off the air. It
  starts at 0 dB with nothing learned, and starts so again if it's cued *fresh*. After the cue that
  puts it on the air, freshens it or ends its hold, it **waits** for 200 ms, and is then steered.
  Any other cue for it changes nothing.
- **A hold** stops steering until the next cue, and no source learns from what plays.

After a measured or live cue, the slow gain **changes over** to that item's or source's gain at
`changeover_db_per_second`, by default 500, until the two meet. That goes on through pauses and
holds. On silent frames it may fall, but waits to rise.

A level or a number that's out of range is refused, and changes nothing. The result's `failed` names
it.

## Dead air

A remote feed that goes dead often comes back with something else, which the old gain doesn't suit.
Set `dead_air_ms` to anything from 1,000 to 60,000 to have the source start again. It's 0 by
default, which turns this off, and any other value is refused.

```c
settings.dead_air_ms = 5000;
```

**Dead air is an unbroken run of silent frames that lasts that long,** rounded down to whole frames,
while a source is being steered. From the next frame, that source forgets its gain, averages, recent
words and pause time, and the slow gain changes over to 0 dB. That happens once in each run. The
source stays on the air with no 200 ms wait, and the other sources are left alone.

- **A gain that's under 0 dB stays there until sound comes back,** and changes over then, since the
  slow gain never rises in silence. From -9 dB, that takes 18 ms by default.
- What follows is steered as on any fresh source, so if it's only noise, it's turned up.
- A frame that isn't silent starts the count again, so a noisy pause is never dead air. So does any
  frame of a measured item, a hold or a source's 200 ms wait, and those frames don't count.
- A flush, a refused cue and a cue that changes nothing all leave the count alone.

## Pauses

The slow gain holds in a pause, so that the room's noise isn't turned up. But it has to rise for a
quieter program. This section says how the two are told apart, on the live source that's being
steered.

**Sound is a pause if it's 15 dB under both the average level and the loudest recent word.**

- The sound's level is measured over 20 ms, so a pause takes up to that long to be recognized.
- A source has two averages. The one that's steered to the target covers `average_ms`, by default
  1,500, and the other always covers 1.5 s. A pause is judged by the 1.5 s one, or by the higher of
  the two if `average_ms` is longer. It adds nothing to either.
- A word is any 200 ms of sound, and counts as no louder than its last 20 ms.
- A word stays recent until the level has spent the **pause time** at 15 dB or more under the
  average. That's `pause_ms`, by default 4 s. The time needn't be in one piece, and may run 1% over.

So about 4 s after a loud song, a quiet guest is judged by their own words. From then on they're
brought up about as promptly as a steady sound, and their own pauses still hold the gain. One word
at the usual level earns a whole new pause, as long as the noise is still 15 dB under the average.

Level is all that this rule has to go on, so it has these limits:

- **Speech that's 15 dB under its own loudest word can be taken for a pause.** The gain rises only
  during the rest, so a guest with long gaps or a very wide range comes up more slowly. A short
  stress counts for less, so a lone one of 50 ms makes a word that's about 6 dB softer. But a guest
  who follows a song, and has a loud knock in every 4 s, isn't brought up at all.
- **Stressed speech can start later than a steady sound of the same level.** After a song, what's
  between the stresses can be a pause where the steady sound isn't. A guest with two stresses of
  50 ms in each second, 20 dB over the rest, can be 4 dB behind after 8 s.
- **Noise that's within 15 dB of every recent word is taken for the program,** and turned up. So two
  pauses count as one long one if the word between them is too soft or too short to stand 15 dB over
  the noise.
- **So is noise that's within 15 dB of the average,** however far it is under the words. A pause
  that outlasts the pause time pulls the average toward its noise, and then one word may not earn
  another. Uneven noise, such as a rumble, needs about 3 dB more room than steady noise.
- **A level that sinks slowly takes the average with it,** and is never 15 dB under it. So the gain
  rises against a song that fades out, and stays up in the pause after it, unless the song is cued
  as measured or its fade is held.
- **A knock is taken for the program if it's in the first 150 ms or so that a source learns from,**
  and a quiet guest then takes 6 to 9 s longer to come up.

## Lulls

**A frame is in a lull if neither it nor any frame in the 1 ms before it has a sample over the
silence threshold.** That time is rounded down to whole frames, and is judged on the stream as
pushed, across cues and flushes.

A source's averages, recent words and pause time all wait in a lull, and whenever the 20 ms level is
no higher than the threshold. So a tick on a silent line spends only about 1 ms of the pause time,
and quiet speech still counts as its wave crosses zero. Noise that's half lulls is held for twice
the pause time.

## Knocks

The fast stage catches a knock on the microphone. **The slow gain dips for it too, and then comes
back.** A burst counts toward the average as at most 9 dB over it, so the dip depends mostly on how
long the knock is, and on how much sound the source has learned from. By default, a loud knock of
100 ms ducks what follows by 2.1 dB. In a source's first 1.5 s of sound it's worse: 4.7 dB at
400 ms, and more before that. A fresh cue or dead air starts that time again.

At the default rates, a guest who's on target and knocks for 100 ms every 2 s is back within 3 dB
before each knock, with any average. A short average with a faster fall rate dips further, by
nearly 12 dB for one such knock at the extremes.

**If `average_ms` is under 1,500, pauses and bursts are judged by the average over 1.5 s.** So the
gain holds in just the pauses that it does by default, and a burst counts as at most 9 dB over that
average, however short yours is. The rule has two limits:

- **A real rise in level starts out like a knock.** A short average follows its first 9 dB at its
  own pace, and the rest at about 20 dB a second. A pause that comes before the 1.5 s average has
  caught up can be missed. After a rise of 21 dB, noise that's 16 dB under the new level is turned
  up if it comes 2 s later, and held if it comes 3 s later.
- **Long or frequent knocks are a loud program, with any average.** Loud ones of 100 ms in each
  second keep a guest 10 dB down by default. If they lift the 1.5 s average 15 dB over the guest,
  the guest is a pause between them, and the gain sinks until the knocks are near the target. Loud
  knocks of 50 ms twice a second do that, and so do ones of 500 ms every 4 s.

## Settings that backfire

- **Dead air with a slow changeover.** With a changeover rate of 1, a song after a quiet guest and
  dead air is still 13 dB over the target after 5 s. With dead air off, it's on target by then.
- **A short `dead_air_ms` on a gated microphone.** With 1,000, each longer gap is dead air, so a
  quiet guest starts each phrase at 0 dB, and never reaches the target.
- **A very short average with a fast rise.** With `average_ms` of 1 and a rise rate of 1,000, the
  gain rises 9 dB before a pause is recognized, and stays there through the pause.

## What's proved

Stet's prover checks each of these rules for every input, whenever the library is released.

These hold of `push` and `flush`, for all audio, settings, cues and chunk sizes, over a leveler's
whole life:

- No output sample exceeds the ceiling.
- Both samples of an output frame are its input frame's times the one total gain in the record, to
  the nearest integer. That total is the record's slow gain times its fast gain, rounded down.
- Each frame comes out once, in order. After a flush, as many have come out as went in.
- On a silent frame, the record's slow gain is no higher than on the frame before, even if a chunk's
  end, a flush or a cue came between them. Outside a changeover, it's the same.
- The record's slow gain stays within the boost and cut limits. It moves no faster than the
  changeover rate in a changeover, or than the rise and fall rates otherwise. That's to within
  1 part in `leveler_unity` on each frame, since the record is rounded.
- Only a cue or dead air starts a changeover. Once that's done, a measured or held item's slow gain
  doesn't move until the next cue. For a push that begins during a changeover, both are proved only
  of the slow stage by itself.
- Nothing is taken for dead air unless the setting is on, and every frame of the last `dead_air_ms`
  was silent.
- A source that's off the air doesn't change, and a flush changes no source and no cue.
- The record's fast gain never falls more steeply than a fade to nothing over the whole lookahead.
  That doesn't compare the frames on either side of a flush.
- A call writes nothing in its buffers past the count that it returns.
- A call fails only if a buffer is too short for what's ready, and then it changes nothing.
- A call always ends, and never panics. The compiler also checks that it never allocates or frees.

These hold of the three cues:

- A cue is refused exactly when its level or number is out of range, and then it changes nothing.
- Otherwise it sets what's on the air, the gain to change over to and any 200 ms wait, as "Cues"
  describes. It changes nothing else, so frames that were already pushed keep their slow gain.
- A cue always ends, and never panics, allocates or frees.

This holds of a leveler's settings:

- Its ceiling, silence threshold and delay are worked out from the settings that it was made with,
  and never change. The same goes for its target, limits, rates and times. These proofs take the
  standard library's `pow` on trust.

These hold of the slow stage by itself, one frame at a time:

- In a pause, as defined above, neither the source's gain nor its averages move, and no word is
  forgotten before the pause time is up, except by dead air. Working out the averages that a pause
  is judged by is only tested, though they're proved to be finite and not negative.
- Frames count toward dead air just as described above. The one that completes it leaves the source
  fresh and still being steered, and changes no other source.
- Until there's dead air, the gain and all that the sources learn are the same as with `dead_air_ms`
  off. The gain can first differ on the frame after the one that completes dead air.
- In a lull, as defined above, no source's gain, averages, recent words or pause time change, except
  by dead air. No other frame is taken for a lull.
- With `average_ms` under 1,500, sound that's within 15 dB of the 1.5 s average is never a pause.
- No source learns anything during a measured item, a hold or its 200 ms wait.
- A source's gain moves no faster than the rise and fall rates, except when dead air resets it.
- A changeover moves at its full rate until it's done, apart from waiting to rise in silence.

These hold of the slow stage by itself, for as long as a source stays on the air with no further
cue:

- How the source is steered doesn't depend on what played while it was off the air.
- How it's steered after dead air doesn't depend on anything that it learned before.
- Both go for the slow gain too, once the changeover is done. Until then, that depends on the gain
  that the changeover started from.

These hold of the fast stage by itself, one frame at a time:

- Its gain never jumps up: a frame recovers no more than its share of the release, plus 1 part in
  `leveler_unity`. That those parts don't add up and shorten a long release is only tested. A flush
  lets a whole lookahead of time pass, so the record can jump up across one.
- The gain that it works out for a peak is the highest that fits under the ceiling. That the ramp
  stops there is only tested.

## What's checked at run time

Whenever a leveler is made, it checks that each level, gain and rate comes to a number in its range.
No valid settings are known to fail that, and tests try the ends of the ranges and random values.

## What's only tested

The proofs limit how the gains may move. A leveler that never steered a source, or whose fast gain
faded out and stayed down, would meet them. So these rest on tests:

- What's proved of a stage by itself also holds through `push`. That includes noticing dead air when
  it's due, and starting the source afresh.
- The slow stage steers to the target at its full rates, a drop that outlasts the pause time is
  steered too, and pauses hold in the record. Each frame's slow gain is compared with a plain
  model's, on random settings, audio, cues and dead air.
- A guest comes back after each knock, and is then no lower with a short average than with the
  default one. The tests draw averages, guests and knocks at random, at the default rates.
- Eighty shows give exactly the output and the record that a checksum pins. They have cues and dead
  air, no lull, and an `average_ms` of 1,500 or more.
- A whole stream with no dead air has the same output and record with the setting on or off.
- Uneven speech is brought up about as promptly as a steady sound, if both start out as a pause. The
  tests draw stresses of up to 14 dB, gaps, pauses and pause times at random.
- The fast stage leaves quiet audio alone, stays down after a peak, recovers in the release time,
  and doesn't distort bass. Each frame of a recovery is compared with the exact curve, on random
  settings.
- Each setting has its default and the effect that the header describes, and is refused outside its
  range.
- The output doesn't depend on how the input is cut into chunks.
- C sees the same rules kept, on three sets of settings, and with cues and dead air on one each. The
  proofs are of the Stet source.

All the test audio is synthetic, and the defaults haven't been tuned by ear.
