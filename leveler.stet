// Evens out a live program's volume, and eases it down ahead of sudden peaks.

import ./src/audio

pub type Frame = audio.Frame
