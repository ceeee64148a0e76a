// Stereo frames, and the fixed-point gains that scale them.

// One sample for each channel. An array of these is laid out as interleaved 16-bit PCM.
pub data Frame { left: i16, right: i16 }

// The sample value that stands for 0 dBFS.
pub const full_scale = 32_767

// How far a sample may be from zero, in either direction.
pub type Amplitude = Int where 0 <= it <= full_scale

// The gain that leaves a sample as it is. Divide a gain by this to get a plain factor.
export const unity = 1 << 24

// A factor of 128, which is 42 dB.
pub const max_gain = 128 * unity

pub type Gain = Int where 0 <= it <= max_gain

// A gain that never boosts.
pub type Attenuation = Int where 0 <= it <= unity

pub const zero_frame = Frame { left: 0, right: 0 }

pub spec fn Frame.is_within(self, limit: Int) -> Bool {
  -limit <= @left <= limit and -limit <= @right <= limit
}

// The sum of the squares of its two samples.
pub spec fn Frame.energy(self) -> Int { @left * @left + @right * @right }

// Says that each channel is the source's times the one gain, to the nearest integer.
pub spec fn Frame.is_scaled_from(self, source: Frame, gain: Int) -> Bool {
  -unity <= 2 * (@left * unity - source.left * gain) <= unity
    and -unity <= 2 * (@right * unity - source.right * gain) <= unity
}

// Returns the size of the larger sample.
pub fn Frame.peak(self) -> Int {
  claim 0 <= result <= 32_768 and @is_within(result) and not @is_within(result - 1)

  max(Int(@left).abs(), Int(@right).abs())
}

// Applies a gain that's known to keep the frame within `ceiling`, so nothing is ever clipped.
pub fn Frame.scaled(self, gain: Gain, ceiling: Amplitude) -> Frame {
  require @peak() * gain <= ceiling * unity

  claim result.is_within(ceiling)
  claim result.is_scaled_from(self, gain)

  Frame { left: i16(scale(@left, gain)), right: i16(scale(@right, gain)) }
}

// Ties go away from zero, so that rounding adds no DC offset.
fn scale(sample: i16, gain: Gain) -> Int {
  product = sample * gain
  (product + if product < 0 { -unity / 2 } else { unity / 2 }) / unity
}
