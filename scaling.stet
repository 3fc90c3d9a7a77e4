// Gives a camera's bytes the values that a network was trained on.
import half { F16 }

// A mean and a deviation for each channel.
pub type Scaling { pub readonly means: List<F32>, pub readonly deviations: List<F32> }
  where deviations.size == means.size

// Why a channel can't be scaled.
pub table ScalingFlaw | description: Str {
  not_finite          | "its mean or its deviation isn't finite"
  deviation_too_low   | "its deviation isn't above zero"
  value_too_large     | "a byte's value would round to an infinite half"
}

// Channels are counted from 0.
pub data ScalingError { channel: Size, flaw: ScalingFlaw }

ScalingError is Shown {
  fn text(self) -> Text { "channel {@channel} can't be scaled: {@flaw.description}" }
}

// The means and deviations are for bytes that have been divided by 255, as in training.
pub fn Scaling.new(means: [F32], deviations: [F32]) -> Scaling fails ScalingError {
  require deviations.size == means.size

  for channel, mean in means {
    if flaw_in(mean, deviations[channel]) is some(flaw) { fail ScalingError { channel, flaw } }
  }

  Scaling { means, deviations }
}

pub fn Scaling.channels(self) -> Size { @means.size }

// A byte's value in one channel, before it's rounded to a half.
pub fn Scaling.value(self, channel: Size, byte: u8) -> F32 {
  require channel < @channels()

  scaled(byte, @means[channel], @deviations[channel])
}

// Multiplying by a reciprocal would round differently, so both divisions have to stay.
inline fn scaled(byte: u8, mean: F32, deviation: F32) -> F32 {
  (F32(byte) / 255.0 - mean) / deviation
}

fn flaw_in(mean: F32, deviation: F32) -> ScalingFlaw? {
  if not mean.is_finite() or not deviation.is_finite() { return :not_finite }
  if deviation <= 0.0 { return :deviation_too_low }
  for byte in 0..256 {
    half = F16.from_f32(scaled(u8(byte), mean, deviation))
    if not half.to_f32().is_finite() { return :value_too_large }
  }

  none
}
