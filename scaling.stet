// Gives a camera's bytes the values that a network was trained on.
import half { F16 }
import ./shapes { Shape }

// A mean and a deviation for each channel.
pub type Scaling { pub readonly means: List<F32>, pub readonly deviations: List<F32> }
  where deviations.size == means.size

// Why a channel can't be scaled.
pub table ScalingFlaw | description: Str {
  not_finite          | "its mean or its deviation isn't finite"
  deviation_too_low   | "its deviation isn't above zero"
  value_too_large     | "a byte's value would round to an infinite half"
}

// Channels are counted from 0.
pub data ScalingError { channel: Size, flaw: ScalingFlaw }

ScalingError is Shown {
  fn text(self) -> Text { "channel {@channel} can't be scaled: {@flaw.description}" }
}

// Why an image's bytes are refused. The number is the one that the network takes. Only a run can
// have no room, in a workspace that was made for halves or for another network.
pub type ByteImageError = wrong_channel_count(Size) | wrong_byte_count(Size) | no_room_for_values

ByteImageError is Shown {
  fn text(self) -> Text {
    match self {
      :wrong_channel_count(count) =>
        "the network takes a scaling of {count.with_noun("channel", "channels")}"
      :wrong_byte_count(count) => "the network takes an image of {count.with_noun("byte", "bytes")}"
      :no_room_for_values => "the workspace wasn't made for this network's images as bytes"
    }
  }
}

// The means and deviations are for bytes that have been divided by 255, as in training.
pub fn Scaling.new(means: [F32], deviations: [F32]) -> Scaling fails ScalingError {
  require deviations.size == means.size

  for channel, mean in means {
    if flaw_in(mean, deviations[channel]) is some(flaw) { fail ScalingError { channel, flaw } }
  }

  Scaling { means, deviations }
}

pub fn Scaling.channels(self) -> Size { @means.size }

// A byte's value in one channel, before it's rounded to a half.
pub fn Scaling.value(self, channel: Size, byte: u8) -> F32 {
  require channel < @channels()

  scaled(byte, @means[channel], @deviations[channel])
}

// Fails unless this scaling and these bytes make an image of the given shape.
internal fn Scaling.admit(self, bytes: [u8], shape: Shape) fails ByteImageError {
  if @channels() != shape.channels { fail :wrong_channel_count(shape.channels) }
  if bytes.size != shape.size() { fail :wrong_byte_count(shape.size()) }
}

// Writes an image's values, as halves or as singles. Its bytes have a pixel's channels together,
// and its values have a channel's pixels together.
internal simd fn Scaling.write<Stored: Plain>(
  self,
  bytes: [u8],
  shape: Shape,
  edit image: [Stored],
  as_stored: fn(F32) -> Stored,
) {
  require @channels() == shape.channels, bytes.size == shape.size(), image.size == shape.size()

  for channel in 0..shape.channels {
    (mean, deviation) = (@means[channel], @deviations[channel])
    for pixel, edit value in image.chunk(channel, shape.pixels()) {
      value = as_stored(scaled(bytes[pixel * shape.channels + channel], mean, deviation))
    }
  }
}

// Multiplying by a reciprocal would round differently, so both divisions have to stay.
inline fn scaled(byte: u8, mean: F32, deviation: F32) -> F32 {
  (F32(byte) / 255.0 - mean) / deviation
}

fn flaw_in(mean: F32, deviation: F32) -> ScalingFlaw? {
  if not mean.is_finite() or not deviation.is_finite() { return :not_finite }
  if deviation <= 0.0 { return :deviation_too_low }
  for byte in 0..256 {
    half = F16.from_f32(scaled(u8(byte), mean, deviation))
    if not half.to_f32().is_finite() { return :value_too_large }
  }

  none
}
