// Gives a camera's bytes the values that a network was trained on.
import half { F16 }
import ./shapes { Shape }

// A mean and a deviation for each channel.
pub type Scaling { pub readonly means: List<F32>, pub readonly deviations: List<F32> }
  where deviations.size == means.size
  claim every channel, mean in @means { can_scale(mean, @deviations[channel]) }

// Why a channel can't be scaled.
pub table ScalingFlaw | description: Str {
  not_finite          | "its mean or its deviation isn't finite"
  deviation_too_low   | "its deviation isn't above zero"
  value_too_large     | "a byte's value would round to an infinite half"
  unpaired            | "it doesn't have both a mean and a deviation"
}

// Channels are counted from 0.
pub data ScalingError { channel: Size, flaw: ScalingFlaw }

ScalingError is Shown {
  fn text(self) -> Text { "channel {@channel} can't be scaled: {@flaw.description}" }
}

// Why an image's bytes are refused. The number is the one that the network takes. Only a run can
// have no room, in a workspace that was made for halves or for another network.
pub type ByteImageError = wrong_channel_count(Size) | wrong_byte_count(Size) | no_room_for_values

ByteImageError is Shown {
  fn text(self) -> Text {
    match self {
      :wrong_channel_count(count) =>
        "the network takes a scaling of {count.with_noun("channel", "channels")}"
      :wrong_byte_count(count) => "the network takes an image of {count.with_noun("byte", "bytes")}"
      :no_room_for_values => "the workspace wasn't made for this network's images as bytes"
    }
  }
}

// The means and deviations are for bytes that have been divided by 255, as in training.
pub fn Scaling.new(means: [F32], deviations: [F32]) -> Scaling fails ScalingError {
  claim never panics
  claim terminates
  claim succeeds
    == (deviations.size == means.size
      and every channel, mean in means { can_scale(mean, deviations[channel]) })
  claim if succeeds {
    identical(result.means, means) and identical(result.deviations, deviations)
  }

  paired = min(means.size, deviations.size)
  for channel, mean in means[..paired] {
    if flaw_in(mean, deviations[channel]) is some(flaw) { fail ScalingError { channel, flaw } }
  }

  if deviations.size != means.size { fail ScalingError { channel: paired, flaw: :unpaired } }
  Scaling { means, deviations }
}

pub fn Scaling.channels(self) -> Size { @means.size }

// A byte's value in one channel, before it's rounded to a half.
pub fn Scaling.value(self, channel: Size, byte: u8) -> F32 {
  require channel < @channels()

  claim identical(result, plain_value(byte, @means[channel], @deviations[channel]))
  claim result.is_finite() and F16.from_f32(result).to_f32().is_finite()

  value = scaled(byte, @means[channel], @deviations[channel])
  proof stays_infinite(value)
  value
}

// Fails unless this scaling and these bytes make an image of the given shape.
internal fn Scaling.admit(self, bytes: [u8], shape: Shape) fails ByteImageError {
  claim succeeds == @suits(bytes, shape)

  if @channels() != shape.channels { fail :wrong_channel_count(shape.channels) }
  if bytes.size != shape.size() { fail :wrong_byte_count(shape.size()) }
}

// Writes an image's values, as halves or as singles. Its bytes have a pixel's channels together,
// and its values have a channel's pixels together.
internal simd fn Scaling.write<Stored: Plain>(
  self,
  bytes: [u8],
  shape: Shape,
  edit image: [Stored],
  as_stored: pure fn(F32) -> Stored,
) {
  require @channels() == shape.channels, bytes.size == shape.size(), image.size == shape.size()

  spec values = @plain_values(bytes, shape)

  claim never panics
  claim terminates
  claim every at in 0..image.size { identical(image[at], as_stored(values[at])) }

  for channel in 0..shape.channels {
    (mean, deviation) = (@means[channel], @deviations[channel])
    for pixel in 0..shape.pixels() {
      invariant every at in 0..channel * shape.pixels() + pixel {
        identical(image[at], as_stored(values[at]))
      }

      proof @has_value(bytes, shape, channel, pixel)
      value = scaled(bytes[pixel * shape.channels + channel], mean, deviation)
      image[channel * shape.pixels() + pixel] = as_stored(value)
    }
  }
}

// Multiplying by a reciprocal would round differently, so both divisions have to stay.
inline fn scaled(byte: u8, mean: F32, deviation: F32) -> F32 {
  (F32(byte) / 255.0 - mean) / deviation
}

fn flaw_in(mean: F32, deviation: F32) -> ScalingFlaw? {
  claim (result is none) == can_scale(mean, deviation)

  if not mean.is_finite() or not deviation.is_finite() { return :not_finite }
  if deviation <= 0.0 { return :deviation_too_low }
  for byte in 0..256 {
    half = F16.from_f32(scaled(u8(byte), mean, deviation))
    if not half.to_f32().is_finite() { return :value_too_large }
  }

  none
}

spec fn plain_value(byte: u8, mean: F32, deviation: F32) -> F32 {
  (F32(byte) / 255.0 - mean) / deviation
}

spec fn can_scale(mean: F32, deviation: F32) -> Bool {
  mean.is_finite() and deviation.is_finite() and deviation > 0.0 and every byte in 0..256 {
    F16.from_f32(plain_value(u8(byte), mean, deviation)).to_f32().is_finite()
  }
}

pub spec fn Scaling.suits(self, bytes: [u8], shape: Shape) -> Bool {
  @means.size == shape.channels and bytes.size == shape.size()
}

// The image that a camera's bytes stand for. They go row by row, with a pixel's channels together.
pub spec fn Scaling.plain_values(self, bytes: [u8], shape: Shape) -> [F32] {
  opaque

  require @suits(bytes, shape)

  claim result.size == shape.size()
  claim every at in 0..shape.size() { identical(result[at], @value_at(bytes, shape, at)) }

  range_list(0, shape.size()).map(at => @value_at(bytes, shape, at))
}

spec fn Scaling.value_at(self, bytes: [u8], shape: Shape, at: Int) -> F32 {
  opaque

  require @suits(bytes, shape), 0 <= at < shape.size()

  proof shape.has_index(at)

  (channel, row, column) = shape.coordinates_of(at)
  byte = bytes[(row * shape.width + column) * shape.channels + channel]
  plain_value(byte, @means[channel], @deviations[channel])
}

proof fn Scaling.has_value(self, bytes: [u8], shape: Shape, channel: Int, pixel: Int) {
  (at, from) = (channel * shape.pixels() + pixel, pixel * shape.channels + channel)

  require @suits(bytes, shape), 0 <= channel < shape.channels, 0 <= pixel < shape.pixels()

  claim 0 <= at < shape.size() and 0 <= from < shape.size()
  claim identical(
    @value_at(bytes, shape, at),
    plain_value(bytes[from], @means[channel], @deviations[channel]),
  )

  // Pixels are counted row by row, in both orders.
  shape.has_coordinates(channel, pixel / shape.width, pixel % shape.width)
}

// An infinity or a NaN doesn't round to a finite half.
proof fn stays_infinite(value: F32) {
  claim value.is_finite() or not F16.from_f32(value).to_f32().is_finite()
}
