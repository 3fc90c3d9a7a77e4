import random
import ./byte_helpers { model_values, random_scaling }

// This is 2^-16.
const tiny: F32 = 1.0 / 65_536.0

fn with_second(mean: F32, deviation: F32) -> Scaling { Scaling.new([0.0, mean], [1.0, deviation]) }

test "a deviation has to be above zero" {
  deviation: F32 = each(0.0, -0.0, -1.0)
  expect with_second(0.0, deviation) fails ScalingError { channel: 1, flaw: :deviation_too_low }
}

test "a mean and a deviation have to be finite" {
  bad = each(F32.infinity(), -F32.infinity(), F32.nan())
  expect with_second(0.0, bad) fails ScalingError { channel: 1, flaw: :not_finite }
  expect with_second(bad, 1.0) fails ScalingError { channel: 1, flaw: :not_finite }
}

test "the bytes at both ends have to round to finite halves" {
  expect with_second(0.0, tiny) fails ScalingError { channel: 1, flaw: :value_too_large }
  expect with_second(1.0, tiny) fails ScalingError { channel: 1, flaw: :value_too_large }

  scaling = with_second(0.5, tiny)
  expect scaling.value(1, 0) == -32_768.0 and scaling.value(1, 255) == 32_768.0
}

test "a value may pass the largest half, as long as it rounds down to it" {
  expect with_second(-65_518.996, 1.0).value(1, 255) == 65_519.996
  expect with_second(65_519.996, 1.0).value(1, 0) == -65_519.996
  expect with_second(-65_519.0, 1.0) fails ScalingError { channel: 1, flaw: :value_too_large }
  expect with_second(65_520.0, 1.0) fails ScalingError { channel: 1, flaw: :value_too_large }
}

test "a value that overflows a single is refused" {
  expect with_second(0.5, F32.from_bits(1)) fails ScalingError {
    channel: 1,
    flaw: :value_too_large,
  }
}

test "the first channel with any flaw is named" {
  expect Scaling.new([0.0, 0.0, F32.nan()], [tiny, 0.0, 1.0]) fails ScalingError {
    channel: 0,
    flaw: :value_too_large,
  }
}

test "a channel needs both a mean and a deviation" {
  expect Scaling.new([0.485, 0.456, 0.406], [0.229]) fails ScalingError {
    channel: 1,
    flaw: :unpaired,
  }

  expect Scaling.new([0.485], [0.229, 0.224, 0.225]) fails ScalingError {
    channel: 1,
    flaw: :unpaired,
  }

  expect Scaling.new([], [0.229]) fails ScalingError { channel: 0, flaw: :unpaired }
  expect Scaling.new([F32.nan(), 0.5, 0.5], [1.0]) fails ScalingError {
    channel: 0,
    flaw: :not_finite,
  }

  expect Scaling.new([], []).channels() == 0
}

test "a channel that's both unpaired and not finite is refused as unpaired" {
  expect Scaling.new([0.5, F32.nan()], [1.0]) fails ScalingError { channel: 1, flaw: :unpaired }
}

// The first number is good as a mean and as a deviation, and the others each make some flaw.
fn random_settings(edit rng: random.Rng) -> List<F32> {
  numbers: [F32; 4] = [1.0, 0.0, tiny, F32.nan()]
  List.filled_by(rng.below(5), _ => numbers[if rng.below(4) == 0 { rng.below(4) } else { 0 }])
}

test "any two lists make a scaling, or are refused at their first faulty channel" (seed: u64) {
  var rng = random.new(seed)
  (means, deviations) = (random_settings(edit rng), random_settings(edit rng))
  paired = min(means.size, deviations.size)
  for channel in 0..paired {
    _ = Scaling.new([means[channel]], [deviations[channel]]) catch alone {
      expect Scaling.new(means, deviations) fails ScalingError { channel: named, flaw }
        and (named, flaw) == (channel, alone.flaw)
      return
    }
  }

  if means.size == deviations.size {
    expect Scaling.new(means, deviations).channels() == paired
  } else {
    expect Scaling.new(means, deviations) fails ScalingError { channel, flaw: :unpaired }
      and channel == paired
  }
}

expect "{ScalingError { channel: 2, flaw: :deviation_too_low }}"
  == "channel 2 can't be scaled: its deviation isn't above zero"

expect "{ScalingError { channel: 1, flaw: :unpaired }}"
  == "channel 1 can't be scaled: it doesn't have both a mean and a deviation"

test "no byte's value is infinite or a NaN under an accepted scaling" (mean: F32, deviation: F32) {
  scaling = Scaling.new([mean], [deviation]) catch _ { return }
  for byte in 0..256 { expect scaling.value(0, u8(byte)).abs() < 65_520.0 }
}

expect "{ByteImageError.wrong_channel_count(3)}" == "the network takes a scaling of 3 channels"
expect "{ByteImageError.wrong_byte_count(1)}" == "the network takes an image of 1 byte"

test "every byte in every channel is written with the model's bits" (seed: u64) {
  var rng = random.new(seed)
  shape = Shape { channels: 1 + rng.below(5), height: 8, width: 33 }
  scaling = random_scaling(edit rng, shape)
  bytes = List.filled_by(shape.size(), at => u8.wrap(at / shape.channels + at % shape.channels))
  var image = List.filled(shape.size(), F32.nan())
  scaling.write(bytes, shape, edit image, value => value)
  expect image.map(F32.bits) == model_values(bytes, scaling, shape).map(F32.bits)
}
