import random
import ./scaling { Scaling }
import ./shapes { Shape }

// The usual one for networks that were trained on ImageNet.
pub fn photo_scaling() -> Scaling { Scaling.new([0.485, 0.456, 0.406], [0.229, 0.224, 0.225]) }

// For one channel. Its mean is the byte 51, and its small deviation magnifies any early rounding.
pub fn narrow_scaling() -> Scaling { Scaling.new([0.2], [0.01]) }

pub fn random_scaling(edit rng: random.Rng, shape: Shape) -> Scaling {
  means = List.filled_by(shape.channels, _ => F32(2.0 * rng.float() - 0.5))
  Scaling.new(means, List.filled_by(shape.channels, _ => F32(0.05 + rng.float())))
}

pub fn random_bytes(edit rng: random.Rng, shape: Shape) -> List<u8> {
  List.filled_by(shape.size(), _ => u8(rng.below(256)))
}

// A slow model that deals the bytes out to their channels. It takes each step in double precision
// and rounds it, which gives the bits of a step in single precision.
pub fn model_values(bytes: [u8], scaling: Scaling, shape: Shape) -> List<F32> {
  var planes = List.filled(shape.channels, List<F32>())
  for pixel in bytes.chunks(shape.channels) {
    for channel, byte in pixel {
      fraction = F32(F64(byte) / 255.0)
      centered = F32(F64(fraction) - F64(scaling.means[channel]))
      planes[channel].push(F32(F64(centered) / F64(scaling.deviations[channel])))
    }
  }

  planes.flat_map(plane => plane)
}
