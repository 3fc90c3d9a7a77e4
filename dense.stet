import half { F16 }
import ./multiply { Interval, lanes, multiply }
import ./shapes { Extent }

// A network file has 32 bits for this number.
pub type InputCount = Int where 1 <= it <= 0xffff_ffff

// A fully connected layer. It reads its input in the order that it's stored, whatever its shape.
pub type Dense {
  pub readonly inputs: InputCount,
  pub readonly outputs: Extent,
  // A row for each input, and then some zeros, since `multiply` reads past the end of a short row.
  matrix: List<F16>,
  pub readonly biases: List<F16>,
} where matrix.size == inputs * outputs + lanes and biases.size == outputs

// The weights are in PyTorch's order: all of the first output's, then the second's, and so on.
pub fn Dense.new(
  inputs: InputCount,
  outputs: Extent,
  weights: [F16],
  take biases: List<F16>,
) -> Dense {
  require weights.size == outputs * inputs, biases.size == outputs

  var matrix = List.filled(inputs * outputs + lanes, F16.from_bits(0))
  for input in 0..inputs {
    for output in 0..outputs {
      matrix[input * outputs + output] = weights[output * inputs + input]
    }
  }

  Dense { inputs, outputs, matrix, biases }
}

pub fn Dense.weight(self, output: Size, input: Size) -> F16 {
  require output < @outputs, input < @inputs

  @matrix[input * @outputs + output]
}

// Each lane is one of the outputs.
internal fn Dense.apply(self, input: [F16], edit output: [F16], interval: Interval) {
  require input.size == @inputs, output.size == @outputs

  claim never panics

  for first in 0..@outputs by lanes {
    totals = multiply(input, @matrix[first..], u16(@outputs), interval)
    for at in first..min(first + lanes, @outputs) {
      output[at] = F16.from_f32(totals[at - first] + @biases[at].to_f32())
    }
  }
}
