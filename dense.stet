import half { F16 }
import ./matrix { Matrix, peak_of }
import ./multiply { Interval }
import ./pairs { Method, Row, add_products, is_safe, lanes, method_for, plus, sums_of, zeros }
import ./shapes { Extent }

// A network file has 32 bits for this number.
pub type InputCount = Int where 1 <= it <= 0xffff_ffff

// A fully connected layer. It reads its input in the order that it's stored, whatever its shape.
pub type Dense {
  pub readonly inputs: InputCount,
  pub readonly outputs: Extent,
  matrix: Matrix,
  pub readonly biases: List<F16>,
} where matrix.inputs == inputs and matrix.outputs == outputs and biases.size == outputs

// The weights are in PyTorch's order: all of the first output's, then the second's, and so on.
pub fn Dense.new(
  inputs: InputCount,
  outputs: Extent,
  weights: [F16],
  take biases: List<F16>,
) -> Dense {
  require weights.size == outputs * inputs, biases.size == outputs

  Dense { inputs, outputs, matrix: Matrix.new(inputs, outputs, weights), biases }
}

pub fn Dense.weight(self, output: Size, input: Size) -> F16 {
  require output < @outputs, input < @inputs

  @matrix.weight(output, input)
}

// Each multiply-add waits for the one before it, so this many rows of sums are worked on in turn.
const chains = 16

// Each lane is one of the outputs.
internal fn Dense.apply(self, input: [F16], edit output: [F16], interval: Interval) {
  require input.size == @inputs, output.size == @outputs

  claim never panics

  for first in 0..@outputs by chains * lanes {
    count = min(chains * lanes, @outputs - first)
    totals = multiply(@matrix, input, first, count.ceil_div(lanes), min(interval, @inputs))
    store(totals, @biases[first..][..count], edit output[first..][..count])
  }
}

// Returns the totals for `rows` rows of outputs, from `first` on. Chains that those rows leave
// free take the next intervals.
simd fn multiply(
  matrix: Matrix,
  input: [F16],
  first: Size,
  rows: Size,
  interval: InputCount,
) -> [Row; chains] {
  require input.size == matrix.inputs,
    1 <= rows <= chains,
    first + (rows - 1) * lanes < matrix.outputs

  safe = is_safe(peak_of(input).to_f32() * matrix.peak.to_f32(), interval)
  at_once = chains / rows
  var totals = [zeros; chains], partials = [zeros; chains]
  for start in 0..input.size by at_once * interval {
    for step in 0..interval {
      for slot in 0..at_once {
        at = start + slot * interval + step
        if at >= input.size { break }

        // After a ReLU, about half of the inputs are zeros, which change no sum.
        if safe and input[at].bits() == 0 { continue }
        value = input[at].to_f32()
        edit sums = partials[slot * rows..][..rows]
        match method_for(value.abs() * matrix.peaks[at].to_f32(), safe) {
          :quick => add_input(:quick, matrix, at, first, value, edit sums)
          :careful => add_input(:careful, matrix, at, first, value, edit sums)
          :general => add_input(:general, matrix, at, first, value, edit sums)
        }
      }
    }

    for slot in 0..at_once {
      for row in 0..rows {
        totals[row] = plus(totals[row], sums_of(partials[slot * rows + row]))
        partials[slot * rows + row] = zeros
      }
    }
  }

  totals
}

inline fn add_input(
  method: Method,
  matrix: Matrix,
  at: Size,
  first: Size,
  value: F32,
  edit partials: [Row],
) {
  require at < matrix.inputs, first + (partials.size - 1) * lanes < matrix.outputs

  for row in 0..partials.size {
    weights = matrix.row(at, first + row * lanes)
    partials[row] = add_products(method, weights, [value; lanes], partials[row])
  }
}

simd fn store(totals: [Row; chains], biases: [F16], edit output: [F16]) {
  require output.size == biases.size, output.size <= chains * lanes

  for at, bias in biases {
    output[at] = F16.from_f32(totals[at / lanes][at % lanes] + bias.to_f32())
  }
}
