// A layer's weights, with a row for each input, so that one load has a weight for 16 outputs.
import half { F16 }
import ./pairs { Row, lanes, zeros }
import ./peaks { covers }
import ./shapes { Extent }

pub type Matrix {
  pub readonly inputs: Size,
  pub readonly outputs: Extent,
  // The rows, and then some zeros, since `row` reads past the end of a short one.
  weights: List<F16>,
  // The size of each row's largest weight, and of the largest of all.
  pub readonly peaks: List<F16>,
  pub readonly peak: F16,
} where weights.size == inputs * outputs + lanes and peaks.size == inputs
  claim is_peak(@peak, @peaks)
  claim every input in 0..@inputs {
    is_peak(@peaks[input], @weights[input * @outputs..][..@outputs])
  }
  claim every at in @inputs * @outputs..@weights.size { @weights[at].bits() == 0 }

// The weights are given by output: all of the first one's, then the second's, and so on.
pub fn Matrix.new(inputs: Size, outputs: Extent, by_output: [F16]) -> Matrix {
  require by_output.size == outputs * inputs

  claim result.inputs == inputs and result.outputs == outputs
  claim every at, weight in by_output { result.weight(at / inputs, at % inputs) == weight }

  var weights = List.filled(inputs * outputs + lanes, F16.from_bits(0))
  for input in 0..inputs {
    for output in 0..outputs {
      weights[input * outputs + output] = by_output[output * inputs + input]
    }
  }

  peaks = List.filled_by(inputs, input => peak_of(weights[input * outputs..][..outputs]))
  prove every at, weight in by_output {
    weights[at % inputs * outputs + at / inputs] == weight
  } by {
    is_transposed(weights, by_output, inputs, outputs, at / inputs, at % inputs)
  }

  Matrix { inputs, outputs, weights, peak: peak_of(peaks), peaks }
}

pub fn Matrix.weight(self, output: Size, input: Size) -> F16 {
  require output < @outputs, input < @inputs

  @weights[input * @outputs + output]
}

// One output's weights, as singles.
pub spec fn Matrix.weights_of(self, output: Size) -> [F32] {
  opaque

  require output < @outputs

  claim result.size == @inputs
  claim every input in 0..@inputs { identical(result[input], @weight(output, input).to_f32()) }

  range_list(0, @inputs).map(input => @weight(output, input).to_f32())
}

pub proof fn Matrix.has_peaks(self, output: Size, input: Size) {
  require output < @outputs, input < @inputs

  claim covers(@peaks[input], @weight(output, input)) and covers(@peak, @weight(output, input))
  claim @inputs * @outputs <= 1 << 48
}

// A matrix holds nothing that its weights don't decide.
pub proof fn Matrix.is_its_weights(self, other: Matrix) {
  require @inputs == other.inputs, @outputs == other.outputs
  require every at in 0..@inputs * @outputs {
    @weight(at % @outputs, at / @outputs) == other.weight(at % @outputs, at / @outputs)
  }

  claim self == other

  prove every at in 0..@inputs * @outputs { @weights[at] == other.weights[at] }
}

proof fn is_transposed(
  weights: [F16],
  by_output: [F16],
  inputs: Size,
  outputs: Size,
  output: Int,
  input: Int,
) {
  require weights.size >= inputs * outputs,
    by_output.size == outputs * inputs,
    0 <= output < outputs,
    0 <= input < inputs
  require every i in 0..inputs {
    every o in 0..outputs { weights[i * outputs + o] == by_output[o * inputs + i] }
  }

  claim weights[input * outputs + output] == by_output[output * inputs + input]
}

// An input's weights for the outputs from `first` on. Lanes past the last output hold junk.
pub inline fn Matrix.row(self, input: Size, first: Size) -> Row {
  require input < @inputs, first < @outputs

  claim every lane in 0..min(lanes, @outputs - first) {
    identical(result[lane], @weights_of(first + lane)[input])
  }

  widen(@weights[input * @outputs + first..][..lanes])
}

pub inline fn widen(halves: [F16]) -> Row {
  require halves.size == lanes

  claim every lane in 0..lanes { identical(result[lane], halves[lane].to_f32()) }

  var row = zeros
  for lane in 0..lanes { row[lane] = halves[lane].to_f32() }
  row
}

pub spec fn is_peak(peak: F16, values: [F16]) -> Bool {
  peak.bits() <= 0x7fff
    and (every value in values { covers(peak, value) })
    and (peak.bits() == 0 or any value in values { value.bits() & 0x7fff == peak.bits() })
}

// The size of the largest value, or a NaN if there is one.
pub simd fn peak_of(values: [F16]) -> F16 {
  claim is_peak(result, values)

  var peak: u16 = 0
  for value in values { peak = max(peak, value.bits() & 0x7fff) }
  F16.from_bits(peak)
}
