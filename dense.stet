// A dense layer, and the loops that run it.
part proofs/dense

import half { F16 }
import ./arithmetic { arithmetic_holds }
import ./dots { Dot, after, is_marked }
import ./matrix { Matrix, peak_of }
import ./multiply { Interval }
import ./pairs {
  Method, Row, add_products, is_safe, lanes, mark_overflows, method_for, plus, sums_of, zeros,
  sum_of,
}
import ./peaks { covers, is_covered, method_applies, no_bits_are_zero }
import ./plain { dot_or_nan, interval_is_capped, singles_of }
import ./shapes { Extent }

// A network file has 32 bits for this number.
pub type InputCount = Int where 1 <= it <= 0xffff_ffff

// A fully connected layer. It reads its input in the order that it's stored, whatever its shape.
pub type Dense {
  pub readonly inputs: InputCount,
  pub readonly outputs: Extent,
  matrix: Matrix,
  pub readonly biases: List<F16>,
} where matrix.inputs == inputs and matrix.outputs == outputs and biases.size == outputs

// The weights are in PyTorch's order: all of the first output's, then the second's, and so on.
pub fn Dense.new(
  inputs: InputCount,
  outputs: Extent,
  weights: [F16],
  take biases: List<F16>,
) -> Dense {
  require weights.size == outputs * inputs, biases.size == outputs

  claim result.inputs == inputs and result.outputs == outputs
  claim result.weights() == weights and result.biases == old biases

  Dense { inputs, outputs, matrix: Matrix.new(inputs, outputs, weights), biases }
}

pub fn Dense.weight(self, output: Size, input: Size) -> F16 {
  require output < @outputs, input < @inputs

  @matrix.weight(output, input)
}

// The weights, in the order that `new` takes them.
pub spec fn Dense.weights(self) -> [F16] {
  opaque

  claim result.size == @outputs * @inputs
  claim every at in 0..result.size { result[at] == @weight(at / @inputs, at % @inputs) }

  range_list(0, @outputs * @inputs).map(at => @weight(at / @inputs, at % @inputs))
}

pub proof fn Dense.has_weight(self, output: Size, input: Size) {
  require output < @outputs, input < @inputs

  claim @weights()[output * @inputs + input] == @weight(output, input)

  prove (output * @inputs + input) / @inputs == output
}

pub proof fn Dense.is_its_weights(self, other: Dense) {
  require @inputs == other.inputs,
    @outputs == other.outputs,
    @weights() == other.weights(),
    @biases == other.biases

  claim self == other

  prove every at in 0..@inputs * @outputs {
    @weight(at % @outputs, at / @outputs) == other.weight(at % @outputs, at / @outputs)
  } by {
    @has_weight(at % @outputs, at / @outputs)
  }

  @matrix.is_its_weights(other.matrix)
}

// What an output is: the plain loop's total and the bias, rounded once.
pub spec fn Dense.plain_output(self, input: [F16], output: Size, interval: Interval) -> F16 {
  require input.size == @inputs, output < @outputs

  total = dot_or_nan(@matrix.weights_of(output), singles_of(input), interval)
  F16.from_f32(total + @biases[output].to_f32())
}

// Each multiply-add waits for the one before it, so this many rows of sums are worked on in turn.
const chains = 16

// Each lane is one of the outputs.
internal fn Dense.apply(self, input: [F16], edit output: [F16], interval: Interval) {
  require input.size == @inputs, output.size == @outputs

  claim never panics
  claim if arithmetic_holds() {
    every at in 0..@outputs { output[at] == @plain_output(input, at, interval) }
  }

  for first in 0..@outputs by chains * lanes {
    count = min(chains * lanes, @outputs - first)
    totals = multiply(@matrix, input, first, count.ceil_div(lanes), min(interval, @inputs))
    store(totals, @biases[first..][..count], edit output[first..][..count])
    prove if arithmetic_holds() {
      every at in first..first + count { output[at] == @plain_output(input, at, interval) }
    } by {
      prove every at in first..first + count {
        output[at] == @plain_output(input, at, interval)
      } by {
        interval_is_capped(@matrix.weights_of(at), singles_of(input), interval)
      }
    }
  }
}

// Returns the totals for `rows` rows of outputs, from `first` on. Chains that those rows leave
// free take the next intervals.
simd fn multiply(
  matrix: Matrix,
  input: [F16],
  first: Size,
  rows: Size,
  interval: InputCount,
) -> [Row; chains] {
  require input.size == matrix.inputs,
    1 <= rows <= chains,
    first + (rows - 1) * lanes < matrix.outputs
  proved require interval <= input.size <= 0xffff_ffff

  // The paired loop has the plain loop's bits.
  claim if arithmetic_holds() {
    every row in 0..rows {
      every lane in 0..min(lanes, matrix.outputs - first - row * lanes) {
        weights = matrix.weights_of(first + row * lanes + lane)
        identical(result[row][lane], dot_or_nan(weights, singles_of(input), interval))
      }
    }
  }

  safe = is_safe(peak_of(input).to_f32() * matrix.peak.to_f32(), interval)
  work = Work { matrix, input, first, rows, slots: chains / rows, interval, is_safe: safe }
  var totals = [zeros; chains], partials = [zeros; chains]
  var start: Size = 0
  while start < input.size {
    invariant work.has_totals(totals[..rows], start) and work.are_clear(partials, work.slots)

    work.add_intervals(start, edit partials)
    work.end_intervals(edit partials, edit totals[..rows], proof_only(start))
    start += work.slots * interval
  }

  spec unmarked = totals
  if not safe { mark_overflows(edit totals[..rows]) }
  proof work.ends(unmarked[..rows], totals[..rows], start)
  totals
}

// What one call of `multiply` works out. Its chains are shared out among slots, each of which has a
// chain for every row, and adds up an interval of its own.
type Work {
  matrix: read Matrix,
  input: [F16],
  first: Size,
  rows: Size,
  slots: Size,
  interval: InputCount,
  is_safe: Bool,
}
  where input.size == matrix.inputs
    and interval <= input.size <= 0xffff_ffff
    and 1 <= rows <= chains
    and slots == chains / rows
    and first + (rows - 1) * lanes < matrix.outputs
  claim @is_safe == is_safe(peak_of(@input).to_f32() * @matrix.peak.to_f32(), @interval)

// Adds up each slot's interval, from input `start` on. The slots take turns, one input at a time.
inline fn Work.add_intervals(self, start: Size, edit partials: [Row; chains]) {
  proved require start < @input.size, @are_clear(partials, @slots)

  claim every slot in 0..@slots { @has_added(partials, start, slot, @interval) }

  proof @begins_intervals(partials, start)
  for step in 0..@interval {
    // Each slot has the plain loop's partial sums, for an interval of its own.
    invariant every slot in 0..@slots { @has_added(partials, start, slot, step) }

    for slot in 0..@slots {
      invariant every each in 0..@slots {
        @has_added(partials, start, each, if each < slot { step + 1 } else { step })
      }

      at = start + slot * @interval + step
      if at >= @input.size {
        proof @runs_out(partials, start, slot, step)
        break
      }

      spec before = partials
      @add_input(at, edit partials[slot * @rows..][..@rows])
      proof @takes_a_step(before, partials, start, slot, step)
    }
  }
}

// Adds one input's products to a slot's partial sums, by the fastest method that can take them.
inline fn Work.add_input(self, at: Size, edit partials: [Row]) {
  proved require at < @input.size, partials.size == @rows

  claim @has_input(at, old partials, partials)

  // After a ReLU, about half of the inputs are zeros, which change no sum.
  if @is_safe and @input[at].bits() == 0 { return }

  // Each of these calls gets its own copy of the loop.
  value = @input[at].to_f32()
  match method_for(value.abs() * @matrix.peaks[at].to_f32(), @is_safe) {
    :quick => add_by(:quick, @matrix, at, @first, value, edit partials)
    :careful => add_by(:careful, @matrix, at, @first, value, edit partials)
    :general => add_by(:general, @matrix, at, @first, value, edit partials)
  }
}

// Moves each slot's partial sums to the totals, in the order of their intervals.
inline fn Work.end_intervals(
  self,
  edit partials: [Row; chains],
  edit totals: [Row],
  start: ProofOnly<Size>,
) {
  proved require totals.size == @rows, @has_totals(totals, start)
  proved require every slot in 0..@slots { @has_added(partials, start, slot, @interval) }

  claim @has_totals(totals, start + @slots * @interval) and @are_clear(partials, @slots)

  for slot in 0..@slots {
    // The totals have taken in the earlier slots' intervals.
    invariant @has_totals(totals, start + slot * @interval) and @are_clear(partials, slot)
    invariant every each in slot..@slots { @has_added(partials, start, each, @interval) }

    spec (earlier, before) = (totals, partials)
    move_to_totals(edit partials[slot * @rows..][..@rows], edit totals)
    proof @ends_interval(earlier, chain(before, slot, @rows), totals, start + slot * @interval)
    prove @only_changes(before, partials, slot)
  }
}

inline fn move_to_totals(edit partials: [Row], edit totals: [Row]) {
  require totals.size == partials.size

  claim are_zeros(partials)
  claim every row in 0..totals.size {
    every lane in 0..lanes {
      identical(totals[row][lane], (old totals)[row][lane] + sum_of((old partials)[row][lane]))
    }
  }

  for row in 0..partials.size {
    totals[row] = plus(totals[row], sums_of(partials[row]))
    partials[row] = zeros
  }
}

inline fn add_by(
  method: Method,
  matrix: Matrix,
  at: Size,
  first: Size,
  value: F32,
  edit partials: [Row],
) {
  require at < matrix.inputs, first + (partials.size - 1) * lanes < matrix.outputs

  claim is_added(method, matrix, at, first, value, old partials, partials)

  for row in 0..partials.size {
    weights = matrix.row(at, first + row * lanes)
    partials[row] = add_products(method, weights, [value; lanes], partials[row])
  }
}

simd fn store(totals: [Row; chains], biases: [F16], edit output: [F16]) {
  require output.size == biases.size, output.size <= chains * lanes

  claim every at, bias in biases {
    output[at] == F16.from_f32(totals[at / lanes][at % lanes] + bias.to_f32())
  }

  for at, bias in biases {
    output[at] = F16.from_f32(totals[at / lanes][at % lanes] + bias.to_f32())
  }
}
