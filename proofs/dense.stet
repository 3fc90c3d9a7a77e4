// Applies the lemmas of dots.stet to every lane of a dense layer's rows.
part of dense

// Lanes past the last output hold junk.
spec fn Work.is_used(self, row: Int, lane: Int) -> Bool {
  0 <= row < @rows and 0 <= lane < lanes and @first + row * lanes + lane < @matrix.outputs
}

spec fn Work.dot(self, row: Int, lane: Int) -> Dot {
  require @is_used(row, lane)

  weights = @matrix.weights_of(@first + row * lanes + lane)
  Dot { weights, values: singles_of(@input), interval: @interval, is_safe: @is_safe }
}

// The partial sums that one slot's interval is added up in.
spec fn chain(partials: [Row; chains], slot: Int, rows: Int) -> [Row] {
  require slot >= 0, rows >= 1, slot < chains / rows

  partials[slot * rows..][..rows]
}

spec fn are_zeros(rows: [Row]) -> Bool {
  every row in rows { identical(row, zeros) }
}

spec fn Work.has_partials(self, partials: [Row], start: Int, count: Int) -> Bool {
  opaque

  partials.size == @rows and every row in 0..@rows {
    every lane in 0..lanes {
      if arithmetic_holds() and @is_used(row, lane) {
        @dot(row, lane).has_partial(partials[row][lane], start, count)
      }
    }
  }
}

// Whether the first `count` slots are ready for a new interval.
spec fn Work.are_clear(self, partials: [Row; chains], count: Int) -> Bool {
  every slot in 0..min(count, @slots) { are_zeros(chain(partials, slot, @rows)) }
}

// Whether a slot has the plain loop's partial sums, for the first `count` inputs of its interval.
spec fn Work.has_added(self, partials: [Row; chains], start: Int, slot: Int, count: Int) -> Bool {
  require 0 <= slot < @slots

  @has_partials(chain(partials, slot, @rows), start + slot * @interval, count)
}

spec fn Work.only_changes(self, before: [Row; chains], partials: [Row; chains], slot: Int) -> Bool {
  every each in 0..@slots {
    each == slot or identical(chain(partials, each, @rows), chain(before, each, @rows))
  }
}

spec fn Work.has_totals(self, totals: [Row], start: Int) -> Bool {
  opaque

  totals.size == @rows and every row in 0..@rows {
    every lane in 0..lanes {
      if arithmetic_holds() and @is_used(row, lane) {
        @dot(row, lane).has_total(totals[row][lane], start)
      }
    }
  }
}

// Whether one input's products have been added to the partial sums.
spec fn is_added(
  method: Method?,
  matrix: Matrix,
  at: Size,
  first: Size,
  value: F32,
  before: [Row],
  partials: [Row],
) -> Bool {
  at < matrix.inputs and partials.size == before.size and every row in 0..partials.size {
    every lane in 0..min(lanes, matrix.outputs - first - row * lanes) {
      weight = matrix.weights_of(first + row * lanes + lane)[at]
      identical(partials[row][lane], after(method, weight, value, before[row][lane]))
    }
  }
}

// The method that `add_input` picks, or none if it skips the input.
spec fn Work.method(self, at: Size) -> Method? {
  require at < @input.size

  if @is_safe and @input[at].bits() == 0 { return none }
  method_for(@input[at].to_f32().abs() * @matrix.peaks[at].to_f32(), @is_safe)
}

// Whether an input's products have been added by that method.
spec fn Work.has_input(self, at: Size, before: [Row], partials: [Row]) -> Bool {
  at < @input.size
    and is_added(@method(at), @matrix, at, @first, @input[at].to_f32(), before, partials)
}

proof fn Work.begins_intervals(self, partials: [Row; chains], start: Size) {
  require @are_clear(partials, @slots)

  claim every slot in 0..@slots { @has_added(partials, start, slot, 0) } by {
    @begins_interval(chain(partials, slot, @rows), start + slot * @interval)
  }
}

proof fn Work.begins_interval(self, partials: [Row], start: Int) {
  require partials.size == @rows, are_zeros(partials), start >= 0

  claim @has_partials(partials, start, 0)

  prove every row in 0..@rows {
    every lane in 0..lanes {
      if @is_used(row, lane) { @dot(row, lane).has_partial(partials[row][lane], start, 0) }
    }
  } by {
    @dot(row, lane).begins_interval(start)
  }
}

// If a slot has no input left for this step, nor has any later slot.
proof fn Work.runs_out(self, partials: [Row; chains], start: Size, slot: Size, step: Size) {
  require start + slot * @interval + step >= @input.size
  require every each in slot..@slots { @has_added(partials, start, each, step) }

  claim every each in slot..@slots { @has_added(partials, start, each, step + 1) } by {
    @rests(chain(partials, each, @rows), start + each * @interval, step)
  }
}

proof fn Work.rests(self, partials: [Row], start: Int, count: Int) {
  require @has_partials(partials, start, count), start + count >= @input.size

  claim @has_partials(partials, start, count + 1)

  prove every row in 0..@rows {
    every lane in 0..lanes {
      if arithmetic_holds() and @is_used(row, lane) {
        @dot(row, lane).has_partial(partials[row][lane], start, count + 1)
      }
    }
  } by {
    @dot(row, lane).rests(partials[row][lane], start, count, count + 1)
  }
}

// The method that's picked for an input applies to each of its products.
proof fn Work.picks_well(self, at: Size, row: Int, lane: Int) {
  require arithmetic_holds(), @is_used(row, lane), at < @input.size

  claim @dot(row, lane).allows(@method(at), at)

  output = @first + row * lanes + lane
  (weight, value) = (@matrix.weight(output, at), @input[at])

  // The weight is under its row's peak and the matrix's.
  @matrix.has_peaks(output, at)
  is_covered(@matrix.peaks[at], weight)
  is_covered(@matrix.peak, weight)
  is_covered(peak_of(@input), value)
  tight = (@matrix.peaks[at].to_f32(), value.to_f32().abs())
  method_applies(
    weight.to_f32(),
    value.to_f32(),
    tight,
    (@matrix.peak.to_f32(), peak_of(@input).to_f32()),
    @interval,
  )
  if value.bits() == 0 { no_bits_are_zero(value) }
}

proof fn Work.takes_a_step(
  self,
  before: [Row; chains],
  partials: [Row; chains],
  start: Size,
  slot: Size,
  step: Size,
) {
  require slot < @slots, step < @interval, @only_changes(before, partials, slot)

  (from, earlier, sums) =
    (start + slot * @interval, chain(before, slot, @rows), chain(partials, slot, @rows))

  require from + step < @input.size, @has_input(from + step, earlier, sums)
  require every each in 0..@slots {
    @has_added(before, start, each, if each < slot { step + 1 } else { step })
  }

  claim every each in 0..@slots {
    @has_added(partials, start, each, if each <= slot { step + 1 } else { step })
  }

  @adds(earlier, sums, from, step)
}

proof fn Work.adds(self, before: [Row], partials: [Row], start: Size, count: Size) {
  at = start + count

  require count < @interval, at < @input.size
  require @has_partials(before, start, count), @has_input(at, before, partials)

  claim @has_partials(partials, start, count + 1)

  prove every row in 0..@rows {
    every lane in 0..lanes {
      if arithmetic_holds() and @is_used(row, lane) {
        @dot(row, lane).has_partial(partials[row][lane], start, count + 1)
      }
    }
  } by {
    @picks_well(at, row, lane)
    @dot(row, lane).adds(@method(at), before[row][lane], start, count)
  }
}

proof fn Work.ends_interval(self, before: [Row], partials: [Row], totals: [Row], start: Int) {
  require @has_totals(before, start), @has_partials(partials, start, @interval)
  require before.size == @rows, partials.size == @rows, totals.size == @rows
  require every row in 0..@rows {
    every lane in 0..lanes {
      identical(totals[row][lane], before[row][lane] + sum_of(partials[row][lane]))
    }
  }

  claim @has_totals(totals, start + @interval)

  prove every row in 0..@rows {
    every lane in 0..lanes {
      if arithmetic_holds() and @is_used(row, lane) {
        @dot(row, lane).has_total(totals[row][lane], start + @interval)
      }
    }
  } by {
    @dot(row, lane).ends_interval(before[row][lane], partials[row][lane], start)
  }
}

proof fn Work.ends(self, unmarked: [Row], totals: [Row], start: Int) {
  require unmarked.size == @rows, totals.size == @rows
  require @has_totals(unmarked, start), start >= @input.size
  require every row in 0..@rows {
    every lane in 0..lanes { is_marked(totals[row][lane], unmarked[row][lane], @is_safe) }
  }

  claim every row in 0..@rows {
    every lane in 0..lanes {
      if arithmetic_holds() and @is_used(row, lane) {
        weights = @matrix.weights_of(@first + row * lanes + lane)
        identical(totals[row][lane], dot_or_nan(weights, singles_of(@input), @interval))
      }
    }
  } by {
    @dot(row, lane).ends(unmarked[row][lane], totals[row][lane], start)
  }
}
