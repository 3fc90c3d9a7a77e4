// Applies the lemmas of dots.stet to every lane of a convolution's bundles.
part of multiply

// What one call of `multiply` works out.
spec type Work {
  block: List<F16>,
  filters: Int,
  columns: List<Row>,
  tiles: Int,
  methods: List<Method?>,
  is_safe: Bool,
  interval: Int,
  bundles: Bundles,
}
  where 1 <= filters <= lanes
    and interval >= 1
    and methods.size <= max_dot_size
    and tiles >= 1
    and block.size == methods.size * lanes
    and columns.size == tiles * methods.size
  claim @bundles.suit_targets(@tiles * @filters, @filters, @methods.size)
  claim if arithmetic_holds() { @methods_apply() }

spec fn Work.methods_apply(self) -> Bool {
  methods_apply(@block, @filters, @columns, @tiles, @methods, @interval, @is_safe)
}

spec fn Work.method(self, at: Int) -> Method? {
  require 0 <= at < @methods.size

  row_method(@methods[at], @is_safe)
}

// The dot product of a lane that has this target.
spec fn Work.dot(self, target: Int) -> Dot {
  opaque

  require 0 <= target < @tiles * @filters * lanes

  (tile, filter, size) = (target / lanes / @filters, target / lanes % @filters, @methods.size)
  prove tile < @tiles and tile * size + size <= @tiles * size
  values = lane_in(@columns, tile * size, size, target % lanes)
  Dot { weights: filter_in(@block, filter), values, interval: @interval, is_safe: @is_safe }
}

spec fn are_zeros(rows: [Row; capacity], count: Int) -> Bool {
  every i in 0..min(count, capacity) { identical(rows[i], zeros) }
}

// Whether each bundle has a filter of the block, and a tile that begins no later than `last`.
spec fn are_in_bounds(bundles: Bundles, last: Int) -> Bool {
  every i in 0..bundles.count {
    bundles.starts[i] <= last and every lane in 0..lanes {
      bundles.filter(i, lane) < lanes
        and (i >= bundles.whole or bundles.target(i, lane) % lanes == lane)
    }
  }
}

spec fn Work.has_partials(self, partials: [Row; capacity], start: Int, count: Int) -> Bool {
  opaque

  every i in 0..@bundles.count {
    every lane in 0..lanes {
      if arithmetic_holds() {
        @dot(@bundles.target(i, lane)).has_partial(partials[i][lane], start, count)
      }
    }
  }
}

spec fn Work.has_totals(self, totals: [Row; capacity], start: Int) -> Bool {
  opaque

  every i in 0..@bundles.count {
    every lane in 0..lanes {
      if arithmetic_holds() {
        @dot(@bundles.target(i, lane)).has_total(totals[i][lane], start)
      }
    }
  }
}

// A lane's partial sum, after it has added the products of the first `count` rows.
spec fn after_rows(
  method: Method?,
  block: [F16],
  filter: Int,
  columns: [Row],
  start: Int,
  pixel: Int,
  count: Int,
  partial: F32,
) -> F32 {
  decreases max(0, count)

  if count <= 0 or start < 0 or start + count > columns.size or count * lanes > block.size {
    return partial
  }

  if not (0 <= filter < lanes and 0 <= pixel < lanes) { return partial }
  earlier = after_rows(method, block, filter, columns, start, pixel, count - 1, partial)
  after(
    method,
    block[(count - 1) * lanes + filter].to_f32(),
    columns[start + count - 1][pixel],
    earlier,
  )
}

// Whether bundle `i` has added `count` rows.
spec fn is_added_to(
  bundles: Bundles,
  i: Int,
  method: Method?,
  block: [F16],
  columns: [Row],
  count: Int,
  before: Row,
  partials: Row,
) -> Bool {
  0 <= i < bundles.count and every lane in 0..lanes {
    (filter, pixel) = (bundles.filter(i, lane), bundles.target(i, lane) % lanes)
    identical(
      partials[lane],
      after_rows(method, block, filter, columns, bundles.starts[i], pixel, count, before[lane]),
    )
  }
}

// Whether the first `done` bundles have, and the others are as they were.
spec fn is_added(
  bundles: Bundles,
  method: Method?,
  block: [F16],
  columns: [Row],
  count: Int,
  before: [Row; capacity],
  partials: [Row; capacity],
  done: Int,
) -> Bool {
  every i in 0..bundles.count {
    if i < done {
      is_added_to(bundles, i, method, block, columns, count, before[i], partials[i])
    } else {
      identical(partials[i], before[i])
    }
  }
}

proof fn adds_a_row(
  bundles: Bundles,
  i: Int,
  method: Method,
  block: [F16],
  columns: [Row],
  at: Int,
  first: Row,
  before: Row,
  partials: Row,
) {
  require at >= 0, (at + 1) * lanes <= block.size, are_in_bounds(bundles, columns.size - at - 1)
  require is_added_to(bundles, i, method, block, columns, at, first, before)
  require every lane in 0..lanes {
    value = columns[bundles.starts[i] + at][bundles.target(i, lane) % lanes]
    weight = block[at * lanes + bundles.filter(i, lane)].to_f32()
    identical(partials[lane], add_product(method, value, weight, before[lane]))
  }

  claim is_added_to(bundles, i, method, block, columns, at + 1, first, partials)

  prove every lane in 0..lanes {
    value = columns[bundles.starts[i] + at][bundles.target(i, lane) % lanes]
    weight = block[at * lanes + bundles.filter(i, lane)].to_f32()
    identical(partials[lane], add_product(method, weight, value, before[lane]))
  } by {
    factors_commute(
      method,
      columns[bundles.starts[i] + at][bundles.target(i, lane) % lanes],
      block[at * lanes + bundles.filter(i, lane)].to_f32(),
      before[lane],
    )
  }
}

// A lane has the factors of its target's dot product.
proof fn Work.has_factors(self, i: Int, lane: Int) {
  require 0 <= i < @bundles.count, 0 <= lane < lanes

  (target, filter, start) = (@bundles.target(i, lane), @bundles.filter(i, lane), @bundles.starts[i])

  claim filter < @filters
    and target / lanes / @filters < @tiles
    and start == target / lanes / @filters * @methods.size
  claim start + @methods.size <= @columns.size
  claim identical(@dot(target), Dot {
    weights: filter_in(@block, filter),
    values: lane_in(@columns, start, @methods.size, target % lanes),
    interval: @interval,
    is_safe: @is_safe,
  })

  unfold is_row_of(target / lanes, start, filter, @filters, @methods.size)
}

proof fn Work.is_in_bounds(self) {
  claim are_in_bounds(@bundles, @columns.size - @methods.size)

  prove every i in 0..@bundles.count { @bundles.starts[i] + @methods.size <= @columns.size } by {
    @has_factors(i, 0)
  }
}

proof fn Work.begins_interval(self, partials: [Row; capacity], start: Int) {
  require are_zeros(partials, @bundles.count), start >= 0

  claim @has_partials(partials, start, 0)

  prove every i in 0..@bundles.count {
    every lane in 0..lanes {
      @dot(@bundles.target(i, lane)).has_partial(partials[i][lane], start, 0)
    }
  } by {
    @dot(@bundles.target(i, lane)).begins_interval(start)
  }
}

proof fn Work.allows(self, i: Int, lane: Int, at: Int) {
  require arithmetic_holds(), 0 <= i < @bundles.count, 0 <= lane < lanes, 0 <= at < @methods.size

  claim @dot(@bundles.target(i, lane)).allows(@method(at), at)

  target = @bundles.target(i, lane)
  tile = target / lanes / @filters
  one_method_applies(self, tile, at, @bundles.filter(i, lane), target % lanes)
}

proof fn one_method_applies(work: Work, tile: Int, at: Int, filter: Int, lane: Int) {
  size = work.methods.size

  require work.methods_apply(), 0 <= tile < work.tiles, 0 <= at < size
  require 0 <= filter < work.filters, 0 <= lane < lanes

  claim applies(
    work.method(at),
    filter_in(work.block, filter)[at],
    lane_in(work.columns, tile * size, size, lane)[at],
    max(1, min(work.interval, size)),
    work.is_safe,
  )
}

// One or two rows have been added, from row `at` on, by the method that they share.
proof fn Work.adds(
  self,
  before: [Row; capacity],
  partials: [Row; capacity],
  start: Int,
  at: Int,
  count: Int,
) {
  require 0 <= start <= at, 1 <= count <= 2, at + count <= min(@methods.size, start + @interval)
  require @method(at + count - 1) == @method(at), @has_partials(before, start, at - start)
  require (@method(at) is none and identical(partials, before))
    or is_added(
      @bundles,
      @method(at),
      @block[at * lanes..],
      @columns[at..],
      count,
      before,
      partials,
      @bundles.count,
    )

  claim @has_partials(partials, start, at - start + count)

  prove every i in 0..@bundles.count {
    every lane in 0..lanes {
      if arithmetic_holds() {
        @dot(@bundles.target(i, lane)).has_partial(partials[i][lane], start, at - start + count)
      }
    }
  } by {
    (dot, method) = (@dot(@bundles.target(i, lane)), @method(at))
    @has_factors(i, lane)
    dot.adds(method, before[i][lane], start, at - start)
    once = after(method, dot.weights[at], dot.values[at], before[i][lane])
    unfold after_rows(
      method,
      @block[at * lanes..],
      @bundles.filter(i, lane),
      @columns[at..],
      @bundles.starts[i],
      @bundles.target(i, lane) % lanes,
      count,
      before[i][lane],
    ) 3
    if count == 2 {
      @allows(i, lane, at + 1)
      dot.adds(method, once, start, at - start + 1)
    }
  }
}

proof fn Work.ends_interval(
  self,
  before: [Row; capacity],
  partials: [Row; capacity],
  totals: [Row; capacity],
  start: Int,
) {
  count = min(@interval, @methods.size - start)

  require @has_totals(before, start), @has_partials(partials, start, count)
  require every i in 0..@bundles.count {
    every lane in 0..lanes {
      identical(totals[i][lane], before[i][lane] + sum_of(partials[i][lane]))
    }
  }

  claim @has_totals(totals, start + @interval)

  prove every i in 0..@bundles.count {
    every lane in 0..lanes {
      if arithmetic_holds() {
        @dot(@bundles.target(i, lane)).has_total(totals[i][lane], start + @interval)
      }
    }
  } by {
    dot = @dot(@bundles.target(i, lane))
    dot.ends_interval(before[i][lane], partials[i][lane], start)
  }
}

// Whether each lane has what the plain layers add their bias to.
spec fn Work.has_results(self, totals: [Row; capacity]) -> Bool {
  every i in 0..@bundles.count {
    every lane in 0..lanes {
      dot = @dot(@bundles.target(i, lane))
      if arithmetic_holds() {
        identical(totals[i][lane], dot_or_nan(dot.weights, dot.values, dot.interval))
      }
    }
  }
}

proof fn Work.marks(self, unmarked: [Row; capacity], totals: [Row; capacity], start: Int) {
  require @has_totals(unmarked, start), start >= @methods.size
  require every i in 0..@bundles.count {
    every lane in 0..lanes { is_marked(totals[i][lane], unmarked[i][lane], @is_safe) }
  }

  claim @has_results(totals)

  prove every i in 0..@bundles.count {
    every lane in 0..lanes {
      dot = @dot(@bundles.target(i, lane))
      if arithmetic_holds() {
        identical(totals[i][lane], dot_or_nan(dot.weights, dot.values, dot.interval))
      }
    }
  } by {
    if arithmetic_holds() {
      @dot(@bundles.target(i, lane)).ends(unmarked[i][lane], totals[i][lane], start)
    }
  }
}

// What `multiply` claims of one total.
spec fn Work.is_right(
  self,
  totals: [F32],
  wanted: [u16],
  tile: Int,
  filter: Int,
  lane: Int,
) -> Bool {
  require 0 <= tile < @tiles, 0 <= filter < @filters, 0 <= lane < lanes
  require wanted.size == @tiles * @filters, totals.size == wanted.size * lanes

  (row, size) = (tile * @filters + filter, @methods.size)
  total = totals[row * lanes + lane]
  identical(
    total,
    dot_or_nan(filter_in(@block, filter), lane_in(@columns, tile * size, size, lane), @interval),
  ) or (total == -F32.infinity() and not has_lane(wanted[row], lane))
}

proof fn Work.ends(
  self,
  sums: [Row; capacity],
  totals: [F32],
  wanted: [u16],
  tile: Int,
  filter: Int,
  lane: Int,
) {
  row = tile * @filters + filter
  target = row * lanes + lane

  require 0 <= tile < @tiles, 0 <= filter < @filters, 0 <= lane < lanes
  require wanted.size == @tiles * @filters, totals.size == wanted.size * lanes
  require arithmetic_holds(), @has_results(sums)
  require @bundles.is_unpacked(sums, totals, @bundles.count, 0)
  require if has_lane(wanted[row], lane) { @bundles.has_target(target) }

  claim @is_right(totals, wanted, tile, filter, lane)

  prove target / lanes == row
    and target % lanes == lane
    and row / @filters == tile
    and row % @filters == filter
}
