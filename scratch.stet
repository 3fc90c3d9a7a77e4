// A convolution's work buffers, which a workspace keeps from one image to the next.
import half { F16 }
import ./pairs { Method, Row, lanes, zeros }

// Some tiles of columns, and some blocks with each row's method.
pub data Scratch { columns: List<Row>, blocks: List<F16>, methods: List<Method?> }

// How many rows of each kind a Scratch needs.
pub data ScratchSize { columns: Size = 0, blocks: Size = 0 }

pub fn Scratch.new(size: ScratchSize) -> Scratch {
  claim result.fits(size)

  Scratch {
    columns: List.filled(size.columns, zeros),
    blocks: List.filled(size.blocks * lanes, F16.from_bits(0)),
    methods: List.filled(size.blocks, none),
  }
}

pub fn Scratch.fits(self, size: ScratchSize) -> Bool {
  @columns.size >= size.columns
    and @blocks.size / lanes >= size.blocks
    and @methods.size >= size.blocks
}

pub spec fn Scratch.has_sizes_of(self, other: Scratch) -> Bool {
  @columns.size == other.columns.size
    and @blocks.size == other.blocks.size
    and @methods.size == other.methods.size
}

pub fn ScratchSize.bytes(self) -> Int { 4 * lanes * @columns + (2 * lanes + 1) * @blocks }
