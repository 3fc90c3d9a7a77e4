// The shapes of images, and the windows that slide over them.

// A network file has 16 bits for each of these numbers.
pub const max_extent = 65_535

pub type Extent = Int where 1 <= it <= max_extent
pub type Padding = Int where 0 <= it <= max_extent

// An image's values are stored channel by channel, and row by row within a channel.
pub data Shape { channels: Extent, height: Extent, width: Extent }

Shape is Shown {
  fn text(self) -> Text { "{@channels}x{@height}x{@width}" }
}

// The number of values in one channel.
pub fn Shape.pixels(self) -> Size { @height * @width }

// The number of values in the whole image.
pub fn Shape.size(self) -> Size { @channels * @pixels() }

// Where a value is in an image, counting from 0.
pub data Position { channel: Size, row: Size, column: Size }

Position is Shown {
  fn text(self) -> Text { "channel {@channel}, row {@row}, column {@column}" }
}

pub fn Shape.position(self, index: Size) -> Position {
  require index < @size()

  claim result.channel < @channels and result.row < @height and result.column < @width
  claim (result.channel * @height + result.row) * @width + result.column == index

  line = index / @width
  Position { channel: line / @height, row: line % @height, column: index % @width }
}

// The channel, the row and the column of a value, for claims.
pub spec fn Shape.coordinates_of(self, at: Int) -> (Int, Int, Int) {
  (at / @pixels(), at % @pixels() / @width, at % @pixels() % @width)
}

pub proof fn Shape.has_coordinates(self, channel: Int, row: Int, column: Int) {
  at = channel * @pixels() + row * @width + column

  require 0 <= channel < @channels, 0 <= row < @height, 0 <= column < @width

  claim 0 <= at < @size() and @coordinates_of(at) == (channel, row, column)
}

pub proof fn Shape.has_index(self, at: Int) {
  (channel, row, column) = (@coordinates_of(at).0, @coordinates_of(at).1, @coordinates_of(at).2)

  require 0 <= at < @size()

  claim 0 <= channel < @channels and 0 <= row < @height and 0 <= column < @width
  claim (channel * @height + row) * @width + column == at
}

// Importers' claims can use these two names, so they're kept. Everywhere else, a place is a stop of
// a sliding window.
pub spec fn Shape.place_of(self, at: Int) -> (Int, Int, Int) { @coordinates_of(at) }

pub proof fn Shape.has_place(self, channel: Int, row: Int, column: Int) {
  at = channel * @pixels() + row * @width + column

  require 0 <= channel < @channels, 0 <= row < @height, 0 <= column < @width

  claim 0 <= at < @size() and @place_of(at) == (channel, row, column)
}

// How a window moves in one direction. The padding is added at both ends.
pub data Axis { kernel: Extent, padding: Padding = 0, stride: Extent = 1 }

// The number of places where the kernel fits on a line of `extent` values, which may be 0.
pub fn Axis.places(self, extent: Extent) -> Size {
  spec padded = extent + 2 * @padding

  claim result == if @kernel <= padded { (padded - @kernel) / @stride + 1 } else { 0 }

  // No window hangs over the end of the padding, and there's no room for another.
  claim result == 0 or (result - 1) * @stride + @kernel <= padded
  claim result * @stride + @kernel > padded

  room = extent + 2 * @padding - @kernel
  if room < 0 { 0 } else { room / @stride + 1 }
}

// Where the window begins in the given place. That's negative if it begins in the padding.
pub fn Axis.start(self, place: u16) -> Int { Int(place) * @stride - @padding }

// The same for claims, which count places without a limit.
pub spec fn Axis.corner(self, place: Int) -> Int { place * @stride - @padding }

pub data Window { down: Axis, across: Axis }

// A window that's the same in both directions.
pub fn Window.square(kernel: Extent, padding: Padding = 0, stride: Extent = 1) -> Window {
  axis = Axis { kernel, padding, stride }
  Window { down: axis, across: axis }
}

// The number of values that the window covers in one channel.
pub fn Window.area(self) -> Size { @down.kernel * @across.kernel }
