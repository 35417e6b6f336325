// Where a frame's border and channels are.

import ./block { lanes }

// How many unlit rows or columns a frame has on each side. `top` is the side where y is 0.
pub data Border { top: Int = 0, bottom: Int = 0, left: Int = 0, right: Int = 0 }

// The size of a frame includes its border. Each channel has an equal strip of its columns.
pub data Layout { width: Int, height: Int, border: Border = Border {}, channels: Int = 1 }

pub spec fn Layout.is_valid(self) -> Bool {
  @width >= 1
    and @height >= 1
    and @width * @height <= Size.largest()
    and @border.top >= 0
    and @border.bottom >= 0
    and @border.top + @border.bottom <= @height
    and @border.left >= 0
    and @border.right >= 0
    and @border.left + @border.right <= @width
    and @channels >= 1
    and @width % @channels == 0
}

pub spec fn Layout.area(self) -> Int { @width * @height }

pub inline fn Layout.channel_width(self) -> Int {
  proved require @is_valid()
  claim result >= 1 and result * @channels == @width

  @width / @channels
}

pub inline fn Layout.channel_of(self, x: Int) -> Int {
  proved require @is_valid() and 0 <= x < @width
  claim 0 <= result < @channels

  x / @channel_width()
}

pub spec fn Layout.is_lit(self, x: Int, y: Int) -> Bool {
  @border.left <= x < @width - @border.right and @border.top <= y < @height - @border.bottom
}

// Whether row `y` is in the top or the bottom border.
pub inline fn Layout.is_end(self, y: Int) -> Bool {
  proved require @is_valid()

  y < @border.top or y >= @height - @border.bottom
}

pub inline fn Layout.has_sides(self) -> Bool {
  proved require @is_valid()

  @border.left + @border.right > 0
}

pub inline fn Layout.has_only_sides(self) -> Bool {
  proved require @is_valid()

  @border.top + @border.bottom == 0 and @has_sides()
}

// A stripe has several channels, and only side columns to tell them apart by.
pub inline fn Layout.is_stripe(self) -> Bool {
  proved require @is_valid()

  @channels > 1 and @has_only_sides()
}

// Whether row `y`'s border pixels are in their channels' pools.
pub inline fn Layout.measures_channels(self, y: Int) -> Bool {
  proved require @is_valid()

  @is_end(y) or @is_stripe()
}

// Where row `y`'s lit pixels start and end.
pub inline fn Layout.lit_columns(self, y: Int) -> (Int, Int) {
  proved require @is_valid()

  (@border.left, if @is_end(y) { @border.left } else { @width - @border.right })
}

// The column of row `y`'s border pixel number `at`, counting from the left.
pub inline fn Layout.border_column(self, y: Int, at: Size) -> Int {
  proved require @is_valid()

  (start, end) = @lit_columns(y)
  if at < start { at } else { at + (end - start) }
}

// Which of row `y`'s border pixels is in side column number `side`, counting from the left.
pub inline fn Layout.side_index(self, y: Int, side: Size) -> Int {
  proved require @is_valid() and side < @border.left + @border.right

  between = @width - @border.left - @border.right
  if side >= @border.left and @is_end(y) { side + between } else { side }
}

// Where a channel's pixels start and end among row `y`'s border pixels.
pub inline fn Layout.border_in_channel(self, y: Int, channel: Size) -> (Int, Int) {
  proved require @is_valid() and channel < @channels

  (start, end) = @lit_columns(y)
  first = channel * @channel_width()
  (references_before(first, start, end), references_before(first + @channel_width(), start, end))
}

// How many of a row's border pixels are to the left of column `x`.
pub inline fn references_before(x: Size, lit_start: Size, lit_end: Size) -> Int {
  min(x, lit_start) + max(x - lit_end, 0)
}

// Where a block that starts at column `x` ends. It stays inside one channel, so that its pixels
// share their drift, and they're either all lit or all in the border.
pub inline fn Layout.block_end(self, x: Int, y: Int) -> Int {
  proved require @is_valid() and 0 <= x < @width
  claim x < result <= min(x + lanes, @width)
  claim every other in x..result { @channel_of(other) == @channel_of(x) }

  (start, end) = @lit_columns(y)
  edge = if x < start { start } else if x < end { end } else { @width }
  min(min(x + lanes, edge), (@channel_of(x) + 1) * @channel_width())
}
