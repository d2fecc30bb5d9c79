// Rectangles on the page. Coordinates are whole numbers, so that neighbors meet exactly and every
// machine draws the same picture.

// The number of units in a pixel.
pub const px = 10

// Far more than a page needs, and small enough that no sum of areas overflows.
pub type Coordinate = Int where 0 <= it <= 1_000_000

pub data Rect { left: Coordinate, top: Coordinate, right: Coordinate, bottom: Coordinate }
  where left <= right and top <= bottom

// How the two parts of a rectangle lie. The first is on the left, or on top.
pub type Axis = side_by_side | stacked

pub fn Rect.of_pixels(width: Int, height: Int) -> Rect {
  Rect { left: 0, top: 0, right: width * px, bottom: height * px }
}

pub fn Rect.width(self) -> Coordinate { @right - @left }
pub fn Rect.height(self) -> Coordinate { @bottom - @top }
pub fn Rect.area(self) -> Int { @width() * @height() }
pub fn Rect.center(self) -> (Int, Int) { ((@left + @right) / 2, (@top + @bottom) / 2) }

pub fn Rect.contains(self, inner: Rect) -> Bool {
  @left <= inner.left and inner.right <= @right and @top <= inner.top and inner.bottom <= @bottom
}

// Rectangles that only touch are apart.
pub fn Rect.is_apart_from(self, other: Rect) -> Bool {
  @right <= other.left or other.right <= @left or @bottom <= other.top or other.bottom <= @top
}

pub fn Rect.shared_area(self, other: Rect) -> Int {
  claim if @is_apart_from(other) { result == 0 }
  claim if @contains(other) { result == other.area() }

  width = min(@right, other.right) - max(@left, other.left)
  height = min(@bottom, other.bottom) - max(@top, other.top)
  if width > 0 and height > 0 { width * height } else { 0 }
}

// The distance across plus the distance down, which is 0 for rectangles that touch.
pub fn Rect.gap_to(self, other: Rect) -> Int {
  across = max(@left, other.left) - min(@right, other.right)
  down = max(@top, other.top) - min(@bottom, other.bottom)
  max(across, 0) + max(down, 0)
}

pub fn Rect.length(self, axis: Axis) -> Coordinate {
  match axis {
    :side_by_side => @width()
    :stacked => @height()
  }
}

pub fn Rect.longer_axis(self) -> Axis {
  if @width() >= @height() { :side_by_side } else { :stacked }
}

// Cuts the rectangle in two, so that the first part is `share / whole` of it.
pub fn Rect.split(self, axis: Axis, share: Int, whole: Int) -> (Rect, Rect) {
  require 0 <= share <= whole

  claim @contains(result.0) and @contains(result.1) and result.0.is_apart_from(result.1)
  claim result.0.area() + result.1.area() == @area()

  // The cut is within half a unit of its exact place.
  claim 2 * (@length(axis) * share - result.0.length(axis) * whole).abs() <= whole

  length = if whole == 0 { 0 } else { @length(axis).mul_div(share, whole, :half_up) else never }
  match axis {
    :side_by_side => (Rect { ..self, right: @left + length }, Rect { ..self, left: @left + length })
    :stacked => (Rect { ..self, bottom: @top + length }, Rect { ..self, top: @top + length })
  }
}

test "a split is in proportion, even for the largest sizes" {
  page = Rect.of_pixels(40, 20)
  expect page.split(:side_by_side, 1, 4).0 == Rect.of_pixels(10, 20)
  expect page.split(:stacked, 1 << 61, 1 << 62).0 == Rect.of_pixels(40, 10)
  expect page.split(:stacked, 0, 0).1 == page
}
