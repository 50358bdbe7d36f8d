// Crops, quarter turns and flips, all as one kind of coordinate map. x counts from the left and y
// from the top, both from 0.

// The largest size for which an ellipse can still be tested exactly, in 128 bits.
pub const max_side = 1_000_000_000

pub type Side = Int where 1 <= it <= max_side
pub type Offset = Int where -max_side <= it <= max_side

pub data Dimensions { width: Side, height: Side }

pub Dimensions is Shown {
  fn text(self) -> Text { "{@width} x {@height}" }
}

// A rectangle of pixels. A mask's may hang over the edges of the picture.
pub data Rect { left: Offset, top: Offset, width: Side, height: Side }

// The eight ways to lay a picture down. `swaps` says that rows become columns, and the other two
// say which of the original's axes are read backward.
pub table Orientation | swaps: Bool | reverses_x: Bool | reverses_y: Bool {
  upright             | false       | false            | false
  flip_horizontal     | false       | true             | false
  flip_vertical       | false       | false            | true
  turn_half           | false       | true             | true
  flip_diagonal       | true        | false            | false
  turn_left           | true        | true             | false
  turn_right          | true        | false            | true
  flip_antidiagonal   | true        | true             | true
}

// A coordinate map: cuts `crop` out of a picture, and then turns or flips it.
pub data View { crop: Rect, orientation: Orientation }

pub spec fn is_within(size: Dimensions, x: Int, y: Int) -> Bool {
  0 <= x < size.width and 0 <= y < size.height
}

// Which pixel of the picture a view shows at (x, y). This defines what each turn and flip means.
pub spec fn shown_at(view: View, x: Int, y: Int) -> (Int, Int) {
  left = view.crop.left
  top = view.crop.top
  right = left + view.crop.width - 1
  bottom = top + view.crop.height - 1
  match view.orientation {
    :upright => (left + x, top + y)
    :flip_horizontal => (right - x, top + y)
    :flip_vertical => (left + x, bottom - y)
    :turn_half => (right - x, bottom - y)
    :flip_diagonal => (left + y, top + x)
    :turn_left => (right - y, top + x)
    :turn_right => (left + y, bottom - x)
    :flip_antidiagonal => (right - y, bottom - x)
  }
}

pub fn Dimensions.area(self) -> Int { @width * @height }

pub fn Dimensions.rect(self) -> Rect { Rect { left: 0, top: 0, width: @width, height: @height } }

// The column and the row just past the rectangle.
pub fn Rect.right(self) -> Int { @left + @width }
pub fn Rect.bottom(self) -> Int { @top + @height }

pub fn Rect.fits(self, size: Dimensions) -> Bool {
  @left >= 0 and @top >= 0 and @right() <= size.width and @bottom() <= size.height
}

// The part that two rectangles have in common, if there is any.
pub fn Rect.overlap(self, other: Rect) -> Rect? {
  left = max(@left, other.left)
  top = max(@top, other.top)
  width = try Side.of(min(@right(), other.right()) - left)
  height = try Side.of(min(@bottom(), other.bottom()) - top)
  Rect { left, top, width, height }
}

// The part of the rectangle that's on a picture of this size, if any is.
pub fn Rect.clipped(self, size: Dimensions) -> Rect? { @overlap(size.rect()) }

fn orientation_of(swaps: Bool, reverses_x: Bool, reverses_y: Bool) -> Orientation {
  match (swaps, reverses_x, reverses_y) {
    (false, false, false) => :upright
    (false, true, false) => :flip_horizontal
    (false, false, true) => :flip_vertical
    (false, true, true) => :turn_half
    (true, false, false) => :flip_diagonal
    (true, true, false) => :turn_left
    (true, false, true) => :turn_right
    (true, true, true) => :flip_antidiagonal
  }
}

fn Orientation.then(self, next: Orientation) -> Orientation {
  (next_x, next_y) = if @swaps {
    (next.reverses_y, next.reverses_x)
  } else {
    (next.reverses_x, next.reverses_y)
  }

  orientation_of(@swaps != next.swaps, @reverses_x != next_x, @reverses_y != next_y)
}

// The view that leaves a picture as it is.
pub fn View.whole(size: Dimensions) -> View { View { crop: size.rect(), orientation: :upright } }

// The size of the picture that the view makes.
pub fn View.size(self) -> Dimensions {
  if @orientation.swaps {
    return Dimensions { width: @crop.height, height: @crop.width }
  }

  Dimensions { width: @crop.width, height: @crop.height }
}

pub fn View.source(self, x: Offset, y: Offset) -> (Int, Int) {
  claim result == shown_at(self, x, y)

  (across, down) = if @orientation.swaps { (y, x) } else { (x, y) }
  (
    if @orientation.reverses_x { @crop.right() - 1 - across } else { @crop.left + across },
    if @orientation.reverses_y { @crop.bottom() - 1 - down } else { @crop.top + down },
  )
}

fn Rect.swapped(self) -> Rect {
  Rect { left: @top, top: @left, width: @height, height: @width }
}

// Where a rectangle of the view lies in the picture behind it. None means that it's too far off
// to touch any picture.
pub fn View.rect_before(self, rect: Rect) -> Rect? {
  aligned = if @orientation.swaps { rect.swapped() } else { rect }
  left = if @orientation.reverses_x {
    @crop.right() - aligned.right()
  } else {
    @crop.left + aligned.left
  }

  top = if @orientation.reverses_y {
    @crop.bottom() - aligned.bottom()
  } else {
    @crop.top + aligned.top
  }

  Rect { ..aligned, left: try Offset.of(left), top: try Offset.of(top) }
}

// The opposite of `rect_before`: where a rectangle of the picture lies in the view.
pub fn View.rect_after(self, rect: Rect) -> Rect? {
  left = if @orientation.reverses_x { @crop.right() - rect.right() } else { rect.left - @crop.left }
  top = if @orientation.reverses_y { @crop.bottom() - rect.bottom() } else { rect.top - @crop.top }
  aligned = Rect { ..rect, left: try Offset.of(left), top: try Offset.of(top) }
  if @orientation.swaps { aligned.swapped() } else { aligned }
}

// One view that does this one's work and then `next`'s.
pub fn View.then(self, next: View, picture: Dimensions) -> View {
  require @crop.fits(picture), next.crop.fits(@size())
  claim result.crop.fits(picture) and result.size() == next.size()
  claim every x: Int, y: Int {
    shown_at(result, x, y) == shown_at(self, shown_at(next, x, y).0, shown_at(next, x, y).1)
  }

  crop = @rect_before(next.crop) else panic("a crop of a crop is inside the picture")
  View { crop, orientation: @orientation.then(next.orientation) }
}

pub spec fn is_in(rect: Rect, x: Int, y: Int) -> Bool {
  rect.left <= x < rect.left + rect.width and rect.top <= y < rect.top + rect.height
}
