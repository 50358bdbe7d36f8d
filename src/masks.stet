// Which pixels a correction touches, and how that's carried through crops, turns and flips.
import ./geometry { Dimensions, Offset, Rect, Side, View, is_within, shown_at }

pub type Outline = rect | ellipse

// An ellipse is the largest one that fits in its frame.
pub data Shape { outline: Outline, frame: Rect }

pub type Mask = everywhere | nowhere | inside(Shape) | outside(Shape)

// Twice the distance from a pixel's center to the middle of a span, which is a whole number.
spec fn distance(at: Int, start: Int, length: Int) -> Int {
  max(2 * (at - start) + 1 - length, length - 2 * (at - start) - 1)
}

spec fn is_in_ellipse(across: Int, down: Int, width: Int, height: Int) -> Bool {
  (across * height) * (across * height) + (down * width) * (down * width)
    <= (width * height) * (width * height)
}

// A shape holds the pixels whose centers are in it or on its edge.
spec fn holds(shape: Shape, x: Int, y: Int) -> Bool {
  frame = shape.frame
  across = distance(x, frame.left, frame.width)
  down = distance(y, frame.top, frame.height)
  across < frame.width
    and down < frame.height
    and (shape.outline is :rect or is_in_ellipse(across, down, frame.width, frame.height))
}

pub spec fn is_covered(mask: Mask, x: Int, y: Int) -> Bool {
  match mask {
    :everywhere => true
    :nowhere => false
    :inside(shape) => holds(shape, x, y)
    :outside(shape) => not holds(shape, x, y)
  }
}

// Says that a mask only has a shape if it needs one, because it covers some of the picture's pixels
// and not others, and that a rectangle stops at the edges.
pub spec fn is_trimmed(mask: Mask, picture: Dimensions) -> Bool {
  opaque
  match mask {
    :everywhere | :nowhere => true
    :inside(shape) | :outside(shape) => (shape.outline is :ellipse or shape.frame.fits(picture))
      and (any x: Int, y: Int { is_within(picture, x, y) and holds(shape, x, y) })
      and (any x: Int, y: Int { is_within(picture, x, y) and not holds(shape, x, y) })
  }
}

fn square(n: Int) -> i128 { i128(n) * n }

fn Shape.has(self, x: Offset, y: Offset) -> Bool {
  claim result == holds(self, x, y)

  Rect { left, top, width, height } = @frame
  across = (2 * (x - left) + 1 - width).abs()
  down = (2 * (y - top) + 1 - height).abs()
  if across >= width or down >= height { return false }
  @outline is :rect or square(across * height) + square(down * width) <= square(width * height)
}

pub fn Mask.covers(self, x: Offset, y: Offset) -> Bool {
  claim result == is_covered(self, x, y)

  match self {
    :everywhere => true
    :nowhere => false
    :inside(shape) => shape.has(x, y)
    :outside(shape) => not shape.has(x, y)
  }
}

// A rectangle of the picture that has all of the mask's pixels in it.
pub fn Mask.bounds(self, picture: Dimensions) -> Rect? {
  match self {
    :everywhere | :outside(_) => picture.rect()
    :nowhere => none
    :inside(shape) => shape.frame.clipped(picture)
  }
}

// A turn or a flip of either outline is the same outline in another frame, so only the frame has to
// move. If `move` returns none, the shape has left the picture.
inline fn Mask.moved(self, move: fn(Rect) -> Rect?) -> Mask {
  match self {
    :everywhere | :nowhere => self
    :inside(shape) => :inside(Shape { ..shape, frame: move(shape.frame) else return :nowhere })
    :outside(shape) => :outside(Shape { ..shape, frame: move(shape.frame) else return :everywhere })
  }
}

// Carries a mask that was drawn on a view back to the picture behind the view.
pub fn Mask.before(self, view: View, picture: Dimensions) -> Mask {
  require view.crop.fits(picture)
  claim every x: Int, y: Int {
    if is_within(view.size(), x, y) {
      is_covered(result, shown_at(view, x, y).0, shown_at(view, x, y).1) == is_covered(self, x, y)
    }
  }

  @moved(frame => view.rect_before(frame))
}

// Carries a mask that was drawn on a picture along to a view of that picture.
pub fn Mask.after(self, view: View) -> Mask {
  claim every x: Int, y: Int {
    if is_within(view.size(), x, y) {
      is_covered(result, x, y) == is_covered(self, shown_at(view, x, y).0, shown_at(view, x, y).1)
    }
  }

  @moved(frame => view.rect_after(frame))
}

proof fn squares_grow(small: Int, large: Int, scale: Int) {
  require 0 <= small <= large, scale > 0
  claim (small * scale) * (small * scale) <= (large * scale) * (large * scale)
}

// A shape that holds a pixel also holds any that's no farther from its middle on either axis.
proof fn holds_nearer(shape: Shape, x: Int, y: Int, near_x: Int, near_y: Int) {
  frame = shape.frame

  require distance(near_x, frame.left, frame.width) <= distance(x, frame.left, frame.width)
  require distance(near_y, frame.top, frame.height) <= distance(y, frame.top, frame.height)

  claim if holds(shape, x, y) { holds(shape, near_x, near_y) }

  squares_grow(
    distance(near_x, frame.left, frame.width),
    distance(x, frame.left, frame.width),
    frame.height,
  )
  squares_grow(
    distance(near_y, frame.top, frame.height),
    distance(y, frame.top, frame.height),
    frame.width,
  )
}

// Of the positions in 0..size, the nearest to the middle of a span, and the farthest from it.
fn nearest_and_farthest(start: Offset, length: Side, size: Side) -> (Offset, Offset) {
  claim every at in 0..size {
    distance(result.0, start, length)
      <= distance(at, start, length)
      <= distance(result.1, start, length)
  }

  ((start + length / 2).clamp(0, size - 1), if 2 * start + length < size { size - 1 } else { 0 })
}

fn Shape.trimmed(self, picture: Dimensions) -> Mask {
  claim is_trimmed(result, picture)
  claim every x: Int, y: Int {
    if is_within(picture, x, y) { is_covered(result, x, y) == holds(self, x, y) }
  }

  (near_x, far_x) = nearest_and_farthest(@frame.left, @frame.width, picture.width)
  (near_y, far_y) = nearest_and_farthest(@frame.top, @frame.height, picture.height)
  prove every x: Int, y: Int {
    if is_within(picture, x, y) {
      (if holds(self, x, y) { holds(self, near_x, near_y) })
        and (if holds(self, far_x, far_y) { holds(self, x, y) })
    }
  } by {
    // So the nearest pixel decides whether the shape has any, and the farthest whether it has all.
    holds_nearer(self, x, y, near_x, near_y)
    holds_nearer(self, far_x, far_y, x, y)
  }

  if not @has(near_x, near_y) { return :nowhere }
  if @has(far_x, far_y) { return :everywhere }
  if @outline is :ellipse { return :inside(self) }

  frame = @frame.clipped(picture) else panic("the rectangle has a pixel of the picture")
  :inside(Shape { outline: :rect, frame })
}

fn Mask.inverted(self) -> Mask {
  match self {
    :everywhere => :nowhere
    :nowhere => :everywhere
    :inside(shape) => :outside(shape)
    :outside(shape) => :inside(shape)
  }
}

// The same pixels of a picture, said more simply: a mask that covers all or none of them loses its
// shape, and a rectangle stops at the edges. Masks that differed only off the picture become equal.
pub fn Mask.trimmed(self, picture: Dimensions) -> Mask {
  claim is_trimmed(result, picture)
  claim every x: Int, y: Int {
    if is_within(picture, x, y) { is_covered(result, x, y) == is_covered(self, x, y) }
  }

  match self {
    :everywhere | :nowhere => self
    :inside(shape) => shape.trimmed(picture)
    :outside(shape) => shape.trimmed(picture).inverted()
  }
}
