// Which pixels a correction touches, and how that's carried through crops, turns and flips.
import ./geometry { Dimensions, Offset, Rect, Side, View, is_within, shown_at }

pub type Outline = rect | ellipse

// An ellipse is the largest one that fits in its frame.
pub data Shape { outline: Outline, frame: Rect }

pub type Mask = everywhere | nowhere | inside(Shape) | outside(Shape)

// Twice the distance from a pixel's center to the middle of a span, which is a whole number.
spec fn distance(at: Int, start: Int, length: Int) -> Int {
  max(2 * (at - start) + 1 - length, length - 2 * (at - start) - 1)
}

spec fn is_in_ellipse(across: Int, down: Int, width: Int, height: Int) -> Bool {
  (across * height) * (across * height) + (down * width) * (down * width)
    <= (width * height) * (width * height)
}

// A shape holds the pixels whose centers are in it or on its edge.
spec fn holds(shape: Shape, x: Int, y: Int) -> Bool {
  frame = shape.frame
  across = distance(x, frame.left, frame.width)
  down = distance(y, frame.top, frame.height)
  across < frame.width
    and down < frame.height
    and (shape.outline is :rect or is_in_ellipse(across, down, frame.width, frame.height))
}

pub spec fn is_covered(mask: Mask, x: Int, y: Int) -> Bool {
  match mask {
    :everywhere => true
    :nowhere => false
    :inside(shape) => holds(shape, x, y)
    :outside(shape) => not holds(shape, x, y)
  }
}

fn square(n: Int) -> i128 { i128(n) * n }

fn Shape.has(self, x: Offset, y: Offset) -> Bool {
  claim result == holds(self, x, y)

  Rect { left, top, width, height } = @frame
  across = (2 * (x - left) + 1 - width).abs()
  down = (2 * (y - top) + 1 - height).abs()
  if across >= width or down >= height { return false }
  @outline is :rect or square(across * height) + square(down * width) <= square(width * height)
}

pub fn Mask.covers(self, x: Offset, y: Offset) -> Bool {
  claim result == is_covered(self, x, y)

  match self {
    :everywhere => true
    :nowhere => false
    :inside(shape) => shape.has(x, y)
    :outside(shape) => not shape.has(x, y)
  }
}

// A rectangle of the picture that has all of the mask's pixels in it.
pub fn Mask.bounds(self, picture: Dimensions) -> Rect? {
  match self {
    :everywhere | :outside(_) => picture.rect()
    :nowhere => none
    :inside(shape) => shape.frame.clipped(picture)
  }
}

// A turn or a flip of either outline is the same outline in another frame, so only the frame has to
// move. If `move` returns none, the shape has left the picture.
inline fn Mask.moved(self, move: fn(Rect) -> Rect?) -> Mask {
  match self {
    :everywhere | :nowhere => self
    :inside(shape) => :inside(Shape { ..shape, frame: move(shape.frame) else return :nowhere })
    :outside(shape) => :outside(Shape { ..shape, frame: move(shape.frame) else return :everywhere })
  }
}

// Carries a mask that was drawn on a view back to the picture behind the view.
pub fn Mask.before(self, view: View, picture: Dimensions) -> Mask {
  require view.crop.fits(picture)
  claim every x: Int, y: Int {
    if is_within(view.size(), x, y) {
      is_covered(result, shown_at(view, x, y).0, shown_at(view, x, y).1) == is_covered(self, x, y)
    }
  }

  @moved(frame => view.rect_before(frame))
}

// Carries a mask that was drawn on a picture along to a view of that picture.
pub fn Mask.after(self, view: View) -> Mask {
  claim every x: Int, y: Int {
    if is_within(view.size(), x, y) {
      is_covered(result, x, y) == is_covered(self, shown_at(view, x, y).0, shown_at(view, x, y).1)
    }
  }

  @moved(frame => view.rect_after(frame))
}
