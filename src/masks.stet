// How strongly a correction touches each pixel, and how that's carried through the geometry.
part proofs/masks

import ./color { Fraction, Strength }
import ./geometry { Dimensions, Offset, Rect, Side, View, is_in, is_within, max_side, shown_at }

pub type Outline = rect | ellipse

pub const max_feather = 1_000_000

pub type Feather = Int where 0 <= it <= max_feather

// An ellipse is the largest one that fits in its frame. The edge fades inward over `feather`
// pixels.
pub data Shape { outline: Outline, frame: Rect, feather: Feather = 0 }

pub type Mask = everywhere | nowhere | inside(Shape) | outside(Shape)

// Twice the distance from a pixel's center to the middle of a span, which is a whole number.
spec fn distance(at: Int, start: Int, length: Int) -> Int {
  max(2 * (at - start) + 1 - length, length - 2 * (at - start) - 1)
}

spec fn is_in_ellipse(across: Int, down: Int, width: Int, height: Int) -> Bool {
  opaque
  (across * height) * (across * height) + (down * width) * (down * width)
    <= (width * height) * (width * height)
}

// An outline holds the pixels whose centers are in it or on its edge. Here its frame is drawn in by
// `inset` on all four sides.
spec fn holds(shape: Shape, inset: Int, x: Int, y: Int) -> Bool {
  frame = shape.frame
  (width, height) = (frame.width - 2 * inset, frame.height - 2 * inset)
  across = distance(x, frame.left + inset, width)
  down = distance(y, frame.top + inset, height)
  across < width
    and down < height
    and (shape.outline is :rect or is_in_ellipse(across, down, width, height))
}

// How many of a shape's outlines hold a pixel. README.md calls this D.
spec fn depth_in(shape: Shape, x: Int, y: Int) -> Int {
  opaque

  claim 0 <= result <= shape.feather + 1
  claim (result > 0) == holds(shape, 0, x, y)
      and (result > shape.feather) == holds(shape, shape.feather, x, y) by {
    first_outlines_hold(shape, x, y, shape.feather + 1)
  }

  range_list(0, shape.feather + 1).sum(inset => Int(holds(shape, inset, x, y)))
}

spec fn ratio(part: Int, feather: Feather) -> Strength {
  if part <= 0 { return :zero }
  if part >= feather + 1 { :full } else { :partial(Fraction { part, whole: feather + 1 }) }
}

pub spec fn strength_at(mask: Mask, x: Int, y: Int) -> Strength {
  match mask {
    :everywhere => :full
    :nowhere => :zero
    :inside(shape) => ratio(depth_in(shape, x, y), shape.feather)
    :outside(shape) => ratio(shape.feather + 1 - depth_in(shape, x, y), shape.feather)
  }
}

pub spec fn is_covered(mask: Mask, x: Int, y: Int) -> Bool { strength_at(mask, x, y) is not :zero }

pub spec fn has_feather(mask: Mask) -> Bool {
  match mask {
    :everywhere | :nowhere => false
    :inside(shape) | :outside(shape) => shape.feather != 0
  }
}

// Says that a mask only has a shape if it needs one, because its strength is neither 0 all over the
// picture nor 1, and that a hard rectangle stops at the edges.
pub spec fn is_trimmed(mask: Mask, picture: Dimensions) -> Bool {
  opaque
  match mask {
    :everywhere | :nowhere => true
    :inside(shape) | :outside(shape) => (shape.outline is :ellipse
        or has_feather(mask)
        or shape.frame.fits(picture))
      and (any x: Int, y: Int {
        is_within(picture, x, y) and strength_at(mask, x, y) != :zero
      })
      and (any x: Int, y: Int {
        is_within(picture, x, y) and strength_at(mask, x, y) != :full
      })
  }
}

fn square(n: Int) -> i128 { i128(n) * n }

fn Shape.has(self, inset: Feather, x: Offset, y: Offset) -> Bool {
  claim result == holds(self, inset, x, y)

  // Drawing a frame in doesn't move its middle.
  across = (2 * (x - @frame.left) + 1 - @frame.width).abs()
  down = (2 * (y - @frame.top) + 1 - @frame.height).abs()
  (width, height) = (@frame.width - 2 * inset, @frame.height - 2 * inset)
  if across >= width or down >= height { return false }
  @outline is :rect or square(across * height) + square(down * width) <= square(width * height)
}

// Each outline lies within the one before, so this bisects for the first that misses the pixel.
fn Shape.depth(self, x: Offset, y: Offset) -> Int {
  claim result == depth_in(self, x, y)

  var low = 0, high = @feather + 1
  while low < high {
    invariant 0 <= low <= depth_in(self, x, y) <= high <= @feather + 1

    middle = (low + high) / 2
    proof depth_decides(self, middle, x, y)
    if @has(middle, x, y) { low = middle + 1 } else { high = middle }
  }

  low
}

// The strength that this many of the shape's outlines make.
fn Shape.share(self, outlines: Int) -> Strength {
  if outlines == 0 { return :zero }
  if outlines > @feather { return :full }
  :partial(Fraction { part: outlines, whole: @feather + 1 })
}

pub fn Mask.strength(self, x: Offset, y: Offset) -> Strength {
  claim result == strength_at(self, x, y)

  match self {
    :everywhere => :full
    :nowhere => :zero
    :inside(shape) => shape.share(shape.depth(x, y))
    :outside(shape) => shape.share(shape.feather + 1 - shape.depth(x, y))
  }
}

pub fn Mask.covers(self, x: Offset, y: Offset) -> Bool {
  claim result == is_covered(self, x, y)

  match self {
    :everywhere => true
    :nowhere => false
    :inside(shape) => shape.has(0, x, y)
    :outside(shape) => not shape.has(shape.feather, x, y)
  }
}

pub fn Mask.is_soft(self) -> Bool {
  claim result == has_feather(self)

  self is :inside(shape) | :outside(shape) and shape.feather > 0
}

// A rectangle of the picture that has all of the mask's pixels in it.
pub fn Mask.bounds(self, picture: Dimensions) -> Rect? {
  match self {
    :everywhere | :outside(_) => picture.rect()
    :nowhere => none
    :inside(shape) => shape.frame.clipped(picture)
  }
}

// A turn or a flip of either outline is the same outline in another frame, so only the frame has to
// move. If `move` returns none, the shape has left the picture.
inline fn Mask.moved(self, move: fn(Rect) -> Rect?) -> Mask {
  match self {
    :everywhere | :nowhere => self
    :inside(shape) => :inside(Shape { ..shape, frame: move(shape.frame) else return :nowhere })
    :outside(shape) => :outside(Shape { ..shape, frame: move(shape.frame) else return :everywhere })
  }
}

// Carries a mask that was drawn on a view back to the picture behind the view.
pub fn Mask.before(self, view: View, picture: Dimensions) -> Mask {
  require view.crop.fits(picture)
  claim every x: Int, y: Int {
    if is_within(view.size(), x, y) {
      strength_at(result, shown_at(view, x, y).0, shown_at(view, x, y).1) == strength_at(self, x, y)
    }
  } by {
    (column, row) = shown_at(view, x, y)
    if self is :inside(shape) | :outside(shape) and view.rect_before(shape.frame) is some(frame) {
      depth_moves(shape, x, y, Shape { ..shape, frame }, column, row)
    }
  }

  @moved(frame => view.rect_before(frame))
}

// Carries a mask that was drawn on a picture along to a view of that picture.
pub fn Mask.after(self, view: View) -> Mask {
  claim every x: Int, y: Int {
    if is_within(view.size(), x, y) {
      strength_at(result, x, y) == strength_at(self, shown_at(view, x, y).0, shown_at(view, x, y).1)
    }
  } by {
    (column, row) = shown_at(view, x, y)
    if self is :inside(shape) | :outside(shape) and view.rect_after(shape.frame) is some(frame) {
      depth_moves(Shape { ..shape, frame }, x, y, shape, column, row)
    }
  }

  @moved(frame => view.rect_after(frame))
}

// Of the positions in from..to, the nearest to the middle of a span, and the farthest from it.
fn nearest_and_farthest(start: Offset, length: Side, from: Offset, to: Offset) -> (Offset, Offset) {
  require from < to
  claim every at in from..to {
    distance(result.0, start, length)
      <= distance(at, start, length)
      <= distance(result.1, start, length)
  }

  nearest = (start + length / 2).clamp(from, to - 1)
  (nearest, if 2 * start + length < from + to { to - 1 } else { from })
}

fn Shape.trimmed(self, picture: Dimensions) -> Mask {
  claim is_trimmed(result, picture)
  claim every x: Int, y: Int {
    if is_within(picture, x, y) {
      strength_at(result, x, y) == strength_at(:inside(self), x, y)
    }
  }

  (near_x, far_x) = nearest_and_farthest(@frame.left, @frame.width, 0, picture.width)
  (near_y, far_y) = nearest_and_farthest(@frame.top, @frame.height, 0, picture.height)
  prove every x: Int, y: Int {
    if is_within(picture, x, y) {
      depth_in(self, far_x, far_y) <= depth_in(self, x, y) <= depth_in(self, near_x, near_y)
    }
  } by {
    // So the nearest pixel decides whether the shape has any, and the farthest whether it has all.
    nearer_is_deeper(self, x, y, near_x, near_y)
    nearer_is_deeper(self, far_x, far_y, x, y)
  }

  if not @has(0, near_x, near_y) { return :nowhere }
  if @has(@feather, far_x, far_y) { return :everywhere }

  // Cutting a soft rectangle's frame would move its fade.
  if @outline is :ellipse or @feather > 0 { return :inside(self) }

  frame = @frame.clipped(picture) else panic("the rectangle has a pixel of the picture")
  clipped = Mask.inside(Shape { outline: :rect, frame })
  prove is_within(picture, near_x, near_y) and strength_at(clipped, near_x, near_y) == :full
  prove is_within(picture, far_x, far_y) and strength_at(clipped, far_x, far_y) == :zero
  clipped
}

fn Mask.inverted(self) -> Mask {
  match self {
    :everywhere => :nowhere
    :nowhere => :everywhere
    :inside(shape) => :outside(shape)
    :outside(shape) => :inside(shape)
  }
}

// The same strengths on a picture, said more simply: a mask that's 0 or 1 all over it loses its
// shape, and a hard rectangle stops at the edges, so that two that differed only off it become
// equal.
pub fn Mask.trimmed(self, picture: Dimensions) -> Mask {
  claim if has_feather(self) { result == self or result is :everywhere | :nowhere }
  claim is_trimmed(result, picture)
  claim every x: Int, y: Int {
    if is_within(picture, x, y) { strength_at(result, x, y) == strength_at(self, x, y) }
  }

  match self {
    :everywhere | :nowhere => self
    :inside(shape) => shape.trimmed(picture)
    :outside(shape) => shape.trimmed(picture).inverted()
  }
}

// A rectangle that lies on some picture.
pub type Area = Rect where it.fits(Dimensions { width: max_side, height: max_side })

// Says that a shape is soft, and short of its full strength somewhere in a rectangle.
pub spec fn has_fade_in(shape: Shape, area: Rect) -> Bool {
  shape.feather > 0 and any x: Int, y: Int {
    is_in(area, x, y) and strength_at(:inside(shape), x, y) != :full
  }
}

pub spec fn share_a_pixel(a: Shape, b: Shape, area: Rect) -> Bool {
  any x: Int, y: Int {
    is_in(area, x, y) and is_covered(:inside(a), x, y) and is_covered(:inside(b), x, y)
  }
}

pub fn Shape.fades_in(self, area: Area) -> Bool {
  claim result == has_fade_in(self, area)

  (_, x) = nearest_and_farthest(@frame.left, @frame.width, area.left, area.right())
  (_, y) = nearest_and_farthest(@frame.top, @frame.height, area.top, area.bottom())
  prove every column: Int, row: Int {
    if is_in(area, column, row) { depth_in(self, x, y) <= depth_in(self, column, row) }
  } by {
    nearer_is_deeper(self, x, y, column, row)
  }

  @feather > 0 and not @has(@feather, x, y)
}

// Bisects for the last position that passes, going from one that does toward one that's too far.
inline fn last_passing(start: Offset, too_far: Offset, passes: fn(Offset) -> Bool) -> Offset {
  proved require passes(start), start != too_far

  var good = start, bad = too_far
  while (bad - good).abs() > 1 {
    invariant passes(good) and (bad == too_far or not passes(bad))
    invariant start <= good < bad <= too_far or too_far <= bad < good <= start
    decreases (bad - good).abs()

    middle = (good + bad) / 2
    if passes(middle) { good = middle } else { bad = middle }
  }

  good
}

// The smallest rectangle around the pixels that a shape has in an area. The shape is widest on the
// row that's nearest to its middle, and tallest on the nearest column.
fn Shape.bounds_in(self, area: Area) -> Area? {
  claim every x: Int, y: Int {
    if is_in(area, x, y) and holds(self, 0, x, y) { result is some(bounds) and is_in(bounds, x, y) }
  }

  claim if result is some(bounds) {
    area.left <= bounds.left
      and bounds.right() <= area.right()
      and area.top <= bounds.top
      and bounds.bottom() <= area.bottom()
  }

  claim if result == area { spans(self, area) }

  (near_x, _) = nearest_and_farthest(@frame.left, @frame.width, area.left, area.right())
  (near_y, _) = nearest_and_farthest(@frame.top, @frame.height, area.top, area.bottom())
  prove every x: Int, y: Int {
    if is_in(area, x, y) and holds(self, 0, x, y) { holds(self, 0, near_x, near_y) }
  } by {
    nearer_is_deeper(self, x, y, near_x, near_y)
  }

  if not @has(0, near_x, near_y) { return none }

  left = last_passing(near_x, area.left - 1, x => @has(0, x, near_y))
  right = last_passing(near_x, area.right(), x => @has(0, x, near_y))
  top = last_passing(near_y, area.top - 1, y => @has(0, near_x, y))
  bottom = last_passing(near_y, area.bottom(), y => @has(0, near_x, y))
  prove every x: Int, y: Int {
    if is_in(area, x, y) and holds(self, 0, x, y) { left <= x <= right and top <= y <= bottom }
  } by {
    if x < left { nearer_is_deeper(self, x, y, left - 1, near_y) }
    if x > right { nearer_is_deeper(self, x, y, right + 1, near_y) }
    if y < top { nearer_is_deeper(self, x, y, near_x, top - 1) }
    if y > bottom { nearer_is_deeper(self, x, y, near_x, bottom + 1) }
  }

  prove every x in left..=right { holds(self, 0, x, near_y) } by {
    nearer_is_deeper(self, if x < near_x { left } else { right }, near_y, x, near_y)
  }

  prove every y in top..=bottom { holds(self, 0, near_x, y) } by {
    nearer_is_deeper(self, near_x, if y < near_y { top } else { bottom }, near_x, y)
  }

  Rect { left, top, width: right + 1 - left, height: bottom + 1 - top }
}

// Whether two shapes share a pixel of an area. This narrows the area to each shape in turn. If it
// stops shrinking, one shape has a whole row of it and the other a whole column, and those cross.
pub fn Shape.meets(self, other: Shape, area: Area) -> Bool {
  claim result == share_a_pixel(self, other, area)

  var left_to_search = area
  loop {
    invariant every x: Int, y: Int {
      if is_in(area, x, y) and holds(self, 0, x, y) and holds(other, 0, x, y) {
        is_in(left_to_search, x, y)
      }
    }

    // The search never leaves the area.
    invariant area.left <= left_to_search.left and left_to_search.right() <= area.right()
    invariant area.top <= left_to_search.top and left_to_search.bottom() <= area.bottom()
    decreases left_to_search.width + left_to_search.height

    own_part = @bounds_in(left_to_search) else return false
    narrowed = other.bounds_in(own_part) else return false
    if narrowed == left_to_search {
      proof spanning_shapes_cross(self, other, narrowed, area)
      return true
    }

    left_to_search = narrowed
  }
}
