// Lemmas about which of a shape's outlines hold a pixel.
part of masks

proof fn ellipse_turns(across: Int, down: Int, width: Int, height: Int) {
  claim is_in_ellipse(across, down, width, height) == is_in_ellipse(down, across, height, width)
}

proof fn ellipse_widens(across: Int, down: Int, width: Int, height: Int, wider: Int) {
  require 0 <= down < height, 0 < width <= wider, is_in_ellipse(across, down, width, height)
  claim is_in_ellipse(across, down, wider, height)
}

// Each outline lies within those that are drawn in less.
proof fn outlines_nest(shape: Shape, outer: Int, inner: Int, x: Int, y: Int) {
  require outer <= inner, holds(shape, inner, x, y)
  claim holds(shape, outer, x, y)

  Rect { left, top, width, height } = shape.frame
  (across, down) = (distance(x, left, width), distance(y, top, height))
  if shape.outline is :ellipse {
    ellipse_widens(across, down, width - 2 * inner, height - 2 * inner, width - 2 * outer)
    ellipse_widens(down, across, height - 2 * inner, width - 2 * outer, height - 2 * outer)
  }
}

// So the outlines that hold a pixel are the first few, and their number says which they are.
proof fn first_outlines_hold(shape: Shape, x: Int, y: Int, outlines: Int) {
  held = range_list(0, outlines).sum(inset => Int(holds(shape, inset, x, y)))

  decreases outlines
  require outlines >= 0

  claim 0 <= held <= outlines
  claim every inset in 0..outlines { holds(shape, inset, x, y) == (inset < held) }

  if outlines > 0 {
    first_outlines_hold(shape, x, y, outlines - 1)
    if holds(shape, outlines - 1, x, y) { outlines_nest(shape, outlines - 2, outlines - 1, x, y) }
  }
}

proof fn depth_decides(shape: Shape, inset: Int, x: Int, y: Int) {
  require 0 <= inset <= shape.feather
  claim holds(shape, inset, x, y) == (inset < depth_in(shape, x, y))

  first_outlines_hold(shape, x, y, shape.feather + 1)
}

proof fn ellipse_holds_nearer(
  across: Int,
  down: Int,
  width: Int,
  height: Int,
  near_across: Int,
  near_down: Int,
) {
  require 0 <= near_across <= across < width, 0 <= near_down <= down < height
  require is_in_ellipse(across, down, width, height)
  claim is_in_ellipse(near_across, near_down, width, height)
}

// A pixel that's no farther from a shape's middle on either axis is at least as deep in it.
proof fn nearer_is_deeper(shape: Shape, x: Int, y: Int, near_x: Int, near_y: Int) {
  frame = shape.frame

  require distance(near_x, frame.left, frame.width) <= distance(x, frame.left, frame.width)
  require distance(near_y, frame.top, frame.height) <= distance(y, frame.top, frame.height)

  claim depth_in(shape, x, y) <= depth_in(shape, near_x, near_y)

  last = depth_in(shape, x, y) - 1
  if last >= 0 {
    depth_decides(shape, last, x, y)
    depth_decides(shape, last, near_x, near_y)
    if shape.outline is :ellipse {
      ellipse_holds_nearer(
        distance(x, frame.left, frame.width),
        distance(y, frame.top, frame.height),
        frame.width - 2 * last,
        frame.height - 2 * last,
        distance(near_x, frame.left, frame.width),
        distance(near_y, frame.top, frame.height),
      )
    }
  }
}

// A pixel's distance from a frame's middle, with the frame's length, across and then down.
spec fn place_in(frame: Rect, x: Int, y: Int) -> ((Int, Int), (Int, Int)) {
  (
    (distance(x, frame.left, frame.width), frame.width),
    (distance(y, frame.top, frame.height), frame.height),
  )
}

// A pixel's depth only depends on its place in the frame, whichever axis is which.
proof fn depth_moves(a: Shape, x: Int, y: Int, b: Shape, column: Int, row: Int) {
  place = place_in(a.frame, x, y)
  other = place_in(b.frame, column, row)

  require a.outline == b.outline, a.feather == b.feather
  require other == place or other == (place.1, place.0)

  claim depth_in(a, x, y) == depth_in(b, column, row)

  inset = min(depth_in(a, x, y), depth_in(b, column, row))
  if inset <= a.feather {
    ellipse_turns(place.0.0, place.1.0, a.frame.width - 2 * inset, a.frame.height - 2 * inset)
  }
}

// The pixel of a rectangle that's nearest to a shape's middle.
spec fn nearest_in(shape: Shape, area: Rect) -> (Int, Int) {
  Rect { left, top, width, height } = shape.frame
  (
    max(area.left, min(left + width / 2, area.left + area.width - 1)),
    max(area.top, min(top + height / 2, area.top + area.height - 1)),
  )
}

// Says that a shape has a whole row of a rectangle, and a whole column.
spec fn spans(shape: Shape, area: Rect) -> Bool {
  (column, row) = nearest_in(shape, area)
  (every x in area.left..area.left + area.width { holds(shape, 0, x, row) })
    and every y in area.top..area.top + area.height { holds(shape, 0, column, y) }
}

proof fn spanning_shapes_cross(a: Shape, b: Shape, part: Rect, area: Rect) {
  require spans(a, part), spans(b, part)
  require area.left <= part.left and part.right() <= area.right()
  require area.top <= part.top and part.bottom() <= area.bottom()
  claim share_a_pixel(a, b, area)

  (x, y) = (nearest_in(b, part).0, nearest_in(a, part).1)
  prove is_in(area, x, y) and is_covered(:inside(a), x, y) and is_covered(:inside(b), x, y)
}
