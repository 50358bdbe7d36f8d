// Lemmas about counting the pixels that a mask covers.
part of workload

proof fn sum_within(f: fn(Int) -> Int, from: Int, to: Int, g: fn(Int) -> Int, low: Int, high: Int) {
  decreases to - from
  require every i in low..high { g(i) >= 0 }
  require every i in from..to {
    f(i) <= if low <= i < high { g(i) } else { 0 }
  }

  claim range_list(from, to).sum(f)
    <= range_list(low, min(to, high)).sum(g)
    <= range_list(low, high).sum(g)

  if from < to { sum_within(f, from, to - 1, g, low, high) }
}

// If each pixel that's counted on one side is also counted on the other, that side has no more.
pub proof fn covers_no_more(a: Mask, in_a: Rect, b: Mask, in_b: Rect) {
  require every x: Int, y: Int {
    if geometry.is_in(in_a, x, y) and is_covered(a, x, y) {
      geometry.is_in(in_b, x, y) and is_covered(b, x, y)
    }
  }

  claim covered_in(a, in_a) <= covered_in(b, in_b)

  (a_right, b_right) = (in_a.left + in_a.width, in_b.left + in_b.width)
  prove every y in in_a.top..in_a.top + in_a.height {
    covered_in_row(a, y, in_a.left, a_right)
      <= if in_b.top <= y < in_b.top + in_b.height {
        covered_in_row(b, y, in_b.left, b_right)
      } else {
        0
      }
  } by {
    end = if in_b.top <= y < in_b.top + in_b.height { b_right } else { in_b.left }
    sum_within(
      x => Int(is_covered(a, x, y)),
      in_a.left,
      a_right,
      x => Int(is_covered(b, x, y)),
      in_b.left,
      end,
    )
  }

  sum_within(
    y => covered_in_row(a, y, in_a.left, a_right),
    in_a.top,
    in_a.top + in_a.height,
    y => covered_in_row(b, y, in_b.left, b_right),
    in_b.top,
    in_b.top + in_b.height,
  )
}

pub proof fn covers_all(mask: Mask, rect: Rect) {
  require every x: Int, y: Int {
    if geometry.is_in(rect, x, y) { is_covered(mask, x, y) }
  }

  claim covered_in(mask, rect) == rect.width * rect.height

  right = rect.left + rect.width
  prove every y in rect.top..rect.top + rect.height {
    covered_in_row(mask, y, rect.left, right) == rect.width
  }
}

pub proof fn covers_none(mask: Mask, rect: Rect) {
  require every x: Int, y: Int {
    if geometry.is_in(rect, x, y) { not is_covered(mask, x, y) }
  }

  claim covered_in(mask, rect) == 0
}

// Looking only within a mask's bounds finds all that it covers, and tests just what's counted.
pub proof fn bounds_lose_nothing(mask: Mask, picture: Dimensions) {
  claim covered_in(:nowhere, picture.rect()) == 0
  claim match mask.bounds(picture) {
    none =>
      covered_in(mask, picture.rect()) == 0 and covered_in(tested_on(mask), picture.rect()) == 0
    some(bounds) => covered_in(mask, picture.rect()) == covered_in(mask, bounds)
      and (mask is :everywhere
        or covered_in(tested_on(mask), picture.rect()) == bounds.width * bounds.height)
  }

  whole = picture.rect()
  covers_none(:nowhere, whole)
  if mask.bounds(picture) is some(bounds) {
    covers_no_more(mask, whole, mask, bounds)
    covers_no_more(mask, bounds, mask, whole)
    covers_no_more(tested_on(mask), whole, tested_on(mask), bounds)
    covers_no_more(tested_on(mask), bounds, tested_on(mask), whole)
    if mask is not :everywhere { covers_all(tested_on(mask), bounds) }
  }
}

spec fn nth(i: Int, start: Int, length: Int, is_backward: Bool) -> Int {
  if is_backward { start + length - 1 - i } else { start + i }
}

// A sum is the same wherever its terms start, and whichever way they run.
proof fn sum_along(
  f: fn(Int) -> Int,
  g: fn(Int) -> Int,
  start: Int,
  length: Int,
  is_backward: Bool,
) {
  decreases length
  require length >= 0, every i in 0..length { f(i) == g(nth(i, start, length, is_backward)) }
  claim range_list(0, length).sum(f) == range_list(start, start + length).sum(g)

  if length > 0 {
    sum_along(f, g, if is_backward { start + 1 } else { start }, length - 1, is_backward)
    range_list_join(start, start + 1, start + length)
  }
}

spec fn covered_in_column(mask: Mask, x: Int, top: Int, bottom: Int) -> Int {
  range_list(top, bottom).sum(y => Int(is_covered(mask, x, y)))
}

// A view shows each pixel of its crop once, so a mask that's carried into it covers just as many.
pub proof fn view_keeps_count(seen: Mask, behind: Mask, view: View) {
  require every x: Int, y: Int {
    if is_within(view.size(), x, y) {
      is_covered(seen, x, y) == is_covered(behind, shown_at(view, x, y).0, shown_at(view, x, y).1)
    }
  }

  claim covered_in(seen, view.size().rect()) == covered_in(behind, view.crop)

  Rect { left, top, width, height } = view.crop
  turn = view.orientation
  if turn.swaps {
    prove every y in 0..width {
      covered_in_row(seen, y, 0, height)
        == covered_in_column(behind, nth(y, left, width, turn.reverses_x), top, top + height)
    } by {
      column = nth(y, left, width, turn.reverses_x)
      sum_along(
        x => Int(is_covered(seen, x, y)),
        row => Int(is_covered(behind, column, row)),
        top,
        height,
        turn.reverses_y,
      )
    }

    sum_along(
      y => covered_in_row(seen, y, 0, height),
      x => covered_in_column(behind, x, top, top + height),
      left,
      width,
      turn.reverses_x,
    )
    sum_by_rows_or_columns(
      range_list(top, top + height),
      range_list(left, left + width),
      (y, x) => Int(is_covered(behind, x, y)),
      y => covered_in_row(behind, y, left, left + width),
      x => covered_in_column(behind, x, top, top + height),
    )
  } else {
    prove every y in 0..height {
      covered_in_row(seen, y, 0, width)
        == covered_in_row(behind, nth(y, top, height, turn.reverses_y), left, left + width)
    } by {
      row = nth(y, top, height, turn.reverses_y)
      sum_along(
        x => Int(is_covered(seen, x, y)),
        x => Int(is_covered(behind, x, row)),
        left,
        width,
        turn.reverses_x,
      )
    }

    sum_along(
      y => covered_in_row(seen, y, 0, width),
      y => covered_in_row(behind, y, left, left + width),
      top,
      height,
      turn.reverses_y,
    )
  }
}
