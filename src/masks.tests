import ./geometry { Orientation, max_side }

// Draws a mask, with a slash between rows. A strength between 0 and 1 is shown by its numerator.
fn drawn(mask: Mask, width: Side, height: Side) -> Text {
  rows = List.filled_by(height, y => {
    var row = ""
    for x in 0..width {
      row.add(match mask.strength(x, y) {
        :zero => "."
        :partial(fraction) => "{fraction.part}"
        :full => "#"
      })
    }

    row
  })

  rows.join("/")
}

fn shape(outline: Outline, left: Offset, top: Offset, width: Side, height: Side) -> Shape {
  Shape { outline, frame: Rect { left, top, width, height } }
}

test "a mask is the inside or the outside of its shape" {
  expect drawn(:inside(shape(:rect, 1, -1, 2, 3)), 4, 3) == ".##./.##./...."
  expect drawn(:outside(shape(:rect, 1, -1, 2, 3)), 4, 3) == "#..#/#..#/####"
  expect drawn(:inside(shape(:ellipse, 0, 0, 7, 4)), 7, 4) == ".#####./#######/#######/.#####."
  expect drawn(:inside(shape(:ellipse, 1, 1, 1, 1)), 3, 2) == ".../.#."
}

test "a soft edge fades inward from the frame, and the picture's edge plays no part" {
  soft = Shape { ..shape(:rect, 1, -2, 6, 5), feather: 2 }
  expect drawn(:inside(soft), 8, 4) == ".12##21./.122221./.111111./........"
  expect drawn(:outside(soft), 8, 4) == "#21..12#/#211112#/#222222#/########"
  expect drawn(:inside(Shape { ..shape(:ellipse, 0, 0, 7, 7), feather: 1 }), 4, 4)
    == "..11/.1##/1###/1###"
}

test "a frame with nothing left holds nothing, so a small shape stays weak" {
  small = Shape { ..shape(each(Outline.all), 0, 0, 3, 3), feather: each(2, 3, max_feather) }
  expect drawn(:inside(small), 4, 3) == "111./121./111."
  expect Mask.outside(small).strength(1, 1)
    == :partial(Fraction { part: small.feather - 1, whole: small.feather + 1 })
}

test "a soft rectangle keeps its whole frame" {
  mask = Mask.inside(Shape { ..shape(:rect, -1, -1, 10, 10), feather: 2 })
  expect mask.trimmed(Dimensions { width: 3, height: 2 }) == mask
}

test "the largest ellipse is exact" {
  mask = Mask.inside(shape(:ellipse, 0, 0, max_side, max_side))
  expect mask.strength(146_446_608, 146_446_608) == :zero
  expect mask.strength(146_446_609, 146_446_609) == :full
}

test "a mask follows a crop and a turn, and comes back" {
  mask = Mask.inside(shape(:rect, 1, 0, 2, 1))
  view = View { crop: Rect { left: 1, top: 0, width: 3, height: 2 }, orientation: :turn_right }
  expect drawn(mask.after(view), 2, 3) == ".#/.#/.."

  other = View { ..view, orientation: each(Orientation.all) }
  expect mask.after(other).before(other, Dimensions { width: 4, height: 2 }) == mask
}

test "a shape that's carried out of range has left the picture" {
  far = shape(:rect, -max_side, 0, 5, 5)
  view = View { crop: Rect { left: 1, top: 0, width: 3, height: 2 }, orientation: :upright }
  expect Mask.inside(far).after(view) == :nowhere
  expect Mask.outside(far).after(view) == :everywhere
}

test "a mask that covers all or none of a picture loses its shape, and no other does" {
  picture = Dimensions { width: 3, height: 2 }
  hard = shape(each(Outline.all), each(-5..4), each(-4..3), each(1, 2, 7, 8), each(1, 4, 7))
  drawn_shape = Shape { ..hard, feather: each(0..3) }
  mask = if each(true, false) { Mask.inside(drawn_shape) } else { Mask.outside(drawn_shape) }
  trimmed = mask.trimmed(picture)
  expect drawn(trimmed, 3, 2) == drawn(mask, 3, 2)
  expect (trimmed is :everywhere) == (drawn(mask, 3, 2) == "###/###")
  expect (trimmed is :nowhere) == (drawn(mask, 3, 2) == ".../...")
}

test "two shapes meet if they share a pixel of the area, and not just a part of their frames" {
  area = Rect { left: 1, top: 0, width: 9, height: 8 }
  a = Shape { ..shape(each(Outline.all), 0, 1, 7, each(2, 6)), feather: 1 }
  b = shape(:ellipse, each(-6..9), each(-5..8), each(1, 4, 7), each(3, 8))
  var is_shared = false
  for y in 0..8 {
    for x in 1..10 {
      if Mask.inside(a).covers(x, y) and Mask.inside(b).covers(x, y) { is_shared = true }
    }
  }

  expect a.meets(b, area) == is_shared and b.meets(a, area) == is_shared
}

test "huge ellipses that nearly touch are told apart quickly" {
  area = Rect { left: 0, top: 0, width: max_side, height: max_side }
  circle = shape(:ellipse, 0, 0, 500_000_000, 500_000_000)

  // Their middles are a diameter apart when one is moved by 3/5 and 4/5 of that.
  expect not circle.meets(shape(:ellipse, 300_000_000, 400_000_000, 500_000_000, 500_000_000), area)
  expect circle.meets(shape(:ellipse, 299_999_999, 399_999_999, 500_000_000, 500_000_000), area)
}
