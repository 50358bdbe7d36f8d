// What a view shows of this picture, with a slash between rows.
const picture = ["abc", "def"]
const size = Dimensions { width: 3, height: 2 }

fn shown(view: View) -> Text {
  rows = List.filled_by(view.size().height, y => {
    var row = ""
    for x in 0..view.size().width {
      (column, line) = view.source(x, y)
      row.add(picture[line][column..column + 1])
    }

    row
  })

  rows.join("/")
}

fn laid(orientation: Orientation) -> View { View { crop: size.rect(), orientation } }

test "each turn and flip goes the way that its name says" {
  expect shown(laid(:upright)) == "abc/def"
  expect shown(laid(:turn_right)) == "da/eb/fc"
  expect shown(laid(:turn_left)) == "cf/be/ad"
  expect shown(laid(:turn_half)) == "fed/cba"
  expect shown(laid(:flip_horizontal)) == "cba/fed"
  expect shown(laid(:flip_vertical)) == "def/abc"
  expect shown(laid(:flip_diagonal)) == "ad/be/cf"
  expect shown(laid(:flip_antidiagonal)) == "fc/eb/da"
}

test "a crop after a turn becomes a crop before it" {
  lower = View { crop: Rect { left: 0, top: 1, width: 2, height: 2 }, orientation: :upright }
  both = laid(:turn_right).then(lower, size)
  expect both.crop == Rect { left: 1, top: 0, width: 2, height: 2 }
  expect shown(both) == "eb/fc"
}

test "four quarter turns do nothing" {
  var view = View.whole(size)
  for _ in 0..4 {
    view = view.then(View { crop: view.size().rect(), orientation: :turn_left }, size)
  }

  expect view == View.whole(size)
}
